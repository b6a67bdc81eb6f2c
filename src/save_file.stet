// Keeps a game in a file, which holds a checksum and then the game.
import bytes
import crc
import io
import ./game { Game }

const checksum_size = 4

pub type Problem = damaged | changed

pub type SaveFile {
  path: Path,
  contents: List<u8>?,       // what this run last saw in the file, or none if there was no file
  is_durable: Bool = false,  // an earlier run may have stopped before its save reached the disk
}

fn encode(game: Game) -> List<u8> {
  body = bytes.encode(game)
  concat([crc.crc32(0, body).be_bytes(), body])
}

fn decode(contents: [u8]) -> Game? {
  checksum = try contents.be32(0)
  body = contents[checksum_size..]
  if checksum == crc.crc32(0, body) { bytes.try_decode<Game>(body) } else { none }
}

pub fn SaveFile.open(path: Path) -> SaveFile {
  // Reading a pipe or a device might never end.
  if io.stat(path)?.kind is some(:pipe | :char_device | :block_device) { fail Problem.damaged }
  contents = io.read(path) catch io.Error { reason: :missing, .. } {
    return SaveFile { path, contents: none }
  }

  SaveFile { path, contents }
}

// Returns none if there's no file yet.
pub fn SaveFile.game(self) -> Game? { decode(try @contents) else fail Problem.damaged }

// Fails if another run has saved here meanwhile, since its moves would be lost.
pub fn SaveFile.save(edit self, game: Game) {
  encoded = encode(game)
  if @is_durable and @contents == encoded { return }
  io.update(@path, found => {
    if found != @contents { fail Problem.changed }
    copy encoded
  })

  @contents = encoded
  @is_durable = true
}

test "a damaged or shortened file is never taken for a game" (position: u16, flip: u8) {
  var game = Game(1)
  _ = game.work(:harvest(1))
  _ = game.end_week()
  var contents = encode(game)
  expect decode(contents) == game
  at = Int(position) % contents.size
  if flip == 0 { contents.truncate(at) } else { contents[at] ^= flip }
  expect decode(contents) is none
}
