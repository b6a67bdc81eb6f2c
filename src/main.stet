// Eight Vegetable Beds: a game that reads and prints whole lines.
import cli
import io
import ./commands
import ./game { Game }
import ./larder { Larder }
import ./save_file { SaveFile }
import ./session
import ./views
import ./year_ahead

// The game changes only in reply to a command, and food comes and goes only by the rules that
// `Game.work` and `Game.pass_week` claim.
claim never uses Game.new except [begin]
claim never uses Game.work except [session.reply]
claim never uses Game.end_week except [session.reply]
claim never uses Game.pass_week except [Game.end_week, year_ahead.imagine]
claim never uses Larder.add except [Game.work]
claim never uses Larder.preserve except [Game.work]
claim never uses Larder.give except [Game.work]
claim never uses Larder.give_fresh except [Game.work]
claim never uses Larder.end_week except [Game.pass_week]

// Feed a family from eight vegetable beds, and leave its table bare for as few weeks as you can.
data Options {
  file: cli.File?,  // where the game is saved after each move, and resumed from
  seed: u32?,       // the same seed gives the same soil and weather
}

Options is cli.Cli { file as "FILE", seed as "--seed N" }

// The file holds a game, and it isn't the one that --seed asks for.
data OtherSeed { seed: u32 }

// Resumes the file's game, or else begins one, and greets the player.
fn begin(edit file: SaveFile?, seed: u32?) -> Game {
  if file?.game() is some(game) {
    if seed is not none and seed != game.seed { fail OtherSeed { seed: game.seed } }
    Console.print("Welcome back to Eight Vegetable Beds.")
    return game
  }

  game = Game(seed else u32(Random.below(1_000_000)))
  if edit file is some(new_file) { new_file.save(game) }
  Console.print("{session.welcome}\nThis garden's seed is {game.seed}.")
  if file is none {
    Console.print("It won't be saved. To keep a game, name a file when you start.")
  }

  game
}

fn play(options: Options) {
  var file: SaveFile? = if options.file is some(named) { SaveFile.open(named.path()) } else { none }
  var game = begin(edit file, options.seed), input = io.stdin()
  Console.print("\n{views.garden(game)}\n")
  while input.read_line() is some(line) {
    command = commands.parse(line.utf8_lossy()) catch mistake {
      Console.print("{mistake.message()}\n")
      continue
    }

    // The reply waits for the save, so that a move that the player has seen is never lost.
    reply = session.reply(edit game, command)
    if edit file is some(open_file) { open_file.save(game) }
    Console.print("{reply}\n")
    if command == :quit { return }
  }
}

fn main() -> u8 {
  options = cli.read<Options>("garden") catch e { return cli.report(e) }
  play(options) catch e {
    return match e {
      OtherSeed(other) =>
        io.report(2, "garden: that file already has a game, with the seed {other.seed}")
      save_file.Problem(:damaged) =>
        io.report(1, "garden: that file is damaged, or isn't a saved game")
      save_file.Problem(:changed) =>
        io.report(1, "garden: the file was changed by something else, so that move wasn't saved")
      io.Error(failure) => io.report(1, "garden: {failure}")
    }
  }

  0
}
