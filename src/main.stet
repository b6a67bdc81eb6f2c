// Eight Vegetable Beds: a game that reads and prints whole lines.
import cli
import io
import ./commands
import ./game { Game }
import ./session
import ./views

// Feed a family from eight vegetable beds, and leave its table bare for as few weeks as you can.
data Options {
  seed: u32?,  // the same seed gives the same soil and weather
}

Options is cli.Cli { seed as "--seed N" }

fn play(edit game: Game) {
  var input = io.stdin()
  while input.read_line() is some(line) {
    command = commands.parse(line.utf8_lossy()) catch mistake {
      Console.print("{mistake.message()}\n")
      continue
    }

    Console.print("{session.reply(edit game, command)}\n")
    if command == :quit { return }
  }
}

fn main() -> u8 {
  options = cli.read<Options>("garden") catch e { return cli.report(e) }
  var game = Game(options.seed else u32(Random.below(1_000_000)))
  Console.print("{session.welcome}\nThis garden's seed is {game.seed}.\n\n{views.garden(game)}\n")
  play(edit game) catch e { return io.report(1, "garden: {e}") }
  0
}
