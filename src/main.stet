// Plays the game on standard input and output, a whole line at a time.
import cli
import io
import system
import ./game { Game }
import ./help
import ./screen { Paragraph, prose }
import ./sitting { Sitting }

// Raise a puppy that learns from exactly what you reward.
data Options {
  seed: Int?,       // the same seed and the same lines give the same game
  load: cli.File?,  // carry on with a saved game, and go on saving it there
} where seed is none or load is none, "--load can't go with --seed: a saved game has its own luck"

Options is cli.Cli { seed as "--seed N", load as "--load FILE" }

fn show(take paragraphs: List<Paragraph>) {
  for paragraph in take paragraphs {
    for row in paragraph.rows() { Console.print(row) }
  }
}

fn main() -> u8 {
  options = cli.read<Options>("puppy") catch e { return cli.report(e) }
  var sitting = if options.load is some(file) {
    Sitting.load(file.text(), file.path()) catch e {
      return io.report(1, "puppy: can't load {file}: {system.unquoted_line(e.message)}")
    }
  } else {
    Sitting(Game(options.seed else Random.below(Int.max_value())))
  }

  show(prose(if options.load is none { help.opening() } else { sitting.game.reminder() }))
  show(prose(sitting.game.prompt()))

  var input = io.stdin()
  while not sitting.has_quit {
    read = input.read_line() catch e { return io.report(1, "puppy: {e}") }
    line = read else break
    show(sitting.play(line))
  }

  0
}
