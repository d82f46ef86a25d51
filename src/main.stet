// Reads a command from each line of standard input, and prints the game's answer.
import cli
import io
import system
import ./game { Game }
import ./page { Page }

// Do kitchen things to a cheese, and read the scriptures of the worms inside.
data Options {
  seed: u64?,  // play with cheese number N, and not a random one
}

Options is cli.Cli { seed as "--seed N" }

fn show(page: Page) {
  if page.lines.is_empty() { return }
  for line in page.lines { Console.print(line) }
  Console.print("")
}

fn main() -> u8 {
  options = cli.read<Options>("cheese") catch e { return cli.report(e) }
  var game = Game(options.seed else u64(Random.below(1_000_000)))
  show(game.opening())
  while not game.is_over {
    line = io.read_stdin_line(system.no_limit) catch e { return io.report(2, "cheese: {e}") }
    typed = line else break
    show(game.answer(typed.utf8_lossy()))
  }

  0
}
