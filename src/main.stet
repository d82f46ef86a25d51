// Reads a command from each line of standard input, and prints the game's answer.
import io
import system
import ./game { Game }
import ./page { Page }

fn show(page: Page) {
  if page.lines.is_empty() { return }
  for line in page.lines { Console.print(line) }
  Console.print("")
}

fn main() -> u8 {
  var game = Game()
  show(game.opening())
  while not game.is_over {
    line = io.read_stdin_line(system.no_limit) catch e { return io.report(2, "cheese: {e}") }
    typed = line else break
    show(game.answer(typed.utf8_lossy()))
  }

  0
}
