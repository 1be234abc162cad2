// lodgers [HOUSE]
//
// Plays one game, reading a command from each line of standard input.
import cli
import io
import ./deal
import ./session { Reply }

type HouseNumber = Int where it >= 1, "houses are numbered from 1"

// Keep a boarding house in six decades at once. Each house number is a different puzzle.
data Options { house: HouseNumber = 1 }

Options is cli.Cli { house as "HOUSE" }

fn print(reply: Reply) {
  for line in reply.lines { Console.print(line) }
  if not reply.lines.is_empty() { Console.print("") }
}

fn play(number: HouseNumber) {
  var game = deal.new_game(number), input = io.stdin()
  print(session.welcome(game, number))
  while input.read_line() is some(line) {
    reply = session.respond(edit game, line.utf8_lossy())
    print(reply)
    if reply.is_last { return }
  }
}

fn main() -> u8 {
  options = cli.read<Options>("lodgers") catch e { return cli.report(e) }
  play(options.house) catch e { return io.report(1, "lodgers: {e}") }
  0
}
