// Ways for the other tests to play a game.
import ./deal
import ./game { Game }
import ./planner { Step }
import ./session { respond }

// The answer to one command, as a single line.
pub fn answer(edit game: Game, line: Str) -> Text { respond(edit game, line).lines.join(" ") }

// The answer to each command, as it's printed.
fn answers(edit game: Game, typed: [Str]) -> List<Text> {
  typed.map(line => respond(edit game, line).lines.join("\n"))
}

// The game after these commands.
pub fn played(take game: Game, typed: [Str]) -> Game {
  _ = answers(edit game, typed)
  game
}

// What a numbered house answers to these commands, with a gap between answers.
pub fn transcript(number: Int, typed: [Str]) -> Text {
  var game = deal.new_game(number)
  answers(edit game, typed).join("\n\n")
}

// Fails if a step is refused.
pub fn take_steps(edit game: Game, steps: [Step]) {
  for step in steps {
    match step {
      :work(action) => _ = game.work(action)
      :end_turn => _ = game.end_turn()
    }
  }
}
