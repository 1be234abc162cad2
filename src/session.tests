import random
import ./fixtures { ada, random_job, tess }
import ./house { House }

fn answer(edit game: Game, line: Str) -> Text { respond(edit game, line).lines.join(" ") }

// Types whatever the hints say, and returns the last answer.
fn follow_hints(edit game: Game) -> Text {
  var last = ""
  while not game.is_over() {
    advice = answer(edit game, "hint")
    (_, some(line)) = advice.cut(':') else return advice
    last = answer(edit game, line.trim_suffix("."))
  }

  last
}

test "following the hints wins the game" (number: Int) {
  var game = deal.new_game(number)
  expect follow_hints(edit game).contains("You win")
}

test "imagining a job reports it, and changes nothing" {
  before = Game(House { lodgers: [ada, tess] }, 3)
  var game = copy before
  text = answer(edit game, "imagine evict ada 1930")
  expect text.contains("Tess never moves") and text.ends_with("from 4 happy to 1.")
  expect answer(edit game, "imagine evict ada 1950") == "Ada doesn't live here in the 1950s."
  expect game.history.facts == before.history.facts and game.history.jobs == []
  expect game.purse == before.purse and game.jobs_left == 3
}

test "the hint admits it when it sees no way to win" {
  var game = Game(House {}, 3)
  expect answer(edit game, "hint").starts_with("The house is silent")
}

test "in a careless game, the rent that's announced is paid once and every line fits" (seed: Int) {
  var game = deal.new_game(seed), rng = random.new(seed)
  var announced = 0, ever_happy = Set<(Int, Int)>()
  while not game.is_over() {
    job = report.describe(random_job(game.history, edit rng))
    look = "look {1920 + 10 * rng.below(6)}"
    typed: [Str] = [
      job,
      job,
      job,
      job,
      "imagine {job}",
      look,
      "end",
      "book",
      "people",
      "house",
      "help",
      "rules",
    ]
    for line in respond(edit game, typed[rng.below(typed.size)]).lines {
      expect line.char_count() < 80
      (_, some(amount)) = line.cut_text("and collect £") else continue
      announced += amount.trim_suffix(".").to_int() else panic("it's a number")
      for each in lettings.filter(each => each.is_happy(game.history)) {
        _ = ever_happy.add((each.decade, Int(each.room)))
      }
    }
  }

  expect announced == ever_happy.keys().sum(((decade, room)) => [2, 3, 1][room] + decade)
}
