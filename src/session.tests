import random
import ./fixtures { ada, random_job, tess }
import ./house { House }
import ./player { answer }

test "imagining a job reports it, and changes nothing" {
  before = Game(House { lodgers: [ada, tess] }, 3)
  var game = copy before
  text = answer(edit game, "imagine evict ada 1930")
  expect text.contains("Tess never moves") and text.ends_with("from 4 happy to 1.")
  expect answer(edit game, "imagine evict ada 1950") == "Ada doesn't live here in the 1950s."
  expect game.history.facts == before.history.facts and game.history.jobs == []
  expect game.purse == before.purse and game.jobs_left == 3
}

test "in a careless game, the rent that's announced is paid once and every line fits" (seed: Int) {
  var game = deal.new_game(seed), rng = random.new(seed)
  var announced = 0, ever_happy = Set<(Int, Int)>()
  while not game.is_over() {
    job = report.describe(random_job(game.history, edit rng))
    look = "look {1920 + 10 * rng.below(6)}"
    typed: [Str] = [
      job,
      job,
      job,
      job,
      "imagine {job}",
      "undo",
      "imagine undo",
      look,
      "end",
      "book",
      "jobs",
      "people",
      "house",
      "help",
      "rules",
    ]
    for line in respond(edit game, typed[rng.below(typed.size)]).lines {
      expect line.char_count() < 80
      (_, some(amount)) = line.cut_text("and collect £") else continue
      announced += amount.trim_suffix(".").to_int() else panic("it's a number")
      for each in lettings.filter(each => each.is_happy(game.history)) {
        _ = ever_happy.add((each.decade, Int(each.room)))
      }
    }
  }

  expect announced == ever_happy.keys().sum(((decade, room)) => [2, 3, 1][room] + decade)
}

test "quit or end with a room's name is a mistake, and the turn goes on" {
  mistakes = ["quit the attic", "end attic", "end turn cellar", "parlour quit"]
  var game = deal.new_game(1)
  for line in mistakes {
    expect respond(edit game, line)
      == Reply { lines: ["I don't know that command. Type help for a list."], is_last: false }
  }

  expect answer(edit game, "house")
    .ends_with("Turn 1 of 7 | 3 jobs left | £10, and £6 due | 3 of 18 happy")
  expect answer(edit game, "end the turn")
    .ends_with("Turn 2 of 7 | 3 jobs left | £16, and £0 due | 3 of 18 happy")
}
