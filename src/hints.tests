import random
import ./deal
import ./fixtures { ada, downstairs, edith, lifelong_lodgers, nearly_won, random_job, tess }
import ./house { Lodger, Mishap }
import ./people { Family }
import ./player { answer, played, take_steps }
import ./report

fn hint(take game: Game) -> Text { answer(edit game, "hint") }

// Types whatever the hints say, and returns the last answer.
fn follow_hints(edit game: Game) -> Text {
  var last = ""
  while not game.is_over() {
    advice = hint(game)
    (_, some(line)) = advice.cut(':') else return advice
    last = answer(edit game, line.trim_suffix("."))
  }

  last
}

test "following the hints wins the game" (number: Int) {
  var game = deal.new_game(number)
  expect follow_hints(edit game).contains("You win")
}

test "the hint admits it when it sees no way to win" {
  expect hint(Game(House {}, 3)).starts_with("The house is silent")
}

test "the hint is silent if only a granddaughter's lease would win" {
  elder = Lodger { ..ada, until: 2, arrival: :applicant }
  heir = Lodger { ..tess, from: 5 }
  others = lifelong_lodgers()
    .map(each => if each.room is :attic { Lodger { ..each, until: 4 } } else { each })

  var game = Game(House { lodgers: others + [elder, heir] }, 3)
  expect hint(game).starts_with("The house is silent")
  expect answer(edit game, "lease tess 1970").contains("You win")
}

test "if no undo wins at once, the hint names none while it sees a win without one" {
  expect hint(played(nearly_won(3), ["plant poplar 1920"]))
    == "The pipes knock out a message: repair the drains in the 1940s."
}

test "the hint passes over later jobs whose undoing wouldn't help" {
  var game = played(nearly_won(3), ["evict nina 1920", "plant roses 1920"])
  expect hint(game) == "The pipes knock out a message: undo evict Nina in the 1920s."
  expect follow_hints(edit game).contains("You win")
}

test "of two undos that would each win, the plan takes the later job's" {
  rival = Lodger { ..ada, family: :hart, until: 5 }
  attic = [Lodger { ..ada, until: 5 }, rival]
  house = House { lodgers: downstairs + attic, mishaps: [Mishap { decade: 5, part: :roof }] }
  var game = Game(house, 2)
  for lodger in attic { _ = game.work(:do(Job { decade: 0, work: :evict(lodger) })) }

  plan = find_plan_with_undo(game) else panic("there's a plan")
  expect plan.steps[0] == :work(:undo(Job { decade: 0, work: :evict(rival) }))
}

test "a plan that begins with an undo really wins" (seed: Int) {
  var game = deal.new_game(seed), rng = random.new(seed)
  for _ in 0..3 {
    _ = game.work(:do(random_job(game.history, edit rng))) catch :too_dear(_, _) { continue }
  }

  plan = find_plan_with_undo(game) else return
  take_steps(edit game, plan.steps)
  expect game.is_won()
}

test "the hint says to end the turn if the undo has to wait for the rent" {
  var game = played(nearly_won(2), ["evict nina 1970"])
  expect hint(game) == "The pipes knock out a message: end turn."
  expect follow_hints(edit game).contains("You win")
}

test "the hint is silent if the rent for an undo would come too late, or it would take two" {
  expect hint(played(nearly_won(1), ["evict nina 1970"])).starts_with("The house is silent")
  expect hint(played(nearly_won(3), ["evict nina 1920", "evict cecil 1920"]))
    .starts_with("The house is silent")
}

test "the hint isn't silent when the game's last job can win" {
  typed = [
    "repair drains 1920", "repair roof 1920", "plant roses 1920", "lease angus 1940",
    "repair boiler 1940", "plant roses 1960", "lease ravi 1950", "plant apple 1930",
    "lease doris 1930", "lease ivor 1950", "lease walter 1960", "lease percy 1940",
    "repair roof 1960", "plant apple 1940", "plant poplar 1960", "plant apple 1970",
    "plant roses 1940", "plant roses 1970", "plant poplar 1970", "lease sally 1970",
  ]
  var game = played(deal.new_game(67), typed)
  expect hint(game) == "The pipes knock out a message: evict Ravi in the 1960s."
  expect answer(edit game, "evict ravi 1960")
    .ends_with("You win, in 7 turns (par is 5) and with £22 in hand.")
}

test "the hint names a job that wins at once, and not an undo that costs a turn" {
  typed = [
    "repair drains 1940", "plant roses 1920", "plant poplar 1920", "repair boiler 1930",
    "plant roses 1960", "plant poplar 1940", "plant roses 1940", "lease mabel 1940",
    "repair drains 1960", "lease doris 1940", "lease cecil 1970", "plant apple 1920",
    "plant apple 1930", "lease oskar 1930",
  ]
  var game = played(deal.new_game(2579), typed)
  expect hint(game) == "The pipes knock out a message: evict Oskar in the 1950s."
  expect answer(edit game, "evict oskar 1950")
    .ends_with("You win, in 5 turns (par is 5) and with £46 in hand.")
}

test "the hint names an undo that wins at once, though it sees a longer win without one" {
  typed = [
    "repair boiler 1940", "repair roof 1930", "lease edith 1940", "plant roses 1920",
    "plant roses 1930", "lease dawn 1950", "lease ada 1950", "repair roof 1960", "plant apple 1920",
    "repair drains 1940", "lease leo 1970", "repair drains 1950", "lease moses 1940",
    "plant poplar 1960", "evict orla 1960", "plant apple 1940", "plant roses 1950",
  ]
  var game = played(deal.new_game(171), typed)
  expect hint(game) == "The pipes knock out a message: undo evict Orla in the 1960s."
  expect answer(edit game, "undo evict orla 1960")
    .ends_with("You win, in 6 turns (par is 5) and with £25 in hand.")
}

test "of two jobs that win at once, the next step is the plan's" {
  baker = Lodger { ..edith, trade: :baker, from: 5, until: 5, arrival: :booked }
  game = Game(House { lodgers: downstairs + [Lodger { ..ada, until: 4 }, baker] }, 1)
  expect wins_at_once(game, :do(Job { decade: each(3, 4), work: :plant(:apple) }))
  expect next_step(game) == :work(:do(Job { decade: 4, work: :plant(:apple) }))
}

test "of two undos that win at once, the next step is the later job's" {
  attic = [Lodger { ..ada, until: 5 }, Lodger { ..ada, family: :hart, until: 5 }]
  evictions = attic.map(lodger => Job { decade: 0, work: :evict(lodger) })
  house = House { lodgers: downstairs + attic, mishaps: [Mishap { decade: 0, part: :roof }] }
  var game = Game(house, 2)
  for job in evictions + [Job { decade: 0, work: :repair(:roof) }] { _ = game.work(:do(job)) }
  _ = game.end_turn()

  expect evictions.all(job => wins_at_once(game, :undo(job)))
  expect next_step(game) == :work(:undo(evictions[1]))
}

fn wins_by(game: Game, line: Str) -> Bool {
  var after = copy game
  answer(edit after, line).contains("You win")
}

// Every job that a hint may name and that wins at once, as a player would type it.
fn winning_jobs(game: Game) -> List<Text> {
  var works =
    Part.all.map(part => "repair {part.name}") + Plant.all.map(plant => "plant {plant.name}")
  for family in Family.all {
    works.extend([
      "lease {family.first_name}",
      "evict {family.first_name}",
      "evict {family.granddaughter}",
    ])
  }

  works
    .flat_map(work => [1920, 1930, 1940, 1950, 1960, 1970].map(year => "{work} {year}"))
    .filter(line => wins_by(game, line))
}

test "close to a win, a hint that's typed back wins if any job or undo would" (seed: Int) {
  var game = deal.new_game(seed), rng = random.new(seed)
  plan = find_plan(game) else panic("there's a plan")
  some(:work(last)) = plan.steps.last() else panic("a plan ends with a job")
  take_steps(edit game, plan.steps[..plan.steps.size - 1])

  // A careless job comes before the one that would have won, and more come after it.
  _ = answer(edit game, report.describe(random_job(game.history, edit rng)))
  _ = answer(edit game, report.describe(last.job()))
  for _ in 0..3 {
    if game.is_over() { break }
    advice = hint(game).trim_prefix("The pipes knock out a message: ").trim_suffix(".")
    if not winning_jobs(game).is_empty() {
      expect wins_by(game, advice) and not advice.starts_with("undo")
    } else {
      expect wins_by(game, advice)
        == game.history.jobs.any(job => wins_by(game, "undo {report.describe(job)}"))
    }

    _ = answer(edit game, report.describe(random_job(game.history, edit rng)))
  }
}
