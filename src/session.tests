import random
import ./fixtures { ada, nearly_won, random_job, tess }
import ./house { House }
import ./player { answer, played, transcript }

test "imagining a job reports it, and changes nothing" {
  before = Game(House { lodgers: [ada, tess] }, 3)
  var game = copy before
  text = answer(edit game, "imagine evict ada 1930")
  expect text.contains("Tess never moves") and text.ends_with("from 4 happy to 1.")
  expect answer(edit game, "imagine evict ada 1950") == "Ada doesn't live here in the 1950s."
  expect game.history.facts == before.history.facts and game.history.jobs == []
  expect game.purse == before.purse and game.jobs_left == 3
}

test "with no job standing, there's nothing to undo or to imagine undone" {
  var game = Game(House { lodgers: [ada] }, 3)
  line = each("undo", "imagine undo", "undo evict ada 1920", "imagine undo evict ada 1920")
  expect answer(edit game, line) == "You have no such job to undo. Type jobs for a list."
  expect game.purse == 10 and game.jobs_left == 3
}

test "a second undo takes back the job before, and not the first undo" {
  typed = ["plant roses 1920", "plant apple 1920", "undo"]
  var game = played(Game(House { lodgers: [ada] }, 3), typed)
  expect answer(edit game, "undo").starts_with("You go back and don't plant roses in the 1920s")
  expect game.history.jobs == []
}

test "an undo can win the game" {
  var game = played(nearly_won(2), ["plant poplar 1920", "end", "repair roof 1970"])
  reply = respond(edit game, "undo plant poplar 1920")
  expect reply.is_last and reply.lines.join(" ").contains("You win, in 2 turns")
}

test "the help and the rules tell of undoing" {
  var game = Game(House {}, 3)
  usage = each("undo JOB", "imagine undo", "jobs")
  expect respond(edit game, "help").lines.any(line => line.starts_with(usage))
  expect answer(edit game, "rules").contains("A job stands until you undo it")
}

test "in a careless game, the rent that's announced is paid once and every line fits" (seed: Int) {
  var game = deal.new_game(seed), rng = random.new(seed)
  var announced = 0, ever_happy = Set<(Int, Int)>()
  while not game.is_over() {
    job = report.describe(random_job(game.history, edit rng))
    look = "look {1920 + 10 * rng.below(6)}"
    typed: [Str] = [
      job,
      job,
      job,
      job,
      "imagine {job}",
      "undo",
      "imagine undo",
      look,
      "end",
      "book",
      "jobs",
      "people",
      "house",
      "help",
      "rules",
    ]
    for line in respond(edit game, typed[rng.below(typed.size)]).lines {
      expect line.char_count() < 80
      (_, some(amount)) = line.cut_text("and collect £") else continue
      announced += amount.trim_suffix(".").to_int() else panic("it's a number")
      for each in lettings.filter(each => each.is_happy(game.history)) {
        _ = ever_happy.add((each.decade, Int(each.room)))
      }
    }
  }

  expect announced == ever_happy.keys().sum(((decade, room)) => [2, 3, 1][room] + decade)
}

test "a repair that uncovers a complaint is reported as a cure" {
  expect transcript(2, ["repair roof 1930"]) == """
    You repair the roof in the 1930s, for £4.
      1930s-40s  The roof is watertight, because of your repair.
      1930s      Mabel is no longer dripped on, because the roof is watertight in
                 the 1930s. Mood: sick of the drains.
      1940s-50s  The attic ceiling holds, because the roof is watertight in the
                 1930s-40s.

    Turn 1 of 7 | 2 jobs left | £6, and £3 due | 2 of 18 happy
    """
}

test "a repair that uncovers noise, or a want of roses, is reported as a cure" {
  expect transcript(7, ["repair roof 1920", "repair boiler 1920"]) == """
    You repair the roof in the 1920s, for £3.
      1920s-70s  The roof is watertight, because of your repair.
      1920s      Hilda is no longer dripped on, because the roof is watertight in
                 the 1920s. Mood: kept awake by the noise.
      1930s-70s  The attic ceiling holds, because the roof is watertight in the
                 1920s-60s.
      1950s      Oskar moves into the attic, because the attic ceiling holds in the
                 1950s. Mood: pining for roses.
      1970s      Ivor moves into the attic, because the attic ceiling holds in the
                 1970s. Mood: short of apples.

    Turn 1 of 7 | 2 jobs left | £7, and £0 due | 0 of 18 happy

    You repair the boiler in the 1920s, for £3.
      1920s-70s  The boiler works, because of your repair.
      1920s      Tom is no longer cold, because the boiler works in the 1920s.
                 Mood: pining for roses.
      1930s-70s  The parlour walls are dry, because the boiler works in the
                 1920s-60s.
      1950s      Una moves into the parlour, because the parlour walls are dry in
                 the 1950s. Mood: happy.
      1960s      Una stays on in the parlour, because Una is happy in the 1950s.
                 Mood: happy.
      1970s      Nina moves into the parlour, because the parlour walls are dry in
                 the 1970s. Mood: short of apples.
      Rent book  Now due: 1950s parlour £6, 1960s parlour £7.

    Turn 1 of 7 | 1 job left | £4, and £13 due | 2 of 18 happy
    """
}

test "an imagined repair that uncovers a complaint is reported as a cure" {
  expect transcript(3, ["imagine repair drains 1920"]) == """
    Suppose you repair the drains in the 1920s, for £3.
      1920s-70s  The drains run clear, because of your repair.
      1920s      Hilda is happy, because the drains run clear in the 1920s.
      1920s      Frank is no longer sick of the drains, because the drains run
                 clear in the 1920s. Mood: pining for roses.
      1930s-70s  The cellar floor is solid, because the drains run clear in the
                 1920s-60s.
      1930s      Hilda stays on in the attic, because Hilda is happy in the 1920s.
                 Mood: dripped on.
      1950s      Ada moves into the cellar, because the cellar floor is solid in
                 the 1950s. Mood: pining for roses.
      1960s      Bridie moves into the cellar, because the cellar floor is solid in
                 the 1960s. Mood: pining for roses.
      Rent book  Now due: 1920s attic £2.
    That would take you from 0 happy to 1.
    """
}

test "a planting that uncovers a complaint by way of other facts is reported as a cure" {
  expect transcript(36, ["plant poplar 1920"]) == """
    You plant a poplar in the 1920s, for £2.
      1920s      The garden gets a poplar, because of your planting.
      1930s-50s  The poplar stands tall, because the garden gets a poplar in the
                 1920s.
      1940s-70s  The roof is watertight, because the poplar stands tall in the
                 1940s.
      1940s      Frank is no longer dripped on, because the roof is watertight in
                 the 1940s. Mood: sick of the drains.
      1950s-70s  The attic ceiling holds, because the roof is watertight in the
                 1940s-60s.
      1960s      Doris moves into the attic, because the attic ceiling holds in the
                 1960s. Mood: happy.
      1970s      Doris stays on in the attic, because Doris is happy in the 1960s.
                 Mood: happy.
      Rent book  Now due: 1960s attic £6, 1970s attic £7.

    Turn 1 of 7 | 2 jobs left | £8, and £19 due | 5 of 18 happy
    """
}

test "a job is blamed for a complaint that it brings about, though it cures another" {
  expect transcript(12, ["plant poplar 1920"]) == """
    You plant a poplar in the 1920s, for £2.
      1920s      The garden gets a poplar, because of your planting.
      1930s-50s  The poplar stands tall, because the garden gets a poplar in the
                 1920s.
      1930s-40s  The roof is watertight, because the poplar stands tall in the
                 1930s.
      1930s      Mabel is robbed of light by the poplar, because the poplar stands
                 tall in the 1930s.
      1940s-70s  The attic ceiling holds, because the roof is watertight in the
                 1930s-60s.
      1950s-70s  The roof is watertight, because the poplar stands tall in the
                 1950s.

    Turn 1 of 7 | 2 jobs left | £8, and £2 due | 1 of 18 happy
    """
}

test "a job is blamed for a complaint that hides an older one" {
  expect transcript(3, ["repair drains 1920", "plant poplar 1930"]) == """
    You repair the drains in the 1920s, for £3.
      1920s-70s  The drains run clear, because of your repair.
      1920s      Hilda is happy, because the drains run clear in the 1920s.
      1920s      Frank is no longer sick of the drains, because the drains run
                 clear in the 1920s. Mood: pining for roses.
      1930s-70s  The cellar floor is solid, because the drains run clear in the
                 1920s-60s.
      1930s      Hilda stays on in the attic, because Hilda is happy in the 1920s.
                 Mood: dripped on.
      1950s      Ada moves into the cellar, because the cellar floor is solid in
                 the 1950s. Mood: pining for roses.
      1960s      Bridie moves into the cellar, because the cellar floor is solid in
                 the 1960s. Mood: pining for roses.
      Rent book  Now due: 1920s attic £2.

    Turn 1 of 7 | 2 jobs left | £7, and £2 due | 1 of 18 happy

    You plant a poplar in the 1930s, for £2.
      1930s      The garden gets a poplar, because of your planting.
      1940s-60s  The poplar stands tall, because the garden gets a poplar in the
                 1930s.
      1950s-70s  The drains are cracked, because the garden gets a poplar in the
                 1930s.
      1950s      Ada is sick of the drains, because the drains are cracked in the
                 1950s.
      1960s-70s  The cellar floor is rotten, because the drains are cracked in the
                 1950s.
      1960s      Bridie never moves into the cellar, because the cellar floor is
                 rotten in the 1960s.

    Turn 1 of 7 | 1 job left | £5, and £2 due | 1 of 18 happy
    """
}

test "undoing a job and doing it again doesn't bring its rent in twice" {
  typed = ["repair boiler 1930", "end", "undo repair boiler 1930", "repair boiler 1930"]
  expect transcript(1, typed) == """
    You repair the boiler in the 1930s, for £4.
      1930s-70s  The boiler works, because of your repair.
      1930s      Vera is happy, because the boiler works in the 1930s.
      1940s-70s  The parlour walls are dry, because the boiler works in the
                 1930s-60s.
      1960s      Vera's granddaughter Penny moves into the parlour, because Vera is
                 happy in the 1930s. Mood: short of birds to watch.
      Rent book  Now due: 1930s parlour £4.

    Turn 1 of 7 | 2 jobs left | £6, and £10 due | 4 of 18 happy

    Turn 1 is over. You go round the decades, and collect £10.

           Attic      Parlour   Cellar   Broken       Garden
    1920s  :) Walter  :) Vera   :) Saul
    1930s  :( Walter  :) Vera   empty    roof drains
    1940s  ruined     empty     ruined   roof drains
    1950s  ruined     empty     ruined   roof drains
    1960s  ruined     :( Penny  ruined   roof drains
    1970s  ruined     empty     ruined   roof drains

    Turn 2 of 7 | 3 jobs left | £16, and £0 due | 4 of 18 happy

    You go back and don't repair the boiler in the 1930s, for £4.
      1930s-70s  The boiler is dead, because of your undoing.
      1930s      Vera is cold, because the boiler is dead in the 1930s.
      1940s-70s  The parlour walls are mouldy, because the boiler is dead in the
                 1930s.
      1960s      Vera's granddaughter Penny never moves into the parlour, because
                 the parlour walls are mouldy in the 1960s.

    Turn 2 of 7 | 2 jobs left | £12, and £0 due | 3 of 18 happy

    You repair the boiler in the 1930s, for £4.
      1930s-70s  The boiler works, because of your repair.
      1930s      Vera is happy, because the boiler works in the 1930s.
      1940s-70s  The parlour walls are dry, because the boiler works in the
                 1930s-60s.
      1960s      Vera's granddaughter Penny moves into the parlour, because Vera is
                 happy in the 1930s. Mood: short of birds to watch.
      Rent book  Collected before, so not due again: 1930s parlour £4.

    Turn 2 of 7 | 1 job left | £8, and £0 due | 4 of 18 happy
    """
}

test "an undo that's too dear is refused, but can be imagined" {
  typed = [
    "repair floor 1940",
    "undo",
    "undo repair floor 1950",
    "imagine undo repair floor 1940",
    "house",
  ]
  expect transcript(1, typed) == """
    You repair the cellar floor in the 1940s, for £8.
      1940s      The cellar floor is solid, because of your repair.

    Turn 1 of 7 | 2 jobs left | £2, and £6 due | 3 of 18 happy

    That costs £8, and you have £2. Rent comes in when the turn ends.

    You have no such job to undo. Type jobs for a list.

    Suppose you go back and don't repair the cellar floor in the 1940s, for £8.
      1940s      The cellar floor is rotten, because of your undoing.
    That would take you from 3 happy to 3.

           Attic      Parlour  Cellar   Broken              Garden
    1920s  :) Walter  :) Vera  :) Saul
    1930s  :( Walter  :( Vera  empty    roof boiler drains
    1940s  ruined     ruined   empty    roof boiler drains
    1950s  ruined     ruined   ruined   roof boiler drains
    1960s  ruined     ruined   ruined   roof boiler drains
    1970s  ruined     ruined   ruined   roof boiler drains

    Turn 1 of 7 | 2 jobs left | £2, and £6 due | 3 of 18 happy
    """
}

test "an undo can end the turn, and leaves a lease standing that it makes pointless" {
  typed = ["repair roof 1930", "lease ada 1940", "undo repair roof 1930", "jobs", "undo"]
  expect transcript(1, typed) == """
    You repair the roof in the 1930s, for £4.
      1930s-40s  The roof is watertight, because of your repair.
      1930s      Walter is happy, because the roof is watertight in the 1930s.
      1940s-50s  The attic ceiling holds, because the roof is watertight in the
                 1930s-40s.
      Rent book  Now due: 1930s attic £3.

    Turn 1 of 7 | 2 jobs left | £6, and £9 due | 4 of 18 happy

    You lease the attic to Ada in the 1940s, for £1.
      1940s      Ada moves into the attic, because of your lease. Mood: sick of the
                 drains.

    Turn 1 of 7 | 1 job left | £5, and £9 due | 4 of 18 happy

    You go back and don't repair the roof in the 1930s, for £4.
      1930s-40s  The roof leaks, because of your undoing.
      1930s      Walter is dripped on, because the roof leaks in the 1930s.
      1940s-50s  The attic ceiling is down, because the roof leaks in the 1930s.
      1940s      The attic stands empty without Ada, because the attic ceiling is
                 down in the 1940s.
      Rent book  No longer due: 1930s attic £3.

    Turn 1 is over. You go round the decades, and collect £6.

           Attic      Parlour  Cellar   Broken              Garden
    1920s  :) Walter  :) Vera  :) Saul
    1930s  :( Walter  :( Vera  empty    roof boiler drains
    1940s  ruined     ruined   ruined   roof boiler drains
    1950s  ruined     ruined   ruined   roof boiler drains
    1960s  ruined     ruined   ruined   roof boiler drains
    1970s  ruined     ruined   ruined   roof boiler drains

    Turn 2 of 7 | 3 jobs left | £7, and £0 due | 3 of 18 happy

    Lease the attic to Ada in the 1940s, £1. It makes no difference now.

    You go back and don't lease the attic to Ada in the 1940s, for £1.

    Turn 2 of 7 | 2 jobs left | £6, and £0 due | 3 of 18 happy
    """
}

test "a poplar that has lost the house can be undone, as the hint says" {
  typed = ["jobs", "undo", "plant poplar 1920", "hint", "imagine undo", "undo", "jobs"]
  expect transcript(31, typed) == """
    No jobs stand.

    You have no such job to undo. Type jobs for a list.

    You plant a poplar in the 1920s, for £2.
      1920s      The garden gets a poplar, because of your planting.
      1930s-50s  The poplar stands tall, because the garden gets a poplar in the
                 1920s.
      1940s-70s  The roof is watertight, because the poplar stands tall in the
                 1940s-50s.
      1940s      Hugo is no longer dripped on, because the roof is watertight in
                 the 1940s. Mood: pining for roses.
      1950s-70s  The attic ceiling holds, because the roof is watertight in the
                 1940s-60s.
      1950s      Leo's granddaughter Carla moves into the attic, because the attic
                 ceiling holds in the 1950s. Mood: short of apples.
      1960s      Gwen moves into the attic, because the attic ceiling holds in the
                 1960s. Mood: pining for roses.
      1970s      Tom moves into the attic, because the attic ceiling holds in the
                 1970s. Mood: cold.

    Turn 1 of 7 | 2 jobs left | £8, and £5 due | 3 of 18 happy

    The pipes knock out a message: undo plant a poplar in the 1920s.

    Suppose you go back and don't plant a poplar in the 1920s, for £2.
      1920s      The garden never gets a poplar, because of your undoing.
      1930s-50s  The poplar is gone, because the garden never gets a poplar in the
                 1920s.
      1940s-70s  The roof leaks, because the poplar is gone in the 1940s.
      1940s      Hugo is dripped on, because the roof leaks in the 1940s.
      1950s-70s  The attic ceiling is down, because the roof leaks in the 1940s.
      1950s      Leo's granddaughter Carla never moves into the attic, because the
                 attic ceiling is down in the 1950s.
      1960s      Gwen never moves into the attic, because the attic ceiling is down
                 in the 1960s.
      1970s      Tom never moves into the attic, because the attic ceiling is down
                 in the 1970s.
    That would take you from 3 happy to 3.

    You go back and don't plant a poplar in the 1920s, for £2.
      1920s      The garden never gets a poplar, because of your undoing.
      1930s-50s  The poplar is gone, because the garden never gets a poplar in the
                 1920s.
      1940s-70s  The roof leaks, because the poplar is gone in the 1940s.
      1940s      Hugo is dripped on, because the roof leaks in the 1940s.
      1950s-70s  The attic ceiling is down, because the roof leaks in the 1940s.
      1950s      Leo's granddaughter Carla never moves into the attic, because the
                 attic ceiling is down in the 1950s.
      1960s      Gwen never moves into the attic, because the attic ceiling is down
                 in the 1960s.
      1970s      Tom never moves into the attic, because the attic ceiling is down
                 in the 1970s.

    Turn 1 of 7 | 1 job left | £6, and £5 due | 3 of 18 happy

    No jobs stand.
    """
}

test "quit or end with a room's name is a mistake, and the turn goes on" {
  mistakes = ["quit the attic", "end attic", "end turn cellar", "parlour quit"]
  var game = deal.new_game(1)
  for line in mistakes {
    expect respond(edit game, line)
      == Reply { lines: ["I don't know that command. Type help for a list."], is_last: false }
  }

  expect answer(edit game, "house")
    .ends_with("Turn 1 of 7 | 3 jobs left | £10, and £6 due | 3 of 18 happy")
  expect answer(edit game, "end the turn")
    .ends_with("Turn 2 of 7 | 3 jobs left | £16, and £0 due | 3 of 18 happy")
}
