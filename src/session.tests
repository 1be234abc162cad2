import random
import ./fixtures { ada, random_job, tess }
import ./house { House }
import ./player { answer, transcript }

test "imagining a job reports it, and changes nothing" {
  before = Game(House { lodgers: [ada, tess] }, 3)
  var game = copy before
  text = answer(edit game, "imagine evict ada 1930")
  expect text.contains("Tess never moves") and text.ends_with("from 4 happy to 1.")
  expect answer(edit game, "imagine evict ada 1950") == "Ada doesn't live here in the 1950s."
  expect game.history.facts == before.history.facts and game.history.jobs == []
  expect game.purse == before.purse and game.jobs_left == 3
}

test "in a careless game, the rent that's announced is paid once and every line fits" (seed: Int) {
  var game = deal.new_game(seed), rng = random.new(seed)
  var announced = 0, ever_happy = Set<(Int, Int)>()
  while not game.is_over() {
    job = report.describe(random_job(game.history, edit rng))
    look = "look {1920 + 10 * rng.below(6)}"
    typed: [Str] = [
      job,
      job,
      job,
      job,
      "imagine {job}",
      "undo",
      "imagine undo",
      look,
      "end",
      "book",
      "jobs",
      "people",
      "house",
      "help",
      "rules",
    ]
    for line in respond(edit game, typed[rng.below(typed.size)]).lines {
      expect line.char_count() < 80
      (_, some(amount)) = line.cut_text("and collect £") else continue
      announced += amount.trim_suffix(".").to_int() else panic("it's a number")
      for each in lettings.filter(each => each.is_happy(game.history)) {
        _ = ever_happy.add((each.decade, Int(each.room)))
      }
    }
  }

  expect announced == ever_happy.keys().sum(((decade, room)) => [2, 3, 1][room] + decade)
}

test "a repair that uncovers a complaint is reported as a cure" {
  expect transcript(2, ["repair roof 1930"]) == """
    You repair the roof in the 1930s, for £4.
      1930s-40s  The roof is watertight, because of your repair.
      1930s      Mabel is no longer dripped on, because the roof is watertight in
                 the 1930s. Mood: sick of the drains.
      1940s-50s  The attic ceiling holds, because the roof is watertight in the
                 1930s-40s.

    Turn 1 of 7 | 2 jobs left | £6, and £3 due | 2 of 18 happy
    """
}

test "a repair that uncovers noise, or a want of roses, is reported as a cure" {
  expect transcript(7, ["repair roof 1920", "repair boiler 1920"]) == """
    You repair the roof in the 1920s, for £3.
      1920s-70s  The roof is watertight, because of your repair.
      1920s      Hilda is no longer dripped on, because the roof is watertight in
                 the 1920s. Mood: kept awake by the noise.
      1930s-70s  The attic ceiling holds, because the roof is watertight in the
                 1920s-60s.
      1950s      Oskar moves into the attic, because the attic ceiling holds in the
                 1950s. Mood: pining for roses.
      1970s      Ivor moves into the attic, because the attic ceiling holds in the
                 1970s. Mood: short of apples.

    Turn 1 of 7 | 2 jobs left | £7, and £0 due | 0 of 18 happy

    You repair the boiler in the 1920s, for £3.
      1920s-70s  The boiler works, because of your repair.
      1920s      Tom is no longer cold, because the boiler works in the 1920s.
                 Mood: pining for roses.
      1930s-70s  The parlour walls are dry, because the boiler works in the
                 1920s-60s.
      1950s      Una moves into the parlour, because the parlour walls are dry in
                 the 1950s. Mood: happy.
      1960s      Una stays on in the parlour, because Una is happy in the 1950s.
                 Mood: happy.
      1970s      Nina moves into the parlour, because the parlour walls are dry in
                 the 1970s. Mood: short of apples.
      Rent book  Now due: 1950s parlour £6, 1960s parlour £7.

    Turn 1 of 7 | 1 job left | £4, and £13 due | 2 of 18 happy
    """
}

test "an imagined repair that uncovers a complaint is reported as a cure" {
  expect transcript(3, ["imagine repair drains 1920"]) == """
    Suppose you repair the drains in the 1920s, for £3.
      1920s-70s  The drains run clear, because of your repair.
      1920s      Hilda is happy, because the drains run clear in the 1920s.
      1920s      Frank is no longer sick of the drains, because the drains run
                 clear in the 1920s. Mood: pining for roses.
      1930s-70s  The cellar floor is solid, because the drains run clear in the
                 1920s-60s.
      1930s      Hilda stays on in the attic, because Hilda is happy in the 1920s.
                 Mood: dripped on.
      1950s      Ada moves into the cellar, because the cellar floor is solid in
                 the 1950s. Mood: pining for roses.
      1960s      Bridie moves into the cellar, because the cellar floor is solid in
                 the 1960s. Mood: pining for roses.
      Rent book  Now due: 1920s attic £2.
    That would take you from 0 happy to 1.
    """
}

test "a planting that uncovers a complaint by way of other facts is reported as a cure" {
  expect transcript(36, ["plant poplar 1920"]) == """
    You plant a poplar in the 1920s, for £2.
      1920s      The garden gets a poplar, because of your planting.
      1930s-50s  The poplar stands tall, because the garden gets a poplar in the
                 1920s.
      1940s-70s  The roof is watertight, because the poplar stands tall in the
                 1940s.
      1940s      Frank is no longer dripped on, because the roof is watertight in
                 the 1940s. Mood: sick of the drains.
      1950s-70s  The attic ceiling holds, because the roof is watertight in the
                 1940s-60s.
      1960s      Doris moves into the attic, because the attic ceiling holds in the
                 1960s. Mood: happy.
      1970s      Doris stays on in the attic, because Doris is happy in the 1960s.
                 Mood: happy.
      Rent book  Now due: 1960s attic £6, 1970s attic £7.

    Turn 1 of 7 | 2 jobs left | £8, and £19 due | 5 of 18 happy
    """
}

test "a job is blamed for a complaint that it brings about, though it cures another" {
  expect transcript(12, ["plant poplar 1920"]) == """
    You plant a poplar in the 1920s, for £2.
      1920s      The garden gets a poplar, because of your planting.
      1930s-50s  The poplar stands tall, because the garden gets a poplar in the
                 1920s.
      1930s-40s  The roof is watertight, because the poplar stands tall in the
                 1930s.
      1930s      Mabel is robbed of light by the poplar, because the poplar stands
                 tall in the 1930s.
      1940s-70s  The attic ceiling holds, because the roof is watertight in the
                 1930s-60s.
      1950s-70s  The roof is watertight, because the poplar stands tall in the
                 1950s.

    Turn 1 of 7 | 2 jobs left | £8, and £2 due | 1 of 18 happy
    """
}

test "a job is blamed for a complaint that hides an older one" {
  expect transcript(3, ["repair drains 1920", "plant poplar 1930"]) == """
    You repair the drains in the 1920s, for £3.
      1920s-70s  The drains run clear, because of your repair.
      1920s      Hilda is happy, because the drains run clear in the 1920s.
      1920s      Frank is no longer sick of the drains, because the drains run
                 clear in the 1920s. Mood: pining for roses.
      1930s-70s  The cellar floor is solid, because the drains run clear in the
                 1920s-60s.
      1930s      Hilda stays on in the attic, because Hilda is happy in the 1920s.
                 Mood: dripped on.
      1950s      Ada moves into the cellar, because the cellar floor is solid in
                 the 1950s. Mood: pining for roses.
      1960s      Bridie moves into the cellar, because the cellar floor is solid in
                 the 1960s. Mood: pining for roses.
      Rent book  Now due: 1920s attic £2.

    Turn 1 of 7 | 2 jobs left | £7, and £2 due | 1 of 18 happy

    You plant a poplar in the 1930s, for £2.
      1930s      The garden gets a poplar, because of your planting.
      1940s-60s  The poplar stands tall, because the garden gets a poplar in the
                 1930s.
      1950s-70s  The drains are cracked, because the garden gets a poplar in the
                 1930s.
      1950s      Ada is sick of the drains, because the drains are cracked in the
                 1950s.
      1960s-70s  The cellar floor is rotten, because the drains are cracked in the
                 1950s.
      1960s      Bridie never moves into the cellar, because the cellar floor is
                 rotten in the 1960s.

    Turn 1 of 7 | 1 job left | £5, and £2 due | 1 of 18 happy
    """
}

test "quit or end with a room's name is a mistake, and the turn goes on" {
  mistakes = ["quit the attic", "end attic", "end turn cellar", "parlour quit"]
  var game = deal.new_game(1)
  for line in mistakes {
    expect respond(edit game, line)
      == Reply { lines: ["I don't know that command. Type help for a list."], is_last: false }
  }

  expect answer(edit game, "house")
    .ends_with("Turn 1 of 7 | 3 jobs left | £10, and £6 due | 3 of 18 happy")
  expect answer(edit game, "end the turn")
    .ends_with("Turn 2 of 7 | 3 jobs left | £16, and £0 due | 3 of 18 happy")
}
