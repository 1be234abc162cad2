// Undoing a job, and the list of those that stand. Undoing an eviction is in evictions.tests.
import random
import ./fixtures {
  ada, because, broken_decades, cause_of, edith, nearly_won, random_action, small_house,
  tangled_house,
}
import ./game { Game, Refusal, obstacle, savings }
import ./history { History }
import ./house { House, Lodger, Mishap }
import ./jobs { Job }
import ./player { answer, played, transcript }
import ./session { respond }
import ./views { standing_jobs }

test "with no job standing, there's nothing to undo or to imagine undone" {
  var game = Game(House { lodgers: [ada] }, 3)
  line = each("undo", "imagine undo", "undo evict ada 1920", "imagine undo evict ada 1920")
  expect answer(edit game, line) == "You have no such job to undo. Type jobs for a list."
  expect game.purse == 10 and game.jobs_left == 3
}

test "a second undo takes back the job before, and not the first undo" {
  typed = ["plant roses 1920", "plant apple 1920", "undo"]
  var game = played(Game(House { lodgers: [ada] }, 3), typed)
  expect answer(edit game, "undo").starts_with("You go back and don't plant roses in the 1920s")
  expect game.history.jobs == []
}

test "an undo takes one of the turn's jobs and the price again, and can't be repeated" {
  var game = Game(small_house(), 2)
  roses = Job { decade: 0, work: :plant(:roses) }
  _ = game.work(:do(roses))
  expect game.work(:undo(Job { ..roses, decade: 1 })) fails :no_such_job
  _ = game.work(:undo(roses))
  expect game.work(:undo(roses)) fails :no_such_job
  expect game.purse == savings - 2 - 2 and game.jobs_left == 1

  _ = game.work(:do(roses))
  expect game.work(:undo(roses)) fails :no_jobs_left
}

test "an undo that's too dear costs nothing" {
  var game = Game(small_house(), 2)
  walls = Job { decade: 2, work: :repair(:walls) }
  _ = game.work(:do(walls))
  expect game.work(:undo(walls)) fails :too_dear(8, 2)
  expect game.purse == 2 and game.jobs_left == 2 and game.history.jobs.size == 1
}

test "an undo that's too dear is refused, but can be imagined" {
  typed = [
    "repair floor 1940",
    "undo",
    "undo repair floor 1950",
    "imagine undo repair floor 1940",
    "house",
  ]
  expect transcript(1, typed) == """
    You repair the cellar floor in the 1940s, for £8.
      1940s      The cellar floor is solid, because of your repair.

    Turn 1 of 7 | 2 jobs left | £2, and £6 due | 3 of 18 happy

    That costs £8, and you have £2. Rent comes in when the turn ends.

    You have no such job to undo. Type jobs for a list.

    Suppose you go back and don't repair the cellar floor in the 1940s, for £8.
      1940s      The cellar floor is rotten, because of your undoing.
    That would take you from 3 happy to 3.

           Attic      Parlour  Cellar   Broken              Garden
    1920s  :) Walter  :) Vera  :) Saul
    1930s  :( Walter  :( Vera  empty    roof boiler drains
    1940s  ruined     ruined   empty    roof boiler drains
    1950s  ruined     ruined   ruined   roof boiler drains
    1960s  ruined     ruined   ruined   roof boiler drains
    1970s  ruined     ruined   ruined   roof boiler drains

    Turn 1 of 7 | 2 jobs left | £2, and £6 due | 3 of 18 happy
    """
}

test "undoing a job and doing it again doesn't bring its rent in twice" {
  typed = ["repair boiler 1930", "end", "undo repair boiler 1930", "repair boiler 1930"]
  expect transcript(1, typed) == """
    You repair the boiler in the 1930s, for £4.
      1930s-70s  The boiler works, because of your repair.
      1930s      Vera is happy, because the boiler works in the 1930s.
      1940s-70s  The parlour walls are dry, because the boiler works in the
                 1930s-60s.
      1960s      Vera's granddaughter Penny moves into the parlour, because Vera is
                 happy in the 1930s. Mood: short of birds to watch.
      Rent book  Now due: 1930s parlour £4.

    Turn 1 of 7 | 2 jobs left | £6, and £10 due | 4 of 18 happy

    Turn 1 is over. You go round the decades, and collect £10.

           Attic      Parlour   Cellar   Broken       Garden
    1920s  :) Walter  :) Vera   :) Saul
    1930s  :( Walter  :) Vera   empty    roof drains
    1940s  ruined     empty     ruined   roof drains
    1950s  ruined     empty     ruined   roof drains
    1960s  ruined     :( Penny  ruined   roof drains
    1970s  ruined     empty     ruined   roof drains

    Turn 2 of 7 | 3 jobs left | £16, and £0 due | 4 of 18 happy

    You go back and don't repair the boiler in the 1930s, for £4.
      1930s-70s  The boiler is dead, because of your undoing.
      1930s      Vera is cold, because the boiler is dead in the 1930s.
      1940s-70s  The parlour walls are mouldy, because the boiler is dead in the
                 1930s.
      1960s      Vera's granddaughter Penny never moves into the parlour, because
                 the parlour walls are mouldy in the 1960s.

    Turn 2 of 7 | 2 jobs left | £12, and £0 due | 3 of 18 happy

    You repair the boiler in the 1930s, for £4.
      1930s-70s  The boiler works, because of your repair.
      1930s      Vera is happy, because the boiler works in the 1930s.
      1940s-70s  The parlour walls are dry, because the boiler works in the
                 1930s-60s.
      1960s      Vera's granddaughter Penny moves into the parlour, because Vera is
                 happy in the 1930s. Mood: short of birds to watch.
      Rent book  Collected before, so not due again: 1930s parlour £4.

    Turn 2 of 7 | 1 job left | £8, and £0 due | 4 of 18 happy
    """
}

test "an undo can end the turn, and leaves a lease standing that it makes pointless" {
  typed = ["repair roof 1930", "lease ada 1940", "undo repair roof 1930", "jobs", "undo"]
  expect transcript(1, typed) == """
    You repair the roof in the 1930s, for £4.
      1930s-40s  The roof is watertight, because of your repair.
      1930s      Walter is happy, because the roof is watertight in the 1930s.
      1940s-50s  The attic ceiling holds, because the roof is watertight in the
                 1930s-40s.
      Rent book  Now due: 1930s attic £3.

    Turn 1 of 7 | 2 jobs left | £6, and £9 due | 4 of 18 happy

    You lease the attic to Ada in the 1940s, for £1.
      1940s      Ada moves into the attic, because of your lease. Mood: sick of the
                 drains.

    Turn 1 of 7 | 1 job left | £5, and £9 due | 4 of 18 happy

    You go back and don't repair the roof in the 1930s, for £4.
      1930s-40s  The roof leaks, because of your undoing.
      1930s      Walter is dripped on, because the roof leaks in the 1930s.
      1940s-50s  The attic ceiling is down, because the roof leaks in the 1930s.
      1940s      The attic stands empty without Ada, because the attic ceiling is
                 down in the 1940s.
      Rent book  No longer due: 1930s attic £3.

    Turn 1 is over. You go round the decades, and collect £6.

           Attic      Parlour  Cellar   Broken              Garden
    1920s  :) Walter  :) Vera  :) Saul
    1930s  :( Walter  :( Vera  empty    roof boiler drains
    1940s  ruined     ruined   ruined   roof boiler drains
    1950s  ruined     ruined   ruined   roof boiler drains
    1960s  ruined     ruined   ruined   roof boiler drains
    1970s  ruined     ruined   ruined   roof boiler drains

    Turn 2 of 7 | 3 jobs left | £7, and £0 due | 3 of 18 happy

    Lease the attic to Ada in the 1940s, £1. It makes no difference now.

    You go back and don't lease the attic to Ada in the 1940s, for £1.

    Turn 2 of 7 | 2 jobs left | £6, and £0 due | 3 of 18 happy
    """
}

test "an undo can win the game" {
  var game = played(nearly_won(2), ["plant poplar 1920", "end", "repair roof 1970"])
  reply = respond(edit game, "undo plant poplar 1920")
  expect reply.is_last and reply.lines.join(" ").contains("You win, in 2 turns")
}

test "a poplar that has lost the house can be undone, as the hint says" {
  typed = ["jobs", "undo", "plant poplar 1920", "hint", "imagine undo", "undo", "jobs"]
  expect transcript(31, typed) == """
    No jobs stand.

    You have no such job to undo. Type jobs for a list.

    You plant a poplar in the 1920s, for £2.
      1920s      The garden gets a poplar, because of your planting.
      1930s-50s  The poplar stands tall, because the garden gets a poplar in the
                 1920s.
      1940s-70s  The roof is watertight, because the poplar stands tall in the
                 1940s-50s.
      1940s      Hugo is no longer dripped on, because the roof is watertight in
                 the 1940s. Mood: pining for roses.
      1950s-70s  The attic ceiling holds, because the roof is watertight in the
                 1940s-60s.
      1950s      Leo's granddaughter Carla moves into the attic, because the attic
                 ceiling holds in the 1950s. Mood: short of apples.
      1960s      Gwen moves into the attic, because the attic ceiling holds in the
                 1960s. Mood: pining for roses.
      1970s      Tom moves into the attic, because the attic ceiling holds in the
                 1970s. Mood: cold.

    Turn 1 of 7 | 2 jobs left | £8, and £5 due | 3 of 18 happy

    The pipes knock out a message: undo plant a poplar in the 1920s.

    Suppose you go back and don't plant a poplar in the 1920s, for £2.
      1920s      The garden never gets a poplar, because of your undoing.
      1930s-50s  The poplar is gone, because the garden never gets a poplar in the
                 1920s.
      1940s-70s  The roof leaks, because the poplar is gone in the 1940s.
      1940s      Hugo is dripped on, because the roof leaks in the 1940s.
      1950s-70s  The attic ceiling is down, because the roof leaks in the 1940s.
      1950s      Leo's granddaughter Carla never moves into the attic, because the
                 attic ceiling is down in the 1950s.
      1960s      Gwen never moves into the attic, because the attic ceiling is down
                 in the 1960s.
      1970s      Tom never moves into the attic, because the attic ceiling is down
                 in the 1970s.
    That would take you from 3 happy to 3.

    You go back and don't plant a poplar in the 1920s, for £2.
      1920s      The garden never gets a poplar, because of your undoing.
      1930s-50s  The poplar is gone, because the garden never gets a poplar in the
                 1920s.
      1940s-70s  The roof leaks, because the poplar is gone in the 1940s.
      1940s      Hugo is dripped on, because the roof leaks in the 1940s.
      1950s-70s  The attic ceiling is down, because the roof leaks in the 1940s.
      1950s      Leo's granddaughter Carla never moves into the attic, because the
                 attic ceiling is down in the 1950s.
      1960s      Gwen never moves into the attic, because the attic ceiling is down
                 in the 1960s.
      1970s      Tom never moves into the attic, because the attic ceiling is down
                 in the 1970s.

    Turn 1 of 7 | 1 job left | £6, and £5 due | 3 of 18 happy

    No jobs stand.
    """
}

test "undoing a repair brings the leak back, until a later repair that had become pointless" {
  var history = History(House { mishaps: [Mishap { decade: 1, part: :roof }] })
  (early, late) = (Job { decade: 1, work: :repair(:roof) }, Job { decade: 3, work: :repair(:roof) })
  for job in [late, early] { _ = history.apply(:do(job)) }

  changes = history.apply(:undo(early))
  expect history.jobs == [late] and broken_decades(history, :roof) == [1, 2]
  expect cause_of(changes, 1, :part(:roof)) == :job
  expect cause_of(changes, 2, :part(:ceiling)) == because(1, :part(:roof))
}

test "the first of two leases wins, and one that's undone and given again comes last" {
  rival = Lodger { ..edith, family: :webb }
  var history = History(House { lodgers: [rival, edith] })
  roses = Job { decade: 0, work: :plant(:roses) }
  first = Job { decade: 1, work: :lease(edith) }
  for job in [roses, first, Job { decade: 1, work: :lease(rival) }] { _ = history.apply(:do(job)) }

  _ = history.apply(:undo(roses))
  expect history.lodger(1, :attic) == edith
  _ = history.apply(:undo(first))
  expect history.lodger(1, :attic) == rival
  expect history.apply(:do(first)) == []
}

test "a job can't be done again while it stands, so one undo is rid of it" (seed: Int) {
  var rng = random.new(seed), history = History(tangled_house(edit rng))
  for _ in 0..40 {
    action = random_action(history, edit rng)
    _ = history.apply(action)
    expect history.jobs.has(action.job()) == (action is :do(_))
    expect history.jobs.all(job => obstacle(history, :do(job)) is not none)
  }
}

// What stands in the way of each lease, for everyone in every decade.
fn lease_obstacles(history: History) -> List<Refusal?> {
  history.house.lodgers.flat_map(lodger => {
    [0, 1, 2, 3, 4, 5].map(decade => obstacle(history, :do(Job { decade, work: :lease(lodger) })))
  })
}

test "a job is only said to make no difference if it changes no fact and bars no lease" (
  seed: Int,
) {
  var rng = random.new(seed), history = History(tangled_house(edit rng))
  for _ in 0..30 { _ = history.apply(random_action(history, edit rng)) }

  lines = standing_jobs(history)
  for at, job in history.jobs {
    var without = copy history
    _ = without.apply(:undo(job))
    remark = lines[at].cut('.').1
    if without.facts != history.facts {
      expect remark == ""
    } else if remark == " It makes no difference now." {
      expect lease_obstacles(without) == lease_obstacles(history)
    } else {
      expect remark == " It only bars leases now." and job.work is :evict(_)
    }
  }
}

test "the help and the rules tell of undoing" {
  var game = Game(House {}, 3)
  usage = each("undo JOB", "imagine undo", "jobs")
  expect respond(edit game, "help").lines.any(line => line.starts_with(usage))
  expect answer(edit game, "rules").contains("A job stands until you undo it")
}
