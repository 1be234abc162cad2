// Whom an eviction keeps out, and how the game tells of that.
import random
import ./deal
import ./fixtures {
  ada, because, cause_of, cecil, random_action, small_house, stay_of, tangled_house, tess,
}
import ./game { Game, obstacle }
import ./history { History }
import ./house { House, Lodger, Mishap }
import ./jobs { Job }
import ./player { answer, played, transcript }
import ./session { excuse, respond }
import ./views { decade_in_full, people, standing_jobs }
import ./words { first_name }

test "an eviction tears up a later lease too" {
  var history = History(House { lodgers: [cecil] })
  _ = history.apply(:do(Job { decade: 2, work: :lease(cecil) }))
  _ = history.apply(:do(Job { decade: 0, work: :lease(cecil) }))
  _ = history.apply(:do(Job { decade: 1, work: :evict(cecil) }))
  expect stay_of(history, cecil) == [0]
}

test "an evicted lodger's granddaughter never moves in" {
  var history = History(House { lodgers: [ada, tess] })
  expect stay_of(history, tess) == [4, 5]

  changes = history.apply(:do(Job { decade: each(0, 1), work: :evict(ada) }))
  expect stay_of(history, tess) == []
  expect cause_of(changes, 4, :lodger(:attic)) == because(1, :lodger(:attic))

  _ = history.apply(:do(Job { decade: 1, work: :lease(ada) }))
  _ = history.apply(:do(Job { decade: 4, work: :lease(tess) }))
  expect stay_of(history, tess) == []
}

test "a granddaughter comes after all, once each of her grandparent's evictions is undone" {
  var history = History(House { lodgers: [ada, tess] })
  (early, late) = (Job { decade: 0, work: :evict(ada) }, Job { decade: 1, work: :evict(ada) })
  for job in [late, early] { _ = history.apply(:do(job)) }

  _ = history.apply(:undo(early))
  expect stay_of(history, ada) == [0] and stay_of(history, tess) == []
  _ = history.apply(:undo(late))
  expect stay_of(history, ada) == [0, 1] and stay_of(history, tess) == [4, 5]
}

test "an eviction cancels a lease that the granddaughter already has, until it's undone" {
  // Ada is happy as a sailor, so that Tess would come anyway, and unhappy as a baker.
  elder = Lodger { ..ada, trade: each(:sailor, :baker) }
  var history = History(House { lodgers: [elder, tess] })
  _ = history.apply(:do(Job { decade: 4, work: :lease(tess) }))

  eviction = Job { decade: 0, work: :evict(elder) }
  expect cause_of(history.apply(:do(eviction)), 4, :lodger(:attic)) == :job
  expect stay_of(history, tess) == []
  expect cause_of(history.apply(:undo(eviction)), 4, :lodger(:attic)) == :job
  expect stay_of(history, tess) == [4, 5]
}

test "a granddaughter's cancelled lease gives way to the next one" {
  rival = Lodger { ..tess, family: :webb, arrival: :applicant }
  var history = History(House { lodgers: [ada, rival, tess] })
  for lodger in [tess, rival] {
    _ = history.apply(:do(Job { decade: 4, work: :lease(lodger) }))
  }

  expect history.lodger(4, :attic) == tess

  _ = history.apply(:do(Job { decade: 1, work: :evict(ada) }))
  expect history.lodger(4, :attic) == rival
}

test "undoing an eviction brings back the lodger, the granddaughter and the rent" {
  typed = ["repair boiler 1930", "evict vera 1930", "end", "undo evict vera 1930", "jobs"]
  expect transcript(1, typed) == """
    You repair the boiler in the 1930s, for £4.
      1930s-70s  The boiler works, because of your repair.
      1930s      Vera is happy, because the boiler works in the 1930s.
      1940s-70s  The parlour walls are dry, because the boiler works in the
                 1930s-60s.
      1960s      Vera's granddaughter Penny moves into the parlour, because Vera is
                 happy in the 1930s. Mood: short of birds to watch.
      Rent book  Now due: 1930s parlour £4.

    Turn 1 of 7 | 2 jobs left | £6, and £10 due | 4 of 18 happy

    You evict Vera in the 1930s, for £4.
      1930s      The parlour stands empty without Vera, because of your eviction.
      1960s      Vera's granddaughter Penny never moves into the parlour, because
                 the parlour stands empty without Vera in the 1930s.
      Rent book  No longer due: 1930s parlour £4.

    Turn 1 of 7 | 1 job left | £2, and £6 due | 3 of 18 happy

    Turn 1 is over. You go round the decades, and collect £6.

           Attic      Parlour  Cellar   Broken       Garden
    1920s  :) Walter  :) Vera  :) Saul
    1930s  :( Walter  empty    empty    roof drains
    1940s  ruined     empty    ruined   roof drains
    1950s  ruined     empty    ruined   roof drains
    1960s  ruined     empty    ruined   roof drains
    1970s  ruined     empty    ruined   roof drains

    Turn 2 of 7 | 3 jobs left | £8, and £0 due | 3 of 18 happy

    You go back and don't evict Vera in the 1930s, for £4.
      1930s      Vera stays on in the parlour, because of your undoing. Mood:
                 happy.
      1960s      Vera's granddaughter Penny moves into the parlour, because Vera is
                 happy in the 1930s. Mood: short of birds to watch.
      Rent book  Now due: 1930s parlour £4.

    Turn 2 of 7 | 2 jobs left | £4, and £4 due | 4 of 18 happy

    Repair the boiler in the 1930s, £4.
    """
}

test "an eviction costs a granddaughter the room that she'd leased, and its undoing restores it" {
  typed = [
    "repair drains 1930", "lease clare 1960", "lease hugo 1930", "evict hugo 1930", "look 1960",
    "jobs", "undo",
  ]
  expect transcript(1, typed) == """
    You repair the drains in the 1930s, for £4.
      1930s-60s  The drains run clear, because of your repair.
      1940s-70s  The cellar floor is solid, because the drains run clear in the
                 1930s-60s.

    Turn 1 of 7 | 2 jobs left | £6, and £6 due | 3 of 18 happy

    You lease the cellar to Clare in the 1960s, for £2.
      1960s      Hugo's granddaughter Clare moves into the cellar, because of your
                 lease. Mood: pining for roses.

    Turn 1 of 7 | 1 job left | £4, and £6 due | 3 of 18 happy

    You lease the cellar to Hugo in the 1930s, for £1.
      1930s      Hugo moves into the cellar, because of your lease. Mood: happy.
      Rent book  Now due: 1930s cellar £2.

    Turn 1 is over. You go round the decades, and collect £8.

           Attic      Parlour  Cellar    Broken              Garden
    1920s  :) Walter  :) Vera  :) Saul
    1930s  :( Walter  :( Vera  :) Hugo   roof boiler
    1940s  ruined     ruined   empty     roof boiler
    1950s  ruined     ruined   empty     roof boiler
    1960s  ruined     ruined   :( Clare  roof boiler
    1970s  ruined     ruined   empty     roof boiler drains

    Turn 2 of 7 | 3 jobs left | £11, and £0 due | 4 of 18 happy

    You evict Hugo in the 1930s, for £4.
      1930s      The cellar stands empty without Hugo, because of your eviction.
      1960s      Hugo's granddaughter Clare never moves into the cellar, because of
                 your eviction.

    Turn 2 of 7 | 2 jobs left | £7, and £0 due | 3 of 18 happy

    THE 1960s
    Attic    The attic stands empty. The roof leaks. The attic ceiling is down.
      asking Percy Kemp, birdwatcher, 1950s-60s: wants a poplar
      asking Dawn Marsh, retired vicar, 1960s-70s: wants warmth, gardening,
             Walter's heir
      asking Poppy Bell, pie maker, 1960s-70s: wants apples, Cecil's heir
      asking Moses Abara, pie maker, 1960s-70s: wants apples, booked
    Parlour  The parlour stands empty. The boiler is dead. The parlour walls are
             mouldy.
      asking Ravi Iyer, beekeeper, 1950s-60s: wants roses
      asking Penny Usher, birdwatcher, 1960s-70s: wants a poplar, Vera's heir
      asking Anna Webb, birdwatcher, 1960s-70s: wants a poplar, Tom's heir
      asking Una Young, old sailor, 1960s-70s: wants warmth
    Cellar   The cellar stands empty.
      asking Bridie Dunne, pie maker, 1950s-60s: wants apples
      asking Edith Hart, pie maker, 1960s-70s: wants apples
    Garden   Nothing but grass.
    Prices   Repair roof £7, repair boiler £7, repair ceiling £11, repair walls
             £11, plant £4, lease £2, evict £7.

    Repair the drains in the 1930s, £4.
    Lease the cellar to Clare in the 1960s, £2. It makes no difference now.
    Lease the cellar to Hugo in the 1930s, £1. It makes no difference now.
    Evict Hugo in the 1930s, £4.

    You go back and don't evict Hugo in the 1930s, for £4.
      1930s      Hugo moves into the cellar, because of your undoing. Mood: happy.
      1960s      Hugo's granddaughter Clare moves into the cellar, because of your
                 undoing. Mood: pining for roses.
      Rent book  Collected before, so not due again: 1930s cellar £2.

    Turn 2 of 7 | 1 job left | £3, and £0 due | 4 of 18 happy
    """
}

test "an undone eviction lets the first of two leases have the room" {
  typed = [
    "lease oskar 1930",
    "evict oskar 1930",
    "lease hugo 1930",
    "undo evict oskar 1930",
    "jobs",
  ]
  expect transcript(1, typed) == """
    You lease the cellar to Oskar in the 1930s, for £1.
      1930s      Oskar moves into the cellar, because of your lease. Mood: sick of
                 the drains.

    Turn 1 of 7 | 2 jobs left | £9, and £6 due | 3 of 18 happy

    You evict Oskar in the 1930s, for £4.
      1930s      Oskar never moves into the cellar, because of your eviction.

    Turn 1 of 7 | 1 job left | £5, and £6 due | 3 of 18 happy

    You lease the cellar to Hugo in the 1930s, for £1.
      1930s      Hugo moves into the cellar, because of your lease. Mood: sick of
                 the drains.

    Turn 1 is over. You go round the decades, and collect £6.

           Attic      Parlour  Cellar   Broken              Garden
    1920s  :) Walter  :) Vera  :) Saul
    1930s  :( Walter  :( Vera  :( Hugo  roof boiler drains
    1940s  ruined     ruined   ruined   roof boiler drains
    1950s  ruined     ruined   ruined   roof boiler drains
    1960s  ruined     ruined   ruined   roof boiler drains
    1970s  ruined     ruined   ruined   roof boiler drains

    Turn 2 of 7 | 3 jobs left | £10, and £0 due | 3 of 18 happy

    You go back and don't evict Oskar in the 1930s, for £4.
      1930s      Oskar has the cellar in place of Hugo, because of your undoing.
                 Mood: sick of the drains.

    Turn 2 of 7 | 2 jobs left | £6, and £0 due | 3 of 18 happy

    Lease the cellar to Oskar in the 1930s, £1.
    Lease the cellar to Hugo in the 1930s, £1. It makes no difference now.
    """
}

test "a refusal says that an eviction can be undone" {
  var game = played(deal.new_game(1), ["evict walter 1930"])
  expect answer(edit game, "lease walter 1930")
    == "You evicted Walter, who won't come back unless you undo that."
  expect answer(edit game, "undo").contains("Walter stays on in the attic")
}

test "a granddaughter's refusal says that her grandparent's eviction can be undone" {
  var game = played(deal.new_game(1), ["evict vera 1930", "repair boiler 1930"])
  expect respond(edit game, "lease penny 1960").lines
    == ["You evicted Vera, whose granddaughter Penny won't live here unless you undo", "that."]
}

test "a granddaughter takes no lease until her grandparent's eviction is undone" {
  var game = Game(House { lodgers: [Lodger { ..ada, trade: :baker }, tess] }, 3)
  _ = answer(edit game, "evict ada 1920")
  expect answer(edit game, each("lease tess 1960", "imagine lease tess 1970"))
    == "You evicted Ada, whose granddaughter Tess won't live here unless you undo that."
  expect game.purse == 7 and game.jobs_left == 2

  _ = answer(edit game, "undo")
  expect answer(edit game, "lease tess 1960").contains("Ada's granddaughter Tess moves into")
}

test "a lodger can be given a lease once their eviction is undone" {
  var game = Game(House { lodgers: [ada], mishaps: [Mishap { decade: 0, part: :boiler }] }, 2)
  (eviction, lease) = (Job { decade: 0, work: :evict(ada) }, Job { decade: 1, work: :lease(ada) })
  _ = game.work(:do(eviction))
  expect game.work(:do(lease)) fails :was_evicted(_)
  _ = game.work(:undo(eviction))
  _ = game.work(:do(lease))
  expect game.history.lodger(1, :attic) == ada
}

test "a refusal that blames an eviction offers an undo, and undoing lifts it" (seed: Int) {
  var rng = random.new(seed), history = History(tangled_house(edit rng))
  for _ in 0..30 { _ = history.apply(random_action(history, edit rng)) }

  for lodger in history.house.lodgers {
    lease = Job { decade: rng.between(lodger.from, lodger.until), work: :lease(lodger) }
    refusal = obstacle(history, :do(lease)) else continue
    said = excuse(lease, refusal)
    expect said.contains("evicted") == said.ends_with("unless you undo that.")

    blamed = history.jobs.filter(
      job => job.work is :evict(gone) and said.contains("evicted {first_name(gone)},")
    )
    var without = copy history
    for job in blamed { _ = without.apply(:undo(job)) }
    expect said.contains("evicted") == (obstacle(without, :do(lease)) != refusal)
  }
}

test "the eviction of someone who now never lived here still bars leases" {
  typed = ["repair drains 1930", "lease hugo 1930", "evict hugo 1930", "undo lease hugo 1930"]
  var game = played(deal.new_game(1), typed)
  expect respond(edit game, "jobs").lines == [
    "Repair the drains in the 1930s, £4.",
    "Evict Hugo in the 1930s, £4. It only bars leases now.",
  ]
  expect answer(edit game, "lease clare 1960")
    == "You evicted Hugo, whose granddaughter Clare won't live here unless you undo that."

  _ = answer(edit game, "undo evict hugo 1930")
  expect answer(edit game, "lease clare 1960").contains("Clare moves into the cellar")
}

test "an eviction that another has made pointless is listed so, until it matters again" {
  var history = History(small_house())
  (early, late) = (Job { decade: 0, work: :evict(ada) }, Job { decade: 1, work: :evict(ada) })
  for job in [late, early] { _ = history.apply(:do(job)) }
  expect standing_jobs(history)
    == ["Evict Ada in the 1930s, £4. It only bars leases now.", "Evict Ada in the 1920s, £3."]

  _ = history.apply(:undo(early))
  expect standing_jobs(history) == ["Evict Ada in the 1930s, £4."]
  _ = history.apply(:undo(late))
  expect standing_jobs(history) == ["No jobs stand."]
}

test "an eviction doesn't show in an earlier decade" {
  var history = History(small_house())
  _ = history.apply(:do(Job { decade: 1, work: :evict(ada) }))
  expect decade_in_full(history, 0)[2]
    == "    here Ada Pike, old sailor, 1920s-30s: wants warmth, booked, has an heir"
}

test "the list of people shows family ties and evictions" {
  var history = History(small_house())
  _ = history.apply(:do(Job { decade: 1, work: :evict(ada) }))
  expect people(history)[..4].join("\n") == """
    ATTIC                 In town    Wants      Notes
    Ada      old sailor   1920s-30s  warmth     evicted
    Edith    night nurse  1930s-50s  quiet
    Tess     clerk        1960s-70s  a dry bed  Ada's barred heir
    """
}

test "a lodger is only listed as evicted while an eviction stands" {
  var history = History(small_house())
  evictions = [1, 0].map(decade => Job { decade, work: :evict(ada) })
  for job in evictions { _ = history.apply(:do(job)) }

  first = each(0, 1)
  _ = history.apply(:undo(evictions[first]))
  expect people(history)[1].ends_with("evicted")
  _ = history.apply(:undo(evictions[1 - first]))
  expect people(history) == people(History(small_house()))
}

test "a granddaughter is listed as barred until her grandparent's eviction is undone" {
  var game = played(deal.new_game(1), ["evict vera 1930", "repair boiler 1930"])
  expect respond(edit game, "people").lines
    .has("Penny    birdwatcher    1960s-70s  a poplar     Vera's barred heir")

  game = played(game, ["end", "undo evict vera 1930"])
  expect respond(edit game, "people").lines
    .has("Penny    birdwatcher    1960s-70s  a poplar     Vera's heir")
}

test "a barred granddaughter's habit is still listed" {
  var game = played(deal.new_game(1), ["evict walter 1930"])
  expect respond(edit game, "people").lines
    .has("Dawn     retired vicar  1960s-70s  warmth       gardening, Walter's barred heir")
}

test "an evicted lodger's notes fit on the line" {
  vicar = Lodger { ..ada, family: :marsh, trade: :vicar, room: :parlour }
  heir = Lodger { ..vicar, from: 4, until: 5, arrival: :granddaughter }
  var history = History(House { lodgers: [vicar, heir, Lodger { ..cecil, trade: :doctor }] })
  _ = history.apply(:do(Job { decade: 0, work: :evict(each(vicar, heir)) }))
  expect people(history).filter(line => line.char_count() >= 80) == []
}

// Whether these evictions keep the lodger out of some decade in town, given a fit room and a lease.
fn is_kept_out(house: House, evictions: [Job], lodger: Lodger) -> Bool {
  var history = History(House { ..house, mishaps: [] })
  for job in evictions { _ = history.apply(:do(job)) }
  for decade in lodger.from..=lodger.until {
    _ = history.apply(:do(Job { decade, work: :lease(lodger) }))
    if history.lodger(decade, lodger.room) != lodger { return true }
  }

  false
}

test "someone is marked as evicted or barred just when an eviction keeps them out" (seed: Int) {
  var rng = random.new(seed), history = History(tangled_house(edit rng))
  for _ in 0..30 { _ = history.apply(random_action(history, edit rng)) }

  lines = people(history)
  evictions = history.jobs.filter(job => job.work is :evict(_))
  for lodger in history.house.lodgers {
    line = lines.first_where(each => each.starts_with("{first_name(lodger)} "))
      else panic("everyone is listed")
    is_evicted = evictions.any(job => job.work == :evict(lodger))
    is_barred = line.ends_with("{lodger.family.first_name}'s barred heir")
    expect line.ends_with("evicted") == is_evicted and line.contains("barred") == is_barred
    expect (is_evicted or is_barred) == is_kept_out(history.house, evictions, lodger)
    expect line.char_count() < 80
  }
}
