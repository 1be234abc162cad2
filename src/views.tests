import random
import ./fixtures { ada, cecil, edith, random_action, tangled_house, tess }
import ./game { Refusal }
import ./house { House, Mishap }

fn small_history() -> History {
  History(House {
    lodgers: [ada, tess, cecil, edith],
    mishaps: [Mishap { decade: 1, part: :boiler }],
  })
}

test "the overview has every room in every decade" {
  expect overview(small_history()).join("\n") == """
           Attic   Parlour  Cellar  Broken  Garden
    1920s  :) Ada  empty    empty
    1930s  :( Ada  empty    empty   boiler
    1940s  empty   ruined   empty   boiler
    1950s  empty   ruined   empty   boiler
    1960s  empty   ruined   empty   boiler
    1970s  empty   ruined   empty   boiler
    """
}

test "a decade shows who's here, who's asking, what's wrong and what it costs" {
  expect decade_in_full(small_history(), 1).join("\n") == """
    THE 1930s
    Attic    Ada is cold.
        here Ada Pike, old sailor, 1920s-30s: wants warmth, booked, has an heir
      asking Edith Hart, night nurse, 1930s-50s: wants quiet
    Parlour  The parlour stands empty. The boiler is dead.
      asking Cecil Bell, trombonist, 1920s-40s: wants warmth, noisy
    Cellar   The cellar stands empty.
    Garden   Nothing but grass.
    Luck     The boiler gives out, unless the last decade had a handy lodger.
    Prices   Repair boiler £4, plant £2, lease £1, evict £4.
    """
}

fn asking(history: History, decade: Decade) -> List<Text> {
  decade_in_full(history, decade)
    .filter_map(line => Text((try line.strip_prefix("  asking ")).cut(' ').0))
}

test "a granddaughter is asking while she's in town, unless she or her grandparent is evicted" {
  // The attic is either free or ruined by then.
  mishap = Mishap { decade: 1, part: each(:boiler, :roof) }
  var history = History(House { lodgers: [ada, tess], mishaps: [mishap] })
  expect asking(history, 3) == [] and asking(history, each(4, 5)) == ["Tess"]

  eviction = each(Job { decade: 1, work: :evict(ada) }, Job { decade: 4, work: :evict(tess) })
  _ = history.apply(:do(eviction))
  expect asking(history, 5) == []
}

test "an eviction doesn't show in an earlier decade" {
  var history = small_history()
  _ = history.apply(:do(Job { decade: 1, work: :evict(ada) }))
  expect decade_in_full(history, 0)[2]
    == "    here Ada Pike, old sailor, 1920s-30s: wants warmth, booked, has an heir"
}

// All that the player can see of one decade. A table's columns may widen for another row's sake.
fn sights(history: History, decade: Decade) -> List<Text> {
  decade_in_full(history, decade) + [overview(history)[decade + 1].words().list().join(" ")]
}

test "no job changes how an earlier decade looks" (seed: Int) {
  var rng = random.new(seed), history = History(tangled_house(edit rng))
  for _ in 0..40 {
    before = copy history
    action = random_action(history, edit rng)
    _ = history.apply(action)
    for decade in 0..action.job().decade {
      expect sights(history, decade) == sights(before, decade)
    }
  }
}

test "a tree is in the garden in the decade that it's planted" {
  var history = small_history()
  _ = history.apply(:do(Job { decade: 0, work: :plant(:apple) }))
  expect decade_in_full(history, 0).filter(line => line.starts_with("Garden"))
    == ["Garden   A young apple tree."]
}

test "a decade in full shows its lodgers, its damage and its garden as they are" (seed: Int) {
  var rng = random.new(seed), history = History(tangled_house(edit rng))
  for _ in 0..40 {
    _ = history.apply(random_action(history, edit rng))
    decade = rng.below(6)
    lines = decade_in_full(history, decade)
    expect lines.all(line => line.char_count() < 80)

    text = lines.join(" ").words().list().join(" ")
    for lodger in history.house.lodgers {
      is_here = history.lodger(decade, lodger.room) == lodger
      expect text.contains("here {first_name(lodger)} {lodger.family.surname},") == is_here
    }

    for part in Part.all {
      is_broken = history.fact(decade, :part(part)) is :broken
      expect text.contains(capitalized(report.part_news(part, true))) == is_broken
    }

    (_, some(rest)) = text.cut_text(" Garden ") else panic("there's no garden")
    shown = rest.cut('.').0.lower_ascii()
    plants = Plant.all.filter(plant => {
      history.fact(decade, :plant(plant)) is :growing
        or history.jobs.has(Job { decade, work: :plant(plant) })
    })

    expect Plant.all.filter(plant => shown.contains(plant.name)) == plants
    expect (shown == "nothing but grass") == plants.is_empty()
  }
}

test "the list of people shows family ties and evictions" {
  var history = small_history()
  _ = history.apply(:do(Job { decade: 1, work: :evict(ada) }))
  expect people(history)[..4].join("\n") == """
    ATTIC                 In town    Wants      Notes
    Ada      old sailor   1920s-30s  warmth     evicted
    Edith    night nurse  1930s-50s  quiet
    Tess     clerk        1960s-70s  a dry bed  Ada's barred heir
    """
}

test "a lodger is only listed as evicted while an eviction stands" {
  var history = small_history()
  evictions = [1, 0].map(decade => Job { decade, work: :evict(ada) })
  for job in evictions { _ = history.apply(:do(job)) }

  first = each(0, 1)
  _ = history.apply(:undo(evictions[first]))
  expect people(history)[1].ends_with("evicted")
  _ = history.apply(:undo(evictions[1 - first]))
  expect people(history) == people(small_history())
}

test "the rent book shows what's collected, due and held back" {
  var game = Game(small_history().house, 3)
  _ = game.end_turn()
  _ = game.work(:do(Job { decade: 0, work: :lease(cecil) }))
  expect rent_book(game)[..3].join("\n") == """
           Attic           Parlour            Cellar
    1920s  £2 collected    £3 due from Cecil  £1 unlet
    1930s  £3 held by Ada  £4 held by Cecil   £2 unlet
    """
}

test "an evicted lodger's notes fit on the line" {
  vicar = Lodger { ..ada, family: :marsh, trade: :vicar, room: :parlour }
  heir = Lodger { ..vicar, from: 4, until: 5, arrival: :granddaughter }
  var history = History(House { lodgers: [vicar, heir, Lodger { ..cecil, trade: :doctor }] })
  _ = history.apply(:do(Job { decade: 0, work: :evict(each(vicar, heir)) }))
  expect people(history).filter(line => line.char_count() >= 80) == []
}

test "a job that another has made pointless is listed so, until it matters again" {
  var history = small_history()
  (early, late) = (Job { decade: 0, work: :evict(ada) }, Job { decade: 1, work: :evict(ada) })
  for job in [late, early] { _ = history.apply(:do(job)) }
  expect standing_jobs(history)
    == ["Evict Ada in the 1930s, £4. It only bars leases now.", "Evict Ada in the 1920s, £3."]

  _ = history.apply(:undo(early))
  expect standing_jobs(history) == ["Evict Ada in the 1930s, £4."]
  _ = history.apply(:undo(late))
  expect standing_jobs(history) == ["No jobs stand."]
}

// What stands in the way of each lease, for everyone in every decade.
fn lease_obstacles(history: History) -> List<Refusal?> {
  history.house.lodgers.flat_map(lodger => {
    [0, 1, 2, 3, 4, 5].map(decade => obstacle(history, :do(Job { decade, work: :lease(lodger) })))
  })
}

test "a job is only said to make no difference if it changes no fact and bars no lease" (
  seed: Int,
) {
  var rng = random.new(seed), history = History(tangled_house(edit rng))
  for _ in 0..30 { _ = history.apply(random_action(history, edit rng)) }

  lines = standing_jobs(history)
  for at, job in history.jobs {
    var without = copy history
    _ = without.apply(:undo(job))
    remark = lines[at].cut('.').1
    if without.facts != history.facts {
      expect remark == ""
    } else if remark == " It makes no difference now." {
      expect lease_obstacles(without) == lease_obstacles(history)
    } else {
      expect remark == " It only bars leases now." and job.work is :evict(_)
    }
  }
}

// Whether these evictions keep the lodger out of some decade in town, given a fit room and a lease.
fn is_kept_out(house: House, evictions: [Job], lodger: Lodger) -> Bool {
  var history = History(House { ..house, mishaps: [] })
  for job in evictions { _ = history.apply(:do(job)) }
  for decade in lodger.from..=lodger.until {
    _ = history.apply(:do(Job { decade, work: :lease(lodger) }))
    if history.lodger(decade, lodger.room) != lodger { return true }
  }

  false
}

test "someone is marked as evicted or barred just when an eviction keeps them out" (seed: Int) {
  var rng = random.new(seed), history = History(tangled_house(edit rng))
  for _ in 0..30 { _ = history.apply(random_action(history, edit rng)) }

  lines = people(history)
  evictions = history.jobs.filter(job => job.work is :evict(_))
  for lodger in history.house.lodgers {
    line = lines.first_where(each => each.starts_with("{first_name(lodger)} "))
      else panic("everyone is listed")
    is_evicted = evictions.any(job => job.work == :evict(lodger))
    is_barred = line.ends_with("{lodger.family.first_name}'s barred heir")
    expect line.ends_with("evicted") == is_evicted and line.contains("barred") == is_barred
    expect (is_evicted or is_barred) == is_kept_out(history.house, evictions, lodger)
    expect line.char_count() < 80
  }
}
