import random
import ./fixtures { cecil, random_action, small_house, tangled_house }

test "the overview has every room in every decade" {
  expect overview(History(small_house())).join("\n") == """
           Attic   Parlour  Cellar  Broken  Garden
    1920s  :) Ada  empty    empty
    1930s  :( Ada  empty    empty   boiler
    1940s  empty   ruined   empty   boiler
    1950s  empty   ruined   empty   boiler
    1960s  empty   ruined   empty   boiler
    1970s  empty   ruined   empty   boiler
    """
}

test "a decade shows who's here, who's asking, what's wrong and what it costs" {
  expect decade_in_full(History(small_house()), 1).join("\n") == """
    THE 1930s
    Attic    Ada is cold.
        here Ada Pike, old sailor, 1920s-30s: wants warmth, booked, has an heir
      asking Edith Hart, night nurse, 1930s-50s: wants quiet
    Parlour  The parlour stands empty. The boiler is dead.
      asking Cecil Bell, trombonist, 1920s-40s: wants warmth, noisy
    Cellar   The cellar stands empty.
    Garden   Nothing but grass.
    Luck     The boiler gives out, unless the last decade had a handy lodger.
    Prices   Repair boiler £4, plant £2, lease £1, evict £4.
    """
}

// All that the player can see of one decade. A table's columns may widen for another row's sake.
fn sights(history: History, decade: Decade) -> List<Text> {
  decade_in_full(history, decade) + [overview(history)[decade + 1].words().list().join(" ")]
}

test "no job changes how an earlier decade looks" (seed: Int) {
  var rng = random.new(seed), history = History(tangled_house(edit rng))
  for _ in 0..40 {
    before = copy history
    action = random_action(history, edit rng)
    _ = history.apply(action)
    for decade in 0..action.job().decade {
      expect sights(history, decade) == sights(before, decade)
    }
  }
}

test "a tree is in the garden in the decade that it's planted" {
  var history = History(small_house())
  _ = history.apply(:do(Job { decade: 0, work: :plant(:apple) }))
  expect decade_in_full(history, 0).filter(line => line.starts_with("Garden"))
    == ["Garden   A young apple tree."]
}

test "a decade in full shows its lodgers, its damage and its garden as they are" (seed: Int) {
  var rng = random.new(seed), history = History(tangled_house(edit rng))
  for _ in 0..40 {
    _ = history.apply(random_action(history, edit rng))
    decade = rng.below(6)
    lines = decade_in_full(history, decade)
    expect lines.all(line => line.char_count() < 80)

    text = lines.join(" ").words().list().join(" ")
    for lodger in history.house.lodgers {
      is_here = history.lodger(decade, lodger.room) == lodger
      expect text.contains("here {first_name(lodger)} {lodger.family.surname},") == is_here
    }

    for part in Part.all {
      is_broken = history.fact(decade, :part(part)) is :broken
      expect text.contains(capitalized(report.part_news(part, true))) == is_broken
    }

    (_, some(rest)) = text.cut_text(" Garden ") else panic("there's no garden")
    shown = rest.cut('.').0.lower_ascii()
    plants = Plant.all.filter(plant => {
      history.fact(decade, :plant(plant)) is :growing
        or history.jobs.has(Job { decade, work: :plant(plant) })
    })

    expect Plant.all.filter(plant => shown.contains(plant.name)) == plants
    expect (shown == "nothing but grass") == plants.is_empty()
  }
}

test "the rent book shows what's collected, due and held back" {
  var game = Game(small_house(), 3)
  _ = game.end_turn()
  _ = game.work(:do(Job { decade: 0, work: :lease(cecil) }))
  expect rent_book(game)[..3].join("\n") == """
           Attic           Parlour            Cellar
    1920s  £2 collected    £3 due from Cecil  £1 unlet
    1930s  £3 held by Ada  £4 held by Cecil   £2 unlet
    """
}
