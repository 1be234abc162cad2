// How a granddaughter comes, by herself or with a lease. What bars her is in evictions.tests.
import ./fixtures { ada, because, cause_of, stay_of, tess }
import ./game { Game }
import ./history { History }
import ./house { Decade, House, Lodger, Mishap }
import ./jobs { Job }
import ./player { answer, transcript }
import ./views { decade_in_full }

test "a granddaughter comes once her grandmother's last decade is made happy" {
  var history =
    History(House { lodgers: [ada, tess], mishaps: [Mishap { decade: 1, part: :boiler }] })
  expect stay_of(history, ada) == [0, 1] and stay_of(history, tess) == []

  changes = history.apply(:do(Job { decade: 1, work: :repair(:boiler) }))
  expect stay_of(history, tess) == [4, 5]
  expect cause_of(changes, 4, :lodger(:attic)) == because(1, :mood(:attic))
}

test "a granddaughter comes before someone who's booked, whichever the house lists first" {
  rival = Lodger { ..tess, family: :webb, arrival: :booked }
  history = History(House {
    lodgers: if each(true, false) { [ada, tess, rival] } else { [rival, ada, tess] },
  })

  expect stay_of(history, tess) == [4, 5]
}

test "a lease brings a granddaughter whose grandparent never came, and she stays if she's happy" {
  var history = History(House { lodgers: [Lodger { ..ada, arrival: :applicant }, tess] })
  expect stay_of(history, tess) == []
  _ = history.apply(:do(Job { decade: 4, work: :lease(tess) }))
  expect stay_of(history, tess) == [4, 5]
}

test "a granddaughter with a lease pays and stays on like any lodger" {
  typed = ["repair drains 1930", "imagine lease clare 1970", "lease clare 1960", "plant roses 1960"]
  expect transcript(1, typed) == """
    You repair the drains in the 1930s, for £4.
      1930s-60s  The drains run clear, because of your repair.
      1940s-70s  The cellar floor is solid, because the drains run clear in the
                 1930s-60s.

    Turn 1 of 7 | 2 jobs left | £6, and £6 due | 3 of 18 happy

    Suppose you lease the cellar to Clare in the 1970s, for £2.
      1970s      Hugo's granddaughter Clare moves into the cellar, because of your
                 lease. Mood: sick of the drains.
    That would take you from 3 happy to 3.

    You lease the cellar to Clare in the 1960s, for £2.
      1960s      Hugo's granddaughter Clare moves into the cellar, because of your
                 lease. Mood: pining for roses.

    Turn 1 of 7 | 1 job left | £4, and £6 due | 3 of 18 happy

    You plant roses in the 1960s, for £4.
      1960s      The garden gets roses, because of your planting.
      1960s-70s  The roses bloom, because the garden gets roses in the 1960s.
      1960s      Clare is happy, because the roses bloom in the 1960s.
      1970s      Clare stays on in the cellar, because Clare is happy in the 1960s.
                 Mood: sick of the drains.
      Rent book  Now due: 1960s cellar £5.

    Turn 1 is over. You go round the decades, and collect £11.

           Attic      Parlour  Cellar    Broken              Garden
    1920s  :) Walter  :) Vera  :) Saul
    1930s  :( Walter  :( Vera  empty     roof boiler
    1940s  ruined     ruined   empty     roof boiler
    1950s  ruined     ruined   empty     roof boiler
    1960s  ruined     ruined   :) Clare  roof boiler         roses
    1970s  ruined     ruined   :( Clare  roof boiler drains  roses

    Turn 2 of 7 | 3 jobs left | £11, and £0 due | 4 of 18 happy
    """
}

test "a granddaughter's lease makes no difference once she'd come by herself" {
  typed = [
    "repair drains 1930",
    "lease clare 1960",
    "lease hugo 1930",
    "jobs",
    "undo lease clare 1960",
  ]
  expect transcript(1, typed) == """
    You repair the drains in the 1930s, for £4.
      1930s-60s  The drains run clear, because of your repair.
      1940s-70s  The cellar floor is solid, because the drains run clear in the
                 1930s-60s.

    Turn 1 of 7 | 2 jobs left | £6, and £6 due | 3 of 18 happy

    You lease the cellar to Clare in the 1960s, for £2.
      1960s      Hugo's granddaughter Clare moves into the cellar, because of your
                 lease. Mood: pining for roses.

    Turn 1 of 7 | 1 job left | £4, and £6 due | 3 of 18 happy

    You lease the cellar to Hugo in the 1930s, for £1.
      1930s      Hugo moves into the cellar, because of your lease. Mood: happy.
      Rent book  Now due: 1930s cellar £2.

    Turn 1 is over. You go round the decades, and collect £8.

           Attic      Parlour  Cellar    Broken              Garden
    1920s  :) Walter  :) Vera  :) Saul
    1930s  :( Walter  :( Vera  :) Hugo   roof boiler
    1940s  ruined     ruined   empty     roof boiler
    1950s  ruined     ruined   empty     roof boiler
    1960s  ruined     ruined   :( Clare  roof boiler
    1970s  ruined     ruined   empty     roof boiler drains

    Turn 2 of 7 | 3 jobs left | £11, and £0 due | 4 of 18 happy

    Repair the drains in the 1930s, £4.
    Lease the cellar to Clare in the 1960s, £2. It makes no difference now.
    Lease the cellar to Hugo in the 1930s, £1.

    You go back and don't lease the cellar to Clare in the 1960s, for £2.

    Turn 2 of 7 | 2 jobs left | £9, and £0 due | 4 of 18 happy
    """
}

test "a granddaughter's lease waits while her room is ruined" {
  typed = [
    "repair drains 1930",
    "lease clare 1960",
    "imagine undo",
    "undo repair drains 1930",
    "jobs",
    "repair drains 1930",
  ]
  expect transcript(1, typed) == """
    You repair the drains in the 1930s, for £4.
      1930s-60s  The drains run clear, because of your repair.
      1940s-70s  The cellar floor is solid, because the drains run clear in the
                 1930s-60s.

    Turn 1 of 7 | 2 jobs left | £6, and £6 due | 3 of 18 happy

    You lease the cellar to Clare in the 1960s, for £2.
      1960s      Hugo's granddaughter Clare moves into the cellar, because of your
                 lease. Mood: pining for roses.

    Turn 1 of 7 | 1 job left | £4, and £6 due | 3 of 18 happy

    Suppose you go back and don't lease the cellar to Clare in the 1960s, for £2.
      1960s      Hugo's granddaughter Clare never moves into the cellar, because of
                 your undoing.
    That would take you from 3 happy to 3.

    You go back and don't repair the drains in the 1930s, for £4.
      1930s-60s  The drains are cracked, because of your undoing.
      1940s-70s  The cellar floor is rotten, because the drains are cracked in the
                 1930s.
      1960s      Hugo's granddaughter Clare never moves into the cellar, because
                 the cellar floor is rotten in the 1960s.

    Turn 1 is over. You go round the decades, and collect £6.

           Attic      Parlour  Cellar   Broken              Garden
    1920s  :) Walter  :) Vera  :) Saul
    1930s  :( Walter  :( Vera  empty    roof boiler drains
    1940s  ruined     ruined   ruined   roof boiler drains
    1950s  ruined     ruined   ruined   roof boiler drains
    1960s  ruined     ruined   ruined   roof boiler drains
    1970s  ruined     ruined   ruined   roof boiler drains

    Turn 2 of 7 | 3 jobs left | £6, and £0 due | 3 of 18 happy

    Lease the cellar to Clare in the 1960s, £2. It makes no difference now.

    You repair the drains in the 1930s, for £4.
      1930s-60s  The drains run clear, because of your repair.
      1940s-70s  The cellar floor is solid, because the drains run clear in the
                 1930s-60s.
      1960s      Hugo's granddaughter Clare moves into the cellar, because the
                 cellar floor is solid in the 1960s. Mood: pining for roses.

    Turn 2 of 7 | 2 jobs left | £2, and £0 due | 3 of 18 happy
    """
}

test "a granddaughter's lease outranks a lodger who would have stayed on" {
  typed = [
    "repair boiler 1920",
    "lease hazel 1950",
    "lease angus 1940",
    "imagine undo lease hazel 1950",
  ]
  expect transcript(2, typed) == """
    You repair the boiler in the 1920s, for £3.
      1920s-50s  The boiler works, because of your repair.
      1920s      Edith is happy, because the boiler works in the 1920s.
      1930s-60s  The parlour walls are dry, because the boiler works in the
                 1920s-50s.
      1930s      Edith stays on in the parlour, because Edith is happy in the
                 1920s. Mood: happy.
      1960s      Edith's granddaughter Carol moves into the parlour, because Edith
                 is happy in the 1930s. Mood: cold.
      Rent book  Now due: 1920s parlour £3, 1930s parlour £4.

    Turn 1 of 7 | 2 jobs left | £7, and £10 due | 4 of 18 happy

    You lease the parlour to Hazel in the 1950s, for £2.
      1950s      Una's granddaughter Hazel moves into the parlour, because of your
                 lease. Mood: sick of the drains.

    Turn 1 of 7 | 1 job left | £5, and £10 due | 4 of 18 happy

    You lease the parlour to Angus in the 1940s, for £1.
      1940s      Angus moves into the parlour, because of your lease. Mood: happy.
      Rent book  Now due: 1940s parlour £5.

    Turn 1 is over. You go round the decades, and collect £15.

           Attic     Parlour   Cellar    Broken              Garden
    1920s  :) Mabel  :) Edith  :) Frank
    1930s  :( Mabel  :) Edith  :( Frank  roof drains
    1940s  ruined    :) Angus  ruined    roof drains
    1950s  ruined    :( Hazel  ruined    roof drains
    1960s  ruined    :( Carol  ruined    roof boiler drains
    1970s  ruined    ruined    ruined    roof boiler drains

    Turn 2 of 7 | 3 jobs left | £19, and £0 due | 5 of 18 happy

    Suppose you go back and don't lease the parlour to Hazel in the 1950s, for £2.
      1950s      Angus has the parlour in place of Hazel, because of your undoing.
                 Mood: happy.
      Rent book  Now due: 1950s parlour £6.
    That would take you from 5 happy to 6.
    """
}

test "a granddaughter's lease meets the usual refusals" {
  var game = Game(House { lodgers: [ada, tess] }, 3)
  expect answer(edit game, "lease tess 1950") == "Tess is only in town in the 1960s-70s."
  expect answer(edit game, "lease tess 1970") == "Tess already has the attic in the 1970s."
  _ = answer(edit game, "evict tess 1960")
  expect answer(edit game, "lease tess 1970")
    == "You evicted Tess, who won't come back unless you undo that."
}

test "granddaughters are refused as others are, and are asking in the order of people" {
  typed = [
    "lease penny 1940", "lease anna 1960", "repair boiler 1930", "lease anna 1960", "look 1960",
    "house",
  ]
  expect transcript(1, typed) == """
    Penny is only in town in the 1960s-70s.

    Nobody can live there in the 1960s until you repair the parlour walls.

    You repair the boiler in the 1930s, for £4.
      1930s-70s  The boiler works, because of your repair.
      1930s      Vera is happy, because the boiler works in the 1930s.
      1940s-70s  The parlour walls are dry, because the boiler works in the
                 1930s-60s.
      1960s      Vera's granddaughter Penny moves into the parlour, because Vera is
                 happy in the 1930s. Mood: short of birds to watch.
      Rent book  Now due: 1930s parlour £4.

    Turn 1 of 7 | 2 jobs left | £6, and £10 due | 4 of 18 happy

    Penny already has the parlour in the 1960s.

    THE 1960s
    Attic    The attic stands empty. The roof leaks. The attic ceiling is down.
      asking Percy Kemp, birdwatcher, 1950s-60s: wants a poplar
      asking Dawn Marsh, retired vicar, 1960s-70s: wants warmth, gardening,
             Walter's heir
      asking Poppy Bell, pie maker, 1960s-70s: wants apples, Cecil's heir
      asking Moses Abara, pie maker, 1960s-70s: wants apples, booked
    Parlour  Penny is short of birds to watch.
        here Penny Usher, birdwatcher, 1960s-70s: wants a poplar, Vera's heir
      asking Ravi Iyer, beekeeper, 1950s-60s: wants roses
      asking Anna Webb, birdwatcher, 1960s-70s: wants a poplar, Tom's heir
      asking Una Young, old sailor, 1960s-70s: wants warmth
    Cellar   The cellar stands empty. The drains are cracked. The cellar floor is
             rotten.
      asking Bridie Dunne, pie maker, 1950s-60s: wants apples
      asking Clare Vane, beekeeper, 1960s-70s: wants roses, Hugo's heir
      asking Edith Hart, pie maker, 1960s-70s: wants apples
    Garden   Nothing but grass.
    Prices   Repair roof £7, repair drains £7, repair ceiling £11, repair floor
             £11, plant £4, lease £2, evict £7.

           Attic      Parlour   Cellar   Broken       Garden
    1920s  :) Walter  :) Vera   :) Saul
    1930s  :( Walter  :) Vera   empty    roof drains
    1940s  ruined     empty     ruined   roof drains
    1950s  ruined     empty     ruined   roof drains
    1960s  ruined     :( Penny  ruined   roof drains
    1970s  ruined     empty     ruined   roof drains

    Turn 1 of 7 | 2 jobs left | £6, and £10 due | 4 of 18 happy
    """
}

test "a granddaughter who left unhappy is asking, and stays on with a lease" {
  typed = ["repair boiler 1930", "look 1970", "lease penny 1970"]
  expect transcript(1, typed) == """
    You repair the boiler in the 1930s, for £4.
      1930s-70s  The boiler works, because of your repair.
      1930s      Vera is happy, because the boiler works in the 1930s.
      1940s-70s  The parlour walls are dry, because the boiler works in the
                 1930s-60s.
      1960s      Vera's granddaughter Penny moves into the parlour, because Vera is
                 happy in the 1930s. Mood: short of birds to watch.
      Rent book  Now due: 1930s parlour £4.

    Turn 1 of 7 | 2 jobs left | £6, and £10 due | 4 of 18 happy

    THE 1970s
    Attic    The attic stands empty. The roof leaks. The attic ceiling is down.
      asking Dawn Marsh, retired vicar, 1960s-70s: wants warmth, gardening,
             Walter's heir
      asking Poppy Bell, pie maker, 1960s-70s: wants apples, Cecil's heir
      asking Moses Abara, pie maker, 1960s-70s: wants apples, booked
      asking Nina Costa, novelist, 1970s: wants quiet
    Parlour  The parlour stands empty.
      asking Penny Usher, birdwatcher, 1960s-70s: wants a poplar, Vera's heir
      asking Anna Webb, birdwatcher, 1960s-70s: wants a poplar, Tom's heir
      asking Una Young, old sailor, 1960s-70s: wants warmth
      asking Hilda Lamb, florist, 1970s: wants roses, gardening
    Cellar   The cellar stands empty. The drains are cracked. The cellar floor is
             rotten.
      asking Clare Vane, beekeeper, 1960s-70s: wants roses, Hugo's heir
      asking Edith Hart, pie maker, 1960s-70s: wants apples
      asking Gwen Jones, opera singer, 1970s: wants roses, noisy
    Garden   Nothing but grass.
    Luck     A hard frost gets at the drains.
    Prices   Repair roof £8, repair drains £8, repair ceiling £13, repair floor
             £13, plant £5, lease £2, evict £8.

    You lease the parlour to Penny in the 1970s, for £2.
      1970s      Penny stays on in the parlour, because of your lease. Mood: short
                 of birds to watch.

    Turn 1 of 7 | 1 job left | £4, and £10 due | 4 of 18 happy
    """
}

fn asking(history: History, decade: Decade) -> List<Text> {
  decade_in_full(history, decade)
    .filter_map(line => Text((try line.strip_prefix("  asking ")).cut(' ').0))
}

test "a granddaughter is asking while she's in town, unless she or her grandparent is evicted" {
  // The attic is either free or ruined by then.
  mishap = Mishap { decade: 1, part: each(:boiler, :roof) }
  var history = History(House { lodgers: [ada, tess], mishaps: [mishap] })
  expect asking(history, 3) == [] and asking(history, each(4, 5)) == ["Tess"]

  eviction = each(Job { decade: 1, work: :evict(ada) }, Job { decade: 4, work: :evict(tess) })
  _ = history.apply(:do(eviction))
  expect asking(history, 5) == []
}

test "the rules tell of a granddaughter's lease" {
  var game = Game(House {}, 3)
  told = each("You can also give her a lease", "never moves in while their eviction stands")
  expect answer(edit game, "rules").contains(told)
}
