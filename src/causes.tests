// Examples of the cause that's given for a part, a mood, and a lodger's coming or going. Causes in
// random games are checked in report.tests and audit.tests.
import ./fixtures { ada, because, booked, cause_of, entries, tess }
import ./history { History }
import ./house { Lodger, Mishap }
import ./player { transcript }
import ./report { changes }

// What the report of the last job says about one lodger.
fn said_of(name: Str, take house: House, jobs: [Job]) -> List<Text> {
  var history = History(house), lines = List<Text>()
  for job in jobs {
    rewrites = history.apply(:do(job))
    lines = changes(history, :do(job), rewrites)
  }

  entries(lines).filter(entry => entry.contains("s {name} "))
}

test "a saved ceiling names the roof, which names the job" {
  var history = History(House { mishaps: [Mishap { decade: 3, part: :roof }] })
  changes = history.apply(:do(Job { decade: 3, work: :repair(:roof) }))
  expect changes.size == 5
  expect cause_of(changes, 3, :part(:roof)) == :job
  expect cause_of(changes, 4, :part(:roof)) == because(3, :part(:roof))
  expect cause_of(changes, 4, :part(:ceiling)) == because(3, :part(:roof))
}

test "the cause is the change that tipped the balance" {
  var history = History(House { mishaps: [Mishap { decade: 0, part: :roof }] })
  _ = history.apply(:do(Job { decade: 2, work: :repair(:roof) }))
  changes = history.apply(:do(Job { decade: 0, work: :repair(:roof) }))

  // In the 1950s the ceiling only needed the 1940s' to hold, as the roof was sound by then.
  expect cause_of(changes, 3, :part(:ceiling)) == because(2, :part(:ceiling))

  // In the 1940s the earlier ceiling wasn't enough, until the roof above it was sound too.
  expect cause_of(changes, 2, :part(:ceiling)) == because(1, :part(:roof))
}

test "a repair that uncovers a complaint is reported as a cure" {
  expect transcript(2, ["repair roof 1930"]) == """
    You repair the roof in the 1930s, for £4.
      1930s-40s  The roof is watertight, because of your repair.
      1930s      Mabel is no longer dripped on, because the roof is watertight in
                 the 1930s. Mood: sick of the drains.
      1940s-50s  The attic ceiling holds, because the roof is watertight in the
                 1930s-40s.

    Turn 1 of 7 | 2 jobs left | £6, and £3 due | 2 of 18 happy
    """
}

test "a repair that uncovers noise, or a want of roses, is reported as a cure" {
  expect transcript(7, ["repair roof 1920", "repair boiler 1920"]) == """
    You repair the roof in the 1920s, for £3.
      1920s-70s  The roof is watertight, because of your repair.
      1920s      Hilda is no longer dripped on, because the roof is watertight in
                 the 1920s. Mood: kept awake by the noise.
      1930s-70s  The attic ceiling holds, because the roof is watertight in the
                 1920s-60s.
      1950s      Oskar moves into the attic, because the attic ceiling holds in the
                 1950s. Mood: pining for roses.
      1970s      Ivor moves into the attic, because the attic ceiling holds in the
                 1970s. Mood: short of apples.

    Turn 1 of 7 | 2 jobs left | £7, and £0 due | 0 of 18 happy

    You repair the boiler in the 1920s, for £3.
      1920s-70s  The boiler works, because of your repair.
      1920s      Tom is no longer cold, because the boiler works in the 1920s.
                 Mood: pining for roses.
      1930s-70s  The parlour walls are dry, because the boiler works in the
                 1920s-60s.
      1950s      Una moves into the parlour, because the parlour walls are dry in
                 the 1950s. Mood: happy.
      1960s      Una stays on in the parlour, because Una is happy in the 1950s.
                 Mood: happy.
      1970s      Nina moves into the parlour, because the parlour walls are dry in
                 the 1970s. Mood: short of apples.
      Rent book  Now due: 1950s parlour £6, 1960s parlour £7.

    Turn 1 of 7 | 1 job left | £4, and £13 due | 2 of 18 happy
    """
}

test "an imagined repair that uncovers a complaint is reported as a cure" {
  expect transcript(3, ["imagine repair drains 1920"]) == """
    Suppose you repair the drains in the 1920s, for £3.
      1920s-70s  The drains run clear, because of your repair.
      1920s      Hilda is happy, because the drains run clear in the 1920s.
      1920s      Frank is no longer sick of the drains, because the drains run
                 clear in the 1920s. Mood: pining for roses.
      1930s-70s  The cellar floor is solid, because the drains run clear in the
                 1920s-60s.
      1930s      Hilda stays on in the attic, because Hilda is happy in the 1920s.
                 Mood: dripped on.
      1950s      Ada moves into the cellar, because the cellar floor is solid in
                 the 1950s. Mood: pining for roses.
      1960s      Bridie moves into the cellar, because the cellar floor is solid in
                 the 1960s. Mood: pining for roses.
      Rent book  Now due: 1920s attic £2.
    That would take you from 0 happy to 1.
    """
}

test "a planting that uncovers a complaint by way of other facts is reported as a cure" {
  expect transcript(36, ["plant poplar 1920"]) == """
    You plant a poplar in the 1920s, for £2.
      1920s      The garden gets a poplar, because of your planting.
      1930s-50s  The poplar stands tall, because the garden gets a poplar in the
                 1920s.
      1940s-70s  The roof is watertight, because the poplar stands tall in the
                 1940s.
      1940s      Frank is no longer dripped on, because the roof is watertight in
                 the 1940s. Mood: sick of the drains.
      1950s-70s  The attic ceiling holds, because the roof is watertight in the
                 1940s-60s.
      1960s      Doris moves into the attic, because the attic ceiling holds in the
                 1960s. Mood: happy.
      1970s      Doris stays on in the attic, because Doris is happy in the 1960s.
                 Mood: happy.
      Rent book  Now due: 1960s attic £6, 1970s attic £7.

    Turn 1 of 7 | 2 jobs left | £8, and £19 due | 5 of 18 happy
    """
}

test "a job is blamed for a complaint that it brings about, though it cures another" {
  expect transcript(12, ["plant poplar 1920"]) == """
    You plant a poplar in the 1920s, for £2.
      1920s      The garden gets a poplar, because of your planting.
      1930s-50s  The poplar stands tall, because the garden gets a poplar in the
                 1920s.
      1930s-40s  The roof is watertight, because the poplar stands tall in the
                 1930s.
      1930s      Mabel is robbed of light by the poplar, because the poplar stands
                 tall in the 1930s.
      1940s-70s  The attic ceiling holds, because the roof is watertight in the
                 1930s-60s.
      1950s-70s  The roof is watertight, because the poplar stands tall in the
                 1950s.

    Turn 1 of 7 | 2 jobs left | £8, and £2 due | 1 of 18 happy
    """
}

test "a job is blamed for a complaint that hides an older one" {
  expect transcript(3, ["repair drains 1920", "plant poplar 1930"]) == """
    You repair the drains in the 1920s, for £3.
      1920s-70s  The drains run clear, because of your repair.
      1920s      Hilda is happy, because the drains run clear in the 1920s.
      1920s      Frank is no longer sick of the drains, because the drains run
                 clear in the 1920s. Mood: pining for roses.
      1930s-70s  The cellar floor is solid, because the drains run clear in the
                 1920s-60s.
      1930s      Hilda stays on in the attic, because Hilda is happy in the 1920s.
                 Mood: dripped on.
      1950s      Ada moves into the cellar, because the cellar floor is solid in
                 the 1950s. Mood: pining for roses.
      1960s      Bridie moves into the cellar, because the cellar floor is solid in
                 the 1960s. Mood: pining for roses.
      Rent book  Now due: 1920s attic £2.

    Turn 1 of 7 | 2 jobs left | £7, and £2 due | 1 of 18 happy

    You plant a poplar in the 1930s, for £2.
      1930s      The garden gets a poplar, because of your planting.
      1940s-60s  The poplar stands tall, because the garden gets a poplar in the
                 1930s.
      1950s-70s  The drains are cracked, because the garden gets a poplar in the
                 1930s.
      1950s      Ada is sick of the drains, because the drains are cracked in the
                 1950s.
      1960s-70s  The cellar floor is rotten, because the drains are cracked in the
                 1950s.
      1960s      Bridie never moves into the cellar, because the cellar floor is
                 rotten in the 1960s.

    Turn 1 of 7 | 1 job left | £5, and £2 due | 1 of 18 happy
    """
}

test "a job that mends the drains and kills the boiler blames the cold on the boiler" {
  house = House {
    lodgers: [
      booked(:webb, :clerk, :cellar, 0, 1),
      booked(:quinn, :stoker, :cellar, 1, 1),
      booked(:pike, :sailor, :cellar, 2, 2),
    ],
    mishaps: [Mishap { decade: 0, part: :drains }, Mishap { decade: 2, part: :boiler }],
  }

  jobs = [
    Job { decade: 1, work: :repair(:floor) },
    Job { decade: 2, work: :repair(:floor) },
    Job { decade: 0, work: :repair(:drains) },
  ]
  expect said_of("Ada", house, jobs)
    == ["1940s Ada is cold, because the boiler is dead in the 1940s."]
}

test "noise was there before the job, even if another neighbour now makes it" {
  house = House {
    lodgers: [
      booked(:bell, :trombonist, :attic, 0, 1),
      booked(:costa, :dancer, :attic, 1, 1),
      booked(:hart, :nurse, :parlour, 1, 1),
    ],
    mishaps: [Mishap { decade: 0, part: :boiler }],
  }

  jobs = [Job { decade: 1, work: :repair(:walls) }, Job { decade: 0, work: :repair(:boiler) }]
  expect said_of("Edith", house, jobs) == [
    "1930s Edith is no longer cold, because the boiler works in the 1930s. "
      + "Mood: kept awake by the noise.",
  ]
}

test "a newcomer's complaint isn't blamed on what would have cured the lodger they replace" {
  house = House {
    lodgers: [booked(:pike, :doctor, :attic, 0, 1), booked(:webb, :doctor, :attic, 1, 1)],
    mishaps: [Mishap { decade: 0, part: :roof }, Mishap { decade: 1, part: :drains }],
  }

  jobs = [Job { decade: 1, work: :repair(:ceiling) }, Job { decade: 0, work: :repair(:roof) }]
  expect said_of("Ada", house, jobs) == [
    "1920s Ada is happy, because the roof is watertight in the 1920s.",
    "1930s Ada has the attic in place of Tom, because Ada is happy in the 1920s. "
      + "Mood: sick of the drains.",
  ]
}

test "a newcomer's happiness isn't credited to what only the lodger they replace wanted" {
  house = House {
    lodgers: [booked(:pike, :clerk, :attic, 1, 2), booked(:webb, :birdwatcher, :attic, 2, 2)],
    mishaps: [Mishap { decade: 1, part: :roof }],
  }

  jobs = [
    Job { decade: 2, work: :repair(:roof) },
    Job { decade: 2, work: :repair(:ceiling) },
    Job { decade: 0, work: :plant(:poplar) },
  ]
  expect said_of("Ada", house, jobs) == [
    "1930s Ada is happy, because the roof is watertight in the 1930s.",
    "1940s Ada has the attic in place of Tom, because Ada is happy in the 1930s. Mood: happy.",
  ]
}

test "a newcomer's happiness is credited to a cure that they need too" {
  house = House {
    lodgers: [ada, booked(:webb, :clerk, :attic, 1, 1)],
    mishaps: [Mishap { decade: 0, part: :roof }],
  }

  jobs = [Job { decade: 1, work: :repair(:ceiling) }, Job { decade: 0, work: :repair(:roof) }]
  expect said_of("Ada", house, jobs) == [
    "1920s Ada is happy, because the roof is watertight in the 1920s.",
    "1930s Ada has the attic in place of Tom, because Ada is happy in the 1920s. Mood: happy.",
    "1930s Ada is happy, because the roof is watertight in the 1930s.",
  ]
}

test "a granddaughter's absence isn't blamed on the mood of whoever replaced her grandparent" {
  tom = booked(:webb, :baker, :attic, 1, 1)
  house = House { lodgers: [ada, tess, tom, Lodger { ..tess, family: :webb }] }
  expect said_of("Ada's", house, [Job { decade: 1, work: :evict(ada) }]) == [
    "1960s Ada's granddaughter Tess never moves into the attic, "
      + "because Tom has the attic in place of Ada in the 1930s.",
  ]
}

// Ada's granddaughter would be next in line for the attic in the 1960s, but Hugo stays on in it.
test "a lodger's leaving isn't blamed on the grandparent of someone who never had the room" {
  house = House {
    lodgers: [Lodger { ..ada, trade: :painter }, tess, booked(:vane, :painter, :attic, 3, 4)],
  }

  expect said_of("The attic", house, [Job { decade: 0, work: :plant(:poplar) }]) == [
    "1960s The attic stands empty without Hugo, "
      + "because Hugo is robbed of light by the poplar in the 1950s.",
  ]
}

test "a lodger's leaving isn't blamed on the mood of whoever had replaced them" {
  house = House { lodgers: [ada, tess, booked(:abara, :baker, :attic, 4, 5)] }
  expect said_of("The attic", house, [Job { decade: 1, work: :evict(ada) }]) == [
    "1930s The attic stands empty without Ada, because of your eviction.",
    "1970s The attic stands empty without Tess, "
      + "because Moses has the attic in place of Tess in the 1960s.",
  ]
}

test "a lease that an eviction cancels is put down to the eviction" {
  vicar = Lodger { ..ada, trade: :vicar, from: 1, until: 3 }
  beekeeper = booked(:webb, :beekeeper, :attic, 2, 3)
  house = House { lodgers: [vicar, beekeeper], mishaps: [Mishap { decade: 1, part: :boiler }] }
  jobs = [
    Job { decade: 3, work: :lease(vicar) },
    Job { decade: 0, work: :plant(:roses) },
    Job { decade: 1, work: :evict(vicar) },
  ]
  expect said_of("The attic", house, jobs)
    == ["1950s The attic stands empty without Ada, because of your eviction."]
}

test "a lodger who still comes later isn't said never to move in" {
  bridie = booked(:dunne, :clerk, :cellar, 4, 5)
  jobs = [
    Job { decade: 5, work: :repair(:floor) },
    Job { decade: 5, work: :lease(bridie) },
    Job { decade: 0, work: :plant(:poplar) },
  ]
  expect said_of("The cellar stands", House { lodgers: [bridie] }, jobs) == [
    "1960s The cellar stands empty without Bridie, because the cellar floor is rotten in the 1960s.",
  ]
}
