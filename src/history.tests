import ./fixtures { because, broken_decades, cause_of, decades_when }
import ./house { Mishap, Plant, Part }

test "a leak stays, and brings the ceiling down a decade later" {
  history = History(House { mishaps: [Mishap { decade: 2, part: :roof }] })
  expect broken_decades(history, :roof) == [2, 3, 4, 5]
  expect broken_decades(history, :ceiling) == [3, 4, 5]
  expect broken_decades(history, each(Part.boiler, :drains, :walls, :floor)) == []
}

test "a patched roof saves a future ceiling" {
  var history = History(House { mishaps: [Mishap { decade: 2, part: :roof }] })
  _ = history.apply(:do(Job { decade: 2, work: :repair(:roof) }))
  expect broken_decades(history, :roof) == [] and broken_decades(history, :ceiling) == []
}

test "a late patch leaves the past as it was, and is too late for the ceiling" {
  var history = History(House { mishaps: [Mishap { decade: 1, part: :roof }] })
  _ = history.apply(:do(Job { decade: 3, work: :repair(:roof) }))
  expect broken_decades(history, :roof) == [1, 2]
  expect broken_decades(history, :ceiling) == [2, 3, 4, 5]
}

test "a later gale still comes, and a ceiling that's mended under a leak falls again" {
  gales = [Mishap { decade: 0, part: :roof }, Mishap { decade: 2, part: :roof }]
  var history = History(House { mishaps: gales })
  _ = history.apply(:do(Job { decade: 0, work: :repair(:roof) }))
  _ = history.apply(:do(Job { decade: 3, work: :repair(:ceiling) }))
  expect broken_decades(history, :roof) == [2, 3, 4, 5]
  expect broken_decades(history, :ceiling) == [4, 5]
}

test "roses bloom at once, and trees take a decade" {
  var history = History(House {})
  for plant in Plant.all {
    _ = history.apply(:do(Job { decade: 1, work: :plant(plant) }))
  }

  expect decades_when(history, :plant(:roses), :growing) == [1, 2]
  expect decades_when(history, :plant(:apple), :growing) == [2, 3]
  expect decades_when(history, :plant(:poplar), :growing) == [2, 3, 4]
}

test "a poplar shelters the roof while it stands, and cracks the drains" {
  gales = [Mishap { decade: 1, part: :roof }, Mishap { decade: 4, part: :roof }]
  var history = History(House { mishaps: gales })
  changes = history.apply(:do(Job { decade: 0, work: :plant(:poplar) }))
  expect broken_decades(history, :roof) == [4, 5]
  expect broken_decades(history, :drains) == [2, 3, 4, 5]
  expect cause_of(changes, 1, :part(:roof)) == because(1, :plant(:poplar))
  expect cause_of(changes, 2, :part(:drains)) == because(0, :planting(:poplar))
}
