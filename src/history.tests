import ./house { Mishap, Part, decade_count }

fn broken_decades(history: History, part: Part) -> List<Int> {
  var decades = List<Int>()
  for decade in 0..decade_count {
    if history.fact(decade, :part(part)) is :broken { decades.push(decade) }
  }

  decades
}

test "a leak stays, and brings the ceiling down a decade later" {
  history = History(House { mishaps: [Mishap { decade: 2, part: :roof }] })
  expect broken_decades(history, :roof) == [2, 3, 4, 5]
  expect broken_decades(history, :ceiling) == [3, 4, 5]
  expect broken_decades(history, each(Part.boiler, :drains, :walls, :floor)) == []
}

test "a patched roof saves a future ceiling" {
  var history = History(House { mishaps: [Mishap { decade: 2, part: :roof }] })
  history.apply(Job { decade: 2, work: :repair(:roof) })
  expect broken_decades(history, :roof) == [] and broken_decades(history, :ceiling) == []
}

test "a late patch leaves the past as it was, and is too late for the ceiling" {
  var history = History(House { mishaps: [Mishap { decade: 1, part: :roof }] })
  history.apply(Job { decade: 3, work: :repair(:roof) })
  expect broken_decades(history, :roof) == [1, 2]
  expect broken_decades(history, :ceiling) == [2, 3, 4, 5]
}

test "a later gale still comes, and a ceiling that's mended under a leak falls again" {
  gales = [Mishap { decade: 0, part: :roof }, Mishap { decade: 2, part: :roof }]
  var history = History(House { mishaps: gales })
  history.apply(Job { decade: 0, work: :repair(:roof) })
  history.apply(Job { decade: 3, work: :repair(:ceiling) })
  expect broken_decades(history, :roof) == [2, 3, 4, 5]
  expect broken_decades(history, :ceiling) == [4, 5]
}
