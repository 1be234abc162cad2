import ./house { Mishap, Part, decade_count }

fn broken_decades(history: History, part: Part) -> List<Int> {
  var decades = List<Int>()
  for decade in 0..decade_count {
    if history.fact(decade, :part(part)) is :broken { decades.push(decade) }
  }

  decades
}

test "a leak stays, and brings the ceiling down a decade later" {
  history = History(House { mishaps: [Mishap { decade: 2, part: :roof }] })
  expect broken_decades(history, :roof) == [2, 3, 4, 5]
  expect broken_decades(history, :ceiling) == [3, 4, 5]
  expect broken_decades(history, each(Part.boiler, :drains, :walls, :floor)) == []
}
