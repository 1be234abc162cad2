import ./fixtures { ada, because, broken_decades, cause_of, cecil, decades_when, edith, stay_of }
import ./history { History }

test "a happy lodger stays until it's time to leave town" {
  history = History(House { lodgers: [ada, cecil] })
  expect stay_of(history, ada) == [0, 1]
  expect stay_of(history, cecil) == []
}

test "a cold lodger leaves, unless the boiler is mended" {
  var history = History(House { lodgers: [ada], mishaps: [Mishap { decade: 0, part: :boiler }] })
  expect history.fact(0, :mood(:attic)) == :unhappy(:warmth) and stay_of(history, ada) == [0]

  changes = history.apply(:do(Job { decade: 0, work: :repair(:boiler) }))
  expect stay_of(history, ada) == [0, 1]
  expect cause_of(changes, 0, :mood(:attic)) == because(0, :part(:boiler))
  expect cause_of(changes, 1, :lodger(:attic)) == because(0, :mood(:attic))
}

test "nobody lives under a fallen ceiling, even with a lease" {
  var history = History(House { lodgers: [edith], mishaps: [Mishap { decade: 0, part: :roof }] })
  _ = history.apply(:do(Job { decade: 1, work: :lease(edith) }))
  expect stay_of(history, edith) == []
}

test "a lease outranks a lodger who would have stayed on" {
  var history = History(House { lodgers: [ada, edith] })
  _ = history.apply(:do(Job { decade: 1, work: :lease(edith) }))
  expect stay_of(history, ada) == [0] and stay_of(history, edith) == [1, 2, 3]
}

test "evicting a noisy neighbour lets a light sleeper stay" {
  var history = History(House { lodgers: [cecil, edith] })
  _ = history.apply(:do(Job { decade: 1, work: :lease(edith) }))
  _ = history.apply(:do(Job { decade: 0, work: :lease(cecil) }))
  expect history.fact(1, :mood(:attic)) == :unhappy(:quiet) and stay_of(history, edith) == [1]

  changes = history.apply(:do(Job { decade: 1, work: :evict(cecil) }))
  expect stay_of(history, cecil) == [0] and stay_of(history, edith) == [1, 2, 3]
  expect cause_of(changes, 1, :mood(:attic)) == because(1, :lodger(:parlour))
}

test "a handy lodger heads off the next decade's breakdown, and no later one" {
  breakdowns = [Mishap { decade: 2, part: :boiler }, Mishap { decade: 3, part: :boiler }]
  history = History(House { lodgers: [Lodger { ..ada, trade: :stoker }], mishaps: breakdowns })
  expect broken_decades(history, :boiler) == [3, 4, 5]
}

test "a gardener keeps roses going, but can't conjure them" {
  var history = History(House { lodgers: [Lodger { ..ada, trade: :vicar }] })
  expect decades_when(history, :plant(:roses), :growing) == []
  _ = history.apply(:do(Job { decade: 0, work: :plant(:roses) }))
  expect decades_when(history, :plant(:roses), :growing) == [0, 1, 2]
}
