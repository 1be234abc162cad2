import ./fixtures { ada, edith }
import ./house { House, Mishap }
import ./jobs { Job }

test "rent is collected once, even if the room is emptied and let again" {
  var history = History(House { lodgers: [ada, edith] }), book = RentBook()
  expect book.collect(history) == 2 + 3
  expect book.collect(history) == 0

  _ = history.apply(:do(Job { decade: 1, work: :evict(ada) }))
  expect book.collect(history) == 0

  // Edith has the attic in the 1930s too, but Ada has paid for that.
  _ = history.apply(:do(Job { decade: 1, work: :lease(edith) }))
  expect book.collect(history) == 4 + 5
}

test "an unhappy lodger holds the rent back until things are put right" {
  house = House { lodgers: [ada], mishaps: [Mishap { decade: 1, part: :boiler }] }
  var history = History(house), book = RentBook()
  expect book.collect(history) == 2
  _ = history.apply(:do(Job { decade: 1, work: :repair(:boiler) }))
  expect book.collect(history) == 3
}

test "every room in every decade is a letting" (letting: Letting) { expect lettings.has(letting) }
