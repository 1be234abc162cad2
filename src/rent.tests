import ./fixtures { ada, edith }
import ./house { House, Mishap }
import ./jobs { Job }
import ./player { transcript }

test "rent is collected once, even if the room is emptied and let again" {
  var history = History(House { lodgers: [ada, edith] }), book = RentBook()
  expect book.collect(history) == 2 + 3
  expect book.collect(history) == 0

  _ = history.apply(:do(Job { decade: 1, work: :evict(ada) }))
  expect book.collect(history) == 0

  // Edith has the attic in the 1930s too, but Ada has paid for that.
  _ = history.apply(:do(Job { decade: 1, work: :lease(edith) }))
  expect book.collect(history) == 4 + 5
}

test "an unhappy lodger holds the rent back until things are put right" {
  house = House { lodgers: [ada], mishaps: [Mishap { decade: 1, part: :boiler }] }
  var history = History(house), book = RentBook()
  expect book.collect(history) == 2
  _ = history.apply(:do(Job { decade: 1, work: :repair(:boiler) }))
  expect book.collect(history) == 3
}

test "every room in every decade is a letting" (letting: Letting) { expect lettings.has(letting) }

test "the rent book keeps what was collected from a lodger who's then evicted" {
  typed = ["repair roof 1930", "book", "end", "evict walter 1930", "rent book"]
  expect transcript(1, typed) == """
    You repair the roof in the 1930s, for £4.
      1930s-40s  The roof is watertight, because of your repair.
      1930s      Walter is happy, because the roof is watertight in the 1930s.
      1940s-50s  The attic ceiling holds, because the roof is watertight in the
                 1930s-40s.
      Rent book  Now due: 1930s attic £3.

    Turn 1 of 7 | 2 jobs left | £6, and £9 due | 4 of 18 happy

           Attic               Parlour           Cellar
    1920s  £2 due from Walter  £3 due from Vera  £1 due from Saul
    1930s  £3 due from Walter  £4 held by Vera   £2 unlet
    1940s  £4 unlet            £5 unlet          £3 unlet
    1950s  £5 unlet            £6 unlet          £4 unlet
    1960s  £6 unlet            £7 unlet          £5 unlet
    1970s  £7 unlet            £8 unlet          £6 unlet

    Turn 1 is over. You go round the decades, and collect £9.

           Attic      Parlour  Cellar   Broken              Garden
    1920s  :) Walter  :) Vera  :) Saul
    1930s  :) Walter  :( Vera  empty    boiler drains
    1940s  empty      ruined   ruined   boiler drains
    1950s  empty      ruined   ruined   roof boiler drains
    1960s  ruined     ruined   ruined   roof boiler drains
    1970s  ruined     ruined   ruined   roof boiler drains

    Turn 2 of 7 | 3 jobs left | £15, and £0 due | 4 of 18 happy

    You evict Walter in the 1930s, for £4.
      1930s      The attic stands empty without Walter, because of your eviction.

    Turn 2 of 7 | 2 jobs left | £11, and £0 due | 3 of 18 happy

           Attic         Parlour          Cellar
    1920s  £2 collected  £3 collected     £1 collected
    1930s  £3 collected  £4 held by Vera  £2 unlet
    1940s  £4 unlet      £5 unlet         £3 unlet
    1950s  £5 unlet      £6 unlet         £4 unlet
    1960s  £6 unlet      £7 unlet         £5 unlet
    1970s  £7 unlet      £8 unlet         £6 unlet
    """
}
