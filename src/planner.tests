import ./fixtures { ada, cecil, edith }
import ./house { House, Lodger, Mishap }

const downstairs: List<Lodger> = [
  Lodger { ..cecil, until: 5, arrival: :booked },
  Lodger { ..cecil, family: :webb, trade: :clerk, room: :cellar, until: 5, arrival: :booked },
]

test "the plan plants a tree a decade before it's wanted" {
  baker = Lodger { ..edith, trade: :baker, from: 4, until: 5 }
  house = House {
    lodgers: downstairs + [Lodger { ..ada, until: 3 }, baker],
    mishaps: [Mishap { decade: 0, part: :boiler }],
  }

  plan = find_plan(Game(house, 1)) else panic("there's a plan")
  expect plan.steps == [
    :work(Job { decade: 0, work: :repair(:boiler) }),
    :work(Job { decade: 4, work: :lease(baker) }),
    :work(Job { decade: 3, work: :plant(:apple) }),
  ]
}

test "there's no plan if the only neighbours can't get on" {
  house = House { lodgers: downstairs + [Lodger { ..edith, from: 0, until: 5 }] }
  expect find_plan(Game(house, 9)) is none
}
