import ./fixtures { ada, downstairs, edith }
import ./house { House, Lodger, Mishap }

test "the plan plants a tree a decade before it's wanted" {
  baker = Lodger { ..edith, trade: :baker, from: 4, until: 5 }
  house = House {
    lodgers: downstairs + [Lodger { ..ada, until: 3 }, baker],
    mishaps: [Mishap { decade: 0, part: :boiler }],
  }

  plan = find_plan(Game(house, 1)) else panic("there's a plan")
  expect plan.steps == [
    :work(:do(Job { decade: 0, work: :repair(:boiler) })),
    :work(:do(Job { decade: 4, work: :lease(baker) })),
    :work(:do(Job { decade: 3, work: :plant(:apple) })),
  ]
}

test "there's no plan if the only neighbours can't get on" {
  house = House { lodgers: downstairs + [Lodger { ..edith, from: 0, until: 5 }] }
  expect find_plan(Game(house, 9)) is none
}
