import random
import ./deal
import ./fixtures { ada, cecil, edith, random_job }
import ./house { House, Lodger, Mishap }
import ./player { take_steps }

const downstairs: List<Lodger> = [
  Lodger { ..cecil, until: 5, arrival: :booked },
  Lodger { ..cecil, family: :webb, trade: :clerk, room: :cellar, until: 5, arrival: :booked },
]

test "the plan plants a tree a decade before it's wanted" {
  baker = Lodger { ..edith, trade: :baker, from: 4, until: 5 }
  house = House {
    lodgers: downstairs + [Lodger { ..ada, until: 3 }, baker],
    mishaps: [Mishap { decade: 0, part: :boiler }],
  }

  plan = find_plan(Game(house, 1)) else panic("there's a plan")
  expect plan.steps == [
    :work(:do(Job { decade: 0, work: :repair(:boiler) })),
    :work(:do(Job { decade: 4, work: :lease(baker) })),
    :work(:do(Job { decade: 3, work: :plant(:apple) })),
  ]
}

test "there's no plan if the only neighbours can't get on" {
  house = House { lodgers: downstairs + [Lodger { ..edith, from: 0, until: 5 }] }
  expect find_plan(Game(house, 9)) is none
}

test "of two undos that would each win, the plan takes the later job's" {
  rival = Lodger { ..ada, family: :hart, until: 5 }
  attic = [Lodger { ..ada, until: 5 }, rival]
  house = House { lodgers: downstairs + attic, mishaps: [Mishap { decade: 5, part: :roof }] }
  var game = Game(house, 2)
  for lodger in attic { _ = game.work(:do(Job { decade: 0, work: :evict(lodger) })) }

  plan = find_plan_with_undo(game) else panic("there's a plan")
  expect plan.steps[0] == :work(:undo(Job { decade: 0, work: :evict(rival) }))
}

test "of two jobs that win at once, the next step is the plan's" {
  baker = Lodger { ..edith, trade: :baker, from: 5, until: 5, arrival: :booked }
  game = Game(House { lodgers: downstairs + [Lodger { ..ada, until: 4 }, baker] }, 1)
  expect wins_at_once(game, :do(Job { decade: each(3, 4), work: :plant(:apple) }))
  expect next_step(game) == :work(:do(Job { decade: 4, work: :plant(:apple) }))
}

test "of two undos that win at once, the next step is the later job's" {
  attic = [Lodger { ..ada, until: 5 }, Lodger { ..ada, family: :hart, until: 5 }]
  evictions = attic.map(lodger => Job { decade: 0, work: :evict(lodger) })
  house = House { lodgers: downstairs + attic, mishaps: [Mishap { decade: 0, part: :roof }] }
  var game = Game(house, 2)
  for job in evictions + [Job { decade: 0, work: :repair(:roof) }] { _ = game.work(:do(job)) }
  _ = game.end_turn()

  expect evictions.all(job => wins_at_once(game, :undo(job)))
  expect next_step(game) == :work(:undo(evictions[1]))
}

test "a plan that begins with an undo really wins" (seed: Int) {
  var game = deal.new_game(seed), rng = random.new(seed)
  for _ in 0..3 {
    _ = game.work(:do(random_job(game.history, edit rng))) catch :too_dear(_, _) { continue }
  }

  plan = find_plan_with_undo(game) else return
  take_steps(edit game, plan.steps)
  expect game.is_won()
}
