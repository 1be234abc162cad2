import ./player { take_steps }

test "a house can be won, by doing what the plan says" (number: Int) {
  var game = new_game(number)
  plan = find_plan(game) else panic("there's a plan")
  take_steps(edit game, plan.steps)
  expect game.is_won()
}

test "a number always gives the same house, and the next gives another" {
  expect new_game(7).history.house == new_game(7).history.house
  expect new_game(7).history.house != new_game(8).history.house
}

test "a house has at most one elder and one granddaughter from each family" (seed: Int) {
  var rng = random.new(seed)
  lodgers = draw_house(edit rng).lodgers
  expect Set.of(lodgers.map(each => (each.family, each.arrival is :granddaughter))).size
    == lodgers.size
  for heir in lodgers.filter(each => each.arrival is :granddaughter) {
    expect lodgers.any(elder => heir.is_granddaughter_of(elder))
  }
}

// Which house is kept depends on the planner, so a change to that can deal a different one.
test "the first hundred houses are the ones that they've always been" {
  var fingerprint = 0
  for number in 1..=100 {
    for byte in "{new_game(number).history.house}".bytes {
      fingerprint = (fingerprint * 257 + Int(byte)) % 1_000_000_007
    }
  }

  expect fingerprint == 38_032_421
}
