import random
import ./fixtures { ada, cecil, edith, nearly_won, random_action, tangled_house, tess }
import ./house { Mishap }
import ./jobs { Work }

fn small_game() -> Game {
  Game(
    House { lodgers: [ada, cecil, edith, tess], mishaps: [Mishap { decade: 1, part: :boiler }] },
    2,
  )
}

fn Game.try_work(edit self, decade: Decade, work: Work) { _ = @work(:do(Job { decade, work })) }

fn Game.try_undo(edit self, decade: Decade, work: Work) { _ = @work(:undo(Job { decade, work })) }

test "a job that makes no sense is refused" {
  var game = small_game()
  expect game.try_work(0, :repair(:boiler)) fails :already_sound(:boiler)
  expect game.try_work(0, :lease(edith)) fails :out_of_town(_)
  expect game.try_work(4, :lease(edith)) fails :out_of_town(_)
  expect game.try_work(1, :lease(edith)) fails :taken_by(_)
  expect game.try_work(2, :lease(cecil)) fails :unfit(:walls)
  expect game.try_work(2, :evict(ada)) fails :not_living_here(_)

  game.try_work(0, :evict(ada))
  expect game.try_work(1, :lease(ada)) fails :was_evicted(_)
  expect game.try_work(4, :lease(tess)) fails :grandparent_evicted(_)
  game.try_work(0, :plant(:roses))
  expect game.try_work(0, :plant(:roses)) fails :already_planted(:roses)
}

test "a turn has three jobs, and the game has a last turn" {
  var game = small_game()
  for plant in Plant.all { game.try_work(0, :plant(plant)) }
  expect game.try_work(0, :lease(cecil)) fails :no_jobs_left

  _ = game.end_turn()
  game.try_work(0, :lease(cecil))
  _ = game.end_turn()
  expect game.is_over() and not game.is_won()
  expect game.try_work(1, :repair(:boiler)) fails :game_over
}

test "a job costs more in a later decade, and has to be paid for" {
  var game = small_game()
  expect game.try_work(5, :repair(:walls)) fails :too_dear(_, _)
  game.try_work(1, :repair(:boiler))
  expect game.purse == savings - 4
  expect game.end_turn() == 2 + 3 + 6 + 7
}

test "the game is won when every room is happy in every decade" {
  var game = nearly_won(2)
  expect happy_count(game.history) == 17 and not game.is_over()
  game.try_work(5, :repair(:roof))
  expect game.is_won() and game.is_over()
}

test "an undo takes one of the turn's jobs and the price again, and can't be repeated" {
  var game = small_game()
  game.try_work(0, :plant(:roses))
  expect game.try_undo(1, :plant(:roses)) fails :no_such_job
  game.try_undo(0, :plant(:roses))
  expect game.try_undo(0, :plant(:roses)) fails :no_such_job
  expect game.purse == savings - 2 - 2 and game.jobs_left == 1

  game.try_work(0, :plant(:roses))
  expect game.try_undo(0, :plant(:roses)) fails :no_jobs_left
}

test "an undo that's too dear costs nothing" {
  var game = small_game()
  game.try_work(2, :repair(:walls))
  expect game.try_undo(2, :repair(:walls)) fails :too_dear(8, 2)
  expect game.purse == 2 and game.jobs_left == 2 and game.history.jobs.size == 1
}

test "a job can't be done again while it stands, so one undo is rid of it" (seed: Int) {
  var rng = random.new(seed), history = History(tangled_house(edit rng))
  for _ in 0..40 {
    action = random_action(history, edit rng)
    _ = history.apply(action)
    expect history.jobs.has(action.job()) == (action is :do(_))
    expect history.jobs.all(job => obstacle(history, :do(job)) is not none)
  }
}
