import ./fixtures { ada, cecil, edith, nearly_won, small_house, tess }
import ./jobs { Work }

fn Game.try_work(edit self, decade: Decade, work: Work) { _ = @work(:do(Job { decade, work })) }

test "a job that makes no sense is refused" {
  var game = Game(small_house(), 2)
  expect game.try_work(0, :repair(:boiler)) fails :already_sound(:boiler)
  expect game.try_work(0, :lease(edith)) fails :out_of_town(_)
  expect game.try_work(4, :lease(edith)) fails :out_of_town(_)
  expect game.try_work(1, :lease(edith)) fails :taken_by(_)
  expect game.try_work(2, :lease(cecil)) fails :unfit(:walls)
  expect game.try_work(2, :evict(ada)) fails :not_living_here(_)

  game.try_work(0, :evict(ada))
  expect game.try_work(1, :lease(ada)) fails :was_evicted(_)
  expect game.try_work(4, :lease(tess)) fails :grandparent_evicted(_)
  game.try_work(0, :plant(:roses))
  expect game.try_work(0, :plant(:roses)) fails :already_planted(:roses)
}

test "a turn has three jobs, and the game has a last turn" {
  var game = Game(small_house(), 2)
  for plant in Plant.all { game.try_work(0, :plant(plant)) }
  expect game.try_work(0, :lease(cecil)) fails :no_jobs_left

  _ = game.end_turn()
  game.try_work(0, :lease(cecil))
  _ = game.end_turn()
  expect game.is_over() and not game.is_won()
  expect game.try_work(1, :repair(:boiler)) fails :game_over
}

test "a job costs more in a later decade, and has to be paid for" {
  var game = Game(small_house(), 2)
  expect game.try_work(5, :repair(:walls)) fails :too_dear(_, _)
  game.try_work(1, :repair(:boiler))
  expect game.purse == savings - 4
  expect game.end_turn() == 2 + 3 + 6 + 7
}

test "the game is won when every room is happy in every decade" {
  var game = nearly_won(2)
  expect happy_count(game.history) == 17 and not game.is_over()
  game.try_work(5, :repair(:roof))
  expect game.is_won() and game.is_over()
}
