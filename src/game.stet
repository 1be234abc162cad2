// Turns, money, and which jobs the player may do.
import ./history { History, Rewrite, lists_every_change }
import ./house { Decade, House, Lodger, Part, Plant }
import ./jobs { Job }
import ./rent { RentBook, lettings }

pub const jobs_per_turn = 3
pub const savings = 10

pub type Game {
  pub readonly history: History,
  pub readonly book: RentBook,
  pub readonly purse: Int,
  pub readonly jobs_left: Int,
  pub readonly turns_ended: Int,
  pub readonly turn_limit: Int,
}
  // Money only comes from rent that has a receipt, and only goes on jobs that were done.
  claim @purse
    == savings + @book.receipts.sum(each => each.rent()) - @history.jobs.sum(job => job.cost())
  claim @purse >= 0
  claim 0 <= @jobs_left <= jobs_per_turn
  claim @history.jobs.size + @jobs_left <= (@turns_ended + 1) * jobs_per_turn
  // No receipt is ever torn up.
  claim every method {
    every letting in old @book.receipts { @book.receipts.has(letting) }
  }

pub fn Game.new(take house: House, turn_limit: Int) -> Game {
  Game {
    history: History(house),
    book: RentBook(),
    purse: savings,
    jobs_left: jobs_per_turn,
    turns_ended: 0,
    turn_limit,
  }
}

pub fn happy_count(history: History) -> Int { lettings.count(letting => letting.is_happy(history)) }

pub fn Game.is_won(self) -> Bool { happy_count(@history) == lettings.size }

pub fn Game.is_over(self) -> Bool { @is_won() or @turns_ended >= @turn_limit }

pub type Refusal =
  | game_over
  | no_jobs_left
  | too_dear(cost: Int, purse: Int)
  | already_sound(Part)
  | already_planted(Plant)
  | out_of_town(Lodger)
  | only_comes_home(Lodger)
  | was_evicted(Lodger)
  | unfit(Part)
  | taken_by(Lodger)
  | not_living_here(Lodger)

// Why the job makes no sense as history stands, whatever the time and the money.
pub fn obstacle(history: History, job: Job) -> Refusal? {
  match job.work {
    :repair(part) => if history.fact(job.decade, :part(part)) is :sound {
      :already_sound(part)
    } else {
      none
    }
    :plant(plant) => if history.jobs.has(job) { :already_planted(plant) } else { none }
    :lease(lodger) => lease_obstacle(history, job.decade, lodger)
    :evict(lodger) => if history.lodger(job.decade, lodger.room) == lodger {
      none
    } else {
      :not_living_here(lodger)
    }
  }
}

fn lease_obstacle(history: History, decade: Decade, lodger: Lodger) -> Refusal? {
  if not lodger.from <= decade <= lodger.until { return :out_of_town(lodger) }
  if lodger.arrival is :granddaughter { return :only_comes_home(lodger) }
  if history.is_evicted(lodger, decade) { return :was_evicted(lodger) }
  if history.lodger(decade, lodger.room) is some(other) { return :taken_by(other) }
  if history.fact(decade, :part(lodger.room.fabric)) is :broken {
    return :unfit(lodger.room.fabric)
  }

  none
}

pub fn Game.refusal(self, job: Job) -> Refusal? {
  if @is_over() { return :game_over }
  if @jobs_left == 0 { return :no_jobs_left }
  if obstacle(@history, job) is some(reason) { return reason }
  if job.cost() > @purse { :too_dear(job.cost(), @purse) } else { none }
}

pub fn Game.work(edit self, job: Job) -> List<Rewrite> {
  claim fails == ((old self).refusal(job) is not none)
  claim if fails { identical(self, old self) }
  claim if succeeds {
    @history.jobs == old @history.jobs + [job]
      and @jobs_left == old @jobs_left - 1
      and @turns_ended == old @turns_ended
  }

  claim if succeeds {
    @history.house == old @history.house
      and lists_every_change(result, old @history.facts, @history.facts)
  }

  if @refusal(job) is some(reason) { fail reason }
  @purse -= job.cost()
  @jobs_left -= 1
  @history.apply(job)
}

// Goes round for the rent, and returns what it came to.
pub fn Game.end_turn(edit self) -> Int {
  claim identical(@history, old @history) and @purse == old @purse + result
  claim @jobs_left == jobs_per_turn and @turns_ended == old @turns_ended + 1

  rent = @book.collect(@history)
  @purse += rent
  @jobs_left = jobs_per_turn
  @turns_ended += 1
  rent
}
