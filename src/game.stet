// Turns, money, and which jobs the player may do or undo.
import ./causes { Rewrite, lists_every_change }
import ./facts { Topic }
import ./history { History, standing_after }
import ./house { Decade, House, Lodger, Part, Plant, Room, generation, has_simple_families }
import ./jobs { Action, Job }
import ./lodger_proofs { evictions_stick, granddaughters_follow, lodgers_belong }
import ./rent { Letting, RentBook, is_listed, lettings }

pub const jobs_per_turn = 3
pub const savings = 10

pub type Game {
  pub readonly history: History,
  pub readonly undone: List<Job>,  // once for each time that it was undone
  pub readonly book: RentBook,
  pub readonly purse: Int,
  pub readonly jobs_left: Int,
  pub readonly turns_ended: Int,
  pub readonly turn_limit: Int,
}
  // Money only comes from rent that has a receipt, and only goes on jobs. One that was undone has
  // been paid for twice, and has taken the time of two.
  claim @purse
    == savings
      + @book.receipts.sum(each => each.rent())
      - @history.jobs.sum(job => job.cost())
      - 2 * @undone.sum(job => job.cost())
  claim @purse >= 0
  claim 0 <= @jobs_left <= jobs_per_turn
  claim @history.jobs.size + 2 * @undone.size + @jobs_left <= (@turns_ended + 1) * jobs_per_turn
  claim has_simple_families(@history.house.lodgers)
  claim every job in @history.jobs { not job.lets_in_stranger(@history.house) }
  // An eviction is of one of the house's people, and isn't too late to cost them their last decade.
  claim every job in @history.jobs {
    if job.work is :evict(lodger) {
      @history.house.lodgers.has(lodger) and job.decade <= lodger.until
    }
  }
  // A job stands until it's undone.
  claim every method {
    every job in old @history.jobs { @history.jobs.has(job) or @undone == old @undone + [job] }
  }
  // No receipt is ever torn up.
  claim every method {
    every letting in old @book.receipts { @book.receipts.has(letting) }
  }

pub fn Game.new(take house: House, turn_limit: Int) -> Game {
  proved require has_simple_families(house.lodgers)

  Game {
    history: History(house),
    undone: [],
    book: RentBook(),
    purse: savings,
    jobs_left: jobs_per_turn,
    turns_ended: 0,
    turn_limit,
  }
}

pub fn happy_count(history: History) -> Int { lettings.count(letting => letting.is_happy(history)) }

pub fn is_all_happy(history: History) -> Bool {
  claim result == every letting: Letting { letting.is_happy(history) }

  prove every letting: Letting { lettings.has(letting) } by { is_listed(letting) }
  happy_count(history) == lettings.size
}

pub fn Game.is_won(self) -> Bool {
  claim result == every letting: Letting { letting.is_happy(@history) }

  is_all_happy(@history)
}

pub fn Game.is_over(self) -> Bool { @is_won() or @turns_ended >= @turn_limit }

pub type Refusal =
  | game_over
  | no_jobs_left
  | too_dear(cost: Int, purse: Int)
  | already_sound(Part)
  | already_planted(Plant)
  | out_of_town(Lodger)
  | was_evicted(Lodger)
  | unfit(Part)
  | taken_by(Lodger)
  | grandparent_evicted(Lodger)
  | not_living_here(Lodger)
  | no_such_job

// Why the action makes no sense as history stands, whatever the time and the money.
pub fn obstacle(history: History, action: Action) -> Refusal? {
  job = action.job()
  if action is :undo(_) {
    return if history.jobs.has(job) { none } else { :no_such_job }
  }

  match job.work {
    :repair(part) => if history.fact(job.decade, :part(part)) is :sound {
      :already_sound(part)
    } else {
      none
    }
    :plant(plant) => if history.jobs.has(job) { :already_planted(plant) } else { none }
    :lease(lodger) => lease_obstacle(history, job.decade, lodger)
    :evict(lodger) => if history.lodger(job.decade, lodger.room) == lodger {
      none
    } else {
      :not_living_here(lodger)
    }
  }
}

fn lease_obstacle(history: History, decade: Decade, lodger: Lodger) -> Refusal? {
  if not lodger.is_in_town(decade) { return :out_of_town(lodger) }
  exclusion = history.exclusion(lodger, decade)
  if exclusion == :evicted { return :was_evicted(lodger) }
  if history.lodger(decade, lodger.room) is some(other) { return :taken_by(other) }
  if history.fact(decade, :part(lodger.room.fabric)) is :broken {
    return :unfit(lodger.room.fabric)
  }

  // A granddaughter meets any lease's refusals first, in their usual order, and only then her own.
  if exclusion == :grandparent_evicted { :grandparent_evicted(lodger) } else { none }
}

pub fn Game.refusal(self, action: Action) -> Refusal? {
  if @is_over() { return :game_over }
  if @jobs_left == 0 { return :no_jobs_left }
  if obstacle(@history, action) is some(reason) { return reason }
  cost = action.job().cost()
  if cost > @purse { :too_dear(cost, @purse) } else { none }
}

pub fn Game.work(edit self, action: Action) -> List<Rewrite> {
  proved require if action is :do(job) { not job.lets_in_stranger(@history.house) }
  claim fails == ((old self).refusal(action) is not none)
  claim if fails { identical(self, old self) }
  claim if succeeds {
    @history.jobs == standing_after(old @history.jobs, action)
      and @jobs_left == old @jobs_left - 1
      and @turns_ended == old @turns_ended
  }

  claim if succeeds {
    @history.house == old @history.house
      and lists_every_change(result, old @history.facts, @history.facts)
  }

  // Doing or undoing a job leaves earlier decades alone, and takes its price and no rent.
  claim every topic: Topic {
    if topic.decade < action.job().decade {
      @history.fact(topic.decade, topic.subject) == (old @history).fact(topic.decade, topic.subject)
    }
  }

  claim if succeeds {
    @purse == old @purse - action.job().cost() and identical(@book, old @book)
  }

  if @refusal(action) is some(reason) { fail reason }
  job = action.job()
  prove if job.work is :evict(lodger) {
    @history.house.lodgers.has(lodger) and job.decade <= lodger.until
  } by {
    if action is :do(_) and job.work is :evict(lodger) {
      lodgers_belong(@history, lodger, lodger.room, job.decade)
    }
  }

  @purse -= job.cost()
  @jobs_left -= 1
  if action is :undo(_) { @undone.push(job) }
  @history.apply(action)
}

// Goes round for the rent, and returns what it came to.
pub fn Game.end_turn(edit self) -> Int {
  claim identical(@history, old @history) and @purse == old @purse + result
  claim @jobs_left == jobs_per_turn and @turns_ended == old @turns_ended + 1

  // Every happy room now has a receipt, and no other room gets one.
  claim every letting: Letting {
    @book.receipts.has(letting) == ((old @book.receipts).has(letting) or letting.is_happy(@history))
  }

  rent = @book.collect(@history)
  @purse += rent
  @jobs_left = jobs_per_turn
  @turns_ended += 1
  rent
}

// In any game, while a lodger's eviction stands, no granddaughter of their family has any room in
// any decade.
pub proof fn evicted_lodgers_granddaughter_never_moves_in(
  game: Game,
  elder: Lodger,
  heir: Lodger,
  evicted: Decade,
  decade: Decade,
  room: Room,
) {
  require game.history.jobs.has(Job { decade: evicted, work: :evict(elder) })
  require elder.arrival is not :granddaughter
  require heir.arrival is :granddaughter and heir.family == elder.family
  claim game.history.lodger(decade, room) != heir

  // The eviction cancels her leases. So if she had a room, an elder of her family would have had it
  // in their last decade. That can only be the evicted one, who was out by then.
  if game.history.lodger(decade, room) == heir {
    granddaughters_follow(game.history, heir, room, decade)
    last = heir.from - generation
    if last >= 0 and game.history.lodger(last, room) is some(grandparent) {
      lodgers_belong(game.history, grandparent, room, last)
      prove grandparent == elder
      evictions_stick(game.history, elder, evicted, last)
    }
  }
}
