// Looks for a way to win. It plays by the player's rules, so a plan that it finds really works. It
// only follows the most promising lines, so it may miss a plan, or a shorter one.
//
// It never gives a granddaughter a lease. Hints mustn't suggest one, and since a house is dealt by
// planning it, that would also change which house a number gives.
import ./game { Game, happy_count, obstacle }
import ./history { History, standing_after, undone_jobs_leave_no_trace }
import ./house { Decade, House, Part, Plant, decade_count }
import ./jobs { Action, Job, Work }
import ./lodger_proofs { lodgers_belong }
import ./people { Want }
import ./rent { Letting, is_listed, lettings }

const lines_followed = 24

pub type Step = work(Action) | end_turn

// Some steps, and the game that they lead to.
pub data Plan { steps: List<Step>, game: Game }

// The step that a hint names.
pub fn next_step(game: Game) -> Step? {
  claim if result is some(:work(:do(job))) { not job.lets_in_granddaughter() }

  // If any job but a granddaughter's lease wins at once, the step is a job that does.
  claim every job: Job {
    if not job.lets_in_stranger(game.history.house)
        and not job.lets_in_granddaughter()
        and is_winning(game, :do(job)) {
      result is some(:work(:do(named))) and is_winning(game, :do(named))
    }
  }

  // If any undo wins at once, so does the step.
  claim every job in game.history.jobs {
    if is_winning(game, :undo(job)) { result is some(:work(named)) and is_winning(game, named) }
  }

  plan = find_plan(game) else find_plan_with_undo(game)
  planned = plan?.steps.first()
  if planned is some(:work(:do(job))) and wins_at_once(game, :do(job)) { return planned }

  // A plan can miss a win that's one step away, but a better search for one would change which
  // house a number gives.
  for job in every_job(game.history) {
    if wins_at_once(game, :do(job)) { return :work(:do(job)) }
  }

  // The latest comes first, as in a plan, so a planned undo that wins at once is kept.
  for job in reverse game.history.jobs {
    if wins_at_once(game, :undo(job)) { return :work(:undo(job)) }
  }

  planned
}

fn wins_at_once(game: Game, action: Action) -> Bool {
  claim result == is_winning(game, action)

  if game.refusal(action) is not none { return false }
  var history = copy game.history
  _ = history.apply(action)
  proof jobs_decide_a_win(history)
  happy_count(history) == lettings.size
}

proof fn jobs_decide_a_win(history: History) {
  claim leave_all_happy(history.jobs, history.house) == (happy_count(history) == lettings.size)

  prove every letting: Letting { lettings.has(letting) } by { is_listed(letting) }
  prove (happy_count(history) == lettings.size)
    == every letting: Letting { letting.is_happy(history) }
  prove every other: History {
    if other.house == history.house and other.jobs == history.jobs { other.facts == history.facts }
  } by {
    if other.house == history.house and other.jobs == history.jobs {
      undone_jobs_leave_no_trace(other, history)
    }
  }
}

// All but granddaughters' leases. Most of them make no sense as history stands.
fn every_job(history: History) -> List<Job> {
  proved require every job in history.jobs { not job.lets_in_stranger(history.house) }
  claim every job in result { not job.lets_in_granddaughter() }
  claim every job: Job {
    if not job.lets_in_stranger(history.house)
        and not job.lets_in_granddaughter()
        and obstacle(history, :do(job)) is none {
      result.has(job)
    }
  } by {
    if job.work is :evict(lodger) and history.lodger(job.decade, lodger.room) == lodger {
      lodgers_belong(history, lodger, lodger.room, job.decade)
    }
  }

  lodgers = history.house.lodgers
  works = Part.all.map(part => Work.repair(part))
    + Plant.all.map(plant => Work.plant(plant))
    + lodgers.filter(each => each.arrival is not :granddaughter).map(each => Work.lease(each))
    + lodgers.map(each => Work.evict(each))
  var jobs = List<Job>()
  for decade in 0..decade_count {
    invariant every job: Job {
      jobs.has(job) == (job.decade < decade and works.has(job.work))
    }

    jobs.extend(works.map(work => Job { decade, work }))
  }

  jobs
}

// Whether the player can do this now, and every room is happy with the jobs that then stand.
pub spec fn is_winning(game: Game, action: Action) -> Bool {
  game.refusal(action) is none
    and leave_all_happy(standing_after(game.history.jobs, action), game.history.house)
}

pub spec fn leave_all_happy(jobs: [Job], house: House) -> Bool {
  any history: History {
    history.house == house
      and history.jobs == jobs
      and every letting: Letting { letting.is_happy(history) }
  }
}

// A plan that undoes nothing.
pub fn find_plan(game: Game) -> Plan? {
  claim if result is some(plan) { plan.game.is_won() and carries_on(plan.game, game) }
  claim if result is some(plan) { leases_to_no_granddaughter(plan.steps) }

  // Each round adds a job to every plan, so the turn limit ends the search.
  var plans: List<Plan> = [Plan { steps: [], game }]
  while not plans.is_empty() {
    invariant every plan in plans { carries_on(plan.game, game) }
    invariant every plan in plans { leases_to_no_granddaughter(plan.steps) }

    if plans.first_where(plan => plan.game.is_won()) is some(winner) { return winner }

    var longer = List<Plan>()
    for plan in plans {
      for job in ideas(plan.game.history) {
        if extended(copy plan, :do(job)) is some(next) { longer.push(next) }
      }
    }

    longer.sort_by(
      plan => (-happy_count(plan.game.history), plan.game.turns_ended, -plan.game.purse)
    )
    longer.truncate(lines_followed)
    plans = longer
  }

  none
}

// A plan that first undoes one job, which is the latest that it can win without.
fn find_plan_with_undo(game: Game) -> Plan? {
  claim if result is some(plan) { plan.game.is_won() and carries_on(plan.game, game) }
  claim if result is some(plan) { leases_to_no_granddaughter(plan.steps) }

  for job in reverse game.history.jobs {
    start = extended(Plan { steps: [], game: copy game }, :undo(job)) else continue
    rest = find_plan(start.game) else continue
    return Plan { steps: start.steps + rest.steps, game: rest.game }
  }

  none
}

// Whether the later game is in the same house, and hasn't gone past the last turn.
pub spec fn carries_on(later: Game, game: Game) -> Bool {
  later.history.house == game.history.house
    and later.turn_limit == game.turn_limit
    and (later.turns_ended < game.turn_limit or later.turns_ended == game.turns_ended)
}

pub spec fn leases_to_no_granddaughter(steps: [Step]) -> Bool {
  every step in steps {
    if step is :work(:do(job)) { not job.lets_in_granddaughter() }
  }
}

// Adds the action to the plan, first ending the turn if there's no time or money for it.
fn extended(take plan: Plan, action: Action) -> Plan? {
  proved require if action is :do(job) { not job.lets_in_stranger(plan.game.history.house) }
  claim if result is some(next) {
    carries_on(next.game, old plan.game) and next.game.turns_ended < next.game.turn_limit
  }

  if plan.game.refusal(action) is some(:no_jobs_left | :too_dear(_, _)) {
    _ = plan.game.end_turn()
    plan.steps.push(:end_turn)
  }

  _ = plan.game.work(action) catch _ { return none }
  plan.steps.push(:work(action))
  plan
}

// Jobs that may help the earliest room that isn't happy. Nothing done later could.
fn ideas(history: History) -> List<Job> {
  claim every job in result { not job.lets_in_stranger(history.house) }
  claim every job in result { not job.lets_in_granddaughter() }

  Letting { decade, room } =
    lettings.first_where(letting => not letting.is_happy(history)) else return []
  lodger = history.lodger(decade, room) else {
    callers = history.house.lodgers.filter(each => {
      each.room == room and each.from <= decade <= each.until and each.arrival is not :granddaughter
    })

    return callers.map(each => Job { decade, work: :lease(each) })
      + [Job { decade, work: :repair(room.fabric) }]
  }

  :unhappy(want) = history.fact(decade, :mood(room)) else panic("a lodger is happy or unhappy")
  cures(history, Letting { decade, room }, want) + [Job { decade, work: :evict(lodger) }]
}

fn cures(history: History, letting: Letting, want: Want) -> List<Job> {
  decade = letting.decade
  match want {
    :dry_bed => planting(:poplar, decade) + [Job { decade, work: :repair(:roof) }]
    :warmth => [Job { decade, work: :repair(:boiler) }]
    :plumbing => [Job { decade, work: :repair(:drains) }]
    :quiet => letting.room.neighbours()
      .filter_map(room => history.lodger(decade, room))
      .filter(neighbour => neighbour.trade.habit is :noisy)
      .map(neighbour => Job { decade, work: :evict(neighbour) })
    :roses => planting(:roses, decade)
    :apples => planting(:apple, decade)
    :birds => planting(:poplar, decade)
    :light => []
  }
}

// The job that has the plant ready just in time, if the house goes back that far.
fn planting(plant: Plant, needed: Decade) -> List<Job> {
  decade = Decade.of(needed - plant.first_age) else return []
  [Job { decade, work: :plant(plant) }]
}
