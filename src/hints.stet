// Chooses the step that a hint names. No house depends on this, so a hint that should see further
// is improved here, and not in the planner.
import ./game { Game, is_all_happy, obstacle }
import ./history { History, standing_after, undone_jobs_leave_no_trace }
import ./house { House, Part, Plant, decade_count }
import ./jobs { Action, Job, Work }
import ./lodger_proofs { lodgers_belong }
import ./planner { Plan, Step, carries_on, extended, find_plan, leases_to_no_granddaughter }
import ./rent { Letting }

// A job that wins at once, or else an undo that does, or else the first step of a plan.
pub fn next_step(game: Game) -> Step? {
  claim if result is some(:work(:do(job))) { not job.lets_in_granddaughter() }

  // If any job but a granddaughter's lease wins at once, the step is a job that does.
  claim every job: Job {
    if not job.lets_in_stranger(game.history.house)
        and not job.lets_in_granddaughter()
        and is_winning(game, :do(job)) {
      result is some(:work(:do(named))) and is_winning(game, :do(named))
    }
  }

  // If any undo wins at once, so does the step.
  claim every job in game.history.jobs {
    if is_winning(game, :undo(job)) { result is some(:work(named)) and is_winning(game, named) }
  }

  plan = find_plan(game) else find_plan_with_undo(game)
  planned = plan?.steps.first()

  // Several jobs may win at once. The plan's comes first, so that the hints keep to one plan.
  if planned is some(:work(:do(job))) and wins_at_once(game, :do(job)) { return planned }

  // The planner only follows promising lines, so it can miss a win that's one step away.
  for job in jobs_to_suggest(game.history) {
    if wins_at_once(game, :do(job)) { return :work(:do(job)) }
  }

  // The latest comes first, as in a plan, so a planned undo that wins at once is kept.
  for job in reverse game.history.jobs {
    if wins_at_once(game, :undo(job)) { return :work(:undo(job)) }
  }

  planned
}

// A plan that first undoes one job, which is the latest that it can win without.
fn find_plan_with_undo(game: Game) -> Plan? {
  claim if result is some(plan) { plan.game.is_won() and carries_on(plan.game, game) }
  claim if result is some(plan) { leases_to_no_granddaughter(plan.steps) }

  for job in reverse game.history.jobs {
    start = extended(Plan { steps: [], game: copy game }, :undo(job)) else continue
    rest = find_plan(start.game) else continue
    return Plan { steps: start.steps + rest.steps, game: rest.game }
  }

  none
}

fn wins_at_once(game: Game, action: Action) -> Bool {
  claim result == is_winning(game, action)

  if game.refusal(action) is not none { return false }
  (history, _) = game.history.imagine(action)
  proof jobs_decide_a_win(history)
  is_all_happy(history)
}

// The jobs that a hint may name, which are all but granddaughters' leases. Most of them make no
// sense as history stands.
fn jobs_to_suggest(history: History) -> List<Job> {
  proved require every job in history.jobs { not job.lets_in_stranger(history.house) }
  claim every job in result { not job.lets_in_granddaughter() }
  claim every job: Job {
    if not job.lets_in_stranger(history.house)
        and not job.lets_in_granddaughter()
        and obstacle(history, :do(job)) is none {
      result.has(job)
    }
  } by {
    if job.work is :evict(lodger) and history.lodger(job.decade, lodger.room) == lodger {
      lodgers_belong(history, lodger, lodger.room, job.decade)
    }
  }

  lodgers = history.house.lodgers
  works = Part.all.map(part => Work.repair(part))
    + Plant.all.map(plant => Work.plant(plant))
    + lodgers.filter(each => each.arrival is not :granddaughter).map(each => Work.lease(each))
    + lodgers.map(each => Work.evict(each))
  var jobs = List<Job>()
  for decade in 0..decade_count {
    invariant every job: Job {
      jobs.has(job) == (job.decade < decade and works.has(job.work))
    }

    jobs.extend(works.map(work => Job { decade, work }))
  }

  jobs
}

// Whether the player can do this now, and every room is happy with the jobs that then stand.
pub spec fn is_winning(game: Game, action: Action) -> Bool {
  game.refusal(action) is none
    and leave_all_happy(standing_after(game.history.jobs, action), game.history.house)
}

pub spec fn leave_all_happy(jobs: [Job], house: House) -> Bool {
  any history: History {
    history.house == house
      and history.jobs == jobs
      and every letting: Letting { letting.is_happy(history) }
  }
}

proof fn jobs_decide_a_win(history: History) {
  claim leave_all_happy(history.jobs, history.house) == is_all_happy(history)

  prove every other: History {
    if other.house == history.house and other.jobs == history.jobs { other.facts == history.facts }
  } by {
    if other.house == history.house and other.jobs == history.jobs {
      undone_jobs_leave_no_trace(other, history)
    }
  }
}
