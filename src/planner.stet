// Looks for a way to win. It plays by the player's rules, so a plan that it finds really works. It
// only follows the most promising lines, so it may miss a plan, or a shorter one.
//
// Its answers mustn't change. A house is dealt by planning it, so even a better search would change
// which house a number gives. That's one reason why it never gives a granddaughter a lease. The
// other is that hints.stet follows its plans, and mustn't suggest one.
import ./game { Game, happy_count }
import ./history { History }
import ./house { Decade, Plant }
import ./jobs { Action, Job }
import ./people { Want }
import ./rent { Letting, lettings }

const lines_followed = 24

pub type Step = work(Action) | end_turn

// Some steps, and the game that they lead to.
pub data Plan { steps: List<Step>, game: Game }

// A plan that undoes nothing.
pub fn find_plan(game: Game) -> Plan? {
  claim if result is some(plan) { plan.game.is_won() and carries_on(plan.game, game) }
  claim if result is some(plan) { leases_to_no_granddaughter(plan.steps) }

  // Each round adds a job to every plan, so the turn limit ends the search.
  var plans: List<Plan> = [Plan { steps: [], game }]
  while not plans.is_empty() {
    invariant every plan in plans { carries_on(plan.game, game) }
    invariant every plan in plans { leases_to_no_granddaughter(plan.steps) }

    if plans.first_where(plan => plan.game.is_won()) is some(winner) { return winner }

    var longer = List<Plan>()
    for plan in plans {
      for job in ideas(plan.game.history) {
        if extended(copy plan, :do(job)) is some(next) { longer.push(next) }
      }
    }

    longer.sort_by(
      plan => (-happy_count(plan.game.history), plan.game.turns_ended, -plan.game.purse)
    )
    longer.truncate(lines_followed)
    plans = longer
  }

  none
}

// Whether the later game is in the same house, and hasn't gone past the last turn.
pub spec fn carries_on(later: Game, game: Game) -> Bool {
  later.history.house == game.history.house
    and later.turn_limit == game.turn_limit
    and (later.turns_ended < game.turn_limit or later.turns_ended == game.turns_ended)
}

pub spec fn leases_to_no_granddaughter(steps: [Step]) -> Bool {
  every step in steps {
    if step is :work(:do(job)) { not job.lets_in_granddaughter() }
  }
}

// Adds the action to the plan, first ending the turn if there's no time or money for it.
pub fn extended(take plan: Plan, action: Action) -> Plan? {
  proved require if action is :do(job) { not job.lets_in_stranger(plan.game.history.house) }
  claim if result is some(next) {
    carries_on(next.game, old plan.game) and next.game.turns_ended < next.game.turn_limit
  }

  if plan.game.refusal(action) is some(:no_jobs_left | :too_dear(_, _)) {
    _ = plan.game.end_turn()
    plan.steps.push(:end_turn)
  }

  _ = plan.game.work(action) catch _ { return none }
  plan.steps.push(:work(action))
  plan
}

// Jobs that may help the earliest room that isn't happy. Nothing done later could.
fn ideas(history: History) -> List<Job> {
  claim every job in result { not job.lets_in_stranger(history.house) }
  claim every job in result { not job.lets_in_granddaughter() }

  Letting { decade, room } =
    lettings.first_where(letting => not letting.is_happy(history)) else return []
  lodger = history.lodger(decade, room) else {
    callers = history.house.lodgers.filter(each => {
      each.room == room and each.is_in_town(decade) and each.arrival is not :granddaughter
    })

    return callers.map(each => Job { decade, work: :lease(each) })
      + [Job { decade, work: :repair(room.fabric) }]
  }

  :unhappy(want) = history.fact(decade, :mood(room)) else panic("a lodger is happy or unhappy")
  cures(history, Letting { decade, room }, want) + [Job { decade, work: :evict(lodger) }]
}

fn cures(history: History, letting: Letting, want: Want) -> List<Job> {
  decade = letting.decade
  match want {
    :dry_bed => planting(:poplar, decade) + [Job { decade, work: :repair(:roof) }]
    :warmth => [Job { decade, work: :repair(:boiler) }]
    :plumbing => [Job { decade, work: :repair(:drains) }]
    :quiet => letting.room.neighbours()
      .filter_map(room => history.lodger(decade, room))
      .filter(neighbour => neighbour.trade.habit is :noisy)
      .map(neighbour => Job { decade, work: :evict(neighbour) })
    :roses => planting(:roses, decade)
    :apples => planting(:apple, decade)
    :birds => planting(:poplar, decade)
    :light => []
  }
}

// The job that has the plant ready just in time, if the house goes back that far.
fn planting(plant: Plant, needed: Decade) -> List<Job> {
  decade = Decade.of(needed - plant.first_age) else return []
  [Job { decade, work: :plant(plant) }]
}
