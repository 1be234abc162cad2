// Makes a house from its number. This is the only place where chance comes in.
import random { Rng }
import ./game { Game }
import ./house {
  Arrival, Decade, House, Lodger, Mishap, Room, decade_count, generation, has_simple_families,
}
import ./people { Family, Trade }
import ./planner { Plan, find_plan }
import ./rent { lettings }

// A house is kept if the planner wins it in `par` turns, and the player gets a few more.
pub const par = 5
const spare_turns = 2

// Fewer jobs than this would make a dull house.
const fewest_jobs = 13

pub fn new_game(number: Int) -> Game {
  // The very house that's dealt has been played to a win, within the turns that the player gets.
  claim result == Game(result.history.house, result.turn_limit) and result.turn_limit >= par
  claim find_plan(Game(result.history.house, par)) is some(plan)
    and plan.game.is_won()
    and plan.game.history.house == result.history.house
    and plan.game.turns_ended < par

  var rng = random.new(number)
  loop {
    house = draw_house(edit rng)
    if find_plan(Game(house, par)) is some(plan) and is_worth_playing(plan) {
      return Game(house, par + spare_turns)
    }
  }
}

fn is_worth_playing(plan: Plan) -> Bool {
  history = plan.game.history
  history.jobs.size >= fewest_jobs
    and history.jobs.any(job => job.work is :plant(_))
    and lettings.any(each => history.lodger(each.decade, each.room)?.arrival == :granddaughter)
}

fn draw_house(edit rng: Rng) -> House {
  claim has_simple_families(result.lodgers)

  var house = House {}, families: List<Family> = copy Family.all[..]
  rng.shuffle(edit families)
  proof permutation_distinct(families, Family.all[..], family => family)
  for room in Room.all {
    invariant has_simple_families(house.lodgers) and are_unused(families, house.lodgers)

    // Each fixture breaks once in the first three decades, and perhaps again.
    house.mishaps.push(Mishap { decade: rng.between(0, 2), part: room.fixture })
    if rng.chance(0.5) {
      house.mishaps.push(Mishap { decade: rng.between(3, 5), part: room.fixture })
    }

    // Someone comes to town for each room in each decade, and in the first it has a lodger already.
    for caller in 0..=decade_count {
      is_booked = caller == 0 or (caller > 2 and rng.chance(0.3))
      spec waiting = families
      family = families.pop() else panic("there are more families than callers")
      prove every each in families { waiting.has(each) and each != family }
      lodger = draw_lodger(
        edit rng,
        family,
        room,
        max(caller - 1, 0),
        if is_booked { :booked } else { :applicant },
      )
      house.lodgers.push(lodger)
      if Decade.of(lodger.until + generation) is some(from) and rng.chance(0.7) {
        house.lodgers.push(draw_lodger(edit rng, family, room, from, :granddaughter))
      }
    }
  }

  house
}

// Whether the families are all different, and none of them has a lodger yet.
spec fn are_unused(families: [Family], lodgers: [Lodger]) -> Bool {
  families.all_distinct(family => family)
    and every lodger in lodgers { not families.has(lodger.family) }
}

fn draw_lodger(
  edit rng: Rng,
  family: Family,
  room: Room,
  from: Decade,
  arrival: Arrival,
) -> Lodger {
  claim result.family == family and result.arrival == arrival

  // No tree can be grown by the first decade.
  trades = Trade.all.filter(trade => from > 0 or trade.want is not (:apples | :birds))
  trade = rng.choice(trades) else panic("there are trades")
  later_decades = rng.choice([0, 1, 1, 1, 2]) else panic("there are lengths")
  Lodger { family, trade, room, from, until: min(from + later_decades, decade_count - 1), arrival }
}
