// Small houses and shorthands for the other tests.
import random
import ./causes { Cause, Rewrite }
import ./facts { Fact, Subject, Topic }
import ./game { Game, obstacle }
import ./history { History }
import ./house { Decade, House, Lodger, Mishap, Part, Plant, Room, decade_count }
import ./jobs { Action, Job, Work }
import ./people { Family, Trade }

// She has the attic from the start.
pub const ada = Lodger {
  family: :pike,
  trade: :sailor,
  room: :attic,
  from: 0,
  until: 1,
  arrival: :booked,
}

pub const tess = Lodger { ..ada, trade: :clerk, from: 4, until: 5, arrival: :granddaughter }

pub const cecil = Lodger {
  family: :bell,
  trade: :trombonist,
  room: :parlour,
  from: 0,
  until: 2,
  arrival: :applicant,
}

pub const edith = Lodger {
  family: :hart,
  trade: :nurse,
  room: :attic,
  from: 1,
  until: 3,
  arrival: :applicant,
}

// A noisy lodger in the parlour and a quiet one in the cellar, who both stay throughout.
pub const downstairs: List<Lodger> = [
  Lodger { ..cecil, until: 5, arrival: :booked },
  Lodger { ..cecil, family: :webb, trade: :clerk, room: :cellar, until: 5, arrival: :booked },
]

pub fn booked(family: Family, trade: Trade, room: Room, from: Decade, until: Decade) -> Lodger {
  Lodger { family, trade, room, from, until, arrival: :booked }
}

// Ada is cold in the 1930s, and the parlour is ruined after that.
pub fn small_house() -> House {
  House { lodgers: [ada, tess, cecil, edith], mishaps: [Mishap { decade: 1, part: :boiler }] }
}

// Moses, Cecil and Nina, who have the attic, the parlour and the cellar throughout.
pub fn lifelong_lodgers() -> List<Lodger> {
  Room.all.map(room => Lodger { ..ada, family: Family.all[Int(room)], room, until: 5 })
}

// A game whose only fault is the 1970s roof. Nobody could replace its three lodgers.
pub fn nearly_won(turn_limit: Int) -> Game {
  gale = Mishap { decade: 5, part: :roof }
  Game(House { lodgers: lifelong_lodgers(), mishaps: [gale] }, turn_limit)
}

pub fn decades_when(history: History, subject: Subject, fact: Fact) -> List<Int> {
  var decades = List<Int>()
  for decade in 0..decade_count {
    if history.fact(decade, subject) == fact { decades.push(decade) }
  }

  decades
}

pub fn broken_decades(history: History, part: Part) -> List<Int> {
  decades_when(history, :part(part), :broken)
}

pub fn stay_of(history: History, lodger: Lodger) -> List<Int> {
  decades_when(history, :lodger(lodger.room), :home_of(lodger))
}

pub fn cause_of(changes: [Rewrite], decade: Decade, subject: Subject) -> Cause? {
  place = Topic { decade, subject }.place()
  changes.first_where(rewrite => rewrite.place == place)?.cause
}

pub fn because(decade: Decade, subject: Subject) -> Cause {
  :rewrite(Topic { decade, subject }.place())
}

// Its people overlap, have heirs, and often share a few trades, so one job reaches far.
pub fn tangled_house(edit rng: random.Rng) -> House {
  var house = House {}, trades: List<Trade> = copy Trade.all[..]
  rng.shuffle(edit trades)
  trades.truncate(rng.between(3, trades.size))
  for index, family in Family.all {
    from = rng.below(6)
    elder = Lodger {
      family,
      trade: trades[rng.below(trades.size)],
      room: Room.all[index % 3],
      from,
      until: min(from + rng.below(3), 5),
      arrival: if rng.chance(0.6) { :booked } else { :applicant },
    }

    if Decade.of(elder.until + 3) is some(later) {
      trade = trades[rng.below(trades.size)]
      house.lodgers.push(Lodger { ..elder, trade, from: later, until: 5, arrival: :granddaughter })
    }

    house.lodgers.push(elder)
  }

  for _ in 0..rng.below(7) {
    house.mishaps.push(Mishap { decade: rng.below(6), part: Room.all[rng.below(3)].fixture })
  }

  house
}

// Any job that makes sense as history stands, with each kind of work about as likely as another.
pub fn random_job(history: History, edit rng: random.Rng) -> Job {
  loop {
    lodger = history.house.lodgers[rng.below(history.house.lodgers.size)]
    work: Work = match rng.below(7) {
      0 | 1 => :repair(Part.all[rng.below(Part.all.size)])
      2 => :plant(Plant.all[rng.below(Plant.all.size)])
      3 | 4 => :lease(lodger)
      else => :evict(lodger)
    }

    job = Job { decade: rng.below(decade_count), work }
    if obstacle(history, :do(job)) is none { return job }
  }
}

// Such a job, or now and then the undoing of any that stands.
pub fn random_action(history: History, edit rng: random.Rng) -> Action {
  if rng.chance(0.25) and rng.choice(history.jobs) is some(job) { return :undo(job) }
  :do(random_job(history, edit rng))
}

// A report's entries, each on one line, as in "1920s Ada is happy, because …".
pub fn entries(lines: [Text]) -> List<Text> {
  var found = List<Text>()
  for line in lines {
    text = line.words().list().join(" ")
    if line.starts_with("   ") { found[found.size - 1].add(" {text}") } else { found.push(text) }
  }

  found
}
