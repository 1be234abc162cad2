// Small houses and shorthands for the other tests.
import ./facts { Fact, Subject, Topic }
import ./history { Cause, History, Rewrite }
import ./house { Decade, Lodger, Part, Room, decade_count }

// She has the attic from the start.
pub const ada = Lodger {
  family: :pike,
  trade: :sailor,
  room: :attic,
  from: 0,
  until: 1,
  arrival: :booked,
}

pub const tess = Lodger { ..ada, trade: :clerk, from: 4, until: 5, arrival: :granddaughter }

pub const cecil = Lodger {
  family: :bell,
  trade: :trombonist,
  room: :parlour,
  from: 0,
  until: 2,
  arrival: :applicant,
}

pub const edith = Lodger {
  family: :hart,
  trade: :nurse,
  room: :attic,
  from: 1,
  until: 3,
  arrival: :applicant,
}

pub fn decades_when(history: History, subject: Subject, fact: Fact) -> List<Int> {
  var decades = List<Int>()
  for decade in 0..decade_count {
    if history.fact(decade, subject) == fact { decades.push(decade) }
  }

  decades
}

pub fn broken_decades(history: History, part: Part) -> List<Int> {
  decades_when(history, :part(part), :broken)
}

pub fn stay_of(history: History, lodger: Lodger) -> List<Int> {
  decades_when(history, :lodger(lodger.room), :home_of(lodger))
}

pub fn cause_of(changes: [Rewrite], decade: Decade, subject: Subject) -> Cause? {
  place = Topic { decade, subject }.place()
  changes.first_where(rewrite => rewrite.place == place)?.cause
}

pub fn because(decade: Decade, subject: Subject) -> Cause {
  :rewrite(Topic { decade, subject }.place())
}
