// Who can have a room, in any history. These are the steps that the game's own claims build on.
import ./history { History }
import ./house { Decade, Lodger, Room, generation }
import ./jobs { Job }

// Whoever has a room is in town, and it's the room that they're after. They're one of the house's
// own people, unless they were given a lease.
pub proof fn lodgers_belong(history: History, lodger: Lodger, room: Room, decade: Decade) {
  require history.fact(decade, :lodger(room)) == :home_of(lodger)
  claim lodger.room == room and lodger.from <= decade <= lodger.until
  claim history.house.lodgers.has(lodger) or history.jobs.any(job => job.work == :lease(lodger))

  // If they stayed on from the decade before, the same holds there.
  if decade > 0 and history.fact(decade - 1, :lodger(room)) == :home_of(lodger) {
    lodgers_belong(history, lodger, room, decade - 1)
  }
}

// An evicted lodger is out of their room for that decade and every later one, whatever else is
// done.
pub proof fn evictions_stick(history: History, lodger: Lodger, from: Decade, decade: Decade) {
  require history.jobs.has(Job { decade: from, work: :evict(lodger) }) and from <= decade
  claim history.fact(decade, :lodger(lodger.room)) != :home_of(lodger)
}

// A granddaughter only ever has a room if her grandparent was still in it in their last decade, or
// she has a lease and they aren't evicted.
pub proof fn granddaughters_follow(history: History, heir: Lodger, room: Room, decade: Decade) {
  require heir.arrival is :granddaughter and history.fact(decade, :lodger(room)) == :home_of(heir)
  claim (heir.from >= generation
      and history.fact(heir.from - generation, :lodger(room)) is :home_of(elder)
      and heir.is_granddaughter_of(elder))
    or (history.jobs.any(job => job.work == :lease(heir))
      and not history.jobs.any(job => job.evicts_grandparent_of(heir) and job.decade <= heir.from))

  // If she stayed on from the decade before, the same holds there.
  if decade > 0 and history.fact(decade - 1, :lodger(room)) == :home_of(heir) {
    granddaughters_follow(history, heir, room, decade - 1)
  }
}
