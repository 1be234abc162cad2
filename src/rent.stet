// The receipts for rent. They're kept outside history, so no rewrite can unpay one.
import ./causes { Rewrite, lists_every_change }
import ./facts { Topic, mood_place, topic_at }
import ./history { History }
import ./house { Decade, Room, decade_count }

// One room for one decade.
pub data Letting { decade: Decade, room: Room }

// Earliest first.
pub const lettings: List<Letting> = every_letting()

fn every_letting() -> List<Letting> {
  var all = List<Letting>()
  for decade in 0..decade_count {
    for room in Room.all { all.push(Letting { decade, room }) }
  }

  all
}

pub proof fn is_listed(letting: Letting) { claim lettings.has(letting) }

// It's the same whoever the lodger is, so swapping lodgers never leaves a difference to collect.
pub fn Letting.rent(self) -> Size { @room.rent + @decade }

pub fn Letting.is_happy(self, history: History) -> Bool {
  history.fact(@decade, :mood(@room)) is :happy
}

pub type RentBook { pub readonly receipts: List<Letting> = [] }
  // No rent is collected twice.
  claim every letting in @receipts { @receipts.count(each => each == letting) == 1 }

pub fn RentBook.new() -> RentBook { RentBook {} }

// Only a happy lodger pays.
pub fn RentBook.is_due(self, letting: Letting, history: History) -> Bool {
  letting.is_happy(history) and not @receipts.has(letting)
}

// Writes a receipt for all that's due, and returns what it comes to.
pub fn RentBook.collect(edit self, history: History) -> Int {
  claim result >= 0
    and result == @receipts.sum(each => each.rent()) - (old @receipts).sum(each => each.rent())
  claim every letting in old @receipts { @receipts.has(letting) }
  claim every letting in lettings {
    if letting.is_happy(history) { @receipts.has(letting) }
  }

  claim every letting in @receipts { (old @receipts).has(letting) or letting.is_happy(history) }

  var total = 0
  for letting in lettings {
    if @is_due(letting, history) {
      @receipts.push(letting)
      total += letting.rent()
    }
  }

  total
}

// What a job does to the rent book.
pub data Shift {
  now_due: List<Letting> = [],
  no_longer_due: List<Letting> = [],
  collected_before: List<Letting> = [],  // These have become happy, but have a receipt already.
}

pub fn RentBook.shift(self, rewrites: [Rewrite]) -> Shift {
  claim is_shift(result, self, rewrites)

  var shift = Shift {}
  for at, rewrite in rewrites {
    invariant is_shift(shift, self, rewrites[..at])

    Topic { decade, subject: :mood(room) } = topic_at(rewrite.place) else continue
    letting = Letting { decade, room }
    is_paid = @receipts.has(letting)
    if rewrite.after is :happy {
      if is_paid { shift.collected_before.push(letting) } else { shift.now_due.push(letting) }
    } else if rewrite.before is :happy and not is_paid {
      shift.no_longer_due.push(letting)
    }
  }

  shift
}

spec fn is_shift(shift: Shift, book: RentBook, rewrites: [Rewrite]) -> Bool {
  every letting: Letting {
    place = mood_place(letting.decade, letting.room)
    is_paid = book.receipts.has(letting)
    is_cheered = any each in rewrites { each.place == place and each.after is :happy }
    is_upset = any each in rewrites {
      each.place == place and each.before is :happy and each.after is not :happy
    }

    shift.now_due.has(letting) == (is_cheered and not is_paid)
      and shift.collected_before.has(letting) == (is_cheered and is_paid)
      and shift.no_longer_due.has(letting) == (is_upset and not is_paid)
  }
}

// Each list of a job's shift has just the rents that its name says, as history stood before the job
// and stands after it.
pub proof fn shift_is_true(
  book: RentBook,
  before: History,
  after: History,
  rewrites: [Rewrite],
  letting: Letting,
) {
  require lists_every_change(rewrites, before.facts, after.facts)

  spec shift = book.shift(rewrites)
  claim shift.now_due.has(letting)
    == (book.is_due(letting, after) and not book.is_due(letting, before))
  claim shift.no_longer_due.has(letting)
    == (book.is_due(letting, before) and not book.is_due(letting, after))
  claim shift.collected_before.has(letting)
    == (book.receipts.has(letting) and letting.is_happy(after) and not letting.is_happy(before))

  // Rent that's been collected is never promised again, nor taken back.
  claim if book.receipts.has(letting) {
    not shift.now_due.has(letting) and not shift.no_longer_due.has(letting)
  }
}
