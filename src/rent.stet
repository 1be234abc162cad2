// The receipts for rent. They're kept outside history, so no rewrite can unpay one.
import ./history { History }
import ./house { Decade, Room, decade_count }

// One room for one decade.
pub data Letting { decade: Decade, room: Room }

// Earliest first.
pub const lettings: List<Letting> = every_letting()

fn every_letting() -> List<Letting> {
  var all = List<Letting>()
  for decade in 0..decade_count {
    for room in Room.all { all.push(Letting { decade, room }) }
  }

  all
}

// It's the same whoever the lodger is, so swapping lodgers never leaves a difference to collect.
pub fn Letting.rent(self) -> Size { @room.rent + @decade }

pub fn Letting.is_happy(self, history: History) -> Bool {
  history.fact(@decade, :mood(@room)) is :happy
}

pub type RentBook { pub readonly receipts: List<Letting> = [] }
  // No rent is collected twice.
  claim every letting in @receipts { @receipts.count(each => each == letting) == 1 }

pub fn RentBook.new() -> RentBook { RentBook {} }

// Only a happy lodger pays.
pub fn RentBook.is_due(self, letting: Letting, history: History) -> Bool {
  letting.is_happy(history) and not @receipts.has(letting)
}

// Writes a receipt for all that's due, and returns what it comes to.
pub fn RentBook.collect(edit self, history: History) -> Int {
  claim result >= 0
    and result == @receipts.sum(each => each.rent()) - (old @receipts).sum(each => each.rent())
  claim every letting in old @receipts { @receipts.has(letting) }
  claim every letting in lettings {
    if letting.is_happy(history) { @receipts.has(letting) }
  }

  claim every letting in @receipts { (old @receipts).has(letting) or letting.is_happy(history) }

  var total = 0
  for letting in lettings {
    if @is_due(letting, history) {
      @receipts.push(letting)
      total += letting.rent()
    }
  }

  total
}
