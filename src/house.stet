// The house, and all that's settled about it before the player does anything.
import ./people { Family, Trade, Want }

pub const decade_count = 6

// 0 is the 1920s, and 5 is the 1970s.
pub type Decade = Int where 0 <= it < decade_count

pub table Part | title: Str          | damage: Str | price: Size {
  roof         | "the roof"          | "leaking"   | 3
  boiler       | "the boiler"        | "dead"      | 3
  drains       | "the drains"        | "cracked"   | 3
  ceiling      | "the attic ceiling" | "fallen in" | 5
  walls        | "the parlour walls" | "mouldy"    | 5
  floor        | "the cellar floor"  | "rotten"    | 5
}

// From the top of the house down. Whoever has a room needs its fixture to work, and a decade with
// that broken ruins the room's fabric. The rent is in pounds, and is for the 1920s.
pub table Room | fixture: Part | need: Want | fabric: Part | rent: Size {
  attic        | :roof         | :dry_bed   | :ceiling     | 2
  parlour      | :boiler       | :warmth    | :walls       | 3
  cellar       | :drains       | :plumbing  | :floor       | 1
}

pub fn Room.neighbours(self) -> List<Room> {
  match self {
    :attic | :cellar => [:parlour]
    :parlour => [:attic, :cellar]
  }
}

// The room whose fabric this part is, or none if it's a fixture.
pub fn Part.fabric_of(self) -> Room? { Room.all.first_where(room => room.fabric == self) }

// A plant is at its best from `first_age` to `last_age`, counted in decades after it's planted.
pub table Plant | title: Str      | first_age: Size | last_age: Size {
  roses         | "roses"         | 0               | 1
  apple         | "an apple tree" | 1               | 2
  poplar        | "a poplar"      | 1               | 3
}

// A poplar keeps gales off the roof, but at this age its roots crack the drains.
pub const root_age = 2

pub type Arrival =
  | booked         // is in the old rent book, and comes without being asked
  | applicant      // only comes if the player offers a lease
  | granddaughter  // comes without a lease if her grandparent was happy here to the end

// Someone who's in town from one decade until another, and has their heart set on one room.
pub data Lodger {
  family: Family,
  trade: Trade,
  room: Room,
  from: Decade,
  until: Decade,
  arrival: Arrival,
}

pub fn Lodger.is_in_town(self, decade: Decade) -> Bool { @from <= decade <= @until }

// The decades from a lodger's last one to their granddaughter's first.
pub const generation = 3

pub fn Lodger.is_granddaughter_of(self, elder: Lodger) -> Bool {
  @arrival is :granddaughter
    and elder.arrival is not :granddaughter
    and @family == elder.family
    and @room == elder.room
    and @from == elder.until + generation
}

// A gale, a breakdown or a frost, which breaks a part unless something protects it.
pub data Mishap { decade: Decade, part: Part }

// Luck is drawn once and kept here, so that replaying history never rolls a die again.
pub data House { mishaps: List<Mishap> = [], lodgers: List<Lodger> = [] }

// Whether each family has at most one elder here, and anyone else in it is their granddaughter.
pub spec fn has_simple_families(lodgers: [Lodger]) -> Bool {
  every one in lodgers {
    every other in lodgers {
      if one.family == other.family and one.arrival is not :granddaughter {
        other == one or other.is_granddaughter_of(one)
      }
    }
  }
}
