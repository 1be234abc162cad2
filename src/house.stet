// The house, and all that's settled about it before the player does anything.

pub const decade_count = 6

// 0 is the 1920s, and 5 is the 1970s.
pub type Decade = Int where 0 <= it < decade_count

pub table Part | title: Str          | damage: Str | price: Size {
  roof         | "the roof"          | "leaking"   | 3
  boiler       | "the boiler"        | "dead"      | 3
  drains       | "the drains"        | "cracked"   | 3
  ceiling      | "the attic ceiling" | "fallen in" | 5
  walls        | "the parlour walls" | "mouldy"    | 5
  floor        | "the cellar floor"  | "rotten"    | 5
}

// From the top of the house down. A decade with its fixture broken ruins a room's fabric.
pub table Room | fixture: Part | fabric: Part {
  attic        | :roof         | :ceiling
  parlour      | :boiler       | :walls
  cellar       | :drains       | :floor
}

// The room whose fabric this part is, or none if it's a fixture.
pub fn Part.fabric_of(self) -> Room? { Room.all.first_where(room => room.fabric == self) }

// A gale, a breakdown or a frost, which breaks a part unless something protects it.
pub data Mishap { decade: Decade, part: Part }

// Luck is drawn once and kept here, so that replaying history never rolls a die again.
pub data House { mishaps: List<Mishap> = [] }
