// History is a fixed list of topics, such as the roof in the 1930s, with one fact about each.
import ./house { Decade, Lodger, Part, Plant, Room, decade_count }
import ./people { Want }

pub type Subject =
  | planting(Plant)  // whether it's put in during this decade
  | plant(Plant)     // whether it's at its best
  | part(Part)
  | lodger(Room)
  | mood(Room)

pub data Topic { decade: Decade, subject: Subject }

pub type Fact =
  | nothing  // Also the fact about any time before the first decade.
  | growing
  | sound
  | broken
  | home_of(Lodger)
  | happy
  | unhappy(Want)

const subject_count = 18
pub const topic_count = decade_count * subject_count

// A topic's place in history. Facts are worked out in this order.
pub type Place = Int where 0 <= it < topic_count

fn Subject.position(self) -> Int {
  match self {
    :planting(plant) => Int(plant)
    :plant(plant) => 3 + Int(plant)
    :part(part) => 6 + Int(part)
    :lodger(room) => 12 + Int(room)
    :mood(room) => 15 + Int(room)
  }
}

fn subject_at(position: Int) -> Subject {
  require 0 <= position < subject_count
  claim result.position() == position

  match position {
    0..=2 => :planting(Plant.all[position])
    3..=5 => :plant(Plant.all[position - 3])
    6..=11 => :part(Part.all[position - 6])
    12..=14 => :lodger(Room.all[position - 12])
    else => :mood(Room.all[position - 15])
  }
}

pub fn Topic.place(self) -> Place { @decade * subject_count + @subject.position() }

pub fn lodger_place(decade: Decade, room: Room) -> Place {
  Topic { decade, subject: :lodger(room) }.place()
}

pub fn mood_place(decade: Decade, room: Room) -> Place {
  Topic { decade, subject: :mood(room) }.place()
}

pub fn first_place(decade: Decade) -> Place { decade * subject_count }

pub fn topic_at(place: Place) -> Topic {
  claim result.place() == place

  Topic { decade: place / subject_count, subject: subject_at(place % subject_count) }
}

test "each topic has its own place" (topic: Topic) { expect topic_at(topic.place()) == topic }
