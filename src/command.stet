// Reads what the player types.
import ./house { Decade, House, Lodger, Part, Plant, Room }
import ./jobs { Action, Job, Work }
import ./words { first_name }

// What the player asks to do or to imagine. Only the game knows which job is the latest.
pub type Order = named(Action) | undo_latest

pub type Command =
  | work(Order)
  | imagine(Order)
  | hint
  | end_turn
  | house
  | look(Decade)
  | people
  | book
  | jobs
  | rules
  | help
  | quit

pub table Mistake | message: Str {
  unknown_command | "I don't know that command. Type help for a list."
  which_part      | "Repair the roof, boiler, drains, ceiling, walls or floor: repair roof 1920"
  which_plant     | "Plant roses, an apple or a poplar: plant apple 1930"
  which_lodger    | "Give the first name of someone who comes to this house, and a decade."
  which_decade    | "End with a decade, from 1920 to 1970."
  wrong_room      | "That job isn't in that room. Type help for the jobs, or people for the rooms."
}

// These let "repair the roof in the 1920s" mean "repair roof 1920". "tree" is one because the game
// itself says "plant an apple tree", and a hint has to work when it's typed back.
const fillers: List<Text> = ["the", "a", "an", "in", "to", "tree"]

pub spec fn names_a_room(line: Str) -> Bool {
  line.lower_ascii().words().any(word => Room.from_name(word) is not none)
}

pub fn parse(line: Str, house: House) -> Command {
  claim if succeeds and result is :work(:named(:do(job))) { not job.lets_in_stranger(house) }
  claim if succeeds and names_a_room(line) { result is not (:end_turn | :quit) }

  lower = line.lower_ascii()
  var words = List<Str>(), ends_with_filler = false
  for word in lower.words() {
    invariant if names_a_room(line) {
      (words + _rest.remaining()).any(each => Room.from_name(each) is not none)
    }

    ends_with_filler = fillers.has(word)
    if not ends_with_filler { words.push(word) }
  }

  // These are read with any room's name still among the words, since "quit the attic" may be meant
  // as notice to a lodger. Likewise "undo attic" and "undo the tree" may not mean the latest job.
  match words {
    ["end"] | ["end", "turn"] => :end_turn
    ["quit"] => :quit
    ["undo"] if not ends_with_filler => :work(:undo_latest)
    ["imagine", "undo"] if not ends_with_filler => :imagine(:undo_latest)
    else => parse_around_rooms(words, house)
  }
}

// The commands that may have a room's name anywhere among their words. Only a job heeds it.
fn parse_around_rooms(take words: List<Str>, house: House) -> Command {
  rooms = words.filter_map(word => Room.from_name(word))
  words.retain(word => Room.from_name(word) is none)
  match words {
    ["house"] | ["look"] => :house
    ["look", when] | ["look", "at", when] => :look(parse_decade(when))
    ["hint"] => :hint
    ["people"] => :people
    ["book"] | ["rent"] | ["rent", "book"] => :book
    ["jobs"] => :jobs
    ["rules"] => :rules
    ["help"] | ["?"] => :help
    ["imagine", ..] => :imagine(:named(parse_action(words[1..], rooms, house)))
    else => :work(:named(parse_action(words, rooms, house)))
  }
}

fn parse_action(words: [Str], rooms: [Room], house: House) -> Action {
  match words {
    ["undo", ..] => :undo(parse_job(words[1..], rooms, house))
    else => :do(parse_job(words, rooms, house))
  }
}

fn parse_job(words: [Str], rooms: [Room], house: House) -> Job {
  verb = words.first() else fail Mistake.unknown_command
  noun = words.get(1) else ""
  work: Work = match verb {
    "repair" | "mend" | "fix" => :repair(Part.from_name(noun) else fail Mistake.which_part)
    "plant" => :plant(Plant.from_name(noun) else fail Mistake.which_plant)
    "lease" => :lease(find_lodger(noun, house))
    "evict" => :evict(find_lodger(noun, house))
    else => fail Mistake.unknown_command
  }

  if not rooms.all(room => is_in(work, room)) { fail Mistake.wrong_room }
  [_, _, when] = words else fail Mistake.which_decade
  Job { decade: parse_decade(when), work }
}

// There's only one roof, one boiler and one set of drains, so any room will do for those.
fn is_in(work: Work, room: Room) -> Bool {
  match work {
    :repair(part) => (part.fabric_of() else room) == room
    :plant(_) => false
    :lease(lodger) | :evict(lodger) => lodger.room == room
  }
}

fn find_lodger(name: Str, house: House) -> Lodger {
  house.lodgers.first_where(lodger => first_name(lodger).equals_no_case_ascii(name))
    else fail Mistake.which_lodger
}

// Takes 1930, 1930s, 30 or 30s.
fn parse_decade(word: Str) -> Decade {
  tens = word.trim_prefix("19").trim_suffix("s").strip_suffix("0")?.parse_digits(10)
    else fail Mistake.which_decade
  Decade.of(tens - 2) else fail Mistake.which_decade
}
