// Tells the player what a job has rewritten, and why.
import ./causes { Rewrite }
import ./facts { Fact, Topic, lodger_place, topic_at }
import ./history { History }
import ./house { Decade, Lodger, Part, Plant, Room }
import ./jobs { Action, Job }
import ./people { Want }
import ./rent { Letting, RentBook }
import ./rules { Evidence }
import ./words { capitalized, decade_name, first_name, paragraph, span }

// Such as "repair the roof in the 1920s".
pub fn describe(job: Job) -> Text {
  work = match job.work {
    :repair(part) => "repair {part.title}"
    :plant(plant) => "plant {plant.title}"
    :lease(lodger) => "lease the {lodger.room.name} to {first_name(lodger)}"
    :evict(lodger) => "evict {first_name(lodger)}"
  }

  "{work} in the {decade_name(job.decade)}"
}

// Such as "go back and don't plant a poplar in the 1920s, for £2".
pub fn headline(action: Action) -> Text {
  lead = if action is :undo(_) { "go back and don't " } else { "" }
  "{lead}{describe(action.job())}, for £{action.job().cost()}"
}

fn deed(action: Action) -> Str {
  :do(job) = action else return "of your undoing"
  match job.work {
    :repair(_) => "of your repair"
    :plant(_) => "of your planting"
    :lease(_) => "of your lease"
    :evict(_) => "of your eviction"
  }
}

pub table part_news(part: Part, is_broken: Bool) -> Str {
  :roof    | false => "the roof is watertight"
  :roof    | true  => "the roof leaks"
  :boiler  | false => "the boiler works"
  :boiler  | true  => "the boiler is dead"
  :drains  | false => "the drains run clear"
  :drains  | true  => "the drains are cracked"
  :ceiling | false => "the attic ceiling holds"
  :ceiling | true  => "the attic ceiling is down"
  :walls   | false => "the parlour walls are dry"
  :walls   | true  => "the parlour walls are mouldy"
  :floor   | false => "the cellar floor is solid"
  :floor   | true  => "the cellar floor is rotten"
}

table plant_news(plant: Plant, is_growing: Bool) -> Str {
  :roses  | true  => "the roses bloom"
  :roses  | false => "the roses are gone"
  :apple  | true  => "the apple tree bears fruit"
  :apple  | false => "the apple tree is gone"
  :poplar | true  => "the poplar stands tall"
  :poplar | false => "the poplar is gone"
}

fn lodger_news(history: History, decade: Decade, room: Room, before: Fact) -> Text {
  if history.lodger(decade, room) is some(lodger) {
    name = first_name(lodger)
    if before is :home_of(other) {
      return "{name} has the {room.name} in place of {first_name(other)}"
    }

    if decade > 0 and history.lodger(decade - 1, room) == lodger {
      return "{name} stays on in the {room.name}"
    }

    return "{introduction(lodger)} moves into the {room.name}"
  }

  :home_of(lodger) = before else panic("a room that has become empty had a lodger")
  if decade > lodger.from or history.facts.has(:home_of(lodger)) {
    return "the {room.name} stands empty without {first_name(lodger)}"
  }

  "{introduction(lodger)} never moves into the {room.name}"
}

fn introduction(lodger: Lodger) -> Text {
  kin = if lodger.arrival is :granddaughter {
    "{lodger.family.first_name}'s granddaughter "
  } else {
    ""
  }

  kin + first_name(lodger)
}

// The mood of a room's lodger, if it has one.
fn mood(history: History, decade: Decade, room: Room) -> Str? {
  match history.fact(decade, :mood(room)) {
    :happy => "happy"
    :unhappy(want) => want.complaint
    else => none
  }
}

fn mood_sequel(history: History, decade: Decade, room: Room) -> Text {
  if mood(history, decade, room) is some(feeling) { " Mood: {feeling}." } else { "" }
}

pub fn mood_news(history: History, decade: Decade, room: Room) -> Text {
  (some(lodger), some(feeling)) = (history.lodger(decade, room), mood(history, decade, room))
    else return "the {room.name} stands empty"

  "{first_name(lodger)} is {feeling}"
}

// The complaint that a rewrite cures, if all that its cause does is uncover another one.
fn cured_complaint(history: History, rewrite: Rewrite, room: Room) -> Want? {
  (:unhappy(cured), :unhappy(want), :rewrite(place)) =
    (rewrite.before, rewrite.after, rewrite.cause) else return none

  if Evidence { place, fact: history.facts[place] }.denies(want, room) { none } else { cured }
}

// The new fact, as a clause that can be either a headline or a reason.
fn news(history: History, rewrite: Rewrite) -> Text {
  Topic { decade, subject } = topic_at(rewrite.place)
  match subject {
    :planting(plant) if rewrite.after is :growing => "the garden gets {plant.title}"
    :planting(plant) => "the garden never gets {plant.title}"
    :plant(plant) => plant_news(plant, rewrite.after is :growing)
    :part(part) => part_news(part, rewrite.after is :broken)
    :lodger(room) => lodger_news(history, decade, room, rewrite.before)
    :mood(room) => mood_news(history, decade, room)
  }
}

// One piece of news and its cause, each of which may last for several decades.
data Item { from: Decade, until: Decade, news: Text, reason: Reason, sequel: Text = "" }

type Reason = job | news(Text, from: Decade, until: Decade)

fn item_for(history: History, rewrites: [Rewrite], rewrite: Rewrite) -> Item {
  decade = topic_at(rewrite.place).decade
  reason: Reason = match rewrite.cause {
    :job => :job
    :rewrite(place) => {
      cause = rewrites.first_where(each => each.place == place) else panic("a cause is a rewrite")
      :news(news(history, cause), topic_at(place).decade, topic_at(place).decade)
    }
  }

  Item { from: decade, until: decade, news: news(history, rewrite), reason }
}

// Stretches the item over the next decade, if that has the same news for the same reason.
fn Item.absorb(edit self, next: Item) -> Bool {
  if next.news != @news or next.from != @until + 1 { return false }
  :news(why, when, _) = next.reason else return false
  has_only_lasted = why == @news and when == @until
  if not has_only_lasted {
    :news(text, from, until) = @reason else return false
    if text != why or not until <= when <= until + 1 { return false }
    @reason = :news(why, from, when)
  }

  @until = next.until
  true
}

fn items(history: History, rewrites: [Rewrite]) -> List<Item> {
  var found = List<Item>()
  for rewrite in rewrites {
    var item = item_for(history, rewrites, rewrite)
    Topic { decade, subject } = topic_at(rewrite.place)
    match subject {
      :planting(_) | :plant(_) | :part(_) => {
        if edit found.last_where(each => each.news == item.news) is some(last) {
          if last.absorb(item) { continue }
        }
      }
      :lodger(room) => item.sequel = mood_sequel(history, decade, room)
      :mood(room) => {
        // This one is the sequel to the news of its lodger.
        if rewrite.cause == :rewrite(lodger_place(decade, room)) { continue }
        if cured_complaint(history, rewrite, room) is some(cured) {
          lodger = history.lodger(decade, room) else panic("a complaint is a lodger's")
          item.news = "{first_name(lodger)} is no longer {cured.complaint}"
          item.sequel = mood_sequel(history, decade, room)
        }
      }
    }

    found.push(item)
  }

  found
}

// `history` is as the action left it.
pub fn changes(history: History, action: Action, rewrites: [Rewrite]) -> List<Text> {
  items(history, rewrites).flat_map(item => {
    reason = match item.reason {
      :job => Text(deed(action))
      :news(text, from, until) => "{text} in the {span(from, until)}"
    }

    label = "  " + span(item.from, item.until).pad_end(11)
    paragraph("{capitalized(item.news)}, because {reason}.{item.sequel}", label)
  })
}

// Rent follows a room's mood, so these lines share the causes of the lines about moods.
pub fn rent_changes(book: RentBook, rewrites: [Rewrite]) -> List<Text> {
  shift = book.shift(rewrites)
  rent_entry("Now due", shift.now_due)
    + rent_entry("No longer due", shift.no_longer_due)
    + rent_entry("Collected before, so not due again", shift.collected_before)
}

fn rent_entry(title: Str, lettings: [Letting]) -> List<Text> {
  if lettings.is_empty() { return [] }
  amounts = lettings.map(each => "{decade_name(each.decade)} {each.room.name} £{each.rent()}")
  paragraph("{title}: {amounts.join(", ")}.", "  Rent book  ")
}
