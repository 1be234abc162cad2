// Reads a printed report as a player would, and holds it against the facts before and after the
// job. It uses none of the report's code, nor the list of rewrites, and has its own words on
// purpose.
import random { Rng }
import ./facts { Fact, Subject, Topic }
import ./fixtures { entries, random_job }
import ./history { History }
import ./house { Decade, House, Lodger, Mishap, Part, Plant, Room }
import ./jobs { Job }
import ./people { Family, Trade }
import ./report

// A job, and history on each side of it.
data Change { job: Job, before: History, after: History }

// Every topic whose fact is now different.
fn Change.topics(self) -> List<Topic> {
  subjects = Plant.all.flat_map(plant => [Subject.planting(plant), :plant(plant)])
    + Part.all.map(part => Subject.part(part))
    + Room.all.flat_map(room => [Subject.lodger(room), :mood(room)])

  var changed = List<Topic>()
  for decade in 0..6 {
    for subject in subjects {
      if @before.fact(decade, subject) != @after.fact(decade, subject) {
        changed.push(Topic { decade, subject })
      }
    }
  }

  changed
}

fn name(lodger: Lodger) -> Str {
  if lodger.arrival is :granddaughter {
    lodger.family.granddaughter
  } else {
    lodger.family.first_name
  }
}

fn full_name(lodger: Lodger) -> Text {
  if lodger.arrival is not :granddaughter { return name(lodger) }
  "{lodger.family.first_name}'s granddaughter {name(lodger)}"
}

fn feeling(mood: Fact) -> Str {
  if mood is :unhappy(want) { want.complaint } else { "happy" }
}

table plain_words(subject: Subject, fact: Fact) -> Str {
  :planting(:roses)  | :growing => "the garden gets roses"
  :planting(:apple)  | :growing => "the garden gets an apple tree"
  :planting(:poplar) | :growing => "the garden gets a poplar"
  :plant(:roses)     | :growing => "the roses bloom"
  :plant(:roses)     | :nothing => "the roses are gone"
  :plant(:apple)     | :growing => "the apple tree bears fruit"
  :plant(:poplar)    | :growing => "the poplar stands tall"
  :part(:roof)       | :sound   => "the roof is watertight"
  :part(:boiler)     | :sound   => "the boiler works"
  :part(:boiler)     | :broken  => "the boiler is dead"
  :part(:drains)     | :sound   => "the drains run clear"
  :part(:drains)     | :broken  => "the drains are cracked"
  :part(:ceiling)    | :sound   => "the attic ceiling holds"
  :part(:walls)      | :sound   => "the parlour walls are dry"
  :part(:walls)      | :broken  => "the parlour walls are mouldy"
  :part(:floor)      | :sound   => "the cellar floor is solid"
  :part(:floor)      | :broken  => "the cellar floor is rotten"
  // No job can fell a tree, or break the roof or the ceiling.
  _                  | _        => panic("no job brings this about")
}

// How a changed topic is worded.
fn Change.news(self, topic: Topic) -> Text {
  Topic { decade, subject } = topic
  match (subject, @before.fact(decade, subject), @after.fact(decade, subject)) {
    (:lodger(room), :home_of(gone), :home_of(come)) =>
      "{name(come)} has the {room.name} in place of {name(gone)}"
    (:lodger(room), _, :home_of(come)) if decade > 0 and @after.lodger(decade - 1, room) == come =>
      "{name(come)} stays on in the {room.name}"
    (:lodger(room), _, :home_of(come)) => "{full_name(come)} moves into the {room.name}"
    (:lodger(room), :home_of(gone), _) if gone.from == decade =>
      "{full_name(gone)} never moves into the {room.name}"
    (:lodger(room), :home_of(gone), _) => "the {room.name} stands empty without {name(gone)}"
    (:mood(room), _, mood) => match @after.lodger(decade, room) {
      some(lodger) => "{name(lodger)} is {feeling(mood)}"
      none => "the {room.name} stands empty"
    }
    (_, _, fact) => plain_words(subject, fact)
  }
}

// Whether a headline is about this changed topic, and gives the mood that goes with it.
fn Change.is_told_by(self, topic: Topic, entry: Entry) -> Bool {
  Topic { decade, subject } = topic
  if not entry.decades.has(decade) { return false }
  is_news = entry.headline == capitalized(@news(topic))
  match subject {
    :lodger(room) if @after.lodger(decade, room) is not none =>
      is_news and entry.mood == feeling(@after.fact(decade, :mood(room)))
    :mood(room) if entry.mood is some(mood) => @after.lodger(decade, room) is some(lodger)
      and @before.fact(decade, subject) is :unhappy(cured)
      and entry.headline == "{name(lodger)} is no longer {cured.complaint}"
      and mood == feeling(@after.fact(decade, subject))
    else => is_news and entry.mood is none
  }
}

fn capitalized(text: Str) -> Text { text[..1].upper_ascii() + text[1..] }

// Such as "1930s-50s The poplar stands tall, because the garden gets a poplar in the 1920s."
data Entry {
  decades: List<Decade>,
  headline: Text,
  cause: Text,
  cause_decades: List<Decade>,
  mood: Text?,
}

// Reads "1930s" or "1930s-50s".
fn read_span(span: Str) -> List<Decade> {
  names = ["20s", "30s", "40s", "50s", "60s", "70s"]
  (first, last) = (span.strip_prefix("19") else panic("not a span: {span}")).cut('-')
  (some(from), some(until)) =
    (names.find(first), names.find(last else first)) else panic("not a span: {span}")
  expect last is none or from < until

  var decades = List<Decade>()
  for decade in from..=until { decades.push(decade) }
  decades
}

fn read_entry(text: Str) -> Entry {
  (span, some(rest)) = text.cut(' ') else panic("no decade: {text}")
  (headline, some(tail)) = rest.cut_text(", because ") else panic("no cause: {text}")
  (reason, mood) = (tail.strip_suffix(".") else panic("no full stop: {text}")).cut_text(". Mood: ")
  var entry = Entry { decades: read_span(span), headline, cause: reason, cause_decades: [], mood }
  if not reason.starts_with("of your ") {
    (clause, some(when)) = reason.cut_last(' ') else panic("no decade for the cause: {text}")
    entry.cause = clause.strip_suffix(" in the") else panic("no decade for the cause: {text}")
    entry.cause_decades = read_span(when)
  }

  entry
}

fn expect_true_report(change: Change, lines: [Text]) {
  changed = change.topics()
  told = entries(lines).map(text => read_entry(text))

  // All that's said is so, in every decade that it's said of.
  for entry in told {
    for decade in entry.decades {
      expect changed.any(topic => topic.decade == decade and change.is_told_by(topic, entry))
    }

    for decade in entry.cause_decades {
      expect changed.any(topic => topic.decade == decade and change.news(topic) == entry.cause)
    }
  }

  // Every change is told once. Only a mood may be left to the news of a change of lodger.
  for topic in changed {
    times = told.count(entry => change.is_told_by(topic, entry))
    is_in_lodger_news =
      topic.subject is :mood(room) and changed.has(Topic { ..topic, subject: :lodger(room) })
    expect times == 1 or (times == 0 and is_in_lodger_news)
  }
}

// Its people overlap, have heirs, and often share a few trades, so one job reaches far.
fn tangled_house(edit rng: Rng) -> House {
  var house = House {}, trades: List<Trade> = copy Trade.all[..]
  rng.shuffle(edit trades)
  trades.truncate(rng.between(3, trades.size))
  for index, family in Family.all {
    from = rng.below(6)
    elder = Lodger {
      family,
      trade: trades[rng.below(trades.size)],
      room: Room.all[index % 3],
      from,
      until: min(from + rng.below(3), 5),
      arrival: if rng.chance(0.6) { :booked } else { :applicant },
    }

    if Decade.of(elder.until + 3) is some(later) {
      trade = trades[rng.below(trades.size)]
      house.lodgers.push(Lodger { ..elder, trade, from: later, until: 5, arrival: :granddaughter })
    }

    house.lodgers.push(elder)
  }

  for _ in 0..rng.below(7) {
    house.mishaps.push(Mishap { decade: rng.below(6), part: Room.all[rng.below(3)].fixture })
  }

  house
}

test "a printed report tells what changed, and nothing else, in a tangled house" (seed: Int) {
  var rng = random.new(seed), history = History(tangled_house(edit rng))
  for _ in 0..40 {
    job = random_job(history, edit rng)
    var after = copy history
    rewrites = after.apply(job)
    expect_true_report(Change { job, before: history, after }, report.changes(after, job, rewrites))

    // Half of the jobs are only imagined, so that the house keeps its troubles.
    if rng.chance(0.5) { history = after }
  }
}
