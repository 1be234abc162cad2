// Reads the game's answers as a player would, and holds them against the facts before and after
// each job. It has its own words and sums on purpose, and never looks at the list of rewrites.
import random { Rng }
import ./deal
import ./facts { Fact, Subject, Topic }
import ./fixtures { entries, random_action, stay_of, tangled_house }
import ./game { Game }
import ./history { History }
import ./house { Decade, Lodger, Mishap, Part, Plant, Room }
import ./jobs { Action, Job }
import ./people { Habit }
import ./report
import ./session

// An action, and history on each side of it.
data Change { action: Action, before: History, after: History }

// Every topic whose fact is now different.
fn Change.topics(self) -> List<Topic> {
  subjects = Plant.all.flat_map(plant => [Subject.planting(plant), :plant(plant)])
    + Part.all.map(part => Subject.part(part))
    + Room.all.flat_map(room => [Subject.lodger(room), :mood(room)])

  var changed = List<Topic>()
  for decade in 0..6 {
    for subject in subjects {
      if @before.fact(decade, subject) != @after.fact(decade, subject) {
        changed.push(Topic { decade, subject })
      }
    }
  }

  changed
}

fn name(lodger: Lodger) -> Str {
  if lodger.arrival is :granddaughter {
    lodger.family.granddaughter
  } else {
    lodger.family.first_name
  }
}

fn full_name(lodger: Lodger) -> Text {
  if lodger.arrival is not :granddaughter { return name(lodger) }
  "{lodger.family.first_name}'s granddaughter {name(lodger)}"
}

fn feeling(mood: Fact) -> Str {
  if mood is :unhappy(want) { want.complaint } else { "happy" }
}

table plain_words(subject: Subject, fact: Fact) -> Str {
  :planting(:roses)  | :growing => "the garden gets roses"
  :planting(:apple)  | :growing => "the garden gets an apple tree"
  :planting(:poplar) | :growing => "the garden gets a poplar"
  :planting(:roses)  | :nothing => "the garden never gets roses"
  :planting(:apple)  | :nothing => "the garden never gets an apple tree"
  :planting(:poplar) | :nothing => "the garden never gets a poplar"
  :plant(:roses)     | :growing => "the roses bloom"
  :plant(:roses)     | :nothing => "the roses are gone"
  :plant(:apple)     | :growing => "the apple tree bears fruit"
  :plant(:apple)     | :nothing => "the apple tree is gone"
  :plant(:poplar)    | :growing => "the poplar stands tall"
  :plant(:poplar)    | :nothing => "the poplar is gone"
  :part(:roof)       | :sound   => "the roof is watertight"
  :part(:roof)       | :broken  => "the roof leaks"
  :part(:boiler)     | :sound   => "the boiler works"
  :part(:boiler)     | :broken  => "the boiler is dead"
  :part(:drains)     | :sound   => "the drains run clear"
  :part(:drains)     | :broken  => "the drains are cracked"
  :part(:ceiling)    | :sound   => "the attic ceiling holds"
  :part(:ceiling)    | :broken  => "the attic ceiling is down"
  :part(:walls)      | :sound   => "the parlour walls are dry"
  :part(:walls)      | :broken  => "the parlour walls are mouldy"
  :part(:floor)      | :sound   => "the cellar floor is solid"
  :part(:floor)      | :broken  => "the cellar floor is rotten"
  _                  | _        => panic("that's no fact about this subject")
}

// How a changed topic is worded.
fn Change.news(self, topic: Topic) -> Text {
  Topic { decade, subject } = topic
  match (subject, @before.fact(decade, subject), @after.fact(decade, subject)) {
    (:lodger(room), :home_of(gone), :home_of(come)) =>
      "{name(come)} has the {room.name} in place of {name(gone)}"
    (:lodger(room), _, :home_of(come)) if decade > 0 and @after.lodger(decade - 1, room) == come =>
      "{name(come)} stays on in the {room.name}"
    (:lodger(room), _, :home_of(come)) => "{full_name(come)} moves into the {room.name}"
    (:lodger(room), :home_of(gone), _) if gone.from == decade and stay_of(@after, gone) == [] =>
      "{full_name(gone)} never moves into the {room.name}"
    (:lodger(room), :home_of(gone), _) => "the {room.name} stands empty without {name(gone)}"
    (:mood(room), _, mood) => match @after.lodger(decade, room) {
      some(lodger) => "{name(lodger)} is {feeling(mood)}"
      none => "the {room.name} stands empty"
    }
    (_, _, fact) => plain_words(subject, fact)
  }
}

// Whether a headline is about this changed topic, and gives the mood that goes with it.
fn Change.is_told_by(self, topic: Topic, entry: Entry) -> Bool {
  Topic { decade, subject } = topic
  if not entry.decades.has(decade) { return false }
  is_news = entry.headline == capitalized(@news(topic))
  match subject {
    :lodger(room) if @after.lodger(decade, room) is not none =>
      is_news and entry.mood == feeling(@after.fact(decade, :mood(room)))
    :mood(room) if entry.mood is some(mood) => @after.lodger(decade, room) is some(lodger)
      and @before.fact(decade, subject) is :unhappy(cured)
      and entry.headline == "{name(lodger)} is no longer {cured.complaint}"
      and mood == feeling(@after.fact(decade, subject))
    else => is_news and entry.mood is none
  }
}

fn capitalized(text: Str) -> Text { text[..1].upper_ascii() + text[1..] }

// Such as "1930s-50s The poplar stands tall, because the garden gets a poplar in the 1920s."
data Entry {
  decades: List<Decade>,
  headline: Text,
  cause: Text,
  cause_decades: List<Decade>,
  mood: Text?,
}

// Reads "1930s" or "1930s-50s".
fn read_span(span: Str) -> List<Decade> {
  names = ["20s", "30s", "40s", "50s", "60s", "70s"]
  (first, last) = (span.strip_prefix("19") else panic("not a span: {span}")).cut('-')
  (some(from), some(until)) =
    (names.find(first), names.find(last else first)) else panic("not a span: {span}")
  expect last is none or from < until

  var decades = List<Decade>()
  for decade in from..=until { decades.push(decade) }
  decades
}

fn read_entry(text: Str) -> Entry {
  (span, some(rest)) = text.cut(' ') else panic("no decade: {text}")
  (headline, some(tail)) = rest.cut_text(", because ") else panic("no cause: {text}")
  (reason, mood) = (tail.strip_suffix(".") else panic("no full stop: {text}")).cut_text(". Mood: ")
  var entry = Entry { decades: read_span(span), headline, cause: reason, cause_decades: [], mood }
  if not reason.starts_with("of your ") {
    (clause, some(when)) = reason.cut_last(' ') else panic("no decade for the cause: {text}")
    entry.cause = clause.strip_suffix(" in the") else panic("no decade for the cause: {text}")
    entry.cause_decades = read_span(when)
  }

  entry
}

// A subject and its decade, which may be before the first.
type Ground = (Int, Subject)

// All that would account for a part's or a plant's new fact, as the game's `rules` tell it.
fn Change.grounds(self, decade: Decade, subject: Subject) -> List<Ground> {
  last = decade - 1
  fact = @after.fact(decade, subject)
  lasting = @having(last, subject, fact)
  is_unlucky = subject is :part(part) and @after.house.mishaps.has(Mishap { decade, part })
  match (subject, fact) {
    (:plant(:roses), :growing) => {
      is_tended = not lasting.is_empty() and not with_habit(@after, last, :gardening).is_empty()
      tending = lasting + habit_only_in(@after, @before, last, :gardening)
      plantings(:roses, decade, [0, 1]) + if is_tended { tending } else { [] }
    }
    (:plant(:roses), _) =>
      plantings(:roses, decade, [0, 1]) + lasting + habit_only_in(@before, @after, last, :gardening)
    (:plant(:apple), _) => plantings(:apple, decade, [1, 2])
    (:plant(:poplar), _) => plantings(:poplar, decade, [1, 2, 3])
    (:part(:roof), :sound) if is_unlucky => lasting + @having(decade, :plant(:poplar), :growing)
    (:part(:roof), _) if is_unlucky => lasting + @having(decade, :plant(:poplar), :nothing)
    (:part(:boiler), :sound) if is_unlucky => lasting + habit_only_in(@after, @before, last, :handy)
    (:part(:boiler), _) if is_unlucky => lasting + habit_only_in(@before, @after, last, :handy)
    (:part(:drains), :sound) => lasting + @having(decade - 2, :planting(:poplar), :nothing)
    (:part(:drains), _) => lasting + @having(decade - 2, :planting(:poplar), :growing)
    (:part(:ceiling), _) => lasting + @having(last, :part(:roof), fact)
    (:part(:walls), _) => lasting + @having(last, :part(:boiler), fact)
    (:part(:floor), _) => lasting + @having(last, :part(:drains), fact)
    (:part(_), _) => lasting
    else => []
  }
}

// The subject, if it now has this fact.
fn Change.having(self, decade: Int, subject: Subject, fact: Fact) -> List<Ground> {
  if decade >= 0 and @after.fact(decade, subject) == fact { [(decade, subject)] } else { [] }
}

fn plantings(plant: Plant, decade: Decade, ages: [Int]) -> List<Ground> {
  ages.map(age => (decade - age, Subject.planting(plant)))
}

fn with_habit(history: History, decade: Int, habit: Habit) -> List<Ground> {
  Room.all
    .filter(room => decade >= 0 and history.lodger(decade, room)?.trade.habit == habit)
    .map(room => (decade, Subject.lodger(room)))
}

// The lodgers who have a habit in one history, if nobody has it in the other.
fn habit_only_in(one: History, other: History, decade: Int, habit: Habit) -> List<Ground> {
  if with_habit(other, decade, habit).is_empty() { with_habit(one, decade, habit) } else { [] }
}

// All that would account for a change of lodger: the state of the room, the claim that's lost by
// whoever has gone, or the one that's gained by whoever has come. Nobody else's claim does.
fn Change.lodger_grounds(self, decade: Decade, room: Room) -> List<Ground> {
  (gone, come) = (@before.lodger(decade, room), @after.lodger(decade, room))
  var found = List<Ground>()
  if gone is none { found.extend(@having(decade, :part(room.fabric), :sound)) }
  if come is none { found.extend(@having(decade, :part(room.fabric), :broken)) }

  // No earlier stay brings a granddaughter who has a lease, or sends her away. If she's evicted
  // herself, one may still be why somebody has taken her place.
  if come is some(heir) and is_leased_heir(@after, decade, heir) { return found }
  if gone is some(heir)
      and is_leased_heir(@before, decade, heir)
      and not is_evicted(@after, decade, heir) {
    return found
  }

  for then in 0..decade {
    is_same_lodger = @before.lodger(then, room) == @after.lodger(then, room)
    if successor(@before, then, room, decade) is some(next)
        and next == gone
        and @before.fact(then, :mood(room)) is :happy {
      found.push((then, if is_same_lodger { :mood(room) } else { :lodger(room) }))
    }

    if successor(@after, then, room, decade) is some(next)
        and next == come
        and @after.fact(then, :mood(room)) is :happy {
      found.extend([(then, :lodger(room)), (then, :mood(room))])
    }
  }

  found
}

fn is_evicted(history: History, decade: Decade, lodger: Lodger) -> Bool {
  history.jobs.any(job => job.work == :evict(lodger) and job.decade <= decade)
}

fn is_leased_heir(history: History, decade: Decade, lodger: Lodger) -> Bool {
  lodger.arrival is :granddaughter and history.jobs.has(Job { decade, work: :lease(lodger) })
}

// Who would have a claim to the room in a later decade, if its lodger were happy in this one.
fn successor(history: History, decade: Decade, room: Room, later: Decade) -> Lodger? {
  lodger = try history.lodger(decade, room)
  if later == decade + 1 and later <= lodger.until and not is_evicted(history, later, lodger) {
    return lodger
  }

  if later != decade + 3 or lodger.until != decade { return none }
  history.house.lodgers.first_where(each => each.family == lodger.family and each.from == later)
}

// The changes that really bring this one about. A mood's are checked in report.tests.
fn Change.causes(self, topic: Topic, changed: [Topic]) -> List<Topic> {
  grounds = match topic.subject {
    :lodger(room) => @lodger_grounds(topic.decade, room)
    :mood(_) => return changed.filter(each => each.decade == topic.decade and each != topic)
    else => @grounds(topic.decade, topic.subject)
  }

  changed.filter(each => grounds.has((each.decade, each.subject)))
}

// What the report calls the action, if this change is the action's own doing.
fn Change.deed(self, topic: Topic) -> Str? {
  job = @action.job()
  if @action is :undo(_) {
    redoing = Change { action: :do(job), before: @after, after: @before }
    return if redoing.deed(topic) is none { none } else { "of your undoing" }
  }

  Topic { decade, subject } = topic
  is_now = decade == job.decade
  match (job.work, subject) {
    (:repair(part), :part(mended)) if is_now and part == mended => "of your repair"
    (:plant(plant), :planting(planted)) if is_now and plant == planted => "of your planting"
    (:lease(lodger), :lodger(room)) if is_now and @after.lodger(decade, room) == lodger =>
      "of your lease"
    (:evict(lodger), :lodger(room)) if @before.lodger(decade, room) == lodger => "of your eviction"
    (:evict(elder), :lodger(room))
      if @before.lodger(decade, room) is some(heir)
        and elder.arrival is not :granddaughter
        and heir.family == elder.family
        and is_leased_heir(@before, decade, heir) => "of your eviction"
    else => none
  }
}

fn expect_true_cause(change: Change, changed: [Topic], entry: Entry) {
  var cited = List<Decade>()
  for topic in changed.filter(each => change.is_told_by(each, entry)) {
    causes = change.causes(topic, changed)
    given = causes.filter(
      each => entry.cause_decades.has(each.decade) and change.news(each) == entry.cause
    )
    cited.extend(given.map(each => each.decade))

    // After a line's first decade, it's enough that the same thing lasts.
    lasts =
      topic.decade > entry.decades[0] and causes.has(Topic { ..topic, decade: topic.decade - 1 })
    if given.is_empty() and not lasts and change.deed(topic) != entry.cause {
      panic(
        "not a cause: {entry.decades} {entry.headline}, because {entry.cause} {entry.cause_decades}"
      )
    }
  }

  expect entry.cause_decades.all(decade => cited.has(decade))
}

fn expect_true_report(change: Change, lines: [Text]) {
  changed = change.topics()
  told = entries(lines).map(text => read_entry(text))

  // All that's said is so, in every decade that it's said of.
  for entry in told {
    for decade in entry.decades {
      expect changed.any(topic => topic.decade == decade and change.is_told_by(topic, entry))
    }

    expect_true_cause(change, changed, entry)
  }

  // Every change is told once. Only a mood may be left to the news of a change of lodger.
  for topic in changed {
    times = told.count(entry => change.is_told_by(topic, entry))
    is_in_lodger_news =
      topic.subject is :mood(room) and changed.has(Topic { ..topic, subject: :lodger(room) })
    expect times == 1 or (times == 0 and is_in_lodger_news)
  }
}

fn audit_reports(take history: History, edit rng: Rng) {
  for _ in 0..60 {
    action = random_action(history, edit rng)
    var after = copy history
    rewrites = after.apply(action)
    lines = report.changes(after, action, rewrites)
    expect_true_report(Change { action, before: history, after }, lines)

    // Half of the jobs are only imagined, so that the house keeps its troubles.
    if rng.chance(0.5) { history = after }
  }
}

test "a printed report tells just what changed, and truly why, in a tangled house" (seed: Int) {
  var rng = random.new(seed)
  history = History(tangled_house(edit rng))
  audit_reports(history, edit rng)
}

// A player who works from the last decade backwards leaves these behind, but random jobs seldom do.
test "a printed report is true where leases and repairs are waiting in later decades" (seed: Int) {
  var rng = random.new(seed), history = History(tangled_house(edit rng))
  for decade in 1..6 {
    for room in Room.all {
      callers =
        history.house.lodgers.filter(each => each.room == room and each.from < decade <= each.until)
      lodger = rng.choice(callers) else continue
      if rng.chance(0.5) { continue }
      _ = history.apply(:do(Job { decade, work: :repair(room.fabric) }))
      _ = history.apply(:do(Job { decade, work: :lease(lodger) }))
    }
  }

  audit_reports(history, edit rng)
}

test "a printed report is true where many granddaughters have leases" (seed: Int) {
  var rng = random.new(seed), history = History(tangled_house(edit rng))
  for heir in history.house.lodgers.filter(each => each.arrival is :granddaughter) {
    for decade in heir.from..=heir.until {
      if rng.chance(0.5) { _ = history.apply(:do(Job { decade, work: :lease(heir) })) }
    }
  }

  audit_reports(history, edit rng)
}

// A room in a decade.
type Rent = (Int, Room)

fn pounds(rent: Rent) -> Int { [2, 3, 1][Int(rent.1)] + rent.0 }

// Earliest first, and then from the top of the house down.
fn happy_rooms(history: History) -> List<Rent> {
  var found = List<Rent>()
  for decade in 0..6 {
    for room in Room.all {
      if history.fact(decade, :mood(room)) is :happy { found.push((decade, room)) }
    }
  }

  found
}

fn except(rents: [Rent], others: [Rent]) -> List<Rent> {
  rents.filter(rent => not others.has(rent))
}

fn Change.rent_entries(self, collected: [Rent]) -> List<Text> {
  (was_happy, is_happy) = (happy_rooms(@before), happy_rooms(@after))
  cheered = except(is_happy, was_happy)
  rent_entry("Now due", except(cheered, collected))
    + rent_entry("No longer due", except(except(was_happy, is_happy), collected))
    + rent_entry("Collected before, so not due again", cheered.filter(rent => collected.has(rent)))
}

fn rent_entry(title: Str, rents: [Rent]) -> List<Text> {
  amounts = rents.map(rent => "{1920 + 10 * rent.0}s {rent.1.name} £{pounds(rent)}")
  if rents.is_empty() { [] } else { ["Rent book {title}: {amounts.join(", ")}."] }
}

// Checks the indented lines under the first line of an answer, which are its report.
fn expect_true_answer(change: Change, collected: [Rent], answer: [Text]) {
  lines = answer[1..]
  printed = lines[..lines.find_where(line => not line.starts_with("  ")) else lines.size]
  rent_from = printed.find_where(line => line.starts_with("  Rent book")) else printed.size
  expect_true_report(change, printed[..rent_from])
  expect entries(printed[rent_from..]) == change.rent_entries(collected)
}

// The player's own accounts, so that the game's book and purse aren't trusted.
data Ledger { collected: List<Rent> = [], purse: Int = 10, turn: Int = 1, jobs_left: Int = 3 }

fn price(job: Job) -> Int {
  by_decade = match job.work {
    :repair(:roof | :boiler | :drains) | :evict(_) => [3, 4, 5, 6, 7, 8]
    :repair(_) => [5, 6, 8, 10, 11, 13]
    :plant(_) => [2, 2, 3, 4, 4, 5]
    :lease(_) => [1, 1, 1, 2, 2, 2]
  }

  by_decade[job.decade]
}

// Imagines an action, and then tries it. Returns the answer to that.
fn audit_action(edit game: Game, edit ledger: Ledger, action: Action) -> List<Text> {
  var after = copy game.history
  _ = after.apply(action)
  change = Change { action, before: copy game.history, after }

  job = action.job()
  var typed = report.describe(job), told = report.describe(job)
  if action is :undo(_) {
    typed = if game.history.jobs.last() == job { "undo" } else { "undo {typed}" }
    told = "go back and don't {told}"
  }

  expect_true_answer(change, ledger.collected, session.respond(edit game, "imagine {typed}").lines)

  answer = session.respond(edit game, typed).lines
  if price(job) > ledger.purse {
    expect answer[0].starts_with("That costs £{price(job)}, and you have £{ledger.purse}.")
    expect game.history.facts == change.before.facts
  } else {
    expect answer[0] == "You {told}, for £{price(job)}."
    expect game.history.facts == change.after.facts
    expect_true_answer(change, ledger.collected, answer)
    ledger.purse -= price(job)
    ledger.jobs_left -= 1
  }

  answer
}

// Plays at random until the game is won or its turns run out.
fn audit_game(take game: Game, turns: Int, edit rng: Rng) {
  var ledger = Ledger {}
  loop {
    is_ending = rng.chance(0.1)
    answer = if is_ending {
      session.respond(edit game, "end").lines
    } else {
      audit_action(edit game, edit ledger, random_action(game.history, edit rng))
    }

    happy = happy_rooms(game.history)
    due = except(happy, ledger.collected)
    var owed = due.sum(rent => pounds(rent))
    rounds = answer.filter(line => line.contains(" is over. "))
    if is_ending or ledger.jobs_left == 0 or happy.size == 18 {
      expect rounds
        == ["Turn {ledger.turn} is over. You go round the decades, and collect £{owed}."]
      ledger = Ledger {
        collected: ledger.collected + due,
        purse: ledger.purse + owed,
        turn: ledger.turn + 1,
      }

      owed = 0
    } else {
      expect rounds == []
    }

    expect game.is_over() == (happy.size == 18 or ledger.turn > turns)
    if game.is_over() { return }

    jobs = ["1 job", "2 jobs", "3 jobs"][ledger.jobs_left - 1]
    expect session.respond(edit game, "house").lines.last()
      == "Turn {ledger.turn} of {turns} | {jobs} left | £{ledger.purse}, and £{owed} due | {happy.size} of 18 happy"
  }
}

test "a whole game's reports, rent and money are right, in a tangled house" (seed: Int) {
  var rng = random.new(seed)
  game = Game(tangled_house(edit rng), 12)

  // Now and then, such a house needs nothing doing.
  if not game.is_won() { audit_game(game, 12, edit rng) }
}

test "a whole game's reports, rent and money are right, in a dealt house" (seed: Int) {
  var rng = random.new(seed)
  audit_game(deal.new_game(seed), 7, edit rng)
}
