// Ways to look at the game. None of them changes it.
import unicode
import ./game { Game, happy_count }
import ./history { History }
import ./house { Decade, House, Lodger, Part, Plant, Room, decade_count }
import ./jobs { Job, Work }
import ./rent { Letting, lettings }
import ./report
import ./words { capitalized, decade_name, first_name, paragraph, span, year }

fn columns(rows: [List<Text>]) -> List<Text> {
  unicode.format_table(rows, []).lines().map(line => Text(line))
}

fn heading() -> List<Text> { [Text("")] + Room.all.map(room => capitalized(room.name)) }

pub fn status(game: Game) -> Text {
  due = lettings.filter(each => game.book.is_due(each, game.history)).sum(each => each.rent())
  turn = "Turn {game.turns_ended + 1} of {game.turn_limit}"
  jobs = game.jobs_left.with_noun("job", "jobs")
  "{turn} | {jobs} left | £{game.purse}, and £{due} due | {happy_count(game.history)} of {lettings.size} happy"
}

// The whole house, with a row for each decade.
pub fn overview(history: History) -> List<Text> {
  var rows: List<List<Text>> = [heading() + ["Broken", "Garden"]]
  for decade in 0..decade_count {
    var row: List<Text> = [decade_name(decade)]
    for room in Room.all { row.push(room_cell(history, Letting { decade, room })) }
    broken = Room.all
      .map(room => room.fixture)
      .filter(part => history.fact(decade, :part(part)) is :broken)
    row.push(broken.map(part => part.name).join(" "))
    row.push(garden(history, decade).map(plant => plant.name).join(" "))
    rows.push(row)
  }

  columns(rows)
}

fn room_cell(history: History, letting: Letting) -> Text {
  if history.lodger(letting.decade, letting.room) is some(lodger) {
    return "{if letting.is_happy(history) { ":)" } else { ":(" }} {first_name(lodger)}"
  }

  if history.fact(letting.decade, :part(letting.room.fabric)) is :broken {
    "ruined"
  } else {
    "empty"
  }
}

fn garden(history: History, decade: Decade) -> List<Plant> {
  Plant.all.filter(plant => history.fact(decade, :plant(plant)) is :growing)
}

pub fn rent_book(game: Game) -> List<Text> {
  var rows: List<List<Text>> = [heading()]
  for decade in 0..decade_count {
    rows.push(
      [decade_name(decade)] + Room.all.map(room => rent_cell(game, Letting { decade, room }))
    )
  }

  columns(rows)
}

fn rent_cell(game: Game, letting: Letting) -> Text {
  amount = "£{letting.rent()}"
  if game.book.receipts.has(letting) { return "{amount} collected" }
  lodger = game.history.lodger(letting.decade, letting.room) else return "{amount} unlet"
  "{amount} {if letting.is_happy(game.history) { "due from" } else { "held by" }} {first_name(lodger)}"
}

pub fn standing_jobs(history: History) -> List<Text> {
  if history.jobs.is_empty() { return ["No jobs stand."] }
  history.jobs.map(job => {
    remark = match job.work {
      _ if changes_a_fact(history, job) => ""
      :evict(_) => " It only bars leases now."
      else => " It makes no difference now."
    }

    "{capitalized(report.describe(job))}, £{job.cost()}.{remark}"
  })
}

fn changes_a_fact(history: History, job: Job) -> Bool {
  (_, rewrites) = history.imagine(:undo(job))
  not rewrites.is_empty()
}

// Everyone who may ever come to the door, by the room that they're after.
pub fn people(history: History) -> List<Text> {
  var rows = List<List<Text>>()
  for room in Room.all {
    if not rows.is_empty() { rows.push([]) }
    rows.push([room.name.upper_ascii(), "", "In town", "Wants", "Notes"])
    for lodger in callers(history.house, room) {
      rows.push([
        first_name(lodger),
        lodger.trade.title,
        span(lodger.from, lodger.until),
        lodger.trade.want.wish,
        notes(history, lodger, lodger.until).join(", "),
      ])
    }
  }

  columns(rows)
}

// Those who are after a room, in the order that they come to town.
fn callers(house: House, room: Room) -> List<Lodger> {
  house.lodgers.filter(each => each.room == room).sorted_by(each => each.from)
}

// A lodger's habit, how they come, their heir, and any eviction that keeps them out of this decade.
fn notes(history: History, lodger: Lodger, decade: Decade) -> List<Text> {
  var found = List<Text>()
  if lodger.trade.habit is not :harmless { found.push(lodger.trade.habit.name) }

  // There isn't room on the line for an eviction as well as a booking and an heir.
  exclusion = history.exclusion(lodger, decade)
  if exclusion == :evicted { return found + ["evicted"] }

  match lodger.arrival {
    :booked => found.push("booked")
    :granddaughter if exclusion == :grandparent_evicted =>
      found.push("{lodger.family.first_name}'s barred heir")
    :granddaughter => found.push("{lodger.family.first_name}'s heir")
    :applicant => {}
  }

  if history.house.lodgers.any(each => each.is_granddaughter_of(lodger)) {
    found.push("has an heir")
  }

  found
}

// One decade, room by room, with the jobs that it needs and their prices.
pub fn decade_in_full(history: History, decade: Decade) -> List<Text> {
  var lines: List<Text> = ["THE {year(decade)}s"]
  for room in Room.all {
    lines.extend(paragraph(room_in_full(history, decade, room), capitalized(room.name).pad_end(9)))
    if history.lodger(decade, room) is some(lodger) {
      lines.extend(paragraph(profile(history, lodger, decade), "    here "))
    }

    for lodger in callers(history.house, room).filter(each => is_asking(history, decade, each)) {
      lines.extend(paragraph(profile(history, lodger, decade), "  asking "))
    }
  }

  lines.extend(paragraph(garden_in_full(history, decade), "Garden   "))
  for mishap in history.house.mishaps.filter(each => each.decade == decade) {
    lines.push("Luck     {mishap_news(mishap.part)}")
  }

  lines.extend(paragraph(prices(history, decade), "Prices   "))
  lines
}

// Whether the lodger would take a lease, if the room were free and fit.
fn is_asking(history: History, decade: Decade, lodger: Lodger) -> Bool {
  lodger.is_in_town(decade)
    and history.lodger(decade, lodger.room) != lodger
    and history.exclusion(lodger, decade) is none
}

fn room_in_full(history: History, decade: Decade, room: Room) -> Text {
  var text = "{capitalized(report.mood_news(history, decade, room))}."
  for part in [room.fixture, room.fabric] {
    if history.fact(decade, :part(part)) is :broken {
      text.add(" {capitalized(report.part_news(part, true))}.")
    }
  }

  text
}

fn garden_in_full(history: History, decade: Decade) -> Text {
  saplings = Plant.all.filter(
    plant => plant.first_age > 0 and history.fact(decade, :planting(plant)) is :growing
  )
  plants = garden(history, decade).map(plant => Text(plant.title))
    + saplings.map(plant => "a young {plant.name} tree")
  if plants.is_empty() { "Nothing but grass." } else { capitalized(plants.join(", ")) + "." }
}

fn profile(history: History, lodger: Lodger, decade: Decade) -> Text {
  details = ["wants {lodger.trade.want.wish}"] + notes(history, lodger, decade)
  "{first_name(lodger)} {lodger.family.surname}, {lodger.trade.title}, {span(lodger.from, lodger.until)}: {details.join(", ")}"
}

fn mishap_news(part: Part) -> Text {
  match part {
    :roof => "A gale blows, which only a poplar keeps off the roof."
    :boiler => "The boiler gives out, unless the last decade had a handy lodger."
    else => "A hard frost gets at {part.title}."
  }
}

fn prices(history: History, decade: Decade) -> Text {
  var offers = List<(Text, Work)>()
  for part in Part.all {
    if history.fact(decade, :part(part)) is :broken {
      offers.push(("repair {part.name}", :repair(part)))
    }
  }

  // The price is the same for any plant, and for any lodger.
  offers.push(("plant", :plant(:roses)))
  if history.house.lodgers.first() is some(anyone) {
    offers.extend([("lease", :lease(anyone)), ("evict", :evict(anyone))])
  }

  capitalized(offers.map(((name, work)) => "{name} £{Job { decade, work }.cost()}").join(", "))
    + "."
}
