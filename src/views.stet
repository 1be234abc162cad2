// Ways to look at the game. None of them changes it.
import unicode
import ./game { Game, happy_count }
import ./history { History }
import ./house { Decade, Plant, Room, decade_count }
import ./rent { Letting, lettings }
import ./words { capitalized, decade_name, first_name }

fn columns(rows: [List<Text>]) -> List<Text> {
  unicode.format_table(rows, []).lines().map(line => Text(line))
}

fn heading() -> List<Text> { [Text("")] + Room.all.map(room => capitalized(room.name)) }

pub fn status(game: Game) -> Text {
  due = lettings.filter(each => game.book.is_due(each, game.history)).sum(each => each.rent())
  turn = "Turn {game.turns_ended + 1} of {game.turn_limit}"
  jobs = game.jobs_left.with_noun("job", "jobs")
  "{turn} | {jobs} left | £{game.purse}, and £{due} due | {happy_count(game.history)} of {lettings.size} happy"
}

// The whole house, with a row for each decade.
pub fn overview(history: History) -> List<Text> {
  var rows: List<List<Text>> = [heading() + ["Broken", "Garden"]]
  for decade in 0..decade_count {
    var row: List<Text> = [decade_name(decade)]
    for room in Room.all { row.push(room_cell(history, Letting { decade, room })) }
    broken = Room.all
      .map(room => room.fixture)
      .filter(part => history.fact(decade, :part(part)) is :broken)
    row.push(broken.map(part => part.name).join(" "))
    row.push(garden(history, decade).map(plant => plant.name).join(" "))
    rows.push(row)
  }

  columns(rows)
}

fn room_cell(history: History, letting: Letting) -> Text {
  if history.lodger(letting.decade, letting.room) is some(lodger) {
    return "{if letting.is_happy(history) { ":)" } else { ":(" }} {first_name(lodger)}"
  }

  if history.fact(letting.decade, :part(letting.room.fabric)) is :broken {
    "ruined"
  } else {
    "empty"
  }
}

fn garden(history: History, decade: Decade) -> List<Plant> {
  Plant.all.filter(plant => history.fact(decade, :plant(plant)) is :growing)
}
