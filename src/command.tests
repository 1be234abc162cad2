import ./fixtures { ada, tess }
import ./report

fn read(line: Str) -> Command { parse(line, House { lodgers: [ada, tess] }) }

test "a job can be typed tersely or in full" {
  line = each("repair roof 1930", "  Mend the ROOF in the 1930s ", "fix roof 30", "fix roof 30s")
  expect read(line) == :work(:named(:do(Job { decade: 1, work: :repair(:roof) })))
}

test "every job can be typed as the game words it" (decade: Decade, part: Part, plant: Plant) {
  job = Job { decade, work: each(Work.repair(part), :plant(plant), :lease(ada), :evict(tess)) }
  expect read(report.describe(job)) == :work(:named(:do(job)))
  expect read("undo {report.describe(job)}") == :work(:named(:undo(job)))
  expect read("imagine undo {report.describe(job)}") == :imagine(:named(:undo(job)))
}

test "a job isn't done in another room than the one that's named" {
  line = each("repair attic floor 1940", "lease the cellar to Ada in 1930")
  expect read(line) fails :wrong_room
}

test "wherever a line names a room, the job is refused if it's somewhere else" {
  (part, plant, room) = (each(Part.all), each(Plant.all), each(Room.all))
  work = each(Work.repair(part), :plant(plant), :lease(ada), :evict(tess))
  job = Job { decade: 1, work }
  is_elsewhere = match work {
    :plant(_) => true
    :evict(lodger) => lodger.room != room
    else => Room.all.any(other => other != room and report.describe(job).contains(other.name))
  }

  words = report.describe(job).words().list()
  for at in 0..=words.size {
    line = "{words[..at].join(" ")} {room.name} {words[at..].join(" ")}"
    if is_elsewhere {
      expect read(line) fails :wrong_room
      expect read("imagine {line}") fails :wrong_room
    } else {
      expect read(line) == :work(:named(:do(job)))
        and read("imagine {line}") == :imagine(:named(:do(job)))
    }
  }
}

test "wherever a line names a room, it isn't read as end or quit" {
  (typed, meaning) = each(
    ("quit", Command.quit),
    ("end", :end_turn),
    ("end turn", :end_turn),
    ("end the turn", :end_turn),
  )
  expect read(typed) == meaning

  (room, words) = (each(Room.all), typed.words().list())
  name = each("{room.name}", "the {room.name.upper_ascii()}")
  for at in 0..=words.size {
    expect read("{words[..at].join(" ")} {name} {words[at..].join(" ")}") fails :unknown_command
  }
}

test "a decade has to be one of the six" {
  when = each("", "1910", "1980", "1935", "2020", "0", "-30", "1930 1940", "99999999999999999990")
  expect read("plant roses {when}") fails :which_decade
}

test "a mistake says which word is wrong" {
  expect read(each("dance", "the", "quit now")) fails :unknown_command
  expect read(each("repair", "repair door 1920")) fails :which_part
  expect read("plant oak 1920") fails :which_plant
  expect read(each("lease", "evict cecil 1920")) fails :which_lodger
}

test "undo needs no job" {
  line = each("undo", " UNDO ")
  expect read(line) == :work(:undo_latest) and read("imagine {line}") == :imagine(:undo_latest)
}

test "a filler may come before a bare undo, but a room's name may not" {
  expect read("the undo") == :work(:undo_latest)
  expect read("imagine an undo") == :imagine(:undo_latest)
  expect read(each("attic undo", "imagine attic undo")) fails :unknown_command
}

test "a command that only shows something ignores a room's name" {
  expect read("look at the attic in the 1930s") == :look(1)
  expect read("cellar people") == :people and read("rent book parlour") == :book
}

test "whatever follows undo is read as a job, with a job's mistakes" {
  verb = each("undo", "imagine undo")
  rest = each("dance", "undo", "end", "the tree", "attic", "imagine plant roses 1920")
  expect read("{verb} {rest}") fails :unknown_command
  expect read("{verb} repair door 1920") fails :which_part
  expect read("{verb} plant oak 1920") fails :which_plant
  expect read("{verb} evict cecil 1920") fails :which_lodger
  expect read("{verb} plant roses") fails :which_decade
  expect read("{verb} repair attic floor 1940") fails :wrong_room
}

test "no line makes the parser panic" (line: Text, when: Text) {
  _ = read(each(line, "undo {line}", "plant roses {when}")) catch _ {}
}
