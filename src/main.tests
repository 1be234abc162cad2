// These tests run the real main on a simulated machine.
import server/scenarios { becomes_true, run_command, start_command }

fn with_tool(scene: fn()) { scenarios.run(main, autostart: false, scene) }

test "each line is answered as it arrives, and quit ends the game" with scenarios {
  with_tool(() => {
    process = start_command("3")
    expect becomes_true(1s, () => process.stdout().contains("No. 3, Lantern Street"))
    process.type_text("plant roses 1920\n")
    expect becomes_true(1s, () => process.stdout().contains("The roses bloom, because"))
    process.type_text("quit\n")
    expect process.wait_for_exit(1s) == 0
  })
}

test "the doors close after the last turn, and nothing more is read" with scenarios {
  with_tool(() => {
    result = run_command("", input: "end\n".repeat(8))
    expect result.exit_code == 0 and result.stdout.count("is over") == 7
    expect result.stdout.count("collect £0") == 6
      and result.stdout.contains("The doors close, with")
  })
}

test "a line that isn't text is only a mistake" with scenarios {
  with_tool(() => {
    result = run_command("", input: [0xff, 0, '\n'])
    expect result.exit_code == 0 and result.stdout.contains("I don't know that command")
  })
}

test "a house has to have a number from 1" with scenarios {
  with_tool(() => { expect run_command(each("0", "x", "1 2")).exit_code == 2 })
}

test "house 0 is refused with the reason, and no game starts" with scenarios {
  with_tool(() => {
    result = run_command("0")
    expect result.exit_code == 2 and result.stdout == "" and result.stderr.contains("numbered")
  })
}

const opening = """
  LODGERS IN SIX DECADES

  You have inherited No. 1, Lantern Street, six times over: its doors open onto
  every decade from the 1920s to the 1970s. You have one toolbox, 3 jobs a turn
  and 7 turns before the doors close. Leave a happy lodger in every room of every
  decade.

         Attic      Parlour  Cellar   Broken              Garden
  1920s  :) Walter  :) Vera  :) Saul
  1930s  :( Walter  :( Vera  empty    roof boiler drains
  1940s  ruined     ruined   ruined   roof boiler drains
  1950s  ruined     ruined   ruined   roof boiler drains
  1960s  ruined     ruined   ruined   roof boiler drains
  1970s  ruined     ruined   ruined   roof boiler drains

  Start with look 1920 and people. Type help for the commands, and rules for how
  it all works.

  Turn 1 of 7 | 3 jobs left | £10, and £6 due | 3 of 18 happy
  """

// Expects these commands to get just these answers in the first house, each with a gap after it.
fn expect_game(typed: [Str], answers: [Text]) {
  result = run_command("1", input: typed.join("\n") + "\n")
  expect result.exit_code == 0 and result.stdout == "{opening}\n\n{answers.join("\n\n")}\n\n"
}

test "each mistake is explained, a blank line gets no answer, and quit is the last" with scenarios {
  typed = [
    "dance",
    "undo the tree",
    "imagine undo attic",
    "",
    "repair door 1920",
    "plant oak 1920",
    "lease nobody 1930",
    "plant roses 1980",
    "repair attic floor 1940",
    "Mend the ROOF in the 30s",
    "imagine fix cellar boiler 1930s",
    "quit",
    "house",
  ]
  answers = """
    I don't know that command. Type help for a list.

    I don't know that command. Type help for a list.

    I don't know that command. Type help for a list.

    Repair the roof, boiler, drains, ceiling, walls or floor: repair roof 1920

    Plant roses, an apple or a poplar: plant apple 1930

    Give the first name of someone who comes to this house, and a decade.

    End with a decade, from 1920 to 1970.

    That job isn't in that room. Type help for the jobs, or people for the rooms.

    You repair the roof in the 1930s, for £4.
      1930s-40s  The roof is watertight, because of your repair.
      1930s      Walter is happy, because the roof is watertight in the 1930s.
      1940s-50s  The attic ceiling holds, because the roof is watertight in the
                 1930s-40s.
      Rent book  Now due: 1930s attic £3.

    Turn 1 of 7 | 2 jobs left | £6, and £9 due | 4 of 18 happy

    Suppose you repair the boiler in the 1930s, for £4.
      1930s-70s  The boiler works, because of your repair.
      1930s      Vera is happy, because the boiler works in the 1930s.
      1940s-70s  The parlour walls are dry, because the boiler works in the
                 1930s-60s.
      1960s      Vera's granddaughter Penny moves into the parlour, because Vera is
                 happy in the 1930s. Mood: short of birds to watch.
      Rent book  Now due: 1930s parlour £4.
    That would take you from 4 happy to 5.
    """

  with_tool(() => expect_game(typed, [answers]))
}

test "a game whose turns run out is lost, and says how near it came" with scenarios {
  typed = [
    "repair ceiling 1950",
    "hint",
    "end",
    "end",
    "end",
    "end",
    "end",
    "end",
    "hint",
    "end",
    "house",
  ]
  start = """
    You repair the attic ceiling in the 1950s, for £10.
      1950s      The attic ceiling holds, because of your repair.

    Turn 1 of 7 | 2 jobs left | £0, and £6 due | 3 of 18 happy

    The pipes knock out a message: end turn.
    """
  house = """
           Attic      Parlour  Cellar   Broken              Garden
    1920s  :) Walter  :) Vera  :) Saul
    1930s  :( Walter  :( Vera  empty    roof boiler drains
    1940s  ruined     ruined   ruined   roof boiler drains
    1950s  empty      ruined   ruined   roof boiler drains
    1960s  ruined     ruined   ruined   roof boiler drains
    1970s  ruined     ruined   ruined   roof boiler drains
    """

  var answers: List<Text> = [start]
  for turn in 1..=7 {
    rent = if turn == 1 { 6 } else { 0 }
    answers.extend(["Turn {turn} is over. You go round the decades, and collect £{rent}.", house])
    if turn < 7 {
      answers.push("Turn {turn + 1} of 7 | 3 jobs left | £6, and £0 due | 3 of 18 happy")
    }

    if turn == 6 {
      answers.push(
        "The house is silent. It can see no way to win from here, though there may be\none."
      )
    }
  }

  answers.push("The doors close, with 3 of 18 rooms happy. It can be done in 5 turns.")
  with_tool(() => expect_game(typed, answers))
}
