// These tests run the real main on a simulated machine.
import server/scenarios { becomes_true, run_command, start_command }

fn with_tool(scene: fn()) { scenarios.run(main, autostart: false, scene) }

test "each line is answered as it arrives, and quit ends the game" with scenarios {
  with_tool(() => {
    process = start_command("3")
    expect becomes_true(1s, () => process.stdout().contains("No. 3, Lantern Street"))
    process.type_text("plant roses 1920\n")
    expect becomes_true(1s, () => process.stdout().contains("The roses bloom, because"))
    process.type_text("quit\n")
    expect process.wait_for_exit(1s) == 0
  })
}

test "the doors close after the last turn, and nothing more is read" with scenarios {
  with_tool(() => {
    result = run_command("", input: "end\n".repeat(8))
    expect result.exit_code == 0 and result.stdout.count("is over") == 7
    expect result.stdout.count("collect £0") == 6
      and result.stdout.contains("The doors close, with")
  })
}

test "a line that isn't text is only a mistake" with scenarios {
  with_tool(() => {
    result = run_command("", input: [0xff, 0, '\n'])
    expect result.exit_code == 0 and result.stdout.contains("I don't know that command")
  })
}

test "a house has to have a number from 1" with scenarios {
  with_tool(() => { expect run_command(each("0", "x", "1 2")).exit_code == 2 })
}
