// These tests run the real main on a simulated machine.
import server/scenarios { becomes_true, run_command, start_command }

fn with_tool(scene: fn()) { scenarios.run(main, autostart: false, scene) }

test "each line is answered before the next is read" with scenarios {
  with_tool(() => {
    process = start_command("")
    process.type_text("warm\n")
    expect becomes_true(1s, () => process.stdout().contains("felt in the Crown and Point."))
    process.type_text("quit\n")
    expect process.wait_for_exit(1s) == 0
  })
}

test "the game goes on after a mistake, and ends with its input" with scenarios {
  with_tool(() => {
    played = run_command("", input: "grate\n\nslice rind")
    expect played.exit_code == 0 and played.stderr == ""
    expect played.stdout.contains("no such thing") and played.stdout.contains("felt in the Rind.")
  })
}

test "nothing is read after quit" with scenarios {
  with_tool(() => {
    expect run_command("--seed 1", input: "quit\nchill\n") == run_command("--seed 1", input: "")
  })
}

test "a seed repeats its game" with scenarios {
  with_tool(() => {
    input = "chill\nignore 9\nannals of the rind\n"
    first = run_command("--seed 7", input: input)
    expect first.stdout.contains("Day 11\n") and first.stdout.contains("Then the Cold.")
    expect first == run_command("--seed 7", input: input)
    expect run_command("--seed x").exit_code == 2
  })
}
