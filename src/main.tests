// These tests run the real main on a simulated machine.
import server/scenarios { CommandResult, becomes_true, run_command, start_command }

fn with_tool(scene: fn()) { scenarios.run(main, autostart: false, scene) }

test "each line is answered before the next is read" with scenarios {
  with_tool(() => {
    process = start_command("--seed 7")
    expect becomes_true(1s, () => process.stdout().contains("=== Stage 1 of 21"))
    process.type_text("guard e f\r\n")
    expect becomes_true(1s, () => process.stdout().ends_with("Eklund and Ferro: guard.\n"))
    process.type_text("quit\n")
    expect process.wait_for_exit(1s) == 0
  })
}

test "bytes that aren't text are refused, and the game goes on" with scenarios {
  with_tool(() => {
    run = run_command("--seed 7", input: concat(["sit \u{1b}", [255], "\nsit b"]))
    expect run.exit_code == 0 and run.stdout.ends_with("Brandt: sit.\n")
    expect run.stdout.contains("There's no rider called") and not run.stdout.contains("\u{1b}")
  })
}

test "a wrong option exits with 2" with scenarios {
  with_tool(() => {
    expect run_command(each("--weeks 0", "--weeks 4", "--seed -1", "--seed x")).exit_code == 2
  })
}
