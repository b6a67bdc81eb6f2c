// These tests run the real main on a simulated machine.
import server/scenarios { becomes_true, run_command, start_command }

fn with_game(scene: fn()) { scenarios.run(main, autostart: false, scene) }

test "each line is answered before the next is read" with scenarios {
  with_game(() => {
    process = start_command("--seed 1", has_terminal: true)
    expect becomes_true(1s, () => process.terminal_output().contains("Year 1, week 1"))
    process.type_text("harvest 1\n")
    expect becomes_true(1s, () => process.terminal_output().contains("You pick 20 leek"))
    process.type_text("quit\n")
    expect process.wait_for_exit(1s) == 0
  })
}

test "a mistake is explained, and the game goes on until the input ends" with scenarios {
  with_game(() => {
    result = run_command("--seed 1", input: "dance\r\nweed 9\nlarder")
    expect result.exit_code == 0 and result.stdout.ends_with("""
      That isn't a command. For the list, type: help

      The beds are numbered 1 to 8.

      The larder is empty.


      """)
  })
}

test "a seed repeats a game" with scenarios {
  with_game(() => {
    input = "soil\nnext\nnext\n"
    expect run_command("--seed 7", input: input) == run_command("--seed 7", input: input)
    expect run_command("--seed -1").exit_code == 2
  })
}

test "a reader that goes away ends the game with 141" with scenarios {
  with_game(() => {
    process = start_command("")
    process.close_output()
    expect process.wait_for_exit(1m) == 141
  })
}
