// These tests run the real main on a simulated machine.
import server/scenarios {
  CommandResult, becomes_true, check_all_or_nothing, read_file, read_file_bytes, run_command,
  start_command, write_file,
}

fn with_game(scene: fn()) {
  scenarios.run(main, autostart: false, files: [("letter", "Dear Ann")], scene)
}

test "each line is answered before the next is read" with scenarios {
  with_game(() => {
    process = start_command("--seed 1", has_terminal: true)
    expect becomes_true(1s, () => process.terminal_output().contains("Year 1, week 1"))
    process.type_text("harvest 1\n")
    expect becomes_true(1s, () => process.terminal_output().contains("You pick 20 leek"))
    process.type_text("quit\n")
    expect process.wait_for_exit(1s) == 0
  })
}

test "a mistake is explained, and the game goes on until the input ends" with scenarios {
  with_game(() => {
    result = run_command("--seed 1", input: "dance\r\nweed 9\nlarder")
    expect result.exit_code == 0 and result.stdout.ends_with("""
      That isn't a command. For the list, type: help

      The beds are numbered 1 to 8.

      The larder is empty.


      """)
  })
}

test "each kind of mistake has its own words, and nothing is read after quit" with scenarios {
  with_game(() => {
    input = "almanac lettuce\ndance\nsow pea\ngive leek 0\nlook 9\nnotebook 2\nquit\nlook\n"
    result = run_command("--seed 1", input: input)
    expect result.exit_code == 0 and result.stdout.ends_with("""
      That isn't a crop. For the list, type: almanac

      That isn't a command. For the list, type: help

      Type it like this: sow CROP BED...

      Type it like this: give CROP [N]

      The beds are numbered 1 to 8.

      Year 2 hasn't begun.

      You shut the garden gate.


      """)
  })
}

test "a seed repeats a game" with scenarios {
  with_game(() => {
    input = "soil\nnext\nnext\n"
    expect run_command("--seed 7", input: input) == run_command("--seed 7", input: input)
    expect run_command("--seed -1").exit_code == 2
  })
}

test "a reader that goes away ends the game with 141" with scenarios {
  with_game(() => {
    process = start_command("")
    process.close_output()
    expect process.wait_for_exit(1m) == 141
  })
}

test "a resumed game goes on just as an unbroken one would" with scenarios {
  with_game(() => {
    (before, after) =
      ("harvest 1\nsow pea 3\nnext 3\ncompost 4\n", "harvest\nnext 3\nsoil\nnotebook\n")
    unbroken = run_command("--seed 5", input: before + after).stdout
    _ = run_command("plot --seed 5", input: before)
    resumed = run_command("plot", input: after).stdout
    expect resumed.starts_with("Welcome back")
    expect unbroken.ends_with(resumed[resumed.find_bytes("You pick") else panic("a harvest")..])
  })
}

test "a resumed game has the entries that were penciled in" with scenarios {
  with_game(() => {
    _ = run_command(
      "plot --seed 1",
      input: "clear 1 2\nplan radish 3 2\nplan broccoli 4 14\nnext 9\nplan radish 5 1\n",
    )
    resumed =
      run_command("plot", input: "sow radish 3 5\nlook\nunplan radish 5\nunplan radish 3\n").stdout
    expect resumed.contains("\n! It's time to sow radish in bed 3.\n\nYou sow radish in bed 3")
    expect resumed.ends_with("""
      To sow now: radish, onion, pea, spinach.

      You rub out radish for bed 5.

      No radish is penciled in for bed 3.


      """)
  })
}

test "a resumed game has what was preserved, and remembers what was given away" with scenarios {
  with_game(() => {
    input = "sow radish 3 4\nharvest 1 1\nnext 4\nnext\nharvest 3 4 1\npreserve radish radish\n"
      + "larder\ngive radish 14\ngive radish\ngive radish\ngive radish 2\nnext\nlarder\nquit\n"
    expect run_command("plot --seed 1", input: input).stdout.contains("""
      You put up 20 portions of pickled radish, good for 26 weeks.
      The next job would take 1 hour, and you have 0.
      (0 hours left)

      Food            Portions  Good for
      radish                20  2 weeks
      leek                  20  3 weeks
      pickled radish        20  26 weeks
      In all, 60 portions, food for 5 weeks.
      The family eats up to 14 a week, from the top of this list.

      You give away 14 radish.
      (0 hours left)

      You give away 6 radish. A neighbor will help next weekend.
      (0 hours left)

      There's no fresh radish in the larder.
      (0 hours left)

      You give away 2 radish. A neighbor will help next weekend.
      (0 hours left)

      Week 5. You ate 14 portions: leek pie (7).
      """)
    expect run_command("plot", input: "larder\nnotebook\n").stdout.contains("""
      Food            Portions  Good for
      leek                   6  2 weeks
      pickled radish        18  25 weeks
      In all, 24 portions, food for 2 weeks.
      The family eats up to 14 a week, from the top of this list.

      == Notebook for year 1 so far ==
      The table was bare for 1 of 5 weeks, and full for 3.
      Mar Apr May  Jun Jul Aug  Sep Oct Nov  Dec Jan Feb
      ##+.#
      (# full, + something, . bare)

      Gaps: week 4 (March).
      Gluts: radish (22 too many).

      Portions  Carried  Picked  Eaten  Given  Spoiled  Stored  Unpicked
      radish          0      40      0     22        0      18         0
      leek            0      60     54      0        0       6         0
      in all          0     100     54     22        0      24         0
      (What spoiled, and what rotted unpicked, went on the compost heap.)
      """)
  })
}

test "a file that holds something else is left alone" with scenarios {
  with_game(() => {
    expect run_command("letter", input: "next\n") == CommandResult {
      exit_code: 1,
      stderr: "garden: that file is damaged, or isn't a saved game\n",
    }

    expect read_file("letter") == "Dear Ann"
    _ = run_command("plot --seed 5")
    saved = read_file_bytes("plot")
    expect run_command("plot --seed 6", input: "next\n") == CommandResult {
      exit_code: 2,
      stderr: "garden: that file already has a game, with the seed 5\n",
    }

    expect read_file_bytes("plot") == saved
    expect run_command("plot --seed 5").stdout.starts_with("Welcome back")
  })
}

test "of two players who share a file, the slower is stopped and the other loses nothing"
    with scenarios {
  with_game(() => {
    _ = run_command("plot --seed 1")
    players = [start_command("plot", has_terminal: true), start_command("plot", has_terminal: true)]
    expect becomes_true(
      1s,
      () => players.all(player => player.terminal_output().contains("week 1")),
    )
    players[0].type_text("sow pea 3\nquit\n")
    players[1].type_text("sow onion 3\nquit\n")
    codes = players.map(player => player.wait_for_exit(1m) else panic("it has quit"))
    expect codes.sorted() == [0, 1]
    winner = if codes[0] == 0 { "pea" } else { "onion" }
    expect run_command("plot", input: "look 3\n").stdout.contains("Bed 3: {winner}")
  })
}

test "a file that changes during play is left alone, and the move isn't shown as made"
    with scenarios {
  with_game(() => {
    process = start_command("plot --seed 1", has_terminal: true)
    expect becomes_true(1s, () => process.terminal_output().contains("Year 1, week 1"))
    write_file("plot", "Dear Bo")
    process.type_text("harvest 1\n")
    expect process.wait_for_exit(1m) == 1
    expect read_file("plot") == "Dear Bo"
    expect not process.terminal_output().contains("You pick")
  })
}

test "whatever fails, a move is saved whole or not at all" with scenarios {
  with_game(() => {
    _ = run_command("plot --seed 1")
    check_all_or_nothing("plot", input: "sow pea 3\n", reads: ["plot"])
  })
}
