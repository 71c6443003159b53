// These tests run the real main on a whole simulated machine, which has a disk.
import codec
import extra/tui
import server/scenarios {
  HostProcess, becomes_true, main_host, read_file_bytes, run_command, start_command, wait,
  write_file,
}
import ./diary { Action }
import ./main
import ./screen/reader { escape }

fn screen(game: HostProcess) -> Text {
  var pane = tui.Pane.new(80, 24, 0)
  _ = pane.push(game.terminal_output().bytes)
  pane.frame(0).text()
}

// Types the keys, and waits for the screen to show the text and be still.
fn press(game: HostProcess, keys: Str, expected: Str) {
  game.type_text(keys)
  expect becomes_true(10s, () => screen(game).contains(expected))
  wait(1s)
}

// A new game opens at its guide, which Esc closes however many pages it has.
fn close_guide(game: HostProcess) {
  press(game, "", "BREAKFAST")
  press(game, escape, "6:00")
}

// Starts a new week in the file "week", and closes the guide.
fn start_week(seed: u32) -> HostProcess {
  game = start_command("--week week --seed {seed}", has_terminal: true)
  close_guide(game)
  game
}

fn resume_week() -> HostProcess {
  game = start_command("--week week --seed 99", has_terminal: true)
  press(game, "", "Reserve")
  game
}

fn saved_diary() -> Diary? { Diary.decode(try read_file_bytes("week")) }

test "a week goes on from the same screen, however it was stopped" with scenarios {
  scenarios.run(main.main, autostart: false, () => {
    first = start_week(14)
    press(first, "qqzxazazaeeaz", "Duke drives you off! Duke guards for 15 minutes.")
    before = screen(first)
    expect before.starts_with("6:13") and before.contains("Day 1 of 7  Reserve 80")
    match each("Esc", "Ctrl-C", "kill", "hangup", "power") {
      "Esc" => first.type_text(escape)
      "Ctrl-C" => first.type_text("\x03")
      "kill" => first.signal(:kill)
      "hangup" => first.signal(:hup)
      else => scenarios.power_loss()
    }

    wait(1s)
    second = resume_week()
    expect screen(second) == before
    press(second, "qa", "Duke guards for 13 minutes.")
  })
}

test "a week goes on from its start or its results, and the next one uses the same file"
    with scenarios {
  set_time_limit(120s)
  scenarios.run(main.main, autostart: false, () => {
    var game = start_week(7)
    for (keys, expected) in [
      ("", "Day 1 of 7  Reserve 80"),
      ("s".repeat(180), "Your reserve is 46."),
      ("n", "Day 2 of 7  Reserve 31"),
      ("s".repeat(180), "The week is lost"),
      ("n", "Day 1 of 7  Reserve 80"),
    ] {
      press(game, keys, expected)
      before = screen(game)
      game.signal(:kill)
      game = resume_week()
      expect screen(game) == before
    }

    expect saved_diary() == Diary { seed: 9 }
  })
}

test "the results have the same sightings after a kill, and the next morning has none"
    with scenarios {
  set_time_limit(120s)
  scenarios.run(main.main, autostart: false, () => {
    first = start_week(4)
    press(first, "s".repeat(178) + "3w", "Your reserve is")
    before = screen(first)
    expect before.contains("(s>") and before.contains("(p>")
    first.signal(:kill)
    second = resume_week()
    expect screen(second) == before
    press(second, "t", "Day 2 of 7")
    expect not screen(second).contains("(s>") and not screen(second).contains("(p>")
  })
}

test "whatever fails during a save, the file has every move that was shown, and at most one more"
    with scenarios {
  set_time_limit(120s)
  scenarios.run(main.main, autostart: false, () => {
    game = start_week(14)
    var shown = 0
    simulate(() => {
      for minute in 1..=2 {
        game.type_text("s")
        if not becomes_true(10s, () => screen(game).starts_with("6:0{minute}")) { break }
        shown = minute
      }
    })

    game.signal(:kill)
    kept = saved_diary()?.actions.size else panic("the week is lost")
    expect shown <= kept <= shown + 1
    expect screen(resume_week()).starts_with("6:0{kept}")
  })
}

test "a file that isn't a saved week is reported, and left as it was" with scenarios {
  moves: List<Action> = List.filled(20, :move(:wait))
  whole = Diary { seed: 14, actions: moves }.encode()
  contents = each(
    copy "hello".bytes,
    List<u8>(),
    copy whole[..whole.size / 2],
    Diary { seed: 14, actions: [:choice(:fly)] }.encode(),
    List.filled(2 << 20, u8(0)),
  )
  scenarios.run(main.main, autostart: false, () => {
    write_file("week", contents)
    ran = run_command("--week week", has_terminal: true)
    expect ran.exit_code == 1 and ran.stderr == "hooves: week isn't a saved week\n"
    expect read_file_bytes("week") == contents
  })
}

test "a folder or a device isn't a saved week" with scenarios {
  scenarios.run(main.main, autostart: false, files: [("folder/other", "")], () => {
    ran = run_command("--week {each("folder", "/dev/null")}", has_terminal: true)
    expect ran.exit_code == 1 and ran.stderr.ends_with(" isn't a saved week\n")
  })
}

test "a file that can't be read or written is reported before any move is asked for"
    with scenarios {
  saved = Diary { seed: 14 }.encode()
  scenarios.run(main.main, autostart: false, files: [("week", saved)], () => {
    (name, trouble) =
      each(("nowhere/week", ""), ("week/within", ""), ("week", "denied"), ("week", "full"))
    main_host().edit_disk((edit disk) => {
      if trouble == "denied" { disk.denied = ["week"] }
      if trouble == "full" { disk.free_bytes = 0 }
    })

    game = start_command("--week {name}", has_terminal: true)
    expect game.wait_for_exit(10s) == 1 and not game.terminal_output().contains("Bess")
    expect game.stderr().starts_with(`hooves: can't read or write the week in "` + name)
    main_host().edit_disk((edit disk) => { disk.denied = [] })
    expect read_file_bytes("week") == saved
  })
}

test "a save that fails stops the game, and leaves the file as it was" with scenarios {
  scenarios.run(main.main, autostart: false, () => {
    game = start_week(14)
    press(game, "q", "6:01")
    before = read_file_bytes("week")
    main_host().edit_disk((edit disk) => { disk.free_bytes = 0 })
    game.type_text("qzx")
    expect game.wait_for_exit(10s) == 1 and game.stderr().contains("can't read or write the week")
    expect read_file_bytes("week") == before
  })
}

test "a save replaces whatever has been put in the file while the week is open" with scenarios {
  scenarios.run(main.main, autostart: false, () => {
    game = start_week(14)
    press(game, "q", "6:01")
    write_file("week", "hello")
    press(game, "q", "6:02")
    before = screen(game)
    game.type_text(escape)
    expect game.wait_for_exit(10s) == 0
    expect screen(resume_week()) == before
  })
}

test "two copies that play one file leave a whole week of one of them" with scenarios {
  scenarios.run(main.main, autostart: false, () => {
    (first, second) = (start_week(14), resume_week())
    simulate(only: [], () => {
      first.type_text("ss")
      second.type_text("qq")
      wait(5s)
    })

    moves: List<Action> = [:move(:wait), :move(:walk(:north_west))]
    expect moves.any(move => saved_diary() == Diary { seed: 14, actions: [move, move] })
    expect first.exit_code() is none and second.exit_code() is none
  })
}

test "without --week, nothing is saved" with scenarios {
  scenarios.run(main.main, autostart: false, () => {
    before = main_host().edit_disk((edit disk) => disk.changes_tried)
    game = start_command("--seed 14", has_terminal: true)
    close_guide(game)
    press(game, "qq", "6:02")
    expect not screen(game).contains("Reserve")
    expect main_host().edit_disk((edit disk) => disk.changes_tried) == before
  })
}

test "--help explains the week" with scenarios {
  scenarios.run(main.main, autostart: false, () => {
    help = run_command("--help").stdout.words().list().join(" ")
    expect help.contains(
      each("--week FILE", "seven mornings", "reserve of 80", "loses 35", "for 15")
    )
  })
}

// The first program that saved weeks wrote this, after `qqzxazazaeeaz2` from seed 14.
const first_saved_week =
  "834fb1e9ecd1f3c15f18c1ce7c010e6dc15f18c13682c0edeac15f18c13682c0edeac15f18c13682c0ff6bc15f18"
    + "c13682c05d23c15f18c13682c047a3c15f18c13682c0ff6bc15f18c13682c047a3c15f18c13682c0ff6bc15f18c1"
    + "3682c047a3c15f18c13682c0fbcdc15f18c13682c0fbcdc15f18c13682c047a3c15f18c13682c0ff6bba7ffe44"

test "a week that an earlier program saved still opens" with scenarios {
  scenarios.run(main.main, autostart: false, () => {
    write_file("week", codec.from_hex(first_saved_week) else panic("it's hex"))
    game = resume_week()
    expect screen(game).starts_with("6:13") and screen(game).contains("Clover is too far off.")
    press(game, "qa", "Duke guards for 13 minutes.")
  })
}

// The last program that had no sightings wrote this, after `2s4e` from seed 142.
const week_before_sightings =
  "834fb1e9ecd1f3e0188e64c15f18c1ce7c01c15f18c08ec5c15f18c1ce7c03c15f18c13682c0fbcda279af6c"

test "a week that was saved before there were sightings has those that it would have had"
    with scenarios {
  scenarios.run(main.main, autostart: false, () => {
    write_file("week", codec.from_hex(week_before_sightings) else panic("it's hex"))
    game = resume_week()
    expect ["6:04", "(s>", "(p>", "(d>"].all(text => screen(game).contains(text))
    press(game, "s".repeat(9), "6:13")
    expect screen(game).contains("(d>")
    press(game, "s", "6:14")
    expect not screen(game).contains("(d>")
  })
}

// The last program whose guide had no page about cows wrote this, after 178 `s` and then `3w` from
// seed 4.
const week_at_its_results =
  "834fb1e9ecd1f3e00478b4" + "c15f18c08ec5".repeat(178) + "c15f18c1ce7c02c15f18c13682c0eb4925e5dca1"

test "a week that an earlier program saved at nine o'clock opens at its results" with scenarios {
  scenarios.run(main.main, autostart: false, () => {
    write_file("week", codec.from_hex(week_at_its_results) else panic("it's hex"))
    results = screen(resume_week())
    expect results.contains("Your reserve is 45.")
    expect results.contains("Pike 50   Sedge 39   Duke 39   You 0")
  })
}
