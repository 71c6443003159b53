// The results at nine o'clock, and the choices that lead through a week.
import ../app { App }
import ../balance
import ../grid { Cell }
import ./model { animal_tile, ground_tile, is_in_sight, sightings }
import ./reader { Screen, after_keys, typed, week_after }

test "morning 1268 has the swarm that's hatched again, since its first is stirred too late" {
  expect Screen.of(after_keys(1268, "s".repeat(180))).text_at(0, 21, 80).trim()
    == "The field shows where the other 408 of 502 grasshoppers are."
}

test "while a week goes on, the results give the catches, my reserve and my choices, and r does nothing" {
  screen = Screen.of(week_after(43, "-"))
  expect screen.has_heading("9:00", 1, 45)
  expect screen.foot() == [
    "The herd lies down in the heat. Your reserve is 45.",
    "Duke 41   Pike 33   Sedge 30   You 0",
    "Stay here for tomorrow, or fly to a fresh pasture, which costs 15.",
    "",
    "t stay here   n fly on   Esc quit",
  ]
  expect Screen.of(week_after(43, "-r")) == screen
}

test "while a week goes on, the field stays as I saw it at nine, without landing marks" {
  set_time_limit(120s)
  var marks = 0
  for seed in 40..50 {
    var game = App.new_week(u32(seed)), remembered = Map<Cell, Int>(), so_far = List<App>()
    loop {
      so_far.push(game)
      for cell in grid.cells {
        if is_in_sight(game, cell) { remembered[cell] = game.morning.pasture.height_at(cell) }
      }

      if game.morning.is_over() { break }
      game.play(if seed == 43 { :wait } else { balance.choose(game, :choose_cows) })
    }

    marks += game.outlook.leaps.size
    (screen, sighted) = (Screen.of(game), sightings(so_far))
    for cell in grid.cells {
      beneath = sighted.get(cell) else ground_tile(game, remembered, cell)
      expect screen.tile(cell) == (animal_tile(game, cell) else beneath)
    }
  }

  expect marks > 0
}

test "those results are the same whatever is left in the grass or the air" (seed: u32) {
  game = app.after_waiting(App.new_week(seed), 180)
  expect Screen.of(app.with_none_left(game)) == Screen.of(game)
}

test "after a night I'm in the pond, the grass has grown, and the cows are as they lay down" {
  game = week_after(43, "-t")
  (screen, pond) = (Screen.of(game), game.morning.pasture.pond)
  expect screen.has_heading("6:00", 2, 45) and screen.line(0).contains("Eaten 0 of 35")
  expect screen.tile(pond) == "(@>" and screen.news() == "" and screen.rivals() == []
  shore = grid.cells.filter(cell => game.morning.pasture.is_shore(cell))
  expect shore.map(cell => screen.tile(cell)) == List.filled(12, " . ")
  expect game.morning.herd.cows[0].covers(Cell { x: 25, y: 17 })
  expect game.morning.cell_of(:pike) == Cell { x: 24, y: 17 }
  expect List.filled_by(5, id => screen.card(id, 1))
    == ["grazing", "grazing", "thirsty", "thirsty", "lonely"]
  expect List.filled_by(5, id => screen.card(id, 2)) == List.filled(5, "stirs")
}

test "a flight is refused with a reserve of 10, and a third empty morning loses the week" {
  second = Screen.of(week_after(43, "-t-"))
  expect second.has_heading("9:00", 2, 10)
    and second.line(20) == "Sedge 20   Pike 17   Duke 12   You 0"
  refused = Screen.of(week_after(43, "-t-n"))
  expect refused.news() == "Your reserve is too low to fly. You need 15."
  expect refused.rows[..22] == second.rows[..22]

  lost = Screen.of(week_after(43, "-t-nt-"))
  expect lost.has_heading("9:00", 3, -25)
  expect lost.line(19) == "The week is lost, with a reserve of -25. It began with morning 43."
  expect lost.foot()[2..] == [
    "The field shows where the other 357 of 580 grasshoppers are.",
    "Your catches by day: 0, 0, 0",
    "n new week   r this week again   Esc quit",
  ]
  expect grid.cells.filter_map(cell => lost.tile(cell).trim().to_int()).sum() == 357
  expect Screen.of(week_after(43, "-t-nt-r")) == Screen.of(App.new_week(43))
}

test "a flight goes to the next seed's pasture as it starts, and a reserve of 0 goes on" {
  flown = Screen.of(week_after(700, "-n"))
  expect flown.has_heading("6:00", 2, 30) and flown.rows[1..] == Screen.of(App.new(701)).rows[1..]
  second = Screen.of(week_after(700, "-n-"))
  expect second.has_heading("9:00", 2, 0) and second.line(20).contains("You 5")
  expect Screen.of(week_after(700, "-n-t")).has_heading("6:00", 3, 0)
}

test "after a week with a flight, r goes back to its first seed, and n on from its last" {
  lost = Screen.of(week_after(7, "-n-"))
  expect lost.line(19) == "The week is lost, with a reserve of -1. It began with morning 7."
  expect lost.line(22) == "Your catches by day: 1, 3"
  (key, seed) = each(("r", 7), ("n", 9))
  expect Screen.of(week_after(7, "-n-{key}")) == Screen.of(App.new_week(u32(seed)))
}

test "the seventh morning wins the week, and then t does nothing" {
  var game = App.new_week(1)
  for i, (caught, reserve, key) in [
    (42, 87, "t"),
    (30, 82, "n"),
    (36, 68, "T"),
    (25, 58, "N"),
    (45, 53, "t"),
    (31, 49, "n"),
    (33, 32, ""),
  ] {
    game = app.after_catching(game, caught)
    expect Screen.of(game).has_heading("9:00", i + 1, reserve)
    game = typed(game, key)
  }

  won = Screen.of(game)
  expect won.line(19) == "The week is won, with a reserve of 32. It began with morning 1."
  expect won.line(22) == "Your catches by day: 42, 30, 36, 25, 45, 31, 33"
  expect Screen.of(typed(game, "t")) == won
}
