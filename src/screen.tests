// Reads the whole screen as a player would, at each minute of whole mornings. The symbols and
// numbers here are copied from README.md and NOTES.md, so don't replace them with the game's own.
import ./app { App }
import ./balance
import ./flock { Bird }
import ./grid { Cell }
import ./screen/model { animal_tile, cow_tiles, grass, ground_tile, is_in_sight, sightings }
import ./screen/playing { each_minute, end_of_move, every_move }
import ./screen/reader { Screen, after_keys, tile_from_me, typed, week_after }

test "the heading has the time and what I've eaten" {
  var eaten = 0
  each_minute(1, (screen, app, next) => {
    minute = app.morning.minute
    bar = "■".repeat(min(eaten, 35)) + "·".repeat(max(35 - eaten, 0))
    expect screen.text_at(0, 0, 80).trim()
      == "{6 + minute / 60}:{(minute % 60).zero_pad(2)} of 9:00  Eaten {eaten} of 35  {bar}"
    eaten += next.morning.events.count(event => event is :caught(caught) and caught.bird == :you)
  })

  expect eaten > 35
}

fn my_catches(game: App) -> Size {
  game.morning.events.count(event => event is :caught(caught) and caught.bird == :you)
}

// Tries every move that ends on a `*`, and returns what the guide says of each one's landing.
fn check_landings(screen: Screen, game: App) -> List<Text> {
  var outcomes = List<Text>()
  for move in every_move() {
    var next = copy game
    next.play(move)
    if next.refusal is not none { continue }
    end = end_of_move(game, move) else continue
    if not screen.tile(end).has('*') { continue }
    outcome = if screen.tile(game.morning.cell_of(:you)).ends_with("@/") {
      "nudged"
    } else if game.morning.flock.egret(:you).perch is :riding(_) {
      "got down"
    } else if next.morning.events.any(event => event is :driven_off(:you, _)) {
      "driven off"
    } else {
      "caught"
    }

    expect (my_catches(next) > 0) == (outcome == "caught")
    outcomes.push(outcome)
  }

  outcomes
}

test "I miss a landing just when the screen and the guide say that I will" {
  set_time_limit(120s)
  var outcomes = Set<Text>()
  for seed in 0..10 {
    each_minute(u32(seed), (screen, game, _) => outcomes.extend(check_landings(screen, game)))
  }

  expect outcomes == Set.of(["nudged", "got down", "driven off", "caught"])
}

test "when I've only been driven off, I'm drawn standing, and catch the next landing" {
  game = after_keys(360, "qzessaxdaxqc")
  screen = Screen.of(game)
  expect screen.clock() == "6:12" and screen.news().starts_with("Duke drives you off!")
  expect tile_from_me(game, 0, 0) == "(@>" and my_catches(typed(game, "q")) == 1
}

test "when a hoof has nudged me, I'm drawn flapping, and miss the next landing" {
  game = after_keys(63, "wwew")
  screen = Screen.of(game)
  expect screen.clock() == "6:04" and screen.news() == "Clover nearly treads on you!"
  expect tile_from_me(game, 0, 0) == `\@/` and tile_from_me(game, 1, 0).has('*')
  expect my_catches(typed(game, "d")) == 0
}

test "when I've been both driven off and nudged, I'm drawn flapping" {
  game = after_keys(97, "qqzaaqaqaeddcdwxddxxzaaawedqczsza")
  screen = Screen.of(game)
  expect screen.clock() == "6:33" and tile_from_me(game, 0, 0) == `\@/`
  expect screen.news().contains("drives you off!") and screen.news().contains("treads on you!")
}

test "morning 1268 has the swarm that's hatched again, since its first is stirred too late" {
  expect Screen.of(after_keys(1268, "s".repeat(180))).text_at(0, 21, 80).trim()
    == "The field shows where the other 408 of 502 grasshoppers are."
}

fn Screen.has_heading(self, clock: Str, day: Int, reserve: Int) -> Bool {
  @clock() == clock and @line(0).ends_with("  Day {day} of 7  Reserve {reserve}")
}

test "a week's heading has the day and the reserve, and its morning is the seed's" {
  (in_week, alone) =
    (Screen.of(week_after(14, "qqzxazazaeeaz")), Screen.of(after_keys(14, "qqzxazazaeeaz")))
  expect in_week.has_heading("6:13", 1, 80) and in_week.rows[1..] == alone.rows[1..]
  expect in_week.news() == "Duke drives you off! Duke guards for 15 minutes."
}

test "a week's heading fits, whatever I catch" {
  (caught, heading) = each(
    (0, "Eaten 0 of 35  ····················  Day 1 of 7  Reserve 45"),
    (34, "Eaten 34 of 35  ■■■■■■■■■■■■■■■■■■■·  Day 1 of 7  Reserve 79"),
    (35, "Eaten 35 of 35  ■■■■■■■■■■■■■■■■■■■■  Day 1 of 7  Reserve 80"),
    (1000, "Eaten 1000 of 35  ■■■■■■■■■■■■■■■■■■■■  Day 1 of 7  Reserve 1045"),
  )
  expect Screen.of(app.after_catching(App.new_week(1), caught)).line(0) == "9:00 of 9:00  {heading}"
}

test "while a week goes on, the results give the catches, my reserve and my choices, and r does nothing" {
  screen = Screen.of(week_after(43, "-"))
  expect screen.has_heading("9:00", 1, 45)
  expect screen.foot() == [
    "The herd lies down in the heat. Your reserve is 45.",
    "Duke 41   Pike 33   Sedge 30   You 0",
    "Stay here for tomorrow, or fly to a fresh pasture, which costs 15.",
    "",
    "t stay here   n fly on   Esc quit",
  ]
  expect Screen.of(week_after(43, "-r")) == screen
}

test "while a week goes on, the field stays as I saw it at nine, without landing marks" {
  set_time_limit(120s)
  var marks = 0
  for seed in 40..50 {
    var game = App.new_week(u32(seed)), remembered = Map<Cell, Int>(), so_far = List<App>()
    loop {
      so_far.push(game)
      for cell in grid.cells {
        if is_in_sight(game, cell) { remembered[cell] = game.morning.pasture.height_at(cell) }
      }

      if game.morning.is_over() { break }
      game.play(if seed == 43 { :wait } else { balance.choose(game, :choose_cows) })
    }

    marks += game.outlook.leaps.size
    (screen, sighted) = (Screen.of(game), sightings(so_far))
    for cell in grid.cells {
      beneath = sighted.get(cell) else ground_tile(game, remembered, cell)
      expect screen.tile(cell) == (animal_tile(game, cell) else beneath)
    }
  }

  expect marks > 0
}

test "those results are the same whatever is left in the grass or the air" (seed: u32) {
  var game = App.new_week(seed)
  for _ in 0..180 { game.play(:wait) }
  expect Screen.of(app.with_none_left(game)) == Screen.of(game)
}

test "after a night I'm in the pond, the grass has grown, and the cows are as they lay down" {
  game = week_after(43, "-t")
  (screen, pond) = (Screen.of(game), game.morning.pasture.pond)
  expect screen.has_heading("6:00", 2, 45) and screen.line(0).contains("Eaten 0 of 35")
  expect screen.tile(pond) == "(@>" and screen.news() == "" and screen.rivals() == []
  shore = grid.cells.filter(cell => game.morning.pasture.is_shore(cell))
  expect shore.map(cell => screen.tile(cell)) == List.filled(12, " . ")
  expect game.morning.herd.cows[0].covers(Cell { x: 25, y: 17 })
  expect game.morning.cell_of(:pike) == Cell { x: 24, y: 17 }
  expect List.filled_by(5, id => screen.card(id, 1))
    == ["grazing", "grazing", "thirsty", "thirsty", "lonely"]
  expect List.filled_by(5, id => screen.card(id, 2)) == List.filled(5, "stirs")
}

test "a flight is refused with a reserve of 10, and a third empty morning loses the week" {
  second = Screen.of(week_after(43, "-t-"))
  expect second.has_heading("9:00", 2, 10)
    and second.line(20) == "Sedge 20   Pike 17   Duke 12   You 0"
  refused = Screen.of(week_after(43, "-t-n"))
  expect refused.news() == "Your reserve is too low to fly. You need 15."
  expect refused.rows[..22] == second.rows[..22]

  lost = Screen.of(week_after(43, "-t-nt-"))
  expect lost.has_heading("9:00", 3, -25)
  expect lost.line(19) == "The week is lost, with a reserve of -25. It began with morning 43."
  expect lost.foot()[2..] == [
    "The field shows where the other 357 of 580 grasshoppers are.",
    "Your catches by day: 0, 0, 0",
    "n new week   r this week again   Esc quit",
  ]
  expect grid.cells.filter_map(cell => lost.tile(cell).trim().to_int()).sum() == 357
  expect Screen.of(week_after(43, "-t-nt-r")) == Screen.of(App.new_week(43))
}

test "a flight goes to the next seed's pasture as it starts, and a reserve of 0 goes on" {
  flown = Screen.of(week_after(700, "-n"))
  expect flown.has_heading("6:00", 2, 30) and flown.rows[1..] == Screen.of(App.new(701)).rows[1..]
  second = Screen.of(week_after(700, "-n-"))
  expect second.has_heading("9:00", 2, 0) and second.line(20).contains("You 5")
  expect Screen.of(week_after(700, "-n-t")).has_heading("6:00", 3, 0)
}

test "after a week with a flight, r goes back to its first seed, and n on from its last" {
  lost = Screen.of(week_after(7, "-n-"))
  expect lost.line(19) == "The week is lost, with a reserve of -1. It began with morning 7."
  expect lost.line(22) == "Your catches by day: 1, 3"
  (key, seed) = each(("r", 7), ("n", 9))
  expect Screen.of(week_after(7, "-n-{key}")) == Screen.of(App.new_week(u32(seed)))
}

test "the seventh morning wins the week, and then t does nothing" {
  var game = App.new_week(1)
  for i, (caught, reserve, key) in [
    (42, 87, "t"),
    (30, 82, "n"),
    (36, 68, "T"),
    (25, 58, "N"),
    (45, 53, "t"),
    (31, 49, "n"),
    (33, 32, ""),
  ] {
    game = app.after_catching(game, caught)
    expect Screen.of(game).has_heading("9:00", i + 1, reserve)
    game = typed(game, key)
  }

  won = Screen.of(game)
  expect won.line(19) == "The week is won, with a reserve of 32. It began with morning 1."
  expect won.line(22) == "Your catches by day: 42, 30, 36, 25, 45, 31, 33"
  expect Screen.of(typed(game, "t")) == won
}

// Each sighting that's drawn, and how far right and down it is from me, in reading order.
fn drawn_sightings(game: App) -> List<(Text, Int, Int)> {
  (screen, you) = (Screen.of(game), game.morning.cell_of(:you))
  grid.cells
    .map(cell => (screen.tile(cell), cell.x - you.x, cell.y - you.y))
    .filter(((tile, _, _)) => tile.has('s') or tile.has('p') or tile.has('d'))
}

fn old_grass(game: App) -> Cell {
  grid.cells.first_where(
    cell => game.outlook.height_at(cell) is not none and not is_in_sight(game, cell)
  ) else panic("all that I've seen is still in sight")
}

test "when I get down, each rival leaves a sighting, and the news says nothing of them" {
  game = after_keys(142, "2s4e")
  screen = Screen.of(game)
  expect screen.clock() == "6:04" and screen.rivals() == [] and screen.news() == ""
  expect drawn_sightings(game) == [("(s>", 8, -9), ("(d>", -12, 3), ("(p>", 7, 3)]
}

test "a sighting goes when I see its rival or after 10 minutes, and one that walks off leaves none" {
  sedge = ("(s>", 8, -9)
  pike = ("(p>", 7, 3)
  duke = ("(d>", -12, 3)
  cases: List<(Size, Str, Text, List<(Text, Int, Int)>)> = [
    (1, "6:05", "", [sedge, duke, pike]),
    (2, "6:06", "P", [sedge, duke]),
    (3, "6:07", "P", [sedge, duke]),
    (4, "6:08", "SP", [duke]),
    (7, "6:11", "SP", [duke]),
    (8, "6:12", "S", [duke]),
    (9, "6:13", "S", [duke]),
    (10, "6:14", "SP", []),
  ]
  for (waits, clock, in_sight, expected) in cases {
    game = after_keys(142, "2s4e" + "s".repeat(waits))
    screen = Screen.of(game)
    letters = screen.rivals().map(tile => tile[1..2]).join("")
    expect (screen.clock(), letters, drawn_sightings(game)) == (clock, in_sight, expected)
  }
}

test "a rival that was swallowing leaves a sighting that's swallowing" {
  expect drawn_sightings(after_keys(4, "2s4e")) == [("(d<", -10, 0)]
}

test "a guard's sighting doesn't show that it's guarding" {
  (near, far) = (after_keys(257, "qzzsxzzdezzs"), after_keys(257, "qzzsxzzdezzse"))
  cell = near.morning.cell_of(:duke)
  expect Screen.of(near).tile(cell) == "[D]" and far.morning.rivals[2].guards_for > 0
  expect Screen.of(far).tile(cell) == "(d>"
  expect Screen.of(far).style(cell).background == Screen.of(far).style(old_grass(far)).background
}

test "a sighting gives way to its grass once I can see its cell" {
  expect drawn_sightings(after_keys(70, "s21q")) == [("(d>", -3, 4)]
  game = after_keys(70, "s21qx")
  expect tile_from_me(game, -3, 3) == grass[game.morning.pasture.height_at(Cell { x: 3, y: 14 })]
  expect drawn_sightings(game) == [] and not is_in_sight(game, game.morning.cell_of(:duke))
}

test "a landing mark is drawn in a sighting's place" {
  covered = after_keys(292, "2ssacdz")
  expect Screen.of(covered).clock() == "6:07" and tile_from_me(covered, 4, -4) == " * "
  expect tile_from_me(typed(covered, "s"), 4, -4) == "(s>"
}

test "a cow is drawn in a sighting's place, and its minutes run on meanwhile" {
  covered = after_keys(101, "qzdw")
  (screen, hazel) = (Screen.of(covered), covered.morning.herd.cows[4])
  expect screen.clock() == "6:04" and covered.outlook.sighting_of(:duke)?.cell == hazel.head
  expect screen.tile(hazel.head) == cow_tiles(hazel.heading, 5).0

  left = typed(covered, "sswqcqwz")
  expect Screen.of(left).clock() == "6:12" and tile_from_me(left, 0, 6) == "(d>"
  expect left.morning.cell_of(:you).shifted(0, 6) == hazel.head
  expect Screen.of(typed(left, "s")).tile(hazel.head) == "(d>"
  expect Screen.of(typed(left, "ss")).tile(hazel.head) != "(d>"
}

test "sightings stay in the results between mornings, and none lasts into the next" {
  game = week_after(4, "s".repeat(178) + "3w")
  expect Screen.of(game).line(23).starts_with("t stay here")
  expect drawn_sightings(game) == [("(s>", 8, 2), ("(p>", 11, 3)]
  next = typed(game, each("t", "n"))
  expect Screen.of(next).clock() == "6:00" and drawn_sightings(next) == []
}

test "results that show the grasshoppers have no sightings" {
  keys = "s".repeat(178) + "3w"
  game = each(after_keys(4, keys), week_after(3, "-n{keys}"))
  expect Screen.of(game).line(21).starts_with("The field shows")
  expect Bird.all.any(bird => game.outlook.sighting_of(bird) is not none)
  expect drawn_sightings(game) == []
}
