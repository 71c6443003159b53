// Reads the whole screen as a player would, at each minute of whole mornings. The symbols and
// numbers here are copied from README.md and NOTES.md, so don't replace them with the game's own.
import ./app { App }
import ./balance
import ./flock { Bird }
import ./grid { Cell }
import ./morning
import ./screen/model { animal_tile, cow_tiles, grass, ground_tile, is_in_sight, sightings }
import ./screen/playing { each_minute, end_of_move, every_move }
import ./screen/reader { Screen, after_keys, offset, tile_from_me, typed, week_after }

test "the heading has the time and what I've eaten" {
  var eaten = 0
  each_minute(1, (screen, app, next) => {
    minute = app.morning.minute
    bar = "■".repeat(min(eaten, 35)) + "·".repeat(max(35 - eaten, 0))
    expect screen.text_at(0, 0, 80).trim()
      == "{6 + minute / 60}:{(minute % 60).zero_pad(2)} of 9:00  Eaten {eaten} of 35  {bar}"
    eaten += next.morning.events.count(event => event is :caught(caught) and caught.bird == :you)
  })

  expect eaten > 35
}

test "a rival is drawn as a guard on the screen where it takes my place, and the next 14" {
  keys = "qqzxazazaeeazqaawqeeeqeeeews"
  (minute, clock, duke) =
    each((12, "6:12", "*D>"), (13, "6:13", "[D]"), (27, "6:27", "[D]"), (28, "6:28", "(D>"))
  screen = Screen.of(after_keys(14, keys[..minute]))
  expect screen.clock() == clock and screen.rivals().last() == duke
}

test "a guard that's flustered is still drawn as a guard" {
  app = after_keys(259, "qqzzzseecdddeedsxzzsscc")
  screen = Screen.of(app)
  expect app.morning.flock.egret(:sedge).is_flustered
  expect screen.clock() == "6:23" and screen.rivals()[..2] == ["[S]", "[P]"]
}

test "a landing mark takes a guard's first column" {
  expect Screen.of(after_keys(284, "qqqqcddsexwzzxxszzaa")).rivals().first() == "*S]"
}

test "the news counts down the minutes of a guard that's in sight" {
  (keys, clock, news) = each(
    ("", "6:13", "Duke drives you off! Duke guards for 15 minutes."),
    ("qa", "6:15", "Duke guards for 13 minutes."),
    ("qax", "6:16", "Duke guards for 12 minutes."),
    ("qaawqeeeqeeeew", "6:27", "Duke guards for 1 minute."),
    ("qaawqeeeqeeeews", "6:28", ""),
  )
  screen = Screen.of(after_keys(14, "qqzxazazaeeaz{keys}"))
  expect (screen.clock(), screen.news()) == (clock, news)
}

test "a guard that's diagonally beside me drives me off, and isn't counted down once it's out of sight" {
  beside = after_keys(14, "qqzxazazaeeazqa").morning
  expect beside.cell_of(:you).squared_distance(beside.cell_of(:duke)) == 2
  screen = Screen.of(after_keys(14, "qqzxazazaeeazqas"))
  expect screen.news() == "Duke drives you off!" and not screen.rivals().any(tile => tile.has('D'))
}

test "a guard that I walk out of sight of leaves the field and the news" {
  near = Screen.of(after_keys(257, "qzzsxzzdezzs"))
  expect near.clock() == "6:12"
    and near.news() == "Duke drives you off! Duke guards for 15 minutes."
  far = Screen.of(after_keys(257, "qzzsxzzdezzse"))
  expect far.rivals() == [] and far.news() == ""
}

test "of two guards, the news names the nearer" {
  expect Screen.of(after_keys(259, "qqzzzseecdddeedsxzzsscc")).news()
    == "Pike guards for 14 minutes."
}

test "nearness is in a straight line, a tie goes to the smallest, and only guards in sight count" {
  // Each rival's place from mine, and its minutes.
  (places, news) = each(
    ([(2, 2, 3), (3, 0, 4), (0, 4, 5)], "Sedge guards for 3 minutes."),
    ([(3, 3, 3), (0, 4, 4), (4, 1, 5)], "Pike guards for 4 minutes."),
    ([(1, 1, 3), (-1, 1, 4), (1, -1, 5)], "Sedge guards for 3 minutes."),
    ([(1, 0, 0), (-1, 1, 4), (1, -1, 5)], "Pike guards for 4 minutes."),
    ([(5, 0, 3), (1, 0, 0), (4, 2, 1)], "Duke guards for 1 minute."),
    ([(5, 0, 3), (1, 0, 0), (4, 3, 5)], ""),
  )
  var staged = morning.Morning.new(1)
  you = staged.cell_of(:you)
  for i, (dx, dy, minutes) in places {
    cell = you.shifted(dx, dy) else panic("the pond is well inside the fence")
    staged = morning.with_guard(staged, Bird.all[i + 1], cell, minutes)
  }

  expect Screen.of(app.showing(staged)).news() == news
}

test "a warning takes the place of a guard's minutes" {
  before = Screen.of(after_keys(284, "qqqqcddsexwzzxxszza"))
  expect before.clock() == "6:19"
    and before.news() == "Snap! 1 grasshopper. Sedge guards for 11 minutes."
  expect Screen.of(after_keys(284, "qqqqcddsexwzzxxszzaa")).news()
    == "Snap! 3 grasshoppers. Sedge wants your place."
}

test "a refused move shows its reason, and then the warning" {
  (keys, news) = each(
    ("", "Snap! 3 grasshoppers. Sedge wants your place."),
    ("x", "Pike is bigger than you, and won't budge. Sedge wants your place."),
    ("x2", "Clover is too far off. Sedge wants your place."),
  )
  screen = Screen.of(after_keys(284, "qqqqcddsexwzzxxszzaa{keys}"))
  expect (screen.clock(), screen.news()) == ("6:20", news)
}

test "with no warning, a far cow's reason says what to do" {
  expect Screen.of(after_keys(284, "qqqqcddsexwzzxxszza2")).news()
    == "Clover is too far off. Get nearer, or ride a cow that is."
}

test "no refused move hides either warning" {
  set_time_limit(120s)
  var kept = Set<Str>()
  for seed in 0..6 {
    each_minute(u32(seed), (screen, app, _) => {
      warnings: [Str; 2] = ["wants your place.", "A rival has seen you eating."]
      warning = warnings.first_where(words => screen.news().ends_with(words)) else return
      for move in every_move() {
        var next = copy app
        next.play(move)
        if next.refusal is none { continue }
        expect Screen.of(next).news().ends_with(warning)
        kept.add(warning)
      }
    })
  }

  expect kept.size == 2
}

test "with no warning, a refused move shows only its reason, and the guard stays drawn" {
  // Duke is diagonally beside me.
  var app = after_keys(14, "qqzxazazaeeazqa")
  (you, duke) = (app.morning.cell_of(:you), app.morning.cell_of(:duke))
  way = grid.Direction.all.first_where(way => you.next(way) == duke) else panic("he's farther off")
  app.play(:walk(way))
  screen = Screen.of(app)
  expect screen.news() == "Duke is bigger than you, and won't budge." and screen.tile(duke) == "[D]"
}

// Tries every move from this screen, and returns how many get me driven off with no warning.
fn check_drive_offs(screen: Screen, app: App) -> Size {
  if screen.news().ends_with("wants your place.") or screen.news().ends_with("seen you eating.") {
    return 0
  }

  var count = 0
  for move in every_move() {
    var next = copy app.morning
    next.play(move) catch _ { continue }
    if not next.events.any(event => event is :driven_off(:you, _)) { continue }
    end = end_of_move(app, move) else panic("I was driven off a cow's back")
    beside = grid.Direction.all.filter_map(way => end.next(way))
    expect beside.any(cell => ["S]", "P]", "D]"].any(tail => screen.tile(cell).ends_with(tail)))
    count += 1
  }

  count
}

test "with no warning, any move that gets me driven off ends beside a rival that's drawn as a guard" {
  set_time_limit(120s)
  var count = 0
  for seed in 0..20 {
    each_minute(u32(seed), (screen, app, _) => { count += check_drive_offs(screen, app) })
  }

  expect count > 100
}

test "only a warning or a drawn guard gets me driven off, however I move among two guards" (
  moves: List<morning.Move>,
) {
  var app = after_keys(259, "qqzzzseecdddeedsxzzsscc")
  for move in moves.first_items(30) {
    app.play(move)
    _ = check_drive_offs(Screen.of(app), app)
  }
}

fn my_catches(game: App) -> Size {
  game.morning.events.count(event => event is :caught(caught) and caught.bird == :you)
}

// Tries every move that ends on a `*`, and returns what the guide says of each one's landing.
fn check_landings(screen: Screen, game: App) -> List<Text> {
  var outcomes = List<Text>()
  for move in every_move() {
    var next = copy game
    next.play(move)
    if next.refusal is not none { continue }
    end = end_of_move(game, move) else continue
    if not screen.tile(end).has('*') { continue }
    outcome = if screen.tile(game.morning.cell_of(:you)).ends_with("@/") {
      "nudged"
    } else if game.morning.flock.egret(:you).perch is :riding(_) {
      "got down"
    } else if next.morning.events.any(event => event is :driven_off(:you, _)) {
      "driven off"
    } else {
      "caught"
    }

    expect (my_catches(next) > 0) == (outcome == "caught")
    outcomes.push(outcome)
  }

  outcomes
}

test "I miss a landing just when the screen and the guide say that I will" {
  set_time_limit(120s)
  var outcomes = Set<Text>()
  for seed in 0..10 {
    each_minute(u32(seed), (screen, game, _) => outcomes.extend(check_landings(screen, game)))
  }

  expect outcomes == Set.of(["nudged", "got down", "driven off", "caught"])
}

test "when I've only been driven off, I'm drawn standing, and catch the next landing" {
  game = after_keys(360, "qzessaxdaxqc")
  screen = Screen.of(game)
  expect screen.clock() == "6:12" and screen.news().starts_with("Duke drives you off!")
  expect tile_from_me(game, 0, 0) == "(@>" and my_catches(typed(game, "q")) == 1
}

test "when a hoof has nudged me, I'm drawn flapping, and miss the next landing" {
  game = after_keys(63, "wwew")
  screen = Screen.of(game)
  expect screen.clock() == "6:04" and screen.news() == "Clover nearly treads on you!"
  expect tile_from_me(game, 0, 0) == `\@/` and tile_from_me(game, 1, 0).has('*')
  expect my_catches(typed(game, "d")) == 0
}

test "when I've been both driven off and nudged, I'm drawn flapping" {
  game = after_keys(97, "qqzaaqaqaeddcdwxddxxzaaawedqczsza")
  screen = Screen.of(game)
  expect screen.clock() == "6:33" and tile_from_me(game, 0, 0) == `\@/`
  expect screen.news().contains("drives you off!") and screen.news().contains("treads on you!")
}

test "I can see a guard at the far end of the longest way down from a cow" {
  riding = app.showing(morning.riding_a_line_of_cows(guard: Cell { x: 12, y: 9 }))
  expect end_of_move(riding, :walk(:east)) == Cell { x: 11, y: 8 }
  expect check_drive_offs(Screen.of(riding), riding) == 1
}

test "the screen is the same whether or not the rivals that are out of sight are guarding" {
  set_time_limit(120s)
  var hidden_guards = 0
  each_minute(each(0, 1, 2), (_, now, _) => {
    hidden =
      now.morning.rivals.filter(rival => not is_in_sight(now, now.morning.cell_of(rival.bird)))
    hidden_guards += hidden.count(rival => rival.guards_for > 0)
    screens = [0, 15].map(minutes => {
      var staged = copy now.morning
      for rival in hidden {
        staged = morning.with_guard(staged, rival.bird, staged.cell_of(rival.bird), minutes)
      }

      Screen.of(app.with_morning(now, staged))
    })

    expect screens[0] == screens[1]
  })

  expect hidden_guards > 0
}

test "a guard that's going for another place leaves me alone, and starts its 15 minutes again there" {
  (before, after) = (after_keys(200, "s".repeat(34)), after_keys(200, "s".repeat(35)))
  you = before.morning.cell_of(:you)
  screen = Screen.of(before)
  expect screen.clock() == "6:34" and screen.news() == "Duke guards for 15 minutes."
  expect screen.tile(you.next(:south) else panic("Duke is there")) == "[D]"
  expect before.morning.events.has(:driven_off(:sedge, :duke))
  expect before.morning.rivals[2].coveted()?.bird == :pike

  expect after.morning.events.has(:driven_off(:pike, :duke)) and after.morning.cell_of(:you) == you
  expect Screen.of(after).news() == "Duke guards for 15 minutes."
}

test "a guard's minutes run down while it goes for another place" {
  before = after_keys(683, "s".repeat(31))
  screen = Screen.of(before)
  expect screen.clock() == "6:31" and screen.news() == "Duke guards for 15 minutes."
  expect before.morning.rivals[2].coveted()?.bird == :sedge
  expect Screen.of(after_keys(683, "s".repeat(32))).news() == "Duke guards for 14 minutes."
}

test "morning 1268 has the swarm that's hatched again, since its first is stirred too late" {
  expect Screen.of(after_keys(1268, "s".repeat(180))).text_at(0, 21, 80).trim()
    == "The field shows where the other 408 of 502 grasshoppers are."
}

fn Screen.has_heading(self, clock: Str, day: Int, reserve: Int) -> Bool {
  @clock() == clock and @line(0).ends_with("  Day {day} of 7  Reserve {reserve}")
}

test "a week's heading has the day and the reserve, and its morning is the seed's" {
  (in_week, alone) =
    (Screen.of(week_after(14, "qqzxazazaeeaz")), Screen.of(after_keys(14, "qqzxazazaeeaz")))
  expect in_week.has_heading("6:13", 1, 80) and in_week.rows[1..] == alone.rows[1..]
  expect in_week.news() == "Duke drives you off! Duke guards for 15 minutes."
}

test "a week's heading fits, whatever I catch" {
  (caught, heading) = each(
    (0, "Eaten 0 of 35  ····················  Day 1 of 7  Reserve 45"),
    (34, "Eaten 34 of 35  ■■■■■■■■■■■■■■■■■■■·  Day 1 of 7  Reserve 79"),
    (35, "Eaten 35 of 35  ■■■■■■■■■■■■■■■■■■■■  Day 1 of 7  Reserve 80"),
    (1000, "Eaten 1000 of 35  ■■■■■■■■■■■■■■■■■■■■  Day 1 of 7  Reserve 1045"),
  )
  expect Screen.of(app.after_catching(App.new_week(1), caught)).line(0) == "9:00 of 9:00  {heading}"
}

test "while a week goes on, the results give the catches, my reserve and my choices, and r does nothing" {
  screen = Screen.of(week_after(43, "-"))
  expect screen.has_heading("9:00", 1, 45)
  expect screen.foot() == [
    "The herd lies down in the heat. Your reserve is 45.",
    "Duke 41   Pike 33   Sedge 30   You 0",
    "Stay here for tomorrow, or fly to a fresh pasture, which costs 15.",
    "",
    "t stay here   n fly on   Esc quit",
  ]
  expect Screen.of(week_after(43, "-r")) == screen
}

test "while a week goes on, the field stays as I saw it at nine, without landing marks" {
  set_time_limit(120s)
  var marks = 0
  for seed in 40..50 {
    var game = App.new_week(u32(seed)), remembered = Map<Cell, Int>(), so_far = List<App>()
    loop {
      so_far.push(game)
      for cell in grid.cells {
        if is_in_sight(game, cell) { remembered[cell] = game.morning.pasture.height_at(cell) }
      }

      if game.morning.is_over() { break }
      game.play(if seed == 43 { :wait } else { balance.choose(game, :choose_cows) })
    }

    marks += game.outlook.leaps.size
    (screen, sighted) = (Screen.of(game), sightings(so_far))
    for cell in grid.cells {
      beneath = sighted.get(cell) else ground_tile(game, remembered, cell)
      expect screen.tile(cell) == (animal_tile(game, cell) else beneath)
    }
  }

  expect marks > 0
}

test "those results are the same whatever is left in the grass or the air" (seed: u32) {
  var game = App.new_week(seed)
  for _ in 0..180 { game.play(:wait) }
  expect Screen.of(app.with_none_left(game)) == Screen.of(game)
}

test "after a night I'm in the pond, the grass has grown, and the cows are as they lay down" {
  game = week_after(43, "-t")
  (screen, pond) = (Screen.of(game), game.morning.pasture.pond)
  expect screen.has_heading("6:00", 2, 45) and screen.line(0).contains("Eaten 0 of 35")
  expect screen.tile(pond) == "(@>" and screen.news() == "" and screen.rivals() == []
  shore = grid.cells.filter(cell => game.morning.pasture.is_shore(cell))
  expect shore.map(cell => screen.tile(cell)) == List.filled(12, " . ")
  expect game.morning.herd.cows[0].covers(Cell { x: 25, y: 17 })
  expect game.morning.cell_of(:pike) == Cell { x: 24, y: 17 }
  expect List.filled_by(5, id => screen.card(id, 1))
    == ["grazing", "grazing", "thirsty", "thirsty", "lonely"]
  expect List.filled_by(5, id => screen.card(id, 2)) == List.filled(5, "stirs")
}

test "a flight is refused with a reserve of 10, and a third empty morning loses the week" {
  second = Screen.of(week_after(43, "-t-"))
  expect second.has_heading("9:00", 2, 10)
    and second.line(20) == "Sedge 20   Pike 17   Duke 12   You 0"
  refused = Screen.of(week_after(43, "-t-n"))
  expect refused.news() == "Your reserve is too low to fly. You need 15."
  expect refused.rows[..22] == second.rows[..22]

  lost = Screen.of(week_after(43, "-t-nt-"))
  expect lost.has_heading("9:00", 3, -25)
  expect lost.line(19) == "The week is lost, with a reserve of -25. It began with morning 43."
  expect lost.foot()[2..] == [
    "The field shows where the other 357 of 580 grasshoppers are.",
    "Your catches by day: 0, 0, 0",
    "n new week   r this week again   Esc quit",
  ]
  expect grid.cells.filter_map(cell => lost.tile(cell).trim().to_int()).sum() == 357
  expect Screen.of(week_after(43, "-t-nt-r")) == Screen.of(App.new_week(43))
}

test "a flight goes to the next seed's pasture as it starts, and a reserve of 0 goes on" {
  flown = Screen.of(week_after(700, "-n"))
  expect flown.has_heading("6:00", 2, 30) and flown.rows[1..] == Screen.of(App.new(701)).rows[1..]
  second = Screen.of(week_after(700, "-n-"))
  expect second.has_heading("9:00", 2, 0) and second.line(20).contains("You 5")
  expect Screen.of(week_after(700, "-n-t")).has_heading("6:00", 3, 0)
}

test "after a week with a flight, r goes back to its first seed, and n on from its last" {
  lost = Screen.of(week_after(7, "-n-"))
  expect lost.line(19) == "The week is lost, with a reserve of -1. It began with morning 7."
  expect lost.line(22) == "Your catches by day: 1, 3"
  (key, seed) = each(("r", 7), ("n", 9))
  expect Screen.of(week_after(7, "-n-{key}")) == Screen.of(App.new_week(u32(seed)))
}

test "the seventh morning wins the week, and then t does nothing" {
  var game = App.new_week(1)
  for i, (caught, reserve, key) in [
    (42, 87, "t"),
    (30, 82, "n"),
    (36, 68, "T"),
    (25, 58, "N"),
    (45, 53, "t"),
    (31, 49, "n"),
    (33, 32, ""),
  ] {
    game = app.after_catching(game, caught)
    expect Screen.of(game).has_heading("9:00", i + 1, reserve)
    game = typed(game, key)
  }

  won = Screen.of(game)
  expect won.line(19) == "The week is won, with a reserve of 32. It began with morning 1."
  expect won.line(22) == "Your catches by day: 42, 30, 36, 25, 45, 31, 33"
  expect Screen.of(typed(game, "t")) == won
}

// Each sighting that's drawn, and how far right and down it is from me, in reading order.
fn drawn_sightings(game: App) -> List<(Text, Int, Int)> {
  (screen, you) = (Screen.of(game), game.morning.cell_of(:you))
  grid.cells
    .map(cell => (screen.tile(cell), cell.x - you.x, cell.y - you.y))
    .filter(((tile, _, _)) => tile.has('s') or tile.has('p') or tile.has('d'))
}

fn old_grass(game: App) -> Cell {
  grid.cells.first_where(
    cell => game.outlook.height_at(cell) is not none and not is_in_sight(game, cell)
  ) else panic("all that I've seen is still in sight")
}

test "when I get down, each rival leaves a sighting, and the news says nothing of them" {
  game = after_keys(142, "2s4e")
  screen = Screen.of(game)
  expect screen.clock() == "6:04" and screen.rivals() == [] and screen.news() == ""
  expect drawn_sightings(game) == [("(s>", 8, -9), ("(d>", -12, 3), ("(p>", 7, 3)]
}

test "a sighting goes when I see its rival or after 10 minutes, and one that walks off leaves none" {
  sedge = ("(s>", 8, -9)
  pike = ("(p>", 7, 3)
  duke = ("(d>", -12, 3)
  cases: List<(Size, Str, Text, List<(Text, Int, Int)>)> = [
    (1, "6:05", "", [sedge, duke, pike]),
    (2, "6:06", "P", [sedge, duke]),
    (3, "6:07", "P", [sedge, duke]),
    (4, "6:08", "SP", [duke]),
    (7, "6:11", "SP", [duke]),
    (8, "6:12", "S", [duke]),
    (9, "6:13", "S", [duke]),
    (10, "6:14", "SP", []),
  ]
  for (waits, clock, in_sight, expected) in cases {
    game = after_keys(142, "2s4e" + "s".repeat(waits))
    screen = Screen.of(game)
    letters = screen.rivals().map(tile => tile[1..2]).join("")
    expect (screen.clock(), letters, drawn_sightings(game)) == (clock, in_sight, expected)
  }
}

test "a rival that was swallowing leaves a sighting that's swallowing" {
  expect drawn_sightings(after_keys(4, "2s4e")) == [("(d<", -10, 0)]
}

test "a guard's sighting doesn't show that it's guarding" {
  (near, far) = (after_keys(257, "qzzsxzzdezzs"), after_keys(257, "qzzsxzzdezzse"))
  cell = near.morning.cell_of(:duke)
  expect Screen.of(near).tile(cell) == "[D]" and far.morning.rivals[2].guards_for > 0
  expect Screen.of(far).tile(cell) == "(d>"
  expect Screen.of(far).style(cell).background == Screen.of(far).style(old_grass(far)).background
}

test "a sighting gives way to its grass once I can see its cell" {
  expect drawn_sightings(after_keys(70, "s21q")) == [("(d>", -3, 4)]
  game = after_keys(70, "s21qx")
  expect tile_from_me(game, -3, 3) == grass[game.morning.pasture.height_at(Cell { x: 3, y: 14 })]
  expect drawn_sightings(game) == [] and not is_in_sight(game, game.morning.cell_of(:duke))
}

test "a landing mark is drawn in a sighting's place" {
  covered = after_keys(292, "2ssacdz")
  expect Screen.of(covered).clock() == "6:07" and tile_from_me(covered, 4, -4) == " * "
  expect tile_from_me(typed(covered, "s"), 4, -4) == "(s>"
}

test "a cow is drawn in a sighting's place, and its minutes run on meanwhile" {
  covered = after_keys(101, "qzdw")
  (screen, hazel) = (Screen.of(covered), covered.morning.herd.cows[4])
  expect screen.clock() == "6:04" and covered.outlook.sighting_of(:duke)?.cell == hazel.head
  expect screen.tile(hazel.head) == cow_tiles(hazel.heading, 5).0

  left = typed(covered, "sswqcqwz")
  expect Screen.of(left).clock() == "6:12" and tile_from_me(left, 0, 6) == "(d>"
  expect left.morning.cell_of(:you).shifted(0, 6) == hazel.head
  expect Screen.of(typed(left, "s")).tile(hazel.head) == "(d>"
  expect Screen.of(typed(left, "ss")).tile(hazel.head) != "(d>"
}

test "sightings stay in the results between mornings, and none lasts into the next" {
  game = week_after(4, "s".repeat(178) + "3w")
  expect Screen.of(game).line(23).starts_with("t stay here")
  expect drawn_sightings(game) == [("(s>", 8, 2), ("(p>", 11, 3)]
  next = typed(game, each("t", "n"))
  expect Screen.of(next).clock() == "6:00" and drawn_sightings(next) == []
}

test "results that show the grasshoppers have no sightings" {
  keys = "s".repeat(178) + "3w"
  game = each(after_keys(4, keys), week_after(3, "-n{keys}"))
  expect Screen.of(game).line(21).starts_with("The field shows")
  expect Bird.all.any(bird => game.outlook.sighting_of(bird) is not none)
  expect drawn_sightings(game) == []
}

test "the fence or a cow refuses a step, which takes no time" {
  (seed, keys, refused, clock, news) = each(
    (11, "eeee", "e", "6:04", "The fence is in the way."),
    (1, "www", "w", "6:03", "A cow is in the way."),
  )
  game = after_keys(u32(seed), keys)
  screen = Screen.of(typed(game, refused))
  expect Screen.of(game).clock() == clock and (screen.clock(), screen.news()) == (clock, news)
}

test "a guard that's going for my own place may pass me by" {
  before = after_keys(3559, "qqqqazcdqcdzezdedsqcdsacdzcqxxc3qqaccddx")
  screen = Screen.of(before)
  expect (screen.clock(), screen.news()) == ("6:35", "Pike wants your place.")
  expect tile_from_me(before, 2, -2) == "[P]"

  after = typed(before, "e")
  expect offset(before.morning.cell_of(:you), after.morning.cell_of(:you)) == (1, -1)
  expect Screen.of(after).clock() == "6:36" and tile_from_me(after, 1, -2) == "[P]"
  expect Screen.of(after).news() == "Pike guards for 1 minute."
}

test "a second guard may drive me back to the cell that I stepped to" {
  before = after_keys(11815, "qqzaaqswssssssddssdsqqqq")
  after = typed(before, "a")
  expect after.morning.events.filter(event => event is :driven_off(:you, _))
    == [:driven_off(:you, :pike), :driven_off(:you, :duke)]
  expect after.morning.cell_of(:you) == before.morning.cell_of(:you).next(:west)
  screen = Screen.of(after)
  expect screen.clock() == "6:25"
    and screen.news() == "Duke drives you off! Pike guards for 14 minutes."
}
