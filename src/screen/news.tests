// The news line: a guard's minutes, warnings, and the reason for a refused move.
import ../app { App }
import ../balance
import ../flock { Bird }
import ../grid
import ../morning
import ./playing { each_minute, every_move }
import ./reader { Screen, after_keys, typed }

test "the news counts down the minutes of a guard that's in sight" {
  (keys, clock, news) = each(
    ("", "6:13", "Duke drives you off! Duke guards for 15 minutes."),
    ("qa", "6:15", "Duke guards for 13 minutes."),
    ("qax", "6:16", "Duke guards for 12 minutes."),
    ("qaawqeeeqeeeew", "6:27", "Duke guards for 1 minute."),
    ("qaawqeeeqeeeews", "6:28", ""),
  )
  screen = Screen.of(after_keys(14, "qqzxazazaeeaz{keys}"))
  expect (screen.clock(), screen.news()) == (clock, news)
}

test "a guard that I walk out of sight of leaves the field and the news" {
  near = Screen.of(after_keys(257, "qzzsxzzdezzs"))
  expect near.clock() == "6:12"
    and near.news() == "Duke drives you off! Duke guards for 15 minutes."
  far = Screen.of(after_keys(257, "qzzsxzzdezzse"))
  expect far.rivals() == [] and far.news() == ""
}

test "of two guards, the news names the nearer" {
  expect Screen.of(after_keys(259, "qqzzzseecdddeedsxzzsscc")).news()
    == "Pike guards for 14 minutes."
}

test "nearness is in a straight line, a tie goes to the smallest, and only guards in sight count" {
  // Each rival's place from mine, and its minutes.
  (places, news) = each(
    ([(2, 2, 3), (3, 0, 4), (0, 4, 5)], "Sedge guards for 3 minutes."),
    ([(3, 3, 3), (0, 4, 4), (4, 1, 5)], "Pike guards for 4 minutes."),
    ([(1, 1, 3), (-1, 1, 4), (1, -1, 5)], "Sedge guards for 3 minutes."),
    ([(1, 0, 0), (-1, 1, 4), (1, -1, 5)], "Pike guards for 4 minutes."),
    ([(5, 0, 3), (1, 0, 0), (4, 2, 1)], "Duke guards for 1 minute."),
    ([(5, 0, 3), (1, 0, 0), (4, 3, 5)], ""),
  )
  var staged = morning.Morning.new(1)
  you = staged.cell_of(:you)
  for i, (dx, dy, minutes) in places {
    cell = you.shifted(dx, dy) else panic("the pond is well inside the fence")
    staged = morning.with_guard(staged, Bird.all[i + 1], cell, minutes)
  }

  expect Screen.of(app.showing(staged)).news() == news
}

test "a warning takes the place of a guard's minutes" {
  before = Screen.of(after_keys(284, "qqqqcddsexwzzxxszza"))
  expect before.clock() == "6:19"
    and before.news() == "Snap! 1 grasshopper. Sedge guards for 11 minutes."
  expect Screen.of(after_keys(284, "qqqqcddsexwzzxxszzaa")).news()
    == "Snap! 3 grasshoppers. Sedge wants your place."
}

test "the fence or a cow refuses a step, which takes no time" {
  (seed, keys, refused, clock, news) = each(
    (11, "eeee", "e", "6:04", "The fence is in the way."),
    (1, "www", "w", "6:03", "A cow is in the way."),
  )
  game = after_keys(u32(seed), keys)
  screen = Screen.of(typed(game, refused))
  expect Screen.of(game).clock() == clock and (screen.clock(), screen.news()) == (clock, news)
}

test "a refused move shows its reason, and then the warning" {
  (keys, news) = each(
    ("", "Snap! 3 grasshoppers. Sedge wants your place."),
    ("x", "Pike is bigger than you, and won't budge. Sedge wants your place."),
    ("x2", "Clover is too far off. Sedge wants your place."),
  )
  screen = Screen.of(after_keys(284, "qqqqcddsexwzzxxszzaa{keys}"))
  expect (screen.clock(), screen.news()) == ("6:20", news)
}

test "with no warning, a far cow's reason says what to do" {
  expect Screen.of(after_keys(284, "qqqqcddsexwzzxxszza2")).news()
    == "Clover is too far off. Get nearer, or ride a cow that is."
}

test "with no warning, a refused move shows only its reason, and the guard stays drawn" {
  // Duke is diagonally beside me.
  var app = after_keys(14, "qqzxazazaeeazqa")
  (you, duke) = (app.morning.cell_of(:you), app.morning.cell_of(:duke))
  way = grid.Direction.all.first_where(way => you.next(way) == duke) else panic("he's farther off")
  app.play(:walk(way))
  screen = Screen.of(app)
  expect screen.news() == "Duke is bigger than you, and won't budge." and screen.tile(duke) == "[D]"
}

test "no refused move hides either warning" {
  set_time_limit(120s)
  var kept = Set<Str>()
  for seed in 0..6 {
    each_minute(u32(seed), (screen, app, _) => {
      warnings: [Str; 2] = ["wants your place.", "A rival has seen you eating."]
      warning = warnings.first_where(words => screen.news().ends_with(words)) else return
      for move in every_move() {
        var next = copy app
        next.play(move)
        if next.refusal is none { continue }
        expect Screen.of(next).news().ends_with(warning)
        kept.add(warning)
      }
    })
  }

  expect kept.size == 2
}

test "a warning isn't pushed off the screen when two cows nearly tread on me" {
  var app = App.new(333)
  while app.morning.minute < 178 { app.play(balance.choose(app, :choose_cows)) }
  expect app.morning.events.count(event => event is :nearly_trodden(:you, _)) == 2
  expect Screen.of(app).news().ends_with("Sedge wants your place.")
}
