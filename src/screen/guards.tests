// How a guard is drawn, and that I'm never driven off without the screen having shown the danger.
import ../app { App }
import ../grid { Cell }
import ../morning
import ./model { is_in_sight }
import ./playing { each_minute, end_of_move, every_move }
import ./reader { Screen, after_keys, offset, tile_from_me, typed }

test "a rival is drawn as a guard on the screen where it takes my place, and the next 14" {
  keys = "qqzxazazaeeazqaawqeeeqeeeews"
  (minute, clock, duke) =
    each((12, "6:12", "*D>"), (13, "6:13", "[D]"), (27, "6:27", "[D]"), (28, "6:28", "(D>"))
  screen = Screen.of(after_keys(14, keys[..minute]))
  expect screen.clock() == clock and screen.rivals().last() == duke
}

test "a guard that's flustered is still drawn as a guard" {
  app = after_keys(259, "qqzzzseecdddeedsxzzsscc")
  screen = Screen.of(app)
  expect app.morning.flock.egret(:sedge).is_flustered
  expect screen.clock() == "6:23" and screen.rivals()[..2] == ["[S]", "[P]"]
}

test "a landing mark takes a guard's first column" {
  expect Screen.of(after_keys(284, "qqqqcddsexwzzxxszzaa")).rivals().first() == "*S]"
}

test "the screen is the same whether or not the rivals that are out of sight are guarding" {
  set_time_limit(120s)
  var hidden_guards = 0
  each_minute(each(0, 1, 2), (_, now, _) => {
    hidden =
      now.morning.rivals.filter(rival => not is_in_sight(now, now.morning.cell_of(rival.bird)))
    hidden_guards += hidden.count(rival => rival.guards_for > 0)
    screens = [0, 15].map(minutes => {
      var staged = copy now.morning
      for rival in hidden {
        staged = morning.with_guard(staged, rival.bird, staged.cell_of(rival.bird), minutes)
      }

      Screen.of(app.with_morning(now, staged))
    })

    expect screens[0] == screens[1]
  })

  expect hidden_guards > 0
}

test "a guard that's diagonally beside me drives me off, and isn't counted down once it's out of sight" {
  beside = after_keys(14, "qqzxazazaeeazqa").morning
  expect beside.cell_of(:you).squared_distance(beside.cell_of(:duke)) == 2
  screen = Screen.of(after_keys(14, "qqzxazazaeeazqas"))
  expect screen.news() == "Duke drives you off!" and not screen.rivals().any(tile => tile.has('D'))
}

test "a guard that's going for another place leaves me alone, and starts its 15 minutes again there" {
  (before, after) = (after_keys(200, "s".repeat(34)), after_keys(200, "s".repeat(35)))
  you = before.morning.cell_of(:you)
  screen = Screen.of(before)
  expect screen.clock() == "6:34" and screen.news() == "Duke guards for 15 minutes."
  expect screen.tile(you.next(:south) else panic("Duke is there")) == "[D]"
  expect before.morning.events.has(:driven_off(:sedge, :duke))
  expect before.morning.rivals[2].coveted()?.bird == :pike

  expect after.morning.events.has(:driven_off(:pike, :duke)) and after.morning.cell_of(:you) == you
  expect Screen.of(after).news() == "Duke guards for 15 minutes."
}

test "a guard that's going for my own place may pass me by" {
  before = after_keys(3559, "qqqqazcdqcdzezdedsqcdsacdzcqxxc3qqaccddx")
  screen = Screen.of(before)
  expect (screen.clock(), screen.news()) == ("6:35", "Pike wants your place.")
  expect tile_from_me(before, 2, -2) == "[P]"

  after = typed(before, "e")
  expect offset(before.morning.cell_of(:you), after.morning.cell_of(:you)) == (1, -1)
  expect Screen.of(after).clock() == "6:36" and tile_from_me(after, 1, -2) == "[P]"
  expect Screen.of(after).news() == "Pike guards for 1 minute."
}

test "a guard's minutes run down while it goes for another place" {
  before = after_keys(683, "s".repeat(31))
  screen = Screen.of(before)
  expect screen.clock() == "6:31" and screen.news() == "Duke guards for 15 minutes."
  expect before.morning.rivals[2].coveted()?.bird == :sedge
  expect Screen.of(after_keys(683, "s".repeat(32))).news() == "Duke guards for 14 minutes."
}

test "a second guard may drive me back to the cell that I stepped to" {
  before = after_keys(11815, "qqzaaqswssssssddssdsqqqq")
  after = typed(before, "a")
  expect after.morning.events.filter(event => event is :driven_off(:you, _))
    == [:driven_off(:you, :pike), :driven_off(:you, :duke)]
  expect after.morning.cell_of(:you) == before.morning.cell_of(:you).next(:west)
  screen = Screen.of(after)
  expect screen.clock() == "6:25"
    and screen.news() == "Duke drives you off! Pike guards for 14 minutes."
}

// Tries every move from this screen, and returns how many get me driven off with no warning.
fn check_drive_offs(screen: Screen, app: App) -> Size {
  if screen.news().ends_with("wants your place.") or screen.news().ends_with("seen you eating.") {
    return 0
  }

  var count = 0
  for move in every_move() {
    var next = copy app.morning
    next.play(move) catch _ { continue }
    if not next.events.any(event => event is :driven_off(:you, _)) { continue }
    end = end_of_move(app, move) else panic("I was driven off a cow's back")
    beside = grid.Direction.all.filter_map(way => end.next(way))
    expect beside.any(cell => ["S]", "P]", "D]"].any(tail => screen.tile(cell).ends_with(tail)))
    count += 1
  }

  count
}

test "with no warning, any move that gets me driven off ends beside a rival that's drawn as a guard" {
  set_time_limit(120s)
  var count = 0
  for seed in 0..20 {
    each_minute(u32(seed), (screen, app, _) => { count += check_drive_offs(screen, app) })
  }

  expect count > 100
}

test "only a warning or a drawn guard gets me driven off, however I move among two guards" (
  moves: List<morning.Move>,
) {
  set_time_limit(120s)

  // From afar, the drawn moves may never come near a guard. So they're also made from a cell where
  // one move gets me driven off.
  afar = after_keys(259, "qqzzzseecdddeedsxzzsscc")
  near = typed(afar, "ec")
  expect Screen.of(near).rivals() == ["[S]", "[P]"] and check_drive_offs(Screen.of(near), near) == 1

  for start in [afar, near] {
    var app = copy start
    for move in moves.first_items(30) {
      app.play(move)
      _ = check_drive_offs(Screen.of(app), app)
    }
  }
}

test "I can see a guard at the far end of the longest way down from a cow" {
  riding = app.showing(morning.riding_a_line_of_cows(guard: Cell { x: 12, y: 9 }))
  expect end_of_move(riding, :walk(:east)) == Cell { x: 11, y: 8 }
  expect check_drive_offs(Screen.of(riding), riding) == 1
}
