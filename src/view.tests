// A Session runs the view with no terminal.
import ./balance

// Returns the text on the screen after these keys are typed.
fn type_keys(edit app: App, keys: Str) -> Text {
  var session = ui.Session.new((80, 24))
  session.send_keys(keys)
  session.render((edit provider) => with ui.View = edit provider { show(edit app) }).text()
}

test "the screen shows the time, the egret and the keys" {
  var app = App.new(1)
  screen = type_keys(edit app, "s ")
  expect screen.contains("6:02") and screen.contains("(@>") and screen.contains("Esc quit")
}

test "the letters around S and the arrows walk the way that they lie" {
  (keys, dx, dy) = each(
    ("q", -1, -1),
    ("w", 0, -1),
    ("e", 1, -1),
    ("a", -1, 0),
    ("d", 1, 0),
    ("z", -1, 1),
    ("x", 0, 1),
    ("c", 1, 1),
    ("\x1b[A", 0, -1),
    ("\x1b[B", 0, 1),
    ("\x1b[C", 1, 0),
    ("\x1b[D", -1, 0),
    ("\x1b[H", -1, -1),
    ("\x1b[5~", 1, -1),
    ("\x1b[F", -1, 1),
    ("\x1b[6~", 1, 1),
  )
  var app = App.new(1)
  start = app.morning.cell_of(:you)
  _ = type_keys(edit app, keys)
  expect app.morning.cell_of(:you) == start.shifted(dx, dy)
}

test "a move that's refused is explained until the next one" {
  var app = App.new(1)
  expect type_keys(edit app, "w".repeat(grid.height)).contains("in the way")
  expect not type_keys(edit app, "s").contains("in the way")
}

test "a move that's refused doesn't add to any cow's record" {
  var app = App.new(1)
  while not app.morning.is_over() {
    before = copy app
    app.play(:walk(:north))
    if app.refusal is none { continue }
    expect app.outlook == before.outlook
    app.play(:wait)
  }
}

test "each cow is on the field, and has a card below it" {
  var app = App.new(1)
  lines = type_keys(edit app, "").lines().map(line => "{line}")
  for id, cow in app.morning.herd.cows {
    expect lines[1 + cow.back.y].char_list()[cow.back.x * 3 + 2] == "{id + 1}".char_list()[0]
    expect lines[1 + grid.height].contains("{id + 1} {names[id]} {"•".repeat(cow.steps_in)} ")
      or lines[1 + grid.height].ends_with("{id + 1} {names[id]} {"•".repeat(cow.steps_in)}")
  }
}

test "a cow's number flies the egret to her back" {
  var app = App.new(1)
  id = each(0..herd.size)
  _ = type_keys(edit app, "2{id + 1}")
  expect app.morning.flock.egret(:you).perch == :riding(id)
}

test "the results show every score, and each grasshopper that's left" {
  var app = App.new(7)
  screen = type_keys(edit app, "s".repeat(200))
  expect screen.contains("9:00 of 9:00")
    and screen.contains("hungry")
    and screen.contains("morning 7.")
  swarm = app.morning.swarm
  var total = 0
  for bird in flock.Bird.all {
    expect screen.contains("{bird.title} {swarm.eaten_by(bird)}")
    total += swarm.eaten_by(bird)
  }

  for line in screen.lines()[1..1 + grid.height] {
    for digits in line.split_in(ascii_set_where(c => not c.is_digit())) {
      if digits.to_int() is some(count) { total += count }
    }
  }

  expect total == App.new(7).morning.swarm.hoppers.size
}

test "n and r start a morning, but only once this one is over" {
  (key, seed) = each(("n", 8), ("r", 7))
  var app = App.new(7)
  expect type_keys(edit app, "s{key}").contains("6:01")
  expect type_keys(edit app, "s".repeat(179) + key).contains("6:00") and app.seed == seed
}

test "both pages of the guide fit the screen, and the keys that turn them aren't moves" {
  var app = App.new(1)
  guide = type_keys(edit app, "?")
  expect guide.contains("BREAKFAST") and guide.contains("any key") and not guide.contains("…")
  expect guide.contains("you miss what lands") and guide.contains("for 15 minutes")
  second = type_keys(edit app, each("s", "\r"))
  expect second.starts_with("WORKING OUT") and not second.contains("…")
  expect second.trim().ends_with("Press any key to go to the pasture.")
  expect type_keys(edit app, each("s", "\r", "\x1b")).contains("6:00")
}

test "no time passes in a window that's too small to show the pasture" (columns: u8, rows: u8) {
  var app = App.new(1), session = ui.Session.new((Int(columns), Int(rows)))
  session.send_keys("s")
  _ = session.render((edit provider) => with ui.View = edit provider { show(edit app) })
  expect app.morning.minute == if columns >= 80 and rows >= 24 { 1 } else { 0 }
}

test "a window that's too small says so, and the morning is as it was once there's room" {
  var app = App.new(1), session = ui.Session.new((80, 24))
  _ = type_keys(edit app, "ss")
  while app.flight_frame is not none { app.advance_flight() }
  before = session.render((edit provider) => with ui.View = edit provider { show(edit app) })

  session.resize(each((79, 24), (80, 23)))
  session.send_keys("sss")
  small = session.render((edit provider) => with ui.View = edit provider { show(edit app) })
  lines = small.text().trim().lines()
  expect lines.size == 2
    and lines.join(" ")
      == "The pasture needs 80 columns and 24 rows. Enlarge the window, or press Esc to quit."

  session.resize((80, 24))
  after = session.render((edit provider) => with ui.View = edit provider { show(edit app) })
  expect after.runs() == before.runs() and after.text().starts_with("6:02")
}

test "grasshoppers are seen to fly to their marks, and then the screen is still" {
  var app = App.new(1), session = ui.Session.new((80, 24))
  while app.flight_frame is none { app.play(:wait) }
  minute = app.morning.minute
  var screens = List<Text>()
  for _ in 0..=flight_frames {
    screens.push(
      session.render((edit provider) => with ui.View = edit provider { show(edit app) }).text()
    )
    session.advance(flight_frame_time)
  }

  expect screens.map(screen => screen.has('^')) == [true, true, true, true, true, false]
  expect screens[0] != screens[4]
    and app.morning.minute == minute
    and session.next_timeout() is none
}

test "catches, warnings and being driven off are all reported" {
  var said = Set<Str>()
  for seed in 0..10 {
    var app = App.new(u32(seed))
    while not app.morning.is_over() {
      app.play(balance.choose(app, :choose_cows))
      line = news(app)
      expect line.char_count() <= field.columns
      is_wanted = app.morning.rivals.any(rival => rival.coveted()?.bird == :you)
      expect (line.contains("wants your place") or line.contains("seen you eating")) == is_wanted

      for words in [
        "Snap! 1 grasshopper.",
        "wants your place",
        "seen you eating",
        "drives you off",
      ] {
        if line.contains(words) { said.add(words) }
      }
    }
  }

  expect said.size == 4
}

test "a warning isn't pushed off the screen when two cows nearly tread on me" {
  var app = App.new(333)
  while app.morning.minute < 178 { app.play(balance.choose(app, :choose_cows)) }
  expect app.morning.events.count(event => event is :nearly_trodden(:you, _)) == 2
  expect type_keys(edit app, "").lines()[22].ends_with("Sedge wants your place.")
}

test "the news has each kind of thing that happened to me, and fits in one line" (
  drawn: List<morning.Event>,
) {
  // A bird that's driven off misses that minute's landing.
  was_driven = drawn.any(event => event is :driven_off(:you, _))
  events = drawn.filter(event => not (was_driven and event is :caught(_))).first_items(99)
  threat = each("A rival has seen you eating.", "Sedge guards for 15 minutes.")
  line = report(events, threat)
  expect line.char_count() <= 80 and line.ends_with(threat)
  expect line.contains("Snap!")
    == events.any(event => event is :caught(caught) and caught.bird == :you)
  expect line.contains("drives you off") == events.any(event => event is :driven_off(:you, _))
  expect line.contains("treads on you") == events.any(event => event is :nearly_trodden(:you, _))
}

test "S waits, as the guide says" {
  var app = App.new(1)
  expect type_keys(edit app, "S").contains("6:01")
}

test "Caps Lock makes no difference, in a morning or after it" {
  var start = App.new(1)
  for _ in 0..each(0, 180) { start.play(:wait) }
  differing = "abcdefghijklmnopqrstuvwxyz".char_list().filter(letter => {
    var small = copy start, capital = copy start
    type_keys(edit small, "{letter}") != type_keys(edit capital, "{letter}".upper_ascii())
  })

  expect differing == []
}

test "Esc quits a morning or its results, but only closes the guide" {
  (keys, quits) = each(("", true), ("s".repeat(180), true), ("?", false), ("? ", false))
  var app = App.new(1), session = ui.Session.new((80, 24))
  session.send_keys(keys)
  session.send_event(:key(:escape, :plain))
  _ = session.render((edit provider) => with ui.View = edit provider { show(edit app) })
  expect session.has_quit() == quits and app.guide is none
}

test "in a week, the guide has a third page, and none of its keys is a move" {
  var app = App.new_week(1), alone = App.new(1)
  expect type_keys(edit app, "?") == type_keys(edit alone, "?")
  second = type_keys(edit app, " ")
  expect second.trim().ends_with("Press any key for the rules of the week.")
  expect second.replace("for the rules of the week", "to go to the pasture")
    == type_keys(edit alone, " ")

  third = type_keys(edit app, each("s", "\r", "?"))
  expect not third.contains("…") and third.trim().ends_with("any key to go to the pasture.")
  for words in ["7 mornings", "start with 80", "loses 35", "costs 15", "t   Stay", "n   Fly"] {
    expect third.contains(words)
  }

  expect type_keys(edit app, "s").contains("6:00")
  expect type_keys(edit app, "?").contains("BREAKFAST")
}

test "Esc closes a week's guide from any page" {
  var app = App.new_week(1), session = ui.Session.new((80, 24))
  session.send_keys(each("?", "? ", "?  "))
  session.send_event(:key(:escape, :plain))
  _ = session.render((edit provider) => with ui.View = edit provider { show(edit app) })
  expect not session.has_quit() and app.guide is none
}
