// The keys and the window. What each part of the screen shows is tested in screen/.
import ./app { after_waiting }
import ./flock
import ./screen/reader { Screen, Window, after_keys, escape }
import ./herd

test "the screen shows the time, the egret and the keys" {
  var window = Window(App.new(1))
  screen = window.press("s ").text()
  expect screen.contains("6:02") and screen.contains("(@>") and screen.contains("Esc quit")
}

test "the letters around S and the arrows walk the way that they lie" {
  (keys, dx, dy) = each(
    ("q", -1, -1),
    ("w", 0, -1),
    ("e", 1, -1),
    ("a", -1, 0),
    ("d", 1, 0),
    ("z", -1, 1),
    ("x", 0, 1),
    ("c", 1, 1),
    ("\x1b[A", 0, -1),
    ("\x1b[B", 0, 1),
    ("\x1b[C", 1, 0),
    ("\x1b[D", -1, 0),
    ("\x1b[H", -1, -1),
    ("\x1b[5~", 1, -1),
    ("\x1b[F", -1, 1),
    ("\x1b[6~", 1, 1),
  )
  start = App.new(1).morning.cell_of(:you)
  expect after_keys(1, keys).morning.cell_of(:you) == start.shifted(dx, dy)
}

test "a move that's refused is explained until the next one" {
  var window = Window(App.new(1))
  expect window.press("w".repeat(grid.height)).news().contains("in the way")
  expect not window.press("s").text().contains("in the way")
}

test "a move that's refused doesn't add to any cow's record" {
  var app = App.new(1)
  while not app.morning.is_over() {
    before = copy app
    app.play(:walk(:north))
    if app.refusal is none { continue }
    expect app.outlook == before.outlook
    app.play(:wait)
  }
}

test "a cow's number flies the egret to her back" {
  id = each(0..herd.size)
  expect after_keys(1, "2{id + 1}").morning.flock.egret(:you).perch == :riding(id)
}

test "the results show every score, and each grasshopper that's left" {
  app = after_keys(7, "s".repeat(200))
  screen = Screen.of(app).text()
  expect screen.contains("9:00 of 9:00")
    and screen.contains("hungry")
    and screen.contains("morning 7.")
  swarm = app.morning.swarm
  var total = 0
  for bird in flock.Bird.all {
    expect screen.contains("{bird.title} {swarm.eaten_by(bird)}")
    total += swarm.eaten_by(bird)
  }

  for line in screen.lines()[1..1 + grid.height] {
    for digits in line.split_in(ascii_set_where(c => not c.is_digit())) {
      if digits.to_int() is some(count) { total += count }
    }
  }

  expect total == App.new(7).morning.swarm.hoppers.size
}

test "n and r start a morning, but only once this one is over" {
  (key, seed) = each(("n", 8), ("r", 7))
  var window = Window(App.new(7))
  expect window.press("s{key}").clock() == "6:01"
  expect window.press("s".repeat(179) + key).clock() == "6:00" and window.game.seed == seed
}

test "no time passes in a window that's too small to show the pasture" (columns: u8, rows: u8) {
  var window = Window(App.new(1), (Int(columns), Int(rows)))
  _ = window.press("s")
  expect window.game.morning.minute == if columns >= 80 and rows >= 24 { 1 } else { 0 }
}

test "a window that's too small says so, and the morning is as it was once there's room" {
  var window = Window(App.new(1))
  before = window.press("ss")
  window.session.resize(each((79, 24), (80, 23)))
  lines = window.press("sss").text().trim().lines().map(line => "{line}")
  expect lines.size == 2
    and lines.join(" ")
      == "The pasture needs 80 columns and 24 rows. Enlarge the window, or press Esc to quit."

  window.session.resize((80, 24))
  expect window.press("") == before and before.clock() == "6:02"
}

test "grasshoppers are seen to leap to their marks, and then the screen is still" {
  var window = Window(App.new(1))
  while window.game.leap_frame is none { window.game.play(:wait) }
  minute = window.game.morning.minute
  var screens = List<Text>()
  for _ in 0..=leap_frames {
    screens.push(window.press("").text())
    window.session.advance(leap_frame_time)
  }

  expect screens.map(screen => screen.has('^')) == [true, true, true, true, true, false]
  expect screens[0] != screens[4]
    and window.game.morning.minute == minute
    and window.session.next_timeout() is none
}

test "S waits, as the guide says" { expect Screen.of(after_keys(1, "S")).clock() == "6:01" }

test "Caps Lock makes no difference, in a morning or after it" {
  start = after_waiting(App.new(1), each(0, 180))
  differing = "abcdefghijklmnopqrstuvwxyz".char_list().filter(letter => {
    var small = Window(start), capital = Window(start)
    small.press("{letter}") != capital.press("{letter}".upper_ascii())
  })

  expect differing == []
}

test "Esc quits a morning or its results, but only closes the guide" {
  (keys, quits) = each(("", true), ("s".repeat(180), true), ("?", false), ("? ", false))
  var window = Window(App.new(1))
  _ = window.press(keys)
  _ = window.press(escape)
  expect window.session.has_quit() == quits and window.game.guide is none
}
