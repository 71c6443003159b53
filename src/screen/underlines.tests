// Whose grass is underlined.
import ../app { App }
import ../grid { Cell }
import ../herd
import ./model { choices, grass, is_in_sight, unseen }
import ./playing { each_minute }
import ./reader { Screen, after_keys, offset }

// The cow that I'm on, or else the one whose head is nearest.
fn my_cow(app: App) -> herd.Cow {
  (you, cows) = (app.morning.cell_of(:you), app.morning.herd.cows)
  nearest = cows.min_by(cow => cow.head.squared_distance(you)) else panic("there's no cow")
  cows.first_where(cow => cow.back == you) else nearest
}

test "the grass that my cow is choosing from is underlined, and old grass is dim" {
  set_time_limit(120s)
  var seen = Set<Cell>()
  each_minute(each(0, 1), minutes_riding: each(4, 30), (screen, app, _) => {
    cow = my_cow(app)
    for cell in grid.cells {
      is_near = is_in_sight(app, cell)
      if is_near { seen.add(cell) }
      if screen.tile(cell) != unseen and not grass.any(tile => tile == screen.tile(cell)) {
        continue
      }

      expect screen.style(cell).underline == (is_near and choices(cow).has(cell))
      expect screen.style(cell).dim == (seen.has(cell) and not is_near)
    }
  })
}

test "whichever cow I ride, only her choices are underlined" (seed: u32, id: herd.Id) {
  set_time_limit(120s)
  var game = after_keys(seed, "2{id + 1}")
  while not game.morning.is_over() {
    (screen, hers) = (Screen.of(game), choices(game.morning.herd.cows[id]))
    expect grid.cells.filter(cell => screen.style(cell).underline and not hers.has(cell)) == []
    game.play(:wait)
  }
}

test "on Hazel, her choices are underlined, though Bess's head is as near" {
  game = after_keys(8073, "qzax5s")
  (screen, you) = (Screen.of(game), game.morning.cell_of(:you))
  expect screen.clock() == "6:06" and game.morning.flock.egret(:you).perch == :riding(4)
  underlined = grid.cells.filter(cell => screen.style(cell).underline)
  expect underlined.map(cell => offset(you, cell)) == [(1, -1), (2, 0), (1, 1)]
}

test "on the ground, a tie between two heads underlines the choices of the lower number" {
  game = after_keys(1, "a")
  (screen, you) = (Screen.of(game), game.morning.cell_of(:you))
  [bess, _, _, _, hazel] = game.morning.herd.cows
  expect offset(you, bess.head) == (-3, -2) and offset(you, hazel.head) == (-3, 2)
  underlined = grid.cells.filter(cell => screen.style(cell).underline)
  expect underlined.map(cell => offset(you, cell)) == [(-3, -3), (-4, -2), (-3, -1)]
}
