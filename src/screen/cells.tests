// Every cell of the field, against the slow model.
import ../app { App }
import ../grid { Cell }
import ./model { animal_tile, ground_tile, is_in_sight, landing_marks, sightings }
import ./playing { each_minute }
import ./reader { Screen, after_keys, tile_from_me, typed }

// Returns the tiles that were drawn.
fn check_field(seed: u32) -> Set<Text> {
  var remembered = Map<Cell, Int>(), drawn = Set<Text>(), so_far = List<App>()
  each_minute(seed, (screen, app, next) => {
    so_far.push(app)
    (marks, sighted) = (landing_marks(app, next), sightings(so_far))
    for cell in grid.cells {
      if is_in_sight(app, cell) { remembered[cell] = app.morning.pasture.height_at(cell) }
      expected: Text = match (animal_tile(app, cell), marks.get(cell)) {
        (some(animal), some(mark)) => "{mark.trim()[..1]}{animal[1..]}"
        (some(animal), none) => animal
        (none, some(mark)) => mark
        (none, none) => sighted.get(cell) else ground_tile(app, remembered, cell)
      }

      expect (app.morning.minute, cell, screen.tile(cell)) == (app.morning.minute, cell, expected)
      if sighted.get(cell) == expected { expect screen.style(cell).dim }
      drawn.add(expected)
    }
  })

  drawn
}

test "every cell shows its grass, its animal or sighting, and what's about to land on it" {
  set_time_limit(120s)
  var drawn = Set<Text>()
  for seed in 0..6 { drawn.add_all(check_field(u32(seed))) }

  // These mornings have to reach the rarer tiles too.
  expect [
    " + ",
    " * ",
    "* *",
    "***",
    "*@>",
    "+@>",
    "(@<",
    `\@/`,
    "(D<",
    "[S]",
    "[P]",
    "[D]",
    "*D]",
    "(s>",
    "(p>",
    "(d>",
    "(d<",
    `\s/`,
  ].all(tile => drawn.has(tile))
}

test "every cell is right in a morning that's drawn at random" (seed: u32) { _ = check_field(seed) }

test "a rival that's been driven off is drawn flapping for one minute" {
  game = after_keys(135, "2" + "s".repeat(18))
  expect Screen.of(game).clock() == "6:19" and game.morning.events.has(:driven_off(:pike, :duke))
  expect tile_from_me(game, 3, 8) == `\P/` and tile_from_me(typed(game, "s"), 2, 7) == "(P>"
}
