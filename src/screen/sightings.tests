// The sightings that rivals leave when they go out of sight.
import ../app { App }
import ../flock { Bird }
import ../grid { Cell }
import ./model { cow_tiles, grass, is_in_sight }
import ./reader { Screen, after_keys, tile_from_me, typed, week_after }

// Each sighting that's drawn, and how far right and down it is from me, in reading order.
fn drawn_sightings(game: App) -> List<(Text, Int, Int)> {
  (screen, you) = (Screen.of(game), game.morning.cell_of(:you))
  grid.cells
    .map(cell => (screen.tile(cell), cell.x - you.x, cell.y - you.y))
    .filter(((tile, _, _)) => tile.has('s') or tile.has('p') or tile.has('d'))
}

fn old_grass(game: App) -> Cell {
  grid.cells.first_where(
    cell => game.outlook.height_at(cell) is not none and not is_in_sight(game, cell)
  ) else panic("all that I've seen is still in sight")
}

test "when I get down, each rival leaves a sighting, and the news says nothing of them" {
  game = after_keys(142, "2s4e")
  screen = Screen.of(game)
  expect screen.clock() == "6:04" and screen.rivals() == [] and screen.news() == ""
  expect drawn_sightings(game) == [("(s>", 8, -9), ("(d>", -12, 3), ("(p>", 7, 3)]
}

test "a sighting goes when I see its rival or after 10 minutes, and one that walks off leaves none" {
  sedge = ("(s>", 8, -9)
  pike = ("(p>", 7, 3)
  duke = ("(d>", -12, 3)
  cases: List<(Size, Str, Text, List<(Text, Int, Int)>)> = [
    (1, "6:05", "", [sedge, duke, pike]),
    (2, "6:06", "P", [sedge, duke]),
    (3, "6:07", "P", [sedge, duke]),
    (4, "6:08", "SP", [duke]),
    (7, "6:11", "SP", [duke]),
    (8, "6:12", "S", [duke]),
    (9, "6:13", "S", [duke]),
    (10, "6:14", "SP", []),
  ]
  for (waits, clock, in_sight, expected) in cases {
    game = after_keys(142, "2s4e" + "s".repeat(waits))
    screen = Screen.of(game)
    letters = screen.rivals().map(tile => tile[1..2]).join("")
    expect (screen.clock(), letters, drawn_sightings(game)) == (clock, in_sight, expected)
  }
}

test "a rival that was swallowing leaves a sighting that's swallowing" {
  expect drawn_sightings(after_keys(4, "2s4e")) == [("(d<", -10, 0)]
}

test "a guard's sighting doesn't show that it's guarding" {
  (near, far) = (after_keys(257, "qzzsxzzdezzs"), after_keys(257, "qzzsxzzdezzse"))
  cell = near.morning.cell_of(:duke)
  expect Screen.of(near).tile(cell) == "[D]" and far.morning.rivals[2].guards_for > 0
  expect Screen.of(far).tile(cell) == "(d>"
  expect Screen.of(far).style(cell).background == Screen.of(far).style(old_grass(far)).background
}

test "a sighting gives way to its grass once I can see its cell" {
  expect drawn_sightings(after_keys(70, "s21q")) == [("(d>", -3, 4)]
  game = after_keys(70, "s21qx")
  expect tile_from_me(game, -3, 3) == grass[game.morning.pasture.height_at(Cell { x: 3, y: 14 })]
  expect drawn_sightings(game) == [] and not is_in_sight(game, game.morning.cell_of(:duke))
}

test "a landing mark is drawn in a sighting's place" {
  covered = after_keys(292, "2ssacdz")
  expect Screen.of(covered).clock() == "6:07" and tile_from_me(covered, 4, -4) == " * "
  expect tile_from_me(typed(covered, "s"), 4, -4) == "(s>"
}

test "a cow is drawn in a sighting's place, and its minutes run on meanwhile" {
  covered = after_keys(101, "qzdw")
  (screen, hazel) = (Screen.of(covered), covered.morning.herd.cows[4])
  expect screen.clock() == "6:04" and covered.outlook.sighting_of(:duke)?.cell == hazel.head
  expect screen.tile(hazel.head) == cow_tiles(hazel.heading, 5).0

  left = typed(covered, "sswqcqwz")
  expect Screen.of(left).clock() == "6:12" and tile_from_me(left, 0, 6) == "(d>"
  expect left.morning.cell_of(:you).shifted(0, 6) == hazel.head
  expect Screen.of(typed(left, "s")).tile(hazel.head) == "(d>"
  expect Screen.of(typed(left, "ss")).tile(hazel.head) != "(d>"
}

test "sightings stay in the results between mornings, and none lasts into the next" {
  game = week_after(4, "s".repeat(178) + "3w")
  expect Screen.of(game).line(23).starts_with("t stay here")
  expect drawn_sightings(game) == [("(s>", 8, 2), ("(p>", 11, 3)]
  next = typed(game, each("t", "n"))
  expect Screen.of(next).clock() == "6:00" and drawn_sightings(next) == []
}

test "results that show the grasshoppers have no sightings" {
  keys = "s".repeat(178) + "3w"
  game = each(after_keys(4, keys), week_after(3, "-n{keys}"))
  expect Screen.of(game).line(21).starts_with("The field shows")
  expect Bird.all.any(bird => game.outlook.sighting_of(bird) is not none)
  expect drawn_sightings(game) == []
}
