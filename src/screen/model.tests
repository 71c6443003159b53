// A slow model of what the screen should show. Its symbols and numbers are copied from README.md
// and NOTES.md, so don't replace them with the game's own.
import ../app { App }
import ../flock { Bird }
import ../grid { Cell, Heading }
import ../herd

pub const grass: [Str; 5] = [" _ ", " . ", " v ", " Y ", `\|/`]
pub const unseen = "   "

pub fn is_in_sight(app: App, cell: Cell) -> Bool {
  is_riding = app.morning.flock.egret(:you).perch is :riding(_)
  F64(cell.squared_distance(app.morning.cell_of(:you))).sqrt() < if is_riding { 11.5 } else { 4.5 }
}

pub table cow_tiles(heading: Heading, number: Int) -> (Str, Text) {
  :north | _ => (`\"/`, "({number})")
  :south | _ => (`\o/`, "({number})")
  :east  | _ => ("}:)", "~{number} ")
  :west  | _ => ("(:\{", " {number}~")
}

fn posed(app: App, bird: Bird, letter: Str) -> Text {
  var tile = "({letter}>"
  for event in app.morning.events {
    if event is :caught(caught) and caught.bird == bird { tile = "({letter}<" }
    was_nudged = event is :nearly_trodden(victim, _) and victim == bird
    was_driven = event is :driven_off(victim, _) and victim == bird
    if was_nudged or (was_driven and bird is not :you) { return "\\{letter}/" }
  }

  tile
}

fn bird_tile(app: App, bird: Bird) -> Text {
  letter = ["@", "S", "P", "D"][Int(bird)]
  is_guard = app.morning.rivals.any(rival => rival.bird == bird and rival.guards_for > 0)
  if is_guard { "[{letter}]" } else { posed(app, bird, letter) }
}

pub fn animal_tile(app: App, cell: Cell) -> Text? {
  for bird in Bird.all {
    if app.morning.cell_of(bird) == cell and is_in_sight(app, cell) { return bird_tile(app, bird) }
  }

  for id, cow in app.morning.herd.cows {
    if cow.head == cell { return cow_tiles(cow.heading, id + 1).0 }
    if cow.back == cell { return cow_tiles(cow.heading, id + 1).1 }
  }

  none
}

pub fn ground_tile(app: App, remembered: Map<Cell, Int>, cell: Cell) -> Text {
  if app.morning.pasture.is_water(cell) {
    " ~ "
  } else if remembered.get(cell) is some(height) {
    grass[height]
  } else {
    unseen
  }
}

// Works out the sightings afresh from the game at each minute so far, the last of which is now.
pub fn sightings(so_far: [App]) -> Map<Cell, Text> {
  recent = so_far.last_items(11)
  var tiles = Map<Cell, Text>()
  for (bird, letter) in [(Bird.sedge, "s"), (Bird.pike, "p"), (Bird.duke, "d")] {
    last =
      recent.find_last_where(then => is_in_sight(then, then.morning.cell_of(bird))) else continue
    cell = recent[last].morning.cell_of(bird)
    since = recent[last + 1..]
    if since.is_empty() or since.any(then => is_in_sight(then, cell)) { continue }
    expect not tiles.has(cell)
    tiles[cell] = posed(recent[last], bird, letter)
  }

  tiles
}

// Goes by what the next move does to each leap in sight, and not by what the leap says of itself.
pub fn landing_marks(app: App, next: App) -> Map<Cell, Str> {
  var landings = Map<Cell, Int>()
  for i, hopper in app.morning.swarm.hoppers {
    :leaping(leap) = hopper else continue
    if not is_in_sight(app, leap.from) and not is_in_sight(app, leap.to) { continue }
    is_still_up = next.morning.swarm.hoppers[i] is :leaping(later) and later.from == leap.from
    landings.get_or_insert(leap.to, 0) += if is_still_up { 0 } else { 1 }
  }

  Map.of_pairs(landings.map((cell, count) => (cell, [" + ", " * ", "* *", "***"][min(count, 3)])))
}

pub fn measure(from: Cell, to: Cell) -> Int { (to.x - from.x).abs() + (to.y - from.y).abs() }

// The head of the nearest other cow. In a tie, it's the next in number.
pub fn companion(cows: [herd.Cow], id: Size) -> Cell {
  heads = cows.map(cow => cow.head)
  (heads[id + 1..] + heads[..id]).min_by(head => measure(heads[id], head)) else panic("she's alone")
}

// The cells ahead of her, to her left and to her right, as far as they're inside the fence.
pub fn choices(cow: herd.Cow) -> List<Cell> {
  (dx, dy) = (cow.head.x - cow.back.x, cow.head.y - cow.back.y)
  [(dx, dy), (dy, -dx), (-dy, dx)].filter_map(((across, down)) => cow.head.shifted(across, down))
}
