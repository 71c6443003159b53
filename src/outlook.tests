import ./grid { Direction }
import ./morning { Move }

// The same outlook, but with those counts on every cow's record.
pub fn with_stirred(take outlook: Outlook, counts: List<Stirred>) -> Outlook {
  outlook.stirred = List.filled(herd.size, counts)
  outlook
}

test "grass is known only once it's been near, and is remembered as it was" {
  var morning = Morning.new(1)
  var outlook = Outlook.new(morning), seen = Map<Cell, Height>(), was_stale = false
  for minute in 0..80 {
    you = morning.cell_of(:you)
    for cell in grid.cells {
      if cell.squared_distance(you) <= 20 { seen[cell] = morning.pasture.height_at(cell) }
      expect outlook.height_at(cell) == seen.get(cell)
      if seen.get(cell) is some(height) and height != morning.pasture.height_at(cell) {
        was_stale = true
      }
    }

    morning.play(if minute < 12 { :walk(:west) } else { :wait }) catch _ { morning.play(:wait) }
    outlook.look(morning)
  }

  expect was_stale
}

test "a cow's record has a count for each recent step that was in sight" (seed: u32) {
  var morning = Morning.new(seed)
  var outlook = Outlook.new(morning), record = List<Stirred>()
  for _ in 0..30 {
    before = copy morning
    morning.play(:wait)
    outlook.look(morning)
    hoof = morning.herd.cows[1].head
    if not before.herd.cows[1].covers(hoof) {
      count = morning.swarm.hoppers.count(hopper => hopper is :leaping(leap) and leap.from == hoof)
      record.push(if outlook.sees(hoof) { count } else { none })
    }

    expect outlook.stirred[1] == record.last_items(4)
  }
}

test "the view is wider from a back, and narrows again on the ground" {
  var morning = Morning.new(1)
  var outlook = Outlook.new(morning)
  on_ground = grid.cells.count(cell => outlook.sees(cell))
  morning.play(:ride(2))
  outlook.look(morning)
  expect grid.cells.count(cell => outlook.sees(cell)) > 3 * on_ground
  morning.play(:walk(:north))
  outlook.look(morning)
  expect grid.cells.count(cell => outlook.sees(cell)) == on_ground
}

test "I see 4 cells from the ground, and 11 from a back" {
  (move, radius) = each((morning.Move.wait, 4), (morning.Move.ride(1), 11))
  var morning = Morning.new(1)
  morning.play(move)
  (outlook, you) = (Outlook.new(morning), morning.cell_of(:you))
  seen = grid.cells.filter(cell => outlook.sees(cell))
  expect seen.map(cell => (cell.x - you.x).abs()).max() == radius
  expect seen
    == grid.cells.filter(cell => F64(cell.squared_distance(you)).sqrt() < F64(radius) + 0.5)
}

// Makes the move, or waits if it's refused.
fn Outlook.follow(edit self, edit morning: Morning, move: Move) {
  morning.play(move) catch _ { morning.play(:wait) }
  @look(morning)
}

test "a rival that I lose sight of is remembered where it was, for 10 minutes" {
  var morning = Morning.new(142)
  var outlook = Outlook.new(morning)
  for move in [Move.ride(1), Move.wait, Move.ride(3)] { outlook.follow(edit morning, move) }
  cell = morning.cell_of(:duke)
  expect outlook.sees(cell) and outlook.sighting_of(:duke) is none

  for minute in 4..=13 {
    outlook.follow(edit morning, if minute == 4 { :walk(:north_east) } else { :wait })
    expect outlook.sighting_of(:duke) == Sighting { cell, pose: :standing, minute: 3 }
  }

  expect morning.cell_of(:duke) != cell
  outlook.follow(edit morning, :wait)
  expect outlook.sighting_of(:duke) is none
}

test "a sighting doesn't come back once I've seen its cell" {
  dawn = Morning.new(1)
  cell = dawn.pasture.pond.shifted(4, 0) else panic("the pond is well inside the fence")
  var outlook = Outlook.new(morning.with_guard(dawn, :duke, cell, 0)), later = copy dawn

  // Duke is really far off, in his corner.
  for (way, is_in_sight, has_sighting) in [
    (Direction.west, false, true),
    (Direction.east, true, false),
    (Direction.west, false, false),
  ] {
    outlook.follow(edit later, :walk(way))
    expect outlook.sees(cell) == is_in_sight and not outlook.sees(later.cell_of(:duke))
    expect (outlook.sighting_of(:duke) is not none) == has_sighting
  }
}
