const pond = Cell { x: 10, y: 14 }
const ahead = Cell { x: 11, y: 8 }
const left = Cell { x: 10, y: 7 }
const right = Cell { x: 10, y: 9 }

pub fn facing_east(x: grid.Column, y: grid.Row) -> Cow {
  Cow { head: Cell { x, y }, back: Cell { x: x - 1, y }, heading: :east }
}

// Cow 0 has the pond to her right, and her nearest companion this many paces to her left.
fn herd_with(dry_minutes: Size = 0, companion_paces: Int = 3) -> Herd {
  cow = Cow { ..facing_east(10, 8), dry_minutes }
  rise = min(companion_paces, 8)
  companion = facing_east(10 - (companion_paces - rise), 8 - rise)
  Herd { cows: [cow, companion, facing_east(24, 0), facing_east(24, 1), facing_east(24, 2)] }
}

fn grass(on_left: Height, in_front: Height, on_right: Height) -> Pasture {
  var pasture = Pasture.level(1, pond)
  for (cell, height) in [(left, on_left), (ahead, in_front), (right, on_right)] {
    pasture.plant(cell, height)
  }

  pasture
}

fn chosen(herd: Herd, pasture: Pasture) -> Cell? { herd.choose_step(0, pasture)?.cell }

test "a contented cow takes the tallest grass, and in a tie goes ahead, or else left" (
  l: Height,
  a: Height,
  r: Height,
) {
  expected = if a >= l and a >= r { ahead } else if l >= r { left } else { right }
  expect chosen(herd_with(), grass(l, a, r)) == expected
}

test "thirst tips a close choice toward the pond, and a parched cow ignores the grass" {
  expect chosen(herd_with(69), grass(1, 3, 2)) == ahead
  expect chosen(herd_with(70), grass(1, 3, 2)) == right
  expect chosen(herd_with(99), grass(1, 4, 1)) == ahead
  expect chosen(herd_with(100, 10), grass(4, 4, 0)) == right
}

test "a cow that has strayed turns toward her nearest companion" {
  expect chosen(herd_with(companion_paces: 5), grass(2, 3, 1)) == ahead
  expect chosen(herd_with(companion_paces: 6), grass(2, 3, 1)) == left
  expect chosen(herd_with(companion_paces: 9), grass(0, 4, 1)) == ahead
  expect chosen(herd_with(companion_paces: 10), grass(0, 4, 1)) == left
}

test "of two companions that are equally near, she turns to the next in number after her own" {
  (id, next, later) = each((0, 1, 4), (2, 4, 0), (4, 0, 3))
  (y, expected) = each((2, left), (14, right))
  var herd = Herd { cows: [facing_east(24, 0); size] }
  herd.cows[id] = facing_east(10, 8)
  (herd.cows[next], herd.cows[later]) = (facing_east(10, y), facing_east(10, 16 - y))
  expect herd.choose_step(id, Pasture.level(1, Cell { x: 20, y: 13 }))?.cell == expected
}

test "she grazes a cell bare, and stays longer where it was tall" {
  (height, minutes) = each((0, 2), (1, 3), (2, 3), (3, 4), (4, 4))
  var herd = herd_with(), pasture = grass(0, height, 0)
  expect herd.pass_minute(0, edit pasture) == Step { cell: ahead, heading: :east }
  expect pasture.height_at(ahead) == 0
  for _ in 1..minutes { expect herd.pass_minute(0, edit pasture) is none }
  expect herd.pass_minute(0, edit pasture) is not none
}

// Cow 0 steps east, to this far from the middle of the pond. Returns her as she is then.
fn after_step_to(dx: grid.Offset, dy: grid.Offset, dry_minutes: Size) -> Cow {
  var cow = Cow { ..facing_east(pond.x + dx - 1, pond.y + dy), dry_minutes }
  var pasture = Pasture.level(4, pond)
  cow.take_step(Step { cell: Cell { ..cow.head, x: pond.x + dx }, heading: :east }, edit pasture)
  cow
}

test "a thirsty cow drinks only at the water's edge" {
  (dx, dy, is_shore) = each(
    (-2, 0, true),
    (-2, 1, true),
    (1, -2, true),
    (0, 2, true),
    (-2, 2, false),
    (-3, 0, false),
    (0, -3, false),
    (-4, 0, false),
  )
  dry_minutes = each(69, 70, 100)
  expect after_step_to(dx, dy, dry_minutes).is_drinking == (is_shore and dry_minutes >= 70)
}

test "a drink takes six minutes and slakes her, and a parched cow hurries over tall grass" {
  drinker = after_step_to(-2, 0, each(70, 100))
  expect drinker.steps_in == 6 and drinker.dry_minutes == 0
  expect after_step_to(-5, 0, 99).steps_in == 4 and after_step_to(-5, 0, 100).steps_in == 2
}

test "a cow that's boxed in turns around" {
  var herd = herd_with(), pasture = Pasture.level(1, pond)
  herd.cows[0] = facing_east(25, 0)
  herd.cows[2] = facing_east(25, 1)
  herd.cows[3] = facing_east(5, 1)
  expect herd.pass_minute(0, edit pasture) is none
  expect herd.cows[0].head == Cell { x: 24, y: 0 } and herd.cows[0].heading == :west
  expect herd.cows[0].steps_in == 2
}

// This runs past the end of a morning, since other cows can keep one from the pond for an hour.
fn check_five_hours(seed: u32) {
  var rng = random.new(seed)
  var pasture = Pasture.grow(edit rng)
  var herd = Herd.scatter(pasture, edit rng), have_drunk = Set<Int>()
  for _ in 0..300 {
    covered = herd.cows.flat_map(cow => [cow.head, cow.back])
    expect Set.of(covered).size == 2 * size and not covered.any(cell => pasture.is_water(cell))
    for id in 0..size {
      _ = herd.pass_minute(id, edit pasture)
      cow = herd.cows[id]
      expect cow.back.next(cow.heading.direction) == cow.head
      if cow.is_drinking { have_drunk.add(id) }
    }
  }

  expect have_drunk.size == size
}

test "the cows keep apart and out of the pond, and each gets a drink" (seed: u32) {
  check_five_hours(seed)
}

test "a cow gets to the pond in the end, even if another walks beside her" {
  check_five_hours(each(2881, 5863, 5990, 6402, 11507, 12287, 13204, 19813))
}
