import ./flock { Egret }
import ./grid { Heading }

const meadow = Pasture.level(2, Cell { x: 20, y: 13 })
const hoof = Cell { x: 10, y: 8 }
const target = Cell { x: 12, y: 8 }

// Where a great many grasshoppers land after this step.
fn landings(cell: Cell, heading: Heading) -> Set<(Int, Int)> {
  var swarm = Swarm.hiding_at(List.filled(200, cell)), rng = random.new(1)
  swarm.stir(Step { cell, heading }, meadow, edit rng)
  expect swarm.leaps().size == 200
  Set.of(swarm.leaps().map(leap => (Int(leap.to.x), Int(leap.to.y))))
}

pub fn in_the_air(leaps: [Leap]) -> Swarm { Swarm { hoppers: leaps.map(leap => :leaping(leap)) } }

pub fn all_eaten(bird: Bird, count: Size) -> Swarm {
  Swarm { hoppers: List.filled(count, :eaten(bird)) }
}

pub fn only_eaten(swarm: Swarm) -> Swarm {
  Swarm { hoppers: swarm.hoppers.filter(hopper => hopper is :eaten(_)) }
}

fn leaping_to_target(is_high: Bool) -> Swarm {
  in_the_air(List.filled(2, Leap { from: hoof, to: target, is_high }))
}

fn flock_with(you: Egret) -> Flock {
  var flock = Flock.arriving(meadow.pond)
  flock.egrets[0] = you
  flock
}

test "they leap into a fan that's three cells wide and three deep" {
  var fan = Set<(Int, Int)>()
  for x in 9..=11 {
    for y in 5..=7 { fan.add((x, y)) }
  }

  expect landings(hoof, :north) == fan
}

test "only a leap that ends three cells beyond the hoof is a high one" {
  var swarm = Swarm.hiding_at(List.filled(200, hoof)), rng = random.new(1)
  swarm.stir(Step { cell: hoof, heading: :east }, meadow, edit rng)
  heights = Set.of(swarm.leaps().map(leap => (leap.to.x - hoof.x, leap.is_high)))
  expect heights == Set.of([(1, false), (2, false), (3, true)])
}

test "facing the pond they leap to the side" {
  expect landings(Cell { x: 18, y: 13 }, :east) == Set.of([(18, 11), (18, 12), (18, 14), (18, 15)])
}

test "at the fence they leap to the side" {
  expect landings(Cell { x: 0, y: 1 }, :west) == Set.of([(0, 0), (0, 2), (0, 3)])
}

test "wherever a cow can step, there's somewhere to leap" {
  for cell in grid.cells.filter(cell => not meadow.is_water(cell)) {
    expect Heading.all.all(heading => not escapes(Step { cell, heading }, meadow).is_empty())
  }
}

test "a bird eats all that land on its cell, and has to wait for a high leap" {
  var swarm = leaping_to_target(is_high: true)
  flock = flock_with(Egret { perch: :ground(target) })
  expect swarm.land(flock).is_empty() and swarm.eaten_by(:you) == 0
  expect swarm.land(flock) == List.filled(2, Catch { bird: :you, cell: target })
  expect swarm.eaten_by(:you) == 2 and swarm.leaps().is_empty()
}

test "those that are missed can't be picked up later, but a hoof stirs them again" {
  var swarm = leaping_to_target(is_high: false), rng = random.new(1)
  you = each(
    Egret { perch: :ground(Cell { x: 11, y: 8 }) },
    Egret { perch: :ground(target), is_flustered: true },
  )
  expect swarm.land(flock_with(you)).is_empty()
  expect swarm.land(flock_with(Egret { perch: :ground(target) })).is_empty()
  swarm.stir(Step { cell: hoof, heading: :east }, meadow, edit rng)
  expect swarm.leaps().is_empty()
  swarm.stir(Step { cell: target, heading: :east }, meadow, edit rng)
  expect swarm.leaps().size == 2
}

test "one that's in the air at the end is counted where it would land" {
  swarm = leaping_to_target(is_high: each(false, true))
  expect swarm.left_at(target) == 2 and swarm.left_at(hoof) == 0
}
