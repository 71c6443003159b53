// Every grasshopper in the pasture. Each keeps its place in one list for good, even once it's
// eaten, so the birds' scores are counted from that list and can't disagree with it.
import random { Rng }
import ./flock { Bird, Flock }
import ./grid { Cell }
import ./herd { Step }
import ./pasture { Pasture }

pub data Leap {
  from: Cell,
  to: Cell,
  is_high: Bool,  // A high leap lands a minute later than a low one.
}

pub type Hopper =
  | hidden(Cell)
  | leaping(Leap)
  | eaten(Bird)     // this morning
  | digested(Bird)  // eaten on an earlier morning

pub data Catch { bird: Bird, cell: Cell }

pub type Swarm { pub readonly hoppers: List<Hopper> }

const rich_patches = 9
const longest_leap = 3

pub fn Swarm.hiding_at(cells: [Cell]) -> Swarm {
  Swarm { hoppers: cells.map(cell => :hidden(cell)) }
}

// Most of them live in a few patches, which have nothing to do with the height of the grass.
pub fn Swarm.hatch(pasture: Pasture, edit rng: Rng) -> Swarm {
  patches = rng.sample(grid.cells, rich_patches)
  var homes = List<Cell>()
  for cell in grid.cells {
    if pasture.is_water(cell) { continue }
    is_rich = patches.any(patch => cell.is_within(2, patch))
    homes.grow_by(if is_rich { rng.between(2, 4) } else if rng.below(4) == 0 { 1 } else { 0 }, cell)
  }

  Swarm.hiding_at(homes)
}

pub fn Swarm.hidden_in(self, cells: Set<Cell>) -> Size {
  @hoppers.count(hopper => hopper is :hidden(cell) and cells.has(cell))
}

pub fn Swarm.leaps(self) -> List<Leap> {
  @hoppers.filter_map(hopper => if hopper is :leaping(leap) { leap } else { none })
}

// For the end of the morning, when the player is shown what was missed.
pub fn Swarm.left_at(self, cell: Cell) -> Size {
  @hoppers.count(
    hopper => hopper == :hidden(cell) or (hopper is :leaping(leap) and leap.to == cell)
  )
}

pub fn Swarm.eaten_by(self, bird: Bird) -> Size { @hoppers.count(hopper => hopper == :eaten(bird)) }

pub fn Swarm.uneaten(self) -> Size { @hoppers.count(hopper => hopper is :hidden(_) | :leaping(_)) }

// Those in the air land uncaught, and the morning's catches stop counting.
pub fn Swarm.pass_night(edit self) {
  for edit hopper in @hoppers {
    match hopper {
      :leaping(leap) => hopper = :hidden(leap.to)
      :eaten(bird) => hopper = :digested(bird)
      :hidden(_) | :digested(_) => {}
    }
  }
}

// Whether `to` is farther than the hoof is from the cell that the cow stepped out of. That follows
// from `is_leap_from`, but is the rule that its numbers have to keep if they're changed.
spec fn is_away(step: Step, to: Cell) -> Bool {
  way = step.heading.direction
  to != step.cell and (to.x - step.cell.x) * way.dx + (to.y - step.cell.y) * way.dy >= 0
}

// A leap ends on dry ground, 1 to 3 cells beyond the hoof and up to 1 to the side, or else 1 or 2
// cells straight to the side. Just the longest are high.
pub spec fn is_leap_from(step: Step, pasture: Pasture, leap: Leap) -> Bool {
  way = step.heading.direction
  (dx, dy) = (leap.to.x - step.cell.x, leap.to.y - step.cell.y)
  (ahead, aside) = (dx * way.dx + dy * way.dy, (dy * way.dx - dx * way.dy).abs())
  leap.from == step.cell
    and not pasture.is_water(leap.to)
    and ((1 <= ahead <= 3 and aside <= 1) or (ahead == 0 and 1 <= aside <= 2))
    and leap.is_high == (ahead == 3)
}

// A leap ends in a fan ahead of the hoof. If that's all fence or water, it goes to one side.
fn escapes(step: Step, pasture: Pasture) -> List<Leap> {
  claim not result.is_empty()
  claim every leap in result { is_leap_from(step, pasture, leap) }

  var leaps = List<Leap>()
  for ahead in 1..=longest_leap {
    for aside in -1..=1 {
      if leap_by(step, ahead, aside, pasture) is some(leap) { leaps.push(leap) }
    }
  }

  if not leaps.is_empty() { return leaps }
  for aside in [-2, -1, 1, 2] {
    if leap_by(step, 0, aside, pasture) is some(leap) { leaps.push(leap) }
  }

  leaps
}

fn leap_by(step: Step, ahead: Int, aside: Int, pasture: Pasture) -> Leap? {
  way = step.heading.direction
  to = try step.cell.shifted(way.dx * ahead - way.dy * aside, way.dy * ahead + way.dx * aside)
  if pasture.is_water(to) { return none }
  Leap { from: step.cell, to, is_high: ahead == longest_leap }
}

// Sends up the grasshoppers that a hoof comes down on.
pub fn Swarm.stir(edit self, step: Step, pasture: Pasture, edit rng: Rng) {
  // All that are under the hoof leap, away from the cow onto dry ground, and no others change.
  claim @hoppers.size == old @hoppers.size
  claim every i in 0..@hoppers.size {
    if old @hoppers[i] == :hidden(step.cell) {
      @hoppers[i] is :leaping(leap) and is_leap_from(step, pasture, leap) and is_away(step, leap.to)
    } else {
      @hoppers[i] == old @hoppers[i]
    }
  }

  leaps = escapes(step, pasture)
  for edit hopper in @hoppers {
    if hopper == :hidden(step.cell) { hopper = :leaping(leaps[rng.below(leaps.size)]) }
  }
}

// What becomes of a grasshopper in the next minute, unless a hoof finds it.
pub fn descend(hopper: Hopper, flock: Flock) -> Hopper {
  :leaping(leap) = hopper else return hopper
  if leap.is_high { return :leaping(Leap { ..leap, is_high: false }) }
  if flock.standing_at(leap.to) is some(bird) and not flock.egret(bird).is_flustered {
    :eaten(bird)
  } else {
    :hidden(leap.to)
  }
}

// Whether some grasshopper that was leaping to the catch's cell has been eaten by its bird.
pub spec fn was_caught(before: Swarm, after: Swarm, caught: Catch) -> Bool {
  any i, hopper in before.hoppers {
    hopper is :leaping(leap)
      and leap.to == caught.cell
      and after.hoppers.get(i) == :eaten(caught.bird)
  }
}

spec fn catch_of(hopper: Hopper, flock: Flock) -> Catch? {
  :leaping(leap) = hopper else return none
  bird = try flock.standing_at(leap.to)
  if leap.is_high or flock.egret(bird).is_flustered { none } else { Catch { bird, cell: leap.to } }
}

pub spec fn Swarm.catches(self, flock: Flock) -> [Catch] {
  @hoppers.filter_map(hopper => catch_of(hopper, flock))
}

// Brings each leap a minute nearer to the ground, and returns the catches.
pub fn Swarm.land(edit self, flock: Flock) -> List<Catch> {
  // Those that are hidden or eaten stay so.
  claim @hoppers.size == old @hoppers.size
  claim every i in 0..@hoppers.size {
    old @hoppers[i] is :leaping(_) or @hoppers[i] == old @hoppers[i]
  }

  // A high leap keeps its course.
  claim every i in 0..@hoppers.size {
    if old @hoppers[i] is :leaping(leap) and leap.is_high {
      @hoppers[i] is :leaping(lower) and lower.to == leap.to and not lower.is_high
    }
  }

  // One that lands is eaten if a bird is ready for it, and is otherwise hidden where it fell.
  claim every i in 0..@hoppers.size {
    if old @hoppers[i] is :leaping(leap) and not leap.is_high {
      if flock.standing_at(leap.to) is some(bird) and not flock.egret(bird).is_flustered {
        @hoppers[i] == :eaten(bird)
      } else {
        @hoppers[i] == :hidden(leap.to)
      }
    }
  }

  // There's one catch for each that's eaten, and it says where.
  claim result == (old self).catches(flock)

  // Rivals go only by real catches, and this says so without relying on `catch_of` being right.
  claim every caught in result { was_caught(old self, self, caught) }

  var catches = List<Catch>()
  for edit hopper in @hoppers {
    :leaping(leap) = hopper else continue
    hopper = descend(hopper, flock)
    if hopper is :eaten(bird) { catches.push(Catch { bird, cell: leap.to }) }
  }

  catches
}
