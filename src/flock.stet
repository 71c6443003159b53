// Where the egrets stand. They can wade, so only the fence and other animals are in their way.
import ./grid { Cell, Direction }
import ./herd { Herd }
import ./refusal { Refusal }

// From the smallest to the biggest.
pub table Bird | title: Str {
  you          | "You"
  sedge        | "Sedge"
  pike         | "Pike"
  duke         | "Duke"
}

pub const size = 4

pub type Perch = ground(Cell) | riding(herd.Id)

pub data Egret {
  perch: Perch,
  is_flustered: Bool = false,  // A flustered egret misses whatever lands next.
}

pub data Flock { egrets: [Egret; size] }

pub fn Bird.is_smaller_than(self, other: Bird) -> Bool { Int(self) < Int(other) }

// How far the player sees.
pub table sight_from(perch: Perch) -> grid.Offset {
  :ground(_) => 4
  :riding(_) => 11
}

// The player sees 4 cells from the ground and 11 from a back, and half a cell more.
pub spec fn Flock.is_in_sight(self, cell: Cell, cattle: Herd) -> Bool {
  match @egrets[0].perch {
    :ground(eye) => grid.is_in_circle(cell, eye, 4)
    :riding(id) => grid.is_in_circle(cell, cattle.cows[id].back, 11)
  }
}

// The player starts in the pond, with a head start on the rivals, who come in from the corners.
pub fn Flock.arriving(pond: Cell) -> Flock {
  (right, bottom) = (grid.width - 1, grid.height - 1)
  Flock.standing([
    pond,
    Cell { x: right, y: 0 },
    Cell { x: right, y: bottom },
    Cell { x: 0, y: bottom },
  ])
}

// Moves a bird from under a cow to the nearest free cell.
pub fn Flock.make_way(edit self, bird: Bird, herd: Herd) {
  // No free cell is nearer, or as near and higher up, or as high and farther left.
  spec from = (old self).cell_of(bird, herd)
  claim if herd.is_clear_of(from) {
    self == old self
  } else {
    @egret(bird).perch is :ground(end) and (old self).is_free(end, herd) and every cell: Cell {
      if (old self).is_free(cell, herd) {
        end.squared_distance(from) < cell.squared_distance(from)
          or (end.squared_distance(from) == cell.squared_distance(from)
            and (end.y < cell.y or (end.y == cell.y and end.x <= cell.x)))
      }
    }
  }

  claim every other: Bird { other == bird or @egret(other) == (old self).egret(other) }

  here = @cell_of(bird, herd)
  if not herd.covers(here) { return }
  proof grid.has_every_cell()
  free = grid.cells.filter(cell => @is_free(cell, herd))
  nearest = free.min_by(cell => (cell.squared_distance(here), cell.y, cell.x))
  @place(bird, nearest else panic("the field is never full"))
}

pub fn Flock.standing(cells: [Cell; size]) -> Flock {
  var flock = Flock { egrets: [Egret { perch: :ground(cells[0]) }; size] }
  for bird in Bird.all { flock.place(bird, cells[Int(bird)]) }
  flock
}

// No two birds are on one perch, and only the player rides.
pub spec fn Flock.is_spaced(self) -> Bool {
  every bird: Bird {
    (bird is :you or @egret(bird).perch is :ground(_))
      and every other: Bird { other == bird or @egret(other).perch != @egret(bird).perch }
  }
}

// No bird is standing where a cow is.
pub spec fn Flock.is_clear_of(self, cattle: Herd) -> Bool {
  every bird: Bird {
    if @egret(bird).perch is :ground(cell) { cattle.is_clear_of(cell) }
  }
}

pub fn Flock.egret(self, bird: Bird) -> Egret { @egrets[Int(bird)] }

pub fn Flock.cell_of(self, bird: Bird, herd: Herd) -> Cell {
  match @egret(bird).perch {
    :ground(cell) => cell
    :riding(id) => herd.cows[id].back
  }
}

pub fn Flock.standing_at(self, cell: Cell) -> Bird? {
  claim if result is some(bird) {
    @egret(bird).perch == :ground(cell)
  } else {
    every egret in @egrets { egret.perch != :ground(cell) }
  }

  Bird.all.first_where(bird => @egret(bird).perch == :ground(cell))
}

pub fn Flock.is_free(self, cell: Cell, herd: Herd) -> Bool {
  not herd.covers(cell) and @standing_at(cell) is none
}

// The cells that a bird on the ground can be on after one move, starting with its own.
pub fn Flock.reach(self, bird: Bird, herd: Herd) -> List<Cell> {
  claim every cell in result {
    cell == @cell_of(bird, herd)
      or (@is_free(cell, herd) and cell.is_within(1, @cell_of(bird, herd)))
  }

  claim result.has(@cell_of(bird, herd))
  claim every way: Direction {
    if @cell_of(bird, herd).next(way) is some(cell) and @is_free(cell, herd) { result.has(cell) }
  }

  here = @cell_of(bird, herd)
  neighbors = Direction.all.filter_map(direction => here.next(direction))
  [here] + neighbors.filter(cell => @is_free(cell, herd))
}

pub fn Flock.place(edit self, bird: Bird, cell: Cell) { @egrets[Int(bird)].perch = :ground(cell) }

// A rider flutters down to the first cell that way that's clear of the cattle. That flusters it, or
// it could wait on a back and drop onto each leap without having to guess.
pub fn Flock.walk(edit self, bird: Bird, direction: Direction, herd: Herd) {
  // On the ground it goes one cell that way, and is refused only if that's fenced or taken.
  claim if (old self).egret(bird).perch is :ground(here) {
    if here.next(direction) is some(next) and (old self).is_free(next, herd) {
      succeeds and @egret(bird) == Egret { ..(old self).egret(bird), perch: :ground(next) }
    } else {
      fails
    }
  } else if succeeds {
    @egret(bird).is_flustered
  }

  is_riding = @egret(bird).perch is :riding(_)
  var cell = @cell_of(bird, herd).next(direction) else fail Refusal.fenced
  while herd.covers(cell) {
    if not is_riding { fail Refusal.cow_in_the_way }
    cell = cell.next(direction) else fail Refusal.fenced
  }

  if @standing_at(cell) is some(other) { fail Refusal.bird_in_the_way(other) }
  @place(bird, cell)
  if is_riding { @egrets[Int(bird)].is_flustered = true }
}

// Flies the player to the back of a cow that's in sight.
pub fn Flock.ride(edit self, id: herd.Id, cattle: Herd) {
  claim succeeds
    == ((old self).is_in_sight(cattle.cows[id].head, cattle)
      or (old self).is_in_sight(cattle.cows[id].back, cattle))
  claim if succeeds { @egret(:you).perch == :riding(id) }

  (from, sight) = (@cell_of(:you, cattle), sight_from(@egret(:you).perch))
  cow = cattle.cows[id]
  if not (cow.back.is_within(sight, from) or cow.head.is_within(sight, from)) {
    fail Refusal.too_far(id)
  }

  @egrets[Int(Bird.you)].perch = :riding(id)
}

pub fn Flock.smaller_neighbor(self, bird: Bird, herd: Herd) -> Bird? {
  here = @cell_of(bird, herd)
  Bird.all.first_where(
    other => other.is_smaller_than(bird)
      and @egret(other).perch is :ground(cell)
      and cell.is_within(1, here)
  )
}

// Sends a bird flapping away from `threat`, to a free cell that's more than `radius` from its own.
pub fn Flock.flush(edit self, bird: Bird, threat: Cell, radius: grid.Offset, herd: Herd) {
  claim @egret(bird).is_flustered
    and @egret(bird).perch is :ground(cell)
    and (old self).is_free(cell, herd)
    and not cell.is_within(radius, (old self).cell_of(bird, herd))
  claim every other: Bird { other == bird or @egret(other) == (old self).egret(other) }

  here = @cell_of(bird, herd)
  free = grid.cells.filter(cell => @is_free(cell, herd) and not cell.is_within(radius, here))
  best = free.min_by(cell => 2 * cell.squared_distance(here) - cell.squared_distance(threat))
  cell = best else panic("the field is never full")
  @egrets[Int(bird)] = Egret { perch: :ground(cell), is_flustered: true }
}

pub fn Flock.calm_down(edit self) {
  claim every bird: Bird {
    @egret(bird) == Egret { perch: (old self).egret(bird).perch }
  }

  for edit egret in @egrets { egret.is_flustered = false }
}
