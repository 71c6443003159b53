// Where the egrets stand. They can wade, so only the fence and other animals are in their way.
import ./grid { Cell, Direction }
import ./herd { Herd }

pub type Bird = you

pub const size = 1

pub data Egret {
  cell: Cell,
  is_flustered: Bool = false,  // A flustered egret misses whatever lands next.
}

// Why a move can't be made. Trying one takes no time.
pub type Refusal = fenced | cow_in_the_way

pub data Flock { egrets: [Egret; size] }

pub fn Flock.egret(self, bird: Bird) -> Egret { @egrets[Int(bird)] }

pub fn Flock.standing_at(self, cell: Cell) -> Bird? {
  Bird.all.first_where(bird => @egret(bird).cell == cell)
}

pub fn Flock.is_free(self, cell: Cell, herd: Herd) -> Bool {
  not herd.covers(cell) and @standing_at(cell) is none
}

pub fn Flock.walk(edit self, bird: Bird, direction: Direction, herd: Herd) {
  cell = @egret(bird).cell.next(direction) else fail Refusal.fenced
  if herd.covers(cell) { fail Refusal.cow_in_the_way }
  @egrets[Int(bird)].cell = cell
}

// Sends a bird flapping to the free cell that's nearest to `goal`.
pub fn Flock.flush(edit self, bird: Bird, goal: Cell, herd: Herd) {
  free = grid.cells.filter(cell => @is_free(cell, herd))
  cell = free.min_by(cell => cell.squared_distance(goal)) else panic("the field is never full")
  @egrets[Int(bird)] = Egret { cell, is_flustered: true }
}

pub fn Flock.calm_down(edit self) {
  for edit egret in @egrets { egret.is_flustered = false }
}
