// The ground: grass of different heights, and a pond.
import random { Rng }
import ./grid { Cell }

pub const tallest = 4

// Grass of height 0 has been grazed bare.
pub type Height = Int where 0 <= it <= tallest

// There's dry ground all around the pond, so a grasshopper always has somewhere to leap.
pub type Pond = Cell where 2 <= it.x < grid.width - 2 and 2 <= it.y < grid.height - 2

pub type Pasture {
  grass: [[Height; grid.width]; grid.height],
  pub readonly pond: Pond,  // The water is this cell and its eight neighbors.
}

const lush_patches = 9
const pond_margin = 4  // This leaves the cattle room to walk between the pond and the fence.

pub fn Pasture.level(height: Height, pond: Pond) -> Pasture {
  Pasture { grass: [[height; grid.width]; grid.height], pond }
}

// Grows lush patches in thinner grass. It's ragged everywhere, so that a cow's choices differ.
pub fn Pasture.grow(edit rng: Rng) -> Pasture {
  pond = Cell {
    x: rng.between(pond_margin, grid.width - 1 - pond_margin),
    y: rng.between(pond_margin, grid.height - 1 - pond_margin),
  }

  var pasture = Pasture.level(0, pond)
  patches = rng.sample(grid.cells, lush_patches)
  for cell in grid.cells {
    if pasture.is_water(cell) { continue }
    is_lush = patches.any(patch => cell.is_within(3, patch))
    pasture.plant(cell, if is_lush { rng.between(2, tallest) } else { rng.between(1, 3) })
  }

  pasture
}

pub fn Pasture.plant(edit self, cell: Cell, height: Height) { @grass[cell.y][cell.x] = height }

// Nothing grows back within a morning.
pub fn Pasture.graze(edit self, cell: Cell) { @plant(cell, 0) }

// A night's growth, which takes no cell above its height in `full`.
pub fn Pasture.regrow(edit self, full: Pasture) {
  claim @pond == old @pond
  claim every cell: Cell {
    @height_at(cell) == min((old self).height_at(cell) + 1, full.height_at(cell))
  }

  before = copy self
  proof grid.has_every_cell()
  for at, cell in grid.cells {
    invariant every done in grid.cells[..at] {
      @height_at(done) == min(before.height_at(done) + 1, full.height_at(done))
    }

    @plant(cell, min(before.height_at(cell) + 1, full.height_at(cell)))
  }
}

pub fn Pasture.height_at(self, cell: Cell) -> Height { @grass[cell.y][cell.x] }

pub fn Pasture.is_water(self, cell: Cell) -> Bool {
  claim result == ((cell.x - @pond.x).abs() <= 1 and (cell.y - @pond.y).abs() <= 1)

  cell.is_within(1, @pond)
}

pub fn Pasture.is_shore(self, cell: Cell) -> Bool {
  // The shore is the dry cells that share an edge with the water.
  spec across = (cell.x - @pond.x).abs()
  spec down = (cell.y - @pond.y).abs()
  claim result == ((across == 2 and down <= 1) or (down == 2 and across <= 1))

  cell.is_within(2, @pond) and not @is_water(cell)
}

test "a new pasture has a whole pond, and grass everywhere else" (seed: u32) {
  var rng = random.new(seed)
  pasture = Pasture.grow(edit rng)
  expect grid.cells.count(cell => pasture.is_water(cell)) == 9
  expect grid.cells.all(cell => pasture.is_water(cell) == (pasture.height_at(cell) == 0))
}
