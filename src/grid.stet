// Places and directions inside the fence.

pub const width = 26
pub const height = 18

pub type Column = Int where 0 <= it < width
pub type Row = Int where 0 <= it < height

// A move that's no longer than the field.
pub type Offset = Int where -width <= it <= width

pub data Cell { x: Column, y: Row }

pub table Direction | dx: Offset | dy: Offset {
  north             | 0          | -1
  east              | 1          | 0
  south             | 0          | 1
  west              | -1         | 0
  north_east        | 1          | -1
  south_east        | 1          | 1
  south_west        | -1         | 1
  north_west        | -1         | -1
}

// The ways that a cow can face, in clockwise order.
pub table Heading | direction: Direction {
  north           | :north
  east            | :east
  south           | :south
  west            | :west
}

pub table left_of(heading: Heading) -> Heading {
  :north => :west
  :east  => :north
  :south => :east
  :west  => :south
}

pub fn opposite(heading: Heading) -> Heading { left_of(left_of(heading)) }

pub fn right_of(heading: Heading) -> Heading { left_of(opposite(heading)) }

// Every cell, in reading order.
pub const cells: List<Cell> =
  List.filled_by(width * height, i => Cell { x: i % width, y: i / width })

// Returns none beyond the fence.
pub fn Cell.shifted(self, dx: Offset, dy: Offset) -> Cell? {
  Cell { x: try Column.of(@x + dx), y: try Row.of(@y + dy) }
}

pub fn Cell.next(self, direction: Direction) -> Cell? { @shifted(direction.dx, direction.dy) }

// How many steps a cow would take from here to there.
pub fn Cell.paces_to(self, other: Cell) -> Int { (@x - other.x).abs() + (@y - other.y).abs() }

// The straight-line distance, squared so that it stays exact.
pub fn Cell.squared_distance(self, other: Cell) -> Int {
  (@x - other.x) * (@x - other.x) + (@y - other.y) * (@y - other.y)
}

// Whether the cell is less than `radius` and a half from the middle. Lengths are in half cells
// here.
pub spec fn is_in_circle(cell: Cell, middle: Cell, radius: Int) -> Bool {
  (across, down) = (2 * (cell.x - middle.x), 2 * (cell.y - middle.y))
  across * across + down * down < (2 * radius + 1) * (2 * radius + 1)
}

// The circle reaches half a cell past `radius`, so a radius of 1 takes in all eight neighbors.
pub fn Cell.is_within(self, radius: Offset, other: Cell) -> Bool {
  @squared_distance(other) <= radius * radius + radius
}

pub proof fn has_every_cell() {
  claim every cell: Cell { cells.has(cell) }

  prove every cell: Cell { cells[cell.y * width + cell.x] == cell }
}

pub proof fn within_is_a_circle(cell: Cell, middle: Cell, radius: Offset) {
  claim cell.is_within(radius, middle) == is_in_circle(cell, middle, radius)
}

// What's beside the end of a step is within 4 cells of its start.
pub proof fn two_steps_are_near(start: Cell, way: Direction, other: Cell) {
  claim if start.next(way) is some(end) and end.is_within(1, other) {
    is_in_circle(other, start, 4)
  }
}

test "nothing lies beyond the fence" {
  expect Cell { x: 0, y: 5 }.next(:west) is none
  expect Cell { x: width - 1, y: height - 1 }.next(:south) is none
  expect Cell { x: 3, y: 5 }.next(:north_east) == Cell { x: 4, y: 4 }
}

test "a radius of 1 is a cell and its eight neighbors" {
  expect cells.count(cell => cell.is_within(1, Cell { x: 5, y: 5 })) == 9
}
