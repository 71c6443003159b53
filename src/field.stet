// Draws the pasture and what's in it. Everything can be told apart without color.
import extra/tui { Frame, Style }
import ./grid { Cell }
import ./morning { Morning }
import ./pasture { Height }

const cell_columns = 3

pub const columns = grid.width * cell_columns

// What one cell shows.
data Tile { text: Str, style: Style }

fn tile(text: Str, color: u8, background: u8, bold: Bool = false) -> Tile {
  Tile { text, style: Style { color: :numbered(color), background: :numbered(background), bold } }
}

table grass_tile(height: Height) -> Tile {
  0 => tile("   ", 137, 58)
  1 => tile(" . ", 143, 22)
  2 => tile(" , ", 107, 22)
  3 => tile("\"\"\"", 71, 22)
  4 => tile("|||", 113, 22)
}

fn ground_tile(morning: Morning, cell: Cell) -> Tile {
  if morning.pasture.is_water(cell) { return tile("~ ~", 117, 25) }
  grass_tile(morning.pasture.height_at(cell))
}

fn put(edit frame: Frame, cell: Cell, tile: Tile) {
  frame.put(cell.x * cell_columns, cell.y, tile.text, tile.style)
}

pub fn draw(edit frame: Frame, morning: Morning) {
  for cell in grid.cells { put(edit frame, cell, ground_tile(morning, cell)) }
  put(edit frame, morning.you, tile("(@>", 16, 231, bold: true))
}
