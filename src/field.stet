// Draws the pasture and what's in it. Everything can be told apart without color.
import extra/tui { Frame, Style }
import ./flock { Bird }
import ./grid { Cell, Heading }
import ./herd { Cow }
import ./morning { Morning }
import ./outlook { Outlook }
import ./pasture { Height }
import ./swarm { Leap }

const cell_columns = 3

pub const columns = grid.width * cell_columns

const remembered = Style { color: :numbered(65), background: :numbered(235), dim: true }

// What one cell shows.
data Tile { text: Text, style: Style }

fn tile(text: Str, color: u8, background: u8, bold: Bool = false) -> Tile {
  Tile { text, style: Style { color: :numbered(color), background: :numbered(background), bold } }
}

const water = tile("~ ~", 117, 25)

table grass_tile(height: Height) -> Tile {
  0 => tile("   ", 137, 58)
  1 => tile(" . ", 143, 22)
  2 => tile(" v ", 107, 22)
  3 => tile(`\ /`, 77, 22)
  4 => tile(`\|/`, 155, 28)
}

fn ground_tile(morning: Morning, outlook: Outlook, cell: Cell) -> Tile {
  if morning.pasture.is_water(cell) { return water }
  height = outlook.height_at(cell) else return tile("   ", 238, 233)
  grass = grass_tile(height)
  if outlook.sees(cell) { return grass }
  Tile { text: grass.text, style: remembered }
}

// The color of each cow's coat.
pub const coats: [u8; herd.size] = [180, 173, 223, 138, 179]

// A cow's face is on the side that she's heading for.
table face(heading: Heading) -> Str {
  :north => `\"/`
  :east  => "}:)"
  :south => `\o/`
  :west  => "(:\{"
}

// Her back has her number on it, and her tail.
fn back(cow: Cow, number: Int) -> Text {
  match cow.heading {
    :east => "~{number} "
    :west => " {number}~"
    :north | :south => "({number})"
  }
}

fn draw_cow(edit frame: Frame, id: herd.Id, cow: Cow) {
  put(edit frame, cow.back, tile(back(cow, id + 1), 16, coats[id]))
  put(edit frame, cow.head, tile(face(cow.heading), 16, coats[id], bold: true))
}

// Marks the cell that these leaps end on, with a star for each that's about to land.
fn landing_tile(leaps: [Leap]) -> Tile {
  match leaps.count(leap => not leap.is_high) {
    0 => tile(" + ", 16, 142, bold: true)
    1 => tile(" * ", 16, 226, bold: true)
    2 => tile("* *", 16, 226, bold: true)
    else => tile("***", 16, 226, bold: true)
  }
}

// A mark that an animal is standing on shows at the cell's edge.
fn draw_landings(edit frame: Frame, morning: Morning, outlook: Outlook) {
  for cell, leaps in outlook.leaps.group_by(leap => leap.to) {
    mark = landing_tile(leaps)
    if morning.flock.is_free(cell, morning.herd) {
      put(edit frame, cell, mark)
    } else {
      put(edit frame, cell, Tile { ..mark, text: mark.text.trim()[..1] })
    }
  }
}

table bird_tile(bird: Bird) -> Tile {
  :you   => tile("(@>", 16, 231, bold: true)
  :sedge => tile("(S>", 16, 152, bold: true)
  :pike  => tile("(P>", 16, 146, bold: true)
  :duke  => tile("(D>", 231, 61, bold: true)
}

fn put(edit frame: Frame, cell: Cell, tile: Tile) {
  frame.put(cell.x * cell_columns, cell.y, tile.text, tile.style)
}

pub fn draw(edit frame: Frame, morning: Morning, outlook: Outlook) {
  for cell in grid.cells { put(edit frame, cell, ground_tile(morning, outlook, cell)) }
  for id, cow in morning.herd.cows { draw_cow(edit frame, id, cow) }
  for bird in Bird.all {
    cell = morning.cell_of(bird)
    if outlook.sees(cell) { put(edit frame, cell, bird_tile(bird)) }
  }

  draw_landings(edit frame, morning, outlook)
}

// Shows all of the grass, and how many grasshoppers are left in each cell.
pub fn reveal_all(edit frame: Frame, morning: Morning) {
  for cell in grid.cells {
    ground = if morning.pasture.is_water(cell) {
      water
    } else {
      grass_tile(morning.pasture.height_at(cell))
    }

    left = morning.swarm.left_at(cell)
    style = Style {
      ..ground.style,
      color: :numbered(if left > 1 { 226 } else { 143 }),
      bold: left > 1,
    }

    put(
      edit frame,
      cell,
      if left == 0 { ground } else { Tile { text: "{left} ".pad_start(3), style } },
    )
  }
}
