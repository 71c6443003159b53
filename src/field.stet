// Draws the pasture and what's in it. Everything can be told apart without color.
import extra/tui { Color, Frame, Run, Style }
import ./flock { Bird }
import ./grid { Cell, Heading }
import ./herd { Cow }
import ./morning { Morning }
import ./outlook { Outlook, Pose, pose_of }
import ./pasture { Height }
import ./swarm { Leap }

const cell_columns = 3

// There's a column of fence on each side.
pub const columns = grid.width * cell_columns + 2

// The color of each cow's coat. With 16 colors these are bright yellow or white, where warmer
// shades would turn red, which warns of a step.
pub const coats: [Color; herd.size] = [
  :rgb(215, 180, 135),
  :rgb(212, 150, 80),
  :rgb(255, 220, 175),
  :rgb(164, 142, 142),
  :numbered(179),
]

const ink = Color.numbered(16)
const yellow = Color.numbered(226)
const fence = Style { color: :numbered(137), background: :numbered(234) }
const remembered = Style { color: :numbered(65), background: :numbered(235), dim: true }

// A tile is what one cell shows.
fn tile(text: Str, color: Color, background: Color, bold: Bool = false) -> Run {
  Run { text, style: Style { color, background, bold } }
}

const water = tile(" ~ ", :numbered(117), :numbered(25))
const unseen = tile("   ", ink, :numbered(234))

// These shades stay green and brown when they are rounded to 256 colors, where duller ones turn
// gray.
pub table grass_tile(height: Height) -> Run {
  0 => tile(" _ ", :numbered(137), :rgb(104, 76, 24))
  1 => tile(" . ", :numbered(107), :rgb(70, 84, 14))
  2 => tile(" v ", :numbered(113), :rgb(30, 88, 12))
  3 => tile(" Y ", :numbered(113), :rgb(24, 112, 18))
  4 => tile(`\|/`, :numbered(156), :rgb(28, 138, 34))
}

pub fn choice_tile(grass: Run) -> Run {
  Run {
    ..grass,
    style: Style { ..grass.style, color: :numbered(231), bold: true, underline: true },
  }
}

// A cow's face is on the side that she's heading for.
table face(heading: Heading) -> Str {
  :north => `\"/`
  :east  => "}:)"
  :south => `\o/`
  :west  => "(:\{"
}

// Her back has her number on it, and her tail.
pub fn back_tile(id: herd.Id, heading: Heading) -> Run {
  text = match heading {
    :east => "~{id + 1} "
    :west => " {id + 1}~"
    :north | :south => "({id + 1})"
  }

  tile(text, ink, coats[id])
}

pub fn head_tile(id: herd.Id, heading: Heading, is_about_to_step: Bool) -> Run {
  if is_about_to_step {
    return tile(face(heading), :numbered(231), :numbered(124), bold: true)
  }

  tile(face(heading), ink, coats[id], bold: true)
}

table plumage(bird: Bird) -> Color {
  :you   => :numbered(231)
  :sedge => :numbered(152)
  :pike  => :numbered(147)
  :duke  => :numbered(183)
}

pub fn bird_tile(bird: Bird, pose: Pose) -> Run {
  mark = if bird is :you { "@" } else { bird.title[..1] }
  match pose {
    :standing => tile("({mark}>", ink, plumage(bird), bold: true)
    :swallowing => tile("({mark}<", :numbered(28), plumage(bird), bold: true)
    :flapping => tile("\\{mark}/", :numbered(160), plumage(bird), bold: true)
    :guarding => tile("[{mark}]", ink, :numbered(201), bold: true)
  }
}

// It keeps its color, so that it can be picked out from the old grass around it.
pub fn sighting_tile(bird: Bird, pose: Pose) -> Run {
  Run {
    text: bird_tile(bird, pose).text.lower_ascii(),
    style: Style { ..remembered, color: plumage(bird) },
  }
}

// Marks a cell that leaps end on, with a star for each that's about to land.
pub table landing_tile(about_to_land: Size) -> Run {
  0    => tile(" + ", ink, :numbered(143), bold: true)
  1    => tile(" * ", ink, yellow, bold: true)
  2    => tile("* *", ink, yellow, bold: true)
  else => tile("***", ink, yellow, bold: true)
}

fn put(edit frame: Frame, cell: Cell, tile: Run) {
  frame.put(1 + cell.x * cell_columns, cell.y, tile.text, tile.style)
}

fn draw_fence(edit frame: Frame) {
  for row in 0..grid.height {
    for column in [0, columns - 1] {
      frame.put(column, row, if row % 3 == 1 { "╫" } else { "║" }, fence)
    }
  }
}

fn ground_tile(morning: Morning, outlook: Outlook, cell: Cell) -> Run {
  if morning.pasture.is_water(cell) { return water }
  grass = grass_tile(outlook.height_at(cell) else return unseen)
  if outlook.sees(cell) { grass } else { Run { ..grass, style: remembered } }
}

// Underlines the grass that a cow is choosing from, to show the player where to look.
fn draw_choices(edit frame: Frame, morning: Morning, outlook: Outlook, cow: Cow) {
  for step in cow.steps() {
    if not outlook.sees(step.cell) or morning.pasture.is_water(step.cell) { continue }
    put(edit frame, step.cell, choice_tile(ground_tile(morning, outlook, step.cell)))
  }
}

// A mark that an animal is standing on shows at the cell's edge. A bird that's out of sight doesn't
// count, or the mark would give it away.
fn draw_landings(edit frame: Frame, morning: Morning, outlook: Outlook) {
  for cell, group in outlook.leaps.group_by(leap => leap.to) {
    mark = landing_tile(group.count(leap => not leap.is_high))
    shows_bird = outlook.sees(cell) and morning.flock.standing_at(cell) is not none
    if shows_bird or morning.herd.covers(cell) {
      put(edit frame, cell, Run { ..mark, text: mark.text.trim()[..1] })
    } else {
      put(edit frame, cell, mark)
    }
  }
}

pub fn draw(edit frame: Frame, morning: Morning, outlook: Outlook) {
  draw_without_landings(edit frame, morning, outlook)
  draw_landings(edit frame, morning, outlook)
}

// This shows nothing of the grasshoppers.
pub fn draw_without_landings(edit frame: Frame, morning: Morning, outlook: Outlook) {
  draw_fence(edit frame)
  for cell in grid.cells { put(edit frame, cell, ground_tile(morning, outlook, cell)) }
  for bird in Bird.all {
    seen = outlook.sighting_of(bird) else continue
    put(edit frame, seen.cell, sighting_tile(bird, seen.pose))
  }

  watched = match morning.flock.egret(:you).perch {
    :riding(id) => id
    :ground(cell) => morning.herd.nearest_to(cell)
  }

  draw_choices(edit frame, morning, outlook, morning.herd.cows[watched])
  for id, cow in morning.herd.cows {
    put(edit frame, cow.back, back_tile(id, cow.heading))
    put(edit frame, cow.head, head_tile(id, cow.heading, cow.steps_in == 1))
  }

  for bird in Bird.all {
    cell = morning.cell_of(bird)
    if outlook.sees(cell) {
      put(edit frame, cell, bird_tile(bird, pose_of(morning, bird)))
    }
  }
}

// Draws each grasshopper `done` parts in `whole` of the way along its leap.
pub fn draw_leaps(edit frame: Frame, leaps: [Leap], done: Size, whole: Size) {
  require whole > 0

  for leap in leaps {
    column = between(leap.from.x * cell_columns, leap.to.x * cell_columns, done, whole)
    row = between(leap.from.y, leap.to.y, done, whole)
    frame.put(2 + column, row, "^", Style { color: ink, background: :numbered(154), bold: true })
  }
}

fn between(from: Int, to: Int, done: Size, whole: Size) -> Int {
  (from * (whole - done) + to * done + whole / 2) / whole
}

// Shows all of the grass, and how many grasshoppers are left in each cell.
pub fn reveal_all(edit frame: Frame, morning: Morning) {
  draw_fence(edit frame)
  for cell in grid.cells {
    grass = grass_tile(morning.pasture.height_at(cell))
    left = morning.swarm.left_at(cell)
    count = tile("{left} ".pad_start(cell_columns), yellow, grass.style.background, bold: left > 1)
    shown = if morning.pasture.is_water(cell) { water } else if left > 0 { count } else { grass }
    put(edit frame, cell, shown)
  }
}
