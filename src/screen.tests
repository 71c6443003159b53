// Reads the whole screen as a player would, at each minute of whole mornings. The symbols and
// numbers here are copied from README.md and NOTES.md, so don't replace them with the game's own.
import extra/term_ui as ui
import extra/tui { Style }
import ./app { App }
import ./balance
import ./flock { Bird }
import ./grid { Cell, Heading }
import ./view

const grass: [Str; 5] = ["   ", " . ", " v ", " Y ", `\|/`]

data Spot { char: Char, style: Style }

type Screen { rows: List<List<Spot>> }

fn Screen.of(take app: App) -> Screen {
  while app.flight_frame is not none { app.advance_flight() }
  var session = ui.Session.new((80, 24))
  frame = session.render((edit provider) => with ui.View = edit provider { view.show(edit app) })
  Screen {
    rows: frame.runs().map(row => row.flat_map(run => run.text.char_list()
      .map(char => Spot { char, style: run.style }))),
  }
}

fn Screen.text_at(self, column: Size, row: Size, size: Size) -> Text {
  var text = ""
  for at in column..column + size { text.push_char(@rows[row].get(at)?.char else ' ') }
  text
}

fn Screen.tile(self, cell: Cell) -> Text { @text_at(1 + 3 * cell.x, 1 + cell.y, 3) }

fn Screen.style(self, cell: Cell) -> Style { @rows[1 + cell.y][2 + 3 * cell.x].style }

// Plays a morning well enough to be raided, with a ride every half hour. Shows `check` each
// minute's screen, with the game before and after the next move.
fn each_minute(seed: u32, check: fn(Screen, App, App)) {
  var app = App.new(seed)
  while not app.morning.is_over() {
    before = copy app
    minute = app.morning.minute
    if minute % 30 >= 26 {
      app.play(:ride(app.morning.herd.nearest_to(app.morning.cell_of(:you))))
    }

    if app.morning.minute == minute { app.play(balance.choose(app, :choose_cows)) }
    if app.morning.minute == minute { app.play(:wait) }
    check(Screen.of(before), before, app)
  }
}

fn is_in_sight(app: App, cell: Cell) -> Bool {
  is_riding = app.morning.flock.egret(:you).perch is :riding(_)
  F64(cell.squared_distance(app.morning.cell_of(:you))).sqrt() < if is_riding { 11.5 } else { 4.5 }
}

table cow_tiles(heading: Heading, number: Int) -> (Str, Text) {
  :north | _ => (`\"/`, "({number})")
  :south | _ => (`\o/`, "({number})")
  :east  | _ => ("}:)", "~{number} ")
  :west  | _ => ("(:\{", " {number}~")
}

fn bird_tile(app: App, bird: Bird) -> Text {
  letter = ["@", "S", "P", "D"][Int(bird)]
  var tile = "({letter}>"
  for event in app.morning.events {
    if event is :caught(caught) and caught.bird == bird { tile = "({letter}<" }
    if event is :driven_off(victim, _) | :nearly_trodden(victim, _) and victim == bird {
      return "\\{letter}/"
    }
  }

  tile
}

fn animal_tile(app: App, cell: Cell) -> Text? {
  for bird in Bird.all {
    if app.morning.cell_of(bird) == cell and is_in_sight(app, cell) { return bird_tile(app, bird) }
  }

  for id, cow in app.morning.herd.cows {
    if cow.head == cell { return cow_tiles(cow.heading, id + 1).0 }
    if cow.back == cell { return cow_tiles(cow.heading, id + 1).1 }
  }

  none
}

// Goes by what the next move does to each leap in sight, and not by what the leap says of itself.
fn landing_marks(app: App, next: App) -> Map<Cell, Str> {
  var landings = Map<Cell, Int>()
  for i, hopper in app.morning.swarm.hoppers {
    :leaping(leap) = hopper else continue
    if not is_in_sight(app, leap.from) and not is_in_sight(app, leap.to) { continue }
    is_still_up = next.morning.swarm.hoppers[i] is :leaping(later) and later.from == leap.from
    landings.get_or_insert(leap.to, 0) += if is_still_up { 0 } else { 1 }
  }

  Map.of_pairs(landings.map((cell, count) => (cell, [" + ", " * ", "* *", "***"][min(count, 3)])))
}

fn check_field(seed: u32) {
  var remembered = Map<Cell, Int>()
  each_minute(seed, (screen, app, next) => {
    marks = landing_marks(app, next)
    for cell in grid.cells {
      if is_in_sight(app, cell) { remembered[cell] = app.morning.pasture.height_at(cell) }
      ground = if app.morning.pasture.is_water(cell) {
        " ~ "
      } else {
        grass[remembered.get(cell) else 0]
      }

      expected: Text = match (animal_tile(app, cell), marks.get(cell)) {
        (some(animal), some(mark)) => "{mark.trim()[..1]}{animal[1..]}"
        (some(animal), none) => animal
        (none, some(mark)) => mark
        (none, none) => ground
      }

      expect (app.morning.minute, cell, screen.tile(cell)) == (app.morning.minute, cell, expected)
    }
  })
}

test "every cell shows its grass, its animal and what's about to land on it" {
  set_time_limit(120s)
  check_field(each(0, 1, 2, 3, 4, 5))
}
