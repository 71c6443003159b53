// Types keys into the game with no terminal, and reads the screen as a player would. Where things
// are on it is written out here on purpose, so don't replace these numbers with the game's own.
import extra/term_ui as ui
import extra/tui { Style }
import ../app { App }
import ../grid { Cell }
import ../view

// Send it by itself, since a terminal reads Esc and then a letter as Alt with that letter.
pub const escape = "\x1b"

pub data Spot { char: Char, style: Style }

pub data Screen { rows: List<List<Spot>> }

// A game that's on show. Only a test about the window itself needs one, since `typed` and
// `Screen.of` open their own.
pub data Window { game: App, session: ui.Session }

pub fn Window.new(take game: App, size: (Int, Int) = (80, 24)) -> Window {
  Window { game, session: ui.Session.new(size) }
}

// Types the keys, and returns what's drawn straight afterward.
pub fn Window.press(edit self, keys: Str) -> Screen {
  @session.send_keys(keys)
  frame = @session.render((edit provider) => with ui.View = edit provider { view.show(edit @game) })
  Screen {
    rows: frame.runs().map(row => row.flat_map(run => run.text.char_list()
      .map(char => Spot { char, style: run.style }))),
  }
}

// The game once these keys have been typed.
pub fn typed(take game: App, keys: Str) -> App {
  var window = Window(game)
  _ = window.press(keys)
  window.game
}

// A morning once these keys have been typed, with the guide closed.
pub fn after_keys(seed: u32, keys: Str) -> App { typed(App.new(seed), keys) }

// A week once these keys have been typed, where each dash sits out a morning.
pub fn week_after(seed: u32, keys: Str) -> App {
  typed(App.new_week(seed), keys.replace("-", "s".repeat(180)))
}

// The screen once it's still, with no grasshopper on its way across.
pub fn Screen.of(take game: App) -> Screen {
  while game.leap_frame is not none { game.advance_leaps() }
  var window = Window(game)
  window.press("")
}

pub fn Screen.text_at(self, column: Size, row: Size, size: Size) -> Text {
  var text = ""
  for at in column..column + size { text.push_char(@rows[row].get(at)?.char else ' ') }
  text
}

pub fn Screen.line(self, row: Size) -> Text { @text_at(0, row, 80).trim() }

// All of its rows, without the spaces at their ends.
pub fn Screen.text(self) -> Text {
  List.filled_by(@rows.size, row => copy @text_at(0, row, 80).trim_end()).join("\n")
}

pub fn Screen.clock(self) -> Text { @text_at(0, 0, 4) }

pub fn Screen.has_heading(self, clock: Str, day: Int, reserve: Int) -> Bool {
  @clock() == clock and @line(0).ends_with("  Day {day} of 7  Reserve {reserve}")
}

pub fn Screen.tile(self, cell: Cell) -> Text { @text_at(1 + 3 * cell.x, 1 + cell.y, 3) }

pub fn Screen.style(self, cell: Cell) -> Style { @rows[1 + cell.y][2 + 3 * cell.x].style }

// The tile of each rival that's drawn, from the smallest to the biggest.
pub fn Screen.rivals(self) -> List<Text> {
  tiles = grid.cells.map(cell => @tile(cell))
  ["S", "P", "D"].flat_map(letter => tiles.filter(tile => tile.contains(letter)))
}

// One of the three lines of a cow's card. Any test that reads one checks that it doesn't touch the
// next card.
pub fn Screen.card(self, id: Size, line: Size) -> Text {
  text = @text_at(16 * id, 19 + line, 16)
  expect text.ends_with(" ")
  text.trim()
}

pub fn Screen.news(self) -> Text { @text_at(0, 22, 80).trim() }

// The five lines below the field.
pub fn Screen.foot(self) -> List<Text> { List.filled_by(5, row => @line(19 + row)) }

// The tile that's that far right and down from me.
pub fn tile_from_me(game: App, right: grid.Offset, down: grid.Offset) -> Text {
  Screen.of(game)
    .tile(game.morning.cell_of(:you).shifted(right, down) else panic("it's fenced off"))
}

// How far right and down the second cell is from the first.
pub fn offset(from: Cell, to: Cell) -> (Int, Int) { (to.x - from.x, to.y - from.y) }

// Each page of the guide, as `?` and then Space show them.
pub fn guide_pages(game: App) -> List<Screen> {
  var pages = List<Screen>(), reading = typed(game, "?")
  while reading.guide is not none {
    pages.push(Screen.of(reading))
    reading = typed(reading, " ")
  }

  pages
}

// All that a morning's guide says, without the tiles in its margin.
pub fn guide_words() -> Text {
  lines =
    guide_pages(App.new(1)).flat_map(page => List.filled_by(24, row => page.text_at(16, row, 64)))
  lines.join(" ").words().list().join(" ")
}
