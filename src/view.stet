// How the screen is laid out, and what each key does.
import extra/term_ui as ui
import extra/tui { Frame, Key, Style }
import ./app { App, leap_frames }
import ./cards
import ./field
import ./grid
import ./guide
import ./morning { Move }
import ./news
import ./results
import ./week

const faint = Style { dim: true }
const dawn_hour = 6
const leap_frame_time = 50ms
const screen_rows = 24
const bar_columns = 35
const short_bar_columns = 20  // This leaves room in the heading for the day and the reserve.

// The letters make a square around S. The other keys make one on a number pad.
table move_for(key: Key) -> Move? {
  :char('q') or :home      => :walk(:north_west)
  :char('w') or :up        => :walk(:north)
  :char('e') or :page_up   => :walk(:north_east)
  :char('a') or :left      => :walk(:west)
  :char('s') or :char(' ') => :wait
  :char('d') or :right     => :walk(:east)
  :char('z') or :end       => :walk(:south_west)
  :char('x') or :down      => :walk(:south)
  :char('c') or :page_down => :walk(:south_east)
  :char('1')               => :ride(0)
  :char('2')               => :ride(1)
  :char('3')               => :ride(2)
  :char('4')               => :ride(3)
  :char('5')               => :ride(4)
  else                     => none
}

// The key that was pressed with no Ctrl or Alt. A capital counts as its small letter.
fn key_of(event: tui.Event) -> Key? {
  :key(key, :plain) = event else return none
  if key is :char(letter) { :char(letter.lower_ascii()) } else { key }
}

// This runs again after every key or timer, so change the state only inside a handler.
pub fn show(edit app: App) {
  if ui.is_pressed(:escape) { ui.quit() }
  ui.with_size((columns, rows) => {
    if columns < field.columns or rows < screen_rows {
      ui.text(
        "The pasture needs {field.columns} columns and {screen_rows} rows. Enlarge the window, or press Esc to quit."
      )
    } else if app.guide is some(page) {
      show_guide(edit app, page)
    } else {
      heading(app)
      if not app.morning.is_over() {
        show_play(edit app)
      } else if app.week is some(so_far) and so_far.stage() is :choosing {
        show_choices(edit app, so_far.reserve)
      } else {
        show_results(edit app)
      }
    }
  })
}

// Esc only closes the guide, so that backing out of it can't throw a morning away.
fn show_guide(edit app: App, page: guide.Page) {
  next = page.next(is_week: app.week is not none)
  ui.intercept_keys(event => {
    :key(key, :plain) = event else return false
    app.guide = if key is :escape { none } else { next }
    true
  })

  guide.show(page, next)
}

fn show_play(edit app: App) {
  ui.intercept_keys(event => {
    key = key_of(event) else return false
    move = move_for(key) else return false
    app.play(move)
    true
  })

  if ui.is_pressed(:char('?')) { app.open_guide() }
  if app.leap_frame is not none and ui.every("leap", leap_frame_time) { app.advance_leaps() }

  field_canvas((edit frame) => {
    field.draw(edit frame, app.morning, app.outlook)
    if app.leap_frame is some(done) {
      field.draw_leaps(edit frame, app.fresh_leaps(), done, leap_frames)
    }
  })

  cards.show(app)
  ui.label(news.line(app))
  ui.label("qwe/a d/zxc or arrows walk   s wait   1-5 ride   ? guide   Esc quit", style: faint)
}

// The results of a morning when the week goes on. As at the end, neither key is a move.
fn show_choices(edit app: App, reserve: Int) {
  ui.intercept_keys(event => {
    match key_of(event) {
      some(:char('t')) => app.choose(:stay)
      some(:char('n')) => app.choose(:fly)
      else => return false
    }

    true
  })

  field_canvas((edit frame) => field.draw_without_landings(edit frame, app.morning, app.outlook))
  results.show_day(app.morning, reserve)
  ui.label(if app.refusal is some(refusal) { news.reason(refusal) } else { "" })
  ui.label("t stay here   n fly on   Esc quit", style: faint)
}

// Neither of its keys is a move, so one that's still held down can't skip the results.
fn show_results(edit app: App) {
  ui.intercept_keys(event => {
    match key_of(event) {
      some(:char('n')) => app.start_next()
      some(:char('r')) => app.replay()
      else => return false
    }

    true
  })

  field_canvas((edit frame) => field.reveal_all(edit frame, app.morning))
  if app.week is some(played) {
    results.show_week(app.morning, played)
    ui.label("n new week   r this week again   Esc quit", style: faint)
  } else {
    results.show_morning(app.morning, app.seed)
    ui.label("n next morning   r this one again   Esc quit", style: faint)
  }
}

fn field_canvas(draw: fn(edit Frame)) {
  ui.canvas(width: :fixed(field.columns), height: :fixed(grid.height), draw: draw)
}

fn heading(app: App) {
  eaten = app.morning.swarm.eaten_by(:you)
  belly = min(eaten, morning.full_belly)
  bar = if app.week is none { bar_columns } else { short_bar_columns }
  filled = belly * bar / morning.full_belly
  ui.row(gap: 2, () => {
    ui.label("{clock(app.morning.minute)} of {clock(morning.minutes)}", style: Style { bold: true })
    ui.label("Eaten {eaten} of {morning.full_belly}", style: Style { bold: true })
    color: tui.Color = if belly == morning.full_belly { :green } else { :yellow }
    ui.label("■".repeat(filled) + "·".repeat(bar - filled), style: Style { color })
    if app.week is some(so_far) {
      ui.label("Day {so_far.day} of {week.days}  Reserve {so_far.reserve}", style: Style {
        bold: true,
      })
    }
  })
}

fn clock(minute: Size) -> Text { "{dawn_hour + minute / 60}:{(minute % 60).zero_pad(2)}" }
