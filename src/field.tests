import colors { ColorSupport }
import extra/tui
import ./app { App, after_waiting }
import ./balance
import ./screen/reader { Screen }

const palettes: [ColorSupport; 3] = [:ansi16, :ansi256, :true_color]
const rivals: [Bird; 3] = [:sedge, :pike, :duke]

// This differs from any other head only in its colors.
const step_warning = head_tile(0, :east, true)

fn ground_tiles() -> List<Run> {
  [unseen, water] + List.filled_by(5, height => grass_tile(height))
}

// One of each thing on the field that has to be told apart without color.
fn distinct_tiles() -> List<Run> {
  var all = ground_tiles()
  for count in 0..=3 { all.push(landing_tile(count)) }
  for heading in Heading.all { all.push(head_tile(0, heading, false)) }
  for id in 0..herd.size {
    for heading in [Heading.east, Heading.west, Heading.north] { all.push(back_tile(id, heading)) }
  }

  for bird in Bird.all { all.append(Pose.all.map(pose => bird_tile(bird, pose))) }
  for bird in rivals { all.append(Pose.all.map(pose => sighting_tile(bird, pose))) }
  all
}

pub fn drawn(app: App) -> Frame {
  var frame = Frame.new((columns, grid.height))
  draw(edit frame, app.morning, app.outlook)
  frame
}

test "marks show only where a leap is ending, and rivals only where they're in sight" (
  seed: u32,
  moves: List<morning.Move>,
) {
  var app = App.new(seed)
  for move in moves.first_items(40) {
    app.play(move)
    leaps = app.morning.swarm.leaps()
    screen = Screen.of(app)
    for cell in grid.cells {
      text = screen.tile(cell)
      is_landing = leaps.any(
        leap => leap.to == cell and (app.outlook.sees(leap.from) or app.outlook.sees(cell))
      )
      expect (text.has('*') or text.has('+')) == is_landing

      has_rival = app.morning.flock.standing_at(cell) is some(bird) and bird != :you
      expect (text.has('S') or text.has('P') or text.has('D'))
        == (has_rival and app.outlook.sees(cell))
    }
  }
}

test "the three cells that the nearest cow may step on are underlined" {
  var app = App.new(1)
  app.play(:ride(1))
  underlined = drawn(app).runs().flat_map(row => row.filter(run => run.style.underline))
  expect underlined.sum(run => run.text.size) == 3 * cell_columns
}

// A tile as it reaches a terminal that has only these colors.
pub fn as_sent(tile: Run, palette: ColorSupport) -> Run {
  var terminal = tui.Pane.new(columns, 1, 0)
  _ = terminal.push(tui.format_runs([tile], palette).bytes)
  Run { text: tile.text, style: terminal.row(0).first()?.style else Style {} }
}

test "middling grass isn't green on green in 16 colors" {
  style = as_sent(grass_tile(2), :ansi16).style
  expect style.color != style.background
}

test "a sighting stands out from its background, whatever the colors" {
  palette = each(palettes)
  style = as_sent(sighting_tile(each(rivals), :standing), palette).style
  expect style.dim and style.color != style.background
}

test "all that's drawn in a morning stands out from its background, whatever the colors" {
  var app = App.new(1), samples = List<Run>()
  while not app.morning.is_over() {
    app.play(balance.choose(app, :choose_cows))
    var playing = drawn(app), results = Frame.new((columns, grid.height))
    draw_leaps(edit playing, app.fresh_leaps(), 1, 2)
    reveal_all(edit results, app.morning)
    for run in (playing.runs() + results.runs()).flat_map(row => row) {
      if run.text.is_blank() or samples.any(sample => sample.style == run.style) { continue }
      samples.push(run)
    }
  }

  for palette in palettes {
    sent = samples.map(sample => as_sent(sample, palette))
    invisible = sent.filter(run => run.style.color == run.style.background)
    expect (palette, invisible.map(run => run.text)) == (palette, [])
  }
}

test "without color, ground that's been grazed bare doesn't look like ground that I've never seen" {
  app = after_waiting(App.new(1), 10)
  screen = Screen.of(app)
  bare = grid.cells.first_where(
    cell => app.outlook.height_at(cell) == 0
      and not app.morning.pasture.is_water(cell)
      and app.morning.flock.is_free(cell, app.morning.herd)
  ) else panic("no cow has left a bare cell")
  expect app.outlook.height_at(grid.cells[0]) is none
    and screen.tile(bare) != screen.tile(grid.cells[0])
}

test "no two things on the field look alike without color" {
  texts = distinct_tiles().map(tile => tile.text)
  expect texts.filter(text => texts.count(other => other == text) > 1) == []
}

test "a guard has a background that nothing else has, whatever the colors" {
  palette = each(palettes)
  guard = as_sent(bird_tile(each(rivals), :guarding), palette).style
  guards = Bird.all.map(bird => bird_tile(bird, :guarding).text)
  others = distinct_tiles().filter(tile => not guards.has(tile.text)) + [step_warning]
  alike = others.filter(other => as_sent(other, palette).style.background == guard.background)
  expect guard.color != guard.background and alike.map(other => other.text) == []
}

test "no coat has the background of a step's warning or of the ground, whatever the colors" {
  palette = each(palettes)
  coat = as_sent(back_tile(each(0..herd.size), :east), palette).style.background
  others = ground_tiles() + [step_warning]
  alike = others.filter(other => as_sent(other, palette).style.background == coat)
  expect alike.map(other => other.text) == []
}
