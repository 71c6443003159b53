// What's red on a terminal that has only 16 colors.
import extra/tui { Style }
import ../app { App }
import ../field
import ../herd
import ./playing { each_minute }
import ./reader { Screen, after_keys, typed }

fn is_red_in_16_colors(color: tui.Color) -> Bool {
  sent = field.as_sent(tui.Run { text: " ", style: Style { background: color } }, :ansi16)
  sent.style.background is :red | :numbered(1) | :numbered(9)
}

// The column and row of each character that has a red or bright red background with 16 colors.
fn Screen.red_spots(self) -> Set<(Int, Int)> {
  var backgrounds = List<tui.Color>(), spots = Set<(Int, Int)>()
  for spot in @rows.flat_map(row => row) { backgrounds.push_unique(spot.style.background) }
  reds = backgrounds.filter(color => is_red_in_16_colors(color))
  for row, line in @rows {
    for column, spot in line {
      if reds.has(spot.style.background) { spots.add((column, row)) }
    }
  }

  spots
}

fn head_spots(cows: [herd.Cow]) -> Set<(Int, Int)> {
  Set.of(cows.flat_map(cow => List.filled_by(3, i => (1 + 3 * cow.head.x + i, 1 + cow.head.y))))
}

test "with 16 colors, nothing is ever red but the head of a cow that's about to step" (seed: u32) {
  set_time_limit(120s)
  each_minute(seed, (screen, app, next) => {
    stepping = app.morning.herd.cows.filter(cow => cow.steps_in == 1)

    // A landing mark takes the first column of a head.
    heads =
      head_spots(stepping).filter(((column, row)) => screen.rows[row][column].char is not '*' | '+')
    expect screen.red_spots() == heads
    if next.morning.is_over() { expect Screen.of(next).red_spots().is_empty() }
  })
}

test "with 16 colors, no cow's card is red" {
  expect not is_red_in_16_colors(Screen.of(App.new(1)).rows[19][16 * each(0..5)].style.color)
}

test "with 16 colors, only the heads of Dot, Fern and Hazel are red before they step" {
  game = after_keys(65, "2")
  screen = Screen.of(game)
  expect screen.clock() == "6:01" and screen.red_spots() == head_spots(game.morning.herd.cows[2..])
  expect Screen.of(typed(game, "s")).red_spots().is_empty()
}
