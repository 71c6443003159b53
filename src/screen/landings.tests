// Which landings I miss, and how the screen shows that.
import ../app { App }
import ./playing { each_minute, end_of_move, every_move }
import ./reader { Screen, after_keys, tile_from_me, typed }

fn my_catches(game: App) -> Size {
  game.morning.events.count(event => event is :caught(caught) and caught.bird == :you)
}

// Tries every move that ends on a `*`, and returns what the guide says of each one's landing.
fn check_landings(screen: Screen, game: App) -> List<Text> {
  var outcomes = List<Text>()
  for move in every_move() {
    var next = copy game
    next.play(move)
    if next.refusal is not none { continue }
    end = end_of_move(game, move) else continue
    if not screen.tile(end).has('*') { continue }
    outcome = if screen.tile(game.morning.cell_of(:you)).ends_with("@/") {
      "nudged"
    } else if game.morning.flock.egret(:you).perch is :riding(_) {
      "got down"
    } else if next.morning.events.any(event => event is :driven_off(:you, _)) {
      "driven off"
    } else {
      "caught"
    }

    expect (my_catches(next) > 0) == (outcome == "caught")
    outcomes.push(outcome)
  }

  outcomes
}

test "I miss a landing just when the screen and the guide say that I will" {
  set_time_limit(120s)
  var outcomes = Set<Text>()
  for seed in 0..10 {
    each_minute(u32(seed), (screen, game, _) => outcomes.extend(check_landings(screen, game)))
  }

  expect outcomes == Set.of(["nudged", "got down", "driven off", "caught"])
}

test "when I've only been driven off, I'm drawn standing, and catch the next landing" {
  game = after_keys(360, "qzessaxdaxqc")
  screen = Screen.of(game)
  expect screen.clock() == "6:12" and screen.news().starts_with("Duke drives you off!")
  expect tile_from_me(game, 0, 0) == "(@>" and my_catches(typed(game, "q")) == 1
}

test "when a hoof has nudged me, I'm drawn flapping, and miss the next landing" {
  game = after_keys(63, "wwew")
  screen = Screen.of(game)
  expect screen.clock() == "6:04" and screen.news() == "Clover nearly treads on you!"
  expect tile_from_me(game, 0, 0) == `\@/` and tile_from_me(game, 1, 0).has('*')
  expect my_catches(typed(game, "d")) == 0
}

test "when I've been both driven off and nudged, I'm drawn flapping" {
  game = after_keys(97, "qqzaaqaqaeddcdwxddxxzaaawedqczsza")
  screen = Screen.of(game)
  expect screen.clock() == "6:33" and tile_from_me(game, 0, 0) == `\@/`
  expect screen.news().contains("drives you off!") and screen.news().contains("treads on you!")
}
