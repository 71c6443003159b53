// Foretells the cows' steps from the screen alone, by the rules that the guide gives.
import ../grid { Cell, Heading }
import ../herd
import ./model { choices, companion, cow_tiles, grass, measure }
import ./playing { each_minute }
import ./reader { Screen, after_keys, guide_words, offset, typed }

// Every rule that `counts` and `foretell` go by, in the guide's words. guide.tests looks for each.
pub const step_rules: List<Text> = [
  "A cow steps ahead, left or right, to the tallest grass.",
  "These count 1 to 4. In a tie she goes ahead, or else left.",
  "Bare ground counts 0. A tie goes ahead, or else to her own left.",
  "This cow faces up, and this one down.",
  "This cow faces left, and this one right.",
  "She never steps into the pond, the fence or another cow.",
  "If all three ways are blocked, she turns around.",
  "Thirsty adds 1 to a step toward the pond, and takes as much off any other.",
  "Parched does the same with 8.",
  "Toward the pond means toward its middle cell.",
  "Lonely does the same with 1, and lost with 3, toward the nearest cow.",
  "Of those that are equally near, she goes by the next in number after her own. After 5 comes 1.",
  "She measures from her head, to the pond's middle or another cow's head,",
  "in cells across plus cells up or down. A step toward it makes that less.",
  "Cows step in the order of their numbers",
]

// Each cow as she's drawn, in the order of their numbers. A landing mark may hide a tile's first
// column, and I hide the number of the cow that I ride.
fn Screen.cows(self) -> List<herd.Cow> {
  drawn = grid.cells.filter_map(head => {
    Heading.all
      .first_where(heading => @tile(head)[1..] == cow_tiles(heading, 0).0[1..])
      .map(heading => herd.Cow {
        head,
        back: head.next(grid.opposite(heading).direction) else panic("her back is fenced off"),
        heading,
      })
  })

  List.filled_by(5, id => {
    numbered = drawn.first_where(cow => @tile(cow.back).contains("{id + 1}"))
    (numbered else drawn.first_where(cow => @tile(cow.back).has('@'))) else panic("she isn't drawn")
  })
}

// Birds and their sightings may hide some of the water.
fn Screen.pond_middle(self) -> Cell {
  water = grid.cells.filter(cell => @tile(cell) == " ~ ")
  birds =
    grid.cells.filter(cell => @tile(cell).char_list()[1] is '@' | 'S' | 'P' | 'D' | 's' | 'p' | 'd')
  [middle] = grid.cells.filter(
    cell => water.all(wet => wet.is_within(1, cell))
      and water.size + birds.count(bird => bird.is_within(1, cell)) == 9
  ) else panic("the pond's middle can't be told")
  middle
}

// What each of a cow's open steps counts. It's given only the screen, so it can't know more than a
// player does. Returns none if any of that grass is out of sight, or under a bird or a mark.
fn counts(screen: Screen, id: Size) -> List<(Cell, Int)>? {
  (cows, pond, card) = (screen.cows(), screen.pond_middle(), screen.card(id, 1))
  (head, friend) = (cows[id].head, companion(cows, id))
  thirst = if card.contains("parched") { 8 } else if card.contains("thirsty") { 1 } else { 0 }
  company = if card.contains("lost") { 3 } else if card.contains("lonely") { 1 } else { 0 }
  var open = List<(Cell, Int)>()
  for cell in choices(cows[id]) {
    if cell.is_within(1, pond) or cows.any(cow => cow.covers(cell)) { continue }
    if screen.style(cell).dim { return none }
    var count: Int = try grass.find_where(tile => tile == screen.tile(cell))
    for (pull, goal) in [(thirst, pond), (company, friend)] {
      count += if measure(cell, goal) < measure(head, goal) { pull } else { -pull }
    }

    open.push((cell, count))
  }

  open
}

// Where a cow's head will be after her step.
fn foretell(screen: Screen, id: Size) -> Cell? {
  open = try counts(screen, id)
  open.max_by(((_, count)) => count).map(((cell, _)) => cell) else screen.cows()[id].back
}

test "a parched cow goes by the pond's middle cell, and the guide says so" {
  game = after_keys(405, "qqqsqsqcccxszds2cdz2ssd2weeassx3zxxscx1")
  (screen, dot) = (Screen.of(game), game.morning.herd.cows[2])
  expect screen.clock() == "6:39" and offset(dot.head, game.morning.pasture.pond) == (1, 3)
  expect counts(screen, 2)?.map(((_, count)) => count) == [9, 11, -8]
  expect typed(game, "s").morning.herd.cows[2].heading == grid.left_of(dot.heading)
  expect guide_words().contains("its middle cell")
}

test "a lonely cow measures in cells across plus cells up or down, and the guide says so" {
  game = after_keys(65, "2")
  [_, clover, dot, fern, _] = game.morning.herd.cows
  expect offset(dot.head, clover.head) == (-4, -3) and offset(dot.head, fern.head) == (-2, 5)
  expect counts(Screen.of(game), 2)?.map(((_, count)) => count) == [1, 2, 4]
  expect typed(game, "s").morning.herd.cows[2].heading == grid.right_of(dot.heading)
  expect guide_words().contains("in cells across plus cells up or down")
}

// Returns the card of each cow whose step could be worked out, or "turns around" if she did.
fn check_steps(seed: u32, minutes_riding: Size) -> List<Text> {
  var foretold = List<Text>()
  each_minute(seed, minutes_riding: minutes_riding, (screen, app, next) => {
    // Only the first to move is sure to choose by what's on the screen now.
    id = List.filled_by(5, id => screen.card(id, 0).count("•")).find(1) else return
    cow = app.morning.herd.cows[id]
    cell = foretell(screen, id) else return
    expect next.morning.herd.cows[id].head == cell
    foretold.push(if cell == cow.back { "turns around" } else { screen.card(id, 1) })
  })

  foretold
}

test "the screen is enough to work out where a cow will step" {
  set_time_limit(120s)
  var walking = List<Text>(), riding = List<Text>()
  for seed in 0..6 {
    walking.append(check_steps(u32(seed), 4))
    riding.append(check_steps(u32(seed), 30))
  }

  expect walking.size > 150
  walking.append(check_steps(21, 4))  // No cow is boxed in during those.
  kinds = ["grazing", "drinks", "thirsty", "parched", "lonely", "lost", "turns around"]
  expect kinds.filter(kind => not (walking + riding).any(card => card.contains(kind))) == []
}

test "the screen is enough to work out steps in a morning that's drawn at random" (seed: u32) {
  set_time_limit(120s)
  expect not check_steps(seed, 30).is_empty()
}
