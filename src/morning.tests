import ./app { App, after_waiting }
import ./field
import ./herd { Cow, facing_east }

// A morning in which cow 0 is about to step east from (10, 8), and the other animals are dozing.
fn staged(you: Cell) -> Morning {
  // That isn't a rival's corner, or among the cows.
  require you.y < 17 and you != Cell { x: 25, y: 0 } and not (9 <= you.x <= 10 and you.y >= 8)

  var morning = Morning.new(1)
  morning.pasture = Pasture.level(2, Cell { x: 20, y: 14 })
  for id, edit cow in morning.herd.cows {
    cow = if id == 0 { facing_east(10, 8) } else { Cow { ..facing_east(10, 9 + id), steps_in: 99 } }
  }

  morning.swarm = Swarm.hiding_at([])
  morning.rivals = []
  morning.flock = Flock.arriving(morning.pasture.pond)
  morning.flock.egrets[0] = Egret { perch: :ground(you) }
  morning
}

// The same morning, but with that rival standing on `cell`, and guarding for that many minutes.
pub fn with_guard(take morning: Morning, bird: Bird, cell: Cell, minutes: Size) -> Morning {
  morning.flock.place(bird, cell)
  morning.rivals = morning.rivals.map(other => if other.bird == bird {
    rival.guarding_for(other, minutes)
  } else {
    other
  })

  morning
}

pub fn with_swarm(take morning: Morning, take hoppers: Swarm) -> Morning {
  morning.swarm = hoppers
  morning
}

// `==` can't compare the dice.
pub fn is_same(a: Morning, b: Morning) -> Bool {
  (a.pasture, a.first_grass, a.herd, a.flock) == (b.pasture, b.first_grass, b.herd, b.flock)
    and (a.swarm, a.rivals, a.minute, a.events) == (b.swarm, b.rivals, b.minute, b.events)
    and a.rng.stand_in() == b.rng.stand_in()
}

// The cows stand nose to tail from (1, 8) to (10, 8), I'm riding the hindmost, and Duke is
// guarding.
pub fn riding_a_line_of_cows(guard: Cell) -> Morning {
  var morning = staged(Cell { x: 1, y: 7 })
  for id, edit cow in morning.herd.cows { cow = Cow { ..facing_east(2 * id + 2, 8), steps_in: 99 } }

  morning.flock.egrets[0] = Egret { perch: :riding(0) }
  morning.rivals = [Rival.new(:duke, 0)]
  with_guard(morning, :duke, guard, 15)
}

// One grasshopper, which will land on `cell` in the next minute.
fn landing_on(cell: Cell) -> Swarm {
  swarm.in_the_air([swarm.Leap { from: Cell { x: 0, y: 0 }, to: cell, is_high: false }])
}

test "a move takes a minute, and one that's refused takes none" {
  var morning = staged(Cell { x: 1, y: 5 })
  morning.play(:walk(:west))
  expect morning.play(:walk(:west)) fails :fenced
  morning.play(:wait)
  expect morning.cell_of(:you) == Cell { x: 0, y: 5 } and morning.minute == 2
}

test "an egret can't walk through either end of a cow" {
  var morning = staged(Cell { x: 10, y: 7 })
  expect morning.play(:walk(each(:south, :south_west))) fails :cow_in_the_way
}

test "an egret can't walk into another" {
  var morning = staged(Cell { x: 24, y: 0 })
  expect morning.play(:walk(:east)) fails :bird_in_the_way(:sedge)
}

test "a cow steps where she likes, and an egret that's underfoot is flustered for a minute" {
  hoof = Cell { x: 11, y: 8 }
  var morning = staged(hoof)
  morning.play(:wait)
  you = morning.flock.egret(:you)
  expect morning.herd.cows[0].head == hoof
    and morning.events == [:stepped(0, hoof), :nearly_trodden(:you, 0)]
  expect you.is_flustered and morning.cell_of(:you).paces_to(hoof) == 1
  morning.play(:wait)
  expect not morning.flock.egret(:you).is_flustered
}

test "of two cows that want one cell, the one with the lower number gets it" {
  (first, second) = each((0, 1), (1, 2), (2, 3), (3, 4))
  wanted = Cell { x: 11, y: 3 }
  var morning = staged(Cell { x: 0, y: 0 })
  morning.pasture.plant(wanted, 4)
  morning.herd.cows[first] = facing_east(10, 3)
  morning.herd.cows[second] = Cow {
    head: Cell { x: 12, y: 3 },
    back: Cell { x: 13, y: 3 },
    heading: :west,
  }

  morning.play(:wait)
  expect morning.herd.cows[first].head == wanted
  expect morning.herd.cows[second].head == Cell { x: 12, y: 4 }
}

test "a grasshopper that a step stirs can be caught by the next moves" {
  var morning = staged(Cell { x: 13, y: 8 })
  morning.swarm = Swarm.hiding_at([Cell { x: 11, y: 8 }])
  morning.rng = random.new(each(0..20))
  morning.play(:wait)
  [leap] = morning.swarm.leaps() else panic("it didn't leap")
  way = Direction.all.first_where(way => Cell { x: 13, y: 8 }.next(way) == leap.to)
  morning.play(if way is some(direction) { :walk(direction) } else { :wait })
  if leap.is_high { morning.play(:wait) }
  expect morning.swarm.eaten_by(:you) == 1
  expect morning.events == [:caught(Catch { bird: :you, cell: leap.to })]
}

test "a rider is carried along, and catches nothing" {
  var morning = staged(Cell { x: 10, y: 7 })
  morning.swarm = Swarm.hiding_at(grid.cells + grid.cells)
  for _ in 0..30 {
    morning.play(:ride(0))
    expect morning.cell_of(:you) == morning.herd.cows[0].back
  }

  expect morning.swarm.eaten_by(:you) == 0 and morning.herd.cows[0].back != Cell { x: 9, y: 8 }
}

test "a cow that's too far to reach from the ground can be reached from a back" {
  var morning = staged(Cell { x: 10, y: 7 })
  expect morning.play(:ride(4)) fails :too_far(4)
  morning.play(:ride(0))
  morning.play(:ride(4))
  expect morning.flock.egret(:you).perch == :riding(4)
}

test "a rider gets down past the cow's head, too late for what's landing" {
  var morning = staged(Cell { x: 10, y: 7 })
  morning.swarm = Swarm.hiding_at(List.filled(50, Cell { x: 11, y: 8 }))
  morning.play(:ride(0))
  down = Cell { x: 12, y: 8 }
  expect morning.swarm.leaps().any(leap => leap.to == down and not leap.is_high)
  morning.play(:walk(:east))
  expect morning.flock.egret(:you).perch == :ground(down) and morning.swarm.eaten_by(:you) == 0
}

test "a rider can't get down past a head that's against the fence" {
  var morning = staged(Cell { x: 23, y: 4 })
  morning.herd.cows[0] = Cow { ..facing_east(25, 4), steps_in: 9 }
  morning.play(:ride(0))
  expect morning.play(:walk(:east)) fails :fenced
  expect morning.flock.egret(:you).perch == :riding(0)
}

test "no two animals ever stand in one place" (seed: u32, moves: List<Move>) {
  var morning = Morning.new(seed)
  for move in moves {
    morning.play(move) catch _ {}
    birds = morning.flock.egrets.filter_map(egret => {
      if egret.perch is :ground(cell) { cell } else { none }
    })

    cells = birds + morning.herd.cows.flat_map(cow => [cow.head, cow.back])
    expect Set.of(cells).size == cells.size
  }
}

test "rivals are moved by what's eaten, and not by what's hidden" (seed: u32) {
  // The pond's grasshoppers can't be stirred, so all that they could change is a rival's opinion.
  var plain = Morning.new(seed), baited = Morning.new(seed)
  plain.swarm = Swarm.hiding_at(grid.cells)
  baited.swarm = Swarm.hiding_at(grid.cells + List.filled(100, baited.pasture.pond))
  for _ in 0..40 {
    plain.play(:wait)
    baited.play(:wait)
    expect plain.flock == baited.flock and plain.herd == baited.herd
  }
}

test "the morning ends after three hours" {
  var morning = after_waiting(App.new(1), 180).morning
  expect morning.is_over()
  expect morning.play(:wait) fails :too_late
}

test "the cattle take no notice of birds or grasshoppers" (seed: u32, moves: List<Move>) {
  var busy = Morning.new(seed), quiet = Morning.new(seed)
  (quiet.swarm, quiet.rivals) = (Swarm.hiding_at([]), [])
  for move in moves {
    busy.play(move) catch _ { continue }
    quiet.play(:wait)
    expect busy.herd == quiet.herd
  }
}

test "a mark doesn't give away a rival that's standing on it out of sight" {
  mark = Cell { x: 2, y: 2 }
  pictures = [mark, Cell { x: 25, y: 0 }].map(sedge => {
    var morning = staged(Cell { x: 0, y: 8 })
    morning.flock.place(:sedge, sedge)
    morning.swarm =
      swarm.in_the_air([swarm.Leap { from: Cell { x: 2, y: 5 }, to: mark, is_high: true }])
    field.drawn(app.showing(morning)).text()
  })

  expect pictures[0] == pictures[1] and pictures[0].contains(" + ")
}

test "a field that's full of hidden grasshoppers looks just like an empty one" (seed: u32) {
  pictures = [grid.cells, List<Cell>()].map(homes => {
    var morning = Morning.new(seed)
    morning.play(:ride(1))
    morning.swarm = Swarm.hiding_at(homes)
    field.drawn(app.showing(morning)).runs()
  })

  expect pictures[0] == pictures[1]
}

test "a rival sees my catch from its own place, and not from another bird's" {
  // One rival is two cells from me, and the others are across the field.
  you = Cell { x: 18, y: 2 }
  near = each(Bird.sedge, Bird.pike, Bird.duke)
  var morning = staged(you)
  morning.rivals = Morning.new(1).rivals
  for bird, x in Map.of_pairs([(Bird.sedge, 0), (Bird.pike, 2), (Bird.duke, 4)]) {
    morning.flock.place(bird, Cell { x: if bird == near { 16 } else { x }, y: 2 })
  }

  morning.swarm = landing_on(you)
  morning.play(:wait)
  for rival in morning.rivals {
    seen = rival.memory.map(it => it.caught)
    expect seen == if rival.bird == near { [Catch { bird: :you, cell: you }] } else { [] }
  }
}

test "rivals move before grasshoppers land, and the smaller of two gets there first" {
  (smaller, bigger) = each((Bird.sedge, Bird.pike), (Bird.sedge, Bird.duke), (Bird.pike, Bird.duke))
  mark = Cell { x: 18, y: 4 }
  var morning = staged(Cell { x: 0, y: 0 })
  morning.rivals = Morning.new(1).rivals
  morning.flock.place(smaller, Cell { x: 17, y: 4 })
  morning.flock.place(bigger, Cell { x: 19, y: 4 })
  morning.swarm = landing_on(mark)
  morning.play(:wait)
  expect morning.swarm.hoppers == [:eaten(smaller)] and morning.cell_of(smaller) == mark
}

test "I move before the rivals do" {
  mark = Cell { x: 18, y: 4 }
  var morning = staged(Cell { x: 17, y: 4 })
  morning.rivals = Morning.new(1).rivals
  morning.flock.place(:duke, Cell { x: 19, y: 4 })
  morning.swarm = landing_on(mark)
  morning.play(:walk(:east))
  expect morning.swarm.hoppers == [:eaten(:you)]
}

test "a grasshopper lands before a hoof comes down on its cell" {
  hoof = Cell { x: 11, y: 8 }
  var waiting = staged(hoof), away = staged(Cell { x: 0, y: 0 })
  (waiting.swarm, away.swarm) = (landing_on(hoof), landing_on(hoof))
  waiting.play(:wait)
  away.play(:wait)
  expect waiting.swarm.hoppers == [:eaten(:you)]
  expect away.swarm.leaps().map(leap => leap.from) == [hoof]
}

// Duke is beside me, and has just seen me eat four. The cows are all dozing.
fn about_to_be_raided() -> Morning {
  you = Cell { x: 18, y: 4 }
  var morning = staged(you), duke = Rival.new(:duke, 0)
  morning.herd.cows[0].steps_in = 99
  duke.watch(List.filled(4, Catch { bird: :you, cell: you }), you, 0)
  morning.rivals = [duke]
  morning.flock.place(:duke, Cell { x: 19, y: 4 })
  morning
}

test "a rival that drives me off my mark eats what I was waiting for" {
  var morning = about_to_be_raided()
  morning.swarm = landing_on(morning.cell_of(:you))
  morning.play(:wait)
  expect morning.events.has(:driven_off(:you, :duke)) and morning.swarm.hoppers == [:eaten(:duke)]
}

// How many different grasshoppers come down from a leap before nine o'clock, if no bird eats them.
// The cows take no notice of birds, so however well I play, I can't eat more than that.
fn stirred_in_time(seed: u32) -> Size {
  var morning = Morning.new(seed), landed = Set<Int>()
  morning.rivals = []
  while not morning.is_over() {
    for i, hopper in morning.swarm.hoppers {
      if hopper is :leaping(leap) and not leap.is_high { landed.add(i) }
    }

    morning.play(:wait)
  }

  landed.size
}

test "the herd stirs enough to win, even where it wanders over poor ground" {
  expect stirred_in_time(each(30269, 46855, 52171, 62221, 85210, 91391, 95832)) >= 35
}

test "in any morning the herd stirs two feasts' worth" (seed: u32) {
  expect stirred_in_time(seed) >= 100
}

// The first swarm of each of these reaches 100 only by the steps of the last minute or two.
test "grasshoppers that are stirred too late to land don't count toward the two feasts" {
  expect stirred_in_time(each(1268, 2164, 4908, 7017, 12889)) >= 100
}

// A poor morning is rare enough that a hundred drawn seeds could miss it.
test "the herd stirs two feasts' worth in each of the first mornings" {
  set_time_limit(120s)
  expect List.filled_by(400, seed => u32(seed)).filter(seed => stirred_in_time(seed) < 100) == []
}

// Whether I'm driven off if I wait for a minute beside Duke.
fn is_guarding(take morning: Morning) -> Bool {
  morning.flock.place(:you, morning.flock.reach(:duke, morning.herd)[1])
  morning.play(:wait)
  morning.events.has(:driven_off(:you, :duke))
}

test "a rival is still guarding in the fifteenth minute after it drove me off" {
  var morning = about_to_be_raided()
  morning.play(:wait)
  expect morning.events.has(:driven_off(:you, :duke))
  for _ in 0..14 { morning.play(:wait) }
  expect is_guarding(morning)
}

// In how many of the next 30 minutes that holds as the minute begins, if I wait.
fn minutes_of(take morning: Morning, holds: fn(Morning) -> Bool) -> Size {
  var count = 0
  for _ in 0..30 {
    if holds(morning) { count += 1 }
    morning.play(:wait)
  }

  count
}

test "a rival guards for 15 played minutes, whether or not I was there, and whether or not it ate" {
  var morning = about_to_be_raided()
  if each(false, true) { morning.flock.place(:you, Cell { x: 0, y: 0 }) }
  morning.play(:wait)
  if each(false, true) { morning.swarm = landing_on(morning.cell_of(:duke)) }
  expect minutes_of(morning, now => is_guarding(now)) == 15
}

test "a rival remembers a catch, and stays with its cow after one, for 15 played minutes" {
  var morning = staged(Cell { x: 0, y: 0 })
  morning.rivals = [Rival.new(:duke, 0)]
  morning.swarm = landing_on(morning.cell_of(:duke))
  morning.play(:wait)
  expect minutes_of(morning, now => not now.rivals[0].memory.is_empty()) == 15
  expect minutes_of(morning, now => now.rivals[0].cow == 0) == 15
}

test "overnight, each cell keeps the grasshoppers that were in it or on their way to it" (
  seed: u32,
) {
  dusk = after_waiting(App.new(seed), 180).morning
  var dawn = copy dusk
  dawn.pass_night()
  expect grid.cells.all(cell => dawn.swarm.left_at(cell) == dusk.swarm.left_at(cell))
  expect dawn.swarm.leaps() == [] and Bird.all.all(bird => dawn.swarm.eaten_by(bird) == 0)
  expect dawn.herd == dusk.herd and dawn.rng.stand_in() == dusk.rng.stand_in()
  expect dawn.rivals == Morning.new(seed).rivals and dawn.minute == 0 and dawn.events == []
}

test "a grasshopper that's in the air at nine isn't caught by the bird that's under it" {
  you = Cell { x: 18, y: 4 }
  var morning = staged(you)
  morning.swarm = swarm.in_the_air([
    swarm.Leap { from: Cell { x: 16, y: 4 }, to: you, is_high: each(false, true) },
  ])
  morning.pass_night()
  expect morning.swarm.hoppers == [:hidden(you)]
}

test "grass grows by 1 a night, up to its height on the first dawn and not the last" {
  first = Morning.new(43).pasture
  var morning = after_waiting(App.new(43), 180).morning
  grazed = copy morning.pasture
  for nights in 1..=5 {
    morning.pass_night()
    for cell in grid.cells {
      expect morning.pasture.height_at(cell)
        == min(grazed.height_at(cell) + nights, first.height_at(cell))
    }
  }

  expect morning.pasture == first and grazed != first
}

test "a rival whose corner a cow covers takes the nearest free cell, the topmost in a tie" {
  // Each cow's back and head, and where the rival starts.
  (bird, cows, start) = each(
    (Bird.pike, [((25, 16), (25, 17)), ((5, 5), (6, 5))], (24, 17)),
    (Bird.pike, [((24, 17), (25, 17)), ((5, 5), (6, 5))], (25, 16)),
    (Bird.pike, [((25, 17), (25, 16)), ((23, 17), (24, 17))], (24, 16)),
    (Bird.pike, [((25, 17), (25, 16)), ((24, 16), (24, 17))], (25, 15)),
    (Bird.sedge, [((25, 0), (25, 1)), ((24, 0), (24, 1))], (23, 0)),
    (Bird.duke, [((0, 17), (0, 16)), ((1, 17), (1, 16))], (0, 15)),
    (Bird.duke, [((1, 17), (2, 17)), ((0, 16), (0, 15))], (0, 17)),
  )
  var morning = staged(Cell { x: 0, y: 0 })
  for id, (back, head) in cows {
    morning.herd.cows[id].back = Cell { x: back.0, y: back.1 }
    morning.herd.cows[id].head = Cell { x: head.0, y: head.1 }
  }

  morning.pass_night()
  var expected = Flock.arriving(morning.pasture.pond)
  expected.place(bird, Cell { x: start.0, y: start.1 })
  expect morning.flock == expected
}
