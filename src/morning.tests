import ./herd { Cow }

// A morning in which cow 0 is about to step east from (10, 8), and the others are dozing.
fn staged(you: Cell) -> Morning {
  var morning = Morning.new(1)
  morning.pasture = Pasture.level(2, Cell { x: 20, y: 14 })
  for id, edit cow in morning.herd.cows {
    y = if id == 0 { 8 } else { 9 + id }
    head = Cell { x: 10, y }
    cow = Cow {
      head,
      back: Cell { x: 9, y },
      heading: :east,
      steps_in: if id == 0 { 1 } else { 99 },
    }
  }

  morning.swarm = Swarm.hiding_at([])
  morning.flock.egrets[0] = Egret { cell: you }
  morning
}

test "a move takes a minute, and one that's refused takes none" {
  var morning = staged(Cell { x: 1, y: 5 })
  morning.play(:walk(:west))
  expect morning.play(:walk(:west)) fails :fenced
  morning.play(:wait)
  expect morning.flock.egret(:you).cell == Cell { x: 0, y: 5 } and morning.minute == 2
}

test "an egret can't walk through either end of a cow" {
  var morning = staged(Cell { x: 10, y: 7 })
  expect morning.play(:walk(each(:south, :south_west))) fails :cow_in_the_way
}

test "a cow steps where she likes, and an egret that's underfoot is flustered for a minute" {
  hoof = Cell { x: 11, y: 8 }
  var morning = staged(hoof)
  morning.play(:wait)
  you = morning.flock.egret(:you)
  expect morning.herd.cows[0].head == hoof
    and morning.events == [:stepped(0, hoof), :nearly_trodden(:you, 0)]
  expect you.is_flustered and you.cell.paces_to(hoof) == 1
  morning.play(:wait)
  expect not morning.flock.egret(:you).is_flustered
}

test "a grasshopper that a step stirs can be caught by the next moves" {
  var morning = staged(Cell { x: 13, y: 8 })
  morning.swarm = Swarm.hiding_at([Cell { x: 11, y: 8 }])
  morning.rng = random.new(each(0..20))
  morning.play(:wait)
  [leap] = morning.swarm.leaps() else panic("it didn't leap")
  way = Direction.all.first_where(way => Cell { x: 13, y: 8 }.next(way) == leap.to)
  morning.play(if way is some(direction) { :walk(direction) } else { :wait })
  if leap.is_high { morning.play(:wait) }
  expect morning.swarm.eaten_by(:you) == 1
  expect morning.events == [:caught(Catch { bird: :you, cell: leap.to })]
}

test "no two animals ever stand in one place" (seed: u32, moves: List<Move>) {
  var morning = Morning.new(seed)
  for move in moves {
    morning.play(move) catch _ {}
    birds = morning.flock.egrets.map(egret => egret.cell)
    cells = birds + morning.herd.cows.flat_map(cow => [cow.head, cow.back])
    expect Set.of(cells).size == cells.size
  }
}
