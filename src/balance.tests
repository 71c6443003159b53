// Plays whole mornings with simple strategies, to check that the game rewards what it's about.
import ./app { App }
import ./flock
import ./grid { Cell, Direction }
import ./herd { Step }
import ./morning { Move }

// Each strategy adds a skill to the one before it.
pub type Strategy = stand_still | keep_ahead | read_grass | choose_cows

// Stands in the middle of where the cow's next step should send them.
fn station(app: App, id: herd.Id, strategy: Strategy) -> Cell {
  cow = app.morning.herd.cows[id]
  straight = Step { cell: cow.head.next(cow.heading.direction) else cow.head, heading: cow.heading }
  guess = app.morning.herd.choose_step(id, app.morning.pasture) else straight
  step = if strategy is :keep_ahead { straight } else { guess }
  var cell = step.cell
  for _ in 0..2 { cell = cell.next(step.heading.direction) else break }
  cell
}

// Rates a cow by what she was seen to stir, how far off she is, and whether she has a rival.
fn promise(app: App, id: herd.Id) -> Int {
  head = app.morning.herd.cows[id].head
  counts = app.outlook.stirred[id].last_items(3)
  is_taken = app.morning.rivals.any(rival => {
    cell = app.morning.cell_of(rival.bird)
    app.outlook.sees(cell) and cell.is_within(3, head)
  })

  2 * counts.sum(count => count else 1)
    - head.paces_to(app.morning.cell_of(:you))
    - if is_taken { 6 } else { 0 }
}

pub fn choose(app: App, strategy: Strategy) -> Move {
  if strategy is :stand_still { return :wait }
  here = app.morning.cell_of(:you)
  ids: [herd.Id; herd.size] = [0, 1, 2, 3, 4]
  id = if strategy is :choose_cows {
    ids.max_by(id => promise(app, id)) else 0
  } else {
    app.morning.herd.nearest_to(here)
  }

  goal = station(app, id, strategy)
  leaps = app.outlook.leaps
  best = app.morning.flock.reach(:you, app.morning.herd).min_by(
    cell => (
      -leaps.count(leap => leap.to == cell and not leap.is_high),
      -leaps.count(leap => leap.is_high and leap.to.is_within(1, cell)),
      cell.squared_distance(goal),
    )
  )
  way = Direction.all.first_where(way => here.next(way) == (best else here)) else return :wait
  :walk(way)
}

fn played(seed: u32, strategy: Strategy) -> App {
  var app = App.new(seed)
  while not app.morning.is_over() { app.play(choose(app, strategy)) }
  app
}

fn average_catch(strategy: Strategy) -> Int {
  List.filled_by(40, seed => played(u32(seed), strategy).morning.swarm.eaten_by(:you)).sum() / 40
}

test "each skill catches more" {
  set_time_limit(120s)
  [still, ahead, reading, choosing] = Strategy.all.map(strategy => average_catch(strategy)) else {
    panic("there are four strategies")
  }

  expect still < 3 and ahead > 20 and reading >= ahead + 4 and choosing >= reading + 2
}

test "ground that's been worked runs out" {
  set_time_limit(120s)
  var fresh = List<Size>(), worked = List<Size>()
  for seed in 0..10 {
    var app = App.new(u32(seed)), trodden = Set<Cell>()
    while not app.morning.is_over() {
      app.play(choose(app, :choose_cows))
      for event in app.morning.events {
        :stepped(_, hoof) = event else continue
        stirred = app.morning.swarm.leaps().count(leap => leap.from == hoof)
        if trodden.has(hoof) { worked.push(stirred) } else { fresh.push(stirred) }
        trodden.add(hoof)
      }
    }
  }

  // A second step on a cell stirs less than half as many as the first.
  expect worked.size > 100 and 2 * worked.sum() * fresh.size < fresh.sum() * worked.size
}

test "eating well brings rivals, and no two animals share a cell as they fight" {
  set_time_limit(120s)
  var raids = 0
  for seed in 0..10 {
    var app = App.new(u32(seed)), eaten = 0
    while not app.morning.is_over() {
      app.play(choose(app, :choose_cows))
      morning = app.morning
      birds = flock.Bird.all.map(bird => morning.cell_of(bird))
      cells = birds + morning.herd.cows.flat_map(cow => [cow.head, cow.back])
      expect Set.of(cells).size == cells.size

      // The catches that rivals are told of are the ones that are scored.
      eaten += morning.events.count(event => event is :caught(_))
      expect eaten == flock.Bird.all.sum(bird => morning.swarm.eaten_by(bird))
      raids += morning.events.count(event => event is :driven_off(:you, _))
    }
  }

  expect 20 <= raids <= 120
}
