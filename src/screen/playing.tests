// Plays mornings and tries moves, for the tests that check every screen on the way.
import ../app { App }
import ../balance
import ../grid { Cell }
import ../morning
import ./reader { Screen }

// Plays a morning well enough to be raided, with a ride at the end of every half hour. Shows
// `check` each minute's screen, with the game before and after the next move.
pub fn each_minute(seed: u32, minutes_riding: Size = 4, check: fn(Screen, App, App)) {
  var app = App.new(seed)
  while not app.morning.is_over() {
    before = copy app
    minute = app.morning.minute
    if minute % 30 >= 30 - minutes_riding {
      app.play(:ride(app.morning.herd.nearest_to(app.morning.cell_of(:you))))
    }

    if app.morning.minute == minute { app.play(balance.choose(app, :choose_cows)) }
    if app.morning.minute == minute { app.play(:wait) }
    check(Screen.of(before), before, app)
  }
}

pub fn every_move() -> List<morning.Move> {
  walks: List<morning.Move> = grid.Direction.all.map(way => :walk(way))
  rides: List<morning.Move> = [:ride(0), :ride(1), :ride(2), :ride(3), :ride(4)]
  [morning.Move.wait] + walks + rides
}

// Where I stand once I've moved, and before any rival has. It's none if I'm on a cow's back.
pub fn end_of_move(app: App, move: morning.Move) -> Cell? {
  var birds = copy app.morning.flock
  match move {
    :wait => {}
    :walk(way) => birds.walk(:you, way, app.morning.herd) catch _ { panic("it was allowed") }
    :ride(_) => return none
  }

  if birds.egret(:you).perch is :ground(cell) { cell } else { none }
}
