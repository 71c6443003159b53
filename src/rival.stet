// The bigger egrets. They're never shown the grass or what's hiding in it.
import ./flock { Bird, Flock }
import ./grid { Cell }
import ./herd { Cow, Herd }
import ./swarm { Catch, Leap }

const patience = 15  // how many minutes without a catch make a rival try another cow
const lead = 3       // how far ahead of its cow a rival tries to stand

pub type Rival {
  pub readonly bird: Bird,
  pub readonly cow: herd.Id,  // the one that it follows
  hungry_minutes: Size = 0,
}

pub fn Rival.new(bird: Bird, cow: herd.Id) -> Rival { Rival { bird, cow } }

// Takes in a minute's catches.
pub fn Rival.watch(edit self, catches: [Catch]) {
  @hungry_minutes = if catches.any(caught => caught.bird == @bird) {
    0
  } else {
    @hungry_minutes + 1
  }

  if @hungry_minutes >= patience { (@cow, @hungry_minutes) = ((@cow + 1) % herd.size, 0) }
}

// A rival can't read the grass, so it expects its cow to keep straight on.
fn station(cow: Cow) -> Cell {
  var cell = cow.head
  for _ in 0..lead { cell = cell.next(cow.heading.direction) else break }
  cell
}

// Steps under a leap if one is in reach, and otherwise toward its station.
pub fn Rival.act(self, edit birds: Flock, cattle: Herd, leaps: [Leap]) {
  goal = station(cattle.cows[@cow])
  choices = birds.reach(@bird, cattle)
  best = choices.min_by(
    cell => (
      -leaps.count(leap => leap.to == cell and not leap.is_high),
      -leaps.count(leap => leap.to == cell),
      cell.squared_distance(goal),
    )
  )
  birds.place(@bird, best else panic("it can always stay where it is"))
}
