// What the player can see, and remembers seeing. Cattle and the pond show from anywhere, but grass,
// leaps and other birds show only nearby.
import ./flock { Bird }
import ./grid { Cell }
import ./herd
import ./morning { Morning }
import ./pasture { Height }
import ./swarm { Leap }

const remembered_steps = 4
pub const sighting_minutes = 10

// How many grasshoppers a step stirred, or none if the step was out of sight.
pub type Stirred = Size?

pub type Pose = standing | swallowing | flapping | guarding

// Where a bird was seen, how it looked, and when.
pub data Sighting { cell: Cell, pose: Pose, minute: Size }

pub type Outlook {
  eye: Cell,
  radius: grid.Offset = 0,
  grass: Map<Cell, Height> = Map(),                         // as it was when it was last seen
  last_seen: [Sighting?; flock.size] = [none; flock.size],  // for each bird, even one in sight
  pub readonly leaps: List<Leap> = [],
  pub readonly stirred: List<List<Stirred>> = List.filled(herd.size, []),  // each cow's last steps
}

pub fn Outlook.new(morning: Morning) -> Outlook {
  claim result.is_up_to_date(morning)
  claim every bird: Bird { result.sighting_of(bird) is none }

  var outlook = Outlook { eye: morning.pasture.pond }
  outlook.look(morning)
  outlook
}

pub fn Outlook.sees(self, cell: Cell) -> Bool { cell.is_within(@radius, @eye) }

// Returns none for grass that has never been in sight.
pub fn Outlook.height_at(self, cell: Cell) -> Height? { @grass.get(cell) }

// Returns none for a bird that's in sight, or has been forgotten.
pub fn Outlook.sighting_of(self, bird: Bird) -> Sighting? {
  seen = try @last_seen[Int(bird)]
  if @sees(seen.cell) { none } else { seen }
}

// Whether it has taken in each bird that's in sight now, and has no other that it should forget.
pub spec fn Outlook.is_up_to_date(self, morning: Morning) -> Bool {
  every bird: Bird {
    if morning.flock.is_in_sight(morning.cell_of(bird), morning.herd) {
      @last_seen[Int(bird)] == seen_now(morning, bird) and @sees(morning.cell_of(bird))
    } else {
      @last_seen[Int(bird)] == @sighting_of(bird)
    }
  }
}

pub spec fn seen_now(morning: Morning, bird: Bird) -> Sighting {
  Sighting {
    cell: morning.cell_of(bird),
    pose: pose_apart_from_guarding(morning, bird),
    minute: morning.minute,
  }
}

// Whether the bird and that cell are out of sight, and 10 minutes or less have gone by.
pub spec fn still_shows(seen: Sighting, bird: Bird, morning: Morning) -> Bool {
  not morning.flock.is_in_sight(morning.cell_of(bird), morning.herd)
    and not morning.flock.is_in_sight(seen.cell, morning.herd)
    and morning.minute <= seen.minute + 10
}

spec fn remembered(before: Sighting?, bird: Bird, morning: Morning) -> Sighting? {
  if morning.flock.is_in_sight(morning.cell_of(bird), morning.herd) {
    return seen_now(morning, bird)
  }

  if before is some(seen) and still_shows(seen, bird, morning) { seen } else { none }
}

// Guarding comes first, since it's the pose that the player has to keep clear of.
pub fn pose_of(morning: Morning, bird: Bird) -> Pose {
  // The player flaps just when they'll miss the next landing.
  claim if bird is :you {
    (result is :flapping) == morning.flock.egret(:you).is_flustered
  }

  is_guard = morning.rivals.any(rival => rival.bird == bird and rival.is_guarding())
  if is_guard { :guarding } else { pose_apart_from_guarding(morning, bird) }
}

fn pose_apart_from_guarding(morning: Morning, bird: Bird) -> Pose {
  if morning.flock.egret(bird).is_flustered { return :flapping }

  // The landing that a drive costs is already over, so the player isn't shown as missing one.
  was_driven = morning.events.any(event => event is :driven_off(victim, _) and victim == bird)
  if was_driven and bird is not :you { return :flapping }
  has_eaten = morning.events.any(event => event is :caught(caught) and caught.bird == bird)
  if has_eaten { :swallowing } else { :standing }
}

// Call this once after each minute.
pub fn Outlook.look(edit self, morning: Morning) {
  claim every cell: Cell { @sees(cell) == morning.flock.is_in_sight(cell, morning.herd) }

  // Grass in sight is known as it is, and the rest as it was.
  claim every cell: Cell {
    @height_at(cell)
      == if @sees(cell) { morning.pasture.height_at(cell) } else { (old self).height_at(cell) }
  }

  // Of the grasshoppers, it has just those in the air whose leap starts or ends in sight.
  claim every leap: Leap {
    @leaps.has(leap)
      == (morning.swarm.hoppers.has(:leaping(leap)) and (@sees(leap.from) or @sees(leap.to)))
  }

  // A sighting is just what was last seen of that bird, for as long as that still shows.
  claim @is_up_to_date(morning)
  claim every bird: Bird {
    @sighting_of(bird)
      == if old @last_seen[Int(bird)] is some(seen) and still_shows(seen, bird, morning) {
        seen
      } else {
        none
      }
  }

  (@eye, @radius) = (morning.cell_of(:you), flock.sight_from(morning.flock.egret(:you).perch))
  proof grid.has_every_cell()
  for at, cell in grid.cells {
    invariant every other: Cell {
      @grass.get(other)
        == if grid.cells[..at].has(other) and @sees(other) {
          morning.pasture.height_at(other)
        } else {
          (old @grass).get(other)
        }
    }

    if @sees(cell) { @grass[cell] = morning.pasture.height_at(cell) }
  }

  for at, bird in Bird.all {
    invariant every other: Bird {
      @last_seen[Int(other)]
        == if Int(other) < at {
          remembered(old @last_seen[Int(other)], other, morning)
        } else {
          old @last_seen[Int(other)]
        }
    }

    @look_for(bird, morning)
  }

  leaps = morning.swarm.leaps()
  @leaps = leaps.filter(leap => @sees(leap.from) or @sees(leap.to))
  for event in morning.events {
    :stepped(id, hoof) = event else continue
    count: Stirred = if @sees(hoof) { leaps.count(leap => leap.from == hoof) } else { none }
    @stirred[id].push(count)
    if @stirred[id].size > remembered_steps { _ = @stirred[id].remove(0) }
  }
}

fn Outlook.look_for(edit self, bird: Bird, morning: Morning) {
  cell = morning.cell_of(bird)
  if @sees(cell) {
    // The screen mustn't tell the player that a rival is guarding once it's out of sight.
    pose = pose_apart_from_guarding(morning, bird)
    @last_seen[Int(bird)] = Sighting { cell, pose, minute: morning.minute }
  } else if @last_seen[Int(bird)] is some(seen)
      and (@sees(seen.cell) or morning.minute - seen.minute > sighting_minutes) {
    @last_seen[Int(bird)] = none
  }
}
