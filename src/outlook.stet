// What the player can see, and remembers seeing. Cattle and the pond show from anywhere, but grass,
// leaps and other birds show only nearby.
import ./flock
import ./grid { Cell }
import ./herd
import ./morning { Morning }
import ./pasture { Height }
import ./swarm { Leap }

const remembered_steps = 4

// How many grasshoppers a step stirred, or none if the step was out of sight.
pub type Stirred = Size?

pub type Outlook {
  eye: Cell,
  radius: grid.Offset = 0,
  grass: Map<Cell, Height> = Map(),  // as it was when it was last seen
  pub readonly leaps: List<Leap> = [],
  pub readonly stirred: List<List<Stirred>> = List.filled(herd.size, []),  // each cow's last steps
}

pub fn Outlook.new(morning: Morning) -> Outlook {
  var outlook = Outlook { eye: morning.pasture.pond }
  outlook.look(morning)
  outlook
}

pub fn Outlook.sees(self, cell: Cell) -> Bool { cell.is_within(@radius, @eye) }

// Returns none for grass that has never been in sight.
pub fn Outlook.height_at(self, cell: Cell) -> Height? { @grass.get(cell) }

// Call this once after each minute.
pub fn Outlook.look(edit self, morning: Morning) {
  claim every cell: Cell { @sees(cell) == morning.flock.is_in_sight(cell, morning.herd) }

  // Grass in sight is known as it is, and the rest as it was.
  claim every cell: Cell {
    @height_at(cell)
      == if @sees(cell) { morning.pasture.height_at(cell) } else { (old self).height_at(cell) }
  }

  // Of the grasshoppers, it has just those in the air whose leap starts or ends in sight.
  claim every leap: Leap {
    @leaps.has(leap)
      == (morning.swarm.hoppers.has(:leaping(leap)) and (@sees(leap.from) or @sees(leap.to)))
  }

  (@eye, @radius) = (morning.cell_of(:you), flock.sight_from(morning.flock.egret(:you).perch))
  proof grid.has_every_cell()
  for at, cell in grid.cells {
    invariant every other: Cell {
      @grass.get(other)
        == if grid.cells[..at].has(other) and @sees(other) {
          morning.pasture.height_at(other)
        } else {
          (old @grass).get(other)
        }
    }

    if @sees(cell) { @grass[cell] = morning.pasture.height_at(cell) }
  }

  leaps = morning.swarm.leaps()
  @leaps = leaps.filter(leap => @sees(leap.from) or @sees(leap.to))
  for event in morning.events {
    :stepped(id, hoof) = event else continue
    count: Stirred = if @sees(hoof) { leaps.count(leap => leap.from == hoof) } else { none }
    @stirred[id].push(count)
    if @stirred[id].size > remembered_steps { _ = @stirred[id].remove(0) }
  }
}
