import arrays
import ./flock { Egret }

// Cow 0 faces east from (10, 8), and the others are in a corner.
const cattle = Herd {
  cows: [grazing(10, 8), grazing(1, 0), grazing(1, 1), grazing(1, 2), grazing(1, 3)],
}

fn grazing(x: grid.Column, y: grid.Row) -> Cow {
  Cow { head: Cell { x, y }, back: Cell { x: x - 1, y }, heading: :east }
}

fn at(x: grid.Column, y: grid.Row) -> Cell { Cell { x, y } }

fn flock_with(you: Cell, sedge: Cell, pike: Cell = at(25, 17)) -> Flock {
  cells = [you, sedge, pike, at(24, 17)]
  Flock { egrets: arrays.map(cells, cell => Egret { perch: :ground(cell) }) }
}

test "a rival walks around its cow to stand ahead of her" {
  var birds = flock_with(you: at(0, 17), sedge: at(6, 8)), rival = Rival.new(:sedge, 0)
  for _ in 0..8 {
    rival.act(edit birds, cattle, [])
    expect not cattle.covers(birds.cell_of(:sedge, cattle))
  }

  expect birds.cell_of(:sedge, cattle) == at(13, 8)
}

test "it steps under the most that are landing, unless another bird is there first" {
  (you, expected) = each((at(0, 17), at(12, 7)), (at(12, 7), at(12, 9)))
  var birds = flock_with(you, sedge: at(13, 8)), rival = Rival.new(:sedge, 0)
  leaps = [at(12, 9), at(12, 7), at(12, 7)].map(to => Leap { from: at(11, 8), to, is_high: false })
  rival.act(edit birds, cattle, leaps)
  expect birds.cell_of(:sedge, cattle) == expected
}

test "it tries another cow after a quarter of an hour without a catch" {
  var rival = Rival.new(:sedge, 4)
  for _ in 0..10 { rival.watch([]) }
  rival.watch([Catch { bird: :sedge, cell: at(1, 1) }])
  for _ in 0..14 { rival.watch([]) }
  expect rival.cow == 4
  rival.watch([])
  expect rival.cow == 0
}
