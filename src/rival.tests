import ./herd { facing_east }

// Cow 0 faces east from (10, 8), and the others are in a corner.
const cattle = Herd {
  cows: [
    facing_east(10, 8),
    facing_east(1, 0),
    facing_east(1, 1),
    facing_east(1, 2),
    facing_east(1, 3),
  ],
}

fn at(x: grid.Column, y: grid.Row) -> Cell { Cell { x, y } }

fn flock_with(you: Cell, sedge: Cell, pike: Cell = at(25, 17)) -> Flock {
  Flock.standing([you, sedge, pike, at(24, 17)])
}

pub fn guarding_for(rival: Rival, minutes: Size) -> Rival { Rival { ..rival, guards_for: minutes } }

test "a rival walks around its cow to stand ahead of her" {
  var birds = flock_with(you: at(0, 17), sedge: at(6, 8)), rival = Rival.new(:sedge, 0)
  for _ in 0..8 {
    _ = rival.act(edit birds, cattle, [])
    expect not cattle.covers(birds.cell_of(:sedge, cattle))
  }

  expect birds.cell_of(:sedge, cattle) == at(13, 8)
}

test "it steps under the most that are landing, unless another bird is there first" {
  (you, expected) = each((at(0, 17), at(12, 7)), (at(12, 7), at(12, 9)))
  var birds = flock_with(you, sedge: at(13, 8)), rival = Rival.new(:sedge, 0)
  leaps = [at(12, 9), at(12, 7), at(12, 7)].map(to => Leap { from: at(11, 8), to, is_high: false })
  _ = rival.act(edit birds, cattle, leaps)
  expect birds.cell_of(:sedge, cattle) == expected
}

test "it tries another cow after a quarter of an hour without a catch" {
  var rival = Rival.new(:sedge, 4)
  for _ in 0..10 { rival.watch([], at(0, 0), 0) }
  rival.watch([Catch { bird: :sedge, cell: at(1, 1) }], at(1, 1), 0)
  for _ in 0..14 { rival.watch([], at(0, 0), 0) }
  expect rival.cow == 4
  rival.watch([], at(0, 0), 0)
  expect rival.cow == 0
}

fn meal(bird: Bird, cell: Cell, count: Size) -> List<Catch> {
  List.filled(count, Catch { bird, cell })
}

// Pike is following another cow, and has seen these catches from (18, 8).
fn pike_who_saw(catches: [Catch]) -> Rival {
  var pike = Rival.new(:pike, 3)
  pike.watch(catches, at(18, 8), 0)
  pike
}

test "it wants the place of a smaller bird that it saw eat four more than itself" {
  spot = Catch { bird: :you, cell: at(13, 8) }
  expect pike_who_saw(meal(:you, spot.cell, 3)).coveted() is none
  expect pike_who_saw(meal(:you, spot.cell, 4)).coveted() == spot
  expect pike_who_saw(meal(:you, spot.cell, 4) + meal(:pike, at(18, 8), 1)).coveted() is none
  expect pike_who_saw(meal(:you, spot.cell, 4) + meal(:sedge, at(20, 8), 5)).coveted()?.bird
    == :sedge
  expect pike_who_saw(meal(:duke, spot.cell, 9)).coveted() is none
}

test "catches count for nothing if they're out of sight, scattered or long ago" {
  expect pike_who_saw(meal(:you, at(11, 8), 9)).coveted() is none
  expect pike_who_saw(meal(:you, at(13, 8), 2) + meal(:you, at(23, 8), 2)).coveted() is none

  var pike = pike_who_saw(meal(:you, at(12, 8), 9))
  pike.watch([], at(18, 8), 14)
  expect pike.coveted() is not none
  pike.watch([], at(18, 8), 15)
  expect pike.coveted() is none
}

test "it walks over, takes the place and the cow, and guards them for a while" {
  var birds = flock_with(you: at(13, 8), sedge: at(0, 17), pike: at(18, 8))
  var pike = pike_who_saw(meal(:you, at(13, 8), 4))
  for _ in 0..4 { expect pike.act(edit birds, cattle, []) is none }
  expect pike.act(edit birds, cattle, []) == :you
  expect birds.cell_of(:pike, cattle) == at(13, 8) and pike.cow == 0
  expect birds.egret(:you).is_flustered and not birds.cell_of(:you, cattle).is_within(3, at(13, 8))

  for minute in 1..=20 {
    birds.place(:you, at(14, 9))
    expect (pike.act(edit birds, cattle, []) == :you) == (minute <= 15)
    pike.watch(meal(:pike, at(13, 8), 1), at(13, 8), minute)
  }
}

test "it goes to where it saw the catches, and not after a bird that has left or is riding" {
  var birds = flock_with(you: at(13, 8), sedge: at(0, 17), pike: at(18, 8))
  var pike = pike_who_saw(meal(:you, at(13, 8), 4))
  birds.egrets[0].perch = each(flock.Perch.riding(0), flock.Perch.ground(at(16, 13)))
  for _ in 0..8 { expect pike.act(edit birds, cattle, []) is none }
  expect birds.cell_of(:pike, cattle) == at(13, 8) and pike.cow == 0 and pike.coveted() is none
}

test "catches are one spot if they're within four cells of the latest" {
  (x, is_one_spot) = each((17, true), (18, false))
  pike = pike_who_saw(meal(:you, at(x, 8), 3) + meal(:you, at(13, 8), 1))
  expect (pike.coveted() is not none) == is_one_spot
}

test "it follows the cow that's nearest to the place that it took" {
  var birds = flock_with(you: at(3, 3), sedge: at(0, 17), pike: at(4, 3))
  var pike = Rival.new(:pike, 0)
  pike.watch(meal(:you, at(3, 3), 4), at(4, 3), 0)
  expect pike.act(edit birds, cattle, []) == :you and pike.cow == 4
}

test "a guard drives off only a smaller bird that's right beside it" {
  (bird, x, is_driven) = each(
    (Bird.you, 14, true),
    (Bird.sedge, 14, true),
    (Bird.you, 15, false),
    (Bird.duke, 14, false),
  )
  var birds = flock_with(you: at(0, 16), sedge: at(0, 17), pike: at(13, 8))
  var pike = Rival { bird: :pike, cow: 0, guards_for: 1 }
  birds.place(bird, at(x, 8))
  expect pike.act(edit birds, cattle, []) == if is_driven { bird } else { none }
  expect birds.cell_of(bird, cattle).is_within(3, at(x, 8)) != is_driven
}

test "it heads for a bird that has moved a little way, and not for where that bird ate" {
  var birds = flock_with(you: at(16, 10), sedge: at(0, 17), pike: at(18, 8))
  var pike = pike_who_saw(meal(:you, at(16, 7), 4))
  expect pike.act(edit birds, cattle, []) is none and birds.cell_of(:pike, cattle) == at(17, 9)
}

test "it waits under a high leap, but a low one comes first" {
  high = List.filled(2, Leap { from: at(11, 8), to: at(14, 9), is_high: true })
  low = Leap { from: at(11, 8), to: at(12, 7), is_high: false }
  (leaps, expected) = each((high, at(14, 9)), (high + [low], at(12, 7)))
  var birds = flock_with(you: at(0, 17), sedge: at(13, 8)), rival = Rival.new(:sedge, 0)
  _ = rival.act(edit birds, cattle, leaps)
  expect birds.cell_of(:sedge, cattle) == expected
}
