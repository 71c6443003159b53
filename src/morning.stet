// One morning in the pasture, which goes on by a minute for each move that the player makes.
import random { Rng }
import ./flock { Bird, Egret, Flock }
import ./grid { Cell, Direction }
import ./herd { Cow, Herd, Step }
import ./pasture { Pasture }
import ./refusal { Refusal }
import ./rival { Rival }
import ./swarm { Catch, Hopper, Leap, Swarm }

pub const minutes = 180

// How many grasshoppers win the morning, and how many do so in style.
pub const full_belly = 35
pub const feast = 50

// How many the herd stirs in the poorest morning.
const fewest_stirred = 2 * feast

pub type Move = wait | walk(Direction) | ride(herd.Id)

pub type Event =
  | caught(Catch)
  | stepped(herd.Id, Cell)
  | nearly_trodden(Bird, herd.Id)
  | driven_off(victim: Bird, rival: Bird)

pub type Morning {
  pub readonly pasture: Pasture,
  pub readonly herd: Herd,
  pub readonly flock: Flock,
  pub readonly swarm: Swarm,
  pub readonly rivals: List<Rival>,
  rng: Rng,
  first_grass: Pasture,  // as it was on the player's first dawn here
  pub readonly minute: Size = 0,
  pub readonly events: List<Event> = [],  // what happened in the last minute
}
  // No two animals stand in one place, and no cow stands in the pond.
  claim @herd.is_spaced(@pasture) and @flock.is_spaced() and @flock.is_clear_of(@herd)
  claim every rival in @rivals { rival.bird is not :you }

  // They move from the smallest to the biggest, so none is shoved aside before its own move.
  claim every i in 0..@rivals.size {
    every j in i + 1..@rivals.size { Int(@rivals[i].bird) < Int(@rivals[j].bird) }
  }

// The same seed always gives the same morning.
pub fn Morning.new(seed: u32) -> Morning {
  // At dawn no rival has seen anything, or has a place to guard.
  claim result.minute == 0
  claim every rival in result.rivals { rival.memory.is_empty() and not rival.has_eye_on(:you) }
  claim result.first_grass == result.pasture
  claim every hopper in result.swarm.hoppers { hopper is :hidden(_) }

  var rng = random.new(seed)
  pasture = Pasture.grow(edit rng)
  flock = Flock.arriving(pasture.pond)
  herd = Herd.scatter(pasture, edit rng)

  // The herd may miss every rich patch, and then nobody could win. The last two minutes don't
  // count, since a leap can take that long.
  path = herd.path(pasture, minutes - 2)
  var swarm = Swarm.hatch(pasture, edit rng)
  while swarm.hidden_in(path) < fewest_stirred { swarm = Swarm.hatch(pasture, edit rng) }

  Morning { pasture, herd, flock, swarm, rivals: rivals_at_dawn(), rng, first_grass: pasture }
}

fn rivals_at_dawn() -> List<Rival> {
  [Rival.new(:sedge, 2), Rival.new(:pike, 3), Rival.new(:duke, 4)]
}

// Turns this into the next morning in the same pasture.
pub fn Morning.pass_night(edit self) {
  // No grasshopper appears or vanishes. One that's hidden stays where it is, one that's in the air
  // lands where it was going, and one that's eaten stays eaten by the same bird.
  claim @swarm.hoppers.size == old @swarm.hoppers.size
  claim every i, hopper in old @swarm.hoppers {
    match hopper {
      :hidden(cell) => @swarm.hoppers[i] == :hidden(cell)
      :leaping(leap) => @swarm.hoppers[i] == :hidden(leap.to)
      :eaten(bird) | :digested(bird) => @swarm.hoppers[i] == :digested(bird)
    }
  }

  // Nobody has caught anything yet, and there's no leap or step to be seen.
  claim every bird: Bird { @swarm.eaten_by(bird) == 0 }
  claim @swarm.leaps().is_empty() and @events.is_empty() and @minute == 0

  // The grass grows by 1, but never above its first height. The cows and the dice are as they were.
  claim every cell: Cell {
    @pasture.height_at(cell)
      == min((old @pasture).height_at(cell) + 1, @first_grass.height_at(cell))
  }

  claim @first_grass == old @first_grass and @pasture.pond == old @pasture.pond
  claim @herd == old @herd and identical(@rng, old @rng)

  // The player is in the middle of the pond, and no rival has seen anything or has a place to
  // guard.
  claim @flock.egret(:you) == Egret { perch: :ground(@pasture.pond) }
  claim every rival in @rivals { rival.memory.is_empty() and rival.guards_for == 0 }

  @swarm.pass_night()
  @pasture.regrow(@first_grass)
  @flock = Flock.arriving(@pasture.pond)
  for bird in Bird.all { @flock.make_way(bird, @herd) }
  (@rivals, @minute, @events) = (rivals_at_dawn(), 0, [])
}

pub fn Morning.cell_of(self, bird: Bird) -> Cell { @flock.cell_of(bird, @herd) }

pub fn Morning.is_over(self) -> Bool { @minute >= minutes }

// Whether nothing but the clock may refuse the move: it's a wait, a step from the ground onto a
// free cell, or a ride on a cow that's in sight. Getting down from a cow is never promised, since
// that depends on what's beyond her.
spec fn must_be_accepted(move: Move, birds: Flock, cattle: Herd) -> Bool {
  match move {
    :wait => true
    :walk(way) => birds.egret(:you).perch is :ground(here)
      and here.next(way) is some(next)
      and birds.is_free(next, cattle)
    :ride(id) => birds.is_in_sight(cattle.cows[id].head, cattle)
      or birds.is_in_sight(cattle.cows[id].back, cattle)
  }
}

// Whether she has stepped on the cell. Turning around doesn't count.
spec fn has_trodden(before: Cow, after: Cow, cell: Cell) -> Bool {
  after.head == cell and before.head != cell and before.back != cell
}

// Whether a cow has stepped on the cell where the egret was standing.
spec fn was_underfoot(egret: Egret, before: Herd, after: Herd) -> Bool {
  egret.perch is :ground(cell)
    and any id: herd.Id { has_trodden(before.cows[id], after.cows[id], cell) }
}

// Whether a grasshopper that was hidden on `cell` has done just what the cows' steps made it do.
spec fn obeys_hooves(
  cell: Cell,
  hopper: Hopper,
  before: Herd,
  after: Herd,
  pasture: Pasture,
) -> Bool {
  (hopper == :hidden(cell)
      or any id: herd.Id { has_trodden(before.cows[id], after.cows[id], cell) })
    and every id: herd.Id {
      if has_trodden(before.cows[id], after.cows[id], cell) {
        hopper is :leaping(leap)
          and swarm.is_leap_from(Step { cell, heading: after.cows[id].heading }, pasture, leap)
      }
    }
}

spec fn had_cause(rivals: [Rival], bully: Bird, victim: Bird) -> Bool {
  Int(victim) < Int(bully)
    and any rival in rivals { rival.bird == bully and rival.has_eye_on(victim) }
}

// Whether the rival wants the player's place, or is guarding beside a player who's on the ground.
spec fn is_threat(rival: Rival, birds: Flock, cattle: Herd) -> Bool {
  rival.coveted()?.bird == :you
    or (rival.guards_for > 0
      and birds.egret(:you).perch is :ground(end)
      and end.is_within(1, birds.cell_of(rival.bird, cattle)))
}

// Whether the move ends on the ground beside `guard`, a cell that was in sight before the move.
// Getting down from a cow is left out.
spec fn ends_beside(move: Move, guard: Cell, birds: Flock, cattle: Herd) -> Bool {
  :ground(here) = birds.egret(:you).perch else return move is :walk(_)
  birds.is_in_sight(guard, cattle) and match move {
    :wait => here.is_within(1, guard)
    :walk(way) => here.next(way) is some(end) and end.is_within(1, guard)
    :ride(_) => false
  }
}

spec fn could_see(egret: Egret, caught: Catch) -> Bool {
  if egret.perch is :ground(eye) and not egret.is_flustered { caught.cell.is_within(6, eye) }
}

// Fails with a `Refusal` if the move can't be made.
pub fn Morning.play(edit self, move: Move) {
  claim if fails { identical(self, old self) }
  claim @first_grass == old @first_grass

  // A move takes a minute. One that nothing is in the way of is accepted until three hours are up.
  claim if succeeds { @minute == old @minute + 1 and @minute <= 180 }
  claim if old @minute < 180 and must_be_accepted(move, old @flock, old @herd) { succeeds }

  // No grasshopper appears or vanishes, and one that's eaten stays eaten by the same bird.
  claim @swarm.hoppers.size == old @swarm.hoppers.size
  claim every i in 0..@swarm.hoppers.size {
    if old @swarm.hoppers[i] is :eaten(bird) { @swarm.hoppers[i] == :eaten(bird) }
  }

  claim every i in 0..@swarm.hoppers.size {
    if old @swarm.hoppers[i] is :digested(bird) { @swarm.hoppers[i] == :digested(bird) }
  }

  // One is newly eaten only if it was about to land when the move was made.
  claim every i in 0..@swarm.hoppers.size {
    if @swarm.hoppers[i] is :eaten(_) and old @swarm.hoppers[i] is not :eaten(_) {
      old @swarm.hoppers[i] is :leaping(leap) and not leap.is_high
    }
  }

  // The bird that eats it is standing there once all the birds have moved, so it ends the minute
  // there unless a hoof has nudged it.
  claim every i, hopper in old @swarm.hoppers {
    if hopper is :leaping(leap) and @swarm.hoppers[i] is :eaten(bird) {
      @flock.egret(bird).perch == :ground(leap.to) or @flock.egret(bird).is_flustered
    }
  }

  // One that's hidden leaps away from a cow that steps on it, and otherwise stays where it is.
  claim every i, hopper in old @swarm.hoppers {
    if hopper is :hidden(cell) {
      obeys_hooves(cell, @swarm.hoppers[i], old @herd, @herd, @pasture)
    }
  }

  // A high leap has a minute to go. A low one is eaten, or lands before the cows step.
  claim every i, hopper in old @swarm.hoppers {
    if succeeds and hopper is :leaping(leap) {
      if leap.is_high {
        @swarm.hoppers[i] == :leaping(Leap { ..leap, is_high: false })
      } else {
        @swarm.hoppers[i] is :eaten(_)
          or obeys_hooves(leap.to, @swarm.hoppers[i], old @herd, @herd, @pasture)
      }
    }
  }

  // The cows step in the order of their numbers, just as they would with no birds or insects there.
  claim if succeeds {
    (@herd, @pasture) == herd.left_alone(old @herd, old @pasture, herd.size)
  }

  // A rider gets no food.
  claim if @flock.egret(:you).perch is :riding(_) {
    every i in 0..@swarm.hoppers.size {
      if @swarm.hoppers[i] == :eaten(:you) { old @swarm.hoppers[i] == :eaten(:you) }
    }
  }

  // A bird is driven off only by a bigger one, which wanted its place or was guarding one.
  claim if succeeds {
    every event in @events {
      if event is :driven_off(victim, bully) { had_cause(old @rivals, bully, victim) }
    }
  }

  // Unless a rival wanted their place, the player is driven off only by ending the move beside a
  // guard that they could see.
  claim if succeeds and @events.any(event => event is :driven_off(:you, _)) {
    any rival in old @rivals {
      rival.coveted()?.bird == :you
        or (rival.guards_for > 0
          and ends_beside(move, (old @flock).cell_of(rival.bird, old @herd), old @flock, old @herd))
    }
  }

  // Nothing but a rival or a hoof moves a player who waits.
  claim if move is :wait and @flock.egret(:you).perch != (old @flock).egret(:you).perch {
    @events.any(event => event is :driven_off(:you, _) | :nearly_trodden(:you, _))
  }

  // That hoof came down on the player's own cell.
  claim if move is :wait and @flock.egret(:you).perch != (old @flock).egret(:you).perch {
    @events.any(event => event is :driven_off(:you, _))
      or was_underfoot((old @flock).egret(:you), old @herd, @herd)
  }

  // The player ends a minute flustered just when a hoof has nudged them in it.
  claim if succeeds {
    @flock.egret(:you).is_flustered == @events.any(event => event is :nearly_trodden(:you, _))
  }

  // A catch that's reported really happened.
  claim if succeeds {
    every event in @events {
      if event is :caught(caught) { swarm.was_caught(old @swarm, @swarm, caught) }
    }
  }

  // A rival learns only of those, and only within 6 cells of where it stands. If a hoof has nudged
  // it since, `land_leaps` says where it watched from.
  claim @rivals.size == old @rivals.size
  claim every r, rival in @rivals {
    every seen in rival.memory {
      (old @rivals[r].memory).has(seen)
        or (@events.has(:caught(seen.caught)) and could_see(@flock.egret(rival.bird), seen.caught))
    }
  }

  if @is_over() { fail Refusal.too_late }
  match move {
    :wait => {}
    :walk(direction) => @flock.walk(:you, direction, @herd)
    :ride(id) => @flock.ride(id, @herd)
  }

  prove every rival in @rivals { @flock.egret(rival.bird) == (old @flock).egret(rival.bird) }
  prove every guard: Cell {
    if @flock.egret(:you).perch is :ground(end) and end.is_within(1, guard) {
      ends_beside(move, guard, old @flock, @herd)
    }
  } by {
    if move is :walk(way) {
      grid.two_steps_are_near((old @flock).cell_of(:you, @herd), way, guard)
    }
  }

  @events.clear()
  @move_rivals()
  @land_leaps()
  @move_cows()
  @minute += 1
}

fn Morning.move_rivals(edit self) {
  claim @rivals.size == old @rivals.size
  claim every r, rival in @rivals {
    rival.bird == old @rivals[r].bird
      and every seen in rival.memory { (old @rivals[r].memory).has(seen) }
  }

  claim every event in @events {
    (old @events).has(event)
      or (event is :driven_off(victim, bully) and had_cause(old @rivals, bully, victim))
  }

  claim @flock.egret(:you) == (old @flock).egret(:you)
    or @events.any(event => event is :driven_off(:you, _))

  // The player is driven off only if a rival was a threat before any of them moved.
  claim every event in @events {
    if event is :driven_off(:you, _) and not (old @events).has(event) {
      any rival in old @rivals { is_threat(rival, old @flock, @herd) }
    }
  }

  leaps = @swarm.leaps()
  spec is_threatened = any rival in @rivals { is_threat(rival, @flock, @herd) }
  for at, edit rival in @rivals {
    invariant every later in at..@rivals.size {
      @rivals[later] == old @rivals[later]
        and @flock.egret(@rivals[later].bird) == (old @flock).egret(@rivals[later].bird)
    }

    invariant is_threatened or @flock.egret(:you) == (old @flock).egret(:you)

    if rival.act(edit @flock, @herd, leaps) is some(victim) {
      @events.push(:driven_off(victim, rival.bird))
    }
  }
}

fn Morning.land_leaps(edit self) {
  claim @swarm.hoppers.size == old @swarm.hoppers.size
  claim every i, hopper in old @swarm.hoppers {
    @swarm.hoppers[i] == swarm.descend(hopper, old @flock)
  }

  // Each rival learns once of each catch within 6 cells of its own place, and of no others.
  spec made = (old @swarm).catches(old @flock)
  claim @rivals.size == old @rivals.size
  claim every r, rival in @rivals {
    rival.bird == old @rivals[r].bird
      and rival.memory == (old @rivals[r]).memory_after(made, @cell_of(rival.bird), @minute)
  }

  // This says less of its memory, but ties that to the events, which `play`'s last claim needs.
  claim every r, rival in @rivals {
    every seen in rival.memory {
      (old @rivals[r].memory).has(seen)
        or (@events.has(:caught(seen.caught))
          and seen.caught.cell.is_within(6, @cell_of(rival.bird)))
    }
  }

  // Only real catches are reported, and no bird moves.
  claim every event in @events {
    (old @events).has(event)
      or (event is :caught(caught) and swarm.was_caught(old @swarm, @swarm, caught))
  }

  claim every event in old @events { @events.has(event) }
  claim every bird: Bird {
    @flock.egret(bird) == Egret { perch: (old @flock).egret(bird).perch }
  }

  catches = @swarm.land(@flock)
  for caught in catches { @events.push(:caught(caught)) }
  for edit rival in @rivals {
    rival.watch(catches, @flock.cell_of(rival.bird, @herd), @minute)
  }

  @flock.calm_down()
}

fn Morning.move_cows(edit self) {
  // A bird stays as it was, unless a hoof nudges it, and then it's still on the ground.
  claim if @flock.egret(:you).perch is :riding(_) { @flock.egret(:you) == (old @flock).egret(:you) }
  claim every bird: Bird {
    @flock.egret(bird) == (old @flock).egret(bird)
      or (@flock.egret(bird).is_flustered
        and was_underfoot((old @flock).egret(bird), old @herd, @herd))
  }

  claim every event in @events {
    (old @events).has(event) or event is :stepped(_, _) | :nearly_trodden(_, _)
  }

  claim @flock.egret(:you) == (old @flock).egret(:you)
    or @events.any(event => event is :nearly_trodden(:you, _))
  claim if @events.any(event => event is :nearly_trodden(:you, _)) {
    @flock.egret(:you).is_flustered or (old @events).any(event => event is :nearly_trodden(:you, _))
  }

  claim every event in old @events { @events.has(event) }

  // Only a hoof moves a grasshopper, even one that has just landed.
  claim @swarm.hoppers.size == old @swarm.hoppers.size
  claim every i, hopper in old @swarm.hoppers {
    if hopper is :hidden(cell) {
      obeys_hooves(cell, @swarm.hoppers[i], old @herd, @herd, @pasture)
    } else {
      @swarm.hoppers[i] == hopper
    }
  }

  claim (@herd, @pasture) == herd.left_alone(old @herd, old @pasture, herd.size)

  for id in 0..herd.size {
    invariant (@herd, @pasture) == herd.left_alone(old @herd, old @pasture, id)
    invariant every later in id..herd.size { @herd.cows[later] == old @herd.cows[later] }
    invariant every i, hopper in old @swarm.hoppers {
      if hopper is :hidden(cell) {
        obeys_hooves(cell, @swarm.hoppers[i], old @herd, @herd, @pasture)
      } else {
        @swarm.hoppers[i] == hopper
      }
    }

    invariant every bird: Bird {
      @flock.egret(bird) == (old @flock).egret(bird)
        or (@flock.egret(bird).is_flustered
          and was_underfoot((old @flock).egret(bird), old @herd, @herd))
    }

    @move_cow(id)
  }
}

fn Morning.move_cow(edit self, id: herd.Id) {
  claim @pasture.pond == old @pasture.pond
  claim every other: herd.Id { other == id or @herd.cows[other] == old @herd.cows[other] }
  claim @swarm.hoppers.size == old @swarm.hoppers.size
  claim every i, hopper in old @swarm.hoppers {
    if hopper is :hidden(cell) and has_trodden(old @herd.cows[id], @herd.cows[id], cell) {
      @swarm.hoppers[i] is :leaping(leap)
        and swarm.is_leap_from(Step { cell, heading: @herd.cows[id].heading }, @pasture, leap)
    } else {
      @swarm.hoppers[i] == hopper
    }
  }

  step = @herd.pass_minute(id, edit @pasture) else return
  @swarm.stir(step, @pasture, edit @rng)
  @events.push(:stepped(id, step.cell))
  if @flock.standing_at(step.cell) is some(bird) {
    @flock.flush(bird, @herd.cows[id].back, 0, @herd)
    @events.push(:nearly_trodden(bird, id))
  }
}
