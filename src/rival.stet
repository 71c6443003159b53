// The bigger egrets. They're never shown the grass or what's hiding in it, so all that they know of
// a spot is the catches that they saw there.
import ./flock { Bird, Flock }
import ./grid { Cell }
import ./herd { Cow, Herd }
import ./swarm { Catch, Leap }

const sight = 6
const memory_minutes = 15
const spot_radius = 4  // Catches that are this near to each other count as one spot.
const envy = 4         // how many more catches than its own make a spot worth taking
pub const guarding_minutes = 15
const driving_distance = 3
const patience = 15  // how many minutes without a catch make a rival try another cow
const lead = 3       // how far ahead of its cow a rival tries to stand

// A catch that a rival saw and remembers, and when it was made.
pub data SeenCatch { caught: Catch, minute: Size }

pub type Rival {
  pub readonly bird: Bird,
  pub readonly cow: herd.Id,                  // the one that it follows
  pub readonly memory: List<SeenCatch> = [],  // oldest first
  hungry_minutes: Size = 0,

  // For how many more moves it keeps smaller birds off a place that it took.
  pub readonly guards_for: Size = 0,
}

pub fn Rival.new(bird: Bird, cow: herd.Id) -> Rival { Rival { bird, cow } }

pub fn Rival.is_guarding(self) -> Bool { @guards_for > 0 }

pub spec fn Rival.memory_after(self, catches: [Catch], eye: Cell, minute: Size) -> [SeenCatch] {
  @memory.filter(seen => minute - seen.minute < 15)
    + catches
      .filter(caught => caught.cell.is_within(6, eye))
      .map(caught => SeenCatch { caught, minute })
}

// Takes in a minute's catches, as seen from `eye`.
pub fn Rival.watch(edit self, catches: [Catch], eye: Cell, minute: Size) {
  // It learns just the catches that are within its sight, each once, and keeps them for 15 minutes.
  claim @memory == (old self).memory_after(catches, eye, minute)

  // Watching neither starts nor ends a guard.
  claim @guards_for == old @guards_for

  @memory.retain(seen => minute - seen.minute < memory_minutes)
  for caught in catches {
    if caught.cell.is_within(sight, eye) { @memory.push(SeenCatch { caught, minute }) }
  }

  has_eaten = catches.any(caught => caught.bird == @bird)
  @hungry_minutes = if has_eaten { 0 } else { @hungry_minutes + 1 }
  if @hungry_minutes >= patience { @follow((@cow + 1) % herd.size) }
}

fn Rival.follow(edit self, cow: herd.Id) { (@cow, @hungry_minutes) = (cow, 0) }

// How many catches it saw the same bird make around there.
fn Rival.worth(self, spot: Catch) -> Size {
  @memory.count(
    seen => seen.caught.bird == spot.bird and seen.caught.cell.is_within(spot_radius, spot.cell)
  )
}

// The latest catch of the smaller bird whose place it wants, if there is one.
pub fn Rival.coveted(self) -> Catch? {
  // It only wants a spot where it saw a smaller bird eat, and saw that bird eat more than it has.
  claim if result is some(spot) {
    spot.bird.is_smaller_than(@bird)
      and @memory.any(seen => seen.caught == spot)
      and @memory.count(seen => seen.caught.bird == spot.bird)
        >= @memory.count(seen => seen.caught.bird == @bird) + 4
  }

  smaller = Bird.all.filter(bird => bird.is_smaller_than(@bird))
  spots = smaller.filter_map(bird => @memory.last_where(seen => seen.caught.bird == bird)?.caught)
  best = try spots.max_by(spot => @worth(spot))
  own = @memory.count(seen => seen.caught.bird == @bird)
  if @worth(best) >= own + envy { best } else { none }
}

// Whether it remembers that bird eating four more than itself, or is guarding a place that it took.
pub spec fn Rival.has_eye_on(self, other: Bird) -> Bool {
  @guards_for > 0
    or @memory.count(seen => seen.caught.bird == other)
      >= @memory.count(seen => seen.caught.bird == @bird) + 4
}

// Whether it's beside the place that it wants. That's its owner's cell if the owner is on the
// ground within 4 cells of the catch, and otherwise the catch's.
spec fn Rival.has_reached_place(self, birds: Flock, cattle: Herd) -> Bool {
  spot = @coveted() else return false
  here = birds.cell_of(@bird, cattle)
  if birds.egret(spot.bird).perch is :ground(place) and place.is_within(4, spot.cell) {
    place.is_within(1, here)
  } else {
    spot.cell.is_within(1, here)
  }
}

// Makes the rival's move, and returns the bird that it drove off, if any.
pub fn Rival.act(edit self, edit birds: Flock, cattle: Herd, leaps: [Leap]) -> Bird? {
  // Only a smaller bird is driven off.
  claim if result is some(victim) { victim.is_smaller_than(@bird) }

  // It goes for a bird only if it wants that bird's place, or is guarding and wants no place.
  claim if result is some(victim) {
    if (old self).coveted() is some(spot) { victim == spot.bird } else { old @guards_for > 0 }
  }

  // Otherwise a guard does drive me off if I'm on the ground beside it.
  claim if @bird is not :you
      and old @guards_for > 0
      and (old self).coveted() is none
      and (old birds).egret(:you).perch is :ground(place)
      and place.is_within(1, (old birds).cell_of(@bird, cattle)) {
    result == :you
  }

  // Taking a place starts 15 minutes of guarding, and any other move uses one up.
  claim @guards_for
    == if (old self).has_reached_place(old birds, cattle) {
      15
    } else {
      max(old @guards_for - 1, 0)
    }

  // That bird was on the ground beside it, and ends up flustered and more than 3 cells away.
  claim if result is some(victim) {
    (old birds).egret(victim).perch is :ground(place)
      and place.is_within(1, (old birds).cell_of(@bird, cattle))
      and birds.egret(victim).is_flustered
      and not birds.cell_of(victim, cattle).is_within(3, place)
  }

  // No other bird is disturbed.
  claim every other: Bird {
    other == @bird or result == other or birds.egret(other) == (old birds).egret(other)
  }

  // It never steps onto another animal, or drives a bird onto one.
  claim if @bird is not :you and (old birds).is_spaced() and (old birds).is_clear_of(cattle) {
    birds.is_spaced() and birds.is_clear_of(cattle)
  }

  // It goes one cell at most.
  claim birds.cell_of(@bird, cattle).is_within(1, (old birds).cell_of(@bird, cattle))

  // Unless catches have made it want a place, it never seeks out another bird. It gets under a
  // leap, or else as near as it can to its station.
  claim if (old self).coveted() is none and result is none {
    (end, post) = (birds.cell_of(@bird, cattle), station(cattle.cows[@cow]))
    leaps.any(leap => leap.to == end) or every cell in (old birds).reach(@bird, cattle) {
      end.squared_distance(post) <= cell.squared_distance(post)
    }
  }

  // It learns nothing by moving, and forgets only the catches of a bird whose place it wanted.
  claim @bird == old @bird and every seen in @memory { (old @memory).has(seen) }
  claim every seen in old @memory {
    @memory.has(seen) or (old self).coveted()?.bird == seen.caught.bird
  }

  is_guarding = @is_guarding()
  if is_guarding { @guards_for -= 1 }
  if @coveted() is some(spot) { return @raid(spot, edit birds, cattle) }
  if is_guarding and birds.smaller_neighbor(@bird, cattle) is some(intruder) {
    birds.flush(intruder, birds.cell_of(@bird, cattle), driving_distance, cattle)
    return intruder
  }

  @forage(edit birds, cattle, leaps)
  none
}

// Goes for the spot's owner, or for the spot itself if the owner has left it or is riding.
fn Rival.raid(edit self, spot: Catch, edit birds: Flock, cattle: Herd) -> Bird? {
  here = birds.cell_of(@bird, cattle)
  var goal = spot.cell
  if birds.egret(spot.bird).perch is :ground(place) and place.is_within(spot_radius, spot.cell) {
    if place.is_within(1, here) {
      birds.flush(spot.bird, here, driving_distance, cattle)
      birds.place(@bird, place)
      @take_over(spot, cattle)
      return spot.bird
    }

    goal = place
  } else if spot.cell.is_within(1, here) {
    @take_over(spot, cattle)
    return none
  }

  nearest = birds.reach(@bird, cattle).min_by(cell => cell.squared_distance(goal))
  birds.place(@bird, nearest else panic("it can always stay where it is"))
  none
}

// The old owner's catches have been answered, so they're no reason to come after it again.
fn Rival.take_over(edit self, spot: Catch, cattle: Herd) {
  @follow(cattle.nearest_to(spot.cell))
  @guards_for = guarding_minutes
  @memory.retain(seen => seen.caught.bird != spot.bird)
}

// A rival can't read the grass, so it expects its cow to keep straight on.
fn station(cow: Cow) -> Cell {
  // That's 3 cells ahead of her, or at the fence if it's nearer.
  spec way = cow.heading.direction
  claim result.x == (cow.head.x + 3 * way.dx).clamp(0, grid.width - 1)
    and result.y == (cow.head.y + 3 * way.dy).clamp(0, grid.height - 1)

  var cell = cow.head
  for _ in 0..lead { cell = cell.next(cow.heading.direction) else break }
  cell
}

// Steps under a leap if one is in reach, and otherwise toward its station.
fn Rival.forage(self, edit birds: Flock, cattle: Herd, leaps: [Leap]) {
  goal = station(cattle.cows[@cow])
  choices = birds.reach(@bird, cattle)
  best = choices.min_by(
    cell => (
      -leaps.count(leap => leap.to == cell and not leap.is_high),
      -leaps.count(leap => leap.to == cell),
      cell.squared_distance(goal),
    )
  )
  birds.place(@bird, best else panic("it can always stay where it is"))
}
