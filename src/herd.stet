// The cattle. They're told nothing of birds or insects, and once they're placed nothing about them
// is random, so the player can work out where they'll go.
import random { Rng }
import ./grid { Cell, Heading }
import ./pasture { Height, Pasture }

pub const size = 5
pub const names: [Str; size] = ["Bess", "Clover", "Dot", "Fern", "Hazel"]

pub type Id = Int where 0 <= it < size

// A step's appeal is the height of its grass, plus a mood's pull if it leads toward what the cow
// wants, or minus that pull if it leads away.
pub table Thirst | pull: u8 | word: Str {
  slaked         | 0        | ""
  thirsty        | 1        | "thirsty"
  parched        | 8        | "parched"
}

pub table Company | pull: u8 | word: Str {
  close           | 0        | ""
  lonely          | 1        | "lonely"
  lost            | 3        | "lost"
}

const driest_at_dawn = 65
const drinking_minutes = 6
const hurrying_minutes = 2

// A cow covers two cells.
pub data Cow {
  head: Cell,
  back: Cell,
  heading: Heading,
  steps_in: Size = 1,  // At 1, she steps right after the player's next move.
  dry_minutes: Size = 0,
  is_drinking: Bool = false,
}

// Where a hoof comes down, and which way the cow is going.
pub data Step { cell: Cell, heading: Heading }

pub data Herd { cows: [Cow; size] }

table thirst_at(dry_minutes: Size) -> Thirst {
  0..=69  => :slaked
  70..=99 => :thirsty
  else    => :parched
}

table company_at(paces: Int) -> Company {
  0..=5 => :close
  6..=9 => :lonely
  else  => :lost
}

table grazing_minutes(height: Height) -> Size {
  0      => 2
  1 or 2 => 3
  3 or 4 => 4
}

pub fn Cow.thirst(self) -> Thirst {
  claim (result is :slaked) == (@dry_minutes < 70) and (result is :parched) == (@dry_minutes >= 100)

  thirst_at(@dry_minutes)
}

pub fn Cow.covers(self, cell: Cell) -> Bool { cell == @head or cell == @back }

// The rules of a cow's choice, in their own words and numbers, for the claims to hold the code to.
spec fn paces(a: Cell, b: Cell) -> Int { max(a.x - b.x, b.x - a.x) + max(a.y - b.y, b.y - a.y) }

// Counts quarter turns to the left, from 0 to 3.
spec fn turns(from: Heading, to: Heading) -> Int { (Int(from) - Int(to)).floor_mod(4) }

spec fn can_take(cow: Cow, step: Step) -> Bool {
  way = step.heading.direction
  turns(cow.heading, step.heading) != 2
    and step.cell.x == cow.head.x + way.dx
    and step.cell.y == cow.head.y + way.dy
}

spec fn rating(cow: Cow, companion: Cell, pasture: Pasture, cell: Cell) -> Int {
  opaque
  thirst = if cow.dry_minutes >= 100 { 8 } else if cow.dry_minutes >= 70 { 1 } else { 0 }
  apart = paces(cow.head, companion)
  loneliness = if apart >= 10 { 3 } else if apart >= 6 { 1 } else { 0 }
  pasture.height_at(cell)
    + (if paces(cell, pasture.pond) < paces(cow.head, pasture.pond) { thirst } else { -thirst })
    + (if paces(cell, companion) < apart { loneliness } else { -loneliness })
}

// The steps that she could take inside the fence, in the order that settles a tie.
pub fn Cow.steps(self) -> List<Step> {
  claim every step: Step { result.has(step) == can_take(self, step) }
  claim every i in 0..result.size {
    every j in i..result.size {
      turns(@heading, result[i].heading) <= turns(@heading, result[j].heading)
    }
  }

  headings = [@heading, grid.left_of(@heading), grid.right_of(@heading)]
  headings.filter_map(heading => Step { cell: try @head.next(heading.direction), heading })
}

pub spec fn Herd.is_clear_of(self, cell: Cell) -> Bool {
  every id: Id { cell != @cows[id].head and cell != @cows[id].back }
}

// Each cow has two dry cells to herself.
pub spec fn Herd.is_spaced(self, pasture: Pasture) -> Bool {
  every id: Id {
    cow = @cows[id]
    cow.head != cow.back
      and not pasture.is_water(cow.head)
      and not pasture.is_water(cow.back)
      and every other: Id {
        other == id
          or (cow.head != @cows[other].head
            and cow.head != @cows[other].back
            and cow.back != @cows[other].back)
      }
  }
}

// Starts the herd loosely around the pond, each cow facing away from it.
pub fn Herd.scatter(pasture: Pasture, edit rng: Rng) -> Herd {
  claim result.is_spaced(pasture)

  Herd {
    cows: [
      cow_at_dawn(pasture.pond.shifted(-3, -2), :west, edit rng),
      cow_at_dawn(pasture.pond.shifted(0, -3), :north, edit rng),
      cow_at_dawn(pasture.pond.shifted(3, -1), :east, edit rng),
      cow_at_dawn(pasture.pond.shifted(2, 3), :south, edit rng),
      cow_at_dawn(pasture.pond.shifted(-3, 2), :west, edit rng),
    ],
  }
}

fn cow_at_dawn(place: Cell?, heading: Heading, edit rng: Rng) -> Cow {
  back = place else panic("the pond is well inside the fence")
  head = back.next(heading.direction) else panic("the pond is well inside the fence")
  Cow { head, back, heading, steps_in: 2 + rng.below(3), dry_minutes: rng.below(driest_at_dawn) }
}

pub fn Herd.covers(self, cell: Cell) -> Bool {
  claim result != @is_clear_of(cell)

  @cows.any(cow => cow.covers(cell))
}

pub fn Herd.nearest_to(self, cell: Cell) -> Id {
  @cows.find_min_by(cow => cow.head.squared_distance(cell)) else panic("a herd has several cows")
}

// Where the head of the nearest other cow is.
fn Herd.companion(self, id: Id) -> Cell {
  claim any other: Id { other != id and result == @cows[other].head }
  claim every other: Id {
    other == id or paces(@cows[id].head, result) <= paces(@cows[id].head, @cows[other].head)
  }

  others = List.filled_by(size - 1, i => @cows[(id + 1 + i) % size].head)
  others.min_by(other => other.paces_to(@cows[id].head)) else panic("a herd has several cows")
}

pub fn Herd.company(self, id: Id) -> Company {
  spec apart = paces(@cows[id].head, @companion(id))
  claim (result is :close) == (apart < 6) and (result is :lost) == (apart >= 10)

  company_at(@companion(id).paces_to(@cows[id].head))
}

fn Herd.appeal(self, id: Id, pasture: Pasture, step: Step) -> Int {
  claim result == rating(@cows[id], @companion(id), pasture, step.cell)

  cow = @cows[id]
  pasture.height_at(step.cell)
    + sway(cow.thirst().pull, cow.head, step.cell, pasture.pond)
    + sway(@company(id).pull, cow.head, step.cell, @companion(id))
}

fn sway(pull: u8, from: Cell, to: Cell, goal: Cell) -> Int {
  if to.paces_to(goal) < from.paces_to(goal) { Int(pull) } else { -Int(pull) }
}

// Returns none if she's boxed in.
pub fn Herd.choose_step(self, id: Id, pasture: Pasture) -> Step? {
  // She never walks into the pond or another cow.
  claim if result is some(step) {
    not pasture.is_water(step.cell)
      and every cow in @cows { step.cell != cow.head and step.cell != cow.back }
  }

  // If any step is open she takes one, and none that's open appeals to her more.
  claim if result is some(step) { @cows[id].steps().has(step) }
  claim every other in @cows[id].steps() {
    if not pasture.is_water(other.cell) and not @covers(other.cell) {
      result is some(step) and @appeal(id, pasture, other) <= @appeal(id, pasture, step)
    }
  }

  // A tie goes ahead, or else to her left.
  claim every other in @cows[id].steps() {
    if result is some(step)
        and not pasture.is_water(other.cell)
        and not @covers(other.cell)
        and @appeal(id, pasture, other) == @appeal(id, pasture, step) {
      turns(@cows[id].heading, step.heading) <= turns(@cows[id].heading, other.heading)
    }
  }

  open =
    @cows[id].steps().filter(step => not pasture.is_water(step.cell) and not @covers(step.cell))
  open.max_by(step => @appeal(id, pasture, step))
}

// Lets a minute go by for one cow, and returns the step that she takes, if any.
pub fn Herd.pass_minute(edit self, id: Id, edit pasture: Pasture) -> Step? {
  // She moves only when her countdown runs out, and then as she chose before the minute began.
  claim result
    == if old @cows[id].steps_in > 1 { none } else { (old self).choose_step(id, old pasture) }
  claim if result is some(step) { @cows[id].head == step.cell }

  claim if (old self).is_spaced(old pasture) { @is_spaced(pasture) }

  // She drinks if she's thirsty and steps onto the shore, and that takes 6 minutes. Otherwise she
  // stays for 2 if she's parched, and for 2 to 4 by the grass if she isn't.
  spec before = old @cows[id]
  claim if result is some(step) {
    @cows[id].is_drinking == (before.dry_minutes >= 70 and (old pasture).is_shore(step.cell))
      and @cows[id].steps_in
        == if @cows[id].is_drinking {
          6
        } else if before.dry_minutes >= 100 {
          2
        } else {
          [2, 3, 3, 4, 4][(old pasture).height_at(step.cell)]
        }
  }

  // Only a drink slakes her thirst.
  claim @cows[id].dry_minutes
    == if result is not none and @cows[id].is_drinking { 1 } else { before.dry_minutes + 1 }

  // Between steps she counts down where she stands, and if she's boxed in she turns around.
  claim if before.steps_in > 1 {
    @cows[id] == Cow { ..before, steps_in: before.steps_in - 1, dry_minutes: @cows[id].dry_minutes }
  } else if result is some(step) {
    @cows[id].back == before.head and @cows[id].heading == step.heading
  } else {
    @cows[id].head == before.back
      and @cows[id].back == before.head
      and turns(before.heading, @cows[id].heading) == 2
      and @cows[id].steps_in == 2
  }

  // She grazes the cell that she steps on bare, and changes nothing else.
  claim every cell: Cell {
    pasture.height_at(cell) == if result?.cell == cell { 0 } else { (old pasture).height_at(cell) }
  }

  claim pasture.pond == old pasture.pond
  claim every other: Id { other == id or @cows[other] == old @cows[other] }

  if @cows[id].steps_in > 1 {
    @cows[id].steps_in -= 1
    @cows[id].dry_minutes += 1
    return none
  }

  choice = @choose_step(id, pasture)
  edit cow = @cows[id]
  if choice is some(step) { cow.take_step(step, edit pasture) } else { cow.turn_around() }
  cow.dry_minutes += 1
  choice
}

// Every cell that a cow will step on in that many minutes.
pub fn Herd.path(self, pasture: Pasture, minutes: Size) -> Set<Cell> {
  var cattle = copy self, grass = copy pasture, path = Set<Cell>()
  for _ in 0..minutes {
    for id in 0..size {
      if cattle.pass_minute(id, edit grass) is some(step) { path.add(step.cell) }
    }
  }

  path
}

// The herd and the grass once the first `count` cows have had their minute, with nothing else
// there.
pub spec fn left_alone(herd: Herd, pasture: Pasture, count: Int) -> (Herd, Pasture) {
  if not 1 <= count <= size { return (herd, pasture) }
  (earlier, grass) = left_alone(herd, pasture, count - 1)
  after_minute(earlier, count - 1, grass)
}

fn after_minute(take herd: Herd, id: Id, take pasture: Pasture) -> (Herd, Pasture) {
  _ = herd.pass_minute(id, edit pasture)
  (herd, pasture)
}

fn Cow.take_step(edit self, step: Step, edit pasture: Pasture) {
  (@back, @head, @heading) = (@head, step.cell, step.heading)
  @is_drinking = @thirst() is not :slaked and pasture.is_shore(@head)
  if @is_drinking {
    (@steps_in, @dry_minutes) = (drinking_minutes, 0)
  } else if @thirst() is :parched {
    @steps_in = hurrying_minutes
  } else {
    @steps_in = grazing_minutes(pasture.height_at(@head))
  }

  pasture.graze(@head)
}

fn Cow.turn_around(edit self) {
  (@back, @head, @heading) = (@head, @back, grid.opposite(@heading))
  (@steps_in, @is_drinking) = (hurrying_minutes, false)
}
