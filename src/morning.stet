// One morning in the pasture, which goes on by a minute for each move that the player makes.
import random
import ./grid { Cell, Direction }
import ./herd { Herd }
import ./pasture { Pasture }

pub type Move = wait | walk(Direction)

// Why a move can't be made. Trying one takes no time.
pub type Refusal = fenced

pub type Morning {
  pub readonly pasture: Pasture,
  pub readonly herd: Herd,
  pub readonly you: Cell,
  pub readonly minute: Size = 0,
}

// The same seed always gives the same morning.
pub fn Morning.new(seed: u32) -> Morning {
  var rng = random.new(seed)
  pasture = Pasture.grow(edit rng)
  Morning { pasture, herd: Herd.scatter(pasture, edit rng), you: pasture.pond }
}

pub fn Morning.play(edit self, move: Move) {
  if move is :walk(direction) { @you = @you.next(direction) else fail Refusal.fenced }
  for id in 0..herd.size { _ = @herd.pass_minute(id, edit @pasture) }
  @minute += 1
}
