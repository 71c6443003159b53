// The state of the interface around a morning.
import ./flock { Refusal }
import ./morning { Morning, Move }

pub type App {
  pub readonly morning: Morning,
  pub readonly refusal: Refusal? = none,  // why the last key did nothing
}

pub fn App.new(seed: u32) -> App { App { morning: Morning.new(seed) } }

pub fn App.play(edit self, move: Move) {
  @refusal = none
  @morning.play(move) catch refusal { @refusal = refusal }
}
