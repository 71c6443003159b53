// The state of the interface around a morning.
import ./flock { Refusal }
import ./morning { Morning, Move }
import ./outlook { Outlook }

pub type App {
  pub readonly seed: u32,
  pub readonly morning: Morning,
  pub readonly outlook: Outlook,
  pub readonly refusal: Refusal? = none,  // why the last key did nothing
  pub shows_guide: Bool = false,
}

pub fn App.new(seed: u32) -> App {
  morning = Morning.new(seed)
  App { seed, morning, outlook: Outlook.new(morning) }
}

pub fn App.play(edit self, move: Move) {
  @refusal = none
  @morning.play(move) catch refusal {
    @refusal = refusal
    return
  }

  @outlook.look(@morning)
}

pub fn App.replay(edit self) { self = App.new(@seed) }

pub fn App.start_next_morning(edit self) { self = App.new(@seed +% 1) }
