// The state of the interface around a morning.
import ./flock { Refusal }
import ./morning { Morning, Move }
import ./outlook { Outlook }
import ./swarm { Leap }

// How many frames it takes to show a grasshopper crossing from the hoof to its mark.
pub const flight_frames = 5

pub type App {
  pub readonly seed: u32,
  pub readonly morning: Morning,
  pub readonly outlook: Outlook,
  pub readonly refusal: Refusal? = none,    // why the last key did nothing
  pub readonly flight_frame: Size? = none,  // This is only for show, and never holds up a key.
  pub shows_guide: Bool = false,
}

pub fn App.new(seed: u32) -> App {
  morning = Morning.new(seed)
  App { seed, morning, outlook: Outlook.new(morning) }
}

pub fn App.play(edit self, move: Move) {
  @refusal = none
  @morning.play(move) catch refusal {
    @refusal = refusal
    return
  }

  @outlook.look(@morning)
  @flight_frame = if @fresh_leaps().is_empty() { none } else { 0 }
}

// The leaps in sight that began in the last minute.
pub fn App.fresh_leaps(self) -> List<Leap> {
  @outlook.leaps.filter(
    leap => @morning.events.any(event => event is :stepped(_, hoof) and hoof == leap.from)
  )
}

pub fn App.advance_flight(edit self) {
  frame = @flight_frame else return
  @flight_frame = if frame + 1 < flight_frames { frame + 1 } else { none }
}

pub fn App.replay(edit self) { self = App.new(@seed) }

pub fn App.start_next_morning(edit self) { self = App.new(@seed +% 1) }
