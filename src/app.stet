// The state of the interface around a morning, which may be one of a week.
import ./diary { Action, Diary }
import ./flock { Bird }
import ./guide
import ./morning { Morning, Move }
import ./outlook { Outlook, Sighting }
import ./refusal { Refusal }
import ./swarm { Leap }
import ./week { Choice, Week }

// How many frames it takes to show a grasshopper crossing from the hoof to its mark.
pub const leap_frames = 5

pub type App {
  pub readonly seed: u32,  // this pasture's
  pub readonly morning: Morning,
  pub readonly outlook: Outlook,
  pub readonly week: Week? = none,
  pub readonly refusal: Refusal? = none,  // why the last key did nothing
  pub readonly leap_frame: Size? = none,  // This is only for show, and never holds up a key.
  pub guide: guide.Page? = none,
}
  // Today's catch is in the reserve just when it's nine o'clock.
  claim if @week is some(week) { (week.catches.size == week.day) == (@morning.minute >= 180) }
  claim @outlook.is_up_to_date(@morning)

  // Each sighting is from one of this morning's last 10 minutes, so there's none at dawn. It's
  // never on a cell in sight, and never shows a guard.
  claim every bird: Bird {
    if @outlook.sighting_of(bird) is some(seen) {
      1 <= @morning.minute - seen.minute <= 10
        and not @morning.flock.is_in_sight(seen.cell, @morning.herd)
        and seen.pose is not :guarding
    }
  }

pub fn App.new(seed: u32) -> App { App.at_dawn(seed, Morning.new(seed), none) }

pub fn App.new_week(seed: u32) -> App { App.at_dawn(seed, Morning.new(seed), Week.new(seed)) }

fn App.at_dawn(seed: u32, take morning: Morning, take week: Week?) -> App {
  proved require morning.minute == 0 and if week is some(it) { it.catches.size < it.day }

  App { seed, outlook: Outlook.new(morning), morning, week }
}

pub fn App.play(edit self, move: Move) {
  // The move that ends a morning adds what the player ate in it, and no other changes the reserve.
  claim if old @week is some(before) {
    @week is some(after)
      and (after.day, after.flights) == (before.day, before.flights)
      and after.catches
        == if old @morning.minute < 180 and @morning.minute == 180 {
          before.catches + [@morning.swarm.hoppers.count(hopper => hopper == :eaten(:you))]
        } else {
          before.catches
        }
  }

  // A sighting starts only on the cell where that bird was in sight before the move, and never
  // changes. It goes just when the bird or its cell is in sight, or it's over 10 minutes old.
  claim every bird: Bird {
    was_in_sight = (old @morning).flock.is_in_sight((old @morning).cell_of(bird), old @morning.herd)
    last: Sighting? = if was_in_sight {
      outlook.seen_now(old @morning, bird)
    } else {
      (old @outlook).sighting_of(bird)
    }

    @outlook.sighting_of(bird)
      == if last is some(seen) and outlook.still_shows(seen, bird, @morning) { seen } else { none }
  }

  @refusal = none
  @morning.play(move) catch refusal {
    @refuse(:move(move), refusal)
    return
  }

  if edit @week is some(week) {
    week.diary.add(:move(move))
    if @morning.is_over() { week.end_morning(@morning.swarm.eaten_by(:you)) }
  }

  @outlook.look(@morning)
  @leap_frame = if @fresh_leaps().is_empty() { none } else { 0 }
}

// Does nothing unless a week is waiting for this choice.
pub fn App.choose(edit self, choice: Choice) {
  // The next day starts if the choice is open, and only a flight that's made is paid for.
  claim if old @week is some(before) {
    is_open = before.stage() is :choosing and (choice is :stay or before.reserve >= 15)
    has_flown = is_open and choice is :fly
    @week is some(after)
      and after.catches == before.catches
      and after.day == before.day + (if is_open { 1 } else { 0 })
      and after.flights == before.flights + (if has_flown { 1 } else { 0 })
      and @seed == if has_flown { old @seed +% 1 } else { old @seed }
  }

  // Unless the player flies off, the grasshoppers are the same ones, and none that's hidden moves.
  claim if @seed == old @seed {
    @morning.swarm.hoppers.size == old @morning.swarm.hoppers.size
      and every i, hopper in old @morning.swarm.hoppers {
        if hopper is :hidden(_) { @morning.swarm.hoppers[i] == hopper }
      }
  }

  var week = @week else return
  if week.stage() is not :choosing { return }
  week.choose(choice) catch refusal {
    @refuse(:choice(choice), refusal)
    return
  }

  week.diary.add(:choice(choice))
  match choice {
    :stay => {
      var morning = copy @morning
      morning.pass_night()
      self = App.at_dawn(@seed, morning, week)
    }
    :fly => self = App.at_dawn(@seed +% 1, Morning.new(@seed +% 1), week)
  }
}

fn App.refuse(edit self, action: Action, refusal: Refusal) {
  @refusal = refusal
  if edit @week is some(week) { week.diary.refused = action }
}

// Plays a week again, up to where its diary ends. Returns none if no week has that diary.
pub fn App.resume(diary: Diary) -> App? {
  claim if result is some(app) { app.week?.diary == diary }

  var app = App.new_week(diary.seed)
  for action in diary.actions { app.act(action) }
  if diary.refused is some(action) { app.act(action) }
  app.leap_frame = none
  if app.week?.diary == diary { app } else { none }
}

fn App.act(edit self, action: Action) {
  match action {
    :move(move) => @play(move)
    :choice(choice) => @choose(choice)
  }
}

// The leaps in sight that began in the last minute.
pub fn App.fresh_leaps(self) -> List<Leap> {
  @outlook.leaps.filter(
    leap => @morning.events.any(event => event is :stepped(_, hoof) and hoof == leap.from)
  )
}

pub fn App.advance_leaps(edit self) {
  frame = @leap_frame else return
  @leap_frame = if frame + 1 < leap_frames { frame + 1 } else { none }
}

pub fn App.open_guide(edit self) { @guide = guide.first_page }

// Starts the same morning again, or the same week.
pub fn App.replay(edit self) {
  self = if @week is some(week) { App.new_week(week.diary.seed) } else { App.new(@seed) }
}

// Starts a morning or a week from the seed after this pasture's.
pub fn App.start_next(edit self) {
  self = if @week is none { App.new(@seed +% 1) } else { App.new_week(@seed +% 1) }
}
