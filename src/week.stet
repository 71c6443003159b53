// The count of a week's days, and the reserve that has to last through them.
import ./diary { Diary }
import ./refusal { Refusal }

pub const days = 7
pub const first_reserve = 80
pub const morning_cost = 35
pub const flight_cost = 15

pub type Stage = foraging | choosing | won | lost

// Where to spend the next morning.
pub type Choice = stay | fly

pub type Week {
  pub diary: Diary,
  pub readonly day: Size = 1,
  pub readonly catches: List<Size> = [],  // one for each finished morning
  pub readonly flights: Size = 0,
  pub readonly reserve: Int = first_reserve,
}
  claim @reserve == 80 + @catches.sum() - 35 * @catches.size - 15 * @flights
  claim 1 <= @day <= 7 and @day - 1 <= @catches.size <= @day

  // No morning starts in debt, so a flight can't lose the week.
  claim @catches.size == @day or @reserve >= 0

pub fn Week.new(first_seed: u32) -> Week {
  claim result.day == 1 and result.catches.is_empty() and result.flights == 0

  Week { diary: Diary { seed: first_seed } }
}

pub fn Week.stage(self) -> Stage {
  claim (result is :foraging) == (@catches.size < @day)
  claim (result is :lost) == (@reserve < 0)
  claim (result is :won) == (@catches.size == 7 and @reserve >= 0)

  if @catches.size < @day {
    :foraging
  } else if @reserve < 0 {
    :lost
  } else if @day == days {
    :won
  } else {
    :choosing
  }
}

pub fn Week.end_morning(edit self, caught: Size) {
  require @stage() is :foraging

  @catches.push(caught)
  @reserve += caught - morning_cost
}

// Starts the next day, or fails with a `Refusal`.
pub fn Week.choose(edit self, choice: Choice) {
  require @stage() is :choosing
  claim fails == (choice is :fly and old @reserve < 15)
  claim if fails { identical(self, old self) }

  if choice is :fly {
    if @reserve < flight_cost { fail Refusal.too_weak }
    @reserve -= flight_cost
    @flights += 1
  }

  @day += 1
}
