import ./balance
import ./grid

// The interface around a morning that a test has staged.
pub fn showing(take morning: Morning) -> App {
  App { seed: 0, outlook: Outlook.new(morning), morning }
}

// The same game with all that the player remembers, but in a morning that a test has staged.
pub fn with_morning(take app: App, take staged: Morning) -> App {
  app.morning = staged
  app.outlook.look(app.morning)
  app
}

pub fn with_stirred(take app: App, counts: List<outlook.Stirred>) -> App {
  app.outlook = outlook.with_stirred(app.outlook, counts)
  app
}

// The same game once the player has waited that many minutes. A whole morning is 180.
pub fn after_waiting(take app: App, minutes: Size) -> App {
  for _ in 0..minutes {
    app.play(:wait)
    expect app.refusal is none
  }

  app
}

// The same game, at nine o'clock on a morning in which the player caught that many.
pub fn after_catching(take app: App, count: Size) -> App {
  app = after_waiting(app, 179)
  app.morning = morning.with_swarm(app.morning, swarm.all_eaten(:you, count))
  app.play(:wait)
  app
}

// The same game, but with only the grasshoppers that were eaten this morning.
pub fn with_none_left(take app: App) -> App {
  app.morning = morning.with_swarm(app.morning, swarm.only_eaten(app.morning.swarm))
  app.outlook.look(app.morning)
  app
}

test "the reserve follows the catches that are reported, through a whole week" (
  seed: u32,
  choices: [Choice; 6],
) {
  set_time_limit(120s)
  var app = App.new_week(seed), reserve = 80
  for day in 1..=7 {
    var caught = 0
    while not app.morning.is_over() {
      expect app.week?.reserve == reserve and app.week?.day == day
      app.play(balance.choose(app, :choose_cows))
      caught += app.morning.events.count(event => event is :caught(it) and it.bird == :you)
    }

    reserve += caught - 35
    app.play(:wait)  // This comes too late, and mustn't count the morning again.
    expect app.week?.reserve == reserve
    if reserve < 0 or day == 7 { break }
    choice = if reserve < 15 { Choice.stay } else { choices[day - 1] }
    app.choose(choice)
    if choice is :fly { reserve -= 15 }
  }

  expect app.week?.stage() == if reserve < 0 { :lost } else { :won }
}

test "a choice does nothing in a morning, after the week, or with no week" {
  (is_week, mornings) = each((true, 0), (true, 3), (false, 1))
  var app = if is_week { App.new_week(43) } else { App.new(43) }
  for _ in 0..mornings {
    app.choose(:stay)
    app = after_waiting(app, 180)
  }

  before = copy app
  app.choose(each(Choice.all))
  expect (app.week, app.morning.minute, app.seed) == (before.week, before.morning.minute, 43)
}

test "after a flight, the grass grows back to the new pasture's heights" {
  var app = after_waiting(App.new_week(700), 180)
  app.choose(:fly)
  app = after_waiting(app, 180)
  (dusk, first) = (copy app.morning.pasture, Morning.new(701).pasture)
  app.choose(:stay)
  expect grid.cells.all(
    cell => app.morning.pasture.height_at(cell)
      == min(dusk.height_at(cell) + 1, first.height_at(cell))
  )
}

test "after a night I remember no grass, and no stirs" {
  var app = App.new_week(43)
  app.play(:ride(1))
  app = after_waiting(app, 179)
  app.choose(:stay)
  expect grid.cells.all(cell => (app.outlook.height_at(cell) is not none) == app.outlook.sees(cell))
  expect app.outlook.stirred.all(counts => counts.is_empty()) and app.outlook.leaps.is_empty()
  expect app.refusal is none and app.leap_frame is none
}

test "a flight from the last seed goes to the first" {
  var app = after_waiting(App.new_week(u32.max_value()), 180)
  app.choose(:fly)
  expect app.seed == 0 and app.morning.swarm == Morning.new(0).swarm
}

// Checks that the game is just the same when it's picked up from what would be saved now.
fn check_resumes(app: App) {
  week = app.week else panic("it's a week")
  diary = Diary.decode(week.diary.encode()) else panic("it can't be read back")
  resumed = App.resume(diary) else panic("it can't be resumed")
  expect (resumed.seed, resumed.week, resumed.refusal) == (app.seed, app.week, app.refusal)
  expect morning.is_same(resumed.morning, app.morning) and resumed.outlook == app.outlook
  expect resumed.leap_frame is none and resumed.guide is none
}

test "a week is picked up exactly as it was, whatever I try around a night or a flight" (
  seed: u32,
  actions: List<Action>,
) {
  set_time_limit(120s)
  var app = App.new_week(seed)
  check_resumes(app)
  app = after_waiting(app, 177)
  for action in actions.first_items(12) {
    app.act(action)
    check_resumes(app)
  }
}

// A week that the bot wins, with flights and nights.
test "a week is picked up exactly as it was, at each dawn and each nine o'clock" {
  set_time_limit(120s)
  var app = App.new_week(1)
  for day in 1..=7 {
    check_resumes(app)
    while not app.morning.is_over() { app.play(balance.choose(app, :choose_cows)) }
    check_resumes(app)
    app.choose(if day % 2 == 0 { :fly } else { :stay })
  }

  expect app.week?.stage() == :won
}

test "a refused flight is still refused when the week is picked up" {
  var app = after_waiting(App.new_week(43), 180)
  app.choose(:stay)
  app = after_waiting(app, 180)
  app.choose(:fly)
  expect app.refusal == :too_weak
  check_resumes(app)
}

test "a diary that no week could have isn't picked up" {
  morning: List<Action> = List.filled(180, :move(:wait))
  (stay, fly) = ([Action.choice(:stay)], [Action.choice(:fly)])
  diary = each(
    Diary { seed: 43, actions: stay },
    Diary { seed: 43, actions: List.filled(18, :move(:walk(:north))) },
    Diary { seed: 43, actions: morning + morning },
    Diary { seed: 43, actions: morning + stay + morning + fly },
    Diary { seed: 43, actions: morning + stay + morning + stay + morning + stay },
    Diary { seed: 43, refused: :move(:wait) },
  )
  expect App.resume(diary) is none
}
