// The line below the cards, which says what has just happened to the player and what threatens.
import ./app { App }
import ./herd
import ./morning { Event }
import ./refusal { Refusal }
import ./rival { Rival }
import ./week

// It says what came of the last key, and has room for one sentence more. A warning comes before
// anything else that could fill that room, so that no key can hide it.
pub fn line(app: App) -> Text {
  if app.refusal is some(refusal) {
    joined([reason(refusal)], warning(app) else advice(refusal))
  } else {
    joined(happenings(app.morning.events), warning(app) else guard_notice(app))
  }
}

fn joined(take sentences: List<Text>, last: Text?) -> Text {
  if last is some(sentence) { sentences.push(sentence) }
  sentences.join(" ")
}

pub table reason(refusal: Refusal) -> Text {
  :fenced                => "The fence is in the way."
  :cow_in_the_way        => "A cow is in the way."
  :bird_in_the_way(bird) => "{bird.title} is bigger than you, and won't budge."
  :too_late              => "The morning is over."
  :too_far(id)           => "{herd.names[id]} is too far off."
  :too_weak              => "Your reserve is too low to fly. You need {week.flight_cost}."
}

// This isn't part of the reason, since the two together would leave no room for a warning.
fn advice(refusal: Refusal) -> Text? {
  if refusal is :too_far(_) { "Get nearer, or ride a cow that is." } else { none }
}

// Says what happened to the player in a minute. There's room for only the last rival and the last
// cow that moved the player.
fn happenings(events: [Event]) -> List<Text> {
  catches = events.count(event => event is :caught(caught) and caught.bird == :you)
  var sentences = List<Text>()
  if catches > 0 {
    sentences.push("Snap! {catches.with_noun("grasshopper", "grasshoppers")}.")
  }

  if events.last_where(event => event is :driven_off(:you, _)) is some(:driven_off(_, rival)) {
    sentences.push("{rival.title} drives you off!")
  }

  if events.last_where(event => event is :nearly_trodden(:you, _)) is some(:nearly_trodden(_, id)) {
    sentences.push("{herd.names[id]} nearly treads on you!")
  }

  sentences
}

// A rival that's coming for the player is named only if it's in sight.
fn warning(app: App) -> Text? {
  raiders = app.morning.rivals.filter(rival => rival.coveted()?.bird == :you)
  if raiders.is_empty() { return none }
  seen = raiders.first_where(rival => app.outlook.sees(app.morning.cell_of(rival.bird)))
  if seen is some(rival) {
    "{rival.bird.title} wants your place."
  } else {
    "A rival has seen you eating."
  }
}

fn guard_notice(app: App) -> Text? {
  guard = try nearest_guard(app)
  "{guard.bird.title} guards for {guard.guards_for.with_noun("minute", "minutes")}."
}

// The square of the straight line from the player.
spec fn distance_to(app: App, rival: Rival) -> Int {
  (from, to) = (app.morning.cell_of(:you), app.morning.cell_of(rival.bird))
  (to.x - from.x) * (to.x - from.x) + (to.y - from.y) * (to.y - from.y)
}

fn nearest_guard(app: App) -> Rival? {
  // It never gives away a rival that's out of sight.
  claim if result is some(guard) {
    app.morning.rivals.has(guard)
      and guard.guards_for > 0
      and app.outlook.sees(app.morning.cell_of(guard.bird))
  }

  // No guard in sight is nearer, or as near and smaller.
  claim every other in app.morning.rivals {
    if other.guards_for > 0 and app.outlook.sees(app.morning.cell_of(other.bird)) {
      result is some(guard)
        and (distance_to(app, guard) < distance_to(app, other)
          or (distance_to(app, guard) == distance_to(app, other)
            and Int(guard.bird) <= Int(other.bird)))
    }
  }

  you = app.morning.cell_of(:you)
  guards = app.morning.rivals.filter(
    rival => rival.is_guarding() and app.outlook.sees(app.morning.cell_of(rival.bird))
  )
  guards.min_by(guard => (app.morning.cell_of(guard.bird).squared_distance(you), Int(guard.bird)))
}
