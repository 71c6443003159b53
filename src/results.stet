// The words that are shown at nine o'clock.
import extra/term_ui as ui
import extra/tui { Style }
import ./flock { Bird }
import ./morning { Morning }
import ./swarm { Swarm }
import ./week { Week }

const bold = Style { bold: true }

fn verdict(eaten: Size) -> Str {
  if eaten >= morning.feast {
    "A feast! You can barely fly to the roost."
  } else if eaten >= morning.full_belly {
    "You fly to the roost well fed."
  } else if 2 * eaten >= morning.full_belly {
    "You fly to the roost still peckish."
  } else {
    "You fly to the roost hungry."
  }
}

fn show_catches(swarm: Swarm) {
  ranked = Bird.all.sorted_by(bird => -swarm.eaten_by(bird))
  ui.label(ranked.map(bird => "{bird.title} {swarm.eaten_by(bird)}").join("   "))
}

fn show_uneaten(swarm: Swarm) {
  ui.label(
    "The field shows where the other {swarm.uneaten()} of {swarm.hoppers.size} grasshoppers are."
  )
}

// The results take the place of the cows' cards, so that the field stays in view.
pub fn show_morning(morning: Morning, seed: u32) {
  ui.label("The herd lies down in the heat. {verdict(morning.swarm.eaten_by(:you))}", style: bold)
  show_catches(morning.swarm)
  show_uneaten(morning.swarm)
  ui.label("That was morning {seed}.")
}

// The player may stay, so this mustn't say what's left in the grass.
pub fn show_day(morning: Morning, reserve: Int) {
  ui.label("The herd lies down in the heat. Your reserve is {reserve}.", style: bold)
  show_catches(morning.swarm)
  ui.label("Stay here for tomorrow, or fly to a fresh pasture, which costs {week.flight_cost}.")
}

pub fn show_week(morning: Morning, played: Week) {
  outcome = if played.stage() is :won { "won" } else { "lost" }
  ui.label(
    "The week is {outcome}, with a reserve of {played.reserve}. It began with morning {played.diary.seed}.",
    style: bold,
  )
  show_catches(morning.swarm)
  show_uneaten(morning.swarm)
  ui.label("Your catches by day: {played.catches.map(count => "{count}").join(", ")}")
}

test "35 grasshoppers win the morning" {
  expect verdict(17).contains("hungry") and verdict(34).contains("peckish")
  expect verdict(35).contains("well fed") and verdict(50).contains("feast")
  expect verdict(49).contains("well fed")
}
