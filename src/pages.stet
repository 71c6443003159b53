// The words that are shown at the end of a morning.
import extra/term_ui as ui
import extra/tui { Style }
import ./flock { Bird }
import ./morning { Morning }

fn verdict(eaten: Size) -> Str {
  if eaten >= morning.feast {
    "A feast! You can barely fly to the roost."
  } else if eaten >= morning.full_belly {
    "You fly to the roost well fed."
  } else if 2 * eaten >= morning.full_belly {
    "You fly to the roost still peckish."
  } else {
    "You fly to the roost hungry."
  }
}

// This takes the place of the cows' cards, so that the field stays in view.
pub fn results(morning: Morning, seed: u32) {
  swarm = morning.swarm
  ranked = Bird.all.sorted_by(bird => -swarm.eaten_by(bird))
  left = swarm.hoppers.count(hopper => hopper is not :eaten(_))
  ui.label("The herd lies down in the heat. {verdict(swarm.eaten_by(:you))}", style: Style {
    bold: true,
  })

  ui.label(ranked.map(bird => "{bird.title} {swarm.eaten_by(bird)}").join("   "))
  ui.label("The field shows where the other {left} of {swarm.hoppers.size} grasshoppers are.")
  ui.label("That was morning {seed}.")
}

test "35 grasshoppers win the morning" {
  expect verdict(17).contains("hungry") and verdict(34).contains("peckish")
  expect verdict(35).contains("well fed") and verdict(50).contains("feast")
}
