// The words that are shown before and after a morning.
import extra/term_ui as ui
import extra/tui { Run, Style }
import ./app { GuidePage }
import ./field
import ./flock { Bird }
import ./grid { Heading }
import ./herd { Company, Thirst }
import ./morning { Morning }
import ./outlook
import ./swarm { Swarm }
import ./week { Week }

const bold = Style { bold: true }

// A line of the guide, with some tiles from the field in its margin.
fn entry(tiles: [Run], words: Str) {
  margin = " ".repeat(14 - tiles.sum(tile => tile.text.size))
  ui.styled_text([Run { text: margin }] + tiles + [Run { text: "  {words}" }])
}

pub fn guide() {
  ui.label("BREAKFAST AMONG THE HOOVES", style: bold)
  ui.label(
    "Grasshoppers hide until a hoof comes down on them. Eat {morning.full_belly} by nine o'clock."
  )
  entry([field.bird_tile(:you, :standing)], "You, a cattle egret. Each move takes a minute.")
  entry(
    [field.back_tile(0, :east), field.head_tile(0, :east, false)],
    "A cow steps ahead, left or right, to the tallest grass.",
  )
  entry(
    [1, 2, 3, 4].map(height => field.grass_tile(height)),
    "These count 1 to 4. In a tie she goes ahead, or else left.",
  )
  entry([], "Thirst and loneliness sway her too. The next page says how.")
  entry(
    [field.back_tile(0, :east), field.head_tile(0, :east, true)],
    "Her dots count down. At the last one, she steps as you move.",
  )
  entry([], "Wait two cells beyond where you think her hoof will fall.")
  entry([field.landing_tile(1)], "A grasshopper is landing here. Be on it after your next move.")
  entry([field.landing_tile(0)], "This one leapt high, so you have two moves.")
  entry(
    [field.bird_tile(:you, :flapping)],
    "A hoof has nudged you, so you miss what lands on your next move.",
  )
  entry([], "If you get down or are driven off, you miss what lands on that")
  entry([], "same move, but can catch on the next.")
  entry([field.grass_tile(0)], "Worked ground runs out. Follow a cow who's stirring plenty.")
  entry(
    [field.bird_tile(:duke, :standing)],
    "Bigger egrets come for your place if they see you eat well.",
  )
  entry(
    [field.bird_tile(:duke, :guarding)],
    "One that takes any bird's place guards for 15 minutes. It drives",
  )
  entry([], "you off if you end your move beside it, diagonals included.")
  entry(
    [field.sighting_tile(:duke, :standing)],
    "You last saw a rival here. It shows for up to {outlook.sighting_minutes} minutes.",
  )
  ui.label("")
  ui.label("   q w e    Walk with these or the arrows. S or Space waits.")
  ui.label("   a s d    1 to 5 fly to the back of a cow in sight. You see much farther")
  ui.label("   z x c    from there, but catch nothing. Walk to get down.")
}

pub fn cow_guide() {
  ui.label("WORKING OUT A COW'S STEP", style: bold)
  ui.label("At her last dot she takes the step that counts most, by its grass and her card.")
  entry(
    [field.choice_tile(field.grass_tile(3))],
    "Underlined grass is what your cow is choosing from, or if you're",
  )
  entry([], "on the ground, the cow with the nearest head in a straight line.")
  entry(faces(:north, :south), "This cow faces up, and this one down.")
  entry(faces(:west, :east), "This cow faces left, and this one right.")
  entry([field.grass_tile(0)], "Bare ground counts 0. A tie goes ahead, or else to her own left.")
  for line in [
    "She never steps into the pond, the fence or another cow. Birds",
    "don't stop her. If all three ways are blocked, she turns around.",
    "Cows step in the order of their numbers, so one that goes first",
    "can change what another does.",
    "",
    "Thirsty adds {Thirst.thirsty.pull} to a step toward the pond, and takes as much off",
    "any other. Parched does the same with {Thirst.parched.pull}. Toward the pond means",
    "toward its middle cell.",
    "Lonely does the same with {Company.lonely.pull}, and lost with {Company.lost.pull}, toward the nearest",
    "cow. Of those that are equally near, she goes by the next in",
    "number after her own. After 5 comes 1.",
    "",
    "She measures from her head, to the pond's middle or another",
    "cow's head, in cells across plus cells up or down. A step toward",
    "it makes that less.",
  ] {
    entry([], line)
  }
}

fn faces(first: Heading, second: Heading) -> List<Run> {
  [field.head_tile(0, first, false), Run { text: " " }, field.head_tile(0, second, false)]
}

pub fn week_guide() {
  ui.label("A WEEK WITH THE HERD", style: bold)
  for line in [
    "Make your reserve last {week.days} mornings. What's left of it is your score.",
    "",
    "You start with {week.first_reserve}. At nine, it gains that morning's catch and loses {week.morning_cost}.",
    "Below 0, the week is lost. Otherwise you choose where to spend tomorrow.",
    "",
    "   t   Stay here. No grasshopper is added, and those in the air land uncaught.",
    "       Grass grows by 1, but never above its height on your first dawn here.",
    "       The cows wake as they lay down. The birds start afresh, remembering",
    "       and guarding nothing, and you remember no grass.",
    "",
    "   n   Fly to a fresh pasture. That costs {week.flight_cost}, so you need at least {week.flight_cost}.",
    "",
    "You aren't told what's left in the grass until the week is over.",
    "",
    "The week is saved after every move and choice. Quit when you like, and give",
    "--week the same file to go on.",
  ] {
    ui.label(line)
  }
}

pub fn guide_prompt(next: GuidePage?) {
  purpose = match next {
    some(:cow_rules) => "for how a cow chooses her step"
    some(:week_rules) => "for the rules of the week"
    else => "to go to the pasture"
  }

  ui.label("")
  ui.label("Press any key {purpose}.", style: bold)
}

fn verdict(eaten: Size) -> Str {
  if eaten >= morning.feast {
    "A feast! You can barely fly to the roost."
  } else if eaten >= morning.full_belly {
    "You fly to the roost well fed."
  } else if 2 * eaten >= morning.full_belly {
    "You fly to the roost still peckish."
  } else {
    "You fly to the roost hungry."
  }
}

fn show_catches(swarm: Swarm) {
  ranked = Bird.all.sorted_by(bird => -swarm.eaten_by(bird))
  ui.label(ranked.map(bird => "{bird.title} {swarm.eaten_by(bird)}").join("   "))
}

fn show_uneaten(swarm: Swarm) {
  ui.label(
    "The field shows where the other {swarm.uneaten()} of {swarm.hoppers.size} grasshoppers are."
  )
}

// The results take the place of the cows' cards, so that the field stays in view.
pub fn results(morning: Morning, seed: u32) {
  ui.label("The herd lies down in the heat. {verdict(morning.swarm.eaten_by(:you))}", style: bold)
  show_catches(morning.swarm)
  show_uneaten(morning.swarm)
  ui.label("That was morning {seed}.")
}

// The player may stay, so this mustn't say what's left in the grass.
pub fn day_results(morning: Morning, reserve: Int) {
  ui.label("The herd lies down in the heat. Your reserve is {reserve}.", style: bold)
  show_catches(morning.swarm)
  ui.label("Stay here for tomorrow, or fly to a fresh pasture, which costs {week.flight_cost}.")
}

pub fn week_results(morning: Morning, played: Week) {
  outcome = if played.stage() is :won { "won" } else { "lost" }
  ui.label(
    "The week is {outcome}, with a reserve of {played.reserve}. It began with morning {played.diary.seed}.",
    style: bold,
  )
  show_catches(morning.swarm)
  show_uneaten(morning.swarm)
  ui.label("Your catches by day: {played.catches.map(count => "{count}").join(", ")}")
}

test "35 grasshoppers win the morning" {
  expect verdict(17).contains("hungry") and verdict(34).contains("peckish")
  expect verdict(35).contains("well fed") and verdict(50).contains("feast")
  expect verdict(49).contains("well fed")
}
