// The guide. To add a page, write its lines and give it a row in `Page`. With its title and the
// prompt below it, a page has to fit in 80 columns and 24 rows.
import extra/term_ui as ui
import extra/tui { Run, Style }
import ./field
import ./grid { Heading }
import ./herd { Company, Thirst }
import ./morning
import ./outlook
import ./pasture
import ./rival
import ./week

// The pages, in the order that they're read. The one before a page announces its subject.
pub table Page  | title: Str                   | subject: Str                 | needs_week: Bool | lines: List<Line> {
  morning_rules | "BREAKFAST AMONG THE HOOVES" | "the rules of a morning"     | false            | morning_lines
  cow_rules     | "WORKING OUT A COW'S STEP"   | "how a cow chooses her step" | false            | cow_lines
  week_rules    | "A WEEK WITH THE HERD"       | "the rules of the week"      | true             | week_lines
}

pub const first_page = Page.all[0]

// A line either starts at the left edge, or beside a margin that shows tiles from the field.
pub type Line = wide(Text) | beside(tiles: List<Run>, words: Text)

const margin_columns = 14
const bold = Style { bold: true }

// Returns none after the last page.
pub fn Page.next(self, is_week: Bool) -> Page? {
  Page.all[Int(self) + 1..].first_where(page => is_week or not page.needs_week)
}

pub fn show(page: Page, next: Page?) {
  ui.label(page.title, style: bold)
  for line in page.lines {
    match line {
      :wide(words) => ui.label(words)
      :beside(tiles, words) => {
        gap = " ".repeat(margin_columns - tiles.sum(tile => tile.text.size))
        ui.styled_text([Run { text: gap }] + tiles + [Run { text: "  {words}" }])
      }
    }
  }

  purpose: Text = if next is some(coming) { "for {coming.subject}" } else { "to go to the pasture" }
  ui.label("")
  ui.label("Press any key {purpose}.", style: bold)
}

fn cow(is_about_to_step: Bool) -> List<Run> {
  [field.back_tile(0, :east), field.head_tile(0, :east, is_about_to_step)]
}

fn faces(first: Heading, second: Heading) -> List<Run> {
  [field.head_tile(0, first, false), Run { text: " " }, field.head_tile(0, second, false)]
}

const morning_lines: List<Line> = [
  :wide(
    "Grasshoppers hide until a hoof comes down on them. Eat {morning.full_belly} by nine o'clock."
  ),
  :beside([field.bird_tile(:you, :standing)], "You, a cattle egret. Each move takes a minute."),
  :beside(cow(is_about_to_step: false), "A cow steps ahead, left or right, to the tallest grass."),
  :beside(
    List.filled_by(pasture.tallest, i => field.grass_tile(i + 1)),
    "These count 1 to {pasture.tallest}. In a tie she goes ahead, or else left.",
  ),
  :beside([], "Thirst and loneliness sway her too. The next page says how."),
  :beside(
    cow(is_about_to_step: true),
    "Her dots count down. At the last one, she steps as you move.",
  ),
  :beside([], "Wait two cells beyond where you think her hoof will fall."),
  :beside([field.landing_tile(1)], "A grasshopper is landing here. Be on it after your next move."),
  :beside([field.landing_tile(0)], "This one leapt high, so you have two moves."),
  :beside(
    [field.bird_tile(:you, :flapping)],
    "A hoof has nudged you, so you miss what lands on your next move.",
  ),
  :beside([], "If you get down or are driven off, you miss what lands on that"),
  :beside([], "same move, but can catch on the next."),
  :beside([field.grass_tile(0)], "Worked ground runs out. Follow a cow who's stirring plenty."),
  :beside(
    [field.bird_tile(:duke, :standing)],
    "Bigger egrets come for your place if they see you eat well.",
  ),
  :beside(
    [field.bird_tile(:duke, :guarding)],
    "One that takes any bird's place guards for {rival.guarding_minutes} minutes. It drives",
  ),
  :beside([], "you off if you end your move beside it, diagonals included."),
  :beside(
    [field.sighting_tile(:duke, :standing)],
    "You last saw a rival here. It shows for up to {outlook.sighting_minutes} minutes.",
  ),
  :wide(""),
  :wide("   q w e    Walk with these or the arrows. S or Space waits."),
  :wide("   a s d    1 to {herd.size} fly to the back of a cow in sight. You see much farther"),
  :wide("   z x c    from there, but catch nothing. Walk to get down."),
]

const cow_lines: List<Line> = [
  :wide("At her last dot she takes the step that counts most, by its grass and her card."),
  :beside(
    [field.choice_tile(field.grass_tile(3))],
    "Underlined grass is what your cow is choosing from, or if you're",
  ),
  :beside([], "on the ground, the cow with the nearest head in a straight line."),
  :beside(faces(:north, :south), "This cow faces up, and this one down."),
  :beside(faces(:west, :east), "This cow faces left, and this one right."),
  :beside(
    [field.grass_tile(0)],
    "Bare ground counts 0. A tie goes ahead, or else to her own left.",
  ),
  :beside([], "She never steps into the pond, the fence or another cow. Birds"),
  :beside([], "don't stop her. If all three ways are blocked, she turns around."),
  :beside([], "Cows step in the order of their numbers, so one that goes first"),
  :beside([], "can change what another does."),
  :beside([], ""),
  :beside(
    [],
    "Thirsty adds {Thirst.thirsty.pull} to a step toward the pond, and takes as much off",
  ),
  :beside([], "any other. Parched does the same with {Thirst.parched.pull}. Toward the pond means"),
  :beside([], "toward its middle cell."),
  :beside(
    [],
    "Lonely does the same with {Company.lonely.pull}, and lost with {Company.lost.pull}, toward the nearest",
  ),
  :beside([], "cow. Of those that are equally near, she goes by the next in"),
  :beside([], "number after her own. After {herd.size} comes 1."),
  :beside([], ""),
  :beside([], "She measures from her head, to the pond's middle or another"),
  :beside([], "cow's head, in cells across plus cells up or down. A step toward"),
  :beside([], "it makes that less."),
]

const week_lines: List<Line> = [
  :wide("Make your reserve last {week.days} mornings. What's left of it is your score."),
  :wide(""),
  :wide(
    "You start with {week.first_reserve}. At nine, it gains that morning's catch and loses {week.morning_cost}."
  ),
  :wide("Below 0, the week is lost. Otherwise you choose where to spend tomorrow."),
  :wide(""),
  :wide("   t   Stay here. No grasshopper is added, and those in the air land uncaught."),
  :wide("       Grass grows by 1, but never above its height on your first dawn here."),
  :wide("       The cows wake as they lay down. The birds start afresh, remembering"),
  :wide("       and guarding nothing, and you remember no grass."),
  :wide(""),
  :wide(
    "   n   Fly to a fresh pasture. That costs {week.flight_cost}, so you need at least {week.flight_cost}."
  ),
  :wide(""),
  :wide("You aren't told what's left in the grass until the week is over."),
  :wide(""),
  :wide("The week is saved after every move and choice. Quit when you like, and give"),
  :wide("--week the same file to go on."),
]
