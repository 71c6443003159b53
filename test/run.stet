// Types into the built program, PROGRAM, on a terminal of its own, and checks what it draws.
import exec
import tasks
import extra/tui

// Plays the program's output on `screen`, which is a terminal emulator, until that shows `text`.
fn wait_for(child: exec.Child, edit screen: tui.Pane, text: Str) {
  terminal = Exec.stream(child, :input) else panic("it has no terminal")
  while not screen.frame(0).text().contains(text) {
    output = tasks.limit_waits(10s, () => terminal.next()) catch _ { none }
    _ = screen.push(output else panic("it didn't show {text}, but {screen.frame(0).text()}"))
  }
}

fn start(command: exec.Command) -> exec.Child {
  options = exec.Start {
    input: :terminal,
    output: :terminal,
    rows: 24,
    columns: 80,
    input_permit: exec.any_input(),
  }

  :started(child) = exec.start(command, options) else panic("it didn't start")
  child
}

fn type_keys(child: exec.Child, keys: Str) {
  terminal = Exec.stream(child, :input) else panic("it has no terminal")
  terminal.add(keys.bytes)
}

fn quit(child: exec.Child) {
  type_keys(child, "\x1b")

  // Read to the end, since it can't end while the terminal's buffer is full.
  terminal = Exec.stream(child, :input) else panic("it has no terminal")
  while tasks.limit_waits(10s, () => terminal.next()) is not none {}
  if not exec.wait_for_end(child) is :exited(0) { panic("it didn't end cleanly") }
}

fn play_a_morning(program: exec.Command) {
  child = start(program)
  var screen = tui.Pane.new(80, 24, 0)
  wait_for(child, edit screen, "any key")
  type_keys(child, "\r")
  wait_for(child, edit screen, "go to the pasture")
  type_keys(child, "\r")
  wait_for(child, edit screen, "6:00")
  type_keys(child, "s")
  wait_for(child, edit screen, "6:01")
  type_keys(child, "s".repeat(179))
  wait_for(child, edit screen, "roost")
  type_keys(child, "n")
  wait_for(child, edit screen, "6:00")
  quit(child)
}

// A week from seed 1 that was played without stopping, and flew after every second morning. Each
// morning has the reserve that it ended with, and its keys.
const mornings: List<(Int, Text)> = [
  (
    103,
    "qqqqzqezxzxcxxsaqqezaswzeeewawzzszccccaqcxdeesaddsaddxdzzzadsqdedcexesdsdwzadxcczawxswewqe"
      + "ssxcdddcqszxzzzawewzedxqqdqwsaessseaaccdddsexssdssqazzzxxxwwxxxxxxccdsccxezxsssseeacxcccee",
  ),
  (
    111,
    "wwqawcsxaczqqscccaczxccccccccccccdxcedezzzscccwcccdeedcwwqxxxxcxzsszaqwexscxzqxwaaaaaxaase"
      + "zawwqwweqqzqaaezsscwasxczzzscccccdccdsexsdsqqscddqqccdqswxwwwewwqszassxqxxzxxwzswzsseewzew",
  ),
  (
    85,
    "qzzasscxxzsswsswwsdedaqewzscddsqaqessaccccxxccxzxxcceddeccsssssseewccdwcssezzddszzaaazzzza"
      + "aqxqwedssdsssqxzzdqdqqweexwcqqqqwscqaassszzcdzsqqwswszwesccwqaswzsccxqeewwedcdqcdsdssaqwze",
  ),
  (
    80,
    "wwwwxsseeeexxseeedcwaesscczeeeddssssssaasaxwasssasssczzxezddxsxsxsxzcxzxxzccadaadsesawewwz"
      + "wqwwsxzasascxxedccaxcxqqccxxsssqzasassswweewweccxszzaqaxezdcdcdwxssaasaseqdesccceedceddwzx",
  ),
  (
    68,
    "qzzascsszdaseeqqqcxsszccccseewsaezzzzwsasswzeeeecdcdsssqewxxcewazxxcsxzssqeeewszzzaccdswqe"
      + "xzxzcddexsqccssazeswssswwsxwwswsszezzzqssccxsxsssqcxsxcxzwsssxsxsqqxxxsassaeszewszqasqqcss",
  ),
  (
    63,
    "cczzzzcdaaswzeeeswdqsccddwdeedqccwqwwcxwxszxcxxsadwzzqzwdzwzaqqaaazaeqqwqewddcqcxawqdsccdd"
      + "sqqwccdsdszxswcszedwwweeewwwqqqqwwewweeeddzzecxdxxqqaewwcezcqcxxzxzzzzzcezqaqxawxsascwewwa",
  ),
  (
    58,
    "qqzaaqasasssezssssscxsezcqcxzzxwxsdsszaaeezwedzzxzzsasssdsssacssseezzszzszzcszedwczzzzaaaq"
      + "qqazqqwwwsswszzszxeqaaaqsxwwswssscceeesccaqczaaawxqszsxcwzzxdzdasdxxxecxssssdedeeqeweceecc",
  ),
]

// Waits for a week that's been picked up, and reads how many minutes of its morning have gone by.
fn minutes_played(child: exec.Child, edit screen: tui.Pane) -> Int {
  wait_for(child, edit screen, "Esc quit")
  text = screen.frame(0).text()
  hour = text[..1].to_int() else panic("there's no clock in {text}")
  60 * (hour - 6) + (text[2..4].to_int() else panic("there's no clock in {text}"))
}

// Each morning, it's killed while it's busy saving keys that were typed ahead.
fn play_a_week(command: exec.Command) {
  first = start(command)
  var opening = tui.Pane.new(80, 24, 0)
  wait_for(first, edit opening, "any key")
  type_keys(first, " ")
  wait_for(first, edit opening, "rules of the week")
  type_keys(first, "  ")
  wait_for(first, edit opening, "6:00")
  quit(first)

  for i, (reserve, keys) in mornings {
    doomed = start(command)
    var before = tui.Pane.new(80, 24, 0)
    wait_for(doomed, edit before, "Day {i + 1} of 7")
    type_keys(doomed, keys[..30])
    wait_for(doomed, edit before, "6:30")
    type_keys(doomed, keys[30..])
    _ = tasks.sleep(3ms * i)
    _ = Exec.signal(doomed, :kill, false)
    _ = exec.wait_for_end(doomed)

    child = start(command)
    var screen = tui.Pane.new(80, 24, 0)
    played = minutes_played(child, edit screen)
    if played < 30 { panic("moves that were shown were lost") }
    for minute in played + 1..=180 {
      type_keys(child, keys[minute - 1..minute])
      wait_for(child, edit screen, "{6 + minute / 60}:{(minute % 60).zero_pad(2)} of")
    }

    wait_for(child, edit screen, "Day {i + 1} of 7  Reserve {reserve}")
    if i < 6 {
      type_keys(child, if i % 2 == 0 { "t" } else { "n" })
      wait_for(child, edit screen, "6:00")
    } else {
      wait_for(child, edit screen, "The week is won")
    }

    quit(child)
  }
}

fn main() {
  program = Env.get("PROGRAM") else panic("PROGRAM isn't set")
  play_a_morning("{program}")
  play_a_week("{program} --week week --seed 1")
}
