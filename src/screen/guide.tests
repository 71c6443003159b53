// What the guide says, and the keys that open it and turn its pages.
import ../app { App }
import ./reader { Screen, Window, escape, guide_pages, guide_words, typed, week_after }
import ./steps { step_rules }

test "the guide shows a guard, and says when it drives me off" {
  screen = guide_pages(App.new(1))[0]
  guide = List.filled_by(24, row => screen.text_at(0, row, 80)).join(" ").words().list().join(" ")
  expect guide.contains("[D] One that takes any bird's place guards for 15 minutes.")
  expect guide.contains("It drives you off if you end your move beside it, diagonals included.")
  expect guide.starts_with("BREAKFAST")
    and guide.ends_with("Press any key for how a cow chooses her step.")
}

test "the guide shows a sighting, as dim as it is on the field" {
  screen = guide_pages(App.new(1))[0]
  expect screen.line(17) == "(d>  You last saw a rival here. It shows for up to 10 minutes."
  expect screen.rows[17][12].char == 'd' and screen.rows[17][12].style.dim
}

test "the guide says which landing I miss after a nudge, a drive and getting down" {
  expect guide_words().contains(
    each(
      "A hoof has nudged you, so you miss what lands on your next move.",
      "If you get down or are driven off, you miss what lands on that same move, but can catch on the next.",
    )
  )
}

test "the guide shows underlined grass, and says whose it is" {
  page = guide_pages(App.new(1))[1]
  expect page.line(2).starts_with("Y   Underlined grass") and page.rows[2][12].style.underline
  expect guide_words().contains(
    "Underlined grass is what your cow is choosing from, or if you're on the ground, the cow with the nearest head in a straight line."
  )
}

test "the guide gives every rule that steps are worked out by" {
  guide = guide_words()
  expect step_rules.filter(rule => not guide.contains(rule)) == []
}

test "? does nothing between a week's mornings, and shows the first page in the next" {
  results = week_after(43, "-")
  expect Screen.of(typed(results, "?")) == Screen.of(results)
  expect Screen.of(typed(results, "?t?")).line(0) == "BREAKFAST AMONG THE HOOVES"
}

test "both pages of the guide fit the screen, and the keys that turn them aren't moves" {
  var window = Window(App.new(1))
  guide = window.press("?").text()
  expect guide.contains("BREAKFAST") and guide.contains("any key") and not guide.contains("…")
  expect guide.contains("you miss what lands") and guide.contains("for 15 minutes")
  second = window.press(each("s", "\r")).text()
  expect second.starts_with("WORKING OUT") and not second.contains("…")
  expect second.trim().ends_with("Press any key to go to the pasture.")
  expect window.press(each("s", "\r", escape)).clock() == "6:00"
}

test "in a week, the guide has a third page, and none of its keys is a move" {
  var in_week = Window(App.new_week(1)), alone = Window(App.new(1))
  expect in_week.press("?") == alone.press("?")
  second = in_week.press(" ").text()
  expect second.trim().ends_with("Press any key for the rules of the week.")
  expect second.replace("for the rules of the week", "to go to the pasture")
    == alone.press(" ").text()

  third = in_week.press(each("s", "\r", "?")).text()
  expect not third.contains("…") and third.trim().ends_with("any key to go to the pasture.")
  for words in ["7 mornings", "start with 80", "loses 35", "costs 15", "t   Stay", "n   Fly"] {
    expect third.contains(words)
  }

  expect in_week.press("s").clock() == "6:00"
  expect in_week.press("?").text().contains("BREAKFAST")
}

test "Esc closes a week's guide from any page" {
  var window = Window(App.new_week(1))
  _ = window.press(each("?", "? ", "?  "))
  _ = window.press(escape)
  expect not window.session.has_quit() and window.game.guide is none
}
