// The heading, above the field.
import ../app { App }
import ./playing { each_minute }
import ./reader { Screen, after_keys, week_after }

test "the heading has the time and what I've eaten" {
  var eaten = 0
  each_minute(1, (screen, app, next) => {
    minute = app.morning.minute
    bar = "■".repeat(min(eaten, 35)) + "·".repeat(max(35 - eaten, 0))
    expect screen.text_at(0, 0, 80).trim()
      == "{6 + minute / 60}:{(minute % 60).zero_pad(2)} of 9:00  Eaten {eaten} of 35  {bar}"
    eaten += next.morning.events.count(event => event is :caught(caught) and caught.bird == :you)
  })

  expect eaten > 35
}

test "a week's heading has the day and the reserve, and its morning is the seed's" {
  (in_week, alone) =
    (Screen.of(week_after(14, "qqzxazazaeeaz")), Screen.of(after_keys(14, "qqzxazazaeeaz")))
  expect in_week.has_heading("6:13", 1, 80) and in_week.rows[1..] == alone.rows[1..]
  expect in_week.news() == "Duke drives you off! Duke guards for 15 minutes."
}

test "a week's heading fits, whatever I catch" {
  (caught, heading) = each(
    (0, "Eaten 0 of 35  ····················  Day 1 of 7  Reserve 45"),
    (34, "Eaten 34 of 35  ■■■■■■■■■■■■■■■■■■■·  Day 1 of 7  Reserve 79"),
    (35, "Eaten 35 of 35  ■■■■■■■■■■■■■■■■■■■■  Day 1 of 7  Reserve 80"),
    (1000, "Eaten 1000 of 35  ■■■■■■■■■■■■■■■■■■■■  Day 1 of 7  Reserve 1045"),
  )
  expect Screen.of(app.after_catching(App.new_week(1), caught)).line(0) == "9:00 of 9:00  {heading}"
}
