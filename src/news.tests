// How the line is put together. screen/news.tests reads it from the screen, in mornings that are
// played by their keys.
import ./balance
import ./field

test "catches, warnings and being driven off are all reported" {
  var said = Set<Str>()
  for seed in 0..10 {
    var app = App.new(u32(seed))
    while not app.morning.is_over() {
      app.play(balance.choose(app, :choose_cows))
      text = line(app)
      expect text.char_count() <= field.columns
      is_wanted = app.morning.rivals.any(rival => rival.coveted()?.bird == :you)
      expect (text.contains("wants your place") or text.contains("seen you eating")) == is_wanted

      for words in [
        "Snap! 1 grasshopper.",
        "wants your place",
        "seen you eating",
        "drives you off",
      ] {
        if text.contains(words) { said.add(words) }
      }
    }
  }

  expect said.size == 4
}

test "the news has each kind of thing that happened to me, and fits in one line" (
  drawn: List<Event>,
) {
  // A bird that's driven off misses that minute's landing.
  was_driven = drawn.any(event => event is :driven_off(:you, _))
  events = drawn.filter(event => not (was_driven and event is :caught(_))).first_items(99)
  threat = each("A rival has seen you eating.", "Sedge guards for 15 minutes.")
  text = joined(happenings(events), threat)
  expect text.char_count() <= 80 and text.ends_with(threat)
  expect text.contains("Snap!")
    == events.any(event => event is :caught(caught) and caught.bird == :you)
  expect text.contains("drives you off") == events.any(event => event is :driven_off(:you, _))
  expect text.contains("treads on you") == events.any(event => event is :nearly_trodden(:you, _))
}
