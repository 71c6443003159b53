// The cows' cards, below the field.
import ../app { App }
import ../grid { Cell }
import ./model { companion, is_in_sight, measure }
import ./playing { each_minute }
import ./reader { Screen, after_keys }

test "each cow is on the field, and has a card below it" {
  game = App.new(1)
  screen = Screen.of(game)
  for id, name in ["Bess", "Clover", "Dot", "Fern", "Hazel"] {
    cow = game.morning.herd.cows[id]
    expect screen.tile(cow.back)[1..2] == "{id + 1}"
    expect screen.card(id, 0) == "{id + 1} {name} {"•".repeat(cow.steps_in)}"
  }
}

fn Screen.is_red(self, cell: Cell) -> Bool { @style(cell).background == :numbered(124) }

test "a cow's dots count down to her step, and her head is red just for the last" {
  set_time_limit(120s)
  var due = Map<Int, Int>()  // the dots that each cow should have, until she next moves
  each_minute(each(0, 1, 2), (screen, app, next) => {
    for id, cow in app.morning.herd.cows {
      dots = screen.card(id, 0).count("•")
      moves = next.morning.herd.cows[id].head != cow.head
      expect screen.card(id, 0).starts_with("{id + 1} ") and dots == (due.get(id) else dots)
      expect (dots == 1) == moves and screen.is_red(cow.head) == moves
      if moves { _ = due.swap_remove(id) } else { due[id] = dots - 1 }
    }
  })
}

fn moods(app: App, id: Size) -> Text {
  cow = app.morning.herd.cows[id]
  paces = measure(cow.head, companion(app.morning.herd.cows, id))
  var words = List<Str>()
  if cow.is_drinking { words.push("drinks") }
  if cow.dry_minutes >= 70 {
    words.push(if cow.dry_minutes >= 100 { "parched" } else { "thirsty" })
  }

  if paces >= 6 {
    words.push(if paces >= 10 { "lost" } else { "lonely" })
  }

  if words.is_empty() { "grazing" } else { words.join(" ") }
}

test "a cow's card has her own thirst and company, and what her last four steps stirred" {
  set_time_limit(120s)
  var said = Set<Text>()
  for seed in 0..6 {
    var stirred = List.filled(5, List<Text>())
    each_minute(u32(seed), (screen, app, next) => {
      for id, cow in app.morning.herd.cows {
        expect screen.card(id, 1) == moods(app, id)
        expect screen.card(id, 2) == "stirs {stirred[id].last_items(4).join(" ")}".trim()
        for word in screen.card(id, 1).words() { said.add(word) }

        hoof = next.morning.herd.cows[id].head
        if cow.covers(hoof) { continue }
        count = next.morning.swarm.leaps().count(leap => leap.from == hoof)
        stirred[id].push(if is_in_sight(next, hoof) { "{count}" } else { "?" })
      }
    })
  }

  expect said == Set.of(["grazing", "drinks", "thirsty", "parched", "lonely", "lost"])
}

test "every card shows its counts whole whatever their lengths, and says stirs if there's room" {
  set_time_limit(120s)
  var counts = List<Size?>()
  for _ in 0..each(0..=4) { counts.push(each<Size?>(none, 9, 10, 999)) }
  words = counts.map(count => if count is some(n) { "{n}" } else { "?" })
  has_room = 5 + words.sum(word => 1 + word.size) <= 15
  screen = Screen.of(app.with_stirred(App.new(1), counts))
  for id in 0..5 {
    expect screen.card(id, 2) == (if has_room { ["stirs"] + words } else { words }).join(" ")
  }
}

test "Clover's card keeps her newest count when all four are long" {
  (waits, clock, row) =
    each((18, "6:19", "stirs 4 4 12 11"), (22, "6:23", "4 12 11 16"), (26, "6:27", "12 11 16 18"))
  screen = Screen.of(after_keys(4586, "2" + "s".repeat(waits)))
  expect (screen.clock(), screen.text_at(16, 21, 16)) == (clock, row.pad_end(16))
  if waits == 26 {
    expect screen.line(21).starts_with("stirs 5 4 0 9   12 11 16 18     stirs 6 2 1 0 ")
  }
}
