test "a week with three flights is won with what's left of the reserve" {
  var week = Week.new(1), reserves = List<Int>()
  for caught in [42, 30, 36, 25, 45, 31, 33] {
    week.end_morning(caught)
    reserves.push(week.reserve)
    if week.day < 7 {
      week.choose(if week.day % 2 == 0 { :fly } else { :stay })
    }
  }

  expect reserves == [87, 82, 68, 58, 53, 49, 32] and week.stage() is :won
}

test "a reserve of 0 goes on or wins, and one below it loses, even on the seventh morning" {
  (day, reserve, stage) =
    each((6, 0, Stage.choosing), (6, -1, Stage.lost), (7, 0, Stage.won), (7, -1, Stage.lost))
  var week = Week.new(1)
  for caught in [0, 0, 35, 35, 35, 35].first_items(day - 1) {
    week.end_morning(caught)
    week.choose(:stay)
  }

  week.end_morning(25 + reserve)
  expect (week.day, week.reserve, week.stage()) == (day, reserve, stage)
}

test "a flight takes a reserve of 15, and can use all of it" {
  [poor, able] = [4, 5].map(caught => {
    var week = Week.new(1)
    week.end_morning(0)
    week.choose(:stay)
    week.end_morning(caught)
    week
  }) else panic("there are two")

  var refused = copy poor, flown = copy able
  expect refused.choose(:fly) fails :too_weak
  flown.choose(:fly)
  expect refused == poor and poor.reserve == 14
  expect flown.reserve == 0 and flown.day == 3 and flown.stage() is :foraging
}
