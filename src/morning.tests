test "a move takes a minute, and one that's refused takes none" {
  var morning = Morning.new(1)
  morning.you = Cell { x: 1, y: 5 }
  morning.play(:walk(:west))
  expect morning.play(:walk(:west)) fails :fenced
  morning.play(:wait)
  expect morning.you == Cell { x: 0, y: 5 } and morning.minute == 2
}
