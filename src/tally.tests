const bed = Totals { cartons: 2, volume: 30, weight: 10 }
const chair = Totals { cartons: 1, volume: 10, weight: 1 }

test "the cartons of a begun piece keep their room" {
  var tally = Tally.new([bed, chair], [9, 9], 100, 1000)
  expect (tally.available(0, 0), tally.available(1, 0)) == (3, 9)

  tally.add(0, 0, 3)
  expect (tally.available(0, 0), tally.available(0, 1), tally.available(1, 0)) == (0, 3, 1)
  expect not tally.is_settled() and tally.whole() == [0, 0]

  tally.add(0, 1, 3)
  expect tally.is_settled() and tally.whole() == [3, 0]
}

test "no piece is begun that the payload can't take whole" {
  expect Tally.new([bed], [9], 1000, 29).available(0, 1) == 2
}
