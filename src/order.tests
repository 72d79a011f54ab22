import ./samples { carton, piece, twenty_foot }

fn refusal(take pieces: List<Piece>, containers: Size = 1) -> Text {
  Order { containers: List.filled(containers, twenty_foot), pieces }.validate() catch e {
    return e.reason
  }

  ""
}

test "an order may reach each limit, and not pass it" {
  two = [carton(1, 1, 1), carton(2, 2, 2)]
  expect refusal([], 20) == ""
  expect refusal([], each(0, 21)) == "an order needs 1 to 20 containers"
  expect refusal([piece("bed", 5000, two)]) == ""
  expect refusal([piece("bed", 5001, two)]) == "an order may have at most 10000 cartons in all"
  parts = List.filled_by(101, i => carton(i + 1, 1, 1))
  expect refusal([piece("kitchen", 1, parts[..100])]) == ""
  expect refusal([piece("kitchen", 1, parts)]) == "kitchen needs 1 to 100 cartons"
  expect refusal(List.filled_by(250, i => piece("{i}", 1, two))) == ""
  expect refusal(List.filled_by(251, i => piece("{i}", 1, two)))
    == "an order may describe at most 500 cartons"
}

test "every piece has cartons, and names tell them apart" {
  cube = carton(1, 1, 1)
  expect refusal([piece("bed", 1, [])]) == "bed needs 1 to 100 cartons"
  expect refusal([piece("bed", 1, [cube, cube])]) == "two cartons of bed are named 1x1x1"
  expect refusal([piece("bed", 1, [cube]), piece("bed", 1, [cube])]) == "two pieces are named bed"
}
