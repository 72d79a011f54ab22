import ./samples { carton, piece, set }
import /test/support/furniture { twenty_foot }

fn refusal(take pieces: List<Piece>, containers: Size = 1, take sets: List<PieceSet> = []) -> Text {
  Order { containers: List.filled(containers, twenty_foot), pieces, sets }.validate() catch e {
    return e.reason
  }

  ""
}

test "an order may reach each limit, and not pass it" {
  two = [carton(1, 1, 1), carton(2, 2, 2)]
  expect refusal([], 20) == ""
  expect refusal([], each(0, 21)) == "an order needs 1 to 20 containers"
  expect refusal([piece("bed", 5000, two)]) == ""
  expect refusal([piece("bed", 5001, two)]) == "an order may have at most 10000 cartons in all"
  parts = List.filled_by(101, i => carton(i + 1, 1, 1))
  expect refusal([piece("kitchen", 1, parts[..100])]) == ""
  expect refusal([piece("kitchen", 1, parts)]) == "kitchen needs 1 to 100 cartons"
  expect refusal(List.filled_by(250, i => piece("{i}", 1, two))) == ""
  expect refusal(List.filled_by(251, i => piece("{i}", 1, two)))
    == "an order may describe at most 500 cartons"
}

test "every piece has cartons, and names tell them apart" {
  cube = carton(1, 1, 1)
  expect refusal([piece("bed", 1, [])]) == "bed needs 1 to 100 cartons"
  expect refusal([piece("bed", 1, [cube, cube])]) == "two cartons of bed are named 1x1x1"
  expect refusal([piece("bed", 1, [cube]), piece("bed", 1, [cube])]) == "two pieces are named bed"
}

fn set_refusal(take sets: List<PieceSet>, loose_chairs: Quantity = 0) -> Text {
  (one, two) = ([carton(1, 1, 1)], [carton(1, 1, 1), carton(2, 2, 2)])
  refusal(
    [piece("table", 0, one), piece("chair", loose_chairs, one), piece("bed", 0, two)],
    sets: sets,
  )
}

test "a set lists each of its pieces once, and has a name of its own" {
  dining = set("dining", 1, [("table", 1), ("chair", 2)])
  expect set_refusal([dining, set("chair", 0, [("chair", 1)])]) == ""
  expect set_refusal([dining, dining]) == "two sets are named dining"
  expect set_refusal([set("dining", 1, [])]) == "the set dining has no members"
  expect set_refusal([set("dining", 1, [("table", 1), ("bench", 1)])])
    == "the set dining lists bench, which is an unknown piece"
  expect set_refusal([set("dining", 1, [("chair", 1), ("table", 1), ("chair", 1)])])
    == "the set dining lists chair twice"
}

test "sets may reach each limit, and not pass it" {
  too_large = "the set hall may have at most 100 cartons"
  expect set_refusal([set("hall", 1, [("table", 1), ("chair", 99)])]) == ""
  expect set_refusal([set("hall", each(0, 1), [("table", 1), ("chair", 100)])]) == too_large
  expect set_refusal([set("hall", 1, [("bed", 50)])]) == ""
  expect set_refusal([set("hall", 1, [("bed", 51)])]) == too_large

  many = List.filled_by(101, i => set("{i}", 0, [("chair", 1)]))
  expect set_refusal(many[..100]) == ""
  expect set_refusal(many) == "an order may describe at most 100 sets"

  dining = set("dining", 3333, [("table", 1), ("chair", 2)])
  expect set_refusal([dining], 1) == ""
  expect set_refusal([dining], 2) == "an order may have at most 10000 cartons in all"
}
