import ./order { Carton }
import ./samples { carton, piece, set }

// A bed has a volume of 30 and weighs 10, and a chair 10 and 1.
fn furniture() -> Catalog {
  bed = piece("bed", 0, [10, 20].map(length => Carton { ..carton(length, 1, 1), weight: 5 }))
  chair = piece("chair", 0, [Carton { ..carton(10, 1, 1), weight: 1 }])
  Catalog.new([bed, chair], [set("room", 0, [("bed", 1), ("chair", 2)])])
}

const beds = Demand { line: 0, limit: 9 }
const chairs = Demand { line: 1, limit: 9 }
const rooms = Demand { line: 2, limit: 2 }

test "the cartons of a begun piece keep their room" {
  catalog = furniture()
  var tally = Tally.new(catalog, [beds, chairs], 100, 1000)
  expect (tally.available(0, 0), tally.available(1, 0)) == (3, 9)

  tally.add(0, 0, 3)
  expect (tally.available(0, 0), tally.available(0, 1), tally.available(1, 0)) == (0, 3, 1)
  expect not tally.is_settled() and tally.whole() == [0, 0]

  tally.add(0, 1, 3)
  expect tally.is_settled() and tally.whole() == [3, 0]
}

test "no piece is begun that the payload can't take whole" {
  catalog = furniture()
  expect Tally.new(catalog, [beds], 1000, 29).available(0, 1) == 2
}

test "chairs begin sets while those last, and are loose if their set isn't finished" {
  catalog = furniture()
  var tally = Tally.new(catalog, [rooms, chairs], 130, 1000)
  expect (tally.available(0, 0), tally.available(1, 0)) == (2, 7)

  tally.add(1, 0, 5)
  expect (tally.owed(0, 0), tally.available(1, 0)) == (2, 2)
  tally.add(0, 0, 2)
  tally.add(0, 1, 1)
  expect not tally.is_settled() and tally.whole() == [1, 3]
}
