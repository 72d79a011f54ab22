import ./geometry { Extent, Offset }
import ./order { Millimeters }
import ./samples

const room = samples.container(1000, 1000, 1000)

// A carton of 1 kg that's 100 mm wide and high, and can carry 2 kg.
fn at(x: Offset, z: Offset, load: Grams = 0, length: Millimeters = 100) -> Placement {
  box = Extent { length, width: 100, height: 100 }.at(x, 0, z)
  Placement {
    piece: 0,
    carton: 0,
    orientation: :lwh,
    box,
    weight: 1000,
    max_load: 2000,
    min_support: 75,
    load,
  }
}

fn is_accepted(take placements: List<Placement>) -> Bool { check(room, placements) is not none }

test "cartons may touch each other and the wall, but not by a millimeter more" {
  expect is_accepted([at(0, 0), at(100, 0), at(900, 0)])
  expect not is_accepted([at(0, 0), at(99, 0)])
  expect not is_accepted([at(901, 0)])
}

test "a carton needs its share of support, at exactly its own level" {
  expect is_accepted([at(0, 0, 1000), at(25, 100)])
  expect not is_accepted([at(0, 0, 1000), at(26, 100)])
  expect not is_accepted([at(0, 0), at(0, 101)])
}

test "the bottom of a stack carries all of it" {
  expect is_accepted([at(0, 0, 2000), at(0, 100, 1000), at(0, 200)])
  expect not is_accepted([
    at(0, 0, each(2000, 3000)),
    at(0, 100, 2000),
    at(0, 200, 1000),
    at(0, 300),
  ])
}

test "a carton that bridges two shares its weight by area, rounded up" {
  expect is_accepted([at(0, 0, 667), at(100, 0, 334), at(0, 100, length: 150)])
  expect not is_accepted([at(0, 0, 500), at(100, 0, 500), at(0, 100, length: 150)])
}

test "nothing is loaded under or behind a carton that's already in" {
  expect not is_accepted([at(0, 100), at(0, 0, 1000)])
  expect not is_accepted([at(500, 0), at(0, 0)])
}

test "the payload may be reached, and not passed" {
  expect check(Container { ..room, payload: 2000 }, [at(0, 0), at(100, 0)]) is not none
  expect check(Container { ..room, payload: 1999 }, [at(0, 0), at(100, 0)]) is none
}
