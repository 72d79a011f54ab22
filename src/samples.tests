// Orders that the tests of several modules use.
import random
import ./order { Carton, Container, Millimeters, Order, Orientation, Piece, Quantity }

pub const twenty_foot = Container { length: 5898, width: 2352, height: 2393, payload: 28_200_000 }

pub fn container(length: Millimeters, width: Millimeters, height: Millimeters) -> Container {
  Container { length, width, height, payload: 1_000_000 }
}

// A carton of 1 kg that can carry 100 kg.
pub fn carton(length: Millimeters, width: Millimeters, height: Millimeters) -> Carton {
  Carton {
    name: "{length}x{width}x{height}",
    length,
    width,
    height,
    weight: 1000,
    max_load: 100_000,
  }
}

pub fn piece(name: Str, quantity: Quantity, take cartons: List<Carton>) -> Piece {
  Piece { name, quantity, cartons }
}

// A small order of odd cartons, where support, strength and payload all get in the way.
pub fn random_order(seed: u32) -> Order {
  var rng = random.new(seed)
  containers = List.filled_by(rng.between(1, 3), _ => Container {
    length: rng.between(5, 20),
    width: rng.between(5, 12),
    height: rng.between(5, 12),
    payload: rng.between(0, 500),
  })

  pieces = List.filled_by(rng.between(1, 5), i => {
    piece(
      "piece {i}",
      rng.between(0, 15),
      List.filled_by(rng.between(1, 3), j => Carton {
        name: "carton {j}",
        length: rng.between(1, 8),
        width: rng.between(1, 6),
        height: rng.between(1, 5),
        weight: rng.between(1, 10),
        max_load: rng.between(0, 40),
        min_support: rng.between(1, 100),
        orientations: rng.sample(Orientation.all, rng.between(1, 6)),
      }),
    )
  })

  Order { containers, pieces }
}
