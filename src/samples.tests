// Orders that the tests of several modules use.
import ./order { Carton, Container, Millimeters, Order, Piece, Quantity }

pub const twenty_foot = Container { length: 5898, width: 2352, height: 2393, payload: 28_200_000 }

pub fn container(length: Millimeters, width: Millimeters, height: Millimeters) -> Container {
  Container { length, width, height, payload: 1_000_000 }
}

// A carton of 1 kg that can carry 100 kg.
pub fn carton(length: Millimeters, width: Millimeters, height: Millimeters) -> Carton {
  Carton {
    name: "{length}x{width}x{height}",
    length,
    width,
    height,
    weight: 1000,
    max_load: 100_000,
  }
}

pub fn piece(name: Str, quantity: Quantity, take cartons: List<Carton>) -> Piece {
  Piece { name, quantity, cartons }
}
