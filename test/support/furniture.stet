// Containers and furniture of real sizes. The tests in src/ and the scripts both use them, and a
// script can't import a .tests file such as src/samples.tests.
import /src/order {
  Carton, Container, Member, Millimeters, Order, Orientation, Piece, PieceSet, Quantity,
}

pub const twenty_foot = Container { length: 5898, width: 2352, height: 2393, payload: 28_200_000 }
pub const forty_foot = Container { length: 12_032, width: 2352, height: 2393, payload: 26_700_000 }
pub const high_cube = Container { length: 12_032, width: 2352, height: 2698, payload: 26_500_000 }

const upright: List<Orientation> = [:lwh, :wlh]
pub const on_edge_too: List<Orientation> = [:lwh, :wlh, :lhw, :hlw]

// A carton that weighs `kg` and can carry `max_kg`. It's named after its size.
pub fn crate(
  size: (Millimeters, Millimeters, Millimeters),
  kg: Int,
  max_kg: Int,
  orientations: [Orientation] = upright,
) -> Carton {
  (length, width, height) = size
  Carton {
    name: "{length}x{width}x{height}",
    length,
    width,
    height,
    weight: 1000 * kg,
    max_load: 1000 * max_kg,
    orientations,
  }
}

pub fn named(name: Str, take carton: Carton) -> Carton { Carton { ..carton, name } }

pub fn sold(take ordered: Piece, firm: Quantity) -> Piece { Piece { ..ordered, firm } }

pub fn beds(quantity: Quantity) -> Piece {
  Piece {
    name: "bed",
    quantity,
    cartons: [
      named("headboard", crate((1680, 1150, 120), 32, 250, on_edge_too)),
      named("rails", crate((2080, 260, 140), 18, 300)),
      named("slats", crate((1560, 300, 110), 12, 200)),
    ],
  }
}

pub fn tables(quantity: Quantity) -> Piece {
  Piece {
    name: "table",
    quantity,
    cartons: [
      named("top", crate((1860, 960, 110), 42, 200, on_edge_too)),
      named("legs", crate((780, 320, 220), 12, 150)),
    ],
  }
}

pub fn chairs(quantity: Quantity) -> Piece {
  Piece { name: "chair", quantity, cartons: [named("chair", crate((560, 520, 920), 8, 30))] }
}

pub fn sofas(quantity: Quantity) -> Piece {
  Piece {
    name: "sofa",
    quantity,
    cartons: [named("sofa", crate((2150, 930, 720), 58, 70, [:lwh, :wlh, :whl, :hwl]))],
  }
}

pub fn wardrobes(quantity: Quantity) -> Piece {
  Piece {
    name: "wardrobe",
    quantity,
    cartons: [
      named("sides", crate((2080, 620, 130), 44, 350, on_edge_too)),
      named("doors", crate((2020, 520, 110), 35, 250, on_edge_too)),
      named("mirror", crate((1700, 480, 60), 14, 0, [:lhw, :hlw])),
    ],
  }
}

pub fn nightstands(quantity: Quantity) -> Piece {
  Piece {
    name: "nightstand",
    quantity,
    cartons: [named("nightstand", crate((520, 450, 590), 16, 80))],
  }
}

pub fn sideboards(quantity: Quantity) -> Piece {
  Piece {
    name: "sideboard",
    quantity,
    cartons: [named("sideboard", crate((1660, 510, 860), 62, 120))],
  }
}

// It's more than its container holds.
pub fn showroom() -> Order {
  Order {
    containers: [high_cube],
    pieces: [
      beds(25),
      tables(20),
      chairs(100),
      sofas(12),
      wardrobes(15),
      nightstands(50),
      sideboards(10),
    ],
  }
}

// It fills less than half of its container.
pub fn bedrooms() -> Order {
  Order { containers: [forty_foot], pieces: [beds(30), wardrobes(30), chairs(30)] }
}

// Each is a table and six chairs.
pub fn dining_rooms(quantity: Quantity) -> Order {
  members: List<Member> = [
    Member { piece: "table", quantity: 1 },
    Member { piece: "chair", quantity: 6 },
  ]
  Order {
    containers: [twenty_foot],
    pieces: [tables(0), chairs(0)],
    sets: [PieceSet { name: "dining", quantity, members }],
  }
}

// One carton of 10 kg, 1000 wide and 1000 high, which can't be turned and carries nothing.
pub fn slab(name: Str, quantity: Quantity, length: Millimeters) -> Piece {
  Piece { name, quantity, cartons: [named(name, crate((length, 1000, 1000), 10, 0, [:lwh]))] }
}

// The container has 1500 to spare.
pub fn one_chair() -> Order {
  room = Container { length: 2000, width: 1000, height: 1000, payload: 1_000_000 }
  Order { containers: [room], pieces: [slab("chair", 1, 500)] }
}
