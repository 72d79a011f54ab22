// Orders that the tests of several modules use.
import random
import ./order {
  Carton, Container, Member, Millimeters, Order, Orientation, Piece, PieceSet, Quantity,
}

pub const twenty_foot = Container { length: 5898, width: 2352, height: 2393, payload: 28_200_000 }
pub const forty_foot = Container { length: 12_032, width: 2352, height: 2393, payload: 26_700_000 }

pub fn container(length: Millimeters, width: Millimeters, height: Millimeters) -> Container {
  Container { length, width, height, payload: 1_000_000 }
}

// A carton of 1 kg that can carry 100 kg.
pub fn carton(length: Millimeters, width: Millimeters, height: Millimeters) -> Carton {
  Carton {
    name: "{length}x{width}x{height}",
    length,
    width,
    height,
    weight: 1000,
    max_load: 100_000,
  }
}

pub fn piece(name: Str, quantity: Quantity, take cartons: List<Carton>) -> Piece {
  Piece { name, quantity, cartons }
}

pub fn set(name: Str, quantity: Quantity, members: [(Str, Int)]) -> PieceSet {
  PieceSet {
    name,
    quantity,
    members: members.map(((member, count)) => Member { piece: member, quantity: count }),
  }
}

// A small order of odd cartons, where support, strength and payload all get in the way.
pub fn random_order(seed: u32) -> Order {
  var rng = random.new(seed)
  containers = List.filled_by(rng.between(1, 3), _ => Container {
    length: rng.between(5, 20),
    width: rng.between(5, 12),
    height: rng.between(5, 12),
    payload: rng.between(0, 500),
  })

  pieces = List.filled_by(rng.between(1, 5), i => {
    piece(
      "piece {i}",
      rng.between(0, 15),
      List.filled_by(rng.between(1, 3), j => Carton {
        name: "carton {j}",
        length: rng.between(1, 8),
        width: rng.between(1, 6),
        height: rng.between(1, 5),
        weight: rng.between(1, 10),
        max_load: rng.between(0, 40),
        min_support: rng.between(1, 100),
        orientations: rng.sample(Orientation.all, rng.between(1, 6)),
      }),
    )
  })

  Order { containers, pieces }
}

// The same, with sets that share its pieces.
pub fn random_order_with_sets(seed: u32) -> Order {
  var order = random_order(seed), rng = random.new(Int(seed) + 1)
  for edit each in order.pieces { each.quantity = rng.between(0, each.quantity) }
  sets = List.filled_by(rng.between(1, 4), i => PieceSet {
    name: "piece {i}",  // A set may have a piece's name.
    quantity: rng.between(0, 5),
    members: rng.sample(order.pieces, rng.between(1, min(order.pieces.size, 3)))
      .map(chosen => Member { piece: chosen.name, quantity: rng.between(1, 3) }),
  })

  Order { ..order, sets }
}

// The same again, with some of its pieces and sets sold.
pub fn random_firm_order(seed: u32) -> Order {
  var order = random_order_with_sets(seed), rng = random.new(Int(seed) + 2)
  for edit each in order.pieces { each.firm = rng.between(0, each.quantity) * rng.below(2) }
  for edit each in order.sets { each.firm = rng.between(0, each.quantity) * rng.below(2) }
  order
}

// Small and odd too, but with room for dozens of each piece, so that they're stacked on each other.
pub fn random_roomy_order(seed: u32) -> Order {
  order = random_order_with_sets(seed)
  Order {
    ..order,
    containers: order.containers.map(room => container(2 * room.length, room.width, room.height)),
  }
}

// Tables, chairs and sofas in containers of these lengths. Only lengths matter, and nothing stacks.
pub fn in_line(
  lengths: [Millimeters],
  tables: Quantity = 0,
  chairs: Quantity = 0,
  sofas: Quantity = 0,
  dining: Quantity = 0,
) -> Order {
  Order {
    containers: lengths.map(length => container(length, 1000, 1000)),
    pieces: [slab("table", tables, 1500), slab("chair", chairs, 500), slab("sofa", sofas, 2000)],
    sets: [set("dining", dining, [("table", 1), ("chair", 2)])],
  }
}

// The same, side by side in containers of these widths, so that any sequence would work.
pub fn abreast(
  widths: [Millimeters],
  tables: Quantity = 0,
  chairs: Quantity = 0,
  sofas: Quantity = 0,
  dining: Quantity = 0,
) -> Order {
  var order = in_line(widths, tables, chairs, sofas, dining)
  for edit room in order.containers { (room.length, room.width) = (room.width, room.length) }
  for edit each in order.pieces {
    edit only = each.cartons[0]
    (only.length, only.width) = (only.width, only.length)
  }

  order
}

// One carton of 10 kg, 1000 wide and 1000 high, which can't be turned and carries nothing.
pub fn slab(name: Str, quantity: Quantity, length: Millimeters) -> Piece {
  piece(name, quantity, [
    Carton { ..packed(name, (length, 1000, 1000), 10, 0), orientations: [:lwh] },
  ])
}

fn packed(
  name: Str,
  size: (Millimeters, Millimeters, Millimeters),
  kg: Int,
  max_kg: Int,
) -> Carton {
  Carton { ..carton(size.0, size.1, size.2), name, weight: kg * 1000, max_load: max_kg * 1000 }
}

fn on_edge_too(described: Carton) -> Carton {
  Carton { ..described, orientations: [:lwh, :wlh, :lhw, :hlw] }
}

pub fn beds(quantity: Quantity) -> Piece {
  piece("bed", quantity, [
    on_edge_too(packed("headboard", (1680, 1150, 120), 32, 250)),
    packed("rails", (2080, 260, 140), 18, 300),
    packed("slats", (1560, 300, 110), 12, 200),
  ])
}

pub fn wardrobes(quantity: Quantity) -> Piece {
  piece("wardrobe", quantity, [
    on_edge_too(packed("sides", (2080, 620, 130), 44, 350)),
    on_edge_too(packed("doors", (2020, 520, 110), 35, 250)),
    Carton { ..packed("mirror", (1700, 480, 60), 14, 0), orientations: [:lhw, :hlw] },
  ])
}

pub fn chairs(quantity: Quantity) -> Piece {
  piece("chair", quantity, [packed("chair", (560, 520, 920), 8, 30)])
}

pub fn tables(quantity: Quantity) -> Piece {
  piece("table", quantity, [
    on_edge_too(packed("top", (1860, 960, 110), 42, 200)),
    packed("legs", (780, 320, 220), 12, 150),
  ])
}

pub fn sofas(quantity: Quantity) -> Piece {
  piece("sofa", quantity, [
    Carton { ..packed("sofa", (2150, 930, 720), 58, 70), orientations: [:lwh, :wlh, :whl, :hwl] },
  ])
}

pub fn nightstands(quantity: Quantity) -> Piece {
  piece("nightstand", quantity, [packed("nightstand", (520, 450, 590), 16, 80)])
}

pub fn sideboards(quantity: Quantity) -> Piece {
  piece("sideboard", quantity, [packed("sideboard", (1660, 510, 860), 62, 120)])
}

// Up to `most` of each of the showroom's pieces, some of them sold, and a set of two of the kinds.
// It's all in one 20-foot container.
pub fn random_showroom(seed: u32, most: Quantity) -> Order {
  var rng = random.new(seed)
  var pieces: List<Piece> = [
    beds(0),
    tables(0),
    wardrobes(0),
    chairs(0),
    sofas(0),
    nightstands(0),
    sideboards(0),
  ]
  for edit each in pieces {
    each.quantity = rng.between(0, most)
    each.firm = rng.between(0, each.quantity) * rng.below(2)
  }

  members = rng.sample(pieces, 2).map(chosen => Member { piece: chosen.name, quantity: 1 })
  Order {
    containers: [twenty_foot],
    pieces,
    sets: [PieceSet { name: "suite", quantity: rng.between(0, most / 4), members }],
  }
}

// Each is a table and six chairs.
pub fn dining_rooms(quantity: Quantity) -> Order {
  Order {
    containers: [twenty_foot],
    pieces: [tables(0), chairs(0)],
    sets: [set("dining", quantity, [("table", 1), ("chair", 6)])],
  }
}

// It fills less than half of its container.
pub fn bedrooms() -> Order {
  Order { containers: [forty_foot], pieces: [beds(30), wardrobes(30), chairs(30)] }
}

// Its top can't carry its base, and needs two bases under it.
pub fn counter() -> List<Carton> {
  [
    Carton { ..packed("base", (1000, 1000, 1000), 100, 100), orientations: [:lwh] },
    Carton { ..packed("top", (2000, 1000, 100), 1, 1), orientations: [:lwh], min_support: 100 },
  ]
}

// Crates in cramped containers, and no counters yet. A counter's top may need several bases under
// it, so that some numbers of them can't be loaded.
pub fn random_counters(seed: u32) -> Order {
  var rng = random.new(seed)
  span = rng.between(2, 6)
  base = Carton {
    ..slim("base", rng.between(1, 2), rng.between(2, 4), 10, 30, edit rng),
    min_support: 100,
  }

  top = Carton {
    ..slim("top", span, 1, rng.between(1, 3), 9, edit rng),
    min_support: rng.between(60, 100),
  }

  legs = slim("legs", rng.between(1, 3), rng.between(1, 2), rng.between(1, 10), 20, edit rng)
  crate = slim("crate", rng.between(1, 4), rng.between(1, 3), 1, 100, edit rng)
  Order {
    containers: List.filled_by(
      rng.between(1, 3),
      _ => container(span + rng.between(0, 6), rng.between(1, 2), rng.between(3, 10)),
    ),
    pieces: [
      piece("counter", 0, if rng.chance(0.5) { [base, top] } else { [base, top, legs] }),
      piece("crate", rng.between(0, 8), [crate]),
    ],
    sets: [set("bar", 0, [("counter", 1), ("crate", 1)])],
  }
}

// It's one millimeter wide, and carries at most `max_kg`.
fn slim(
  name: Str,
  length: Millimeters,
  height: Millimeters,
  kg: Int,
  max_kg: Int,
  edit rng: random.Rng,
) -> Carton {
  Carton { ..packed(name, (length, 1, height), kg, rng.between(0, max_kg)), orientations: [:lwh] }
}

// Neither stool can carry the vase alone, and no try puts it where it's flush with neither.
pub fn vase_on_two_stools() -> Order {
  stool = Carton { ..carton(2, 1, 1), max_load: 500, orientations: [:lwh] }
  Order {
    containers: [container(4, 1, 2)],
    pieces: [piece("stool", 2, [stool]), piece("vase", 1, [Carton { ..stool, max_load: 0 }])],
  }
}

// About 4.4 cubic meters for each `lot`.
pub fn furniture(lots: Int) -> List<Piece> {
  [
    piece("bed", 2 * lots, [
      on_edge_too(packed("headboard", (1680, 1150, 120), 32, 250)),
      on_edge_too(packed("rails", (2080, 260, 140), 18, 300)),
      on_edge_too(packed("slats", (1560, 320, 110), 12, 200)),
    ]),
    piece("table", 2 * lots, [
      on_edge_too(packed("top", (1860, 960, 110), 38, 300)),
      on_edge_too(packed("legs", (780, 240, 240), 11, 150)),
    ]),
    chairs(8 * lots),
    piece("nightstand", 3 * lots, [packed("nightstand", (520, 450, 590), 17, 90)]),
    piece("dresser", lots, [
      packed("body", (1240, 520, 860), 55, 160),
      on_edge_too(packed("mirror", (1050, 780, 70), 12, 0)),
    ]),
  ]
}
