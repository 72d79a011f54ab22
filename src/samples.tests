// Orders and arrangements that the tests of several modules use. The showroom's furniture is in
// test/support/furniture.stet, which the scripts use too.
import random
import ./arrangement { Arrangement }
import ./order {
  Carton, Container, Member, Millimeters, Order, Orientation, Piece, PieceSet, Quantity,
}
import ./search { Search }
import /test/support/furniture {
  beds, chairs, crate, named, nightstands, on_edge_too, sideboards, slab, sofas, tables,
  twenty_foot, wardrobes,
}

pub fn container(length: Millimeters, width: Millimeters, height: Millimeters) -> Container {
  Container { length, width, height, payload: 1_000_000 }
}

// A carton of 1 kg that can carry 100 kg.
pub fn carton(length: Millimeters, width: Millimeters, height: Millimeters) -> Carton {
  Carton {
    name: "{length}x{width}x{height}",
    length,
    width,
    height,
    weight: 1000,
    max_load: 100_000,
  }
}

pub fn piece(name: Str, quantity: Quantity, take cartons: List<Carton>) -> Piece {
  Piece { name, quantity, cartons }
}

pub fn set(name: Str, quantity: Quantity, members: [(Str, Int)]) -> PieceSet {
  PieceSet {
    name,
    quantity,
    members: members.map(((member, count)) => Member { piece: member, quantity: count }),
  }
}

// The best arrangement after so many tries, without the top-up.
pub fn searched(take order: Order, seed: Int = 0, tries: Int = 1) -> Arrangement {
  Search.new(order, seed).after(tries).best()
}

// The first arrangement of these loose pieces.
pub fn packed(take containers: List<Container>, take pieces: List<Piece>) -> Arrangement {
  searched(Order { containers, pieces })
}

// A small order of odd cartons, where support, strength and payload all get in the way.
pub fn random_order(seed: u32) -> Order {
  var rng = random.new(seed)
  containers = List.filled_by(rng.between(1, 3), _ => Container {
    length: rng.between(5, 20),
    width: rng.between(5, 12),
    height: rng.between(5, 12),
    payload: rng.between(0, 500),
  })

  pieces = List.filled_by(rng.between(1, 5), i => {
    piece(
      "piece {i}",
      rng.between(0, 15),
      List.filled_by(rng.between(1, 3), j => Carton {
        name: "carton {j}",
        length: rng.between(1, 8),
        width: rng.between(1, 6),
        height: rng.between(1, 5),
        weight: rng.between(1, 10),
        max_load: rng.between(0, 40),
        min_support: rng.between(1, 100),
        orientations: rng.sample(Orientation.all, rng.between(1, 6)),
      }),
    )
  })

  Order { containers, pieces }
}

// The same, with sets that share its pieces.
pub fn random_order_with_sets(seed: u32) -> Order {
  var order = random_order(seed), rng = random.new(Int(seed) + 1)
  for edit each in order.pieces { each.quantity = rng.between(0, each.quantity) }
  sets = List.filled_by(rng.between(1, 4), i => PieceSet {
    name: "piece {i}",  // A set may have a piece's name.
    quantity: rng.between(0, 5),
    members: rng.sample(order.pieces, rng.between(1, min(order.pieces.size, 3)))
      .map(chosen => Member { piece: chosen.name, quantity: rng.between(1, 3) }),
  })

  Order { ..order, sets }
}

// The same again, with some of its pieces and sets sold.
pub fn random_firm_order(seed: u32) -> Order {
  var order = random_order_with_sets(seed), rng = random.new(Int(seed) + 2)
  for edit each in order.pieces { each.firm = rng.between(0, each.quantity) * rng.below(2) }
  for edit each in order.sets { each.firm = rng.between(0, each.quantity) * rng.below(2) }
  order
}

// Small and odd too, but with room for dozens of each piece, so that they're stacked on each other.
pub fn random_roomy_order(seed: u32) -> Order {
  order = random_order_with_sets(seed)
  Order {
    ..order,
    containers: order.containers.map(room => container(2 * room.length, room.width, room.height)),
  }
}

// Tables, chairs and sofas in containers of these lengths. Only lengths matter, and nothing stacks.
pub fn in_line(
  lengths: [Millimeters],
  tables: Quantity = 0,
  chairs: Quantity = 0,
  sofas: Quantity = 0,
  dining: Quantity = 0,
) -> Order {
  Order {
    containers: lengths.map(length => container(length, 1000, 1000)),
    pieces: [slab("table", tables, 1500), slab("chair", chairs, 500), slab("sofa", sofas, 2000)],
    sets: [set("dining", dining, [("table", 1), ("chair", 2)])],
  }
}

// The same, side by side in containers of these widths, so that any sequence would work.
pub fn abreast(
  widths: [Millimeters],
  tables: Quantity = 0,
  chairs: Quantity = 0,
  sofas: Quantity = 0,
  dining: Quantity = 0,
) -> Order {
  var order = in_line(widths, tables, chairs, sofas, dining)
  for edit room in order.containers { (room.length, room.width) = (room.width, room.length) }
  for edit each in order.pieces {
    edit only = each.cartons[0]
    (only.length, only.width) = (only.width, only.length)
  }

  order
}

// Up to `most` of each of the showroom's pieces, some of them sold, and a set of two of the kinds.
// It's all in one 20-foot container.
pub fn random_showroom(seed: u32, most: Quantity) -> Order {
  var rng = random.new(seed)
  var pieces: List<Piece> = [
    beds(0),
    tables(0),
    wardrobes(0),
    chairs(0),
    sofas(0),
    nightstands(0),
    sideboards(0),
  ]
  for edit each in pieces {
    each.quantity = rng.between(0, most)
    each.firm = rng.between(0, each.quantity) * rng.below(2)
  }

  members = rng.sample(pieces, 2).map(chosen => Member { piece: chosen.name, quantity: 1 })
  Order {
    containers: [twenty_foot],
    pieces,
    sets: [PieceSet { name: "suite", quantity: rng.between(0, most / 4), members }],
  }
}

// Its top can't carry its base, and needs two bases under it.
pub fn counter() -> List<Carton> {
  [
    named("base", crate((1000, 1000, 1000), 100, 100, [:lwh])),
    Carton { ..crate((2000, 1000, 100), 1, 1, [:lwh]), name: "top", min_support: 100 },
  ]
}

// Crates in cramped containers, and no counters yet. A counter's top may need several bases under
// it, so that some numbers of them can't be loaded.
pub fn random_counters(seed: u32) -> Order {
  var rng = random.new(seed)
  span = rng.between(2, 6)
  base = Carton {
    ..slim("base", rng.between(1, 2), rng.between(2, 4), 10, 30, edit rng),
    min_support: 100,
  }

  top = Carton {
    ..slim("top", span, 1, rng.between(1, 3), 9, edit rng),
    min_support: rng.between(60, 100),
  }

  legs = slim("legs", rng.between(1, 3), rng.between(1, 2), rng.between(1, 10), 20, edit rng)
  filler = slim("crate", rng.between(1, 4), rng.between(1, 3), 1, 100, edit rng)
  Order {
    containers: List.filled_by(
      rng.between(1, 3),
      _ => container(span + rng.between(0, 6), rng.between(1, 2), rng.between(3, 10)),
    ),
    pieces: [
      piece("counter", 0, if rng.chance(0.5) { [base, top] } else { [base, top, legs] }),
      piece("crate", rng.between(0, 8), [filler]),
    ],
    sets: [set("bar", 0, [("counter", 1), ("crate", 1)])],
  }
}

// It's one millimeter wide, and carries at most `max_kg`.
fn slim(
  name: Str,
  length: Millimeters,
  height: Millimeters,
  kg: Int,
  max_kg: Int,
  edit rng: random.Rng,
) -> Carton {
  named(name, crate((length, 1, height), kg, rng.between(0, max_kg), [:lwh]))
}

// Neither stool can carry the vase alone, and no try puts it where it's flush with neither.
pub fn vase_on_two_stools() -> Order {
  stool = Carton { ..carton(2, 1, 1), max_load: 500, orientations: [:lwh] }
  Order {
    containers: [container(4, 1, 2)],
    pieces: [piece("stool", 2, [stool]), piece("vase", 1, [Carton { ..stool, max_load: 0 }])],
  }
}

// About 4.4 cubic meters for each `lot`. These were made up before there was a showroom to copy, so
// the bed, table and nightstand differ a little from its own. They stay as they are, since the
// fills that search.tests expects are for just these sizes.
pub fn made_up_furniture(lots: Int) -> List<Piece> {
  [
    piece("bed", 2 * lots, [
      named("headboard", crate((1680, 1150, 120), 32, 250, on_edge_too)),
      named("rails", crate((2080, 260, 140), 18, 300, on_edge_too)),
      named("slats", crate((1560, 320, 110), 12, 200, on_edge_too)),
    ]),
    piece("table", 2 * lots, [
      named("top", crate((1860, 960, 110), 38, 300, on_edge_too)),
      named("legs", crate((780, 240, 240), 11, 150, on_edge_too)),
    ]),
    chairs(8 * lots),
    piece("nightstand", 3 * lots, [named("nightstand", crate((520, 450, 590), 17, 90))]),
    piece("dresser", lots, [
      named("body", crate((1240, 520, 860), 55, 160)),
      named("mirror", crate((1050, 780, 70), 12, 0, on_edge_too)),
    ]),
  ]
}
