// These tests ask through `find_room`, so that each answer is checked as a client's would be.
import random
import ./arrangement { Arrangement }
import ./extra { Question, ask, ask_for_set, chair, find_room }
import ./order { Carton, Order, Piece }
import ./samples { carton, container, packed, piece, searched }
import /test/support/furniture { crate, forty_foot, twenty_foot }

// About a set, or about a piece of several cartons if the order has one.
pub fn random_question(order: Order, seed: u32) -> Question {
  var rng = random.new(seed)
  if rng.chance(0.4) { return Question { set: order.sets[0].name } }
  Question {
    piece: (rng.choice(order.pieces.filter(each => each.cartons.size > 1))
      else order.pieces[0]).name,
  }
}

// What room is found.

test "chairs go on top of a wardrobe only as far as it can carry them" {
  (max_load, expected) = each((0, 0), (2999, 2), (4000, 4))
  wardrobe = piece("wardrobe", 1, [Carton { ..carton(1000, 1000, 500), max_load }])
  before = packed([container(1000, 1000, 1000)], [wardrobe])
  expect find_room(before, Question { piece: "chair", cartons: [chair] }).extra == [expected]
}

test "a stool fits under a table's overhang, whether or not it touches it" {
  table = piece("table", 1, [
    Carton { ..carton(750, 500, 500), orientations: [:lwh] },
    Carton { ..carton(1000, 500, 100), max_load: 0 },
  ])

  before = packed([container(1000, 500, 600)], [table])
  expect before.loaded(0) == 1
  stool = carton(250, 500, each(499, 500))
  expect find_room(before, Question { piece: "stool", cartons: [stool] }).extra == [1]
}

test "a shelf goes on a chest between two mirrors, where it's flush with neither end" {
  room = container(700, 500, 600)
  mirror = Carton { ..carton(150, 500, 500), max_load: 0, orientations: [:lwh] }
  pieces: List<Piece> = [piece("mirror", 2, [mirror]), piece("chest", 1, [carton(300, 500, 500)])]
  shapes = Catalog.new(pieces).shapes
  held = cargo.check(room, [
    shapes[0].at(0, 0, 0),
    shapes[1].at(200, 0, 0),
    shapes[0].at(550, 0, 0),
  ]) else panic("it isn't safe")
  before = arrangement.check(Order { containers: [room], pieces }, [held]) else panic("not valid")
  shelf = Carton { ..carton(400, 500, 100), orientations: [:lwh] }
  expect find_room(before, Question { piece: "shelf", cartons: [shelf] }).extra == [1]
}

test "an extra table isn't split between two containers that each have room for half" {
  before =
    packed([container(500, 500, 500), container(500, 500, 500), container(1500, 500, 500)], [])
  table = Question { piece: "table", cartons: [chair, Carton { ..chair, name: "legs" }] }
  expect find_room(before, table).extra == [0, 0, 1]
}

test "a fragile carton goes on top of its sturdy partner, whichever is larger" {
  glass = Carton { ..carton(500, 500, each(100, 400)), max_load: 0 }
  before = packed([container(500, 500, 700)], [])
  expect find_room(before, Question {
    piece: "cabinet",
    cartons: [glass, carton(500, 500, 300)],
  }).extra == [1]
}

test "the largest and heaviest cartons stack without overflow" {
  room = Container { length: 20_000, width: 20_000, height: 20_000, payload: 100_000_000 }
  slab = Carton { ..carton(20_000, 20_000, 10_000), weight: 50_000_000, max_load: 100_000_000 }
  expect find_room(packed([room], [piece("slab", 1, [slab])]), Question { piece: "slab" }).extra
    == [1]
}

test "any size, weight and seed that the protocol allows can be packed and asked about" (
  room: Container,
  first: Carton,
  second: Carton,
  seed: Int,
) {
  both: List<Carton> = [Carton { ..first, name: "first" }, Carton { ..second, name: "second" }]
  pieces: List<Piece> = [piece("set", 6, both), piece("single", 6, [first])]
  before = searched(Order { containers: [room], pieces }, seed, tries: 3)
  expect find_room(before, Question { piece: "new", cartons: [second], up_to: 6 }).extra.sum() <= 6
}

// Tries every place and orientation. stack.tests shows that `restore` accepts all that the rules
// do.
fn has_room_anywhere(held: Cargo, described: Carton) -> Bool {
  shapes = Catalog.new([piece("any", 1, [described])]).shapes
  var hold = Hold.new(held.container, shapes)
  for placement in held.placements { expect hold.restore(placement) }
  for shape in shapes {
    for x in 0..held.container.length {
      for y in 0..held.container.width {
        for z in 0..held.container.height {
          if hold.restore(shape.at(x, y, z)) { return true }
        }
      }
    }
  }

  false
}

test "a carton that fits somewhere isn't refused" {
  set_time_limit(120s)
  var fitting = 0, missed = 0
  for seed in 0..3000 {
    before = searched(samples.random_order(u32(seed)), seed)
    described = samples.random_order(u32(seed + 5000)).pieces[0].cartons[0]
    if not before.cargoes.any(held => has_room_anywhere(held, described)) { continue }
    fitting += 1
    question = Question { piece: "new", cartons: [described], up_to: 1 }
    if find_room(before, question).extra.sum() == 0 { missed += 1 }
  }

  expect fitting > 2000 and missed == 0
}

test "a container that's called full has no room anywhere for another carton" {
  set_time_limit(120s)
  var missed = 0
  for seed in 0..3000 {
    before = searched(samples.random_order(u32(seed)), seed)
    described = samples.random_order(u32(seed + 5000)).pieces[0].cartons[0]
    full = find_room(before, Question { piece: "new", cartons: [described] }).arrangement
    if full.cargoes.any(held => has_room_anywhere(held, described)) { missed += 1 }
  }

  expect missed == 0
}

// A full count leaves no room that asking again would find.

test "no more wardrobes fit once the full count of them is in" {
  before = packed([twenty_foot], [furniture.beds(14), furniture.wardrobes(4), furniture.chairs(30)])
  full = ask(before, furniture.wardrobes(0))
  expect ask(full.arrangement, furniture.wardrobes(0)).extra == [0]
}

test "no more tables fit once the full count of them is in" {
  bedrooms: List<Piece> = [
    furniture.wardrobes(15),
    furniture.nightstands(20),
    furniture.beds(0),
    furniture.chairs(14),
  ]
  (before, at_least) = each(
    (packed([twenty_foot], [furniture.beds(11), furniture.tables(0)]), 94),
    (searched(Order { containers: [forty_foot], pieces: bedrooms }, 508, tries: 20), 190),
  )

  full = ask(before, furniture.tables(0))
  expect full.extra.sum() >= at_least and ask(full.arrangement, furniture.tables(0)).extra == [0]
}

test "asking again about a full count of sets finds no more, where one pass missed some" {
  seed: u32 = each(7198, 13_127, 18_489)
  before = searched(samples.random_order_with_sets(seed), seed)
  expect ask_for_set(ask_for_set(before, "piece 0").arrangement, "piece 0").extra.sum() == 0
}

test "asking again about a full count's arrangement finds no more, whatever the piece" {
  set_time_limit(120s)
  var contradicted = List<Int>()
  for seed in 0..3000 {
    before = searched(samples.random_order(u32(seed)), seed)
    about = Piece { ..samples.random_order(u32(seed + 5000)).pieces[0], name: "new" }
    if ask(ask(before, about).arrangement, about).extra.sum() > 0 { contradicted.push(seed) }
  }

  expect contradicted == []
}

test "a full count leaves no room that asking again would find, for any piece or set" {
  set_time_limit(120s)
  seed = u32(each(0..300))
  order = samples.random_roomy_order(seed)
  question = random_question(order, seed)
  full = find_room(searched(order, seed), question)
  expect find_room(full.arrangement, question).extra.sum() == 0
}

// Earlier containers are filled first, and empty ones at the end of the list take nothing from
// them.

test "tables go in the first container for as long as it has room" {
  pieces: List<Piece> = [furniture.beds(11), furniture.tables(0)]
  expect ask(packed([twenty_foot, twenty_foot], pieces), furniture.tables(0), 94).extra == [94, 0]
}

fn empty(take containers: List<Container>) -> Arrangement { packed(containers, []) }

test "the first of several empty containers takes as many as it would alone" {
  drawers = piece("drawers", 0, [crate((1120, 410, 250), 36, 612)])
  (about, listed, count) =
    each((furniture.beds(0), 2, 169), (furniture.tables(0), 20, 255), (drawers, 10, 522))
  expect ask(empty(List.filled(listed, forty_foot)), about, count).extra
    == [count] + List.filled(listed - 1, 0)
}

fn with_empty(before: Arrangement, more: [Container]) -> Arrangement {
  arrangement.check(
    Order { ..before.order, containers: before.order.containers + more },
    before.cargoes + empty(more).cargoes,
    before.loaded_sets,
  ) else panic("not valid")
}

fn expect_no_fewer_with(before: Arrangement, more: [Container], question: Question) {
  full = find_room(before, question).extra.sum()
  for up_to in [full / 2, full, full + 1] {
    counts = find_room(with_empty(before, more), Question { ..question, up_to }).extra
    for i, count in find_room(before, Question { ..question, up_to }).extra {
      expect counts[i] >= count
    }
  }
}

test "empty containers at the end of the list never lower the count in an earlier one" (seed: u32) {
  order = samples.random_order_with_sets(seed)
  more = samples.random_order(seed +% 1).containers
  expect_no_fewer_with(searched(order, seed), more, random_question(order, seed))
}

// A question only runs short of work where hundreds of cartons fit.
test "nineteen empty containers don't lower the count of furniture in a 40-foot one" {
  set_time_limit(120s)
  seed = u32(each(0..12))
  order = Order { ..samples.random_showroom(seed, 6), containers: [forty_foot] }
  more = List.filled(19, twenty_foot)
  expect_no_fewer_with(searched(order, seed), more, random_question(order, seed))
}
