// These tests ask through `find_room`, so that each answer is checked as a client's would be.
import random
import ./arrangement { Arrangement }
import ./extra { Answer, Question, ask_for_set, chair, find_room }
import ./inspector
import ./order { Carton, Order, Piece, Quantity }
import ./report
import ./samples { carton, container, packed, piece, searched }
import /test/support/furniture { crate, forty_foot, on_edge_too, sold, twenty_foot }

fn ask(before: Arrangement, about: Piece, up_to: Quantity = order.max_cartons) -> Answer {
  find_room(before, Question { piece: about.name, cartons: about.cartons, up_to })
}

// About a set, or about a piece of several cartons if the order has one.
fn random_question(order: Order, seed: u32) -> Question {
  var rng = random.new(seed)
  if rng.chance(0.4) { return Question { set: order.sets[0].name } }
  Question {
    piece: (rng.choice(order.pieces.filter(each => each.cartons.size > 1))
      else order.pieces[0]).name,
  }
}

// What room is found.

test "chairs go on top of a wardrobe only as far as it can carry them" {
  (max_load, expected) = each((0, 0), (2999, 2), (4000, 4))
  wardrobe = piece("wardrobe", 1, [Carton { ..carton(1000, 1000, 500), max_load }])
  before = packed([container(1000, 1000, 1000)], [wardrobe])
  expect find_room(before, Question { piece: "chair", cartons: [chair] }).extra == [expected]
}

test "a stool fits under a table's overhang, whether or not it touches it" {
  table = piece("table", 1, [
    Carton { ..carton(750, 500, 500), orientations: [:lwh] },
    Carton { ..carton(1000, 500, 100), max_load: 0 },
  ])

  before = packed([container(1000, 500, 600)], [table])
  expect before.loaded(0) == 1
  stool = carton(250, 500, each(499, 500))
  expect find_room(before, Question { piece: "stool", cartons: [stool] }).extra == [1]
}

test "a shelf goes on a chest between two mirrors, where it's flush with neither end" {
  room = container(700, 500, 600)
  mirror = Carton { ..carton(150, 500, 500), max_load: 0, orientations: [:lwh] }
  pieces: List<Piece> = [piece("mirror", 2, [mirror]), piece("chest", 1, [carton(300, 500, 500)])]
  shapes = Catalog.new(pieces).shapes
  held = cargo.check(room, [
    shapes[0].at(0, 0, 0),
    shapes[1].at(200, 0, 0),
    shapes[0].at(550, 0, 0),
  ]) else panic("it isn't safe")
  before = arrangement.check(Order { containers: [room], pieces }, [held]) else panic("not valid")
  shelf = Carton { ..carton(400, 500, 100), orientations: [:lwh] }
  expect find_room(before, Question { piece: "shelf", cartons: [shelf] }).extra == [1]
}

test "an extra table isn't split between two containers that each have room for half" {
  before =
    packed([container(500, 500, 500), container(500, 500, 500), container(1500, 500, 500)], [])
  table = Question { piece: "table", cartons: [chair, Carton { ..chair, name: "legs" }] }
  expect find_room(before, table).extra == [0, 0, 1]
}

test "a fragile carton goes on top of its sturdy partner, whichever is larger" {
  glass = Carton { ..carton(500, 500, each(100, 400)), max_load: 0 }
  before = packed([container(500, 500, 700)], [])
  expect find_room(before, Question {
    piece: "cabinet",
    cartons: [glass, carton(500, 500, 300)],
  }).extra == [1]
}

test "the largest and heaviest cartons stack without overflow" {
  room = Container { length: 20_000, width: 20_000, height: 20_000, payload: 100_000_000 }
  slab = Carton { ..carton(20_000, 20_000, 10_000), weight: 50_000_000, max_load: 100_000_000 }
  expect find_room(packed([room], [piece("slab", 1, [slab])]), Question { piece: "slab" }).extra
    == [1]
}

test "any size, weight and seed that the protocol allows can be packed and asked about" (
  room: Container,
  first: Carton,
  second: Carton,
  seed: Int,
) {
  both: List<Carton> = [Carton { ..first, name: "first" }, Carton { ..second, name: "second" }]
  pieces: List<Piece> = [piece("set", 6, both), piece("single", 6, [first])]
  before = searched(Order { containers: [room], pieces }, seed, tries: 3)
  expect find_room(before, Question { piece: "new", cartons: [second], up_to: 6 }).extra.sum() <= 6
}

// Tries every place and orientation. stack.tests shows that `restore` accepts all that the rules
// do.
fn has_room_anywhere(held: Cargo, described: Carton) -> Bool {
  shapes = Catalog.new([piece("any", 1, [described])]).shapes
  var hold = Hold.new(held.container, shapes)
  for placement in held.placements { expect hold.restore(placement) }
  for shape in shapes {
    for x in 0..held.container.length {
      for y in 0..held.container.width {
        for z in 0..held.container.height {
          if hold.restore(shape.at(x, y, z)) { return true }
        }
      }
    }
  }

  false
}

test "a carton that fits somewhere isn't refused" {
  set_time_limit(120s)
  var fitting = 0, missed = 0
  for seed in 0..3000 {
    before = searched(samples.random_order(u32(seed)), seed)
    described = samples.random_order(u32(seed + 5000)).pieces[0].cartons[0]
    if not before.cargoes.any(held => has_room_anywhere(held, described)) { continue }
    fitting += 1
    question = Question { piece: "new", cartons: [described], up_to: 1 }
    if find_room(before, question).extra.sum() == 0 { missed += 1 }
  }

  expect fitting > 2000 and missed == 0
}

test "a container that's called full has no room anywhere for another carton" {
  set_time_limit(120s)
  var missed = 0
  for seed in 0..3000 {
    before = searched(samples.random_order(u32(seed)), seed)
    described = samples.random_order(u32(seed + 5000)).pieces[0].cartons[0]
    full = find_room(before, Question { piece: "new", cartons: [described] }).arrangement
    if full.cargoes.any(held => has_room_anywhere(held, described)) { missed += 1 }
  }

  expect missed == 0
}

// A full count leaves no room that asking again would find.

test "no more wardrobes fit once the full count of them is in" {
  before = packed([twenty_foot], [furniture.beds(14), furniture.wardrobes(4), furniture.chairs(30)])
  full = ask(before, furniture.wardrobes(0))
  expect ask(full.arrangement, furniture.wardrobes(0)).extra == [0]
}

test "no more tables fit once the full count of them is in" {
  bedrooms: List<Piece> = [
    furniture.wardrobes(15),
    furniture.nightstands(20),
    furniture.beds(0),
    furniture.chairs(14),
  ]
  (before, at_least) = each(
    (packed([twenty_foot], [furniture.beds(11), furniture.tables(0)]), 94),
    (searched(Order { containers: [forty_foot], pieces: bedrooms }, 508, tries: 20), 190),
  )

  full = ask(before, furniture.tables(0))
  expect full.extra.sum() >= at_least and ask(full.arrangement, furniture.tables(0)).extra == [0]
}

test "asking again about a full count of sets finds no more, where one pass missed some" {
  seed: u32 = each(7198, 13_127, 18_489)
  before = searched(samples.random_order_with_sets(seed), seed)
  expect ask_for_set(ask_for_set(before, "piece 0").arrangement, "piece 0").extra.sum() == 0
}

test "asking again about a full count's arrangement finds no more, whatever the piece" {
  set_time_limit(120s)
  var contradicted = List<Int>()
  for seed in 0..3000 {
    before = searched(samples.random_order(u32(seed)), seed)
    about = Piece { ..samples.random_order(u32(seed + 5000)).pieces[0], name: "new" }
    if ask(ask(before, about).arrangement, about).extra.sum() > 0 { contradicted.push(seed) }
  }

  expect contradicted == []
}

test "a full count leaves no room that asking again would find, for any piece or set" {
  set_time_limit(120s)
  seed = u32(each(0..300))
  order = samples.random_roomy_order(seed)
  question = random_question(order, seed)
  full = find_room(searched(order, seed), question)
  expect find_room(full.arrangement, question).extra.sum() == 0
}

// Earlier containers are filled first, and empty ones at the end of the list take nothing from
// them.

test "tables go in the first container for as long as it has room" {
  pieces: List<Piece> = [furniture.beds(11), furniture.tables(0)]
  expect ask(packed([twenty_foot, twenty_foot], pieces), furniture.tables(0), 94).extra == [94, 0]
}

fn empty(take containers: List<Container>) -> Arrangement { packed(containers, []) }

test "the first of several empty containers takes as many as it would alone" {
  drawers = piece("drawers", 0, [crate((1120, 410, 250), 36, 612)])
  (about, listed, count) =
    each((furniture.beds(0), 2, 169), (furniture.tables(0), 20, 255), (drawers, 10, 522))
  expect ask(empty(List.filled(listed, forty_foot)), about, count).extra
    == [count] + List.filled(listed - 1, 0)
}

fn with_empty(before: Arrangement, more: [Container]) -> Arrangement {
  arrangement.check(
    Order { ..before.order, containers: before.order.containers + more },
    before.cargoes + empty(more).cargoes,
    before.loaded_sets,
  ) else panic("not valid")
}

fn expect_no_fewer_with(before: Arrangement, more: [Container], question: Question) {
  full = find_room(before, question).extra.sum()
  for up_to in [full / 2, full, full + 1] {
    counts = find_room(with_empty(before, more), Question { ..question, up_to }).extra
    for i, count in find_room(before, Question { ..question, up_to }).extra {
      expect counts[i] >= count
    }
  }
}

test "empty containers at the end of the list never lower the count in an earlier one" (seed: u32) {
  order = samples.random_order_with_sets(seed)
  more = samples.random_order(seed +% 1).containers
  expect_no_fewer_with(searched(order, seed), more, random_question(order, seed))
}

// A question only runs short of work where hundreds of cartons fit.
test "nineteen empty containers don't lower the count of furniture in a 40-foot one" {
  set_time_limit(120s)
  seed = u32(each(0..12))
  order = Order { ..samples.random_showroom(seed, 6), containers: [forty_foot] }
  more = List.filled(19, twenty_foot)
  expect_no_fewer_with(searched(order, seed), more, random_question(order, seed))
}

// An `up_to` gets just that many, up to the full count.

test "a 20-foot container takes any number of beds or wardrobes up to its full count" {
  set_time_limit(120s)
  (chairs, about, at_least) =
    each((0, furniture.beds(0), 84), (0, furniture.wardrobes(0), 83), (40, furniture.beds(0), 48))
  before = packed([twenty_foot], if chairs == 0 { [] } else { [furniture.chairs(chairs)] })
  expect before.carton_count() == chairs
  full = ask(before, about).extra.sum()
  expect full >= at_least

  for up_to in 0..=full + 10 {
    answer = ask(before, about, up_to)
    expect (answer.extra.sum(), answer.is_at_limit) == (min(up_to, full), up_to <= full)
    places = answer.arrangement.cargoes[0].placements.map(now => (now.piece, now.box))
    expect places.size == chairs + 3 * min(up_to, full)
    expect before.cargoes[0].placements.all(was => places.has((was.piece, was.box)))
  }
}

test "a 20-foot container takes any number of dining sets up to its full count" {
  before = searched(furniture.dining_rooms(each(0, 5)))
  full = ask_for_set(before, "dining").extra.sum()
  expect before.sets_loaded(0) + full >= 13
  for up_to in 0..=full + 1 {
    answer = ask_for_set(before, "dining", up_to)
    expect (answer.extra.sum(), answer.is_at_limit) == (min(up_to, full), up_to <= full)
  }
}

test "a part-filled 40-foot container takes fewer wardrobes than its full count" {
  before = searched(furniture.bedrooms())
  expect ask(before, furniture.wardrobes(0)).extra.sum() >= 77

  up_to = each(71, 77)
  answer = ask(before, furniture.wardrobes(0), up_to)
  expect answer.extra == [up_to]
  expect answer.arrangement.loaded(1) == 30 + up_to
  expect report.of(answer.arrangement).left_behind == []
}

test "beds are taken out of a full container where packing afresh gets too few in" {
  before =
    packed([twenty_foot], [furniture.beds(14), furniture.wardrobes(14), furniture.chairs(26)])
  guest_beds = Piece { ..furniture.beds(0), name: "guest bed" }
  expect ask(before, guest_beds).extra.sum() >= 24

  up_to = each(22, 23, 24)
  expect ask(before, guest_beds, up_to).extra == [up_to]
}

test "one sideboard fits by itself where two do, though only in the gaps" {
  pieces: List<Piece> = [
    piece("a", 4, [crate((1120, 330, 600), 43, 60), crate((1120, 800, 560), 14, 300)]),
    piece("b", 3, [crate((980, 630, 400), 24, 0, on_edge_too), crate((1890, 400, 350), 38, 0)]),
    piece("c", 4, [crate((1100, 900, 790), 5, 150)]),
    piece("d", 4, [crate((1370, 970, 570), 43, 150, on_edge_too), crate((600, 840, 160), 31, 30)]),
    piece("e", 4, [crate((1570, 420, 890), 32, 150)]),
    piece("f", 5, [crate((1780, 480, 340), 7, 30), crate((420, 470, 580), 11, 300, on_edge_too)]),
  ]

  before = searched(Order { containers: [twenty_foot], pieces }, tries: 10)
  sideboard = piece("sideboard", 0, [
    crate((1870, 840, 240), 46, 60),
    crate((780, 830, 810), 48, 150, on_edge_too),
    crate((1040, 510, 780), 30, 150, on_edge_too),
  ])
  expect ask(before, sideboard).extra == [2]
  expect ask(before, sideboard, 1).extra == [1]
}

test "eight sets fit where one of nine has nothing on it" {
  pieces: List<Piece> = [
    furniture.wardrobes(2),
    furniture.nightstands(13),
    sold(furniture.beds(7), 2),
    furniture.sofas(4),
    sold(furniture.tables(10), 8),
    furniture.sideboards(3),
  ]

  suites = order.PieceSet { ..samples.set("s", 3, [("table", 1), ("bed", 1)]), firm: 2 }
  before = searched(Order { containers: [twenty_foot], pieces, sets: [suites] })
  expect ask_for_set(before, "s").extra.sum() >= 9

  eight = ask_for_set(before, "s", 8)
  expect eight.extra == [8] and eight.is_at_limit
  expect ask_for_set(before, "s", 6).extra == [6] and 6 <= ask_for_set(before, "s", 7).extra[0] <= 7
}

// What `up_to` should get in each container, if the earliest are filled first.
fn first_of(full: [Int], up_to: Int) -> List<Int> {
  List.filled_by(full.size, i => (up_to - full[..i].sum()).clamp(0, full[i]))
}

// The packer has least to spare just below the full count.
test "part-filled containers take exactly the furniture that's asked for, near their full count" {
  set_time_limit(120s)
  var rng = random.new(each(0..30))
  before = packed(List.filled(rng.between(1, 2), twenty_foot), [
    furniture.beds(rng.between(0, 30)),
    furniture.wardrobes(rng.between(0, 30)),
    furniture.chairs(rng.between(0, 30)),
  ])

  about = each(furniture.beds(0), furniture.wardrobes(0))
  full = ask(before, about).extra
  for up_to in max(full.sum() - 3, 0)..=full.sum() + 1 {
    expect ask(before, about, up_to).extra == first_of(full, up_to)
  }
}

// Whether one of the cartons that `is_asked_about` rests on a different kind of them.
fn is_interlocked(loaded: Arrangement, is_asked_about: fn(Placement) -> Bool) -> Bool {
  loaded.cargoes.any(held => {
    own = held.placements.filter(is_asked_about)
    own.any(a => own.any(b => {
      (a.piece, a.carton) != (b.piece, b.carton) and a.box.contact_with(b.box) > 0
    }))
  })
}

test "the answers about one piece never contradict each other" (seed: u32) {
  before = searched(samples.random_order(seed), seed)
  about = Piece { ..samples.random_order(seed +% 1).pieces[0], name: "new" }
  full = ask(before, about)
  count = full.extra.sum()

  for up_to in [
    0,
    1,
    count / 2,
    max(count - 2, 0),
    max(count - 1, 0),
    count,
    count + 1,
    count + 5,
  ] {
    answer = ask(before, about, up_to)
    told = answer.extra.sum()
    expect answer.extra == first_of(full.extra, up_to)
      or (told <= up_to < count
        and is_interlocked(full.arrangement, each => each.piece == before.order.pieces.size))
    expect answer.is_at_limit == (told == up_to)
    expect answer.arrangement.loaded(before.order.pieces.size) == told
    expect ask(before, about, told).extra == answer.extra
    inspector.inspect(answer.arrangement.order, report.of(answer.arrangement))
  }
}

test "the answers about one set never contradict each other" (seed: u32) {
  before = searched(samples.random_order_with_sets(seed), seed)
  full = ask_for_set(before, "piece 0")
  count = full.extra.sum()
  expect ask_for_set(full.arrangement, "piece 0").extra.sum() == 0

  for up_to in [0, 1, count / 2, max(count - 1, 0), count, count + 1] {
    answer = ask_for_set(before, "piece 0", up_to)
    told = answer.extra.sum()
    expect answer.extra == first_of(full.extra, up_to)
      or (told <= up_to < count
        and is_interlocked(full.arrangement, each => each.loaded_set is not none))
    expect answer.is_at_limit == (told == up_to)
    expect ask_for_set(before, "piece 0", told).extra == answer.extra
  }
}

// Where extra ones hold each other up, an `up_to` may get fewer, but never fewer than a smaller
// one.

test "asking for more beds never gets fewer" {
  before = packed(
    [twenty_foot],
    [
      furniture.wardrobes(0),
      furniture.sideboards(4),
      furniture.beds(0),
      sold(furniture.tables(6), 3),
      furniture.sofas(3),
      furniture.nightstands(24),
      sold(furniture.chairs(29), 26),
    ],
  )

  full = ask(before, furniture.beds(0)).extra.sum()
  told = List.filled_by(full + 1, up_to => ask(before, furniture.beds(0), up_to).extra.sum())
  expect full >= 12 and told[..6] == [0, 1, 2, 3, 4, 5] and told.is_sorted()
}

test "a counter that can't stand alone in one container goes in the next" {
  before = packed([container(2000, 1000, 1200), container(3000, 1000, 1000)], [])
  counter = piece("counter", 0, samples.counter())
  expect [1, 2, 3, 4].map(up_to => ask(before, counter, up_to).extra)
    == [[0, 1], [2, 0], [2, 1], [2, 1]]
}

// The last container's two counters hold each other up, and the first one's stand apart.
test "a count is reached by leaving room in an earlier container, unless the later one is empty" {
  (has_lamp, expected) = each((true, [0, 2]), (false, [1, 0]))
  lamp = piece("lamp", Int(has_lamp), [carton(100, 100, 1200)])
  before = packed([container(3000, 1000, 1000), container(2100, 1000, 1200)], [lamp])
  counter = piece("counter", 0, samples.counter())
  expect ask(before, counter).extra == [1, 2] and ask(before, counter, 2).extra == expected
}

test "where pieces hold each other up, a count that was given is given again" {
  before = packed([twenty_foot], [furniture.beds(13), furniture.wardrobes(24)])
  workbench = piece("workbench", 0, [
    Carton { ..carton(1648, 292, 186), weight: 59_000, max_load: 30_000 },
    Carton { ..carton(1162, 809, 332), weight: 15_000, max_load: 300_000 },
    Carton { ..carton(1744, 617, 273), weight: 9000, orientations: [:lhw, :hlw] },
  ])

  told = List.filled_by(12, up_to => ask(before, workbench, up_to).extra.sum())
  expect told[9] == 9 and told[10] == 10
  expect told.all(count => told[count] == count)
}

// Takes one of each of `kinds` out of `cartons`, each with nothing left on it, if it can.
fn take_out_one(
  edit cartons: List<Placement>,
  fixed: [Placement],
  take kinds: List<(Size, Size)>,
  edit rng: random.Rng,
) -> Bool {
  var rest = copy cartons
  while not kinds.is_empty() {
    free = rng.choice(rest.filter(each => {
      kinds.has((each.piece, each.carton))
        and not fixed.any(was => was.box == each.box)
        and not rest.any(upper => upper.box.contact_with(each.box) > 0)
    })) else return false

    rest.retain(each => each != free)
    kinds.remove(kinds.find((free.piece, free.carton)) else panic("it wasn't wanted"))
  }

  cartons = rest
  true
}

// How many extra ones a crew gets out of the `full` count, one after another, choosing at random.
fn count_removable(before: Arrangement, full: Answer, question: Question, seed: u32) -> Int {
  order = before.order
  members = order.sets.first_where(set => question.set == set.name)
  var kinds = List<(Size, Size)>(), rng = random.new(seed), removed = 0
  for index, each in order.pieces {
    share = if members is some(set) { set.count_of(each) } else { Int(question.piece == each.name) }
    for carton in 0..each.cartons.size { kinds.grow_by(share, (index, carton)) }
  }

  for i, held in reverse before.cargoes {
    var cartons = copy full.arrangement.cargoes[i].placements
    while take_out_one(edit cartons, held.placements, kinds, edit rng) { removed += 1 }

    // An empty container at the end mustn't take any from an earlier one.
    is_spare = before.cargoes[i..].all(later => later.placements.is_empty())
    if is_spare and cartons.size > 0 { break }
  }

  removed
}

test "a larger up_to never gets fewer, and gets just that if the rest can be taken out" {
  set_time_limit(120s)
  seed = u32(each(0..2000))
  order = samples.random_counters(seed)
  before = searched(order, seed)
  question = random_question(order, seed)
  full = find_room(before, question)
  count = full.extra.sum()

  told = List.filled_by(count + 1, up_to => {
    find_room(before, Question { ..question, up_to }).extra.sum()
  })

  expect told.is_sorted() and told.all(given => told[given] == given)
  for up_to in count - count_removable(before, full, question, seed)..=count {
    expect told[up_to] == up_to
  }
}
