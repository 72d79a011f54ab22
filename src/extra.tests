import random
import ./geometry
import ./inspector
import ./loader { random_question }
import ./order { Container }
import ./report
import ./samples { carton, container, packed, piece, searched }
import /test/support/furniture { crate, on_edge_too, sold, twenty_foot }

pub const chair = carton(500, 500, 500)

fn three_chairs() -> Arrangement {
  packed([container(1000, 1000, 1000)], [piece("chair", 3, [chair])])
}

test "extra chairs are counted, up to the number that was asked for" {
  answer = find_room(three_chairs(), Question { piece: "chair" })
  expect answer.extra == [5] and not answer.is_at_limit
  expect answer.arrangement.order.pieces[0].quantity == 8
  expect find_room(answer.arrangement, Question { piece: "chair" }).extra == [0]

  one = find_room(three_chairs(), Question { piece: "chair", up_to: 1 })
  expect one.extra == [1] and one.is_at_limit
}

test "a question has to say what its piece is, and can't contradict the order" {
  expect find_room(three_chairs(), Question { piece: "lamp" }) fails InvalidOrder { .. }
  expect find_room(three_chairs(), Question { piece: "lamp", cartons: [] }) fails InvalidOrder {
    ..,
  }

  expect find_room(three_chairs(), Question {
    piece: "chair",
    cartons: [carton(1, 1, 1)],
  }) fails InvalidOrder { .. }

  expect find_room(three_chairs(), Question { piece: "chair", cartons: [chair] }).extra == [5]
}

test "the checks catch a packer that moves a carton, loses one or adds some other piece" {
  lamp = piece("lamp", 1, [carton(100, 100, 100)])
  rooms: List<Container> = [container(1000, 1000, 1000)]
  before = packed(rooms, [piece("chair", 3, [chair]), lamp])
  fuller = find_room(before, Question { piece: "chair", up_to: 2 }).arrangement.cargoes
  expect check_unmoved(before.cargoes, fuller)
  expect check_gains(before.cargoes, fuller, [2], [1, 0], is_loose: true)
  expect not check_gains(before.cargoes, fuller, [2], [1, 0], is_loose: false)
  expect not check_gains(before.cargoes, fuller, [1], [1, 0], is_loose: true)
  expect not check_gains(before.cargoes, fuller, [each(0, 2)], [0, 1], is_loose: true)
  expect not check_gains(fuller, before.cargoes, [each(-2, 0, 2)], [1, 0], is_loose: true)
  expect not check_unmoved(fuller, before.cargoes)

  alone = packed(rooms, [lamp]).cargoes
  was = alone[0].placements[0]
  moved = cargo.check(rooms[0], [Placement { ..was, box: geometry.Cuboid { ..was.box, y: 1 } }])
    else panic("it isn't safe")
  expect not check_unmoved(alone, [moved])
}

test "the largest order can be asked about a new piece, though not without end" {
  pieces = List.filled_by(1000, i => piece("{i}", 0, [chair]))
  question = Question { piece: "chair", cartons: [chair] }
  expect find_room(packed([container(500, 500, 500)], pieces[..500]), question).extra == [1]
  expect find_room(packed([container(500, 500, 500)], pieces), question) fails InvalidOrder { .. }
}

test "the crew can load the extra pieces, with everything else where it was" (seed: u32) {
  before = searched(samples.random_order(seed), seed, tries: 2)
  other = samples.random_order(seed +% 1).pieces[0]
  question = if seed % 2 == 0 {
    Question { piece: "piece 0", up_to: 12 }
  } else {
    Question { piece: "new", cartons: other.cartons, up_to: 12 }
  }

  answer = find_room(before, question)
  (was, now) = (report.of(before), report.of(answer.arrangement))
  inspector.inspect(answer.arrangement.order, now)

  cartons = if question.cartons is some(given) {
    given.size
  } else {
    before.order.pieces[0].cartons.size
  }

  for i, contents in was.containers {
    places =
      now.containers[i].sequence.map(step => (step.piece, step.carton, step.x, step.y, step.z))
    expect contents.sequence.all(
      step => places.has((step.piece, step.carton, step.x, step.y, step.z))
    )
    expect places.size == contents.sequence.size + answer.extra[i] * cartons
  }

  for index, ordered in before.order.pieces {
    taken = if ordered.name == question.piece { answer.extra.sum() } else { 0 }
    expect answer.arrangement.left_behind(index) == max(before.left_behind(index) - taken, 0)
  }
}

pub fn ask(before: Arrangement, about: Piece, up_to: Quantity = order.max_cartons) -> Answer {
  find_room(before, Question { piece: about.name, cartons: about.cartons, up_to })
}

test "a 20-foot container takes any number of beds or wardrobes up to its full count" {
  set_time_limit(120s)
  (chairs, about, at_least) =
    each((0, furniture.beds(0), 84), (0, furniture.wardrobes(0), 83), (40, furniture.beds(0), 48))
  before = packed([twenty_foot], if chairs == 0 { [] } else { [furniture.chairs(chairs)] })
  expect before.carton_count() == chairs
  full = ask(before, about).extra.sum()
  expect full >= at_least

  for up_to in 0..=full + 10 {
    answer = ask(before, about, up_to)
    expect (answer.extra.sum(), answer.is_at_limit) == (min(up_to, full), up_to <= full)
    places = answer.arrangement.cargoes[0].placements.map(now => (now.piece, now.box))
    expect places.size == chairs + 3 * min(up_to, full)
    expect before.cargoes[0].placements.all(was => places.has((was.piece, was.box)))
  }
}

test "a part-filled 40-foot container takes fewer wardrobes than its full count" {
  before = searched(furniture.bedrooms())
  expect ask(before, furniture.wardrobes(0)).extra.sum() >= 77

  up_to = each(71, 77)
  answer = ask(before, furniture.wardrobes(0), up_to)
  expect answer.extra == [up_to]
  expect answer.arrangement.loaded(1) == 30 + up_to
  expect report.of(answer.arrangement).left_behind == []
}

test "beds are taken out of a full container where packing afresh gets too few in" {
  before =
    packed([twenty_foot], [furniture.beds(14), furniture.wardrobes(14), furniture.chairs(26)])
  guest_beds = Piece { ..furniture.beds(0), name: "guest bed" }
  expect ask(before, guest_beds).extra.sum() >= 24

  up_to = each(22, 23, 24)
  expect ask(before, guest_beds, up_to).extra == [up_to]
}

test "a counter that can't stand alone in one container goes in the next" {
  before = packed([container(2000, 1000, 1200), container(3000, 1000, 1000)], [])
  counter = piece("counter", 0, samples.counter())
  expect [1, 2, 3, 4].map(up_to => ask(before, counter, up_to).extra)
    == [[0, 1], [2, 0], [2, 1], [2, 1]]
}

test "where pieces hold each other up, a count that was given is given again" {
  before = packed([twenty_foot], [furniture.beds(13), furniture.wardrobes(24)])
  workbench = piece("workbench", 0, [
    Carton { ..carton(1648, 292, 186), weight: 59_000, max_load: 30_000 },
    Carton { ..carton(1162, 809, 332), weight: 15_000, max_load: 300_000 },
    Carton { ..carton(1744, 617, 273), weight: 9000, orientations: [:lhw, :hlw] },
  ])

  told = List.filled_by(12, up_to => ask(before, workbench, up_to).extra.sum())
  expect told[9] == 9 and told[10] == 10
  expect told.all(count => told[count] == count)
}

test "one sideboard fits by itself where two do, though only in the gaps" {
  pieces: List<Piece> = [
    piece("a", 4, [crate((1120, 330, 600), 43, 60), crate((1120, 800, 560), 14, 300)]),
    piece("b", 3, [crate((980, 630, 400), 24, 0, on_edge_too), crate((1890, 400, 350), 38, 0)]),
    piece("c", 4, [crate((1100, 900, 790), 5, 150)]),
    piece("d", 4, [crate((1370, 970, 570), 43, 150, on_edge_too), crate((600, 840, 160), 31, 30)]),
    piece("e", 4, [crate((1570, 420, 890), 32, 150)]),
    piece("f", 5, [crate((1780, 480, 340), 7, 30), crate((420, 470, 580), 11, 300, on_edge_too)]),
  ]

  before = searched(Order { containers: [twenty_foot], pieces }, tries: 10)
  sideboard = piece("sideboard", 0, [
    crate((1870, 840, 240), 46, 60),
    crate((780, 830, 810), 48, 150, on_edge_too),
    crate((1040, 510, 780), 30, 150, on_edge_too),
  ])
  expect ask(before, sideboard).extra == [2]
  expect ask(before, sideboard, 1).extra == [1]
}

// What `up_to` should get in each container, if the earliest are filled first.
fn first_of(full: [Int], up_to: Int) -> List<Int> {
  List.filled_by(full.size, i => (up_to - full[..i].sum()).clamp(0, full[i]))
}

// Whether one of the cartons that `is_asked_about` rests on a different kind of them.
fn is_interlocked(loaded: Arrangement, is_asked_about: fn(Placement) -> Bool) -> Bool {
  loaded.cargoes.any(held => {
    own = held.placements.filter(is_asked_about)
    own.any(a => own.any(b => {
      (a.piece, a.carton) != (b.piece, b.carton) and a.box.contact_with(b.box) > 0
    }))
  })
}

test "the answers about one piece never contradict each other" (seed: u32) {
  before = searched(samples.random_order(seed), seed)
  about = Piece { ..samples.random_order(seed +% 1).pieces[0], name: "new" }
  full = ask(before, about)
  count = full.extra.sum()

  for up_to in [
    0,
    1,
    count / 2,
    max(count - 2, 0),
    max(count - 1, 0),
    count,
    count + 1,
    count + 5,
  ] {
    answer = ask(before, about, up_to)
    told = answer.extra.sum()
    expect answer.extra == first_of(full.extra, up_to)
      or (told <= up_to < count
        and is_interlocked(full.arrangement, each => each.piece == before.order.pieces.size))
    expect answer.is_at_limit == (told == up_to)
    expect answer.arrangement.loaded(before.order.pieces.size) == told
    expect ask(before, about, told).extra == answer.extra
    inspector.inspect(answer.arrangement.order, report.of(answer.arrangement))
  }
}

// The packer has least to spare just below the full count.
test "part-filled containers take exactly the furniture that's asked for, near their full count" {
  set_time_limit(120s)
  var rng = random.new(each(0..30))
  before = packed(List.filled(rng.between(1, 2), twenty_foot), [
    furniture.beds(rng.between(0, 30)),
    furniture.wardrobes(rng.between(0, 30)),
    furniture.chairs(rng.between(0, 30)),
  ])

  about = each(furniture.beds(0), furniture.wardrobes(0))
  full = ask(before, about).extra
  for up_to in max(full.sum() - 3, 0)..=full.sum() + 1 {
    expect ask(before, about, up_to).extra == first_of(full, up_to)
  }
}

fn in_place(contents: report.Contents) -> List<report.Step> {
  contents.sequence.map(step => report.Step { ..step, number: 0, load: 0 })
}

test "extra sets and pieces are whole, and leave every carton in its place and its set" (
  seed: u32,
) {
  var before = searched(samples.random_firm_order(seed), seed, tries: 2)

  // A piece and a set both have this name.
  for question in [
    Question { set: "piece 0", up_to: 2 },
    Question { piece: "piece 0", up_to: 3 },
    Question { set: "piece 0", up_to: 9 },
  ] {
    answer = find_room(before, question)
    var expected = copy before.order
    if question.set is none {
      expected.pieces[0].quantity += max(answer.extra.sum() - before.left_behind(0), 0)
    } else {
      expected.sets[0].quantity =
        max(expected.sets[0].quantity, before.sets_loaded(0) + answer.extra.sum())
    }

    (was, now) = (report.of(before), report.of(answer.arrangement))
    inspector.inspect(expected, now)
    for i, contents in now.containers {
      (old_steps, new_steps) = (in_place(was.containers[i]), in_place(contents))
      expect old_steps.all(step => new_steps.has(step))
      added = new_steps.filter(step => not old_steps.has(step))
      expect added.all(step => step.set == question.set)
      expect answer.extra[i]
        == if question.set is none {
          added.size / expected.pieces[0].cartons.size
        } else {
          Set.of(added.filter_map(step => step.set_number)).size
        }
    }

    before = answer.arrangement
  }
}

pub fn ask_for_set(before: Arrangement, name: Str, up_to: Quantity = order.max_cartons) -> Answer {
  find_room(before, Question { set: name, up_to })
}

test "the answers about one set never contradict each other" (seed: u32) {
  before = searched(samples.random_order_with_sets(seed), seed)
  full = ask_for_set(before, "piece 0")
  count = full.extra.sum()
  expect ask_for_set(full.arrangement, "piece 0").extra.sum() == 0

  for up_to in [0, 1, count / 2, max(count - 1, 0), count, count + 1] {
    answer = ask_for_set(before, "piece 0", up_to)
    told = answer.extra.sum()
    expect answer.extra == first_of(full.extra, up_to)
      or (told <= up_to < count
        and is_interlocked(full.arrangement, each => each.loaded_set is not none))
    expect answer.is_at_limit == (told == up_to)
    expect ask_for_set(before, "piece 0", told).extra == answer.extra
  }
}

test "a 20-foot container takes any number of dining sets up to its full count" {
  before = searched(furniture.dining_rooms(each(0, 5)))
  full = ask_for_set(before, "dining").extra.sum()
  expect before.sets_loaded(0) + full >= 13
  for up_to in 0..=full + 1 {
    answer = ask_for_set(before, "dining", up_to)
    expect (answer.extra.sum(), answer.is_at_limit) == (min(up_to, full), up_to <= full)
  }
}

test "a question has to name one of the order's sets, or else a piece" {
  before = searched(samples.in_line([4000]))
  question = each(
    Question {},
    Question { set: "chair" },
    Question { set: "dining", piece: "chair" },
    Question { set: "dining", cartons: [chair] },
    Question { piece: "dining" },
  )

  expect find_room(before, question) fails InvalidOrder { .. }
}

test "extra ones come out of the firm ones that were left behind, and no more become firm" {
  var order = samples.in_line([9000], chairs: 4, dining: 3)
  (order.pieces[1].firm, order.sets[0].firm) = (3, 2)
  empty = cargo.check(order.containers[0], []) else panic("it isn't safe")
  before = arrangement.check(order, [empty]) else panic("not valid")

  one_set = ask_for_set(before, "dining", 1).arrangement
  two_chairs = find_room(one_set, Question { piece: "chair", up_to: 2 }).arrangement
  expect report.of(two_chairs).left_behind.map(left => (left.quantity, left.firm))
    == [(2, 1), (2, 1)]

  two_sets = ask_for_set(two_chairs, "dining", 1).arrangement
  full = find_room(two_sets, Question { piece: "chair" }).arrangement
  expect report.of(full).left_behind == [report.LeftBehind { set: "dining", quantity: 1 }]
  expect (full.order.pieces[1].quantity, full.order.pieces[1].firm) == (8, 3)
}

test "asking for more beds never gets fewer" {
  before = packed(
    [twenty_foot],
    [
      furniture.wardrobes(0),
      furniture.sideboards(4),
      furniture.beds(0),
      sold(furniture.tables(6), 3),
      furniture.sofas(3),
      furniture.nightstands(24),
      sold(furniture.chairs(29), 26),
    ],
  )

  full = ask(before, furniture.beds(0)).extra.sum()
  told = List.filled_by(full + 1, up_to => ask(before, furniture.beds(0), up_to).extra.sum())
  expect full >= 12 and told[..6] == [0, 1, 2, 3, 4, 5] and told.is_sorted()
}

test "eight sets fit where one of nine has nothing on it" {
  pieces: List<Piece> = [
    furniture.wardrobes(2),
    furniture.nightstands(13),
    sold(furniture.beds(7), 2),
    furniture.sofas(4),
    sold(furniture.tables(10), 8),
    furniture.sideboards(3),
  ]

  suites = order.PieceSet { ..samples.set("s", 3, [("table", 1), ("bed", 1)]), firm: 2 }
  before = searched(Order { containers: [twenty_foot], pieces, sets: [suites] })
  expect ask_for_set(before, "s").extra.sum() >= 9

  eight = ask_for_set(before, "s", 8)
  expect eight.extra == [8] and eight.is_at_limit
  expect ask_for_set(before, "s", 6).extra == [6] and 6 <= ask_for_set(before, "s", 7).extra[0] <= 7
}

// Takes one of each of `kinds` out of `cartons`, each with nothing left on it, if it can.
fn take_out_one(
  edit cartons: List<Placement>,
  fixed: [Placement],
  take kinds: List<(Size, Size)>,
  edit rng: random.Rng,
) -> Bool {
  var rest = copy cartons
  while not kinds.is_empty() {
    free = rng.choice(rest.filter(each => {
      kinds.has((each.piece, each.carton))
        and not fixed.any(was => was.box == each.box)
        and not rest.any(upper => upper.box.contact_with(each.box) > 0)
    })) else return false

    rest.retain(each => each != free)
    kinds.remove(kinds.find((free.piece, free.carton)) else panic("it wasn't wanted"))
  }

  cartons = rest
  true
}

// How many extra ones a crew gets out of the `full` count, one after another, choosing at random.
fn count_removable(before: Arrangement, full: Answer, question: Question, seed: u32) -> Int {
  order = before.order
  members = order.sets.first_where(set => question.set == set.name)
  var kinds = List<(Size, Size)>(), rng = random.new(seed), removed = 0
  for index, each in order.pieces {
    share = if members is some(set) { set.count_of(each) } else { Int(question.piece == each.name) }
    for carton in 0..each.cartons.size { kinds.grow_by(share, (index, carton)) }
  }

  for i, held in reverse before.cargoes {
    var cartons = copy full.arrangement.cargoes[i].placements
    while take_out_one(edit cartons, held.placements, kinds, edit rng) { removed += 1 }

    // An empty container at the end mustn't take any from an earlier one.
    is_spare = before.cargoes[i..].all(later => later.placements.is_empty())
    if is_spare and cartons.size > 0 { break }
  }

  removed
}

test "a larger up_to never gets fewer, and gets just that if the rest can be taken out" {
  set_time_limit(120s)
  seed = u32(each(0..2000))
  order = samples.random_counters(seed)
  before = searched(order, seed)
  question = random_question(order, seed)
  full = find_room(before, question)
  count = full.extra.sum()

  told = List.filled_by(count + 1, up_to => {
    find_room(before, Question { ..question, up_to }).extra.sum()
  })

  expect told.is_sorted() and told.all(given => told[given] == given)
  for up_to in count - count_removable(before, full, question, seed)..=count {
    expect told[up_to] == up_to
  }
}

// The last container's two counters hold each other up, and the first one's stand apart.
test "a count is reached by leaving room in an earlier container, unless the later one is empty" {
  (has_lamp, expected) = each((true, [0, 2]), (false, [1, 0]))
  lamp = piece("lamp", Int(has_lamp), [carton(100, 100, 1200)])
  before = packed([container(3000, 1000, 1000), container(2100, 1000, 1200)], [lamp])
  counter = piece("counter", 0, samples.counter())
  expect ask(before, counter).extra == [1, 2] and ask(before, counter, 2).extra == expected
}
