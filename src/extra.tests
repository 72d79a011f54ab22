// What may be asked, and what an answer holds. How many fit is tested in loader.tests.
import ./geometry
import ./inspector
import ./order { Container }
import ./report
import ./samples { carton, container, packed, piece, searched }

pub const chair = carton(500, 500, 500)

fn three_chairs() -> Arrangement {
  packed([container(1000, 1000, 1000)], [piece("chair", 3, [chair])])
}

pub fn ask_for_set(before: Arrangement, name: Str, up_to: Quantity = order.max_cartons) -> Answer {
  find_room(before, Question { set: name, up_to })
}

fn in_place(contents: report.Contents) -> List<report.Step> {
  contents.sequence.map(step => report.Step { ..step, number: 0, load: 0 })
}

// What may be asked.

test "a question has to say what its piece is, and can't contradict the order" {
  expect find_room(three_chairs(), Question { piece: "lamp" }) fails InvalidOrder { .. }
  expect find_room(three_chairs(), Question { piece: "lamp", cartons: [] }) fails InvalidOrder {
    ..,
  }

  expect find_room(three_chairs(), Question {
    piece: "chair",
    cartons: [carton(1, 1, 1)],
  }) fails InvalidOrder { .. }

  expect find_room(three_chairs(), Question { piece: "chair", cartons: [chair] }).extra == [5]
}

test "a question has to name one of the order's sets, or else a piece" {
  before = searched(samples.in_line([4000]))
  question = each(
    Question {},
    Question { set: "chair" },
    Question { set: "dining", piece: "chair" },
    Question { set: "dining", cartons: [chair] },
    Question { piece: "dining" },
  )

  expect find_room(before, question) fails InvalidOrder { .. }
}

test "the largest order can be asked about a new piece, though not without end" {
  pieces = List.filled_by(1000, i => piece("{i}", 0, [chair]))
  question = Question { piece: "chair", cartons: [chair] }
  expect find_room(packed([container(500, 500, 500)], pieces[..500]), question).extra == [1]
  expect find_room(packed([container(500, 500, 500)], pieces), question) fails InvalidOrder { .. }
}

// What an answer holds.

test "extra chairs are counted, up to the number that was asked for" {
  answer = find_room(three_chairs(), Question { piece: "chair" })
  expect answer.extra == [5] and not answer.is_at_limit
  expect answer.arrangement.order.pieces[0].quantity == 8
  expect find_room(answer.arrangement, Question { piece: "chair" }).extra == [0]

  one = find_room(three_chairs(), Question { piece: "chair", up_to: 1 })
  expect one.extra == [1] and one.is_at_limit
}

test "extra ones come out of the firm ones that were left behind, and no more become firm" {
  var order = samples.in_line([9000], chairs: 4, dining: 3)
  (order.pieces[1].firm, order.sets[0].firm) = (3, 2)
  empty = cargo.check(order.containers[0], []) else panic("it isn't safe")
  before = arrangement.check(order, [empty]) else panic("not valid")

  one_set = ask_for_set(before, "dining", 1).arrangement
  two_chairs = find_room(one_set, Question { piece: "chair", up_to: 2 }).arrangement
  expect report.of(two_chairs).left_behind.map(left => (left.quantity, left.firm))
    == [(2, 1), (2, 1)]

  two_sets = ask_for_set(two_chairs, "dining", 1).arrangement
  full = find_room(two_sets, Question { piece: "chair" }).arrangement
  expect report.of(full).left_behind == [report.LeftBehind { set: "dining", quantity: 1 }]
  expect (full.order.pieces[1].quantity, full.order.pieces[1].firm) == (8, 3)
}

test "the crew can load the extra pieces, with everything else where it was" (seed: u32) {
  before = searched(samples.random_order(seed), seed, tries: 2)
  other = samples.random_order(seed +% 1).pieces[0]
  question = if seed % 2 == 0 {
    Question { piece: "piece 0", up_to: 12 }
  } else {
    Question { piece: "new", cartons: other.cartons, up_to: 12 }
  }

  answer = find_room(before, question)
  (was, now) = (report.of(before), report.of(answer.arrangement))
  inspector.inspect(answer.arrangement.order, now)

  cartons = if question.cartons is some(given) {
    given.size
  } else {
    before.order.pieces[0].cartons.size
  }

  for i, contents in was.containers {
    places =
      now.containers[i].sequence.map(step => (step.piece, step.carton, step.x, step.y, step.z))
    expect contents.sequence.all(
      step => places.has((step.piece, step.carton, step.x, step.y, step.z))
    )
    expect places.size == contents.sequence.size + answer.extra[i] * cartons
  }

  for index, ordered in before.order.pieces {
    taken = if ordered.name == question.piece { answer.extra.sum() } else { 0 }
    expect answer.arrangement.left_behind(index) == max(before.left_behind(index) - taken, 0)
  }
}

test "extra sets and pieces are whole, and leave every carton in its place and its set" (
  seed: u32,
) {
  var before = searched(samples.random_firm_order(seed), seed, tries: 2)

  // A piece and a set both have this name.
  for question in [
    Question { set: "piece 0", up_to: 2 },
    Question { piece: "piece 0", up_to: 3 },
    Question { set: "piece 0", up_to: 9 },
  ] {
    answer = find_room(before, question)
    var expected = copy before.order
    if question.set is none {
      expected.pieces[0].quantity += max(answer.extra.sum() - before.left_behind(0), 0)
    } else {
      expected.sets[0].quantity =
        max(expected.sets[0].quantity, before.sets_loaded(0) + answer.extra.sum())
    }

    (was, now) = (report.of(before), report.of(answer.arrangement))
    inspector.inspect(expected, now)
    for i, contents in now.containers {
      (old_steps, new_steps) = (in_place(was.containers[i]), in_place(contents))
      expect old_steps.all(step => new_steps.has(step))
      added = new_steps.filter(step => not old_steps.has(step))
      expect added.all(step => step.set == question.set)
      expect answer.extra[i]
        == if question.set is none {
          added.size / expected.pieces[0].cartons.size
        } else {
          Set.of(added.filter_map(step => step.set_number)).size
        }
    }

    before = answer.arrangement
  }
}

test "the checks catch a packer that moves a carton, loses one or adds some other piece" {
  lamp = piece("lamp", 1, [carton(100, 100, 100)])
  rooms: List<Container> = [container(1000, 1000, 1000)]
  before = packed(rooms, [piece("chair", 3, [chair]), lamp])
  fuller = find_room(before, Question { piece: "chair", up_to: 2 }).arrangement.cargoes
  expect check_unmoved(before.cargoes, fuller)
  expect check_gains(before.cargoes, fuller, [2], [1, 0], is_loose: true)
  expect not check_gains(before.cargoes, fuller, [2], [1, 0], is_loose: false)
  expect not check_gains(before.cargoes, fuller, [1], [1, 0], is_loose: true)
  expect not check_gains(before.cargoes, fuller, [each(0, 2)], [0, 1], is_loose: true)
  expect not check_gains(fuller, before.cargoes, [each(-2, 0, 2)], [1, 0], is_loose: true)
  expect not check_unmoved(fuller, before.cargoes)

  alone = packed(rooms, [lamp]).cargoes
  was = alone[0].placements[0]
  moved = cargo.check(rooms[0], [Placement { ..was, box: geometry.Cuboid { ..was.box, y: 1 } }])
    else panic("it isn't safe")
  expect not check_unmoved(alone, [moved])
}
