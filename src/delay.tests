import random
import ./catalog { Catalog }
import ./extra { Question }
import ./inspector
import ./order { Order }
import ./report
import ./samples { carton, container, piece, searched }

// A late crate is at the front wall, with a lamp on it and a long bench behind it. The bench
// reaches into the next lane, where a stool is behind it. A vase is at that lane's front wall.
fn two_lanes() -> Arrangement {
  room = container(3, 2, 2)
  pieces = ["crate", "lamp", "vase", "bench", "stool"].map(name => {
    piece(name, 1, [carton(1, if name == "bench" { 2 } else { 1 }, 1)])
  })

  shapes = Catalog.new(pieces).shapes.filter(shape => shape.orientation is :lwh)
  held = cargo.check(room, [
    Placement { ..shapes[0].at(0, 0, 0), load: 1000 },
    shapes[1].at(0, 0, 1),
    shapes[2].at(0, 1, 0),
    shapes[3].at(1, 0, 0),
    shapes[4].at(2, 1, 0),
  ]) else panic("it isn't safe")
  arrangement.check(Order { containers: [room], pieces }, [held]) else panic("not valid")
}

fn sequence_after(late: [Name]) -> Text {
  report.of(resequence(two_lanes(), late)).containers[0].sequence.map(step => step.piece).join(" ")
}

test "what's on a late carton or behind it waits, and so does what's behind that" {
  expect sequence_after(["crate"]) == "vase crate lamp bench stool"
}

test "what's under a late carton, in front of it or lower down doesn't wait" {
  expect sequence_after(["lamp"]) == "crate vase bench stool lamp"
  expect sequence_after(["bench", "lamp"]) == "crate vase lamp bench stool"
  expect sequence_after(["stool"]) == "crate lamp vase bench stool"
}

test "a delay has to name pieces of the order, each once" {
  expect validate([]) fails InvalidOrder { reason: "a delay needs at least one piece" }
  expect validate(["lamp", "vase", "lamp"]) fails InvalidOrder {
    reason: "the delay lists lamp twice",
  }

  expect resequence(two_lanes(), ["lamp", "sofa"]) fails InvalidOrder {
    reason: "the order has no piece named sofa",
  }
}

test "delays and questions in turn give the sequences that the crew would work out" (seed: u32) {
  var rng = random.new(seed)
  var before = searched(samples.random_firm_order(seed), seed, tries: 3)
  for _ in 0..2 {
    names = before.order.pieces.map(each => each.name)
    late = rng.sample(names, rng.between(1, min(names.size, 2)))
    after = resequence(before, late)
    inspector.inspect(before.order, report.of(after))
    inspector.inspect_delay(report.of(before), report.of(after), late)
    expect resequence(after, late.reversed()) == after

    before = extra.find_room(after, Question { piece: late[0], up_to: 2 }).arrangement
  }
}
