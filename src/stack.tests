import random
import ./geometry { Extent, Offset }
import ./order { Grams, Millimeters }
import ./samples

fn box_at(
  x: Offset,
  y: Offset,
  z: Offset,
  size: (Millimeters, Millimeters, Millimeters),
) -> Cuboid {
  Extent { length: size.0, width: size.1, height: size.2 }.at(x, y, z)
}

// Adds a carton of 1 kg, which needs a tenth of its base supported.
fn Stack.put(edit self, box: Cuboid, max_load: Grams = 100_000) -> Bool {
  @add(placed(box, max_load), @floor_of(box), @ceiling_of(box))
}

fn placed(box: Cuboid, max_load: Grams) -> Placement {
  Placement {
    piece: 0,
    carton: 0,
    orientation: :lwh,
    box,
    weight: 1000,
    max_load,
    min_support: 10,
    load: 0,
  }
}

fn new_stack() -> Stack { Stack.new(samples.container(10, 10, 10)) }

test "a carton is refused if it would crush one two levels down" {
  var stack = new_stack()
  expect stack.put(box_at(0, 0, 0, (2, 2, 2)), max_load: 1999)
  expect stack.put(box_at(0, 0, 2, (2, 2, 2)))
  expect not stack.put(box_at(0, 0, 4, (2, 2, 2)))
  expect stack.to_cargo().placements.map(placement => placement.load) == [1000, 0]
}

test "a carton that fills a gap is loaded before the one that would block it" {
  var stack = new_stack()
  expect stack.put(box_at(4, 0, 0, (2, 2, 2)))
  expect stack.put(box_at(0, 0, 0, (2, 2, 2)))
  expect stack.to_cargo().placements.map(placement => placement.box.x) == [0, 4]
}

test "a gap is refused if no sequence could fill it" {
  // A plank rests on a carton at the door, and carries one that reaches over to the next lane.
  var stack = new_stack()
  expect stack.put(box_at(8, 0, 0, (2, 4, 2)))
  expect stack.put(box_at(0, 0, 2, (10, 2, 1)))
  expect stack.put(box_at(0, 0, 3, (2, 4, 2)))

  // A tall carton in that lane has to come before the first of them, and after the last.
  expect not stack.put(box_at(4, 2, 0, (2, 2, 5)))
  expect stack.put(box_at(4, 2, 0, (2, 2, 3)))
  expect stack.to_cargo().placements.size == 4
}

// A slow model, which works out a sequence and the loads afresh, and asks the proved check.
fn can_be_loaded(container: Container, take waiting: List<Placement>) -> Bool {
  var sequence = List<Placement>()
  while waiting.find_where(next => not waiting.any(other => other.box.must_precede(next.box)))
      is some(at) {
    sequence.push(Placement { ..waiting.remove(at), load: 0 })
  }

  for turn in reverse 0..sequence.size {
    upper = sequence[turn]
    area = sequence.sum(lower => upper.box.contact_with(lower.box))
    for edit lower in sequence {
      lower.load += cargo.share_of(
        upper.weight + upper.load,
        upper.box.contact_with(lower.box),
        area,
      )
    }
  }

  waiting.is_empty() and cargo.check(container, sequence) is not none
}

test "a carton is accepted exactly if the cargo could be loaded with it" (seed: u32) {
  var rng = random.new(seed), stack = new_stack()
  for _ in 0..300 {
    level = rng.choice(stack.placements)?.box.top() else 0
    z = if rng.chance(0.2) { 0 } else { level }
    size = (rng.between(1, 5), rng.between(1, 5), rng.between(1, 3))
    box = box_at(rng.below(10), rng.below(10), z, (size.0, size.1, size.2))
    max_load = rng.below(6000)
    before = stack
    is_accepted = stack.put(box, max_load)
    expect is_accepted
      == can_be_loaded(stack.container, before.placements + [placed(box, max_load)])
    expect is_accepted or stack == before
  }

  expect stack.to_cargo().volume() == stack.volume
}
