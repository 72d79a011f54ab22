import random
import ./catalog { Catalog }
import ./order { Carton }
import ./samples { carton, container, piece }

// Drops a dozen planks of three kinds into a narrow container. The fourth kind isn't extra.
fn random_stack(seed: u32) -> Stack {
  var rng = random.new(seed), stack = Stack.new(container(6, 1, 20))
  planks = List.filled_by(4, _ => {
    Carton { ..carton(rng.between(1, 3), 1, 1), min_support: 1, orientations: [:lwh] }
  })

  shapes = Catalog.new([piece("kit", 1, planks)]).shapes
  for _ in 0..12 {
    shape = shapes[if rng.chance(0.1) { 3 } else { rng.below(3) }]
    x = rng.between(0, 6 - shape.extent.length)
    _ = List
      .filled_by(12, z => shape.at(x, 0, z))
      .any(placement => stack.add(placement, stack.floor_of(placement.box), []))
  }

  stack
}

// Tries every choice of cartons to leave in, from the floor up.
fn can_leave(cartons: [Placement], gone: [Placement], wanted: [Int]) -> Bool {
  next = cartons.first() else return wanted.all(count => count == 0)
  if next.carton < 3 and can_leave(cartons[1..], gone + [next], wanted) { return true }
  if wanted[next.carton] <= 0 or gone.any(lower => next.box.contact_with(lower.box) > 0) {
    return false
  }

  can_leave(cartons[1..], gone, List.filled_by(4, kind => wanted[kind] - Int(kind == next.carton)))
}

fn count_kinds(stack: Stack) -> List<Int> {
  List.filled_by(4, kind => stack.placements.count(placement => placement.carton == kind))
}

test "whole kits come out just if some choice of cartons has nothing else on it" {
  stack = random_stack(u32(each(0..500)))
  fixed = stack.placements.filter(placement => placement.carton == 3)
  kits = Pile.new(stack, fixed, [(0, 0), (0, 1), (0, 2)])
  for count in 0..4 {
    wanted = List.filled_by(4, kind => count_kinds(stack)[kind] - if kind < 3 { count } else { 0 })
    left = kits.without(count)
    expect (left is not none) == can_leave(stack.in_sequence(), [], wanted)
    if left is some(rest) {
      expect count_kinds(rest) == wanted
      expect rest.to_cargo().placements.all(now => stack.placements.any(was => was.box == now.box))
    }
  }
}
