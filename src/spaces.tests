import random
import ./geometry { Extent }

const inside = Extent { length: 8, width: 8, height: 8 }.at(0, 0, 0)

fn random_box(edit rng: random.Rng) -> Cuboid {
  extent = Extent { length: rng.between(1, 4), width: rng.between(1, 4), height: rng.between(1, 4) }
  extent.at(rng.below(9 - extent.length), rng.below(9 - extent.width), rng.below(9 - extent.height))
}

test "a box is empty exactly if a space contains it, and no space contains another" (seed: u32) {
  var rng = random.new(seed), room = Spaces.new(inside, 1, 1), taken = List<Cuboid>()
  for _ in 0..60 {
    box = random_box(edit rng)
    is_empty = not taken.any(other => other.overlaps(box))
    expect (room.open + room.closed).any(space => space.contains(box)) == is_empty
    if is_empty {
      room.occupy(box)
      taken.push(box)
      _ = room.close_next(:front_first)
    }
  }

  spaces = room.open + room.closed
  expect spaces.all(space => spaces.count(other => other.contains(space)) == 1)
}

test "a closed space is offered again once it has more floor" {
  var room = Spaces.new(inside, 1, 1)
  slab = Extent { length: 4, width: 8, height: 2 }
  above = Cuboid { ..inside, z: 2, height: 6 }
  room.occupy(slab.at(0, 0, 0))
  expect room.close_next(:front_first) == above
  expect room.close_next(:front_first) == Cuboid { ..inside, x: 4, length: 4 }
  expect room.close_next(:front_first) is none

  room.occupy(slab.at(4, 0, 0))
  expect room.close_next(:front_first) == above
}
