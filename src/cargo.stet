// What one container holds, and the rules of physics and of loading that it has to keep. A Cargo
// can only be made by `check`, so the packer needs no proof of its own.
import ./geometry { Area, Cuboid }
import ./order { Container, Grams, Orientation, Percent, Weight }

// An index into an arrangement's loaded sets.
pub type SetIndex = Int where 0 <= it < order.max_cartons

// One carton in its place.
pub data Placement {
  piece: Size,   // an index into the order's pieces
  carton: Size,  // an index into that piece's cartons
  orientation: Orientation,
  box: Cuboid,
  weight: Weight,
  max_load: Grams,
  min_support: Percent,
  load: Grams,                   // the weight that rests on it
  loaded_set: SetIndex? = none,  // none if it's loose
}

// The placements are in the order of loading.
pub type Cargo { pub readonly container: Container, pub readonly placements: List<Placement> }
  claim is_safe(@container, @placements)

// Returns none if the placements break a rule.
pub fn check(container: Container, take placements: List<Placement>) -> Cargo? {
  claim (result is not none) == is_safe(container, placements)
  claim if result is some(cargo) {
    cargo.container == container and cargo.placements == placements
  }

  if not check_room(container, placements) or not check_sequence(placements) { return none }
  if not check_stacking(placements) { return none }
  Cargo { container, placements }
}

pub fn Cargo.volume(self) -> Int {
  claim result == volume_of(@placements)

  @placements.sum(placement => placement.box.volume())
}

pub fn Cargo.weight(self) -> Int { @placements.sum(placement => placement.weight) }

// The room that's left at the door.
pub fn Cargo.free_length(self) -> Int {
  claim result == @container.length - reach_of(@placements)

  @container.length - (@placements.map(placement => placement.box.end_x()).max() else 0)
}

// The part of a carton's `weight` that goes through `contact`, when it rests on `resting_area` in
// all. It's rounded up, so that rounding never hides any weight.
pub fn share_of(weight: Int, contact: Area, resting_area: Int) -> Int {
  if contact == 0 { 0 } else { (weight * contact).ceil_div(resting_area) }
}

fn check_room(container: Container, placements: [Placement]) -> Bool {
  claim result
    == (all_are_inside(container, placements) and is_within_payload(container, placements))

  inside = geometry.inside_of(container)
  placements.all(placement => inside.contains(placement.box))
    and placements.sum(placement => placement.weight) <= container.payload
}

fn check_sequence(placements: [Placement]) -> Bool {
  claim result == (none_overlap(placements) and can_be_loaded_in_order(placements))

  for j, later in placements {
    for earlier in placements[..j] {
      if later.box.overlaps(earlier.box) or later.box.must_precede(earlier.box) { return false }
    }
  }

  true
}

fn check_stacking(placements: [Placement]) -> Bool {
  claim result == (all_are_supported(placements) and none_is_crushed(placements))

  areas = placements.map(upper => placements.sum(lower => upper.box.contact_with(lower.box)))
  for i, placement in placements {
    if placement.box.z > 0 and 100 * areas[i] < placement.min_support * placement.box.base_area() {
      return false
    }

    load = add_up_load(placement, placements, areas)
    if load != placement.load or load > placement.max_load { return false }
  }

  true
}

fn add_up_load(lower: Placement, placements: [Placement], areas: [Int]) -> Int {
  proved require areas.size == placements.size
  proved require every j in 0..areas.size { areas[j] == resting_area(placements[j], placements) }
  claim result == load_on(lower, placements)

  var load = 0
  for j, upper in placements {
    invariant load == placements[..j].sum(each => pressure(each, lower, placements))

    load += share_of(upper.weight + upper.load, upper.box.contact_with(lower.box), areas[j])
  }

  load
}

// The rules. They call nothing that the check or the packer uses.

pub spec fn is_safe(container: Container, placements: [Placement]) -> Bool {
  all_are_inside(container, placements)
    and is_within_payload(container, placements)
    and none_overlap(placements)
    and can_be_loaded_in_order(placements)
    and all_are_supported(placements)
    and none_is_crushed(placements)
}

spec fn all_are_inside(container: Container, placements: [Placement]) -> Bool {
  every p in placements {
    p.box.x + p.box.length <= container.length
      and p.box.y + p.box.width <= container.width
      and p.box.z + p.box.height <= container.height
  }
}

spec fn is_within_payload(container: Container, placements: [Placement]) -> Bool {
  placements.sum(p => p.weight) <= container.payload
}

spec fn none_overlap(placements: [Placement]) -> Bool {
  every j in 0..placements.size {
    every i in 0..j { are_apart(placements[i].box, placements[j].box) }
  }
}

spec fn can_be_loaded_in_order(placements: [Placement]) -> Bool {
  every j in 0..placements.size {
    every i in 0..j { not is_in_the_way(placements[i].box, placements[j].box) }
  }
}

spec fn all_are_supported(placements: [Placement]) -> Bool {
  every p in placements {
    p.box.z == 0
      or 100 * resting_area(p, placements) >= p.min_support * (p.box.length * p.box.width)
  }
}

spec fn none_is_crushed(placements: [Placement]) -> Bool {
  every p in placements { p.load == load_on(p, placements) and p.load <= p.max_load }
}

spec fn are_apart(a: Cuboid, b: Cuboid) -> Bool {
  common_x(a, b) == 0 or common_y(a, b) == 0 or common_z(a, b) == 0
}

spec fn is_in_the_way(earlier: Cuboid, later: Cuboid) -> Bool {
  is_above = earlier.z >= later.z + later.height and common_x(earlier, later) > 0
  is_nearer_the_door = earlier.x >= later.x + later.length and common_z(earlier, later) > 0
  common_y(earlier, later) > 0 and (is_above or is_nearer_the_door)
}

spec fn contact(upper: Cuboid, lower: Cuboid) -> Int {
  if upper.z == lower.z + lower.height {
    common_x(upper, lower) * common_y(upper, lower)
  } else {
    0
  }
}

spec fn resting_area(upper: Placement, placements: [Placement]) -> Int {
  placements.sum(lower => contact(upper.box, lower.box))
}

spec fn pressure(upper: Placement, lower: Placement, placements: [Placement]) -> Int {
  area = resting_area(upper, placements)
  if area <= 0 { return 0 }
  ((upper.weight + upper.load) * contact(upper.box, lower.box)).ceil_div(area)
}

spec fn load_on(lower: Placement, placements: [Placement]) -> Int {
  placements.sum(upper => pressure(upper, lower, placements))
}

spec fn common_x(a: Cuboid, b: Cuboid) -> Int { common(a.x, a.length, b.x, b.length) }
spec fn common_y(a: Cuboid, b: Cuboid) -> Int { common(a.y, a.width, b.y, b.width) }
spec fn common_z(a: Cuboid, b: Cuboid) -> Int { common(a.z, a.height, b.z, b.height) }

spec fn common(a: Int, a_size: Int, b: Int, b_size: Int) -> Int {
  max(min(a + a_size, b + b_size) - max(a, b), 0)
}

pub spec fn volume_of(placements: [Placement]) -> Int {
  placements.sum(p => p.box.length * p.box.width * p.box.height)
}

// How far toward the door the cartons reach.
pub spec fn reach_of(placements: [Placement]) -> Int {
  claim every p in placements { p.box.x + p.box.length <= result }
  claim if placements.is_empty() {
    result == 0
  } else {
    any p in placements { p.box.x + p.box.length == result }
  }

  last = placements.last() else return 0
  max(reach_of(placements[..placements.size - 1]), last.box.x + last.box.length)
}

// What must never happen, in words that don't come from the rules above.

spec fn fills(box: Cuboid, x: Int, y: Int, z: Int) -> Bool {
  box.x <= x < box.x + box.length
    and box.y <= y < box.y + box.width
    and box.z <= z < box.z + box.height
}

pub proof fn no_millimeter_is_used_twice(cargo: Cargo, i: Size, j: Size, x: Int, y: Int, z: Int) {
  require i < j < cargo.placements.size
  claim not (fills(cargo.placements[i].box, x, y, z) and fills(cargo.placements[j].box, x, y, z))
}

pub proof fn nothing_is_put_down_on_air(cargo: Cargo, j: Size) {
  require j < cargo.placements.size, cargo.placements[j].box.z > 0
  claim any i in 0..j {
    contact(cargo.placements[j].box, cargo.placements[i].box) > 0
  }
}

pub proof fn nothing_rests_on_a_fragile_carton(cargo: Cargo, upper: Placement, lower: Placement) {
  require cargo.placements.has(upper), cargo.placements.has(lower), lower.max_load == 0
  claim contact(upper.box, lower.box) == 0
}
