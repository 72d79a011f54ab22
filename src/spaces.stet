// The empty room in a container, as the largest empty boxes that it has. They overlap, and any
// carton that fits somewhere fits wholly inside one of them.
import ./geometry { Cuboid }

pub type Spaces {
  open: List<Cuboid>,
  closed: List<Cuboid> = [],  // those that were offered, and haven't changed since

  // A space that's too small for every carton is forgotten.
  min_side: Int,
  min_height: Int,
}

// Which part of the container is filled first.
pub type Sweep = front_first | floor_first

pub fn Spaces.new(inside: Cuboid, min_side: Int, min_height: Int) -> Spaces {
  require min_side > 0, min_height > 0

  Spaces { open: [inside], min_side, min_height }
}

// Closes the next open space, and returns it.
pub fn Spaces.close_next(edit self, sweep: Sweep) -> Cuboid? {
  next = try match sweep {
    :front_first => @open.find_min_by(space => (space.x, space.z, space.y))
    :floor_first => @open.find_min_by(space => (space.z, space.x, space.y))
  }

  space = @open.swap_remove(next)
  @closed.push(space)
  space
}

pub fn Spaces.any(self, matches: fn(Cuboid) -> Bool) -> Bool {
  @open.any(matches) or @closed.any(matches)
}

// Opens the spaces that are wanted, and closes the rest.
pub fn Spaces.open_only(edit self, is_wanted: fn(Cuboid) -> Bool) {
  @closed.append(replace(edit @open, []))
  @open = extract(edit @closed, is_wanted)
}

// Takes a carton's box out of the empty room.
pub fn Spaces.occupy(edit self, box: Cuboid) {
  was_open = extract(edit @open, space => touches(space, box))
  was_closed = extract(edit @closed, space => touches(space, box))

  var parts = List<Cuboid>(), neighbors = List<Cuboid>()
  for index, space in was_open + was_closed {
    if space.overlaps(box) {
      @split(space, box, edit parts)
      continue
    }

    // A closed space is opened if the carton gives it more floor.
    neighbors.push(space)
    if index < was_open.size or space.contact_with(box) > 0 {
      @open.push(space)
    } else {
      @closed.push(space)
    }
  }

  // Every part touches the box, so only a neighbor or a part that's no smaller can contain it.
  parts.sort_by_int(part => -part.volume())
  for part in parts {
    if neighbors.any(neighbor => neighbor.contains(part)) { continue }
    neighbors.push(part)
    @open.push(part)
  }
}

// Removes the spaces that match, and returns them.
fn extract(edit spaces: List<Cuboid>, matches: fn(Cuboid) -> Bool) -> List<Cuboid> {
  var found = List<Cuboid>()
  for at in reverse 0..spaces.size {
    if matches(spaces[at]) { found.push(spaces.swap_remove(at)) }
  }

  found
}

// Adds what's left of `space` on each of the six sides of `box`.
fn Spaces.split(self, space: Cuboid, box: Cuboid, edit parts: List<Cuboid>) {
  if box.x - space.x >= @min_side { parts.push(Cuboid { ..space, length: box.x - space.x }) }
  if box.y - space.y >= @min_side { parts.push(Cuboid { ..space, width: box.y - space.y }) }
  if box.z - space.z >= @min_height { parts.push(Cuboid { ..space, height: box.z - space.z }) }

  length = space.end_x() - box.end_x()
  width = space.end_y() - box.end_y()
  height = space.top() - box.top()
  if length >= @min_side { parts.push(Cuboid { ..space, x: box.end_x(), length }) }
  if width >= @min_side { parts.push(Cuboid { ..space, y: box.end_y(), width }) }
  if height >= @min_height { parts.push(Cuboid { ..space, z: box.top(), height }) }
}

fn touches(a: Cuboid, b: Cuboid) -> Bool {
  a.x <= b.end_x()
    and b.x <= a.end_x()
    and a.y <= b.end_y()
    and b.y <= a.end_y()
    and a.z <= b.top()
    and b.z <= a.top()
}
