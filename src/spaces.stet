// The empty room in a container, as the largest empty boxes that it has. They overlap, and any
// carton that fits somewhere fits wholly inside one of them.
import ./geometry { Cuboid }

pub type Spaces {
  spaces: List<Space>,

  // A space that's too small for every carton is forgotten.
  min_side: Int,
  min_height: Int,
}

// A space is closed once nothing could be put in it, and isn't offered again unless that may
// change.
data Space { box: Cuboid, is_open: Bool = true }

// Which part of the container is filled first.
pub type Sweep = front_first | floor_first

pub fn Spaces.new(inside: Cuboid, min_side: Int, min_height: Int) -> Spaces {
  require min_side > 0, min_height > 0

  Spaces { spaces: [Space { box: inside }], min_side, min_height }
}

// Closes the next open space, and returns it.
pub fn Spaces.close_next(edit self, sweep: Sweep) -> Cuboid? {
  next = try @spaces.find_min_by(space => {
    box = space.box
    match sweep {
      :front_first => (not space.is_open, box.x, box.z, box.y)
      :floor_first => (not space.is_open, box.z, box.x, box.y)
    }
  })

  if not replace(edit @spaces[next].is_open, false) { return none }
  @spaces[next].box
}

pub fn Spaces.open_all(edit self) {
  for edit space in @spaces { space.is_open = true }
}

// Takes a carton's box out of the empty room.
pub fn Spaces.occupy(edit self, box: Cuboid) {
  var parts = List<Cuboid>(), neighbors = List<Cuboid>(), at = 0
  while at < @spaces.size {
    space = @spaces[at].box
    if space.overlaps(box) {
      @split(space, box, edit parts)
      _ = @spaces.swap_remove(at)
      continue
    }

    if touches(space, box) {
      neighbors.push(space)

      // The carton gives this space more floor.
      if space.contact_with(box) > 0 { @spaces[at].is_open = true }
    }

    at += 1
  }

  // Every part touches the box, so only a neighbor or a part that's no smaller can contain it.
  parts.sort_by_int(part => -part.volume())
  for part in parts {
    if neighbors.any(neighbor => neighbor.contains(part)) { continue }
    neighbors.push(part)
    @spaces.push(Space { box: part })
  }
}

// Adds what's left of `space` on each of the six sides of `box`.
fn Spaces.split(self, space: Cuboid, box: Cuboid, edit parts: List<Cuboid>) {
  if box.x - space.x >= @min_side { parts.push(Cuboid { ..space, length: box.x - space.x }) }
  if box.y - space.y >= @min_side { parts.push(Cuboid { ..space, width: box.y - space.y }) }
  if box.z - space.z >= @min_height { parts.push(Cuboid { ..space, height: box.z - space.z }) }

  length = space.end_x() - box.end_x()
  width = space.end_y() - box.end_y()
  height = space.top() - box.top()
  if length >= @min_side { parts.push(Cuboid { ..space, x: box.end_x(), length }) }
  if width >= @min_side { parts.push(Cuboid { ..space, y: box.end_y(), width }) }
  if height >= @min_height { parts.push(Cuboid { ..space, z: box.top(), height }) }
}

fn touches(a: Cuboid, b: Cuboid) -> Bool {
  a.x <= b.end_x()
    and b.x <= a.end_x()
    and a.y <= b.end_y()
    and b.y <= a.end_y()
    and a.z <= b.top()
    and b.z <= a.top()
}
