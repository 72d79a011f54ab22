// Boxes in a container, in whole millimeters. x runs from the front wall to the door, y across and
// z up, so a box's length lies along x, its width along y and its height along z.
import ./order { Carton, Container, Millimeters, Orientation }

pub type Offset = Int where 0 <= it <= 20_000
pub type Area = Int where 0 <= it <= 20_000 * 20_000

pub data Extent { length: Millimeters, width: Millimeters, height: Millimeters }

pub data Cuboid {
  x: Offset,
  y: Offset,
  z: Offset,
  length: Millimeters,
  width: Millimeters,
  height: Millimeters,
}

// The room that a carton takes when it's turned this way.
pub fn turned(carton: Carton, orientation: Orientation) -> Extent {
  (length, width, height) = match orientation {
    :lwh => (carton.length, carton.width, carton.height)
    :wlh => (carton.width, carton.length, carton.height)
    :lhw => (carton.length, carton.height, carton.width)
    :hlw => (carton.height, carton.length, carton.width)
    :whl => (carton.width, carton.height, carton.length)
    :hwl => (carton.height, carton.width, carton.length)
  }

  Extent { length, width, height }
}

pub fn Extent.at(self, x: Offset, y: Offset, z: Offset) -> Cuboid {
  Cuboid { x, y, z, length: @length, width: @width, height: @height }
}

pub fn Extent.fits_in(self, space: Cuboid) -> Bool {
  @length <= space.length and @width <= space.width and @height <= space.height
}

pub fn inside_of(container: Container) -> Cuboid {
  Extent { length: container.length, width: container.width, height: container.height }.at(0, 0, 0)
}

pub fn Cuboid.end_x(self) -> Int { @x + @length }
pub fn Cuboid.end_y(self) -> Int { @y + @width }
pub fn Cuboid.top(self) -> Int { @z + @height }
pub fn Cuboid.base_area(self) -> Area { @length * @width }
pub fn Cuboid.volume(self) -> Int { @length * @width * @height }

pub fn Cuboid.contains(self, other: Cuboid) -> Bool {
  @x <= other.x
    and other.end_x() <= @end_x()
    and @y <= other.y
    and other.end_y() <= @end_y()
    and @z <= other.z
    and other.top() <= @top()
}

// Boxes that only touch don't overlap.
pub fn Cuboid.overlaps(self, other: Cuboid) -> Bool {
  @meets_in_x(other) and @meets_in_y(other) and @meets_in_z(other)
}

// The part that's in both boxes.
pub fn Cuboid.shared_with(self, other: Cuboid) -> Cuboid? {
  if not @overlaps(other) { return none }
  (x, y, z) = (max(@x, other.x), max(@y, other.y), max(@z, other.z))
  Cuboid {
    x,
    y,
    z,
    length: min(@end_x(), other.end_x()) - x,
    width: min(@end_y(), other.end_y()) - y,
    height: min(@top(), other.top()) - z,
  }
}

// Whether this box has to be loaded first, because the other is above it or is between it and the
// door.
pub fn Cuboid.must_precede(self, other: Cuboid) -> Bool {
  @meets_in_y(other)
    and ((@top() <= other.z and @meets_in_x(other)) or (@end_x() <= other.x and @meets_in_z(other)))
}

// How much of this box's base rests on top of the other.
pub fn Cuboid.contact_with(self, lower: Cuboid) -> Area {
  if @z != lower.top() or not @meets_in_x(lower) or not @meets_in_y(lower) { return 0 }
  length: Millimeters = min(@end_x(), lower.end_x()) - max(@x, lower.x)
  width: Millimeters = min(@end_y(), lower.end_y()) - max(@y, lower.y)
  length * width
}

fn Cuboid.meets_in_x(self, other: Cuboid) -> Bool { @x < other.end_x() and other.x < @end_x() }
fn Cuboid.meets_in_y(self, other: Cuboid) -> Bool { @y < other.end_y() and other.y < @end_y() }
fn Cuboid.meets_in_z(self, other: Cuboid) -> Bool { @z < other.top() and other.z < @top() }
