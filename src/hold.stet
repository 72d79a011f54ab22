// A container that's being packed: its cartons, its empty room, and how a block of like cartons is
// put into a space.
import ./cargo { Placement }
import ./catalog { Shape }
import ./geometry { Cuboid, Extent }
import ./order { Container }
import ./spaces { Spaces, Sweep }
import ./stack { Stack }

// What trying a range of places costs, besides one for each carton that's already in.
const step_work = 500

pub type Hold { pub readonly stack: Stack, spaces: Spaces }

// An empty space, and what a carton in it could stand on.
pub type Site {
  pub readonly space: Cuboid,
  pub readonly footprint: Cuboid,  // the part of the space that its floor spans
  floor: List<Size>,
  bearers: List<Cuboid>,  // the floor's cartons that can carry more, from the front wall on
  bearing_area: Int,
  spare_load: Int,
}

// How many cartons a block has along each side.
pub data Block { long: Int, wide: Int, high: Int }

pub fn Block.count(self) -> Int { @long * @wide * @high }

// `shapes` are all that will be put in blocks.
pub fn Hold.new(container: Container, shapes: [Shape]) -> Hold {
  var min_side = container.length, min_height = container.height
  for shape in shapes {
    min_side = min(min_side, min(shape.extent.length, shape.extent.width))
    min_height = min(min_height, shape.extent.height)
  }

  Hold {
    stack: Stack.new(container),
    spaces: Spaces.new(geometry.inside_of(container), min_side, min_height),
  }
}

// Puts a carton just where it says, as from an earlier packing, unless it would break a rule.
pub fn Hold.restore(edit self, placement: Placement) -> Bool {
  @add(placement, @stack.floor_of(placement.box), @stack.ceiling_of(placement.box))
}

// Each space is offered once, until a new carton changes it or `reopen` is called.
pub fn Hold.next_space(edit self, sweep: Sweep) -> Cuboid? { @spaces.close_next(sweep) }

pub fn Hold.reopen(edit self, shapes: [Shape]) {
  @spaces.open_only(space => shapes.any(shape => shape.extent.fits_in(space)))
}

// Whether any of these would fit in some empty space, if it could be held up there.
pub fn Hold.has_space_for(self, shapes: [Shape]) -> Bool {
  @spaces.any(space => shapes.any(shape => shape.extent.fits_in(space)))
}

// Returns none if nothing in this space could be held up.
pub fn Hold.site(self, space: Cuboid) -> Site? {
  if space.z == 0 {
    return Site {
      space,
      footprint: space,
      floor: [],
      bearers: [],
      bearing_area: space.base_area(),
      spare_load: @stack.container.payload,
    }
  }

  floor = @stack.floor_of(space)
  var bearers = List<Cuboid>(), spare_load = 0
  var x = space.end_x(), y = space.end_y(), end_x: Int = space.x, end_y: Int = space.y
  for index in floor {
    below = @stack.placements[index]
    if below.load == below.max_load { continue }
    bearers.push(below.box)
    spare_load += below.max_load - below.load
    (x, end_x) =
      (min(x, max(below.box.x, space.x)), max(end_x, min(below.box.end_x(), space.end_x())))
    (y, end_y) =
      (min(y, max(below.box.y, space.y)), max(end_y, min(below.box.end_y(), space.end_y())))
  }

  if bearers.is_empty() { return none }
  bearers.sort_by(box => (box.x, box.y))
  Site {
    space,
    footprint: Cuboid { ..space, x, y, length: end_x - x, width: end_y - y },
    floor,
    bearing_area: bearers.sum(box => space.contact_with(box)),
    bearers,
    spare_load,
  }
}

// A quick test, which a carton has to pass to have any chance here.
pub fn Site.might_carry(self, shape: Shape) -> Bool {
  extent = shape.extent
  spanned = min(extent.length, @footprint.length) * min(extent.width, @footprint.width)
  shape.weight <= @spare_load
    and 100 * min(spanned, @bearing_area) >= shape.min_support * extent.length * extent.width
}

// Adds as much of a block as the rules allow, and returns how many cartons that was.
pub fn Hold.add_block(edit self, site: Site, shape: Shape, block: Block) -> Int {
  require shape.extent.fits_in(site.space)

  for (x, y) in site.corners(shape.extent) {
    var added = @add_column(site, shape, x, y, block.high)
    if added == 0 { continue }
    for row in 0..min(block.long, (site.space.end_x() - x) / shape.extent.length) {
      for lane in 0..min(block.wide, (site.space.end_y() - y) / shape.extent.width) {
        if row == 0 and lane == 0 { continue }
        added += @add_column(
          site,
          shape,
          x + row * shape.extent.length,
          y + lane * shape.extent.width,
          block.high,
        )
      }
    }

    return added
  }

  0
}

// Returns the places where a block could begin, best first: the space's corner, and then flush with
// a corner of each carton below.
fn Site.corners(self, extent: Extent) -> List<(Int, Int)> {
  last_x = @space.end_x() - extent.length
  last_y = @space.end_y() - extent.width
  var corners: List<(Int, Int)> = [(@space.x, @space.y)]
  corners.append(@bearers.map(box => (box.x, box.y)))
  corners.append(@bearers.map(box => (box.end_x() - extent.length, box.end_y() - extent.width)))
  for edit corner in corners {
    corner = (corner.0.clamp(@space.x, last_x), corner.1.clamp(@space.y, last_y))
  }

  corners.dedup()
  corners
}

fn Hold.add_column(edit self, site: Site, shape: Shape, x: Int, y: Int, high: Int) -> Int {
  if not @add(shape.at(x, y, site.space.z), site.floor) { return 0 }
  for level in 1..high {
    below = @stack.placements.size - 1
    if not @add(shape.at(x, y, site.space.z + level * shape.extent.height), [below]) {
      return level
    }
  }

  high
}

// Adds one carton, in any of these shapes, at any place that the rules allow. Unlike a block, it
// may prop up an overhang. It gives up if the work runs out.
pub fn Hold.squeeze_in(edit self, shapes: [Shape], edit work_left: Int) -> Bool {
  @reopen(shapes)
  while @next_space(:front_first) is some(space) {
    site = @site(space) else continue
    for shape in shapes {
      if not shape.extent.fits_in(space) or not site.might_carry(shape) { continue }
      if @add_within(
        Cuboid { ..space, height: shape.extent.height },
        shape,
        site.floor,
        edit work_left,
      ) {
        return true
      }
    }
  }

  false
}

// Tries every place for the carton within `reach`, by halving it until a part can be ruled out.
fn Hold.add_within(
  edit self,
  reach: Cuboid,
  shape: Shape,
  floor: [Size],
  edit work_left: Int,
) -> Bool {
  require shape.extent.fits_in(reach)

  if work_left <= 0 { return false }
  work_left -= step_work + @stack.placements.size
  placement = shape.at(reach.x, reach.y, reach.z)
  (slack_x, slack_y) = (reach.length - shape.extent.length, reach.width - shape.extent.width)
  if slack_x == 0 and slack_y == 0 { return @restore(placement) }
  if not @stack.might_take(placement, reach, floor) { return false }

  step = max(slack_x, slack_y) / 2 + 1
  halves = if slack_x >= slack_y {
    [
      Cuboid { ..reach, length: shape.extent.length + step - 1 },
      Cuboid { ..reach, x: reach.x + step, length: reach.length - step },
    ]
  } else {
    [
      Cuboid { ..reach, width: shape.extent.width + step - 1 },
      Cuboid { ..reach, y: reach.y + step, width: reach.width - step },
    ]
  }

  for half in halves {
    // allow(may-not-terminate): each half has less slack, so the depth is at most 30.
    if @add_within(half, shape, floor, edit work_left) { return true }
  }

  false
}

fn Hold.add(edit self, placement: Placement, floor: [Size], ceiling: [Size] = []) -> Bool {
  if not @stack.add(placement, floor, ceiling) { return false }
  @spaces.occupy(placement.box)
  true
}
