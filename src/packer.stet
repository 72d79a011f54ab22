// One try at packing one container. It fills space after space with the block of like cartons that
// suits it best, takes out the cartons of pieces and sets that it couldn't finish, and then adds
// whole ones in batches.
import random { Rng }
import ./cargo { Placement }
import ./catalog { Catalog, Shape }
import ./geometry
import ./hold { Block, Hold, Site }
import ./spaces { Sweep }
import ./tally { Demand, Tally }

// The choices that make one try differ from another.
pub data Style {
  fill_percent: Int,  // how much of the container is promised to pieces, before the batches
  sweep: Sweep = :front_first,
  max_rows: Int = 1,      // how long a block may be
  is_flat: Bool = false,  // whether a block grows across before it grows up
  snugness: Int = 4,      // how much a block's fit counts, against its size
  urgency: F64 = 2.0,     // how much a carton is favored if a begun piece lacks it
  noise: F64 = 0.0,
}

pub fn Style.random(edit rng: Rng, fill_percent: Int) -> Style {
  Style {
    fill_percent,
    sweep: if rng.chance(0.8) { :front_first } else { :floor_first },
    max_rows: if rng.chance(0.5) { 1 } else { rng.between(2, 12) },
    is_flat: rng.chance(0.3),
    snugness: rng.between(0, 16),
    urgency: 1.0 + 8.0 * rng.float() * rng.float(),
    noise: 2.0 * rng.float() * rng.float(),
  }
}

// `loaded` is how many it added of each demand. `peak` is the most cartons that the hold had on the
// way, which is what a packing's work depends on.
pub data Packing { hold: Hold, loaded: List<Int>, peak: Size }

// Adds whole pieces and sets to `base`, whose own cartons stay where they are. It starts by putting
// back those of `kept` that it can, which count toward the `demands`.
pub fn pack(
  base: Hold,
  kept: [Placement],
  catalog: Catalog,
  demands: [Demand],
  style: Style,
  edit rng: Rng,
) -> Packing {
  var hold = base, tally = tally_for(base, catalog, demands, style.fill_percent)
  put_back(edit hold, edit tally, kept)
  fill(edit hold, edit tally, catalog.shapes, style, edit rng)
  filled = hold.stack.placements.size

  // Taking a carton out can leave others without support, and so break up more pieces.
  while not tally.is_settled() {
    added = copy hold.stack.placements[base.stack.placements.size..]
    whole = tally.whole()
    fewer = List.filled_by(demands.size, i => Demand {
      line: demands[i].line,
      limit: whole[i],
      held: whole[i],
    })

    hold = base
    tally = tally_for(base, catalog, fewer, 100)
    put_back(edit hold, edit tally, added)
    fill(edit hold, edit tally, catalog.shapes, style, edit rng)
  }

  var loaded = tally.whole(), turns = List.filled_by(demands.size, i => i)
  rng.shuffle(edit turns)
  turns.sort_by(i => demands[i].reserved == 0)
  for i in turns {
    loaded[i] += add_batches(
      edit hold,
      catalog,
      demands[i].line,
      demands[i].limit - loaded[i],
      style,
      edit rng,
    )
  }

  Packing { peak: max(filled, hold.stack.placements.size), hold, loaded }
}

// Packs as much of the first `firm` demands as it can, and only then fills the room that's left.
pub fn pack_firm_first(
  base: Hold,
  kept: [Placement],
  catalog: Catalog,
  demands: [Demand],
  firm: Size,
  style: Style,
  edit rng: Rng,
) -> Packing {
  only_firm = List.filled_by(demands.size, i => Demand {
    ..demands[i],
    limit: if i < firm { demands[i].limit } else { 0 },
    reserved: 0,
  })

  first = pack(base, kept, catalog, only_firm, style, edit rng)
  rest = List.filled_by(demands.size, i => Demand {
    line: demands[i].line,
    limit: demands[i].limit - first.loaded[i],
  })

  var second = pack(first.hold, [], catalog, rest, style, edit rng)
  for i, count in first.loaded { second.loaded[i] += count }
  second
}

fn tally_for(hold: Hold, catalog: Catalog, demands: [Demand], fill_percent: Int) -> Tally {
  stack = hold.stack
  volume = geometry.inside_of(stack.container).volume() * fill_percent / 100
  Tally.new(catalog, demands, volume - stack.volume, stack.container.payload - stack.weight)
}

fn put_back(edit hold: Hold, edit tally: Tally, placements: [Placement]) {
  for placement in placements {
    if tally.may_keep(placement.piece, placement.carton) and hold.restore(placement) {
      tally.keep(placement.piece, placement.carton)
    }
  }
}

// Adds batches of one line, each whole or not at all, and returns how many that made. They double
// in size until one doesn't fit, and then halve.
fn add_batches(
  edit hold: Hold,
  catalog: Catalog,
  line: Size,
  limit: Int,
  style: Style,
  edit rng: Rng,
) -> Int {
  if limit <= 0 { return 0 }
  shapes = catalog.shapes_of(line)
  var left = limit, batch = 1, is_growing = true
  while left > 0 and batch > 0 {
    batch = min(batch, left)
    var trial = hold, tally = tally_for(hold, catalog, [Demand { line, limit: batch }], 100)
    fill(edit trial, edit tally, shapes, style, edit rng)
    if tally.whole()[0] == batch {
      hold = trial
      left -= batch
    } else {
      is_growing = false
      batch /= 2
    }

    if is_growing { batch *= 2 }
  }

  limit - left
}

data Choice { shape: Size, block: Block, merit: F64 }

fn fill(edit hold: Hold, edit tally: Tally, shapes: [Shape], style: Style, edit rng: Rng) {
  hold.reopen(shapes.filter(shape => tally.available(shape.piece, shape.carton) > 0))
  while hold.next_space(style.sweep) is some(space) {
    fitting = shapes.filter(shape => {
      shape.extent.fits_in(space) and tally.available(shape.piece, shape.carton) > 0
    })

    if fitting.is_empty() { continue }
    site = hold.site(space) else continue

    var choices = List<Choice>()
    for index, shape in fitting {
      if not site.might_carry(shape) { continue }
      block = largest_block(site, shape, tally.available(shape.piece, shape.carton), style)
      urgency = if tally.owed(shape.piece, shape.carton) > 0 { style.urgency } else { 1.0 }
      luck = (style.noise * rng.normal()).exp()
      choices.push(Choice {
        shape: index,
        block,
        merit: merit(site, shape, block, style) * urgency * luck,
      })
    }

    choices.sort_by(choice => -choice.merit)
    for choice in choices {
      shape = fitting[choice.shape]
      added = hold.add_block(site, shape, choice.block)
      tally.add(shape.piece, shape.carton, added)
      if added > 0 { break }
    }
  }
}

// A single carton may overhang the site's floor, but a longer row stays within it.
fn largest_block(site: Site, shape: Shape, available: Int, style: Style) -> Block {
  max_high = tallest_column(site, shape)
  max_wide = max(site.footprint.width / shape.extent.width, 1)
  max_long = max(site.footprint.length / shape.extent.length, 1)
  wide = min(max_wide, if style.is_flat { available } else { max(available / max_high, 1) })
  high = min(max_high, available / wide)
  Block { long: min(min(max_long, style.max_rows), available / (wide * high)), wide, high }
}

fn tallest_column(site: Site, shape: Shape) -> Int {
  min(site.space.height / shape.extent.height, shape.max_load / shape.weight + 1)
}

// Large blocks are best, unless they leave gaps that no more of the same carton could use.
fn merit(site: Site, shape: Shape, block: Block, style: Style) -> F64 {
  extent = shape.extent
  space = site.space
  fit = use_of(space.length, extent.length, space.length / extent.length)
    * use_of(space.width, extent.width, space.width / extent.width)
    * use_of(space.height, extent.height, tallest_column(site, shape))
  F64(block.count() * extent.length * extent.width * extent.height) * fit.powi(style.snugness)
}

fn use_of(room: Int, side: Int, count: Int) -> F64 { F64(side * count) / F64(room) }
