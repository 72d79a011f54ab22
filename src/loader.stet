// Adds more of one loose piece or set to one container, without moving what's in it.
import random
import ./cargo { Cargo, Placement }
import ./catalog { Catalog, Shape }
import ./hold { Hold }
import ./order
import ./packer { Style }
import ./tally { Demand }

const max_tries = 32

// A try's work grows with the square of the number of cartons. This much takes a fraction of a
// second.
const max_work = 10_000_000

// Filling the gaps may take this many times the work of the tries, since its steps are quicker.
const gap_work_factor = 30

pub type Loader { base: Hold, catalog: read Catalog, line: Size, work: Int }

// `position` is the container's in the order. Later ones get less work, which keeps twenty of them
// quick, and none gets less because others follow it.
pub fn Loader.new(held: Cargo, position: Size, catalog: Catalog, line: Size) -> Loader {
  var base = Hold.new(held.container, catalog.shapes)
  for placement in held.placements {
    if not base.restore(placement) { panic("a checked cargo couldn't be loaded again") }
  }

  Loader { base, catalog, line, work: max_work / (position + 1) }
}

// Adds `enough` or more, or else as many as it can.
//
// The packer packs differently under each limit, and a lower one may get more in. So this limit
// depends neither on what was asked for nor on what the other containers hold.
pub fn Loader.at_least(self, enough: Int) -> Hold {
  limit = (order.max_cartons - @base.stack.placements.size) / @catalog.lines[@line].totals.cartons
  @fill_gaps(@best_try([], limit, enough), enough)
}

// Adds at most `limit`, counting `kept`, and stops at the first try that has `enough`. The
// seed is fixed, so that the same question always gets the same answer.
fn Loader.best_try(self, kept: [Placement], limit: Int, enough: Int) -> Hold {
  if not @shapes_by_carton().all(shapes => @base.has_space_for(shapes)) { return @base }

  demands = List.filled_by(@catalog.lines.size, line => {
    if line == @line { Demand { line, limit, held: limit } } else { Demand { line, limit: 0 } }
  })

  var rng = random.new(0), best = @base, work_left = @work
  for attempt in 0..max_tries {
    style = if attempt == 0 {
      Style { fill_percent: 100 }
    } else {
      Style.random(edit rng, best.stack.fill_percent() + rng.between(0, 15))
    }

    packed = packer.pack(@base, kept, @catalog, demands, style, edit rng)
    work_left -= packed.peak.pow(2)
    if @count(packed.hold) > @count(best) { best = packed.hold }
    if work_left <= 0 or @count(best) >= enough { break }
  }

  best
}

// Adds one piece or set at a time, in the gaps that a try left, until there are `enough`.
pub fn Loader.fill_gaps(self, take loaded: Hold, enough: Int) -> Hold {
  var work_left = gap_work_factor * @work
  while @count(loaded) < enough and work_left > 0 {
    loaded = @with_one_more(loaded, edit work_left) else break
  }

  loaded
}

fn Loader.with_one_more(self, loaded: Hold, edit work_left: Int) -> Hold? {
  var squeezed = copy loaded
  is_whole = @shapes_by_carton().all(shapes => {
    for _ in 0..@share_of(shapes[0].piece) {
      if not squeezed.squeeze_in(shapes, edit work_left) { return false }
    }

    true
  })

  if is_whole { return squeezed }
  if @catalog.lines[@line].totals.cartons == 1 { return none }

  // One carton may have taken the only place for another, so try them in other orders.
  work_left -= @work
  packed = Loader { ..self, base: copy loaded }.best_try([], limit: 1, enough: 1)
  if @count(packed) > @count(loaded) { packed } else { none }
}

fn Loader.shapes_by_carton(self) -> List<[Shape]> {
  @catalog.shapes.chunks_by(shape => (shape.piece, shape.carton)).list()
}

// How many of this piece the line has.
fn Loader.share_of(self, piece: Size) -> Int {
  @catalog.lines[@line].parts.sum(part => if part.piece == piece { part.count } else { 0 })
}

// Returns `wanted`, which is fewer than `ample` has, or as many as it can. Packing afresh
// comes first, since taking cartons out leaves gaps.
pub fn Loader.cut_down(self, ample: Hold, wanted: Int) -> Hold {
  fresh = @best_try([], limit: wanted, enough: wanted)
  if @count(fresh) == wanted { return fresh }
  thinned = @best_try(@most_burdened(ample, wanted), limit: wanted, enough: wanted)
  if @count(thinned) > @count(fresh) { thinned } else { fresh }
}

// Returns, from the floor up, the extra cartons that carry the most, enough for `count` of the
// line. Little rests on the others, so the packer has few cartons to find new places for.
fn Loader.most_burdened(self, loaded: Hold, count: Int) -> List<Placement> {
  var kept = List<Placement>()
  for (piece, _), alike in @extra_cartons(loaded)
      .group_by(placement => (placement.piece, placement.carton)) {
    kept.extend(alike.sorted_by(placement => -placement.load)[..count * @share_of(piece)])
  }

  kept.sorted_by(placement => placement.box.z)
}

fn Loader.extra_cartons(self, loaded: Hold) -> [Placement] {
  loaded.stack.placements[@base.stack.placements.size..]
}

pub fn Loader.count(self, loaded: Hold) -> Int {
  @extra_cartons(loaded).size / @catalog.lines[@line].totals.cartons
}
