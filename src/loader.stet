// Adds more of one loose piece or set to containers, without moving what's in them.
import random
import ./cargo { Cargo, Placement }
import ./catalog { Catalog, Shape }
import ./hold { Hold }
import ./order { Container }
import ./packer { Style }
import ./pile { Pile }
import ./stack { Stack }
import ./tally { Demand }

const max_tries = 32

// A try's work grows with the square of the number of cartons. This much takes a fraction of a
// second.
const max_work = 10_000_000

// Filling the gaps may take this many times the work of the tries, since its steps are quicker.
const gap_work_factor = 30

// A container with `count` more of one of the catalog's lines. `has_spare_room` says that it was
// found to take more than were wanted.
pub data Gain { stack: Stack, count: Int, has_spare_room: Bool }

// Adds `wanted` to the containers from the first on, or as many as it can. The full count is what
// it gives when that's all that are `allowed`. It stops at the last container that it needs.
//
// A larger `wanted` never gets fewer, since each step here and below either does just what it did
// for one less, or else reaches `wanted`.
pub fn load_all(
  cargoes: [Cargo],
  catalog: Catalog,
  line: Size,
  allowed: Int,
  wanted: Int,
) -> List<Gain> {
  var gains = List<Gain>(), full = List<Gain>()
  for position, held in cargoes {
    missing = wanted - total(gains)
    if missing == 0 { break }
    gains.push(load(held.container, held.placements, position, catalog, line, missing))
    if total(gains) == wanted or not gains.any(gain => gain.has_spare_room) { continue }

    // Some hold each other up, but others may come out of the full count in their place.
    for at in full.size..=position {
      (earlier, most) = (cargoes[at], allowed - total(full))
      full.push(load(earlier.container, earlier.placements, at, catalog, line, most))
    }

    // An empty container at the end of the list never takes any from an earlier one.
    start = if cargoes[position..].all(later => later.placements.is_empty()) { position } else { 0 }
    surplus = total(gains[..start]) + total(full[start..]) - wanted
    if surplus <= 0 { continue }
    thinned =
      thin_out(full[start..], cargoes[start..], catalog.cartons_of(line), surplus) else continue
    gains = gains[..start] + thinned
  }

  gains
}

fn total(gains: [Gain]) -> Int { gains.sum(gain => gain.count) }

// Takes the `surplus` out one after another, from the last container that will give them up.
fn thin_out(full: [Gain], before: [Cargo], cartons: [(Size, Size)], surplus: Int) -> List<Gain>? {
  var gains = copy full, left = surplus
  for at in reverse 0..gains.size {
    edit gain = gains[at]
    if left == 0 or gain.count == 0 { continue }
    extras = Pile.new(gain.stack, before[at].placements, cartons)
    count = extras.count_removable(min(left, gain.count))
    gain.stack = extras.without(count) else panic("they were removable")
    gain.count -= count
    left -= count
  }

  if left == 0 { gains } else { none }
}

// Adds `wanted` to the container at this `position` in the order, or as many as it can.
//
// A fresh start now and then finds more room, as a second question would. So the container is only
// full when one finds none, in the very sequence that's returned.
pub fn load(
  container: Container,
  placements: [Placement],
  position: Size,
  catalog: Catalog,
  line: Size,
  wanted: Int,
) -> Gain {
  own = Catalog { ..catalog, shapes: catalog.shapes_of(line) }
  var gain = Loader.new(container, placements, position, own, line).at_most(wanted)
  while 0 < gain.count < wanted {
    more = Loader.new(container, gain.stack.in_sequence(), position, own, line)
      .at_most(wanted - gain.count)
    gain.has_spare_room = gain.has_spare_room or more.has_spare_room
    if more.count == 0 { break }
    (gain.stack, gain.count) = (more.stack, gain.count + more.count)
  }

  gain
}

// One start on one container. Its catalog has only the shapes of its line.
data Loader { base: Hold, catalog: read Catalog, line: Size, work: Int }

// Later containers get less work, which keeps twenty of them quick, and none gets less because
// others follow it.
fn Loader.new(
  container: Container,
  placements: [Placement],
  position: Size,
  catalog: Catalog,
  line: Size,
) -> Loader {
  var base = Hold.new(container, catalog.shapes)
  for placement in placements {
    if not base.restore(placement) { panic("a safe cargo couldn't be loaded again") }
  }

  Loader { base, catalog, line, work: max_work / (position + 1) }
}

// Where the pieces hold each other up, it tries each smaller count just as if that was wanted.
fn Loader.at_most(self, wanted: Int) -> Gain {
  for count in reverse 1..=wanted {
    ample = @at_least(count)
    if @count(ample) <= count {
      return Gain { count: @count(ample), stack: ample.stack, has_spare_room: count < wanted }
    }

    if @cut_down(ample, count) is some(stack) { return Gain { stack, count, has_spare_room: true } }
  }

  Gain { stack: @base.stack, count: 0, has_spare_room: wanted > 0 }
}

// Adds `enough` or more, or else as many as it can.
//
// The packer packs differently under each limit, and a lower one may get more in. So this limit
// depends neither on what was asked for nor on what the other containers hold.
fn Loader.at_least(self, enough: Int) -> Hold {
  limit = (order.max_cartons - @base.stack.placements.size) / @catalog.lines[@line].totals.cartons
  @fill_gaps(@best_try([], limit, enough), enough)
}

// Adds at most `limit`, counting `kept`, and stops at the first try that has `enough`. The
// seed is fixed, so that the same question always gets the same answer.
fn Loader.best_try(self, kept: [Placement], limit: Int, enough: Int) -> Hold {
  if not @shapes_by_carton().all(shapes => @base.has_space_for(shapes)) { return @base }

  demands = List.filled_by(@catalog.lines.size, line => {
    if line == @line { Demand { line, limit, held: limit } } else { Demand { line, limit: 0 } }
  })

  var rng = random.new(0), best = @base, work_left = @work
  for attempt in 0..max_tries {
    style = if attempt == 0 {
      Style { fill_percent: 100 }
    } else {
      Style.random(edit rng, best.stack.fill_percent() + rng.between(0, 15))
    }

    packed = packer.pack(@base, kept, @catalog, demands, style, edit rng)
    work_left -= packed.peak.pow(2)
    if @count(packed.hold) > @count(best) { best = packed.hold }
    if work_left <= 0 or @count(best) >= enough { break }
  }

  best
}

// Adds one piece or set at a time, in the gaps that a try left, until there are `enough`.
fn Loader.fill_gaps(self, take loaded: Hold, enough: Int) -> Hold {
  var work_left = gap_work_factor * @work
  while @count(loaded) < enough and work_left > 0 {
    loaded = @with_one_more(loaded, edit work_left) else break
  }

  loaded
}

fn Loader.with_one_more(self, loaded: Hold, edit work_left: Int) -> Hold? {
  var squeezed = copy loaded
  is_whole = @shapes_by_carton().all(shapes => {
    for _ in 0..@share_of(shapes[0].piece) {
      if not squeezed.squeeze_in(shapes, edit work_left) { return false }
    }

    true
  })

  if is_whole { return squeezed }
  if @catalog.lines[@line].totals.cartons == 1 { return none }

  // One carton may have taken the only place for another, so try them in other orders.
  work_left -= @work
  packed = Loader { ..self, base: copy loaded }.best_try([], limit: 1, enough: 1)
  if @count(packed) > @count(loaded) { packed } else { none }
}

fn Loader.shapes_by_carton(self) -> List<[Shape]> {
  @catalog.shapes.chunks_by(shape => (shape.piece, shape.carton)).list()
}

// How many of this piece the line has.
fn Loader.share_of(self, piece: Size) -> Int {
  @catalog.lines[@line].parts.sum(part => if part.piece == piece { part.count } else { 0 })
}

// Returns just `wanted`, which is fewer than `ample` has, if it can. Packing afresh comes first,
// since taking cartons out leaves gaps.
fn Loader.cut_down(self, ample: Hold, wanted: Int) -> Stack? {
  fresh = @best_try([], limit: wanted, enough: wanted)
  if @count(fresh) == wanted { return fresh.stack }

  extras = Pile.new(ample.stack, @base.stack.placements, @catalog.cartons_of(@line))
  if extras.without(@count(ample) - wanted) is some(stack) { return stack }

  thinned = @best_try(@most_burdened(ample, wanted), limit: wanted, enough: wanted)
  filled = @fill_gaps(if @count(thinned) > @count(fresh) { thinned } else { fresh }, wanted)
  if @count(filled) == wanted { filled.stack } else { none }
}

// Returns, from the floor up, the extra cartons that carry the most, enough for `count` of the
// line. Little rests on the others, so the packer has few cartons to find new places for.
fn Loader.most_burdened(self, loaded: Hold, count: Int) -> List<Placement> {
  var kept = List<Placement>()
  for (piece, _), alike in @extra_cartons(loaded)
      .group_by(placement => (placement.piece, placement.carton)) {
    kept.extend(alike.sorted_by(placement => -placement.load)[..count * @share_of(piece)])
  }

  kept.sorted_by(placement => placement.box.z)
}

fn Loader.extra_cartons(self, loaded: Hold) -> [Placement] {
  loaded.stack.placements[@base.stack.placements.size..]
}

fn Loader.count(self, loaded: Hold) -> Int {
  @extra_cartons(loaded).size / @catalog.lines[@line].totals.cartons
}
