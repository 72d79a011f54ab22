// Adds more of one loose piece or set to containers, without moving what's in them. Each step here
// calls the next, and keeps its own promise about counts.
//
//   load_all         Earlier containers are filled first.
//   load             A container that's called full has no room that asking again would find.
//   Loader.at_most   A larger `wanted` never gets fewer.
//   Loader.at_least  Wanting the full count or more gets exactly the full count.
//
// Empty containers at the end of the list never lower the count in an earlier one, which is up to
// Loader.new and FullCount.reduce_to.
//
// `at_least` may add too many, and extra ones may hold each other up, so some counts are hard to
// reach. There are three ways down to `wanted`, and each is only tried if the one before fails.
//
//   Loader.trim          looks for just that many in the same container.
//   Loader.fewer_than    settles for fewer there, and leaves the rest to later containers.
//   FullCount.reduce_to  starts again from the full count, and takes some out of any container.
import random
import ./cargo { Cargo, Placement }
import ./catalog { Catalog, Shape }
import ./hold { Hold }
import ./order { Container }
import ./packer { Style }
import ./pile { Pile }
import ./stack { Stack }
import ./tally { Demand }

const max_tries = 32

// A try's work grows with the square of the number of cartons. This much takes a fraction of a
// second.
const max_work = 10_000_000

// Filling the gaps may take this many times the work of the tries, since its steps are quicker.
const gap_work_factor = 30

// A container with `count` more of one of the catalog's lines. `had_too_many` says that a packing
// had more than were wanted, so a `count` that falls short isn't for lack of room.
pub data Gain { stack: Stack, count: Int, had_too_many: Bool }

// Adds `wanted` to the containers from the first on, or as many as it can. The full count is what
// it gives when that's all that are `allowed`. It stops at the last container that it needs.
//
// A larger `wanted` never gets fewer, so long as each step here and below either reaches `wanted`,
// or else does just what it did for one less.
pub fn load_all(
  cargoes: [Cargo],
  catalog: Catalog,
  line: Size,
  allowed: Int,
  wanted: Int,
) -> List<Gain> {
  var gains = List<Gain>(), full = FullCount { cargoes, catalog, line, allowed }
  for position, held in cargoes {
    missing = wanted - total(gains)
    if missing == 0 { break }
    gains.push(load(held.container, held.placements, position, catalog, line, missing))

    // Taking some out of the full count is tried first, since it may spare the next container.
    is_held_up = total(gains) < wanted and gains.any(gain => gain.had_too_many)
    if is_held_up and full.reduce_to(wanted, gains) is some(exact) { return exact }
  }

  gains
}

fn total(gains: [Gain]) -> Int { gains.sum(gain => gain.count) }

// What each container takes when all that are `allowed` are wanted. Few questions need it, so it's
// only worked out as far as they do.
type FullCount {
  cargoes: [Cargo],
  catalog: read Catalog,
  line: Size,
  allowed: Int,
  gains: List<Gain> = [],
}

// Returns just `wanted`, in the containers whose gains have fallen `short`, if that's reached by
// taking extra ones out of their full count. They come out of the last that will give them up.
fn FullCount.reduce_to(edit self, wanted: Int, short: [Gain]) -> List<Gain>? {
  @extend_to(short.size)

  // An empty container at the end of the list never takes any from an earlier one. So if the last
  // of these is such a one, the others stay as they are.
  last = short.size - 1
  settled = if @cargoes[last..].all(held => held.placements.is_empty()) { last } else { 0 }

  var gains = short[..settled] + @gains[settled..]
  if total(gains) <= wanted { return none }
  for position in reverse settled..gains.size {
    surplus = total(gains) - wanted
    @take_out(edit gains[position], position, surplus)
  }

  if total(gains) == wanted { gains } else { none }
}

// Works out the full count of the first `size` containers.
fn FullCount.extend_to(edit self, size: Size) {
  for position in @gains.size..size {
    (held, wanted) = (@cargoes[position], @allowed - total(@gains))
    @gains.push(load(held.container, held.placements, position, @catalog, @line, wanted))
  }
}

// Takes up to `most` out of the container at this `position`, one after another.
fn FullCount.take_out(self, edit gain: Gain, position: Size, most: Int) {
  if most == 0 or gain.count == 0 { return }
  extras = Pile.new(gain.stack, @cargoes[position].placements, @catalog.cartons_of(@line))
  count = extras.count_removable(min(most, gain.count))
  gain.stack = extras.without(count) else panic("they were removable")
  gain.count -= count
}

// Adds `wanted` to the container at this `position` in the order, or as many as it can.
//
// A fresh start now and then finds more room, as a second question would. So the container is only
// full when one finds none, in the very sequence that's returned.
pub fn load(
  container: Container,
  placements: [Placement],
  position: Size,
  catalog: Catalog,
  line: Size,
  wanted: Int,
) -> Gain {
  own = Catalog { ..catalog, shapes: catalog.shapes_of(line) }
  var gain = Loader.new(container, placements, position, own, line).at_most(wanted)
  while 0 < gain.count < wanted {
    more = Loader.new(container, gain.stack.in_sequence(), position, own, line)
      .at_most(wanted - gain.count)
    gain.had_too_many = gain.had_too_many or more.had_too_many
    if more.count == 0 { break }
    (gain.stack, gain.count) = (more.stack, gain.count + more.count)
  }

  gain
}

// One start on one container. Its catalog has only the shapes of its line.
data Loader { base: Hold, catalog: read Catalog, line: Size, work: Int }

// Later containers get less work, which keeps twenty of them quick, and none gets less because
// others follow it.
fn Loader.new(
  container: Container,
  placements: [Placement],
  position: Size,
  catalog: Catalog,
  line: Size,
) -> Loader {
  var base = Hold.new(container, catalog.shapes)
  for placement in placements {
    if not base.restore(placement) { panic("a safe cargo couldn't be loaded again") }
  }

  Loader { base, catalog, line, work: max_work / (position + 1) }
}

// Adds `wanted`, or else the largest smaller count that it can reach.
fn Loader.at_most(self, wanted: Int) -> Gain {
  ample = if wanted == 0 { @base } else { @at_least(wanted) }
  had_too_many = @count(ample.stack) > wanted
  stack = @trim(ample, wanted) else @fewer_than(wanted)
  Gain { count: @count(stack), stack, had_too_many }
}

// Returns `ample` if it doesn't have too many, and otherwise just `wanted`, if a way is found.
// Packing afresh comes first, since taking cartons out leaves gaps.
fn Loader.trim(self, take ample: Hold, wanted: Int) -> Stack? {
  surplus = @count(ample.stack) - wanted
  if surplus <= 0 { return ample.stack }

  fresh = @best_try([], limit: wanted, enough: wanted)
  if @count(fresh.stack) == wanted { return fresh.stack }

  extras = Pile.new(ample.stack, @base.stack.placements, @catalog.cartons_of(@line))
  if extras.without(surplus) is some(stack) { return stack }

  rebuilt = @best_try(@most_burdened(ample, wanted), limit: wanted, enough: wanted)
  fuller = if @count(rebuilt.stack) > @count(fresh.stack) { rebuilt } else { fresh }
  filled = @fill_gaps(fuller, wanted)
  if @count(filled.stack) == wanted { filled.stack } else { none }
}

// Tries each smaller count just as if that was wanted, and returns the first that's reached.
fn Loader.fewer_than(self, wanted: Int) -> Stack {
  for count in reverse 1..wanted {
    if @trim(@at_least(count), count) is some(stack) { return stack }
  }

  @base.stack
}

// Adds `enough` or more, or else as many as it can.
//
// The packer packs differently under each limit, and a lower one may get more in. So this limit
// depends neither on what was asked for nor on what the other containers hold.
fn Loader.at_least(self, enough: Int) -> Hold {
  limit = (order.max_cartons - @base.stack.placements.size) / @catalog.lines[@line].totals.cartons
  @fill_gaps(@best_try([], limit, enough), enough)
}

// Adds at most `limit`, counting `kept`, and stops at the first try that has `enough`. The
// seed is fixed, so that the same question always gets the same answer.
fn Loader.best_try(self, kept: [Placement], limit: Int, enough: Int) -> Hold {
  if not @shapes_by_carton().all(shapes => @base.has_space_for(shapes)) { return @base }

  demands = List.filled_by(@catalog.lines.size, line => {
    if line == @line { Demand { line, limit, held: limit } } else { Demand { line, limit: 0 } }
  })

  var rng = random.new(0), best = @base, work_left = @work
  for attempt in 0..max_tries {
    style = if attempt == 0 {
      Style { fill_percent: 100 }
    } else {
      Style.random(edit rng, best.stack.fill_percent() + rng.between(0, 15))
    }

    packed = packer.pack(@base, kept, @catalog, demands, style, edit rng)
    work_left -= packed.peak.pow(2)
    if @count(packed.hold.stack) > @count(best.stack) { best = packed.hold }
    if work_left <= 0 or @count(best.stack) >= enough { break }
  }

  best
}

// Adds one piece or set at a time, in the gaps that a try left, until there are `enough`.
fn Loader.fill_gaps(self, take loaded: Hold, enough: Int) -> Hold {
  var work_left = gap_work_factor * @work
  while @count(loaded.stack) < enough and work_left > 0 {
    loaded = @with_one_more(loaded, edit work_left) else break
  }

  loaded
}

fn Loader.with_one_more(self, loaded: Hold, edit work_left: Int) -> Hold? {
  var squeezed = copy loaded
  is_whole = @shapes_by_carton().all(shapes => {
    for _ in 0..@share_of(shapes[0].piece) {
      if not squeezed.squeeze_in(shapes, edit work_left) { return false }
    }

    true
  })

  if is_whole { return squeezed }
  if @catalog.lines[@line].totals.cartons == 1 { return none }

  // One carton may have taken the only place for another, so try them in other orders.
  work_left -= @work
  packed = Loader { ..self, base: copy loaded }.best_try([], limit: 1, enough: 1)
  if @count(packed.stack) > @count(loaded.stack) { packed } else { none }
}

fn Loader.shapes_by_carton(self) -> List<[Shape]> {
  @catalog.shapes.chunks_by(shape => (shape.piece, shape.carton)).list()
}

// How many of this piece the line has.
fn Loader.share_of(self, piece: Size) -> Int {
  @catalog.lines[@line].parts.sum(part => if part.piece == piece { part.count } else { 0 })
}

// Returns, from the floor up, the extra cartons that carry the most, enough for `count` of the
// line. Little rests on the others, so the packer has few cartons to find new places for.
fn Loader.most_burdened(self, loaded: Hold, count: Int) -> List<Placement> {
  var kept = List<Placement>()
  for (piece, _), alike in @extra_cartons(loaded.stack)
      .group_by(placement => (placement.piece, placement.carton)) {
    kept.extend(alike.sorted_by(placement => -placement.load)[..count * @share_of(piece)])
  }

  kept.sorted_by(placement => placement.box.z)
}

fn Loader.extra_cartons(self, loaded: Stack) -> [Placement] {
  loaded.placements[@base.stack.placements.size..]
}

fn Loader.count(self, loaded: Stack) -> Int {
  @extra_cartons(loaded).size / @catalog.lines[@line].totals.cartons
}
