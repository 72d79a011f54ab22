// Finds room for more of one piece in an arrangement, without moving anything.
part proofs/extra

import random
import ./arrangement { Arrangement, count_of, loose_loaded, total_loaded }
import ./cargo { Cargo, Placement }
import ./catalog { Catalog, Shape }
import ./hold { Hold }
import ./order { Carton, InvalidOrder, Name, Order, Piece, Quantity }
import ./packer { Style }
import ./tally { Demand }

// The largest order still leaves room to ask about pieces that aren't in it.
const max_carton_kinds = 2 * order.max_carton_kinds

const max_tries = 32

// A try's work grows with the square of the number of cartons. This much takes a fraction of a
// second.
const max_work = 10_000_000

// Filling the gaps may take this many times the work of the tries, since its steps are quicker.
const gap_work_factor = 30

// `cartons` may be left out for a piece that's in the order.
pub data Question {
  piece: Name,
  cartons: List<Carton>? = none,
  up_to: Quantity = order.max_cartons,
}

// `is_at_limit` means that the count ended at `up_to` or at the most cartons that an arrangement
// may have, and not for lack of room.
pub data Answer { arrangement: Arrangement, extra: List<Int>, is_at_limit: Bool }

// The pieces that it counts do fit. It isn't exhaustive, so a cleverer packer might fit more.
pub fn find_room(before: Arrangement, question: Question) -> Answer fails InvalidOrder {
  claim succeeds == can_be_asked(before.order.pieces, question)
  claim if succeeds { is_answer(result, before, question) }

  var wider = before.order
  piece = find_or_add(edit wider, question)
  allowed = (order.max_cartons - before.carton_count()) / wider.pieces[piece].cartons.size
  wanted = min(question.up_to, allowed)
  cargoes = add_pieces(before.cargoes, wider.pieces, piece, allowed, wanted)
  if not check_unmoved(before.cargoes, cargoes) { panic("the packer moved a carton") }
  extra = count_added(before.cargoes, cargoes, wider.pieces.size, piece)
    else panic("the packer added or lost some other piece")
  if extra.sum() > wanted { panic("the packer added too many") }

  // The extra pieces come out of what was left behind, and the order only grows beyond that.
  wider.pieces[piece].quantity =
    max(wider.pieces[piece].quantity, before.loaded(piece) + extra.sum())
  after = arrangement.check(wider, cargoes, before.loaded_sets)
    else panic("the packer split an extra piece")
  answer = Answer { arrangement: after, extra, is_at_limit: extra.sum() == wanted }
  prove every index, each in answer.arrangement.order.pieces {
    (each.name == question.piece) == (index == piece)
  }

  prove adds_just_the_extra(answer, before, question.piece) by {
    whole_pieces_were_added(answer, before, piece)
  }

  prove if piece == before.order.pieces.size { total_loaded(before.cargoes, piece) == 0 } by {
    none_is_loaded(before, piece)
  }

  prove keeps_the_order(answer, before, question)
  prove keeps_the_limits(answer, before, question)
  answer
}

// Returns the piece's index.
fn find_or_add(edit wider: Order, question: Question) -> Size fails InvalidOrder {
  name = question.piece
  if wider.pieces.find_where(piece => piece.name == name) is some(index) {
    if question.cartons is some(cartons) and cartons != wider.pieces[index].cartons {
      fail InvalidOrder { reason: "the order's {name} has other cartons" }
    }

    return index
  }

  cartons = question.cartons
    else fail InvalidOrder { reason: "the order has no {name}, so give its cartons" }
  piece = Piece { name, quantity: 0, cartons }
  piece.validate()
  wider.pieces.push(piece)
  if order.count_kinds(wider.pieces) > max_carton_kinds {
    fail InvalidOrder { reason: "an arrangement may describe at most {max_carton_kinds} cartons" }
  }

  wider.pieces.size - 1
}

// The packer packs differently under each limit, and a lower one may get more in. So only a packing
// under `allowed`, which doesn't depend on `wanted`, decides how many a container has room for.
fn add_pieces(
  cargoes: [Cargo],
  pieces: [Piece],
  piece: Size,
  allowed: Int,
  wanted: Int,
) -> List<Cargo> {
  var catalog = Catalog.new(pieces), added = 0, has_room_for_more = false
  catalog.shapes.retain(shape => shape.piece == piece)
  fuller = cargoes.map(held => {
    if added == wanted { return held }
    loader = Loader.new(held, catalog, piece, max_work / cargoes.size)
    packed = loader.best_try([], limit: allowed - added, enough: wanted - added)
    var loaded = loader.fill_gaps(packed, enough: wanted - added)
    if loader.count(loaded) > wanted - added {
      has_room_for_more = true
      loaded = loader.fill_gaps(loader.cut_down(loaded, wanted - added), enough: wanted - added)
    }

    added += loader.count(loaded)
    if loader.count(loaded) == 0 { held } else { loaded.stack.to_cargo() }
  })

  // The pieces hold each other up. Settle on a number that will be given again if it's asked for.
  if has_room_for_more and added < wanted {
    // allow(may-not-terminate): each call wants fewer than the last, and 0 is always reached.
    return add_pieces(cargoes, pieces, piece, allowed, added)
  }

  fuller
}

// Adds more of one piece to one container.
data Loader { base: Hold, catalog: read Catalog, piece: Size, work: Int }

fn Loader.new(held: Cargo, catalog: Catalog, piece: Size, work: Int) -> Loader {
  var base = Hold.new(held.container, catalog.shapes)
  for placement in held.placements {
    if not base.restore(placement) { panic("a checked cargo couldn't be loaded again") }
  }

  Loader { base, catalog, piece, work }
}

// Adds at most `limit` pieces, counting `kept`, and stops at the first try that has `enough`. The
// seed is fixed, so that the same question always gets the same answer.
fn Loader.best_try(self, kept: [Placement], limit: Int, enough: Int) -> Hold {
  if not @shapes_by_carton().all(shapes => @base.has_space_for(shapes)) { return @base }

  demands = List.filled_by(@catalog.lines.size, line => {
    if line == @piece { Demand { line, limit, held: limit } } else { Demand { line, limit: 0 } }
  })

  var rng = random.new(0), best = @base, work_left = @work
  for attempt in 0..max_tries {
    style = if attempt == 0 {
      Style { fill_percent: 100 }
    } else {
      Style.random(edit rng, best.stack.fill_percent() + rng.between(0, 15))
    }

    packed = packer.pack(@base, kept, @catalog, demands, style, edit rng)
    work_left -= packed.peak.pow(2)
    if @count(packed.hold) > @count(best) { best = packed.hold }
    if work_left <= 0 or @count(best) >= enough { break }
  }

  best
}

// Adds one piece at a time, in the gaps that a try left, until there are `enough`.
fn Loader.fill_gaps(self, take loaded: Hold, enough: Int) -> Hold {
  var work_left = gap_work_factor * @work
  while @count(loaded) < enough and work_left > 0 {
    loaded = @with_one_more(loaded, edit work_left) else break
  }

  loaded
}

fn Loader.with_one_more(self, loaded: Hold, edit work_left: Int) -> Hold? {
  var squeezed = copy loaded
  if @shapes_by_carton().all(shapes => squeezed.squeeze_in(shapes, edit work_left)) {
    return squeezed
  }

  if @catalog.pieces[@piece].cartons == 1 { return none }

  // One carton may have taken the only place for another, so try them in other orders.
  work_left -= @work
  packed = Loader { ..self, base: copy loaded }.best_try([], limit: 1, enough: 1)
  if @count(packed) > @count(loaded) { packed } else { none }
}

fn Loader.shapes_by_carton(self) -> List<[Shape]> {
  @catalog.shapes.chunks_by(shape => shape.carton).list()
}

// Returns `wanted` pieces, which is fewer than `ample` has, or as many as it can. Packing afresh
// comes first, since taking cartons out leaves gaps.
fn Loader.cut_down(self, ample: Hold, wanted: Int) -> Hold {
  fresh = @best_try([], limit: wanted, enough: wanted)
  if @count(fresh) == wanted { return fresh }
  thinned = @best_try(@most_burdened(ample, wanted), limit: wanted, enough: wanted)
  if @count(thinned) > @count(fresh) { thinned } else { fresh }
}

// Returns, from the floor up, the `count` of each extra carton that carry the most. Little rests on
// the others, so the packer has few cartons to find new places for.
fn Loader.most_burdened(self, loaded: Hold, count: Int) -> List<Placement> {
  var kept = List<Placement>()
  for _, alike in @extra_cartons(loaded).group_by(placement => placement.carton) {
    kept.extend(alike.sorted_by(placement => -placement.load)[..count])
  }

  kept.sorted_by(placement => placement.box.z)
}

fn Loader.extra_cartons(self, loaded: Hold) -> [Placement] {
  loaded.stack.placements[@base.stack.placements.size..]
}

fn Loader.count(self, loaded: Hold) -> Int {
  @extra_cartons(loaded).size / @catalog.pieces[@piece].cartons
}

fn check_unmoved(before: [Cargo], after: [Cargo]) -> Bool {
  claim result == nothing_moved(before, after)

  if before.size != after.size { return false }
  for i, held in before {
    if held.container != after[i].container { return false }
    for was in held.placements {
      if not after[i].placements.any(now => Placement { ..now, load: was.load } == was) {
        return false
      }
    }
  }

  true
}

// Returns how many of the `asked` piece each container has gained, or none if one has lost any, or
// differs in another of the order's `pieces`.
fn count_added(before: [Cargo], after: [Cargo], pieces: Size, asked: Size) -> List<Int>? {
  require before.size == after.size
  claim if result is some(extra) {
    extra.size == before.size
      and every i in 0..before.size { gains(before[i], after[i], pieces, asked, extra[i]) }
  }

  var extra = List<Int>()
  for i, held in before { extra.push(try count_gain(held, after[i], pieces, asked)) }

  extra
}

fn count_gain(was: Cargo, now: Cargo, pieces: Size, asked: Size) -> Int? {
  claim if result is some(extra) { gains(was, now, pieces, asked, extra) }

  changes = List.filled_by(
    pieces,
    piece => arrangement.count_pieces(now.placements, piece)
      - arrangement.count_pieces(was.placements, piece),
  )
  for piece, gain in changes {
    if gain < 0 or (gain > 0 and piece != asked) { return none }
  }

  changes[asked]
}

spec fn gains(was: Cargo, now: Cargo, pieces: Int, asked: Int, extra: Int) -> Bool {
  extra >= 0 and every piece in 0..pieces {
    count_of(now.placements, piece, 0)
      == count_of(was.placements, piece, 0) + if piece == asked { extra } else { 0 }
  }
}

// The rules. They call nothing that the checks or the packer use.

pub spec fn can_be_asked(pieces: [Piece], question: Question) -> Bool {
  if pieces.first_where(piece => piece.name == question.piece) is some(ordered) {
    return question.cartons is none or question.cartons == ordered.cartons
  }

  question.cartons is some(cartons)
    and 1 <= cartons.size <= 100
    and cartons.all_distinct(carton => carton.name)
    and pieces.sum(piece => piece.cartons.size) + cartons.size <= 1000
}

pub spec fn is_answer(answer: Answer, before: Arrangement, question: Question) -> Bool {
  opaque

  nothing_moved(before.cargoes, answer.arrangement.cargoes)
    and adds_just_the_extra(answer, before, question.piece)
    and keeps_the_order(answer, before, question)
    and keeps_the_limits(answer, before, question)
}

// Each container gains `extra` of each of the named piece's cartons, and no other carton.
spec fn adds_just_the_extra(answer: Answer, before: Arrangement, name: Str) -> Bool {
  after = answer.arrangement
  answer.extra.size == before.cargoes.size == after.cargoes.size
    and every i, extra in answer.extra {
      extra >= 0 and every index, piece in after.order.pieces {
        every carton in 0..piece.cartons.size {
          count_of(after.cargoes[i].placements, index, carton)
            == count_of(before.cargoes[i].placements, index, carton)
              + if piece.name == name { extra } else { 0 }
        }
      }
    }
}

// The named piece's quantity grows by what wasn't left behind, and a new piece goes at the end.
spec fn keeps_the_order(answer: Answer, before: Arrangement, question: Question) -> Bool {
  (was, now) = (before.order.pieces, answer.arrangement.order.pieces)
  is_new = not was.any(piece => piece.name == question.piece)
  answer.arrangement.order.containers == before.order.containers
    and now.size == was.size + Int(is_new)
    and (every i, piece in was {
      added = if piece.name == question.piece { answer.extra.sum() } else { 0 }
      now[i].name == piece.name
        and now[i].cartons == piece.cartons
        and now[i].quantity == max(piece.quantity, loose_loaded(before.cargoes, i) + added)
    })
    and if is_new {
      last = now[was.size]
      last.name == question.piece
        and question.cartons == last.cartons
        and last.quantity == answer.extra.sum()
    }
}

spec fn keeps_the_limits(answer: Answer, before: Arrangement, question: Question) -> Bool {
  extra = answer.extra.sum()
  spare = 10_000 - before.cargoes.sum(held => held.placements.size)
  extra <= question.up_to and every piece in answer.arrangement.order.pieces {
    if piece.name == question.piece {
      (extra == 0 or extra * piece.cartons.size <= spare)
        and answer.is_at_limit
          == (extra == question.up_to or (extra + 1) * piece.cartons.size > spare)
    }
  }
}

// Every carton is in the same container, in the same place, turned the same way and in the same
// set. Only what rests on it may have changed.
spec fn nothing_moved(before: [Cargo], after: [Cargo]) -> Bool {
  before.size == after.size and every i in 0..before.size {
    after[i].container == before[i].container and every was in before[i].placements {
      any now in after[i].placements { is_same_carton(was, now) }
    }
  }
}

spec fn is_same_carton(a: Placement, b: Placement) -> Bool {
  (a.piece, a.carton, a.orientation, a.box) == (b.piece, b.carton, b.orientation, b.box)
    and (a.weight, a.max_load, a.min_support) == (b.weight, b.max_load, b.min_support)
    and a.loaded_set == b.loaded_set
}
