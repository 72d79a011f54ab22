// Finds room for more of one piece or set in an arrangement, without moving anything.
part proofs/extra

import ./arrangement { Arrangement, LoadedSet, count_in_set, count_of, count_sets, loose_loaded }
import ./cargo { Cargo, Placement }
import ./catalog { Catalog }
import ./labels
import ./loader
import ./order {
  Carton, InvalidOrder, Item, Name, Order, Piece, Quantity, cartons_in, members_named,
}

// The largest order still leaves room to ask about pieces that aren't in it.
const max_carton_kinds = 2 * order.max_carton_kinds

// It has either a `piece` or a `set`. `cartons` are for a piece, and may be left out if it's in the
// order.
pub data Question {
  piece: Name? = none,
  set: Name? = none,
  cartons: List<Carton>? = none,
  up_to: Quantity = order.max_cartons,
}

pub fn Question.validate(self) fails InvalidOrder {
  claim succeeds == has_one_subject(self)

  if (@piece is none) == (@set is none) {
    fail InvalidOrder { reason: "a fit needs either a piece or a set, and not both" }
  }

  if @set is not none and @cartons is not none {
    fail InvalidOrder { reason: "a fit of a set can't have cartons" }
  }
}

// `is_at_limit` means that the count ended at `up_to` or at the most cartons that an arrangement
// may have, and not for lack of room.
pub data Answer { arrangement: Arrangement, extra: List<Int>, is_at_limit: Bool }

// The pieces or sets that it counts do fit. It isn't exhaustive, so a cleverer packer might fit
// more.
pub fn find_room(before: Arrangement, question: Question) -> Answer fails InvalidOrder {
  claim succeeds == can_be_asked(before.order, question)
  claim if succeeds { is_answer(result, before, question) }

  question.validate()
  var wider = before.order
  item = find_item(edit wider, question)
  spec shares = shares_in(wider, item)
  Added { cargoes, extra, is_at_limit } = take add_checked(before, wider, item, question.up_to)

  // The extra ones come out of what was left behind, and the order only grows beyond that.
  var loaded_sets = before.loaded_sets
  match item {
    :piece(piece) => {
      wider.pieces[piece].quantity =
        max(wider.pieces[piece].quantity, before.loaded(piece) + extra.sum())
    }
    :set(set) => {
      wider.sets[set].quantity =
        max(wider.sets[set].quantity, before.sets_loaded(set) + extra.sum())
      loaded_sets += extra_sets(set, extra)
    }
  }

  after = arrangement.check(wider, cargoes, loaded_sets)
    else panic("the packer split an extra piece or set")
  answer = Answer { arrangement: after, extra, is_at_limit }

  // The rules go by the name that was asked about, and only the item has that name.
  prove if item is :piece(piece) {
    every index, each in answer.arrangement.order.pieces {
      (each.name == question.piece) == (index == piece)
    }
  }

  prove if item is :set(set) {
    every index, each in before.order.sets { (each.name == question.set) == (index == set) }
  }

  prove every index, piece in answer.arrangement.order.pieces {
    shares[index] == asked_share(before.order, question, piece.name)
  }

  prove adds_just_the_extra(answer, before, question) by {
    whole_pieces_were_added(answer, before, question, shares, item is :piece(_))
  }

  proof none_is_loaded(before, before.order.pieces.size)
  prove adds_just_the_sets(answer, before, question)
  prove keeps_the_pieces(answer, before, question)
  prove keeps_the_sets(answer, before, question)
  prove keeps_the_limits(answer, before, question)
  answer
}

// Returns what the question is about. A new piece is added to the order, with a quantity of 0.
fn find_item(edit wider: Order, question: Question) -> Item fails InvalidOrder {
  if question.piece is some(name) { return :piece(find_or_add(edit wider, name, question)) }

  name = question.set else panic("it has no subject")
  set = wider.sets.find_where(each => each.name == name)
    else fail InvalidOrder { reason: "the order has no set named {name}" }
  :set(set)
}

fn extra_sets(set: Size, extra: [Int]) -> List<LoadedSet> {
  require every count in extra { count >= 0 }
  claim result.size == extra.sum() and every loaded in result { loaded.set == set }
  claim every i, count in extra { result.count(loaded => loaded.container == i) == count }

  var added = List<LoadedSet>()
  for container, count in extra {
    invariant every i in 0..extra.size {
      added.count(loaded => loaded.container == i) == if i < container { extra[i] } else { 0 }
    }

    added.grow_by(count, LoadedSet { set, container })
  }

  added
}

// Returns the piece's index.
fn find_or_add(edit wider: Order, name: Name, question: Question) -> Size fails InvalidOrder {
  if wider.pieces.find_where(piece => piece.name == name) is some(index) {
    if question.cartons is some(cartons) and cartons != wider.pieces[index].cartons {
      fail InvalidOrder { reason: "the order's {name} has other cartons" }
    }

    return index
  }

  cartons = question.cartons
    else fail InvalidOrder { reason: "the order has no {name}, so give its cartons" }
  piece = Piece { name, quantity: 0, cartons }
  piece.validate()
  wider.pieces.push(piece)
  if order.count_kinds(wider.pieces) > max_carton_kinds {
    fail InvalidOrder { reason: "an arrangement may describe at most {max_carton_kinds} cartons" }
  }

  wider.pieces.size - 1
}

data Added { cargoes: List<Cargo>, extra: List<Int>, is_at_limit: Bool }

// Adds more of an item, and checks the packer's work.
fn add_checked(before: Arrangement, wider: Order, item: Item, up_to: Quantity) -> Added {
  require wider.cartons_per(item) > 0
  claim nothing_moved(before.cargoes, result.cargoes) and result.extra.size == before.cargoes.size
  claim every i, extra in result.extra {
    (was, now) = (before.cargoes[i].placements, result.cargoes[i].placements)
    gains(was, now, extra, shares_in(wider, item), item is :piece(_))
  }

  claim every extra in result.extra { extra >= 0 }
  claim result.extra.sum() <= up_to
  claim is_limited(
    result.extra.sum(),
    result.is_at_limit,
    up_to,
    spare_cartons(before),
    cartons_in_one(wider, item),
  )

  (shares, cartons) = (wider.shares_of(item), wider.cartons_per(item))
  allowed = (order.max_cartons - before.carton_count()) / cartons
  wanted = min(up_to, allowed)

  (cargoes, extra) = add_more(before, wider, item, allowed, wanted)
  if not check_unmoved(before.cargoes, cargoes) { panic("the packer moved a carton") }
  if not check_gains(before.cargoes, cargoes, extra, shares, is_loose: item is :piece(_)) {
    panic("the packer added or lost some other piece")
  }

  if extra.sum() > wanted { panic("the packer added too many") }
  Added { is_at_limit: extra.sum() == wanted, cargoes, extra }
}

// Returns the fuller cargoes, and how many each has gained.
fn add_more(
  before: Arrangement,
  wider: Order,
  item: Item,
  allowed: Int,
  wanted: Int,
) -> (List<Cargo>, List<Int>) {
  catalog = Catalog.new(wider.pieces, wider.sets)
  line = catalog.line_of(item)
  var fuller = copy before.cargoes, extra = List.filled(before.cargoes.size, 0)
  var loaded_sets = copy before.loaded_sets
  for i, gain in loader.load_all(before.cargoes, catalog, line, allowed, wanted) {
    if gain.count == 0 { continue }
    extra[i] = gain.count
    counts = List.filled_by(catalog.lines.size, each => if each == line { gain.count } else { 0 })
    fuller[i] = labels.to_cargo(
      gain.stack,
      before.cargoes[i].placements,
      counts,
      catalog,
      i,
      edit loaded_sets,
    )
  }

  (fuller, extra)
}

fn check_unmoved(before: [Cargo], after: [Cargo]) -> Bool {
  claim result == nothing_moved(before, after)

  if before.size != after.size { return false }
  for i, held in before {
    if held.container != after[i].container { return false }
    for was in held.placements {
      if not after[i].placements.any(now => Placement { ..now, load: was.load } == was) {
        return false
      }
    }
  }

  true
}

// Whether each container has gained just its `extra` times the `shares` of the pieces, either all
// loose or all in sets.
fn check_gains(
  before: [Cargo],
  after: [Cargo],
  extra: [Int],
  shares: [Int],
  is_loose: Bool,
) -> Bool {
  require before.size == after.size == extra.size
  claim result == every i in 0..extra.size {
    gains(before[i].placements, after[i].placements, extra[i], shares, is_loose)
  }

  for i, count in extra {
    if not check_gain(before[i].placements, after[i].placements, count, shares, is_loose) {
      return false
    }
  }

  true
}

fn check_gain(
  was: [Placement],
  now: [Placement],
  extra: Int,
  shares: [Int],
  is_loose: Bool,
) -> Bool {
  claim result == gains(was, now, extra, shares, is_loose)

  for piece, share in shares {
    gain = arrangement.count_pieces(now, piece) - arrangement.count_pieces(was, piece)
    loose_gain = arrangement.count_loose(now, piece) - arrangement.count_loose(was, piece)
    if gain != extra * share or loose_gain != if is_loose { gain } else { 0 } { return false }
  }

  extra >= 0
}

spec fn shares_in(order: Order, item: Item) -> [Int] {
  match item {
    :piece(index) => range_list(0, order.pieces.size).map(each => Int(each == index))
    :set(index) => {
      set = order.sets.get(index) else return []
      order.pieces.map(piece => members_named(set, piece.name))
    }
  }
}

spec fn cartons_in_one(order: Order, item: Item) -> Int {
  match item {
    :piece(index) => if order.pieces.get(index) is some(piece) { piece.cartons.size } else { 0 }
    :set(index) => if order.sets.get(index) is some(set) {
      cartons_in(set, order.pieces)
    } else {
      0
    }
  }
}

spec fn gains(
  was: [Placement],
  now: [Placement],
  extra: Int,
  shares: [Int],
  is_loose: Bool,
) -> Bool {
  extra >= 0 and every piece, share in shares {
    count_of(now, piece, 0) == count_of(was, piece, 0) + extra * share
      and count_in_set(now, none, piece, 0)
        == count_in_set(was, none, piece, 0) + if is_loose { extra * share } else { 0 }
  }
}

// The rules. They call nothing that the checks or the packer use.

pub spec fn has_one_subject(question: Question) -> Bool {
  if question.set is none {
    question.piece is not none
  } else {
    question.piece is none and question.cartons is none
  }
}

pub spec fn can_be_asked(order: Order, question: Question) -> Bool {
  if not has_one_subject(question) { return false }
  if question.set is not none { return order.sets.any(set => question.set == set.name) }

  pieces = order.pieces
  if pieces.first_where(piece => question.piece == piece.name) is some(ordered) {
    return question.cartons is none or question.cartons == ordered.cartons
  }

  question.cartons is some(cartons)
    and 1 <= cartons.size <= 100
    and cartons.all_distinct(carton => carton.name)
    and pieces.sum(piece => piece.cartons.size) + cartons.size <= 1000
}

pub spec fn is_answer(answer: Answer, before: Arrangement, question: Question) -> Bool {
  opaque

  nothing_moved(before.cargoes, answer.arrangement.cargoes)
    and adds_just_the_extra(answer, before, question)
    and adds_just_the_sets(answer, before, question)
    and keeps_the_pieces(answer, before, question)
    and keeps_the_sets(answer, before, question)
    and keeps_the_limits(answer, before, question)
}

// How many of a piece there are in one of what was asked about.
spec fn asked_share(order: Order, question: Question, piece: Str) -> Int {
  if order.sets.first_where(set => question.set == set.name) is some(set) {
    members_named(set, piece)
  } else {
    Int(question.piece == piece)
  }
}

// Each container gains the cartons of `extra` of what was asked about, and no other carton. Extra
// pieces are loose, and a set brings no loose ones.
spec fn adds_just_the_extra(answer: Answer, before: Arrangement, question: Question) -> Bool {
  after = answer.arrangement
  answer.extra.size == before.cargoes.size == after.cargoes.size
    and every i, extra in answer.extra {
      (was, now) = (before.cargoes[i].placements, after.cargoes[i].placements)
      extra >= 0 and every index, piece in after.order.pieces {
        count_in_set(now, none, index, 0)
            == count_in_set(was, none, index, 0)
              + (if question.piece == piece.name { extra } else { 0 })
          and every carton in 0..piece.cartons.size {
            count_of(now, index, carton)
              == count_of(was, index, carton)
                + extra * asked_share(before.order, question, piece.name)
          }
      }
    }
}

// The sets that were loaded keep their numbers. Any others are of the name that was asked about,
// with `extra` in each container.
spec fn adds_just_the_sets(answer: Answer, before: Arrangement, question: Question) -> Bool {
  (was, now) = (before.loaded_sets, answer.arrangement.loaded_sets)
  if question.set is none { return now == was }
  now.size == was.size + answer.extra.sum()
    and was.is_prefix_of(now)
    and (every k in was.size..now.size { before.order.sets.get(now[k].set)?.name == question.set })
    and every i, extra in answer.extra {
      now[was.size..].count(loaded => loaded.container == i) == extra
    }
}

// The named piece's quantity grows by what wasn't left behind, and a new piece goes at the end.
spec fn keeps_the_pieces(answer: Answer, before: Arrangement, question: Question) -> Bool {
  (was, now) = (before.order.pieces, answer.arrangement.order.pieces)
  is_new = question.piece is not none and not was.any(piece => question.piece == piece.name)
  answer.arrangement.order.containers == before.order.containers
    and now.size == was.size + Int(is_new)
    and (every i, piece in was {
      added = if question.piece == piece.name { answer.extra.sum() } else { 0 }
      now[i].name == piece.name
        and now[i].cartons == piece.cartons
        and now[i].firm == piece.firm
        and now[i].quantity == max(piece.quantity, loose_loaded(before.cargoes, i) + added)
    })
    and if is_new {
      last = now[was.size]
      question.piece == last.name
        and question.cartons == last.cartons
        and last.firm == 0
        and last.quantity == answer.extra.sum()
    }
}

spec fn keeps_the_sets(answer: Answer, before: Arrangement, question: Question) -> Bool {
  (was, now) = (before.order.sets, answer.arrangement.order.sets)
  now.size == was.size and every i, set in was {
    added = if question.set == set.name { answer.extra.sum() } else { 0 }
    now[i].name == set.name
      and now[i].members == set.members
      and now[i].firm == set.firm
      and now[i].quantity == max(set.quantity, count_sets(before.loaded_sets, i) + added)
  }
}

spec fn keeps_the_limits(answer: Answer, before: Arrangement, question: Question) -> Bool {
  (extra, up_to, spare) = (answer.extra.sum(), question.up_to, spare_cartons(before))
  extra <= up_to
    and (every piece in answer.arrangement.order.pieces {
      if question.piece == piece.name {
        is_limited(extra, answer.is_at_limit, up_to, spare, piece.cartons.size)
      }
    })
    and every set in before.order.sets {
      if question.set == set.name {
        is_limited(extra, answer.is_at_limit, up_to, spare, cartons_in(set, before.order.pieces))
      }
    }
}

spec fn spare_cartons(before: Arrangement) -> Int {
  10_000 - before.cargoes.sum(held => held.placements.size)
}

// Each extra one has so many `cartons`.
spec fn is_limited(extra: Int, is_at_limit: Bool, up_to: Int, spare: Int, cartons: Int) -> Bool {
  (extra == 0 or extra * cartons <= spare)
    and is_at_limit == (extra == up_to or (extra + 1) * cartons > spare)
}

// Every carton is in the same container, in the same place, turned the same way and in the same
// set. Only what rests on it may have changed.
spec fn nothing_moved(before: [Cargo], after: [Cargo]) -> Bool {
  before.size == after.size and every i in 0..before.size {
    after[i].container == before[i].container and every was in before[i].placements {
      any now in after[i].placements { is_same_carton(was, now) }
    }
  }
}

spec fn is_same_carton(a: Placement, b: Placement) -> Bool {
  (a.piece, a.carton, a.orientation, a.box) == (b.piece, b.carton, b.orientation, b.box)
    and (a.weight, a.max_load, a.min_support) == (b.weight, b.max_load, b.min_support)
    and a.loaded_set == b.loaded_set
}
