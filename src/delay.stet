// Changes the loading sequence when some pieces are late, so that the crew can start on the rest.
part proofs/delay

import ./arrangement { Arrangement, loose_loaded }
import ./cargo { Cargo, Placement }
import ./order { InvalidOrder, Name, Piece }
import ./report { Contents, Report, Step }

// Tests what can be tested without the order.
pub fn validate(late: [Name]) fails InvalidOrder {
  claim succeeds == is_clear(late)

  if late.is_empty() {
    fail InvalidOrder { reason: "a delay needs at least one piece" }
  }

  if order.first_repeated(late) is some(name) {
    fail InvalidOrder { reason: "the delay lists {name} twice" }
  }
}

// In each container, as many cartons as possible come before the first late one.
pub fn resequence(before: Arrangement, late: [Name]) -> Arrangement fails InvalidOrder {
  claim succeeds == are_ordered(before.order.pieces, late)
  claim if succeeds { is_resequenced(result, before, late) }

  is_late = mark_late(before.order.pieces, late)
  cargoes = before.cargoes.map(held => put_off(held, is_late))
  arrangement.check(before.order, cargoes, before.loaded_sets)
    else panic("a delay split a piece or a set")
}

// Returns whether each piece is late.
fn mark_late(pieces: [Piece], late: [Name]) -> List<Bool> fails InvalidOrder {
  claim succeeds == are_ordered(pieces, late)
  claim if succeeds { marks(result, pieces, late) }

  for name in late {
    if not pieces.any(piece => piece.name == name) {
      fail InvalidOrder { reason: "the order has no piece named {name}" }
    }
  }

  pieces.map(piece => late.has(piece.name))
}

// A carton waits if it's late, or if it would be in the way of one that waits. One pass finds them
// all, since the sequence already has each carton after those that must precede it.
fn put_off(held: Cargo, is_late: [Bool]) -> Cargo {
  claim is_put_off(result, held, is_late)

  var ready = List<Placement>(), waiting = List<Placement>()
  for turn, placement in held.placements {
    invariant is_permutation(ready + waiting, held.placements[..turn])
    invariant keeps_order(ready, held.placements[..turn])
      and keeps_order(waiting, held.placements[..turn])
    invariant every p in ready { not is_late_carton(p, is_late) }
    invariant all_must_wait(waiting, is_late)

    proof order_is_kept(held, turn, ready)
    proof order_is_kept(held, turn, waiting)
    if is_late[placement.piece] or waiting.any(each => each.box.must_precede(placement.box)) {
      waiting.push(placement)
    } else {
      ready.push(placement)
    }
  }

  prove head_start(ready + waiting, is_late) == ready.size
  prove every other: Cargo {
    if is_permutation(other.placements, held.placements) {
      head_start(other.placements, is_late) <= ready.size
    }
  } by {
    none_starts_better(other, ready, waiting, is_late)
  }

  cargo.check(held.container, ready + waiting) else panic("a delay broke a loading rule")
}

// The rules. They call nothing that the code above uses.

pub spec fn is_clear(late: [Name]) -> Bool { late.size > 0 and late.all_distinct(name => name) }

pub spec fn are_ordered(pieces: [Piece], late: [Name]) -> Bool {
  every name in late {
    any piece in pieces { piece.name == name }
  }
}

pub spec fn is_resequenced(after: Arrangement, before: Arrangement, late: [Name]) -> Bool {
  opaque

  after.order == before.order
    and after.loaded_sets == before.loaded_sets
    and after.cargoes.size == before.cargoes.size
    and any is_late: List<Bool> {
      marks(is_late, before.order.pieces, late)
        and every i, held in before.cargoes { is_put_off(after.cargoes[i], held, is_late) }
    }
}

spec fn marks(is_late: [Bool], pieces: [Piece], late: [Name]) -> Bool {
  is_late.size == pieces.size and every i, piece in pieces { is_late[i] == late.has(piece.name) }
}

// It has the same cartons, with the same places, loads and sets. No sequence of them that the crew
// could follow has more before the first late one.
spec fn is_put_off(now: Cargo, was: Cargo, is_late: [Bool]) -> Bool {
  early = head_start(now.placements, is_late)
  now.container == was.container
    and is_permutation(now.placements, was.placements)
    and keeps_order(now.placements[..early], was.placements)
    and keeps_order(now.placements[early..], was.placements)
    and every other: Cargo {
      if is_permutation(other.placements, was.placements) {
        head_start(other.placements, is_late) <= early
      }
    }
}

// How many cartons come before the first late one.
spec fn head_start(placements: [Placement], is_late: [Bool]) -> Int {
  placements.find_where(p => is_late_carton(p, is_late)) else placements.size
}

spec fn is_late_carton(p: Placement, is_late: [Bool]) -> Bool { is_late.get(p.piece) == true }

spec fn keeps_order(some_of: [Placement], all: [Placement]) -> Bool {
  some_of == all.filter(p => some_of.has(p))
}

// What must never happen, in the words of someone who has only the two replies: the new one
// disagrees with the plan that has gone out, in anything but the sequence and the pieces' numbers.
pub proof fn the_plan_still_holds(
  now: Report,
  was: Report,
  after: Arrangement,
  before: Arrangement,
  late: [Name],
) {
  require is_resequenced(after, before, late)
  require report.describes(now, after), report.describes(was, before)

  claim now.volume == was.volume and now.left_behind == was.left_behind
  claim now.containers.size == was.containers.size
  claim every i, contents in was.containers { has_same_contents(now.containers[i], contents) }

  prove every i, contents in was.containers { has_same_contents(now.containers[i], contents) } by {
    contents_are_kept(now, was, after, before, i)
  }

  rest_is_kept(now, was, after, before)
}

spec fn has_same_contents(now: Contents, was: Contents) -> Bool {
  (now.volume, now.weight, now.free_length) == (was.volume, was.weight, was.free_length)
    and now.sequence.size == was.sequence.size
    and every step in was.sequence {
      any same in now.sequence { Step { ..same, number: step.number } == step }
    }
}
