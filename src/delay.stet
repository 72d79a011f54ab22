// Changes the loading sequence when some pieces are late, so that the crew can start on the rest.
import ./arrangement { Arrangement }
import ./cargo { Cargo, Placement }
import ./order { InvalidOrder, Name, Piece }

// Tests what can be tested without the order.
pub fn validate(late: [Name]) fails InvalidOrder {
  if late.is_empty() {
    fail InvalidOrder { reason: "a delay needs at least one piece" }
  }

  if order.first_repeated(late) is some(name) {
    fail InvalidOrder { reason: "the delay lists {name} twice" }
  }
}

// In each container, as many cartons as possible come before the first late one.
pub fn resequence(before: Arrangement, late: [Name]) -> Arrangement fails InvalidOrder {
  is_late = mark_late(before.order.pieces, late)
  cargoes = before.cargoes.map(held => put_off(held, is_late))
  arrangement.check(before.order, cargoes, before.loaded_sets)
    else panic("a delay split a piece or a set")
}

// Returns whether each piece is late.
fn mark_late(pieces: [Piece], late: [Name]) -> List<Bool> fails InvalidOrder {
  for name in late {
    if not pieces.any(piece => piece.name == name) {
      fail InvalidOrder { reason: "the order has no piece named {name}" }
    }
  }

  pieces.map(piece => late.has(piece.name))
}

// A carton waits if it's late, or if it would be in the way of one that waits. One pass finds them
// all, since the sequence already has each carton after those that must precede it.
fn put_off(held: Cargo, is_late: [Bool]) -> Cargo {
  var ready = List<Placement>(), waiting = List<Placement>()
  for placement in held.placements {
    if is_late[placement.piece] or waiting.any(each => each.box.must_precede(placement.box)) {
      waiting.push(placement)
    } else {
      ready.push(placement)
    }
  }

  cargo.check(held.container, ready + waiting) else panic("a delay broke a loading rule")
}
