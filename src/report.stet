// An arrangement as a client sees it.
part proofs/report

import ./arrangement { Arrangement, count_of, total_loaded }
import ./cargo { Cargo, Placement, reach_of, volume_of }
import ./order { Order, Orientation, Piece, has_clear_names }

pub data Report { volume: Int, containers: List<Contents>, left_behind: List<LeftBehind> }

pub data Contents { volume: Int, weight: Int, free_length: Int, sequence: List<Step> }

// The cartons that have the same `piece` and `number` make up one bed or table.
pub data Step {
  piece: Text,
  number: Int,
  carton: Text,
  orientation: Orientation,
  x: Int,
  y: Int,
  z: Int,
  length: Int,
  width: Int,
  height: Int,
  load: Int,
}

pub data LeftBehind { piece: Text, quantity: Int }

pub fn of(arrangement: Arrangement) -> Report {
  claim describes(result, arrangement)

  pieces = arrangement.order.pieces
  var numbers = pieces.map(piece => List.filled(piece.cartons.size, 0))
  var containers = List<Contents>()
  for i, held in arrangement.cargoes {
    invariant has_counted(numbers, pieces, arrangement.cargoes[..i], [])

    containers.push(contents_of(held, pieces, edit numbers, proof_only(arrangement.cargoes[..i])))
  }

  Report {
    volume: containers.sum(contents => contents.volume),
    containers,
    left_behind: list_left_behind(arrangement),
  }
}

fn list_left_behind(arrangement: Arrangement) -> List<LeftBehind> {
  claim lists_the_rest(result, arrangement)

  pieces = arrangement.order.pieces
  var left_behind = List<LeftBehind>()
  for index, piece in pieces {
    invariant every k in 0..pieces.size {
      listed(left_behind, pieces[k].name)
        == if k < index { pieces[k].quantity - total_loaded(arrangement.cargoes, k) } else { 0 }
    }

    quantity = arrangement.left_behind(index)
    if quantity > 0 { left_behind.push(LeftBehind { piece: piece.name, quantity }) }
  }

  left_behind
}

// The nth carton of a kind belongs to the nth piece. Every container has as many of one of a
// piece's cartons as of another, so a number never spans two containers.
fn contents_of(
  held: Cargo,
  pieces: [Piece],
  edit numbers: [List<Int>],
  earlier: ProofOnly<List<Cargo>>,
) -> Contents {
  proved require has_counted(numbers, pieces, earlier, [])
  claim has_counted(numbers, pieces, earlier, held.placements)
  claim describes_cargo(result, pieces, earlier, held)

  var sequence = List<Step>()
  for turn, placement in held.placements {
    invariant has_counted(numbers, pieces, earlier, held.placements[..turn])
    invariant sequence.size == turn
    invariant every k in 0..turn { describes_carton(sequence[k], pieces, held.placements[k]) }
    invariant every k in 0..turn { sequence[k].number == number_of(earlier, held.placements, k) }

    piece = pieces[placement.piece]
    box = placement.box
    numbers[placement.piece][placement.carton] += 1
    sequence.push(Step {
      piece: piece.name,
      number: numbers[placement.piece][placement.carton],
      carton: piece.cartons[placement.carton].name,
      orientation: placement.orientation,
      x: box.x,
      y: box.y,
      z: box.z,
      length: box.length,
      width: box.width,
      height: box.height,
      load: placement.load,
    })
  }

  Contents {
    volume: held.volume(),
    weight: held.weight(),
    free_length: held.free_length(),
    sequence,
  }
}

// The rules.

pub spec fn describes(report: Report, arrangement: Arrangement) -> Bool {
  cargoes = arrangement.cargoes
  report.containers.size == cargoes.size
    and (every i in 0..cargoes.size {
      describes_cargo(report.containers[i], arrangement.order.pieces, cargoes[..i], cargoes[i])
    })
    and report.volume == report.containers.sum(contents => contents.volume)
    and lists_the_rest(report.left_behind, arrangement)
}

spec fn describes_cargo(
  contents: Contents,
  pieces: [Piece],
  earlier: [Cargo],
  held: Cargo,
) -> Bool {
  contents.sequence.size == held.placements.size
    and (every k in 0..held.placements.size {
      describes_carton(contents.sequence[k], pieces, held.placements[k])
    })
    and (every k in 0..held.placements.size {
      contents.sequence[k].number == number_of(earlier, held.placements, k)
    })
    and contents.volume == volume_of(held.placements)
    and contents.weight == held.placements.sum(p => p.weight)
    and contents.free_length == held.container.length - reach_of(held.placements)
}

spec fn describes_carton(step: Step, pieces: [Piece], p: Placement) -> Bool {
  p.piece < pieces.size
    and p.carton < pieces[p.piece].cartons.size
    and step.piece == pieces[p.piece].name
    and step.carton == pieces[p.piece].cartons[p.carton].name
    and step.orientation == p.orientation
    and step.x == p.box.x
    and step.y == p.box.y
    and step.z == p.box.z
    and step.length == p.box.length
    and step.width == p.box.width
    and step.height == p.box.height
    and step.load == p.load
}

spec fn number_of(earlier: [Cargo], placements: [Placement], turn: Int) -> Int {
  p = placements.get(turn) else return 0
  count_in(earlier, p.piece, p.carton) + count_of(placements[..turn], p.piece, p.carton) + 1
}

spec fn count_in(cargoes: [Cargo], piece: Int, carton: Int) -> Int {
  cargoes.sum(held => count_of(held.placements, piece, carton))
}

spec fn lists_the_rest(left_behind: [LeftBehind], arrangement: Arrangement) -> Bool {
  pieces = arrangement.order.pieces
  left_behind.all_distinct(left => left.piece)
    and (every left in left_behind {
      left.quantity > 0 and any k in 0..pieces.size { pieces[k].name == left.piece }
    })
    and every k in 0..pieces.size {
      listed(left_behind, pieces[k].name)
        == pieces[k].quantity - total_loaded(arrangement.cargoes, k)
    }
}

spec fn listed(left_behind: [LeftBehind], piece: Str) -> Int {
  left_behind.sum(left => if left.piece == piece { left.quantity } else { 0 })
}

spec fn has_counted(
  numbers: [List<Int>],
  pieces: [Piece],
  earlier: [Cargo],
  placements: [Placement],
) -> Bool {
  numbers.size == pieces.size and every piece in 0..pieces.size {
    numbers[piece].size == pieces[piece].cartons.size and every carton in 0..numbers[piece].size {
      numbers[piece][carton]
        == count_in(earlier, piece, carton) + count_of(placements, piece, carton)
    }
  }
}

// What must never happen, in the words of someone who has only the order and the reply: a bed is
// split between containers, lacks a carton, has one twice, or is neither loaded nor listed.
pub proof fn every_piece_is_whole_or_listed(report: Report, arrangement: Arrangement) {
  require describes(report, arrangement)

  // The pieces that aren't listed are numbered from 1, and each is whole in one container.
  claim every piece in arrangement.order.pieces {
    every number in 1..=piece.quantity - listed(report.left_behind, piece.name) {
      any home in 0..report.containers.size { is_whole_in(report, home, piece, number) }
    }
  }

  // Nothing else is loaded.
  claim every contents in report.containers {
    every step in contents.sequence { is_part_of_order(report, arrangement.order, step) }
  }

  pieces = arrangement.order.pieces
  prove every piece in 0..pieces.size {
    every number in 1..=total_loaded(arrangement.cargoes, piece) {
      any home in 0..report.containers.size { is_whole_in(report, home, pieces[piece], number) }
    }
  } by {
    piece_has_a_home(report, arrangement, piece, number)
  }

  prove every i in 0..report.containers.size {
    every turn in 0..report.containers[i].sequence.size {
      is_part_of_order(report, arrangement.order, report.containers[i].sequence[turn])
    }
  } by {
    step_was_ordered(report, arrangement, i, turn)
  }
}

// The container at `home` has one of each of this piece's cartons, and the others have none.
spec fn is_whole_in(report: Report, home: Int, piece: Piece, number: Int) -> Bool {
  every i, contents in report.containers {
    every carton in piece.cartons {
      copies(contents.sequence, piece.name, number, carton.name) == if i == home { 1 } else { 0 }
    }
  }
}

spec fn copies(sequence: [Step], piece: Str, number: Int, carton: Str) -> Int {
  sequence.count(step => step.piece == piece and step.number == number and step.carton == carton)
}

spec fn is_part_of_order(report: Report, order: Order, step: Step) -> Bool {
  any piece in order.pieces {
    piece.name == step.piece
      and piece.cartons.any(carton => carton.name == step.carton)
      and 1 <= step.number <= piece.quantity - listed(report.left_behind, piece.name)
  }
}
