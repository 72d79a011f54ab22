// An arrangement as a client sees it.
part proofs/report

import ./arrangement {
  Arrangement, LoadedSet, count_in_set, count_of, count_sets, loose_loaded, total_loaded,
}
import ./cargo { Cargo, Placement, reach_of, volume_of }
import ./order { Order, Orientation, Piece, PieceSet, has_clear_names }

pub data Report { volume: Int, containers: List<Contents>, left_behind: List<LeftBehind> }

pub data Contents { volume: Int, weight: Int, free_length: Int, sequence: List<Step> }

// The cartons that have the same `piece` and `number` make up one bed or table, and those that have
// the same `set` and `set_number` make up one set.
pub data Step {
  piece: Text,
  number: Int,
  carton: Text,
  set: Text?,
  set_number: Int?,
  orientation: Orientation,
  x: Int,
  y: Int,
  z: Int,
  length: Int,
  width: Int,
  height: Int,
  load: Int,
}

// It has either a `piece` or a `set`. `firm` is how many of `quantity` are firm, if any are.
pub data LeftBehind { piece: Text? = none, set: Text? = none, quantity: Int, firm: Int? = none }

pub fn of(arrangement: Arrangement) -> Report {
  claim describes(result, arrangement)

  pieces = arrangement.order.pieces
  var numbers = pieces.map(piece => List.filled(piece.cartons.size, 0))
  var containers = List<Contents>()
  for i in 0..arrangement.cargoes.size {
    invariant has_counted(numbers, pieces, arrangement.cargoes[..i], [])

    containers.push(contents_of(arrangement, i, edit numbers))
  }

  Report {
    volume: containers.sum(contents => contents.volume),
    containers,
    left_behind: list_left_behind(arrangement),
  }
}

fn list_left_behind(arrangement: Arrangement) -> List<LeftBehind> {
  claim lists_the_rest(result, arrangement)

  pieces = List.filled_by(arrangement.order.pieces.size, i => {
    piece = arrangement.order.pieces[i]
    quantity = arrangement.left_behind(i)
    LeftBehind {
      piece: piece.name,
      quantity,
      firm: firm_left(piece.firm, piece.quantity - quantity),
    }
  })

  sets = List.filled_by(arrangement.order.sets.size, i => {
    (set, loaded) = (arrangement.order.sets[i], arrangement.sets_loaded(i))
    LeftBehind { set: set.name, quantity: set.quantity - loaded, firm: firm_left(set.firm, loaded) }
  })

  (pieces + sets).filter(left => left.quantity > 0)
}

// The first ones that are loaded count as the firm ones.
fn firm_left(firm: Int, loaded: Int) -> Int? {
  if loaded < firm { firm - loaded } else { none }
}

// The nth carton of a kind belongs to the nth piece, counting set by set and then the loose ones.
// Every set and every container has as many of one of a piece's cartons as of another, so a number
// never spans two of them.
fn contents_of(arrangement: Arrangement, i: Size, edit numbers: [List<Int>]) -> Contents {
  spec earlier = arrangement.cargoes[..i]

  proved require i < arrangement.cargoes.size
  proved require has_counted(numbers, arrangement.order.pieces, earlier, [])
  claim has_counted(numbers, arrangement.order.pieces, earlier, arrangement.cargoes[i].placements)
  claim describes_cargo(result, arrangement, i)

  (pieces, held) = (arrangement.order.pieces, arrangement.cargoes[i])
  has_sets = held.placements.any(placement => placement.loaded_set is not none)
  var sequence = List<Step>()
  for turn, placement in held.placements {
    invariant has_counted(numbers, pieces, earlier, held.placements[..turn])
    invariant sequence.size == turn
    invariant every k in 0..turn { describes_carton(sequence[k], pieces, held.placements[k]) }
    invariant every k in 0..turn { names_its_set(sequence[k], arrangement, held.placements[k]) }
    invariant every k in 0..turn { sequence[k].number == number_of(earlier, held.placements, k) }

    piece = pieces[placement.piece]
    box = placement.box
    numbers[placement.piece][placement.carton] += 1
    shift = if has_sets { shift_for_sets(held.placements, turn) } else { 0 }
    (set, set_number) = set_of(placement, arrangement)
    sequence.push(Step {
      piece: piece.name,
      number: numbers[placement.piece][placement.carton] + shift,
      carton: piece.cartons[placement.carton].name,
      set,
      set_number,
      orientation: placement.orientation,
      x: box.x,
      y: box.y,
      z: box.z,
      length: box.length,
      width: box.width,
      height: box.height,
      load: placement.load,
    })
  }

  Contents {
    volume: held.volume(),
    weight: held.weight(),
    free_length: held.free_length(),
    sequence,
  }
}

// How far a carton moves among those of its kind, when they're sorted by set. Extra pieces may come
// anywhere in the sequence.
fn shift_for_sets(placements: [Placement], turn: Size) -> Int {
  own = placements[turn]
  placements[turn..].count(other => is_alike(other, own) and set_rank(other) < set_rank(own))
    - placements[..turn].count(other => is_alike(other, own) and set_rank(other) > set_rank(own))
}

fn is_alike(a: Placement, b: Placement) -> Bool { a.piece == b.piece and a.carton == b.carton }

fn set_rank(placement: Placement) -> Int { placement.loaded_set else order.max_cartons }

// Returns the name and the number of a carton's set.
fn set_of(placement: Placement, arrangement: Arrangement) -> (Text?, Int?) {
  index = placement.loaded_set else return (none, none)
  set = arrangement.loaded_sets[index].set
  (
    arrangement.order.sets[set].name,
    arrangement.loaded_sets[..index].count(each => each.set == set) + 1,
  )
}

// The rules.

pub spec fn describes(report: Report, arrangement: Arrangement) -> Bool {
  cargoes = arrangement.cargoes
  report.containers.size == cargoes.size
    and (every i in 0..cargoes.size { describes_cargo(report.containers[i], arrangement, i) })
    and report.volume == report.containers.sum(contents => contents.volume)
    and lists_the_rest(report.left_behind, arrangement)
}

spec fn describes_cargo(contents: Contents, arrangement: Arrangement, i: Int) -> Bool {
  held = arrangement.cargoes.get(i) else return false
  (pieces, earlier) = (arrangement.order.pieces, arrangement.cargoes[..i])
  contents.sequence.size == held.placements.size
    and (every k in 0..held.placements.size {
      describes_carton(contents.sequence[k], pieces, held.placements[k])
    })
    and (every k in 0..held.placements.size {
      names_its_set(contents.sequence[k], arrangement, held.placements[k])
    })
    and (every k in 0..held.placements.size {
      contents.sequence[k].number == number_of(earlier, held.placements, k)
    })
    and contents.volume == volume_of(held.placements)
    and contents.weight == held.placements.sum(p => p.weight)
    and contents.free_length == held.container.length - reach_of(held.placements)
}

spec fn describes_carton(step: Step, pieces: [Piece], p: Placement) -> Bool {
  p.piece < pieces.size
    and p.carton < pieces[p.piece].cartons.size
    and step.piece == pieces[p.piece].name
    and step.carton == pieces[p.piece].cartons[p.carton].name
    and step.orientation == p.orientation
    and step.x == p.box.x
    and step.y == p.box.y
    and step.z == p.box.z
    and step.length == p.box.length
    and step.width == p.box.width
    and step.height == p.box.height
    and step.load == p.load
}

spec fn names_its_set(step: Step, arrangement: Arrangement, p: Placement) -> Bool {
  k = p.loaded_set else return step.set is none and step.set_number is none
  loaded = arrangement.loaded_sets.get(k) else return false
  set = arrangement.order.sets.get(loaded.set) else return false
  step.set == set.name
    and step.set_number == count_sets(arrangement.loaded_sets[..k], loaded.set) + 1
}

spec fn number_of(earlier: [Cargo], placements: [Placement], turn: Int) -> Int {
  p = placements.get(turn) else return 0
  count_in(earlier, p.piece, p.carton)
    + count_ahead(placements, p.loaded_set else 10_000, p.piece, p.carton)
    + count_in_set(placements[..turn], p.loaded_set, p.piece, p.carton)
    + 1
}

// How many of this carton are in the loaded sets before the one at `rank`.
spec fn count_ahead(placements: [Placement], rank: Int, piece: Int, carton: Int) -> Int {
  placements.count(
    p => p.piece == piece and p.carton == carton and (p.loaded_set else 10_000) < rank
  )
}

spec fn count_in(cargoes: [Cargo], piece: Int, carton: Int) -> Int {
  cargoes.sum(held => count_of(held.placements, piece, carton))
}

// Of an entry for each piece and then for each set, it has those that aren't 0.
spec fn lists_the_rest(left_behind: [LeftBehind], arrangement: Arrangement) -> Bool {
  any all: List<LeftBehind> {
    has_every_entry(all, arrangement) and left_behind == all.filter(left => left.quantity > 0)
  }
}

spec fn has_every_entry(all: [LeftBehind], arrangement: Arrangement) -> Bool {
  (pieces, sets) = (arrangement.order.pieces, arrangement.order.sets)
  all.size == pieces.size + sets.size
    and (every k, piece in pieces {
      all[k].piece == piece.name
        and all[k].set is none
        and is_the_rest(all[k], piece.quantity, piece.firm, loose_loaded(arrangement.cargoes, k))
    })
    and every k, set in sets {
      left = all[pieces.size + k]
      left.piece is none
        and left.set == set.name
        and is_the_rest(left, set.quantity, set.firm, count_sets(arrangement.loaded_sets, k))
    }
}

spec fn is_the_rest(left: LeftBehind, quantity: Int, firm: Int, loaded: Int) -> Bool {
  left.quantity == quantity - loaded
    and if left.firm is some(told) { told > 0 and told == firm - loaded } else { loaded >= firm }
}

spec fn listed(left_behind: [LeftBehind], piece: Str) -> Int {
  left_behind.sum(left => if left.piece == piece { left.quantity } else { 0 })
}

spec fn has_counted(
  numbers: [List<Int>],
  pieces: [Piece],
  earlier: [Cargo],
  placements: [Placement],
) -> Bool {
  numbers.size == pieces.size and every piece in 0..pieces.size {
    numbers[piece].size == pieces[piece].cartons.size and every carton in 0..numbers[piece].size {
      numbers[piece][carton]
        == count_in(earlier, piece, carton) + count_of(placements, piece, carton)
    }
  }
}

// What must never happen, in the words of someone who has only the order and the reply: a bed is
// split between containers, lacks a carton, has one twice, or is neither loaded nor listed.
pub proof fn every_piece_is_whole_or_listed(report: Report, arrangement: Arrangement) {
  require describes(report, arrangement)

  // The pieces that aren't listed are numbered from 1, and each is whole in one container.
  claim every piece in arrangement.order.pieces {
    every number in 1..=piece.quantity - listed(report.left_behind, piece.name) {
      any home in 0..report.containers.size { is_whole_in(report, home, piece, number) }
    }
  }

  // Nothing else is loaded.
  claim every contents in report.containers {
    every step in contents.sequence { is_part_of_order(report, arrangement.order, step) }
  }

  pieces = arrangement.order.pieces
  prove every piece in 0..pieces.size {
    every number in 1..=total_loaded(arrangement.cargoes, piece) {
      any home in 0..report.containers.size { is_whole_in(report, home, pieces[piece], number) }
    }
  } by {
    piece_has_a_home(report, arrangement, piece, number)
  }

  prove every i in 0..report.containers.size {
    every turn in 0..report.containers[i].sequence.size {
      is_part_of_order(report, arrangement.order, report.containers[i].sequence[turn])
    }
  } by {
    step_was_ordered(report, arrangement, i, turn)
  }
}

// The container at `home` has one of each of this piece's cartons, and the others have none.
spec fn is_whole_in(report: Report, home: Int, piece: Piece, number: Int) -> Bool {
  every i, contents in report.containers {
    every carton in piece.cartons {
      copies(contents.sequence, piece.name, number, carton.name) == if i == home { 1 } else { 0 }
    }
  }
}

spec fn copies(sequence: [Step], piece: Str, number: Int, carton: Str) -> Int {
  sequence.count(step => step.piece == piece and step.number == number and step.carton == carton)
}

spec fn is_part_of_order(report: Report, order: Order, step: Step) -> Bool {
  any piece in order.pieces {
    piece.name == step.piece
      and piece.cartons.any(carton => carton.name == step.carton)
      and 1 <= step.number <= piece.quantity - listed(report.left_behind, piece.name)
  }
}
