// An arrangement as a client sees it.
part proofs/report, proofs/report_sets

import ./arrangement {
  Arrangement, LoadedSet, count_ahead, count_in_set, count_of, is_carton, rank_of, count_sets,
  loose_loaded, total_loaded,
}
import ./cargo { Cargo, Placement, reach_of, volume_of }
import ./order { Name, Order, Orientation, Piece, PieceSet, members_named }

pub data Report { volume: Int, containers: List<Contents>, left_behind: List<LeftBehind> }

pub data Contents { volume: Int, weight: Int, free_length: Int, sequence: List<Step> }

// The cartons that have the same `piece` and `number` make up one bed or table, and those that have
// the same `set` and `set_number` make up one set.
pub data Step {
  piece: Text,
  number: Int,
  carton: Text,
  set: Text?,
  set_number: Int?,
  orientation: Orientation,
  x: Int,
  y: Int,
  z: Int,
  length: Int,
  width: Int,
  height: Int,
  load: Int,
}

// It has either a `piece` or a `set`. `firm` is how many of `quantity` are firm, if any are.
pub data LeftBehind { piece: Text? = none, set: Text? = none, quantity: Int, firm: Int? = none }

pub fn of(arrangement: Arrangement) -> Report {
  claim describes(result, arrangement)

  pieces = arrangement.order.pieces
  var counts = pieces.map(piece => List.filled(piece.cartons.size, 0))
  var containers = List<Contents>()
  for i in 0..arrangement.cargoes.size {
    invariant has_counted(counts, pieces, arrangement.cargoes[..i], [])

    containers.push(contents_of(arrangement, i, edit counts))
  }

  Report {
    volume: containers.sum(contents => contents.volume),
    containers,
    left_behind: list_left_behind(arrangement),
  }
}

fn list_left_behind(arrangement: Arrangement) -> List<LeftBehind> {
  claim lists_the_rest(result, arrangement)

  pieces = List.filled_by(arrangement.order.pieces.size, i => {
    piece = arrangement.order.pieces[i]
    quantity = arrangement.left_behind(i)
    LeftBehind {
      piece: piece.name,
      quantity,
      firm: firm_left(piece.firm, piece.quantity - quantity),
    }
  })

  sets = List.filled_by(arrangement.order.sets.size, i => {
    (set, loaded) = (arrangement.order.sets[i], arrangement.sets_loaded(i))
    LeftBehind { set: set.name, quantity: set.quantity - loaded, firm: firm_left(set.firm, loaded) }
  })

  (pieces + sets).filter(left => left.quantity > 0)
}

// The first ones that are loaded count as the firm ones.
fn firm_left(firm: Int, loaded: Int) -> Int? {
  if loaded < firm { firm - loaded } else { none }
}

// `counts` is how many of each piece's cartons have been numbered, in the earlier containers.
fn contents_of(arrangement: Arrangement, i: Size, edit counts: [List<Int>]) -> Contents {
  spec earlier = arrangement.cargoes[..i]

  proved require i < arrangement.cargoes.size
  proved require has_counted(counts, arrangement.order.pieces, earlier, [])
  claim has_counted(counts, arrangement.order.pieces, earlier, arrangement.cargoes[i].placements)
  claim describes_cargo(result, arrangement, i)

  (pieces, held) = (arrangement.order.pieces, arrangement.cargoes[i])
  numbers = number_cartons(held.placements, edit counts)
  var sequence = List<Step>()
  for turn, placement in held.placements {
    invariant sequence.size == turn
    invariant every k in 0..turn { describes_carton(sequence[k], pieces, held.placements[k]) }

    // Each step so far also has its set and its number.
    invariant every k in 0..turn { names_its_set(sequence[k], arrangement, held.placements[k]) }
    invariant every k in 0..turn { sequence[k].number == number_of(earlier, held.placements, k) }

    piece = pieces[placement.piece]
    box = placement.box
    (set, set_number) = set_of(placement, arrangement)
    sequence.push(Step {
      piece: piece.name,
      number: numbers[turn],
      carton: piece.cartons[placement.carton].name,
      set,
      set_number,
      orientation: placement.orientation,
      x: box.x,
      y: box.y,
      z: box.z,
      length: box.length,
      width: box.width,
      height: box.height,
      load: placement.load,
    })
  }

  Contents {
    volume: held.volume(),
    weight: held.weight(),
    free_length: held.free_length(),
    sequence,
  }
}

// Returns the number of each carton's piece. The nth carton of a kind belongs to the nth piece,
// counting set by set and then the loose ones. Counting in the order of loading wouldn't do, since
// extra pieces may come anywhere in it. Every set and every container has as many of one of a
// piece's cartons as of another, so a number never spans two of them.
fn number_cartons(placements: [Placement], edit counts: [List<Int>]) -> List<Int> {
  claim result.size == placements.size and every turn, p in placements {
    result[turn] == (old counts)[p.piece][p.carton] + place_of(placements, turn)
  }

  claim counts.size == (old counts).size and every piece, was in old counts {
    counts[piece].size == was.size and every carton in 0..was.size {
      counts[piece][carton] == was[carton] + count_of(placements, piece, carton)
    }
  }

  turns = turns_by_set(placements)
  var numbers = List.filled(placements.size, 0)
  for done, turn in turns {
    invariant has_added(counts, old counts, placements, turns[..done])
    invariant every k in 0..done {
      p = placements[turns[k]]
      numbers[turns[k]] == (old counts)[p.piece][p.carton] + place_of(placements, turns[k])
    }

    placement = placements[turn]
    counts[placement.piece][placement.carton] += 1
    numbers[turn] = counts[placement.piece][placement.carton]
    proof counting_gives_place(placements, turns, done)
  }

  numbers
}

// Returns the cartons' turns in the sequence, set by set and then the loose ones.
fn turns_by_set(placements: [Placement]) -> List<Size> {
  claim is_by_set(placements, result)

  var turns: List<Size> = List.filled_by(placements.size, turn => turn)
  turns.sort_by_int(turn => set_rank(placements[turn]))
  turns
}

fn set_rank(placement: Placement) -> Int { placement.loaded_set else order.max_cartons }

// Returns the name and the number of a carton's set.
fn set_of(placement: Placement, arrangement: Arrangement) -> (Text?, Int?) {
  index = placement.loaded_set else return (none, none)
  set = arrangement.loaded_sets[index].set
  (
    arrangement.order.sets[set].name,
    arrangement.loaded_sets[..index].count(each => each.set == set) + 1,
  )
}

// The rules.

pub spec fn describes(report: Report, arrangement: Arrangement) -> Bool {
  cargoes = arrangement.cargoes
  report.containers.size == cargoes.size
    and (every i in 0..cargoes.size { describes_cargo(report.containers[i], arrangement, i) })
    and report.volume == report.containers.sum(contents => contents.volume)
    and lists_the_rest(report.left_behind, arrangement)
}

spec fn describes_cargo(contents: Contents, arrangement: Arrangement, i: Int) -> Bool {
  held = arrangement.cargoes.get(i) else return false
  (pieces, earlier) = (arrangement.order.pieces, arrangement.cargoes[..i])
  contents.sequence.size == held.placements.size
    and (every k in 0..held.placements.size {
      describes_carton(contents.sequence[k], pieces, held.placements[k])
    })
    and (every k in 0..held.placements.size {
      names_its_set(contents.sequence[k], arrangement, held.placements[k])
    })
    and (every k in 0..held.placements.size {
      contents.sequence[k].number == number_of(earlier, held.placements, k)
    })
    and contents.volume == volume_of(held.placements)
    and contents.weight == held.placements.sum(p => p.weight)
    and contents.free_length == held.container.length - reach_of(held.placements)
}

spec fn describes_carton(step: Step, pieces: [Piece], p: Placement) -> Bool {
  p.piece < pieces.size
    and p.carton < pieces[p.piece].cartons.size
    and step.piece == pieces[p.piece].name
    and step.carton == pieces[p.piece].cartons[p.carton].name
    and step.orientation == p.orientation
    and step.x == p.box.x
    and step.y == p.box.y
    and step.z == p.box.z
    and step.length == p.box.length
    and step.width == p.box.width
    and step.height == p.box.height
    and step.load == p.load
}

spec fn names_its_set(step: Step, arrangement: Arrangement, p: Placement) -> Bool {
  k = p.loaded_set else return step.set is none and step.set_number is none
  loaded = arrangement.loaded_sets.get(k) else return false
  set = arrangement.order.sets.get(loaded.set) else return false
  step.set == set.name
    and step.set_number == count_sets(arrangement.loaded_sets[..k], loaded.set) + 1
}

spec fn number_of(earlier: [Cargo], placements: [Placement], turn: Int) -> Int {
  p = placements.get(turn) else return 0
  count_in(earlier, p.piece, p.carton) + place_of(placements, turn)
}

// A carton's place among those of its kind in its container, from 1.
spec fn place_of(placements: [Placement], turn: Int) -> Int {
  opaque

  p = placements.get(turn) else return 0
  count_ahead(placements, rank_of(p), p.piece, p.carton)
    + count_in_set(placements[..turn], p.loaded_set, p.piece, p.carton)
    + 1
}

spec fn count_in(cargoes: [Cargo], piece: Int, carton: Int) -> Int {
  cargoes.sum(held => count_of(held.placements, piece, carton))
}

// Of an entry for each piece and then for each set, it has those that aren't 0.
spec fn lists_the_rest(left_behind: [LeftBehind], arrangement: Arrangement) -> Bool {
  any all: List<LeftBehind> {
    has_every_entry(all, arrangement) and left_behind == all.filter(left => left.quantity > 0)
  }
}

spec fn has_every_entry(all: [LeftBehind], arrangement: Arrangement) -> Bool {
  (pieces, sets) = (arrangement.order.pieces, arrangement.order.sets)
  all.size == pieces.size + sets.size
    and (every k, piece in pieces {
      all[k].piece == piece.name
        and all[k].set is none
        and is_the_rest(all[k], piece.quantity, piece.firm, loose_loaded(arrangement.cargoes, k))
    })
    and every k, set in sets {
      left = all[pieces.size + k]
      left.piece is none
        and left.set == set.name
        and is_the_rest(left, set.quantity, set.firm, count_sets(arrangement.loaded_sets, k))
    }
}

spec fn is_the_rest(left: LeftBehind, quantity: Int, firm: Int, loaded: Int) -> Bool {
  left.quantity == quantity - loaded
    and if left.firm is some(told) { told > 0 and told == firm - loaded } else { loaded >= firm }
}

spec fn has_counted(
  counts: [List<Int>],
  pieces: [Piece],
  earlier: [Cargo],
  placements: [Placement],
) -> Bool {
  counts.size == pieces.size and every piece in 0..pieces.size {
    counts[piece].size == pieces[piece].cartons.size and every carton in 0..counts[piece].size {
      counts[piece][carton]
        == count_in(earlier, piece, carton) + count_of(placements, piece, carton)
    }
  }
}

// What must never happen, in the words of someone who has only the order and the reply: a bed is
// split between containers, lacks a carton, has one twice, or is neither loaded nor listed.
pub proof fn every_piece_is_whole_or_listed(report: Report, arrangement: Arrangement) {
  require describes(report, arrangement)

  // The pieces that aren't listed, loose or in sets, are numbered from 1, and each is whole in one
  // container.
  claim every piece in arrangement.order.pieces {
    every number in 1..=unlisted(report, arrangement.order, piece) {
      any home in 0..report.containers.size { is_whole_in(report, home, piece, number) }
    }
  }

  // Nothing else is loaded.
  claim every contents in report.containers {
    every step in contents.sequence { is_part_of_order(report, arrangement.order, step) }
  }

  pieces = arrangement.order.pieces
  prove every k, piece in pieces {
    unlisted(report, arrangement.order, piece) == total_loaded(arrangement.cargoes, k)
  } by {
    unlisted_are_loaded(report, arrangement, k)
  }

  prove every piece in 0..pieces.size {
    every number in 1..=total_loaded(arrangement.cargoes, piece) {
      any home in 0..report.containers.size { is_whole_in(report, home, pieces[piece], number) }
    }
  } by {
    piece_has_a_home(report, arrangement, piece, number)
  }

  prove every i in 0..report.containers.size {
    every turn in 0..report.containers[i].sequence.size {
      is_part_of_order(report, arrangement.order, report.containers[i].sequence[turn])
    }
  } by {
    step_was_ordered(report, arrangement, i, turn)
  }
}

// Nor is a set split between containers, short of a carton, or neither loaded nor listed.
pub proof fn every_set_is_whole_or_listed(report: Report, arrangement: Arrangement) {
  require describes(report, arrangement)

  // The sets that aren't listed are numbered from 1, and each is whole in one container.
  claim every set in arrangement.order.sets {
    every number in 1..=set.quantity - listed(report.left_behind, none, set.name) {
      any home in 0..report.containers.size {
        is_set_in(report, home, arrangement.order.pieces, set, number)
      }
    }
  }

  // Every other carton is loose.
  claim every contents in report.containers {
    every step in contents.sequence { is_loose_or_ordered(report, arrangement.order.sets, step) }
  }

  (pieces, sets) = (arrangement.order.pieces, arrangement.order.sets)

  prove every s in 0..sets.size {
    every number in 1..=count_sets(arrangement.loaded_sets, s) {
      any home in 0..report.containers.size { is_set_in(report, home, pieces, sets[s], number) }
    }
  } by {
    set_has_a_home(report, arrangement, s, number)
  }

  prove every i in 0..report.containers.size {
    every turn in 0..report.containers[i].sequence.size {
      is_loose_or_ordered(report, sets, report.containers[i].sequence[turn])
    }
  } by {
    set_was_ordered(report, arrangement, i, turn)
  }
}

// Nor is a table's top in one set, and its legs in another or loose.
pub proof fn no_piece_is_in_two_sets(
  report: Report,
  arrangement: Arrangement,
  i: Size,
  a: Size,
  b: Size,
) {
  spec steps = report.containers[i].sequence

  require describes(report, arrangement), i < report.containers.size, a < steps.size, b < steps.size
  require steps[a].piece == steps[b].piece, steps[a].number == steps[b].number

  claim steps[a].set == steps[b].set and steps[a].set_number == steps[b].set_number

  one_number_has_one_rank(report, arrangement, i, a, b)
}

// Nor does something that's sold stay behind without the salesperson being told.
pub proof fn every_firm_one_is_loaded_or_listed(report: Report, arrangement: Arrangement) {
  spec left_behind = report.left_behind

  require describes(report, arrangement)

  claim every piece in arrangement.order.pieces {
    every carton in piece.cartons {
      loose = loose_copies(report, piece.name, carton.name)
      listed(left_behind, piece.name, none) == piece.quantity - loose
        and listed_firm(left_behind, piece.name, none) == max(piece.firm - loose, 0)
    }
  }

  // every_set_is_whole_or_listed shows that just so many are loaded.
  claim every set in arrangement.order.sets {
    loaded = set.quantity - listed(left_behind, none, set.name)
    listed_firm(left_behind, none, set.name) == max(set.firm - loaded, 0)
  }

  prove every k, piece in arrangement.order.pieces {
    is_listed(
      left_behind,
      piece.name,
      none,
      piece.quantity,
      piece.firm,
      loose_loaded(arrangement.cargoes, k),
    )
  } by {
    piece_is_listed(report, arrangement, k)
  }

  prove every k, piece in arrangement.order.pieces {
    every c, carton in piece.cartons {
      loose_copies(report, piece.name, carton.name) == loose_loaded(arrangement.cargoes, k)
    }
  } by {
    loose_copies_add_up(report, arrangement, k, c)
  }

  prove every s, set in arrangement.order.sets {
    is_listed(
      left_behind,
      none,
      set.name,
      set.quantity,
      set.firm,
      count_sets(arrangement.loaded_sets, s),
    )
  } by {
    set_is_listed(report, arrangement, s)
  }
}

spec fn listed(left_behind: [LeftBehind], piece: Name?, set: Name?) -> Int {
  left_behind.sum(left => if left.piece == piece and left.set == set { left.quantity } else { 0 })
}

spec fn listed_firm(left_behind: [LeftBehind], piece: Name?, set: Name?) -> Int {
  left_behind.sum(left => if left.piece == piece and left.set == set {
    left.firm else 0
  } else {
    0
  })
}

// How many of a piece were ordered, loose or in sets, and aren't listed as left behind.
spec fn unlisted(report: Report, order: Order, piece: Piece) -> Int {
  opaque

  piece.quantity
    - listed(report.left_behind, piece.name, none)
    + order.sets.sum(
      set => (set.quantity - listed(report.left_behind, none, set.name))
        * members_named(set, piece.name)
    )
}

spec fn loose_copies(report: Report, piece: Str, carton: Str) -> Int {
  report.containers.sum(contents => set_copies(contents.sequence, none, none, piece, carton))
}

// The container at `home` has the cartons of each of this set's members, and the others have none
// of this set's.
spec fn is_set_in(report: Report, home: Int, pieces: [Piece], set: PieceSet, number: Int) -> Bool {
  every i, contents in report.containers {
    every piece in pieces {
      every carton in piece.cartons {
        set_copies(contents.sequence, set.name, number, piece.name, carton.name)
          == if i == home { members_named(set, piece.name) } else { 0 }
      }
    }
  }
}

spec fn set_copies(sequence: [Step], set: Name?, number: Int?, piece: Str, carton: Str) -> Int {
  sequence.count(
    step => step.set == set
      and step.set_number == number
      and step.piece == piece
      and step.carton == carton
  )
}

spec fn is_loose_or_ordered(report: Report, sets: [PieceSet], step: Step) -> Bool {
  number = step.set_number else return step.set is none
  any set in sets {
    step.set == set.name
      and 1 <= number <= set.quantity - listed(report.left_behind, none, set.name)
  }
}

// The container at `home` has one of each of this piece's cartons, and the others have none.
spec fn is_whole_in(report: Report, home: Int, piece: Piece, number: Int) -> Bool {
  every i, contents in report.containers {
    every carton in piece.cartons {
      copies(contents.sequence, piece.name, number, carton.name) == if i == home { 1 } else { 0 }
    }
  }
}

spec fn copies(sequence: [Step], piece: Str, number: Int, carton: Str) -> Int {
  sequence.count(step => step.piece == piece and step.number == number and step.carton == carton)
}

spec fn is_part_of_order(report: Report, order: Order, step: Step) -> Bool {
  any piece in order.pieces {
    piece.name == step.piece
      and piece.cartons.any(carton => carton.name == step.carton)
      and 1 <= step.number <= unlisted(report, order, piece)
  }
}
