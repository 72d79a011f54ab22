// What makes one arrangement better than another, and the score by which a search compares them.
import ./arrangement { Arrangement, count_sets, loose_loaded }
import ./cargo { Cargo, Placement, reach_of, volume_of }
import ./order { Container, Piece, PieceSet, members_named }
import ./stack { Stack }

// A higher score is better. Its fields are compared in order.
pub data Score {
  firm_volume: Int,
  volume: Int,
  spare_containers: Int,  // empty ones, at the end of the list
  volume_before_last: Int,
  free_length: Int,  // at the door of the last container that's used
}

pub Score is Ordered

pub fn used_count(stacks: [Frozen<Stack>]) -> Size {
  (stacks.find_last_where(stack => stack.volume > 0) else return 0) + 1
}

pub fn score_of(stacks: [Frozen<Stack>], firm_volume: Int) -> Score {
  claim is_score(result, stack_fills(stacks)) and result.firm_volume == firm_volume

  used = used_count(stacks)
  volume = stacks.sum(stack => stack.volume)
  last = stacks[max(used - 1, 0)]
  used_length = last.placements.map(placement => placement.box.end_x()).max() else 0
  prove used_length == reach_of(last.placements)
  prove volume == total_volume(stack_fills(stacks))
  prove empty_at_end(stack_fills(stacks)) == stacks.size - used
  Score {
    firm_volume,
    volume,
    spare_containers: stacks.size - used,
    volume_before_last: volume - last.volume,
    free_length: last.container.length - used_length,
  }
}

pub fn firm_volume(arrangement: Arrangement) -> Int {
  claim result == firm_volume_of(arrangement)

  pieces = arrangement.order.pieces
  var volume = 0
  for index, piece in pieces {
    invariant volume == firm_in_pieces(arrangement, index)

    if piece.firm > 0 {
      volume += min(piece.firm, arrangement.loaded(index)) * piece.volume()
    }
  }

  for index, set in arrangement.order.sets {
    invariant volume == firm_in_pieces(arrangement, pieces.size) + firm_in_sets(arrangement, index)

    if set.firm == 0 { continue }
    volume += min(set.firm, arrangement.sets_loaded(index))
      * pieces.sum(piece => set.count_of(piece) * piece.volume())
  }

  volume
}

// The rule, as README.md gives it. It calls nothing that the search uses.

pub spec fn is_better(a: Arrangement, b: Arrangement) -> Bool {
  opaque

  if firm_volume_of(a) != firm_volume_of(b) { return firm_volume_of(a) > firm_volume_of(b) }
  fills_better(fills_of(a), fills_of(b))
}

// The first ones that are loaded count as the firm ones.
pub spec fn firm_volume_of(arrangement: Arrangement) -> Int {
  opaque

  firm_in_pieces(arrangement, arrangement.order.pieces.size)
    + firm_in_sets(arrangement, arrangement.order.sets.size)
}

spec fn firm_in_pieces(arrangement: Arrangement, end: Int) -> Int {
  piece = arrangement.order.pieces.get(end - 1) else return 0
  firm_in_pieces(arrangement, end - 1)
    + min(piece.firm, loose_loaded(arrangement.cargoes, end - 1)) * piece_volume(piece)
}

spec fn firm_in_sets(arrangement: Arrangement, end: Int) -> Int {
  set = arrangement.order.sets.get(end - 1) else return 0
  firm_in_sets(arrangement, end - 1)
    + min(set.firm, count_sets(arrangement.loaded_sets, end - 1)) * set_volume(
      set, arrangement.order.pieces,
    )
}

spec fn piece_volume(piece: Piece) -> Int {
  piece.cartons.sum(carton => carton.length * carton.width * carton.height)
}

spec fn set_volume(set: PieceSet, pieces: [Piece]) -> Int {
  pieces.sum(piece => members_named(set, piece.name) * piece_volume(piece))
}

spec fn fills_better(a: [Fill], b: [Fill]) -> Bool {
  if total_volume(a) != total_volume(b) { return total_volume(a) > total_volume(b) }
  if empty_at_end(a) != empty_at_end(b) { return empty_at_end(a) > empty_at_end(b) }
  if last_used(a).volume != last_used(b).volume { return last_used(a).volume < last_used(b).volume }
  last_used(a).free_length > last_used(b).free_length
}

// The two figures that a report gives for a container.
pub spec data Fill { volume: Int, free_length: Int }

pub spec fn fill_of(container: Container, placements: [Placement]) -> Fill {
  Fill { volume: volume_of(placements), free_length: container.length - reach_of(placements) }
}

pub spec fn fills_of(arrangement: Arrangement) -> [Fill] {
  opaque

  arrangement.cargoes.map(held => fill_of(held.container, held.placements))
}

spec fn total_volume(fills: [Fill]) -> Int { fills.sum(fill => fill.volume) }

spec fn empty_at_end(fills: [Fill]) -> Int {
  claim 0 <= result <= fills.size
  claim every i in fills.size - result..fills.size { fills[i].volume <= 0 }
  claim result == fills.size or fills[fills.size - result - 1].volume > 0

  last = fills.last() else return 0
  if last.volume > 0 { 0 } else { empty_at_end(fills[..fills.size - 1]) + 1 }
}

// If none is used, it's the first.
spec fn last_used(fills: [Fill]) -> Fill {
  fills.get(max(fills.size - empty_at_end(fills) - 1, 0)) else Fill { volume: 0, free_length: 0 }
}

// What ties a score to that rule.

pub spec fn stack_fills(stacks: [Frozen<Stack>]) -> [Fill] {
  opaque

  stacks.map(stack => fill_of(stack.container, stack.placements))
}

pub spec fn is_score_of(score: Score, arrangement: Arrangement) -> Bool {
  opaque

  score.firm_volume == firm_volume_of(arrangement) and is_score(score, fills_of(arrangement))
}

pub spec fn is_score(score: Score, fills: [Fill]) -> Bool {
  opaque

  score.volume == total_volume(fills)
    and score.spare_containers == empty_at_end(fills)
    and score.volume_before_last == total_volume(fills) - last_used(fills).volume
    and score.free_length == last_used(fills).free_length
}

pub proof fn higher_means_better(a: Arrangement, a_score: Score, b: Arrangement, b_score: Score) {
  about is_score_of(a_score, a), is_score_of(b_score, b)

  require is_score_of(a_score, a), is_score_of(b_score, b)

  claim (a_score > b_score) == is_better(a, b)
}

pub proof fn sequence_is_ignored(container: Container, a: [Placement], b: [Placement]) {
  claim if is_permutation(a, b) { fill_of(container, a) == fill_of(container, b) }
}

// What must never happen: a salesperson is sent an improvement that ships less of what's sold, or
// that ships less without shipping more of that.
pub proof fn better_never_loads_less(a: Arrangement, b: Arrangement) {
  require is_better(a, b)
  claim firm_volume_of(a) >= firm_volume_of(b)
  claim firm_volume_of(a) > firm_volume_of(b)
    or a.cargoes.sum(held => volume_of(held.placements))
      >= b.cargoes.sum(held => volume_of(held.placements))

  // The fills' volumes are the cargoes' own.
  volumes_add_up(a.cargoes)
  volumes_add_up(b.cargoes)
}

proof fn volumes_add_up(cargoes: [Cargo]) {
  claim total_volume(cargoes.map(held => fill_of(held.container, held.placements)))
    == cargoes.sum(held => volume_of(held.placements))
}
