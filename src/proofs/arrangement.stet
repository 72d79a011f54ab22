// Why whole sets and whole pieces leave whole loose pieces, and how their counts add up.
part of arrangement

// Puts a container's cartons in order: those of each loaded set in turn, and then the loose ones.
pub spec fn rank_of(p: Placement) -> Int { p.loaded_set else 10_000 }

pub spec fn count_ahead(placements: [Placement], rank: Int, piece: Int, carton: Int) -> Int {
  placements.count(p => p.piece == piece and p.carton == carton and rank_of(p) < rank)
}

pub proof fn ranks_add_up(placements: [Placement], rank: Int, piece: Int, carton: Int) {
  claim count_ahead(placements, 0, piece, carton) == 0
  claim if 0 <= rank < 10_000 {
    count_ahead(placements, rank + 1, piece, carton)
      == count_ahead(placements, rank, piece, carton)
        + count_in_set(placements, rank, piece, carton)
  }

  claim count_ahead(placements, 10_000, piece, carton)
      + count_in_set(placements, none, piece, carton)
    == count_of(placements, piece, carton)
  claim count_ahead(placements, 10_001, piece, carton) == count_of(placements, piece, carton)
}

// How many of a piece the loaded set at `k` has in container `i`.
pub spec fn share_in(arrangement: Arrangement, i: Int, k: Int, piece: Str) -> Int {
  loaded = arrangement.loaded_sets.get(k) else return 0
  set = arrangement.order.sets.get(loaded.set) else return 0
  if loaded.container == i { members_named(set, piece) } else { 0 }
}

pub spec fn is_carton(arrangement: Arrangement, piece: Int, carton: Int) -> Bool {
  0 <= piece < arrangement.order.pieces.size
    and 0 <= carton < arrangement.order.pieces[piece].cartons.size
}

pub proof fn set_is_at_home(arrangement: Arrangement, i: Int, k: Int, piece: Int, carton: Int) {
  require 0 <= i < arrangement.cargoes.size, 0 <= k < 10_000, is_carton(arrangement, piece, carton)
  claim count_in_set(arrangement.cargoes[i].placements, k, piece, carton)
    == share_in(arrangement, i, k, arrangement.order.pieces[piece].name)
}

pub proof fn sets_keep_pace(arrangement: Arrangement, i: Int, rank: Int, piece: Int, carton: Int) {
  spec placements = arrangement.cargoes[i].placements

  require 0 <= i < arrangement.cargoes.size, 0 <= rank <= 10_001
  require is_carton(arrangement, piece, carton)
  decreases rank

  claim count_ahead(placements, rank, piece, carton) == count_ahead(placements, rank, piece, 0)

  ranks_add_up(placements, rank - 1, piece, carton)
  ranks_add_up(placements, rank - 1, piece, 0)
  if 0 < rank <= 10_000 {
    sets_keep_pace(arrangement, i, rank - 1, piece, carton)
    set_is_at_home(arrangement, i, rank - 1, piece, carton)
    set_is_at_home(arrangement, i, rank - 1, piece, 0)
  }
}

pub proof fn loose_pieces_are_whole(arrangement: Arrangement, i: Int, piece: Int, carton: Int) {
  spec placements = arrangement.cargoes[i].placements

  require 0 <= i < arrangement.cargoes.size, is_carton(arrangement, piece, carton)

  claim count_in_set(placements, none, piece, carton) == count_in_set(placements, none, piece, 0)

  sets_keep_pace(arrangement, i, 10_000, piece, carton)
  ranks_add_up(placements, 0, piece, carton)
  ranks_add_up(placements, 0, piece, 0)
}

pub proof fn loose_cartons_add_up(arrangement: Arrangement, piece: Int, carton: Int) {
  require is_carton(arrangement, piece, carton)
  claim arrangement.cargoes.sum(held => count_in_set(held.placements, none, piece, carton))
    == loose_loaded(arrangement.cargoes, piece)

  prove every i, held in arrangement.cargoes {
    count_in_set(held.placements, none, piece, carton)
      == count_in_set(held.placements, none, piece, 0)
  } by {
    loose_pieces_are_whole(arrangement, i, piece, carton)
  }
}

// How many of a piece these sets have in all.
pub spec fn total_in_sets(sets: [PieceSet], loaded_sets: [LoadedSet], piece: Str) -> Int {
  range_list(0, sets.size).sum(s => count_sets(loaded_sets, s) * members_named(sets[s], piece))
}

proof fn one_more_set(sets: [PieceSet], loaded_sets: [LoadedSet], k: Int, piece: Str) {
  require 0 <= k < loaded_sets.size, loaded_sets[k].set < sets.size
  claim total_in_sets(sets, loaded_sets[..k + 1], piece)
    == total_in_sets(sets, loaded_sets[..k], piece) + members_named(sets[loaded_sets[k].set], piece)

  sum_differs_at(
    range_list(0, sets.size),
    loaded_sets[k].set,
    s => count_sets(loaded_sets[..k + 1], s) * members_named(sets[s], piece),
    s => count_sets(loaded_sets[..k], s) * members_named(sets[s], piece),
  )
}

proof fn one_more_rank(arrangement: Arrangement, k: Int, piece: Int, end: Int) {
  spec cargoes = arrangement.cargoes[..end]

  require 0 <= k < 10_000, 0 <= end <= arrangement.cargoes.size, is_carton(arrangement, piece, 0)
  decreases end

  claim cargoes.sum(held => count_ahead(held.placements, k + 1, piece, 0))
    == cargoes.sum(held => count_ahead(held.placements, k, piece, 0))
      + if arrangement.loaded_sets.get(k) is some(loaded) and loaded.container < end {
        share_in(arrangement, loaded.container, k, arrangement.order.pieces[piece].name)
      } else {
        0
      }

  if end > 0 {
    one_more_rank(arrangement, k, piece, end - 1)
    ranks_add_up(arrangement.cargoes[end - 1].placements, k, piece, 0)
    set_is_at_home(arrangement, end - 1, k, piece, 0)
  }
}

proof fn sets_add_up(arrangement: Arrangement, rank: Int, piece: Int) {
  spec loaded_sets = arrangement.loaded_sets
  spec name = arrangement.order.pieces[piece].name

  require 0 <= rank <= 10_000, is_carton(arrangement, piece, 0)
  decreases rank

  claim arrangement.cargoes.sum(held => count_ahead(held.placements, rank, piece, 0))
    == total_in_sets(arrangement.order.sets, loaded_sets[..min(rank, loaded_sets.size)], name)

  if rank > 0 {
    sets_add_up(arrangement, rank - 1, piece)
    one_more_rank(arrangement, rank - 1, piece, arrangement.cargoes.size)
    if rank <= loaded_sets.size {
      one_more_set(arrangement.order.sets, loaded_sets, rank - 1, name)
    }
  }
}

pub proof fn pieces_add_up(arrangement: Arrangement, piece: Int) {
  require is_carton(arrangement, piece, 0)
  claim total_loaded(arrangement.cargoes, piece)
    == loose_loaded(arrangement.cargoes, piece) + total_in_sets(
      arrangement.order.sets,
      arrangement.loaded_sets,
      arrangement.order.pieces[piece].name,
    )

  sets_add_up(arrangement, 10_000, piece)
  prove every held in arrangement.cargoes {
    count_ahead(held.placements, 10_000, piece, 0) + count_in_set(held.placements, none, piece, 0)
      == count_of(held.placements, piece, 0)
  } by {
    ranks_add_up(held.placements, 0, piece, 0)
  }
}
