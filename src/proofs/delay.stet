// Why no other sequence lets the crew load more before the first late carton.
part of delay

spec fn all_must_wait(waiting: [Placement], is_late: [Bool]) -> Bool {
  every k, p in waiting {
    is_late_carton(p, is_late) or any j in 0..k { waiting[j].box.must_precede(p.box) }
  }
}

// Each one follows a late one, or another that has to wait.
proof fn waits_in_any_sequence(other: Cargo, waiting: [Placement], is_late: [Bool], k: Int) {
  require all_must_wait(waiting, is_late), every p in waiting { other.placements.has(p) }
  require 0 <= k <= waiting.size
  decreases k

  claim every j in 0..k {
    every i in 0..head_start(other.placements, is_late) { other.placements[i] != waiting[j] }
  }

  if k > 0 { waits_in_any_sequence(other, waiting, is_late, k - 1) }
}

proof fn none_starts_better(
  other: Cargo,
  ready: [Placement],
  waiting: [Placement],
  is_late: [Bool],
) {
  spec early = head_start(other.placements, is_late)

  require all_must_wait(waiting, is_late), is_permutation(other.placements, ready + waiting)

  claim early <= ready.size

  waits_in_any_sequence(other, waiting, is_late, waiting.size)
  prove other.placements[..early].count(p => not waiting.has(p)) == early
  prove other.placements.count(p => not waiting.has(p)) >= early
  prove waiting.count(p => not waiting.has(p)) == 0
}

// No carton is in a cargo twice, so the next one may be taken or left.
proof fn order_is_kept(held: Cargo, turn: Int, taken: [Placement]) {
  spec done = held.placements[..turn]
  spec next = held.placements[turn]

  require 0 <= turn < held.placements.size, keeps_order(taken, done)

  claim keeps_order(taken, held.placements[..turn + 1])
  claim keeps_order(taken + [next], held.placements[..turn + 1])

  prove every p in done { p != next }
  filter_same(done, p => taken.has(p), p => (taken + [next]).has(p))
}

spec fn has_same_cartons(after: Arrangement, before: Arrangement) -> Bool {
  after.order == before.order
    and after.loaded_sets == before.loaded_sets
    and after.cargoes.size == before.cargoes.size
    and every i, held in before.cargoes {
      is_permutation(after.cargoes[i].placements, held.placements)
    }
}

proof fn contents_are_kept(
  now: Report,
  was: Report,
  after: Arrangement,
  before: Arrangement,
  i: Int,
) {
  spec new_cartons = after.cargoes[i].placements
  spec old_cartons = before.cargoes[i].placements

  require has_same_cartons(after, before), 0 <= i < before.cargoes.size
  require report.describes(now, after), report.describes(was, before)

  claim has_same_contents(now.containers[i], was.containers[i])

  permutation_has_same_items(new_cartons, old_cartons)
  prove every k in 0..old_cartons.size {
    any j in 0..new_cartons.size { new_cartons[j] == old_cartons[k] }
  }
}

proof fn rest_is_kept(now: Report, was: Report, after: Arrangement, before: Arrangement) {
  require has_same_cartons(after, before)
  require report.describes(now, after), report.describes(was, before)
  claim now.left_behind == was.left_behind

  prove every piece in 0..before.order.pieces.size {
    loose_loaded(after.cargoes, piece) == loose_loaded(before.cargoes, piece)
  } by {
    loose_ones_are_kept(after.cargoes, before.cargoes, piece)
  }
}

proof fn loose_ones_are_kept(after: [Cargo], before: [Cargo], piece: Int) {
  require after.size == before.size
  require every i, held in before { is_permutation(after[i].placements, held.placements) }
  decreases before.size

  claim loose_loaded(after, piece) == loose_loaded(before, piece)

  if before.size > 0 {
    spec last = before.size - 1
    loose_ones_are_kept(after[..last], before[..last], piece)
    permutation_filter(
      after[last].placements,
      before[last].placements,
      p => p.piece == piece and p.carton == 0 and p.loaded_set is none,
    )
  }
}
