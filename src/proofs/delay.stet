// Why no other sequence lets the crew load more before the first late carton.
part of delay

spec fn all_must_wait(waiting: [Placement], is_late: [Bool]) -> Bool {
  every k, p in waiting {
    is_late_carton(p, is_late) or any j in 0..k { waiting[j].box.must_precede(p.box) }
  }
}

// Each one follows a late one, or another that has to wait.
proof fn waits_in_any_sequence(other: Cargo, waiting: [Placement], is_late: [Bool], k: Int) {
  require all_must_wait(waiting, is_late), every p in waiting { other.placements.has(p) }
  require 0 <= k <= waiting.size
  decreases k

  claim every j in 0..k {
    every i in 0..head_start(other.placements, is_late) { other.placements[i] != waiting[j] }
  }

  if k > 0 { waits_in_any_sequence(other, waiting, is_late, k - 1) }
}

proof fn none_starts_better(
  other: Cargo,
  ready: [Placement],
  waiting: [Placement],
  is_late: [Bool],
) {
  spec early = head_start(other.placements, is_late)

  require all_must_wait(waiting, is_late), is_permutation(other.placements, ready + waiting)

  claim early <= ready.size

  waits_in_any_sequence(other, waiting, is_late, waiting.size)
  prove other.placements[..early].count(p => not waiting.has(p)) == early
  prove other.placements.count(p => not waiting.has(p)) >= early
  prove waiting.count(p => not waiting.has(p)) == 0
  prove (ready + waiting).count(p => not waiting.has(p)) <= ready.size
  permutation_filter(other.placements, ready + waiting, p => not waiting.has(p))
}

// No carton is in a cargo twice, so the next one may be taken or left.
proof fn order_is_kept(held: Cargo, turn: Int, taken: [Placement]) {
  spec done = held.placements[..turn]
  spec next = held.placements[turn]

  require 0 <= turn < held.placements.size, keeps_order(taken, done)

  claim keeps_order(taken, held.placements[..turn + 1])
  claim keeps_order(taken + [next], held.placements[..turn + 1])

  prove every p in done { p != next }
  prove not taken.has(next)
  prove held.placements[..turn + 1] == done + [next]
  filter_same(done, p => taken.has(p), p => (taken + [next]).has(p))
  filter_join(done, [next], p => taken.has(p))
  filter_join(done, [next], p => (taken + [next]).has(p))
}
