// Why the numbers in a report put each piece in one container.
part of report

// Whether the carton at turn `a` is numbered before the one at `b`.
spec fn is_ahead(placements: [Placement], a: Int, b: Int) -> Bool {
  p = placements.get(a) else return false
  q = placements.get(b) else return false
  rank_of(p) < rank_of(q) or (rank_of(p) == rank_of(q) and a < b)
}

spec fn is_by_set(placements: [Placement], turns: [Int]) -> Bool {
  is_permutation(turns, range_list(0, placements.size)) and every j in 0..turns.size {
    every i in 0..j { is_ahead(placements, turns[i], turns[j]) }
  }
}

spec fn is_kind(placements: [Placement], turn: Int, piece: Int, carton: Int) -> Bool {
  placements.get(turn) is some(p) and p.piece == piece and p.carton == carton
}

spec fn count_at(placements: [Placement], turns: [Int], piece: Int, carton: Int) -> Int {
  turns.count(turn => is_kind(placements, turn, piece, carton))
}

// How many of the cartons at these `turns` are of the same kind as the one at `own`, and ahead of
// it.
spec fn count_ahead_at(placements: [Placement], turns: [Int], own: Int) -> Int {
  p = placements.get(own) else return 0
  turns.count(
    turn => is_kind(placements, turn, p.piece, p.carton) and is_ahead(placements, turn, own)
  )
}

spec fn has_added(
  counts: [List<Int>],
  was: [List<Int>],
  placements: [Placement],
  turns: [Int],
) -> Bool {
  counts.size == was.size and every piece in 0..was.size {
    counts[piece].size == was[piece].size and every carton in 0..was[piece].size {
      counts[piece][carton] == was[piece][carton] + count_at(placements, turns, piece, carton)
    }
  }
}

proof fn turns_count_ahead(placements: [Placement], own: Int, end: Int) {
  spec p = placements[own]

  require 0 <= own < placements.size, 0 <= end <= placements.size
  decreases end

  claim count_ahead_at(placements, range_list(0, end), own)
    == count_ahead(placements[..end], rank_of(p), p.piece, p.carton)
      + count_in_set(placements[..min(own, end)], p.loaded_set, p.piece, p.carton)

  if end > 0 { turns_count_ahead(placements, own, end - 1) }
}

proof fn only_earlier_are_ahead(placements: [Placement], turns: [Int], k: Int, end: Int) {
  spec p = placements[turns[k]]

  require is_by_set(placements, turns), 0 <= k < turns.size, 0 <= end <= turns.size
  require 0 <= turns[k] < placements.size
  decreases end

  claim count_ahead_at(placements, turns[..end], turns[k])
    == count_at(placements, turns[..min(k, end)], p.piece, p.carton)

  if end > 0 { only_earlier_are_ahead(placements, turns, k, end - 1) }
}

// Counting the cartons set by set gives each its place.
proof fn counting_gives_place(placements: [Placement], turns: [Int], k: Int) {
  spec p = placements[turns[k]]

  require is_by_set(placements, turns), 0 <= k < turns.size, 0 <= turns[k] < placements.size

  claim place_of(placements, turns[k]) == count_at(placements, turns[..k], p.piece, p.carton) + 1

  only_earlier_are_ahead(placements, turns, k, turns.size)
  turns_count_ahead(placements, turns[k], placements.size)
}

// Whether the cartons of this rank take this place among those of their kind.
spec fn takes_place(
  placements: [Placement],
  rank: Int,
  piece: Int,
  carton: Int,
  place: Int,
) -> Bool {
  count_ahead(placements, rank, piece, carton)
    < place
    <= count_ahead(placements, rank + 1, piece, carton)
}

proof fn ahead_grows(placements: [Placement], low: Int, high: Int, piece: Int, carton: Int) {
  claim if low <= high {
    count_ahead(placements, low, piece, carton) <= count_ahead(placements, high, piece, carton)
  }
}

proof fn place_is_its_ranks(placements: [Placement], turn: Int) {
  spec p = placements[turn]

  require 0 <= turn < placements.size

  claim takes_place(placements, rank_of(p), p.piece, p.carton, place_of(placements, turn))
  claim 1 <= place_of(placements, turn) <= count_of(placements, p.piece, p.carton)

  prove count_in_set(placements[..turn], p.loaded_set, p.piece, p.carton)
    < count_in_set(placements, p.loaded_set, p.piece, p.carton)
}

// The rank below `end` that takes this place.
spec fn rank_at(placements: [Placement], piece: Int, carton: Int, place: Int, end: Int) -> Int {
  decreases end
  claim if end > 0
      and count_ahead(placements, 0, piece, carton)
        < place
        <= count_ahead(placements, end, piece, carton) {
    0 <= result < end and takes_place(placements, result, piece, carton, place)
  }

  if end <= 1 or place > count_ahead(placements, end - 1, piece, carton) {
    end - 1
  } else {
    rank_at(placements, piece, carton, place, end - 1)
  }
}

// How many of the first `turns` cartons are of this kind, and have this place.
spec fn takers(placements: [Placement], piece: Int, carton: Int, place: Int, turns: Int) -> Int {
  p = placements.get(turns - 1) else return 0
  takers(placements, piece, carton, place, turns - 1)
    + Int(p.piece == piece and p.carton == carton and place_of(placements, turns - 1) == place)
}

// Within a set, or among the loose ones, a kind of carton takes the next places, once each.
proof fn places_run_on(
  placements: [Placement],
  loaded_set: Int?,
  piece: Int,
  carton: Int,
  place: Int,
  turns: Int,
) {
  spec rank = loaded_set else 10_000

  require 0 <= turns <= placements.size, loaded_set != 10_000
  require takes_place(placements, rank, piece, carton, place)
  decreases turns

  claim takers(placements, piece, carton, place, turns) == Int(
    place - count_ahead(placements, rank, piece, carton)
      <= count_in_set(placements[..turns], loaded_set, piece, carton)
  )

  if turns > 0 {
    places_run_on(placements, loaded_set, piece, carton, place, turns - 1)
    place_is_its_ranks(placements, turns - 1)
  }
}

proof fn no_place_is_outside(
  placements: [Placement],
  piece: Int,
  carton: Int,
  place: Int,
  turns: Int,
) {
  require 0 <= turns <= placements.size, not 0 < place <= count_of(placements, piece, carton)
  decreases turns
  claim takers(placements, piece, carton, place, turns) == 0

  if turns > 0 {
    no_place_is_outside(placements, piece, carton, place, turns - 1)
    place_is_its_ranks(placements, turns - 1)
  }
}

proof fn each_place_is_taken_once(placements: [Placement], piece: Int, carton: Int, place: Int) {
  claim takers(placements, piece, carton, place, placements.size)
    == Int(0 < place <= count_of(placements, piece, carton))

  if 0 < place <= count_of(placements, piece, carton) {
    rank = rank_at(placements, piece, carton, place, 10_001)
    arrangement.ranks_add_up(placements, rank, piece, carton)
    if rank == 10_000 {
      places_run_on(placements, none, piece, carton, place, placements.size)
    } else {
      places_run_on(placements, rank, piece, carton, place, placements.size)
    }
  } else {
    no_place_is_outside(placements, piece, carton, place, placements.size)
  }
}

proof fn numbers_follow_places(
  contents: Contents,
  arranged: Arrangement,
  i: Int,
  piece: Int,
  carton: Int,
  number: Int,
  turns: Int,
) {
  spec ordered = arranged.order.pieces[piece]
  spec placements = arranged.cargoes[i].placements

  require 0 <= i < arranged.cargoes.size, describes_cargo(contents, arranged, i)
  require is_carton(arranged, piece, carton), 0 <= turns <= placements.size
  decreases turns

  claim copies(contents.sequence[..turns], ordered.name, number, ordered.cartons[carton].name)
    == takers(
      placements,
      piece,
      carton,
      number - count_in(arranged.cargoes[..i], piece, carton),
      turns,
    )

  if turns > 0 {
    numbers_follow_places(contents, arranged, i, piece, carton, number, turns - 1)
    names_tell_apart(contents.sequence[turns - 1], arranged, placements[turns - 1], piece, carton)
  }
}

proof fn names_tell_apart(
  step: Step,
  arranged: Arrangement,
  p: Placement,
  piece: Int,
  carton: Int,
) {
  spec ordered = arranged.order.pieces[piece]

  require is_carton(arranged, piece, carton), describes_carton(step, arranged.order.pieces, p)

  claim (step.piece == ordered.name and step.carton == ordered.cartons[carton].name)
    == (p.piece == piece and p.carton == carton)
}

proof fn cartons_keep_pace(arrangement: Arrangement, piece: Int, carton: Int, end: Int) {
  require 0 <= piece < arrangement.order.pieces.size
  require 0 <= carton < arrangement.order.pieces[piece].cartons.size
  require 0 <= end <= arrangement.cargoes.size
  claim count_in(arrangement.cargoes[..end], piece, carton)
    == total_loaded(arrangement.cargoes[..end], piece)
}

proof fn loaded_grows(cargoes: [Cargo], piece: Int, i: Int, end: Int) {
  require 0 <= i < end <= cargoes.size
  claim total_loaded(cargoes[..i], piece) >= 0
  claim total_loaded(cargoes[..i], piece) + count_of(cargoes[i].placements, piece, 0)
    <= total_loaded(cargoes[..end], piece)
}

// The container that the piece with this number is in.
spec fn home_of(cargoes: [Cargo], piece: Int, number: Int) -> Int {
  claim if 1 <= number <= total_loaded(cargoes, piece) {
    0 <= result < cargoes.size and is_home(cargoes, piece, number, result)
  }

  if cargoes.is_empty() { return 0 }
  earlier = cargoes[..cargoes.size - 1]
  if number > total_loaded(earlier, piece) { earlier.size } else { home_of(earlier, piece, number) }
}

spec fn is_home(cargoes: [Cargo], piece: Int, number: Int, i: Int) -> Bool {
  0 <= i < cargoes.size
    and 0 < number - total_loaded(cargoes[..i], piece) <= count_of(cargoes[i].placements, piece, 0)
}

proof fn piece_has_a_home(report: Report, arrangement: Arrangement, piece: Int, number: Int) {
  require describes(report, arrangement), 0 <= piece < arrangement.order.pieces.size
  require 1 <= number <= total_loaded(arrangement.cargoes, piece)
  claim any home in 0..report.containers.size {
    is_whole_in(report, home, arrangement.order.pieces[piece], number)
  }

  (pieces, cargoes) = (arrangement.order.pieces, arrangement.cargoes)
  home = home_of(cargoes, piece, number)
  prove every i in 0..cargoes.size { is_home(cargoes, piece, number, i) == (i == home) } by {
    if i < home { loaded_grows(cargoes, piece, i, home) }
    if home < i { loaded_grows(cargoes, piece, home, i) }
  }

  prove every i in 0..cargoes.size {
    every carton in 0..pieces[piece].cartons.size {
      copies(
        report.containers[i].sequence,
        pieces[piece].name,
        number,
        pieces[piece].cartons[carton].name,
      ) == Int(i == home)
    }
  } by {
    each_place_is_taken_once(
      cargoes[i].placements,
      piece,
      carton,
      number - count_in(cargoes[..i], piece, carton),
    )
    numbers_follow_places(
      report.containers[i],
      arrangement,
      i,
      piece,
      carton,
      number,
      cargoes[i].placements.size,
    )
    cartons_keep_pace(arrangement, piece, carton, i)
  }

  prove is_whole_in(report, home, pieces[piece], number)
}

proof fn step_was_ordered(report: Report, arrangement: Arrangement, i: Int, turn: Int) {
  require describes(report, arrangement)
  require 0 <= i < report.containers.size, 0 <= turn < report.containers[i].sequence.size
  claim is_part_of_order(report, arrangement.order, report.containers[i].sequence[turn])

  (pieces, cargoes) = (arrangement.order.pieces, arrangement.cargoes)
  p = cargoes[i].placements[turn]
  cartons_keep_pace(arrangement, p.piece, p.carton, i)
  loaded_grows(cargoes, p.piece, i, cargoes.size)
  place_is_its_ranks(cargoes[i].placements, turn)
  unlisted_are_loaded(report, arrangement, p.piece)
}
