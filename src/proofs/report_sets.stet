// Why a report puts each set in one container, and lists exactly what isn't loaded.
part of report

spec fn is_listed(
  left_behind: [LeftBehind],
  piece: Name?,
  set: Name?,
  quantity: Int,
  firm: Int,
  loaded: Int,
) -> Bool {
  listed(left_behind, piece, set) == quantity - loaded
    and listed_firm(left_behind, piece, set) == max(firm - loaded, 0)
}

// Only the entry at `at` is about this piece or set.
proof fn one_entry_counts(all: [LeftBehind], at: Int, piece: Name?, set: Name?, end: Int) {
  spec shown = all[..end].filter(left => left.quantity > 0)

  require 0 <= at < all.size, 0 <= end <= all.size
  require every k, left in all { (left.piece == piece and left.set == set) == (k == at) }
  decreases end

  claim if at < end and all[at].quantity > 0 {
    listed(shown, piece, set) == all[at].quantity
      and listed_firm(shown, piece, set) == (all[at].firm else 0)
  } else {
    listed(shown, piece, set) == 0 and listed_firm(shown, piece, set) == 0
  }

  if end > 0 { one_entry_counts(all, at, piece, set, end - 1) }
}

proof fn piece_has_its_entry(all: [LeftBehind], arranged: Arrangement, k: Int) {
  spec piece = arranged.order.pieces[k]

  require has_every_entry(all, arranged), 0 <= k < arranged.order.pieces.size

  claim is_listed(
    all.filter(left => left.quantity > 0),
    piece.name,
    none,
    piece.quantity,
    piece.firm,
    loose_loaded(arranged.cargoes, k),
  )

  one_entry_counts(all, k, piece.name, none, all.size)
}

proof fn set_has_its_entry(all: [LeftBehind], arranged: Arrangement, s: Int) {
  spec set = arranged.order.sets[s]
  spec first = arranged.order.pieces.size

  require has_every_entry(all, arranged), 0 <= s < arranged.order.sets.size

  claim is_listed(
    all.filter(left => left.quantity > 0),
    none,
    set.name,
    set.quantity,
    set.firm,
    count_sets(arranged.loaded_sets, s),
  )

  one_entry_counts(all, first + s, none, set.name, all.size)
}

proof fn piece_is_listed(report: Report, arranged: Arrangement, k: Int) {
  spec piece = arranged.order.pieces[k]

  require lists_the_rest(report.left_behind, arranged), 0 <= k < arranged.order.pieces.size

  claim is_listed(
    report.left_behind,
    piece.name,
    none,
    piece.quantity,
    piece.firm,
    loose_loaded(arranged.cargoes, k),
  )

  prove every all: List<LeftBehind> {
    if has_every_entry(all, arranged)
        and report.left_behind == all.filter(left => left.quantity > 0) {
      is_listed(
        report.left_behind,
        piece.name,
        none,
        piece.quantity,
        piece.firm,
        loose_loaded(arranged.cargoes, k),
      )
    }
  } by {
    piece_has_its_entry(all, arranged, k)
  }
}

proof fn set_is_listed(report: Report, arranged: Arrangement, s: Int) {
  spec set = arranged.order.sets[s]

  require lists_the_rest(report.left_behind, arranged), 0 <= s < arranged.order.sets.size

  claim is_listed(
    report.left_behind,
    none,
    set.name,
    set.quantity,
    set.firm,
    count_sets(arranged.loaded_sets, s),
  )

  prove every all: List<LeftBehind> {
    if has_every_entry(all, arranged)
        and report.left_behind == all.filter(left => left.quantity > 0) {
      is_listed(
        report.left_behind,
        none,
        set.name,
        set.quantity,
        set.firm,
        count_sets(arranged.loaded_sets, s),
      )
    }
  } by {
    set_has_its_entry(all, arranged, s)
  }
}

proof fn unlisted_sets_add_up(report: Report, arranged: Arrangement, piece: Str, end: Int) {
  spec sets = arranged.order.sets

  require lists_the_rest(report.left_behind, arranged), 0 <= end <= sets.size
  decreases end

  claim sets[..end].sum(
    set => (set.quantity - listed(report.left_behind, none, set.name)) * members_named(set, piece)
  )
    == range_list(0, end)
      .sum(s => count_sets(arranged.loaded_sets, s) * members_named(sets[s], piece))

  if end > 0 {
    unlisted_sets_add_up(report, arranged, piece, end - 1)
    set_is_listed(report, arranged, end - 1)
  }
}

proof fn unlisted_are_loaded(report: Report, arranged: Arrangement, k: Int) {
  require lists_the_rest(report.left_behind, arranged), 0 <= k < arranged.order.pieces.size
  claim unlisted(report, arranged.order, arranged.order.pieces[k])
    == total_loaded(arranged.cargoes, k)

  piece_is_listed(report, arranged, k)
  arrangement.pieces_add_up(arranged, k)
  unlisted_sets_add_up(report, arranged, arranged.order.pieces[k].name, arranged.order.sets.size)
}

// Where the set with this number is among the loaded sets.
spec fn index_of(loaded_sets: [LoadedSet], set: Int, number: Int) -> Int {
  claim if 1 <= number <= count_sets(loaded_sets, set) {
    0 <= result < loaded_sets.size
      and loaded_sets[result].set == set
      and count_sets(loaded_sets[..result], set) + 1 == number
  }

  if loaded_sets.is_empty() { return 0 }
  earlier = loaded_sets[..loaded_sets.size - 1]
  if number > count_sets(earlier, set) { earlier.size } else { index_of(earlier, set, number) }
}

proof fn set_numbers_grow(loaded_sets: [LoadedSet], k: Int, end: Int) {
  require 0 <= k < end <= loaded_sets.size
  claim 0
    <= count_sets(loaded_sets[..k], loaded_sets[k].set)
    < count_sets(loaded_sets[..end], loaded_sets[k].set)
}

// Whether a reply gives this name and number to the loaded set at `k`, or none to loose cartons.
spec fn is_label(arranged: Arrangement, k: Int?, name: Name?, number: Int?) -> Bool {
  index = k else return name is none and number is none
  loaded = arranged.loaded_sets.get(index) else return false
  set = arranged.order.sets.get(loaded.set) else return false
  name == set.name and number == count_sets(arranged.loaded_sets[..index], loaded.set) + 1
}

proof fn labels_tell_apart(
  step: Step,
  arranged: Arrangement,
  p: Placement,
  k: Int?,
  name: Name?,
  number: Int?,
) {
  require names_its_set(step, arranged, p), is_label(arranged, k, name, number)
  claim (step.set == name and step.set_number == number) == (p.loaded_set == k)

  if k is some(asked) and p.loaded_set is some(own) {
    if own < asked { set_numbers_grow(arranged.loaded_sets, own, asked) }
    if asked < own { set_numbers_grow(arranged.loaded_sets, asked, own) }
  }
}

proof fn copies_follow_labels(
  contents: Contents,
  arranged: Arrangement,
  i: Int,
  k: Int?,
  name: Name?,
  number: Int?,
  piece: Int,
  carton: Int,
  turns: Int,
) {
  spec ordered = arranged.order.pieces[piece]
  spec placements = arranged.cargoes[i].placements

  require 0 <= i < arranged.cargoes.size, describes_cargo(contents, arranged, i)
  require is_label(arranged, k, name, number),
    is_carton(arranged, piece, carton),
    0 <= turns <= placements.size
  decreases turns

  claim set_copies(
    contents.sequence[..turns],
    name,
    number,
    ordered.name,
    ordered.cartons[carton].name,
  ) == count_in_set(placements[..turns], k, piece, carton)

  if turns > 0 {
    copies_follow_labels(contents, arranged, i, k, name, number, piece, carton, turns - 1)
    names_tell_apart(contents.sequence[turns - 1], arranged, placements[turns - 1], piece, carton)
    labels_tell_apart(
      contents.sequence[turns - 1],
      arranged,
      placements[turns - 1],
      k,
      name,
      number,
    )
  }
}

proof fn set_has_a_home(report: Report, arranged: Arrangement, s: Int, number: Int) {
  spec pieces = arranged.order.pieces
  spec set = arranged.order.sets[s]

  require describes(report, arranged), 0 <= s < arranged.order.sets.size
  require 1 <= number <= count_sets(arranged.loaded_sets, s)

  claim any home in 0..report.containers.size { is_set_in(report, home, pieces, set, number) }

  k = index_of(arranged.loaded_sets, s, number)
  home = arranged.loaded_sets[k].container
  prove every i, contents in report.containers {
    every piece in 0..pieces.size {
      every carton in 0..pieces[piece].cartons.size {
        set_copies(
          contents.sequence,
          set.name,
          number,
          pieces[piece].name,
          pieces[piece].cartons[carton].name,
        ) == if i == home { members_named(set, pieces[piece].name) } else { 0 }
      }
    }
  } by {
    copies_follow_labels(
      contents, arranged, i, k, set.name, number, piece, carton, contents.sequence.size,
    )
    arrangement.set_is_at_home(arranged, i, k, piece, carton)
  }

  prove is_set_in(report, home, pieces, set, number)
}

proof fn set_was_ordered(report: Report, arranged: Arrangement, i: Int, turn: Int) {
  require describes(report, arranged)
  require 0 <= i < report.containers.size, 0 <= turn < report.containers[i].sequence.size
  claim is_loose_or_ordered(report, arranged.order.sets, report.containers[i].sequence[turn])

  if arranged.cargoes[i].placements[turn].loaded_set is some(k) {
    set_numbers_grow(arranged.loaded_sets, k, arranged.loaded_sets.size)
    set_is_listed(report, arranged, arranged.loaded_sets[k].set)
  }
}

proof fn loose_copies_add_up(report: Report, arranged: Arrangement, piece: Int, carton: Int) {
  spec ordered = arranged.order.pieces[piece]

  require describes(report, arranged), is_carton(arranged, piece, carton)

  claim loose_copies(report, ordered.name, ordered.cartons[carton].name)
    == loose_loaded(arranged.cargoes, piece)

  prove every i, contents in report.containers {
    set_copies(contents.sequence, none, none, ordered.name, ordered.cartons[carton].name)
      == count_in_set(arranged.cargoes[i].placements, none, piece, 0)
  } by {
    copies_follow_labels(
      contents, arranged, i, none, none, none, piece, carton, contents.sequence.size,
    )
    arrangement.loose_pieces_are_whole(arranged, i, piece, carton)
  }
}

proof fn one_number_has_one_rank(report: Report, arranged: Arrangement, i: Int, a: Int, b: Int) {
  spec steps = report.containers[i].sequence
  spec placements = arranged.cargoes[i].placements

  require describes(report, arranged),
    0 <= i < report.containers.size,
    0 <= a < steps.size,
    0 <= b < steps.size
  require steps[a].piece == steps[b].piece, steps[a].number == steps[b].number

  claim placements[a].loaded_set == placements[b].loaded_set

  (p, q) = (placements[a], placements[b])
  prove p.piece == q.piece
  cartons_keep_pace(arranged, p.piece, p.carton, i)
  place_is_that_of_first_carton(arranged, i, a)
  place_is_that_of_first_carton(arranged, i, b)
  ahead_grows(placements, rank_of(p) + 1, rank_of(q), p.piece, 0)
  ahead_grows(placements, rank_of(q) + 1, rank_of(p), p.piece, 0)
}

proof fn place_is_that_of_first_carton(arranged: Arrangement, i: Int, turn: Int) {
  spec placements = arranged.cargoes[i].placements
  spec p = placements[turn]

  require 0 <= i < arranged.cargoes.size, 0 <= turn < placements.size

  claim takes_place(placements, rank_of(p), p.piece, 0, place_of(placements, turn))

  place_is_its_ranks(placements, turn)
  arrangement.sets_keep_pace(arranged, i, rank_of(p), p.piece, p.carton)
}
