// Why the numbers in a report put each piece in one container.
part of report

// Within a container, a kind of carton takes the next numbers, once each.
proof fn numbers_run_on(
  contents: Contents,
  arrangement: Arrangement,
  i: Int,
  piece: Int,
  carton: Int,
  number: Int,
  turns: Int,
) {
  spec pieces = arrangement.order.pieces
  spec earlier = arrangement.cargoes[..i]
  spec held = arrangement.cargoes[i]

  require 0 <= i < arrangement.cargoes.size, describes_cargo(contents, arrangement, i)
  require 0 <= piece < pieces.size, 0 <= carton < pieces[piece].cartons.size
  require 0 <= turns <= held.placements.size
  decreases turns

  claim copies(
    contents.sequence[..turns],
    pieces[piece].name,
    number,
    pieces[piece].cartons[carton].name,
  )
    == Int(
      0
        < number - count_in(earlier, piece, carton)
        <= count_of(held.placements[..turns], piece, carton)
    )

  if turns > 0 {
    numbers_run_on(contents, arrangement, i, piece, carton, number, turns - 1)
  }
}

proof fn cartons_keep_pace(arrangement: Arrangement, piece: Int, carton: Int, end: Int) {
  require 0 <= piece < arrangement.order.pieces.size
  require 0 <= carton < arrangement.order.pieces[piece].cartons.size
  require 0 <= end <= arrangement.cargoes.size
  claim count_in(arrangement.cargoes[..end], piece, carton)
    == total_loaded(arrangement.cargoes[..end], piece)
}

proof fn loaded_grows(cargoes: [Cargo], piece: Int, i: Int, end: Int) {
  require 0 <= i < end <= cargoes.size
  claim total_loaded(cargoes[..i], piece) >= 0
  claim total_loaded(cargoes[..i], piece) + count_of(cargoes[i].placements, piece, 0)
    <= total_loaded(cargoes[..end], piece)
}

// The container that the piece with this number is in.
spec fn home_of(cargoes: [Cargo], piece: Int, number: Int) -> Int {
  claim if 1 <= number <= total_loaded(cargoes, piece) {
    0 <= result < cargoes.size and is_home(cargoes, piece, number, result)
  }

  if cargoes.is_empty() { return 0 }
  earlier = cargoes[..cargoes.size - 1]
  if number > total_loaded(earlier, piece) { earlier.size } else { home_of(earlier, piece, number) }
}

spec fn is_home(cargoes: [Cargo], piece: Int, number: Int, i: Int) -> Bool {
  0 <= i < cargoes.size
    and 0 < number - total_loaded(cargoes[..i], piece) <= count_of(cargoes[i].placements, piece, 0)
}

proof fn piece_has_a_home(report: Report, arrangement: Arrangement, piece: Int, number: Int) {
  require describes(report, arrangement), 0 <= piece < arrangement.order.pieces.size
  require 1 <= number <= total_loaded(arrangement.cargoes, piece)
  claim any home in 0..report.containers.size {
    is_whole_in(report, home, arrangement.order.pieces[piece], number)
  }

  (pieces, cargoes) = (arrangement.order.pieces, arrangement.cargoes)
  home = home_of(cargoes, piece, number)
  prove every i in 0..cargoes.size { is_home(cargoes, piece, number, i) == (i == home) } by {
    if i < home { loaded_grows(cargoes, piece, i, home) }
    if home < i { loaded_grows(cargoes, piece, home, i) }
  }

  prove every i in 0..cargoes.size {
    every carton in 0..pieces[piece].cartons.size {
      copies(
        report.containers[i].sequence,
        pieces[piece].name,
        number,
        pieces[piece].cartons[carton].name,
      ) == Int(i == home)
    }
  } by {
    numbers_run_on(
      report.containers[i],
      arrangement,
      i,
      piece,
      carton,
      number,
      cargoes[i].placements.size,
    )
    cartons_keep_pace(arrangement, piece, carton, i)
  }

  prove is_whole_in(report, home, pieces[piece], number)
}

proof fn step_was_ordered(report: Report, arrangement: Arrangement, i: Int, turn: Int) {
  require describes(report, arrangement)
  require 0 <= i < report.containers.size, 0 <= turn < report.containers[i].sequence.size
  claim is_part_of_order(report, arrangement.order, report.containers[i].sequence[turn])

  (pieces, cargoes) = (arrangement.order.pieces, arrangement.cargoes)
  p = cargoes[i].placements[turn]
  cartons_keep_pace(arrangement, p.piece, p.carton, i)
  loaded_grows(cargoes, p.piece, i, cargoes.size)
  prove count_of(cargoes[i].placements[..turn], p.piece, p.carton)
    < count_of(cargoes[i].placements, p.piece, p.carton)
}
