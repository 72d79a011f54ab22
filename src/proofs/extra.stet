// Why counting each piece's first carton accounts for all of an answer's cartons.
part of extra

proof fn none_is_loaded(before: Arrangement, piece: Int) {
  claim if piece >= before.order.pieces.size {
    every held in before.cargoes { count_in_set(held.placements, none, piece, 0) == 0 }
  }
}

proof fn whole_pieces_were_added(
  answer: Answer,
  before: Arrangement,
  question: Question,
  shares: [Int],
  is_loose: Bool,
) {
  spec was = before.order.pieces
  spec now = answer.arrangement.order.pieces

  require answer.extra.size == before.cargoes.size == answer.arrangement.cargoes.size
  require was.size <= now.size == shares.size,
    is_loose == (question.set is none),
    has_one_subject(question)
  require every k in 0..was.size { was[k].cartons.size == now[k].cartons.size }
  require every k, piece in now { shares[k] == asked_share(before.order, question, piece.name) }
  require every i, extra in answer.extra {
    gains(
      before.cargoes[i].placements,
      answer.arrangement.cargoes[i].placements,
      extra,
      shares,
      is_loose,
    )
  }

  claim adds_just_the_extra(answer, before, question)
}
