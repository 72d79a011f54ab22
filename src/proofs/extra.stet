// Why counting each piece's first carton accounts for all of an answer's cartons.
part of extra

proof fn none_is_loaded(before: Arrangement, piece: Int) {
  claim if piece >= before.order.pieces.size {
    every held in before.cargoes { count_of(held.placements, piece, 0) == 0 }
  }
}

proof fn whole_pieces_were_added(answer: Answer, before: Arrangement, asked: Int) {
  spec was = before.order.pieces
  spec now = answer.arrangement.order.pieces

  require answer.extra.size == before.cargoes.size == answer.arrangement.cargoes.size
  require 0 <= asked < now.size, was.size <= now.size
  require every k in 0..was.size { was[k].cartons.size == now[k].cartons.size }
  require every i in 0..before.cargoes.size {
    gains(before.cargoes[i], answer.arrangement.cargoes[i], now.size, asked, answer.extra[i])
  }

  claim adds_just_the_extra(answer, before, now[asked].name)
}
