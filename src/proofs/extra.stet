// Why counting each piece's first carton accounts for all of an answer's cartons.
part of extra

proof fn none_is_loaded(before: Arrangement, piece: Int) {
  claim if piece >= before.order.pieces.size {
    every held in before.cargoes { count_in_set(held.placements, none, piece, 0) == 0 }
  }
}
