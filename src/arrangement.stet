// An order together with what goes in each of its containers. Clients are only ever shown an
// Arrangement, and one can only be made by `check`.
import ./cargo { Cargo, Placement }
import ./geometry { Cuboid }
import ./order { Carton, Order, Orientation, Piece, has_clear_names }

pub type Arrangement { pub readonly order: Order, pub readonly cargoes: List<Cargo> }
  claim matches_order(@order, @cargoes)

// Returns none if the cargoes aren't whole pieces of this order, in its containers, or if a reply
// couldn't tell the order's pieces and cartons apart.
pub fn check(take order: Order, take cargoes: List<Cargo>) -> Arrangement? {
  claim (result is not none) == matches_order(order, cargoes)
  claim if result is some(checked) { checked.order == order and checked.cargoes == cargoes }

  if not order.check_names() or cargoes.size != order.containers.size { return none }
  for i, held in cargoes {
    if held.container != order.containers[i] { return none }
    if not held.placements.all(placement => is_from(order.pieces, placement)) { return none }
    if not check_pieces(order.pieces, held.placements) { return none }
  }

  for index, piece in order.pieces {
    if cargoes.sum(held => count_pieces(held.placements, index)) > piece.quantity { return none }
  }

  Arrangement { order, cargoes }
}

pub fn Arrangement.loaded(self, piece: Size) -> Int {
  claim result == total_loaded(@cargoes, piece)

  @cargoes.sum(held => count_pieces(held.placements, piece))
}

pub fn Arrangement.left_behind(self, piece: Size) -> Int {
  require piece < @order.pieces.size
  claim result >= 0

  // Every carton that was ordered is either in a container or part of what's left behind.
  claim every carton in 0..@order.pieces[piece].cartons.size {
    @cargoes.sum(held => count_of(held.placements, piece, carton)) + result
      == @order.pieces[piece].quantity
  }

  @order.pieces[piece].quantity - @loaded(piece)
}

pub fn Arrangement.carton_count(self) -> Int { @cargoes.sum(held => held.placements.size) }

// Each whole piece has exactly one first carton.
pub fn count_pieces(placements: [Placement], piece: Size) -> Int {
  placements.count(placement => placement.piece == piece and placement.carton == 0)
}

fn is_from(pieces: [Piece], placement: Placement) -> Bool {
  claim result == is_as_ordered(pieces, placement)

  piece = pieces.get(placement.piece) else return false
  carton = piece.cartons.get(placement.carton) else return false
  box = placement.box
  carton.orientations.has(placement.orientation)
    and geometry.turned(carton, placement.orientation).at(box.x, box.y, box.z) == box
    and placement.weight == carton.weight
    and placement.max_load == carton.max_load
    and placement.min_support == carton.min_support
}

fn check_pieces(pieces: [Piece], placements: [Placement]) -> Bool {
  claim result == has_whole_pieces(pieces, placements)

  for index, piece in pieces {
    expected = count_pieces(placements, index)
    for carton in 1..piece.cartons.size {
      found = placements.count(placement => placement.piece == index and placement.carton == carton)
      if found != expected { return false }
    }
  }

  true
}

// The rules. They call nothing that the check or the packer uses.

pub spec fn matches_order(order: Order, cargoes: [Cargo]) -> Bool {
  has_clear_names(order.pieces)
    and cargoes.size == order.containers.size
    and (every i in 0..cargoes.size { cargoes[i].container == order.containers[i] })
    and (every held in cargoes {
      every p in held.placements { is_as_ordered(order.pieces, p) }
    })
    and (every held in cargoes { has_whole_pieces(order.pieces, held.placements) })
    and (every i in 0..order.pieces.size { total_loaded(cargoes, i) <= order.pieces[i].quantity })
}

spec fn is_as_ordered(pieces: [Piece], p: Placement) -> Bool {
  if p.piece >= pieces.size or p.carton >= pieces[p.piece].cartons.size { return false }
  carton = pieces[p.piece].cartons[p.carton]
  carton.orientations.has(p.orientation)
    and has_shape(p.box, carton, p.orientation)
    and p.weight == carton.weight
    and p.max_load == carton.max_load
    and p.min_support == carton.min_support
}

spec fn has_shape(box: Cuboid, carton: Carton, orientation: Orientation) -> Bool {
  sides = match orientation {
    :lwh => (box.length, box.width, box.height)
    :wlh => (box.width, box.length, box.height)
    :lhw => (box.length, box.height, box.width)
    :hlw => (box.width, box.height, box.length)
    :whl => (box.height, box.length, box.width)
    :hwl => (box.height, box.width, box.length)
  }

  sides == (carton.length, carton.width, carton.height)
}

spec fn has_whole_pieces(pieces: [Piece], placements: [Placement]) -> Bool {
  every piece in 0..pieces.size {
    every carton in 0..pieces[piece].cartons.size {
      count_of(placements, piece, carton) == count_of(placements, piece, 0)
    }
  }
}

pub spec fn total_loaded(cargoes: [Cargo], piece: Int) -> Int {
  cargoes.sum(held => count_of(held.placements, piece, 0))
}

pub spec fn count_of(placements: [Placement], piece: Int, carton: Int) -> Int {
  placements.count(p => p.piece == piece and p.carton == carton)
}

// What must never happen: a headboard arrives in a container that has no rails for it.
pub proof fn no_carton_travels_alone(
  arrangement: Arrangement,
  held: Cargo,
  p: Placement,
  other: Size,
) {
  require arrangement.cargoes.has(held), held.placements.has(p)
  claim p.piece < arrangement.order.pieces.size
  claim if other < arrangement.order.pieces[p.piece].cartons.size {
    any q in held.placements { q.piece == p.piece and q.carton == other }
  }

  prove count_of(held.placements, p.piece, p.carton) > 0
  prove if other < arrangement.order.pieces[p.piece].cartons.size {
    count_of(held.placements, p.piece, other) > 0
  }
}
