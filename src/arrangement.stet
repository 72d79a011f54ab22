// An order together with what goes in each of its containers. Clients are only ever shown an
// Arrangement, and one can only be made by `check`.
part proofs/arrangement

import ./cargo { Cargo, Placement }
import ./geometry { Cuboid }
import ./order {
  Carton, Order, Orientation, Piece, PieceSet, has_clear_names, has_clear_sets, max_cartons,
  members_named,
}

pub type Arrangement {
  pub readonly order: Order,
  pub readonly cargoes: List<Cargo>,
  pub readonly loaded_sets: List<LoadedSet>,  // Those of one name are numbered in this order.
}
  claim matches_order(@order, @cargoes)
  claim keeps_sets_whole(@order, @cargoes, @loaded_sets)

// One set that travels. These are indexes into the order's sets and containers.
pub data LoadedSet { set: Size, container: Size }

// Returns none if the cargoes aren't whole pieces and sets of this order, in its containers, or if
// a reply couldn't tell the order's sets, pieces and cartons apart.
pub fn check(
  take order: Order,
  take cargoes: List<Cargo>,
  take loaded_sets: List<LoadedSet> = [],
) -> Arrangement? {
  claim (result is not none)
    == (matches_order(order, cargoes) and keeps_sets_whole(order, cargoes, loaded_sets))
  claim if result is some(checked) {
    checked.order == order and checked.cargoes == cargoes and checked.loaded_sets == loaded_sets
  }

  if not order.check_names() or cargoes.size != order.containers.size { return none }
  for i, held in cargoes {
    if held.container != order.containers[i] { return none }
    if not held.placements.all(placement => is_from(order.pieces, placement)) { return none }
    if not check_pieces(order.pieces, held.placements) { return none }
  }

  for index, piece in order.pieces {
    if cargoes.sum(held => count_loose(held.placements, index)) > piece.quantity { return none }
  }

  if not check_sets(order, cargoes, loaded_sets) { return none }
  Arrangement { order, cargoes, loaded_sets }
}

// This and `left_behind` count only loose pieces.
pub fn Arrangement.loaded(self, piece: Size) -> Int {
  claim result == loose_loaded(@cargoes, piece)

  @cargoes.sum(held => count_loose(held.placements, piece))
}

pub fn Arrangement.left_behind(self, piece: Size) -> Int {
  require piece < @order.pieces.size
  claim result >= 0

  // Every loose carton that was ordered is either in a container or part of what's left behind.
  claim every carton in 0..@order.pieces[piece].cartons.size {
    @cargoes.sum(held => count_in_set(held.placements, none, piece, carton)) + result
      == @order.pieces[piece].quantity
  }

  prove every carton in 0..@order.pieces[piece].cartons.size {
    @cargoes.sum(held => count_in_set(held.placements, none, piece, carton))
      == loose_loaded(@cargoes, piece)
  } by {
    loose_cartons_add_up(self, piece, carton)
  }

  @order.pieces[piece].quantity - @loaded(piece)
}

pub fn Arrangement.sets_loaded(self, set: Size) -> Int {
  claim result == count_sets(@loaded_sets, set)

  @loaded_sets.count(loaded => loaded.set == set)
}

pub fn Arrangement.carton_count(self) -> Int { @cargoes.sum(held => held.placements.size) }

// Each whole piece has exactly one first carton.
pub fn count_pieces(placements: [Placement], piece: Size) -> Int {
  placements.count(placement => placement.piece == piece and placement.carton == 0)
}

pub fn count_loose(placements: [Placement], piece: Size) -> Int {
  placements.count(
    placement => placement.piece == piece and placement.carton == 0 and placement.loaded_set is none
  )
}

fn is_from(pieces: [Piece], placement: Placement) -> Bool {
  claim result == is_as_ordered(pieces, placement)

  piece = pieces.get(placement.piece) else return false
  carton = piece.cartons.get(placement.carton) else return false
  box = placement.box
  carton.orientations.has(placement.orientation)
    and geometry.turned(carton, placement.orientation).at(box.x, box.y, box.z) == box
    and placement.weight == carton.weight
    and placement.max_load == carton.max_load
    and placement.min_support == carton.min_support
}

fn check_pieces(pieces: [Piece], placements: [Placement]) -> Bool {
  claim result == has_whole_pieces(pieces, placements)

  for index, piece in pieces {
    expected = count_pieces(placements, index)
    for carton in 1..piece.cartons.size {
      found = placements.count(placement => placement.piece == index and placement.carton == carton)
      if found != expected { return false }
    }
  }

  true
}

fn check_sets(order: Order, cargoes: [Cargo], loaded_sets: [LoadedSet]) -> Bool {
  claim result == keeps_sets_whole(order, cargoes, loaded_sets)

  if not order.check_sets() or loaded_sets.size > max_cartons { return false }
  for i, held in cargoes {
    if not held.placements.all(placement => {
      placement.loaded_set is not some(index) or loaded_sets.get(index)?.container == i
    }) {
      return false
    }
  }

  for index, loaded in loaded_sets {
    set = order.sets.get(loaded.set) else return false
    held = cargoes.get(loaded.container) else return false
    if not check_members(order.pieces, set, held.placements, index) { return false }
  }

  for index, set in order.sets {
    if loaded_sets.count(loaded => loaded.set == index) > set.quantity { return false }
  }

  true
}

fn check_members(
  pieces: [Piece],
  set: PieceSet,
  placements: [Placement],
  loaded_set: Size,
) -> Bool {
  claim result == has_whole_set(pieces, set, placements, loaded_set)

  own = placements.filter(placement => placement.loaded_set == loaded_set)
  for index, piece in pieces {
    expected = set.count_of(piece)
    for carton in 0..piece.cartons.size {
      found = own.count(placement => placement.piece == index and placement.carton == carton)
      prove found == count_in_set(placements, loaded_set, index, carton)
      if found != expected { return false }
    }
  }

  true
}

// The rules. They call nothing that the check or the packer uses.

pub spec fn matches_order(order: Order, cargoes: [Cargo]) -> Bool {
  has_clear_names(order.pieces)
    and cargoes.size == order.containers.size
    and (every i in 0..cargoes.size { cargoes[i].container == order.containers[i] })
    and (every held in cargoes {
      every p in held.placements { is_as_ordered(order.pieces, p) }
    })
    and (every held in cargoes { has_whole_pieces(order.pieces, held.placements) })
    and (every i in 0..order.pieces.size { loose_loaded(cargoes, i) <= order.pieces[i].quantity })
}

// Each loaded set has all of its cartons in its own container, and none in another.
pub spec fn keeps_sets_whole(order: Order, cargoes: [Cargo], loaded_sets: [LoadedSet]) -> Bool {
  has_clear_sets(order)
    and loaded_sets.size <= 10_000
    and (every i, held in cargoes {
      every p in held.placements {
        if p.loaded_set is some(k) { k < loaded_sets.size and loaded_sets[k].container == i }
      }
    })
    and (every k, loaded in loaded_sets {
      loaded.set < order.sets.size
        and loaded.container < cargoes.size
        and has_whole_set(
          order.pieces,
          order.sets[loaded.set],
          cargoes[loaded.container].placements,
          k,
        )
    })
    and every s, set in order.sets { count_sets(loaded_sets, s) <= set.quantity }
}

spec fn has_whole_set(
  pieces: [Piece],
  set: PieceSet,
  placements: [Placement],
  loaded_set: Int,
) -> Bool {
  every piece in 0..pieces.size {
    every carton in 0..pieces[piece].cartons.size {
      count_in_set(placements, loaded_set, piece, carton) == members_named(set, pieces[piece].name)
    }
  }
}

spec fn is_as_ordered(pieces: [Piece], p: Placement) -> Bool {
  if p.piece >= pieces.size or p.carton >= pieces[p.piece].cartons.size { return false }
  carton = pieces[p.piece].cartons[p.carton]
  carton.orientations.has(p.orientation)
    and has_shape(p.box, carton, p.orientation)
    and p.weight == carton.weight
    and p.max_load == carton.max_load
    and p.min_support == carton.min_support
}

spec fn has_shape(box: Cuboid, carton: Carton, orientation: Orientation) -> Bool {
  sides = match orientation {
    :lwh => (box.length, box.width, box.height)
    :wlh => (box.width, box.length, box.height)
    :lhw => (box.length, box.height, box.width)
    :hlw => (box.width, box.height, box.length)
    :whl => (box.height, box.length, box.width)
    :hwl => (box.height, box.width, box.length)
  }

  sides == (carton.length, carton.width, carton.height)
}

spec fn has_whole_pieces(pieces: [Piece], placements: [Placement]) -> Bool {
  every piece in 0..pieces.size {
    every carton in 0..pieces[piece].cartons.size {
      count_of(placements, piece, carton) == count_of(placements, piece, 0)
    }
  }
}

pub spec fn total_loaded(cargoes: [Cargo], piece: Int) -> Int {
  cargoes.sum(held => count_of(held.placements, piece, 0))
}

pub spec fn loose_loaded(cargoes: [Cargo], piece: Int) -> Int {
  cargoes.sum(held => count_in_set(held.placements, none, piece, 0))
}

pub spec fn count_sets(loaded_sets: [LoadedSet], set: Int) -> Int {
  loaded_sets.count(loaded => loaded.set == set)
}

// With none for the set, it counts loose cartons.
pub spec fn count_in_set(
  placements: [Placement],
  loaded_set: Int?,
  piece: Int,
  carton: Int,
) -> Int {
  placements.count(p => p.piece == piece and p.carton == carton and p.loaded_set == loaded_set)
}

pub spec fn count_of(placements: [Placement], piece: Int, carton: Int) -> Int {
  placements.count(p => p.piece == piece and p.carton == carton)
}

// What must never happen: a headboard arrives in a container that has no rails for it.
pub proof fn no_carton_travels_alone(
  arrangement: Arrangement,
  held: Cargo,
  p: Placement,
  other: Size,
) {
  require arrangement.cargoes.has(held), held.placements.has(p)
  claim p.piece < arrangement.order.pieces.size
  claim if other < arrangement.order.pieces[p.piece].cartons.size {
    any q in held.placements { q.piece == p.piece and q.carton == other }
  }

  prove count_of(held.placements, p.piece, p.carton) > 0
  prove if other < arrangement.order.pieces[p.piece].cartons.size {
    count_of(held.placements, p.piece, other) > 0
  }
}
