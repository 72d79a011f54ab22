// What a salesperson sends: the containers, the pieces of furniture with their cartons, and the
// sets that they make up.
import json { Json }

pub const max_cartons = 10_000  // in an order or an arrangement
pub const max_carton_kinds = 500
pub const max_cartons_in_piece = 100
pub const max_cartons_in_set = 100
pub const max_sets = 100
pub const max_containers = 20

pub type Millimeters = Int where 1 <= it <= 20_000
pub type Grams = Int where 0 <= it <= 100_000_000
pub type Weight = Int where 1 <= it <= 100_000_000
pub type Percent = Int where 1 <= it <= 100
pub type Quantity = Int where 0 <= it <= max_cartons
pub type MemberQuantity = Int where 1 <= it <= max_cartons
pub type Name = Text where 1 <= it.size <= 64, "must be 1 to 64 bytes long"

// Names the carton's sides that lie along the container's length, width and height, in that order.
pub type Orientation = lwh | wlh | lhw | hlw | whl | hwl
pub type Orientations = List<Orientation> where it.size <= 6, "may list at most 6 orientations"

pub data Carton {
  name: Name,
  length: Millimeters,
  width: Millimeters,
  height: Millimeters,
  weight: Weight,
  max_load: Grams,            // the most that may rest on it
  min_support: Percent = 75,  // how much of its base has to rest on something
  orientations: Orientations = [:lwh, :wlh],
} where not orientations.is_empty(), "needs at least one orientation"

// A product, such as a bed. One piece of it is one of each of its cartons. `quantity` counts only
// the loose ones, which aren't in a set.
pub data Piece {
  name: Name,
  quantity: Quantity,
  firm: Quantity = 0,  // how many of `quantity` are already sold
  cartons: List<Carton>,
} where firm <= quantity, "can't have firm above quantity"

// Pieces that travel in one container or not at all, such as a table and its chairs.
pub data PieceSet { name: Name, quantity: Quantity, firm: Quantity = 0, members: List<Member> }
  where firm <= quantity, "can't have firm above quantity"

pub data Member { piece: Name, quantity: MemberQuantity }

// These are the inside measurements.
pub data Container { length: Millimeters, width: Millimeters, height: Millimeters, payload: Grams }

pub data Order { containers: List<Container>, pieces: List<Piece>, sets: List<PieceSet> = [] }

// What's loaded whole or not at all: a loose piece, or a set. It holds an index into the order's
// pieces or sets.
pub type Item = piece(Size) | set(Size)

pub Order is Json
pub Carton is Json

pub data InvalidOrder { reason: Text }

// Tests what the types of single fields can't.
pub fn Order.validate(self) {
  claim succeeds == is_valid_order(self)

  if not 1 <= @containers.size <= max_containers {
    fail InvalidOrder { reason: "an order needs 1 to {max_containers} containers" }
  }

  if count_kinds(@pieces) > max_carton_kinds {
    fail InvalidOrder { reason: "an order may describe at most {max_carton_kinds} cartons" }
  }

  loose_cartons = @pieces.sum(piece => piece.quantity * piece.cartons.size)
  limit_cartons(loose_cartons)

  if first_repeated(@pieces.map(piece => piece.name)) is some(name) {
    fail InvalidOrder { reason: "two pieces are named {name}" }
  }

  for piece in @pieces { piece.validate() }

  if @sets.size > max_sets {
    fail InvalidOrder { reason: "an order may describe at most {max_sets} sets" }
  }

  if first_repeated(@sets.map(set => set.name)) is some(name) {
    fail InvalidOrder { reason: "two sets are named {name}" }
  }

  for set in @sets { set.validate(@pieces) }
  limit_cartons(loose_cartons + @sets.sum(set => set.quantity * set.carton_count(@pieces)))
}

fn limit_cartons(count: Int) {
  if count > max_cartons {
    fail InvalidOrder { reason: "an order may have at most {max_cartons} cartons in all" }
  }
}

pub fn Piece.validate(self) {
  claim succeeds == is_valid_piece(self)

  if not 1 <= @cartons.size <= max_cartons_in_piece {
    fail InvalidOrder { reason: "{@name} needs 1 to {max_cartons_in_piece} cartons" }
  }

  if first_repeated(@cartons.map(carton => carton.name)) is some(name) {
    fail InvalidOrder { reason: "two cartons of {@name} are named {name}" }
  }
}

pub fn Piece.volume(self) -> Int {
  @cartons.sum(carton => carton.length * carton.width * carton.height)
}

fn PieceSet.validate(self, pieces: [Piece]) {
  claim succeeds == (has_clear_members(self, pieces) and cartons_in(self, pieces) <= 100)

  if @members.is_empty() {
    fail InvalidOrder { reason: "the set {@name} has no members" }
  }

  if first_repeated(@members.map(member => member.piece)) is some(name) {
    fail InvalidOrder { reason: "the set {@name} lists {name} twice" }
  }

  for member in @members {
    if not pieces.any(piece => piece.name == member.piece) {
      fail InvalidOrder {
        reason: "the set {@name} lists {member.piece}, which is an unknown piece",
      }
    }
  }

  if @carton_count(pieces) > max_cartons_in_set {
    fail InvalidOrder { reason: "the set {@name} may have at most {max_cartons_in_set} cartons" }
  }
}

// How many of this piece one set has.
pub fn PieceSet.count_of(self, piece: Piece) -> Int {
  claim result == members_named(self, piece.name)

  @members.sum(member => if member.piece == piece.name { member.quantity } else { 0 })
}

pub fn PieceSet.carton_count(self, pieces: [Piece]) -> Int {
  claim result == cartons_in(self, pieces)

  pieces.sum(piece => @count_of(piece) * piece.cartons.size)
}

// How many of each piece there are in one of this item.
pub fn Order.shares_of(self, item: Item) -> List<Int> {
  match item {
    :piece(index) => List.filled_by(@pieces.size, each => Int(each == index))
    :set(index) => @pieces.map(piece => @sets[index].count_of(piece))
  }
}

pub fn Order.cartons_per(self, item: Item) -> Int {
  match item {
    :piece(index) => @pieces[index].cartons.size
    :set(index) => @sets[index].carton_count(@pieces)
  }
}

pub fn Order.check_sets(self) -> Bool {
  claim result == has_clear_sets(self)

  first_repeated(@sets.map(set => set.name)) is none and @sets.all(set => {
    not set.members.is_empty()
      and first_repeated(set.members.map(member => member.piece)) is none
      and set.members.all(member => @pieces.any(piece => piece.name == member.piece))
  })
}

pub fn Order.check_names(self) -> Bool {
  claim result == has_clear_names(@pieces)

  first_repeated(@pieces.map(piece => piece.name)) is none and @pieces.all(piece => {
    not piece.cartons.is_empty()
      and first_repeated(piece.cartons.map(carton => carton.name)) is none
  })
}

pub fn count_kinds(pieces: [Piece]) -> Int { pieces.sum(piece => piece.cartons.size) }

pub fn first_repeated(names: [Name]) -> Name? {
  claim (result is none) == names.all_distinct(name => name)

  var seen = Set<Text>()
  for name in names {
    if not seen.add(name) { return name }
  }

  none
}

// The rules, with README.md's limits.

pub spec fn is_valid_order(order: Order) -> Bool {
  1 <= order.containers.size <= 20
    and order.pieces.sum(piece => piece.cartons.size) <= 500
    and order.pieces.sum(piece => piece.quantity * piece.cartons.size)
        + order.sets.sum(set => set.quantity * cartons_in(set, order.pieces))
      <= 10_000
    and has_clear_names(order.pieces)
    and (every piece in order.pieces { is_valid_piece(piece) })
    and order.sets.size <= 100
    and has_clear_sets(order)
    and every set in order.sets { cartons_in(set, order.pieces) <= 100 }
}

pub spec fn is_valid_piece(piece: Piece) -> Bool {
  1 <= piece.cartons.size <= 100 and piece.cartons.all_distinct(carton => carton.name)
}

// Replies go by name, so each name has to stand for one piece, or for one of its cartons.
pub spec fn has_clear_names(pieces: [Piece]) -> Bool {
  pieces.all_distinct(piece => piece.name) and every piece in pieces {
    piece.cartons.size > 0 and piece.cartons.all_distinct(carton => carton.name)
  }
}

pub spec fn has_clear_sets(order: Order) -> Bool {
  order.sets.all_distinct(set => set.name)
    and every set in order.sets { has_clear_members(set, order.pieces) }
}

spec fn has_clear_members(set: PieceSet, pieces: [Piece]) -> Bool {
  set.members.size > 0
    and set.members.all_distinct(member => member.piece)
    and every member in set.members {
      any piece in pieces { piece.name == member.piece }
    }
}

pub spec fn members_named(set: PieceSet, piece: Str) -> Int {
  claim result >= 0

  set.members.sum(member => if member.piece == piece { member.quantity } else { 0 })
}

pub spec fn cartons_in(set: PieceSet, pieces: [Piece]) -> Int {
  claim result >= 0

  pieces.sum(piece => members_named(set, piece.name) * piece.cartons.size)
}
