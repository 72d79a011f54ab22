// What a salesperson sends: the containers, and the pieces of furniture with their cartons.
import json { Json }

pub const max_cartons = 10_000  // in an order or an arrangement
pub const max_carton_kinds = 500
pub const max_cartons_in_piece = 100
pub const max_containers = 20

pub type Millimeters = Int where 1 <= it <= 20_000
pub type Grams = Int where 0 <= it <= 100_000_000
pub type Weight = Int where 1 <= it <= 100_000_000
pub type Percent = Int where 1 <= it <= 100
pub type Quantity = Int where 0 <= it <= max_cartons
pub type Name = Text where 1 <= it.size <= 64, "must be 1 to 64 bytes long"

// Names the carton's sides that lie along the container's length, width and height, in that order.
pub type Orientation = lwh | wlh | lhw | hlw | whl | hwl
pub type Orientations = List<Orientation> where it.size <= 6, "may list at most 6 orientations"

pub data Carton {
  name: Name,
  length: Millimeters,
  width: Millimeters,
  height: Millimeters,
  weight: Weight,
  max_load: Grams,            // the most that may rest on it
  min_support: Percent = 75,  // how much of its base has to rest on something
  orientations: Orientations = [:lwh, :wlh],
} where not orientations.is_empty(), "needs at least one orientation"

// A product, such as a bed. One piece of it is one of each of its cartons.
pub data Piece { name: Name, quantity: Quantity, cartons: List<Carton> }

// These are the inside measurements.
pub data Container { length: Millimeters, width: Millimeters, height: Millimeters, payload: Grams }

pub data Order { containers: List<Container>, pieces: List<Piece> }

pub Order is Json
pub Carton is Json

pub data InvalidOrder { reason: Text }

// Tests what the types of single fields can't.
pub fn Order.validate(self) {
  claim succeeds == is_valid_order(self)

  if not 1 <= @containers.size <= max_containers {
    fail InvalidOrder { reason: "an order needs 1 to {max_containers} containers" }
  }

  if count_kinds(@pieces) > max_carton_kinds {
    fail InvalidOrder { reason: "an order may describe at most {max_carton_kinds} cartons" }
  }

  if @pieces.sum(piece => piece.quantity * piece.cartons.size) > max_cartons {
    fail InvalidOrder { reason: "an order may have at most {max_cartons} cartons in all" }
  }

  if first_repeated(@pieces.map(piece => piece.name)) is some(name) {
    fail InvalidOrder { reason: "two pieces are named {name}" }
  }

  for piece in @pieces { piece.validate() }
}

pub fn Piece.validate(self) {
  claim succeeds == is_valid_piece(self)

  if not 1 <= @cartons.size <= max_cartons_in_piece {
    fail InvalidOrder { reason: "{@name} needs 1 to {max_cartons_in_piece} cartons" }
  }

  if first_repeated(@cartons.map(carton => carton.name)) is some(name) {
    fail InvalidOrder { reason: "two cartons of {@name} are named {name}" }
  }
}

pub fn Order.check_names(self) -> Bool {
  claim result == has_clear_names(@pieces)

  first_repeated(@pieces.map(piece => piece.name)) is none and @pieces.all(piece => {
    not piece.cartons.is_empty()
      and first_repeated(piece.cartons.map(carton => carton.name)) is none
  })
}

pub fn count_kinds(pieces: [Piece]) -> Int { pieces.sum(piece => piece.cartons.size) }

fn first_repeated(names: [Name]) -> Name? {
  claim (result is none) == names.all_distinct(name => name)

  var seen = Set<Text>()
  for name in names {
    if not seen.add(name) { return name }
  }

  none
}

// The rules, with README.md's limits.

pub spec fn is_valid_order(order: Order) -> Bool {
  1 <= order.containers.size <= 20
    and order.pieces.sum(piece => piece.cartons.size) <= 500
    and order.pieces.sum(piece => piece.quantity * piece.cartons.size) <= 10_000
    and has_clear_names(order.pieces)
    and every piece in order.pieces { is_valid_piece(piece) }
}

pub spec fn is_valid_piece(piece: Piece) -> Bool {
  1 <= piece.cartons.size <= 100 and piece.cartons.all_distinct(carton => carton.name)
}

// Replies go by name, so each name has to stand for one piece, or for one of its cartons.
pub spec fn has_clear_names(pieces: [Piece]) -> Bool {
  pieces.all_distinct(piece => piece.name) and every piece in pieces {
    piece.cartons.size > 0 and piece.cartons.all_distinct(carton => carton.name)
  }
}
