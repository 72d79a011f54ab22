// What the packer works out about an order's pieces and sets before it starts.
import ./cargo { Placement }
import ./geometry { Extent, Offset }
import ./order { Container, Grams, Item, Orientation, Percent, Piece, PieceSet, Weight }

// One carton, turned one of its permitted ways.
pub data Shape {
  piece: Size,
  carton: Size,
  orientation: Orientation,
  extent: Extent,
  weight: Weight,
  max_load: Grams,
  min_support: Percent,
}

// A whole piece or set.
pub data Totals { cartons: Size, volume: Int, weight: Int }

// One item of the order. The packer treats a loose piece as a set with one part.
pub data Line { item: Item, quantity: Int, firm: Int, totals: Totals, parts: List<Part> }
pub data Part { piece: Size, count: Int }

// There's a line for each piece, and then one for each set.
pub data Catalog { shapes: List<Shape>, pieces: List<Totals>, lines: List<Line> }

pub fn Catalog.new(pieces: [Piece], sets: [PieceSet] = []) -> Catalog {
  var shapes = List<Shape>()
  for piece_index, piece in pieces {
    for carton_index, carton in piece.cartons {
      var extents = List<Extent>()
      for orientation in carton.orientations {
        extent = geometry.turned(carton, orientation)
        if extents.has(extent) { continue }
        extents.push(extent)
        shapes.push(Shape {
          piece: piece_index,
          carton: carton_index,
          orientation,
          extent,
          weight: carton.weight,
          max_load: carton.max_load,
          min_support: carton.min_support,
        })
      }
    }
  }

  totals = pieces.map(totals_of)
  loose = List.filled_by(pieces.size, piece => Line {
    item: :piece(piece),
    quantity: pieces[piece].quantity,
    firm: pieces[piece].firm,
    totals: totals[piece],
    parts: [Part { piece, count: 1 }],
  })

  in_sets = List.filled_by(sets.size, index => line_for_set(index, sets[index], pieces, totals))
  Catalog { shapes, lines: loose + in_sets, pieces: totals }
}

fn line_for_set(index: Size, set: PieceSet, pieces: [Piece], totals: [Totals]) -> Line {
  parts = set.members.map(member => Part {
    piece: pieces.find_where(piece => piece.name == member.piece)
      else panic("a set has an unknown piece"),
    count: member.quantity,
  })

  Line {
    item: :set(index),
    quantity: set.quantity,
    firm: set.firm,
    totals: Totals {
      cartons: parts.sum(part => part.count * totals[part.piece].cartons),
      volume: parts.sum(part => part.count * totals[part.piece].volume),
      weight: parts.sum(part => part.count * totals[part.piece].weight),
    },
    parts,
  }
}

pub fn Catalog.line_of(self, item: Item) -> Size {
  @lines.find_where(line => line.item == item) else panic("the item isn't in the order")
}

pub fn Catalog.shapes_of(self, line: Size) -> List<Shape> {
  parts = @lines[line].parts
  @shapes.filter(shape => parts.any(part => part.piece == shape.piece))
}

// Whether each of this line's cartons fits the empty container, and it isn't too heavy.
pub fn Catalog.might_fit(self, line: Size, container: Container) -> Bool {
  (shapes, inside) = (@shapes_of(line), geometry.inside_of(container))
  @lines[line].totals.weight <= container.payload
    and shapes
      .chunks_by(shape => (shape.piece, shape.carton))
      .all(ways => ways.any(shape => shape.extent.fits_in(inside)))
}

// The piece and the carton index of every carton in one of this line.
pub fn Catalog.cartons_of(self, line: Size) -> List<(Size, Size)> {
  var cartons = List<(Size, Size)>()
  for part in @lines[line].parts {
    for carton in 0..@pieces[part.piece].cartons {
      cartons.grow_by(part.count, (part.piece, carton))
    }
  }

  cartons
}

fn totals_of(piece: Piece) -> Totals {
  Totals {
    cartons: piece.cartons.size,
    volume: piece.volume(),
    weight: piece.cartons.sum(carton => carton.weight),
  }
}

pub fn Shape.at(self, x: Offset, y: Offset, z: Offset) -> Placement {
  Placement {
    piece: @piece,
    carton: @carton,
    orientation: @orientation,
    box: @extent.at(x, y, z),
    weight: @weight,
    max_load: @max_load,
    min_support: @min_support,
    load: 0,
  }
}
