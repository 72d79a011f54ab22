// What the packer works out about an order's pieces before it starts.
import ./cargo { Placement }
import ./geometry { Extent, Offset }
import ./order { Grams, Orientation, Percent, Piece, Weight }

// One carton, turned one of its permitted ways.
pub data Shape {
  piece: Size,
  carton: Size,
  orientation: Orientation,
  extent: Extent,
  weight: Weight,
  max_load: Grams,
  min_support: Percent,
}

// A whole piece.
pub data Totals { cartons: Size, volume: Int, weight: Int }

pub data Catalog { shapes: List<Shape>, pieces: List<Totals> }

pub fn Catalog.new(pieces: [Piece]) -> Catalog {
  var shapes = List<Shape>()
  for piece_index, piece in pieces {
    for carton_index, carton in piece.cartons {
      var extents = List<Extent>()
      for orientation in carton.orientations {
        extent = geometry.turned(carton, orientation)
        if extents.has(extent) { continue }
        extents.push(extent)
        shapes.push(Shape {
          piece: piece_index,
          carton: carton_index,
          orientation,
          extent,
          weight: carton.weight,
          max_load: carton.max_load,
          min_support: carton.min_support,
        })
      }
    }
  }

  Catalog { shapes, pieces: pieces.map(totals_of) }
}

fn totals_of(piece: Piece) -> Totals {
  Totals {
    cartons: piece.cartons.size,
    volume: piece.cartons.sum(carton => carton.length * carton.width * carton.height),
    weight: piece.cartons.sum(carton => carton.weight),
  }
}

pub fn Shape.at(self, x: Offset, y: Offset, z: Offset) -> Placement {
  Placement {
    piece: @piece,
    carton: @carton,
    orientation: @orientation,
    box: @extent.at(x, y, z),
    weight: @weight,
    max_load: @max_load,
    min_support: @min_support,
    load: 0,
  }
}
