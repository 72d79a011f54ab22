// An arrangement as a client sees it.
import ./arrangement { Arrangement }
import ./cargo { Cargo }
import ./order { Orientation, Piece }

pub data Report { volume: Int, containers: List<Contents>, left_behind: List<LeftBehind> }

pub data Contents { volume: Int, weight: Int, free_length: Int, sequence: List<Step> }

// The cartons that have the same `piece` and `number` make up one bed or table.
pub data Step {
  piece: Text,
  number: Int,
  carton: Text,
  orientation: Orientation,
  x: Int,
  y: Int,
  z: Int,
  length: Int,
  width: Int,
  height: Int,
  load: Int,
}

pub data LeftBehind { piece: Text, quantity: Int }

pub fn of(arrangement: Arrangement) -> Report {
  pieces = arrangement.order.pieces
  var numbers = pieces.map(piece => List.filled(piece.cartons.size, 0))
  containers = arrangement.cargoes.map(held => contents_of(held, pieces, edit numbers))

  var left_behind = List<LeftBehind>()
  for index, piece in pieces {
    quantity = arrangement.left_behind(index)
    if quantity > 0 { left_behind.push(LeftBehind { piece: piece.name, quantity }) }
  }

  Report { volume: containers.sum(contents => contents.volume), containers, left_behind }
}

// The nth carton of a kind belongs to the nth piece. Every container has as many of one of a
// piece's cartons as of another, so a number never spans two containers.
fn contents_of(held: Cargo, pieces: [Piece], edit numbers: [List<Int>]) -> Contents {
  var sequence = List<Step>(), used_length = 0
  for placement in held.placements {
    piece = pieces[placement.piece]
    box = placement.box
    numbers[placement.piece][placement.carton] += 1
    used_length = max(used_length, box.end_x())
    sequence.push(Step {
      piece: piece.name,
      number: numbers[placement.piece][placement.carton],
      carton: piece.cartons[placement.carton].name,
      orientation: placement.orientation,
      x: box.x,
      y: box.y,
      z: box.z,
      length: box.length,
      width: box.width,
      height: box.height,
      load: placement.load,
    })
  }

  Contents {
    volume: held.volume(),
    weight: held.weight(),
    free_length: held.container.length - used_length,
    sequence,
  }
}
