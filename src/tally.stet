// Counts the cartons that a packing has placed, and says how many more it may place. Placing one
// carton of a piece begins that piece, and sets aside volume and weight for the rest of it.
import ./catalog { Totals }

pub type Tally { rows: List<Row>, volume_left: Int, weight_left: Int }

data Row { totals: Totals, limit: Int, begun: Int = 0, placed: List<Int> }

// `limits` has the most that may be loaded of each piece.
pub fn Tally.new(pieces: [Totals], limits: [Int], volume: Int, weight: Int) -> Tally {
  rows = List.filled_by(pieces.size, i => {
    Row { totals: pieces[i], limit: limits[i], placed: List.filled(pieces[i].cartons, 0) }
  })

  Tally { rows, volume_left: volume, weight_left: weight }
}

// How many of this carton are missing from the pieces that have been begun.
pub fn Tally.owed(self, piece: Size, carton: Size) -> Int {
  @rows[piece].begun - @rows[piece].placed[carton]
}

pub fn Tally.available(self, piece: Size, carton: Size) -> Int {
  row = @rows[piece]
  affordable = min(@volume_left / row.totals.volume, @weight_left / row.totals.weight)
  @owed(piece, carton) + max(min(row.limit - row.begun, affordable), 0)
}

pub fn Tally.add(edit self, piece: Size, carton: Size, count: Int) {
  edit row = @rows[piece]
  row.placed[carton] += count
  begun = max(row.placed[carton] - row.begun, 0)
  row.begun += begun
  @volume_left -= begun * row.totals.volume
  @weight_left -= begun * row.totals.weight
}

// How many of each piece have all of their cartons.
pub fn Tally.whole(self) -> List<Int> {
  @rows.map(row => row.placed.min() else panic("a piece has no cartons"))
}

pub fn Tally.is_settled(self) -> Bool {
  @rows.all(row => row.placed.all(count => count == row.begun))
}
