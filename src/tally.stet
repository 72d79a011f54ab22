// Counts the cartons that a packing has placed, and says how many more it may place. Placing a
// carton that isn't owed begins a loose piece or a set, and sets aside volume and weight for the
// rest of it. Like cartons are pooled, so a block of chairs may serve several sets.
import ./catalog { Catalog, Line }

// A wish for one of the catalog's lines.
pub data Demand {
  line: Size,
  limit: Int,         // the most that may be loaded
  held: Int = 0,      // the most that cartons which are kept from an earlier packing may begin
  reserved: Int = 0,  // how many are begun before any carton is placed
}

pub type Tally { rows: List<Row>, entries: List<Entry>, volume_left: Int, weight_left: Int }

// A piece. `begun` counts those of every entry, and `sources` are the entries that have it.
data Row { begun: Int = 0, placed: List<Int>, sources: List<Source> = [] }
data Source { entry: Size, count: Int }

data Entry { demand: Demand, line: read Line, begun: Int = 0 }

// A carton goes to the first of the `demands` that can use it.
pub fn Tally.new(catalog: Catalog, demands: [Demand], volume: Int, weight: Int) -> Tally {
  var rows = catalog.pieces.map(piece => Row { placed: List.filled(piece.cartons, 0) })
  var entries = List<Entry>()
  for entry, demand in demands {
    line = catalog.lines[demand.line]
    entries.push(Entry { demand, line })
    for part in line.parts {
      rows[part.piece].sources.push(Source { entry, count: part.count })
    }
  }

  var tally = Tally { rows, entries, volume_left: volume, weight_left: weight }
  for entry, demand in demands {
    if demand.reserved > 0 { tally.begin(entry, demand.reserved) }
  }

  tally
}

// How many of this carton are missing from the pieces that have been begun.
pub fn Tally.owed(self, piece: Size, carton: Size) -> Int {
  @rows[piece].begun - @rows[piece].placed[carton]
}

pub fn Tally.available(self, piece: Size, carton: Size) -> Int {
  var available = @owed(piece, carton), volume = @volume_left, weight = @weight_left
  for source in @rows[piece].sources {
    entry = @entries[source.entry]
    more = entry.affordable(volume, weight)
    available += more * source.count
    volume -= more * entry.line.totals.volume
    weight -= more * entry.line.totals.weight
  }

  available
}

// How many more may be begun.
fn Entry.affordable(self, volume: Int, weight: Int) -> Int {
  totals = @line.totals
  if @begun >= @demand.limit or volume < totals.volume { return 0 }
  max(min(@demand.limit - @begun, min(volume / totals.volume, weight / totals.weight)), 0)
}

// `count` has to be available.
pub fn Tally.add(edit self, piece: Size, carton: Size, count: Int) {
  @rows[piece].placed[carton] += count
  var next = 0
  while @owed(piece, carton) < 0 {
    Source { entry, count: each } = @rows[piece].sources[next]
    needed = (-@owed(piece, carton)).ceil_div(each)
    @begin(entry, min(needed, @entries[entry].affordable(@volume_left, @weight_left)))
    next += 1
  }
}

pub fn Tally.may_keep(self, piece: Size, carton: Size) -> Bool {
  @owed(piece, carton) > 0 or @holder_of(piece) is not none
}

// Counts a carton from an earlier packing, even if there's no volume left to set aside.
pub fn Tally.keep(edit self, piece: Size, carton: Size) {
  if @owed(piece, carton) == 0 {
    @begin(@holder_of(piece) else panic("it may not be kept"), 1)
  }

  @rows[piece].placed[carton] += 1
}

fn Tally.holder_of(self, piece: Size) -> Size? {
  @rows[piece].sources.first_where(source => {
    @entries[source.entry].begun < @entries[source.entry].demand.held
  })?.entry
}

fn Tally.begin(edit self, index: Size, count: Int) {
  edit entry = @entries[index]
  entry.begun += count
  for part in entry.line.parts { @rows[part.piece].begun += count * part.count }
  @volume_left -= count * entry.line.totals.volume
  @weight_left -= count * entry.line.totals.weight
}

// How many of each demand have all of their cartons. Those that were begun are served first, and
// then the pieces that are over go to any other.
pub fn Tally.whole(self) -> List<Int> {
  var spare = @rows.map(row => row.placed.min() else panic("a piece has no cartons"))
  var whole = @entries.map(entry => assemble(entry.line, entry.begun, edit spare))
  for i, entry in @entries {
    whole[i] += assemble(entry.line, entry.demand.limit - whole[i], edit spare)
  }

  whole
}

// Makes up to `wanted` of a line out of the spare pieces, and returns how many.
fn assemble(line: Line, wanted: Int, edit spare: [Int]) -> Int {
  if wanted <= 0 { return 0 }
  var count = wanted
  for part in line.parts { count = min(count, spare[part.piece] / part.count) }
  for part in line.parts { spare[part.piece] -= count * part.count }
  count
}

pub fn Tally.is_settled(self) -> Bool {
  @rows.all(row => row.placed.all(count => count == row.begun))
}
