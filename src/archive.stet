// The arrangements that have handles. All connections share it, and it holds as many as its memory
// allows.
import codec
import shared_state { KeyQueue, SharedState, Table, Visitor }
import server/config
import ./arrangement { Arrangement }
import ./order { Piece, PieceSet }

pub shared port Shelf = SharedState<Archive>

// Stands for a client's address.
pub type Client = u64

pub type Archive {
  entries: Table<Text, Entry> = Table(),
  holders: Table<Client, Holder> = Table(),
  bytes: Int = 0,
  max_bytes: Int,
}
  // A handle may be given or forgotten, but it never comes to show something else.
  claim every method {
    every handle: Text {
      (old self).shown(handle) is none
        or @shown(handle) is none
        or identical(@shown(handle), (old self).shown(handle))
    }
  }

pub spec fn Archive.shown(self, handle: Str) -> Frozen<Arrangement>? {
  @entries.get(handle)?.arrangement
}

data Entry {
  arrangement: Frozen<Arrangement>,
  client: Client,
  bytes: Int,
  superseded_at: MonotonicTime? = none,  // when its search bettered it, unless it was used since
}

// One client's handles, with those that were used or bettered longest ago first.
data Holder {
  bytes: Int = 0,
  by_use: KeyQueue<Text> = KeyQueue(),
  superseded: KeyQueue<Text> = KeyQueue(),
}

const superseded_grace = 10m

fn Archive.visit_tables(edit self, edit visitor: Visitor) {
  @entries.visit(edit visitor)
  @holders.visit_with_rows(edit visitor, Holder.visit_tables)
}

fn Holder.visit_tables(edit self, edit visitor: Visitor) {
  @by_use.visit(edit visitor)
  @superseded.visit(edit visitor)
}

pub fn new(max_bytes: Int) -> SharedState<Archive> {
  shared_state.new(Archive { max_bytes }, Archive.visit_tables)
}

// Whoever has a handle may use it, so it mustn't be guessed.
pub fn new_handle() -> Text { codec.hex(Random.bytes(16)) }

// Forgets older arrangements if it has to, but never this one.
fn Archive.keep(
  edit self,
  handle: Str,
  arrangement: Frozen<Arrangement>,
  client: Client,
  now: MonotonicTime,
  may_grow: Bool = true,
) {
  require not @entries.has(handle)
  claim identical(@shown(handle), some(arrangement))
  claim every other: Text {
    other == handle or @shown(other) is none or identical(@shown(other), (old self).shown(other))
  }

  // While there's room, nothing is forgotten.
  claim if may_grow and old @bytes + estimate_bytes(arrangement) <= @max_bytes {
    every other: Text {
      other == handle or identical(@shown(other), (old self).shown(other))
    }
  }

  bytes = estimate_bytes(arrangement)
  limit = if may_grow { @max_bytes } else { @bytes }
  while @bytes + bytes > limit and not @entries.is_empty() {
    invariant every other: Text {
      @shown(other) is none or identical(@shown(other), (old self).shown(other))
    }

    invariant if old @bytes + bytes <= limit { identical(self, old self) }

    @forget(@least_wanted(now))
  }

  @entries.put(handle, Entry { arrangement, client, bytes })
  edit holder = @holders.get_or_insert(client, Holder {})
  holder.by_use.push_back(handle)
  holder.bytes += bytes
  @bytes += bytes
}

// Keeps an arrangement in the shared archive, which stops growing if the process is short of
// memory.
pub fn shelve(handle: Str, arrangement: Frozen<Arrangement>, client: Client) {
  claim any Archive.keep(_, given, kept) returned _ {
    given == handle and identical(kept, arrangement)
  }

  may_grow = config.has_memory_for_growth()
  shared_state.change(
    Shelf,
    (archive, _) => archive.keep(handle, arrangement, client, Clock.monotonic(), may_grow),
  )
}

// Counts a handle as just used, and keeps its arrangement again if it has been forgotten.
pub fn renew(handle: Str, arrangement: Frozen<Arrangement>, client: Client) {
  claim any Archive.renew(_, given, kept) returned _ {
    given == handle and identical(kept, arrangement)
  }

  may_grow = config.has_memory_for_growth()
  shared_state.change(
    Shelf,
    (archive, _) => archive.renew(handle, arrangement, client, Clock.monotonic(), may_grow),
  )
}

fn Archive.renew(
  edit self,
  handle: Str,
  arrangement: Frozen<Arrangement>,
  client: Client,
  now: MonotonicTime,
  may_grow: Bool,
) {
  claim identical(@shown(handle), some((old self).shown(handle) else arrangement))

  if @use(handle) is none { @keep(handle, arrangement, client, now, may_grow) }
}

// Looks a handle up in the shared archive.
pub fn fetch(handle: Str) -> Frozen<Arrangement>? {
  claim any Archive.use(_, asked) returned found { asked == handle and identical(found, result) }

  shared_state.change(Shelf, (archive, _) => archive.use(handle))
}

pub fn Archive.mark_superseded(edit self, handle: Str, now: MonotonicTime) {
  claim every any_handle: Text { identical(@shown(any_handle), (old self).shown(any_handle)) }

  edit entry = @entries.get_to_edit(handle) else return
  if entry.superseded_at is not none { return }
  entry.superseded_at = now
  @holders.at_to_edit(entry.client).superseded.push_back(handle)
}

fn Archive.use(edit self, handle: Str) -> Frozen<Arrangement>? {
  claim identical(result, @shown(handle))
  claim every any_handle: Text { identical(@shown(any_handle), (old self).shown(any_handle)) }

  edit entry = @entries.get_to_edit(handle) else return none
  entry.superseded_at = none
  edit holder = @holders.at_to_edit(entry.client)
  holder.remove(handle)
  holder.by_use.push_back(handle)
  entry.arrangement
}

// The client that holds the most gives way, so that a busy one can't push out another's few.
fn Archive.least_wanted(self, now: MonotonicTime) -> Text {
  heaviest = @holders.keys().max_by(client => @holders.at(client).bytes)
    else panic("an arrangement has no client")
  holder = @holders.at(heaviest)
  if holder.superseded.first() is some(handle)
      and @entries.at(handle).superseded_at is some(since)
      and now - since >= superseded_grace {
    return handle
  }

  holder.by_use.first() else panic("a client has bytes but no arrangements")
}

fn Archive.forget(edit self, handle: Str) {
  Entry { client, bytes, .. } = @entries.at(handle)
  @entries.remove(handle)
  @bytes -= bytes
  edit holder = @holders.at_to_edit(client)
  holder.remove(handle)
  holder.bytes -= bytes
  if holder.bytes == 0 { @holders.remove(client) }
}

fn Holder.remove(edit self, handle: Str) {
  @by_use.remove(handle)
  @superseded.remove(handle)
}

// The fixed part is generous, and covers the containers and the handle.
fn estimate_bytes(arrangement: Arrangement) -> Int {
  // However an order is described, the archive counts all that the client wrote.
  claim result
    >= arrangement.order.pieces.sum(piece => described_bytes(piece))
      + arrangement.order.sets.sum(set => described_set_bytes(set))

  kinds = order.count_kinds(arrangement.order.pieces)
  set_records = arrangement.order.sets.sum(set => 1 + set.members.size)
  (16 << 10)
    + 128 * arrangement.carton_count()
    + 512 * kinds
    + 192 * set_records
    + 32 * arrangement.loaded_sets.size
}

// A piece's names and lists, with 128 bytes for each record's own fields.
spec fn described_bytes(piece: Piece) -> Int {
  128
    + piece.name.size
    + piece.cartons.sum(carton => 128 + carton.name.size + carton.orientations.size)
}

spec fn described_set_bytes(set: PieceSet) -> Int {
  128 + set.name.size + set.members.sum(member => 128 + member.piece.size)
}
