// Limits the calls that one address runs at once, over all of its connections. Calls share the
// processor, so without this one client could slow everyone else's as much as it liked.
import ./archive { Client }
import ./protocol { CallKind }

const max_calls = 64  // of each kind

pub shared port Quota = Slots { take_slot, release }

pub type Slots { taken: Map<(Client, CallKind), Set<u64>> = Map(), next_id: u64 = 0 }

// Dropping a Slot frees it, so a connection's calls are given back however it ends.
pub unique type Slot { client: Client, kind: CallKind, id: u64 }
  cleanup Quota.release(client, kind, id)

pub fn Slots.new() -> Slots { Slots {} }

pub fn Slots.take_slot(edit self, client: Client, kind: CallKind) -> Slot? {
  // Only the same address's calls of the same kind are in the way.
  claim (result is not none) == ((old self).running(client, kind) < 64)
  claim every other: (Client, CallKind) {
    other == (client, kind) or @running(other.0, other.1) == (old self).running(other.0, other.1)
  }

  edit ids = @taken.get_or_insert((client, kind), Set())
  if ids.size >= max_calls { return none }
  @next_id = @next_id +% 1
  _ = ids.add(@next_id)
  Slot { client, kind, id: @next_id }
}

pub fn Slots.release(edit self, client: Client, kind: CallKind, id: u64) {
  edit ids = @taken.get((client, kind)) else return
  ids.swap_remove(id)
  if ids.is_empty() { @taken.swap_remove((client, kind)) }
}

spec fn Slots.running(self, client: Client, kind: CallKind) -> Int {
  @taken.get((client, kind))?.size else 0
}
