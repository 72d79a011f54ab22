// Limits the calls that one address runs at once, over all of its connections. Calls share the
// processor, so without this one client could slow everyone else's as much as it liked.
import ./archive { Client }

pub const max_calls_per_client = 64

pub shared port Quota = Slots { take_slot, release }

pub type Slots { by_client: Map<Client, Set<u64>> = Map(), next_id: u64 = 0 }

// However a call ends, its Slot is dropped, and that frees it.
pub unique type Slot { client: Client, id: u64 } cleanup Quota.release(client, id)

pub fn Slots.new() -> Slots { Slots {} }

pub fn Slots.take_slot(edit self, client: Client) -> Slot? {
  edit taken = @by_client.get_or_insert(client, Set())
  if taken.size >= max_calls_per_client { return none }
  @next_id = @next_id +% 1
  _ = taken.add(@next_id)
  Slot { client, id: @next_id }
}

pub fn Slots.release(edit self, client: Client, id: u64) {
  edit taken = @by_client.get(client) else return
  taken.swap_remove(id)
  if taken.is_empty() { @by_client.swap_remove(client) }
}
