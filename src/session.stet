// The state that one connection shares with its calls. Only the connection's own task writes to the
// socket, so a call leaves its replies here.
import shared_state { SharedState, Tx }
import tasks
import ./protocol { CallKind }

const max_calls = 16  // of each kind

pub shared port Calls = SharedState<Session>

pub type Session {
  pub readonly changed: tasks.Notify,
  calls: Map<Text, Call> = Map(),
  outbox: List<Letter> = [],
}
  claim every kind in CallKind.all {
    @calls.values().count(call => call.kind == kind) <= max_calls
  }

data Call { kind: CallKind, should_stop: Bool = false }

pub data Letter { id: Text, is_last: Bool, line: Frozen<Text> }

pub type CannotBegin = id_in_use | too_many_calls

pub fn Session.new() -> Session { Session { changed: tasks.Notify.new() } }

pub fn Session.begin(edit self, id: Str, kind: CallKind) fails CannotBegin {
  // Only calls of the same kind are in the way, so searches never get a question refused.
  claim succeeds
    == (not (old @calls).has(id) and (old @calls).values().count(call => call.kind == kind) < 16)
  claim identical(@outbox, old @outbox)

  if @calls.has(id) { fail CannotBegin.id_in_use }
  if @calls.values().count(call => call.kind == kind) >= max_calls {
    fail CannotBegin.too_many_calls
  }

  @calls[id] = Call { kind }
}

// A stop may cross the call's last reply on the wire, so an unknown id isn't a mistake.
pub fn Session.ask_to_stop(edit self, edit tx: Tx, id: Str) {
  edit call = @calls.get(id) else return
  call.should_stop = true
  tx.wake_all(@changed)
}

pub fn Session.should_stop(self, id: Str) -> Bool {
  @calls.get(id) is some(call) and call.should_stop
}

// Replaces any earlier arrangement of this call's that hasn't been sent, so that a slow client
// skips ahead to the best one.
pub fn Session.offer(edit self, edit tx: Tx, id: Str, line: Frozen<Text>) {
  claim @outbox
    == (old @outbox).filter(letter => letter.id != id) + [Letter { id, is_last: false, line }]

  @outbox.retain(letter => letter.id != id)
  @outbox.push(Letter { id, is_last: false, line })
  tx.wake_all(@changed)
}

pub fn Session.finish(edit self, edit tx: Tx, id: Str, line: Frozen<Text>) {
  claim @outbox == old @outbox + [Letter { id, is_last: true, line }]

  @outbox.push(Letter { id, is_last: true, line })
  tx.wake_all(@changed)
}

pub fn Session.has_output(self) -> Bool { not @outbox.is_empty() }

// A call keeps its id and its place until its last reply has been taken.
pub fn Session.take_output(edit self) -> List<Letter> {
  claim result == old @outbox and @outbox.is_empty()

  letters = replace(edit @outbox, [])
  for letter in letters {
    if letter.is_last { @calls.swap_remove(letter.id) }
  }

  letters
}
