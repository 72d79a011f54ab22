// Handles one connection: it reads each request, starts its call, and sends the replies.
import net
import shared_state
import tasks
import server/listener
import ./archive { Client }
import ./calls
import ./protocol { Refusal, Reply, Request }
import ./quota { Quota, Slot }
import ./session { Calls, Session }

const max_line_size = 1 << 20

// A client may send this much before it reads any reply.
const max_read_ahead = 16 * max_line_size

pub const options: listener.Options = listener.Options {
  shutdown_timeout: 4s,
  idle_timeout: 30m,  // This is longer than any search, since a client is silent during one.
  read_timeout: 60s,
  memory_per_connection: 1 << 20,
  limits: tasks.Limits { cpu: :per_slice(10s), memory: 256 << 20 },
}

shared port Waiting = WaitingCalls { add, next }

type WaitingCalls { requests: Deque<Request> = Deque(), added: tasks.Notify }

fn WaitingCalls.add(edit self, take request: Request) {
  @requests.push_back(request)
  @added.wake_all()
}

fn WaitingCalls.next(edit self) -> Request? { @requests.pop_front() }

// Each call runs in a task of its own, and they're all canceled when the connection ends.
pub fn handle_connection(edit connection: listener.Connection) {
  client = connection.source()
  added = tasks.Notify.new()
  with Calls = shared_state.new(Session.new()), Waiting = WaitingCalls { added } {
    tasks.cancel_when(
      () => converse(edit connection, client),
      () => tasks.workers(
        () => added.wait_for_item(() => Waiting.next()),
        call => run(call, client),
      ),
    )
  }
}

fn converse(edit connection: listener.Connection, client: Client) {
  // A reply takes memory until it's sent, so its call counts against the address until then.
  var slots = Map<Text, Slot>()
  changed = shared_state.read(Calls, session => session.changed)
  loop {
    letters = shared_state.change(Calls, (session, _) => session.take_output())
    for letter in take letters {
      connection.send_while_reading(letter.line.value, max_read_ahead)
      if letter.is_last { _ = slots.swap_remove(letter.id) }
    }

    connection.mark_idle()
    line = connection.read_line_or(
      max_line_size,
      changed,
      () => shared_state.read(Calls, session => session.has_output()),
    ) else continue

    if line.trim().is_empty() { continue }
    accept(line, client, edit slots) catch refusal {
      connection.send_while_reading(Reply.error(refusal).line(), max_read_ahead)

      // The client may be speaking some other protocol.
      if refusal.id is none { return }
    }
  }
}

fn accept(line: [u8], client: Client, edit slots: Map<Text, Slot>) fails Refusal {
  request = protocol.parse_request(line)
  id = request.id()
  if request is :stop(_) {
    return shared_state.change(Calls, (session, tx) => session.ask_to_stop(edit tx, id))
  }

  shared_state.change(Calls, (session, _) => session.begin(id, request.kind())) catch e {
    fail match e {
      :id_in_use => Refusal { id, code: :id_in_use, message: "a running call has this id" }
      :too_many_calls => Refusal { id, code: :busy, message: "this connection has too many calls" }
    }
  }

  slot = Quota.take_slot(client, request.kind()) else return finish(id, line_of(Refusal {
    id,
    code: :busy,
    message: "this address has too many calls",
  }))

  slots[id] = slot
  Waiting.add(request)
}

// Every call gets exactly one last reply, even if it panics.
fn run(request: Request, client: Client) {
  id = request.id()
  line = tasks.isolated(() => {
    tasks.cancel_when(() => calls.carry_out(request, client), () => wait_for_stop(id))
  }) catch e {
    refusal = match e {
      Refusal(refused) => refused
      tasks.StopReport(why) => {
        Log.line("a call failed: {why}")
        Refusal { id, code: :internal_error, message: "the call failed" }
      }
    }

    line_of(refusal)
  }

  finish(id, line)
}

fn line_of(refusal: Refusal) -> Frozen<Text> { Frozen.of(Reply.error(refusal).line()) }

fn finish(id: Str, line: Frozen<Text>) {
  shared_state.change(Calls, (session, tx) => session.finish(edit tx, id, line))
}

fn wait_for_stop(id: Str) {
  changed = shared_state.read(Calls, session => session.changed)
  _ = changed.wait_until(() => shared_state.read(Calls, session => session.should_stop(id)))
}

// The listener calls this whenever a connection ends, unless handle_connection returned normally.
pub fn send_goodbye(socket: net.Conn, reason: listener.EndReason) {
  refusal = match reason {
    :full => Refusal { id: none, code: :busy, message: "the server is full" }
    :draining => Refusal { id: none, code: :shutting_down, message: "the server is shutting down" }
    :idle => Refusal { id: none, code: :idle, message: "the connection was silent for too long" }
    :too_long => Refusal { id: none, code: :too_long, message: "a line may be at most 1 MiB long" }
    :stopped(_) | :closed | :aborted => return
  }

  _ = Net.write(socket, Reply.error(refusal).line())
}
