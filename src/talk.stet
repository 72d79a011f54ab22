// Handles one connection: it reads each request, and sends the replies.
import net
import tasks
import server/listener
import ./protocol { Done, Refusal, Reply }

const max_line_size = 1 << 20

pub const options: listener.Options = listener.Options {
  shutdown_timeout: 4s,
  idle_timeout: 30m,
  read_timeout: 60s,
  limits: tasks.Limits { cpu: :per_slice(10s), memory: 256 << 20 },
}

pub fn handle_connection(edit connection: listener.Connection) {
  loop {
    connection.mark_idle()
    line = connection.read_line(max_line_size)
    if line.trim().is_empty() { continue }
    :pack(pack) = protocol.parse_request(line) catch refusal {
      connection.send(Reply.error(refusal).line())

      // The client may be speaking some other protocol.
      if refusal.id is none { return }
      continue
    }

    connection.send(Reply.done(Done { id: pack.id }).line())
  }
}

// The listener calls this whenever a connection ends, unless handle_connection returned normally.
pub fn send_goodbye(socket: net.Conn, reason: listener.EndReason) {
  refusal = match reason {
    :full => Refusal { id: none, code: :busy, message: "the server is full" }
    :draining => Refusal { id: none, code: :shutting_down, message: "the server is shutting down" }
    :idle => Refusal { id: none, code: :idle, message: "the connection was silent for too long" }
    :too_long => Refusal { id: none, code: :too_long, message: "a line may be at most 1 MiB long" }
    :stopped(_) | :closed | :aborted => return
  }

  _ = Net.write(socket, Reply.error(refusal).line())
}
