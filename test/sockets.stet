// Runs the built server for what only real sockets show: a half-closed connection, and a port
// that's taken.
import exec
import net
import tasks
import server/listener
import /src/protocol { Pack }
import ./support/furniture { one_chair }
import ./support/harness { receive, send, show, start_server, with_server }

fn main() {
  with_server(port => {
    close_sending_side(port)
    start_second_copy(port)
  })
}

fn close_sending_side(port: net.Port) {
  socket = net.connect("127.0.0.1", port)
  var client = listener.wrap_outgoing(socket.id(), 60s)
  send(edit client, :pack(Pack { id: "pack", order: one_chair(), seconds: 600 }))
  :arrangement(first) = receive(edit client) else panic("there's no arrangement")

  Net.shutdown(socket)
  var rest = List<u8>()
  if net.read_or_idle(socket, edit rest, 1000, 20s) is not :closed {
    panic("the server didn't close a half-closed connection")
  }

  other_socket = net.connect("127.0.0.1", port)
  var other = listener.wrap_outgoing(other_socket.id(), 60s)
  if show(edit other, first.handle) != first.arrangement {
    panic("a handle didn't outlast its connection")
  }
}

fn start_second_copy(port: net.Port) {
  second = start_server(port)
  if tasks.limit_waits(20s, () => exec.wait_for_end(second)) is not :exited(1) {
    panic("a second copy on the same port didn't exit with 1")
  }
}
