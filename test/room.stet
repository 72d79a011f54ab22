// Runs the built server on orders that it could leave behind, though there's room for them.
import net
import server/listener { Connection }
import /src/order { Container, Order, Piece }
import /src/protocol { Done, Fit, Pack, Stop }
import ./support/furniture { forty_foot, high_cube, nightstands, showroom, sideboards, sold }
import ./support/harness { ask, pack, receive, search, send, show, two_carton_pieces, with_server }

fn main() {
  with_server(port => {
    socket = net.connect("127.0.0.1", port)
    var client = listener.wrap_outgoing(socket.id(), 300s)
    load_sold_nightstands(edit client)
    load_twenty_containers(edit client)
    stop_while_topping_up(edit client)
  })
}

fn load_sold_nightstands(edit client: Connection) {
  order = Order {
    containers: [high_cube, forty_foot],
    pieces: [sold(sideboards(71), 35), sold(nightstands(771), 771)],
  }

  handle = pack(edit client, order, tries: 3000)
  if show(edit client, handle).left_behind.any(left => left.firm is not none) {
    panic("a firm piece was left behind")
  }

  expect_no_room(edit client, handle)

  timed = search(edit client, Pack { id: "pack", order, seconds: 2 })
  last = timed.handle else panic("there's no arrangement")
  expect_no_room(edit client, last)
  if show(edit client, pack(edit client, order, timed.tries)) != show(edit client, last) {
    panic("a search that ran out of time didn't repeat")
  }
}

// Thousands of cartons of ordinary furniture aren't held to the limit on work.
fn load_twenty_containers(edit client: Connection) {
  pieces = showroom().pieces.map(piece => {
    Piece { ..piece, quantity: 26 * piece.quantity, firm: 13 * piece.quantity }
  })

  order = Order { containers: List.filled(20, high_cube), pieces }
  expect_no_room(edit client, pack(edit client, order))
}

// Asking about each of these pieces in each container takes seconds.
fn stop_while_topping_up(edit client: Connection) {
  order = Order {
    containers: List.filled(20, Container { ..high_cube, length: 6000 }),
    pieces: two_carton_pieces(99, 50),
  }

  send(edit client, :pack(Pack { id: "pack", order, tries: 1 }))
  :arrangement(first) = receive(edit client) else panic("there's no arrangement")
  start = Clock.monotonic()
  send(edit client, :stop(Stop { id: "pack" }))
  :done(Done { reason: :stopped, handle, .. }) = receive(edit client) else panic("it didn't stop")
  took = Clock.monotonic() - start
  if handle != first.handle or took > 2s { panic("a stop took {took}, or lost the handle") }
}

fn expect_no_room(edit client: Connection, handle: Str) {
  for left in show(edit client, handle).left_behind {
    room = ask(edit client, Fit { id: "fit", handle, piece: left.piece, set: left.set })
    if room.extra > 0 {
      panic("{left.quantity} stayed behind, with room for {room.extra}")
    }
  }
}
