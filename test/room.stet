// Runs the built server on orders that it could leave behind, though there's room for them.
import json
import net
import server/listener { Connection }
import /src/order { Container, Order, Piece, Quantity }
import /src/protocol { Fit, Pack }
import ./support/harness { ask, high_cube, pack, search, show, with_server }

const showroom_json: [u8] = embed "showroom.json"
const forty_foot = Container { ..high_cube, height: 2393, payload: 26_700_000 }

fn main() {
  with_server(port => {
    socket = net.connect("127.0.0.1", port)
    var client = listener.wrap_outgoing(socket.id(), 300s)
    load_sold_nightstands(edit client)
  })
}

fn load_sold_nightstands(edit client: Connection) {
  order = Order {
    containers: [high_cube, forty_foot],
    pieces: [furniture("sideboard", 71, firm: 35), furniture("nightstand", 771, firm: 771)],
  }

  handle = pack(edit client, order, tries: 3000)
  if show(edit client, handle).left_behind.any(left => left.firm is not none) {
    panic("a firm piece was left behind")
  }

  expect_no_room(edit client, handle)

  timed = search(edit client, Pack { id: "pack", order, seconds: 2 })
  last = timed.handle else panic("there's no arrangement")
  expect_no_room(edit client, last)
  if show(edit client, pack(edit client, order, timed.tries)) != show(edit client, last) {
    panic("a search that ran out of time didn't repeat")
  }
}

fn expect_no_room(edit client: Connection, handle: Str) {
  for left in show(edit client, handle).left_behind {
    room = ask(edit client, Fit { id: "fit", handle, piece: left.piece, set: left.set })
    if room.extra > 0 {
      panic("{left.quantity} stayed behind, with room for {room.extra}")
    }
  }
}

fn furniture(name: Str, quantity: Quantity, firm: Quantity = 0) -> Piece {
  showroom = json.decode<Order>(showroom_json)
  found = showroom.pieces.first_where(piece => piece.name == name) else panic("there's no {name}")
  Piece { ..found, quantity, firm }
}
