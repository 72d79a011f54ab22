// Runs the built server on the largest orders of sets, and on real furniture that's in sets or
// firm.
import net
import server/listener { Connection }
import /src/order { Member, Order, Piece, PieceSet }
import /src/protocol { Fit }
import /src/report { LeftBehind }
import ./support/furniture { dining_rooms, high_cube, showroom }
import ./support/harness { ask, cube, pack, show, two_carton_pieces, with_server }

fn main() {
  with_server(port => {
    socket = net.connect("127.0.0.1", port)
    var client = listener.wrap_outgoing(socket.id(), 300s)
    pack_largest_sets(edit client)
    pack_dining_sets(edit client)
    pack_firm_furniture(edit client)
  })
}

// 10,000 cartons of 500 kinds in 100 sets, half of them firm, and then 10,000 extra sets of one
// carton.
fn pack_largest_sets(edit client: Connection) {
  pieces = two_carton_pieces(250, 0)
  sets = List.filled_by(100, i => PieceSet {
    name: "set {i}",
    quantity: 10,
    firm: 5,
    members: List.filled_by(5, j => Member { piece: pieces[(3 * i + j) % 250].name, quantity: 1 }),
  })

  shown = show(edit client, pack(edit client, Order {
    containers: List.filled(20, high_cube),
    pieces,
    sets,
  }))

  loaded = shown.containers.sum(contents => contents.sequence.size)
  left = 10 * shown.left_behind.sum(each => each.quantity)
  if loaded + left != 10_000 or loaded < 7000 {
    panic("{loaded} were loaded in sets, and {left} left")
  }

  if shown.left_behind.any(each => each.firm is not none) { panic("a firm set was left behind") }

  handle = pack(edit client, Order {
    containers: [high_cube],
    pieces: [Piece { name: "die", quantity: 0, cartons: [cube(150)] }],
    sets: [PieceSet { name: "game", quantity: 0, members: [Member { piece: "die", quantity: 1 }] }],
  })

  room = ask(edit client, Fit { id: "fit", handle, set: "game" })
  numbers =
    show(edit client, room.handle).containers[0].sequence.filter_map(step => step.set_number)
  if not room.is_at_limit or numbers.sorted() != List.filled_by(10_000, i => i + 1) {
    panic("{room.extra} games fit")
  }
}

fn pack_dining_sets(edit client: Connection) {
  shown = show(edit client, pack(edit client, dining_rooms(20), tries: 2000))
  steps = shown.containers[0].sequence
  tables = steps.count(step => step.carton == "top")
  chairs = steps.count(step => step.carton == "chair")
  if tables < 14
      or chairs != 6 * tables
      or shown.left_behind != [LeftBehind { set: "dining", quantity: 20 - tables }] {
    panic("{tables} tables went with {chairs} chairs")
  }
}

fn pack_firm_furniture(edit client: Connection) {
  var order = showroom()
  unsold = show(edit client, pack(edit client, order, tries: 2000))
  if not unsold.left_behind.has(LeftBehind { piece: "sideboard", quantity: 10 }) {
    panic("an order with nothing firm is packed differently")
  }

  sold = ["bed", "table", "sideboard"]
  for edit piece in order.pieces {
    if sold.has(piece.name) { piece.firm = piece.quantity }
  }

  shown = show(edit client, pack(edit client, order, tries: 2000))
  if shown.left_behind.any(left => sold.any(name => left.piece == name)) {
    panic("a firm piece was left behind")
  }

  percent = 100 * shown.volume / (high_cube.length * high_cube.width * high_cube.height)
  if percent < 85 { panic("firm pieces left the container {percent}% full") }
  if show(edit client, pack(edit client, order, tries: 2000)) != shown {
    panic("a firm order didn't repeat")
  }
}
