// What the scripts share: starting the built server, and calling it.
import exec
import json
import net
import random
import settings
import unix
import server/listener { Connection }
import /src/order { Carton, Name, Order, Orientation, Piece }
import /src/protocol { Delay, Done, Fit, Found, Pack, Reply, Request, Room, Show }
import /src/report { Report }

pub fn with_server<E>(script: fn(net.Port) fails E) {
  port = settings.port("PORT") else panic("PORT isn't set")
  server = start_server(port)
  if Exec.stream(server, :output)?.next() is none { panic("the server didn't start") }

  script(port)

  // On Windows, :term is a kill.
  stopped = exec.stop(server, :term, 10s)
  if stopped is not :exited(0) and Process.system() is not :windows {
    panic("the server didn't stop cleanly")
  }
}

pub fn start_server(port: net.Port) -> exec.Child {
  program = Env.get("PROGRAM") else panic("PROGRAM isn't set")
  command = exec.any_program(program, ["--listen", "127.0.0.1:{port}"])
  :started(server) = exec.start(command, exec.Start { output: :pipe, error: :inherit })
    else panic("the server didn't start")
  server
}

// Returns the handle of the last arrangement.
pub fn pack(edit client: Connection, order: Order, tries: protocol.Tries = 3) -> Text {
  search(edit client, Pack { id: "pack", order, tries, seconds: 600 }).handle
    else panic("there's no arrangement")
}

pub fn search(edit client: Connection, request: Pack) -> Done {
  send(edit client, :pack(request))
  loop {
    match receive(edit client) {
      :arrangement(_) => {}
      :done(done) => return done
      else => panic("the order was refused")
    }
  }
}

pub fn show(edit client: Connection, handle: Str) -> Report {
  send(edit client, :show(Show { id: "show", handle }))
  :arrangement(found) = receive(edit client) else panic("the handle wasn't shown")
  found.arrangement
}

pub fn ask(edit client: Connection, question: Fit) -> Room {
  send(edit client, :fit(question))
  :room(room) = receive(edit client) else panic("the question was refused")
  room
}

pub fn delay(edit client: Connection, handle: Str, take pieces: List<Name>) -> Found {
  send(edit client, :delay(Delay { id: "delay", handle, pieces }))
  :arrangement(found) = receive(edit client) else panic("the delay was refused")
  found
}

pub fn send(edit client: Connection, request: Request) {
  client.send("{json.encode(request)}\n")
  client.flush()
}

pub fn receive(edit client: Connection) -> Reply { json.decode<Reply>(client.read_line(16 << 20)) }

pub fn cube(side: order.Millimeters) -> Carton {
  Carton { name: "cube", length: side, width: side, height: side, weight: 1, max_load: 1000 }
}

pub fn two_carton_pieces(count: Size, quantity: order.Quantity) -> List<Piece> {
  var rng = random.new(1)
  List.filled_by(count, i => {
    cartons = ["top", "base"].map(name => Carton {
      name,
      length: rng.between(400, 1800),
      width: rng.between(300, 700),
      height: rng.between(80, 400),
      weight: rng.between(5000, 30_000),
      max_load: rng.between(20_000, 400_000),
      orientations: copy Orientation.all[..4],
    })

    Piece { name: "piece {i}", quantity, cartons }
  })
}
