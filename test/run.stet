// Runs the built server on real sockets, with the largest order and with many searches at once.
import json
import net
import random
import tasks
import server/listener { Connection }
import /src/order { Carton, Container, Order, Orientation, Piece }
import /src/protocol { Delay, Fit, Found, Pack, Refusal, Request, Show, Stop }
import /src/report { Report }
import ./support/furniture { bedrooms, high_cube }
import ./support/harness {
  ask, cube, delay, pack, receive, send, show, two_carton_pieces, with_server,
}

fn main() {
  with_server(port => {
    (searcher_socket, asker_socket) =
      (net.connect("127.0.0.1", port), net.connect("127.0.0.1", port))
    var searcher = listener.wrap_outgoing(searcher_socket.id(), 60s)
    var asker = listener.wrap_outgoing(asker_socket.id(), 60s)
    largest = pack_largest_order(edit asker)
    stop_slow_question(edit asker)
    delay_largest_order(edit asker, largest)
    delay_behind_questions(edit asker, largest)
    delay_fullest_container(edit asker)
    leave_replies_unread(port, largest)
    ask_during_searches(edit searcher, edit asker)
    ask_about_awkward_pieces(edit asker)
    end_on_time(edit searcher)
    repeat_in_turn(edit searcher)
    repeat_at_once(edit searcher)
  })
}

// 10,000 cartons of 500 kinds, for 20 containers. Returns the handle.
fn pack_largest_order(edit client: Connection) -> Text {
  largest = Order { containers: List.filled(20, high_cube), pieces: two_carton_pieces(250, 20) }
  handle = pack(edit client, largest)
  shown = show(edit client, handle)
  loaded = shown.containers.sum(contents => contents.sequence.size)
  left = 2 * shown.left_behind.sum(each => each.quantity)
  if loaded + left != 10_000 or loaded < 8000 { panic("{loaded} were loaded, and {left} left") }

  room = ask(edit client, Fit { id: "fit", handle, piece: "dice", cartons: [cube(1)] })
  if room.extra != left or not room.is_at_limit { panic("{room.extra} dice fit") }
  handle
}

// Work takes no time in a scene, so only here can a stop arrive during a question. This one would
// take ten seconds or more, so its answer doesn't race with the stop.
fn stop_slow_question(edit client: Connection) {
  handle = pack(edit client, Order { containers: List.filled(20, high_cube), pieces: [] })
  kit = Fit { id: "fit", handle, piece: "kit", cartons: odd_pieces(1, 0, cartons: 100)[0].cartons }
  send(edit client, :fit(kit))

  // Once a later call is answered, the question has begun.
  _ = show(edit client, handle)
  send(edit client, :stop(Stop { id: "fit" }))
  if receive(edit client) is not :error(Refusal { id: "fit", code: :stopped, .. }) {
    panic("a question wasn't stopped")
  }

  if ask(edit client, Fit { ..kit, cartons: [cube(1)], up_to: 1 }).extra != 1 {
    panic("a stopped question's id and handle didn't work again")
  }
}

fn delay_largest_order(edit client: Connection, handle: Str) {
  before = show(edit client, handle)
  late = delay(edit client, handle, List.filled_by(25, i => "piece {10 * i}"))
  if late.handle == handle or places_in(late.arrangement) != places_in(before) {
    panic("a delay did nothing, or moved a carton")
  }

  if show(edit client, handle) != before {
    panic("a delay changed the handle that it was asked of")
  }

  if delay(edit client, handle, List.filled_by(250, i => "piece {i}")).handle != handle {
    panic("the sequence changed, though everything was late")
  }
}

fn places_in(shown: Report) -> List<List<(Int, Int, Int, Text, Int)>> {
  shown.containers.map(contents => {
    contents.sequence.map(step => (step.x, step.y, step.z, step.piece, step.load)).sorted()
  })
}

// Sixteen slow questions leave no place for a delay.
fn delay_behind_questions(edit client: Connection, handle: Str) {
  requests = List.filled_by(16, i => Request.fit(Fit {
    id: "{i}",
    handle,
    piece: "dice",
    cartons: [cube(1)],
  }))
    + [Request.delay(Delay { id: "delay", handle, pieces: ["piece 0"] })]
    + List.filled_by(16, i => Request.stop(Stop { id: "{i}" }))
  client.send(requests.map(request => "{json.encode(request)}\n").join(""))
  client.flush()
  replies = List.filled_by(17, _ => receive(edit client))
  if not replies.any(reply => reply is :error(Refusal { id: "delay", code: :busy, .. })) {
    panic("a delay didn't count among the other calls")
  }
}

// 10,000 cartons stand side by side in one container, so each is compared with all that wait.
fn delay_fullest_container(edit client: Connection) {
  pieces = ["left", "right"].map(name => Piece { name, quantity: 5000, cartons: [cube(2)] })
  row = Container { ..high_cube, length: 2, width: 20_000, height: 2 }
  handle = pack(edit client, Order { containers: [row], pieces }, tries: 1)
  for (late, ready) in [("left", "right"), ("right", "left")] {
    sequence = delay(edit client, handle, [late]).arrangement.containers[0].sequence
    if sequence.map(step => step.piece)
        != List<Text>.filled(5000, ready) + List.filled(5000, late) {
      panic("the late half of a row didn't go last")
    }
  }
}

// The sockets take only a few of these replies, so the server would have to keep over a hundred.
fn leave_replies_unread(port: net.Port, handle: Str) {
  sockets = List.filled_by(12, _ => net.connect("127.0.0.1", port))
  var clients = sockets.map(socket => listener.wrap_outgoing(socket.id(), 60s))
  for edit client in clients {
    for id in 0..16 {
      client.send("{json.encode(Request.show(Show { id: "{id}", handle }))}\n")
    }

    client.flush()
    _ = tasks.sleep(200ms)
  }

  var refused = 0
  for edit client in clients {
    for _ in 0..16 {
      refused += Int(client.read_line(16 << 20).contains(`"code":"busy"`))
    }
  }

  if not 0 < refused <= 12 * 16 - 64 { panic("{refused} unread calls were refused") }
}

fn ask_during_searches(edit searcher: Connection, edit asker: Connection) {
  handle = pack(edit asker, Order { containers: [high_cube], pieces: two_carton_pieces(5, 10) })
  busy = Order { containers: [high_cube], pieces: two_carton_pieces(20, 15) }
  for seed in 0..16 {
    send(edit searcher, :pack(Pack { id: "{seed}", order: copy busy, seconds: 600, seed }))
  }

  var volumes = Map<Text, Int>()
  while volumes.size < 16 {
    :arrangement(found) = receive(edit searcher) else panic("a search ended early")
    if found.arrangement.volume < (volumes.get(found.id) else 0) { panic("a search got worse") }
    volumes[found.id] = found.arrangement.volume
  }

  start = Clock.monotonic()
  for _ in 0..10 {
    room =
      ask(edit asker, Fit { id: "fit", handle, piece: "chair", cartons: [cube(600)], up_to: 1 })
    if room.extra != 1 { panic("a chair didn't fit") }
  }

  took = Clock.monotonic() - start
  if took > 20s { panic("ten questions took {took}") }

  _ = delay(edit asker, handle, ["piece 0"])
  waited = Clock.monotonic() - start - took
  if waited > 5s { panic("a delay took {waited}") }

  for seed in 0..16 { send(edit searcher, :stop(Stop { id: "{seed}" })) }
  while not volumes.is_empty() {
    match receive(edit searcher) {
      :arrangement(_) => {}
      :done(done) if done.reason is :stopped => _ = volumes.swap_remove(done.id)
      else => panic("a search didn't run until it was stopped")
    }
  }
}

// The packer places thousands of the small cartons, and then takes them out for want of a large
// one, which fits nowhere, fits only once, or doesn't fit beside its partner.
fn ask_about_awkward_pieces(edit client: Connection) {
  handle = pack(edit client, Order { containers: List.filled(20, high_cube), pieces: [] })
  pole = Carton { ..cube(20), length: 13_000 }
  glass = Carton { ..cube(10), length: 6100, width: 1200, max_load: 0, orientations: [:lwh] }
  cases: List<(List<Carton>, Int)> = [
    ([pole], 0),
    ([glass], 20),
    ([glass, Carton { ..glass, name: "pane" }], 0),
  ]
  for (awkward, expected) in cases {
    for small in [1, 4] {
      cartons = odd_pieces(1, quantity: 0, cartons: small)[0].cartons + awkward
      start = Clock.monotonic()
      room = ask(edit client, Fit { id: "fit", handle, piece: "kit", cartons })
      took = Clock.monotonic() - start
      if room.extra != expected or took > 15s {
        panic("{room.extra} fit with {small}, and that took {took}")
      }
    }
  }
}

// Each try at this order takes seconds, so the time runs out at various points in a try. A search
// is due at its `seconds`, or at its first arrangement if that's later.
fn end_on_time(edit client: Connection) {
  slow = Order {
    containers: [Container { ..high_cube, length: 5000 }],
    pieces: odd_pieces(100, quantity: 8, cartons: 5),
  }

  start = Clock.monotonic()
  var limits = Map<Text, Duration>(), due = Map<Text, Duration>()
  for seconds in 1..=13 by 3 {
    send(edit client, :pack(Pack { id: "{seconds}", order: copy slow, seconds }))
    limits["{seconds}"] = 1s * seconds
  }

  while not limits.is_empty() {
    reply = receive(edit client)
    took = Clock.monotonic() - start
    match reply {
      :arrangement(found) => _ = due.get_or_insert(found.id, max(took, limits[found.id]))
      :done(done) if done.reason is :out_of_time => {
        if not limits[done.id] <= took <= due[done.id] + 2s {
          panic("a search that was due at {due[done.id]} ended at {took}")
        }

        _ = limits.swap_remove(done.id)
      }
      else => panic("a search didn't run until its time was up")
    }
  }
}

// Only a real clock makes a search's turns differ from one run to the next.
fn repeat_in_turn(edit client: Connection) {
  var ends = List<Report>()
  for _ in 0..10 {
    handles = pack_bedrooms(edit client, calls: 1, tries: 200, seconds: 60)
    ends.push_unique(show(edit client, handles[0]))
  }

  if ends.size != 1 { panic("ten searches in turn ended in {ends.size} ways") }
}

fn repeat_at_once(edit client: Connection) {
  alone = pack_bedrooms(edit client, calls: 1, tries: 1000, seconds: 600)
  together = pack_bedrooms(edit client, calls: 8, tries: 1000, seconds: 600)
  var ends = List<(Report, Int)>()
  for handle in alone + together {
    room = ask(edit client, Fit { id: "fit", handle, piece: "chair" })
    ends.push_unique((show(edit client, handle), room.extra))
  }

  if ends.size != 1 { panic("nine searches ended in {ends.size} ways") }
}

// Runs the same search in several calls at once, and returns the handle that each ends with.
fn pack_bedrooms(
  edit client: Connection,
  calls: Int,
  tries: protocol.Tries,
  seconds: protocol.Seconds,
) -> List<Text> {
  for call in 0..calls {
    send(edit client, :pack(Pack { id: "{call}", order: bedrooms(), tries, seconds }))
  }

  var latest = Map<Text, Found>(), handles = List<Text>()
  while handles.size < calls {
    match receive(edit client) {
      :arrangement(found) => {
        if latest.get(found.id) is some(before)
            and not is_better(found.arrangement, before.arrangement) {
          panic("an arrangement was no better than the one before")
        }

        latest[found.id] = found
      }
      :done(done) if done.reason is :out_of_tries => {
        last = latest.get(done.id) else panic("no arrangement was sent")
        if done.handle != last.handle { panic("done didn't name the last arrangement") }
        handles.push(last.handle)
      }
      else => panic("a search didn't use up its tries")
    }
  }

  handles
}

// This is for orders with one container.
fn is_better(a: Report, b: Report) -> Bool {
  (a.volume, a.containers[0].free_length) > (b.volume, b.containers[0].free_length)
}

// Their cartons are small, weak and all different, which is slowest for the packer.
fn odd_pieces(count: Size, quantity: order.Quantity, cartons: Size) -> List<Piece> {
  var rng = random.new(1)
  List.filled_by(count, i => Piece {
    name: "piece {i}",
    quantity,
    cartons: List.filled_by(cartons, j => Carton {
      name: "carton {j}",
      length: rng.between(20, 400),
      width: rng.between(20, 400),
      height: rng.between(20, 400),
      weight: rng.between(100, 2000),
      max_load: rng.between(0, 20_000),
      orientations: rng.sample(Orientation.all, rng.between(1, 6)),
    }),
  })
}
