// What the scenes share. A scene runs the real main on a simulated network and clock, and calls it
// as a client would.
import json
import server/scenarios { write_bytes, write_bytes_until }
import ../inspector
import ../main
import ../order { Name, Order }
import ../protocol { Delay, Done, Fit, Found, Pack, Refusal, Reply, Request, Room, Show }
import ../report { Report }
import ../samples { carton, container, piece }

// Starting the server.

pub fn with_server(scenario: fn()) {
  scenarios.run(main.main, settings: ["--listen", "127.0.0.1:8090"], scenario)
}

pub fn with_small_archive(scenario: fn()) {
  scenarios.run(main.main, settings: ["--listen", "127.0.0.1:8090", "--archive-mb", "1"], scenario)
}

// Sending and reading.

// Sends text on the named connection, which stays open, and returns what arrives before a pause.
pub fn send_text(connection: Str, text: Str) -> Text {
  write_bytes(connection, text, 1s).bytes().utf8_lossy()
}

pub fn send(connection: Str, request: Request) -> List<Reply> {
  replies_in(send_text(connection, "{json.encode(request)}\n"))
}

// Returns all that arrives until a search ends.
pub fn send_until_done(connection: Str, request: Request) -> List<Reply> {
  reply = write_bytes_until(connection, "{json.encode(request)}\n", 30s, so_far => {
    so_far.bytes().contains(`"type":"done"`) and so_far.bytes().ends_with("\n")
  })

  replies_in(reply.bytes())
}

pub fn replies_in(text: [u8]) -> List<Reply> {
  text.utf8_lossy().lines().map(line => json.decode<Reply>(line))
}

pub fn reports_in(replies: [Reply]) -> List<Report> {
  replies.filter_map(reply => if reply is :arrangement(found) { found.arrangement } else { none })
}

// Whole calls. Those that name no connection use "a".

// Returns the final handle of a search that uses up its tries.
pub fn pack_fully(order: Order, tries: protocol.Tries = 500) -> Text {
  replies = send_until_done("a", :pack(Pack { id: "1", order, tries }))
  some(:done(Done { handle: some(handle), reason: :out_of_tries, .. })) =
    replies.last() else panic("the search didn't end")
  handle
}

pub fn start_search(connection: Str) -> Text {
  [:arrangement(found)] = send(connection, long_search("search")) else panic("no arrangement")
  found.handle
}

pub fn show(handle: Str) -> Report { reports_in(send("a", :show(Show { id: "1", handle })))[0] }

pub fn ask(connection: Str, question: Fit) -> Room {
  [:room(room)] = send(connection, :fit(question)) else panic("no answer")
  room
}

// Also checks the reply against the crew's model, and what the old and the new handle show.
pub fn delay(handle: Str, take pieces: List<Name>) -> Found {
  before = show(handle)
  [:arrangement(found)] =
    send("a", :delay(Delay { id: "d", handle, pieces })) else panic("no answer")
  inspector.inspect_delay(before, found.arrangement, pieces)
  expect found.id == "d" and (found.handle == handle) == (found.arrangement == before)
  expect show(handle) == before and show(found.handle) == found.arrangement
  found
}

pub fn is_bad_request(request: Request) -> Bool {
  send("a", request) is [:error(Refusal { code: :bad_request, .. })]
}

// Requests that many scenes make.

// The container has room for eight chairs. They're tiny, so that the inspector is quick.
pub fn chairs(quantity: order.Quantity) -> Order {
  Order { containers: [container(8, 8, 8)], pieces: [piece("chair", quantity, [carton(4, 4, 4)])] }
}

pub fn long_search(id: Str) -> Request { :pack(Pack { id, order: chairs(1), seconds: 600 }) }
