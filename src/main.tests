// These tests run the real main on a simulated network and clock.
import json
import server/scenarios { checkpoint, send_sigterm, write_bytes }
import ./order { Order }
import ./protocol { Pack, Reply, Request }
import ./samples { carton, container, piece }

fn with_server(scenario: fn()) {
  scenarios.run(main, settings: ["--listen", "127.0.0.1:8090"], scenario)
}

// Sends text on the named connection, which stays open, and returns what arrives before a pause.
fn send_text(connection: Str, text: Str) -> Text {
  write_bytes(connection, text, 1s).bytes().utf8_lossy()
}

fn send(connection: Str, request: Request) -> List<Reply> {
  send_text(connection, "{json.encode(request)}\n").lines().map(line => json.decode<Reply>(line))
}

// The container has room for eight chairs.
fn chairs(quantity: order.Quantity) -> Order {
  Order {
    containers: [container(1000, 1000, 1000)],
    pieces: [piece("chair", quantity, [carton(500, 500, 500)])],
  }
}

test "an order is accepted" with scenarios {
  with_server(() => {
    expect send("a", :pack(Pack { id: "1", order: chairs(1) })) is [:done(_)]
  })
}

test "a mistake in a request is explained, and the connection stays open" with scenarios {
  request = json.encode(Request.pack(Pack { id: "1", order: chairs(1) }))
  (right, wrong, explanation) = each(
    (`"length":500`, `"length":0`, "must be 1 to 20000"),
    (`"length":500`, `"length":500.5`, "cartons[0].length"),
    (`"min_support"`, `"min_suport"`, "min_suport"),
    (`["lwh","wlh"]`, `[]`, "needs at least one orientation"),
    (`"pack"`, `"unpack"`, "type"),
    (`[{"length":1000,"width":1000,"height":1000,"payload":1000000}]`, "[]", "1 to 20 containers"),
  )

  with_server(() => {
    reply = write_bytes("a", "\n{request.replace(right, wrong)}\r\n", 1s)
    expect reply.bytes().starts_with(`{"type":"error","id":"1","code":"bad_request"`)
    expect reply.bytes().contains(explanation)
    expect not reply.is_closed()
  })
}

test "a line with no id closes the connection" with scenarios {
  with_server(() => {
    reply = write_bytes("a", each("hello\n", "\{}\n"), 1s)
    expect reply.bytes().starts_with(`{"type":"error","code":"bad_request"`)
    expect reply.is_closed()
  })
}

test "a line that's too long closes the connection" with scenarios {
  with_server(() => {
    reply = write_bytes("a", " ".repeat((1 << 20) + 2), 1s)
    expect reply.bytes().starts_with(`{"type":"error","code":"too_long"`)
    expect reply.is_closed()
  })
}

test "a shutdown doesn't wait for an idle client" with scenarios {
  with_server(() => {
    _ = send("a", :pack(Pack { id: "1", order: chairs(1) }))
    since = checkpoint()
    send_sigterm()
    expect since.exit_codes() == [0]
    expect checkpoint().at - since.at < 1000
    expect send_text("a", "").contains("shutting_down")
  })
}
