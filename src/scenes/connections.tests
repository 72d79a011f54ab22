// How many calls a client may have, and when its connection is closed.
import json
import server/scenarios { write_bytes }
import ../order { Order }
import ../protocol { Fit, Pack, Refusal, Request, Show, Stop }
import ../samples { carton, container, piece }
import ./client {
  ask, chairs, long_search, replies_in, reports_in, send, send_text, send_until_done, start_search,
  with_server,
}

// Sharing the server.

test "a connection may run sixteen searches at once" with scenarios {
  with_server(() => {
    text = List.filled_by(17, i => "{json.encode(long_search("{i}"))}\n").join("")
    replies = replies_in(send_text("a", text))
    expect reports_in(replies).size == 16
    expect replies.filter(reply => reply is :error(_))
      is [:error(Refusal { id: "16", code: :busy, .. })]
  })
}

test "a connection may ask sixteen questions at once, beside sixteen searches" with scenarios {
  with_server(() => {
    handle = start_search("a")
    requests = List.filled_by(15, i => long_search("{i}"))
      + List.filled_by(16, i => Request.fit(Fit {
        id: "q{i}",
        handle,
        piece: "chair",
        up_to: i % 8,
      }))

    replies =
      replies_in(send_text("a", requests.map(request => "{json.encode(request)}\n").join("")))
    expect reports_in(replies).size == 15
    rooms =
      replies.filter_map(reply => if reply is :room(room) { (room.id, room.extra) } else { none })
    expect rooms.sorted() == List.filled_by(16, i => ("q{i}", i % 8)).sorted()
  })
}

test "an address may run 64 searches and still ask, and a closed connection frees its share"
    with scenarios {
  with_server(() => {
    // The searches have nothing to pack, which keeps the test quick.
    nothing = Order { ..chairs(0), pieces: [] }
    searches =
      List.filled_by(16, i => Request.pack(Pack { id: "{i}", order: nothing, seconds: 600 }))
    text = searches.map(search => "{json.encode(search)}\n").join("")
    for name in ["a", "b", "c", "d"] {
      expect reports_in(replies_in(send_text(name, text))).size == 16
    }

    expect send("e", long_search("1")) is [:error(Refusal { id: "1", code: :busy, .. })]

    expect send("b", :stop(Stop { id: "0" })) is [:done(_)]
    handle = start_search("b")
    expect ask("b", Fit { id: "q", handle, piece: "chair" }).extra == 7

    scenarios.close("a")
    scenarios.wait(100ms)
    expect reports_in(replies_in(send_text("e", text))).size == 16
  })
}

test "a call counts against its address until its last reply is sent, or can't be" with scenarios {
  dice = Order { containers: [container(9, 9, 9)], pieces: [piece("dice", 729, [carton(1, 1, 1)])] }
  nothing = Order { ..chairs(0), pieces: [] }
  searches = List.filled_by(16, i => Request.pack(Pack { id: "{i}", order: nothing, seconds: 3 }))
  text = searches.map(search => "{json.encode(search)}\n").join("")
  is_read = each(true, false)
  with_server(() => {
    replies = send_until_done("a", :pack(Pack { id: "1", order: dice, tries: 1 }))
    [:arrangement(found), _] = replies else panic("wrong replies")

    // The searches end behind a reply that's more than the network holds.
    show = Request.show(Show { id: "show", handle: found.handle })
    for name in ["b", "c", "d", "e"] {
      expect reports_in(replies_in(send_text(name, text))).size == 16
      _ = write_bytes(name, "{json.encode(show)}\n", 0s)
    }

    scenarios.wait(10s)
    expect send_text("a", text).count(`"code":"busy"`) == 16
    if is_read {
      expect send_text("b", "").count(`"type":"done"`) == 16
    } else {
      scenarios.close("b")
      scenarios.wait(1s)
    }

    expect reports_in(replies_in(send_text("a", text))).size == 16
  })
}

test "calls that end with an error don't use up their address's share" with scenarios {
  with_server(() => {
    for i in 0..65 {
      expect send("a", :show(Show { id: "{i}", handle: "guess" }))
        is [:error(Refusal { code: :unknown_handle, .. })]
    }
  })
}

// Closing a connection.

test "a line with no id closes the connection" with scenarios {
  with_server(() => {
    reply = write_bytes("a", each("hello\n", "\{}\n"), 1s)
    expect reply.bytes().starts_with(`{"type":"error","code":"bad_request"`)
    expect reply.is_closed()
  })
}

test "a line that's too long closes the connection" with scenarios {
  with_server(() => {
    reply = write_bytes("a", " ".repeat((1 << 20) + 2), 1s)
    expect reply.bytes().starts_with(`{"type":"error","code":"too_long"`)
    expect reply.is_closed()
  })
}

test "a client that sends nothing for half an hour is disconnected" with scenarios {
  with_server(() => {
    _ = send_until_done("a", :pack(Pack { id: "1", order: chairs(1), tries: 1 }))
    scenarios.wait(29m)
    expect send_text("a", "") == ""
    scenarios.wait(2m)
    expect replies_in(send_text("a", "")) is [:error(Refusal { id: none, code: :idle, .. })]
  })
}

test "a client that stops reading holds up nobody else, and is disconnected" with scenarios {
  dice = Order { containers: [container(8, 8, 8)], pieces: [piece("dice", 64, [carton(2, 2, 2)])] }
  (pause, is_closed) = each((50s, false), (70s, true))
  with_server(() => {
    replies = send_until_done("a", :pack(Pack { id: "1", order: dice, tries: 1 }))
    [:arrangement(found), _] = replies else panic("wrong replies")

    // The replies are more than the network holds.
    shows = List.filled_by(16, i => Request.show(Show { id: "{i}", handle: found.handle }))
    first = write_bytes("slow", shows.map(show => "{json.encode(show)}\n").join(""), 0s)
    expect first.bytes().is_empty()
    expect send("a", :show(Show { id: "1", handle: found.handle })) == [:arrangement(found)]

    scenarios.wait(pause)
    rest = write_bytes("slow", "", 1s)
    expect rest.is_closed() == is_closed
    expect is_closed or reports_in(replies_in(rest.bytes())) == List.filled(16, found.arrangement)
  })
}
