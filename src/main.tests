// These tests run the real main on a simulated network and clock.
import json
import server/scenarios { checkpoint, send_sigterm, write_bytes }
import ./order { Order }
import ./protocol { Done, EndReason, Fit, Pack, Refusal, Request, Show, Stop }
import ./samples { carton, container, piece }
import ./scenes/client {
  ask, chairs, long_search, pack_fully, replies_in, reports_in, send, send_text, send_until_done,
  show, start_search, with_server, with_small_archive,
}
import /test/support/furniture { one_chair }

// The other tests write and read messages with the server's own types, and would miss a renamed
// field or a changed default.
test "the messages are spelled as README.md says" with scenarios {
  pack = `{"type":"pack","id":"1","seconds":5,"tries":1,"seed":7,"order":{`
    + `"containers":[{"length":9,"width":3,"height":2,"payload":9}],`
    + `"pieces":[{"name":"bed","quantity":2,"cartons":[`
    + `{"name":"top","length":4,"width":3,"height":2,"weight":5,"max_load":0}]}]}}`

  with_server(() => {
    packed = send_text("a", "{pack}\n")
    [:arrangement(found), _] = replies_in(packed) else panic("wrong replies")
    expect found.handle.size == 32
    [arrangement_line, done_line] =
      packed.replace(found.handle, "H").lines() else panic("wrong lines")
    expect arrangement_line
      == `{"type":"arrangement","id":"1","handle":"H","arrangement":{"volume":24,`
        + `"containers":[{"volume":24,"weight":5,"free_length":5,"sequence":[`
        + `{"piece":"bed","number":1,"carton":"top","orientation":"lwh",`
        + `"x":0,"y":0,"z":0,"length":4,"width":3,"height":2,"load":0}]}],`
        + `"left_behind":[{"piece":"bed","quantity":1}]}}`
    expect done_line == `{"type":"done","id":"1","reason":"out_of_tries","tries":1,"handle":"H"}`

    show = `{"type":"show","id":"1","handle":"H"}`.replace("H", found.handle)
    expect send_text("a", "{show}\n").replace(found.handle, "H").trim() == arrangement_line

    fit = `{"type":"fit","id":"2","handle":"H","piece":"lamp","up_to":3,"cartons":[`
      + `{"name":"lamp","length":1,"width":1,"height":1,"weight":1,"max_load":0,`
      + `"min_support":50,"orientations":["lwh","wlh","lhw","hlw","whl","hwl"]}]}`
    answered = send_text("a", "{fit.replace("H", found.handle)}\n")
    [:room(room)] = replies_in(answered) else panic("no answer")
    expect answered.replace(room.handle, "H").trim()
      == `{"type":"room","id":"2","extra":3,"by_container":[3],"is_at_limit":true,"handle":"H"}`
    expect send_text("a", `{"type":"stop","id":"2"}` + "\n") == ""
  })
}

test "a handle outlasts its connection, and only the right one works" with scenarios {
  with_server(() => {
    replies = send_until_done("a", :pack(Pack { id: "1", order: chairs(3), tries: 1 }))
    [:arrangement(found), :done(done)] = replies else panic("wrong replies")
    expect done.handle == found.handle
    scenarios.close("a")

    expect send("b", :show(Show { id: "1", handle: found.handle })) == [:arrangement(found)]
    expect send("b", :show(Show { id: "1", handle: "guess" }))
      is [:error(Refusal { code: :unknown_handle, .. })]
  })
}

test "a connection may run sixteen searches at once" with scenarios {
  with_server(() => {
    text = List.filled_by(17, i => "{json.encode(long_search("{i}"))}\n").join("")
    replies = replies_in(send_text("a", text))
    expect reports_in(replies).size == 16
    expect replies.filter(reply => reply is :error(_))
      is [:error(Refusal { id: "16", code: :busy, .. })]
  })
}

test "an address may run 64 searches and still ask, and a closed connection frees its share"
    with scenarios {
  with_server(() => {
    // The searches have nothing to pack, which keeps the test quick.
    nothing = Order { ..chairs(0), pieces: [] }
    searches =
      List.filled_by(16, i => Request.pack(Pack { id: "{i}", order: nothing, seconds: 600 }))
    text = searches.map(search => "{json.encode(search)}\n").join("")
    for name in ["a", "b", "c", "d"] {
      expect reports_in(replies_in(send_text(name, text))).size == 16
    }

    expect send("e", long_search("1")) is [:error(Refusal { id: "1", code: :busy, .. })]

    expect send("b", :stop(Stop { id: "0" })) is [:done(_)]
    handle = start_search("b")
    expect ask("b", Fit { id: "q", handle, piece: "chair" }).extra == 7

    scenarios.close("a")
    scenarios.wait(100ms)
    expect reports_in(replies_in(send_text("e", text))).size == 16
  })
}

test "a connection may ask sixteen questions at once, beside sixteen searches" with scenarios {
  with_server(() => {
    handle = start_search("a")
    requests = List.filled_by(15, i => long_search("{i}"))
      + List.filled_by(16, i => Request.fit(Fit {
        id: "q{i}",
        handle,
        piece: "chair",
        up_to: i % 8,
      }))

    replies =
      replies_in(send_text("a", requests.map(request => "{json.encode(request)}\n").join("")))
    expect reports_in(replies).size == 15
    rooms =
      replies.filter_map(reply => if reply is :room(room) { (room.id, room.extra) } else { none })
    expect rooms.sorted() == List.filled_by(16, i => ("q{i}", i % 8)).sorted()
  })
}

test "a full archive forgets the oldest handles, and the rest show what they did" with scenarios {
  with_small_archive(() => {
    sent = List.filled_by(70, i => {
      replies = send_until_done("a", :pack(Pack { id: "1", order: chairs(9 + i), tries: 1 }))
      [:arrangement(found), _] = replies else panic("wrong replies")
      found
    })

    // Each is counted as 17,920 bytes, so 1 MiB holds 58.
    for i, found in sent {
      shown = send("a", :show(Show { id: "1", handle: found.handle }))
      if i < 12 {
        expect shown is [:error(Refusal { code: :unknown_handle, .. })]
      } else {
        expect shown == [:arrangement(found)]
      }
    }
  })
}

// Gets more handles than a small archive holds, in about six seconds.
fn flood_archive(connection: Str, kind: protocol.CallKind = :question) {
  [:arrangement(found), _] = send_until_done(connection, :pack(Pack {
    id: "1",
    order: chairs(1),
    tries: 1,
  })) else panic("wrong replies")

  requests = List.filled_by(16, i => match kind {
    :question => Request.fit(Fit { id: "{i}", handle: found.handle, piece: "chair" })
    :search => Request.pack(Pack { id: "{i}", order: chairs(1), tries: 1 })
  })

  for _ in 0..5 {
    _ = send_text(connection, requests.map(request => "{json.encode(request)}\n").join(""))
  }
}

test "done's handle works, though a colleague's questions filled the archive" with scenarios {
  with_small_archive(() => {
    _ = start_search("a")
    flood_archive("b")
    [:done(Done { handle: some(handle), .. })] =
      send("a", :stop(Stop { id: "search" })) else panic("no handle")
    expect ask("a", Fit { id: "q", handle, piece: "chair" }).extra == 7
  })
}

test "a search's newest handle works while it runs, and however it ends" with scenarios {
  nothing = Pack { id: "1", order: Order { ..chairs(0), pieces: [] }, seconds: 600 }
  (search, reason) = each(
    (nothing, EndReason.stopped),
    (Pack { ..nothing, seconds: 20 }, EndReason.out_of_time),
    (Pack { ..nothing, tries: 128_000 }, EndReason.out_of_tries),
  )

  kind = each(protocol.CallKind.all)
  with_small_archive(() => {
    [:arrangement(found)] = send("a", :pack(search)) else panic("no arrangement")
    show = Request.show(Show { id: "1", handle: found.handle })
    flood_archive("b", kind)
    expect send("b", show) == [:arrangement(found)]

    flood_archive("b", kind)
    stop = Request.stop(Stop { id: if reason is :stopped { "1" } else { "other" } })
    [:done(done)] = send_until_done("a", stop) else panic("wrong replies")
    expect (done.reason, done.handle) == (reason, found.handle)
    expect send("b", show) == [:arrangement(found)]
  })
}

test "a carton can't bring a long list of orientations into the archive" with scenarios {
  (count, is_refused) = each((6, false), (7, true), (100_000, true))
  listed = List.filled(count, `"lwh"`).join(",")
  with_server(() => {
    lamps = Fit { id: "q", handle: start_search("a"), piece: "lamp", cartons: [carton(2, 2, 4)] }
    request = json.encode(Request.fit(lamps)).replace(`"lwh","wlh"`, listed)
    [reply] = replies_in(send_text("a", "{request}\n")) else panic("no answer")
    expect (reply is :error(Refusal { code: :bad_request, .. })) == is_refused
  })
}

test "a mistake in a request is explained, and the connection stays open" with scenarios {
  request = json.encode(Request.pack(Pack { id: "1", order: chairs(1) }))
  (right, wrong, explanation) = each(
    (`"length":4`, `"length":0`, "must be 1 to 20000"),
    (`"length":4`, `"length":4.5`, "cartons[0].length"),
    (`"min_support"`, `"min_suport"`, "min_suport"),
    (`["lwh","wlh"]`, `[]`, "needs at least one orientation"),
    (`"pack"`, `"unpack"`, "type"),
    (`[{"length":8,"width":8,"height":8,"payload":1000000}]`, "[]", "1 to 20 containers"),
  )

  with_server(() => {
    reply = write_bytes("a", "\n{request.replace(right, wrong)}\r\n", 1s)
    expect reply.bytes().starts_with(`{"type":"error","id":"1","code":"bad_request"`)
    expect reply.bytes().contains(explanation)
    expect not reply.is_closed()
  })
}

test "the messages about sets and firm quantities are spelled as README.md says" with scenarios {
  pack = `{"type":"pack","id":"1","tries":1,"order":{`
    + `"containers":[{"length":9,"width":1,"height":1,"payload":9}],`
    + `"pieces":[{"name":"bed","quantity":1,"cartons":[`
    + `{"name":"top","length":5,"width":1,"height":1,"weight":5,"max_load":0}]},`
    + `{"name":"pole","quantity":3,"firm":2,"cartons":[`
    + `{"name":"pole","length":10,"width":1,"height":1,"weight":5,"max_load":0}]}],`
    + `"sets":[{"name":"single","quantity":4,"firm":2,"members":[{"piece":"bed","quantity":1}]}]}}`

  with_server(() => {
    packed = send_text("a", "{pack}\n")
    [:arrangement(found), _] = replies_in(packed) else panic("wrong replies")
    expect packed.replace(found.handle, "H").lines()[0]
      == `{"type":"arrangement","id":"1","handle":"H","arrangement":{"volume":5,`
        + `"containers":[{"volume":5,"weight":5,"free_length":4,"sequence":[`
        + `{"piece":"bed","number":1,"carton":"top","set":"single","set_number":1,`
        + `"orientation":"lwh","x":0,"y":0,"z":0,"length":5,"width":1,"height":1,"load":0}]}],`
        + `"left_behind":[{"piece":"bed","quantity":1},{"piece":"pole","quantity":3,"firm":2},`
        + `{"set":"single","quantity":3,"firm":1}]}}`

    fit = `{"type":"fit","id":"2","handle":"H","set":"single"}`.replace("H", found.handle)
    expect send_text("a", "{fit}\n").replace(found.handle, "H").trim()
      == `{"type":"room","id":"2","extra":0,"by_container":[0],"is_at_limit":false,"handle":"H"}`
  })
}

test "a name may have 64 bytes, however few characters that is" with scenarios {
  name = "é".repeat(32)
  var order = one_chair()
  order.pieces[0].name = name
  with_server(() => {
    expect show(pack_fully(order, tries: 1)).containers[0].sequence.map(step => step.piece)
      == [name]

    request = json.encode(Request.pack(Pack { id: "1", order, tries: 1 }))
    expect replies_in(send_text("a", "{request.replace(name, name + "a")}\n"))
      is [:error(Refusal { code: :bad_request, .. })]
  })
}

test "a search takes 1 to 600 seconds, 1 try or more, and a negative seed" with scenarios {
  request = json.encode(Request.pack(Pack {
    id: "1",
    order: one_chair(),
    seconds: 600,
    tries: 1,
    seed: -1,
  }))

  (right, wrong) = each(
    (`"seconds":600`, `"seconds":0`),
    (`"seconds":600`, `"seconds":601`),
    (`"tries":1`, `"tries":0`),
  )

  with_server(() => {
    expect replies_in(send_text("a", "{request.replace(right, wrong)}\n"))
      is [:error(Refusal { code: :bad_request, .. })]
    expect replies_in(send_text("a", "{request}\n"))
      is [:arrangement(_), :done(Done { reason: :out_of_tries, .. })]
  })
}

test "a missing or wrong option gives the exit code 2" with scenarios {
  options = each("", "--listen 127.0.0.1:8090 --archive-mb 0")
  scenarios.run(main, autostart: false, () => {
    expect scenarios.run_command(options).exit_code == 2
  })
}

test "a line with no id closes the connection" with scenarios {
  with_server(() => {
    reply = write_bytes("a", each("hello\n", "\{}\n"), 1s)
    expect reply.bytes().starts_with(`{"type":"error","code":"bad_request"`)
    expect reply.is_closed()
  })
}

test "a line that's too long closes the connection" with scenarios {
  with_server(() => {
    reply = write_bytes("a", " ".repeat((1 << 20) + 2), 1s)
    expect reply.bytes().starts_with(`{"type":"error","code":"too_long"`)
    expect reply.is_closed()
  })
}

test "a client that sends nothing for half an hour is disconnected" with scenarios {
  with_server(() => {
    _ = send_until_done("a", :pack(Pack { id: "1", order: chairs(1), tries: 1 }))
    scenarios.wait(29m)
    expect send_text("a", "") == ""
    scenarios.wait(2m)
    expect replies_in(send_text("a", "")) is [:error(Refusal { id: none, code: :idle, .. })]
  })
}

test "a client that stops reading holds up nobody else, and is disconnected" with scenarios {
  dice = Order { containers: [container(8, 8, 8)], pieces: [piece("dice", 64, [carton(2, 2, 2)])] }
  (pause, is_closed) = each((50s, false), (70s, true))
  with_server(() => {
    replies = send_until_done("a", :pack(Pack { id: "1", order: dice, tries: 1 }))
    [:arrangement(found), _] = replies else panic("wrong replies")

    // The replies are more than the network holds.
    shows = List.filled_by(16, i => Request.show(Show { id: "{i}", handle: found.handle }))
    first = write_bytes("slow", shows.map(show => "{json.encode(show)}\n").join(""), 0s)
    expect first.bytes().is_empty()
    expect send("a", :show(Show { id: "1", handle: found.handle })) == [:arrangement(found)]

    scenarios.wait(pause)
    rest = write_bytes("slow", "", 1s)
    expect rest.is_closed() == is_closed
    expect is_closed or reports_in(replies_in(rest.bytes())) == List.filled(16, found.arrangement)
  })
}

test "a call counts against its address until its last reply is sent, or can't be" with scenarios {
  dice = Order { containers: [container(9, 9, 9)], pieces: [piece("dice", 729, [carton(1, 1, 1)])] }
  nothing = Order { ..chairs(0), pieces: [] }
  searches = List.filled_by(16, i => Request.pack(Pack { id: "{i}", order: nothing, seconds: 3 }))
  text = searches.map(search => "{json.encode(search)}\n").join("")
  is_read = each(true, false)
  with_server(() => {
    replies = send_until_done("a", :pack(Pack { id: "1", order: dice, tries: 1 }))
    [:arrangement(found), _] = replies else panic("wrong replies")

    // The searches end behind a reply that's more than the network holds.
    show = Request.show(Show { id: "show", handle: found.handle })
    for name in ["b", "c", "d", "e"] {
      expect reports_in(replies_in(send_text(name, text))).size == 16
      _ = write_bytes(name, "{json.encode(show)}\n", 0s)
    }

    scenarios.wait(10s)
    expect send_text("a", text).count(`"code":"busy"`) == 16
    if is_read {
      expect send_text("b", "").count(`"type":"done"`) == 16
    } else {
      scenarios.close("b")
      scenarios.wait(1s)
    }

    expect reports_in(replies_in(send_text("a", text))).size == 16
  })
}

test "calls that end with an error don't use up their address's share" with scenarios {
  with_server(() => {
    for i in 0..65 {
      expect send("a", :show(Show { id: "{i}", handle: "guess" }))
        is [:error(Refusal { code: :unknown_handle, .. })]
    }
  })
}

test "a shutdown doesn't wait for a search" with scenarios {
  with_server(() => {
    _ = send("a", long_search("1"))
    since = checkpoint()
    send_sigterm()
    expect since.exit_codes() == [0]
    expect checkpoint().at - since.at < 1000
    expect send_text("a", "").contains("shutting_down")
  })
}
