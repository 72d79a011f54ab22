// These tests run the real main on a simulated network and clock.
import json
import tasks
import server/scenarios { checkpoint, send_sigterm, write_bytes }
import ./inspector
import ./order { Name, Order, Quantity }
import ./protocol { Delay, Done, EndReason, Fit, Pack, Refusal, Request, Show, Stop }
import ./report { LeftBehind, Report }
import ./samples { abreast, carton, container, in_line, piece, set }
import ./scenes/client {
  ask, chairs, delay, long_search, pack_fully, replies_in, reports_in, send, send_text,
  send_until_done, show, start_search, with_server, with_small_archive,
}
import /test/support/furniture { one_chair }

// The other tests write and read messages with the server's own types, and would miss a renamed
// field or a changed default.
test "the messages are spelled as README.md says" with scenarios {
  pack = `{"type":"pack","id":"1","seconds":5,"tries":1,"seed":7,"order":{`
    + `"containers":[{"length":9,"width":3,"height":2,"payload":9}],`
    + `"pieces":[{"name":"bed","quantity":2,"cartons":[`
    + `{"name":"top","length":4,"width":3,"height":2,"weight":5,"max_load":0}]}]}}`

  with_server(() => {
    packed = send_text("a", "{pack}\n")
    [:arrangement(found), _] = replies_in(packed) else panic("wrong replies")
    expect found.handle.size == 32
    [arrangement_line, done_line] =
      packed.replace(found.handle, "H").lines() else panic("wrong lines")
    expect arrangement_line
      == `{"type":"arrangement","id":"1","handle":"H","arrangement":{"volume":24,`
        + `"containers":[{"volume":24,"weight":5,"free_length":5,"sequence":[`
        + `{"piece":"bed","number":1,"carton":"top","orientation":"lwh",`
        + `"x":0,"y":0,"z":0,"length":4,"width":3,"height":2,"load":0}]}],`
        + `"left_behind":[{"piece":"bed","quantity":1}]}}`
    expect done_line == `{"type":"done","id":"1","reason":"out_of_tries","tries":1,"handle":"H"}`

    show = `{"type":"show","id":"1","handle":"H"}`.replace("H", found.handle)
    expect send_text("a", "{show}\n").replace(found.handle, "H").trim() == arrangement_line

    fit = `{"type":"fit","id":"2","handle":"H","piece":"lamp","up_to":3,"cartons":[`
      + `{"name":"lamp","length":1,"width":1,"height":1,"weight":1,"max_load":0,`
      + `"min_support":50,"orientations":["lwh","wlh","lhw","hlw","whl","hwl"]}]}`
    answered = send_text("a", "{fit.replace("H", found.handle)}\n")
    [:room(room)] = replies_in(answered) else panic("no answer")
    expect answered.replace(room.handle, "H").trim()
      == `{"type":"room","id":"2","extra":3,"by_container":[3],"is_at_limit":true,"handle":"H"}`
    expect send_text("a", `{"type":"stop","id":"2"}` + "\n") == ""
  })
}

test "a handle outlasts its connection, and only the right one works" with scenarios {
  with_server(() => {
    replies = send_until_done("a", :pack(Pack { id: "1", order: chairs(3), tries: 1 }))
    [:arrangement(found), :done(done)] = replies else panic("wrong replies")
    expect done.handle == found.handle
    scenarios.close("a")

    expect send("b", :show(Show { id: "1", handle: found.handle })) == [:arrangement(found)]
    expect send("b", :show(Show { id: "1", handle: "guess" }))
      is [:error(Refusal { code: :unknown_handle, .. })]
  })
}

test "a connection may run sixteen searches at once" with scenarios {
  with_server(() => {
    text = List.filled_by(17, i => "{json.encode(long_search("{i}"))}\n").join("")
    replies = replies_in(send_text("a", text))
    expect reports_in(replies).size == 16
    expect replies.filter(reply => reply is :error(_))
      is [:error(Refusal { id: "16", code: :busy, .. })]
  })
}

test "an address may run 64 searches and still ask, and a closed connection frees its share"
    with scenarios {
  with_server(() => {
    // The searches have nothing to pack, which keeps the test quick.
    nothing = Order { ..chairs(0), pieces: [] }
    searches =
      List.filled_by(16, i => Request.pack(Pack { id: "{i}", order: nothing, seconds: 600 }))
    text = searches.map(search => "{json.encode(search)}\n").join("")
    for name in ["a", "b", "c", "d"] {
      expect reports_in(replies_in(send_text(name, text))).size == 16
    }

    expect send("e", long_search("1")) is [:error(Refusal { id: "1", code: :busy, .. })]

    expect send("b", :stop(Stop { id: "0" })) is [:done(_)]
    handle = start_search("b")
    expect ask("b", Fit { id: "q", handle, piece: "chair" }).extra == 7

    scenarios.close("a")
    scenarios.wait(100ms)
    expect reports_in(replies_in(send_text("e", text))).size == 16
  })
}

test "a connection may ask sixteen questions at once, beside sixteen searches" with scenarios {
  with_server(() => {
    handle = start_search("a")
    requests = List.filled_by(15, i => long_search("{i}"))
      + List.filled_by(16, i => Request.fit(Fit {
        id: "q{i}",
        handle,
        piece: "chair",
        up_to: i % 8,
      }))

    replies =
      replies_in(send_text("a", requests.map(request => "{json.encode(request)}\n").join("")))
    expect reports_in(replies).size == 15
    rooms =
      replies.filter_map(reply => if reply is :room(room) { (room.id, room.extra) } else { none })
    expect rooms.sorted() == List.filled_by(16, i => ("q{i}", i % 8)).sorted()
  })
}

test "a full archive forgets the oldest handles, and the rest show what they did" with scenarios {
  with_small_archive(() => {
    sent = List.filled_by(70, i => {
      replies = send_until_done("a", :pack(Pack { id: "1", order: chairs(9 + i), tries: 1 }))
      [:arrangement(found), _] = replies else panic("wrong replies")
      found
    })

    // Each is counted as 17,920 bytes, so 1 MiB holds 58.
    for i, found in sent {
      shown = send("a", :show(Show { id: "1", handle: found.handle }))
      if i < 12 {
        expect shown is [:error(Refusal { code: :unknown_handle, .. })]
      } else {
        expect shown == [:arrangement(found)]
      }
    }
  })
}

// Gets more handles than a small archive holds, in about six seconds.
fn flood_archive(connection: Str, kind: protocol.CallKind = :question) {
  [:arrangement(found), _] = send_until_done(connection, :pack(Pack {
    id: "1",
    order: chairs(1),
    tries: 1,
  })) else panic("wrong replies")

  requests = List.filled_by(16, i => match kind {
    :question => Request.fit(Fit { id: "{i}", handle: found.handle, piece: "chair" })
    :search => Request.pack(Pack { id: "{i}", order: chairs(1), tries: 1 })
  })

  for _ in 0..5 {
    _ = send_text(connection, requests.map(request => "{json.encode(request)}\n").join(""))
  }
}

test "done's handle works, though a colleague's questions filled the archive" with scenarios {
  with_small_archive(() => {
    _ = start_search("a")
    flood_archive("b")
    [:done(Done { handle: some(handle), .. })] =
      send("a", :stop(Stop { id: "search" })) else panic("no handle")
    expect ask("a", Fit { id: "q", handle, piece: "chair" }).extra == 7
  })
}

test "a search's newest handle works while it runs, and however it ends" with scenarios {
  nothing = Pack { id: "1", order: Order { ..chairs(0), pieces: [] }, seconds: 600 }
  (search, reason) = each(
    (nothing, EndReason.stopped),
    (Pack { ..nothing, seconds: 20 }, EndReason.out_of_time),
    (Pack { ..nothing, tries: 128_000 }, EndReason.out_of_tries),
  )

  kind = each(protocol.CallKind.all)
  with_small_archive(() => {
    [:arrangement(found)] = send("a", :pack(search)) else panic("no arrangement")
    show = Request.show(Show { id: "1", handle: found.handle })
    flood_archive("b", kind)
    expect send("b", show) == [:arrangement(found)]

    flood_archive("b", kind)
    stop = Request.stop(Stop { id: if reason is :stopped { "1" } else { "other" } })
    [:done(done)] = send_until_done("a", stop) else panic("wrong replies")
    expect (done.reason, done.handle) == (reason, found.handle)
    expect send("b", show) == [:arrangement(found)]
  })
}

test "a carton can't bring a long list of orientations into the archive" with scenarios {
  (count, is_refused) = each((6, false), (7, true), (100_000, true))
  listed = List.filled(count, `"lwh"`).join(",")
  with_server(() => {
    lamps = Fit { id: "q", handle: start_search("a"), piece: "lamp", cartons: [carton(2, 2, 4)] }
    request = json.encode(Request.fit(lamps)).replace(`"lwh","wlh"`, listed)
    [reply] = replies_in(send_text("a", "{request}\n")) else panic("no answer")
    expect (reply is :error(Refusal { code: :bad_request, .. })) == is_refused
  })
}

test "a mistake in a request is explained, and the connection stays open" with scenarios {
  request = json.encode(Request.pack(Pack { id: "1", order: chairs(1) }))
  (right, wrong, explanation) = each(
    (`"length":4`, `"length":0`, "must be 1 to 20000"),
    (`"length":4`, `"length":4.5`, "cartons[0].length"),
    (`"min_support"`, `"min_suport"`, "min_suport"),
    (`["lwh","wlh"]`, `[]`, "needs at least one orientation"),
    (`"pack"`, `"unpack"`, "type"),
    (`[{"length":8,"width":8,"height":8,"payload":1000000}]`, "[]", "1 to 20 containers"),
  )

  with_server(() => {
    reply = write_bytes("a", "\n{request.replace(right, wrong)}\r\n", 1s)
    expect reply.bytes().starts_with(`{"type":"error","id":"1","code":"bad_request"`)
    expect reply.bytes().contains(explanation)
    expect not reply.is_closed()
  })
}

// The cartons in order of name, each with its set's name and number if it has them.
fn labels_in(contents: report.Contents) -> List<Text> {
  contents.sequence
    .map(step => {
      "{step.piece} {step.number} {step.set else "loose"} {step.set_number else 0}"
    })
    .sorted()
}

fn with_firm(
  take order: Order,
  tables: Quantity = 0,
  chairs: Quantity = 0,
  dining: Quantity = 0,
) -> Order {
  (order.pieces[0].firm, order.pieces[1].firm, order.sets[0].firm) = (tables, chairs, dining)
  order
}

test "the messages about sets and firm quantities are spelled as README.md says" with scenarios {
  pack = `{"type":"pack","id":"1","tries":1,"order":{`
    + `"containers":[{"length":9,"width":1,"height":1,"payload":9}],`
    + `"pieces":[{"name":"bed","quantity":1,"cartons":[`
    + `{"name":"top","length":5,"width":1,"height":1,"weight":5,"max_load":0}]},`
    + `{"name":"pole","quantity":3,"firm":2,"cartons":[`
    + `{"name":"pole","length":10,"width":1,"height":1,"weight":5,"max_load":0}]}],`
    + `"sets":[{"name":"single","quantity":4,"firm":2,"members":[{"piece":"bed","quantity":1}]}]}}`

  with_server(() => {
    packed = send_text("a", "{pack}\n")
    [:arrangement(found), _] = replies_in(packed) else panic("wrong replies")
    expect packed.replace(found.handle, "H").lines()[0]
      == `{"type":"arrangement","id":"1","handle":"H","arrangement":{"volume":5,`
        + `"containers":[{"volume":5,"weight":5,"free_length":4,"sequence":[`
        + `{"piece":"bed","number":1,"carton":"top","set":"single","set_number":1,`
        + `"orientation":"lwh","x":0,"y":0,"z":0,"length":5,"width":1,"height":1,"load":0}]}],`
        + `"left_behind":[{"piece":"bed","quantity":1},{"piece":"pole","quantity":3,"firm":2},`
        + `{"set":"single","quantity":3,"firm":1}]}}`

    fit = `{"type":"fit","id":"2","handle":"H","set":"single"}`.replace("H", found.handle)
    expect send_text("a", "{fit}\n").replace(found.handle, "H").trim()
      == `{"type":"room","id":"2","extra":0,"by_container":[0],"is_at_limit":false,"handle":"H"}`
  })
}

test "none of a set is loaded to use up room, and extra chairs are loose" with scenarios {
  with_server(() => {
    handle = pack_fully(in_line([4000], dining: 2))
    packed = show(handle)
    expect labels_in(packed.containers[0])
      == ["chair 1 dining 1", "chair 2 dining 1", "table 1 dining 1"]
    expect packed.containers[0].free_length == 1500
    expect packed.left_behind == [LeftBehind { set: "dining", quantity: 1 }]

    sets = ask("a", Fit { id: "q", handle, set: "dining" })
    expect (sets.extra, sets.handle) == (0, handle)

    loose = ask("a", Fit { id: "q", handle, piece: "chair" })
    fuller = show(loose.handle)
    expect loose.extra == 3 and fuller.left_behind == packed.left_behind
    expect labels_in(fuller.containers[0]).join(", ")
      == "chair 1 dining 1, chair 2 dining 1, chair 3 loose 0, chair 4 loose 0, chair 5 loose 0, table 1 dining 1"
  })
}

test "even a firm set isn't split between containers" with scenarios {
  with_server(() => {
    apart = show(pack_fully(with_firm(in_line([2000, 2000], dining: 1), dining: 1)))
    expect apart.volume == 0
    expect apart.left_behind == [LeftBehind { set: "dining", quantity: 1, firm: 1 }]

    whole = show(pack_fully(with_firm(in_line([2000, 2500], dining: 1), dining: 1)))
    expect whole.containers.map(contents => contents.sequence.size) == [0, 3]
    expect whole.left_behind == []
  })
}

test "firm tables go ahead of filler, and those that don't fit are counted" with scenarios {
  cases: List<(Order, List<LeftBehind>, Int)> = [
    (in_line([4000], tables: 1, sofas: 2), [LeftBehind { piece: "table", quantity: 1 }], 4000),
    (
      with_firm(in_line([4000], tables: 1, sofas: 2), tables: 1),
      [LeftBehind { piece: "sofa", quantity: 1 }],
      3500,
    ),
    (
      with_firm(in_line([4000], tables: 4, chairs: 5), tables: 3),
      [
        LeftBehind { piece: "table", quantity: 2, firm: 1 },
        LeftBehind { piece: "chair", quantity: 3 },
      ],
      4000,
    ),
  ]

  (order, left_behind, length) = each(cases)
  with_server(() => {
    packed = show(pack_fully(Order { ..order, sets: [] }))
    expect packed.left_behind == left_behind and packed.volume == 1_000_000 * length
  })
}

test "firm loose chairs go beside the chairs of sets, and are numbered with them" with scenarios {
  with_server(() => {
    packed = show(
      pack_fully(with_firm(in_line([6000], chairs: 2, sofas: 2, dining: 3), chairs: 2, dining: 1))
    )
    expect labels_in(packed.containers[0]) == [
      "chair 1 dining 1", "chair 2 dining 1", "chair 3 dining 2", "chair 4 dining 2",
      "chair 5 loose 0", "chair 6 loose 0", "table 1 dining 1", "table 2 dining 2",
    ]

    expect packed.left_behind
      == [LeftBehind { piece: "sofa", quantity: 2 }, LeftBehind { set: "dining", quantity: 1 }]
  })
}

// Each container's set numbers.
fn sets_in(shown: Report) -> List<List<Int>> {
  shown.containers.map(
    contents => Set.of(contents.sequence.filter_map(step => step.set_number)).keys().sorted()
  )
}

test "a question counts whole sets, and extra ones take the next numbers" with scenarios {
  with_server(() => {
    question = Fit { id: "q", handle: pack_fully(in_line([5000, 7600])), set: "dining" }
    full = ask("a", question)
    expect (full.extra, full.by_container, full.is_at_limit) == (5, [2, 3], false)

    three = ask("a", Fit { ..question, up_to: 3 })
    expect (three.extra, three.by_container, three.is_at_limit) == (3, [2, 1], true)
    was = show(three.handle)
    expect sets_in(was) == [[1, 2], [3]] and was.left_behind == []

    rest = ask("a", Fit { ..question, handle: three.handle })
    now = show(rest.handle)
    expect (rest.extra, rest.by_container) == (2, [0, 2]) and sets_in(now) == [[1, 2], [3, 4, 5]]
    for i, contents in was.containers {
      expect contents.sequence.all(step => now.containers[i].sequence.has(step))
    }
  })
}

test "a mistake about sets or firm quantities is explained, and the connection goes on"
    with scenarios {
  request = json.encode(Request.pack(Pack {
    id: "1",
    order: in_line([4000], tables: 2, dining: 3332),
    tries: 1,
  }))

  (right, wrong, explanation) = each(
    (`"quantity":2,"firm":0`, `"quantity":2,"firm":3`, "firm above quantity"),
    (`"quantity":3332,"firm":0`, `"quantity":3332,"firm":3333`, "firm above quantity"),
    (`"piece":"table"`, `"piece":"bench"`, "bench, which is an unknown piece"),
    (`"piece":"table"`, `"piece":"chair"`, "lists chair twice"),
    (`"piece":"chair","quantity":2`, `"piece":"chair","quantity":0`, "members[1].quantity"),
    (`"piece":"chair","quantity":2`, `"piece":"chair","quantity":100`, "at most 100 cartons"),
    (`"quantity":3332`, `"quantity":3333`, "at most 10000 cartons"),
  )

  with_server(() => {
    [:error(refusal)] = replies_in(send_text("a", "{request.replace(right, wrong)}\n"))
      else panic("it wasn't refused")
    expect refusal is Refusal { id: "1", code: :bad_request, .. }
      and refusal.message.contains(explanation)
    expect replies_in(send_text("a", "{request}\n")) is [:arrangement(_), :done(_)]
  })
}

test "a set may have 100 cartons, and an order 10,000 with its sets" with scenarios {
  order = each(
    Order { ..in_line([4000]), sets: [set("dining", 1, [("table", 1), ("chair", 99)])] },
    in_line([4000], chairs: 1, dining: 3333),
  )

  with_server(() => {
    expect send("a", :pack(Pack { id: "1", order, tries: 1 })) is [:arrangement(_), :done(_)]
  })
}

test "a question that isn't about just one piece or one of the order's sets is refused"
    with scenarios {
  with_server(() => {
    asked = Fit { id: "q", handle: pack_fully(in_line([4000], dining: 2)), set: "dining" }
    for (wrong, explanation) in [
      (Fit { ..asked, set: "bedroom" }, "no set named bedroom"),
      (Fit { ..asked, piece: "chair" }, "either a piece or a set"),
      (Fit { ..asked, set: none }, "either a piece or a set"),
      (Fit { ..asked, set: none, handle: "guess" }, "either a piece or a set"),
      (Fit { ..asked, cartons: [carton(1, 1, 1)] }, "can't have cartons"),
    ] {
      [:error(refusal)] = send("a", :fit(wrong)) else panic("it wasn't refused")
      expect refusal is Refusal { id: "q", code: :bad_request, .. }
        and refusal.message.contains(explanation)
    }

    expect ask("a", asked).extra == 0
  })
}

// Each container's sequence, as each carton's piece and y.
fn sequences_in(shown: Report) -> Text {
  shown.containers
    .map(contents => contents.sequence.map(step => "{step.piece} {step.y}").join(", "))
    .join("; ")
}

fn one_row() -> Order { abreast([5000], tables: 1, chairs: 3, sofas: 1) }

test "late pieces go last, in whichever order they're named" with scenarios {
  cases: List<(List<Name>, Text)> = [
    (["chair"], "table 1500, sofa 3000, chair 0, chair 500, chair 1000"),
    (["table"], "chair 0, chair 500, chair 1000, sofa 3000, table 1500"),
    (["sofa", "chair"], "table 1500, chair 0, chair 500, chair 1000, sofa 3000"),
    (["chair", "sofa"], "table 1500, chair 0, chair 500, chair 1000, sofa 3000"),
  ]

  (late, expected) = each(cases)
  with_server(() => {
    handle = pack_fully(one_row())
    found = delay(handle, late)
    expect sequences_in(found.arrangement) == expected and found.handle != handle
    expect sequences_in(show(handle)) == "chair 0, chair 500, chair 1000, table 1500, sofa 3000"
  })
}

test "a delay that changes nothing keeps its handle, and none is remembered" with scenarios {
  with_server(() => {
    handle = pack_fully(one_row())
    expect delay(handle, ["sofa"]).handle == handle
    expect delay(handle, ["table", "chair", "sofa"]).handle == handle

    delayed = delay(handle, ["chair"]).handle
    expect delay(delayed, ["chair"]).handle == delayed
    expect sequences_in(delay(delayed, ["table"]).arrangement)
      == "sofa 3000, chair 0, chair 500, chair 1000, table 1500"
  })
}

test "late cartons keep their sets, or stay loose" with scenarios {
  with_server(() => {
    found = delay(pack_fully(abreast([6000], chairs: 2, dining: 2)), ["chair"])
    sequence = found.arrangement.containers[0].sequence
    expect sequences_in(found.arrangement)
      == "table 2000, table 4500, chair 0, chair 500, chair 1000, chair 1500, chair 3500, chair 4000"
    expect sequence.map(step => step.set_number else 0) == [1, 2, 1, 1, 2, 2, 0, 0]
    expect sequence.map(step => step.set else "loose")
      == List.filled(6, "dining") + ["loose", "loose"]
  })
}

test "a delay covers every container, and one change is enough for a new handle" with scenarios {
  with_server(() => {
    handle = pack_fully(abreast([3500, 3500], tables: 2, sofas: 2))
    expect sequences_in(show(handle)) == "table 0, sofa 1500; table 0, sofa 1500"
    expect sequences_in(delay(handle, ["table"]).arrangement)
      == "sofa 1500, table 0; sofa 1500, table 0"

    uneven = pack_fully(abreast([2000, 3500], tables: 1, sofas: 2))
    expect sequences_in(show(uneven)) == "sofa 0; table 0, sofa 1500"
    expect delay(uneven, ["table"]).handle != uneven
  })
}

test "a piece that was left behind may be late" with scenarios {
  with_server(() => {
    handle = pack_fully(abreast([3000], tables: 1, chairs: 3, sofas: 1))
    expect sequences_in(show(handle)) == "table 0, chair 1500, chair 2000, chair 2500"
    expect delay(handle, ["sofa"]).handle == handle

    delayed = delay(handle, ["table"]).arrangement
    expect sequences_in(delayed) == "chair 1500, chair 2000, chair 2500, table 0"
    expect delayed.left_behind == [LeftBehind { piece: "sofa", quantity: 1 }]
  })
}

test "a delay's handle can be asked for room, and a piece that was added may be late"
    with scenarios {
  order = abreast([4000], tables: 1, chairs: 3)
  with_server(() => {
    handle = delay(pack_fully(order), ["chair"]).handle
    expect ask("a", Fit { id: "q", handle, piece: "chair" }).extra == 2

    room = ask("a", Fit { id: "q", handle, piece: "stool", cartons: order.pieces[1].cartons })
    expect room.extra == 2
    sequence = delay(room.handle, ["stool"]).arrangement.containers[0].sequence
    expect sequence.last_items(2).map(step => step.piece) == ["stool", "stool"]
  })
}

test "a mistake in a delay is explained, and the connection goes on" with scenarios {
  with_server(() => {
    handle = pack_fully(abreast([6000], chairs: 2, dining: 2))
    for (asked, pieces, code, explanation) in [
      (handle, `[]`, "bad_request", "at least one piece"),
      (handle, `["chair","chair"]`, "bad_request", "lists chair twice"),
      (handle, `["bench"]`, "bad_request", "no piece named bench"),
      (handle, `["dining"]`, "bad_request", "no piece named dining"),
      (handle, `["chair",""]`, "bad_request", "pieces[1]"),
      ("nothing", `["chair"]`, "unknown_handle", "handle is wrong"),
      ("nothing", `[]`, "bad_request", "at least one piece"),
    ] {
      request = `{"type":"delay","id":"d","handle":"` + asked + `","pieces":` + pieces + "}\n"
      [:error(refusal)] = replies_in(send_text("a", request)) else panic("it wasn't refused")
      expect refusal.id == "d"
        and refusal.code.name == code
        and refusal.message.contains(explanation)
    }

    expect delay(handle, ["chair"]).handle != handle
  })
}

// Calls take no time here, so it's test/run.stet that fills the places for other calls.
test "a delay is answered beside sixteen searches" with scenarios {
  with_server(() => {
    handle = pack_fully(one_row())
    for i in 0..16 {
      expect send("a", long_search("search {i}")) is [:arrangement(_)]
    }

    expect delay(handle, ["chair"]).handle != handle
  })
}

test "clients that delay one handle at once each get their own sequence" with scenarios {
  names: List<Name> = ["table", "chair", "sofa"]
  with_server(() => {
    handle = pack_fully(one_row())
    before = show(handle)
    replies = simulate(only: [], () => tasks.map(names, name => {
      send("client-{name}", :delay(Delay { id: "d", handle, pieces: [name] }))
    }))

    for i, own in replies {
      [:arrangement(found)] = own else panic("no answer")
      inspector.inspect_delay(before, found.arrangement, [names[i]])
      expect show(found.handle) == found.arrangement
    }

    expect show(handle) == before
  })
}

test "a name may have 64 bytes, however few characters that is" with scenarios {
  name = "é".repeat(32)
  var order = one_chair()
  order.pieces[0].name = name
  with_server(() => {
    expect show(pack_fully(order, tries: 1)).containers[0].sequence.map(step => step.piece)
      == [name]

    request = json.encode(Request.pack(Pack { id: "1", order, tries: 1 }))
    expect replies_in(send_text("a", "{request.replace(name, name + "a")}\n"))
      is [:error(Refusal { code: :bad_request, .. })]
  })
}

test "a search takes 1 to 600 seconds, 1 try or more, and a negative seed" with scenarios {
  request = json.encode(Request.pack(Pack {
    id: "1",
    order: one_chair(),
    seconds: 600,
    tries: 1,
    seed: -1,
  }))

  (right, wrong) = each(
    (`"seconds":600`, `"seconds":0`),
    (`"seconds":600`, `"seconds":601`),
    (`"tries":1`, `"tries":0`),
  )

  with_server(() => {
    expect replies_in(send_text("a", "{request.replace(right, wrong)}\n"))
      is [:error(Refusal { code: :bad_request, .. })]
    expect replies_in(send_text("a", "{request}\n"))
      is [:arrangement(_), :done(Done { reason: :out_of_tries, .. })]
  })
}

test "a missing or wrong option gives the exit code 2" with scenarios {
  options = each("", "--listen 127.0.0.1:8090 --archive-mb 0")
  scenarios.run(main, autostart: false, () => {
    expect scenarios.run_command(options).exit_code == 2
  })
}

test "a line with no id closes the connection" with scenarios {
  with_server(() => {
    reply = write_bytes("a", each("hello\n", "\{}\n"), 1s)
    expect reply.bytes().starts_with(`{"type":"error","code":"bad_request"`)
    expect reply.is_closed()
  })
}

test "a line that's too long closes the connection" with scenarios {
  with_server(() => {
    reply = write_bytes("a", " ".repeat((1 << 20) + 2), 1s)
    expect reply.bytes().starts_with(`{"type":"error","code":"too_long"`)
    expect reply.is_closed()
  })
}

test "a client that sends nothing for half an hour is disconnected" with scenarios {
  with_server(() => {
    _ = send_until_done("a", :pack(Pack { id: "1", order: chairs(1), tries: 1 }))
    scenarios.wait(29m)
    expect send_text("a", "") == ""
    scenarios.wait(2m)
    expect replies_in(send_text("a", "")) is [:error(Refusal { id: none, code: :idle, .. })]
  })
}

test "a client that stops reading holds up nobody else, and is disconnected" with scenarios {
  dice = Order { containers: [container(8, 8, 8)], pieces: [piece("dice", 64, [carton(2, 2, 2)])] }
  (pause, is_closed) = each((50s, false), (70s, true))
  with_server(() => {
    replies = send_until_done("a", :pack(Pack { id: "1", order: dice, tries: 1 }))
    [:arrangement(found), _] = replies else panic("wrong replies")

    // The replies are more than the network holds.
    shows = List.filled_by(16, i => Request.show(Show { id: "{i}", handle: found.handle }))
    first = write_bytes("slow", shows.map(show => "{json.encode(show)}\n").join(""), 0s)
    expect first.bytes().is_empty()
    expect send("a", :show(Show { id: "1", handle: found.handle })) == [:arrangement(found)]

    scenarios.wait(pause)
    rest = write_bytes("slow", "", 1s)
    expect rest.is_closed() == is_closed
    expect is_closed or reports_in(replies_in(rest.bytes())) == List.filled(16, found.arrangement)
  })
}

test "a call counts against its address until its last reply is sent, or can't be" with scenarios {
  dice = Order { containers: [container(9, 9, 9)], pieces: [piece("dice", 729, [carton(1, 1, 1)])] }
  nothing = Order { ..chairs(0), pieces: [] }
  searches = List.filled_by(16, i => Request.pack(Pack { id: "{i}", order: nothing, seconds: 3 }))
  text = searches.map(search => "{json.encode(search)}\n").join("")
  is_read = each(true, false)
  with_server(() => {
    replies = send_until_done("a", :pack(Pack { id: "1", order: dice, tries: 1 }))
    [:arrangement(found), _] = replies else panic("wrong replies")

    // The searches end behind a reply that's more than the network holds.
    show = Request.show(Show { id: "show", handle: found.handle })
    for name in ["b", "c", "d", "e"] {
      expect reports_in(replies_in(send_text(name, text))).size == 16
      _ = write_bytes(name, "{json.encode(show)}\n", 0s)
    }

    scenarios.wait(10s)
    expect send_text("a", text).count(`"code":"busy"`) == 16
    if is_read {
      expect send_text("b", "").count(`"type":"done"`) == 16
    } else {
      scenarios.close("b")
      scenarios.wait(1s)
    }

    expect reports_in(replies_in(send_text("a", text))).size == 16
  })
}

test "calls that end with an error don't use up their address's share" with scenarios {
  with_server(() => {
    for i in 0..65 {
      expect send("a", :show(Show { id: "{i}", handle: "guess" }))
        is [:error(Refusal { code: :unknown_handle, .. })]
    }
  })
}

test "a shutdown doesn't wait for a search" with scenarios {
  with_server(() => {
    _ = send("a", long_search("1"))
    since = checkpoint()
    send_sigterm()
    expect since.exit_codes() == [0]
    expect checkpoint().at - since.at < 1000
    expect send_text("a", "").contains("shutting_down")
  })
}
