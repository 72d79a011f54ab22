// How messages are spelled, and the limits on their fields.
import json
import server/scenarios { write_bytes }
import ../order
import ../protocol { Done, Fit, Pack, Refusal, Request }
import ../samples { carton }
import ./client { chairs, pack_fully, replies_in, send_text, show, start_search, with_server }
import /test/support/furniture { one_chair }

// The other tests write and read messages with the server's own types, and would miss a renamed
// field or a changed default.
test "the messages are spelled as README.md says" with scenarios {
  pack = `{"type":"pack","id":"1","seconds":5,"tries":1,"seed":7,"order":{`
    + `"containers":[{"length":9,"width":3,"height":2,"payload":9}],`
    + `"pieces":[{"name":"bed","quantity":2,"cartons":[`
    + `{"name":"top","length":4,"width":3,"height":2,"weight":5,"max_load":0}]}]}}`

  with_server(() => {
    packed = send_text("a", "{pack}\n")
    [:arrangement(found), _] = replies_in(packed) else panic("wrong replies")
    expect found.handle.size == 32
    [arrangement_line, done_line] =
      packed.replace(found.handle, "H").lines() else panic("wrong lines")
    expect arrangement_line
      == `{"type":"arrangement","id":"1","handle":"H","arrangement":{"volume":24,`
        + `"containers":[{"volume":24,"weight":5,"free_length":5,"sequence":[`
        + `{"piece":"bed","number":1,"carton":"top","orientation":"lwh",`
        + `"x":0,"y":0,"z":0,"length":4,"width":3,"height":2,"load":0}]}],`
        + `"left_behind":[{"piece":"bed","quantity":1}]}}`
    expect done_line == `{"type":"done","id":"1","reason":"out_of_tries","tries":1,"handle":"H"}`

    show = `{"type":"show","id":"1","handle":"H"}`.replace("H", found.handle)
    expect send_text("a", "{show}\n").replace(found.handle, "H").trim() == arrangement_line

    fit = `{"type":"fit","id":"2","handle":"H","piece":"lamp","up_to":3,"cartons":[`
      + `{"name":"lamp","length":1,"width":1,"height":1,"weight":1,"max_load":0,`
      + `"min_support":50,"orientations":["lwh","wlh","lhw","hlw","whl","hwl"]}]}`
    answered = send_text("a", "{fit.replace("H", found.handle)}\n")
    [:room(room)] = replies_in(answered) else panic("no answer")
    expect answered.replace(room.handle, "H").trim()
      == `{"type":"room","id":"2","extra":3,"by_container":[3],"is_at_limit":true,"handle":"H"}`
    expect send_text("a", `{"type":"stop","id":"2"}` + "\n") == ""
  })
}

test "the messages about sets and firm quantities are spelled as README.md says" with scenarios {
  pack = `{"type":"pack","id":"1","tries":1,"order":{`
    + `"containers":[{"length":9,"width":1,"height":1,"payload":9}],`
    + `"pieces":[{"name":"bed","quantity":1,"cartons":[`
    + `{"name":"top","length":5,"width":1,"height":1,"weight":5,"max_load":0}]},`
    + `{"name":"pole","quantity":3,"firm":2,"cartons":[`
    + `{"name":"pole","length":10,"width":1,"height":1,"weight":5,"max_load":0}]}],`
    + `"sets":[{"name":"single","quantity":4,"firm":2,"members":[{"piece":"bed","quantity":1}]}]}}`

  with_server(() => {
    packed = send_text("a", "{pack}\n")
    [:arrangement(found), _] = replies_in(packed) else panic("wrong replies")
    expect packed.replace(found.handle, "H").lines()[0]
      == `{"type":"arrangement","id":"1","handle":"H","arrangement":{"volume":5,`
        + `"containers":[{"volume":5,"weight":5,"free_length":4,"sequence":[`
        + `{"piece":"bed","number":1,"carton":"top","set":"single","set_number":1,`
        + `"orientation":"lwh","x":0,"y":0,"z":0,"length":5,"width":1,"height":1,"load":0}]}],`
        + `"left_behind":[{"piece":"bed","quantity":1},{"piece":"pole","quantity":3,"firm":2},`
        + `{"set":"single","quantity":3,"firm":1}]}}`

    fit = `{"type":"fit","id":"2","handle":"H","set":"single"}`.replace("H", found.handle)
    expect send_text("a", "{fit}\n").replace(found.handle, "H").trim()
      == `{"type":"room","id":"2","extra":0,"by_container":[0],"is_at_limit":false,"handle":"H"}`
  })
}

test "a mistake in a request is explained, and the connection stays open" with scenarios {
  request = json.encode(Request.pack(Pack { id: "1", order: chairs(1) }))
  (right, wrong, explanation) = each(
    (`"length":4`, `"length":0`, "must be 1 to 20000"),
    (`"length":4`, `"length":4.5`, "cartons[0].length"),
    (`"min_support"`, `"min_suport"`, "min_suport"),
    (`["lwh","wlh"]`, `[]`, "needs at least one orientation"),
    (`"pack"`, `"unpack"`, "type"),
    (`[{"length":8,"width":8,"height":8,"payload":1000000}]`, "[]", "1 to 20 containers"),
  )

  with_server(() => {
    reply = write_bytes("a", "\n{request.replace(right, wrong)}\r\n", 1s)
    expect reply.bytes().starts_with(`{"type":"error","id":"1","code":"bad_request"`)
    expect reply.bytes().contains(explanation)
    expect not reply.is_closed()
  })
}

test "a name may have 64 bytes, however few characters that is" with scenarios {
  name = "é".repeat(32)
  var order = one_chair()
  order.pieces[0].name = name
  with_server(() => {
    expect show(pack_fully(order, tries: 1)).containers[0].sequence.map(step => step.piece)
      == [name]

    request = json.encode(Request.pack(Pack { id: "1", order, tries: 1 }))
    expect replies_in(send_text("a", "{request.replace(name, name + "a")}\n"))
      is [:error(Refusal { code: :bad_request, .. })]
  })
}

test "a search takes 1 to 600 seconds, 1 try or more, and a negative seed" with scenarios {
  request = json.encode(Request.pack(Pack {
    id: "1",
    order: one_chair(),
    seconds: 600,
    tries: 1,
    seed: -1,
  }))

  (right, wrong) = each(
    (`"seconds":600`, `"seconds":0`),
    (`"seconds":600`, `"seconds":601`),
    (`"tries":1`, `"tries":0`),
  )

  with_server(() => {
    expect replies_in(send_text("a", "{request.replace(right, wrong)}\n"))
      is [:error(Refusal { code: :bad_request, .. })]
    expect replies_in(send_text("a", "{request}\n"))
      is [:arrangement(_), :done(Done { reason: :out_of_tries, .. })]
  })
}

test "a carton can't bring a long list of orientations into the archive" with scenarios {
  (count, is_refused) = each((6, false), (7, true), (100_000, true))
  listed = List.filled(count, `"lwh"`).join(",")
  with_server(() => {
    lamps = Fit { id: "q", handle: start_search("a"), piece: "lamp", cartons: [carton(2, 2, 4)] }
    request = json.encode(Request.fit(lamps)).replace(`"lwh","wlh"`, listed)
    [reply] = replies_in(send_text("a", "{request}\n")) else panic("no answer")
    expect (reply is :error(Refusal { code: :bad_request, .. })) == is_refused
  })
}
