// New sequences for when pieces are late.
import tasks
import server/scenarios
import ../inspector
import ../order { Name, Order }
import ../protocol { Delay, Fit }
import ../report { LeftBehind, Report }
import ../samples { abreast }
import ./client {
  ask, delay, long_search, pack_fully, replies_in, send, send_text, show, with_server,
}

// Each container's sequence, as each carton's piece and y.
fn sequences_in(shown: Report) -> Text {
  shown.containers
    .map(contents => contents.sequence.map(step => "{step.piece} {step.y}").join(", "))
    .join("; ")
}

fn one_row() -> Order { abreast([5000], tables: 1, chairs: 3, sofas: 1) }

test "late pieces go last, in whichever order they're named" with scenarios {
  cases: List<(List<Name>, Text)> = [
    (["chair"], "table 1500, sofa 3000, chair 0, chair 500, chair 1000"),
    (["table"], "chair 0, chair 500, chair 1000, sofa 3000, table 1500"),
    (["sofa", "chair"], "table 1500, chair 0, chair 500, chair 1000, sofa 3000"),
    (["chair", "sofa"], "table 1500, chair 0, chair 500, chair 1000, sofa 3000"),
  ]

  (late, expected) = each(cases)
  with_server(() => {
    handle = pack_fully(one_row())
    found = delay(handle, late)
    expect sequences_in(found.arrangement) == expected and found.handle != handle
    expect sequences_in(show(handle)) == "chair 0, chair 500, chair 1000, table 1500, sofa 3000"
  })
}

test "a delay that changes nothing keeps its handle, and none is remembered" with scenarios {
  with_server(() => {
    handle = pack_fully(one_row())
    expect delay(handle, ["sofa"]).handle == handle
    expect delay(handle, ["table", "chair", "sofa"]).handle == handle

    delayed = delay(handle, ["chair"]).handle
    expect delay(delayed, ["chair"]).handle == delayed
    expect sequences_in(delay(delayed, ["table"]).arrangement)
      == "sofa 3000, chair 0, chair 500, chair 1000, table 1500"
  })
}

test "late cartons keep their sets, or stay loose" with scenarios {
  with_server(() => {
    found = delay(pack_fully(abreast([6000], chairs: 2, dining: 2)), ["chair"])
    sequence = found.arrangement.containers[0].sequence
    expect sequences_in(found.arrangement)
      == "table 2000, table 4500, chair 0, chair 500, chair 1000, chair 1500, chair 3500, chair 4000"
    expect sequence.map(step => step.set_number else 0) == [1, 2, 1, 1, 2, 2, 0, 0]
    expect sequence.map(step => step.set else "loose")
      == List.filled(6, "dining") + ["loose", "loose"]
  })
}

test "a delay covers every container, and one change is enough for a new handle" with scenarios {
  with_server(() => {
    handle = pack_fully(abreast([3500, 3500], tables: 2, sofas: 2))
    expect sequences_in(show(handle)) == "table 0, sofa 1500; table 0, sofa 1500"
    expect sequences_in(delay(handle, ["table"]).arrangement)
      == "sofa 1500, table 0; sofa 1500, table 0"

    uneven = pack_fully(abreast([2000, 3500], tables: 1, sofas: 2))
    expect sequences_in(show(uneven)) == "sofa 0; table 0, sofa 1500"
    expect delay(uneven, ["table"]).handle != uneven
  })
}

test "a piece that was left behind may be late" with scenarios {
  with_server(() => {
    handle = pack_fully(abreast([3000], tables: 1, chairs: 3, sofas: 1))
    expect sequences_in(show(handle)) == "table 0, chair 1500, chair 2000, chair 2500"
    expect delay(handle, ["sofa"]).handle == handle

    delayed = delay(handle, ["table"]).arrangement
    expect sequences_in(delayed) == "chair 1500, chair 2000, chair 2500, table 0"
    expect delayed.left_behind == [LeftBehind { piece: "sofa", quantity: 1 }]
  })
}

test "a delay's handle can be asked for room, and a piece that was added may be late"
    with scenarios {
  order = abreast([4000], tables: 1, chairs: 3)
  with_server(() => {
    handle = delay(pack_fully(order), ["chair"]).handle
    expect ask("a", Fit { id: "q", handle, piece: "chair" }).extra == 2

    room = ask("a", Fit { id: "q", handle, piece: "stool", cartons: order.pieces[1].cartons })
    expect room.extra == 2
    sequence = delay(room.handle, ["stool"]).arrangement.containers[0].sequence
    expect sequence.last_items(2).map(step => step.piece) == ["stool", "stool"]
  })
}

// Calls take no time here, so it's test/run.stet that fills the places for other calls.
test "a delay is answered beside sixteen searches" with scenarios {
  with_server(() => {
    handle = pack_fully(one_row())
    for i in 0..16 {
      expect send("a", long_search("search {i}")) is [:arrangement(_)]
    }

    expect delay(handle, ["chair"]).handle != handle
  })
}

test "clients that delay one handle at once each get their own sequence" with scenarios {
  names: List<Name> = ["table", "chair", "sofa"]
  with_server(() => {
    handle = pack_fully(one_row())
    before = show(handle)
    replies = simulate(only: [], () => tasks.map(names, name => {
      send("client-{name}", :delay(Delay { id: "d", handle, pieces: [name] }))
    }))

    for i, own in replies {
      [:arrangement(found)] = own else panic("no answer")
      inspector.inspect_delay(before, found.arrangement, [names[i]])
      expect show(found.handle) == found.arrangement
    }

    expect show(handle) == before
  })
}

test "a mistake in a delay is explained, and the connection goes on" with scenarios {
  with_server(() => {
    handle = pack_fully(abreast([6000], chairs: 2, dining: 2))
    for (asked, pieces, code, explanation) in [
      (handle, `[]`, "bad_request", "at least one piece"),
      (handle, `["chair","chair"]`, "bad_request", "lists chair twice"),
      (handle, `["bench"]`, "bad_request", "no piece named bench"),
      (handle, `["dining"]`, "bad_request", "no piece named dining"),
      (handle, `["chair",""]`, "bad_request", "pieces[1]"),
      ("nothing", `["chair"]`, "unknown_handle", "handle is wrong"),
      ("nothing", `[]`, "bad_request", "at least one piece"),
    ] {
      request = `{"type":"delay","id":"d","handle":"` + asked + `","pieces":` + pieces + "}\n"
      [:error(refusal)] = replies_in(send_text("a", request)) else panic("it wasn't refused")
      expect refusal.id == "d"
        and refusal.code.name == code
        and refusal.message.contains(explanation)
    }

    expect delay(handle, ["chair"]).handle != handle
  })
}
