// Questions about how many more pieces fit. Those about sets are in sets.tests.
import tasks
import server/scenarios
import ../inspector
import ../order { Order }
import ../protocol { Delay, Done, Fit, Pack, Refusal, Request, Room, Show, Stop }
import ../samples { carton, container }
import ./client {
  ask, chairs, delay, is_bad_request, pack_fully, reports_in, send, send_until_done, start_search,
  with_server,
}
import /test/support/furniture { one_chair, slab }

test "a question is answered while the search goes on, and its answer has a handle" with scenarios {
  with_server(() => {
    handle = start_search("a")
    room = ask("a", Fit { id: "q", handle, piece: "chair", up_to: 6 })
    expect (room.extra, room.by_container, room.is_at_limit) == (6, [6], true)
    inspector.inspect(
      chairs(7),
      reports_in(send("a", :show(Show { id: "q", handle: room.handle })))[0],
    )

    lamps = Fit { id: "q", handle: room.handle, piece: "lamp", cartons: [carton(2, 2, 4)] }
    expect ask("a", lamps).extra == 4

    none_fit = ask("a", Fit { ..lamps, cartons: [carton(5, 4, 4)] })
    expect (none_fit.extra, none_fit.is_at_limit, none_fit.handle) == (0, false, room.handle)
    expect send("a", :stop(Stop { id: "search" })) is [:done(Done { reason: :stopped, .. })]
  })
}

test "an answer counts each container's pieces, and its handle shows them there" with scenarios {
  order = Order { ..chairs(6), containers: [container(8, 8, 8), container(8, 8, 4)] }
  with_server(() => {
    replies = send_until_done("a", :pack(Pack { id: "1", order, tries: 1 }))
    [:arrangement(found), _] = replies else panic("wrong replies")
    room = ask("a", Fit { id: "q", handle: found.handle, piece: "chair", up_to: 5 })
    expect (room.id, room.extra, room.by_container, room.is_at_limit) == ("q", 5, [2, 3], true)

    fuller = reports_in(send("a", :show(Show { id: "q", handle: room.handle })))[0]
    expect fuller.containers.map(contents => contents.sequence.size) == [8, 3]
    inspector.inspect(Order { ..order, pieces: chairs(11).pieces }, fuller)
  })
}

test "an up_to of 0 is at its limit, and keeps the handle" with scenarios {
  with_server(() => {
    handle = pack_fully(one_chair(), tries: 1)
    expect ask("a", Fit { id: "q", handle, piece: "chair", up_to: 0 })
      == Room { id: "q", extra: 0, by_container: [0], is_at_limit: true, handle }
  })
}

test "two counters hold each other up, so one alone doesn't fit" with scenarios {
  order = Order { containers: [container(2000, 1000, 1200)], pieces: [] }
  with_server(() => {
    replies = send_until_done("a", :pack(Pack { id: "1", order, tries: 1 }))
    [:arrangement(found), _] = replies else panic("wrong replies")
    question = Fit { id: "q", handle: found.handle, piece: "counter", cartons: samples.counter() }
    expect ask("a", question).extra == 2
    expect ask("a", Fit { ..question, up_to: 2 }).extra == 2

    one = ask("a", Fit { ..question, up_to: 1 })
    expect (one.extra, one.is_at_limit, one.handle) == (0, false, found.handle)
  })
}

test "a new piece is known only if one fits, and only under that answer's handle" with scenarios {
  with_server(() => {
    handle = pack_fully(one_chair(), tries: 1)
    bench = Fit { id: "q", handle, piece: "bench" }
    late_bench = Request.delay(Delay { id: "d", handle, pieces: ["bench"] })

    too_long = ask("a", Fit { ..bench, cartons: slab("bench", 0, 1501).cartons })
    expect (too_long.extra, too_long.handle) == (0, handle)
    expect is_bad_request(late_bench)

    room = ask("a", Fit { ..bench, cartons: slab("bench", 0, 1500).cartons })
    expect room.extra == 1 and delay(room.handle, ["bench"]).handle == room.handle
    expect is_bad_request(late_bench) and is_bad_request(:fit(bench))
  })
}

test "clients that ask at once about one handle don't take each other's room" with scenarios {
  with_server(() => {
    replies = send_until_done("a", :pack(Pack { id: "1", order: chairs(1), tries: 1 }))
    [:arrangement(found), _] = replies else panic("wrong replies")
    question = Fit { id: "q", handle: found.handle, piece: "chair" }
    rooms = simulate(only: [], () => tasks.map_index(3, i => ask("client-{i}", question)))
    expect rooms.map(room => room.extra) == [7, 7, 7]
    expect send("a", :show(Show { id: "1", handle: found.handle })) == [:arrangement(found)]
  })
}

test "a question about an unknown handle or piece is refused" with scenarios {
  with_server(() => {
    handle = start_search("a")
    expect send("a", :fit(Fit { id: "q", handle: "guess", piece: "chair" }))
      is [:error(Refusal { id: "q", code: :unknown_handle, .. })]
    expect send("a", :fit(Fit { id: "q", handle, piece: "lamp" }))
      is [:error(Refusal { id: "q", code: :bad_request, .. })]
  })
}
