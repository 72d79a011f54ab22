// Searches: what they send, and how they end.
import tasks
import server/scenarios { checkpoint }
import ../inspector
import ../order { Container, Order, Piece }
import ../protocol { Done, Fit, Pack, Refusal, Show, Stop }
import ../report { LeftBehind }
import ../samples { carton, container, piece }
import ./client {
  ask, chairs, long_search, pack_fully, reports_in, send, send_until_done, show, with_server,
}
import /test/support/furniture { slab }

test "a search sends an arrangement, lists what's left behind, and ends" with scenarios {
  with_server(() => {
    replies = send_until_done("a", :pack(Pack { id: "1", order: chairs(11), tries: 5 }))
    [:arrangement(found), :done(done)] = replies else panic("wrong replies")
    expect found.arrangement.containers[0].sequence.size == 8
    expect found.arrangement.left_behind == [LeftBehind { piece: "chair", quantity: 3 }]
    expect (found.id, done.id, done.reason, done.tries) == ("1", "1", :out_of_tries, 5)
  })
}

test "a better arrangement follows the first" with scenarios {
  order = Order {
    containers: [container(10, 1, 1)],
    pieces: [7, 6, 4].map(length => piece("shelf {length}", 1, [carton(length, 1, 1)])),
  }

  with_server(() => {
    reports = reports_in(send_until_done("a", :pack(Pack { id: "1", order, tries: 100 })))
    expect reports.map(report => report.volume) == [7, 10]
    for report in reports { inspector.inspect(order, report) }
  })
}

test "each arrangement is better than the last, and its handle goes on showing it" with scenarios {
  seed = u32(each(0..8))
  order = each(samples.random_order(seed), samples.random_firm_order(seed))
  with_server(() => {
    replies = send_until_done("a", :pack(Pack { id: "1", order, tries: 60 }))
    sent = replies.filter_map(reply => if reply is :arrangement(found) { found } else { none })
    expect replies.last() is some(:done(done))
      and done.tries == 60
      and done.handle == sent.last()?.handle
    for index, found in sent {
      inspector.inspect(order, found.arrangement)
      expect index == 0
        or inspector.is_better(order, found.arrangement, sent[index - 1].arrangement)
      expect send("b", :show(Show { id: "1", handle: found.handle })) == [:arrangement(found)]
    }
  })
}

test "a payload may be 0, and is kept to the gram even if a firm chair stays behind"
    with scenarios {
  order = Order {
    containers: [0, 29_999].map(payload => Container { ..container(2000, 1000, 1000), payload }),
    pieces: [Piece { ..slab("chair", 3, 500), firm: 3 }],
  }

  with_server(() => {
    packed = show(pack_fully(order, tries: 100))
    expect packed.containers.map(each => (each.sequence.size, each.weight, each.free_length))
      == [(0, 0, 2000), (2, 20_000, 1000)]
    expect packed.left_behind == [LeftBehind { piece: "chair", quantity: 1, firm: 1 }]
  })
}

test "clients that search at once each get their own order's arrangement" with scenarios {
  with_server(() => {
    replies = simulate(only: [], () => tasks.map_index(3, i => {
      send_until_done("client-{i}", :pack(Pack { id: "1", order: chairs(i + 1), tries: 3 }))
    }))

    for i, own in replies {
      expect reports_in(own).last()?.containers.first()?.sequence.size == i + 1
      expect own.last() is some(:done(_))
    }
  })
}

// How a search ends.

test "a search ends when its time is up" with scenarios {
  with_server(() => {
    since = checkpoint()
    replies = send_until_done("a", :pack(Pack { id: "1", order: chairs(1), seconds: 2 }))
    expect replies.last() is some(:done(Done { reason: :out_of_time, .. }))
    expect 2000 <= checkpoint().at - since.at < 2300
  })
}

test "a stop ends just that search, and frees its id" with scenarios {
  with_server(() => {
    expect send("a", long_search("1")) is [:arrangement(_)]
    expect send("a", long_search("2")) is [:arrangement(_)]
    expect send("b", long_search("1")) is [:arrangement(_)]
    expect send("a", long_search("1")) is [:error(Refusal { code: :id_in_use, .. })]
    expect send("a", :stop(Stop { id: "1" })) is [:done(Done { id: "1", reason: :stopped, .. })]
    expect send("a", long_search("1")) is [:arrangement(_)]
    expect send("b", :stop(Stop { id: "2" })) == []
    expect send("a", :stop(Stop { id: "2" })) is [:done(Done { id: "2", reason: :stopped, .. })]
  })
}

fn room_for(handle: Str, left: LeftBehind) -> Int {
  ask("a", Fit { id: "q", handle, piece: left.piece, set: left.set }).extra
}

test "a search that runs out of tries leaves nothing behind that fit finds room for"
    with scenarios {
  seed = u32(each(0..150))
  order = samples.random_firm_order(seed)
  with_server(() => {
    replies = send_until_done("a", :pack(Pack { id: "1", order, tries: 1 + seed % 3 }))
    [.., :arrangement(found), :done(done)] = replies else panic("wrong replies")
    expect done.reason is :out_of_tries and done.handle == found.handle
    inspector.inspect(order, found.arrangement)
    expect found.arrangement.left_behind.all(left => room_for(found.handle, left) == 0)
  })
}

test "a search that runs out of time leaves behind nothing that fits, and its tries repeat it"
    with scenarios {
  set_time_limit(120s)
  order =
    each(samples.vase_on_two_stools(), samples.random_firm_order(0), samples.random_firm_order(1))
  with_server(() => {
    replies = send_until_done("a", :pack(Pack { id: "1", order, seconds: 1 }))
    [.., :arrangement(found), :done(done)] = replies else panic("wrong replies")
    expect done.reason is :out_of_time and done.handle == found.handle
    expect found.arrangement.left_behind.all(left => room_for(found.handle, left) == 0)

    again = send_until_done("a", :pack(Pack { id: "1", order, tries: done.tries }))
    expect reports_in(again).last() == found.arrangement
  })
}

test "firm ones get the room that a search's last try left" with scenarios {
  order = samples.random_firm_order(u32(each(0..150)))
  with_server(() => {
    replies = send_until_done("a", :pack(Pack { id: "1", order, tries: 1 }))
    [:arrangement(first), ..] = replies else panic("wrong replies")
    has_room = first.arrangement.left_behind.any(left => {
      left.firm is not none and room_for(first.handle, left) > 0
    })

    volumes = reports_in(replies).map(report => inspector.firm_volume(order, report))
    expect not has_room or volumes.last() != volumes.first()
  })
}

test "a firm counter stays behind where only two can stand, and a fit finds room for both"
    with scenarios {
  order = Order {
    containers: [container(2000, 1000, 1200)],
    pieces: [Piece { ..piece("counter", 1, samples.counter()), firm: 1 }],
  }

  with_server(() => {
    handle = pack_fully(order, tries: 100)
    packed = show(handle)
    expect packed.containers[0].sequence == []
    expect packed.left_behind == [LeftBehind { piece: "counter", quantity: 1, firm: 1 }]

    room = ask("a", Fit { id: "q", handle, piece: "counter" })
    expect room.extra == 2 and show(room.handle).left_behind == []
  })
}
