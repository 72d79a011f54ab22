// How long a handle works, and what a full archive forgets.
import json
import server/scenarios
import ../order { Order }
import ../protocol { Done, EndReason, Fit, Pack, Refusal, Request, Show, Stop }
import ./client {
  ask, chairs, send, send_text, send_until_done, show, start_search, with_server,
  with_small_archive,
}

// Gets more handles than a small archive holds, in about six seconds.
fn flood_archive(connection: Str, kind: protocol.CallKind = :question) {
  [:arrangement(found), _] = send_until_done(connection, :pack(Pack {
    id: "1",
    order: chairs(1),
    tries: 1,
  })) else panic("wrong replies")

  requests = List.filled_by(16, i => match kind {
    :question => Request.fit(Fit { id: "{i}", handle: found.handle, piece: "chair" })
    :search => Request.pack(Pack { id: "{i}", order: chairs(1), tries: 1 })
  })

  for _ in 0..5 {
    _ = send_text(connection, requests.map(request => "{json.encode(request)}\n").join(""))
  }
}

test "a handle outlasts its connection, and only the right one works" with scenarios {
  with_server(() => {
    replies = send_until_done("a", :pack(Pack { id: "1", order: chairs(3), tries: 1 }))
    [:arrangement(found), :done(done)] = replies else panic("wrong replies")
    expect done.handle == found.handle
    scenarios.close("a")

    expect send("b", :show(Show { id: "1", handle: found.handle })) == [:arrangement(found)]
    expect send("b", :show(Show { id: "1", handle: "guess" }))
      is [:error(Refusal { code: :unknown_handle, .. })]
  })
}

test "a full archive forgets the oldest handles, and the rest show what they did" with scenarios {
  with_small_archive(() => {
    sent = List.filled_by(70, i => {
      replies = send_until_done("a", :pack(Pack { id: "1", order: chairs(9 + i), tries: 1 }))
      [:arrangement(found), _] = replies else panic("wrong replies")
      found
    })

    // Each is counted as 17,920 bytes, so 1 MiB holds 58.
    for i, found in sent {
      shown = send("a", :show(Show { id: "1", handle: found.handle }))
      if i < 12 {
        expect shown is [:error(Refusal { code: :unknown_handle, .. })]
      } else {
        expect shown == [:arrangement(found)]
      }
    }
  })
}

test "done's handle works, though a colleague's questions filled the archive" with scenarios {
  with_small_archive(() => {
    _ = start_search("a")
    flood_archive("b")
    [:done(Done { handle: some(handle), .. })] =
      send("a", :stop(Stop { id: "search" })) else panic("no handle")
    expect ask("a", Fit { id: "q", handle, piece: "chair" }).extra == 7
  })
}

test "a search's newest handle works while it runs, and however it ends" with scenarios {
  nothing = Pack { id: "1", order: Order { ..chairs(0), pieces: [] }, seconds: 600 }
  (search, reason) = each(
    (nothing, EndReason.stopped),
    (Pack { ..nothing, seconds: 20 }, EndReason.out_of_time),
    (Pack { ..nothing, tries: 128_000 }, EndReason.out_of_tries),
  )

  kind = each(protocol.CallKind.all)
  with_small_archive(() => {
    [:arrangement(found)] = send("a", :pack(search)) else panic("no arrangement")
    show = Request.show(Show { id: "1", handle: found.handle })
    flood_archive("b", kind)
    expect send("b", show) == [:arrangement(found)]

    flood_archive("b", kind)
    stop = Request.stop(Stop { id: if reason is :stopped { "1" } else { "other" } })
    [:done(done)] = send_until_done("a", stop) else panic("wrong replies")
    expect (done.reason, done.handle) == (reason, found.handle)
    expect send("b", show) == [:arrangement(found)]
  })
}
