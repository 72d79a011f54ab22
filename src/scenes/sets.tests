// Sets and firm quantities, in searches and in questions.
import json
import server/scenarios
import ../order { Order, Quantity }
import ../protocol { Fit, Pack, Refusal, Request }
import ../report { LeftBehind, Report }
import ../samples { carton, in_line, set }
import ./client { ask, pack_fully, replies_in, send, send_text, show, with_server }

fn with_firm(
  take order: Order,
  tables: Quantity = 0,
  chairs: Quantity = 0,
  dining: Quantity = 0,
) -> Order {
  (order.pieces[0].firm, order.pieces[1].firm, order.sets[0].firm) = (tables, chairs, dining)
  order
}

// The cartons in order of name, each with its set's name and number if it has them.
fn labels_in(contents: report.Contents) -> List<Text> {
  contents.sequence
    .map(step => {
      "{step.piece} {step.number} {step.set else "loose"} {step.set_number else 0}"
    })
    .sorted()
}

// Each container's set numbers.
fn sets_in(shown: Report) -> List<List<Int>> {
  shown.containers.map(
    contents => Set.of(contents.sequence.filter_map(step => step.set_number)).keys().sorted()
  )
}

test "none of a set is loaded to use up room, and extra chairs are loose" with scenarios {
  with_server(() => {
    handle = pack_fully(in_line([4000], dining: 2))
    packed = show(handle)
    expect labels_in(packed.containers[0])
      == ["chair 1 dining 1", "chair 2 dining 1", "table 1 dining 1"]
    expect packed.containers[0].free_length == 1500
    expect packed.left_behind == [LeftBehind { set: "dining", quantity: 1 }]

    sets = ask("a", Fit { id: "q", handle, set: "dining" })
    expect (sets.extra, sets.handle) == (0, handle)

    loose = ask("a", Fit { id: "q", handle, piece: "chair" })
    fuller = show(loose.handle)
    expect loose.extra == 3 and fuller.left_behind == packed.left_behind
    expect labels_in(fuller.containers[0]).join(", ")
      == "chair 1 dining 1, chair 2 dining 1, chair 3 loose 0, chair 4 loose 0, chair 5 loose 0, table 1 dining 1"
  })
}

test "even a firm set isn't split between containers" with scenarios {
  with_server(() => {
    apart = show(pack_fully(with_firm(in_line([2000, 2000], dining: 1), dining: 1)))
    expect apart.volume == 0
    expect apart.left_behind == [LeftBehind { set: "dining", quantity: 1, firm: 1 }]

    whole = show(pack_fully(with_firm(in_line([2000, 2500], dining: 1), dining: 1)))
    expect whole.containers.map(contents => contents.sequence.size) == [0, 3]
    expect whole.left_behind == []
  })
}

test "firm tables go ahead of filler, and those that don't fit are counted" with scenarios {
  cases: List<(Order, List<LeftBehind>, Int)> = [
    (in_line([4000], tables: 1, sofas: 2), [LeftBehind { piece: "table", quantity: 1 }], 4000),
    (
      with_firm(in_line([4000], tables: 1, sofas: 2), tables: 1),
      [LeftBehind { piece: "sofa", quantity: 1 }],
      3500,
    ),
    (
      with_firm(in_line([4000], tables: 4, chairs: 5), tables: 3),
      [
        LeftBehind { piece: "table", quantity: 2, firm: 1 },
        LeftBehind { piece: "chair", quantity: 3 },
      ],
      4000,
    ),
  ]

  (order, left_behind, length) = each(cases)
  with_server(() => {
    packed = show(pack_fully(Order { ..order, sets: [] }))
    expect packed.left_behind == left_behind and packed.volume == 1_000_000 * length
  })
}

test "firm loose chairs go beside the chairs of sets, and are numbered with them" with scenarios {
  with_server(() => {
    packed = show(
      pack_fully(with_firm(in_line([6000], chairs: 2, sofas: 2, dining: 3), chairs: 2, dining: 1))
    )
    expect labels_in(packed.containers[0]) == [
      "chair 1 dining 1", "chair 2 dining 1", "chair 3 dining 2", "chair 4 dining 2",
      "chair 5 loose 0", "chair 6 loose 0", "table 1 dining 1", "table 2 dining 2",
    ]

    expect packed.left_behind
      == [LeftBehind { piece: "sofa", quantity: 2 }, LeftBehind { set: "dining", quantity: 1 }]
  })
}

test "a question counts whole sets, and extra ones take the next numbers" with scenarios {
  with_server(() => {
    question = Fit { id: "q", handle: pack_fully(in_line([5000, 7600])), set: "dining" }
    full = ask("a", question)
    expect (full.extra, full.by_container, full.is_at_limit) == (5, [2, 3], false)

    three = ask("a", Fit { ..question, up_to: 3 })
    expect (three.extra, three.by_container, three.is_at_limit) == (3, [2, 1], true)
    was = show(three.handle)
    expect sets_in(was) == [[1, 2], [3]] and was.left_behind == []

    rest = ask("a", Fit { ..question, handle: three.handle })
    now = show(rest.handle)
    expect (rest.extra, rest.by_container) == (2, [0, 2]) and sets_in(now) == [[1, 2], [3, 4, 5]]
    for i, contents in was.containers {
      expect contents.sequence.all(step => now.containers[i].sequence.has(step))
    }
  })
}

test "a question that isn't about just one piece or one of the order's sets is refused"
    with scenarios {
  with_server(() => {
    asked = Fit { id: "q", handle: pack_fully(in_line([4000], dining: 2)), set: "dining" }
    for (wrong, explanation) in [
      (Fit { ..asked, set: "bedroom" }, "no set named bedroom"),
      (Fit { ..asked, piece: "chair" }, "either a piece or a set"),
      (Fit { ..asked, set: none }, "either a piece or a set"),
      (Fit { ..asked, set: none, handle: "guess" }, "either a piece or a set"),
      (Fit { ..asked, cartons: [carton(1, 1, 1)] }, "can't have cartons"),
    ] {
      [:error(refusal)] = send("a", :fit(wrong)) else panic("it wasn't refused")
      expect refusal is Refusal { id: "q", code: :bad_request, .. }
        and refusal.message.contains(explanation)
    }

    expect ask("a", asked).extra == 0
  })
}

test "a set may have 100 cartons, and an order 10,000 with its sets" with scenarios {
  order = each(
    Order { ..in_line([4000]), sets: [set("dining", 1, [("table", 1), ("chair", 99)])] },
    in_line([4000], chairs: 1, dining: 3333),
  )

  with_server(() => {
    expect send("a", :pack(Pack { id: "1", order, tries: 1 })) is [:arrangement(_), :done(_)]
  })
}

test "a mistake about sets or firm quantities is explained, and the connection goes on"
    with scenarios {
  request = json.encode(Request.pack(Pack {
    id: "1",
    order: in_line([4000], tables: 2, dining: 3332),
    tries: 1,
  }))

  (right, wrong, explanation) = each(
    (`"quantity":2,"firm":0`, `"quantity":2,"firm":3`, "firm above quantity"),
    (`"quantity":3332,"firm":0`, `"quantity":3332,"firm":3333`, "firm above quantity"),
    (`"piece":"table"`, `"piece":"bench"`, "bench, which is an unknown piece"),
    (`"piece":"table"`, `"piece":"chair"`, "lists chair twice"),
    (`"piece":"chair","quantity":2`, `"piece":"chair","quantity":0`, "members[1].quantity"),
    (`"piece":"chair","quantity":2`, `"piece":"chair","quantity":100`, "at most 100 cartons"),
    (`"quantity":3332`, `"quantity":3333`, "at most 10000 cartons"),
  )

  with_server(() => {
    [:error(refusal)] = replies_in(send_text("a", "{request.replace(right, wrong)}\n"))
      else panic("it wasn't refused")
    expect refusal is Refusal { id: "1", code: :bad_request, .. }
      and refusal.message.contains(explanation)
    expect replies_in(send_text("a", "{request}\n")) is [:arrangement(_), :done(_)]
  })
}
