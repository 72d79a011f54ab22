import json
import sim
import ./archive { Shelf }
import ./order { Order }
import ./protocol { Fit, Pack }
import ./samples { carton, container, packed, piece }

// No request is known to fail a check, so this order goes round the validation that would refuse
// it.
test "a call whose arrangement fails its check sends only an error, as its last reply"
    with Shelf = archive.new(1 << 20), Calls = shared_state.new(Session.new()) {
  twin = piece("bed", 1, [carton(1, 1, 1)])
  order = Order { containers: [container(2, 2, 2)], pieces: [twin, twin] }

  sim.allow_panics(2)
  for _ in 0..2 {
    shared_state.change(Calls, (session, _) => session.begin("1", :search))
    run(:pack(Pack { id: "1", order, tries: 1 }), 1)
    letters = shared_state.change(Calls, (session, _) => session.take_output())
    expect letters.map(letter => (letter.is_last, json.decode<Reply>(letter.line.value)))
      is [(true, :error(Refusal { id: "1", code: :internal_error, .. }))]
  }
}

// The stop is already waiting when the call begins, so this doesn't depend on any timing.
test "a question that's stopped sends only an error, as its last reply"
    with Shelf = archive.new(1 << 20), Calls = shared_state.new(Session.new()) {
  before = packed([container(2, 2, 2)], [piece("chair", 1, [carton(1, 1, 1)])])
  archive.shelve("h", Frozen.of(before), 1)
  shared_state.change(Calls, (session, _) => session.begin("1", :question))
  shared_state.change(Calls, (session, tx) => session.ask_to_stop(edit tx, "1"))

  run(:fit(Fit { id: "1", handle: "h", piece: "chair" }), 1)
  letters = shared_state.change(Calls, (session, _) => session.take_output())
  expect letters.map(letter => (letter.is_last, json.decode<Reply>(letter.line.value)))
    is [(true, :error(Refusal { id: "1", code: :stopped, .. }))]
}
