test "what a request leaves out is as README.md says" {
  line = `{"type":"pack","id":"1","order":{`
    + `"containers":[{"length":1,"width":1,"height":1,"payload":1}],`
    + `"pieces":[{"name":"bed","quantity":1,"cartons":[`
    + `{"name":"top","length":1,"width":1,"height":1,"weight":1,"max_load":0}]}]}}`
  :pack(pack) = parse_request(line) else panic("it isn't a pack")
  expect (pack.seconds, pack.seed) == (10, 0) and pack.tries is none

  carton = pack.order.pieces[0].cartons[0]
  expect carton.min_support == 75 and carton.orientations == [:lwh, :wlh]

  expect parse_request(`{"type":"fit","id":"1","handle":"h","piece":"bed"}`)
    is :fit(Fit { up_to: 10_000, cartons: none, .. })
}

test "the codes and reasons are those that README.md lists" {
  expect Code.all.map(code => code.name).join(" ")
    == "bad_request unknown_handle id_in_use stopped busy too_long idle shutting_down internal_error"
  expect EndReason.all.map(reason => reason.name).join(" ") == "out_of_time out_of_tries stopped"
}

// Some writers begin a stream with one, and a refusal with no id would end the connection.
test "a refusal has its request's id, even after a byte-order mark" {
  expect parse_request(each("", "\u{feff}") + `{"type":"show","id":"1"}`) fails Refusal {
    id: "1",
    code: :bad_request,
    ..,
  }
}
