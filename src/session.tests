test "a slow client gets each call's newest arrangement, and then its last reply" {
  var session = Session.new(), tx = Tx.for_test()
  session.begin("a", :search)
  session.begin("b", :search)
  session.offer(edit tx, "a", Frozen.of("a good"))
  session.offer(edit tx, "b", Frozen.of("b good"))
  session.offer(edit tx, "a", Frozen.of("a better"))
  session.finish(edit tx, "a", Frozen.of("a done"))
  expect session.begin("a", :search) fails :id_in_use
  expect session.take_output().map(letter => letter.line.value) == ["b good", "a better", "a done"]
  session.begin("a", :search)
}
