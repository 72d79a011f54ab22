import ./inspector
import ./catalog { Catalog }
import ./samples { carton, container, piece, searched, set }

test "the crew can load what a report says, and finds every piece whole or listed" (seed: u32) {
  order = samples.random_order(seed)
  inspector.inspect(order, of(searched(order, seed, tries: 4)))
}

test "a piece's cartons share a number and a set, however the sequence mixes the sets" {
  room = container(9, 1, 2)
  pieces: List<Piece> = [piece("bed", 2, [carton(1, 1, 1), carton(1, 1, 2)])]
  order = Order { containers: [room], pieces, sets: [set("single", 3, [("bed", 1)])] }
  shapes = Catalog.new(pieces).shapes
  labels: List<(Size, cargo.SetIndex?)> = [(0, none), (1, 1), (0, 0), (1, none), (0, 1), (1, 0)]
  placements =
    List.filled_by(6, x => Placement { ..shapes[labels[x].0].at(x, 0, 0), loaded_set: labels[x].1 })
  held = cargo.check(room, placements) else panic("it isn't safe")
  single = LoadedSet { set: 0, container: 0 }
  report = of(arrangement.check(order, [held], [single, single]) else panic("not valid"))

  inspector.inspect(order, report)
  expect report.containers[0].sequence.map(step => step.number) == [3, 2, 1, 3, 2, 1]
  expect report.left_behind
    == [LeftBehind { piece: "bed", quantity: 1 }, LeftBehind { set: "single", quantity: 1 }]
}

test "the crew finds every set whole in one container or listed, and the firm ones counted" (
  seed: u32,
) {
  order = each(samples.random_order_with_sets(seed), samples.random_firm_order(seed))
  inspector.inspect(order, of(searched(order, seed, tries: each(1, 8))))
}
