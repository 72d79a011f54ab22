import ./order { Carton, Order }
import ./samples { carton, container, piece }
import ./search { Search }
import ./stack { Stack }

// Nothing fits the containers before the stools', and the poles fit nowhere.
fn vase_after(containers: Size, poles: Size) -> Order {
  order = samples.vase_on_two_stools()
  Order {
    containers: List.filled(containers, container(1, 9, 9)) + order.containers,
    pieces: order.pieces + List.filled_by(poles, i => piece("pole {i}", 1, [
      Carton { ..carton(5, 1, 1), orientations: [:lwh] },
    ])),
  }
}

test "the limit on work only begins at 200 kinds, and still covers a small container" {
  (containers, poles, sets, vases) =
    each((19, 197, 0, 1), (19, 198, 0, 0), (19, 197, 1, 0), (0, 498, 0, 1))
  var order = vase_after(containers, poles)
  order.sets.grow_by(sets, samples.set("pair", 0, [("stool", 2)]))
  run = Search.new(order, 0).after(1)
  expect run.best().loaded(1) == 0 and run.topped_up().best().loaded(1) == vases
}

test "a firm vase gets the only place, though a larger one would fill more" {
  (firm, expected) = each((0, [0, 1]), (1, [1, 0]))
  var order = samples.vase_on_two_stools()
  order.containers[0].height = 3
  order.pieces[1].firm = firm
  order.pieces.push(piece("urn", 1, [Carton { ..order.pieces[1].cartons[0], height: 2 }]))

  catalog = Catalog.new(order.pieces)
  var stools = Stack.new(order.containers[0])
  for x in [0, 2] { expect stools.add(catalog.shapes[0].at(x, 0, 0), [], []) }
  counts: List<Int> = [2, 0, 0]
  plan = Plan { stacks: [Frozen.of(stools)], counts: [Frozen.of(counts)] }
  expect top_up(plan, catalog).counts[0][1..] == expected
}
