import ./arrangement { Arrangement }
import ./order { Carton, Container, Order, Piece }
import ./samples { carton, container, piece }

// Packs one container, and has the result checked.
fn pack_once(
  room: Container,
  pieces: [Piece],
  style: Style = Style { fill_percent: 100 },
) -> Arrangement {
  var rng = random.new(1)
  catalog = Catalog.new(pieces)
  demands = List.filled_by(pieces.size, line => Demand { line, limit: pieces[line].quantity })
  packed = pack(Hold.new(room, catalog.shapes), [], catalog, demands, style, edit rng)
  arrangement.check(Order { containers: [room], pieces }, [packed.hold.stack.to_cargo()])
    else panic("the pieces aren't whole")
}

test "cartons that tile the container fill it, turned if they have to be and may be" {
  room = container(1000, 600, 900)
  expect pack_once(room, [piece("chair", 99, [carton(300, 500, 300)])]).loaded(0) == 12

  tall = carton(300, 300, 1000)
  expect pack_once(room, [piece("lamp", 99, [tall])]).loaded(0) == 0
  expect pack_once(room, [piece("lamp", 99, [Carton { ..tall, orientations: [:hlw] }])]).loaded(0)
    == 6
}

test "a bed is left behind whole if one of its cartons doesn't fit" {
  bed = piece("bed", 3, [carton(100, 100, 100), carton(2000, 100, 100)])
  packed = pack_once(container(1000, 1000, 1000), [bed, piece("chair", 8, [carton(500, 500, 500)])])
  expect (packed.left_behind(0), packed.left_behind(1)) == (3, 0)
}

test "the payload limits the load" {
  room = Container { ..container(1000, 1000, 1000), payload: 7999 }
  expect pack_once(room, [piece("table", 9, [carton(90, 90, 90), carton(50, 50, 50)])]).loaded(0)
    == 3
}

test "the batches use what a cautious fill leaves" {
  tables =
    piece("table", 99, [carton(100, 100, 100), Carton { ..carton(100, 100, 100), name: "legs" }])
  expect pack_once(container(500, 400, 300), [tables], Style { fill_percent: 10 }).loaded(0) == 30
}

test "any order in any style is packed within the rules" (seed: u32) {
  var rng = random.new(seed)
  order = samples.random_order(seed)
  _ = pack_once(order.containers[0], order.pieces, Style.random(edit rng, rng.between(0, 100)))
}
