import ./geometry { Offset }
import ./order { Quantity }
import ./samples { carton, container, piece, set }

const room = container(1000, 1000, 1000)

fn beds(quantity: Quantity) -> Order {
  Order {
    containers: [room, room],
    pieces: [piece("bed", quantity, [carton(100, 200, 300), carton(100, 400, 50)])],
  }
}

fn on_floor(index: Size, x: Offset, orientation: Orientation = :lwh) -> Placement {
  described = beds(1).pieces[0].cartons[index]
  Placement {
    piece: 0,
    carton: index,
    orientation,
    box: geometry.turned(described, orientation).at(x, 0, 0),
    weight: described.weight,
    max_load: described.max_load,
    min_support: described.min_support,
    load: 0,
  }
}

fn arrange(quantity: Quantity, first: [Placement], second: [Placement]) -> Arrangement? {
  cargoes = [first, second].map(each => cargo.check(room, each) else panic("it isn't safe"))
  check(beds(quantity), cargoes)
}

test "what isn't loaded is left behind, and no more is loaded than was ordered" {
  bed = [on_floor(0, 0), on_floor(1, 100)]
  expect arrange(5, bed, bed)?.left_behind(0) == 3
  expect arrange(2, bed, bed)?.left_behind(0) == 0
  expect arrange(1, bed, bed) is none
}

test "a bed can't be split between containers, or lack a carton" {
  expect arrange(1, [on_floor(0, 0)], [on_floor(1, 0)]) is none
  expect arrange(1, [on_floor(each(0, 1), 0)], []) is none
}

test "a carton has to be as it was ordered, and stand a permitted way" {
  expect arrange(1, [on_floor(0, 0, :wlh), on_floor(1, 500)], []) is not none
  wrong = each(
    on_floor(0, 0, :lhw),
    Placement { ..on_floor(0, 0, :wlh), orientation: :lwh },
    Placement { ..on_floor(0, 0), weight: 1 },
    Placement { ..on_floor(0, 0), piece: 1 },
  )

  expect arrange(1, [wrong, on_floor(1, 500)], []) is none
}

test "each of the order's containers has one cargo, which was checked against it" {
  empty = cargo.check(room, []) else panic("it isn't safe")
  larger = cargo.check(container(2000, 1000, 1000), []) else panic("it isn't safe")
  expect check(beds(1), [empty, empty]) is not none
  expect check(beds(1), [empty]) is none
  expect check(beds(1), [empty, larger]) is none
}

test "an order can't be arranged if its names are ambiguous" {
  cube = carton(1, 1, 1)
  expect check(Order { containers: [], pieces: [piece("bed", 1, [cube])] }, []) is not none
  pieces: List<Piece> = each(
    [piece("bed", 1, [cube]), piece("bed", 1, [cube])],
    [piece("bed", 1, [cube, cube])],
    [piece("bed", 1, [])],
  )

  expect check(Order { containers: [], pieces }, []) is none
}

// Each of `placed` is a container and the loaded set that a bed there belongs to. The order has one
// loose bed.
fn arrange_twins(
  placed: [(Size, cargo.SetIndex?)],
  homes: [Size],
  quantity: Quantity = 2,
) -> Arrangement? {
  var placements = List.filled(2, List<Placement>())
  for i, (home, loaded_set) in placed {
    for index in 0..2 {
      placements[home].push(Placement { ..on_floor(index, 200 * i + 100 * index), loaded_set })
    }
  }

  check(
    Order { ..beds(1), sets: [set("twin", quantity, [("bed", 2)])] },
    placements.map(each => cargo.check(room, each) else panic("it isn't safe")),
    homes.map(home => LoadedSet { set: 0, container: home }),
  )
}

test "a set's pieces are counted apart from the loose ones" {
  arranged =
    arrange_twins([(1, 0), (1, none), (1, 0), (0, 1), (0, 1)], [1, 0]) else panic("it was refused")
  expect (arranged.loaded(0), arranged.left_behind(0), arranged.sets_loaded(0)) == (1, 0, 2)
  expect arrange_twins([(0, none), (0, none)], []) is none
  expect arrange_twins([(0, 0), (0, 0), (0, 1), (0, 1)], [0, 0], quantity: 1) is none
}

test "a set can't be split between containers, lack a piece or have one too many" {
  expect arrange_twins([(0, 0), (0, 0)], [0]) is not none
  expect arrange_twins([(0, 0), (1, 0)], [each(0, 1)]) is none
  expect arrange_twins([(0, 0), (0, 0), (each(0, 1), 0)], [0]) is none
  expect arrange_twins([(0, 0), (0, none)], [0]) is none
  expect arrange_twins([], [each(0, 2)]) is none
  expect arrange_twins([(0, 0), (0, 0)], []) is none
}
