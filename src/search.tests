import ./inspector
import ./order { Carton, Container, Piece }
import ./report
import ./samples { carton, container, piece, set }
import /test/support/furniture { forty_foot, high_cube, twenty_foot }

fn search(take order: Order, tries: Int, seed: Int = 0) -> Search {
  Search.new(order, seed).after(tries)
}

test "every try keeps the rules, and the score is that of the arrangement" (seed: u32) {
  var run = Search.new(samples.random_order(seed), seed)
  for _ in 0..6 {
    run.try_once()
    expect run.best().cargoes.sum(held => held.volume()) == run.score.volume
  }
}

test "one search scores higher than another just if its report is better" (seed: u32) {
  order = each(samples.random_order(seed), samples.random_firm_order(seed))
  runs = [1, 2, 4, 8].map(tries => search(order, tries, tries))
  for a in runs {
    for b in runs {
      expect (a.score > b.score)
        == inspector.is_better(order, report.of(a.best()), report.of(b.best()))
    }
  }
}

test "with everything loaded, the search empties the last container, or leaves least in it" {
  (first_length, expected) = each((1000, [1000, 0]), (900, [900, 100]))
  order = Order {
    containers: [container(first_length, 1, 1), container(1000, 1, 1)],
    pieces: [500, 400, 100].map(length => piece("{length}", 1, [carton(length, 1, 1)])),
  }

  expect search(order, 100).best().cargoes.map(held => held.volume()) == expected
}

test "with everything loaded, the search makes room at the door" {
  order = Order {
    containers: [container(20, 6, 1)],
    pieces: [piece("mat", 2, [carton(6, 3, 1)]), piece("rug", 1, [carton(6, 2, 1)])],
  }

  expect search(order, 100).best().cargoes[0].free_length() == 12
}

test "a piece that only fits the second container goes there" {
  order = Order {
    containers: [container(500, 500, 500), container(2000, 500, 500)],
    pieces: [piece("bed", 1, [carton(2000, 500, 400), carton(100, 100, 100)])],
  }

  expect search(order, 1).best().cargoes.map(held => held.placements.size) == [0, 2]
}

test "the search finds that two smaller cartons beat the largest" {
  order = Order {
    containers: [container(1000, 100, 100)],
    pieces: [
      piece("long", 1, [carton(750, 100, 100)]),
      piece("a", 1, [carton(600, 100, 100)]),
      piece("b", 1, [carton(400, 100, 100)]),
    ],
  }

  expect search(order, 1).score.volume == 750 * 100 * 100
  expect search(order, 100).score.volume == 1000 * 100 * 100
}

test "the search finds that one piece that nearly fills the container beats a smaller one" {
  order = Order {
    containers: [container(1000, 100, 100)],
    pieces: [900, 400].map(length => piece("{length}", 1, [carton(length, 100, 100)])),
  }

  expect search(order, 100).score.volume == 900 * 100 * 100
}

test "where the payload is the limit, the search takes the lighter pieces" {
  order = Order {
    containers: [Container { ..container(1000, 1000, 1000), payload: 100_000 }],
    pieces: [
      piece("marble", 50, [Carton { ..carton(250, 250, 250), weight: 10_000 }]),
      piece("pine", 100, [carton(200, 200, 200)]),
    ],
  }

  expect search(order, 200).best().loaded(1) == 100
}

test "a seed repeats its search" {
  order = samples.random_order(5)
  expect search(order, 10, seed: 3).best() == search(order, 10, seed: 3).best()
}

type Turn = Int where 1 <= it <= 8
type Turns = List<Turn> where it.size <= 6

test "the last better arrangement is the same, however the tries are split into turns" (
  seed: u32,
  turns: Turns,
) {
  order = each(samples.random_order(seed), samples.random_firm_order(seed))
  var run = search(order, 1, seed), sent = run.best()
  for tries in turns {
    next = run.after(tries)
    if next.score > run.score { sent = next.best() }
    run = next
  }

  expect sent == search(order, run.tries, seed).best()
}

test "a container of mixed furniture is filled well" {
  set_time_limit(120s)
  run = search(Order { containers: [twenty_foot], pieces: samples.made_up_furniture(8) }, 200)
  expect run.plan.stacks[0].fill_percent() >= 80
}

test "a set goes whole in the container that has room for it, or stays behind" {
  (second, expected) = each((2000, [0, 0]), (2500, [0, 3]))
  best = search(samples.in_line([2000, second], dining: 1), each(1, 500)).best()
  expect best.cargoes.map(held => held.placements.size) == expected
}

test "loose chairs go though the set that shares them can't" {
  expect search(samples.in_line([2000], chairs: 4, dining: 1), 1).best().loaded(1) == 4
}

test "a 20-foot container takes fourteen tables with their six chairs each" {
  set_time_limit(120s)
  best = search(furniture.dining_rooms(20), 200).best()
  expect best.sets_loaded(0) >= 14 and best.carton_count() == 8 * best.sets_loaded(0)
}

test "no try trades firm volume for filler" (seed: u32) {
  order = samples.random_firm_order(seed)
  var run = Search.new(order, seed), last = 0
  for _ in 0..8 {
    run.try_once()
    firm_volume = inspector.firm_volume(order, report.of(run.best()))
    expect firm_volume >= last and firm_volume == run.score.firm_volume
    last = firm_volume
  }
}

test "a firm table goes, though two sofas would fill more" {
  (firm, expected) = each((0, [0, 0, 2]), (1, [1, 0, 1]))
  var order = samples.in_line([4000], tables: 1, sofas: 2)
  order.pieces[0].firm = firm
  best = search(order, 500).best()
  expect [0, 1, 2].map(index => best.loaded(index)) == expected
}

test "even the first arrangement has all the firm furniture, and filler around it" {
  var order = Order { containers: [twenty_foot], pieces: samples.made_up_furniture(8) }
  index = each(0..order.pieces.size)
  order.pieces[index].firm = order.pieces[index].quantity
  run = search(order, 1)
  expect run.best().left_behind(index) == 0 and run.plan.stacks[0].fill_percent() >= 65
}

test "a firm piece that fits nowhere doesn't keep the rest from filling the container" {
  var order = samples.in_line([1500], chairs: 5, sofas: 2)
  order.pieces[2].firm = 2
  expect search(order, each(1, 20)).best().loaded(1) == 3
}

test "a firm piece moves to an empty container to make room for another" {
  order = Order {
    containers: [container(10, 2, 1), container(20, 1, 1)],
    pieces: [carton(10, 1, 1), carton(2, 2, 1)].map(only => Piece {
      name: only.name,
      quantity: 1,
      firm: 1,
      cartons: [only],
    }),
  }

  expect search(order, 100).best().cargoes.map(held => held.volume()) == [4, 10]
}

// The best firm volume and volume for `items`, each a length and whether it's firm, in one row.
fn best_row(items: [(Int, Bool)], room: Int) -> (Int, Int) {
  (length, is_firm) = items.first() else return (0, 0)
  without = best_row(items[1..], room)
  if length > room { return without }
  rest = best_row(items[1..], room - length)
  within = (rest.0 + length * Int(is_firm), rest.1 + length)
  if within > without { within } else { without }
}

test "in a single row, the search finds the best choice of sets, firm pieces and filler" {
  set_time_limit(120s)
  var rng = random.new(each(0..60))
  room = 500 * rng.between(2, 16)
  var order = samples.in_line([room], rng.below(3), rng.below(4), rng.below(3), rng.below(3))
  for edit each in order.pieces { each.firm = rng.between(0, each.quantity) }
  order.sets[0].firm = rng.between(0, order.sets[0].quantity)

  items = List.filled_by(order.sets[0].quantity, i => (2500, i < order.sets[0].firm))
    + order.pieces.flat_map(
      each => List.filled_by(each.quantity, i => (Int(each.cartons[0].length), i < each.firm))
    )
  (firm_length, length) = best_row(items, room)
  score = search(order, 500).score
  expect (score.firm_volume, score.volume) == (1_000_000 * firm_length, 1_000_000 * length)
}

// Only the high cube can take the armoires, and the other container has just room for the rest.
test "sold pieces move out of the high cube within 3,000 tries, to make way for armoires" {
  set_time_limit(120s)
  sold = each(furniture.chairs(168), furniture.nightstands(460))
  armoire = Carton { ..carton(1200, 650, 2450), weight: 90_000, max_load: 0 }
  order = Order {
    containers: [high_cube, forty_foot],
    pieces: [Piece { ..sold, firm: sold.quantity }, piece("armoire", 30, [armoire])],
  }

  // No later try could leave anything behind again, since the score never falls.
  ordered = order.pieces.sum(each => each.quantity * each.volume())
  var run = Search.new(order, each(0..5))
  while run.tries < 3000 and run.score.volume < ordered { run.try_once() }
  expect report.of(run.best()).left_behind == []
}

// It's 1000 long, like its containers, and nothing may rest on it.
fn panel(name: Str, quantity: Int, width: Int, height: Int) -> Piece {
  piece(name, quantity, [
    Carton { ..carton(1000, width, height), weight: 30_000, max_load: 0, orientations: [:lwh] },
  ])
}

test "low pieces move to an empty container, to make way for a tall one" {
  order = Order {
    containers: [container(1000, 4500, 1200), container(1000, 4000, 1000)],
    pieces: [panel("low", 4, 1000, 1000), panel("tall", 2, 500, 1100)],
  }

  expect report.of(search(order, 2000).best()).left_behind == []
}

// One of a row of panels, or the room that's left for them.
data Slot { width: Int, height: Int, weight: Int }

// Tries each panel in each of the `rooms`.
fn can_stow(panels: [Slot], rooms: [Slot]) -> Bool {
  first = panels.first() else return true
  for i, room in rooms {
    if first.width > room.width or first.height > room.height or first.weight > room.weight {
      continue
    }

    var rest = copy rooms
    rest[i] = Slot { ..room, width: room.width - first.width, weight: room.weight - first.weight }
    if can_stow(panels[1..], rest) { return true }
  }

  false
}

// Some panels are too tall for some containers, and some too heavy.
fn random_panels(seed: Int) -> Order {
  var rng = random.new(seed)
  containers = List.filled_by(rng.between(2, 4), _ => Container {
    ..container(1000, 500 * rng.between(2, 8), 100 * rng.between(10, 12)),
    payload: 30_000 * rng.between(3, 10),
  })

  pieces = List.filled_by(rng.between(2, 3), i => {
    var each = panel("{i}", rng.between(1, 4), 500 * rng.between(1, 4), 100 * rng.between(10, 12))
    each.cartons[0].weight *= rng.between(1, 4)
    each.firm = each.quantity * rng.below(2)
    each
  })

  Order { containers, pieces }
}

test "no piece stays behind that would fit if one container's pieces moved to room in the others" {
  set_time_limit(120s)
  order = random_panels(each(0..200))
  best = search(order, 500).topped_up().best()
  rows = best.cargoes.map(held => {
    held.placements.map(p => Slot { width: p.box.width, height: p.box.height, weight: p.weight })
  })

  for index, ordered in order.pieces {
    if best.left_behind(index) == 0 { continue }
    Carton { width, height, weight, .. } = ordered.cartons[0]
    for emptied in 0..rows.size {
      rooms = List.filled_by(rows.size, i => {
        (room, row) = (order.containers[i], if i == emptied { rows[i][..0] } else { rows[i][..] })
        Slot {
          width: room.width - row.sum(slot => slot.width),
          height: room.height,
          weight: room.payload - row.sum(slot => slot.weight),
        }
      })

      expect not can_stow(rows[emptied] + [Slot { width, height, weight }], rooms)
    }
  }
}
