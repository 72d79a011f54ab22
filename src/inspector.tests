// A slow, plain model that goes over a report as the crew would. It loads the container one cubic
// millimeter at a time, so it only suits tiny orders. It calls none of the program's code.
import ./order { Carton, Container, Name, Order, PieceSet }
import ./report { Contents, LeftBehind, Report, Step }

pub fn inspect(order: Order, report: Report) {
  expect report.containers.size == order.containers.size
  for index, contents in report.containers { load(order, order.containers[index], contents) }
  expect report.volume == report.containers.sum(contents => contents.volume)

  for piece in order.pieces {
    var numbers = List<Int>()
    for contents in report.containers {
      steps = contents.sequence.filter(step => step.piece == piece.name)
      for number in Set.of(steps.map(step => step.number)) {
        numbers.push(number)
        found = steps.filter(step => step.number == number)
        expect found.map(step => step.carton).sorted()
          == piece.cartons.map(carton => "{carton.name}").sorted()
        expect found.all(
          step => step.set == found[0].set and step.set_number == found[0].set_number
        )
      }
    }

    expect numbers.sorted() == List.filled_by(numbers.size, i => i + 1)
  }

  steps = report.containers.flat_map(contents => contents.sequence)
  expect steps.all(step => (step.set is none) == (step.set_number is none))
  expect steps.all(step => step.set is none or order.sets.any(set => step.set == set.name))

  var rest = List<LeftBehind>()
  for piece in order.pieces {
    loose = steps.count(step => step.piece == piece.name and step.set is none) / piece.cartons.size
    rest.push(LeftBehind { ..unloaded(piece.quantity, piece.firm, loose), piece: piece.name })
  }

  for set in order.sets {
    rest.push(LeftBehind {
      ..unloaded(set.quantity, set.firm, count_sets(set, report)),
      set: set.name,
    })
  }

  expect report.left_behind == rest.filter(left => left.quantity > 0)
}

// Lines the ordered ones up with the firm ones first, and takes the loaded ones from the front.
fn unloaded(quantity: Int, firm: Int, loaded: Int) -> LeftBehind {
  expect loaded <= quantity
  rest = List.filled_by(quantity, i => i < firm)[loaded..]
  LeftBehind {
    quantity: rest.size,
    firm: if rest.has(true) { rest.count(is_firm => is_firm) } else { none },
  }
}

// Each has to have just its members, in one container.
fn count_sets(set: PieceSet, report: Report) -> Int {
  members = set.members.flat_map(member => List.filled(member.quantity, "{member.piece}")).sorted()
  var numbers = List<Int>()
  for contents in report.containers {
    steps = contents.sequence.filter(step => step.set == set.name)
    for number in Set.of(steps.filter_map(step => step.set_number)) {
      numbers.push(number)
      pieces = Set.of(
        steps.filter(step => step.set_number == number).map(step => (step.piece, step.number))
      )
      expect pieces.keys().map(piece => piece.0).sorted() == members
    }
  }

  expect numbers.sorted() == List.filled_by(numbers.size, i => i + 1)
  numbers.size
}

// Compares two reports as README.md says to.
pub fn is_better(order: Order, a: Report, b: Report) -> Bool { merits(order, a) > merits(order, b) }

fn merits(order: Order, report: Report) -> List<Int> {
  var used = report.containers
  while used.last() is some(contents) and contents.sequence.is_empty() { _ = used.pop() }
  last = used.last() else return [0]
  [
    firm_volume(order, report),
    report.volume,
    report.containers.size - used.size,
    -last.volume,
    last.free_length,
  ]
}

// Adds up the cartons of the first sets of each name, and the first loose ones of each kind.
pub fn firm_volume(order: Order, report: Report) -> Int {
  var volume = 0, seen = Map<(Text, Text), Int>()
  for step in report.containers.flat_map(contents => contents.sequence) {
    is_firm = if step.set_number is some(number) {
      order.sets.any(set => step.set == set.name and number <= set.firm)
    } else {
      edit count = seen.get_or_insert((step.piece, step.carton), 0)
      count += 1
      order.pieces.any(piece => step.piece == piece.name and count <= piece.firm)
    }

    if is_firm { volume += step.length * step.width * step.height }
  }

  volume
}

// Only the sequences and the pieces' numbers may differ.
pub fn inspect_delay(before: Report, after: Report, late: [Name]) {
  var expected = unnumbered(before)
  for edit contents in expected.containers {
    early = loadable_without(contents.sequence, late)
    contents.sequence.sort_by(step => not early.has(step))
  }

  expect unnumbered(after) == expected
}

fn unnumbered(take report: Report) -> Report {
  for edit contents in report.containers {
    for edit step in contents.sequence { step.number = 0 }
  }

  report
}

// The crew ignores the sequence. It goes on loading whatever has arrived, so long as that leaves a
// way in, from above and from the door, to every millimeter that's still to be filled.
fn loadable_without(steps: [Step], late: [Name]) -> List<Step> {
  var loaded = List<Step>(), outside = steps.reversed()
  while outside.find_where(step => {
    not late.has(step.piece) and not outside.any(other => shuts_in(step, other))
  }) is some(at) {
    loaded.push(outside.remove(at))
  }

  loaded
}

fn shuts_in(step: Step, other: Step) -> Bool {
  for y in step.y..step.y + step.width {
    if not other.y <= y < other.y + other.width { continue }
    for x in step.x..step.x + step.length {
      if other.x <= x < other.x + other.length and other.z < step.z { return true }
    }

    for z in step.z..step.z + step.height {
      if other.z <= z < other.z + other.height and other.x < step.x { return true }
    }
  }

  false
}

fn load(order: Order, container: Container, contents: Contents) {
  var filled = Map<(Int, Int, Int), Int>(), resting_on = List<List<Int>>()
  for turn, step in contents.sequence {
    carton = carton_of(order, step)
    expect carton.orientations.has(step.orientation)
    expect [step.length, step.width, step.height][..] == step.orientation.name.bytes.map(letter => {
      Int(match letter {
        'l' => carton.length
        'w' => carton.width
        else => carton.height
      })
    })

    var below = List<Int>()
    for x in step.x..step.x + step.length {
      for y in step.y..step.y + step.width {
        if filled.get((x, y, step.z - 1)) is some(other) { below.push(other) }
        for z in step.z..container.height { expect not filled.has((x, y, z)) }
        for z in step.z..step.z + step.height {
          expect 0 <= x < container.length
            and 0 <= y < container.width
            and 0 <= z < container.height
          for nearer in x..container.length { expect not filled.has((nearer, y, z)) }
          filled[(x, y, z)] = turn
        }
      }
    }

    expect step.z == 0 or 100 * below.size >= carton.min_support * step.length * step.width
    resting_on.push(below)
  }

  // Each square millimeter that a carton rests on takes an equal part of its weight.
  var loads = List.filled(contents.sequence.size, 0.0)
  for turn, step in reverse contents.sequence {
    carton = carton_of(order, step)
    expect loads[turn] - 0.000001 <= F64(step.load) and step.load <= carton.max_load
    part = (F64(carton.weight) + loads[turn]) / F64(resting_on[turn].size)
    for other in resting_on[turn] { loads[other] += part }
  }

  expect contents.volume == filled.size
  expect contents.weight == contents.sequence.sum(step => carton_of(order, step).weight)
  expect contents.weight <= container.payload
  expect contents.free_length
    == container.length - (filled.keys().map(cell => cell.0 + 1).max() else 0)
}

fn carton_of(order: Order, step: Step) -> Carton {
  piece = order.pieces.first_where(each => each.name == step.piece) else panic("no such piece")
  piece.cartons.first_where(each => each.name == step.carton) else panic("no such carton")
}
