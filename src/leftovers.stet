// Loads what a search has left behind, wherever `fit` would find room for it.
import ./catalog { Catalog }
import ./loader
import ./plan { Plan }

// The work for an order that `is_huge`, which takes about half a second. README.md gives this
// limit.
const max_work = 20_000_000

type Leftovers {
  plan: Plan,
  catalog: read Catalog,
  lines: List<Size>,  // the largest first
  work_left: Int?,    // none if there's no limit
}

// Whether to load just the firm ones, or all that were ordered.
type Goal = firm | all

pub fn load(take plan: Plan, catalog: Catalog) -> Plan {
  var lines: List<Size> = List.filled_by(catalog.lines.size, line => line)
  lines.sort_by(line => -catalog.lines[line].totals.volume)
  work_left: Int? = if is_huge(plan, catalog) { max_work } else { none }

  var leftovers = Leftovers { plan, catalog, lines, work_left }
  for goal in [Goal.firm, :all] {
    for index in 0..leftovers.plan.stacks.size { leftovers.fill(index, goal) }
  }

  leftovers.plan
}

// Whether it has hundreds of kinds of carton and set, or thousands of small cartons.
fn is_huge(plan: Plan, catalog: Catalog) -> Bool {
  sets = catalog.lines.count(line => line.item is :set(_))
  kinds = catalog.pieces.sum(piece => piece.cartons) + sets
  cartons = catalog.lines.sum(line => line.quantity * line.totals.cartons)
  kinds >= 200 or (cartons >= 2000 and plan.stacks.any(stack => stack.placements.size > 1000))
}

// Goes round the lines until none finds room in this container, since one that goes in may give
// another a place to stand.
fn Leftovers.fill(edit self, index: Size, goal: Goal) {
  var turn = 0, refused = 0
  while refused < @lines.size {
    if @add(index, @lines[turn % @lines.size], goal) {
      refused = 0

      // allow(may-not-terminate): a fill of the firm ones doesn't recurse.
      if goal is :all { @fill(index, :firm) }
    } else {
      refused += 1
    }

    turn += 1
  }
}

// Returns whether any went in.
fn Leftovers.add(edit self, index: Size, line: Size, goal: Goal) -> Bool {
  (ordered, stack) = (@catalog.lines[line], @plan.stacks[index])
  wanted = (if goal is :firm { ordered.firm } else { ordered.quantity }) - @plan.loaded(line)
  if wanted <= 0 or ordered.totals.volume > stack.free_volume() { return false }

  if edit @work_left is some(left) {
    work = ordered.totals.cartons * (stack.placements.size + 100).pow(2)
    if work > left { return false }
    left -= work
  }

  gain = loader.load(stack.container, stack.in_sequence(), index, @catalog, line, wanted)
  if gain.count == 0 { return false }
  @plan.stacks[index] = Frozen.of(gain.stack)
  @plan.counts[index].edit_value(counts => counts[line] += gain.count)
  true
}
