// The top-up that ends a search. It loads what was left behind, wherever `fit` would find room.
import ./catalog { Catalog }
import ./loader
import ./plan { Plan }

// README.md gives these limits. An order is huge if it has so many kinds of carton and sets, or so
// many cartons of which more than `crowded_cartons` are in one container.
const huge_kinds = 200
const huge_cartons = 2000
const crowded_cartons = 1000

// The work for a huge order, which takes about half a second.
const max_work = 20_000_000

// Even an empty container takes work, so each counts as holding this many more cartons.
const overhead_cartons = 100

type Leftovers {
  plan: Plan,
  catalog: read Catalog,
  lines: List<Size>,  // the largest first
  work_left: Int?,    // none if there's no limit
}

// Whether to load just the firm ones, or all that were ordered.
type Goal = firm | all

pub fn top_up(take plan: Plan, catalog: Catalog) -> Plan {
  var lines: List<Size> = List.filled_by(catalog.lines.size, line => line)
  lines.sort_by(line => -catalog.lines[line].totals.volume)
  work_left: Int? = if is_huge(plan, catalog) { max_work } else { none }

  var leftovers = Leftovers { plan, catalog, lines, work_left }
  for index in 0..leftovers.plan.stacks.size { leftovers.fill_with_firm(index) }
  for index in 0..leftovers.plan.stacks.size { leftovers.fill_with_rest(index) }
  leftovers.plan
}

fn is_huge(plan: Plan, catalog: Catalog) -> Bool {
  sets = catalog.lines.count(line => line.item is :set(_))
  kinds = catalog.pieces.sum(piece => piece.cartons) + sets
  cartons = catalog.lines.sum(line => line.quantity * line.totals.cartons)
  is_crowded = plan.stacks.any(stack => stack.placements.size > crowded_cartons)
  kinds >= huge_kinds or (cartons >= huge_cartons and is_crowded)
}

// Goes round the lines until none finds room in this container, since one that goes in may give
// another a place to stand.
fn Leftovers.fill_with_firm(edit self, index: Size) {
  var turn = 0
  while @add_next(index, :firm, edit turn) {}
}

// The same for all that were ordered. The firm ones get the first chance at each new place.
fn Leftovers.fill_with_rest(edit self, index: Size) {
  var turn = 0
  while @add_next(index, :all, edit turn) { @fill_with_firm(index) }
}

// Tries the lines from `turn` on, until one finds room. Returns false after a round without any.
fn Leftovers.add_next(edit self, index: Size, goal: Goal, edit turn: Int) -> Bool {
  for _ in 0..@lines.size {
    line = @lines[turn % @lines.size]
    turn += 1
    if @add(index, line, goal) { return true }
  }

  false
}

// Returns whether any went in.
fn Leftovers.add(edit self, index: Size, line: Size, goal: Goal) -> Bool {
  (ordered, stack) = (@catalog.lines[line], @plan.stacks[index])
  wanted = (if goal is :firm { ordered.firm } else { ordered.quantity }) - @plan.loaded(line)
  if wanted <= 0 or ordered.totals.volume > stack.free_volume() { return false }

  if edit @work_left is some(left) {
    work = ordered.totals.cartons * (stack.placements.size + overhead_cartons).pow(2)
    if work > left { return false }
    left -= work
  }

  gain = loader.load(stack.container, stack.in_sequence(), index, @catalog, line, wanted)
  if gain.count == 0 { return false }
  @plan.stacks[index] = Frozen.of(gain.stack)
  @plan.counts[index].edit_value(counts => counts[line] += gain.count)
  true
}
