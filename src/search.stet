// Looks for better and better arrangements of an order. Each try unloads part of a container and
// packs it again in a random style, and is kept unless it's worse. Some move its pieces to others.
// turns.stet decides how many tries to make, and leftovers.stet has the top-up that follows them.
import random { Rng }
import ./arrangement { Arrangement, LoadedSet }
import ./cargo { Cargo, Placement }
import ./catalog { Catalog }
import ./hold { Hold }
import ./labels
import ./leftovers
import ./order { Order }
import ./packer { Style }
import ./plan { Plan }
import ./ranking { Score, is_score, is_score_of, score_of, stack_fills, used_count }
import ./stack { Stack }
import ./tally { Demand }

// The odds of a try's choices. Any would give safe arrangements, but changing one, or the order in
// which they're drawn, changes what every seed gives.

// For `repack_some`:
const any_container_odds = 0.1  // An unused container may suit what's left better.
const empty_later_odds = 0.5    // Emptying a later container too lets its pieces move forward.
const aim_full_odds = 0.05      // The usual aim would never let in a very large piece.

// Aiming a little above the container's last fill works best. One that held little is taken to have
// been half full, so that it needn't creep up from nothing.
const least_fill_percent = 50
const aim_below_percent = 3
const aim_above_percent = 10

// For `make_way`:
const make_way_odds = 0.1        // README.md gives this as one try in ten.
const emptiest_first_odds = 0.7  // The emptiest container is likeliest to take the pieces.
const keep_other_odds = 0.5      // Keeping all it holds loses nothing, but leaves less room.
const last_offer_odds = 0.4      // Each further container is more work, and may be packed worse.
const start_empty_odds = 0.5     // What was left behind may need the place of what is kept.

// For `repack`. Packing the firm ones first gets more of them in, but mixing them with the rest
// fills better. So it's usual while a firm one is missing, and rare once they're all in.
const firm_first_odds_if_missing = 0.7
const firm_first_odds_if_loaded = 0.05

// The first try promises only this much of each container, so that what it begins can be finished.
const first_fill_percent = 80

pub type Search {
  pub readonly order: Order,
  catalog: Catalog,
  rng: Rng,
  plan: Plan,  // what the next try starts from

  // The first to have this score. Later ties help the search along, but no client is sent them.
  best_plan: Plan,
  pub readonly score: Score,
  pub readonly tries: Int = 0,
}
  claim is_score(@score, stack_fills(@best_plan.stacks))

// The same order and seed always give the same tries.
pub fn Search.new(take order: Order, seed: Int) -> Search {
  claim identical(result.order, order) and result.tries == 0

  catalog = Catalog.new(order.pieces, order.sets)
  plan = Plan {
    stacks: order.containers.map(container => Frozen.of(Stack.new(container))),
    counts: List.filled(order.containers.size, Frozen.of(List.filled(catalog.lines.size, 0))),
  }

  Search {
    catalog,
    order,
    rng: random.new(seed),
    score: score_of(plan.stacks, 0),
    best_plan: plan,
    plan,
  }
}

pub fn Search.after(self, tries: Int) -> Search {
  claim identical(result.order, @order) and result.tries == @tries + max(tries, 0)
  claim result.score >= @score

  // So what a client was last sent doesn't depend on how the tries were split into turns.
  claim result.score > @score or result.best() == @best()

  var next = self
  for _ in 0..tries { next.try_once() }
  next
}

fn Search.try_once(edit self) {
  claim @score >= old @score
  claim @score > old @score or identical(@best_plan, old @best_plan)

  proposal = if @tries == 0 {
    @pack_all()
  } else if @needed_container() is some(index) {
    @make_way(index)
  } else {
    @repack_some()
  }

  @consider(proposal)
  @tries += 1
}

// The search with its best arrangement topped up from what's left behind. That isn't a try, and
// depends on nothing but that arrangement, so a search that's repeated ends the same way.
pub fn Search.topped_up(self) -> Search {
  claim identical(result.order, @order) and result.tries == @tries and result.score >= @score

  var next = self
  next.consider(leftovers.top_up(@best_plan, @catalog))
  next
}

fn Search.consider(edit self, take proposal: Plan) {
  score = score_of(proposal.stacks, proposal.firm_volume(@catalog))
  if score > @score { @best_plan = proposal }
  if score >= @score { (@plan, @score) = (proposal, score) }
}

pub fn Search.best(self) -> Arrangement {
  claim identical(result.order, @order) and is_score_of(@score, result)

  var cargoes = List<Cargo>(), loaded_sets = List<LoadedSet>()
  for i, stack in @best_plan.stacks {
    cargoes.push(labels.to_cargo(stack, [], @best_plan.counts[i], @catalog, i, edit loaded_sets))
  }

  best = arrangement.check(@order, cargoes, loaded_sets)
    else panic("the search split a piece or a set, or loaded one that wasn't ordered")
  if ranking.firm_volume(best) != @score.firm_volume { panic("the search miscounted what's firm") }
  best
}

fn Search.pack_all(edit self) -> Plan {
  var plan = @plan
  for index in 0..plan.stacks.size {
    @repack(edit plan, index, [], Style { fill_percent: first_fill_percent })
  }

  plan
}

// The usual try, which packs part of one container again.
fn Search.repack_some(edit self) -> Plan {
  var plan = @plan

  // What's firm may need some other container's room, even an empty one's.
  used = if plan.lacks_firm(@catalog) { plan.stacks.size } else { used_count(plan.stacks) }
  index = @rng.below(if @rng.chance(any_container_odds) { plan.stacks.size } else { max(used, 1) })
  before = plan.stacks[index]

  later = if index + 1 < used and @rng.chance(empty_later_odds) {
    @rng.between(index + 1, used - 1)
  } else {
    index
  }

  if later != index { plan.unload(later) }

  usual_percent = max(before.fill_percent(), least_fill_percent)
    + @rng.between(-aim_below_percent, aim_above_percent)
  fill_percent = if @rng.chance(aim_full_odds) { 100 } else { usual_percent }
  @repack(edit plan, index, part_to_keep(before, edit @rng), Style.random(edit @rng, fill_percent))
  if later != index {
    @repack(edit plan, later, [], Style.random(edit @rng, fill_percent))
  }

  plan
}

// Now and then, picks a container that could take something that's left behind.
fn Search.needed_container(edit self) -> Size? {
  if @plan.stacks.size == 1 { return none }
  left =
    indexes(@catalog.lines.size).filter(line => @plan.loaded(line) < @catalog.lines[line].quantity)
  if left.is_empty() or not @rng.chance(make_way_odds) { return none }
  line = try @rng.choice(left)
  @rng.choice(
    indexes(@plan.stacks.size).filter(index => @catalog.might_fit(line, @order.containers[index]))
  )
}

// Offers one container's pieces to some of the others, and then packs it with what they didn't take
// and what was left behind.
fn Search.make_way(edit self, index: Size) -> Plan {
  var plan = @plan
  plan.unload(index)

  var others = indexes(plan.stacks.size).filter(other => other != index)
  @rng.shuffle(edit others)
  if @rng.chance(emptiest_first_odds) { others.sort_by(other => -plan.stacks[other].free_volume()) }
  for other in others {
    stack = plan.stacks[other]
    kept = if @rng.chance(keep_other_odds) {
      stack.in_sequence()
    } else {
      part_to_keep(stack, edit @rng)
    }

    @repack(edit plan, other, kept, Style.random(edit @rng, 100))
    if @rng.chance(last_offer_odds) { break }
  }

  // Whatever is still its own may stay in place.
  plan.counts[index] = Frozen.of(List.filled_by(@catalog.lines.size, line => {
    min(@plan.counts[index][line], @catalog.lines[line].quantity - plan.loaded(line))
  }))

  kept = if @rng.chance(start_empty_odds) {
    List<Placement>()
  } else {
    part_to_keep(@plan.stacks[index], edit @rng)
  }

  @repack(edit plan, index, kept, Style.random(edit @rng, 100))
  plan
}

fn indexes(count: Size) -> List<Size> { List.filled_by(count, index => index) }

// Packs one container with the pieces and sets that the others don't hold.
fn Search.repack(edit self, edit plan: Plan, index: Size, kept: [Placement], style: Style) {
  (firm, unsold) = @demands_for(plan, index)
  demands = firm + unsold
  empty = Hold.new(@order.containers[index], @catalog.shapes)
  packed = if firm.is_empty() {
    packer.pack(empty, kept, @catalog, demands, style, edit @rng)
  } else if @puts_firm_first(plan) {
    packer.pack_firm_first(empty, kept, @catalog, demands, firm.size, style, edit @rng)
  } else {
    // The firm ones are all owed from the start, so any urgency would put them first again.
    packer.pack(empty, kept, @catalog, demands, Style { ..style, urgency: 1.0 }, edit @rng)
  }

  var counts = List.filled(@catalog.lines.size, 0)
  for i, demand in demands { counts[demand.line] += packed.loaded[i] }
  plan.counts[index] = Frozen.of(counts)
  plan.stacks[index] = Frozen.of(packed.hold.stack)
}

fn Search.puts_firm_first(edit self, plan: Plan) -> Bool {
  if @tries == 0 { return true }
  is_missing = plan.lacks_firm(@catalog)
  @rng.chance(if is_missing { firm_first_odds_if_missing } else { firm_first_odds_if_loaded })
}

// Returns the demands for what's firm, which reserve what the container had of it, and for the
// rest.
fn Search.demands_for(edit self, plan: Plan, index: Size) -> (List<Demand>, List<Demand>) {
  // Where lines share a piece, the first gets it. Sets begin ahead, since loose pieces are easier
  // to fit in afterward.
  var lines = List.filled_by(@catalog.lines.size, line => line)
  if not @order.sets.is_empty() {
    if @tries == 0 {
      lines.sort_by(line => @catalog.lines[line].item is :piece(_))
    } else {
      @rng.shuffle(edit lines)
    }
  }

  var firm = List<Demand>(), unsold = List<Demand>()
  for line in lines {
    held = plan.counts[index][line]
    elsewhere = plan.loaded(line) - held
    sold = max(@catalog.lines[line].firm - elsewhere, 0)
    reserved = min(held, sold)
    if sold > 0 {
      firm.push(Demand { line, limit: sold, held: reserved, reserved })
    }

    unsold.push(Demand {
      line,
      limit: @catalog.lines[line].quantity - elsewhere - sold,
      held: held - reserved,
    })
  }

  (firm, unsold)
}

// Keeps nothing one time in ten, what's below some level two times, and otherwise what's in front
// of some point, since a container is mostly packed from the front wall on.
fn part_to_keep(stack: Stack, edit rng: Rng) -> List<Placement> {
  placements = stack.in_sequence()
  mark = (rng.choice(placements) else return []).box
  match rng.below(10) {
    0 => []
    1 | 2 =>
      placements.filter(placement => placement.box.top() <= mark.top() and placement.box != mark)
    else => placements.filter(placement => placement.box.x < mark.x)
  }
}
