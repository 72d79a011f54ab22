// Looks for better and better arrangements of an order. Each try unloads part of a container and
// packs it again in a random style, and is kept unless it's worse.
import random { Rng }
import ./arrangement { Arrangement }
import ./cargo { Placement }
import ./catalog { Catalog }
import ./hold { Hold }
import ./order { Order }
import ./packer { Style }
import ./ranking { Score, fills_of, is_score, score_of, stack_fills, used_count }
import ./stack { Stack }

pub type Search {
  pub readonly order: Order,
  catalog: Catalog,
  rng: Rng,
  stacks: List<Frozen<Stack>>,  // one for each container, which the next try starts from

  // The first to have this score. Later ties help the search along, but no client is sent them.
  best_stacks: List<Frozen<Stack>>,
  pub readonly score: Score,
  pub readonly tries: Int = 0,
}
  claim is_score(@score, stack_fills(@best_stacks))

// The same order and seed always give the same tries.
pub fn Search.new(take order: Order, seed: Int) -> Search {
  claim identical(result.order, order) and result.tries == 0

  stacks = order.containers.map(container => Frozen.of(Stack.new(container)))
  Search {
    catalog: Catalog.new(order.pieces),
    order,
    rng: random.new(seed),
    score: score_of(stacks),
    best_stacks: stacks,
    stacks,
  }
}

pub fn Search.after(self, tries: Int) -> Search {
  claim identical(result.order, @order) and result.tries == @tries + max(tries, 0)
  claim result.score >= @score

  // So what a client was last sent doesn't depend on how the tries were split into turns.
  claim result.score > @score or result.best() == @best()

  var next = self
  for _ in 0..tries { next.try_once() }
  next
}

fn Search.try_once(edit self) {
  claim @score >= old @score
  claim @score > old @score or identical(@best_stacks, old @best_stacks)

  proposal = if @tries == 0 { @pack_all() } else { @repack_some() }
  score = score_of(proposal)
  if score > @score { @best_stacks = proposal }
  if score >= @score { (@stacks, @score) = (proposal, score) }
  @tries += 1
}

pub fn Search.best(self) -> Arrangement {
  claim identical(result.order, @order) and is_score(@score, fills_of(result))

  cargoes = @best_stacks.map(stack => stack.to_cargo())
  prove every i in 0..cargoes.size {
    ranking.fill_of(cargoes[i].container, cargoes[i].placements) == stack_fills(@best_stacks)[i]
  } by {
    ranking.sequence_is_ignored(
      cargoes[i].container,
      cargoes[i].placements,
      @best_stacks[i].placements,
    )
  }

  arrangement.check(@order, cargoes)
    else panic("the search split a piece, or loaded one that wasn't ordered")
}

fn Search.pack_all(edit self) -> List<Frozen<Stack>> {
  var stacks = @stacks
  for index in 0..stacks.size { @repack(edit stacks, index, [], Style { fill_percent: 80 }) }
  stacks
}

fn Search.repack_some(edit self) -> List<Frozen<Stack>> {
  var stacks = @stacks
  used = used_count(stacks)
  index = @rng.below(if @rng.chance(0.1) { stacks.size } else { max(used, 1) })
  before = stacks[index]

  // Emptying a later container too lets its pieces move forward.
  later = if index + 1 < used and @rng.chance(0.5) {
    @rng.between(index + 1, used - 1)
  } else {
    index
  }

  stacks[later] = Frozen.of(Stack.new(@order.containers[later]))

  // Aiming a little above the last fill works best, but would never let in a very large piece.
  usual_percent = max(before.fill_percent(), 50) + @rng.between(-3, 10)
  fill_percent = if @rng.chance(0.05) { 100 } else { usual_percent }
  @repack(
    edit stacks,
    index,
    part_to_keep(before, edit @rng),
    Style.random(edit @rng, fill_percent),
  )
  if later != index {
    @repack(edit stacks, later, [], Style.random(edit @rng, fill_percent))
  }

  stacks
}

// Packs one container with the pieces that the others don't hold.
fn Search.repack(
  edit self,
  edit stacks: [Frozen<Stack>],
  index: Size,
  kept: [Placement],
  style: Style,
) {
  var limits: List<Int> = @order.pieces.map(piece => piece.quantity)
  for other, stack in stacks {
    if other == index { continue }
    for placement in stack.placements {
      if placement.carton == 0 { limits[placement.piece] -= 1 }
    }
  }

  empty = Hold.new(@order.containers[index], @catalog.shapes)
  stacks[index] = Frozen.of(packer.pack(empty, kept, @catalog, limits, style, edit @rng).hold.stack)
}

// Keeps nothing, or what's in front of some point, or what's below some level.
fn part_to_keep(stack: Stack, edit rng: Rng) -> List<Placement> {
  placements = stack.in_sequence()
  mark = (rng.choice(placements) else return []).box
  match rng.below(10) {
    0 => []
    1 | 2 =>
      placements.filter(placement => placement.box.top() <= mark.top() and placement.box != mark)
    else => placements.filter(placement => placement.box.x < mark.x)
  }
}
