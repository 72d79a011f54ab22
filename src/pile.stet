// A container's cartons and what rests on what, for taking extra pieces or sets back out. A carton
// only comes out with all that's on it, so the rest still keep the rules. Like cartons can stand in
// for each other, so any of the right kinds will do.
import ./cargo { Placement }
import ./order { Container }
import ./stack { Stack }

// A search for cartons to take out gives up after this many steps, in a fraction of a second.
const max_work = 30_000_000

pub type Pile {
  container: Container,
  placements: List<Placement>,  // in the order of loading
  kinds: List<Size?>,           // each one's index into `shares`, or none if it isn't extra
  on_top: List<List<Size>>,     // the cartons that rest on each
  shares: List<Int>,            // how many of each kind of carton one piece or set has
}

type Fate = undecided | stays | goes

// `owed` is how many more of each kind have to go.
data Removal { fates: List<Fate>, owed: List<Int> }

// The stack's cartons are extra, except for those that were there `before`. `cartons` has the piece
// and the carton index of each in one piece or set.
pub fn Pile.new(stack: Stack, before: [Placement], cartons: [(Size, Size)]) -> Pile {
  (placements, kinds) = (stack.in_sequence(), Set.of(cartons).keys())
  fixed = Set.of(before.map(placement => placement.box))
  var on_top = List.filled(placements.size, List<Size>())
  for index, upper in placements {
    for at, lower in placements[..index] {
      if upper.box.contact_with(lower.box) > 0 { on_top[at].push(index) }
    }
  }

  Pile {
    container: stack.container,
    kinds: placements.map(placement => {
      if fixed.has(placement.box) { none } else { kinds.find((placement.piece, placement.carton)) }
    }),
    placements,
    on_top,
    shares: kinds.map(kind => cartons.count(each => each == kind)),
  }
}

// How many can be taken out with every smaller number possible too, up to `most`.
pub fn Pile.count_removable(self, most: Int) -> Int {
  var count = 0
  while count < most and @removal_of(count + 1) is not none { count += 1 }
  count
}

// What's left when so many pieces or sets are taken out, if a way is found.
pub fn Pile.without(self, count: Int) -> Stack? {
  removal = try @removal_of(count)
  var stack = Stack.new(@container)
  for index, placement in @placements {
    if removal.fates[index] is :goes { continue }
    if not stack.add(placement, stack.floor_of(placement.box), []) {
      panic("taking cartons off the top broke a rule")
    }
  }

  stack
}

fn Pile.removal_of(self, count: Int) -> Removal? {
  var work_left = max_work
  start = Removal {
    fates: @kinds.map(kind => if kind is none { Fate.stays } else { Fate.undecided }),
    owed: @shares.map(share => share * count),
  }

  @complete(start, edit work_left)
}

// Tries both taking the next batch out and leaving its lowest carton in, so it misses no way unless
// the work runs out.
fn Pile.complete(self, take removal: Removal, edit work_left: Int) -> Removal? {
  loop {
    if @skim(copy removal) is some(done) { return done }
    work_left -= @placements.size
    batch = try @next_batch(removal, edit work_left)
    var further = copy removal
    for index in batch { @take_out(index, edit further) }

    // allow(may-not-terminate): each call has fewer cartons that are undecided, and less work left.
    if @complete(further, edit work_left) is some(done) { return done }
    removal.fates[batch[0]] = :stays
  }
}

// Takes whatever is owed from the top down, which is usually enough.
fn Pile.skim(self, take removal: Removal) -> Removal? {
  for index in reverse 0..@placements.size {
    if removal.fates[index] is :undecided
        and removal.owed[@kind_of(index)] > 0
        and @on_top[index].all(upper => removal.fates[upper] is :goes) {
      @take_out(index, edit removal)
    }
  }

  if removal.owed.all(count => count == 0) { removal } else { none }
}

// The smallest batch that frees a carton of the kind that's buried deepest. Returns none if too few
// of some kind can be freed.
fn Pile.next_batch(self, removal: Removal, edit work_left: Int) -> List<Size>? {
  var batches = List.filled(@shares.size, List<List<Size>>())
  for index, fate in removal.fates {
    if fate is :undecided and @batch_on(index, removal, edit work_left) is some(batch) {
      batches[@kind_of(index)].push(batch)
    }
  }

  var next = List<Size>(), deepest = 0
  for kind, owed in removal.owed {
    if owed == 0 { continue }
    batches[kind].sort_by_int(batch => batch.size)
    depth = (try batches[kind].get(owed - 1)).size
    if depth > deepest { (next, deepest) = (batches[kind][0], depth) }
  }

  next
}

// This carton and all that would have to go with it, or none if they may not.
fn Pile.batch_on(self, lowest: Size, removal: Removal, edit work_left: Int) -> List<Size>? {
  var batch: List<Size> = [lowest], done = 0
  while done < batch.size {
    index = batch[done]
    work_left -= batch.size * (1 + @on_top[index].size)
    if work_left <= 0 or removal.fates[index] is :stays { return none }
    if batch.count(each => @kinds[each] == @kinds[index]) > removal.owed[@kind_of(index)] {
      return none
    }

    for upper in @on_top[index] {
      if removal.fates[upper] is not :goes { batch.push_unique(upper) }
    }

    done += 1
  }

  batch
}

fn Pile.take_out(self, index: Size, edit removal: Removal) {
  removal.fates[index] = :goes
  removal.owed[@kind_of(index)] -= 1
}

fn Pile.kind_of(self, index: Size) -> Size { @kinds[index] else panic("it isn't extra") }
