// A cargo that's being built, a carton at a time. It keeps the loads and the loading sequence up to
// date, and refuses a carton that would break a rule.
import ./cargo { Cargo, Placement, SetIndex, reach_of, volume_of }
import ./geometry { Area, Cuboid }
import ./order { Container }

pub type Stack {
  pub readonly container: Container,

  // These are in the order in which they were added.
  pub readonly placements: List<Placement> = [],
  pub readonly weight: Int = 0,
  pub readonly volume: Int = 0,
  footings: List<Footing> = [],  // one for each placement
  tops: List<u16> = [],          // each placement's top, where it's quick to scan
  contacts: List<Contact> = [],
  sequence: List<Size> = [],  // indexes of placements, in the order of loading
}
  claim @volume == volume_of(@placements)
  claim is_permutation(@sequence, indexes(@placements.size))

spec fn indexes(count: Size) -> [Size] {
  claim result.size == count and every i in 0..count { result[i] == i }

  if count == 0 { [] } else { indexes(count - 1) + [count - 1] }
}

// What a carton rests on. `start` and `end` are a range of the Stack's contacts.
data Footing { start: Size, end: Size, area: Int }
data Contact { lower: Size, area: Area }

// A change to the load on a carton.
data Burden { index: Size, top: Int, weight: Int }

pub fn Stack.new(container: Container) -> Stack { Stack { container } }

// Returns the indexes of the cartons whose tops are part of this region's floor.
pub fn Stack.floor_of(self, region: Cuboid) -> List<Size> {
  var floor = List<Size>()
  if region.z == 0 { return floor }
  for index, top in @tops {
    if top == region.z and region.contact_with(@placements[index].box) > 0 { floor.push(index) }
  }

  floor
}

// Returns the indexes of the cartons that overhang this box and would rest on it.
pub fn Stack.ceiling_of(self, box: Cuboid) -> List<Size> {
  var ceiling = List<Size>()
  for index, upper in @placements {
    if upper.box.contact_with(box) > 0 { ceiling.push(index) }
  }

  ceiling
}

// Adds a carton, or returns false and changes nothing. `floor` has to include every carton that it
// would rest on. `ceiling` is its `ceiling_of`, or is empty if it isn't to prop up an overhang.
pub fn Stack.add(edit self, placement: Placement, floor: [Size], ceiling: [Size]) -> Bool {
  box = placement.box
  if @weight + placement.weight > @container.payload { return false }
  if not geometry.inside_of(@container).contains(box) { return false }

  area = floor.sum(lower => box.contact_with(@placements[lower].box))
  if box.z > 0 and 100 * area < placement.min_support * box.base_area() { return false }

  var contacts = List<Contact>()
  for lower in floor {
    touching = box.contact_with(@placements[lower].box)
    if touching > 0 { contacts.push(Contact { lower, area: touching }) }
  }

  var pending = List<Burden>()
  load = ceiling.sum(upper => @shift_weight(upper, box, edit pending))
  if load > placement.max_load { return false }

  pass_down(edit pending, box.z, contacts, area, 0, placement.weight + load)
  burdens = @spread(pending) else return false
  turn = @make_turn_for(box, may_prop: not ceiling.is_empty()) else return false

  for burden in burdens {
    invariant @volume == volume_of(@placements)

    @placements[burden.index].load += burden.weight
  }

  for upper in ceiling {
    was = @footings[upper]
    prop = Contact { lower: @placements.size, area: @placements[upper].box.contact_with(box) }
    @footings[upper] = add_footing(edit @contacts, @contacts[was.start..was.end] + [prop])
  }

  @sequence.insert(turn, @placements.size)
  @placements.push(Placement { ..placement, load })
  @footings.push(add_footing(edit @contacts, contacts))
  @tops.push(u16(box.top()))
  @weight += placement.weight
  @volume += box.volume()
  true
}

// Returns false if the carton would break a rule wherever it slid within `reach`, which is empty
// room with the carton in its first corner. What it would take from an overhang is only estimated.
// This may change the sequence to another that works.
pub fn Stack.might_take(edit self, placement: Placement, reach: Cuboid, floor: [Size]) -> Bool {
  box = placement.box
  most = floor.sum(lower => reach.contact_with(@placements[lower].box))
  if box.z > 0 and 100 * most < placement.min_support * box.base_area() { return false }

  // This part is filled wherever the carton is.
  core = box.shared_with(Cuboid {
    ..box,
    x: reach.end_x() - box.length,
    y: reach.end_y() - box.width,
  }) else return true

  var pending = List<Burden>()
  load = @ceiling_of(core).sum(upper => @shift_weight(upper, core, edit pending))
  for lower in floor {
    least = core.contact_with(@placements[lower].box)
    if least == 0 { continue }
    elsewhere = most - reach.contact_with(@placements[lower].box)
    weight = cargo.share_of(placement.weight + load, least, min(least + elsewhere, box.base_area()))
    add_burden(edit pending, Burden { index: lower, top: box.z, weight })
  }

  load <= placement.max_load
    and @spread(pending) is not none
    and @make_turn_for(core, may_prop: true) is not none
}

fn add_footing(edit all: List<Contact>, contacts: [Contact]) -> Footing {
  start = all.size
  all.extend(contacts)
  Footing { start, end: all.size, area: contacts.sum(contact => contact.area) }
}

pub fn Stack.fill_percent(self) -> Int { 100 * @volume / geometry.inside_of(@container).volume() }

pub fn Stack.free_volume(self) -> Int { geometry.inside_of(@container).volume() - @volume }

pub fn Stack.in_sequence(self) -> List<Placement> {
  claim is_permutation(result, @placements)

  // Looking up each index once, in any order, gives each placement once.
  proof permutation_map(@sequence, indexes(@placements.size), index => @placements[index])
  prove indexes(@placements.size).map(index => @placements[index]) == @placements
  @sequence.map(index => @placements[index])
}

// In the order of loading, gives each carton that wasn't there `before` to the next set that's
// waiting for its piece and carton.
pub fn Stack.assign_sets(
  edit self,
  before: [Placement],
  edit waiting: Map<(Size, Size), Deque<SetIndex>>,
) {
  claim @container == old @container and @placements.size == old @placements.size
  claim every i in 0..@placements.size { @placements[i].box == (old @placements)[i].box }

  settled = Set.of(before.map(placement => placement.box))
  for index in @sequence {
    edit placement = @placements[index]
    if settled.has(placement.box) { continue }
    edit sets = waiting.get((placement.piece, placement.carton)) else continue
    placement.loaded_set = sets.pop_front()
  }
}

pub fn Stack.to_cargo(self) -> Cargo {
  claim result.container == @container and is_permutation(result.placements, @placements)

  cargo.check(@container, @in_sequence()) else panic("the packer built a cargo that breaks a rule")
}

// Returns the weight that an overhang would put on a new box, and takes it off its other bearers.
fn Stack.shift_weight(self, index: Size, box: Cuboid, edit pending: List<Burden>) -> Int {
  (upper, footing) = (@placements[index], @footings[index])
  weight = upper.weight + upper.load
  touching = upper.box.contact_with(box)
  for contact in @contacts[footing.start..footing.end] {
    change = cargo.share_of(weight, contact.area, footing.area + touching)
      - cargo.share_of(weight, contact.area, footing.area)
    add_burden(edit pending, Burden { index: contact.lower, top: upper.box.z, weight: change })
  }

  cargo.share_of(weight, touching, footing.area + touching)
}

// Returns these burdens and those that they cause further down, or none if one would crush a
// carton.
fn Stack.spread(self, take pending: List<Burden>) -> List<Burden>? {
  var settled = List<Burden>()

  // The highest carton goes first, so each has all of its burden before it passes that on.
  while pending.find_max_by(burden => burden.top) is some(highest) {
    burden = pending.swap_remove(highest)
    bearer = @placements[burden.index]
    if bearer.load + burden.weight > bearer.max_load { return none }

    footing = @footings[burden.index]
    before = bearer.weight + bearer.load
    pass_down(
      edit pending,
      bearer.box.z,
      @contacts[footing.start..footing.end],
      footing.area,
      before,
      before + burden.weight,
    )
    settled.push(burden)
  }

  settled
}

// Shares out a change in the weight that's on these contacts, which are at the height `top`.
fn pass_down(
  edit pending: List<Burden>,
  top: Int,
  contacts: [Contact],
  area: Int,
  before: Int,
  after: Int,
) {
  for contact in contacts {
    weight = cargo.share_of(after, contact.area, area) - cargo.share_of(before, contact.area, area)
    add_burden(edit pending, Burden { index: contact.lower, top, weight })
  }
}

fn add_burden(edit pending: List<Burden>, burden: Burden) {
  if pending.find_where(each => each.index == burden.index) is some(at) {
    pending[at].weight += burden.weight
  } else if burden.weight != 0 {
    pending.push(burden)
  }
}

// Returns where in the sequence a new box can go, after putting off the cartons that would be in
// its way. Returns none, and changes nothing, if its place is taken or no sequence would work.
fn Stack.make_turn_for(edit self, box: Cuboid, may_prop: Bool) -> Size? {
  var earliest: Size = 0, latest: Size = @sequence.size
  for turn, index in @sequence {
    other = @placements[index].box
    if other.overlaps(box) { return none }
    if other.must_precede(box) { earliest = turn + 1 }
    if box.must_precede(other) {
      if not may_prop and other.contact_with(box) > 0 { return none }
      latest = min(latest, turn)
    }
  }

  if earliest > latest { return @put_off_followers(box, latest, earliest) }

  // Where there's a choice, the crew works from the front wall to the door.
  var turn = earliest
  while turn < latest and @placements[@sequence[turn]].box.x <= box.x { turn += 1 }
  turn
}

// Within `start..end` of the sequence, moves the cartons that have to follow `box` after the rest,
// and returns the first one's turn. Returns none if one of them also has to precede it.
fn Stack.put_off_followers(edit self, box: Cuboid, start: Size, end: Size) -> Size? {
  var leaders = List<Size>(), followers = List<Size>()
  for at, index in @sequence[start..end] {
    invariant is_permutation(leaders + followers, @sequence[start..start + at])

    other = @placements[index].box
    if box.must_precede(other) or followers.any(each => @placements[each].box.must_precede(other)) {
      if other.must_precede(box) { return none }
      followers.push(index)
    } else {
      leaders.push(index)
    }
  }

  @sequence[start..end].copy_from(leaders + followers)
  start + leaders.size
}
