// Says which set each carton belongs to. The packer only counts cartons, since like ones can stand
// in for each other.
import ./arrangement { LoadedSet }
import ./cargo { Cargo, Placement, SetIndex }
import ./catalog { Catalog }
import ./ranking { fill_of }
import ./stack { Stack }

// Apart from those that were there `before`, the stack's cartons make up `counts` of each of the
// catalog's lines. This adds the sets among those to `loaded_sets`. The first cartons that the crew
// loads go to the first set.
pub fn to_cargo(
  stack: Stack,
  before: [Placement],
  counts: [Int],
  catalog: Catalog,
  container: Size,
  edit loaded_sets: List<LoadedSet>,
) -> Cargo {
  claim fill_of(result.container, result.placements) == fill_of(stack.container, stack.placements)

  var waiting = Map<(Size, Size), Deque<SetIndex>>()
  for line, count in counts {
    :set(set) = catalog.lines[line].item else continue
    for _ in 0..count {
      for (piece, carton) in catalog.cartons_of(line) {
        waiting.get_or_insert((piece, carton), Deque()).push_back(loaded_sets.size)
      }

      loaded_sets.push(LoadedSet { set, container })
    }
  }

  var labeled = copy stack
  labeled.assign_sets(before, edit waiting)
  labeled.to_cargo()
}
