// An arrangement as a search works on it, before its cartons are given to sets.
import ./catalog { Catalog }
import ./stack { Stack }

// Each container's cartons, and how many of each of the catalog's lines they make up.
pub data Plan { stacks: List<Frozen<Stack>>, counts: List<Frozen<List<Int>>> }

pub fn Plan.unload(edit self, index: Size) {
  @stacks[index] = Frozen.of(Stack.new(@stacks[index].container))
  @counts[index] = Frozen.of(List.filled(@counts[index].size, 0))
}

pub fn Plan.loaded(self, line: Size) -> Int { @counts.sum(counts => counts[line]) }

pub fn Plan.lacks_firm(self, catalog: Catalog) -> Bool {
  for index, line in catalog.lines {
    if line.firm > 0 and @loaded(index) < line.firm { return true }
  }

  false
}

pub fn Plan.firm_volume(self, catalog: Catalog) -> Int {
  var volume = 0
  for index, line in catalog.lines {
    if line.firm > 0 {
      volume += min(line.firm, @loaded(index)) * line.totals.volume
    }
  }

  volume
}
