import ./inspector
import ./samples
import ./search { Search }

test "the crew can load what a report says, and finds every piece whole or listed" (seed: u32) {
  order = samples.random_order(seed)
  inspector.inspect(order, of(Search.new(order, seed).after(4).best()))
}
