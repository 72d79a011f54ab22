import ./inspector
import ./samples
import ./search { Search }

test "the crew can load what a report says, and finds every piece whole or listed" (seed: u32) {
  order = samples.random_order(seed)
  var run = Search.new(order, seed)
  for _ in 0..4 { run.try_once() }
  inspector.inspect(order, of(run.best()))
}
