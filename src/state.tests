import ./fixtures { four_size_chart, report }

fn shop() -> State {
  var state = State {}
  state.set_chart("shirt", four_size_chart)
  _ = state.record(report("ann", "M", :too_small))
  state
}

// Returns the counts for small, true to size and large.
fn State.counts(self, shopper: Name? = none, name: Name = "shirt") -> (Int, Int, Int) {
  tally = @tally(name, @garment(name) else panic("no such garment"), shopper)
  (tally.small, tally.true_to_size, tally.large)
}

test "a buyer counts once for a garment, by their latest verdict" {
  var state = shop()
  _ = state.record(report("ann", "M", :too_small))
  _ = state.record(report("bo", "M", :kept))
  expect state.counts() == (1, 1, 0)

  _ = state.record(report("ann", "S", :kept))
  expect state.counts() == (0, 1, 1)
}

test "a return for another reason neither adds a verdict nor takes one away" {
  var state = shop()
  expect state.record(report(each("ann", "bo"), "M", :other_return)) is none
  expect state.counts() == (1, 0, 0)
}

test "a tally leaves out the shopper, and other garments" {
  var state = shop()
  state.set_chart("shirt2", four_size_chart)
  expect state.counts(shopper: "ann") == (0, 0, 0)
  expect state.counts(shopper: "bo") == (1, 0, 0)
  expect state.counts(shopper: "ann", name: "shirt2") == (0, 0, 0)
}

test "verdicts last until the chart changes" {
  var state = shop()
  state.set_chart("shirt", four_size_chart)
  state.set_stock("shirt", "M", true)
  expect state.counts() == (1, 0, 0)

  state.set_chart("shirt", Chart { ..four_size_chart, sizes: ["XS", "S", "M", "L"] })
  expect state.counts() == (0, 0, 0)
  expect state.counts(shopper: "ann") == (0, 0, 0)
  _ = state.record(report("ann", "S", :kept))
  expect state.counts() == (0, 1, 0)
}
