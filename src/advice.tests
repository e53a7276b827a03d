import ./chart { Millimeters }
import ./fixtures { four_size_chart }
import ./shopper { Outcome }

const shirt = Garment { chart: four_size_chart }

const runs_small = Tally { small: 5, true_to_size: 0, large: 0 }
const runs_true = Tally { small: 0, true_to_size: 5, large: 0 }
const runs_large = Tally { small: 0, true_to_size: 0, large: 5 }

// The chart gives the default chest an M.
fn answer(history: [(Name, Outcome)], chest: Millimeters? = 980, buyers: Tally? = none) -> Text {
  var body = Body()
  if chest is some(measured) { body["chest"] = measured }
  purchases = history.map(((size, outcome)) => Purchase { garment: "shirt", size, outcome })
  item = advise("shirt", shirt, body, purchases, buyers)
  "{item.status} {item.size else "-"} {item.evidence?.name else "-"}"
}

test "a size that was too small rules out itself and all below it" {
  expect answer([("S", :too_small)]) == "suggested M chart"
  expect answer([("M", :too_small)]) == "suggested L returned"
  expect answer([("L", :too_small), ("S", :too_small)]) == "suggested XL returned"
  expect answer([("XL", :too_small)]) == "no_size_fits - returned"
  expect answer([("S", :too_small)], chest: 700) == "suggested M returned"
}

test "a size that was too large rules out itself and all above it" {
  expect answer([("L", :too_large)]) == "suggested M chart"
  expect answer([("M", :too_large)]) == "suggested S returned"
  expect answer([("S", :too_large)]) == "no_size_fits - returned"
  expect answer([("M", :too_small), ("L", :too_large)]) == "no_size_fits - returned"
  expect answer([("L", :too_small), ("M", :too_large)]) == "no_size_fits - returned"
}

test "the size that was kept last beats the chart, and needs no measurements" {
  expect answer([("XL", :kept), ("S", :kept)]) == "suggested S kept"
  expect answer([("L", :kept)], chest: none) == "suggested L kept"
  expect answer([("38", :kept)]) == "suggested M chart"
}

test "keeping a size doesn't undo a return, whichever came first" {
  expect answer([("M", :too_small), ("M", :kept)]) == "suggested L returned"
  expect answer([("S", :kept), ("M", :too_small)]) == "suggested L returned"
  expect answer([("XL", :kept), ("M", :too_small), ("S", :kept)]) == "suggested XL kept"
}

test "a return for another reason changes nothing" {
  size: Name = each("S", "M", "XL", "38")
  expect answer([(size, :other_return)]) == "suggested M chart"
  expect answer([("S", :kept), (size, :other_return)]) == "suggested S kept"
}

test "nothing is suggested when a size that didn't fit isn't on the chart" {
  outcome: Outcome = each(:too_small, :too_large)
  expect answer([("M", :kept), ("m", outcome)]) == "unknown_returned_size - -"
}

test "most buyers' verdict moves the chart's size by one, or confirms it" {
  expect answer([], buyers: runs_small) == "suggested L buyers"
  expect answer([], buyers: runs_true) == "suggested M buyers"
  expect answer([], buyers: runs_large) == "suggested S buyers"
  expect answer([], buyers: Tally { ..runs_small, large: 5 }) == "suggested M chart"
}

test "buyers can move a shopper off the chart, but not onto it" {
  expect answer([], chest: 1150, buyers: runs_small) == "no_size_fits - buyers"
  expect answer([], chest: 900, buyers: runs_large) == "no_size_fits - buyers"
  expect answer([], chest: 1500, buyers: runs_large) == "no_size_fits - chart"
  expect answer([], chest: 500, buyers: runs_small) == "no_size_fits - chart"
}

test "buyers don't overrule the shopper's own purchases" {
  expect answer([("S", :too_small)], buyers: runs_large) == "suggested M returned"
  expect answer([("L", :too_large)], buyers: runs_small) == "suggested M returned"
  expect answer([("M", :kept)], buyers: runs_small) == "suggested M kept"
}
