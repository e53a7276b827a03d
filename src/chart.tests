fn refusal(chart: Str) -> Text {
  _ = json.decode_strict<Chart>(chart) catch e { return e.public_message() }
  "accepted"
}

test "ranges may touch, overlap, repeat or leave gaps" {
  second = each("[900,950]", "[850,950]", "[800,900]", "[920,950]")
  expect refusal(`{"sizes":["S","M"],"fits_mm":{"chest":[[800,900],` + second + "]}}") == "accepted"
}

test "a chart that doesn't give its sizes one order is refused" {
  (chart, reason) = each(
    (`{"sizes":[],"fits_mm":{"chest":[]}}`, "1 to 128 sizes"),
    (`{"sizes":["S"],"fits_mm":{}}`, "1 to 16 measurements"),
    (`{"sizes":["S","S"],"fits_mm":{"chest":[[1,2],[2,3]]}}`, "a size twice"),
    (`{"sizes":["S","M"],"fits_mm":{"chest":[[1,2]]}}`, "one range for each size"),
    (`{"sizes":["M","S"],"fits_mm":{"chest":[[2,3],[1,2]]}}`, "smallest to largest"),
    (`{"sizes":["S","M"],"fits_mm":{"chest":[[1,4],[2,3]]}}`, "smallest to largest"),
    (`{"sizes":["S","M"],"fits_mm":{"chest":[[2,3],[1,4]]}}`, "smallest to largest"),
    (`{"sizes":["S"],"fits_mm":{"chest":[[2,1]]}}`, "smallest to largest"),
    (`{"sizes":["S"],"fits_mm":{"chest":[[0,1]]}}`, "1 to 5000"),
  )

  expect refusal(chart).contains(reason)
}

const dress = Chart {
  sizes: ["S", "M", "L"],
  fits_mm: Map.of_pairs([
    ("chest", [(820, 860), (880, 920), (940, 980)]),
    ("waist", [(640, 700), (700, 760), (760, 820)]),
  ]),
}

fn position(measurements: [(Name, Millimeters)]) -> Int? {
  dress.position_for(Map.of_pairs(measurements))
}

test "a range includes both its ends, and a gap goes to the larger size" {
  (chest, expected) = each((819, -1), (820, 0), (860, 0), (861, 1), (920, 1), (980, 2), (981, 3))
  expect position([("chest", chest)]) == expected
}

test "the measurement that needs the most room decides" {
  expect position([("chest", 830), ("waist", 800)]) == 2
  expect position([("chest", 900), ("waist", 500)]) == 1
  expect position([("chest", 830), ("waist", 821)]) == 3
}

test "only the chart's own measurements count" {
  expect position([("waist", 700), ("inseam", 900)]) == 0
  expect position([("inseam", 900)]) is none
}
