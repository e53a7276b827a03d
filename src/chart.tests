fn refusal(chart: Str) -> Text {
  _ = json.decode_strict<Chart>(chart) catch e { return e.public_message() }
  "accepted"
}

test "ranges may touch, overlap, repeat or leave gaps" {
  second = each("[900,950]", "[850,950]", "[800,900]", "[920,950]")
  expect refusal(`{"sizes":["S","M"],"fits_mm":{"chest":[[800,900],` + second + "]}}") == "accepted"
}

test "a chart that doesn't give its sizes one order is refused" {
  (chart, reason) = each(
    (`{"sizes":[],"fits_mm":{"chest":[]}}`, "1 to 128 sizes"),
    (`{"sizes":["S"],"fits_mm":{}}`, "1 to 16 measurements"),
    (`{"sizes":["S","S"],"fits_mm":{"chest":[[1,2],[2,3]]}}`, "a size twice"),
    (`{"sizes":["S","M"],"fits_mm":{"chest":[[1,2]]}}`, "one range for each size"),
    (`{"sizes":["M","S"],"fits_mm":{"chest":[[2,3],[1,2]]}}`, "smallest to largest"),
    (`{"sizes":["S","M"],"fits_mm":{"chest":[[1,4],[2,3]]}}`, "smallest to largest"),
    (`{"sizes":["S","M"],"fits_mm":{"chest":[[2,3],[1,4]]}}`, "smallest to largest"),
    (`{"sizes":["S"],"fits_mm":{"chest":[[2,1]]}}`, "smallest to largest"),
    (`{"sizes":["S"],"fits_mm":{"chest":[[0,1]]}}`, "1 to 5000"),
  )

  expect refusal(chart).contains(reason)
}
