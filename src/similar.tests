// Examples of advice that rests on similar garments, for both the plain version and the server's.
import json
import ./adviser { Adviser }
import ./buyers { Report, Sale }
import ./chart { Chart, Range }
import ./fixtures { body_with }
import ./page
import ./pair { Pair }
import ./protocol { Batch, Item, SetChart, SetGroup, SetStock }
import ./shopper { AgeDays, Outcome, Purchase }

const shirt_chests: List<Range> = [(860, 940), (940, 1020), (1020, 1100)]
const tee_chests: List<Range> = [(880, 960), (960, 1040), (1040, 1120)]
const waists: List<Range> = [(700, 780), (780, 860), (860, 940)]

fn chart_of(fits: List<(Name, List<Range>)>, sizes: List<Name> = ["S", "M", "L"]) -> Chart {
  Chart { sizes, fits_mm: Map.of_pairs(fits) }
}

const tee_chart: Chart = chart_of([("chest", tee_chests)])

fn Pair.add_top(edit self, garment: Name, chart: Chart) {
  @change([
    :set_chart(SetChart { garment, chart }),
    :set_group(SetGroup { garment, group: "tops" }),
  ])
}

fn tops() -> Pair {
  var shop = Pair {}
  shop.add_top("shirt", chart_of([("chest", shirt_chests)]))
  shop.add_top("tee", tee_chart)
  shop.add_top(
    "polo",
    chart_of([("chest", [(900, 949), (950, 999), (1000, 1049)])], ["1", "2", "3"]),
  )
  shop
}

// Five buyers with a chest of 980 return the garment's M.
fn Pair.report_five(edit self, garment: Name, outcome: Outcome) {
  @change(List.filled_by(5, i => :report(Report {
    buyer: "buyer-{i}",
    body_mm: body_with(980),
    purchase: Sale { garment, size: "M", outcome },
  })))
}

fn bought(garment: Name, size: Name, outcome: Outcome, age_days: AgeDays? = none) -> Purchase {
  Purchase { garment, size, outcome, age_days }
}

fn kept(garment: Name, size: Name, age_days: AgeDays? = none) -> Purchase {
  bought(garment, size, :kept, age_days)
}

fn asking(
  history: List<Purchase>,
  chest: Millimeters? = 980,
  waist: Millimeters? = none,
) -> Shopper {
  var body_mm = Body()
  if chest is some(mm) { body_mm["chest"] = mm }
  if waist is some(mm) { body_mm["waist"] = mm }
  Shopper { id: none, body_mm, history }
}

fn Pair.item(self, shopper: Shopper, garment: Name, has_time: Bool) -> Item {
  batch = Batch { deadline_ms: 5_000, shopper, garments: [garment] }
  var worker = Adviser()
  turns = if has_time { 100 } else { 0 }
  expect @fast_reply(edit worker, batch, turns) == @plain_reply(batch, turns)
  page.answer(@plain, @groups, batch, () => has_time)[0]
}

// Returns the item's size, or its status if it has none, and then its other fields.
fn Pair.ask(self, shopper: Shopper, garment: Name = "shirt", has_time: Bool = true) -> Text {
  item = @item(shopper, garment, has_time)
  var text: Text = item.size else item.status.name
  if item.status is :sold_out { text += " sold_out" }
  if item.evidence is some(evidence) { text += " {evidence}" }
  if item.chart_size is some(size) { text += " chart={size}" }
  if item.similar_size is some(size) { text += " similar={size}" }
  if item.guides is some(count) { text += " guides={count}" }
  if item.buyers is some(it) { text += " buyers={it.small},{it.true_to_size},{it.large}" }
  if item.cut_short { text += " cut_short" }
  text
}

const large_tee: Purchase = kept("tee", "L")
const sized_up = "L similar chart=M similar=L guides=1 buyers=0,0,0"
const by_chart = "M chart chart=M buyers=0,0,0"

test "one guide gives the middle of its kept size" {
  expect json.encode(tops().item(asking([large_tee]), "shirt", true))
    == `{"garment":"shirt","status":"suggested","size":"L","evidence":"similar","chart_size":"M",`
      + `"similar_size":"L","guides":1,"buyers":{"small":0,"true_to_size":0,"large":0},`
      + `"cut_short":false}`
  expect tops().ask(asking([large_tee], none)) == "L similar similar=L guides=1 buyers=0,0,0"
  expect tops().ask(asking([large_tee]), "polo") == "no_size_fits similar chart=2 guides=1"
}

test "neither stock nor a return for another reason changes the size" {
  var shop = tops()
  shop.change([:set_stock(SetStock { garment: "tee", size: "L", sold_out: true })])
  expect shop.ask(asking([large_tee])) == sized_up
  expect shop.ask(asking([large_tee, bought(each("tee", "shirt"), "L", :other_return)])) == sized_up
  expect shop.ask(asking([bought("tee", "L", :other_return)])) == by_chart

  shop.change([:set_stock(SetStock { garment: "shirt", size: "L", sold_out: true })])
  expect shop.ask(asking([large_tee]))
    == "L sold_out similar chart=M similar=L guides=1 buyers=0,0,0"
}

test "a guide that was kept in the chart's size gives the shopper's own measurement" {
  history: List<Purchase> = [kept("tee", "M")]
  expect tops().ask(asking(history, 1030)) == "L similar chart=L similar=L guides=1 buyers=0,0,0"
  expect tops().ask(asking(history, none)) == "M similar similar=M guides=1 buyers=0,0,0"
}

test "the mean is rounded down, and so is each middle" {
  var shop = tops()
  history: List<Purchase> = [large_tee, kept("polo", "2")]
  expect shop.ask(asking(history, 962)) == "L similar chart=M similar=L guides=2 buyers=0,0,0"
  expect shop.ask(asking(history, 961)) == "M similar chart=M similar=M guides=2 buyers=0,0,0"

  shop.add_top("vest", chart_of([("chest", [(1000, 1041)])], ["one"]))
  expect shop.ask(asking([kept("vest", "one")], none))
    == "M similar similar=M guides=1 buyers=0,0,0"
}

test "a guide's buyers move its kept size, but not off its chart" {
  var shop = tops()
  shop.report_five("tee", :too_small)
  expect shop.ask(asking([large_tee])) == "M similar chart=M similar=M guides=1 buyers=0,0,0"
  expect shop.ask(Shopper { ..asking([large_tee]), id: "buyer-0" }) == sized_up
  expect shop.ask(asking([kept("tee", "S")])) == "S similar chart=M similar=S guides=1 buyers=0,0,0"

  // It's the moved size that has to be the chart's.
  expect shop.ask(asking([large_tee], 1030)) == "L similar chart=L similar=L guides=1 buyers=0,0,0"

  shop.report_five("tee", :too_large)
  expect shop.ask(asking([kept("tee", each("M", "L"))])) == sized_up
}

test "the garment's own buyers move the similar size" {
  var shop = tops()
  shop.report_five("shirt", :too_large)
  expect shop.ask(asking([large_tee])) == "M buyers chart=M similar=L guides=1 buyers=0,0,5"
  expect shop.ask(asking([large_tee], none)) == "M buyers similar=L guides=1 buyers=0,0,5"
}

test "the shopper's own purchases of the garment have the last word" {
  shop = tops()
  expect shop.ask(asking([kept("tee", "S"), bought("shirt", "M", :too_small)]))
    == "L returned chart=M similar=S guides=1 buyers=0,0,0"
  expect shop.ask(asking([large_tee, bought("shirt", "L", :too_small)]))
    == "no_size_fits returned chart=M similar=L guides=1 buyers=0,0,0"
  expect shop.ask(asking([large_tee, bought("polo", "3", :too_large)]), "polo")
    == "2 returned chart=2 guides=1"

  has_time = each(true, false)
  expect shop.ask(asking([kept("shirt", "S"), large_tee]), has_time: has_time) == "S kept chart=M"
  expect shop.ask(asking([large_tee, bought("shirt", "XS", :too_small)]), has_time: has_time)
    == "unknown_returned_size"
}

test "a garment is no guide unless its own answer rests on a kept size" {
  expect tops().ask(asking([large_tee, bought("tee", each("L", "XL"), :too_large)])) == by_chart
  expect tops().ask(asking([kept("tee", "XL"), kept("hat", "L")])) == by_chart
}

test "the shopper's own measurements stand in for those that no guide gives" {
  var shop = tops()
  shop.add_top("belt", chart_of([("waist", waists)]))
  shop.add_top("coat", chart_of([("waist", waists), ("chest", shirt_chests)]))
  history: List<Purchase> = [kept("tee", "S")]
  expect shop.ask(asking(history, 980, 750), "coat")
    == "S similar chart=M similar=S guides=1 buyers=0,0,0"
  expect shop.ask(asking(history, 980, 900), "coat")
    == "L similar chart=L similar=L guides=1 buyers=0,0,0"
  expect shop.ask(asking(history, 980, 900), "belt") == "L chart chart=L buyers=0,0,0"
  expect shop.ask(asking(history), "belt") == "needs_measurements"
  expect shop.ask(asking([large_tee, kept("belt", "S")])) == sized_up
}

test "the guides are the eight whose sizes were kept latest" {
  var shop = tops(), history = List<Purchase>()
  for i in 1..=9 {
    shop.add_top("t{i}", tee_chart)
    history.push(kept("t{i}", if i == 1 { "S" } else if i <= 4 { "L" } else { "M" }))
  }

  without_t1 = "L similar similar=L guides=8 buyers=0,0,0"
  expect shop.ask(asking(history, none)) == without_t1
  expect shop.ask(asking(history + [kept("t1", "S")], none))
    == "M similar similar=M guides=8 buyers=0,0,0"

  // A size that's ruled out doesn't make its garment more recent, and no garment takes two places.
  expect shop.ask(asking(history + [kept("t1", "L"), bought("t1", "L", :too_large)], none))
    == without_t1
  expect shop.ask(asking(history + [kept("t9", "M")], none)) == without_t1

  shop.add_top("belt", chart_of([("waist", waists)]))
  expect shop.ask(asking(history + [kept("belt", "S")], none))
    == "L similar similar=L guides=7 buyers=0,0,0"
}

test "a grouped garment that isn't reached is cut short, with guides or without" {
  history: List<Purchase> = each([large_tee], [])
  expect tops().ask(asking(history), has_time: false) == "M chart chart=M cut_short"
  expect tops().ask(asking(history, none), has_time: false) == "needs_measurements cut_short"
  expect tops().ask(asking(history, 2_000), has_time: false) == "no_size_fits chart cut_short"
}

test "a guide has to be in the garment's group" {
  var shop = tops()
  shop.change([:set_group(SetGroup { garment: each("tee", "shirt"), group: each("Tops", none) })])
  expect shop.ask(asking([large_tee])) == by_chart

  for garment in ["tee", "shirt"] { shop.change([:set_group(SetGroup { garment })]) }
  expect shop.ask(asking([large_tee])) == by_chart
}

const large_by_chart = "L chart chart=L buyers=0,0,0"

test "a size that was kept over 730 days ago is no guide" {
  shop = tops()
  expect shop.ask(asking([kept("tee", "S", 730)], 1060))
    == "S similar chart=L similar=S guides=1 buyers=0,0,0"
  expect shop.ask(asking([kept("tee", "S", 731)], 1060)) == large_by_chart
  expect shop.ask(asking([kept("tee", "S", 731), kept("polo", "2", 30)], 1060))
    == "M similar chart=L similar=M guides=1 buyers=0,0,0"
}

test "an old purchase takes none of the eight places" {
  var shop = tops(), history = List<Purchase>()
  for i in 1..=9 { shop.add_top("t{i}", tee_chart) }
  for i in 1..=8 {
    history.push(kept("t{i}", if i == 1 { "S" } else if i <= 4 { "L" } else { "M" }))
  }

  expect shop.ask(asking(history + [kept("t9", "M", 700)], none))
    == "L similar similar=L guides=8 buyers=0,0,0"
  expect shop.ask(asking(history + [kept("t9", "M", 800)], none))
    == "M similar similar=M guides=8 buyers=0,0,0"
}

test "an old return doesn't stop a newer kept size from guiding other garments" {
  returned = bought("tee", each("L", "XXL"), each(:too_small, :too_large), 731)
  expect tops().ask(asking([returned, large_tee])) == sized_up
  expect tops().ask(asking([Purchase { ..returned, age_days: 730 }, large_tee])) == by_chart
}

test "a garment whose kept size an old return rules out is no guide for itself" {
  var shop = tops()
  history: List<Purchase> = [bought("shirt", "S", :too_small, 900), kept("shirt", "S", 30)]
  expect shop.ask(asking(history)) == by_chart
  expect shop.ask(asking(history), "tee") == "S similar chart=M similar=S guides=1 buyers=0,0,0"

  // Nor does it take one of its own eight places.
  for i in 0..8 { shop.add_top("t{i}", tee_chart) }
  expect shop.ask(asking(List.filled_by(8, i => kept("t{i}", "L")) + history))
    == "L similar chart=M similar=L guides=8 buyers=0,0,0"
}

test "of the sizes that count, the history's order says which was kept last" {
  newer = kept("shirt", "M", 100)
  expect tops().ask(asking([newer, kept("shirt", "S", 900)], 1060)) == "M kept chart=L"
  expect tops().ask(asking([newer, kept("shirt", "S", 200)], 1060)) == "S kept chart=L"
}

test "an old size gives way to a guide, or to the chart if there's no time" {
  shopper = asking([kept("shirt", "S", 900), kept("tee", "M", 30)], 1060)
  expect tops().ask(shopper) == "M similar chart=L similar=M guides=1 buyers=0,0,0"
  expect tops().ask(shopper, has_time: false) == "L chart chart=L cut_short"
}

test "a return as too large lapses, even if its size is off the chart" {
  shop = tops()
  expect shop.ask(asking([bought("shirt", each("L", "XXL"), :too_large, 800)], 1060))
    == large_by_chart
  expect shop.ask(asking([bought("shirt", "L", :too_large, 700)], 1060))
    == "M returned chart=L buyers=0,0,0"
}

fn old_too_small(size: Name) -> Purchase { bought("shirt", size, :too_small, 36_500) }

test "a size that was too small is never offered again, however long ago that was" {
  var shop = tops()
  returned = old_too_small("M")
  expect shop.ask(asking([returned], 900)) == "L returned chart=S buyers=0,0,0"
  expect shop.ask(asking([returned]), has_time: false) == "L returned chart=M cut_short"
  expect shop.ask(asking([returned, kept("shirt", "M", 1)])) == "L returned chart=M buyers=0,0,0"
  expect shop.ask(asking([kept("shirt", "L", 9), returned, kept("shirt", "S", 1)]))
    == "L kept chart=M"
  expect shop.ask(asking([returned, kept("tee", "S", 1)], none))
    == "L returned similar=S guides=1 buyers=0,0,0"
  expect shop.ask(asking([returned, bought("shirt", "L", :too_large)], 1060))
    == "no_size_fits returned chart=L buyers=0,0,0"
  expect shop.ask(asking([old_too_small("L")])) == "no_size_fits returned chart=M buyers=0,0,0"
  expect shop.ask(asking([old_too_small("XS")])) == "unknown_returned_size"

  shop.report_five("shirt", :too_large)
  expect shop.ask(asking([returned], 1060)) == "L returned chart=L buyers=0,0,5"
}

test "an old return as too small changes no answer that keeps clear of it" {
  shop = tops()
  returned = old_too_small("M")
  expect shop.ask(asking([returned], 1060)) == large_by_chart
  expect shop.ask(asking([returned], 700)) == "no_size_fits chart"
  expect shop.ask(asking([returned, bought("shirt", "L", :too_large)], none))
    == "needs_measurements"
  expect shop.ask(asking([returned]), "tee") == by_chart
}
