// Chooses the size of one garment for one shopper. This is the plain version, which tests compare
// adviser.stet with.
import ./buyers { Tally, Verdict }
import ./chart { Body, Chart, Name }
import ./protocol { Evidence, Item, Status }
import ./shopper { Experience, Purchase }
import ./state { Garment }

// Where the worn measurements put the shopper, and how many guides gave any that the chart has.
pub data Similar { position: Int, guides: Size }

pub fn is_position_on(chart: Chart, similar: Similar?) -> Bool {
  position = similar?.position else return true
  -1 <= position <= chart.sizes.size
}

// Other buyers adjust the chart's size, or the similar one in its place, and don't overrule one
// that the shopper kept.
pub fn needs_buyers(item: Item) -> Bool {
  size = if item.guides is none { item.chart_size } else { item.similar_size }
  item.buyers is none and size is not none and item.evidence != :kept
}

// Where the chart, similar garments and other buyers put the shopper.
data Estimate { position: Int, evidence: Evidence }

fn estimate_from(chart: Chart, charted: Int?, similar: Similar?, majority: Verdict?) -> Estimate? {
  position = try (similar?.position else charted)

  // There's no telling how far off the chart a body is, so one size's shift can't bring it back.
  if majority is some(verdict) and 0 <= position < chart.sizes.size {
    return Estimate { position: position + verdict.shift, evidence: :buyers }
  }

  Estimate { position, evidence: if similar is none { :chart } else { :similar } }
}

// A position that's none or off the chart means that no size fits.
data Choice { position: Int?, evidence: Evidence }

// The shopper's own purchases have the last word. Returns none if there's nothing to go on.
fn choose(estimate: Estimate?, own: Experience) -> Choice? {
  if own.low > own.high { return Choice { position: none, evidence: :returned } }
  if own.kept is some(position) { return Choice { position, evidence: :kept } }

  Estimate { position, evidence } = try estimate
  allowed = position.clamp(own.low, own.high)
  if 0 <= allowed < own.floor {
    return Choice {
      position: if own.floor > own.high { none } else { own.floor },
      evidence: :returned,
    }
  }

  Choice { position: allowed, evidence: if allowed == position { evidence } else { :returned } }
}

// Stock is only looked at once the size has been chosen, so it can't lead to a substitute.
fn status_of(garment: Garment, chosen: Name?) -> Status {
  size = chosen else return :no_size_fits
  if garment.sold_out.has(size) { :sold_out } else { :suggested }
}

// If the purchase didn't fit, neither its size nor one that would fit even worse is named. That
// lapses for one that was too large.
pub spec fn respects(item: Item, chart: Chart, purchase: Purchase) -> Bool {
  size = item.size else return true
  match purchase.outcome {
    :too_small => size != purchase.size and chart.is_larger(size, purchase.size)
    :too_large =>
      purchase.is_old() or (size != purchase.size and chart.is_larger(purchase.size, size))
    :kept | :other_return => true
  }
}

// A size that's named is on the chart, and is called sold out exactly if it is.
pub spec fn reports_stock(item: Item, garment: Garment) -> Bool {
  size = item.size else return item.status is not :suggested | :sold_out
  garment.chart.sizes.has(size)
    and item.status == if garment.sold_out.has(size) { :sold_out } else { :suggested }
}

spec fn rests_on_its_evidence(
  item: Item,
  chart: Chart,
  body: Body,
  purchases: [Purchase],
  similar: Similar?,
) -> Bool {
  evidence = item.evidence else return item.size is none
  match evidence {
    :chart => item.size == chart.size_at(chart.position_for(body))
    :similar => similar is some(it) and item.size == chart.size_at(it.position)
    :buyers => item.buyers?.majority() is some(verdict)
      and (similar?.position else chart.position_for(body)) is some(charted)
      and item.size == chart.sizes.get(charted + verdict.shift)
    :kept => purchases.any(
      purchase => purchase.outcome is :kept and not purchase.is_old() and item.size == purchase.size
    )
    :returned => purchases.any(purchase => purchase.rules_sizes_out())
  }
}

// `purchases` are the shopper's purchases of this garment.
pub fn advise(
  name: Name,
  garment: Garment,
  body: Body,
  purchases: [Purchase],
  buyers: Tally?,
  similar: Similar? = none,
) -> Item {
  require is_position_on(garment.chart, similar)
  claim result.garment == name
  claim every purchase in purchases { respects(result, garment.chart, purchase) }
  claim reports_stock(result, garment)
  claim result.buyers is none or result.buyers == buyers
  claim rests_on_its_evidence(result, garment.chart, body, purchases, similar)

  // A return is only named if it changed the size, or left none.
  claim if result.evidence == :returned and result.size is not none {
    result.size != garment.chart.size_at(
      estimate_from(
        garment.chart,
        garment.chart.position_for(body),
        similar,
        buyers?.majority(),
      )?.position
    )
  }

  // With nothing else to go on, a shopper who's on the chart gets its size.
  claim if purchases.is_empty() and buyers is none and similar is none {
    result.size == garment.chart.size_at(garment.chart.position_for(body))
  }

  own = shopper.experience_of(garment.chart, shopper.about_fit(purchases))
    else return Item { garment: name, status: :unknown_returned_size }
  charted = garment.chart.position_for(body)
  estimate = estimate_from(garment.chart, charted, similar, buyers?.majority())
  choice = choose(estimate, own) else return Item { garment: name, status: :needs_measurements }

  size = garment.chart.size_at(choice.position)
  Item {
    garment: name,
    status: status_of(garment, size),
    size,
    evidence: choice.evidence,
    chart_size: garment.chart.size_at(charted),
    similar_size: garment.chart.size_at(similar?.position),
    guides: similar?.guides,
    buyers,
  }
}

// Whatever is sold out, the same size is chosen.
pub proof fn stock_never_changes_the_size(
  name: Name,
  a: Garment,
  b: Garment,
  body: Body,
  purchases: [Purchase],
  buyers: Tally?,
  similar: Similar?,
) {
  require identical(a.chart, b.chart) and is_position_on(a.chart, similar)
  claim advise(name, a, body, purchases, buyers, similar).size
    == advise(name, b, body, purchases, buyers, similar).size
}

// Wherever it comes in the history, a return for another reason changes nothing.
pub proof fn other_returns_are_ignored(
  name: Name,
  garment: Garment,
  body: Body,
  a: [Purchase],
  b: [Purchase],
  buyers: Tally?,
  similar: Similar?,
) {
  require is_position_on(garment.chart, similar)
  require identical(
    a.filter(purchase => purchase.outcome is not :other_return),
    b.filter(purchase => purchase.outcome is not :other_return),
  )
  claim advise(name, garment, body, a, buyers, similar)
    == advise(name, garment, body, b, buyers, similar)
}
