// Chooses the size of one garment for one shopper.
import json { Json }
import ./chart { Body, Name }
import ./shopper { Experience, Purchase }
import ./state { Garment }

pub type Status =
  | suggested
  | sold_out
  | no_size_fits
  | needs_measurements
  | unknown_returned_size
  | unknown_garment

// What decided an answer. `kept` and `returned` are the shopper's own purchases of the garment.
pub type Evidence = chart | kept | returned

// The answer for one garment. `chart_size` is what the chart alone gives.
pub data Item is Json {
  garment: Name,
  status: Status,
  size: Name? = none,
  evidence: Evidence? = none,
  chart_size: Name? = none,
}

// A position that's none or off the chart means that no size fits.
data Choice { position: Int?, evidence: Evidence }

// Returns none if there's nothing to go on.
fn choose(charted: Int?, own: Experience) -> Choice? {
  if own.low > own.high { return Choice { position: none, evidence: :returned } }
  if own.kept is some(position) { return Choice { position, evidence: :kept } }

  estimate = try charted
  if own.low <= estimate <= own.high { return Choice { position: estimate, evidence: :chart } }
  Choice { position: estimate.clamp(own.low, own.high), evidence: :returned }
}

// Stock is only looked at once the size has been chosen, so it can't lead to a substitute.
fn status_of(garment: Garment, chosen: Name?) -> Status {
  size = chosen else return :no_size_fits
  if garment.sold_out.has(size) { :sold_out } else { :suggested }
}

// `purchases` are the shopper's purchases of this garment.
pub fn advise(name: Name, garment: Garment, body: Body, purchases: [Purchase]) -> Item {
  own = shopper.experience_of(garment.chart, purchases)
    else return Item { garment: name, status: :unknown_returned_size }
  charted = garment.chart.position_for(body)
  choice = choose(charted, own) else return Item { garment: name, status: :needs_measurements }

  size = garment.chart.size_at(choice.position)
  Item {
    garment: name,
    status: status_of(garment, size),
    size,
    evidence: choice.evidence,
    chart_size: garment.chart.size_at(charted),
  }
}
