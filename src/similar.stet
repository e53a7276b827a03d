// Finds a shopper's size from the garments of the same group that they kept. This is the plain
// version, which tests compare wardrobe.stet with.
import ./advice { Similar }
import ./chart { Body, Millimeters, Name }
import ./shopper { Shopper, experience_of }
import ./state { Garment, Groups, State }

const max_guides = 8

// Returns none if the garment's chart has none of the worn measurements.
pub fn find(state: State, groups: Groups, shopper: Shopper, name: Name) -> Similar? {
  claim if state.garment(name) is some(garment) { advice.is_position_on(garment.chart, result) }

  garment = try state.garment(name)
  guides = guides_for(state, groups, shopper, name)
    .filter(given => given.any((measure, _) => garment.chart.fits_mm.has(measure)))
  if guides.is_empty() { return none }

  var body = copy shopper.body_mm
  for measure, _ in garment.chart.fits_mm {
    lengths = guides.filter_map(given => given.get(measure))
    if not lengths.is_empty() { body[measure] = Millimeters(lengths.sum() / lengths.size) }
  }

  Similar { position: try garment.chart.position_for(body), guides: guides.size }
}

// Returns the measurements that each guide gives, latest first.
fn guides_for(state: State, groups: Groups, shopper: Shopper, name: Name) -> List<Body> {
  group = groups.get(name) else return []
  var guides = Map<Name, Body>()
  recent = shopper.history.filter(purchase => not purchase.is_old())
  for purchase in reverse recent {
    other = purchase.garment
    if purchase.outcome is not :kept or other == name or groups.get(other) != group { continue }
    garment = state.garment(other) else panic("a grouped garment has a chart")
    purchases = recent.filter(it => it.garment == other)
    kept = experience_of(garment.chart, purchases)?.kept else continue
    if guides.size < max_guides and purchase.size == garment.chart.sizes[kept] {
      guides[other] = given_by(state, shopper, other, garment, kept)
    }
  }

  guides.values()
}

fn given_by(state: State, shopper: Shopper, name: Name, garment: Garment, kept: Int) -> Body {
  position = match state.tally(name, garment, shopper.id).majority() {
    some(:small) => max(kept - 1, 0)
    some(:large) => min(kept + 1, garment.chart.sizes.size - 1)
    some(:true_to_size) | none => kept
  }

  is_chart_size = garment.chart.position_for(shopper.body_mm) == position
  var given = Body()
  for measure, ranges in garment.chart.fits_mm {
    (least, most) = ranges[position]
    given[measure] = (least + most) / 2
    if is_chart_size and shopper.body_mm.get(measure) is some(own) { given[measure] = own }
  }

  given
}
