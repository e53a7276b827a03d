// A shirt for the tests, and people who bought it.
import ./buyers { Report }
import ./chart { Body, Chart, Millimeters, Name }
import ./shopper { Outcome, Purchase }

pub const shirt_chart = Chart {
  sizes: ["S", "M", "L", "XL"],
  fits_mm: Map.of_pairs([("chest", [(860, 940), (940, 1020), (1020, 1100), (1100, 1180)])]),
}

pub fn body_with(chest: Millimeters) -> Body { Map.of_pairs([("chest", chest)]) }

// The chart gives the default chest an M.
pub fn report(buyer: Name, size: Name, outcome: Outcome, chest: Millimeters = 980) -> Report {
  Report {
    buyer,
    body_mm: body_with(chest),
    purchase: Purchase { garment: "shirt", size, outcome },
  }
}
