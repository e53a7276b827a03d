// Garments for the tests, and people who bought them.
import sim
import ./buyers { Report, Sale }
import ./chart { Body, Chart, Millimeters, Name }
import ./names { Hasher }
import ./shopper { Outcome }
import ./spelling { Span, padding }

pub const four_size_chart = Chart {
  sizes: ["S", "M", "L", "XL"],
  fits_mm: Map.of_pairs([("chest", [(860, 940), (940, 1020), (1020, 1100), (1100, 1180)])]),
}

pub fn body_with(chest: Millimeters) -> Body { Map.of_pairs([("chest", chest)]) }

// The chart gives the default chest an M.
pub fn report(buyer: Name, size: Name, outcome: Outcome, chest: Millimeters = 980) -> Report {
  Report { buyer, body_mm: body_with(chest), purchase: Sale { garment: "shirt", size, outcome } }
}

pub const hasher = Hasher { first: 0x243f_6a88_85a3_08d3, second: 0x1319_8a2e_0370_7344 }

// Each number gives another name. They vary in length, and some need escapes.
pub fn name_for(number: Int) -> Name {
  prefixes = ["", "x", "sixsix", "é", "fifteen bytes 1", `"\`, "y".repeat(31), "\u{1}".repeat(60)]
  "{prefixes[number % prefixes.size]}{number}"
}

// Returns a text that has the spelling and the padding that has to follow it, and where it is
// there. The padding isn't zeros, so that code which takes it for part of the name is caught.
pub fn padded(spelled: [u8]) -> (List<u8>, Span) {
  (concat([spelled, "?".repeat(padding)]), Span.between(0, spelled.size))
}

// Its ranges touch, overlap, repeat and leave gaps.
pub fn any_chart(size_count: Int, measure_count: Int) -> Chart {
  first_size = Sim.below(4)
  first_measure = Sim.below(4)
  var fits_mm = Map<Name, List<(Millimeters, Millimeters)>>()
  for j in 0..measure_count {
    var least = sim.one_of([1, 900, 900]), most = 0
    fits_mm[name_for(first_measure + j)] = List.filled_by(size_count, i => {
      if i > 0 { least += 10 * Sim.below(3) }
      most = max(most, least + 10 * Sim.below(3))
      (least, most)
    })
  }

  Chart { sizes: List.filled_by(size_count, i => name_for(first_size + i)), fits_mm }
}
