// A garment's size chart, and where a body falls on it.
//
// A position is an index into a chart's sizes. It's -1 below the smallest size, and the number of
// sizes above the largest.
import json { Json }

pub const max_sizes = 128
pub const max_measurements = 16
pub const max_name_size = 64
pub const max_mm = 5_000

// The name of a garment, a size, a measurement or a shopper. Names are compared byte for byte.
pub type Name = Text where 1 <= it.size <= max_name_size, "must be 1 to 64 bytes long"

pub type Millimeters = Int where 1 <= it <= max_mm

// A person's measurements, such as "chest" and "waist".
pub type Body = Map<Name, Millimeters>

// The least and the most of one body measurement that a size is cut for.
pub type Range = (Millimeters, Millimeters)

// `sizes` goes from smallest to largest. For each measurement, `fits_mm` has a range for each size.
pub data Chart is Json { sizes: List<Name>, fits_mm: Map<Name, List<Range>> }
  where 1 <= sizes.size <= max_sizes, "must have 1 to 128 sizes",
    every i in 0..sizes.size { sizes.find(sizes[i]) == i }, "can't name a size twice",
    1 <= fits_mm.size <= max_measurements, "must have 1 to 16 measurements",
    fits_mm.all((_, ranges) => ranges.size == sizes.size), "needs one range for each size",
    fits_mm.all((_, ranges) => is_rising(ranges)), "must go from smallest to largest"

fn is_rising(ranges: [Range]) -> Bool {
  ranges.all(((least, most)) => least <= most)
    and ranges.map(range => range.0).is_sorted()
    and ranges.map(range => range.1).is_sorted()
}

// Both sizes are on the chart, and `size` comes later.
pub spec fn Chart.is_larger(self, size: Name, other: Name) -> Bool {
  @sizes.find(size) is some(i) and @sizes.find(other) is some(j) and i > j
}

pub fn Chart.size_at(self, position: Int?) -> Name? { @sizes.get(try position) }

// Returns the position of the smallest size that has room for every measurement, or none if the
// body has none of the chart's measurements.
pub fn Chart.position_for(self, body: Body) -> Int? {
  @fits_mm.filter_map((name, ranges) => position_among(ranges, try body.get(name))).max()
}

// A measurement that falls in a gap between two sizes gets the larger one.
fn position_among(ranges: [Range], measured: Millimeters) -> Int {
  if ranges.all(range => measured < range.0) { return -1 }
  ranges.partition_point(range => range.1 < measured)
}
