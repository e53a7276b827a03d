// A chart as bytes, for a change and for the journal. Two charts are equal exactly if these are.
//
// It has a byte for the number of sizes, another for the number of measurements, and each size's
// name. The measurements follow in the order of their names. Each is its name, and then a least and
// a most for every size, in two bytes each.
import ./chart { max_measurements, max_sizes }
import ./spelling { put_sized, read_sized }

// The names are spellings, and `ranges` is in its packed form.
pub data Measure { name: [u8], ranges: [u8] }
pub data Parts { sizes: List<[u8]>, measures: List<Measure> }

pub inline fn Measure.least(self, position: Int) -> u16 { @ranges.load_le16(4 * position) }
pub inline fn Measure.most(self, position: Int) -> u16 { @ranges.load_le16(4 * position + 2) }

fn Measure.is_rising(self) -> Bool {
  for i in 0..@ranges.size / 4 {
    if @least(i) > @most(i) { return false }
    if i > 0 and (@least(i - 1) > @least(i) or @most(i - 1) > @most(i)) { return false }
  }

  true
}

// Tests what `chart.Chart` requires of its lists.
pub fn Parts.is_valid(self) -> Bool {
  if not (1 <= @sizes.size <= max_sizes and 1 <= @measures.size <= max_measurements) {
    return false
  }

  for i, size in @sizes {
    if @sizes[..i].any(other => other == size) { return false }
  }

  for i, measure in @measures {
    if @measures[..i].any(other => other.name == measure.name) { return false }
    if measure.ranges.size != 4 * @sizes.size or not measure.is_rising() { return false }
  }

  true
}

pub fn Parts.pack(self, edit out: List<u8>) {
  out.push(u8(@sizes.size))
  out.push(u8(@measures.size))
  for size in @sizes { put_sized(edit out, size) }
  for i in @measures.sorted_indexes((a, b) => a.name.less(b.name)) {
    put_sized(edit out, @measures[i].name)
    out.extend(@measures[i].ranges)
  }
}

pub fn unpack(packed: [u8]) -> Parts {
  var parts = Parts { sizes: [], measures: [] }, at = 2
  parts.sizes.reserve_exact(packed[0])
  for _ in 0..Int(packed[0]) {
    name = read_sized(packed, at)
    parts.sizes.push(name.of(packed))
    at = name.end()
  }

  for _ in 0..Int(packed[1]) {
    name = read_sized(packed, at)
    at = name.end() + 4 * parts.sizes.size
    parts.measures.push(Measure { name: name.of(packed), ranges: packed[name.end()..at] })
  }

  parts
}
