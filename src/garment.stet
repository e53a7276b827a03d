// A garment's chart, stock and counts, laid out for answering quickly.
import masks
import ./buyers { Tally, Verdict }
import ./names { Names }
import ./packed_chart
import ./spelling { Span, padding }

const lanes = 16
const name_size_bits: u16 = 511
const sold_out_bit: u16 = 1 << 15

// `cells` has three parts, and its numbers take two bytes unless it says otherwise.
// 1. A row for each measurement. That's its number in four bytes, and then its *bounds*, which are
//    one less than the smallest size's least, and each size's most.
// 2. A slot for each size, of `slot_size` bytes. That's the size of its name, with `sold_out_bit`,
//    and then the name.
// 3. Each measurement's other leasts, which no answer depends on.
// Rows and slots are read in blocks, so zeros are added if too little follows them.
pub type Garment {
  cells: List<u8>,
  counts: [u32; 3] = [0; 3],  // by verdict
  pub edition: u32 = 0,       // See votes.stet.
  pub readonly size_count: u8,
  measure_count: u8,
  pub readonly slot_size: u16,
  slots_at: u16,
}

// New names of measurements are added to `measures`.
pub fn Garment.new(packed: [u8], edit measures: Names) -> Garment {
  parts = packed_chart.unpack(packed)
  size_count = parts.sizes.size
  measure_count = parts.measures.size
  var slot_size = 0
  for size in parts.sizes { slot_size = max(slot_size, 2 + size.size) }
  slots_at = measure_count * row_size(size_count)
  leasts_at = slots_at + size_count * slot_size
  var cells = List<u8>.filled(leasts_at + max(2 * measure_count * (size_count - 1), padding), 0)

  for j, measure in parts.measures {
    row = j * row_size(size_count)
    cells.store_le32(row, u32(measures.add(measure.name)))
    cells.store_le16(row + 4, measure.least(0) - 1)
    for i in 0..size_count {
      cells.store_le16(row + 6 + 2 * i, measure.most(i))
      if i > 0 {
        cells.store_le16(leasts_at + 2 * (j * (size_count - 1) + i - 1), measure.least(i))
      }
    }
  }

  for i, size in parts.sizes {
    slot = slots_at + i * slot_size
    cells.store_le16(slot, u16(size.size))
    cells[slot + 2..slot + 2 + size.size].copy_from(size)
  }

  Garment {
    cells,
    size_count: u8(size_count),
    measure_count: u8(measure_count),
    slot_size: u16(slot_size),
    slots_at: u16(slots_at),
  }
}

inline fn row_size(size_count: Int) -> Int { 6 + 2 * size_count }

// Returns the chart that it was made from.
pub fn Garment.packed_chart(self, measures: Names) -> List<u8> {
  size_count: Int = @size_count
  var out: List<u8> = [@size_count, @measure_count]
  for i in 0..size_count { spelling.put_sized(edit out, @size_name(i)) }
  for j in 0..Int(@measure_count) {
    row = j * row_size(size_count)
    leasts_at = @slot(size_count) + 2 * j * (size_count - 1)
    spelling.put_sized(edit out, measures.spelling(@cells.load_le32(row)))
    for i in 0..size_count {
      out.put_le16(
        if i == 0 {
          @cells.load_le16(row + 4) + 1
        } else {
          @cells.load_le16(leasts_at + 2 * (i - 1))
        }
      )
      out.put_le16(@cells.load_le16(row + 6 + 2 * i))
    }
  }

  out
}

pub inline fn Garment.prefetch(self) {
  @cells.prefetch(0)
  @cells.prefetch(64)
  @cells.prefetch(128)
}

// Does what `Chart.position_for` does. `body` has a length for each measurement's number, which is
// 0 if the body lacks it.
pub inline fn Garment.position_for(self, body: [u16]) -> Int? {
  size_count: Int = @size_count

  // `passed` counts the bounds that some measurement is above.
  var (above, known) = @compare_rows(body, 0, 0)
  var passed = (~u32(above)).trailing_zeros()
  if @measure_count > 4 or size_count >= lanes { (passed, known) = @compare_all_rows(body) }
  if known == 0 { none } else { min(passed - 1, size_count) }
}

// Compares a body with four rows, in some of their lanes. Returns a bit for each bound that it's
// above in any of them, and 0 if it has none of their measurements.
inline fn Garment.compare_rows(self, body: [u16], first_row: Int, first_lane: Int) -> (u16, u16) {
  var above = [i16(0); lanes], known: u16 = 0

  // Repeating the last row changes nothing, and is quicker than stopping there.
  for j in 0..4 {
    start = min(first_row + j, Int(@measure_count) - 1) * row_size(@size_count)
    row = @cells[start..start + 4 + 2 * (first_lane + lanes)]
    mm = body[row.load_le32(0)]
    for k in 0..lanes {
      above[k] |= if i16.wrap(row.load_le16(4 + 2 * (first_lane + k))) < i16.wrap(mm) {
        -1
      } else {
        0
      }
    }

    known |= mm
  }

  (masks.bitmask_x16(k => above[k] < 0), known)
}

simd fn Garment.compare_all_rows(self, body: [u16]) -> (Int, u16) {
  var passed = 0, known: u16 = 0
  loop {
    var above: u16 = 0
    for first_row in 0..Int(@measure_count) by 4 {
      (bits, mm) = @compare_rows(body, first_row, passed)
      above |= bits
      known |= mm
    }

    passed += (~u32(above)).trailing_zeros()
    if above != u16.max_value() or passed > @size_count { return (passed, known) }
  }
}

inline fn Garment.slot(self, position: Int) -> Int { Int(@slots_at) + position * Int(@slot_size) }

// Returns a size's name, followed by at least `padding` other bytes from its start, and its size.
pub inline fn Garment.padded_size_name(self, position: Int) -> ([u8], Int) {
  slot = @slot(position)
  (@cells[slot + 2..], Int(@cells.load_le16(slot) & name_size_bits))
}

pub inline fn Garment.size_name(self, position: Int) -> [u8] {
  (bytes, size) = @padded_size_name(position)
  bytes[..size]
}

pub inline fn Garment.find_size(self, text: [u8], name: Span) -> Int? {
  // One word has the name's size and its first six bytes, and a slot's padding is zeros.
  mask = u64.max_value() >> (48 - 8 * min(Int(name.size), 6))
  wanted = ((text.load_le64(name.at) <<% 16) | u64(name.size)) & mask
  for position in 0..Int(@size_count) {
    if @cells.load_le64(@slot(position)) & mask & ~u64(sold_out_bit) != wanted { continue }
    if name.size <= 6 or @size_name(position) == name.of(text) { return position }
  }

  none
}

pub inline fn Garment.is_sold_out(self, position: Int) -> Bool {
  @cells.load_le16(@slot(position)) & sold_out_bit != 0
}

pub fn Garment.set_stock(edit self, position: Int, is_sold_out: Bool) {
  require 0 <= position < @size_count

  slot = @slot(position)
  name_size = @cells.load_le16(slot) & name_size_bits
  @cells.store_le16(slot, if is_sold_out { name_size | sold_out_bit } else { name_size })
}

// A size that the new chart still has stays sold out.
pub fn Garment.copy_stock(edit self, previous: Garment) {
  for old_position in 0..Int(previous.size_count) {
    if not previous.is_sold_out(old_position) { continue }
    (text, size) = previous.padded_size_name(old_position)
    if @find_size(text, Span.between(0, size)) is some(position) { @set_stock(position, true) }
  }
}

pub inline fn Garment.count_vote(edit self, verdict: Verdict, earlier: Verdict?) {
  @counts[Int(verdict)] += 1
  if earlier is some(replaced) { @counts[Int(replaced)] -= 1 }
}

// Leaves out the shopper's own verdict.
pub inline fn Garment.tally(self, own: Verdict?) -> Tally {
  Tally {
    small: Int(@counts[Int(Verdict.small)]) - Int(own == :small),
    true_to_size: Int(@counts[Int(Verdict.true_to_size)]) - Int(own == :true_to_size),
    large: Int(@counts[Int(Verdict.large)]) - Int(own == :large),
  }
}
