// A garment's chart, stock, group and counts, laid out for answering quickly.
part proofs/garment

import masks
import ./buyers { Tally, Verdict }
import ./names { Names }
import ./packed_chart
import ./spelling { Span, SpelledSize, padding }

const lanes = 16
const name_size_bits: u16 = 511
const sold_out_bit: u16 = 1 << 15

// `cells` has three parts, and its numbers take two bytes unless it says otherwise.
// 1. A row for each measurement. That's its number in four bytes, and then its *bounds*, which are
//    one less than the smallest size's least, and each size's most.
// 2. A slot for each size, of `slot_size` bytes. That's the size of its name, with `sold_out_bit`,
//    and then the name.
// 3. Each measurement's other leasts, which only matter if the garment is a guide.
// Rows and slots are read in blocks, so zeros are added if too little follows them.
pub type Garment {
  cells: List<u8>,
  counts: [u32; 3] = [0; 3],  // by verdict
  pub edition: u32 = 0,       // See votes.stet.
  pub group: u32? = none,     // its number in `Catalog.groups`
  pub readonly size_count: u8,
  pub readonly measure_count: u8,
  pub readonly slot_size: u16,
  slots_at: u16,
}
  // The rows and the slots don't overlap, and each name fits its slot.
  claim @slots_at == @measure_count * (6 + 2 * @size_count)
  claim @slots_at + @size_count * @slot_size <= @cells.size
  claim every position in 0..Int(@size_count) {
    fits_slot(number_at(@cells, @slots_at + position * @slot_size), @slot_size)
  }

spec fn number_at(cells: [u8], at: Int) -> u16 {
  if 0 <= at <= cells.size - 2 { cells.load_le16(at) } else { 0 }
}

spec fn fits_slot(header: u16, slot_size: Int) -> Bool {
  header & ~sold_out_bit <= name_size_bits and 2 + (header & name_size_bits) <= slot_size
}

spec fn name_in(cells: [u8], slot: Int) -> [u8] {
  end = slot + 2 + (number_at(cells, slot) & name_size_bits)
  if 0 <= slot and end <= cells.size { cells[slot + 2..end] } else { [] }
}

// The sizes' names, smallest first.
pub spec fn Garment.sizes(self) -> [[u8]] {
  claim result.size == @size_count

  range_list(0, @size_count).map(position => name_in(@cells, @slots_at + position * @slot_size))
}

// Whether each size is sold out.
pub spec fn Garment.stock(self) -> [Bool] {
  claim result.size == @size_count

  range_list(0, @size_count)
    .map(position => number_at(@cells, @slots_at + position * @slot_size) & sold_out_bit != 0)
}

// New names of measurements are added to `measures`.
pub fn Garment.new(packed: [u8], edit measures: Names) -> Garment {
  // It has the chart's sizes in their order, and they're all in stock.
  claim result.sizes() == packed_chart.unpack(packed).sizes
  claim every is_sold_out in result.stock() { not is_sold_out }

  parts = packed_chart.unpack(packed)
  size_count = parts.sizes.size
  measure_count = parts.measures.size
  var slot_size = 0
  for i, size in parts.sizes {
    invariant every earlier in 0..i { 2 + parts.sizes[earlier].size <= slot_size }

    slot_size = max(slot_size, 2 + size.size)
  }

  slots_at = measure_count * row_size(size_count)
  leasts_at = slots_at + size_count * slot_size
  var cells = List<u8>.filled(leasts_at + max(2 * measure_count * (size_count - 1), padding), 0)

  for j, measure in parts.measures {
    row = j * row_size(size_count)
    cells.store_le32(row, u32(measures.add(measure.name)))
    cells.store_le16(row + 4, measure.least(0) - 1)
    for i in 0..size_count {
      cells.store_le16(row + 6 + 2 * i, measure.most(i))
      if i > 0 {
        cells.store_le16(leasts_at + 2 * (j * (size_count - 1) + i - 1), measure.least(i))
      }
    }
  }

  for i, size in parts.sizes {
    invariant every earlier in 0..i {
      has_name(cells, slots_at + earlier * slot_size, parts.sizes[earlier])
    }

    slot = slots_at + i * slot_size
    put_name(edit cells, slot, size)
  }

  Garment {
    cells,
    size_count: u8(size_count),
    measure_count: u8(measure_count),
    slot_size: u16(slot_size),
    slots_at: u16(slots_at),
  }
}

inline fn put_name(edit cells: [u8], slot: Int, name: [u8]) {
  claim has_name(cells, slot, name) and cells[..slot] == (old cells)[..slot]

  cells.store_le16(slot, u16(SpelledSize(name.size)))
  cells[slot + 2..slot + 2 + name.size].copy_from(name)
}

inline fn row_size(size_count: Int) -> Int { 6 + 2 * size_count }

// Returns the chart that it was made from.
pub fn Garment.packed_chart(self, measures: Names) -> List<u8> {
  size_count: Int = @size_count
  var out: List<u8> = [@size_count, @measure_count]
  for i in 0..size_count { spelling.put_sized(edit out, @size_name(i)) }
  for j in 0..Int(@measure_count) {
    spelling.put_sized(edit out, measures.spelling(@measure(j)))
    for i in 0..size_count {
      out.put_le16(@least(j, i))
      out.put_le16(@most(j, i))
    }
  }

  out
}

// Returns the number of the measurement in a row.
pub inline fn Garment.measure(self, row: Int) -> Int {
  claim result == @measure_at(row)

  @cells.load_le32(row * row_size(@size_count))
}

pub inline fn Garment.has_measure(self, number: Int) -> Bool {
  claim result == @has_row_for(number)

  for row in 0..Int(@measure_count) {
    if @measure(row) == number { return true }
  }

  false
}

inline fn Garment.least(self, row: Int, position: Int) -> u16 {
  if position == 0 { return @cells.load_le16(row * row_size(@size_count) + 4) + 1 }
  @cells.load_le16(@slot(@size_count) + 2 * (row * (Int(@size_count) - 1) + position - 1))
}

inline fn Garment.most(self, row: Int, position: Int) -> u16 {
  @cells.load_le16(row * row_size(@size_count) + 6 + 2 * position)
}

pub inline fn Garment.middle(self, row: Int, position: Int) -> u16 {
  claim result == @middle_at(row, position)

  u16((Int(@least(row, position)) + @most(row, position)) / 2)
}

pub spec fn Garment.measure_at(self, row: Int) -> Int {
  measure_in(@cells, row * (6 + 2 * @size_count))
}

pub spec fn Garment.has_row_for(self, number: Int) -> Bool {
  any row in 0..Int(@measure_count) { @measure_at(row) == number }
}

// The middle of a size's range, rounded down.
pub spec fn Garment.middle_at(self, row: Int, position: Int) -> u16 {
  bounds = row * (6 + 2 * @size_count) + 4
  leasts = @slots_at + @size_count * @slot_size + 2 * row * (@size_count - 1)
  least: Int = if position == 0 {
    number_at(@cells, bounds) + 1
  } else {
    number_at(@cells, leasts + 2 * (position - 1))
  }

  u16((least + number_at(@cells, bounds + 2 + 2 * position)) / 2)
}

pub inline fn Garment.prefetch(self) {
  @cells.prefetch(0)
  @cells.prefetch(64)
  @cells.prefetch(128)
}

// The number of the measurement in a row.
spec fn measure_in(cells: [u8], row: Int) -> Int {
  if 0 <= row <= cells.size - 4 { cells.load_le32(row) } else { -1 }
}

// Zeros at the end of a body make no difference.
pub spec fn is_same_body(a: [u16], b: [u16]) -> Bool {
  every number in 0..max(a.size, b.size) { (a.get(number) else 0) == (b.get(number) else 0) }
}

spec fn Garment.length_for(self, body: [u16], row: Int) -> u16 {
  body.get(measure_in(@cells, row * (6 + 2 * @size_count))) else 0
}

spec fn Garment.is_above_in(self, body: [u16], row: Int, bound: Int) -> Bool {
  i16.wrap(number_at(@cells, row * (6 + 2 * @size_count) + 4 + 2 * bound))
    < i16.wrap(@length_for(body, row))
}

// Some measurement of the body is above its bound with this index.
spec fn Garment.is_above(self, body: [u16], bound: Int) -> Bool {
  any row in 0..Int(@measure_count) { @is_above_in(body, row, bound) }
}

spec fn Garment.has_a_length(self, body: [u16]) -> Bool {
  any row in 0..Int(@measure_count) { @length_for(body, row) != 0 }
}

// The smallest size whose most no measurement is above. It's -1 if none reaches the smallest size,
// and none if the body has none of the chart's measurements.
pub spec fn Garment.charted(self, body: [u16]) -> Int? {
  opaque

  claim if result is some(position) { -1 <= position <= @size_count }

  if not @has_a_length(body) { return none }
  bound = range_list(0, @size_count + 1).find_where(index => not @is_above(body, index))
  (bound else @size_count + 1) - 1
}

// Does what `Chart.position_for` does. `body` has a length for each measurement's number, which is
// 0 if the body lacks it.
pub inline fn Garment.position_for(self, body: [u16]) -> Int? {
  claim result == @charted(body)

  size_count: Int = @size_count

  // `passed` counts the bounds that some measurement is above.
  var (above, known) = @compare_rows(body, 0, 0)
  var passed = (~u32(above)).trailing_zeros()
  if @measure_count > 4 or size_count >= lanes { (passed, known) = @compare_all_rows(body) }
  proof first_bound_is_charted(self, body, passed)
  if known == 0 { none } else { min(passed - 1, size_count) }
}

// Compares a body with four rows, in some of their lanes. Returns a bit for each bound that it's
// above in any of them, and 0 if it has none of their measurements.
inline fn Garment.compare_rows(self, body: [u16], first_row: Int, first_lane: Int) -> (u16, u16) {
  proved require 0 <= first_lane
    and 0 <= first_row
    and (first_row == 0 or first_row < @measure_count)
  spec end_row = min(first_row + 4, Int(@measure_count))
  claim every k in 0..lanes {
    has_bit(result.0, k)
      == any row in first_row..end_row { @is_above_in(body, row, first_lane + k) }
  }

  claim (result.1 != 0) == any row in first_row..end_row { @length_for(body, row) != 0 }

  var above = [i16(0); lanes], known: u16 = 0

  // Repeating the last row changes nothing, and is quicker than stopping there.
  for j in 0..4 {
    invariant every k in 0..lanes {
      (above[k] < 0) == any row in first_row..min(first_row + j, end_row) {
        @is_above_in(body, row, first_lane + k)
      }
    }

    invariant (known != 0)
      == any row in first_row..min(first_row + j, end_row) { @length_for(body, row) != 0 }

    start = min(first_row + j, Int(@measure_count) - 1) * row_size(@size_count)
    row = @cells[start..start + 4 + 2 * (first_lane + lanes)]
    mm = body[row.load_le32(0)]
    spec index = min(first_row + j, Int(@measure_count) - 1)
    prove first_row <= index < end_row and mm == @length_for(body, index)
    for k in 0..lanes {
      above[k] |= if i16.wrap(row.load_le16(4 + 2 * (first_lane + k))) < i16.wrap(mm) {
        -1
      } else {
        0
      }
    }

    known |= mm
  }

  (masks.bitmask_x16(k => above[k] < 0), known)
}

simd fn Garment.compare_all_rows(self, body: [u16]) -> (Int, u16) {
  claim (result.1 != 0) == @has_a_length(body)
  claim 0 <= result.0 and every bound in 0..result.0 { @is_above(body, bound) }
  claim result.0 > @size_count or not @is_above(body, result.0)

  var passed = 0, known: u16 = 0
  loop {
    var above: u16 = 0
    for group in 0..(Int(@measure_count) + 3) / 4 {
      invariant every k in 0..lanes {
        has_bit(above, k) == any row in 0..min(4 * group, Int(@measure_count)) {
          @is_above_in(body, row, passed + k)
        }
      }

      invariant every row in 0..min(4 * group, Int(@measure_count)) {
        known != 0 or @length_for(body, row) == 0
      }

      first_row = 4 * group
      (bits, mm) = @compare_rows(body, first_row, passed)

      above |= bits
      known |= mm
    }

    proof ones_are_counted(above)
    prove every bound in passed..passed + lanes {
      @is_above(body, bound) == has_bit(above, bound - passed)
    }

    passed += (~u32(above)).trailing_zeros()
    if above != u16.max_value() or passed > @size_count { return (passed, known) }
  }
}

inline fn Garment.slot(self, position: Int) -> Int { Int(@slots_at) + position * Int(@slot_size) }

// Returns a size's name, followed by at least `padding` other bytes from its start, and its size.
pub inline fn Garment.padded_size_name(self, position: Int) -> ([u8], Int) {
  claim if 0 <= position < @size_count {
    0 <= result.1 <= result.0.size and result.0[..result.1] == @sizes()[position]
  }

  claim 0 <= result.1

  slot = @slot(position)
  (@cells[slot + 2..], Int(@cells.load_le16(slot) & name_size_bits))
}

pub inline fn Garment.size_name(self, position: Int) -> [u8] {
  claim if 0 <= position < @size_count { result == @sizes()[position] }

  (bytes, size) = @padded_size_name(position)
  bytes[..size]
}

pub inline fn Garment.find_size(self, text: [u8], name: Span) -> Int? {
  require name.end() <= text.size
  claim result == @sizes().find(name.within(text))
  claim if result is some(position) { 0 <= position < @size_count }

  // One word has the name's size and its first six bytes.
  mask = u64.max_value() >> (48 - 8 * min(Int(name.size), 6))
  wanted = ((text.load_le64(name.at) <<% 16) | u64(name.size)) & mask
  for position in 0..Int(@size_count) {
    invariant every earlier in 0..position { @sizes()[earlier] != name.within(text) }

    is_alike = @cells.load_le64(@slot(position)) & mask & ~u64(sold_out_bit) == wanted
    proof word_compares_names(@cells, @slot(position), text, name)
    if not is_alike { continue }
    if name.size <= 6 or @size_name(position) == name.of(text) { return position }
  }

  none
}

pub inline fn Garment.is_sold_out(self, position: Int) -> Bool {
  claim if 0 <= position < @size_count { result == @stock()[position] }

  @cells.load_le16(@slot(position)) & sold_out_bit != 0
}

// They have the same sizes, measurements, ranges, group and verdicts.
pub spec fn Garment.fits_like(self, other: Garment) -> Bool {
  @sizes() == other.sizes()
    and (@size_count, @measure_count, @slot_size)
      == (other.size_count, other.measure_count, other.slot_size)
    and (@group, @counts, @edition) == (other.group, other.counts, other.edition)
    and @cells.size == other.cells.size
    and every at, cell in @cells {
      @slots_at <= at < @slots_at + @size_count * @slot_size or cell == other.cells[at]
    }
}

pub fn Garment.set_stock(edit self, position: Int, is_sold_out: Bool) {
  require 0 <= position < @size_count
  claim @stock() == (old self).stock().with_item_at(position, is_sold_out)
  claim @sizes() == (old self).sizes() and @counts == old @counts and @edition == old @edition
  claim @fits_like(old self)
  claim every body: List<u16> { @charted(body) == (old self).charted(body) } by {
    rows_decide_the_position(self, old self, body, body)
  }

  slot = @slot(position)
  name_size = @cells.load_le16(slot) & name_size_bits
  @cells.store_le16(slot, if is_sold_out { name_size | sold_out_bit } else { name_size })
}

// One of the first `count` previous sizes was sold out, and is now at this position.
pub spec fn was_sold_out(previous: Garment, count: Int, sizes: [[u8]], position: Int) -> Bool {
  any earlier in 0..min(count, Int(previous.size_count)) {
    previous.stock()[earlier] and sizes.find(previous.sizes()[earlier]) == position
  }
}

// A size that the new chart still has stays sold out.
pub fn Garment.copy_stock(edit self, previous: Garment) {
  claim @sizes() == (old self).sizes()
  claim every position, is_sold_out in @stock() {
    is_sold_out
      == ((old self).stock()[position]
        or was_sold_out(previous, previous.size_count, @sizes(), position))
  }

  for old_position in 0..Int(previous.size_count) {
    invariant @sizes() == (old self).sizes() and @size_count == old @size_count

    if not previous.is_sold_out(old_position) { continue }
    (text, size) = previous.padded_size_name(old_position)
    if @find_size(text, Span.between(0, size)) is some(position) { @set_stock(position, true) }
  }
}

pub inline fn Garment.count_vote(edit self, verdict: Verdict, earlier: Verdict?) {
  @counts[Int(verdict)] += 1
  if earlier is some(replaced) { @counts[Int(replaced)] -= 1 }
}

// Leaves out the shopper's own verdict.
pub inline fn Garment.tally(self, own: Verdict?) -> Tally {
  Tally {
    small: Int(@counts[Int(Verdict.small)]) - Int(own == :small),
    true_to_size: Int(@counts[Int(Verdict.true_to_size)]) - Int(own == :true_to_size),
    large: Int(@counts[Int(Verdict.large)]) - Int(own == :large),
  }
}
