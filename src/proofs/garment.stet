// Lemmas about a garment's layout.
part of garment

proof fn ones_are_counted(bits: u16) {
  spec count = (~u32(bits)).trailing_zeros()
  claim count <= lanes and (count == lanes) == (bits == u16.max_value())
  claim every k in 0..count { has_bit(bits, k) }
  claim not has_bit(bits, count)
}

proof fn first_bound_is_charted(garment: Garment, body: [u16], passed: Int) {
  require 0 <= passed and every bound in 0..passed { garment.is_above(body, bound) }
  require passed > garment.size_count or not garment.is_above(body, passed)
  claim if garment.has_a_length(body) {
    garment.charted(body) == min(passed - 1, Int(garment.size_count))
  }

  claim garment.has_a_length(body) or garment.charted(body) is none

  spec bounds = range_list(0, garment.size_count + 1)
  if passed <= garment.size_count { prove bounds[passed] == passed }
}

// Only the rows decide the chart's size, though they're compared in blocks that run on past them.
proof fn rows_decide_the_position(a: Garment, b: Garment, body: [u16], same: [u16]) {
  require is_same_body(body, same)
  require a.size_count == b.size_count and a.measure_count == b.measure_count
  require every at in 0..Int(a.slots_at) { a.cells[at] == b.cells[at] }
  claim a.charted(body) == b.charted(same)

  prove every row in 0..Int(a.measure_count) { a.length_for(body, row) == b.length_for(same, row) }
  prove every bound in 0..a.size_count + 1 { a.is_above(body, bound) == b.is_above(same, bound) }
}

pub proof fn same_body_has_same_size(garment: Garment, a: [u16], b: [u16]) {
  require is_same_body(a, b)
  claim garment.charted(a) == garment.charted(b)

  rows_decide_the_position(garment, garment, a, b)
}

pub proof fn Garment.is_charted_like(self, other: Garment, body: [u16]) {
  require @fits_like(other)
  claim @charted(body) == other.charted(body)
  claim every row in 0..Int(@measure_count) { @measure_at(row) == other.measure_at(row) }
  claim every row in 0..Int(@measure_count) {
    every position in 0..Int(@size_count) {
      @middle_at(row, position) == other.middle_at(row, position)
    }
  }

  rows_decide_the_position(self, other, body, body)
}

// The two bodies agree in the measurements of the first `count` rows.
pub spec fn Garment.reads_alike(self, a: [u16], b: [u16], count: Int) -> Bool {
  every row in 0..count { @length_for(a, row) == @length_for(b, row) }
}

pub proof fn Garment.only_its_measures_count(self, a: [u16], b: [u16]) {
  require @reads_alike(a, b, @measure_count)
  claim @charted(a) == @charted(b)

  prove every bound in 0..@size_count + 1 { @is_above(a, bound) == @is_above(b, bound) }
}

spec fn words_match(in_slot: u64, in_text: u64, size: u32) -> Bool {
  mask = u64.max_value() >> (48 - 8 * min(Int(size), 6))
  in_slot & mask & ~u64(sold_out_bit) == ((in_text <<% 16) | u64(size)) & mask
}

proof fn word_compares_bytes(in_slot: u64, in_text: u64, size: u32) {
  require size <= name_size_bits
  claim words_match(in_slot, in_text, size)
    == (u16.wrap(in_slot) & ~sold_out_bit == size
      and every k in 0..6 { k >= size or byte_of(in_slot, k + 2) == byte_of(in_text, k) }) by bits
}

proof fn word_compares_names(cells: [u8], slot: Int, text: [u8], name: Span) {
  require 0 <= slot <= cells.size - 8 and name.at + max(Int(name.size), 8) <= text.size
  require fits_slot(number_at(cells, slot), cells.size - slot)

  spec is_alike = words_match(cells.load_le64(slot), text.load_le64(name.at), name.size)
  claim if name_in(cells, slot) == name.within(text) { is_alike }
  claim if is_alike and name.size <= 6 { name_in(cells, slot) == name.within(text) }

  if name.size <= name_size_bits {
    word_compares_bytes(cells.load_le64(slot), text.load_le64(name.at), name.size)
    loaded_word_has_bytes(cells, slot)
    loaded_word_has_bytes(text, name.at)
  }
}

// The slot has this name, and is in stock.
spec fn has_name(cells: [u8], slot: Int, name: [u8]) -> Bool {
  0 <= slot
    and slot + 2 + name.size <= cells.size
    and name.size <= name_size_bits
    and number_at(cells, slot) == name.size
    and name_in(cells, slot) == name
}
