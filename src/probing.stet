// What the hash tables share. Each slot is 0 or an entry's number plus one. A search begins at the
// *home* for its hash, and goes from slot to slot until it comes to its entry or to a 0.

pub spec fn is_table_size(size: Int) -> Bool { 0 < size <= 1 << 56 and size & (size - 1) == 0 }

pub inline fn home_for(bits: u64, size: Size) -> Int {
  claim if is_table_size(size) { 0 <= result < size }

  Int(bits & u64.wrap(size - 1) & (u64.max_value() >> 1))
}

pub inline fn next_slot(slot: Int, size: Size) -> Int {
  proved require is_table_size(size) and 0 <= slot < size
  claim result == if slot + 1 == size { 0 } else { slot + 1 }

  (slot + 1) & (size - 1)
}

// A search from `home` comes to `slot` before `end`.
pub spec fn is_passed(home: Int, slot: Int, end: Int) -> Bool {
  if home <= end { home <= slot < end } else { home <= slot or slot < end }
}

pub spec fn has_no_gap(slots: [Int], home: Int, end: Int) -> Bool {
  every slot in 0..slots.size { not is_passed(home, slot, end) or slots[slot] != 0 }
}

// Every entry has a slot, which a search from its home would reach.
pub spec fn is_table(slots: [Int], homes: [Int]) -> Bool {
  opaque

  claim if result {
    is_table_size(slots.size) and every entry in slots { 0 <= entry <= homes.size }
  }

  is_table_size(slots.size)
    and (every entry in slots { 0 <= entry <= homes.size })
    and (every number in 0..homes.size { slots.has(number + 1) })
    and every slot, entry in slots { entry == 0 or has_no_gap(slots, homes[entry - 1], slot) }
}

pub proof fn empty_is_table(slots: [Int]) {
  require is_table_size(slots.size) and every entry in slots { entry == 0 }
  claim is_table(slots, [])
}

// A search that ends at a 0 has passed every entry with its home.
pub proof fn search_misses_nothing(slots: [Int], homes: [Int], number: Int, end: Int) {
  require is_table(slots, homes) and 0 <= number < homes.size
  require 0 <= end < slots.size and slots[end] == 0
  claim slots.find(number + 1) is some(slot) and is_passed(homes[number], slot, end)
}

pub proof fn adding_keeps_table(slots: [Int], homes: [Int], home: Int, end: Int) {
  require is_table(slots, homes)
  require 0 <= end < slots.size and slots[end] == 0 and has_no_gap(slots, home, end)
  claim is_table(slots.with_item_at(end, homes.size + 1), homes + [home])
}
