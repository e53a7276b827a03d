// Gives each of a set of names a number, counting from 0.
//
// Wherever a name is passed as a span of some text, `spelling.padding` bytes have to follow it.
part proofs/names

import ./probing { has_no_gap, home_for, is_passed, is_table, is_table_size, next_slot }
import ./spelling { Span }

const head_size = 16

// A name's first bytes, and then zeros. That's the whole of most names.
data Head { low: u64, high: u64 }

// Keeps the first `size` bytes of a head.
const head_masks: List<Head> = List.filled_by(head_size + 1, size => {
  Head { low: first_bytes(min(size, 8)), high: first_bytes(max(size - 8, 0)) }
})

fn first_bytes(count: Int) -> u64 {
  if count == 8 { u64.max_value() } else { (u64(1) << (8 * count)) - 1 }
}

inline fn head_of(text: [u8], at: Int, size: Int) -> Head {
  claim if 0 <= at and 0 <= size <= text.size - at { result == head_in(text[at..at + size]) }

  proof if 0 <= at <= text.size - head_size and 0 <= size <= text.size - at {
    masks_give_head(text, at, size)
  }

  mask = head_masks[min(size, head_size)]
  block = text[at..at + head_size]
  Head { low: block.load_le64(0) & mask.low, high: block.load_le64(8) & mask.high }
}

// A head with the name's size in place of its last byte, so that it tells all short names apart.
inline fn key_of(head: Head, size: Size) -> Head {
  Head {
    low: head.low,
    high: (head.high & (u64.max_value() >> 8)) | (u64(min(size, head_size)) << 56),
  }
}

// The seeds are random, so that nobody can choose names that collide.
pub data Hasher { first: u64, second: u64 }

pub fn Hasher.random() -> Hasher {
  seeds = Random.bytes(16)
  Hasher { first: seeds.load_le64(0), second: seeds.load_le64(8) }
}

inline fn fold(a: u64, b: u64) -> u64 { (a *% b) ^ a.mul_high(b) }

// A hash depends on the name alone, and not on where it is or on what follows it.
pub spec fn Hasher.hash_of(self, name: [u8]) -> u64 { @hash_from(@second, name) }

pub inline fn Hasher.hash(self, text: [u8], name: Span) -> u64 {
  claim name.is_in(text) and result == @hash_of(name.within(text))

  var state = @second, at: Int = name.at
  loop {
    invariant if name.end() <= text.size {
      @hash_from(state, text[at..name.end()]) == @hash_of(name.within(text))
    }

    head = head_of(text, at, name.end() - at)
    state = fold(head.low ^ @first, head.high ^ state)
    at += head_size
    if at >= name.end() { return fold(state, 0x9e37_79b9_7f4a_7c15) }
  }
}

pub type Names {
  pub readonly hasher: Hasher,
  slots: List<u32> = [0; 256],  // At least half of them are 0.
  keys: List<Head> = [],
  text: List<u8> = [0; spelling.padding],
  ends: List<u32> = [0],
  pub readonly all: ProofOnly<List<List<u8>>> = proof_only([]),  // by number
}
  claim @keys.size == @all.size and spells(@text, @ends, @all)
  claim every number, name in @all { @keys[number] == key_in(name) }
  claim every number, name in @all { @all.find(name) == number }
  claim is_table(entries(@slots), homes(@hasher, @all, @slots.size))

pub fn Names.new(hasher: Hasher) -> Names {
  claim result.all.is_empty() and result.hasher == hasher

  Names { hasher }
}

pub inline fn Names.count(self) -> Size {
  claim result == @all.size

  @keys.size
}

inline fn span_of(ends: [u32], number: Int) -> Span { Span.between(ends[number], ends[number + 1]) }

pub inline fn Names.spelling(self, number: Int) -> [u8] {
  claim 0 <= number < @all.size and result == @all[number]

  span_of(@ends, number).of(@text)
}

inline fn Names.first_slot(self, hash: u64) -> Int { home_for(hash >> 1, @slots.size) }

pub inline fn Names.prefetch(self, hash: u64) { @slots.prefetch(@first_slot(hash)) }

// Returns what the name's number probably is, or -1, and fetches what it takes to find out.
pub inline fn Names.guess(self, hash: u64) -> Int {
  number = Int(@slots[@first_slot(hash)]) - 1
  @keys.prefetch(number)
  number
}

pub inline fn Names.find(self, text: [u8], name: Span) -> Int? {
  claim result == @all.find(name.within(text))

  @find_hashed(text, name, @hasher.hash(text, name))
}

pub inline fn Names.find_hashed(self, text: [u8], name: Span, hash: u64) -> Int? {
  claim if name.is_in(text) and hash == @hasher.hash_of(name.within(text)) {
    result == @all.find(name.within(text))
  }

  key = key_of(head_of(text, name.at, name.size), name.size)
  var slot = @first_slot(hash)
  spec home = slot
  while @slots[slot] != 0 {
    invariant every passed in 0..@slots.size {
      if name.is_in(text) and is_passed(home, passed, slot) {
        @all.get(@slots[passed] - 1) != name.within(text)
      }
    }

    number = Int(@slots[slot]) - 1
    proof keys_tell_short_names_apart(@all[number], name.within(text))
    if @keys[number] == key and (name.size < head_size or @spelling(number) == name.of(text)) {
      return number
    }

    slot = next_slot(slot, @slots.size)
  }

  proof if @all.find(name.within(text)) is some(number) {
    probing.search_misses_nothing(entries(@slots), homes(@hasher, @all, @slots.size), number, slot)
  }

  none
}

// Returns the name's number, which is the next one if the name is new.
pub fn Names.add(edit self, spelled: [u8]) -> Int {
  claim @all == if (old @all).has(spelled) { old @all } else { old @all + [spelled] }
  claim @all.find(spelled) == result and @hasher == old @hasher

  // The name goes on the end first, since it can only be looked up with padding after it.
  start: Int = @ends[@count()]
  name = Span.between(start, start + spelled.size)
  put_at(edit @text, start, spelled)
  if @find(@text, name) is some(number) { return number }

  number = @count()
  end = u32(name.end())
  @keys.push(key_of(head_of(@text, start, spelled.size), spelled.size))
  @ends.push(end)
  @all = proof_only(@all + [spelled])
  if 2 * @keys.size <= @slots.size {
    give_slot(edit @slots, @hasher, @text, @ends, @all, number)
  } else {
    @slots = slots_for(@hasher, @text, @ends, @all, 2 * @slots.size)
  }

  number
}

fn put_at(edit text: List<u8>, start: Int, spelled: [u8]) {
  proved require 0 <= start <= text.size
  claim start + spelled.size <= text.size and text[..start] == (old text)[..start]
  claim text[start..start + spelled.size] == spelled

  text.grow_to(start + spelled.size + spelling.padding, 0)
  text[start..start + spelled.size].copy_from(spelled)
}

fn slots_for(
  hasher: Hasher,
  text: [u8],
  ends: [u32],
  all: ProofOnly<List<List<u8>>>,
  size: Size,
) -> List<u32> {
  proved require spells(text, ends, all) and is_table_size(size)
  claim result.size == size and is_table(entries(result), homes(hasher, all, size))

  var slots = List<u32>.filled(size, 0)
  for number in 0..ends.size - 1 { give_slot(edit slots, hasher, text, ends, all, number) }

  slots
}

fn give_slot(
  edit slots: [u32],
  hasher: Hasher,
  text: [u8],
  ends: [u32],
  all: ProofOnly<List<List<u8>>>,
  number: Int,
) {
  proved require spells(text, ends, all) and 0 <= number < all.size
  proved require is_table(entries(slots), homes(hasher, all[..number], slots.size))
  claim is_table(entries(slots), homes(hasher, all[..number + 1], slots.size))

  home = home_for(hasher.hash(text, span_of(ends, number)) >> 1, slots.size)
  var slot = home
  while slots[slot] != 0 { slot = next_slot(slot, slots.size) }

  spec before = homes(hasher, all[..number], slots.size)
  proof probing.adding_keeps_table(entries(slots), before, home, slot)
  slots[slot] = u32(number + 1)
}
