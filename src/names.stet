// Gives each of a set of names a number, counting from 0.
//
// Wherever a name is passed as a span of some text, `spelling.padding` bytes have to follow it.
import ./spelling { Span }

const head_size = 16

// A name's first bytes, and then zeros. That's the whole of most names.
data Head { low: u64, high: u64 }

// Keeps the first `size` bytes of a head.
const head_masks: List<Head> = List.filled_by(head_size + 1, size => {
  Head { low: first_bytes(min(size, 8)), high: first_bytes(max(size - 8, 0)) }
})

fn first_bytes(count: Int) -> u64 {
  if count == 8 { u64.max_value() } else { (u64(1) << (8 * count)) - 1 }
}

inline fn head_of(text: [u8], at: Int, size: Int) -> Head {
  mask = head_masks[min(size, head_size)]
  block = text[at..at + head_size]
  Head { low: block.load_le64(0) & mask.low, high: block.load_le64(8) & mask.high }
}

// The seeds are random, so that nobody can choose names that collide.
pub data Hasher { first: u64, second: u64 }

pub fn Hasher.random() -> Hasher {
  seeds = Random.bytes(16)
  Hasher { first: seeds.load_le64(0), second: seeds.load_le64(8) }
}

inline fn fold(a: u64, b: u64) -> u64 { (a *% b) ^ a.mul_high(b) }

pub inline fn Hasher.hash(self, text: [u8], name: Span) -> u64 {
  var state = @second, at: Int = name.at
  loop {
    head = head_of(text, at, name.end() - at)
    state = fold(head.low ^ @first, head.high ^ state)
    at += head_size
    if at >= name.end() { return fold(state, 0x9e37_79b9_7f4a_7c15) }
  }
}

pub type Names {
  pub readonly hasher: Hasher,
  slots: List<u32> = [0; 256],  // Each is 0 or a number plus one, and at least half of them are 0.
  heads: List<Head> = [],
  text: List<u8> = [0; spelling.padding],
  ends: List<u32> = [0],
}

pub fn Names.new(hasher: Hasher) -> Names { Names { hasher } }

pub inline fn Names.count(self) -> Size { @heads.size }

inline fn Names.span(self, number: Int) -> Span { Span.between(@ends[number], @ends[number + 1]) }

pub inline fn Names.spelling(self, number: Int) -> [u8] { @span(number).of(@text) }

inline fn Names.first_slot(self, hash: u64) -> Int { Int(hash >> 1) & (@slots.size - 1) }

pub inline fn Names.prefetch(self, hash: u64) { @slots.prefetch(@first_slot(hash)) }

// Returns what the name's number probably is, or -1, and fetches what it takes to find out.
pub inline fn Names.guess(self, hash: u64) -> Int {
  number = Int(@slots[@first_slot(hash)]) - 1
  @heads.prefetch(number)
  number
}

pub inline fn Names.find(self, text: [u8], name: Span) -> Int? {
  @find_hashed(text, name, @hasher.hash(text, name))
}

pub inline fn Names.find_hashed(self, text: [u8], name: Span, hash: u64) -> Int? {
  head = head_of(text, name.at, name.size)
  var slot = @first_slot(hash)
  while @slots[slot] != 0 {
    number = Int(@slots[slot]) - 1
    if @heads[number] == head and (name.size < head_size or @spelling(number) == name.of(text)) {
      return number
    }

    slot = (slot + 1) & (@slots.size - 1)
  }

  none
}

// Returns the name's number, which is the next one if the name is new.
pub fn Names.add(edit self, spelled: [u8]) -> Int {
  // The name goes on the end first, since it can only be looked up with padding after it.
  start = @text.size - spelling.padding
  name = Span.between(start, start + spelled.size)
  @text.grow_by(spelled.size, 0)
  @text[start..name.end()].copy_from(spelled)
  if @find(@text, name) is some(number) {
    @text.truncate(start + spelling.padding)
    return number
  }

  @heads.push(head_of(@text, start, spelled.size))
  @ends.push(u32(name.end()))
  if 2 * @count() <= @slots.size {
    @give_slot(@count() - 1)
  } else {
    @slots = List.filled(2 * @slots.size, 0)
    for number in 0..@count() { @give_slot(number) }
  }

  @count() - 1
}

fn Names.give_slot(edit self, number: Int) {
  var slot = @first_slot(@hasher.hash(@text, @span(number)))
  while @slots[slot] != 0 { slot = (slot + 1) & (@slots.size - 1) }
  @slots[slot] = u32(number + 1)
}
