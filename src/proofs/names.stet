// What the claims about Names are written in, and their lemmas.
part of names

spec fn byte_in(name: [u8], at: Int) -> u8 { name.get(at) else 0 }

spec fn word_in(name: [u8], at: Int) -> u64 {
  opaque

  claim every k in 0..8 { byte_of(result, k) == byte_in(name, at + k) }

  u64(byte_in(name, at))
    | (u64(byte_in(name, at + 1)) << 8)
    | (u64(byte_in(name, at + 2)) << 16)
    | (u64(byte_in(name, at + 3)) << 24)
    | (u64(byte_in(name, at + 4)) << 32)
    | (u64(byte_in(name, at + 5)) << 40)
    | (u64(byte_in(name, at + 6)) << 48)
    | (u64(byte_in(name, at + 7)) << 56)
}

spec fn head_in(name: [u8]) -> Head { Head { low: word_in(name, 0), high: word_in(name, 8) } }

spec fn key_in(name: [u8]) -> Head { key_of(head_in(name), min(name.size, head_size)) }

spec fn Hasher.hash_from(self, state: u64, rest: [u8]) -> u64 {
  decreases rest.size

  head = head_in(rest)
  next = fold(head.low ^ @first, head.high ^ state)
  if rest.size <= head_size {
    fold(next, 0x9e37_79b9_7f4a_7c15)
  } else {
    @hash_from(next, rest[head_size..])
  }
}

spec fn entries(slots: [u32]) -> [Int] { slots.map(entry => Int(entry)) }

spec fn homes(hasher: Hasher, all: [List<u8>], size: Size) -> [Int] {
  all.map(name => home_for(hasher.hash_of(name) >> 1, size))
}

// `text` has the names one after another, and `ends` says where.
spec fn spells(text: [u8], ends: [u32], all: [List<u8>]) -> Bool {
  ends.size == all.size + 1 and ends[all.size] <= text.size and every number, name in all {
    ends[number] <= ends[number + 1] <= ends[all.size]
      and text[ends[number]..ends[number + 1]] == name
  }
}

proof fn bytes_decide_a_word(a: u64, b: u64) {
  claim if every k in 0..8 { byte_of(a, k) == byte_of(b, k) } { a == b } by bits
}

proof fn mask_keeps_first_bytes(word: u64, count: Int) {
  require 0 <= count <= 8
  claim every k in 0..8 {
    byte_of(word & first_bytes(count), k) == if k < count { byte_of(word, k) } else { 0 }
  }
}

proof fn masks_give_head(text: [u8], at: Int, size: Int) {
  require 0 <= at <= text.size - head_size and 0 <= size <= text.size - at

  spec mask = head_masks[min(size, head_size)]
  spec block = text[at..at + head_size]
  claim block.load_le64(0) & mask.low == word_in(text[at..at + size], 0)
  claim block.load_le64(8) & mask.high == word_in(text[at..at + size], 8)

  spec count = min(size, head_size)
  prove mask.low == first_bytes(min(count, 8)) and mask.high == first_bytes(max(count - 8, 0))
  loaded_word_has_bytes(block, 0)
  loaded_word_has_bytes(block, 8)
  mask_keeps_first_bytes(block.load_le64(0), min(count, 8))
  mask_keeps_first_bytes(block.load_le64(8), max(count - 8, 0))
  bytes_decide_a_word(block.load_le64(0) & mask.low, word_in(text[at..at + size], 0))
  bytes_decide_a_word(block.load_le64(8) & mask.high, word_in(text[at..at + size], 8))
}

proof fn keys_tell_short_names_apart(a: [u8], b: [u8]) {
  claim if b.size < head_size and key_in(a) == key_in(b) { a == b }
}
