// Writes replies in blocks of a fixed size, which is quicker than copying exactly what's needed.
//
// Each function writes at `at`, and returns where its text ends. It may overwrite up to a block
// after that.
import server/listener
import ./spelling { padding }

pub const block_size = padding

// Replies that are waiting to be sent are `bytes[..size]`. The rest of `bytes` is room for more.
pub data Output { bytes: List<u8> = [], size: Size = 0 }

pub inline fn Output.make_room(edit self, more: Int) {
  @bytes.grow_to(@size + more + block_size, 0)
}

pub fn Output.add(edit self, text: [u8]) {
  @make_room(text.size)
  @size = put(edit @bytes, @size, text)
}

pub fn Output.send(edit self, edit connection: listener.Connection) {
  if @size == 0 { return }
  connection.send_while_reading(@bytes[..@size], 0)  // Unlike `send`, this makes no copy.
  @size = 0
}

pub inline fn put(edit out: [u8], at: Int, text: [u8]) -> Int {
  out[at..at + text.size].copy_from(text)
  at + text.size
}

// Writes the first `size` bytes of `padded`, which has at least a block.
pub inline fn put_start(edit out: [u8], at: Int, padded: [u8], size: Int) -> Int {
  if size > block_size { return put(edit out, at, padded[..size]) }
  out[at..at + block_size].copy_from(padded[..block_size])
  at + size
}

// One of several texts, which can be chosen and written without a branch.
pub data Phrase { block: [u8; block_size], size: u8 }

pub fn Phrase.new(text: Str) -> Phrase {
  var block = [u8(0); block_size]
  block[..text.size].copy_from(text)
  Phrase { block, size: u8(text.size) }
}

pub inline fn put_phrase(edit out: [u8], at: Int, phrase: Phrase) -> Int {
  out[at..at + block_size].copy_from(phrase.block)
  at + phrase.size
}

// Each number's four digits, with zeros in front.
const four_digits: List<u32> = List.filled_by(10_000, n => n.zero_pad(4).bytes.load_le32(0))

pub inline fn put_count(edit out: [u8], at: Int, count: u32) -> Int {
  if count < 10_000 { return put_first_digits(edit out, at, count) }
  var end = put_first_digits(
    edit out,
    at,
    if count < 100_000_000 { count / 10_000 } else { count / 100_000_000 },
  )
  if count >= 100_000_000 {
    out.store_le32(end, four_digits[count / 10_000 % 10_000])
    end += 4
  }

  out.store_le32(end, four_digits[count % 10_000])
  end + 4
}

inline fn put_first_digits(edit out: [u8], at: Int, count: u32) -> Int {
  digits = four_digits[count]
  leading_zeros = ((digits & 0x0f0f_0f0f) | (1 << 24)).trailing_zeros() >> 3
  out.store_le32(at, digits >> (8 * leading_zeros))
  at + 4 - leading_zeros
}

test "a count is written in decimal" (count: u32, shift: u8) {
  var out = [u8(0); block_size]
  for n in [Int(count), Int(count) >> (shift % 32), 10.pow(shift % 10), 10.pow(shift % 10) - 1] {
    end = put_count(edit out, 0, u32(n))
    expect out[..end] == "{n}".bytes
  }
}
