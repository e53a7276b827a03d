// Writes replies in blocks of a fixed size, which is quicker than copying exactly what's needed.
//
// Each function writes at `at`, and returns where its text ends. It may overwrite up to a block
// after that.
import server/listener
import ./spelling { padding }

pub const block_size = padding

// Replies that are waiting to be sent are `bytes[..size]`. The rest of `bytes` is room for more.
pub data Output { bytes: List<u8> = [], size: Size = 0 } where size <= bytes.size

pub spec fn Output.written(self) -> [u8] { @bytes[..@size] }

pub inline fn Output.make_room(edit self, more: Int) {
  claim @size == old @size and @written() == (old self).written()

  @bytes.grow_to(@size + more + block_size, 0)
}

pub fn Output.add(edit self, text: [u8]) {
  claim @written() == (old self).written() + text

  @make_room(text.size)
  @size = put(edit @bytes, @size, text)
}

pub fn Output.send(edit self, edit connection: listener.Connection) {
  if @size == 0 { return }
  connection.send_while_reading(@bytes[..@size], 0)  // Unlike `send`, this makes no copy.
  @size = 0
}

// `after` has what `before` had up to `at`, and then `text`, which ends at `end`.
pub spec fn has_put(before: [u8], after: [u8], at: Int, end: Int, text: [u8]) -> Bool {
  0 <= at <= end <= after.size and before.size == after.size and after[..end] == before[..at] + text
}

pub inline fn put(edit out: [u8], at: Int, text: [u8]) -> Int {
  claim has_put(old out, out, at, result, text)

  out[at..at + text.size].copy_from(text)
  at + text.size
}

// Writes the first `size` bytes of `padded`, which has at least a block.
pub inline fn put_start(edit out: [u8], at: Int, padded: [u8], size: Int) -> Int {
  proved require 0 <= size
  claim size <= padded.size and has_put(old out, out, at, result, padded[..size])

  if size > block_size { return put(edit out, at, padded[..size]) }
  out[at..at + block_size].copy_from(padded[..block_size])
  at + size
}

// One of several texts, which can be chosen and written without a branch.
pub data Phrase { block: [u8; block_size], size: u8 } where size <= block_size

pub spec fn Phrase.text(self) -> [u8] { @block[..@size] }

pub fn Phrase.new(text: Str) -> Phrase {
  claim result.text() == text.bytes

  var block = [u8(0); block_size]
  block[..text.size].copy_from(text)
  Phrase { block, size: u8(text.size) }
}

pub inline fn put_phrase(edit out: [u8], at: Int, phrase: Phrase) -> Int {
  claim has_put(old out, out, at, result, phrase.text())

  out[at..at + block_size].copy_from(phrase.block)
  at + phrase.size
}

// A number's last four digits, with zeros in front.
spec fn last_digits(n: Int) -> [u8] {
  require 0 <= n

  [u8(48 + n / 1000 % 10), u8(48 + n / 100 % 10), u8(48 + n / 10 % 10), u8(48 + n % 10)]
}

const four_digits: List<u32> = List.filled_by(10_000, n => n.zero_pad(4).bytes.load_le32(0))

fn has_digits(word: u32, n: Size) -> Bool {
  u8.wrap(word) == 48 + n / 1000 % 10
    and u8.wrap(word >> 8) == 48 + n / 100 % 10
    and u8.wrap(word >> 16) == 48 + n / 10 % 10
    and u8.wrap(word >> 24) == 48 + n % 10
}

fn is_digit_table(words: [u32]) -> Bool {
  every n, word in words { has_digits(word, n) }
}

const are_digits_right: Bool = is_digit_table(four_digits)

proof fn table_has_digits(n: Size) {
  require n < 10_000
  claim four_digits.size == 10_000 and has_digits(four_digits[n], n)

  prove are_digits_right
}

pub inline fn put_count(edit out: [u8], at: Int, count: u32) -> Int {
  claim has_put(old out, out, at, result, signed_decimal(count))

  if count < 10_000 { return put_first_digits(edit out, at, count) }
  var end = put_first_digits(
    edit out,
    at,
    if count < 100_000_000 { count / 10_000 } else { count / 100_000_000 },
  )
  if count >= 100_000_000 { end = put_last_digits(edit out, end, count / 10_000) }

  // Each group of four digits carries on from the number before it.
  proof if count >= 100_000_000 { has_four_more_digits(count / 10_000) }
  proof has_four_more_digits(count)
  put_last_digits(edit out, end, count)
}

proof fn has_four_more_digits(n: Int) {
  require n >= 10_000
  claim signed_decimal(n) == signed_decimal(n / 10_000) + last_digits(n)
}

inline fn put_last_digits(edit out: [u8], at: Int, count: u32) -> Int {
  claim has_put(old out, out, at, result, last_digits(count))

  proof table_has_digits(count % 10_000)
  out.store_le32(at, four_digits[count % 10_000])
  at + 4
}

inline fn put_first_digits(edit out: [u8], at: Int, count: u32) -> Int {
  proved require count < 10_000
  claim has_put(old out, out, at, result, signed_decimal(count))

  proof table_has_digits(count)
  digits = four_digits[count]
  leading_zeros = ((digits & 0x0f0f_0f0f) | (1 << 24)).trailing_zeros() >> 3
  prove leading_zeros == Int(count < 10) + Int(count < 100) + Int(count < 1000)
  prove signed_decimal(count) == last_digits(count)[leading_zeros..]
  out.store_le32(at, digits >> (8 * leading_zeros))
  at + 4 - leading_zeros
}

test "a count is written in decimal" (count: u32, shift: u8) {
  var out = [u8(0); block_size]
  for n in [Int(count), Int(count) >> (shift % 32), 10.pow(shift % 10), 10.pow(shift % 10) - 1] {
    end = put_count(edit out, 0, u32(n))
    expect out[..end] == "{n}".bytes
  }
}
