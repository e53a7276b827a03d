// Reads the tokens of a line of JSON in place.
//
// It only knows JSON's usual forms, and fails with `Unusual` at anything else, whether or not
// that's valid. Each method also passes the blanks after its token.
import masks
import ./chart { max_name_size }
import ./spelling { Span }

pub data Unusual {}

// The line ends with a newline, and then `spelling.padding` more bytes. `is_checked` says that
// `json.encode` wrote it from a valid request, so its names may have escapes.
pub data Scanner { text: [u8], at: Int, is_checked: Bool }

pub inline fn Scanner.skip_blanks(edit self) {
  while @text[@at] <= ' ' and @text[@at] is ' ' | '\t' | '\r' { @at += 1 }
}

pub inline fn Scanner.accept(edit self, mark: u8) -> Bool {
  if @text[@at] != mark { return false }
  @at += 1
  @skip_blanks()
  true
}

pub inline fn Scanner.demand(edit self, mark: u8) {
  if not @accept(mark) { fail Unusual {} }
}

// `word` is shorter than the padding.
pub inline fn Scanner.accept_word(edit self, word: Str) -> Bool {
  if not @accept_exact(word) { return false }
  @skip_blanks()
  true
}

// Returns whether the object or list has another member, or else passes its closing bracket.
pub inline fn Scanner.has_more(edit self, bracket: u8) -> Bool {
  if @accept(',') { return true }
  @demand(bracket)
  false
}

pub inline fn Scanner.number(edit self, least: Int, most: Int) -> Int {
  start = @at
  var value = 0
  while @text[@at].is_digit() and @at - start < 18 {
    value = value * 10 + Int(@text[@at] - '0')
    @at += 1
  }

  has_leading_zero = @text[start] == '0' and @at - start > 1
  if @at == start or has_leading_zero or not (least <= value <= most) { fail Unusual {} }
  @skip_blanks()
  value
}

// Reads a positive number of up to four digits, without a branch on how many.
pub inline fn Scanner.short_number(edit self, most: Int) -> u16 {
  require most <= 9_999

  block = @text.load_le32(@at) ^ 0x3030_3030

  // A carry only spoils the bytes after one.
  others = (block | (block +% 0x0606_0606)) & 0xf0f0_f0f0
  size = masks.first_set_bit(u64(others) | (1 << 32)) >> 3
  digits = u32.wrap(u64(block) << (32 - 8 * size))
  pairs = (digits *% 10 +% (digits >> 8)) & 0x00ff_00ff
  value = (pairs & 0xff) * 100 + (pairs >> 16)
  if not (1 <= value <= most) or block & 0xff == 0 { fail Unusual {} }
  @at += size
  @skip_blanks()
  u16(value)
}

pub inline fn Scanner.bool(edit self) -> Bool {
  if @accept_word("true") { return true }
  if @accept_word("false") { return false }
  fail Unusual {}
}

pub inline fn Scanner.name(edit self) -> Span {
  if @text[@at] != '"' { fail Unusual {} }
  @at += 1
  name = @rest_of_name()
  @at += 1
  @skip_blanks()
  name
}

// Passes these exact bytes if they come next, and no blanks after them.
pub inline fn Scanner.accept_exact(edit self, bytes: Str) -> Bool {
  if @text[@at..@at + bytes.size] != bytes.bytes { return false }
  @at += bytes.size
  true
}

// Reads from just after a name's opening quote, and stops at its closing one.
pub inline fn Scanner.rest_of_name(edit self) -> Span {
  start = @at
  var end = start + masks.first_set_bit(u64(special_bytes(@text[start..start + 32])) | (1 << 32))
  if @text[end] != '"' or end == start { end = end_of_rare_name(@text, start, @is_checked) }
  @at = end
  Span.between(start, end)
}

// Has a bit for each byte that's a quote, a backslash, a control character or outside ASCII.
inline fn special_bytes(block: [u8]) -> u32 {
  require block.size == 32

  masks.bitmask_x32(k => (block[k] == '"') | (block[k] == '\\') | (i8.wrap(block[k]) < 32))
}

// Finds the closing quote of a name that's long, or that isn't plain ASCII.
fn end_of_rare_name(text: [u8], start: Int, is_checked: Bool) -> Int {
  var end = start
  loop {
    specials = special_bytes(text[end..end + 32])
    end += masks.first_set_bit(u64(specials) | (1 << 32))
    if specials == 0 { continue }
    if text[end] == '"' { break }
    if text[end] < ' ' or (text[end] == '\\' and not is_checked) { fail Unusual {} }
    end += if text[end] == '\\' { 2 } else { 1 }
  }

  if is_checked or (1 <= end - start <= max_name_size and text[start..end].utf8() is not none) {
    return end
  }

  fail Unusual {}
}
