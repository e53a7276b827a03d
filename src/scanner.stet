// Reads the tokens of a line of JSON in place.
//
// It only knows JSON's usual forms, and fails with `Unusual` at anything else, whether or not
// that's valid. Each method also passes the blanks after its token.
import hint
import masks
import ./spelling { Span }

const max_name_size = 64

pub data Unusual {}

// The line ends with a newline, and then `spelling.padding` more bytes. `is_checked` says that
// `json.encode` wrote it from a valid request, so its names may have escapes.
pub data Scanner { text: [u8], at: Int, is_checked: Bool }

pub inline fn Scanner.skip_blanks(edit self) {
  while @text[@at] <= ' ' and @text[@at] is ' ' | '\t' | '\r' { @at += 1 }
}

pub inline fn Scanner.accept(edit self, mark: u8) -> Bool {
  if @text[@at] != mark { return false }
  @at += 1
  @skip_blanks()
  true
}

pub inline fn Scanner.demand(edit self, mark: u8) {
  if not @accept(mark) { fail Unusual {} }
}

// `word` is shorter than the padding.
pub inline fn Scanner.accept_word(edit self, word: Str) -> Bool {
  if @text[@at..@at + word.size] != word.bytes { return false }
  @at += word.size
  @skip_blanks()
  true
}

// Returns whether the object or list has another member, or else passes its closing bracket.
pub inline fn Scanner.has_more(edit self, bracket: u8) -> Bool {
  if @accept(',') { return true }
  @demand(bracket)
  false
}

pub inline fn Scanner.number(edit self, least: Int, most: Int) -> Int {
  start = @at
  var value = 0
  while @text[@at].is_digit() and @at - start < 18 {
    value = value * 10 + Int(@text[@at] - '0')
    @at += 1
  }

  has_leading_zero = @text[start] == '0' and @at - start > 1
  if @at == start or has_leading_zero or not (least <= value <= most) { fail Unusual {} }
  @skip_blanks()
  value
}

pub inline fn Scanner.bool(edit self) -> Bool {
  if @accept_word("true") { return true }
  if @accept_word("false") { return false }
  fail Unusual {}
}

pub inline fn Scanner.name(edit self) -> Span {
  if @text[@at] != '"' { fail Unusual {} }
  start = @at + 1
  var end = start + masks.first_set_bit(u64(special_bytes(@text[start..start + 32])) | (1 << 32))
  if @text[end] != '"' or end == start { end = end_of_rare_name(@text, start, @is_checked) }
  @at = end + 1
  @skip_blanks()
  Span.between(start, end)
}

// Has a bit for each byte that's a quote, a backslash, a control character or outside ASCII.
inline fn special_bytes(block: [u8]) -> u32 {
  require block.size == 32

  masks.bitmask_x32(k => (block[k] == '"') | (block[k] == '\\') | (i8.wrap(block[k]) < 32))
}

// Finds the closing quote of a name that's long, or that isn't plain ASCII.
fn end_of_rare_name(text: [u8], start: Int, is_checked: Bool) -> Int {
  hint.no_inline()
  var end = start
  loop {
    specials = special_bytes(text[end..end + 32])
    end += masks.first_set_bit(u64(specials) | (1 << 32))
    if specials == 0 { continue }
    if text[end] == '"' { break }
    if text[end] < ' ' or (text[end] == '\\' and not is_checked) { fail Unusual {} }
    end += if text[end] == '\\' { 2 } else { 1 }
  }

  if is_checked or (1 <= end - start <= max_name_size and text[start..end].utf8() is not none) {
    return end
  }

  fail Unusual {}
}
