// Names as the server holds them, which is as they're spelled between the quotes of a reply.
//
// `json.encode` gives each name one spelling, so two names are equal exactly if their spellings
// are, and a name can go from a request to a reply without being decoded. No spelling has a zero
// byte.
import json
import ./chart { Name, max_name_size }

// How many bytes have to follow a spelling, so that it can be read in blocks.
pub const padding = 32

// Each byte of a name may take six to spell.
pub type SpelledSize = Int where 0 <= it <= 6 * max_name_size

// Where some bytes or items are in a list.
pub data Span { at: u32, size: u32 }

pub inline fn Span.between(start: Int, end: Int) -> Span {
  Span { at: u32(start), size: u32(end - start) }
}

pub inline fn Span.end(self) -> Int { Int(@at) + Int(@size) }

pub inline fn Span.of<T>(self, items: [T]) -> [T] { items[@at..@end()] }

pub spec fn Span.is_in<T: Exact>(self, items: [T]) -> Bool { @at + @size <= items.size }

// What `of` gives, for claims, which need a value even if the span is out of range.
pub spec fn Span.within<T: Exact>(self, items: [T]) -> [T] {
  if @is_in(items) { items[@at..@at + @size] } else { [] }
}

pub fn spell(name: Name) -> List<u8> {
  quoted = json.encode(name)
  copy quoted.bytes[1..quoted.size - 1]
}

// Appends a spelling after its size, for `read_sized`.
pub fn put_sized(edit out: List<u8>, name: [u8]) {
  out.put_le16(u16(name.size))
  out.extend(name)
}

pub inline fn read_sized(bytes: [u8], at: Int) -> Span {
  Span.between(at + 2, at + 2 + bytes.load_le16(at))
}
