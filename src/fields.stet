// Keeps track of which fields an object in a request has had.
import ./scanner { Scanner }

pub table Field | quoted_name: Str {
  kind          | `"type"`
  deadline_ms   | `"deadline_ms"`
  sent_at_ms    | `"sent_at_ms"`
  shopper       | `"shopper"`
  garments      | `"garments"`
  id            | `"id"`
  body_mm       | `"body_mm"`
  history       | `"history"`
  buyer         | `"buyer"`
  purchase      | `"purchase"`
  garment       | `"garment"`
  size          | `"size"`
  outcome       | `"outcome"`
  age_days      | `"age_days"`
  sold_out      | `"sold_out"`
  group         | `"group"`
  chart         | `"chart"`
  sizes         | `"sizes"`
  fits_mm       | `"fits_mm"`
}

// A set of fields, with a bit for each.
pub type Fields { bits: u32 }

pub inline fn Fields.empty() -> Fields { Fields { bits: 0 } }

pub fn Fields.of(fields: [Field]) -> Fields {
  var set = Fields.empty()
  for field in fields { set.bits |= bit_for(field) }
  set
}

inline fn bit_for(field: Field) -> u32 { u32(1) << Int(field) }

pub inline fn Fields.has_all(self, other: Fields) -> Bool { other.bits & ~@bits == 0 }

// If this field comes next, and isn't in the set yet, this adds it and passes its name and colon.
pub inline fn Fields.accept(edit self, edit scanner: Scanner, field: Field) -> Bool {
  if @bits & bit_for(field) != 0 or not scanner.accept_word(field.quoted_name) { return false }
  scanner.demand(':')
  @bits |= bit_for(field)
  true
}
