// Reads batches and changes without building a Text for each name. A request says where its names
// are in the line that it came in.
//
// protocol.stet decides what's a valid request. A line that isn't in a usual form goes there, and
// is read here once it has been written out again.
import json
import ./chart { max_mm }
import ./fields { Fields }
import ./packed_chart { Measure, Parts }
import ./protocol { SentAt, max_garments, max_sent_at_ms }
import ./scanner { Scanner, Unusual }
import ./shopper { Outcome, max_age_days, max_recent_days }
import ./spelling { Span, padding }

// Looking for a repeated measurement takes quadratic time, so a longer list counts as unusual.
const max_usual_measurements = 32

pub data Measurement { name: Span, mm: u16 }
pub data Purchase { garment: Span, size: Span, outcome: Outcome, age_days: u16? }

pub inline fn Purchase.is_old(self) -> Bool { @age_days is some(days) and days > max_recent_days }

// In these, `body`, `history`, `garments` and `chart` are parts of the lists in `Lines`.
pub data Shopper { id: Span?, body: Span, history: Span }
pub data Batch { deadline_ms: Int, sent_at_ms: SentAt?, shopper: Shopper, garments: Span }
pub data SetChart { garment: Span, chart: Span }
pub data SetStock { garment: Span, size: Span, sold_out: Bool }
pub data SetGroup { garment: Span, group: Span? }
pub data Report { buyer: Span, body: Span, purchase: Purchase }

pub type Change = set_chart(SetChart) | set_stock(SetStock) | set_group(SetGroup) | report(Report)
pub type Request = advise(Batch) | change(Change) | sign_in(Text)

// Some lines, and the lists that were read from them. Every name is a part of `text`.
pub data Lines {
  text: List<u8> = [],
  measurements: List<Measurement> = [],
  purchases: List<Purchase> = [],
  garments: List<Span> = [],
  packed_charts: List<u8> = [],
}

pub fn Lines.clear(edit self) {
  @text.clear()
  @measurements.clear()
  @purchases.clear()
  @garments.clear()
  @packed_charts.clear()
}

// Reads a line in any form.
pub fn Lines.read(edit self, line: [u8]) -> Request fails protocol.Problem {
  @add_usual(line) else @add_checked(protocol.parse(line))
}

// Returns none unless the line is a valid batch or change, in a usual form.
fn Lines.add_usual(edit self, line: [u8]) -> Request? { @add(line, false) }

pub fn Lines.add_checked(edit self, request: protocol.Request) -> Request {
  if request is :sign_in(credentials) { return :sign_in(credentials.token) }

  // If a Request were encoded by itself, `stet accept` would take it for a type that's saved.
  listed = json.encode([request])
  @add(listed.bytes[1..listed.size - 1], true)
    else panic("a valid request can be read as it's written")
}

simd fn Lines.add(edit self, line: [u8], is_checked: Bool) -> Request? {
  start = max(@text.size - padding, 0)  // The last line's padding is no longer needed.
  var text = @text.take()
  text.truncate(start)
  text.extend(line)
  text.push('\n')
  text.extend([u8(0); padding])

  var scanner = Scanner { text, at: start, is_checked }
  request: Request? = @read_request(edit scanner) catch _ { none }
  is_whole = scanner.at == start + line.size
  @text = text
  if is_whole { request } else { none }
}

inline fn needed<T: Copy>(field: T?) -> T { field else fail Unusual {} }

// The fields that each kind of request may have. Those that it has to have are `needed` below.
table Kind  | allowed: Fields {
  advise    | Fields.of([:kind, :deadline_ms, :sent_at_ms, :shopper, :garments])
  report    | Fields.of([:kind, :buyer, :body_mm, :purchase])
  set_stock | Fields.of([:kind, :garment, :size, :sold_out])
  set_chart | Fields.of([:kind, :garment, :chart])
  set_group | Fields.of([:kind, :garment, :group])
}

inline fn Lines.read_request(edit self, edit scanner: Scanner) -> Request {
  var kind: Kind? = none, deadline_ms: Int? = none, shopper: Shopper? = none
  var garments: Span? = none, buyer: Span? = none, body: Span? = none, purchase: Purchase? = none
  var garment: Span? = none, size: Span? = none, sold_out: Bool? = none, chart: Span? = none
  var sent_at_ms: SentAt? = none, group: Span? = none, seen = Fields.empty()

  scanner.skip_blanks()
  scanner.demand('{')
  loop {
    if seen.accept(edit scanner, :kind) {
      kind = read_kind(edit scanner)
    } else if seen.accept(edit scanner, :buyer) {
      buyer = scanner.name()
    } else if seen.accept(edit scanner, :body_mm) {
      body = @read_body(edit scanner)
    } else if seen.accept(edit scanner, :purchase) {
      purchase = read_purchase(edit scanner, allows_age: false)
    } else if seen.accept(edit scanner, :deadline_ms) {
      deadline_ms = scanner.number(0, Size.largest())
    } else if seen.accept(edit scanner, :shopper) {
      shopper = @read_shopper(edit scanner)
    } else if seen.accept(edit scanner, :garments) {
      garments = read_names(edit scanner, edit @garments)
    } else if seen.accept(edit scanner, :sent_at_ms) {
      sent_at_ms = read_sent_at(edit scanner)
    } else if seen.accept(edit scanner, :garment) {
      garment = scanner.name()
    } else if seen.accept(edit scanner, :size) {
      size = scanner.name()
    } else if seen.accept(edit scanner, :sold_out) {
      sold_out = scanner.bool()
    } else if seen.accept(edit scanner, :chart) {
      (packed, end) = read_chart(scanner, edit @packed_charts)
      (chart, scanner.at) = (packed, end)
    } else if seen.accept(edit scanner, :group) {
      group = read_name_or_null(edit scanner)
    } else {
      fail Unusual {}
    }

    if not scanner.has_more('}') { break }
  }

  if not needed(kind).allowed.has_all(seen) { fail Unusual {} }
  match needed(kind) {
    :advise if needed(garments).size > max_garments => fail Unusual {}
    :advise => :advise(Batch {
      deadline_ms: needed(deadline_ms),
      sent_at_ms,
      shopper: needed(shopper),
      garments: needed(garments),
    })
    :report => :change(:report(Report {
      buyer: needed(buyer),
      body: needed(body),
      purchase: needed(purchase),
    }))
    :set_stock => :change(:set_stock(SetStock {
      garment: needed(garment),
      size: needed(size),
      sold_out: needed(sold_out),
    }))
    :set_chart => :change(:set_chart(SetChart { garment: needed(garment), chart: needed(chart) }))
    :set_group => :change(:set_group(SetGroup { garment: needed(garment), group }))
  }
}

inline fn read_kind(edit scanner: Scanner) -> Kind {
  if scanner.accept_word(`"report"`) { return :report }
  if scanner.accept_word(`"advise"`) { return :advise }
  if scanner.accept_word(`"set_stock"`) { return :set_stock }
  if scanner.accept_word(`"set_chart"`) { return :set_chart }
  if scanner.accept_word(`"set_group"`) { return :set_group }
  fail Unusual {}
}

inline fn read_sent_at(edit scanner: Scanner) -> SentAt? {
  if scanner.accept_word("null") { none } else { SentAt(scanner.number(0, max_sent_at_ms)) }
}

inline fn read_name_or_null(edit scanner: Scanner) -> Span? {
  if scanner.accept_word("null") { none } else { scanner.name() }
}

inline fn Lines.read_shopper(edit self, edit scanner: Scanner) -> Shopper {
  var id: Span? = none, body: Span? = none, history: Span? = none, seen = Fields.empty()
  scanner.demand('{')
  loop {
    if seen.accept(edit scanner, :id) {
      id = read_name_or_null(edit scanner)
    } else if seen.accept(edit scanner, :body_mm) {
      body = @read_body(edit scanner)
    } else if seen.accept(edit scanner, :history) {
      start = @purchases.size
      read_each(edit scanner, '[', ']', (edit item) => {
        @purchases.push(read_purchase(edit item, allows_age: true))
      })

      history = Span.between(start, @purchases.size)
    } else {
      fail Unusual {}
    }

    if not scanner.has_more('}') { break }
  }

  Shopper { id, body: needed(body), history: needed(history) }
}

inline fn read_each(
  edit scanner: Scanner,
  opening: u8,
  closing: u8,
  read_one: fn(edit Scanner) fails Unusual,
) {
  scanner.demand(opening)
  if scanner.accept(closing) { return }
  loop {
    read_one(edit scanner)
    if not scanner.has_more(closing) { return }
  }
}

inline fn read_names(edit scanner: Scanner, edit names: List<Span>) -> Span {
  start = names.size
  read_each(edit scanner, '[', ']', (edit item) => {
    if not item.accept_exact(`"`) { fail Unusual {} }
    loop {
      names.push(item.rest_of_name())
      if not item.accept_exact(`","`) { break }
    }

    item.demand('"')
  })

  Span.between(start, names.size)
}

inline fn read_mm(edit scanner: Scanner) -> u16 { scanner.short_number(max_mm) }

inline fn Lines.read_body(edit self, edit scanner: Scanner) -> Span {
  start = @measurements.size
  read_each(edit scanner, '{', '}', (edit member) => {
    name = member.name()
    if not member.is_checked and may_repeat(member.text, @measurements[start..], name) {
      fail Unusual {}
    }

    member.demand(':')
    @measurements.push(Measurement { name, mm: read_mm(edit member) })
  })

  Span.between(start, @measurements.size)
}

inline fn may_repeat(text: [u8], earlier: [Measurement], name: Span) -> Bool {
  earlier.size >= max_usual_measurements or earlier.any(other => {
    text.load_le16(other.name.at) == text.load_le16(name.at)
      and other.name.of(text) == name.of(text)
  })
}

// Most purchases are just as `json.encode` would write them, which takes fewer steps to read.
inline fn read_compact_purchase(edit scanner: Scanner, allows_age: Bool) -> Purchase? {
  if not scanner.accept_exact(`{"garment":"`) { return none }
  garment = scanner.rest_of_name()
  if not scanner.accept_exact(`","size":"`) { return none }
  size = scanner.rest_of_name()
  if not scanner.accept_exact(`","outcome":`) { return none }
  outcome = read_outcome(edit scanner)
  has_age = allows_age and scanner.accept_word(`,"age_days":`)
  age_days: u16? = if has_age { read_age(edit scanner) } else { none }
  if scanner.accept('}') { Purchase { garment, size, outcome, age_days } } else { none }
}

inline fn read_purchase(edit scanner: Scanner, allows_age: Bool) -> Purchase {
  start = scanner.at
  if read_compact_purchase(edit scanner, allows_age) is some(purchase) { return purchase }
  scanner.at = start

  var garment: Span? = none, size: Span? = none, outcome: Outcome? = none
  var age_days: u16? = none, seen = Fields.empty()
  scanner.demand('{')
  loop {
    if seen.accept(edit scanner, :garment) {
      garment = scanner.name()
    } else if seen.accept(edit scanner, :size) {
      size = scanner.name()
    } else if seen.accept(edit scanner, :outcome) {
      outcome = read_outcome(edit scanner)
    } else if allows_age and seen.accept(edit scanner, :age_days) {
      age_days = read_age(edit scanner)
    } else {
      fail Unusual {}
    }

    if not scanner.has_more('}') { break }
  }

  Purchase { garment: needed(garment), size: needed(size), outcome: needed(outcome), age_days }
}

inline fn read_age(edit scanner: Scanner) -> u16? {
  if scanner.accept_word("null") { none } else { u16(scanner.number(0, max_age_days)) }
}

inline fn read_outcome(edit scanner: Scanner) -> Outcome {
  if scanner.accept_word(`"kept"`) { return :kept }
  if scanner.accept_word(`"too_small"`) { return :too_small }
  if scanner.accept_word(`"too_large"`) { return :too_large }
  if scanner.accept_word(`"other_return"`) { return :other_return }
  fail Unusual {}
}

// Appends the chart to `packed`. Returns its place there, and where it ends in the text.
simd fn read_chart(start: Scanner, edit packed: List<u8>) -> (Span, Int) {
  var scanner = copy start, seen = Fields.empty()
  var names = List<Span>(), ranges = List<u8>(), measures = List<(Span, Span)>()
  read_each(edit scanner, '{', '}', (edit field) => {
    if seen.accept(edit field, :sizes) {
      _ = read_names(edit field, edit names)
    } else if seen.accept(edit field, :fits_mm) {
      read_each(edit field, '{', '}', (edit member) => {
        name = member.name()
        member.demand(':')
        measures.push((name, read_ranges(edit member, edit ranges)))
      })
    } else {
      fail Unusual {}
    }
  })

  parts = Parts {
    sizes: names.map(name => name.of(start.text)),
    measures: measures.map(((name, own)) => Measure {
      name: name.of(start.text),
      ranges: own.of(ranges),
    }),
  }

  if not parts.is_valid() { fail Unusual {} }
  at = packed.size
  parts.pack(edit packed)
  (Span.between(at, packed.size), scanner.at)
}

inline fn read_ranges(edit scanner: Scanner, edit ranges: List<u8>) -> Span {
  start = ranges.size
  read_each(edit scanner, '[', ']', (edit range) => {
    range.demand('[')
    ranges.put_le16(read_mm(edit range))
    range.demand(',')
    ranges.put_le16(read_mm(edit range))
    range.demand(']')
  })

  Span.between(start, ranges.size)
}
