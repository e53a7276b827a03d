// The messages on a connection. Each is one line of JSON, whose field "type" says what it is.
import json { Json }
import ./buyers { Report, Tally, Verdict }
import ./chart { Chart, Name }
import ./shopper { Shopper }

pub const max_line_size = 256 << 10
pub const max_garments = 1_000
pub const max_sent_at_ms = 9_007_199_254_740_991

pub type Request =
  | advise(Batch)
  | sign_in(SignIn)
  | set_chart(SetChart)
  | set_stock(SetStock)
  | set_group(SetGroup)
  | report(Report)

pub Request is Json { tag = :member("type") }

// Milliseconds since 1970, by the caller's clock.
pub type SentAt = Int where 0 <= it <= max_sent_at_ms

pub data Batch is Json {
  deadline_ms: Size,
  sent_at_ms: SentAt? = none,
  shopper: Shopper,
  garments: List<Name>,
} where garments.size <= max_garments, "may have at most 1000 garments"

pub data SignIn { token: Text }
pub data SetChart { garment: Name, chart: Chart }
pub data SetStock { garment: Name, size: Name, sold_out: Bool }
pub data SetGroup { garment: Name, group: Name? = none }

pub type Reply = advice(Advice) | ok | recorded(Recorded) | error(Problem)
pub Reply is Json { tag = :member("type") }

pub data Advice { items: List<Item>, late: Bool }
pub data Recorded { verdict: Verdict? }
pub data Problem { code: Code, message: Text }

// The answer for one garment. `chart_size` is what the chart alone gives, and `buyers` is there if
// they were counted. `cut_short` says that the deadline came first.
pub data Item is Json {
  garment: Name,
  status: Status,
  size: Name? = none,
  evidence: Evidence? = none,
  chart_size: Name? = none,
  similar_size: Name? = none,
  guides: Size? = none,
  buyers: Tally? = none,
  cut_short: Bool = false,
}

pub type Status =
  | suggested
  | sold_out
  | no_size_fits
  | needs_measurements
  | unknown_returned_size
  | unknown_garment

// What decided an answer. `kept` and `returned` are the shopper's own purchases of the garment, and
// `similar` is those of others in its group.
pub type Evidence = chart | similar | buyers | kept | returned

// A client that sends something other than JSON may be speaking another protocol, and one with a
// wrong token may be guessing. Other mistakes leave the connection open, since shoppers share it.
pub table Code | closes_connection: Bool {
  not_json     | true
  bad_token    | true
  bad_request  | false
  too_long     | false
  not_allowed  | false
  not_found    | false
  unavailable  | false
}

pub fn refusal(code: Code, message: Str) -> Reply { :error(Problem { code, message }) }

// An unknown field is refused, so that a misspelled one can't be skipped unnoticed.
pub fn parse(line: [u8]) -> Request fails Problem {
  json.decode_strict<Request>(line) catch e {
    code: Code = if is_json(line) { :bad_request } else { :not_json }
    fail Problem { code, message: e.public_message() }
  }
}

fn is_json(line: [u8]) -> Bool {
  lenient = json.Options { allow_duplicates: true, keep_deeper_raw: true }
  _ = json.parse_with(line, lenient) catch _ { return false }
  true
}

pub fn Reply.line(self) -> Text { json.encode(self) + "\n" }
