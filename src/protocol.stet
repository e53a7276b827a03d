// The messages on a connection. Each is one line of JSON, whose field "type" says what it is.
import json { Json }
import ./advice { Item }
import ./buyers { Report, Verdict }
import ./chart { Chart, Name }
import ./page { Batch }

pub const max_line_size = 256 << 10

pub type Request =
  | advise(Batch)
  | sign_in(SignIn)
  | set_chart(SetChart)
  | set_stock(SetStock)
  | set_group(SetGroup)
  | report(Report)

pub Request is Json { tag = :member("type") }

pub data SignIn { token: Text }
pub data SetChart { garment: Name, chart: Chart }
pub data SetStock { garment: Name, size: Name, sold_out: Bool }
pub data SetGroup { garment: Name, group: Name? = none }

pub type Reply = advice(Advice) | ok | recorded(Recorded) | error(Problem)
pub Reply is Json { tag = :member("type") }

pub data Advice { items: List<Item>, late: Bool }
pub data Recorded { verdict: Verdict? }
pub data Problem { code: Code, message: Text }

// A client that sends something other than JSON may be speaking another protocol, and one with a
// wrong token may be guessing. Other mistakes leave the connection open, since shoppers share it.
pub table Code | closes_connection: Bool {
  not_json     | true
  bad_token    | true
  bad_request  | false
  too_long     | false
  not_allowed  | false
  not_found    | false
  unavailable  | false
}

pub fn refusal(code: Code, message: Str) -> Reply { :error(Problem { code, message }) }

// An unknown field is refused, so that a misspelled one can't be skipped unnoticed.
pub fn parse(line: [u8]) -> Request fails Problem {
  json.decode_strict<Request>(line) catch e {
    code: Code = if is_json(line) { :bad_request } else { :not_json }
    fail Problem { code, message: e.public_message() }
  }
}

fn is_json(line: [u8]) -> Bool {
  lenient = json.Options { allow_duplicates: true, keep_deeper_raw: true }
  _ = json.parse_with(line, lenient) catch _ { return false }
  true
}

pub fn Reply.line(self) -> Text { json.encode(self) + "\n" }
