// The messages on a connection. Each is one line of JSON, whose field "type" says what it is.
import json { Json }
import ./chart { Chart, Name }

pub const max_line_size = 256 << 10

pub type Request = set_chart(SetChart)
pub Request is Json { tag = :member("type") }

pub data SetChart { garment: Name, chart: Chart }

pub type Reply = ok | error(Problem)
pub Reply is Json { tag = :member("type") }

pub data Problem { code: Code, message: Text }

pub type Code = not_json | bad_request | too_long | unavailable

pub fn refusal(code: Code, message: Str) -> Reply { :error(Problem { code, message }) }

// An unknown field is refused, so that a misspelled one can't be skipped unnoticed.
pub fn parse(line: [u8]) -> Request fails Problem {
  json.decode_strict<Request>(line) catch e {
    code: Code = if is_json(line) { :bad_request } else { :not_json }
    fail Problem { code, message: e.public_message() }
  }
}

fn is_json(line: [u8]) -> Bool {
  _ = json.parse(line) catch _ { return false }
  true
}

pub fn Reply.line(self) -> Text { json.encode(self) + "\n" }
