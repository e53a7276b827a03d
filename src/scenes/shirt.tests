// The scenes' requests and replies, which are mostly about one shirt.
import json
import server/scenarios { send_sigterm, start }
import ../chart { Chart, Millimeters, Name }
import ../fixtures
import ../protocol
import ../shopper { Outcome, Purchase }
import ./harness { ok, send }

pub const shirt_chart = Chart {
  sizes: ["S", "M", "L"],
  fits_mm: Map.of_pairs([("chest", [(860, 940), (940, 1020), (1020, 1100)])]),
}

const tee_chart = Chart {
  sizes: ["S", "M", "L"],
  fits_mm: Map.of_pairs([("chest", [(880, 960), (960, 1040), (1040, 1120)])]),
}

pub fn set_chart(garment: Name, chart: Chart) -> Text {
  json.encode(protocol.Request.set_chart(protocol.SetChart { garment, chart }))
}

pub const set_shirt: Text = set_chart("shirt", shirt_chart)
pub const set_tee: Text = set_chart("tee", tee_chart)

pub fn set_group(garment: Name, group: Name?) -> Text {
  json.encode(protocol.Request.set_group(protocol.SetGroup { garment, group }))
}

pub fn stock(size: Str, is_sold_out: Bool) -> Text {
  json.object()
    .put("type", "set_stock")
    .put("garment", "shirt")
    .text("size", size)
    .put("sold_out", is_sold_out)
    .finish()
}

pub fn report(buyer: Name, size: Name, outcome: Outcome, chest: Millimeters = 980) -> Text {
  json.encode(protocol.Request.report(fixtures.report(buyer, size, outcome, chest)))
}

pub fn report_too_small(buyers: Int) {
  for i in 0..buyers {
    expect send("seller", report("buyer-{i}", "M", :too_small)).contains("small")
  }
}

pub fn add_small_shirt() {
  expect send("seller", set_shirt) == ok
  report_too_small(5)
}

pub fn add_tops() {
  for change in [set_shirt, set_tee, set_group("shirt", "tops"), set_group("tee", "tops")] {
    expect send("seller", change) == ok
  }
}

pub const returned_m = Purchase { garment: "shirt", size: "M", outcome: :too_small }

pub fn batch(
  garments: [Text],
  chest: Int = 980,
  history: List<Purchase> = [],
  deadline_ms: Int = 50,
) -> Text {
  shopper =
    json.object().object("body_mm", json.object().put("chest", chest)).put("history", history)

  json.object()
    .put("type", "advise")
    .put("deadline_ms", deadline_ms)
    .object("shopper", shopper)
    .texts("garments", garments)
    .finish()
}

// Adds a `sent_at_ms` to a batch, with the JSON of its value.
pub fn with_sent_at(line: Str, value: Str) -> Text { `{"sent_at_ms":` + "{value},{line[1..]}" }

pub fn shirt_batch(deadline_ms: Int, sent_at_ms: Int?, history: List<Purchase> = []) -> Text {
  line = batch(["shirt"], history: history, deadline_ms: deadline_ms)
  if sent_at_ms is some(time) { with_sent_at(line, "{time}") } else { line }
}

// Asks about the shirt, and returns its status, size and evidence.
pub fn ask(chest: Int = 980, history: List<Purchase> = [], connection: Str = "page") -> Text {
  reply = json.parse(send(connection, batch(["shirt"], chest, history)))
  item = reply.at("items").item(0)
  ["status", "size", "evidence"].filter_map(field => item.at(field).opt_text()).join(" ")
}

// Restarts the server, and returns its reply about the shirt.
pub fn saved_advice() -> Text {
  send_sigterm()
  start([])
  send("after", batch(["shirt"]))
}

// What a shopper is told about a shirt that five buyers found small.
pub fn shirt_reply(is_cut_short: Bool, is_late: Bool, has_returned: Bool = false) -> Text {
  size = if is_cut_short and not has_returned { "M" } else { "L" }
  evidence = if not is_cut_short { "buyers" } else if has_returned { "returned" } else { "chart" }
  buyers = if is_cut_short { "" } else { `"buyers":{"small":5,"true_to_size":0,"large":0},` }
  `{"type":"advice","items":[{"garment":"shirt","status":"suggested","size":"`
    + size
    + `","evidence":"`
    + evidence
    + `","chart_size":"M",`
    + buyers
    + "\"cut_short\":{is_cut_short}}],\"late\":{is_late}}"
}

pub const full_answer: Text = shirt_reply(false, false)
pub const late_answer: Text = shirt_reply(true, true)
