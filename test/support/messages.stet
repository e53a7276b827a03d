// Writes the scripts' requests, each as a line with its newline. It shares no code with the server.
import json { Json }

pub type Body = Map<Text, Int>
pub type Outcome = kept | too_small | too_large
pub data Purchase is Json { garment: Text, size: Text, outcome: Outcome, age_days: Int? = none }
pub data Chart is Json { sizes: List<Text>, fits_mm: Map<Text, List<(Int, Int)>> }

pub fn numbered(prefix: Str, count: Int) -> List<Text> { List.filled_by(count, i => "{prefix}{i}") }

pub fn chest(mm: Int) -> Body { Map.of_pairs([("chest", mm)]) }

pub fn chest_chart(sizes: List<Text>, ranges: List<(Int, Int)>) -> Chart {
  Chart { sizes, fits_mm: Map.of_pairs([("chest", ranges)]) }
}

pub const small_chart = chest_chart(["S", "M"], [(860, 940), (940, 1_020)])

// It has the sizes "0" to "127", and the measurements "m0" to "m15".
pub fn largest_chart() -> Chart {
  ranges = List.filled_by(128, i => (1_000 + 10 * i, 1_010 + 10 * i))
  Chart { sizes: numbered("", 128), fits_mm: Map.of(numbered("m", 16), name => (name, ranges)) }
}

// The largest chart gives this body that size.
pub fn body_in_size(size: Int, measurement_count: Int = 16) -> Body {
  Map.of(numbered("m", measurement_count), name => (name, 1_005 + 10 * size))
}

// It has nearly as many measurements as a line has room for, which makes it slow to read.
pub fn longest_body() -> Body {
  Map.of(List.filled_by(28_000, i => i), i => (i.to_radix(36, 1), 1))
}

fn request(kind: Str) -> json.Writer { json.object().text("type", kind) }

pub fn sign_in(token: Str) -> Text { request("sign_in").text("token", token).finish() + "\n" }

pub fn set_chart(garment: Str, chart: Chart) -> Text {
  request("set_chart").text("garment", garment).put("chart", chart).finish() + "\n"
}

pub fn set_group(garment: Str, group: Str) -> Text {
  request("set_group").text("garment", garment).text("group", group).finish() + "\n"
}

pub fn sell_out(garment: Str, size: Str) -> Text {
  stock = request("set_stock").text("garment", garment).text("size", size)
  stock.put("sold_out", true).finish() + "\n"
}

const usual_body: Body = chest(980)

pub fn report_too_small(
  garment: Str,
  buyer: Str,
  size: Str = "M",
  body: Body = usual_body,
) -> Text {
  report = request("report").text("buyer", buyer).put("body_mm", body)
  report.put("purchase", Purchase { garment, size, outcome: :too_small }).finish() + "\n"
}

// How a batch is written. The last two are refused.
pub type Form = compact | spaced | without_garments | misspelled_history

// Blanks are put in front of its line until that has `min_size` bytes.
pub data Batch {
  garments: List<Text>,
  deadline: Duration = 60s,
  sent_at_ms: Int? = none,
  id: Text? = none,
  body: Body = usual_body,
  history: List<Purchase> = [],
  min_size: Size = 0,
}

pub fn Batch.line(self, form: Form = :compact) -> Text {
  var shopper = List<Text>()
  if @id is some(id) { shopper.push(member("id", json.encode(id))) }
  shopper.push(member("body_mm", json.encode(@body)))
  history_name = if form is :misspelled_history { "misspelled" } else { "history" }
  shopper.push(member(history_name, json.encode(@history)))

  var batch: List<Text> = [member("type", `"advise"`), member("deadline_ms", "{@deadline.ms()}")]
  if @sent_at_ms is some(time) { batch.push(member("sent_at_ms", "{time}")) }
  batch.push(member("shopper", "\{{shopper.join(",")}}"))
  match form {
    :compact | :misspelled_history => batch.push(member("garments", json.encode(@garments)))
    :spaced => batch.push(`"garments" : ` + json.encode(@garments) + " ")
    :without_garments => {}
  }

  "\{{batch.join(",")}}\n".pad_start(@min_size)
}

fn member(name: Str, value: Str) -> Text { "\"{name}\":{value}" }
