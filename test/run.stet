// Runs the built server with real sockets and a real clock: the largest batch, deadlines that cut a
// page short, backlogs and many clients.
import json
import net
import tasks
import server/listener
import ./client { exchange, sign_in }

const garment_count = 1_000
const size_count = 128
const measurements: List<Text> = List.filled_by(16, i => "m{i}")

// Sends all the lines at once and closes its sending side, and returns a reply for each.
fn exchange_in_bulk(port: net.Port, lines: [Text]) -> List<Text> {
  socket = net.connect("127.0.0.1", port)
  var connection = listener.wrap_outgoing(socket.id(), 60s)
  connection.send_while_reading(lines.join("\n") + "\n", 1 << 30)
  Net.shutdown(socket)
  replies = lines.map(_ => connection.read_line(1 << 20).utf8_lossy())

  // A reset could lose the last replies on their way.
  _ = tasks.sleep(100ms)
  var rest = List<u8>()
  if Net.read_some(socket, edit rest, 1) is not :closed { panic("a connection didn't end cleanly") }
  replies
}

// Several sellers and shoppers each send far more than the server reads ahead. Seller `n` reports
// on garment `n`, and each shopper asks about garments that nobody is reporting on.
fn check_backlogs(port: net.Port) {
  _ = tasks.map_index(6, n => if n < 3 { check_seller(port, "g{n}") } else { check_shopper(port) })
}

fn check_seller(port: net.Port, garment: Str) {
  reports = List.filled_by(5_000, i => {
    report = json.object().put("type", "report").put("buyer", "{i}").put("body_mm", body())
    report.object("purchase", too_small(garment, 100)).finish()
  })

  replies = exchange_in_bulk(port, [sign_in()] + reports)
  if not replies[1..].all(reply => reply.contains("small")) { panic("a report was refused") }
  if not exchange(port, [small_batch(garment)])[0].contains(`"small":5000,`) {
    panic("a confirmed report wasn't counted")
  }
}

fn check_shopper(port: net.Port) {
  garments = List.filled_by(5_000, i => "g{3 + i % 900}")
  for i, reply in exchange_in_bulk(port, garments.map(garment => small_batch(garment))) {
    if not reply.contains("\"{garments[i]}\"," + `"status":"suggested","size":"101"`) {
      panic("a batch in a backlog got the wrong reply")
    }
  }
}

fn small_batch(garment: Str) -> Text {
  shopper = `{"body_mm":` + json.encode(body()) + `,"history":[]}`
  `{"type":"advise","deadline_ms":60000,"shopper":` + shopper + ",\"garments\":[\"{garment}\"]}"
}

// Every chart gives this body the size "100".
fn body() -> Map<Text, Int> { Map.of(measurements, name => (name, 2_005)) }

// Adds a garment with the largest chart that's allowed, and five buyers who found it small.
fn add_garment(port: net.Port, garment: Str) {
  ranges = List.filled_by(size_count, i => (1_000 + 10 * i, 1_010 + 10 * i))
  chart = json.object()
    .texts("sizes", List.filled_by(size_count, i => "{i}"))
    .put("fits_mm", Map.of(measurements, name => (name, ranges)))

  var lines: List<Text> = [
    sign_in(),
    json.object().put("type", "set_chart").text("garment", garment).object("chart", chart).finish(),
  ]

  for i in 0..5 {
    report = json.object().put("type", "report").put("buyer", "{i}").put("body_mm", body())
    lines.push(report.object("purchase", too_small(garment, 100)).finish())
  }

  for reply in exchange(port, lines) {
    if reply.contains("error") { panic("a change was refused: {reply}") }
  }
}

fn too_small(garment: Str, size: Int) -> json.Writer {
  json.object().text("garment", garment).put("size", "{size}").put("outcome", "too_small")
}

// Asks about every garment, with a history that nearly fills the line.
fn largest_batch(deadline_ms: Int, sent_at_ms: Int?) -> Text {
  history = List.filled_by(4_600, i => too_small("g{i % garment_count}", 99).finish())
  batch_with(history, deadline_ms, sent_at_ms)
}

fn batch_with(history: [Text], deadline_ms: Int, sent_at_ms: Int?) -> Text {
  shopper = `{"body_mm":` + json.encode(body()) + `,"history":[` + history.join(",") + "]}"
  garments = json.encode(List.filled_by(garment_count, i => "g{i}"))
  `{"type":"advise","deadline_ms":`
    + "{deadline_ms},\"shopper\":{shopper},\"garments\":{garments}"
    + (sent_at_ms.map(time => ",\"sent_at_ms\":{time}") else "")
    + "}"
}

fn answers_in(reply: json.Doc) -> List<Text> {
  reply.at("items").list(f: item => {
    "{item.at("size").text()} {item.at("evidence").text()} {item.at("cut_short").bool()}"
  })
}

// Checks each answer in a reply, and returns how many of them were improved by buyers.
fn count_improved(port: net.Port, deadline_ms: Int, sent_at_ms: Int? = none) -> Int {
  reply = json.parse(exchange(port, [largest_batch(deadline_ms, sent_at_ms)])[0])
  answers = answers_in(reply)
  improved = answers.count(answer => answer == "101 buyers false")
  expected = List<Text>.filled_by(garment_count, i => {
    if i < improved { "101 buyers false" } else { "100 chart true" }
  })

  if answers != expected { panic("wrong answers with a deadline of {deadline_ms} ms") }
  if deadline_ms == 0 and not reply.at("late").bool() { panic("a late reply didn't say so") }
  improved
}

// Puts the garments in groups of ten, and asks about them all for a shopper who kept nine of each.
fn check_largest_groups(port: net.Port) {
  groups = List.filled_by(garment_count, i => {
    json.object().put("type", "set_group").put("garment", "g{i}").put("group", "{i / 10}").finish()
  })

  if exchange_in_bulk(port, [sign_in()] + groups).any(reply => reply.contains("error")) {
    panic("a group was refused")
  }

  history = List.filled_by(5_500, i => i % garment_count).filter(i => i % 10 != 0).map(i => {
    json.object().put("garment", "g{i}").put("size", "120").put("outcome", "kept").finish()
  })

  for deadline_ms in [0, 3, 4, 5, 6, 8, 60_000] {
    reply = exchange(port, [batch_with(history, deadline_ms, none)])[0]
    answers = answers_in(json.parse(reply))
    improved = reply.count(`"similar_size":"119","guides":8,`)
    expected = List<Text>.filled_by(garment_count, i => {
      if i % 10 != 0 {
        "120 kept false"
      } else if i / 10 < improved {
        "120 buyers false"
      } else {
        "100 chart true"
      }
    })

    if answers != expected {
      panic("wrong answers from guides with a deadline of {deadline_ms} ms")
    }

    if deadline_ms == 0 and improved > 0 { panic("guides were found after the deadline") }
    if deadline_ms == 60_000 and improved != 100 { panic("guides were left out with time left") }
  }
}

fn aged(garment: Int, size: Int, outcome: Str, age_days: Int) -> Text {
  json.object()
    .put("garment", "g{garment}")
    .put("size", "{size}")
    .text("outcome", outcome)
    .put("age_days", age_days)
    .finish()
}

// Each garment's newer kept size is ruled out by an old return, so it can only guide the others in
// its group. The history nearly fills the line.
fn check_largest_ages(port: net.Port) {
  var history = List<Text>()
  for i in 0..garment_count {
    history.push(aged(i, 110, "too_small", 731))
    history.push(aged(i, 105, "kept", 730))
    history.push(aged(i, 120, "kept", 731))
    if i % 4 != 0 { history.push(aged(i, 90, "too_large", 36_500)) }
  }

  for is_late in [true, false] {
    reply = exchange(port, [batch_with(history, if is_late { 0 } else { 60_000 }, none)])[0]
    guided = reply.count(`"similar_size":"104","guides":8,`)
    if answers_in(json.parse(reply)) != List<Text>.filled(garment_count, "111 returned {is_late}")
        or guided != (if is_late { 0 } else { garment_count }) {
      panic("wrong answers from old purchases")
    }
  }
}

fn main() {
  server = client.start_server()
  port = client.server_port()

  _ = tasks.map(
    List.filled_by(garment_count, i => "g{i}"),
    max_tasks: 50,
    garment => add_garment(port, garment),
  )

  if count_improved(port, 0) != 0 { panic("buyers were counted after the deadline") }
  for deadline_ms in 5..60 by 5 { _ = count_improved(port, deadline_ms) }
  counts = tasks.map_index(20, _ => count_improved(port, 60_000))
  if counts.any(count => count != garment_count) { panic("a page was cut short with time left") }

  if count_improved(port, 60_000, 0) != 0 { panic("a batch's own time wasn't used") }
  for sent_at_ms in [Clock.now().ms(), 9_007_199_254_740_991] {
    if count_improved(port, 60_000, sent_at_ms) != garment_count {
      panic("a page that gave its time was cut short with time left")
    }
  }

  check_backlogs(port)
  check_largest_groups(port)
  check_largest_ages(port)

  client.stop_server(server)
}
