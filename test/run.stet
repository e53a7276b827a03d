// Runs the built server with real sockets and a real clock: the largest batch, deadlines that cut a
// page short, backlogs and many clients.
import json
import net
import tasks
import ./support/client { Client, ask, check_confirmed, sign_in }
import ./support/machine
import ./support/messages {
  Batch, Outcome, Purchase, body_in_size, largest_chart, numbered, report_too_small, set_chart,
  set_group,
}

const garment_count = 1_000
const garments: List<Text> = numbered("g", garment_count)
const body = body_in_size(100)

// Sends all the lines at once and closes its sending side, and returns a reply for each.
fn exchange_in_bulk(lines: [Text]) -> List<Text> {
  var caller = Client()
  caller.send(lines.join(""))
  Net.shutdown(caller.socket)
  replies = lines.map(_ => caller.read_reply())

  // A reset could lose the last replies on their way.
  _ = tasks.sleep(100ms)
  var rest = List<u8>()
  if Net.read_some(caller.socket, edit rest, 1) is not :closed {
    panic("a connection didn't end cleanly")
  }

  replies
}

fn change_in_bulk(changes: List<Text>) {
  lines = [sign_in] + changes
  for i, reply in exchange_in_bulk(lines) { check_confirmed(lines[i], reply) }
}

// Several sellers and shoppers each send far more than the server reads ahead. Seller `n` reports
// on garment `n`, and each shopper asks about garments that nobody is reporting on.
fn check_backlogs() {
  _ = tasks.map_index(6, n => if n < 3 { check_seller("g{n}") } else { check_shopper() })
}

fn check_seller(garment: Text) {
  change_in_bulk(reports_on(garment, 5_000))
  if not ask(small_batch(garment)).contains(`"small":5000,`) {
    panic("a confirmed report wasn't counted")
  }
}

fn check_shopper() {
  asked = List.filled_by(5_000, i => "g{3 + i % 900}")
  for i, reply in exchange_in_bulk(asked.map(it => small_batch(it).line())) {
    if not reply.contains("\"{asked[i]}\"," + `"status":"suggested","size":"101"`) {
      panic("a batch in a backlog got the wrong reply")
    }
  }
}

fn small_batch(garment: Text) -> Batch { Batch { garments: [garment], body } }

fn reports_on(garment: Str, buyer_count: Int) -> List<Text> {
  List.filled_by(buyer_count, i => report_too_small(garment, "{i}", "100", body))
}

// Adds a garment with the largest chart that's allowed, and five buyers who found it small.
fn add_garment(garment: Str) {
  var seller = Client()
  for line in [sign_in, set_chart(garment, largest_chart())] + reports_on(garment, 5) {
    check_confirmed(line, seller.ask(line))
  }
}

fn bought(garment: Int, size: Int, outcome: Outcome, age_days: Int? = none) -> Purchase {
  Purchase { garment: garments[garment], size: "{size}", outcome, age_days }
}

// Asks about every garment, with a history that nearly fills the line.
fn largest_batch(deadline_ms: Int, sent_at_ms: Int?) -> Batch {
  history = List.filled_by(4_600, i => bought(i % garment_count, 99, :too_small))
  Batch { ..full_page(history, deadline_ms), sent_at_ms }
}

fn full_page(history: List<Purchase>, deadline_ms: Int) -> Batch {
  Batch { garments, deadline: 1ms * deadline_ms, body, history }
}

fn answers_in(reply: json.Doc) -> List<Text> {
  reply.at("items").list(f: item => {
    "{item.at("size").text()} {item.at("evidence").text()} {item.at("cut_short").bool()}"
  })
}

// Checks each answer in a reply, and returns how many of them were improved by buyers.
fn count_improved(deadline_ms: Int, sent_at_ms: Int? = none) -> Int {
  reply = json.parse(ask(largest_batch(deadline_ms, sent_at_ms)))
  answers = answers_in(reply)
  improved = answers.count(answer => answer == "101 buyers false")
  expected = List<Text>.filled_by(garment_count, i => {
    if i < improved { "101 buyers false" } else { "100 chart true" }
  })

  if answers != expected { panic("wrong answers with a deadline of {deadline_ms} ms") }
  if deadline_ms == 0 and not reply.at("late").bool() { panic("a late reply didn't say so") }
  improved
}

// Puts the garments in groups of ten, and asks about them all for a shopper who kept nine of each.
fn check_largest_groups() {
  change_in_bulk(List.filled_by(garment_count, i => set_group(garments[i], "{i / 10}")))
  kept = List.filled_by(5_500, i => i % garment_count).filter(i => i % 10 != 0)
  history = kept.map(i => bought(i, 120, :kept))
  for deadline_ms in [0, 3, 4, 5, 6, 8, 60_000] {
    reply = ask(full_page(history, deadline_ms))
    answers = answers_in(json.parse(reply))
    improved = reply.count(`"similar_size":"119","guides":8,`)
    expected = List<Text>.filled_by(garment_count, i => {
      if i % 10 != 0 {
        "120 kept false"
      } else if i / 10 < improved {
        "120 buyers false"
      } else {
        "100 chart true"
      }
    })

    if answers != expected {
      panic("wrong answers from guides with a deadline of {deadline_ms} ms")
    }

    if deadline_ms == 0 and improved > 0 { panic("guides were found after the deadline") }
    if deadline_ms == 60_000 and improved != 100 { panic("guides were left out with time left") }
  }
}

// Each garment's newer kept size is ruled out by an old return, so it can only guide the others in
// its group. The history nearly fills the line.
fn check_largest_ages() {
  var history = List<Purchase>()
  for i in 0..garment_count {
    history.push(bought(i, 110, :too_small, 731))
    history.push(bought(i, 105, :kept, 730))
    history.push(bought(i, 120, :kept, 731))
    if i % 4 != 0 { history.push(bought(i, 90, :too_large, 36_500)) }
  }

  for is_late in [true, false] {
    reply = ask(full_page(history, if is_late { 0 } else { 60_000 }))
    guided = reply.count(`"similar_size":"104","guides":8,`)
    if answers_in(json.parse(reply)) != List<Text>.filled(garment_count, "111 returned {is_late}")
        or guided != (if is_late { 0 } else { garment_count }) {
      panic("wrong answers from old purchases")
    }
  }
}

fn main() {
  _turn = machine.share()
  server = client.start_server()
  _ = tasks.map(garments, max_tasks: 50, garment => add_garment(garment))

  if count_improved(0) != 0 { panic("buyers were counted after the deadline") }
  for deadline_ms in 5..60 by 5 { _ = count_improved(deadline_ms) }
  counts = tasks.map_index(20, _ => count_improved(60_000))
  if counts.any(count => count != garment_count) { panic("a page was cut short with time left") }

  if count_improved(60_000, 0) != 0 { panic("a batch's own time wasn't used") }
  for sent_at_ms in [Clock.now().ms(), 9_007_199_254_740_991] {
    if count_improved(60_000, sent_at_ms) != garment_count {
      panic("a page that gave its time was cut short with time left")
    }
  }

  check_backlogs()
  check_largest_groups()
  check_largest_ages()

  client.stop_server(server)
}
