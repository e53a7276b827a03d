// Kills the built server while sellers are sending, before and after checkpoints, and checks that
// it comes back with every change that it confirmed.
import exec
import io
import json
import net
import tasks
import ./support/client
import ./support/machine
import ./support/messages { Batch, chest_chart, report_too_small, sell_out, set_chart, small_chart }

const seller_count = 2
const lines_per_step = 5

// Each step adds about 9 KB to the journal, which makes a checkpoint after every 32 MB.
const steps_per_checkpoint = 3_700

const long_sizes: List<Text> = List.filled_by(128, i => i.zero_pad(64))

// A step adds a garment, sells it out, and has a new buyer report on it and on the one that all the
// steps share. The large chart is only there to fill the journal.
fn step(seller: Int, number: Int) -> Text {
  name = "{seller}-{number}"
  lines = [
    set_chart(
      "filler-{seller}",
      chest_chart(long_sizes, List.filled(128, (1, 1 + number % 5_000))),
    ),
    set_chart(name, small_chart),
    sell_out(name, "M"),
    report_too_small(name, name),
    report_too_small("shared", name),
  ]

  lines.join("")
}

// `confirmed` and `sent` count one seller's steps from the first.
data Progress { confirmed: Int = 0, sent: Int = 0 }

// Sends the steps that aren't confirmed yet, up to `end`, without waiting for their replies. It
// goes on until they're all confirmed or the server is gone.
fn sell(seller: Int, before: Progress, end: Int, on_confirmed: concurrent fn(Int)) -> Progress {
  socket = client.connect() catch _ { return before }
  (sent, confirmed) = tasks.all(
    () => send_steps(socket, seller, before.confirmed, end),
    () => read_receipts(socket, before.confirmed, end, on_confirmed),
  )

  Progress { confirmed, sent: max(sent, before.sent) }
}

fn send_steps(socket: net.Conn, seller: Int, start: Int, end: Int) -> Int {
  if Net.write(socket, client.sign_in) is not :sent { return start }
  for number in start..end {
    if Net.write(socket, step(seller, number)) is not :sent { return number + 1 }
  }

  end
}

fn read_receipts(socket: net.Conn, start: Int, end: Int, on_confirmed: fn(Int)) -> Int {
  var connection = client.lines_on(socket)
  _ = connection.read_line(1_000) catch _ { return start }
  for number in start..end {
    for _ in 0..lines_per_step {
      reply = connection.read_line(1_000) catch _ { return number }
      if reply.contains("error") { panic("a change was refused") }
    }

    on_confirmed(number + 1)
  }

  end
}

fn advice_on(garments: [Text], buyer: Text) -> json.Doc {
  json.parse(client.ask(Batch { garments: garments.list(), id: buyer }))
}

fn shared_count(buyer: Text) -> Int {
  advice_on(["shared"], buyer).at("items").item(0).at("buyers").at("small").int()
}

fn check_kept(progress: [Progress]) {
  count = shared_count("nobody")
  if not (progress.sum(it => it.confirmed) <= count <= progress.sum(it => it.sent)) {
    panic("a confirmed report was lost, or one counts twice")
  }

  for seller, own in progress {
    for names in List.filled_by(own.confirmed, number => "{seller}-{number}").chunks(1_000) {
      // The first of these buyers asks, so their own verdicts are left out.
      answers = advice_on(names, names[0]).at("items").list(f: item => {
        "{item.at("status").text()} {item.at("buyers").at("small").opt_int() else -1}"
      })

      if answers != List.filled_by(names.size, i => "sold_out {Int(i > 0)}") {
        panic("a confirmed chart, stock change or report was lost")
      }

      if shared_count(names[0]) != count - 1 { panic("a verdict lost its buyer") }
    }
  }
}

fn journal_size() -> Int {
  io.open("data/shop.0").size() + io.open("data/shop.1").size()
}

fn main() {
  _turn = machine.share()
  var server = client.start_server(), progress = List.filled(seller_count, Progress {})
  client.make_changes([set_chart("shared", small_chart)])

  // The kills come early, at about the time of a checkpoint, and well after one.
  for steps in [10, 500, steps_per_checkpoint, steps_per_checkpoint + 1_000, 10] {
    kill_at = progress[0].confirmed + steps / seller_count
    before = copy progress
    progress = tasks.map_index(seller_count, seller => {
      sell(seller, before[seller], kill_at + 1_000, confirmed => {
        if seller == 0 and confirmed == kill_at { _ = Exec.signal(server, :kill, false) }
      })
    })

    client.kill_server(server)
    if progress[0].confirmed < kill_at { panic("a seller was cut off before the kill") }
    server = client.start_server()
    check_kept(progress)
  }

  // The sellers send the rest again, and a clean restart then has each report just once.
  end = progress.map(it => it.sent).max() else 0
  before = copy progress
  progress = tasks.map_index(seller_count, seller => sell(seller, before[seller], end, _ => {}))
  if progress.any(it => it.confirmed != end) { panic("a change that was sent again got no reply") }
  client.stop_server(server)
  server = client.start_server()
  check_kept(progress)
  client.stop_server(server)

  written = seller_count * end * json.encode(long_sizes).size
  if journal_size() > written - (32 << 20) { panic("no checkpoint took the place of old records") }
}
