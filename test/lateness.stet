// Checks what `late` says behind a backlog, and on a server that's paused or busy.
import exec { Exec }
import tasks
import ./support/client { Client }
import ./support/machine { check_in_time }
import ./support/messages { Batch, numbered }
import ./support/pages { add_charts, padded_page, page }
import ./support/stream_timing { Load, Stream, copies_of, time_stream }

// Replies spend some time on their way, and more on a slower machine.
fn does_a_backlog_say_when_it_is_late() -> Bool {
  start = Clock.monotonic()
  timings = time_stream(copies_of(page(10ms)), 10_000, :batches(10_000))
  margin = (Clock.monotonic() - start) / 8
  timings.all(it => it.is_late or it.took <= 10ms + margin)
}

// The client fills the connection, and reads nothing until well past the deadline. Replies are much
// larger than batches, so the system can only have held those to the first few.
fn does_a_full_connection_say_it_is_late() -> Bool {
  var stream = Stream(copies_of(page(200ms)))
  for _ in 0..5 {
    if stream.send_up_to(1_000_000) { panic("the server read on without limit") }
    _ = tasks.sleep(20ms)
  }

  _ = tasks.sleep(1s)
  count = stream.sent_count()
  stream.receive_up_to(count)
  stream.timings[count / 2..].all(it => it.is_late and it.is_cut_short)
}

fn is_a_page_after_a_backlog_on_time() -> Bool {
  var stream = Stream(copies_of(page(200ms)))
  _ = stream.send_up_to(1_000_000)
  _ = tasks.sleep(300ms)
  count = stream.sent_count()
  stream.receive_up_to(count)

  _ = tasks.sleep(10ms)
  _ = stream.send_up_to(count + 1)
  stream.receive_up_to(count + 1)
  not stream.timings[count].is_late
}

// The server can't tell from its socket how long this page has been there.
fn check_paused_server(server: exec.Child) {
  var stream = Stream(copies_of(padded_page(20ms), is_dated: true))
  _ = stream.send_up_to(1)
  stream.receive_up_to(1)

  _ = tasks.sleep(10ms)
  _ = Exec.signal(server, :stop, false)
  if Exec.wait(server) is not :stopped(_) { panic("the server wasn't paused") }
  _ = stream.send_up_to(2)
  _ = tasks.sleep(200ms)
  _ = Exec.signal(server, :cont, false)
  stream.receive_up_to(2)
  if not (stream.timings[1].is_late and stream.timings[1].is_cut_short) {
    panic("a page that waited for a paused server wasn't called late")
  }
}

// Its escape makes it slow to read, and its reply is short, so it costs the client little.
fn slow_batch() -> Text {
  Batch { garments: [], body: Map.of(numbered("\u{1}", 200), name => (name, 1)) }.line()
}

// Keeps the server busy with backlogs on 64 connections, until it's canceled.
fn send_backlogs() {
  backlog = slow_batch().repeat(8)
  tasks.each_index(64, _ => {
    var shopper = Client()
    while not tasks.is_canceled() {
      shopper.send(backlog)
      for _ in 0..8 { _ = shopper.read_reply() }
    }
  }) catch _ {
    if not tasks.is_canceled() { panic("a backlog was cut off") }
  }
}

// Sends pages that give their time, for a second, with up to `window` awaiting their replies.
fn is_late_said_exactly(window: Int) -> Bool {
  batches = List.filled_by(60, i => padded_page(1ms * (1 + i * 7 % 60)))
  timings = time_stream(Load { source: :dated(batches) }, window, :time(1s), pause: 500us)
  var wrong = 0
  for i, it in timings {
    deadline = batches[i % batches.size].deadline
    wrong += Int(if it.is_late { it.took < deadline } else { it.awaited > deadline + 1ms })
    wrong += Int(it.is_cut_short and it.took < deadline - 1ms)
  }

  late = timings.count(it => it.is_late)
  if wrong > 0 {
    Log.line("{wrong} of {timings.size} replies were wrong, and {late} said that they were late")
  }

  wrong == 0 and late > 0
}

// This server has one core, and the charts that the last one saved.
fn check_busy_core() {
  server = client.start_server(cores: 1)
  tasks.cancel_when(() => {
    check_in_time(
      "a page on a busy core was wrong about its deadline",
      () => is_late_said_exactly(1),
    )
    check_in_time(
      "a stream on a busy core was wrong about its deadlines",
      () => is_late_said_exactly(1_000),
    )
  }, send_backlogs)

  client.stop_server(server)
}

fn main() {
  _turn = machine.reserve()
  server = client.start_server()
  add_charts()
  check_paused_server(server)
  check_in_time("a late reply in a backlog didn't say so", does_a_backlog_say_when_it_is_late)
  check_in_time("time in a full socket wasn't counted", does_a_full_connection_say_it_is_late)
  check_in_time("a page after a backlog was called late", is_a_page_after_a_backlog_on_time)
  client.stop_server(server)
  check_busy_core()
}
