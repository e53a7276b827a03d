// Checks what the built server says about deadlines against the client's own clock.
import exec { Exec }
import net
import random
import tasks
import ./support/client { Client }
import ./support/messages { Batch, Purchase, numbered }
import ./support/pages {
  add_charts, add_coats, add_groups, group_coats, large_page, long_batch, page, page_with_history,
  small_page, small_reply,
}
import ./support/streams { Load, Stream, copies_of, time_stream }

// It's padded to the size of a page with longer names, so that 3,000 of them take 2.2 MB.
fn padded_page(deadline: Duration) -> Batch { Batch { ..page(deadline), min_size: 730 } }

// A hiccup of the machine spoils a try or two, and a fault that recurs spoils most of them. So a
// check has to pass four tries before it fails four. The pauses let other work on the machine end.
fn check_in_time<E>(problem: Str, passes: fn() -> Bool fails E) {
  var passed = 0, failed = 0
  while passed < 4 {
    if passes() {
      passed += 1
      continue
    }

    Log.line("{problem}")
    failed += 1
    if failed == 4 { panic("a check of the clock failed most of its tries") }
    _ = tasks.sleep(1s * 2.pow(failed))
  }
}

// Use enough pages that a stall which comes once in hundreds of writes would spoil every try.
fn are_pages_on_time(deadline: Duration, count: Int, window: Int) -> Bool {
  time_stream(copies_of(page(deadline)), window, :batches(count))
    .all(it => it.took <= deadline and not it.is_hurried())
}

fn are_single_pages_on_time() -> Bool { are_pages_on_time(20ms, 5_000, 1) }

// There are just enough of these waiting for other cores to help.
fn is_a_short_stream_on_time() -> Bool { are_pages_on_time(20ms, 50_000, 100) }

// The server is never idle here, but no page waits for long.
fn is_a_steady_stream_on_time() -> Bool { are_pages_on_time(100ms, 50_000, 1_000) }

// Keeps more pages waiting than the server reads ahead. A stall can't fail this check, since it
// only judges the replies that came in good time.
fn check_deep_stream() {
  timings = time_stream(copies_of(padded_page(500ms), is_dated: true), 3_000, :batches(600_000))
  if timings.any(it => it.took <= 400ms and it.is_hurried()) {
    panic("a page in a deep stream was cut short with time to spare")
  }
}

// Replies spend some time on their way, and more on a slower machine.
fn does_a_backlog_say_when_it_is_late() -> Bool {
  start = Clock.monotonic()
  timings = time_stream(copies_of(page(10ms)), 10_000, :batches(10_000))
  margin = (Clock.monotonic() - start) / 8
  timings.all(it => it.is_late or it.took <= 10ms + margin)
}

// The client fills the connection, and reads nothing until well past the deadline. Replies are much
// larger than batches, so the system can only have held those to the first few.
fn does_a_full_connection_say_it_is_late() -> Bool {
  var stream = Stream(copies_of(page(200ms)))
  for _ in 0..5 {
    if stream.send_up_to(1_000_000) { panic("the server read on without limit") }
    _ = tasks.sleep(20ms)
  }

  _ = tasks.sleep(1s)
  count = stream.sent_count()
  stream.receive_up_to(count)
  stream.timings[count / 2..].all(it => it.is_late and it.is_cut_short)
}

fn is_a_page_after_a_backlog_on_time() -> Bool {
  var stream = Stream(copies_of(page(200ms)))
  _ = stream.send_up_to(1_000_000)
  _ = tasks.sleep(300ms)
  count = stream.sent_count()
  stream.receive_up_to(count)

  _ = tasks.sleep(10ms)
  _ = stream.send_up_to(count + 1)
  stream.receive_up_to(count + 1)
  not stream.timings[count].is_late
}

// The page has 1000 garments in 20 groups, and the shopper kept 200 of them.
fn check_grouped_page() {
  tops = numbered("top", 1_000)
  add_charts(tops)
  add_groups(tops, 20)
  history = tops[..200].map(garment => Purchase { garment, size: "S", outcome: :kept })
  line = Batch { garments: tops, deadline: 20ms, history }.line()
  check_in_time("a page of grouped garments was late or cut short", () => {
    var shopper = Client()
    List.filled_by(20, _ => shopper.ask(line)).all(reply => {
      reply.count(`"guides":8,`) == 800
        and reply.count(`"cut_short":false`) == 1_000
        and reply.ends_with(`"late":false}`)
    })
  })
}

// One write, with a page between the lines `ahead` and the slow ones `behind`. The lines in
// `earlier` have been answered before that.
data Burst {
  earlier: Text = "",
  ahead: Text = "",
  page: Batch,
  is_dated: Bool = false,
  behind: Text,
}

// What became of a burst's page. It `came_first` if its reply came in under half the time that all
// of them took, which doesn't depend on the machine's speed.
data Outcome { reply: Text, took: Duration, came_first: Bool, is_rest_whole: Bool }

fn is_whole(reply: [u8]) -> Bool { reply.ends_with(`"cut_short":false}],"late":false}`) }

fn Burst.send(self, edit shopper: Client) -> Outcome {
  shopper.send(@earlier)
  for _ in 0..@earlier.count("\n") { _ = shopper.read_reply() }

  (count_ahead, count_behind) = (@ahead.count("\n"), @behind.count("\n"))
  _ = tasks.sleep(3ms)
  sent_at_ms: Int? = if @is_dated { Clock.now().ms() } else { none }
  lines = @ahead + Batch { ..@page, sent_at_ms }.line() + @behind
  start = Clock.monotonic()
  shopper.send(lines)

  var turn_at = start
  for _ in 0..count_ahead { turn_at = watch_for_reply(edit shopper, turn_at).1 }
  (reply, awaited_at) = watch_for_reply(edit shopper, turn_at)
  are_whole = List.filled_by(count_behind, _ => is_whole(shopper.connection.read_line(1 << 20)))

  took = awaited_at - start
  came_first = took < Clock.monotonic() - awaited_at
  Outcome { reply, took, came_first, is_rest_whole: not are_whole.has(false) }
}

// Sends it again and again on one new connection.
fn Burst.repeat(self, count: Int) -> List<Outcome> {
  var shopper = Client()
  List.filled_by(count, _ => @send(edit shopper))
}

// Returns the next reply, and when it was last seen not to have come, or else `since`. It watches
// the socket, so that the client's own wait for a core isn't taken for the server's.
fn watch_for_reply(edit shopper: Client, since: MonotonicTime) -> (Text, MonotonicTime) {
  var awaited_at = since
  while not shopper.connection.buffered().has('\n') {
    now = Clock.monotonic()
    if now - since > 60s { panic("a reply didn't come") }
    if Net.peek(shopper.socket) is :quiet {
      awaited_at = now
    } else {
      shopper.connection.fill_buffer()
    }
  }

  (shopper.read_reply(), awaited_at)
}

fn is_a_page_before_a_long_batch_on_time() -> Bool {
  burst = Burst { page: page(2ms), behind: long_batch().line() }
  burst.repeat(20).count(it => is_whole(it.reply)) >= 18
}

// The pages have little time or plenty, and fill less than a run or several.
fn do_long_lines_hold_up_nothing_before_them() -> Bool {
  for behind in [long_batch().line(), long_batch().line(:misspelled_history)] {
    for quick in [page(2ms), page(60s)] {
      for count in [1, 20, 50] {
        burst = Burst { ahead: quick.line().repeat(count - 1), page: quick, behind }
        if burst.repeat(9).count(it => it.came_first) < 5 { return false }
      }
    }
  }

  true
}

// Judges a burst whose page is the small one, and whose other pages have plenty of time.
fn Burst.was_prompt(self, outcome: Outcome) -> Bool {
  if not outcome.is_rest_whole { panic("a page with plenty of time wasn't whole") }
  outcome.reply == small_reply and outcome.took <= @page.deadline and outcome.came_first
}

fn Burst.is_page_usually_prompt(self) -> Bool { @repeat(20).count(it => @was_prompt(it)) >= 17 }

fn check_pages_ahead_of_large_ones() {
  add_coats()
  for earlier in [page(5s).line().repeat(500), ""] {
    burst = Burst { earlier, page: small_page(2ms), behind: large_page().line().repeat(6) }
    check_in_time("an urgent page waited for six behind it", () => burst.is_page_usually_prompt())
  }

  group_coats()
  for is_dated in [false, true] {
    burst = Burst { page: small_page(6ms), is_dated, behind: large_page(1_120).line() }
    check_in_time("a page waited for the next one's guides", () => burst.is_page_usually_prompt())
  }
}

fn are_pages_ahead_of_anything_prompt() -> Bool {
  slow = [large_page(100), large_page(1_000), large_page(1_120), long_batch()].map(it => it.line())
  var rng = random.new(1), prompt = 0
  for _ in 0..20 {
    burst = Burst {
      ahead: page_with_history(100, 5s).line().repeat(rng.below(20)),
      page: small_page(1ms * (3 + rng.below(6))),
      is_dated: rng.below(2) == 0,
      behind: List.filled_by(2 + rng.below(5), _ => slow[rng.below(slow.size)]).join(""),
    }

    var shopper = Client()
    prompt += Int(burst.was_prompt(burst.send(edit shopper)))
  }

  prompt >= 15
}

fn are_first_pages_prompt_after_a_busy_spell() -> Bool {
  _ = are_prompt_pages_whole([large_page().line()], 100, 200ms)
  var prompt = 0
  for _ in 0..10 {
    var shopper = Client()
    start = Clock.monotonic()
    shopper.send(small_page(2ms).line())
    prompt += Int(watch_for_reply(edit shopper, start).1 - start <= 2ms)
  }

  prompt >= 8
}

// Sends the lines round and round, with `window` of them awaiting replies. A page whose reply comes
// within `prompt` had time to spare.
fn are_prompt_pages_whole(
  lines: List<Text>,
  window: Int,
  length: Duration,
  prompt: Duration = 15ms,
) -> Bool {
  time_stream(Load { source: :lines(lines) }, window, :time(length))
    .all(it => it.took >= prompt or not it.is_hurried())
}

fn check_streams_of_large_batches() {
  for (purchases, window) in [(1_500, 2), (1_300, 3), (1_300, 8), (1_000, 8), (5_000, 3)] {
    check_in_time(
      "a prompt page among large batches was called late",
      () => are_prompt_pages_whole([page_with_history(purchases).line()], window, 200ms),
    )
  }
}

// Most are pages, of any size that a line allows. Some are spaced oddly, and some are refused.
fn any_line(edit rng: random.Rng) -> Text {
  batch = page_with_history(rng.below([10, 1_000, 2_000, 5_600][rng.below(4)]))
  match rng.below(6) {
    0 => batch.line(:spaced)
    1 => batch.line(:without_garments)
    else => batch.line()
  }
}

fn check_any_stream_under_a_megabyte() {
  var rng = random.new(1)
  for _ in 0..12 {
    lines = List.filled_by(1 + rng.below(3), _ => any_line(edit rng))
    max_window = 1_000_000 / (lines.map(it => it.size).max() else panic("there's a line"))
    window = min([2, 3, 8, 100][rng.below(4)], max_window)
    check_in_time(
      "a prompt page was called late, with {window} of {lines.map(it => it.size)} bytes waiting",
      () => are_prompt_pages_whole(lines, window, 80ms),
    )
  }
}

// Each of these has time for itself and the one ahead of it, but not for a third.
fn are_pairs_of_slow_pages_whole() -> Bool {
  slow = large_page(1_120)
  line = slow.line()
  start = Clock.monotonic()
  var shopper = Client()
  for _ in 0..10 { _ = shopper.ask(line) }
  prompt = (Clock.monotonic() - start) / 4
  hurried = Batch { ..slow, deadline: prompt + 4ms }.line()
  are_prompt_pages_whole([hurried], 2, 200ms, prompt)
}

// The server can't tell from its socket how long this page has been there.
fn check_paused_server(server: exec.Child) {
  var stream = Stream(copies_of(padded_page(20ms), is_dated: true))
  _ = stream.send_up_to(1)
  stream.receive_up_to(1)

  _ = tasks.sleep(10ms)
  _ = Exec.signal(server, :stop, false)
  if Exec.wait(server) is not :stopped(_) { panic("the server wasn't paused") }
  _ = stream.send_up_to(2)
  _ = tasks.sleep(200ms)
  _ = Exec.signal(server, :cont, false)
  stream.receive_up_to(2)
  if not (stream.timings[1].is_late and stream.timings[1].is_cut_short) {
    panic("a page that waited for a paused server wasn't called late")
  }
}

// Its escape makes it slow to read, and its reply is short, so it costs the client little.
fn slow_batch() -> Text {
  Batch { garments: [], body: Map.of(numbered("\u{1}", 200), name => (name, 1)) }.line()
}

// Keeps the server busy with backlogs on 64 connections, until it's canceled.
fn send_backlogs() {
  backlog = slow_batch().repeat(8)
  tasks.each_index(64, _ => {
    var shopper = Client()
    while not tasks.is_canceled() {
      shopper.send(backlog)
      for _ in 0..8 { _ = shopper.read_reply() }
    }
  }) catch _ {
    if not tasks.is_canceled() { panic("a backlog was cut off") }
  }
}

// Sends pages that give their time, for a second, with up to `window` awaiting their replies.
fn is_late_said_exactly(window: Int) -> Bool {
  batches = List.filled_by(60, i => padded_page(1ms * (1 + i * 7 % 60)))
  timings = time_stream(Load { source: :dated(batches) }, window, :time(1s), pause: 500us)
  var wrong = 0
  for i, it in timings {
    deadline = batches[i % batches.size].deadline
    wrong += Int(if it.is_late { it.took < deadline } else { it.awaited > deadline + 1ms })
    wrong += Int(it.is_cut_short and it.took < deadline - 1ms)
  }

  late = timings.count(it => it.is_late)
  if wrong > 0 {
    Log.line("{wrong} of {timings.size} replies were wrong, and {late} said that they were late")
  }

  wrong == 0 and late > 0
}

// This server has one core, and the charts that the last one saved.
fn check_busy_core() {
  server = client.start_server(cores: 1)
  tasks.cancel_when(() => {
    check_in_time(
      "a page on a busy core was wrong about its deadline",
      () => is_late_said_exactly(1),
    )
    check_in_time(
      "a stream on a busy core was wrong about its deadlines",
      () => is_late_said_exactly(1_000),
    )
  }, send_backlogs)

  client.stop_server(server)
}

fn main() {
  server = client.start_server()
  add_charts()
  check_deep_stream()
  check_paused_server(server)
  check_in_time("a page by itself missed its deadline", are_single_pages_on_time)
  check_in_time("a page in a short stream missed its deadline", is_a_short_stream_on_time)
  check_in_time("a page in a steady stream missed its deadline", is_a_steady_stream_on_time)
  check_in_time("a late reply in a backlog didn't say so", does_a_backlog_say_when_it_is_late)
  check_in_time("time in a full socket wasn't counted", does_a_full_connection_say_it_is_late)
  check_in_time("a page after a backlog was called late", is_a_page_after_a_backlog_on_time)
  check_in_time("a page waited for a long batch behind it", is_a_page_before_a_long_batch_on_time)
  check_in_time(
    "a long line held up the replies before it",
    do_long_lines_hold_up_nothing_before_them,
  )
  check_streams_of_large_batches()
  check_grouped_page()
  check_pages_ahead_of_large_ones()
  client.stop_server(server)
  check_busy_core()

  for cores in [1, 2, 4] {
    restarted = client.start_server(cores: cores)
    check_any_stream_under_a_megabyte()
    check_in_time("a slow page in a stream was cut short early", are_pairs_of_slow_pages_whole)
    check_in_time("a page waited for batches behind it", are_pages_ahead_of_anything_prompt)
    check_in_time("a new connection had to wait", are_first_pages_prompt_after_a_busy_spell)
    client.stop_server(restarted)
  }
}
