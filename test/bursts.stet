// Checks that a page isn't held up by slow batches behind it, or by a busy spell before it.
import net
import random
import tasks
import ./support/client { Client }
import ./support/machine { check_in_time }
import ./support/messages { Batch }
import ./support/pages {
  add_charts, add_coats, group_coats, large_page, long_batch, page, page_with_history, small_page,
  small_reply,
}
import ./support/stream_timing { Load, time_stream }

// One write, with a page between the lines `ahead` and the slow ones `behind`. The lines in
// `earlier` have been answered before that.
data Burst {
  earlier: Text = "",
  ahead: Text = "",
  page: Batch,
  is_dated: Bool = false,
  behind: Text,
}

// What became of a burst's page. It `came_first` if its reply came in under half the time that all
// of them took, which doesn't depend on the machine's speed.
data Outcome { reply: Text, took: Duration, came_first: Bool, is_rest_whole: Bool }

fn is_whole(reply: [u8]) -> Bool { reply.ends_with(`"cut_short":false}],"late":false}`) }

fn Burst.send(self, edit shopper: Client) -> Outcome {
  shopper.send(@earlier)
  for _ in 0..@earlier.count("\n") { _ = shopper.read_reply() }

  (count_ahead, count_behind) = (@ahead.count("\n"), @behind.count("\n"))
  _ = tasks.sleep(3ms)
  sent_at_ms: Int? = if @is_dated { Clock.now().ms() } else { none }
  lines = @ahead + Batch { ..@page, sent_at_ms }.line() + @behind
  start = Clock.monotonic()
  shopper.send(lines)

  var turn_at = start
  for _ in 0..count_ahead { turn_at = watch_for_reply(edit shopper, turn_at).1 }
  (reply, awaited_at) = watch_for_reply(edit shopper, turn_at)
  are_whole = List.filled_by(count_behind, _ => is_whole(shopper.connection.read_line(1 << 20)))

  took = awaited_at - start
  came_first = took < Clock.monotonic() - awaited_at
  Outcome { reply, took, came_first, is_rest_whole: not are_whole.has(false) }
}

// Sends it again and again on one new connection.
fn Burst.repeat(self, count: Int) -> List<Outcome> {
  var shopper = Client()
  List.filled_by(count, _ => @send(edit shopper))
}

// Returns the next reply, and when it was last seen not to have come, or else `since`. It watches
// the socket, so that the client's own wait for a core isn't taken for the server's.
fn watch_for_reply(edit shopper: Client, since: MonotonicTime) -> (Text, MonotonicTime) {
  var awaited_at = since
  while not shopper.connection.buffered().has('\n') {
    now = Clock.monotonic()
    if now - since > 60s { panic("a reply didn't come") }
    if Net.peek(shopper.socket) is :quiet {
      awaited_at = now
    } else {
      shopper.connection.fill_buffer()
    }
  }

  (shopper.read_reply(), awaited_at)
}

fn is_a_page_before_a_long_batch_on_time() -> Bool {
  burst = Burst { page: page(2ms), behind: long_batch().line() }
  burst.repeat(20).count(it => is_whole(it.reply)) >= 18
}

// The pages have little time or plenty, and fill less than a run or several.
fn do_long_lines_hold_up_nothing_before_them() -> Bool {
  for behind in [long_batch().line(), long_batch().line(:misspelled_history)] {
    for quick in [page(2ms), page(60s)] {
      for count in [1, 20, 50] {
        burst = Burst { ahead: quick.line().repeat(count - 1), page: quick, behind }
        if burst.repeat(9).count(it => it.came_first) < 5 { return false }
      }
    }
  }

  true
}

// Judges a burst whose page is the small one, and whose other pages have plenty of time.
fn Burst.was_prompt(self, outcome: Outcome) -> Bool {
  if not outcome.is_rest_whole { panic("a page with plenty of time wasn't whole") }
  outcome.reply == small_reply and outcome.took <= @page.deadline and outcome.came_first
}

fn Burst.is_page_usually_prompt(self) -> Bool { @repeat(20).count(it => @was_prompt(it)) >= 17 }

fn check_pages_ahead_of_large_ones() {
  add_coats()
  for earlier in [page(5s).line().repeat(500), ""] {
    burst = Burst { earlier, page: small_page(2ms), behind: large_page().line().repeat(6) }
    check_in_time("an urgent page waited for six behind it", () => burst.is_page_usually_prompt())
  }

  group_coats()
  for is_dated in [false, true] {
    burst = Burst { page: small_page(6ms), is_dated, behind: large_page(1_120).line() }
    check_in_time("a page waited for the next one's guides", () => burst.is_page_usually_prompt())
  }
}

fn are_pages_ahead_of_anything_prompt() -> Bool {
  slow = [large_page(100), large_page(1_000), large_page(1_120), long_batch()].map(it => it.line())
  var rng = random.new(1), prompt = 0
  for _ in 0..20 {
    burst = Burst {
      ahead: page_with_history(100, 5s).line().repeat(rng.below(20)),
      page: small_page(1ms * (3 + rng.below(6))),
      is_dated: rng.below(2) == 0,
      behind: List.filled_by(2 + rng.below(5), _ => slow[rng.below(slow.size)]).join(""),
    }

    var shopper = Client()
    prompt += Int(burst.was_prompt(burst.send(edit shopper)))
  }

  prompt >= 15
}

fn are_first_pages_prompt_after_a_busy_spell() -> Bool {
  _ = time_stream(Load { source: :lines([large_page().line()]) }, 100, :time(200ms))
  var prompt = 0
  for _ in 0..10 {
    var shopper = Client()
    start = Clock.monotonic()
    shopper.send(small_page(2ms).line())
    prompt += Int(watch_for_reply(edit shopper, start).1 - start <= 2ms)
  }

  prompt >= 8
}

fn main() {
  _turn = machine.reserve()
  server = client.start_server()
  add_charts()
  check_in_time("a page waited for a long batch behind it", is_a_page_before_a_long_batch_on_time)
  check_in_time(
    "a long line held up the replies before it",
    do_long_lines_hold_up_nothing_before_them,
  )
  check_pages_ahead_of_large_ones()
  client.stop_server(server)

  for cores in [1, 2, 4] {
    restarted = client.start_server(cores: cores)
    check_in_time("a page waited for batches behind it", are_pages_ahead_of_anything_prompt)
    check_in_time("a new connection had to wait", are_first_pages_prompt_after_a_busy_spell)
    client.stop_server(restarted)
  }
}
