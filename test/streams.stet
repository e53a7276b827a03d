// Checks that pages in a steady stream come in time, and whole.
import random
import ./support/client { Client }
import ./support/machine { check_in_time }
import ./support/messages { Batch, Purchase, numbered }
import ./support/pages {
  add_charts, add_coats, add_groups, group_coats, large_page, padded_page, page, page_with_history,
}
import ./support/stream_timing { Load, copies_of, time_stream }

// Use enough pages that a stall which comes once in hundreds of writes would spoil every try.
fn are_pages_on_time(deadline: Duration, count: Int, window: Int) -> Bool {
  time_stream(copies_of(page(deadline)), window, :batches(count))
    .all(it => it.took <= deadline and not it.is_hurried())
}

fn are_single_pages_on_time() -> Bool { are_pages_on_time(20ms, 5_000, 1) }

// There are just enough of these waiting for other cores to help.
fn is_a_short_stream_on_time() -> Bool { are_pages_on_time(20ms, 50_000, 100) }

// The server is never idle here, but no page waits for long.
fn is_a_steady_stream_on_time() -> Bool { are_pages_on_time(100ms, 50_000, 1_000) }

// Keeps more pages waiting than the server reads ahead. A stall can't fail this check, since it
// only judges the replies that came in good time.
fn check_deep_stream() {
  timings = time_stream(copies_of(padded_page(500ms), is_dated: true), 3_000, :batches(600_000))
  if timings.any(it => it.took <= 400ms and it.is_hurried()) {
    panic("a page in a deep stream was cut short with time to spare")
  }
}

// The page has 1000 garments in 20 groups, and the shopper kept 200 of them.
fn check_grouped_page() {
  tops = numbered("top", 1_000)
  add_charts(tops)
  add_groups(tops, 20)
  history = tops[..200].map(garment => Purchase { garment, size: "S", outcome: :kept })
  line = Batch { garments: tops, deadline: 20ms, history }.line()
  check_in_time("a page of grouped garments was late or cut short", () => {
    var shopper = Client()
    List.filled_by(20, _ => shopper.ask(line)).all(reply => {
      reply.count(`"guides":8,`) == 800
        and reply.count(`"cut_short":false`) == 1_000
        and reply.ends_with(`"late":false}`)
    })
  })
}

// Sends the lines round and round, with `window` of them awaiting replies. A page whose reply comes
// within `prompt` had time to spare.
fn are_prompt_pages_whole(
  lines: List<Text>,
  window: Int,
  length: Duration,
  prompt: Duration = 15ms,
) -> Bool {
  time_stream(Load { source: :lines(lines) }, window, :time(length))
    .all(it => it.took >= prompt or not it.is_hurried())
}

fn check_streams_of_large_batches() {
  for (purchases, window) in [(1_500, 2), (1_300, 3), (1_300, 8), (1_000, 8), (5_000, 3)] {
    check_in_time(
      "a prompt page among large batches was called late",
      () => are_prompt_pages_whole([page_with_history(purchases).line()], window, 200ms),
    )
  }
}

// Most are pages, of any size that a line allows. Some are spaced oddly, and some are refused.
fn any_line(edit rng: random.Rng) -> Text {
  batch = page_with_history(rng.below([10, 1_000, 2_000, 5_600][rng.below(4)]))
  match rng.below(6) {
    0 => batch.line(:spaced)
    1 => batch.line(:without_garments)
    else => batch.line()
  }
}

fn check_any_stream_under_a_megabyte() {
  var rng = random.new(1)
  for _ in 0..12 {
    lines = List.filled_by(1 + rng.below(3), _ => any_line(edit rng))
    max_window = 1_000_000 / (lines.map(it => it.size).max() else panic("there's a line"))
    window = min([2, 3, 8, 100][rng.below(4)], max_window)
    check_in_time(
      "a prompt page was called late, with {window} of {lines.map(it => it.size)} bytes waiting",
      () => are_prompt_pages_whole(lines, window, 80ms),
    )
  }
}

// Each of these has time for itself and the one ahead of it, but not for a third.
fn are_pairs_of_slow_pages_whole() -> Bool {
  slow = large_page(1_120)
  line = slow.line()
  start = Clock.monotonic()
  var shopper = Client()
  for _ in 0..10 { _ = shopper.ask(line) }
  prompt = (Clock.monotonic() - start) / 4
  hurried = Batch { ..slow, deadline: prompt + 4ms }.line()
  are_prompt_pages_whole([hurried], 2, 200ms, prompt)
}

fn main() {
  _turn = machine.reserve()
  server = client.start_server()
  add_charts()
  check_deep_stream()
  check_in_time("a page by itself missed its deadline", are_single_pages_on_time)
  check_in_time("a page in a short stream missed its deadline", is_a_short_stream_on_time)
  check_in_time("a page in a steady stream missed its deadline", is_a_steady_stream_on_time)
  check_streams_of_large_batches()
  check_grouped_page()
  add_coats()
  group_coats()
  client.stop_server(server)

  for cores in [1, 2, 4] {
    restarted = client.start_server(cores: cores)
    check_any_stream_under_a_megabyte()
    check_in_time("a slow page in a stream was cut short early", are_pairs_of_slow_pages_whole)
    client.stop_server(restarted)
  }
}
