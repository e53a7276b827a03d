// Checks replies against the caller's clock, to the microsecond.
import json
import random
import ./chart { Name }
import ./draft { Draft }
import ./fixtures { four_size_chart, hasher }
import ./live
import ./pair { Pair, bundle_of }
import ./protocol { Request, SetChart, SetGroup }
import ./shop { Shop }

const first_date = Moment.from_ms(1_800_000_000_000)
const first_time = MonotonicTime.distant_past() + Duration.from_ms(1 << 49)

// Both clocks stand still, but for one stall just before the reading numbered `stalls_at`.
shared type StallingClock { passed: Duration, stall: Duration, stalls_at: Int, readings: Int = 0 }

fn StallingClock.read(edit self) -> Duration {
  if @readings == @stalls_at { @passed += @stall }
  @readings += 1
  @passed
}

StallingClock is Clock {
  fn now(edit self) -> Moment { first_date + @read() }
  fn monotonic(edit self) -> MonotonicTime { first_time + @read() }
  fn monotonic_micros(edit self) -> Int { @read().micros() }
}

// It was sent at `first_date`.
fn dated_batch(deadline_ms: Int) -> Text {
  `{"type":"advise","deadline_ms":`
    + "{deadline_ms}"
    + `,"sent_at_ms":1800000000000,`
    + `"shopper":{"body_mm":{"chest":980},"history":[]},"garments":["shirt"]}`
    + "\n"
}

// Returns the replies that are sent first.
fn first_replies(lines: Str, arrived_at: MonotonicTime) -> (Text, Progress) {
  var pair = Pair {}, desk = Desk(), out = Output {}
  pair.change([:set_chart(SetChart { garment: "shirt", chart: four_size_chart })])
  with Live = live.new() {
    Live.begin(pair.fast)
    progress = desk.answer_some(Run { text: copy lines.bytes, arrived_at }, 0, edit out)
    (out.bytes[..out.size].utf8_lossy(), progress)
  }
}

test "wherever the server stalls, a batch's own time decides if it's late or cut short" {
  passed = each(0s, 19ms, 19_797us, 19_798us, 20ms, 20_001us, 1h)
  with Clock = StallingClock { passed, stall: each(0s, 1ms, 15ms, 1s), stalls_at: each(0..8) } {
    (reply, _) = first_replies(dated_batch(20), first_time + each(-1h, passed))
    expect reply.contains(`"late":true`) == (Clock.passed > 20ms)

    // It's time to reply 202 µs before the deadline, for a page of one garment.
    if passed >= 19_798us { expect reply.contains(`"cut_short":true`) }
    if Clock.passed < 19_798us { expect reply.contains(`"cut_short":false`) }
  }
}

test "a batch's own time decides whether its reply waits for the next" {
  (passed, deadline_ms, waits) = each(
    (14ms, 20, true),
    (16ms, 20, false),
    (4ms, 2, false),  // It's late, but hasn't waited for long.
    (6ms, 2, true),
  )

  with Clock = StallingClock { passed, stall: 0s, stalls_at: 0 } {
    lines = dated_batch(deadline_ms) + dated_batch(60_000)
    expect first_replies(lines, first_time + each(-1h, passed)).0.lines().size == 1 + Int(waits)
  }
}

test "replies that say they're on time are true until the first of their deadlines" {
  (first, second) = (each(1, 50, 70), each(1, 60))
  undated = dated_batch(40).replace(`"sent_at_ms":1800000000000,`, "")
  with Clock = StallingClock { passed: 10ms, stall: 0s, stalls_at: 0 } {
    (_, progress) = first_replies(dated_batch(first) + undated + dated_batch(second), first_time)
    earliest = [first, second].filter(ms => ms > 10).min()
    expect progress.dated_true_until == earliest.map(ms => first_time + 1ms * ms)
    expect progress.true_until == first_time + 40ms
  }
}

// The server reads the clock at each step of its work, so with this one, work takes time.
shared type WorkClock { step: Duration = 0s, passed: Duration = 0s }

fn WorkClock.read(edit self) -> Duration {
  @passed += @step
  @passed
}

WorkClock is Clock {
  fn now(edit self) -> Moment { first_date + @read() }
  fn monotonic(edit self) -> MonotonicTime { first_time + @read() }
  fn monotonic_micros(edit self) -> Int { @read().micros() }
}

fn shop_with_group(garments: [Name]) -> Shop {
  var shop = Shop(hasher), draft = Draft(hasher, :any), changes = List<Request>()
  for garment in garments {
    changes.push(:set_chart(SetChart { garment, chart: four_size_chart }))
    changes.push(:set_group(SetGroup { garment, group: "tops" }))
  }

  _ = draft.add(shop, bundle_of(changes))
  expect shop.replay(draft.record)
  shop
}

test "whatever batches follow a reply that's ready in time, it's let go by its deadline" {
  tops = List.filled_by(1_000, i => Name("top{i}"))
  var rng = random.new(1), desk = Desk()
  with Clock = WorkClock {}, Live = live.new() {
    Live.begin(shop_with_group(tops))
    for _ in 0..100 {
      (Clock.step, Clock.passed) = (1us * (1 + rng.below(10)), 0s)
      var lines = "", deadlines = Deque<Duration>()
      for _ in 0..2 + rng.below(6) {
        deadline_ms = [1 + rng.below(30), 5_000][rng.below(2)]
        page = json.encode(tops[..[1, 100, 300, 1_000][rng.below(4)]].list())
        time = ["null", "1800000000000"][rng.below(2)]
        lines += dated_batch(deadline_ms).replace(`["shirt"]`, page).replace("1800000000000", time)
        deadlines.push_back(1ms * deadline_ms)
      }

      run = Run { text: copy lines.bytes, arrived_at: first_time }
      var at = 0
      while at < lines.size {
        var out = Output {}
        at = desk.answer_some(run, at, edit out).end
        for reply in out.bytes[..out.size].lines() {
          deadline = deadlines.pop_front() else panic("a reply wasn't asked for")
          expect reply.ends_with(`"late":true}`) or Clock.passed <= deadline
        }
      }

      expect deadlines.is_empty()
    }
  }
}
