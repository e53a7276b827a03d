// Answers the lines that a connection has sent without signing in, each by its deadline.
import ./adviser { Adviser }
import ./live { Live }
import ./output { Output }
import ./protocol { Reply, SentAt, refusal }
import ./requests { Batch, Lines }

// Replies are written together, which costs the system far less than a write for each. But none is
// held if the next line could leave it with less than `spare_time`, or behind a large reply.
const spare_time = 5ms
const max_held_bytes = 128 << 10
const large_reply_size = 32 << 10

// The slowest lines take under half this long to read and answer. Those list many grouped garments
// with short names and the largest charts.
const max_time_per_byte = 1us

// Readings of the two clocks that are further apart than this had a stall between them.
const max_reading_gap = 20us

// Reading this much takes about a millisecond at worst.
pub const max_run_size = 64 << 10

// Lines that arrived together, each with its newline. None is a sign-in. A reply may wait for the
// rest of its run, so a line that's too long to share one has it to itself.
pub data Run { text: List<u8> = [], arrived_at: MonotonicTime }
  where text.size <= max_run_size or not text[..text.size - 1].has('\n')

// Describes some replies. `end` is where their lines end in the run. Once `true_until` has passed,
// one of them would be wrong to say that it isn't late. `dated_true_until` is the same, for just
// the batches that gave their time of sending.
pub data Progress {
  end: Int,
  true_until: MonotonicTime? = none,
  dated_true_until: MonotonicTime? = none,
  closes_connection: Bool = false,
}

// What's used again from one batch to the next.
pub type Desk { adviser: Adviser = Adviser(), lines: Lines = Lines {} }

pub fn Desk.new() -> Desk { Desk {} }

// Adds replies to `out` for the lines that begin at `from`, until it's time to send them.
pub fn Desk.answer_some(edit self, run: Run, from: Int, edit out: Output) -> Progress {
  // The batch that was just read is answered, and it stops being improved before its deadline, but
  // by no more than 2.2 ms for the largest page.
  claim before Live.answer(batch: batch, stop_at: stop_at) {
    last Lines.read returned :advise(asked)
      and batch == asked
      and last start_of(asked.sent_at_ms, run.arrived_at) returned started_at
      and stop_at <= started_at + Duration.from_ms(asked.deadline_ms)
      and (asked.garments.size > 1_000
        or stop_at >= started_at + Duration.from_ms(asked.deadline_ms) - 2200us)
  }

  claim before finish(deadline: due) {
    last Lines.read returned :advise(asked)
      and last start_of(asked.sent_at_ms, run.arrived_at) returned started_at
      and due == started_at + Duration.from_ms(asked.deadline_ms)
  }

  var progress = Progress { end: from }
  var hold_until = MonotonicTime.distant_future(), time_to_hold = forever
  while progress.end < run.text.size and out.size < max_held_bytes {
    (line, _) = run.text[progress.end..].cut('\n')
    if max_time_per_byte * line.size > time_to_hold { break }
    progress.end += line.size + 1
    @lines.clear()
    request = @lines.read(line) catch problem {
      out.add(Reply.error(problem).line())
      return Progress { ..progress, closes_connection: problem.code.closes_connection }
    }

    :advise(batch) = request else {
      out.add(refusal(:not_allowed, "sign in before you make a change").line())
      return progress
    }

    start = out.size
    started_at = start_of(batch.sent_at_ms, run.arrived_at)
    deadline = started_at + Duration.from_ms(batch.deadline_ms)
    stop_at = deadline - time_to_reply(batch)
    Live.answer(edit @adviser, @lines, batch, edit out, stop_at)
    now = finish(edit out, deadline)

    if now <= deadline {
      progress.true_until = min(progress.true_until else deadline, deadline)
      if batch.sent_at_ms is not none {
        progress.dated_true_until = min(progress.dated_true_until else deadline, deadline)
      }
    }

    // Once a backlog has made its batches late, a write for each would only put it further behind.
    is_behind = now > deadline and now - started_at > spare_time
    if not is_behind { hold_until = min(hold_until, stop_at - spare_time) }
    time_to_hold = hold_until - now
    if out.size - start >= large_reply_size { break }
  }

  progress
}

// Returns when a batch's time began to run: when it was sent, if it gives a time that has come.
inline fn start_of(sent_at_ms: SentAt?, arrived_at: MonotonicTime) -> MonotonicTime {
  // The batch is as old as the caller's clock makes it, whenever it seemed to arrive.
  claim if sent_at_ms is some(sent_ms) {
    last Clock.now returned date
      and if sent_ms * 1_000 <= date.micros() {
        any Clock.monotonic returned now { result == now - 1us * (date.micros() - sent_ms * 1_000) }
      } else {
        result == arrived_at
      }
  } else {
    result == arrived_at
  }

  sent_ms = sent_at_ms else return arrived_at
  (now, date) = read_clocks()
  if sent_ms > date.ms() { arrived_at } else { now - (date - Moment.from_ms(sent_ms)) }
}

// A stall between the two readings would move a deadline by as much, so then they're made again.
fn read_clocks() -> (MonotonicTime, Moment) {
  (now, date) = (Clock.monotonic(), Clock.now())
  if Clock.monotonic() - now <= max_reading_gap { return (now, date) }
  (Clock.monotonic(), Clock.now())
}

// Ends a reply whose items are ready, and returns the time.
inline fn finish(edit out: Output, deadline: MonotonicTime) -> MonotonicTime {
  claim last Clock.monotonic returned now and adviser.finish_reply(is_late: now > deadline) called

  ready_at = Clock.monotonic()
  adviser.finish_reply(edit out, ready_at > deadline)
  ready_at
}

// Returns how long before the deadline to stop improving the answers, so that the reply can be
// written and sent. It's generous for a core that has nothing else to do.
fn time_to_reply(batch: Batch) -> Duration { 200us + 2us * Int(batch.garments.size) }
