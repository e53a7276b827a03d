// Reads a connection's batches ahead of their replies, and keeps them in runs. A run is what one
// core answers at a time.
import tasks
import server/listener
import ./arrival { Arrivals, max_backlog_size, next_line }
import ./desk { Run, max_run_size }
import ./protocol

// This many bytes of batches take long enough to be worth another core's waking up, so a run takes
// no more lines once it has them. Its last line may carry it further, as far as `Run` allows.
const enough_for_a_helper = 16 << 10

// Small pages with nothing ahead of them, up to this many bytes, are answered before any core is
// woken, since the helpers' work could hold up their replies on a busy machine.
const head_start = 4 << 10

// How far apart the batches in one run may have arrived.
const max_run_span = 1ms

// About how much memory a run takes besides its text. It counts toward the backlog's size, or tiny
// lines that each had a run could take many times `max_backlog_size`.
const run_overhead = 128

// The runs that have been read, and that nobody has begun on. `ending` is why no more can be read,
// if the connection is over.
pub type Backlog {
  pub arrivals: Arrivals,
  pub readonly ending: listener.EndReason? = none,
  runs: Deque<Run> = Deque(),
  size: Size = 0,
  is_reading: Bool = true,
}

pub fn Backlog.new(now: MonotonicTime) -> Backlog { Backlog { arrivals: Arrivals(now) } }

pub fn Backlog.is_empty(self) -> Bool { @runs.is_empty() }
pub fn Backlog.is_worth_sharing(self) -> Bool { @size >= 2 * enough_for_a_helper }
pub fn Backlog.wants_more(self) -> Bool { @is_reading and @size < max_backlog_size }

// Makes the first run, from a line that has just been read and any small ones behind it.
pub fn Backlog.begin(edit self, edit connection: listener.Connection, take first: List<u8>) {
  first.push('\n')
  @is_reading = true
  var run = Run { text: first, arrived_at: @arrivals.arrived_at }
  _ = gather(edit connection, edit run, head_start)
  @push(run)
}

// Batches that trickle in close together share a run, and the earliest one's date, since a run for
// each would cost more than answering it.
fn Backlog.push(edit self, take run: Run) {
  @size += run.text.size
  if edit @runs.last() is some(last) {
    is_open =
      last.text.size < enough_for_a_helper and run.arrived_at - last.arrived_at <= max_run_span
    if is_open and has_room(last.text.size, run.text.size, max_run_size) {
      return last.text.extend(run.text)
    }
  }

  @size += run_overhead
  @runs.push_back(run)
}

pub fn Backlog.pop(edit self) -> Run? {
  run = try @runs.pop_front()
  @size -= run.text.size + run_overhead
  run
}

pub fn Backlog.pop_if(edit self, is_wanted: fn(Run) -> Bool) -> Run? {
  if is_wanted(try @runs.first()) { @pop() } else { none }
}

// Empties the socket into the backlog, as far as there's room and time, but reads at least once.
pub fn Backlog.read_ahead(edit self, edit connection: listener.Connection, until: MonotonicTime) {
  var has_time = true
  loop {
    @take_buffered(edit connection, @arrivals.arrived_at)
    if not @is_reading { return }
    if not @wants_more() { return @arrivals.hold_back() }
    if @arrivals.check_empty(connection) or not has_time { return }
    @arrivals.read_more(edit connection) catch reason { return @end(reason) }
    has_time = Clock.monotonic() < until
  }
}

// Waits for more input or for `is_done`, and returns false if the time runs out. No line may be
// waiting. The next `read_ahead` takes in what came.
pub fn Backlog.read_more_or(
  edit self,
  edit connection: listener.Connection,
  key: tasks.Notify,
  timeout: Duration,
  is_done: concurrent nonblocking fn() -> Bool,
) -> Bool {
  @arrivals.read_more_or(edit connection, key, timeout, is_done) catch reason {
    @end(reason)
    true
  }
}

// A client that has closed its sending side is still owed its replies.
fn Backlog.end(edit self, reason: listener.EndReason) { (@ending, @is_reading) = (reason, false) }

// Takes in the lines that have been read, as far as there's room.
fn Backlog.take_buffered(
  edit self,
  edit connection: listener.Connection,
  arrived_at: MonotonicTime,
) {
  while @wants_more() {
    var run = Run { arrived_at }
    @is_reading = gather(edit connection, edit run, max_run_size) and not listener.is_draining()
    if run.text.is_empty() { return }
    @push(run)
  }
}

// Whether a run of this size may take more lines.
fn has_room(size: Size, more: Size, max_size: Size) -> Bool { size == 0 or more <= max_size - size }

// Moves waiting lines to the run until it's full. Returns false at a line that's too long, or
// may be a sign-in.
fn gather(edit connection: listener.Connection, edit run: Run, max_size: Size) -> Bool {
  input = connection.buffered()
  var used = 0, has_other = false
  while run.text.size + used < enough_for_a_helper {
    line = next_line(input[used..]) else {
      has_other = input.size - used > protocol.max_line_size
      break
    }

    has_other = may_be_sign_in(line)
    if has_other or not has_room(run.text.size + used, line.size + 1, max_size) { break }
    used += line.size + 1
  }

  run.text.extend(input[..used])
  connection.skip(used)
  not has_other
}

// A valid sign-in has neither a list nor `garments`, and it has its type, perhaps with escapes.
pub fn may_be_sign_in(line: [u8]) -> Bool {
  if line.ends_with("]}") or line.contains(`"garments":`) { return false }
  ["sign_in", `\u005`, `\u006`, `\u007`].any(part => line.contains(part))
}
