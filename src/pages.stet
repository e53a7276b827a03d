// Serves the batches on one connection. If there's a backlog, other cores help with it.
import cores
import tasks
import server/listener
import ./arrival { Arrivals, max_backlog_size, next_line }
import ./desk { Desk, Run, max_run_size }
import ./helpers { Client, Piece }
import ./output { Output }
import ./protocol

// A run of this many bytes takes long enough to be worth another core's waking up.
const run_size = 16 << 10

// Small pages with nothing ahead of them are answered before any core is woken, since the helpers'
// work could hold up their replies on a busy machine.
const max_front_size = 4 << 10

const max_run_span = 1ms
const max_runs_posted = 8
const run_overhead = 128

// A batch is dated from when the socket was last empty, so that's emptied before each reply, and
// every `look_interval` while helpers work. But reading mustn't make an earlier page late. It stops
// `send_margin` before a ready reply's deadline, or after `read_time` if the next isn't known yet.
const look_interval = 1ms
const send_margin = 2ms
const read_time = 200us

// A valid sign-in has neither a list nor `garments`, and it has its type, perhaps with escapes.
pub fn may_be_sign_in(line: [u8]) -> Bool {
  if line.ends_with("]}") or line.contains(`"garments":`) { return false }
  ["sign_in", `\u005`, `\u006`, `\u007`].any(part => line.contains(part))
}

pub type Pages {
  pub arrivals: Arrivals,
  core: Int,
  backlog: Backlog = Backlog {},
  desk: Desk = Desk(),
  out: Output = Output {},
  is_closing: Bool = false,
}

pub fn Pages.new(core: Int) -> Pages { Pages { arrivals: Arrivals(Clock.monotonic()), core } }

// Answers `first`, which mustn't be a sign-in, and the batches that are waiting behind it. Returns
// false if a reply has closed the connection.
pub fn Pages.serve(edit self, edit connection: listener.Connection, take first: List<u8>) -> Bool {
  first.push('\n')
  @backlog.is_reading = true
  var front = Run { text: first, arrived_at: @arrivals.arrived_at }
  _ = gather(edit connection, edit front, max_front_size)
  @backlog.push(front)
  while not @backlog.runs.is_empty() {
    if @backlog.size >= 2 * run_size and cores.count() > 1 {
      @serve_with_helpers(edit connection)
    } else if @backlog.pop() is some(run) {
      @answer_here(edit connection, run, 0)
    }

    if @is_closing { return false }
    @read_ahead(edit connection, Clock.monotonic() + read_time)
  }

  connection.mark_idle()  // Otherwise an ending would reset the connection, and could lose replies.
  if @backlog.ending is some(reason) { fail reason }
  true
}

// Whether a run of this size may take more lines.
fn has_room(size: Size, more: Size, max_size: Size) -> Bool { size == 0 or more <= max_size - size }

// Moves waiting lines to the run until it's full. Returns false at a line that's too long, or
// may be a sign-in.
fn gather(edit connection: listener.Connection, edit run: Run, max_size: Size) -> Bool {
  input = connection.buffered()
  var used = 0, has_other = false
  while run.text.size + used < run_size {
    line = next_line(input[used..]) else {
      has_other = input.size - used > protocol.max_line_size
      break
    }

    has_other = may_be_sign_in(line)
    if has_other or not has_room(run.text.size + used, line.size + 1, max_size) { break }
    used += line.size + 1
  }

  run.text.extend(input[..used])
  connection.skip(used)
  not has_other
}

fn has_passed(limit: MonotonicTime?) -> Bool {
  claim if limit is some(time) {
    last Clock.monotonic returned now and result == (now > time)
  } else {
    not result
  }

  limit is some(time) and Clock.monotonic() > time
}

fn Pages.answer_here(edit self, edit connection: listener.Connection, run: Run, from: Int) {
  // A reply to a batch that gave its time is still true as it's sent, by a look at the clock that
  // comes after `read_ahead`, which may wait for other connections.
  claim before Output.send(_) {
    last Desk.answer_some returned progress
      and last has_passed(progress.dated_true_until) returned false
      and after Pages.read_ahead returned _ { has_passed called }
  }

  var at = from
  while at < run.text.size and not @is_closing {
    progress = @desk.answer_some(run, at, edit @out)
    due = progress.true_until else MonotonicTime.distant_future()
    @read_ahead(edit connection, due - send_margin)
    if has_passed(progress.dated_true_until) {
      @out.size = 0  // One of the replies has become late, so they're worked out again.
      continue
    }

    @out.send(edit connection)
    (at, @is_closing) = (progress.end, progress.closes_connection)
    _ = tasks.yield_now()  // Another connection's batch may be due sooner than this one's next.
  }
}

// The runs that have been read, and that nobody has begun on. `ending` is why no more can be read,
// if the connection is over.
type Backlog {
  runs: Deque<Run> = Deque(),
  size: Size = 0,
  is_reading: Bool = true,
  ending: listener.EndReason? = none,
}

fn Backlog.wants_more(self) -> Bool { @is_reading and @size < max_backlog_size }

// Batches that trickle in close together share a run, and the earliest one's date, since a run for
// each would cost more than answering it.
fn Backlog.push(edit self, take run: Run) {
  @size += run.text.size
  if edit @runs.last() is some(last) {
    is_open = last.text.size < run_size and run.arrived_at - last.arrived_at <= max_run_span
    if is_open and has_room(last.text.size, run.text.size, max_run_size) {
      return last.text.extend(run.text)
    }
  }

  @size += run_overhead
  @runs.push_back(run)
}

fn Backlog.pop(edit self) -> Run? {
  run = try @runs.pop_front()
  @size -= run.text.size + run_overhead
  run
}

// A long batch is only begun once the replies before it have been sent, which bounds the memory
// that posted runs take.
fn Backlog.post(edit self, edit client: Client) {
  while client.run_count() < max_runs_posted {
    is_long = (@runs.first() else return).text.size > max_run_size
    if is_long and client.run_count() > 0 { return }
    client.post(@pop() else return)
  }
}

// A client that has closed its sending side is still owed its replies.
fn Backlog.end(edit self, reason: listener.EndReason) { (@ending, @is_reading) = (reason, false) }

// Takes in the lines that have been read, as far as there's room.
fn Backlog.take_buffered(
  edit self,
  edit connection: listener.Connection,
  arrived_at: MonotonicTime,
) {
  while @wants_more() {
    var run = Run { arrived_at }
    @is_reading = gather(edit connection, edit run, max_run_size) and not listener.is_draining()
    if run.text.is_empty() { return }
    @push(run)
  }
}

// Empties the socket into the backlog, as far as there's room and time, but reads at least once.
fn Pages.read_ahead(edit self, edit connection: listener.Connection, until: MonotonicTime) {
  var has_time = true
  loop {
    @backlog.take_buffered(edit connection, @arrivals.arrived_at)
    if not @backlog.is_reading { return }
    if not @backlog.wants_more() { return @arrivals.hold_back() }
    if @arrivals.check_empty(connection) or not has_time { return }
    @arrivals.read_more(edit connection) catch reason { return @backlog.end(reason) }
    has_time = Clock.monotonic() < until
  }
}

fn Pages.serve_with_helpers(edit self, edit connection: listener.Connection) {
  var client = Client(@core), at = 0, has_waited = false
  while not @is_closing {
    @read_ahead(edit connection, Clock.monotonic() + read_time)
    can_wait_for_input = @backlog.wants_more()
    @backlog.post(edit client)
    if client.run_count() == 0 { return }
    if client.collect() is some(answer) {
      are_sent = @send_pieces(edit connection, answer.pieces, edit at)
      if are_sent and not answer.is_finished { continue }
    } else if not (has_waited and client.is_unclaimed()) {
      has_waited = not @wait_for_news(edit connection, client, can_wait_for_input)
      continue
    }

    // No helper will do what's left of this run.
    @answer_here(edit connection, client.take_back(), replace(edit at, 0))
  }
}

// Waits for the helpers, or for input that they could begin on. Returns false if neither comes
// within `look_interval`.
fn Pages.wait_for_news(
  edit self,
  edit connection: listener.Connection,
  client: Client,
  can_wait_for_input: Bool,
) -> Bool {
  if tasks.is_canceled() { fail listener.EndReason.aborted }
  if not can_wait_for_input or client.run_count() == max_runs_posted {
    return client.key.wait_until(look_interval, () => client.has_news())
  }

  @arrivals.read_more_or(
    edit connection,
    client.key,
    look_interval,
    () => client.has_news(),
  ) catch reason {
    @backlog.end(reason)
    true
  }
}

// Moves `at` past the lines that it replies to. Returns false if it stops short of the last piece.
fn Pages.send_pieces(
  edit self,
  edit connection: listener.Connection,
  pieces: [Piece],
  edit at: Int,
) -> Bool {
  for piece in pieces {
    // A reply that has become late while it waited its turn is worked out again.
    if @is_closing or has_passed(piece.progress.true_until) { return false }
    connection.send_while_reading(piece.bytes.value, 0)  // Unlike `send`, this makes no copy.
    (at, @is_closing) = (piece.progress.end, piece.progress.closes_connection)
  }

  true
}
