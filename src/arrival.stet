// Reads a connection's lines, and works out when each arrived, since a deadline runs from then
// unless its batch says when it was sent.
//
// The system doesn't say how long bytes have been in the socket. So unless the server was waiting
// for a line, it's dated as early as it could have come, which is when the socket was last empty.
import tasks
import server/listener
import ./protocol { max_line_size }

// How far a connection reads ahead. While the socket is kept empty, each batch's arrival is known
// closely. Beyond this, batches are dated earlier than they may have come.
pub const max_backlog_size = 1 << 20

// A socket that took in a burst while it wasn't emptied may have filled up, and so held the client
// back. It's then empty for a moment before the rest comes, which doesn't count.
const burst_size = 32 << 10
const long_gap = 5ms
const refill_time = 1ms

// One batch can take this long, so such a gap is usual in a steady stream. A client whose burst
// then ends with a whole line is taken to have finished, since a full socket seldom stops just
// there.
const max_batch_time = 30ms

pub type Arrivals {
  pub readonly arrived_at: MonotonicTime,  // of the latest line, and any waiting in the buffer
  empty_at: MonotonicTime,
  bytes_since_empty: Size = 0,
  refilling_since: MonotonicTime? = none,
}

pub fn Arrivals.new(now: MonotonicTime) -> Arrivals { Arrivals { arrived_at: now, empty_at: now } }

// Returns the input's first line, if all of it is there and it isn't too long.
pub inline fn next_line(input: [u8]) -> [u8]? {
  end = try input.find('\n')
  if end <= max_line_size { input[..end] } else { none }
}

// Returns whether the socket is empty. If so, later lines are dated from now, unless they may have
// been sent already and held back. No line may be waiting.
pub fn Arrivals.check_empty(edit self, connection: listener.Connection) -> Bool {
  now = Clock.monotonic()
  if Net.peek(connection.socket) is not :quiet { return false }
  if @has_caught_up(connection, now) { self = Arrivals { arrived_at: @arrived_at, empty_at: now } }
  true
}

// Whether an empty socket means that all that the client has sent has been read. If the socket may
// have been full, that takes `refill_time` from when it was first found empty.
fn Arrivals.has_caught_up(edit self, connection: listener.Connection, now: MonotonicTime) -> Bool {
  if not @may_have_been_full(connection, now) { return true }
  since = @refilling_since else now
  @refilling_since = since
  now - since >= refill_time
}

fn Arrivals.may_have_been_full(self, connection: listener.Connection, now: MonotonicTime) -> Bool {
  seems_finished = connection.buffered_size() == 0 and @bytes_since_empty < max_backlog_size
  max_gap = if seems_finished { max_batch_time } else { long_gap }
  @bytes_since_empty >= burst_size and now - @empty_at > max_gap
}

// Dates what has been read since the buffer had `size` bytes.
fn Arrivals.note_input(edit self, connection: listener.Connection, size: Int) {
  @arrived_at = @empty_at
  @bytes_since_empty += connection.buffered_size() - size
}

// Call this when there's no room to read any more.
pub fn Arrivals.hold_back(edit self) { @refilling_since = none }

pub fn Arrivals.read_line(edit self, edit connection: listener.Connection) -> List<u8> {
  var searched = 0
  while not connection.buffered()[searched..].has('\n') {
    searched = connection.buffered_size()
    if searched > max_line_size { break }
    if @check_empty(connection) {
      connection.fill_buffer()
      self = Arrivals(Clock.monotonic())
    } else {
      @read_more(edit connection)
    }
  }

  connection.read_line(max_line_size)
}

// Call this when `check_empty` has returned false.
pub fn Arrivals.read_more(edit self, edit connection: listener.Connection) {
  size = connection.buffered_size()
  connection.fill_buffer()
  @note_input(connection, size)
}

// Waits for more input or for `is_done`, while replies are owed and no line is waiting. Returns
// false if the time runs out.
pub fn Arrivals.read_more_or(
  edit self,
  edit connection: listener.Connection,
  key: tasks.Notify,
  timeout: Duration,
  is_done: concurrent nonblocking fn() -> Bool,
) -> Bool {
  size = connection.buffered_size()
  outcome = connection.wait_for_more_input_or(key, timeout, is_done)
  @note_input(connection, size)
  outcome is not :timed_out
}
