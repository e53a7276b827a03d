// Reads a connection's lines, and works out when each arrived, since a deadline runs from then.
import tasks
import server/listener
import ./protocol { max_line_size }

const never_woken = tasks.Notify.new()

// `arrived_at` is for the latest line, and `checked_at` is when the socket was last read.
pub type Arrivals { pub readonly arrived_at: MonotonicTime, checked_at: MonotonicTime }

pub fn Arrivals.new(now: MonotonicTime) -> Arrivals {
  Arrivals { arrived_at: now, checked_at: now }
}

fn has_line_waiting(connection: listener.Connection) -> Bool { connection.buffered().has('\n') }

// Returns the input's first line, if all of it is there and it isn't too long.
pub inline fn next_line(input: [u8]) -> [u8]? {
  end = try input.find('\n')
  if end <= max_line_size { input[..end] } else { none }
}

pub fn Arrivals.read_line(
  edit self,
  edit connection: listener.Connection,
  max_size: Int,
) -> List<u8> {
  was_waiting = has_line_waiting(connection)
  line = connection.read_line(max_size)
  if not was_waiting { self = Arrivals(Clock.monotonic()) }
  line
}

// Takes in the lines that came while the server was busy, and dates them as early as they could
// have come. Call it before a reply is sent, or a prompt answer to that would be taken for one.
pub fn Arrivals.look_ahead(edit self, edit connection: listener.Connection) {
  if has_line_waiting(connection) { return }
  now = Clock.monotonic()
  _ = connection.wait_for(never_woken, 0s, () => false)
  self = Arrivals { arrived_at: @checked_at, checked_at: now }
}

// Waits for more input or for `is_done`, while replies are owed and no line is waiting. New lines
// are dated as in `look_ahead`.
pub fn Arrivals.read_more_or(
  edit self,
  edit connection: listener.Connection,
  key: tasks.Notify,
  is_done: concurrent nonblocking fn() -> Bool,
) {
  size = connection.buffered_size()
  _ = connection.wait_for_more_input_or(key, forever, is_done)
  if connection.buffered_size() > size {
    self = Arrivals { arrived_at: @checked_at, checked_at: Clock.monotonic() }
  }
}
