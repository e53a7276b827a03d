// Handles one connection. Each line gets one reply, in order.
import net
import tasks
import server/auth_throttle
import server/config
import server/listener
import ./adviser { Adviser }
import ./arrival { Arrivals, next_line }
import ./inbox
import ./live { Live }
import ./output { Output }
import ./protocol { Reply, max_line_size, refusal }
import ./requests { Batch, Lines }
import ./seller

const spare_time = 5ms
const max_hold = 500us
const max_held_bytes = 48 << 10

pub const options: listener.Options = listener.Options {
  idle_timeout: 10m,
  request_read_timeout: 30s,
  shutdown_timeout: 4s,
  files_per_connection: 0,
  memory_per_connection: 4 * max_line_size,
  limits: tasks.Limits { cpu: :per_slice(10s), memory: 64 * max_line_size },
}

type Session {
  arrivals: Arrivals,
  is_signed_in: Bool = false,
  adviser: Adviser = Adviser(),
  lines: Lines = Lines {},
  out: Output = Output {},
}

pub fn handle_connection(edit connection: listener.Connection, tokens: config.Tokens) {
  // Nothing is saved until this connection has shown a good token.
  claim before inbox.Sender.submit(_, _) { auth_throttle.verify_token_text returned :valid(_) }

  var session = Session { arrivals: Arrivals(Clock.monotonic()) }
  loop {
    connection.mark_idle()  // A shutdown doesn't wait for a connection that is between requests.
    reply = session.serve_request(edit connection, tokens) else continue
    connection.send(reply.line())
    connection.flush()  // Otherwise the reply would wait for those to the requests behind it.
    if reply is :error(problem) and problem.code.closes_connection { return }
  }
}

// Returns the reply, unless it has been sent.
fn Session.serve_request(
  edit self,
  edit connection: listener.Connection,
  tokens: config.Tokens,
) -> Reply? {
  line = @arrivals.read_line(edit connection, max_line_size) catch :too_long {
    connection.skip_line()
    return refusal(:too_long, "a line may have at most {max_line_size} bytes")
  }

  @lines.clear()
  var request = @lines.add_usual(line)
  if request is none {
    checked = protocol.parse(line) catch problem { return :error(problem) }
    if checked is :sign_in(credentials) {
      return @sign_in(connection.socket, credentials.token, tokens)
    }

    @lines.clear()
    request = @lines.add_checked(checked)
  }

  match request else panic("only a sign-in has no other form") {
    // A batch that came after a change would have to wait for the disk.
    :advise(_) if @is_signed_in =>
      refusal(:not_allowed, "send batches on a connection that hasn't signed in")
    :advise(batch) => {
      @answer_batches(edit connection, batch)
      none
    }
    :change(_) if not @is_signed_in => refusal(:not_allowed, "sign in before you make a change")
    :change(change) => {
      seller.save_changes(edit connection, replace(edit @lines, Lines {}), change)
      none
    }
  }
}

// Answers a batch, and then those that are waiting behind it for as long as all have time to spare.
// Their replies go out in one write, which costs the system far less than one for each.
fn Session.answer_batches(edit self, edit connection: listener.Connection, first: Batch) {
  var batch = first, hold_until = Clock.monotonic() + max_hold
  loop {
    deadline = @arrivals.arrived_at + Duration.from_ms(batch.deadline_ms)
    stop_at = deadline - time_to_reply(batch)
    Live.answer(edit @adviser, @lines, batch, edit @out, stop_at)
    now = Clock.monotonic()
    adviser.finish_reply(edit @out, now > deadline)

    hold_until = min(hold_until, stop_at - spare_time)
    if now >= hold_until or @out.size >= max_held_bytes { break }
    line = next_line(connection.buffered()) else break
    @lines.clear()
    some(:advise(next)) = @lines.add_usual(line) else break
    connection.skip(line.size + 1)
    batch = next
  }

  @arrivals.look_ahead(edit connection)
  @out.send(edit connection)
  _ = tasks.yield_now()  // Another connection's batch may be due sooner than this one's next.
}

// Returns how long before the deadline to stop improving the answers, so that the reply can be
// written and sent. It's generous for a core that has nothing else to do.
fn time_to_reply(batch: Batch) -> Duration { 200us + 2us * Int(batch.garments.size) }

fn Session.sign_in(edit self, socket: net.Conn, token: Str, tokens: config.Tokens) -> Reply {
  match auth_throttle.verify_token_text(socket, token, tokens) {
    :valid(_) => @is_signed_in = true
    :invalid => return refusal(:bad_token, "that token isn't known")
    :try_later => return refusal(:bad_token, "that token can't be checked now, so try later")
  }

  :ok
}

pub fn send_goodbye(socket: net.Conn, reason: listener.EndReason) {
  match reason {
    :full => _ = Net.write(socket, refusal(:unavailable, "the server is full").line())
    :draining | :idle | :too_long | :stopped(_) | :closed | :aborted => {}
  }
}
