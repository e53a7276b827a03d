// Handles one connection. Each line gets one reply, in order.
import error
import net
import tasks
import server/auth_throttle
import server/config
import server/listener
import server/rules
import server/saved_state
import ./arrival { Arrivals }
import ./page { Batch }
import ./protocol { Advice, Recorded, Reply, max_line_size, refusal }
import ./state { State, Unknown, database }

const spare_time = 5ms

pub const options: listener.Options = listener.Options {
  idle_timeout: 10m,
  request_read_timeout: 30s,
  shutdown_timeout: 4s,
  files_per_connection: 0,
  memory_per_connection: 4 * max_line_size,
  limits: tasks.Limits { cpu: :per_slice(10s), memory: 64 * max_line_size },
}

type Session { arrivals: Arrivals, is_signed_in: Bool = false }

pub fn handle_connection(edit connection: listener.Connection, tokens: config.Tokens) {
  // Nothing is saved until this connection has shown a good token.
  claim before saved_state.Database<State>.change(_, _, _) {
    auth_throttle.verify_token_text returned :valid(_)
  }

  var session = Session { arrivals: Arrivals(Clock.monotonic()) }
  loop {
    connection.mark_idle()  // A shutdown doesn't wait for a connection that is between requests.
    reply = session.serve_request(edit connection, tokens)
    text = reply.line()
    if reply is :advice(_) { session.arrivals.look_ahead(edit connection) }
    connection.send(text)
    connection.flush()  // Otherwise the reply would wait for those to the requests behind it.
    if reply is :error(problem) and problem.code.closes_connection { return }
  }
}

fn Session.serve_request(
  edit self,
  edit connection: listener.Connection,
  tokens: config.Tokens,
) -> Reply {
  line = @arrivals.read_line(edit connection, max_line_size) catch :too_long {
    connection.skip_line()
    return refusal(:too_long, "a line may have at most {max_line_size} bytes")
  }

  request = protocol.parse(line) catch problem { return :error(problem) }
  match request {
    :advise(batch) => @advise(batch)
    :sign_in(credentials) => @sign_in(connection.socket, credentials.token, tokens)
    :set_chart(change) => @save(state => {
      state.set_chart(change.garment, change.chart)
      :ok
    })
    :set_stock(change) => @save(state => {
      state.set_stock(change.garment, change.size, change.sold_out)
      :ok
    })
    :report(report) => @save(state => :recorded(Recorded { verdict: state.record(report) }))
  }
}

fn Session.advise(self, batch: Batch) -> Reply {
  // A batch that came after a change would have to wait for the disk.
  if @is_signed_in {
    return refusal(:not_allowed, "send batches on a connection that hasn't signed in")
  }

  deadline = @arrivals.arrived_at + Duration.from_ms(batch.deadline_ms)
  stop_at = deadline - batch.time_to_reply()
  items = page.answer(database.state(), batch, () => has_time_until(stop_at))
  :advice(Advice { items, late: Clock.monotonic() > deadline })
}

// A batch with time to spare lets other connections go first, since theirs may be due sooner.
fn has_time_until(stop_at: MonotonicTime) -> Bool {
  if stop_at - Clock.monotonic() > spare_time and not tasks.yield_now() { return false }
  Clock.monotonic() < stop_at
}

fn Session.sign_in(edit self, socket: net.Conn, token: Str, tokens: config.Tokens) -> Reply {
  match auth_throttle.verify_token_text(socket, token, tokens) {
    :valid(_) => @is_signed_in = true
    :invalid => return refusal(:bad_token, "that token isn't known")
    :try_later => return refusal(:bad_token, "that token can't be checked now, so try later")
  }

  :ok
}

// Makes a change, and returns its reply once it's on disk.
fn Session.save(self, apply: pure fn(edit State) -> Reply fails Unknown uses nothing) -> Reply {
  if not @is_signed_in {
    return refusal(:not_allowed, "sign in before you make a change")
  }

  database.change(rules.no_caller(), (state, _) => apply(edit state)) catch e {
    match e {
      Unknown(:garment) => refusal(:not_found, "that garment has no chart")
      Unknown(:size) => refusal(:not_found, "that size isn't on the garment's chart")
      error.Error(failure) => {
        Log.line("can't save a change: {failure}")
        refusal(:unavailable, "the change may not have been saved, so send it again")
      }
    }
  }
}

pub fn send_goodbye(socket: net.Conn, reason: listener.EndReason) {
  match reason {
    :full => _ = Net.write(socket, refusal(:unavailable, "the server is full").line())
    :draining | :idle | :too_long | :stopped(_) | :closed | :aborted => {}
  }
}
