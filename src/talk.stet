// Handles one connection. Each line gets one reply, in order.
import net
import tasks
import server/listener
import server/rules
import ./protocol { Reply, Request, max_line_size, refusal }
import ./state { State, database }

pub const options: listener.Options = listener.Options {
  idle_timeout: 10m,
  request_read_timeout: 30s,
  shutdown_timeout: 4s,
  files_per_connection: 0,
  memory_per_connection: 4 * max_line_size,
  limits: tasks.Limits { cpu: :per_slice(10s), memory: 64 * max_line_size },
}

pub fn handle_connection(edit connection: listener.Connection) {
  loop {
    connection.mark_idle()  // A shutdown doesn't wait for a connection that is between requests.
    reply = serve_request(edit connection)
    connection.send(reply.line())
    connection.flush()  // Otherwise the reply would wait for those to the requests behind it.

    // The client may be speaking another protocol. Any other mistake leaves the connection open,
    // since other shoppers' batches share it.
    if reply is :error(problem) and problem.code is :not_json { return }
  }
}

fn serve_request(edit connection: listener.Connection) -> Reply {
  line = connection.read_line(max_line_size) catch :too_long {
    connection.skip_line()
    return refusal(:too_long, "a line may have at most {max_line_size} bytes")
  }

  respond(protocol.parse(line) catch problem { return :error(problem) })
}

fn respond(request: Request) -> Reply {
  match request {
    :set_chart(change) => save(state => state.set_chart(change.garment, change.chart))
  }
}

// Makes a change, and confirms it once it's on disk.
fn save(apply: pure fn(edit State) uses nothing) -> Reply {
  database.change(rules.no_caller(), (state, _) => apply(edit state)) catch e {
    Log.line("can't save a change: {e}")
    return refusal(:unavailable, "the change may not have been saved, so send it again")
  }

  :ok
}

pub fn send_goodbye(socket: net.Conn, reason: listener.EndReason) {
  match reason {
    :full => _ = Net.write(socket, refusal(:unavailable, "the server is full").line())
    :draining | :idle | :too_long | :stopped(_) | :closed | :aborted => {}
  }
}
