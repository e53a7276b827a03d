// Handles one connection. Each line gets one reply, in order.
import net
import tasks
import server/auth_throttle
import server/config
import server/listener
import ./arrival { max_backlog_size }
import ./backlog { may_be_sign_in }
import ./helpers { max_prepared_size }
import ./inbox
import ./live
import ./pages { Pages }
import ./protocol { Reply, max_line_size, refusal }
import ./requests { Lines }
import ./seller

pub const options: listener.Options = listener.Options {
  idle_timeout: 10m,
  request_read_timeout: 30s,
  shutdown_timeout: 4s,
  queues_new_callers: false,  // Or a first page can wait 20 ms, even after a busy spell is over.
  files_per_connection: 0,
  memory_per_connection: 4 * max_line_size + max_backlog_size + max_prepared_size,
  limits: tasks.Limits { cpu: :per_slice(10s), memory: 64 * max_line_size },
}

type Session { pages: Pages, is_signed_in: Bool = false }

// What's left to do after a request.
type Next = send(Reply) | read_on | close

pub fn handle_connection(edit connection: listener.Connection, tokens: config.Tokens, core: Int) {
  // Nothing is saved until this connection has shown a good token.
  claim before inbox.Inbox.put_bundle(_) { auth_throttle.verify_token_text returned :valid(_) }

  // It has no other way to change the shop, even by calling the journal.
  claim never uses live.Live except [live.Live.answer]
  claim never uses files

  var session = Session { pages: Pages(core) }
  loop {
    connection.mark_idle()  // A shutdown doesn't wait for a connection that is between requests.
    match session.serve_request(edit connection, tokens) {
      :send(reply) => {
        connection.send(reply.line())
        connection.flush()  // Otherwise the reply would wait for those to the requests behind it.
        if reply is :error(problem) and problem.code.closes_connection { return }
      }
      :read_on => {}
      :close => return
    }
  }
}

// A batch or a change is served along with those that are waiting behind it.
fn Session.serve_request(
  edit self,
  edit connection: listener.Connection,
  tokens: config.Tokens,
) -> Next {
  line = @pages.read_line(edit connection) catch :too_long {
    connection.skip_line()
    return :send(refusal(:too_long, "a line may have at most {max_line_size} bytes"))
  }

  if not @is_signed_in and not may_be_sign_in(line) { return @serve_pages(edit connection, line) }

  var lines = Lines {}
  request = lines.read(line) catch problem { return :send(:error(problem)) }
  match request {
    :sign_in(token) => :send(@sign_in(connection.socket, token, tokens))
    _ if not @is_signed_in => @serve_pages(edit connection, line)
    // A batch that came after a change would have to wait for the disk.
    :advise(_) => :send(refusal(:not_allowed, "send batches on a connection that hasn't signed in"))
    :change(change) => {
      seller.save_changes(edit connection, lines, change)
      :read_on
    }
  }
}

fn Session.serve_pages(
  edit self,
  edit connection: listener.Connection,
  take line: List<u8>,
) -> Next {
  if @pages.serve(edit connection, line) { :read_on } else { :close }
}

fn Session.sign_in(edit self, socket: net.Conn, token: Str, tokens: config.Tokens) -> Reply {
  match auth_throttle.verify_token_text(socket, token, tokens) {
    :valid(_) => @is_signed_in = true
    :invalid => return refusal(:bad_token, "that token isn't known")
    :try_later => return refusal(:bad_token, "that token can't be checked now, so try later")
  }

  :ok
}

pub fn send_goodbye(socket: net.Conn, reason: listener.EndReason) {
  match reason {
    :full => _ = Net.write(socket, refusal(:unavailable, "the server is full").line())
    :draining | :idle | :too_long | :stopped(_) | :closed | :aborted => {}
  }
}
