// Serves the batches on one connection. If there's a backlog, other cores help with it.
import cores
import tasks
import server/listener
import ./backlog { Backlog }
import ./desk { Desk, Run }
import ./helpers { Answer, Client }
import ./output { Output }

// A batch is dated from when the socket was last empty, so that's emptied before each reply, and
// every `look_interval` while helpers work. But reading mustn't make an earlier page late. It stops
// `send_margin` before a ready reply's deadline, or after `read_time` if the next isn't known yet.
const look_interval = 1ms
const send_margin = 2ms
const read_time = 200us

pub type Pages {
  core: Int,
  backlog: Backlog,
  desk: Desk = Desk(),
  out: Output = Output {},
  is_closing: Bool = false,
}

pub fn Pages.new(core: Int) -> Pages { Pages { core, backlog: Backlog(Clock.monotonic()) } }

// Waits for a line, and notes when it arrived, in case it's passed to `serve`.
pub fn Pages.read_line(edit self, edit connection: listener.Connection) -> List<u8> {
  @backlog.arrivals.read_line(edit connection)
}

// Answers `first`, which mustn't be a sign-in, and the batches that are waiting behind it. Returns
// false if a reply has closed the connection.
pub fn Pages.serve(edit self, edit connection: listener.Connection, take first: List<u8>) -> Bool {
  @backlog.begin(edit connection, first)
  while not @backlog.is_empty() {
    if @backlog.is_worth_sharing() and cores.count() > 1 {
      @serve_with_helpers(edit connection)
    } else if @backlog.pop() is some(run) {
      @answer_here(edit connection, run, 0)
    }

    if @is_closing { return false }
    @backlog.read_ahead(edit connection, Clock.monotonic() + read_time)
  }

  connection.mark_idle()  // Otherwise an ending would reset the connection, and could lose replies.
  if @backlog.ending is some(reason) { fail reason }
  true
}

fn has_passed(limit: MonotonicTime?) -> Bool {
  claim if limit is some(time) {
    last Clock.monotonic returned now and result == (now > time)
  } else {
    not result
  }

  limit is some(time) and Clock.monotonic() > time
}

// Answers a run's lines on this core, beginning at `from`.
//
// These replies only wait for `read_ahead`, which stops in time for all of them unless other work
// has the core. That wait only counts for a batch that gave its time, so this goes by
// `dated_true_until`.
fn Pages.answer_here(edit self, edit connection: listener.Connection, run: Run, from: Int) {
  // A reply to a batch that gave its time is still true as it's sent, by a look at the clock that
  // comes after `read_ahead`, which may wait for other connections.
  claim before Output.send(_) {
    last Desk.answer_some returned progress
      and last has_passed(progress.dated_true_until) returned false
      and after Backlog.read_ahead returned _ { has_passed called }
  }

  var at = from
  while at < run.text.size and not @is_closing {
    progress = @desk.answer_some(run, at, edit @out)
    due = progress.true_until else MonotonicTime.distant_future()
    @backlog.read_ahead(edit connection, due - send_margin)
    if has_passed(progress.dated_true_until) {
      @out.size = 0  // One of the replies has become late, so they're worked out again.
      continue
    }

    @out.send(edit connection)
    (at, @is_closing) = (progress.end, progress.closes_connection)
    _ = tasks.yield_now()  // Another connection's batch may be due sooner than this one's next.
  }
}

// Returns once every run that it has taken from the backlog is answered.
fn Pages.serve_with_helpers(edit self, edit connection: listener.Connection) {
  var client = Client(@core), has_timed_out = false
  while not @is_closing {
    @backlog.read_ahead(edit connection, Clock.monotonic() + read_time)

    // This is asked before posting makes room, since a backlog that's full leaves lines waiting.
    can_wait_for_input = @backlog.wants_more()
    while @backlog.pop_if(run => client.has_room_for(run)) is some(run) { client.post(run) }

    match client.next_step(has_timed_out) {
      :stop => return
      :answer_here => @finish_oldest_run(edit connection, edit client)
      :send(answer) => @send_answer(edit connection, edit client, answer)
      :wait => has_timed_out = not @wait_for_news(edit connection, client, can_wait_for_input)
    }
  }
}

// Waits for the helpers, or for input that they could begin on. Returns false if neither comes
// within `look_interval`.
fn Pages.wait_for_news(
  edit self,
  edit connection: listener.Connection,
  client: Client,
  can_wait_for_input: Bool,
) -> Bool {
  if tasks.is_canceled() { fail listener.EndReason.aborted }
  if not can_wait_for_input or client.is_full() {
    return client.key.wait_until(look_interval, () => client.has_news())
  }

  @backlog.read_more_or(edit connection, client.key, look_interval, () => client.has_news())
}

// Sends what a helper has ready of the oldest run.
//
// Those replies may have waited for any number of earlier ones. Time behind its own connection's
// batches counts for every batch, so this goes by `true_until`.
fn Pages.send_answer(
  edit self,
  edit connection: listener.Connection,
  edit client: Client,
  answer: Answer,
) {
  for piece in answer.pieces {
    if has_passed(piece.progress.true_until) {
      return @finish_oldest_run(edit connection, edit client)
    }

    connection.send_while_reading(piece.bytes.value, 0)  // Unlike `send`, this makes no copy.
    client.note_sent(piece)
    @is_closing = piece.progress.closes_connection
    if @is_closing { return }
  }

  if answer.is_finished { @finish_oldest_run(edit connection, edit client) }
}

// Takes the run back from the helpers, and answers any lines of it that haven't had their replies.
fn Pages.finish_oldest_run(edit self, edit connection: listener.Connection, edit client: Client) {
  (run, sent_to) = client.take_back()
  @answer_here(edit connection, run, sent_to)
}
