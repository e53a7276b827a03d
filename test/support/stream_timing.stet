// Sends a stream of batches on one connection, and times their replies by the client's clock.
import net
import tasks
import ./client
import ./messages { Batch }

// What a stream sends, round and round. A dated batch is given the time at which it's sent.
pub type Source = lines(List<Text>) | dated(List<Batch>)

// Sending many copies of a line in one write lets the client keep ahead of the server.
pub data Load { source: Source, copies_per_write: Int = 1 }

pub fn copies_of(batch: Batch, is_dated: Bool = false) -> Load {
  source: Source = if is_dated { :dated([batch]) } else { :lines([batch.line()]) }
  Load { source, copies_per_write: 100 }
}

// These run from the time that the batch gives, or else from when the system took its last byte.
// The reply came after `awaited`, when the socket was last seen to be empty, and before `took`,
// when it was read, however the client itself was held up.
pub data Timing { awaited: Duration, took: Duration, is_late: Bool, is_cut_short: Bool }

pub fn Timing.is_hurried(self) -> Bool { @is_late or @is_cut_short }

pub type Stream {
  pub readonly timings: List<Timing> = [],
  socket: net.Conn,
  load: Load,
  writes: List<Text>,    // each line's copies, made ahead so that they follow a reply closely
  date: Moment? = none,  // the time that those give
  written: Int = 0,      // how much of the next line has been sent
  sent_at: List<Moment> = [],
  empty_at: Moment,
  input: List<u8> = [],
}

pub fn Stream.new(take load: Load) -> Stream {
  writes: List<Text> = match load.source {
    :lines(lines) => lines.map(line => line.repeat(load.copies_per_write))
    :dated(_) => []
  }

  Stream { socket: client.connect(), load, writes, empty_at: Clock.now() }
}

pub fn Stream.sent_count(self) -> Size { @sent_at.size }

fn Stream.date_next(edit self, now: Moment) {
  :dated(batches) = @load.source else return
  batch = Batch { ..batches[@sent_at.size % batches.size], sent_at_ms: now.ms() }
  (@writes, @date) = ([batch.line().repeat(@load.copies_per_write)], now.round_down(1ms))
}

// Sends batches until `count` have been sent. Returns false if the socket fills up first.
pub fn Stream.send_up_to(edit self, count: Int) -> Bool {
  while @sent_at.size < count {
    now = Clock.now()
    var copies = min(count - @sent_at.size, @load.copies_per_write)
    if @written == 0 {
      @date_next(now)
    } else if @date is not none {
      copies = 1  // A batch that's partly sent keeps its time, and the rest get a new one.
    }

    bytes = @writes[@sent_at.size % @writes.size].bytes
    line_size = bytes.size / @load.copies_per_write
    :sent(size) =
      Net.write_some(@socket, bytes[@written..copies * line_size]) else panic("a write failed")
    if size == 0 { return false }
    @sent_at.grow_by((@written + size) / line_size, @date else now)
    @written = (@written + size) % line_size
  }

  true
}

// Waits until `count` batches have had their replies.
pub fn Stream.receive_up_to(edit self, count: Int) {
  while @timings.size < count {
    @input.reserve(1 << 20)
    if tasks.limit_waits(60s, () => Net.read(@socket, edit @input, 1 << 20)) is not :ok(_) {
      panic("a reply didn't come")
    }

    @time_replies()
  }
}

// Takes in the replies that have come, without waiting.
fn Stream.poll(edit self) {
  now = Clock.now().round_down(1ms)
  if Net.peek(@socket) is :quiet { @empty_at = now }
  @input.reserve(1 << 20)
  if Net.read_some(@socket, edit @input, 1 << 20) is not :ok(_) { panic("a read failed") }
  @time_replies()
}

fn Stream.time_replies(edit self) {
  now = Clock.now()
  var used = 0
  while @input[used..].find('\n') is some(size) {
    reply = @input[used..used + size]
    used += size + 1

    // Searching all of each reply would put the client behind in a quick stream. A page is cut
    // short from its end, so its last item shows that too.
    searched = if @load.copies_per_write > 1 { reply.last_items(40) } else { reply }
    sent_at = @sent_at[@timings.size]
    @timings.push(Timing {
      awaited: @empty_at - sent_at,
      took: now - sent_at,
      is_late: reply.ends_with(`"late":true}`),
      is_cut_short: searched.contains(`"cut_short":true`),
    })
  }

  @input.remove_range(0, used)
}

pub type Length = batches(Int) | time(Duration)

// Keeps `window` batches awaiting their replies. With a `pause`, it instead sends at most one in
// each pause, and looks at the socket as often.
pub fn time_stream(
  take load: Load,
  window: Int,
  length: Length,
  pause: Duration? = none,
) -> List<Timing> {
  var stream = Stream(load), total = if length is :batches(count) { count } else { Int.max_value() }
  start = Clock.monotonic()
  while stream.timings.size < total {
    allowed = min(stream.timings.size + window, total)
    if pause is some(time) {
      _ = stream.send_up_to(min(allowed, stream.sent_count() + 1))
      stream.poll()
      _ = tasks.sleep(time)
    } else {
      _ = stream.send_up_to(allowed)
      stream.receive_up_to(min(stream.timings.size + 1, stream.sent_count()))
    }

    if length is :time(time) and Clock.monotonic() - start >= time { total = stream.sent_count() }
  }

  take stream.timings
}
