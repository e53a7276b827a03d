// Lets other cores answer part of a connection's backlog. Its own core never works ahead on that,
// since it has to be free to send each reply as soon as it's ready.
import cores
import tasks
import ./desk { Desk, Progress, Run, max_run_size }
import ./live
import ./output { Output }

const queued = tasks.Notify.new()

// How much may be waiting for one connection to collect. A reply can be far larger than its batch,
// and a connection's own memory limit doesn't count these.
pub const max_prepared_size = 2 << 20
const piece_overhead = 128  // about how much memory a piece takes besides its bytes

const max_runs_posted = 8

// Replies for one write. A run's pieces may stop short of its end, if its helper was stopped or had
// no room for more.
pub data Piece { bytes: Frozen<List<u8>>, progress: Progress }

// The pieces of a run that haven't been collected, and whether any more will come.
pub data Answer { pieces: List<Piece> = [], is_finished: Bool = false }

fn Piece.size(self) -> Int { @bytes.size + piece_overhead }

// The answers that one connection still wants, by their runs' numbers. `size` is that of all their
// pieces.
data Tray { answers: Map<Int, Answer> = Map(), size: Size = 0 } where size <= max_prepared_size

data Job { client: tasks.Notify, client_core: Int, number: Int, run: Frozen<Run> }

pub locked port Jobs = Board {
  open,
  close,
  post,
  claim_job,
  add_piece,
  finish,
  is_unclaimed,
  has_news,
  collect,
  withdraw,
}

pub type Board { jobs: Deque<Job> = Deque(), trays: Map<tasks.Notify, Tray> = Map() }

pub fn new() -> Board { Board {} }

fn Board.open(edit self, client: tasks.Notify) { @trays[client] = Tray {} }
fn Board.close(edit self, client: tasks.Notify) { @trays.swap_remove(client) }

fn Board.post(edit self, take job: Job) {
  edit tray = @trays.get(job.client) else return
  tray.answers[job.number] = Answer {}
  @jobs.push_back(job)
  queued.wake_all()
}

fn Board.claim_job(edit self, core: Int) -> Job? {
  for i in 0..@jobs.size {
    if @jobs[i].client_core != core { return @jobs.remove(i) }
  }

  none
}

// Returns false if there's no room for the piece, or it's no longer wanted.
fn Board.add_piece(edit self, job: Job, piece: Piece) -> Bool {
  edit tray = @trays.get(job.client) else return false
  if piece.size() > max_prepared_size - tray.size or not tray.answers.has(job.number) {
    return false
  }

  tray.size += piece.size()
  tray.answers[job.number].pieces.push(piece)
  if piece.progress.end < job.run.text.size { job.client.wake_all() }  // Otherwise `finish` will.
  true
}

fn Board.finish(edit self, client: tasks.Notify, number: Int) {
  edit tray = @trays.get(client) else return
  edit answer = tray.answers.get(number) else return
  answer.is_finished = true
  client.wake_all()
}

fn Board.is_unclaimed(self, client: tasks.Notify, number: Int) -> Bool {
  @jobs.any(job => job.client == client and job.number == number)
}

fn Board.has_news(self, client: tasks.Notify, number: Int) -> Bool {
  answer = @trays.get(client)?.answers.get(number) else return false
  answer.is_finished or not answer.pieces.is_empty()
}

fn Board.collect(edit self, client: tasks.Notify, number: Int) -> Answer? {
  if not @has_news(client, number) { return none }
  edit tray = @trays[client]
  pieces = tray.answers[number].pieces.take()
  tray.size -= pieces.sum(piece => piece.size())
  Answer { pieces, is_finished: tray.answers[number].is_finished }
}

fn Board.withdraw(edit self, client: tasks.Notify, number: Int) {
  edit tray = @trays.get(client) else return
  answer = tray.answers.swap_remove(number) else return
  tray.size -= answer.pieces.sum(piece => piece.size())
  if not answer.is_finished {
    @jobs.retain(job => job.client != client or job.number != number)
  }
}

// Freezes bytes with one copy. An isolated call would make two, and the Board would hold its lock.
shared port Freezer = Copier { freeze }
type Copier {}

fn Copier.freeze(edit self, bytes: [u8]) -> Frozen<List<u8>> { Frozen.of(bytes.list()) }

// Does jobs until it's canceled. Every core that has connections has to run this.
pub fn help(limits: tasks.Limits, core: Int) {
  claim never uses live.Live except [live.Live.answer]

  // A panic mustn't end the server. The connection does what's left, and so ends only itself.
  with Freezer = Copier {} {
    loop {
      tasks.isolated(
        limits: limits,
        count_frozen: false,
        () => do_jobs(core),
      ) catch tasks.StopReport(_) {}
      if tasks.sleep(1ms) is not :woke { return }
    }
  }
}

// However a job ends, its client is told.
unique type Claim { client: tasks.Notify, number: Int } cleanup Jobs.finish(client, number)

fn do_jobs(core: Int) {
  var desk = Desk(), out = Output {}
  while queued.wait_for_item(() => Jobs.claim_job(core)) is :ok(job) {
    do_job(Claim { client: job.client, number: job.number }, job, edit desk, edit out)
    _ = tasks.yield_now()
  }
}

fn do_job(take _claim: Claim, job: Job, edit desk: Desk, edit out: Output) {
  var at = 0
  while at < job.run.text.size {
    progress = desk.answer_some(job.run, at, edit out)
    piece = Piece { bytes: Freezer.freeze(out.bytes[..out.size]), progress }
    (at, out.size) = (progress.end, 0)
    if not Jobs.add_piece(job, piece) { return }
  }
}

// One connection's runs, in order. `key` is woken when there's news of one.
pub unique type Client {
  pub readonly key: tasks.Notify,
  core: Int,
  runs: Deque<Frozen<Run>> = Deque(),
  first_number: Int = 0,
  sent_to: Int = 0,  // how far into the oldest run the lines have had their replies
} cleanup Jobs.close(key)

pub fn Client.new(core: Int) -> Client {
  client = Client { key: tasks.Notify.new(), core }
  Jobs.open(client.key)
  client
}

pub fn Client.is_full(self) -> Bool { @runs.size == max_runs_posted }

// A long batch is only begun once the replies before it have been sent, which bounds the memory
// that posted runs take.
pub fn Client.has_room_for(self, run: Run) -> Bool {
  if run.text.size > max_run_size { @runs.is_empty() } else { not @is_full() }
}

pub fn Client.post(edit self, take run: Run) {
  (frozen, number) = (Frozen.of(run), @first_number + @runs.size)
  if not is_own_turn(number) {
    Jobs.post(Job { client: @key, client_core: @core, number, run: frozen })
  }

  @runs.push_back(frozen)
}

// The connection keeps some runs to answer in their turn. One is the first, which then needn't wait
// for a core to wake. With several helpers, reading and sending are enough of a share after that.
fn is_own_turn(number: Int) -> Bool { number == 0 or (cores.count() == 2 and number % 2 == 0) }

// What a connection has to do next about its oldest run. It stops if it has none.
pub type Step = stop | answer_here | send(Answer) | wait

// `has_timed_out` says that the last wait brought nothing, so the other cores may be too busy to
// begin on the run.
pub fn Client.next_step(self, has_timed_out: Bool) -> Step {
  if @runs.is_empty() { return :stop }
  if is_own_turn(@first_number) { return :answer_here }
  if Jobs.collect(@key, @first_number) is some(answer) { return :send(answer) }
  if has_timed_out and Jobs.is_unclaimed(@key, @first_number) { :answer_here } else { :wait }
}

pub fn Client.has_news(self) -> Bool { Jobs.has_news(@key, @first_number) }

pub fn Client.note_sent(edit self, piece: Piece) { @sent_to = piece.progress.end }

// Returns the oldest run, and how far into it the lines have had their replies.
pub fn Client.take_back(edit self) -> (Frozen<Run>, Int) {
  Jobs.withdraw(@key, @first_number)
  @first_number += 1
  run = @runs.pop_front() else panic("only a run that was posted is taken back")
  (run, replace(edit @sent_to, 0))
}
