// Lets any core that's free answer part of a connection's backlog.
import tasks
import ./desk { Desk, Progress, Run }
import ./live
import ./output { Output }

const queued = tasks.Notify.new()

// How much may be waiting for one connection to collect. A reply can be far larger than its batch,
// and a connection's own memory limit doesn't count these.
pub const max_prepared_size = 2 << 20
const piece_overhead = 128

// Replies for one write. A run's pieces may stop short of its end, if its helper was stopped or had
// no room for more.
pub data Piece { bytes: Frozen<List<u8>>, progress: Progress }
data Answer { pieces: List<Piece> = [], is_finished: Bool = false }

fn Piece.size(self) -> Int { @bytes.size + piece_overhead }

// One connection's answers, by the numbers of their runs. `size` is that of all their pieces.
data Tray { answers: Map<Int, Answer> = Map(), size: Size = 0 } where size <= max_prepared_size

data Job { client: tasks.Notify, number: Int, run: Frozen<Run> }

pub locked port Jobs = Board {
  open,
  close,
  post,
  claim_job,
  add_piece,
  finish,
  is_finished,
  collect,
}

pub type Board { jobs: Deque<Job> = Deque(), trays: Map<tasks.Notify, Tray> = Map() }

pub fn new() -> Board { Board {} }

fn Board.open(edit self, client: tasks.Notify) { @trays[client] = Tray {} }
fn Board.close(edit self, client: tasks.Notify) { @trays.swap_remove(client) }

fn Board.post(edit self, take job: Job) {
  @jobs.push_back(job)
  queued.wake_all()
}

fn Board.claim_job(edit self) -> Job? { @jobs.pop_front() }

// Returns false if there's no room for the piece, or its client has gone.
fn Board.add_piece(edit self, client: tasks.Notify, number: Int, piece: Piece) -> Bool {
  edit tray = @trays.get(client) else return false
  if piece.size() > max_prepared_size - tray.size { return false }
  tray.size += piece.size()
  tray.answers.get_or_insert(number, Answer {}).pieces.push(piece)
  true
}

fn Board.finish(edit self, client: tasks.Notify, number: Int) {
  edit tray = @trays.get(client) else return
  tray.answers.get_or_insert(number, Answer {}).is_finished = true
  client.wake_all()
}

fn Board.is_finished(self, client: tasks.Notify, number: Int) -> Bool {
  @trays.get(client)?.answers.get(number)?.is_finished == true
}

fn Board.collect(edit self, client: tasks.Notify, number: Int) -> List<Piece>? {
  if not @is_finished(client, number) { return none }
  edit tray = @trays[client]
  pieces = try tray.answers.swap_remove(number)?.pieces
  tray.size -= pieces.sum(piece => piece.size())
  pieces
}

// Freezes bytes with one copy. An isolated call would make two, and the Board would hold its lock.
shared port Freezer = Copier { freeze }
type Copier {}

fn Copier.freeze(edit self, bytes: [u8]) -> Frozen<List<u8>> { Frozen.of(bytes.list()) }

// Does jobs until it's canceled. Every core that has connections has to run this.
pub fn help(limits: tasks.Limits) {
  claim never uses live.Live except [live.Live.answer]

  // A panic mustn't end the server. The connection does what's left, and so ends only itself.
  with Freezer = Copier {} {
    loop {
      tasks.isolated(limits: limits, count_frozen: false, do_jobs) catch tasks.StopReport(_) {}
      if tasks.sleep(1ms) is not :woke { return }
    }
  }
}

// However a job ends, its client is told.
unique type Claim { client: tasks.Notify, number: Int } cleanup Jobs.finish(client, number)

fn do_jobs() {
  var desk = Desk(), out = Output {}
  while queued.wait_for_item(() => Jobs.claim_job()) is :ok(job) {
    do_job(Claim { client: job.client, number: job.number }, job.run, edit desk, edit out)
    _ = tasks.yield_now()
  }
}

fn do_job(take job: Claim, run: Run, edit desk: Desk, edit out: Output) {
  var at = 0
  while at < run.text.size {
    progress = desk.answer_some(run, at, edit out)
    piece = Piece { bytes: Freezer.freeze(out.bytes[..out.size]), progress }
    (at, out.size) = (progress.end, 0)
    if not Jobs.add_piece(job.client, job.number, piece) { return }
  }
}

// One connection's runs, in order. `key` is woken when one of them is finished.
pub unique type Client {
  pub readonly key: tasks.Notify,
  runs: Deque<Frozen<Run>> = Deque(),
  first_number: Int = 0,
} cleanup Jobs.close(key)

pub fn Client.new() -> Client {
  client = Client { key: tasks.Notify.new() }
  Jobs.open(client.key)
  client
}

pub fn Client.run_count(self) -> Size { @runs.size }

pub fn Client.post(edit self, take run: Run) {
  frozen = Frozen.of(run)
  Jobs.post(Job { client: @key, number: @first_number + @runs.size, run: frozen })
  @runs.push_back(frozen)
}

pub fn Client.is_next_finished(self) -> Bool { Jobs.is_finished(@key, @first_number) }

// Returns the oldest run and its replies, if they're ready.
pub fn Client.take_next(edit self) -> (Frozen<Run>, List<Piece>)? {
  pieces = try Jobs.collect(@key, @first_number)
  @first_number += 1
  (@runs.pop_front() else panic("only a run that was posted is finished"), pieces)
}
