// Saves the seller's changes. All those that are waiting share one record and one sync.
import error
import io
import settings
import tasks
import server/config
import server/wal
import ./draft { Draft, Receipt }
import ./inbox { Submission }
import ./live { Live }
import ./names { Hasher }
import ./old_store
import ./record
import ./shop { Shop }
import ./spelling { padding }

const name = "shop"

// An empty file that says the journal has been served from. It isn't named like the journal's
// files, so that it stays if they're moved.
const served_mark = "served"

const checkpoint_size = 32 << 20  // A start replays this much in about a tenth of a second.

// If the folder has only an earlier release's store, this begins the journal with what's in that.
// But once there has been a journal, that store is out of date, and so it fails.
pub fn prepare(folder: Path) {
  if not old_store.exists(folder) {
    if settings.bool("DATA_THERE") == true and not io.exists("{folder}/{name}.0") {
      fail settings.invalid("DATA_THERE", "it's set, but the data folder has no data")
    }

    return
  }

  if io.exists("{folder}/{served_mark}") {
    if has_records(folder) { return }
    fail config.exit_error(
      4,
      "the journal is missing, and an earlier release's data can't take its place, so put shop.* back",
    )
  }

  var is_empty = true
  var log = wal.open(folder, name, saved => {
    if saved.size > record.first_edit { is_empty = false }
    true
  })

  // A checkpoint is saved whole or not at all, so after a crash this starts again.
  shop: Shop? = if is_empty { old_store.take_over(folder, Hasher.random()) } else { none }
  if shop is none { log.disable_checkpoints() }
  with wal.Wal = edit log {
    tasks.cancel_when(
      () => if is_empty and not wal.checkpoint_now() {
        fail error.unavailable(code: "move_failed")
      },
      () => wal.run_writer(checkpoint => {
        moved = shop else return false
        put_parts(checkpoint, from => moved.dump_some(from))
        true
      }, record.is_readable),
    )
  }
}

// A journal that took over a store has a record, even if the store was empty.
fn has_records(folder: Path) -> Bool {
  var has_any = false
  wal.read(folder, name, _ => {
    has_any = true
    true
  }) catch error.Error { cause: :missing, .. } {
    return false
  }

  has_any
}

// Loads the shop from the folder, lets the servers start, and saves changes until they have ended.
// It has to be the owner in `config.run_core_role`, on a core of its own, since it blocks.
pub fn run(folder: Path) {
  hasher = Hasher.random()
  var shop = Shop(hasher)
  var log = wal.open(folder, name, saved => shop.replay(saved))
  mark: Path = "{folder}/{served_mark}"
  if not io.exists(mark) { io.save(mark, "") }
  Live.begin(shop)
  log.set_checkpoint_size(checkpoint_size)
  log.allow_blocking_syncs()

  with wal.Wal = edit log, Pending = Unapplied {} {
    tasks.cancel_when(
      () => config.run_until_servers_exit(() => inbox.serve(waiting => save_all(waiting, hasher))),
      () => wal.run_writer(dump, record.is_readable),
    )
  }
}

// The record that the log has accepted and the shop doesn't have yet, or else an empty list. The
// log can't take a record back, so one whose sync has failed stays here until that succeeds.
type Unapplied { record: List<u8> = [] }
shared port Pending = Unapplied { put, get, take_out }

fn Unapplied.put(edit self, take written: List<u8>) { @record = written }
fn Unapplied.get(self) -> List<u8> { @record }
fn Unapplied.take_out(edit self) -> List<u8> { @record.take() }

spec fn confirms_nothing(receipts: [List<Receipt>]) -> Bool {
  every bundle in receipts {
    every receipt in bundle { receipt is :unsaved }
  }
}

fn save_all(waiting: [Submission], hasher: Hasher) -> List<List<Receipt>> {
  // A draft with edits is always written and then waited for. If a wait fails, nothing is
  // confirmed.
  claim catch_up returned false or Draft.is_empty returned true or wal.write called
  claim after wal.write(_) returned _ { catch_up called }
  claim if catch_up returned false { confirms_nothing(result) }

  // If the log refuses the record, the receipts come from a draft that can save nothing.
  claim after wal.write(_) failed _ { last refuse_edits returned receipts and receipts == result }

  // The log gets that draft's record, and the shop only gets a record that the log has accepted.
  claim before wal.write(written) {
    last Draft.is_empty(checked) returned false and written == checked.record
  }

  claim before Pending.put(applied) { last wal.write(written) returned _ and written == applied }

  // A receipt is only right if it allows for all that's in the log.
  if not catch_up() { return all_unsaved(waiting) }

  var draft = Draft(hasher, if config.has_memory_for_growth() { :any } else { :stock_only })
  receipts = waiting.map(it => Live.add_to_draft(edit draft, it.bundle))
  if draft.is_empty() { return receipts }

  _ = wal.write(draft.record) catch e {
    Log.line("can't save a change: {e}")
    return refuse_edits(waiting, hasher)
  }

  Pending.put(take draft.record)
  if catch_up() { receipts } else { all_unsaved(waiting) }
}

// Only the changes that need no edit succeed.
fn refuse_edits(waiting: [Submission], hasher: Hasher) -> List<List<Receipt>> {
  claim every Draft.new(room: room) returned _ { room is :nothing }
  claim never uses Live except [Live.add_to_draft]

  var refused = Draft(hasher, :nothing)
  waiting.map(it => Live.add_to_draft(edit refused, it.bundle))
}

// Waits until the log is on disk, and then brings the shop up to date with it.
fn catch_up() -> Bool {
  claim before wal.wait_synced(number) { last wal.last_seq returned newest and number == newest }
  claim before Live.apply_some(_, _) { wal.wait_synced returned true }
  claim result == wal.wait_synced returned true

  if not wal.wait_synced(wal.last_seq()) { return false }
  var padded = Pending.take_out()
  var next: Int? = if padded.is_empty() { none } else { record.first_edit }
  padded.grow_by(padding, 0)
  while next is some(at) { next = Live.apply_some(padded, at) }
  true
}

fn all_unsaved(waiting: [Submission]) -> List<List<Receipt>> {
  claim confirms_nothing(result)

  Log.line("can't sync the journal")
  waiting.map(it => List.filled(it.bundle.changes.size, Receipt.unsaved))
}

// This never waits, so the shop can't change between its parts.
fn dump(checkpoint: wal.Checkpoint) -> Bool {
  put_parts(checkpoint, from => Live.dump_some(from))
  pending = Pending.get()
  if not pending.is_empty() { checkpoint.put(pending) }
  true
}

fn put_parts(checkpoint: wal.Checkpoint, dump_some: fn(Int) -> (List<u8>, Int?)) {
  var next: Int? = 0
  while next is some(from) {
    (part, rest) = dump_some(from)
    checkpoint.put(part)
    next = rest
  }
}
