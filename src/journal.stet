// Saves the seller's changes. All those that are waiting share one record and one sync.
import tasks
import server/config
import server/wal
import ./data_folder
import ./draft { Draft, Receipt }
import ./inbox { Submission }
import ./live { Live }
import ./names { Hasher }
import ./record
import ./shop { Shop }
import ./spelling { padding }

const checkpoint_size = 32 << 20  // A start replays this much in about a tenth of a second.

// Loads the shop from the folder, lets the servers start, and saves changes until they have ended.
// It has to be the owner in `config.run_core_role`, on a core of its own, since it blocks.
pub fn run(folder: Path) {
  hasher = Hasher.random()
  var shop = Shop(hasher)
  var log = data_folder.open_to_serve(folder, edit shop)
  Live.begin(shop)
  log.set_checkpoint_size(checkpoint_size)
  log.allow_blocking_syncs()

  with wal.Wal = edit log, Pending = Unapplied {} {
    tasks.cancel_when(
      () => config.run_until_servers_exit(() => inbox.serve(waiting => save_all(waiting, hasher))),
      () => wal.run_writer(dump, record.is_readable),
    )
  }
}

// The record that the log has accepted and the shop doesn't have yet, or else an empty list. The
// log can't take a record back, so one whose sync has failed stays here until that succeeds.
type Unapplied { record: List<u8> = [] }
shared port Pending = Unapplied { put, get, take_out }

fn Unapplied.put(edit self, take written: List<u8>) { @record = written }
fn Unapplied.get(self) -> List<u8> { @record }
fn Unapplied.take_out(edit self) -> List<u8> { @record.take() }

spec fn confirms_nothing(receipts: [List<Receipt>]) -> Bool {
  every bundle in receipts {
    every receipt in bundle { receipt is :unsaved }
  }
}

fn save_all(waiting: [Submission], hasher: Hasher) -> List<List<Receipt>> {
  // A draft with edits is always written and then waited for. If a wait fails, nothing is
  // confirmed.
  claim catch_up returned false or Draft.is_empty returned true or wal.write called
  claim after wal.write(_) returned _ { catch_up called }
  claim if catch_up returned false { confirms_nothing(result) }

  // If the log refuses the record, the receipts come from a draft that can save nothing.
  claim after wal.write(_) failed _ { last refuse_edits returned receipts and receipts == result }

  // The log gets that draft's record, and the shop only gets a record that the log has accepted.
  claim before wal.write(written) {
    last Draft.is_empty(checked) returned false and written == checked.record
  }

  claim before Pending.put(applied) { last wal.write(written) returned _ and written == applied }

  // A receipt is only right if it allows for all that's in the log.
  if not catch_up() { return all_unsaved(waiting) }

  var draft = Draft(hasher, if config.has_memory_for_growth() { :any } else { :stock_only })
  receipts = waiting.map(it => Live.add_to_draft(edit draft, it.bundle))
  if draft.is_empty() { return receipts }

  _ = wal.write(draft.record) catch e {
    Log.line("can't save a change: {e}")
    return refuse_edits(waiting, hasher)
  }

  Pending.put(take draft.record)
  if catch_up() { receipts } else { all_unsaved(waiting) }
}

// Only the changes that need no edit succeed.
fn refuse_edits(waiting: [Submission], hasher: Hasher) -> List<List<Receipt>> {
  claim every Draft.new(room: room) returned _ { room is :nothing }
  claim never uses Live except [Live.add_to_draft]

  var refused = Draft(hasher, :nothing)
  waiting.map(it => Live.add_to_draft(edit refused, it.bundle))
}

// Waits until the log is on disk, and then brings the shop up to date with it.
fn catch_up() -> Bool {
  claim before wal.wait_synced(number) { last wal.last_seq returned newest and number == newest }
  claim before Live.apply_some(_, _) { wal.wait_synced returned true }
  claim result == wal.wait_synced returned true

  if not wal.wait_synced(wal.last_seq()) { return false }
  var padded = Pending.take_out()
  var next: Int? = if padded.is_empty() { none } else { record.first_edit }
  padded.grow_by(padding, 0)
  while next is some(at) { next = Live.apply_some(padded, at) }
  true
}

fn all_unsaved(waiting: [Submission]) -> List<List<Receipt>> {
  claim confirms_nothing(result)

  Log.line("can't sync the journal")
  waiting.map(it => List.filled(it.bundle.changes.size, Receipt.unsaved))
}

// This never waits, so the shop can't change between its parts.
fn dump(checkpoint: wal.Checkpoint) -> Bool {
  data_folder.put_shop(checkpoint, from => Live.dump_some(from))
  pending = Pending.get()
  if not pending.is_empty() { checkpoint.put(pending) }
  true
}
