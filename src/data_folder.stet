// Decides what the server starts on. The folder may have the journal (shop.*), an earlier release's
// store (state.*), and an empty file, `served`, which says that the journal has been served from.
//
//     store   served   journal's contents   the server
//     no      either   any                  starts on the journal, or a new one unless DATA_THERE
//     yes     no       edits                starts on the journal
//     yes     no       any other            copies the store to the journal, and starts on that
//     yes     yes      no_records           exits with 4, since the store is out of date
//     yes     yes      any other            starts on the journal
import error
import io
import settings
import tasks
import server/config
import server/wal
import ./names { Hasher }
import ./old_store
import ./record
import ./shop { Shop }

const journal_name = "shop"

// It isn't named like the journal's files, so that it stays if they're moved.
fn served_mark(folder: Path) -> Path { "{folder}/served" }

// What a journal has. One that's new or missing has no records, and one that took over an empty
// store has a record with no edits.
type Contents = no_records | no_edits | edits

fn Contents.after(self, saved: [u8]) -> Contents {
  if self is :edits or saved.size > record.first_edit { :edits } else { :no_edits }
}

// Makes the folder ready for `open_to_serve`, or fails if the server mustn't start on it.
pub fn prepare(folder: Path) {
  if not old_store.exists(folder) {
    check_data_there(folder)
  } else if io.exists(served_mark(folder)) {
    refuse_missing_journal(folder)
  } else {
    take_over_old_store(folder)
  }
}

// Replays the journal into the shop. The folder is marked before any change can be confirmed.
pub fn open_to_serve(folder: Path, edit shop: Shop) -> wal.Writer {
  log = wal.open(folder, journal_name, saved => shop.replay(saved))
  if not io.exists(served_mark(folder)) { io.save(served_mark(folder), "") }
  log
}

fn check_data_there(folder: Path) {
  if settings.bool("DATA_THERE") == true and not io.exists("{folder}/{journal_name}.0") {
    fail settings.invalid("DATA_THERE", "it's set, but the data folder has no data")
  }
}

// This only reads the journal, since opening it would make a new one.
fn refuse_missing_journal(folder: Path) {
  var contents = Contents.no_records
  wal.read(folder, journal_name, saved => {
    contents = contents.after(saved)
    true
  }) catch error.Error { cause: :missing, .. } {
    contents = :no_records
  }

  if contents is :no_records {
    fail config.exit_error(
      4,
      "the journal is missing, and an earlier release's data can't take its place, so put shop.* back",
    )
  }
}

// A journal that has edits is left as it is. It's judged while it's open, so that no other server
// can add to it first.
fn take_over_old_store(folder: Path) {
  var contents = Contents.no_records
  log = wal.open(folder, journal_name, saved => {
    contents = contents.after(saved)
    true
  })

  close_with(
    log,
    if contents is :edits { none } else { old_store.take_over(folder, Hasher.random()) },
  )
}

// Closes the journal, after replacing its records with the shop, if there is one. A checkpoint is
// saved whole or not at all, so after a crash the store is taken over again.
fn close_with(take log: wal.Writer, shop: Shop?) {
  if shop is none { log.disable_checkpoints() }
  with wal.Wal = edit log {
    tasks.cancel_when(
      () => if shop is not none and not wal.checkpoint_now() {
        fail error.unavailable(code: "move_failed")
      },
      () => wal.run_writer(checkpoint => {
        moved = shop else return false
        put_shop(checkpoint, from => moved.dump_some(from))
        true
      }, record.is_readable),
    )
  }
}

// Writes a shop to a checkpoint, a record at a time, as `Shop.dump_some` gives them.
pub fn put_shop(checkpoint: wal.Checkpoint, dump_some: fn(Int) -> (List<u8>, Int?)) {
  var next: Int? = 0
  while next is some(from) {
    (part, rest) = dump_some(from)
    checkpoint.put(part)
    next = rest
  }
}
