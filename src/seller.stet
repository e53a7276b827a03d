// Serves the changes on one connection. It reads on while earlier ones are being saved, so that
// many can share a sync.
import tasks
import server/listener
import ./arrival { next_line }
import ./draft { Bundle, Receipt }
import ./inbox { Sender }
import ./output { Output }
import ./protocol { Recorded, Reply, refusal }
import ./requests { Change, Lines, Request }

// How far a connection reads ahead of its replies.
const max_unanswered_bytes = 512 << 10

fn reply_for(receipt: Receipt) -> Reply {
  // A seller is told to send a change again exactly if it may not have been saved.
  claim (result is :error(problem) and problem.code is :unavailable) == (receipt is :unsaved)
  claim (result is :error(_)) == (receipt is :unknown_garment | :unknown_size | :unsaved)

  match receipt {
    :ok => :ok
    :no_verdict => :recorded(Recorded { verdict: none })
    :small => :recorded(Recorded { verdict: :small })
    :true_to_size => :recorded(Recorded { verdict: :true_to_size })
    :large => :recorded(Recorded { verdict: :large })
    :unknown_garment => refusal(:not_found, "that garment has no chart")
    :unknown_size => refusal(:not_found, "that size isn't on the garment's chart")
    :unsaved => refusal(:unavailable, "the change may not have been saved, so send it again")
  }
}

const reply_lines: List<Text> = Receipt.all.map(receipt => reply_for(receipt).line())

// Returns once every change that it has read is answered. `first` was read from `lines`, and a line
// that's anything but a valid change is left for the caller.
pub fn save_changes(edit connection: listener.Connection, take lines: Lines, first: Change) {
  var sender = Sender(), out = Output {}, bundle = Bundle { lines, changes: [first] }
  var is_reading = true, ending: listener.EndReason? = none
  loop {
    is_reading = is_reading and gather(edit connection, edit bundle) and not listener.is_draining()
    if not bundle.changes.is_empty() { sender.submit(replace(edit bundle, Bundle {})) }

    for receipts in sender.take_receipts() {
      for receipt in receipts { out.add(reply_lines[Int(receipt)]) }
    }

    out.send(edit connection)
    _ = tasks.yield_now()  // This core may have batches to answer.
    if sender.owed_bytes == 0 { break }

    if is_reading and sender.owed_bytes < max_unanswered_bytes {
      // A client that has closed its sending side is still owed its replies.
      _ = connection.wait_for_more_input_or(
        sender.key,
        forever,
        () => sender.has_receipts(),
      ) catch reason {
        (ending, is_reading) = (reason, false)
        :input
      }
    } else if not sender.key.wait_until(forever, () => sender.has_receipts()) {
      fail listener.EndReason.aborted
    }
  }

  connection.mark_idle()  // Otherwise an ending would reset the connection, and could lose replies.
  if ending is some(reason) { fail reason }
}

// Moves the changes that have been received to the bundle. Returns false if it comes to another
// line.
fn gather(edit connection: listener.Connection, edit bundle: Bundle) -> Bool {
  input = connection.buffered()
  bundle.lines.text.reserve_exact(input.size + 64)
  var used = 0, has_only_changes = true
  while next_line(input[used..]) is some(line) {
    request: Request? = bundle.lines.read(line) catch _ { none }
    some(:change(change)) = request else {
      has_only_changes = false
      break
    }

    bundle.changes.push(change)
    used += line.size + 1
  }

  has_only_changes = has_only_changes and input.size - used <= protocol.max_line_size
  connection.skip(used)
  has_only_changes
}
