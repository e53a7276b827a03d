// Carries bundles of changes from connections to the journal, and their receipts back.
//
// A connection needn't wait for one bundle's receipts before it sends the next.
import tasks
import ./draft { Bundle, Receipt }

const submitted = tasks.Notify.new()

pub locked port Inbox = Trays {
  open,
  close,
  put_bundle,
  take_bundles,
  put_receipts,
  has_receipts,
  take_receipts,
}

// `from` is its sender's key.
pub data Submission { from: tasks.Notify, bundle: Frozen<Bundle> }

pub type Trays {
  waiting: List<Submission> = [],
  receipts: Map<tasks.Notify, List<List<Receipt>>> = Map(),
}

pub fn new() -> Trays { Trays {} }

fn Trays.open(edit self, key: tasks.Notify) { @receipts[key] = [] }
fn Trays.close(edit self, key: tasks.Notify) { @receipts.swap_remove(key) }

fn Trays.put_bundle(edit self, take submission: Submission) {
  @waiting.push(submission)
  submitted.wake_all()
}

fn Trays.take_bundles(edit self) -> List<Submission>? {
  if @waiting.is_empty() { none } else { @waiting.take() }
}

fn Trays.put_receipts(edit self, key: tasks.Notify, take receipts: List<Receipt>) {
  edit tray = @receipts.get(key) else return
  tray.push(receipts)
  key.wake_all()
}

fn Trays.has_receipts(self, key: tasks.Notify) -> Bool { @receipts.get(key)?.is_empty() == false }

fn Trays.take_receipts(edit self, key: tasks.Notify) -> List<List<Receipt>> {
  edit tray = @receipts.get(key) else return []
  tray.take()
}

// Passes all the bundles that are waiting to `save`, in order, until this task is canceled.
pub fn serve(save: fn([Submission]) -> List<List<Receipt>>) {
  while submitted.wait_for_item(() => Inbox.take_bundles()) is :ok(submissions) {
    for i, receipts in save(submissions) { Inbox.put_receipts(submissions[i].from, receipts) }
  }
}

// One connection's use of the inbox. `key` is woken when it has receipts.
pub unique type Sender {
  pub readonly key: tasks.Notify,
  pub readonly owed_bytes: Size = 0,  // the text of the bundles whose receipts it has yet to take
  bundle_sizes: Deque<Size> = Deque(),
} cleanup Inbox.close(key)

pub fn Sender.new() -> Sender {
  sender = Sender { key: tasks.Notify.new() }
  Inbox.open(sender.key)
  sender
}

pub fn Sender.submit(edit self, take bundle: Bundle) {
  @owed_bytes += bundle.lines.text.size
  @bundle_sizes.push_back(bundle.lines.text.size)
  Inbox.put_bundle(Submission { from: @key, bundle: Frozen.of(bundle) })
}

pub fn Sender.has_receipts(self) -> Bool { Inbox.has_receipts(@key) }

// Returns a list for each bundle that's done. If it was saved, batches can see it by now.
pub fn Sender.take_receipts(edit self) -> List<List<Receipt>> {
  done = Inbox.take_receipts(@key)
  for _ in done {
    @owed_bytes -= @bundle_sizes.pop_front() else panic("each bundle gets one list")
  }

  done
}
