// The one Shop that all cores share. It only has changes that are on disk.
import ./adviser { Adviser }
import ./draft { Draft, Group, Receipt }
import ./names { Hasher }
import ./output { Output }
import ./requests { Batch, Lines }
import ./shop { Shop }

// Only the journal may call anything but `answer`, as main.stet claims.
pub locked port Live = LiveShop { begin, answer, add_to_draft, apply_some, dump_some }

pub type LiveShop { shop: Shop }

// The shop is empty until the journal has been read.
pub fn new() -> LiveShop { LiveShop { shop: Shop(Hasher.random()) } }

fn LiveShop.begin(edit self, take loaded: Shop) { @shop = loaded }

fn LiveShop.answer(
  self,
  edit adviser: Adviser,
  lines: Lines,
  batch: Batch,
  edit out: Output,
  stop_at: MonotonicTime,
) {
  adviser.answer(@shop, lines, batch, edit out, () => Clock.monotonic() < stop_at)
}

fn LiveShop.add_to_draft(self, edit draft: Draft, group: Group) -> List<Receipt> {
  draft.add(@shop, group)
}

fn LiveShop.apply_some(edit self, padded: [u8], from: Int) -> Int? {
  @shop.apply_some(padded, from)
}

fn LiveShop.dump_some(self, from: Int) -> (List<u8>, Int?) { @shop.dump_some(from) }
