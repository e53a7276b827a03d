// The one Shop that all cores share. It only has changes that are on disk.
import ./adviser { Adviser, page_of, question_of }
import ./answers
import ./draft { Bundle, Draft, Receipt }
import ./names { Hasher }
import ./output { Output }
import ./requests { Batch, Lines }
import ./shop { Shop }
import ./wardrobe { Wardrobe }

// Only the journal may call anything but `answer`, as main.stet claims.
pub locked port Live = LiveShop { begin, answer, add_to_draft, apply_some, dump_some }

pub type LiveShop { shop: Shop }

// The shop is empty until the journal has been read.
pub fn new() -> LiveShop { LiveShop { shop: Shop(Hasher.random()) } }

fn LiveShop.begin(edit self, take loaded: Shop) { @shop = loaded }

fn LiveShop.answer(
  self,
  edit worker: Adviser,
  lines: Lines,
  batch: Batch,
  edit out: Output,
  stop_at: MonotonicTime,
) {
  // The reply is the one for this batch and the live shop, and it's whole unless `stop_at` has
  // come.
  spec page = page_of(lines.text, batch.garments.within(lines.garments))
  spec count = answers.distinct_names(page).size
  claim any timely in 0..count + 1 {
    out.written()
        == (old out).written() + question_of(@shop, lines, batch.shopper).reply(page, timely)
      and (timely == count or adviser.check_time returned false)
  }

  claim not (adviser.check_time returned false)
    or any Clock.monotonic returned now { now >= stop_at }

  // Buyers are only counted while the clock is short of `stop_at`.
  claim before adviser.put_items(counts_buyers: counts_buyers) {
    not counts_buyers or (last Clock.monotonic returned now and now < stop_at)
  }

  // The same goes for each step of finding guides.
  claim before Wardrobe.read_some(_) { last Clock.monotonic returned now and now < stop_at }
  claim before Wardrobe.similar(_) { last Clock.monotonic returned now and now < stop_at }

  worker.answer(@shop, lines, batch, edit out, () => Clock.monotonic() < stop_at)
}

fn LiveShop.add_to_draft(self, edit draft: Draft, bundle: Bundle) -> List<Receipt> {
  draft.add(@shop, bundle)
}

fn LiveShop.apply_some(edit self, padded: [u8], from: Int) -> Int? {
  @shop.apply_some(padded, from)
}

fn LiveShop.dump_some(self, from: Int) -> (List<u8>, Int?) { @shop.dump_some(from) }
