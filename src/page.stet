// Answers a batch, which asks about all the garments on one shopper's page. This is the plain
// version, which tests compare adviser.stet with.
import ./advice { needs_buyers, reports_stock, respects }
import ./chart { Name }
import ./protocol { Batch, Item }
import ./shopper { Purchase, Shopper }
import ./similar
import ./state { Groups, State }

// The item goes by the garment's stock, and by every return of it in the shopper's history.
spec fn is_sound(state: State, shopper: Shopper, item: Item) -> Bool {
  garment =
    state.garment(item.garment) else return item.status is :unknown_garment and item.size is none
  reports_stock(item, garment) and every purchase in shopper.history {
    if purchase.garment == item.garment { respects(item, garment.chart, purchase) }
  }
}

fn purchases_of(shopper: Shopper, name: Name) -> List<Purchase> {
  shopper.history.filter(purchase => purchase.garment == name)
}

fn may_have_guides(groups: Groups, item: Item) -> Bool {
  groups.has(item.garment) and item.evidence != :kept and item.status is not :unknown_returned_size
}

// Returns an item for each garment, in the page's order. One that's listed twice is answered once.
// Every garment is first compared with its chart. Guides are then found and buyers counted while
// there's time.
pub fn answer(state: State, groups: Groups, batch: Batch, has_time: fn() -> Bool) -> List<Item> {
  claim every name in batch.garments { result.any(item => item.garment == name) }
  claim every item in result { is_sound(state, batch.shopper, item) }

  // Each item is its garment's advice, so what's claimed of that holds for the page.
  claim every item in result {
    if state.garment(item.garment) is some(garment) {
      Item { ..item, cut_short: false } == advice.advise(
        item.garment,
        garment,
        batch.shopper.body_mm,
        purchases_of(batch.shopper, item.garment),
        item.buyers,
        if item.guides is none {
          none
        } else {
          similar.find(state, groups, batch.shopper, item.garment)
        },
      )
    }
  }

  var items = Set.of(batch.garments).keys().map(name => {
    garment = state.garment(name) else return Item { garment: name, status: :unknown_garment }
    advice.advise(name, garment, batch.shopper.body_mm, purchases_of(batch.shopper, name), none)
  })

  for edit item in items {
    if not needs_buyers(item) and not may_have_guides(groups, item) { continue }
    if not has_time() {
      item.cut_short = true
      continue
    }

    name = item.garment
    garment = state.garment(name) else panic("an item that can be improved has a garment")
    purchases = purchases_of(batch.shopper, name)
    found = similar.find(state, groups, batch.shopper, name)
    item = advice.advise(name, garment, batch.shopper.body_mm, purchases, none, found)
    if needs_buyers(item) {
      buyers = state.tally(name, garment, batch.shopper.id)
      item = advice.advise(name, garment, batch.shopper.body_mm, purchases, buyers, found)
    }
  }

  items
}
