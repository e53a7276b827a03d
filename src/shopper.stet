// What a batch says about its shopper, and what their own purchases say about a garment's sizes.
import json { Json }
import ./chart { Body, Chart, Name }

// How a purchase ended. `other_return` is a return for any reason but fit.
pub type Outcome = kept | too_small | too_large | other_return

pub const max_age_days = 36_500
pub const max_recent_days = 730

pub type AgeDays = Int where 0 <= it <= max_age_days

pub data Purchase is Json { garment: Name, size: Name, outcome: Outcome, age_days: AgeDays? = none }

pub fn Purchase.is_old(self) -> Bool { @age_days is some(days) and days > max_recent_days }

// An old return as too small still rules sizes out, since those are never offered again.
pub spec fn Purchase.rules_sizes_out(self) -> Bool {
  @outcome is :too_small or (@outcome is :too_large and not @is_old())
}

// `id` is the name that reports give this shopper as a buyer, and keeps them out of the tallies.
// `history` goes from oldest to newest. It has no default, so a caller can't forget the returns.
pub data Shopper is Json { id: Name?, body_mm: Body, history: List<Purchase> }

// Leaves out the returns for other reasons.
pub fn about_fit(purchases: [Purchase]) -> List<Purchase> {
  purchases.filter(purchase => purchase.outcome is not :other_return)
}

// The positions from `low` to `high` are those that no recent return rules out, and there may be
// none. Old returns as too small rule out the sizes below `floor`. Of the sizes that are left,
// `kept` is the last that the shopper kept, unless that purchase is old.
pub data Experience { low: Int, high: Int, floor: Int, kept: Int? }

// If the purchase didn't fit, its size is on the chart and on the proper side of the range.
spec fn Experience.rules_out(self, chart: Chart, purchase: Purchase) -> Bool {
  match purchase.outcome {
    :too_small => chart.sizes.find(purchase.size) is some(position) and position < max(@low, @floor)
    :too_large =>
      purchase.is_old() or (chart.sizes.find(purchase.size) is some(position) and position > @high)
    :kept | :other_return => true
  }
}

// Reads a shopper's purchases of one garment. Returns none if a size that rules others out isn't on
// the chart, since there's then no telling which sizes are smaller or larger.
pub fn experience_of(chart: Chart, purchases: [Purchase]) -> Experience? {
  claim if result is some(own) {
    every purchase in purchases { own.rules_out(chart, purchase) }
  }

  claim if result is some(own) and own.kept is some(position) {
    purchases.any(
      purchase => purchase.outcome is :kept
        and not purchase.is_old()
        and chart.sizes.find(purchase.size) == position
    )
  }

  claim if not purchases.any(purchase => purchase.rules_sizes_out()) {
    result is some(own) and own.low == -1 and own.high == chart.sizes.size and own.floor == 0
  }

  var low = -1, high: Int = chart.sizes.size, floor = 0
  for purchase in purchases {
    match purchase.outcome {
      :too_small if purchase.is_old() =>
        floor = max(floor, (try chart.sizes.find(purchase.size)) + 1)
      :too_large if purchase.is_old() => {}
      :too_small => low = max(low, (try chart.sizes.find(purchase.size)) + 1)
      :too_large => high = min(high, (try chart.sizes.find(purchase.size)) - 1)
      :kept | :other_return => {}
    }
  }

  Experience { low, high, floor, kept: last_kept(chart, purchases, max(low, floor), high) }
}

fn last_kept(chart: Chart, purchases: [Purchase], low: Int, high: Int) -> Int? {
  for purchase in reverse purchases {
    if purchase.outcome is not :kept or purchase.is_old() { continue }
    if chart.sizes.find(purchase.size) is some(position) and low <= position <= high {
      return position
    }
  }

  none
}
