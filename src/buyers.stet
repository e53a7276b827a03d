// What other buyers' purchases say about how a garment runs.
import json { Json }
import ./chart { Body, Chart, Name }
import ./shopper { Outcome }

pub const min_buyers = 5

// How a garment runs compared with its chart, and how many sizes up that calls for.
pub table Verdict | shift: Int {
  small           | 1
  true_to_size    | 0
  large           | -1
}

// A purchase in a report, which can't have an age.
pub data Sale { garment: Name, size: Name, outcome: Outcome }

// The seller's word on how one purchase ended.
pub data Report is Json { buyer: Name, body_mm: Body, purchase: Sale }

// How many buyers came to each verdict.
pub data Tally { small: Size, true_to_size: Size, large: Size }

// Returns the verdict that more than half of the buyers share, if there are enough of them to go
// by.
pub fn Tally.majority(self) -> Verdict? {
  total = @small + @true_to_size + @large
  if total < min_buyers { return none }
  if 2 * @small > total { return :small }
  if 2 * @large > total { return :large }
  if 2 * @true_to_size > total { :true_to_size } else { none }
}

// Returns none if the purchase says nothing about the chart.
pub fn Report.verdict(self, chart: Chart) -> Verdict? {
  claim if @purchase.outcome is :other_return { result is none }

  charted = try chart.position_for(@body_mm)
  if chart.size_at(charted) is none { return none }
  bought = try chart.sizes.find(@purchase.size)
  verdict_of(@purchase.outcome, (bought - charted).sign())
}

// `sized_up` is 1 if the buyer took a larger size than the chart gives them, and -1 for a smaller.
// Keeping a larger size counts as "small", or advice to size up would wear off as buyers took it.
pub table verdict_of(outcome: Outcome, sized_up: Int) -> Verdict? {
  :kept         | 1       => :small
  :kept         | -1      => :large
  :kept         | _       => :true_to_size
  :too_small    | 0 or 1  => :small
  :too_small    | _       => none
  :too_large    | 0 or -1 => :large
  :too_large    | _       => none
  :other_return | _       => none
}
