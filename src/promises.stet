// Rules 1 to 5 of NOTES.md, proved of the reply that answers.stet defines and the server writes.
part proofs/promises

import ./advice { Status }
import ./answers { Answer, Bought, Facts, Own, Question, distinct_names, last_between, own_of }
import ./buyers { Tally }
import ./garment { Garment }
import ./guides { Similar }

// A chart is refused as it's read unless this holds.
pub spec fn names_each_size_once(sizes: [[u8]]) -> Bool {
  every position, size in sizes { sizes.find(size) == position }
}

// The purchase is of this garment, and it shows that the size at this position won't fit.
pub spec fn rules_out(bought: Bought, name: [u8], sizes: [[u8]], position: Int) -> Bool {
  returned = sizes.find(bought.size) else return false
  bought.garment == name and match bought.outcome {
    :too_small => position <= returned
    :too_large => position >= returned
    :kept | :other_return => false
  }
}

pub spec fn is_ruled_out(history: [Bought], name: [u8], sizes: [[u8]], position: Int) -> Bool {
  any bought in history { rules_out(bought, name, sizes, position) }
}

// Rule 1. No size is named that the shopper returned as too small for this garment, or a smaller
// one, whatever the time. The same goes for too large.
pub proof fn returns_are_respected(question: Question, name: [u8], has_time: Bool, bought: Bought) {
  require question.history.has(bought) and bought.garment == name
  claim if question.catalog.garment(name) is some(garment)
      and names_each_size_once(garment.sizes())
      and question.answer(name, has_time).size is some(size) {
    match bought.outcome {
      :too_small => size != bought.size and is_larger(garment.sizes(), size, bought.size)
      :too_large => size != bought.size and is_larger(garment.sizes(), bought.size, size)
      :kept | :other_return => true
    }
  }

  if question.catalog.garment(name) is some(garment) {
    own_has_the_returns(name, garment.sizes(), question.history)
  }
}

// Both sizes are on the chart, and `size` comes later.
pub spec fn is_larger(sizes: [[u8]], size: [u8], other: [u8]) -> Bool {
  sizes.find(size) is some(i) and sizes.find(other) is some(j) and i > j
}

pub spec fn about_fit(history: [Bought], name: [u8]) -> [Bought] {
  history.filter(bought => bought.garment == name and bought.outcome is not :other_return)
}

// A garment's answer is the same without the shopper's purchases of other garments, and without
// their returns for other reasons.
pub proof fn only_its_own_fit_counts(question: Question, name: [u8], has_time: Bool) {
  spec narrowed = Question { ..question, history: about_fit(question.history, name) }
  claim narrowed.answer(name, has_time) == question.answer(name, has_time)

  if question.catalog.garment(name) is some(garment) {
    own_is_about_fit(name, garment.sizes(), question.history)
  }
}

// Rule 2. Returns for other reasons, wherever they come in the history, change no byte of a reply.
pub proof fn other_returns_are_ignored(
  question: Question,
  history: [Bought],
  page: [[u8]],
  timely: Int,
) {
  require 0 <= timely <= distinct_names(page).size
  require history.filter(bought => bought.outcome is not :other_return)
    == question.history.filter(bought => bought.outcome is not :other_return)

  spec other = Question { ..question, history }
  claim other.reply(page, timely) == question.reply(page, timely)

  spec names = distinct_names(page)
  items_ignore_other_returns(question, history, names[..timely], true)

  // The same goes for the items that were cut short.
  items_ignore_other_returns(question, history, names[timely..], false)
}

// Rule 3. A size that's named is on the chart, and is called sold out exactly if it is.
pub proof fn stock_is_reported(question: Question, name: [u8], has_time: Bool) {
  spec answer = question.answer(name, has_time)
  claim (answer.size is not none) == (answer.status is :suggested | :sold_out)
  claim if answer.size is some(size) {
    question.catalog.garment(name) is some(garment)
      and garment.sizes().find(size) is some(position)
      and (not names_each_size_once(garment.sizes())
        or (answer.status is :sold_out) == garment.stock()[position])
  }
}

// Rule 3. Whatever is sold out, the answer is the same but for saying so. `Garment.set_stock`
// claims that it leaves the other facts alone.
pub proof fn nothing_is_substituted(facts: Facts, sold_out: [Bool], own: Own, has_time: Bool) {
  spec answer = facts.answer(own, has_time)
  claim Answer { ..Facts { ..facts, sold_out }.answer(own, has_time), status: answer.status }
    == answer
}

// Rule 4. The reply has one item for each garment on the page, and no other.
pub proof fn every_garment_is_answered(page: [[u8]]) {
  claim every name in page { distinct_names(page).count_of(name) == 1 }
  claim every name in distinct_names(page) { page.has(name) }
}

spec fn similar_used(question: Question, garment: Garment, answer: Answer) -> Similar? {
  if answer.guides is none { none } else { guides.similar_for(question, garment) }
}

// Rule 4. An answer only goes without a size for the reason that its status gives. So a shopper
// who's on the chart, and hasn't returned the garment, gets one unless buyers move them off its
// end.
pub proof fn a_size_is_named_if_one_fits(question: Question, name: [u8], has_time: Bool) {
  spec answer = question.answer(name, has_time)
  claim (answer.status is :unknown_garment) == (question.catalog.garment(name) is none)
  claim if question.catalog.garment(name) is some(garment) {
    sizes = garment.sizes()
    charted = garment.charted(question.body)
    match answer.status {
      :unknown_returned_size => any bought in question.history {
        bought.garment == name
          and bought.outcome is :too_small | :too_large
          and not sizes.has(bought.size)
      }
      :needs_measurements => charted is none
      :no_size_fits => match answer.evidence {
        some(:chart) => charted is some(position) and not (0 <= position < sizes.size)
        some(:buyers) => charted == 0 or charted == sizes.size - 1
        some(:returned) => every position in 0..sizes.size {
          is_ruled_out(question.history, name, sizes, position)
        }
        some(:kept | :similar) | none => false
      }
      :suggested | :sold_out | :unknown_garment => true
    }
  }

  if question.catalog.garment(name) is some(garment) {
    own_has_the_returns(name, garment.sizes(), question.history)
    own_has_only_the_returns(name, garment.sizes(), question.history)
  }
}

// Rule 4. Unless an item says that it's cut short, it's the answer that more time would give.
pub proof fn a_hurried_answer_says_so(question: Question, name: [u8]) {
  spec hurried = question.answer(name, false)
  claim not question.answer(name, true).cut_short
  claim hurried.cut_short or hurried == question.answer(name, true)
  claim hurried.buyers is none
}

// More than half of at least five buyers would go this many sizes up.
pub spec fn agrees_on(tally: Tally, shift: Int) -> Bool {
  total = tally.small + tally.true_to_size + tally.large
  agreeing = match shift {
    1 => tally.small
    0 => tally.true_to_size
    -1 => tally.large
    else => 0
  }

  total >= 5 and 2 * agreeing > total
}

// Rule 5. `chart` is the chart's size, with no majority in the counts. `buyers` is that size moved
// as the majority in the counts says.
pub proof fn the_shops_evidence_is_as_named(question: Question, name: [u8], has_time: Bool) {
  spec answer = question.answer(name, has_time)
  claim answer.evidence is not none or answer.size is none
  claim if question.catalog.garment(name) is some(garment) and answer.evidence is some(evidence) {
    sizes = garment.sizes()
    charted = garment.charted(question.body) else -1
    answer.chart_size == sizes.get(charted)
      and (answer.buyers is none or answer.buyers == question.facts(garment).tally)
      and match evidence {
        :chart => answer.size == answer.chart_size and every shift in -1..2 {
          not (answer.buyers is some(tally) and agrees_on(tally, shift))
        }
        :buyers => answer.chart_size is not none
          and answer.buyers is some(tally)
          and any shift in -1..2 {
            agrees_on(tally, shift) and answer.size == sizes.get(charted + shift)
          }
        :similar => false
        :kept | :returned => true
      }
  }
}

// The shopper kept this garment in a size that's on the chart, and that no return rules out.
pub spec fn still_fits(bought: Bought, history: [Bought], name: [u8], sizes: [[u8]]) -> Bool {
  bought.garment == name
    and bought.outcome is :kept
    and sizes.find(bought.size) is some(position)
    and not is_ruled_out(history, name, sizes, position)
}

// Rule 5. `kept` is the size that the shopper kept last, of those that still fit. If there's such a
// size, no other evidence is named.
pub proof fn a_kept_size_is_the_latest(question: Question, name: [u8], has_time: Bool) {
  spec answer = question.answer(name, has_time)
  spec history = question.history
  claim if question.catalog.garment(name) is some(garment)
      and answer.status is not :unknown_returned_size {
    match history.find_last_where(bought => still_fits(bought, history, name, garment.sizes())) {
      some(latest) => answer.evidence == :kept and answer.size == history[latest].size
      none => answer.evidence != :kept
    }
  }

  if question.catalog.garment(name) is some(garment) {
    spec sizes = garment.sizes()
    spec own = own_of(name, sizes, history)
    own_has_the_returns(name, sizes, history)
    own_has_only_the_returns(name, sizes, history)

    spec latest =
      history.find_last_where(bought => still_fits(bought, history, name, sizes)) else -1
    own_has_the_last_kept(name, sizes, history, own.low, own.high, latest)
  }
}

// Rule 5. `returned` is only named for a return that moved the advice. Either the returns rule out
// every size, or they rule out what the shopper would get without them, and all up to the named
// size.
pub proof fn a_return_moved_the_advice(question: Question, name: [u8], has_time: Bool) {
  spec answer = question.answer(name, has_time)
  spec history = question.history
  claim if question.catalog.garment(name) is some(garment) and answer.evidence == :returned {
    sizes = garment.sizes()
    if answer.size is none {
      every position in 0..sizes.size { is_ruled_out(history, name, sizes, position) }
    } else {
      answers.estimate_from(
        garment.charted(question.body),
        similar_used(question, garment, answer),
        answer.buyers,
      ) is some(estimate)
        and is_ruled_out(history, name, sizes, estimate.position)
        and any named in 0..sizes.size {
          answer.size == sizes[named]
            and not is_ruled_out(history, name, sizes, named)
            and every position in min(named, estimate.position) + 1..max(named, estimate.position) {
              is_ruled_out(history, name, sizes, position)
            }
        }
    }
  }

  if question.catalog.garment(name) is some(garment) {
    own_has_the_returns(name, garment.sizes(), history)
    own_has_only_the_returns(name, garment.sizes(), history)
  }
}
