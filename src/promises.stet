// Rules 1 to 7 of NOTES.md, proved of the reply that answers.stet defines and the server writes.
part proofs/promises

import ./adviser { history_of }
import ./answers {
  Answer, Bought, Facts, Own, Question, distinct_names, last_between, own_of, recent,
}
import ./buyers { Tally }
import ./catalog { Catalog }
import ./garment { Garment }
import ./guides { Kept, Length, Similar }
import ./requests { Purchase }
import ./votes { Ballot }

// A chart is refused as it's read unless this holds.
pub spec fn names_each_size_once(sizes: [[u8]]) -> Bool {
  every position, size in sizes { sizes.find(size) == position }
}

// The purchase is of this garment, and it shows that the size at this position won't fit.
pub spec fn rules_out(bought: Bought, name: [u8], sizes: [[u8]], position: Int) -> Bool {
  returned = sizes.find(bought.size) else return false
  bought.garment == name and match bought.outcome {
    :too_small => position <= returned
    :too_large => position >= returned and not bought.is_old
    :kept | :other_return => false
  }
}

pub spec fn is_ruled_out(history: [Bought], name: [u8], sizes: [[u8]], position: Int) -> Bool {
  any bought in history { rules_out(bought, name, sizes, position) }
}

// Rule 1. No size is named that the shopper returned as too small for this garment, or a
// smaller one, whatever the time and however old the return. The same goes for too large, unless
// that return is old.
pub proof fn returns_are_respected(question: Question, name: [u8], has_time: Bool, bought: Bought) {
  require question.history.has(bought) and bought.garment == name
  claim if question.catalog.garment(name) is some(garment)
      and names_each_size_once(garment.sizes())
      and question.answer(name, has_time).size is some(size) {
    match bought.outcome {
      :too_small => size != bought.size and is_larger(garment.sizes(), size, bought.size)
      :too_large =>
        bought.is_old or (size != bought.size and is_larger(garment.sizes(), bought.size, size))
      :kept | :other_return => true
    }
  }

  if question.catalog.garment(name) is some(garment) {
    own_has_the_returns(name, garment.sizes(), question.history)
  }
}

// Both sizes are on the chart, and `size` comes later.
pub spec fn is_larger(sizes: [[u8]], size: [u8], other: [u8]) -> Bool {
  sizes.find(size) is some(i) and sizes.find(other) is some(j) and i > j
}

pub spec fn about_fit(history: [Bought], name: [u8]) -> [Bought] {
  history.filter(bought => bought.garment == name and bought.outcome is not :other_return)
}

// Rule 5. Unless an answer has `guides`, it's the same without the shopper's purchases of other
// garments, and without their returns for other reasons. Only a grouped garment's can have them.
pub proof fn only_its_own_fit_counts(question: Question, name: [u8], has_time: Bool) {
  spec answer = question.answer(name, has_time)
  spec narrowed = Question { ..question, history: about_fit(question.history, name) }
  claim answer.guides is not none or narrowed.answer(name, has_time) == answer
  claim answer.guides is none or question.catalog.garment(name)?.group is not none

  if question.catalog.garment(name) is some(garment) {
    own_is_about_fit(name, garment.sizes(), question.history)
    none_guides_itself(narrowed, name, garment)
  }
}

// Rule 6. Purchases of another garment only change an answer if the two are in one group, and the
// shopper kept a size of the other.
pub proof fn only_kept_garments_of_its_group_count(
  question: Question,
  name: [u8],
  other: [u8],
  has_time: Bool,
) {
  require other != name

  spec group = question.catalog.garment(name)?.group
  spec rest = Question { ..question, history: without(question.history, other) }
  claim rest.answer(name, has_time) == question.answer(name, has_time)
    or (group is not none
      and question.catalog.garment(other)?.group == group
      and has_kept(question.history, other))

  if question.catalog.garment(name) is some(garment) {
    own_ignores_another(name, garment.sizes(), question.history, other)
    if group is some(number)
        and (question.catalog.garment(other)?.group != group
          or not has_kept(question.history, other)) {
      recent_without_another(question.history, other)
      guides_ignore_another(
        question.catalog,
        recent(question.history),
        number,
        question.catalog.names.all.find(name),
        other,
      )
    }
  }
}

pub spec fn without(history: [Bought], name: [u8]) -> [Bought] {
  history.filter(bought => bought.garment != name)
}

pub spec fn has_kept(history: [Bought], name: [u8]) -> Bool {
  any bought in history { bought.garment == name and bought.outcome is :kept }
}

// Each guide is another garment of the group. Going by recent purchases, its own answer rests on a
// kept size.
pub proof fn a_guide_rests_on_a_kept_size(question: Question, group: u32, asked: Int, guide: Kept) {
  require guides.chosen(question.catalog, recent(question.history), group, asked).has(guide)

  spec history = recent(question.history)
  claim guide.garment != asked
  claim question.catalog.names.all.get(guide.garment) is some(name)
    and question.catalog.garment(name)?.group == group
    and Question { ..question, history }.answer(name, true).evidence == :kept

  kept_sizes_are_own(question.catalog, history, group)
  prove guides.kept_in(question.catalog, history, group).has(guide)
    and guide.still_fits(question.catalog, history)
  own_has_only_the_returns(
    question.catalog.names.all[guide.garment],
    question.catalog.garments[guide.garment].sizes(),
    history,
  )
}

// Rule 2. Returns for other reasons, wherever they come in the history, change no byte of a reply.
pub proof fn other_returns_are_ignored(
  question: Question,
  history: [Bought],
  page: [[u8]],
  timely: Int,
) {
  require 0 <= timely <= distinct_names(page).size
  require history.filter(bought => bought.outcome is not :other_return)
    == question.history.filter(bought => bought.outcome is not :other_return)

  spec other = Question { ..question, history }
  claim other.reply(page, timely) == question.reply(page, timely)

  spec names = distinct_names(page)
  items_ignore_other_returns(question, history, names[..timely], true)

  // The same goes for the items that were cut short.
  items_ignore_other_returns(question, history, names[timely..], false)
}

// Leaves out every old purchase but the returns as too small.
pub spec fn lasting(history: [Bought]) -> [Bought] {
  history.filter(bought => not bought.is_old or bought.outcome is :too_small)
}

// Rule 7. Wherever it comes in the history, an old purchase that was kept changes no byte of a
// reply. Nor does one that was returned, unless it was too small.
pub proof fn old_purchases_lapse(question: Question, history: [Bought], page: [[u8]], timely: Int) {
  require 0 <= timely <= distinct_names(page).size
  require lasting(history) == lasting(question.history)
  claim Question { ..question, history }.reply(page, timely) == question.reply(page, timely)

  spec names = distinct_names(page)
  items_ignore_lapsed(question, history, names[..timely], true)

  // The same goes for the items that were cut short.
  items_ignore_lapsed(question, history, names[timely..], false)
}

// An old return as too small only counts where rule 1 needs it to. The answer is the one that
// recent purchases give, unless such a return of this garment rules that size out, or is off the
// chart.
pub proof fn an_old_return_only_holds_back(question: Question, name: [u8], has_time: Bool) {
  spec lapsed = Question { ..question, history: recent(question.history) }.answer(name, has_time)
  claim question.answer(name, has_time) == lapsed
    or (question.catalog.garment(name) is some(garment) and any bought in question.history {
      bought.garment == name
        and bought.is_old
        and bought.outcome is :too_small
        and match garment.sizes().find(bought.size) {
          some(returned) => lapsed.size is some(size) and garment.sizes()[..returned + 1].has(size)
          none => true
        }
    })

  if question.catalog.garment(name) is some(garment) {
    spec own = own_of(name, garment.sizes(), question.history)
    recent_of_lasting(question.history)
    own_of_recent(name, garment.sizes(), question.history)
    own_has_only_the_returns(name, garment.sizes(), question.history)
    last_above(own.kept, own.low, own.floor, own.high)
  }
}

// Rule 7. A reply goes by this history, which is the same without any age of up to 730 days.
pub proof fn recent_ages_change_nothing(text: [u8], purchases: [Purchase]) {
  require every it in purchases {
    if it.age_days is some(days) { days <= 730 }
  }

  claim history_of(text, purchases)
    == history_of(text, purchases.map(it => Purchase { ..it, age_days: none }))
  claim recent(history_of(text, purchases)) == history_of(text, purchases)
}

// Rule 3. A size that's named is on the chart, and is called sold out exactly if it is.
pub proof fn stock_is_reported(question: Question, name: [u8], has_time: Bool) {
  spec answer = question.answer(name, has_time)
  claim (answer.size is not none) == (answer.status is :suggested | :sold_out)
  claim if answer.size is some(size) {
    question.catalog.garment(name) is some(garment)
      and garment.sizes().find(size) is some(position)
      and (not names_each_size_once(garment.sizes())
        or (answer.status is :sold_out) == garment.stock()[position])
  }
}

// Rule 3. Whatever is sold out, the answer is the same but for saying so. `Garment.set_stock`
// claims that it leaves the other facts alone.
pub proof fn nothing_is_substituted(facts: Facts, sold_out: [Bool], own: Own, has_time: Bool) {
  spec answer = facts.answer(own, has_time)
  claim Answer { ..Facts { ..facts, sold_out }.answer(own, has_time), status: answer.status }
    == answer
}

// Rule 3. Nor does a garment's stock change what it gives as a guide, or what guides give it.
// `Garment.set_stock` claims that the garment fits as it did.
pub proof fn guides_ignore_stock(
  a: Garment,
  b: Garment,
  kept: Int,
  ballot: Ballot,
  given: [[Length]],
  body: [u16],
) {
  require a.fits_like(b) and 0 <= kept < a.size_count
  claim guides.given_by(a, kept, ballot, body) == guides.given_by(b, kept, ballot, body)
  claim guides.similar_from(a, given, body) == guides.similar_from(b, given, body)

  a.is_charted_like(b, body)
  a.is_charted_like(b, guides.worn_body(given, body))
}

// Rule 4. The reply has one item for each garment on the page, and no other.
pub proof fn every_garment_is_answered(page: [[u8]]) {
  claim every name in page { distinct_names(page).count_of(name) == 1 }
  claim every name in distinct_names(page) { page.has(name) }
}

spec fn similar_used(question: Question, name: [u8], garment: Garment, answer: Answer) -> Similar? {
  if answer.guides is none { none } else { question.similar(name, garment) }
}

// The chart's position, or the similar one if that took its place.
spec fn basis_of(question: Question, name: [u8], garment: Garment, answer: Answer) -> Int? {
  if similar_used(question, name, garment, answer) is some(it) {
    Int(it.position)
  } else {
    garment.charted(question.body)
  }
}

// Rule 4. An answer only goes without a size for the reason that its status gives. So a shopper
// who's on the chart, and hasn't returned the garment, gets one unless guides or buyers move them
// off its end.
pub proof fn a_size_is_named_if_one_fits(question: Question, name: [u8], has_time: Bool) {
  spec answer = question.answer(name, has_time)
  claim (answer.status is :unknown_garment) == (question.catalog.garment(name) is none)
  claim if question.catalog.garment(name) is some(garment) {
    sizes = garment.sizes()
    charted = basis_of(question, name, garment, answer)
    match answer.status {
      :unknown_returned_size => any bought in question.history {
        bought.garment == name
          and (bought.outcome is :too_small or (bought.outcome is :too_large and not bought.is_old))
          and not sizes.has(bought.size)
      }
      :needs_measurements => charted is none
      :no_size_fits => match answer.evidence {
        some(:chart | :similar) => charted is some(position) and not (0 <= position < sizes.size)
        some(:buyers) => charted == 0 or charted == sizes.size - 1
        some(:returned) => every position in 0..sizes.size {
          is_ruled_out(question.history, name, sizes, position)
        }
        some(:kept) | none => false
      }
      :suggested | :sold_out | :unknown_garment => true
    }
  }

  if question.catalog.garment(name) is some(garment) {
    own_has_the_returns(name, garment.sizes(), question.history)
    own_has_only_the_returns(name, garment.sizes(), question.history)
  }
}

// Rule 4. Unless an item says that it's cut short, it's the answer that more time would give.
pub proof fn a_hurried_answer_says_so(question: Question, name: [u8]) {
  spec hurried = question.answer(name, false)
  claim not question.answer(name, true).cut_short
  claim hurried.cut_short or hurried == question.answer(name, true)
  claim hurried.buyers is none and hurried.guides is none and hurried.similar_size is none
}

// More than half of at least five buyers would go this many sizes up.
pub spec fn agrees_on(tally: Tally, shift: Int) -> Bool {
  total = tally.small + tally.true_to_size + tally.large
  agreeing = match shift {
    1 => tally.small
    0 => tally.true_to_size
    -1 => tally.large
    else => 0
  }

  total >= 5 and 2 * agreeing > total
}

// Rule 5. `chart` is the chart's size, with no majority in the counts, and `similar` is likewise
// the guides' size. `buyers` is one of those moved as the majority in the counts says.
pub proof fn the_shops_evidence_is_as_named(question: Question, name: [u8], has_time: Bool) {
  spec answer = question.answer(name, has_time)
  claim answer.evidence is not none or answer.size is none
  claim if question.catalog.garment(name) is some(garment) and answer.evidence is some(evidence) {
    sizes = garment.sizes()
    charted = basis_of(question, name, garment, answer) else -1
    answer.chart_size == sizes.get(garment.charted(question.body) else -1)
      and answer.similar_size == (if answer.guides is none { none } else { sizes.get(charted) })
      and (answer.guides is none
        or answer.buyers
          == if answer.similar_size is none { none } else { question.facts(name, garment).tally })
      and (answer.buyers is none or answer.buyers == question.facts(name, garment).tally)
      and match evidence {
        :chart | :similar => answer.size == sizes.get(charted)
          and (evidence is :chart) == (answer.guides is none)
          and every shift in -1..2 {
            not (answer.buyers is some(tally) and agrees_on(tally, shift))
          }
        :buyers => sizes.get(charted) is not none
          and answer.buyers is some(tally)
          and any shift in -1..2 {
            agrees_on(tally, shift) and answer.size == sizes.get(charted + shift)
          }
        :kept | :returned => true
      }
  }
}

// The shopper recently kept this garment in a size that's on the chart, and that no return rules
// out.
pub spec fn still_fits(bought: Bought, history: [Bought], name: [u8], sizes: [[u8]]) -> Bool {
  bought.garment == name
    and bought.outcome is :kept
    and not bought.is_old
    and sizes.find(bought.size) is some(position)
    and not is_ruled_out(history, name, sizes, position)
}

// Rule 5. `kept` is the size that the shopper kept last, of those that still fit. If there's such a
// size, no other evidence is named.
pub proof fn a_kept_size_is_the_latest(question: Question, name: [u8], has_time: Bool) {
  spec answer = question.answer(name, has_time)
  spec history = question.history
  claim if question.catalog.garment(name) is some(garment)
      and answer.status is not :unknown_returned_size {
    match history.find_last_where(bought => still_fits(bought, history, name, garment.sizes())) {
      some(latest) => answer.evidence == :kept and answer.size == history[latest].size
      none => answer.evidence != :kept
    }
  }

  if question.catalog.garment(name) is some(garment) {
    spec sizes = garment.sizes()
    spec own = own_of(name, sizes, history)
    own_has_the_returns(name, sizes, history)
    own_has_only_the_returns(name, sizes, history)

    spec latest =
      history.find_last_where(bought => still_fits(bought, history, name, sizes)) else -1
    own_has_the_last_kept(name, sizes, history, max(own.low, own.floor), own.high, latest)
  }
}

// Rule 5. `returned` is only named for a return that moved the advice. Either the returns rule out
// every size, or they rule out what the shopper would get without them, and all up to the named
// size.
pub proof fn a_return_moved_the_advice(question: Question, name: [u8], has_time: Bool) {
  spec answer = question.answer(name, has_time)
  spec history = question.history
  claim if question.catalog.garment(name) is some(garment) and answer.evidence == :returned {
    sizes = garment.sizes()
    if answer.size is none {
      every position in 0..sizes.size { is_ruled_out(history, name, sizes, position) }
    } else {
      answers.estimate_from(
        garment.charted(question.body),
        similar_used(question, name, garment, answer),
        answer.buyers,
      ) is some(estimate)
        and is_ruled_out(history, name, sizes, estimate.position)
        and any named in 0..sizes.size {
          answer.size == sizes[named]
            and not is_ruled_out(history, name, sizes, named)
            and every position in min(named, estimate.position) + 1..max(named, estimate.position) {
              is_ruled_out(history, name, sizes, position)
            }
        }
    }
  }

  if question.catalog.garment(name) is some(garment) {
    own_has_the_returns(name, garment.sizes(), history)
    own_has_only_the_returns(name, garment.sizes(), history)
  }
}
