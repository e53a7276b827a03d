// What the reply to a batch has to be, byte for byte. Nothing here is compiled. adviser.stet is
// proved to write this, and promises.stet proves the rules about it. Names are spellings.
//
// The buyers' counts are whatever the server's `others_on` gives, so they're only tested.
import ./buyers { Tally }
import ./catalog { Catalog }
import ./garment { Garment }
import ./guides { Similar }
import ./protocol { Evidence, Status }
import ./shop { others_on }
import ./shopper { Outcome }
import ./votes { Ballot }

pub spec data Bought { garment: [u8], size: [u8], outcome: Outcome, is_old: Bool }

pub spec fn recent(history: [Bought]) -> [Bought] { history.filter(bought => not bought.is_old) }

// What a shopper's purchases say about one garment. No recent return rules out the positions from
// `low` to `high`, and old returns as too small rule out the sizes below `floor`. `kept` is in the
// history's order.
pub spec data Own {
  low: Int,
  high: Int,
  floor: Int = 0,
  has_unknown_return: Bool = false,
  kept: [Int] = [],
}

pub spec fn Own.after(self, outcome: Outcome, is_old: Bool, bought: Int?) -> Own {
  if is_old and outcome is not :too_small { return self }
  match (outcome, bought) {
    (:too_small, some(position)) if is_old => Own { ..self, floor: max(@floor, position + 1) }
    (:too_small, some(position)) => Own { ..self, low: max(@low, position + 1) }
    (:too_large, some(position)) => Own { ..self, high: min(@high, position - 1) }
    (:too_small | :too_large, none) => Own { ..self, has_unknown_return: true }
    (:kept, some(position)) => Own { ..self, kept: @kept + [position] }
    (:kept, none) | (:other_return, _) => self
  }
}

pub spec fn own_of(name: [u8], sizes: [[u8]], history: [Bought]) -> Own {
  claim -1 <= result.low <= sizes.size and -1 <= result.high <= sizes.size
  claim 0 <= result.floor <= sizes.size
  claim every position in result.kept { 0 <= position < sizes.size }

  last = history.last() else return Own { low: -1, high: sizes.size }
  before = own_of(name, sizes, history[..history.size - 1])
  if last.garment == name {
    before.after(last.outcome, last.is_old, sizes.find(last.size))
  } else {
    before
  }
}

pub spec fn Own.kept_size(self) -> Int? { last_between(@kept, max(@low, @floor), @high) }

pub spec fn last_between(positions: [Int], low: Int, high: Int) -> Int? {
  claim if result is some(position) { low <= position <= high and positions.has(position) }
  claim result is not none or every position in positions { not (low <= position <= high) }

  last = positions.last() else return none
  if low <= last <= high { last } else { last_between(positions[..positions.size - 1], low, high) }
}

// What the shop knows of one garment, for one shopper. `tally` counts the other buyers' verdicts.
pub spec data Facts {
  sizes: [[u8]],
  sold_out: [Bool],
  charted: Int?,
  tally: Tally?,
  is_grouped: Bool,
  similar: Similar?,
}

// Where the chart, similar garments and other buyers put the shopper.
pub spec data Pick { position: Int, evidence: Evidence }

pub spec fn estimate_from(charted: Int?, similar: Similar?, buyers: Tally?) -> Pick? {
  position: Int = if similar is some(it) { it.position } else { try charted }
  verdict = buyers?.majority()
    else return Pick { position, evidence: if similar is none { :chart } else { :similar } }
  Pick { position: position + verdict.shift, evidence: :buyers }
}

pub spec fn pick_from(estimate: Pick?, low: Int, high: Int, floor: Int, kept: Int?) -> Pick? {
  if low > high { return Pick { position: -1, evidence: :returned } }
  if kept is some(position) { return Pick { position, evidence: :kept } }

  pick = try estimate
  position = min(max(pick.position, low), high)

  // An old return only acts on a size that would otherwise be named.
  if 0 <= position < floor {
    return Pick { position: if floor > high { -1 } else { floor }, evidence: :returned }
  }

  if position == pick.position { pick } else { Pick { position, evidence: :returned } }
}

// One item of a reply, apart from its garment's name. README.md describes the fields.
pub spec data Answer {
  status: Status,
  size: [u8]? = none,
  evidence: Evidence? = none,
  chart_size: [u8]? = none,
  similar_size: [u8]? = none,
  guides: u8? = none,
  buyers: Tally? = none,
  cut_short: Bool = false,
}

pub spec fn Facts.answer(self, own: Own, has_time: Bool) -> Answer {
  opaque

  if own.has_unknown_return { return Answer { status: :unknown_returned_size } }
  kept = own.kept_size()
  chart_size = @sizes.get(@charted else -1)
  needs_guides = @is_grouped and kept is none
  similar: Similar? = if needs_guides and has_time { @similar } else { none }
  similar_size = @sizes.get(similar?.position else -1)
  needs_buyers =
    (if similar is none { chart_size } else { similar_size }) is not none and kept is none
  buyers: Tally? = if needs_buyers and has_time { @tally } else { none }
  cut_short = (needs_guides or needs_buyers) and not has_time
  pick = pick_from(estimate_from(@charted, similar, buyers), own.low, own.high, own.floor, kept)
    else return Answer { status: :needs_measurements, cut_short }

  size = @sizes.get(pick.position)
  status: Status = if size is none {
    :no_size_fits
  } else if @sold_out.get(pick.position) == true {
    :sold_out
  } else {
    :suggested
  }

  Answer {
    status,
    size,
    evidence: pick.evidence,
    chart_size,
    similar_size,
    guides: similar?.guides,
    buyers,
    cut_short,
  }
}

// All that a page's answers depend on, apart from the time. `ballot` has the shopper's own
// verdicts.
pub spec data Question { catalog: Catalog, ballot: Ballot, body: [u16], history: [Bought] }

pub spec fn Question.similar(self, name: [u8], garment: Garment) -> Similar? {
  guides.similar_for(self, garment, try @catalog.names.all.find(name))
}

pub spec fn Question.facts(self, name: [u8], garment: Garment) -> Facts {
  Facts {
    sizes: garment.sizes(),
    sold_out: garment.stock(),
    charted: garment.charted(@body),
    tally: others_on(garment, @ballot),
    is_grouped: garment.group is not none,
    similar: @similar(name, garment),
  }
}

pub spec fn Question.answer(self, name: [u8], has_time: Bool) -> Answer {
  opaque

  garment = @catalog.garment(name) else return Answer { status: :unknown_garment }
  @facts(name, garment).answer(own_of(name, garment.sizes(), @history), has_time)
}

// A field whose value is a string. It closes the quotes of the one before, and leaves its own open.
pub spec fn field(name: [u8], value: [u8]?) -> [u8] {
  if value is some(text) { `","`.bytes + name + `":"`.bytes + text } else { [] }
}

// This closes the quotes of the field before it, even if there's no count.
pub spec fn guides_field(count: u8?) -> [u8] {
  if count is some(it) { `","guides":`.bytes + signed_decimal(it) } else { `"`.bytes }
}

pub spec fn last_fields(buyers: Tally?, cut_short: Bool) -> [u8] {
  ending = if cut_short { `,"cut_short":true},`.bytes } else { `,"cut_short":false},`.bytes }
  tally = buyers else return ending
  `,"buyers":{"small":`.bytes
    + signed_decimal(tally.small)
    + `,"true_to_size":`.bytes
    + signed_decimal(tally.true_to_size)
    + `,"large":`.bytes
    + signed_decimal(tally.large)
    + `}`.bytes
    + ending
}

// All that follows the garment's name in an item, with a comma at the end.
pub spec fn Answer.text(self) -> [u8] {
  opaque

  field("status", @status.name.bytes)
    + field("size", @size)
    + field("evidence", if @evidence is some(evidence) { evidence.name.bytes } else { none })
    + field("chart_size", @chart_size)
    + field("similar_size", @similar_size)
    + guides_field(@guides)
    + last_fields(@buyers, @cut_short)
}

pub spec fn Question.item(self, name: [u8], has_time: Bool) -> [u8] {
  `{"garment":"`.bytes + name + @answer(name, has_time).text()
}

pub spec fn Question.items(self, names: [[u8]], has_time: Bool) -> [u8] {
  names.flat_map(name => @item(name, has_time))
}

// Each name at its first place.
pub spec fn distinct_names(page: [[u8]]) -> [[u8]] {
  last = page.last() else return []
  before = distinct_names(page[..page.size - 1])
  if before.has(last) { before } else { before + [last] }
}

// The reply as far as the end of its items, if there was time for the first `timely` of them.
pub spec fn Question.reply(self, page: [[u8]], timely: Int) -> [u8] {
  require 0 <= timely <= distinct_names(page).size

  names = distinct_names(page)
  items = @items(names[..timely], true) + @items(names[timely..], false)
  `{"type":"advice","items":[`.bytes + items[..max(items.size - 1, 0)]  // less the last comma
}
