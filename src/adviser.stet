// Answers a batch, straight into the bytes of its reply. page.stet is the plain version.
part proofs/adviser

import ./advice { Evidence }
import ./answers { Answer, Bought, Own, Question, field, last_fields, others_on }
import ./buyers { Tally, min_buyers }
import ./catalog { Catalog, Figure }
import ./garment { Garment }
import ./output { Output, Phrase, has_put, put, put_count, put_phrase, put_start }
import ./requests { Batch, Lines, Purchase }
import ./shop { Shop }
import ./spelling { Span, SpelledSize }
import ./votes { Ballot }

// Reading the clock takes longer than counting a garment's buyers.
const items_per_time_check = 64

// The most that an item takes in a reply, apart from its names.
const max_item_size = 200

// An item is written in a window that any item would fit, so that each write needn't be checked.
const window_size = 2048

// What's known of one garment on the page. `low`, `high` and `kept` are as in `shopper.Experience`.
data Item {
  hash: u64,
  name: Span,
  number: u32? = none,
  charted: i16? = none,
  kept: u8? = none,
  low: i16 = -1,
  high: i16 = i16.max_value(),
  has_unknown_return: Bool = false,
}

// A connection keeps one of these, so that its batches needn't allocate.
pub type Adviser {
  items: List<Item> = [],
  slots: List<u16> = [],       // A hash table, in which each is 0 or an item's index plus one.
  kept: List<(u16, u8)> = [],  // Items and positions, oldest first.
  figure: Figure = Figure(),
}

pub fn Adviser.new() -> Adviser { Adviser {} }

// What a batch asks, given its shopper's own verdicts.
pub spec fn question_of(shop: Shop, ballot: Ballot, lines: Lines, batch: Batch) -> Question {
  Question {
    catalog: shop.catalog,
    ballot,
    body: shop.catalog.lengths(lines.text, batch.shopper.body.within(lines.measurements)),
    history: history_of(lines.text, batch.shopper.history.within(lines.purchases)),
  }
}

spec fn history_of(text: [u8], purchases: [Purchase]) -> [Bought] {
  purchases.map(it => Bought {
    garment: it.garment.within(text),
    size: it.size.within(text),
    outcome: it.outcome,
  })
}

// Writes the reply as far as the end of its items. Every garment is first compared with its chart.
// Buyers are then counted from the top of the page, until `has_time` returns false.
pub inline fn Adviser.answer(
  edit self,
  shop: Shop,
  lines: Lines,
  batch: Batch,
  edit out: Output,
  has_time: fn() -> Bool,
) {
  text = lines.text[..]
  id_hash = batch.shopper.id.map(id => shop.catalog.names.hasher.hash(text, id)) else 0
  shop.votes.prefetch_bucket(id_hash)
  @list_items(shop.catalog, text, batch.garments.of(lines.garments))
  shop.votes.prefetch_entries(id_hash)
  @figure.measure(shop.catalog, text, batch.shopper.body.of(lines.measurements))
  room = @compare_charts(shop.catalog, text)
  @read_history(shop.catalog, text, batch.shopper.history.of(lines.purchases))

  ballot = if batch.shopper.id is some(id) {
    shop.votes.ballot(text, id, id_hash)
  } else {
    Ballot.empty()
  }

  spec question = question_of(shop, ballot, lines, batch)
  out.add(`{"type":"advice","items":[`)
  out.make_room(room + window_size)
  var counts_buyers = true
  for items in @items.chunks(items_per_time_check) {
    counts_buyers = counts_buyers and has_time()
    out.size = put_items(
      edit out.bytes,
      out.size,
      items,
      text,
      shop.catalog.garments,
      ballot,
      counts_buyers,
      proof_only(question),
    )
  }

  if not @items.is_empty() { out.size -= 1 }  // the last comma
}

pub fn finish_reply(edit out: Output, is_late: Bool) {
  out.add(if is_late { "],\"late\":true}\n" } else { "],\"late\":false}\n" })
}

// Returns the slot that has the name's item, or else the empty one where it would go.
inline fn find_slot(slots: [u16], items: [Item], text: [u8], name: Span, hash: u64) -> Int {
  var slot = Int(hash >> 40) & (slots.size - 1)
  while slots[slot] != 0 {
    item = items[slots[slot] - 1]
    if item.hash == hash and item.name.of(text) == name.of(text) { break }
    slot = (slot + 1) & (slots.size - 1)
  }

  slot
}

// A garment that's listed twice gets one item.
simd fn Adviser.list_items(edit self, catalog: Catalog, text: [u8], page: [Span]) {
  @items.clear()
  @slots.clear()
  @slots.grow_to(8 << page.size.bit_width(), 0)
  for name in page {
    hash = catalog.names.hasher.hash(text, name)
    catalog.names.prefetch(hash)
    slot = find_slot(@slots, @items, text, name, hash)
    if @slots[slot] != 0 { continue }
    @items.push(Item { hash, name })
    @slots[slot] = u16(@items.size)
  }
}

// Returns the most that the items can take in the reply.
simd fn Adviser.compare_charts(edit self, catalog: Catalog, text: [u8]) -> Int {
  // Each loop fetches what the next one reads, so that the waits for memory overlap.
  for item in @items {
    number = catalog.names.guess(item.hash)
    catalog.garments.prefetch(number)
  }

  var room = 0
  for edit item in @items {
    room += max_item_size + item.name.size
    number = catalog.names.find_hashed(text, item.name, item.hash) else continue
    item.number = u32(number)
    catalog.garments[number].prefetch()
  }

  for edit item in @items {
    garment = catalog.garments[item.number else continue]
    item.charted = garment.position_for(@figure.mm).map(position => i16(position))
    item.high = i16(garment.size_count)
    room += 2 * Int(garment.slot_size)
  }

  room
}

simd fn Adviser.read_history(edit self, catalog: Catalog, text: [u8], history: [Purchase]) {
  @kept.clear()
  for purchase in history {
    hash = catalog.names.hasher.hash(text, purchase.garment)
    found = @slots[find_slot(@slots, @items, text, purchase.garment, hash)]
    if found == 0 { continue }

    edit item = @items[found - 1]
    bought = catalog.garments[item.number else continue].find_size(text, purchase.size)
    match (purchase.outcome, bought) {
      (:too_small, some(position)) => item.low = max(item.low, i16(position + 1))
      (:too_large, some(position)) => item.high = min(item.high, i16(position - 1))
      (:too_small | :too_large, none) => item.has_unknown_return = true
      (:kept, some(position)) => @kept.push((found - 1, u8(position)))
      (:kept, none) | (:other_return, _) => {}
    }
  }

  // A return rules a size out even if it came after that was kept.
  for (index, position) in @kept {
    edit item = @items[index]
    if item.low <= position <= item.high { item.kept = position }
  }
}

simd fn put_items(
  edit out: [u8],
  start: Int,
  items: [Item],
  text: [u8],
  garments: [Garment],
  ballot: Ballot,
  counts_buyers: Bool,
  question: ProofOnly<Question>,
) -> Int {
  claim if 0 <= start <= out.size
      and identical(garments, question.catalog.garments)
      and identical(ballot, question.ballot)
      and every item in items { item.is_ready(text, question) } {
    has_put(old out, out, start, result, question.items(names_of(items, text), counts_buyers))
  }

  spec is_right = 0 <= start <= out.size
    and identical(garments, question.catalog.garments)
    and identical(ballot, question.ballot)
    and every item in items { item.is_ready(text, question) }
  var end = start
  for done, item in items {
    invariant if is_right {
      has_put(
        old out,
        out,
        start,
        end,
        question.items(names_of(items[..done], text), counts_buyers),
      )
    }

    spec before = out
    size = put_item(
      edit out[end..end + window_size],
      item,
      text,
      garments,
      ballot,
      counts_buyers,
      question,
    )
    prove if is_right {
      has_put(before, out, end, end + size, question.item(item.name.within(text), counts_buyers))
    }

    prove names_of(items[..done + 1], text)
      == names_of(items[..done], text) + [item.name.within(text)]
    end += size
  }

  end
}

inline fn put_item(
  edit out: [u8],
  item: Item,
  text: [u8],
  garments: [Garment],
  ballot: Ballot,
  counts_buyers: Bool,
  question: ProofOnly<Question>,
) -> Int {
  claim if identical(garments, question.catalog.garments)
      and identical(ballot, question.ballot)
      and item.is_ready(text, question) {
    has_put(old out, out, 0, result, question.item(item.name.within(text), counts_buyers))
  }

  var at = put(edit out, 0, `{"garment":"`)
  at = put_start(edit out, at, text[item.name.at..], SpelledSize(item.name.size))
  number = item.number else {
    proof plain_texts()
    return put(edit out, at, `","status":"unknown_garment","cut_short":false},`)
  }

  garment = garments[number]
  put_advice(
    edit out,
    at,
    item,
    garment,
    ballot,
    counts_buyers,
    proof_only(answers.own_of(item.name.within(text), garment.sizes(), question.history)),
  )
}

// A position that's off the chart means that no size fits.
data Choice { position: Int, evidence: Evidence }

// The shopper's own purchases have the last word. Returns none if there's nothing to go on.
inline fn Item.choose(self, buyers: Tally?) -> Choice? {
  spec pick =
    answers.pick_from(answers.estimate_from(@position(), buyers), @low, @high, @kept_position())
  claim (result is none) == (pick is none)
  claim if result is some(choice) {
    pick is some(it) and it.position == choice.position and it.evidence == choice.evidence
  }

  if @low > @high { return Choice { position: -1, evidence: :returned } }
  if @kept is some(position) { return Choice { position, evidence: :kept } }

  // This is `Tally.majority` without its branches, which the processor can't predict.
  tally = buyers else Tally { small: 0, true_to_size: 0, large: 0 }
  Tally { small, true_to_size, large } = tally
  total = small + true_to_size + large
  majority = if total < min_buyers { total + 1 } else { total / 2 + 1 }
  estimate = Int(try @charted) + Int(small >= majority) - Int(large >= majority)
  is_agreed = max(max(small, large), true_to_size) >= majority

  if not (@low <= estimate <= @high) {
    return Choice { position: estimate.clamp(@low, @high), evidence: :returned }
  }

  Choice { position: estimate, evidence: if is_agreed { :buyers } else { :chart } }
}

const status_phrases: List<Phrase> = [
  Phrase(`","status":"no_size_fits`),
  Phrase(`","status":"suggested","size":"`),
  Phrase(`","status":"sold_out","size":"`),
]

const evidence_phrases: List<Phrase> = Evidence.all.map(it => Phrase(`","evidence":"` + it.name))

inline fn put_advice(
  edit out: [u8],
  start: Int,
  item: Item,
  garment: Garment,
  ballot: Ballot,
  counts_buyers: Bool,
  own: ProofOnly<Own>,
) -> Int {
  spec answer = facts_for(item, garment, ballot).answer(own, counts_buyers)
  claim if item.has_read(own) { has_put(old out, out, start, result, answer.text()) }

  proof plain_texts()
  if item.has_unknown_return {
    return put(edit out, start, `","status":"unknown_returned_size","cut_short":false},`)
  }

  charted: Int = item.charted else -1
  is_on_chart = 0 <= charted < garment.size_count
  needs_buyers = is_on_chart and item.kept is none
  buyers: Tally? = if needs_buyers and counts_buyers { others_on(garment, ballot) } else { none }

  choice = item.choose(buyers)
    else return put(edit out, start, `","status":"needs_measurements","cut_short":false},`)

  var at = put_choice(edit out, start, garment, choice)
  spec chosen = choice_text(garment, choice)
  if is_on_chart {
    (chart_size, chart_size_size) = garment.padded_size_name(charted)
    at = put(edit out, at, `","chart_size":"`)
    at = put_start(edit out, at, chart_size, chart_size_size)
  }

  spec charted_text = field("chart_size", garment.sizes().get(charted))
  prove has_put(old out, out, start, at, chosen + charted_text)
  prove if item.has_read(own) {
    answer == Answer {
      status: status_at(garment, choice.position),
      size: garment.sizes().get(choice.position),
      evidence: choice.evidence,
      chart_size: garment.sizes().get(charted),
      buyers,
      cut_short: needs_buyers and not counts_buyers,
    }
  }

  prove if item.has_read(own) {
    answer.text() == chosen + charted_text + last_fields(buyers, needs_buyers and not counts_buyers)
  }

  tally = buyers else {
    if needs_buyers { return put(edit out, at, `","cut_short":true},`) }
    return put(edit out, at, `","cut_short":false},`)
  }

  put_buyers(edit out, at, tally)
}

// Stock is only looked at once the size has been chosen, so it can't lead to a substitute.
inline fn put_choice(edit out: [u8], start: Int, garment: Garment, choice: Choice) -> Int {
  claim has_put(old out, out, start, result, choice_text(garment, choice))

  fits = Int(0 <= choice.position) & Int(choice.position < garment.size_count)
  (size, size_size) = garment.padded_size_name(fits * choice.position)
  status = fits + (fits & Int(garment.is_sold_out(fits * choice.position)))
  proof phrase_texts(choice.evidence)
  var at = put_phrase(edit out, start, status_phrases[status])
  at = put_start(edit out, at, size, fits * size_size)
  prove has_put(
    old out,
    out,
    start,
    at,
    field("status", status_at(garment, choice.position).name.bytes)
      + field("size", garment.sizes().get(choice.position)),
  )
  put_phrase(edit out, at, evidence_phrases[Int(choice.evidence)])
}

inline fn put_buyers(edit out: [u8], start: Int, tally: Tally) -> Int {
  claim has_put(old out, out, start, result, last_fields(tally, false))

  var at = put(edit out, start, `","buyers":{"small":`)
  at = put_count(edit out, at, u32(tally.small))
  at = put(edit out, at, `,"true_to_size":`)
  at = put_count(edit out, at, u32(tally.true_to_size))
  at = put(edit out, at, `,"large":`)
  at = put_count(edit out, at, u32(tally.large))
  put(edit out, at, `},"cut_short":false},`)
}
