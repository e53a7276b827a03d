// Answers a batch, straight into the bytes of its reply. It's proved to write the reply that
// answers.stet defines, and tests compare it with page.stet.
part proofs/adviser

import ./answers { Answer, Bought, Own, Question, distinct_names, field, guides_field, last_fields }
import ./buyers { Tally, min_buyers }
import ./catalog { Catalog, Figure }
import ./garment { Garment }
import ./guides { Similar }
import ./names { Hasher }
import ./output { Output, Phrase, has_put, put, put_count, put_phrase, put_start }
import ./probing { has_no_gap, home_for, is_passed, is_table, is_table_size, next_slot }
import ./protocol { Evidence, Status }
import ./requests { Batch, Lines, Purchase }
import ./shop { Shop, others_on }
import ./shopper { Outcome }
import ./spelling { Span, SpelledSize }
import ./votes { Ballot }
import ./wardrobe { Wardrobe }

// Reading the clock takes longer than counting a garment's buyers.
const items_per_time_check = 64

// The most that an item takes in a reply, apart from its names.
const max_item_size = 200
const max_similar_size = 32  // more, if its garment is grouped

// An item is written in a window that any item would fit, so that each write needn't be checked.
const window_size = 2048

// What's known of one garment on the page. `low`, `high`, `floor` and `kept` are as in
// `shopper.Experience`.
data Item {
  hash: u64,
  name: Span,
  number: u32? = none,
  charted: i16? = none,
  kept: u8? = none,
  low: i16 = -1,
  high: i16 = i16.max_value(),
  floor: i16 = 0,
  has_unknown_return: Bool = false,
  similar: Similar? = none,
}

// A connection keeps one of these, so that its batches needn't allocate, except to find guides.
pub type Adviser {
  items: List<Item> = [],
  slots: List<u16> = [],       // A hash table, in which each is 0 or an item's index plus one.
  kept: List<(u16, u8)> = [],  // Items and positions, oldest first.
  figure: Figure = Figure(),
  worn: List<u16> = [],  // for `Wardrobe.similar`
}

pub fn Adviser.new() -> Adviser { Adviser {} }

// What a batch asks.
pub spec fn question_of(shop: Shop, lines: Lines, shopper: requests.Shopper) -> Question {
  id_hash = if shopper.id is some(id) {
    shop.catalog.names.hasher.hash_of(id.within(lines.text))
  } else {
    0
  }

  Question {
    catalog: shop.catalog,
    ballot: ballot_of(shop, lines.text, shopper.id, id_hash) else Ballot.empty(),
    body: body_of(shop.catalog, lines, shopper),
    history: history_of(lines.text, shopper.history.within(lines.purchases)),
  }
}

inline fn ballot_of(shop: Shop, text: [u8], id: Span?, id_hash: u64) -> Ballot? {
  shop.votes.ballot(text, try id, id_hash)
}

pub spec fn page_of(text: [u8], page: [Span]) -> [[u8]] { page.map(name => name.within(text)) }

spec fn body_of(catalog: Catalog, lines: Lines, shopper: requests.Shopper) -> [u16] {
  catalog.lengths(lines.text, shopper.body.within(lines.measurements))
}

pub spec fn history_of(text: [u8], purchases: [Purchase]) -> [Bought] {
  purchases.map(it => Bought {
    garment: it.garment.within(text),
    size: it.size.within(text),
    outcome: it.outcome,
    is_old: (it.age_days else 0) > 730,
  })
}

// Writes the reply as far as the end of its items. Every garment is first compared with its chart.
// Guides are then found and buyers counted from the top of the page, until `has_time` returns
// false.
pub inline fn Adviser.answer(
  edit self,
  shop: Shop,
  lines: Lines,
  batch: Batch,
  edit out: Output,
  has_time: fn() -> Bool,
) {
  spec page = page_of(lines.text, batch.garments.within(lines.garments))
  spec count = distinct_names(page).size

  // The reply is the one that answers.stet defines. Only running out of time cuts it short, and
  // each look at the time allows for just one group of items.
  claim any timely in 0..count + 1 {
    out.written()
        == (old out).written() + question_of(shop, lines, batch.shopper).reply(page, timely)
      and (timely == count or check_time returned false)
  }

  claim before put_items(items: items, counts_buyers: counts_buyers) {
    items.size <= 64 and (not counts_buyers or last check_time returned true)
  }

  claim before put_items(_) {
    check_time returned false
      or (check_time called and after put_items returned _ { check_time called })
  }

  text = lines.text[..]
  id_hash = batch.shopper.id.map(id => shop.catalog.names.hasher.hash(text, id)) else 0
  shop.votes.prefetch_bucket(id_hash)
  @list_items(shop.catalog, text, batch.garments.of(lines.garments))
  shop.votes.prefetch_entries(id_hash)
  room = @weigh_items(shop.catalog, lines, batch.shopper)
  ballot = ballot_of(shop, text, batch.shopper.id, id_hash) else Ballot.empty()

  out.add(`{"type":"advice","items":[`)
  out.make_room(room + window_size)
  spec question = Question {
    catalog: shop.catalog,
    ballot,
    body: body_of(shop.catalog, lines, batch.shopper),
    history: history_of(text, batch.shopper.history.within(lines.purchases)),
  }

  prove identical(question, question_of(shop, lines, batch.shopper))
  spec names = distinct_names(page)
  spec start = out.written()
  spec var timely = 0
  history = batch.shopper.history.of(lines.purchases)
  body = @figure.mm[..shop.catalog.measures.count()]
  prove body == question.body
  var counts_buyers = true, done = 0, wardrobe = Wardrobe()
  while done < @items.size {
    invariant 0 <= timely <= done <= names.size and (not counts_buyers or timely == done)
    invariant names_of(@items, text) == names and wardrobe.is_for(question)
    invariant every item in @items { item.is_ready_for(text, question) }
    invariant counts_buyers == not check_time returned false
    invariant out.written()
      == start + question.items(names[..timely], true) + question.items(names[timely..done], false)

    end = min(done + items_per_time_check, @items.size)
    counts_buyers = counts_buyers
      and find_similar(
        edit @items[done..end],
        edit wardrobe,
        edit @worn,
        shop.catalog,
        text,
        history,
        ballot,
        body,
        proof_only(question),
        has_time,
      )
      and check_time(has_time)
    prove names_of(@items[done..end], text) == names[done..end]
    size = put_items(
      edit out.bytes,
      out.size,
      @items[done..end],
      text,
      shop.catalog.garments,
      ballot,
      counts_buyers,
      proof_only(question),
    )
    out.size = size
    proof items_join(
      question,
      names,
      if counts_buyers { 0 } else { timely },
      done,
      end,
      counts_buyers,
    )
    spec timely = if counts_buyers { end } else { timely }
    done = end
  }

  spec written = question.items(names[..timely], true) + question.items(names[timely..], false)
  prove out.written() == start + written
  prove written.is_empty() == @items.is_empty()
  if not @items.is_empty() { out.size -= 1 }  // the last comma
  prove out.written() == (old out).written() + question.reply(page, timely)
}

// A claim can't name a closure's calls, but it can name this one's.
inline fn check_time(has_time: fn() -> Bool) -> Bool { has_time() }

// Gives each item what the shopper's similar garments say. Returns false if the time runs out.
inline fn find_similar(
  edit items: [Item],
  edit wardrobe: Wardrobe,
  edit worn: List<u16>,
  catalog: Catalog,
  text: [u8],
  history: [Purchase],
  ballot: Ballot,
  body: [u16],
  question: ProofOnly<Question>,
  has_time: fn() -> Bool,
) -> Bool {
  proved require wardrobe.is_for(question) and history_of(text, history) == question.history
  proved require identical(catalog, question.catalog)
    and identical(ballot, question.ballot)
    and body == question.body
  claim wardrobe.is_for(question) and result == not check_time returned false
  claim every index, item in items {
    item == Item { ..(old items)[index], similar: item.similar }
      and (not result or item.has_similar(question))
  }

  // Each look at the time allows for just one step.
  claim before Wardrobe.read_some(_) {
    last check_time returned true
      and check_time.calls.size == Wardrobe.read_some.calls.size + Wardrobe.similar.calls.size + 1
  }

  claim before Wardrobe.similar(_) {
    last check_time returned true
      and check_time.calls.size == Wardrobe.read_some.calls.size + Wardrobe.similar.calls.size + 1
  }

  for done, edit item in items {
    invariant wardrobe.is_for(question) and not check_time returned false
    invariant check_time.calls.size == Wardrobe.read_some.calls.size + Wardrobe.similar.calls.size
    invariant every index in 0..done {
      items[index] == Item { ..(old items)[index], similar: items[index].similar }
        and items[index].has_similar(question)
    }

    number = item.number else continue
    if not item.needs_guides(catalog.garments[number]) { continue }
    while wardrobe.read_count < history.size {
      invariant wardrobe.is_for(question) and not check_time returned false
      invariant check_time.calls.size == Wardrobe.read_some.calls.size + Wardrobe.similar.calls.size

      if not check_time(has_time) { return false }
      wardrobe.read_some(catalog, text, history, question)
    }

    if not check_time(has_time) { return false }
    item.similar = wardrobe.similar(catalog.garments, number, ballot, body, edit worn, question)
  }

  true
}

inline fn Item.needs_guides(self, garment: Garment) -> Bool {
  garment.group is not none and @kept is none and not @has_unknown_return
}

// Gives each item what the chart and the shopper's purchases say. Returns the most that the items
// can take in the reply.
inline fn Adviser.weigh_items(
  edit self,
  catalog: Catalog,
  lines: Lines,
  shopper: requests.Shopper,
) -> Int {
  proved require is_indexed(@slots, @items, lines.text, catalog.names.hasher)
  proved require every item in @items { item == Item { hash: item.hash, name: item.name } }
  spec body = body_of(catalog, lines, shopper)
  spec history = history_of(lines.text, shopper.history.within(lines.purchases))
  claim garment.is_same_body(@figure.mm, body)
  claim names_of(@items, lines.text) == names_of(old @items, lines.text)
  claim every item in @items { item.is_ready(lines.text, catalog, body, history) }

  @figure.measure(catalog, lines.text, shopper.body.of(lines.measurements))
  prove every it in catalog.garments { it.charted(@figure.mm) == it.charted(body) } by {
    garment.same_body_has_same_size(it, @figure.mm, body)
  }

  room = @compare_charts(catalog, lines.text)
  @read_history(catalog, lines.text, shopper.history.of(lines.purchases))
  room
}

pub fn finish_reply(edit out: Output, is_late: Bool) {
  claim out.written()
    == (old out).written()
      + `],"late":`.bytes
      + if is_late { "true}\n".bytes } else { "false}\n".bytes }

  out.add(if is_late { "],\"late\":true}\n" } else { "],\"late\":false}\n" })
}

// Returns the slot that has the name's item, or else the empty one where it would go.
inline fn find_slot(
  slots: [u16],
  items: [Item],
  text: [u8],
  name: Span,
  hash: u64,
  hasher: ProofOnly<Hasher>,
) -> Int {
  proved require is_indexed(slots, items, text, hasher)
  proved require name.is_in(text) and hash == hasher.hash_of(name.within(text))
  claim 0 <= result < slots.size and slots[result] <= items.size
  claim has_no_gap(entries(slots), home_for(hash >> 40, slots.size), result)
  claim every index, item in items {
    (item.name.within(text) == name.within(text)) == (slots[result] == index + 1)
  }

  home = home_for(hash >> 40, slots.size)
  var slot = home
  while slots[slot] != 0 {
    invariant every passed in 0..slots.size {
      if is_passed(home, passed, slot) and items.get(slots[passed] - 1) is some(item) {
        item.name.within(text) != name.within(text)
      }
    }

    item = items[slots[slot] - 1]
    if item.hash == hash and item.name.of(text) == name.of(text) { return slot }
    slot = next_slot(slot, slots.size)
  }

  prove every index, item in items { item.name.within(text) != name.within(text) } by {
    probing.search_misses_nothing(entries(slots), homes(items, slots.size), index, slot)
  }

  slot
}

// A garment that's listed twice gets one item.
simd fn Adviser.list_items(edit self, catalog: Catalog, text: [u8], page: [Span]) {
  claim names_of(@items, text) == distinct_names(page_of(text, page))
  claim is_indexed(@slots, @items, text, catalog.names.hasher)
  claim every item in @items { item == Item { hash: item.hash, name: item.name } }

  spec hasher = catalog.names.hasher
  @items.clear()
  @slots.clear()
  @slots.grow_to(8 << page.size.bit_width(), 0)
  for done, name in page {
    // The items so far are the page so far, and the table can find each of them.
    invariant names_of(@items, text) == distinct_names(page_of(text, page[..done]))
      and is_indexed(@slots, @items, text, hasher)

    hash = catalog.names.hasher.hash(text, name)
    catalog.names.prefetch(hash)
    slot = find_slot(@slots, @items, text, name, hash, proof_only(hasher))
    prove page_of(text, page[..done + 1]) == page_of(text, page[..done]) + [name.within(text)]
    prove names_of(@items, text).has(name.within(text)) == (@slots[slot] != 0)
    if @slots[slot] != 0 { continue }
    number = u16(@items.size + 1)
    proof adding_keeps_index(@slots, @items, text, hasher, Item { hash, name }, slot, number)
    @items.push(Item { hash, name })
    @slots[slot] = number
  }
}

// Returns the most that the items can take in the reply.
simd fn Adviser.compare_charts(edit self, catalog: Catalog, text: [u8]) -> Int {
  proved require every item in @items {
    item.is_hashed(text, catalog.names.hasher) and item.number is none
  }

  claim @items.size == old @items.size and @slots == old @slots
  claim every index, item in @items {
    item.has_compared((old @items)[index], text, catalog, @figure.mm)
  }

  // Each loop fetches what the next one reads, so that the waits for memory overlap.
  for item in @items {
    number = catalog.names.guess(item.hash)
    catalog.garments.prefetch(number)
  }

  var room = 0
  for done, edit item in @items {
    invariant every index in 0..done {
      @items[index].has_number((old @items)[index], text, catalog)
    }

    room += max_item_size + item.name.size
    number = catalog.names.find_hashed(text, item.name, item.hash) else continue
    item.number = u32(number)
    catalog.garments[number].prefetch()
  }

  for edit item in @items {
    garment = catalog.garments[item.number else continue]
    item.charted = garment.position_for(@figure.mm).map(position => i16(position))
    item.high = i16(garment.size_count)
    room += 2 * Int(garment.slot_size)
    if garment.group is not none { room += max_similar_size + Int(garment.slot_size) }
  }

  room
}

simd fn Adviser.read_history(edit self, catalog: Catalog, text: [u8], history: [Purchase]) {
  proved require is_indexed(@slots, @items, text, catalog.names.hasher)
  proved require every item in @items { item.has_noted([], text, catalog, []) }
  claim @items.size == old @items.size
  claim every index, item in @items {
    item.is_like((old @items)[index])
      and if item.own(text, catalog, history_of(text, history)) is some(own) { item.has_read(own) }
  }

  spec hasher = catalog.names.hasher
  spec bought = history_of(text, history)
  @kept.clear()
  for done, purchase in history {
    invariant every index, item in @items {
      item.has_noted(kept_for(@kept, index), text, catalog, bought[..done])
    }

    // A size that was too small is never offered again, however long ago that was.
    if purchase.is_old() and purchase.outcome is not :too_small { continue }

    proof likeness_keeps_index(@slots, old @items, @items, text, hasher)
    hash = catalog.names.hasher.hash(text, purchase.garment)
    found = @slots[find_slot(@slots, @items, text, purchase.garment, hash, proof_only(hasher))]
    if found == 0 { continue }

    garment = catalog.garments[@items[found - 1].number else continue]
    position = garment.find_size(text, purchase.size)
    note_purchase(
      edit @items[found - 1],
      edit @kept,
      found - 1,
      purchase.outcome,
      purchase.is_old(),
      position,
    )
  }

  // A return rules a size out even if it came after that was kept.
  spec noted = @items
  for done, (index, position) in @kept {
    invariant @items.size == noted.size and every other, item in @items {
      item == Item { ..noted[other], kept: item.kept }
        and item.kept_position() == answers.last_between(
          kept_for(@kept[..done], other),
          max(item.low, item.floor),
          item.high,
        )
    }

    edit item = @items[index]
    if max(item.low, item.floor) <= position <= item.high { item.kept = position }
  }
}

inline fn note_purchase(
  edit item: Item,
  edit kept: List<(u16, u8)>,
  index: u16,
  outcome: Outcome,
  is_old: Bool,
  bought: Int?,
) {
  proved require not is_old or outcome is :too_small
  claim item.is_like(old item) and item.kept == old item.kept
  claim item.with_kept(kept_for(kept, index))
    == (old item).with_kept(kept_for(old kept, index)).after(outcome, is_old, bought)
  claim every other: Int {
    other == index or kept_for(kept, other) == kept_for(old kept, other)
  }

  match (outcome, bought) {
    (:too_small, some(position)) if is_old => item.floor = max(item.floor, i16(position + 1))
    (:too_small, some(position)) => item.low = max(item.low, i16(position + 1))
    (:too_large, some(position)) => item.high = min(item.high, i16(position - 1))
    (:too_small | :too_large, none) => item.has_unknown_return = true
    (:kept, some(position)) => kept.push((index, u8(position)))
    (:kept, none) | (:other_return, _) => {}
  }
}

simd fn put_items(
  edit out: [u8],
  start: Int,
  items: [Item],
  text: [u8],
  garments: [Garment],
  ballot: Ballot,
  counts_buyers: Bool,
  question: ProofOnly<Question>,
) -> Int {
  claim if 0 <= start <= out.size
      and identical(garments, question.catalog.garments)
      and identical(ballot, question.ballot)
      and every item in items {
        item.is_ready_for(text, question) and (not counts_buyers or item.has_similar(question))
      } {
    has_put(old out, out, start, result, question.items(names_of(items, text), counts_buyers))
  }

  var end = start
  for item in items {
    size = put_item(
      edit out[end..end + window_size],
      item,
      text,
      garments,
      ballot,
      counts_buyers,
      question,
    )

    end += size
  }

  end
}

inline fn put_item(
  edit out: [u8],
  item: Item,
  text: [u8],
  garments: [Garment],
  ballot: Ballot,
  counts_buyers: Bool,
  question: ProofOnly<Question>,
) -> Int {
  claim if identical(garments, question.catalog.garments)
      and identical(ballot, question.ballot)
      and item.is_ready_for(text, question)
      and (not counts_buyers or item.has_similar(question)) {
    has_put(old out, out, 0, result, question.item(item.name.within(text), counts_buyers))
  }

  var at = put(edit out, 0, `{"garment":"`)
  at = put_start(edit out, at, text[item.name.at..], SpelledSize(item.name.size))
  number = item.number else {
    proof plain_texts()
    return put(edit out, at, `","status":"unknown_garment","cut_short":false},`)
  }

  garment = garments[number]
  put_advice(
    edit out,
    at,
    item,
    garment,
    ballot,
    counts_buyers,
    proof_only(answers.own_of(item.name.within(text), garment.sizes(), question.history)),
    proof_only(guides.similar_for(question, garment, number)),
  )
}

// A position that's off the chart means that no size fits.
data Choice { position: Int, evidence: Evidence }

// The shopper's own purchases have the last word. Returns none if there's nothing to go on.
inline fn Item.choose(self, similar: Similar?, buyers: Tally?) -> Choice? {
  spec pick = answers.pick_from(
    answers.estimate_from(@position(), similar, buyers),
    @low,
    @high,
    @floor,
    @kept_position(),
  )
  claim (result is none) == (pick is none)
  claim if result is some(choice) {
    pick is some(it) and it.position == choice.position and it.evidence == choice.evidence
  }

  if @low > @high { return Choice { position: -1, evidence: :returned } }
  if @kept is some(position) { return Choice { position, evidence: :kept } }

  // This is `Tally.majority` without its branches, which the processor can't predict.
  tally = buyers else Tally { small: 0, true_to_size: 0, large: 0 }
  Tally { small, true_to_size, large } = tally
  total = small + true_to_size + large
  majority = if total < min_buyers { total + 1 } else { total / 2 + 1 }
  estimate =
    Int(try (similar?.position else @charted)) + Int(small >= majority) - Int(large >= majority)
  is_agreed = max(max(small, large), true_to_size) >= majority

  allowed = estimate.clamp(@low, @high)
  if 0 <= allowed < @floor {
    return Choice { position: if @floor > @high { -1 } else { @floor }, evidence: :returned }
  }

  if allowed != estimate { return Choice { position: allowed, evidence: :returned } }

  basis: Evidence = if similar is none { :chart } else { :similar }
  Choice { position: estimate, evidence: if is_agreed { :buyers } else { basis } }
}

const status_phrases: List<Phrase> = [
  Phrase(`","status":"no_size_fits`),
  Phrase(`","status":"suggested","size":"`),
  Phrase(`","status":"sold_out","size":"`),
]

const evidence_phrases: List<Phrase> = Evidence.all.map(it => Phrase(`","evidence":"` + it.name))

inline fn put_advice(
  edit out: [u8],
  start: Int,
  item: Item,
  garment: Garment,
  ballot: Ballot,
  counts_buyers: Bool,
  own: ProofOnly<Own>,
  found: ProofOnly<Similar?>,
) -> Int {
  spec answer = facts_for(item, garment, ballot, found).answer(own, counts_buyers)
  spec is_ready = item.has_read(own)
    and (not counts_buyers or not item.needs_guides(garment) or item.similar == found)
  claim if is_ready { has_put(old out, out, start, result, answer.text()) }

  proof plain_texts()
  if item.has_unknown_return {
    return put(edit out, start, `","status":"unknown_returned_size","cut_short":false},`)
  }

  needs_guides = item.needs_guides(garment)
  similar: Similar? = if needs_guides and counts_buyers { item.similar } else { none }
  charted: Int = item.charted else -1
  basis: Int = if similar is some(it) { it.position } else { charted }
  needs_buyers = 0 <= basis < garment.size_count and item.kept is none
  buyers: Tally? = if needs_buyers and counts_buyers { others_on(garment, ballot) } else { none }
  cut_short = not counts_buyers and (needs_buyers or needs_guides)

  choice = item.choose(similar, buyers) else {
    if cut_short {
      return put(edit out, start, `","status":"needs_measurements","cut_short":true},`)
    }

    return put(edit out, start, `","status":"needs_measurements","cut_short":false},`)
  }

  var at = put_choice(edit out, start, garment, choice)
  at = put_size(edit out, at, `","chart_size":"`, garment, charted)
  spec charted_text =
    choice_text(garment, choice) + field("chart_size", garment.sizes().get(charted))
  prove has_put(old out, out, start, at, charted_text)
  at = put_similar(edit out, at, garment, similar)
  prove has_put(old out, out, start, at, charted_text + similar_text(garment, similar))
  prove if is_ready {
    answer == Answer {
      status: status_at(garment, choice.position),
      size: garment.sizes().get(choice.position),
      evidence: choice.evidence,
      chart_size: garment.sizes().get(charted),
      similar_size: garment.sizes().get(similar?.position else -1),
      guides: similar?.guides,
      buyers,
      cut_short,
    }
  }

  put_last_fields(edit out, at, buyers, cut_short)
}

// Stock is only looked at once the size has been chosen, so it can't lead to a substitute.
inline fn put_choice(edit out: [u8], start: Int, garment: Garment, choice: Choice) -> Int {
  claim has_put(old out, out, start, result, choice_text(garment, choice))

  fits = Int(0 <= choice.position) & Int(choice.position < garment.size_count)
  (size, size_size) = garment.padded_size_name(fits * choice.position)
  status = fits + (fits & Int(garment.is_sold_out(fits * choice.position)))
  proof phrase_texts(choice.evidence)
  var at = put_phrase(edit out, start, status_phrases[status])
  at = put_start(edit out, at, size, fits * size_size)
  prove has_put(
    old out,
    out,
    start,
    at,
    field("status", status_at(garment, choice.position).name.bytes)
      + field("size", garment.sizes().get(choice.position)),
  )
  put_phrase(edit out, at, evidence_phrases[Int(choice.evidence)])
}

// Writes nothing for a position that's off the chart.
inline fn put_size(
  edit out: [u8],
  start: Int,
  label: [u8],
  garment: Garment,
  position: Int,
) -> Int {
  proved require 0 <= start <= out.size
  claim has_put(
    old out,
    out,
    start,
    result,
    if garment.sizes().get(position) is some(it) { label + it } else { [] },
  )

  if not (0 <= position < garment.size_count) { return start }
  (name, size) = garment.padded_size_name(position)
  at = put(edit out, start, label)
  put_start(edit out, at, name, size)
}

inline fn put_similar(edit out: [u8], start: Int, garment: Garment, similar: Similar?) -> Int {
  proved require 0 <= start <= out.size
  claim has_put(old out, out, start, result, similar_text(garment, similar))

  found = similar else return put(edit out, start, `"`)
  var at = put_size(edit out, start, `","similar_size":"`, garment, found.position)
  at = put(edit out, at, `","guides":`)
  put_count(edit out, at, found.guides)
}

inline fn put_last_fields(edit out: [u8], start: Int, buyers: Tally?, cut_short: Bool) -> Int {
  proved require buyers is none or not cut_short
  claim has_put(old out, out, start, result, last_fields(buyers, cut_short))

  tally = buyers else {
    if cut_short { return put(edit out, start, `,"cut_short":true},`) }
    return put(edit out, start, `,"cut_short":false},`)
  }

  var at = put(edit out, start, `,"buyers":{"small":`)
  at = put_count(edit out, at, u32(tally.small))
  at = put(edit out, at, `,"true_to_size":`)
  at = put_count(edit out, at, u32(tally.true_to_size))
  at = put(edit out, at, `,"large":`)
  at = put_count(edit out, at, u32(tally.large))
  put(edit out, at, `},"cut_short":false},`)
}
