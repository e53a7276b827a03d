// How the adviser's items stand for the values in answers.stet, and lemmas about that.
part of adviser

spec fn names_of(items: [Item], text: [u8]) -> [[u8]] { items.map(item => item.name.within(text)) }

spec fn Item.position(self) -> Int? {
  if @charted is some(position) { Int(position) } else { none }
}

spec fn Item.kept_position(self) -> Int? {
  if @kept is some(position) { Int(position) } else { none }
}

spec fn Item.has_read(self, own: Own) -> Bool {
  @low == own.low
    and @high == own.high
    and @floor == own.floor
    and @has_unknown_return == own.has_unknown_return
    and @kept_position() == own.kept_size()
}

spec fn entries(slots: [u16]) -> [Int] { slots.map(entry => Int(entry)) }

spec fn homes(items: [Item], size: Size) -> [Int] {
  items.map(item => home_for(item.hash >> 40, size))
}

spec fn Item.is_hashed(self, text: [u8], hasher: Hasher) -> Bool {
  @name.is_in(text) and @hash == hasher.hash_of(@name.within(text))
}

// The slots are a hash table of the items, whose names are all different.
spec fn is_indexed(slots: [u16], items: [Item], text: [u8], hasher: Hasher) -> Bool {
  slots.size <= Size.largest()
    and is_table(entries(slots), homes(items, slots.size))
    and (every item in items { item.is_hashed(text, hasher) })
    and every j in 0..items.size {
      every i in 0..j { items[i].name.within(text) != items[j].name.within(text) }
    }
}

proof fn adding_keeps_index(
  slots: [u16],
  items: [Item],
  text: [u8],
  hasher: Hasher,
  new: Item,
  slot: Int,
  number: u16,
) {
  require is_indexed(slots, items, text, hasher) and new.is_hashed(text, hasher)
  require every item in items { item.name.within(text) != new.name.within(text) }
  require 0 <= slot < slots.size and slots[slot] == 0 and number == items.size + 1
  require has_no_gap(entries(slots), home_for(new.hash >> 40, slots.size), slot)
  claim is_indexed(slots.with_item_at(slot, number), items + [new], text, hasher)

  spec home = home_for(new.hash >> 40, slots.size)
  probing.adding_keeps_table(entries(slots), homes(items, slots.size), home, slot)
}

proof fn likeness_keeps_index(
  slots: [u16],
  before: [Item],
  after: [Item],
  text: [u8],
  hasher: Hasher,
) {
  require is_indexed(slots, before, text, hasher) and after.size == before.size
  require every index, item in after {
    item.hash == before[index].hash and item.name == before[index].name
  }

  claim is_indexed(slots, after, text, hasher)
}

spec fn Item.has_number(self, before: Item, text: [u8], catalog: Catalog) -> Bool {
  found = catalog.names.all.find(@name.within(text))
  self == Item { ..before, number: @number } and match @number {
    some(number) => found == Int(number) and number < catalog.garments.size
    none => found is none
  }
}

spec fn Item.has_compared(self, before: Item, text: [u8], catalog: Catalog, body: [u16]) -> Bool {
  Item { ..self, charted: before.charted, high: before.high }.has_number(before, text, catalog)
    and if @number is some(number) {
      @position() == catalog.garments[number].charted(body)
        and @high == catalog.garments[number].size_count
    }
}

// They differ only in what the history says.
spec fn Item.is_like(self, other: Item) -> Bool {
  @hash == other.hash
    and @name == other.name
    and @number == other.number
    and @charted == other.charted
}

spec fn Item.own(self, text: [u8], catalog: Catalog, history: [Bought]) -> Own? {
  garment = try catalog.garments.get(try @number)
  answers.own_of(@name.within(text), garment.sizes(), history)
}

spec fn kept_for(kept: [(u16, u8)], index: Int) -> [Int] {
  (item, position) = kept.last() else return []
  before = kept_for(kept[..kept.size - 1], index)
  if item == index { before + [Int(position)] } else { before }
}

spec fn Item.with_kept(self, kept: [Int]) -> Own {
  Own { low: @low, high: @high, floor: @floor, has_unknown_return: @has_unknown_return, kept }
}

// The item has this history's returns, and `kept` has its kept sizes.
spec fn Item.has_noted(self, kept: [Int], text: [u8], catalog: Catalog, history: [Bought]) -> Bool {
  @kept is none and if @own(text, catalog, history) is some(own) { own == @with_kept(kept) }
}

// The item has all that its answer needs.
spec fn Item.is_ready(self, text: [u8], catalog: Catalog, body: [u16], history: [Bought]) -> Bool {
  name = @name.within(text)
  number = @number else return catalog.names.all.find(name) is none
  garment = catalog.garments.get(number) else return false
  catalog.names.all.find(name) == Int(number)
    and @position() == garment.charted(body)
    and @has_read(answers.own_of(name, garment.sizes(), history))
}

spec fn Item.is_ready_for(self, text: [u8], question: Question) -> Bool {
  @is_ready(text, question.catalog, question.body, question.history)
}

// It also has what's only needed if there's time.
spec fn Item.has_similar(self, question: Question) -> Bool {
  number = @number else return true
  garment = question.catalog.garments.get(number) else return true
  not @needs_guides(garment) or @similar == guides.similar_for(question, garment, number)
}

spec fn facts_for(
  item: Item,
  garment: Garment,
  ballot: Ballot,
  similar: Similar?,
) -> answers.Facts {
  answers.Facts {
    sizes: garment.sizes(),
    sold_out: garment.stock(),
    charted: item.position(),
    tally: others_on(garment, ballot),
    is_grouped: garment.group is not none,
    similar,
  }
}

spec fn status_at(garment: Garment, position: Int) -> Status {
  is_sold_out = garment.stock().get(position) else return :no_size_fits
  if is_sold_out { :sold_out } else { :suggested }
}

spec fn choice_text(garment: Garment, choice: Choice) -> [u8] {
  field("status", status_at(garment, choice.position).name.bytes)
    + field("size", garment.sizes().get(choice.position))
    + field("evidence", choice.evidence.name.bytes)
}

spec fn similar_text(garment: Garment, similar: Similar?) -> [u8] {
  field("similar_size", garment.sizes().get(similar?.position else -1))
    + guides_field(similar?.guides)
}

proof fn plain_texts() {
  claim Answer { status: :unknown_garment }.text()
    == `","status":"unknown_garment","cut_short":false},`
  claim Answer { status: :unknown_returned_size }.text()
    == `","status":"unknown_returned_size","cut_short":false},`
  claim Answer { status: :needs_measurements }.text()
    == `","status":"needs_measurements","cut_short":false},`
  claim Answer { status: :needs_measurements, cut_short: true }.text()
    == `","status":"needs_measurements","cut_short":true},`
}

proof fn phrase_texts(evidence: Evidence) {
  claim status_phrases[0].text() == field("status", "no_size_fits".bytes)
  claim status_phrases[1].text() == field("status", "suggested".bytes) + `","size":"`.bytes
  claim status_phrases[2].text() == field("status", "sold_out".bytes) + `","size":"`.bytes
  claim evidence_phrases[Int(evidence)].text() == field("evidence", evidence.name.bytes)
}

proof fn items_join(
  question: Question,
  names: [[u8]],
  from: Int,
  middle: Int,
  end: Int,
  has_time: Bool,
) {
  require 0 <= from <= middle <= end <= names.size
  claim question.items(names[from..end], has_time)
    == question.items(names[from..middle], has_time) + question.items(names[middle..end], has_time)
}
