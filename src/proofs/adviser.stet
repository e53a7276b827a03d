// How the adviser's items stand for the values in answers.stet, and lemmas about that.
part of adviser

spec fn names_of(items: [Item], text: [u8]) -> [[u8]] { items.map(item => item.name.within(text)) }

spec fn Item.position(self) -> Int? {
  if @charted is some(position) { Int(position) } else { none }
}

spec fn Item.kept_position(self) -> Int? {
  if @kept is some(position) { Int(position) } else { none }
}

spec fn Item.has_read(self, own: Own) -> Bool {
  @low == own.low
    and @high == own.high
    and @has_unknown_return == own.has_unknown_return
    and @kept_position() == answers.last_between(own.kept, own.low, own.high)
}

// The item has all that its answer needs.
spec fn Item.is_ready(self, text: [u8], question: Question) -> Bool {
  name = @name.within(text)
  number = @number else return question.catalog.names.all.find(name) is none
  garment = question.catalog.garments.get(number) else return false
  question.catalog.names.all.find(name) == Int(number)
    and @position() == garment.charted(question.body)
    and @has_read(answers.own_of(name, garment.sizes(), question.history))
}

spec fn facts_for(item: Item, garment: Garment, ballot: Ballot) -> answers.Facts {
  answers.Facts {
    sizes: garment.sizes(),
    sold_out: garment.stock(),
    charted: item.position(),
    tally: others_on(garment, ballot),
  }
}

spec fn status_at(garment: Garment, position: Int) -> advice.Status {
  is_sold_out = garment.stock().get(position) else return :no_size_fits
  if is_sold_out { :sold_out } else { :suggested }
}

spec fn choice_text(garment: Garment, choice: Choice) -> [u8] {
  field("status", status_at(garment, choice.position).name.bytes)
    + field("size", garment.sizes().get(choice.position))
    + field("evidence", choice.evidence.name.bytes)
}

proof fn plain_texts() {
  claim Answer { status: :unknown_garment }.text()
    == `","status":"unknown_garment","cut_short":false},`
  claim Answer { status: :unknown_returned_size }.text()
    == `","status":"unknown_returned_size","cut_short":false},`
  claim Answer { status: :needs_measurements }.text()
    == `","status":"needs_measurements","cut_short":false},`
}

proof fn phrase_texts(evidence: Evidence) {
  claim status_phrases[0].text() == field("status", "no_size_fits".bytes)
  claim status_phrases[1].text() == field("status", "suggested".bytes) + `","size":"`.bytes
  claim status_phrases[2].text() == field("status", "sold_out".bytes) + `","size":"`.bytes
  claim evidence_phrases[Int(evidence)].text() == field("evidence", evidence.name.bytes)
}
