// What a shopper's similar garments have to say, as part of the reply that answers.stet defines.
// Only the types are compiled. Garments, groups and measurements go by their numbers.
import ./answers { Bought, Question, own_of, recent }
import ./catalog { Catalog }
import ./garment { Garment }
import ./shop { others_on }
import ./votes { Ballot }

pub data Kept { garment: Int, position: Int }
pub data Length { measure: Int, mm: u16 }

// What a guide gives for each measurement on its chart.
pub type Guide = List<Length>

// Where the worn measurements put the shopper, and how many guides gave any that the chart has.
pub data Similar { position: i16, guides: u8 }

pub spec fn Kept.is_grouped(self, catalog: Catalog) -> Bool {
  @garment < catalog.names.all.size and catalog.garments.get(@garment)?.group is not none
}

// The sizes that were kept of a group's garments and are on their charts, oldest first.
pub spec fn kept_in(catalog: Catalog, history: [Bought], group: u32) -> [Kept] {
  claim every it in result {
    it.is_grouped(catalog) and catalog.garments[it.garment].group == group
  }

  last = history.last() else return []
  before = kept_in(catalog, history[..history.size - 1], group)
  number = catalog.names.all.find(last.garment) else return before
  garment = catalog.garments.get(number) else return before
  position = garment.sizes().find(last.size) else return before
  if last.outcome is not :kept or garment.group != group { return before }
  before + [Kept { garment: number, position }]
}

// No return rules the size out, or leaves that unknown.
pub spec fn Kept.still_fits(self, catalog: Catalog, history: [Bought]) -> Bool {
  name = catalog.names.all.get(@garment) else return false
  garment = catalog.garments.get(@garment) else return false
  own = own_of(name, garment.sizes(), history)
  not own.has_unknown_return and own.low <= @position <= own.high
}

pub spec fn fitting(kept: [Kept], catalog: Catalog, history: [Bought]) -> [Kept] {
  kept.filter(it => it.still_fits(catalog, history))
}

// The last size of each of the last eight garments, latest first.
pub spec fn latest(kept: [Kept]) -> [Kept] {
  claim result.size <= 8 and every it in result { kept.has(it) }
  claim every j in 0..result.size {
    every i in 0..j { result[i].garment != result[j].garment }
  }

  claim result.size == 8 or every it in kept { result.any(guide => guide.garment == it.garment) }

  first = kept.first() else return []
  later = latest(kept[1..])
  if later.size == 8 or later.any(it => it.garment == first.garment) {
    later
  } else {
    later + [first]
  }
}

pub spec fn apart_from(kept: [Kept], garment: Int?) -> [Kept] {
  kept.filter(it => garment != it.garment)
}

// The guides for the garment `asked`, which is never one of them.
pub spec fn chosen(catalog: Catalog, history: [Bought], group: u32, asked: Int?) -> [Kept] {
  latest(apart_from(fitting(kept_in(catalog, history, group), catalog, history), asked))
}

pub spec fn given_by(garment: Garment, kept: Int, ballot: Ballot, body: [u16]) -> [Length] {
  moved = kept - (others_on(garment, ballot)?.majority()?.shift else 0)
  position = if 0 <= moved < garment.size_count { moved } else { kept }
  range_list(0, garment.measure_count).map(row => {
    measure = garment.measure_at(row)
    own = body.get(measure) else 0
    is_own = garment.charted(body) == position and own != 0
    Length { measure, mm: if is_own { own } else { garment.middle_at(row, position) } }
  })
}

pub spec fn given_by_each(
  garments: [Garment],
  kept: [Kept],
  ballot: Ballot,
  body: [u16],
) -> [[Length]] {
  kept.map(it => if garments.get(it.garment) is some(garment) {
    given_by(garment, it.position, ballot, body)
  } else {
    []
  })
}

// Old purchases have no part in this, whatever their outcome.
pub spec fn of_group(question: Question, group: u32, asked: Int?) -> [[Length]] {
  kept = chosen(question.catalog, recent(question.history), group, asked)
  given_by_each(question.catalog.garments, kept, question.ballot, question.body)
}

pub spec fn length_in(guide: [Length], measure: Int) -> u16? {
  guide[try guide.find_where(it => it.measure == measure)].mm
}

pub spec fn worn_length(given: [[Length]], measure: Int) -> u16? {
  count = given.count(guide => length_in(guide, measure) is not none)
  if count == 0 { return none }
  u16.of(given.sum(guide => Int(length_in(guide, measure) else 0)) / count)
}

// The worn measurements, with the shopper's own for the rest.
pub spec fn worn_body(given: [[Length]], body: [u16]) -> [u16] {
  range_list(0, body.size).map(measure => worn_length(given, measure) else body.get(measure) else 0)
}

pub spec fn similar_from(garment: Garment, given: [[Length]], body: [u16]) -> Similar? {
  count = given.count(guide => guide.any(length => garment.has_row_for(length.measure)))
  if count == 0 { return none }
  Similar { position: i16(try garment.charted(worn_body(given, body))), guides: try u8.of(count) }
}

pub spec fn similar_for(question: Question, garment: Garment, number: Int) -> Similar? {
  opaque

  claim if result is some(it) {
    garment.group is not none and -1 <= it.position <= garment.size_count
  }

  similar_from(garment, of_group(question, try garment.group, number), question.body)
}
