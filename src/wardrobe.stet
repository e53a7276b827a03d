// Finds a shopper's size from the garments of the same group that they kept. It's proved to find
// what guides.stet defines.
//
// A long history takes longer to read than is left for a reply, so the work comes in short steps,
// and the caller looks at the time between them.
part proofs/wardrobe

import ./adviser { history_of }
import ./answers { Bought, Question, recent }
import ./catalog { Catalog }
import ./garment { Garment }
import ./guides { Guide, Kept, Length, Similar }
import ./requests { Purchase }
import ./shop { others_on }
import ./votes { Ballot }

const max_guides = 8

const purchases_per_step = 64

// What a garment's returns leave of its sizes, as in `answers.Own`.
data Limits { low: Int = -1, high: Int, has_unknown_return: Bool = false }

// Some guides, and the kept size that each goes by.
data Chosen { kept: List<Kept>, given: List<Guide> }

// What one batch's recent purchases say about grouped garments, whether or not they're on the page.
pub type Wardrobe {
  pub readonly read_count: Size = 0,
  limits: Map<Int, Limits> = Map(),    // by garment
  kept: Map<u32, List<Kept>> = Map(),  // by group, oldest first
  guides: Map<u32, Chosen> = Map(),    // for the groups that have been asked about
}

pub inline fn Wardrobe.new() -> Wardrobe { Wardrobe {} }

pub fn Wardrobe.read_some(
  edit self,
  catalog: Catalog,
  text: [u8],
  history: [Purchase],
  question: ProofOnly<Question>,
) {
  proved require @is_for(question) and identical(catalog, question.catalog)
  proved require history_of(text, history) == question.history
  claim @is_for(question)

  end = min(@read_count + purchases_per_step, history.size)
  while @read_count < end {
    purchase = history[@read_count]
    if not purchase.is_old() {
      @note(catalog, text, purchase, proof_only(recent(question.history[..@read_count + 1])))
    }

    @read_count += 1
  }
}

inline fn Wardrobe.note(
  edit self,
  catalog: Catalog,
  text: [u8],
  purchase: Purchase,
  so_far: ProofOnly<List<Bought>>,
) {
  proved require so_far.last() == Bought {
    garment: purchase.garment.within(text),
    size: purchase.size.within(text),
    outcome: purchase.outcome,
    is_old: false,
  }

  proved require has_kept(@kept, catalog, so_far[..so_far.size - 1])
  proved require has_limits(@limits, catalog, so_far[..so_far.size - 1])
  claim has_kept(@kept, catalog, so_far)
  claim has_limits(@limits, catalog, so_far)

  number = catalog.names.find(text, purchase.garment) else return
  garment = catalog.garments[number]
  group = garment.group else return
  edit limits = @limits.get_or_insert(number, Limits { high: garment.size_count })
  match (purchase.outcome, garment.find_size(text, purchase.size)) {
    (:too_small, some(position)) => limits.low = max(limits.low, position + 1)
    (:too_large, some(position)) => limits.high = min(limits.high, position - 1)
    (:too_small | :too_large, none) => limits.has_unknown_return = true
    (:kept, some(position)) =>
      @kept.get_or_insert(group, []).push(Kept { garment: number, position })
    (:kept, none) | (:other_return, _) => {}
  }
}

// The whole history has to have been read. `worn` is only room to work in.
pub fn Wardrobe.similar(
  edit self,
  garments: [Garment],
  number: Int,
  ballot: Ballot,
  body: [u16],
  edit worn: List<u16>,
  question: ProofOnly<Question>,
) -> Similar? {
  proved require @is_for(question) and @read_count >= question.history.size
  proved require identical(garments, question.catalog.garments)
    and identical(ballot, question.ballot)
    and body == question.body
  claim result == guides.similar_for(question, garments[number], number)
  claim @is_for(question)

  prove question.history[..@read_count] == question.history
  garment = garments[number]
  group = try garment.group
  kept = try @kept.get(group)
  if not @guides.has(group) {
    latest = latest_kept(kept, @limits, none, question)
    @guides[group] = Chosen { given: guides_from(garments, latest, ballot, body), kept: latest }
  }

  worn.grow_to(body.size, 0)
  chosen = @guides[group]
  proof leaving_out_another(
    guides.fitting(kept, question.catalog, recent(question.history)),
    number,
  )
  if not chosen.kept.any(it => it.garment == number) {
    return compare(garment, chosen.given, body, edit worn[..body.size])
  }

  // An old return has ruled out this garment's kept size, which still guides the rest of its group.
  others = guides_from(garments, latest_kept(kept, @limits, number, question), ballot, body)
  compare(garment, others, body, edit worn[..body.size])
}

// A return rules a size out even if it came after that was kept.
fn latest_kept(
  kept: [Kept],
  limits: Map<Int, Limits>,
  left_out: Int?,
  question: ProofOnly<Question>,
) -> List<Kept> {
  spec history = recent(question.history)
  proved require has_limits(limits, question.catalog, history)
  proved require every it in kept { it.is_grouped(question.catalog) }
  claim result
    == guides.latest(guides.apart_from(guides.fitting(kept, question.catalog, history), left_out))

  var latest = List<Kept>()
  for at, it in reverse kept {
    invariant latest == guides.latest(
      guides.apart_from(guides.fitting(kept[at..], question.catalog, history), left_out)
    )

    if latest.size == max_guides or latest.any(later => later.garment == it.garment) { continue }
    if left_out == it.garment { continue }
    own = limits[it.garment]
    if not own.has_unknown_return and own.low <= it.position <= own.high { latest.push(it) }
  }

  latest
}

fn guides_from(garments: [Garment], kept: [Kept], ballot: Ballot, body: [u16]) -> List<Guide> {
  claim result == guides.given_by_each(garments, kept, ballot, body)

  kept.map(it => guide_from(garments[it.garment], it.position, ballot, body))
}

simd fn guide_from(garment: Garment, kept: Int, ballot: Ballot, body: [u16]) -> Guide {
  claim result == guides.given_by(garment, kept, ballot, body)

  shift = others_on(garment, ballot)?.majority()?.shift else 0
  position = if 0 <= kept - shift < garment.size_count { kept - shift } else { kept }
  is_chart_size = garment.position_for(body) == position
  List.filled_by(garment.measure_count, row => {
    measure = garment.measure(row)
    is_own = is_chart_size and body[measure] != 0
    Length { measure, mm: if is_own { body[measure] } else { garment.middle(row, position) } }
  })
}

// Only the chart's own measurements are set in `worn`, since no others are read.
simd fn compare(garment: Garment, given: [Guide], body: [u16], edit worn: [u16]) -> Similar? {
  proved require worn.size == body.size
  claim result == guides.similar_from(garment, given, body)

  count = given.count(guide => guide.any(length => garment.has_measure(length.measure)))
  if count == 0 { return none }

  spec whole = guides.worn_body(given, body)
  for row in 0..Int(garment.measure_count) {
    invariant garment.reads_alike(worn, whole, row)

    measure = garment.measure(row)
    worn[measure] = mean_of(given, measure) else body[measure]
  }

  proof garment.only_its_measures_count(worn, whole)
  Similar { position: i16(try garment.position_for(worn)), guides: u8(count) }
}

inline fn mean_of(given: [Guide], measure: Int) -> u16? {
  claim result == guides.worn_length(given, measure)

  var total = 0, count = 0
  for done, guide in given {
    invariant total == given[..done].sum(it => Int(guides.length_in(it, measure) else 0))

    length = guide.first_where(it => it.measure == measure) else continue
    total += length.mm
    count += 1
  }

  if count == 0 { none } else { u16(total / count) }
}
