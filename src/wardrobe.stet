// Finds a shopper's size from the garments of the same group that they kept. It's proved to find
// what guides.stet defines.
//
// A long history takes longer to read than is left for a reply, so the work comes in short steps,
// and the caller looks at the time between them.
import ./advice { max_guides }
import ./answers { others_on }
import ./catalog { Catalog }
import ./garment { Garment }
import ./guides { Guide, Kept, Length, Similar }
import ./requests { Purchase }
import ./votes { Ballot }

const purchases_per_step = 64

// What a garment's returns leave of its sizes, as in `answers.Own`.
data Limits { low: Int = -1, high: Int, has_unknown_return: Bool = false }

// What one batch's history says about grouped garments, whether or not they're on the page.
pub type Wardrobe {
  pub readonly read_count: Size = 0,
  limits: Map<Int, Limits> = Map(),       // by garment
  kept: Map<u32, List<Kept>> = Map(),     // by group, oldest first
  guides: Map<u32, List<Guide>> = Map(),  // for the groups that have been asked about
}

pub inline fn Wardrobe.new() -> Wardrobe { Wardrobe {} }

pub fn Wardrobe.read_some(edit self, catalog: Catalog, text: [u8], history: [Purchase]) {
  end = min(@read_count + purchases_per_step, history.size)
  while @read_count < end {
    @note(catalog, text, history[@read_count])
    @read_count += 1
  }
}

inline fn Wardrobe.note(edit self, catalog: Catalog, text: [u8], purchase: Purchase) {
  number = catalog.names.find(text, purchase.garment) else return
  garment = catalog.garments[number]
  group = garment.group else return
  edit limits = @limits.get_or_insert(number, Limits { high: garment.size_count })
  match (purchase.outcome, garment.find_size(text, purchase.size)) {
    (:too_small, some(position)) => limits.low = max(limits.low, position + 1)
    (:too_large, some(position)) => limits.high = min(limits.high, position - 1)
    (:too_small | :too_large, none) => limits.has_unknown_return = true
    (:kept, some(position)) =>
      @kept.get_or_insert(group, []).push(Kept { garment: number, position })
    (:kept, none) | (:other_return, _) => {}
  }
}

// The whole history has to have been read. `worn` is only room to work in.
pub fn Wardrobe.similar(
  edit self,
  garments: [Garment],
  garment: Garment,
  ballot: Ballot,
  body: [u16],
  edit worn: List<u16>,
) -> Similar? {
  group = try garment.group
  kept = try @kept.get(group)
  if not @guides.has(group) {
    @guides[group] = latest_kept(kept, @limits)
      .map(it => guide_from(garments[it.garment], it.position, ballot, body))
  }

  worn.grow_to(body.size, 0)
  compare(garment, @guides[group], body, edit worn)
}

// A return rules a size out even if it came after that was kept.
fn latest_kept(kept: [Kept], limits: Map<Int, Limits>) -> List<Kept> {
  var latest = List<Kept>()
  for it in reverse kept {
    if latest.size == max_guides or latest.any(later => later.garment == it.garment) { continue }
    own = limits[it.garment]
    if not own.has_unknown_return and own.low <= it.position <= own.high { latest.push(it) }
  }

  latest
}

simd fn guide_from(garment: Garment, kept: Int, ballot: Ballot, body: [u16]) -> Guide {
  shift = others_on(garment, ballot)?.majority()?.shift else 0
  position = if 0 <= kept - shift < garment.size_count { kept - shift } else { kept }
  is_chart_size = garment.position_for(body) == position
  List.filled_by(garment.measure_count, row => {
    measure = garment.measure(row)
    is_own = is_chart_size and body[measure] != 0
    Length { measure, mm: if is_own { body[measure] } else { garment.middle(row, position) } }
  })
}

// Only the chart's own measurements are set in `worn`, since no others are read.
simd fn compare(garment: Garment, given: [Guide], body: [u16], edit worn: [u16]) -> Similar? {
  count = given.count(guide => guide.any(length => garment.has_measure(length.measure)))
  if count == 0 { return none }

  for row in 0..Int(garment.measure_count) {
    measure = garment.measure(row)
    worn[measure] = mean_of(given, measure) else body[measure]
  }

  Similar { position: i16(try garment.position_for(worn)), guides: u8(count) }
}

inline fn mean_of(given: [Guide], measure: Int) -> u16? {
  var total = 0, count = 0
  for guide in given {
    length = guide.first_where(it => it.measure == measure) else continue
    total += length.mm
    count += 1
  }

  if count == 0 { none } else { u16(total / count) }
}
