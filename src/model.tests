// Compares a page's answer with a slow, plain reading of README.md's rules.
import ./buyers { Report }
import ./chart { Chart, Millimeters, Name }
import ./page
import ./protocol { Batch }
import ./shopper { Outcome, Purchase, Shopper }
import ./state { Groups, State }

// There are few values of each, so that purchases and buyers often coincide.
type Index = Int where 0 <= it <= 3
type Person = Int where 0 <= it <= 7
type Girth = Int where 0 <= it <= 13
type Age = unknown | new | just_recent | just_old

data Figure { chest: Girth, waist: Girth? }
data Bought { size: Index, outcome: Outcome, age: Age }
data Sale { buyer: Person, figure: Figure, bought: Bought }

const sizes: List<Name> = ["S", "M", "L", "XL"]
const chests = [(2, 3), (5, 6), (6, 9), (10, 12)]
const waists = [(1, 6), (1, 6), (7, 10), (11, 13)]

fn charted(figure: Figure) -> Int {
  waist = figure.waist else 0  // A waist that isn't given holds nothing back.
  if figure.chest < chests[0].0 and waist < waists[0].0 { return -1 }
  for size in 0..4 {
    if figure.chest <= chests[size].1 and waist <= waists[size].1 { return size }
  }

  4
}

// Returns how many sizes up the sale says to go.
fn vote(sale: Sale) -> Int? {
  given = charted(sale.figure)
  size = sale.bought.size
  if given < 0 or given > 3 { return none }
  match sale.bought.outcome {
    :kept => if size > given { 1 } else if size < given { -1 } else { 0 }
    :too_small if size >= given => 1
    :too_large if size <= given => -1
    else => none
  }
}

// Person 0 is the shopper.
fn agreed_shift(sales: [Sale]) -> Int? {
  var votes = Map<Int, Int>()
  for sale in sales {
    if sale.buyer != 0 and vote(sale) is some(shift) { votes[sale.buyer] = shift }
  }

  for shift in -1..=1 {
    if votes.size >= 5 and 2 * votes.count((_, other) => other == shift) > votes.size {
      return shift
    }
  }

  none
}

fn is_allowed(size: Int, history: [Bought]) -> Bool {
  not history.any(bought => bought.outcome is :too_small and size <= bought.size)
    and not history.any(bought => bought.outcome is :too_large and size >= bought.size)
}

// Returns the size and the evidence.
fn expected(figure: Figure, history: [Bought], shift: Int?) -> (Name?, Text) {
  recent = history.filter(bought => bought.age is not :just_old)
  lasting = history.filter(bought => bought.age is not :just_old or bought.outcome is :too_small)
  kept = recent.last_where(bought => bought.outcome is :kept and is_allowed(bought.size, lasting))
  if kept is some(bought) { return (sizes[bought.size], "kept") }

  var wanted = charted(figure), evidence = "chart"
  if 0 <= wanted <= 3 and shift is some(by_buyers) {
    wanted += by_buyers
    evidence = "buyers"
  }

  // An old return as too small only has a say if there would be a size without it.
  answer = nearest_to(wanted, evidence, recent)
  if answer.0 is none { answer } else { nearest_to(wanted, evidence, lasting) }
}

fn nearest_to(wanted: Int, evidence: Text, history: [Bought]) -> (Name?, Text) {
  if is_allowed(wanted, history) { return (sizes.get(wanted), evidence) }
  allowed = [-1, 0, 1, 2, 3, 4].filter(size => is_allowed(size, history))
  nearest = allowed.min_by(size => (size - wanted).abs()) else return (none, "returned")
  (sizes.get(nearest), "returned")
}

fn mm(girth: Int) -> Millimeters { 800 + 20 * girth }

fn Figure.body(self) -> Map<Name, Millimeters> {
  var body = Map<Name, Millimeters>()
  body["chest"] = mm(@chest)
  if @waist is some(waist) { body["waist"] = mm(waist) }
  body
}

fn Bought.purchase(self) -> Purchase {
  age_days: shopper.AgeDays? = match @age {
    :unknown => none
    :new => 0
    :just_recent => 730
    :just_old => 731
  }

  Purchase { garment: "coat", size: sizes[@size], outcome: @outcome, age_days }
}

// Five buyers begin with the same sale, so that there's often a majority.
test "a page agrees with the plain rules" (
  figure: Figure,
  history: List<Bought>,
  common: Sale,
  later: List<Sale>,
  sold_out: Index,
  has_time: Bool,
) {
  var state = State.new()
  state.set_chart("coat", Chart {
    sizes,
    fits_mm: Map.of_pairs([
      ("chest", chests.map(((least, most)) => (mm(least), mm(most)))),
      ("waist", waists.map(((least, most)) => (mm(least), mm(most)))),
    ]),
  })

  state.set_stock("coat", sizes[sold_out], true)
  sales = List.filled_by(5, i => Sale { ..common, buyer: i + 1 }) + later
  for sale in sales {
    _ = state.record(Report {
      buyer: "{sale.buyer}",
      body_mm: sale.figure.body(),
      purchase: buyers.Sale {
        garment: "coat",
        size: sizes[sale.bought.size],
        outcome: sale.bought.outcome,
      },
    })
  }

  asking = Shopper {
    id: "0",
    body_mm: figure.body(),
    history: history.map(bought => bought.purchase()),
  }

  items = page.answer(
    state,
    Groups(),
    Batch { deadline_ms: 1, shopper: asking, garments: ["coat"] },
    () => has_time,
  )

  (size, evidence) = expected(figure, history, if has_time { agreed_shift(sales) } else { none })
  status = if size is none {
    "no_size_fits"
  } else if size == sizes[sold_out] {
    "sold_out"
  } else {
    "suggested"
  }

  expect items.size == 1
  expect items[0].size == size
  expect items[0].evidence?.name == evidence
  expect items[0].status.name == status
}
