// Makes the same changes to the server's Shop and to the plain State.
import sim
import ./adviser { Adviser }
import ./buyers { Report, Sale }
import ./chart { Body, Chart, Name }
import ./draft { Bundle, Draft, Receipt, receipt_for }
import ./fixtures { any_chart, hasher, name_for, padded }
import ./output { Output }
import ./page
import ./protocol { Advice, Reply, Request, SetChart, SetGroup, SetStock }
import ./requests { Lines }
import ./shop { Shop }
import ./shopper { AgeDays, Outcome, Purchase, Shopper }
import ./spelling { spell }
import ./state { Groups, State, Unknown }

// There are few of each, so that changes and purchases often coincide.
const garment_count = 8
const buyer_count = 10

pub data Pair { fast: Shop = Shop(hasher), plain: State = State.new(), groups: Groups = Groups() }

pub fn bundle_of(changes: [Request]) -> Bundle {
  var bundle = Bundle {}
  for request in changes {
    :change(change) = bundle.lines.add_checked(request) else panic("that isn't a change")
    bundle.changes.push(change)
  }

  bundle
}

fn Pair.change_plain(edit self, change: Request) -> Receipt {
  {
    match change {
      :set_chart(it) => @plain.set_chart(it.garment, it.chart)
      :set_stock(it) => @plain.set_stock(it.garment, it.size, it.sold_out)
      :set_group(it) => @plain.set_group(edit @groups, it.garment, it.group)
      :report(it) => return receipt_for(@plain.record(it) else return :no_verdict)
      :advise(_) | :sign_in(_) => panic("that isn't a change")
    }
  } catch unknown {
    return if unknown is :garment { :unknown_garment } else { :unknown_size }
  }

  :ok
}

// Saves the changes in one record, as two bundles.
pub fn Pair.change(edit self, changes: [Request]) {
  var draft = Draft(hasher, :any)
  middle = changes.size / 2
  receipts =
    draft.add(@fast, bundle_of(changes[..middle])) + draft.add(@fast, bundle_of(changes[middle..]))
  expect receipts == changes.map(change => @change_plain(change))
  expect @fast.replay(draft.record)
}

// Rebuilds the shop from a checkpoint.
pub fn Pair.restart(edit self) {
  var rebuilt = Shop(hasher), next: Int? = 0
  while next is some(from) {
    (record, rest) = @fast.dump_some(from)
    expect rebuilt.replay(record)
    next = rest
  }

  @fast = rebuilt
}

pub fn Pair.compare(self, name: Name, buyer: Name) {
  (text, span) = padded(spell(name))
  number = @fast.catalog.names.find(text, span)
  expected = @plain.garment(name) else {
    expect number is none
    return
  }

  garment = @fast.catalog.garments[number else panic("a garment is missing")]
  expect garment.size_count == expected.chart.sizes.size
  for position, size in expected.chart.sizes {
    expect garment.size_name(position) == spell(size)
    expect garment.is_sold_out(position) == expected.sold_out.has(size)
  }

  expect (garment.group is not none) == @groups.has(name)
  if garment.group is some(group) {
    expect @fast.catalog.groups.spelling(group) == spell(@groups[name])
  }

  (buyer_text, id) = padded(spell(buyer))
  ballot = @fast.votes.ballot(buyer_text, id, hasher.hash(buyer_text, id))
  expect garment.tally(ballot.verdict_on(garment.edition)) == @plain.tally(name, expected, buyer)
}

pub fn Pair.compare_all(self) {
  for garment in 0..garment_count {
    for buyer in 0..=buyer_count { @compare(name_for(garment), name_for(buyer)) }
  }
}

// In these two, `has_time` returns true `turns` times.
pub fn Pair.fast_reply(self, edit worker: Adviser, asked: protocol.Batch, turns: Int) -> Text {
  var lines = Lines {}, out = Output {}, turns_left = turns
  :advise(batch) = lines.add_checked(:advise(asked)) else panic("that isn't a batch")
  worker.answer(@fast, lines, batch, edit out, () => {
    turns_left -= 1
    turns_left >= 0
  })

  adviser.finish_reply(edit out, false)
  out.bytes[..out.size].utf8_lossy()
}

pub fn Pair.plain_reply(self, batch: protocol.Batch, turns: Int) -> Text {
  var turns_left = turns
  items = page.answer(@plain, @groups, batch, () => {
    turns_left -= 1
    turns_left >= 0
  })

  Reply.advice(Advice { items, late: false }).line()
}

pub fn any_garment() -> Name { name_for(Sim.below(garment_count)) }
pub fn any_buyer() -> Name { name_for(Sim.below(buyer_count)) }

fn any_group() -> Name? {
  if Sim.below(6) == 0 { none } else { name_for(sim.one_of([0, 7, 7, 7])) }
}

pub fn any_body() -> Body {
  var body = Body()
  for _ in 0..Sim.below(6) {
    body[name_for(Sim.below(7))] = sim.one_of([5, 895, 900, 905, 915, 925, 950])
  }

  body
}

fn any_sale() -> Sale {
  Sale { garment: any_garment(), size: name_for(Sim.below(8)), outcome: sim.one_of(Outcome.all) }
}

fn any_age() -> AgeDays? {
  if Sim.below(2) == 0 { none } else { sim.one_of([0, 30, 730, 731, 900, 36_500]) }
}

pub fn any_purchase() -> Purchase {
  Sale { garment, size, outcome } = any_sale()
  Purchase { garment, size, outcome, age_days: any_age() }
}

// Buyers often agree with the one before, so that there are majorities.
pub fn any_changes(charts: [Chart]) -> List<Request> {
  var changes = List<Request>()
  for _ in 0..Sim.below(19) {
    purchase = any_sale()
    match Sim.below(6) {
      0 => changes.push(:set_chart(SetChart {
        garment: purchase.garment,
        chart: sim.one_of(charts),
      }))
      1 => changes.push(:set_stock(SetStock {
        garment: purchase.garment,
        size: purchase.size,
        sold_out: Sim.below(4) > 0,
      }))
      2 => changes.push(:set_group(SetGroup { garment: purchase.garment, group: any_group() }))
      else => {
        body_mm = any_body()
        for _ in 0..Sim.below(12) {
          changes.push(:report(Report { buyer: any_buyer(), body_mm, purchase }))
        }
      }
    }
  }

  changes
}

// Returns a pair that has been through some changes and restarts.
pub fn any_pair() -> Pair {
  charts = List.filled_by(3, _ => any_chart(sim.one_of([1, 4, 5, 6, 20]), 1 + Sim.below(5)))
  var pair = Pair {}
  pair.change(List.filled_by(5, i => :set_chart(SetChart {
    garment: name_for(i),
    chart: charts[i % 3],
  })))

  for _ in 0..Sim.below(6) {
    pair.change(any_changes(charts))
    if Sim.below(4) == 0 { pair.restart() }
  }

  pair
}

// That's enough for a group to have more kept garments than can be guides.
const top_count = 20

// Most of its garments are grouped, and many have a majority.
pub fn any_tops() -> Pair {
  charts = List.filled_by(5, _ => any_chart(sim.one_of([1, 4, 6, 8, 20]), 1 + Sim.below(5)))
  var pair = Pair {}, changes = List<Request>()
  for i in 0..top_count {
    garment = name_for(i)
    chart = sim.one_of(charts)
    changes.push(:set_chart(SetChart { garment, chart }))
    changes.push(:set_group(SetGroup { garment, group: any_group() }))

    charted = Sim.below(chart.sizes.size)
    body_mm = Map.of_pairs(chart.fits_mm.map((name, ranges) => (name, ranges[charted].1)))
    purchase = Sale { garment, size: sim.one_of(chart.sizes), outcome: :kept }
    for buyer in 0..sim.one_of([0, 5, 6]) {
      changes.push(:report(Report { buyer: name_for(buyer), body_mm, purchase }))
    }
  }

  pair.change(changes + any_changes(charts))
  if Sim.below(4) == 0 { pair.restart() }
  pair
}

// A shopper who kept most of the tops that they bought.
pub fn any_regular() -> Shopper {
  history = List.filled_by(sim.one_of([1, 5, 30, 64, 65, 130]), _ => Purchase {
    garment: name_for(Sim.below(top_count - 3)),
    size: name_for(Sim.below(8)),
    outcome: if Sim.below(4) > 0 { :kept } else { sim.one_of(Outcome.all) },
    age_days: any_age(),
  })

  Shopper { id: any_buyer(), body_mm: any_body(), history }
}
