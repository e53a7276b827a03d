// Checks the seller's changes, and turns them into one record for the journal.
import ./buyers { Verdict, verdict_of }
import ./catalog { Catalog, Figure }
import ./garment { Garment }
import ./names { Hasher }
import ./record
import ./requests { Change, Lines, Report, SetChart, SetStock }
import ./shop { Shop }
import ./spelling { Span }
import ./votes { max_editions }

// Changes that came one after another on a connection.
pub data Bundle { lines: Lines = Lines {}, changes: List<Change> = [] }

// What became of a change.
pub type Receipt =
  | ok
  | no_verdict
  | small
  | true_to_size
  | large
  | unknown_garment
  | unknown_size
  | unsaved

pub table receipt_for(verdict: Verdict) -> Receipt {
  :small        => :small
  :true_to_size => :true_to_size
  :large        => :large
}

// Which edits can be saved. A change that needs any other is `unsaved`.
pub type Room = any | stock_only | nothing

// The shop doesn't change until `record` is on disk, so the charts that it sets are kept in
// `charts` for the changes that follow them.
pub type Draft {
  pub record: List<u8> = record.empty(),
  room: Room,
  charts: Catalog,
  numbers: List<Int> = [],  // For each garment in `charts`, its number in the shop.
  added_count: Size = 0,    // How many of those the shop doesn't have yet.
  edition_count: Size = 0,
  figure: Figure = Figure(),
}

pub fn Draft.new(hasher: Hasher, room: Room) -> Draft { Draft { room, charts: Catalog(hasher) } }

pub fn Draft.is_empty(self) -> Bool {
  claim result == (@record.size == record.empty().size)

  @record.size == record.first_edit
}

inline fn garment_of(change: Change) -> Span {
  match change {
    :report(report) => report.purchase.garment
    :set_stock(stock) => stock.garment
    :set_chart(chart) => chart.garment
    :set_group(grouping) => grouping.garment
  }
}

// Each pass fetches what the next one reads, so that the waits for memory overlap.
inline fn look_up(catalog: Catalog, text: [u8], changes: [Change]) -> List<Int?> {
  hashes = changes.map(change => catalog.names.hasher.hash(text, garment_of(change)))
  for hash in hashes { catalog.names.prefetch(hash) }
  for hash in hashes { catalog.garments.prefetch(catalog.names.guess(hash)) }
  List.filled_by(changes.size, i => {
    number = try catalog.names.find_hashed(text, garment_of(changes[i]), hashes[i])
    catalog.garments[number].prefetch()
    number
  })
}

spec fn is_other_return(change: Change) -> Bool {
  change is :report(report) and report.purchase.outcome is :other_return
}

// Returns a receipt for each change, which holds once the record is on disk.
pub simd fn Draft.add(edit self, shop: Shop, bundle: Bundle) -> List<Receipt> {
  claim result.size == bundle.changes.size
  claim if every change in bundle.changes { is_other_return(change) } { @record == old @record }
  claim if old @room is :nothing { @record == old @record }
  claim never uses Draft.act_on except [Draft.add_change]

  numbers = look_up(shop.catalog, bundle.lines.text, bundle.changes)
  var receipts = List<Receipt>()
  receipts.reserve(bundle.changes.size)
  for i, change in bundle.changes {
    receipts.push(@add_change(shop, bundle.lines, change, numbers[i]))
  }

  receipts
}

// `in_shop` is the garment's number, if the shop has it.
inline fn Draft.add_change(
  edit self,
  shop: Shop,
  lines: Lines,
  change: Change,
  in_shop: Int?,
) -> Receipt {
  // A return for another reason has no verdict, and leaves nothing for the journal or later
  // changes.
  claim if is_other_return(change) {
    result is :no_verdict | :unknown_garment | :unknown_size
      and identical(self, Draft { ..old self, figure: @figure })
  }

  // A verdict or a change of stock is only confirmed if it's in the record, which loses nothing.
  claim if result is :small | :true_to_size | :large {
    any record.put_vote(verdict: verdict) returned _ { result == receipt_for(verdict) }
  }

  claim if change is :set_stock(stock) and result is :ok {
    last Garment.find_size(name: stock.size) returned some(position)
      and record.put_stock(position: position, is_sold_out: stock.sold_out) called
  }

  // So is a group.
  claim if change is :set_group(grouping) and result is :ok {
    record.put_group(group: grouping.group?.within(lines.text)) called
  }

  // So is a chart, unless the garment has that one already.
  claim if change is :set_chart(chart) and result is :ok {
    packed = chart.chart.within(lines.packed_charts)
    record.put_chart(garment: chart.garment.within(lines.text), packed: packed) called
      or any Garment.packed_chart returned present { present == packed }
  }

  claim (old @record).is_prefix_of(@record) and @room == old @room
  claim if old @room is :nothing {
    @record == old @record
      and result is not :small | :true_to_size | :large
      and not (change is :set_stock(_) | :set_group(_) and result is :ok)
  }

  drafted: Int? = if @numbers.is_empty() {
    none
  } else {
    @charts.names.find(lines.text, garment_of(change))
  }

  finding = if drafted is some(own) {
    examine(@charts, own, lines, change, edit @figure)
  } else if in_shop is some(number) {
    examine(shop.catalog, number, lines, change, edit @figure)
  } else if change is :set_chart(chart) {
    Finding.new_chart(chart)
  } else {
    Finding.settled(:unknown_garment)
  }

  @act_on(finding, shop, lines, if drafted is some(own) { @numbers[own] } else { in_shop })
}

// What a change comes to. One that's `settled` needs no edit.
type Finding =
  | settled(Receipt)
  | vote(Span, Verdict)
  | stock(Int, Bool)
  | new_chart(SetChart)
  | group(Span?)

inline fn examine(
  catalog: Catalog,
  number: Int,
  lines: Lines,
  change: Change,
  edit figure: Figure,
) -> Finding {
  garment = catalog.garments[number]
  match change {
    :report(report) => {
      bought =
        garment.find_size(lines.text, report.purchase.size) else return :settled(:unknown_size)
      figure.measure(catalog, lines.text, report.body.of(lines.measurements))
      charted = garment.position_for(figure.mm) else return :settled(:no_verdict)
      if not (0 <= charted < garment.size_count) { return :settled(:no_verdict) }
      verdict = verdict_of(report.purchase.outcome, (bought - charted).sign())
        else return :settled(:no_verdict)
      :vote(report.buyer, verdict)
    }
    :set_stock(stock) => {
      position = garment.find_size(lines.text, stock.size) else return :settled(:unknown_size)
      :stock(position, stock.sold_out)
    }
    :set_chart(chart) => {
      is_same = garment.packed_chart(catalog.measures) == chart.chart.of(lines.packed_charts)
      if is_same { :settled(:ok) } else { :new_chart(chart) }
    }
    :set_group(grouping) => :group(grouping.group)
  }
}

// `known` is the garment's number in the shop, unless it has no chart yet.
inline fn Draft.act_on(
  edit self,
  finding: Finding,
  shop: Shop,
  lines: Lines,
  known: Int?,
) -> Receipt {
  number = known else shop.catalog.garments.size + @added_count
  match finding {
    :settled(receipt) => receipt
    _ if @room is :nothing => :unsaved
    :vote(_, _) | :new_chart(_) | :group(_) if @room is :stock_only => :unsaved
    :vote(buyer, verdict) => {
      record.put_vote(edit @record, number, buyer.of(lines.text), verdict)
      receipt_for(verdict)
    }
    :stock(position, is_sold_out) => {
      record.put_stock(edit @record, number, position, is_sold_out)
      :ok
    }
    :group(name) => {
      record.put_group(edit @record, number, name?.of(lines.text))
      :ok
    }
    :new_chart(change) => {
      // Editions' numbers are used again, so this takes a billion charts at once.
      if shop.votes.edition_count() + @edition_count >= max_editions { return :unsaved }
      @set_chart(number, change.garment.of(lines.text), change.chart.of(lines.packed_charts))
      if known is none { @added_count += 1 }
      :ok
    }
  }
}

fn Draft.set_chart(edit self, number: Int, name: [u8], packed: [u8]) {
  record.put_chart(edit @record, name, packed)
  (_, previous) = @charts.set_chart(name, packed)
  if previous is none { @numbers.push(number) }
  @edition_count += 1
}
