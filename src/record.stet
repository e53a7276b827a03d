// The journal's records. Each is a version and then some edits, which have already been checked.
//
// An edit begins with a byte for its kind. Names are spellings after their sizes, and a garment's
// number, in four bytes, counts the garments that had a chart before it.
//
//     0, 1 or 2   garment, buyer                     a verdict of small, true to size or large
//     3 or 4      garment, a byte for the position   a size is in stock, or sold out
//     5           name, four bytes of size, chart    a chart that's new or has changed
//     6           garment, name                      its group, or an empty name for none
import ./buyers { Verdict }
import ./spelling { Span, put_sized, read_sized }

const version: u8 = 1
const in_stock_kind: u8 = 3
const sold_out_kind: u8 = 4
const chart_kind: u8 = 5
const group_kind: u8 = 6

pub const first_edit = 1

pub data Vote { garment: u32, buyer: Span, verdict: Verdict }
pub data Stock { garment: u32, position: u8, is_sold_out: Bool }
pub data NewChart { garment: Span, chart: Span }
pub data NewGroup { garment: u32, group: Span? }
pub type Edit = vote(Vote) | stock(Stock) | chart(NewChart) | group(NewGroup)

pub fn empty() -> List<u8> { [version] }

pub fn is_readable(record: [u8]) -> Bool { record.first() == version }

// Each of these claims that its edit reads back, and that those before it are left alone.
pub inline fn put_vote(edit record: List<u8>, garment: Int, buyer: [u8], verdict: Verdict) {
  claim (old record).is_prefix_of(record)
  claim if record.size <= u32.max_value() {
    read_edit(record, old record.size) is (:vote(vote), end)
      and end == record.size
      and vote.garment == garment
      and vote.buyer.within(record) == buyer
      and vote.verdict == verdict
  }

  record.push(u8(verdict))
  record.put_le32(u32(garment))
  put_sized(edit record, buyer)
}

pub fn put_stock(edit record: List<u8>, garment: Int, position: Int, is_sold_out: Bool) {
  claim (old record).is_prefix_of(record)
  claim read_edit(record, old record.size) is (:stock(stock), end)
    and end == record.size
    and stock.garment == garment
    and stock.position == position
    and stock.is_sold_out == is_sold_out

  record.push(if is_sold_out { sold_out_kind } else { in_stock_kind })
  record.put_le32(u32(garment))
  record.push(u8(position))
}

pub fn put_chart(edit record: List<u8>, garment: [u8], packed: [u8]) {
  claim (old record).is_prefix_of(record)
  claim if record.size <= u32.max_value() {
    read_edit(record, old record.size) is (:chart(change), end)
      and end == record.size
      and change.garment.within(record) == garment
      and change.chart.within(record) == packed
  }

  record.push(chart_kind)
  put_sized(edit record, garment)
  record.put_le32(u32(packed.size))
  record.extend(packed)
}

pub fn put_group(edit record: List<u8>, garment: Int, group: [u8]?) {
  require group?.size != 0
  claim (old record).is_prefix_of(record)
  claim if record.size <= u32.max_value() {
    read_edit(record, old record.size) is (:group(change), end)
      and end == record.size
      and change.garment == garment
      and change.group?.within(record) == group
  }

  record.push(group_kind)
  record.put_le32(u32(garment))
  put_sized(edit record, group else "".bytes)
}

// Returns the edit and where it ends.
pub inline fn read_edit(record: [u8], at: Int) -> (Edit, Int) {
  kind = record[at]
  if kind == chart_kind {
    garment = read_sized(record, at + 1)
    chart = Span { at: u32(garment.end() + 4), size: record.load_le32(garment.end()) }
    return (:chart(NewChart { garment, chart }), chart.end())
  }

  garment = record.load_le32(at + 1)
  if kind == in_stock_kind or kind == sold_out_kind {
    stock = Stock { garment, position: record[at + 5], is_sold_out: kind == sold_out_kind }
    return (:stock(stock), at + 6)
  }

  if kind == group_kind {
    name = read_sized(record, at + 5)
    group: Span? = if name.size == 0 { none } else { name }
    return (:group(NewGroup { garment, group }), name.end())
  }

  buyer = read_sized(record, at + 5)
  (:vote(Vote { garment, buyer, verdict: Verdict.all[kind] }), buyer.end())
}
