// All that the server knows. It only changes by applying the journal's records.
import ./catalog { Catalog }
import ./garment { Garment }
import ./names { Hasher }
import ./record { Edit }
import ./spelling { padding }
import ./votes { Ballot, Votes }
import ./buyers { Tally }

// Batches wait while edits are applied, so that's done a few at a time.
const edits_at_once = 256
const prefetch_distance = 8
const dump_record_size = 64 << 10

pub type Shop { pub readonly catalog: Catalog, pub readonly votes: Votes }

pub fn Shop.new(hasher: Hasher) -> Shop { Shop { catalog: Catalog(hasher), votes: Votes(hasher) } }

// Counts the verdicts on a garment, but for the shopper's own, which are in `ballot`. The result is
// optional so that a claim can call it.
pub inline fn others_on(garment: Garment, ballot: Ballot) -> Tally? {
  garment.tally(ballot.verdict_on(garment.edition))
}

// Applies some edits of a record that has `padding` after it, or drops some of the votes that
// earlier ones retired. Returns where to go on from, if there's more to do.
pub fn Shop.apply_some(edit self, padded: [u8], from: Int) -> Int? {
  if not @votes.is_tidy() {
    @votes.tidy_some()
    return from
  }

  var edits = List<(Edit, u64)>(), at = from
  edits.reserve(edits_at_once)
  while at < padded.size - padding and edits.size < edits_at_once {
    (next, end) = record.read_edit(padded, at)
    var hash: u64 = 0
    if next is :vote(vote) {
      hash = @catalog.names.hasher.hash(padded, vote.buyer)
      @votes.prefetch_bucket(hash)
      @catalog.garments.prefetch(vote.garment)
    }

    edits.push((next, hash))
    at = end
  }

  for i, (next, hash) in edits {
    if edits.get(i + prefetch_distance) is some((_, later)) { @votes.prefetch_entries(later) }
    match next {
      :vote(vote) => {
        edit garment = @catalog.garments[vote.garment]
        earlier = @votes.record(padded, vote.buyer, hash, garment.edition, vote.verdict)
        garment.count_vote(vote.verdict, earlier)
      }
      :stock(stock) => @catalog.garments[stock.garment].set_stock(stock.position, stock.is_sold_out)
      :chart(change) => @set_chart(change.garment.of(padded), change.chart.of(padded))
      :group(change) => @catalog.set_group(change.garment, change.group?.of(padded))
    }
  }

  if at < padded.size - padding or not @votes.is_tidy() { at } else { none }
}

fn Shop.set_chart(edit self, name: [u8], packed: [u8]) {
  (number, previous) = @catalog.set_chart(name, packed)
  if previous is some(replaced) { @votes.retire(replaced.edition) }
  @catalog.garments[number].edition = @votes.add_edition(number)
}

// Applies a whole record, and returns false if it's from a later version of this program.
pub fn Shop.replay(edit self, saved: [u8]) -> Bool {
  if not record.is_readable(saved) { return false }
  padded = concat([saved, [u8(0); padding]])
  var next: Int? = record.first_edit
  while next is some(at) { next = @apply_some(padded, at) }
  true
}

// Returns one of the records that would rebuild the shop, and where the next begins, if there's
// another. The first begins at 0, and the shop mustn't change until the last.
pub fn Shop.dump_some(self, from: Int) -> (List<u8>, Int?) {
  garment_count = @catalog.garments.size
  var out = record.empty()
  for part in from..garment_count + @votes.bucket_count() {
    if out.size >= dump_record_size { return (out, part) }
    if part < garment_count {
      @dump_garment(part, edit out)
    } else {
      @votes.each_in_bucket(part - garment_count, (buyer, garment, verdict) => {
        record.put_vote(edit out, garment, buyer, verdict)
      })
    }
  }

  (out, none)
}

fn Shop.dump_garment(self, number: Int, edit out: List<u8>) {
  garment = @catalog.garments[number]
  record.put_chart(
    edit out,
    @catalog.names.spelling(number),
    garment.packed_chart(@catalog.measures),
  )
  for position in 0..Int(garment.size_count) {
    if garment.is_sold_out(position) { record.put_stock(edit out, number, position, true) }
  }

  if garment.group is some(group) {
    record.put_group(edit out, number, @catalog.groups.spelling(group))
  }
}
