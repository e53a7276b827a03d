// Each buyer's latest verdict on each garment.
//
// A buyer's votes are kept beside their name, so a batch finds all of its shopper's with one
// lookup. A vote is about an *edition*, which is one garment with one chart. When the chart
// changes, the edition is retired, and `tidy_some` drops its votes. Its number is then used again.
import ./buyers { Verdict }
import ./names { Hasher }
import ./spelling { Span }

// A vote is four bytes, of which the verdict takes the last two bits.
pub const max_editions = 1 << 30

const buyers_per_bucket = 8
const retired = u32.max_value()

// Finding retired votes takes a search of the buckets, so one vote in this many may stay retired.
const votes_per_retired = 16
const buckets_per_tidying = 64

// `garment` is its garment's number, or `retired`.
data Edition { garment: u32, vote_count: u32 = 0 }

// A bucket is a run of entries. Each has a *mark* in two bytes, which is the size of the buyer's
// name and seven bits of its hash. Then come the number of votes in four, the name, and the votes
// in order.
const header_size = 6

inline fn mark_of(name: Span, hash: u64) -> u16 { u16(name.size) | u16((hash >> 57) << 9) }

inline fn name_at(bucket: [u8], entry: Int) -> Span {
  Span { at: u32(entry + header_size), size: bucket.load_le16(entry) & 511 }
}

inline fn votes_at(bucket: [u8], entry: Int) -> Span {
  start = name_at(bucket, entry).end()
  Span.between(start, start + 4 * Int(bucket.load_le32(entry + 2)))
}

inline fn find_entry(bucket: [u8], name: [u8], mark: u16) -> Int? {
  var entry = 0
  while entry < bucket.size {
    if bucket.load_le16(entry) == mark and name_at(bucket, entry).of(bucket) == name {
      return entry
    }

    entry = votes_at(bucket, entry).end()
  }

  none
}

inline fn edition_of(vote: u32) -> u32 { vote >> 2 }
inline fn verdict_of(vote: u32) -> Verdict { Verdict.all[vote & 3] }

// Returns where the edition's vote is, or would go.
inline fn place_for(votes: [u8], edition: u32) -> Int {
  var low = 0, high = votes.size / 4
  while low < high {
    middle = (low + high) >> 1
    if edition_of(votes.load_le32(4 * middle)) < edition { low = middle + 1 } else { high = middle }
  }

  4 * low
}

inline fn verdict_at(votes: [u8], at: Int, edition: u32) -> Verdict? {
  vote = try votes.le32(at)
  if edition_of(vote) == edition { verdict_of(vote) } else { none }
}

// Grows by small steps, since buckets are most of the server's memory.
fn make_room(edit bucket: List<u8>, more: Int) {
  needed = bucket.size + more
  step = max(32, (1 << needed.bit_width()) / 16)
  bucket.reserve_exact(((needed + step - 1) & -step) - bucket.size)
}

// This is linear hashing, which adds one bucket at a time, so that batches never wait for a
// rebuild.
pub type Votes {
  hasher: Hasher,
  buckets: List<List<u8>> = [[]],
  buyer_count: Size = 0,
  vote_count: Size = 0,
  retired_count: Size = 0,  // How many of those votes are on retired editions.
  editions: List<Edition> = [],
  free_editions: List<u32> = [],  // Those that are retired and have no votes left.
  next_to_tidy: Size = 0,
}

pub fn Votes.new(hasher: Hasher) -> Votes { Votes { hasher } }

pub fn Votes.edition_count(self) -> Size { @editions.size }

pub fn Votes.add_edition(edit self, garment: Int) -> u32 {
  require @edition_count() < max_editions

  edition = Edition { garment: u32(garment) }
  number = @free_editions.pop() else u32(@editions.size)
  if number < @editions.size { @editions[number] = edition } else { @editions.push(edition) }
  number
}

pub fn Votes.retire(edit self, number: u32) {
  edit edition = @editions[number]
  edition.garment = retired
  @retired_count += edition.vote_count
  if edition.vote_count == 0 { @free_editions.push(number) }
}

inline fn Votes.bucket_for(self, hash: u64) -> Int {
  top_bit = 1 << (@buckets.size.bit_width() - 1)
  wide = Int(hash & u64(2 * top_bit - 1))
  wide - top_bit * Int(wide >= @buckets.size)
}

// Call this some time before `record`, and `prefetch_entries` in between.
pub inline fn Votes.prefetch_bucket(self, hash: u64) { @buckets.prefetch(@bucket_for(hash)) }

pub inline fn Votes.prefetch_entries(self, hash: u64) {
  bucket = @buckets[@bucket_for(hash)]
  for line in 0..6 { bucket.prefetch(min(64 * line, bucket.size)) }
}

// Returns the buyer's earlier verdict on the edition. `hash` is their name's.
pub fn Votes.record(
  edit self,
  text: [u8],
  buyer: Span,
  hash: u64,
  edition: u32,
  verdict: Verdict,
) -> Verdict? {
  vote = (edition << 2) | u32(verdict)
  edit bucket = @buckets[@bucket_for(hash)]
  mark = mark_of(buyer, hash)
  if find_entry(bucket, buyer.of(text), mark) is some(entry) {
    votes = votes_at(bucket, entry)
    place = place_for(votes.of(bucket), edition)
    at = votes.at + place
    if verdict_at(votes.of(bucket), place, edition) is some(earlier) {
      bucket.store_le32(at, vote)
      return earlier
    }

    make_room(edit bucket, 4)
    bucket.put_le32(0)
    bucket.copy_items(at, at + 4, bucket.size - at - 4)
    bucket.store_le32(at, vote)
    bucket.store_le32(entry + 2, votes.size / 4 + 1)
    @count_vote(edition)
    return none
  }

  make_room(edit bucket, header_size + buyer.size + 4)
  bucket.put_le16(mark)
  bucket.put_le32(1)
  bucket.extend(buyer.of(text))
  bucket.put_le32(vote)
  @count_vote(edition)
  @buyer_count += 1
  if @buyer_count > buyers_per_bucket * @buckets.size { @split_bucket() }
  none
}

inline fn Votes.count_vote(edit self, edition: u32) {
  @editions[edition].vote_count += 1
  @vote_count += 1
}

fn Votes.has_many_retired(self) -> Bool { votes_per_retired * @retired_count > @vote_count }

fn Votes.has_spare_bucket(self) -> Bool {
  2 * @buyer_count < buyers_per_bucket * (@buckets.size - 1)
}

pub fn Votes.is_tidy(self) -> Bool { not @has_many_retired() and not @has_spare_bucket() }

// Gives back a little of the memory that retired votes took. Call it until `is_tidy`.
pub fn Votes.tidy_some(edit self) {
  for _ in 0..buckets_per_tidying {
    if @has_many_retired() {
      number = @next_to_tidy % @buckets.size
      @drop_retired(number)
      @next_to_tidy = number + 1
    } else if @has_spare_bucket() {
      @merge_bucket()
    }
  }
}

// A buyer who has no other votes is dropped too.
fn Votes.drop_retired(edit self, number: Int) {
  edit bucket = @buckets[number]
  var entry = 0, end = 0
  while entry < bucket.size {
    (start, votes) = (end, votes_at(bucket, entry))
    first_vote = start + votes.at - entry
    bucket.copy_items(entry, start, votes.at - entry)
    end = first_vote
    for at in Int(votes.at)..votes.end() by 4 {
      vote = bucket.load_le32(at)
      edit edition = @editions[edition_of(vote)]
      if edition.garment != retired {
        bucket.store_le32(end, vote)
        end += 4
        continue
      }

      edition.vote_count -= 1
      if edition.vote_count == 0 { @free_editions.push(edition_of(vote)) }
      @vote_count -= 1
      @retired_count -= 1
    }

    bucket.store_le32(start + 2, u32((end - first_vote) / 4))
    if end == first_vote { (end, @buyer_count) = (start, @buyer_count - 1) }
    entry = votes.end()
  }

  if end < bucket.size { bucket = bucket_of(bucket[..end]) }
}

// Undoes the last split.
fn Votes.merge_bucket(edit self) {
  last = @buckets.remove(@buckets.size - 1)
  edit bucket = @buckets[@buckets.size - (1 << (@buckets.size.bit_width() - 1))]
  make_room(edit bucket, last.size)
  bucket.extend(last)
  if @buckets.size.is_power_of_two() { @buckets.shrink_to_fit() }
}

fn Votes.split_bucket(edit self) {
  bit = 1 << (@buckets.size.bit_width() - 1)
  source = @buckets.size - bit
  size = @buckets[source].size
  var entries = List<u8>.filled(size + spelling.padding, 0)
  entries[..size].copy_from(@buckets[source])

  // The entries that stay are gathered at the start, and those that move are gathered at the end.
  edit bucket = @buckets[source]
  var entry = 0, low = 0, high = size
  while entry < size {
    whole = entries[entry..votes_at(entries, entry).end()]
    moves = @hasher.hash(entries, name_at(entries, entry)) & u64(bit) != 0
    at = if moves { high - whole.size } else { low }
    bucket[at..at + whole.size].copy_from(whole)
    if moves { high = at } else { low += whole.size }
    entry += whole.size
  }

  (staying, moving) = (bucket_of(bucket[..low]), bucket_of(bucket[low..]))
  bucket = staying
  @buckets.push(moving)
}

fn bucket_of(entries: [u8]) -> List<u8> {
  var bucket = List<u8>()
  make_room(edit bucket, entries.size)
  bucket.extend(entries)
  bucket
}

// One buyer's votes. `filter` has a bit for each edition modulo its size, which saves most
// searches.
pub type Ballot { votes: [u8], filter: [u64; 16] }

pub fn Ballot.empty() -> Ballot { Ballot { votes: "", filter: [0; 16] } }

pub inline fn Votes.ballot(self, text: [u8], buyer: Span, hash: u64) -> Ballot {
  bucket = @buckets[@bucket_for(hash)]
  entry = find_entry(bucket, buyer.of(text), mark_of(buyer, hash)) else return Ballot.empty()
  votes = votes_at(bucket, entry).of(bucket)
  if votes.size > 4 * 1024 { return Ballot { votes, filter: [u64.max_value(); 16] } }

  var filter = [u64(0); 16]
  for at in 0..votes.size by 4 {
    edition = edition_of(votes.load_le32(at))
    filter[(edition >> 6) & 15] |= u64(1) << (edition & 63)
  }

  Ballot { votes, filter }
}

pub inline fn Ballot.verdict_on(self, edition: u32) -> Verdict? {
  if (@filter[(edition >> 6) & 15] >> (edition & 63)) & 1 == 0 { return none }
  verdict_at(@votes, place_for(@votes, edition), edition)
}

pub fn Votes.bucket_count(self) -> Size { @buckets.size }

// Calls `f` with the buyer, the garment's number and the verdict of each vote that still counts.
pub inline fn Votes.each_in_bucket(self, number: Int, f: fn([u8], Int, Verdict)) {
  bucket = @buckets[number]
  var entry = 0
  while entry < bucket.size {
    votes = votes_at(bucket, entry)
    for at in Int(votes.at)..votes.end() by 4 {
      vote = bucket.load_le32(at)
      garment = @editions[edition_of(vote)].garment
      if garment != retired {
        f(name_at(bucket, entry).of(bucket), garment, verdict_of(vote))
      }
    }

    entry = votes.end()
  }
}
