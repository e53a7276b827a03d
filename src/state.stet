// The plain version of the shop and the seller's changes, which tests compare the server's with.
// It's also what earlier releases saved, so old_store.stet needs these types as they are.
import server/saved_state
import server/store
import ./buyers { Report, Tally, Verdict }
import ./chart { Chart, Name }

// `edition` counts the changes to the chart.
pub data Garment { chart: Chart, edition: Int = 0, sold_out: List<Name> = [] }

// A buyer's latest verdict on a garment. It only counts while the chart is at that edition, since a
// chart that was corrected for running small would otherwise be adjusted a second time.
data Vote { edition: Int, verdict: Verdict }

// A garment and a buyer.
type VoteKey = (Name, Name)

// The index counts the votes for a garment, an edition and a verdict without visiting them.
data VoteIndexes { verdict: store.Index<(Name, Int, Text)> }

VoteIndexes is store.Indexes<VoteKey, Vote> {
  fn add_keys(edit self, key: VoteKey, vote: Vote) {
    @verdict.add((key.0, vote.edition, vote.verdict.name))
  }
}

// Why a change was refused.
pub type Unknown = garment | size

// Garments are Frozen so that a batch can read them without copying their charts.
pub type State {
  garments: store.Table<Name, Frozen<Garment>> = store.Table(),
  votes: store.Table<VoteKey, Vote, store.InMemory, VoteIndexes> = store.Table(),
  // An earlier release doesn't know this field, and won't start if it's set.
  has_moved: Bool = false,
}

pub State is store.Tables

pub State is saved_state.Stored {
  fn rules(_before: State, _after: State, edit _tx: saved_state.Tx) {}
}

pub const database = saved_state.Database<State>.new()

pub fn State.new() -> State { State {} }

pub fn State.garment(self, name: Name) -> Frozen<Garment>? { @garments.get(name) }

pub fn State.garment_names(self) -> List<Name> { @garments.all().keys() }

pub fn State.mark_moved(edit self) { @has_moved = true }

fn State.garment_with_size(self, name: Name, size: Name) -> Frozen<Garment> {
  garment = @garment(name) else fail Unknown.garment
  if not garment.chart.sizes.has(size) { fail Unknown.size }
  garment
}

// A size that the new chart still has stays sold out.
pub fn State.set_chart(edit self, name: Name, chart: Chart) {
  previous = @garment(name) else return @garments.put(name, Frozen.of(Garment { chart }))
  if chart == previous.chart { return }
  sold_out = previous.sold_out.filter(size => chart.sizes.has(size))
  @garments.put(name, Frozen.of(Garment { chart, edition: previous.edition + 1, sold_out }))
}

pub fn State.set_stock(edit self, name: Name, size: Name, is_sold_out: Bool) {
  var garment = @garment_with_size(name, size)
  garment.edit_value(changed => {
    changed.sold_out.retain(other => other != size)
    if is_sold_out { changed.sold_out.push(size) }
  })

  @garments.put(name, garment)
}

// Each grouped garment's group. It's no part of State, since earlier releases had no groups.
pub type Groups = Map<Name, Name>

pub fn State.set_group(self, edit groups: Groups, name: Name, group: Name?) {
  if @garment(name) is none { fail Unknown.garment }
  if group is some(joined) { groups[name] = joined } else { groups.swap_remove(name) }
}

// Returns the buyer's verdict. A purchase that gives none changes nothing.
pub fn State.record(edit self, report: Report) -> Verdict? {
  claim if report.purchase.outcome is :other_return { identical(self, old self) }

  garment = @garment_with_size(report.purchase.garment, report.purchase.size)
  verdict = try report.verdict(garment.chart)
  @votes.put((report.purchase.garment, report.buyer), Vote { edition: garment.edition, verdict })
  verdict
}

// Counts the verdicts on a garment's current chart, from every buyer but the shopper.
pub fn State.tally(self, name: Name, garment: Garment, shopper: Name?) -> Tally {
  own: Vote? = if shopper is some(id) { @votes.get((name, id)) } else { none }
  Tally {
    small: @count_votes(name, Vote { edition: garment.edition, verdict: :small }, own),
    true_to_size: @count_votes(
      name,
      Vote { edition: garment.edition, verdict: :true_to_size },
      own,
    ),
    large: @count_votes(name, Vote { edition: garment.edition, verdict: :large }, own),
  }
}

fn State.count_votes(self, name: Name, vote: Vote, own: Vote?) -> Size {
  count = @votes.count_by(it => it.verdict, (name, vote.edition, vote.verdict.name))
  if own == vote { count - 1 } else { count }
}

// Calls `f` with each buyer who has a verdict on the garment's current chart.
pub fn State.each_verdict(self, name: Name, garment: Garment, f: fn(Name, Verdict)) {
  for row in @votes.all().under(name) {
    vote = row.value()
    if vote.edition == garment.edition { f(row.key().1, vote.verdict) }
  }
}
