// What the server saves, and the changes that the seller can make to it.
import server/saved_state
import server/store
import ./chart { Chart, Name }

pub data Garment { chart: Chart, sold_out: List<Name> = [] }

// Why a change was refused.
pub type Unknown = garment | size

// Garments are Frozen so that a batch can read them without copying their charts.
pub type State { garments: store.Table<Name, Frozen<Garment>> = store.Table() }

pub State is store.Tables

pub State is saved_state.Stored {
  fn rules(_before: State, _after: State, edit _tx: saved_state.Tx) {}
}

pub const database = saved_state.Database<State>.new()

pub fn State.garment(self, name: Name) -> Frozen<Garment>? { @garments.get(name) }

fn State.garment_with_size(self, name: Name, size: Name) -> Frozen<Garment> {
  garment = @garment(name) else fail Unknown.garment
  if not garment.chart.sizes.has(size) { fail Unknown.size }
  garment
}

// A size that the new chart still has stays sold out.
pub fn State.set_chart(edit self, name: Name, chart: Chart) {
  previous = @garment(name) else return @garments.put(name, Frozen.of(Garment { chart }))
  sold_out = previous.sold_out.filter(size => chart.sizes.has(size))
  @garments.put(name, Frozen.of(Garment { chart, sold_out }))
}

pub fn State.set_stock(edit self, name: Name, size: Name, is_sold_out: Bool) {
  var garment = @garment_with_size(name, size)
  garment.edit_value(changed => {
    changed.sold_out.retain(other => other != size)
    if is_sold_out { changed.sold_out.push(size) }
  })

  @garments.put(name, garment)
}
