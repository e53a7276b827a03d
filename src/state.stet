// What the server saves, and the changes that the seller can make to it.
import server/saved_state
import server/store
import ./chart { Chart, Name }

pub data Garment { chart: Chart }

// Garments are Frozen so that a batch can read them without copying their charts.
pub type State { garments: store.Table<Name, Frozen<Garment>> = store.Table() }

pub State is store.Tables

pub State is saved_state.Stored {
  fn rules(_before: State, _after: State, edit _tx: saved_state.Tx) {}
}

pub const database = saved_state.Database<State>.new()

pub fn State.garment(self, name: Name) -> Frozen<Garment>? { @garments.get(name) }

pub fn State.set_chart(edit self, name: Name, chart: Chart) {
  @garments.put(name, Frozen.of(Garment { chart }))
}
