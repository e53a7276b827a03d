// Reads the store that earlier releases saved everything in.
import io
import server/rules
import server/saved_state
import ./names { Hasher }
import ./protocol { SetChart }
import ./record
import ./requests { Lines }
import ./shop { Shop }
import ./spelling { spell }
import ./state { State, database }

pub fn exists(folder: Path) -> Bool {
  io.exists("{folder}/state.0") or io.exists("{folder}/state.1")
}

// Returns what the store has, and marks it so that an earlier release won't start on it again.
pub fn take_over(folder: Path, hasher: Hasher) -> Shop {
  with saved_state.Store = database.open_in(folder) {
    database.upkeep()
      .run(() => database.change(rules.no_caller(), (state, _) => state.mark_moved()))
    shop = shop_from(database.state(), hasher)
    database.close()
    shop
  }
}

pub fn shop_from(state: State, hasher: Hasher) -> Shop {
  var shop = Shop(hasher)
  for number, name in state.garment_names() {
    garment = state.garment(name) else panic("a garment that's listed is there")
    var lines = Lines {}, edits = record.empty()
    _ = lines.add_checked(:set_chart(SetChart { garment: name, chart: garment.chart }))
    record.put_chart(edit edits, spell(name), lines.packed_charts)
    for position, size in garment.chart.sizes {
      if garment.sold_out.has(size) { record.put_stock(edit edits, number, position, true) }
    }

    state.each_verdict(name, garment, (buyer, verdict) => {
      record.put_vote(edit edits, number, spell(buyer), verdict)
    })

    if not shop.replay(edits) { panic("a new record can be read") }
  }

  shop
}
