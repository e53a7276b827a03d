// The garments and pages that the checks of the clock use.
import ./client { make_changes }
import ./messages {
  Batch, Chart, Purchase, body_in_size, largest_chart, longest_body, numbered, set_chart, set_group,
  small_chart,
}

const garments: List<Text> = numbered("g", 48)

pub fn add_charts(names: [Text] = garments, chart: Chart = small_chart) {
  make_changes(names.map(name => set_chart(name, chart)))
}

pub fn add_groups(names: [Text], count: Int) {
  make_changes(List.filled_by(names.size, i => set_group(names[i], "t{i % count}")))
}

pub fn page(deadline: Duration) -> Batch { Batch { garments, deadline } }

// It's padded to the size of a page with longer names, so that 3,000 of them take 2.2 MB.
pub fn padded_page(deadline: Duration) -> Batch { Batch { ..page(deadline), min_size: 730 } }

pub fn long_batch() -> Batch { Batch { garments, body: longest_body() } }

// Each purchase adds 46 bytes to the line.
pub fn page_with_history(purchases: Int, deadline: Duration = 20ms) -> Batch {
  history = List.filled(purchases, Purchase { garment: "hat", size: "M", outcome: :kept })
  Batch { garments: ["g0"], deadline, history }
}

// These have the largest chart, and the pages below ask about them.
const coats: List<Text> = numbered("c", 1_000)
const kept_coats: List<Text> = numbered("k", 1_120)

pub fn add_coats() { add_charts(coats + kept_coats, largest_chart()) }

pub fn group_coats() {
  for names in [coats, kept_coats] { add_groups(names, 140) }
}

pub fn large_page(kept_count: Int = 0) -> Batch {
  history =
    kept_coats[..kept_count].map(garment => Purchase { garment, size: "127", outcome: :kept })
  Batch { garments: coats, deadline: 5s, body: body_in_size(127), history }
}

pub fn small_page(deadline: Duration) -> Batch {
  Batch { garments: ["c0"], deadline, body: body_in_size(0, measurement_count: 1) }
}

pub const small_reply = `{"type":"advice","items":[{"garment":"c0","status":"suggested","size":"0",`
  + `"evidence":"chart","chart_size":"0","buyers":{"small":0,"true_to_size":0,"large":0},`
  + `"cut_short":false}],"late":false}`
