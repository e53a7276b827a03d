import ./buyers { Report, Sale }
import ./fixtures { body_with, four_size_chart, report }
import ./shopper { Purchase }

const names: List<Name> = ["a", "b", "c"]

// Five buyers found each of the garments small.
fn shop() -> State {
  var state = State.new()
  for garment in names {
    state.set_chart(garment, four_size_chart)
    for i in 0..5 {
      bought = report("buyer-{i}", "M", :too_small)
      _ = state.record(Report { ..bought, purchase: Sale { ..bought.purchase, garment } })
    }
  }

  state
}

// Answers with only enough time to count the buyers of `turns` garments.
fn answer_in(turns: Int, garments: List<Name>, history: List<Purchase> = []) -> List<Text> {
  shopper = Shopper { id: none, body_mm: body_with(980), history }
  var asked = 0
  items = answer(shop(), Groups(), Batch { deadline_ms: 1, shopper, garments }, () => {
    asked += 1
    asked <= turns
  })

  items.map(item => {
    "{item.size else "-"} {item.evidence?.name else "-"}{if item.cut_short { " cut" } else { "" }}"
  })
}

test "every garment gets the chart's size, and then they improve from the top of the page" {
  expect answer_in(0, names) == ["M chart cut", "M chart cut", "M chart cut"]
  expect answer_in(2, names) == ["L buyers", "L buyers", "M chart cut"]
  expect answer_in(3, names) == ["L buyers", "L buyers", "L buyers"]
}

test "no time goes to a garment that buyers can't improve" {
  kept = Purchase { garment: "a", size: "S", outcome: :kept }
  expect answer_in(1, ["hat", "a", "b", "b", "c"], [kept])
    == ["- -", "S kept", "L buyers", "M chart cut"]
}

test "a return counts even when there's no time at all" {
  too_small = Purchase { garment: "b", size: "L", outcome: :too_small }
  expect answer_in(0, ["b"], [too_small]) == ["XL returned cut"]
}
