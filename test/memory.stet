// Discards millions of verdicts in a server that has little memory.
import json
import ./support/client { ask, make_changes }
import ./support/machine
import ./support/messages { Batch, Chart, chest_chart, report_too_small, set_chart }

fn chart_for(round: Int) -> Chart {
  chest_chart(["S", "M", "L"], [(860, 940), (940, 1_020), (1_020, 1_100 + round)])
}

// Returns the size, its evidence and how many buyers found the garment small.
fn advice_on(garment: Text, id: Text = "nobody") -> Text {
  reply = json.parse(ask(Batch { garments: [garment], id }))
  item = reply.at("items").item(0)
  "{item.at("size").text()} {item.at("evidence").text()} {item.at("buyers").at("small").int()}"
}

fn check_advice() {
  if [advice_on("shirt"), advice_on("coat"), advice_on("coat", "b1")].join(", ")
      != "L buyers 100000, L buyers 5, M chart 4" {
    panic("the verdicts that count aren't just those on the current charts")
  }
}

fn main() {
  _turn = machine.share()
  var server = client.start_server(memory: "128M")
  make_changes(
    [set_chart("coat", chart_for(0))] + List.filled_by(5, i => report_too_small("coat", "b{i + 1}"))
  )
  for round in 1..=40 {
    reports =
      List.filled_by(100_000, i => report_too_small("shirt", (100_000 * round + i).zero_pad(36)))
    make_changes([set_chart("shirt", chart_for(round))] + reports)
  }

  check_advice()
  client.kill_server(server)
  server = client.start_server(memory: "128M")
  check_advice()
  client.stop_server(server)
}
