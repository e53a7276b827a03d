// Discards millions of verdicts in a server that has little memory.
import exec
import json
import ./client

fn set_chart(garment: Str, round: Int) -> Text {
  fits = json.object().put("chest", [(860, 940), (940, 1_020), (1_020, 1_100 + round)].list())
  chart = json.object().texts("sizes", ["S", "M", "L"]).object("fits_mm", fits)
  json.object().put("type", "set_chart").text("garment", garment).object("chart", chart).finish()
}

fn too_small(garment: Str, buyer: Str) -> Text {
  purchase = `{"garment":"` + garment + `","size":"M","outcome":"too_small"}`
  `{"type":"report","buyer":"` + buyer + `","body_mm":{"chest":990},"purchase":` + purchase + "}"
}

fn make_changes(changes: [Text]) {
  if client.send_changes(changes).any(it => it.contains("error")) { panic("a change was refused") }
}

// Returns the size, its evidence and how many buyers found the garment small.
fn ask(garment: Text, id: Str = "nobody") -> Text {
  body = json.object().put("chest", 980)
  shopper = json.object().text("id", id).object("body_mm", body).texts("history", [])
  batch = json.object().put("type", "advise").put("deadline_ms", 60_000).object("shopper", shopper)
  replies = client.exchange(client.server_port(), [batch.texts("garments", [garment]).finish()])
  reply = json.parse(replies[0])
  item = reply.at("items").item(0)
  "{item.at("size").text()} {item.at("evidence").text()} {item.at("buyers").at("small").int()}"
}

fn check_advice() {
  if [ask("shirt"), ask("coat"), ask("coat", "b1")].join(", ")
      != "L buyers 100000, L buyers 5, M chart 4" {
    panic("the verdicts that count aren't just those on the current charts")
  }
}

fn main() {
  var server = client.start_server(memory: "128M")
  make_changes([set_chart("coat", 0)] + List.filled_by(5, i => too_small("coat", "b{i + 1}")))
  for round in 1..=40 {
    reports = List.filled_by(100_000, i => too_small("shirt", (100_000 * round + i).zero_pad(36)))
    make_changes([set_chart("shirt", round)] + reports)
  }

  check_advice()
  if exec.stop(server, :kill, 10s) is not :killed(9) { panic("the server ended by itself") }
  server = client.start_server(memory: "128M")
  check_advice()
  client.stop_server(server)
}
