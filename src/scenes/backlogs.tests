// Batches that are sent together, which other cores may help with.
import json
import sim
import tasks
import server/scenarios { wait, write_bytes, write_bytes_until }
import ./harness { first_garment, is_error, ok, send, sign_in, with_server }
import ./shirt { batch, set_chart, set_shirt, shirt_chart, stock }

with scenarios

test "batches that are sent together are answered in order, whatever is between them" {
  with_server(() => {
    expect send("seller", set_shirt) == ok
    lines = [
      batch(["shirt"], 900),
      batch(["shirt"], 980) + "\r",
      batch(["shirt"], 1050).replace("shirt", `\u0073hirt`),
      stock("M", true),
      batch(["shirt"], 900, deadline_ms: 0),
      batch(["shirt"], 980),
      "HELLO",
      batch(["shirt"], 1050),
    ]

    replies = send("page", lines.join("\n")).lines().map(line => {
      reply = json.parse(line)
      reply.at("code").opt_text() else reply.at("items").item(0).at("size").text()
    })

    expect replies.join(" ") == "S M L not_allowed S M not_json"
  })
}

// Each is 2 KB, and asks about a garment that's named for its place in the backlog.
fn backlog(count: Int, deadline_ms: Int = 60_000) -> List<Text> {
  List.filled_by(count, i => " ".repeat(2_000) + batch(["{i}", "shirt"], deadline_ms: deadline_ms))
}

test "backlogs that other cores help with are answered in order, up to a line that isn't JSON" {
  with_server(() => {
    expect send("seller", set_shirt) == ok
    var lines = backlog(120), expected = List<Text>.filled_by(101, i => "{i}")
    (lines[40], expected[40]) = (`{"garments":[]}`, "bad_request")
    (lines[60], expected[60]) = (stock("M", true), "not_allowed")
    (lines[100], expected[100]) = ("]}", "not_json")

    simulate(only: [], () => tasks.each_index(2, i => {
      replies =
        write_bytes_until("page-{i}", lines.join("\n") + "\n", 10s, reply => reply.is_closed())
      expect replies.bytes().utf8_lossy().lines().map(reply => first_garment(reply)) == expected
    }))
  })
}

test "a backlog whose replies are too large for helpers to hold gets them all, in order" {
  with_server(() => {
    sizes = json.encode(["S", "M", "L"].map(size => size + "\u{1}".repeat(63)))
    garments = List.filled_by(100, i => "g{i}")
    charts = garments.map(it => set_chart(it, shirt_chart).replace(`["S","M","L"]`, sizes))
    _ = send("seller", charts.join("\n"))

    lines = List.filled_by(100, i => batch(["{i}"] + garments, deadline_ms: 60_000))
    first = send("page", lines[0])
    expect first.size > 80_000
    expected = List.filled_by(100, i => first.replace(`"garment":"0"`, `"garment":"` + "{i}\""))
    expect send("page", lines.join("\n")) == expected.join("\n")
  })
}

// A page that's urgent or large is sent without waiting for the rest of its run.
test "runs that are sent in parts get each reply once, in order, however long they're held up" (
  _seed: u8,
) {
  cores = sim.one_of([2, 3, 4])
  with_server(settings: ["STET_CORES={cores}"], () => {
    expected = List<Text>.filled_by(40, i => "{i}")
    lines = expected.map(name => {
      others = List<Text>.filled_by(sim.one_of([0, 0, 0, 0, 600]), i => "g{i}")
      " ".repeat(2_000) + batch([name] + others, deadline_ms: sim.one_of([3, 500, 60_000])) + "\n"
    })

    tasks.each_index(2, i => {
      var replies = write_bytes("page-{i}", lines.join(""), 0s).bytes()
      wait(1s * i)
      replies += write_bytes("page-{i}", "", 1s).bytes()
      expect replies.utf8_lossy().lines().map(reply => first_garment(reply)) == expected
    })
  })
}

test "a connection can sign in behind a backlog" {
  with_server(() => {
    line =
      sign_in.replace("sign_in", each("sign_in", `\u0073ign_in`, `sign\u005Fin`, `sign_i\u006e`))
    replies = send("both", (backlog(60) + [line, set_shirt, batch(["hat"])]).join("\n")).lines()
    expect first_garment(replies[59]) == "59"
    expect replies[60] == ok and replies[61] == ok and is_error(replies[62], "not_allowed")
  })
}

test "a reply that a helper had ready says so if it's late by its turn" {
  with_server(() => {
    expect send("seller", set_shirt) == ok
    large = batch(List.filled_by(1000, i => "{i}"))
    lines = backlog(20) + [large, large, large] + backlog(10, 500)
    var replies = write_bytes("page", lines.join("\n") + "\n", 0s).bytes()
    wait(1s)
    replies += write_bytes("page", "", 1s).bytes()

    for reply in replies.utf8_lossy().lines()[23..33] {
      expect reply.ends_with(`"cut_short":true}],"late":true}`)
    }
  })
}
