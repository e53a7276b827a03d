// These tests run the real main on a simulated network, disk and clock.
import io
import json
import sim
import tasks
import server/rules
import server/saved_state
import server/scenarios {
  checkpoint, power_loss, send_sigterm, set_disk_fault, start, wait, write_bytes, write_bytes_until,
}
import ./chart { Name }
import ./fixtures
import ./scenes/harness {
  first_garment, is_error, ok, send, server_settings, sign_in, sign_in_and_send, token, with_server,
}
import ./scenes/shirt {
  ask, batch, report, report_too_small, saved_advice, set_shirt, shirt_chart, stock,
}
import ./state { database }

with scenarios

test "stock is only set by the seller, for a size on a chart" {
  with_server(() => {
    expect is_error(send("seller", stock("M", true)), "not_found")
    expect send("seller", set_shirt) == ok
    expect is_error(send("seller", stock("XL", true)), "not_found")
    expect is_error(send("stranger", stock("M", true)), "not_allowed")
    expect ask() == "suggested M chart"
  })
}

test "changes to one garment at the same time are all kept" {
  with_server(() => {
    expect send("seller", set_shirt) == ok
    changes: List<Text> = [stock("S", true), stock("M", true), set_shirt.replace("860", "800")]
    simulate(only: [], () => {
      replies = tasks.map_index(3, i => sign_in_and_send("seller-{i}", changes[i]))
      expect replies.all(reply => reply == "{ok}\n{ok}")
    })

    expect [ask(810), ask(980), ask(1050)]
      == ["sold_out S chart", "sold_out M chart", "suggested L chart"]
  })
}

test "a report is answered with the buyer's verdict, if it gives one" {
  with_server(() => {
    expect is_error(send("seller", report("ann", "M", :too_small)), "not_found")
    expect send("seller", set_shirt) == ok
    expect is_error(send("seller", report("ann", "XL", :too_small)), "not_found")
    expect is_error(send("stranger", report("cy", "M", :too_small)), "not_allowed")
    expect send("seller", report("ann", "M", :too_small)) == `{"type":"recorded","verdict":"small"}`
    expect send("seller", report("bo", "M", :other_return)) == `{"type":"recorded"}`
    expect saved_advice().contains(`"buyers":{"small":1,"true_to_size":0,"large":0}`)
  })
}

test "whatever fails, a confirmed report is kept, and one that's sent again counts once" {
  with_server(() => {
    expect send("seller", set_shirt) == ok
    reports = List.filled_by(2, i => "{sign_in}\n{report("buyer-{i}", "M", :too_small)}")
    replies = simulate(() => tasks.map_index(2, i => send("first-{i}", reports[i])))
    for i, reply in replies {
      if not reply.contains("recorded") {
        // A slow sync may outlast the faults, so this reads on through the pause after the sign-in.
        again =
          write_bytes_until("again-{i}", "{reports[i]}\n", 10s, it => it.bytes().lines().size == 2)
        expect again.bytes().contains("recorded")
      }
    }

    power_loss()
    start([])
    expect send("page", batch(["shirt"])).contains(`"small":2,`)
  })
}

test "a batch has up to 1000 garments, and can't share a connection with changes" {
  with_server(() => {
    expect send("page", batch([])).contains(`"items":[]`)
    expect send("page", batch(["hat"; 1000])).contains("unknown_garment")
    expect is_error(send("page", batch(["hat"; 1001])), "bad_request")
    expect is_error(send("seller", batch(["hat"])), "not_allowed")
  })
}

test "a chart is confirmed only once it's saved" {
  with_server(() => {
    set_disk_fault(:full)
    expect is_error(send("seller", set_shirt), "unavailable")
    expect ask() == "unknown_garment"
    set_disk_fault(:ok)
    expect send("seller", set_shirt) == ok

    power_loss()
    start([])
    expect ask(connection: "after") == "suggested M chart"
  })
}

test "a bad request or a long line is refused, and the connection stays open" {
  with_server(() => {
    expect is_error(send("seller", `{"type":"dance"}`), "bad_request")
    expect is_error(send("seller", set_shirt.replace("860", "990")), "bad_request")
    expect is_error(send("seller", "[".repeat(300_000)), "too_long")
    expect send("seller", set_shirt) == ok
  })
}

test "JSON that's nested too deeply is refused, and the batch behind it is still answered" {
  with_server(() => {
    depth = each(99, 100, 101, 100_000)
    deep = batch(["hat"]).replace(`"hat"`, "[".repeat(depth) + "]".repeat(depth))
    replies = send("page", deep + "\n" + batch(["hat"])).lines()
    expect replies.map(reply => first_garment(reply)) == ["bad_request", "hat"]
  })
}

test "a line that isn't JSON closes the connection, and the lines after it aren't run" {
  with_server(() => {
    line = each("HELLO", "[".repeat(200), "[".repeat(200) + "HELLO" + "]".repeat(200))
    reply = write_bytes("stranger", "{line}\n{sign_in}\n{set_shirt}\n", 1s)
    expect is_error(reply.bytes().utf8_lossy(), "not_json")
    expect reply.is_closed()
    expect saved_advice().contains("unknown_garment")
  })
}

test "the server starts on the fewest cores and on the most" {
  with_server(settings: ["STET_CORES={each(1, 255, 256)}"], () => {
    expect send("seller", set_shirt) == ok
    expect ask() == "suggested M chart"
  })
}

test "a shutdown doesn't wait for an idle client" {
  with_server(() => {
    expect send("seller", set_shirt) == ok
    since = checkpoint()
    send_sigterm()
    expect since.exit_codes() == [0]
    elapsed_ms = checkpoint().at - since.at
    expect elapsed_ms < 1000
  })
}

test "a change is refused unless its own connection has signed in" {
  with_server(() => {
    expect is_error(send("stranger", set_shirt), "not_allowed")
    expect saved_advice().contains("unknown_garment")
  })
}

test "a wrong token closes the connection" {
  with_server(() => {
    wrong = sign_in.replace(token, each("", "guess", token + "0"))
    reply = write_bytes("stranger", "{wrong}\n{set_shirt}\n", 1s)
    expect is_error(reply.bytes().utf8_lossy(), "bad_token")
    expect reply.is_closed()
    expect saved_advice().contains("unknown_garment")
  })
}

test "a change whose sync failed is either saved or not, and later changes allow for it" {
  with_server(() => {
    expect send("seller", set_shirt) == ok
    set_disk_fault(:error)
    expect is_error(
      send("seller", set_shirt.replace("860", "990").replace("940", "995")),
      "unavailable",
    )
    expect ask() == "suggested M chart"
    set_disk_fault(:ok)
    wait(10s)

    expect send("seller", set_shirt) == ok
    expect ask() == "suggested M chart"
    power_loss()
    start([])
    expect ask(connection: "after") == "suggested M chart"
  })
}

test "a checkpoint keeps every change, even one that's waiting for its sync" {
  with_server(() => {
    for change in [set_shirt, stock("L", true)] { expect send("seller", change) == ok }
    set_disk_fault(:slow(1s))

    // A checkpoint is made once 100 records are five minutes old.
    report_too_small(320)
    set_disk_fault(:ok)
    power_loss()
    start([])
    reply = send("after", batch(["shirt"]))
    expect reply.contains(`"sold_out","size":"L"`) and reply.contains(`"small":320,`)
  })
}

// The first start saves a shirt as an earlier release would have.
fn upgraded_main() -> u8 {
  save_old_store() catch _ { return 1 }
  main()
}

fn save_old_store() {
  if io.exists("data/state.0") { return }
  with saved_state.Store = database.open_in("data") {
    database.upkeep().run(() => database.change(rules.no_caller(), (state, _) => {
      state.set_chart("shirt", shirt_chart)
      state.set_stock("shirt", "L", true)
      for i in 0..5 {
        _ = state.record(fixtures.report("buyer-{i}", "M", :too_small))
      }
    }))

    database.close()
  }
}

test "what an earlier release saved is taken over, and only once" {
  scenarios.run(upgraded_main, settings: server_settings(), () => {
    expect ask() == "sold_out L buyers"
    expect send("seller", "{sign_in}\n{stock("L", false)}") == "{ok}\n{ok}"
    power_loss()
    start([])
    expect ask(connection: "after") == "suggested L buyers"
  })
}

test "a crash while an earlier release's data is taken over loses none of it" {
  scenarios.run(upgraded_main, settings: server_settings(), () => {
    send_sigterm()
    _ = move_away(journal_files + ["data/served"])
    simulate(() => start([]))
    power_loss()
    start([])
    expect ask() == "sold_out L buyers"
  })
}

const journal_files: List<Text> = ["data/shop.0", "data/shop.1", "data/shop.end"]

// Returns the files that were there.
fn move_away(paths: [Text]) -> List<(Text, List<u8>)> {
  files = paths.filter_map(path => some((copy path, try scenarios.read_file_bytes(path))))
  for (path, _) in files { scenarios.remove_file(path) }
  files
}

fn put_back(files: [(Text, List<u8>)]) {
  for (path, contents) in files { scenarios.write_file(path, contents) }
}

test "once it has served from the journal, it won't start on an earlier release's data alone" {
  scenarios.run(upgraded_main, settings: server_settings(), () => {
    expect sign_in_and_send("seller", stock("M", true)) == "{ok}\n{ok}"
    send_sigterm()
    journal = move_away(journal_files)
    for setting in ["DATA_THERE=0", "DATA_THERE=1", "DATA_THERE=0"] {
      since = checkpoint()
      start([setting])
      expect since.exit_codes() == [4] and since.was_logged("the journal is missing")
    }

    put_back(journal)
    start([])
    expect ask(900) == "sold_out M buyers"
  })
}

// If the old store is removed, `upgraded_main` saves it again, as if it were restored from a
// backup.
test "whichever files are lost or emptied, old data never replaces a confirmed change" (_seed: u8) {
  scenarios.run(upgraded_main, settings: server_settings(), () => {
    expect sign_in_and_send("seller", stock("M", true)) == "{ok}\n{ok}"
    for turn in 0..3 {
      match Sim.below(3) {
        0 => send_sigterm()
        1 => scenarios.kill()
        else => power_loss()
      }

      if Sim.below(3) == 0 {
        _ = move_away(["data/state.0", "data/state.1", "data/state.end"])
      }

      lost = move_away(journal_files.filter(_ => Sim.below(3) <= turn))
      if Sim.below(2) == 0 {
        for (path, _) in lost { scenarios.write_file(path, "") }
      }

      since = checkpoint()
      start([])
      if not lost.is_empty() and since.exit_codes() == [4] { return }
      expect ask(900, connection: "page-{turn}") == "sold_out M buyers"
    }
  })
}

test "changes that are sent together are answered in order, each after those before it" {
  with_server(() => {
    lines = [
      stock("M", true),
      set_shirt,
      report("ann", "M", :too_small),
      stock("M", true).replace("shirt", `\u0073hirt`),
      `{"type":"dance"}`,
      report("bo", "M", :kept),
      set_shirt.replace("860", "850"),
      batch(["shirt"]),
      report("cy", "S", :kept),
      "[".repeat(300_000),
      stock("XL", true),
      "HELLO",
      stock("M", false),
    ]

    replies = send("seller", lines.join("\n")).lines().map(line => {
      reply = json.parse(line)
      ["code", "verdict", "type"].filter_map(field => reply.at(field).opt_text())[0]
    })

    expect replies.join(" ")
      == "not_found ok small ok bad_request true_to_size ok not_allowed large too_long not_found not_json"
    expect ask() == "sold_out M chart"
    expect saved_advice().contains(`"buyers":{"small":0,"true_to_size":0,"large":1}`)
  })
}

test "changes that are sent together share a sync, even if their names have escapes" {
  with_server(() => {
    expect send("seller", set_shirt) == ok
    set_disk_fault(:slow(2s))
    prefix = each("buyer", `"buyer"`)
    reports = List.filled_by(300, i => report("{prefix}-{i}", "M", :too_small))
    early = write_bytes("seller", reports.join("\n") + "\n", 0s).bytes()
    wait(10s)
    expect concat([early, write_bytes("seller", "", 1s).bytes()]).utf8_lossy().count("small") == 300
  })
}

test "whatever fails, reports that several sellers send together are kept if they're confirmed" {
  with_server(() => {
    expect send("seller", set_shirt) == ok
    sizes: List<Name> = ["S", "L"]
    replies = simulate(() => tasks.map_index(2, i => {
      reports = List.filled_by(3, j => report("buyer-{i}-{j}", sizes[i], :kept))
      send("seller-{i}", "{sign_in}\n{reports.join("\n")}")
    }))

    power_loss()
    start([])
    counts = json.parse(send("page", batch(["shirt"]))).at("items").item(0).at("buyers")
    expect replies[0].count("recorded") <= counts.at("large").int() <= 3
    expect replies[1].count("recorded") <= counts.at("small").int() <= 3
  })
}

test "a connection is closed after ten silent minutes, or half a minute into a line" {
  with_server(() => {
    (start_of_line, limit) = each(("", 10m), ("[", 30s))
    expect ask() == "unknown_garment"
    _ = write_bytes("page", start_of_line, 0s)
    wait(limit - 5s)
    expect not write_bytes("page", "", 1s).is_closed()
    expect write_bytes("page", "", 10s).is_closed()
  })
}
