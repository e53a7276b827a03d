// These tests run the real main on a simulated network, disk and clock.
import io
import json
import net
import sim
import tasks
import server/listener
import server/rules
import server/saved_state
import server/scenarios {
  checkpoint, move_clock, power_loss, send_sigterm, set_disk_fault, start, wait, write_bytes,
  write_bytes_until,
}
import ./chart { Name }
import ./fixtures
import ./scenes/harness {
  first_garment, is_error, ok, send, server_settings, sign_in, sign_in_and_send, token, with_server,
}
import ./scenes/shirt {
  add_small_shirt, ask, batch, full_answer, late_answer, report, report_too_small, returned_m,
  saved_advice, set_chart, set_shirt, shirt_batch, shirt_chart, shirt_reply, stock, with_sent_at,
}
import ./state { database }

with scenarios

test "stock is only set by the seller, for a size on a chart" {
  with_server(() => {
    expect is_error(send("seller", stock("M", true)), "not_found")
    expect send("seller", set_shirt) == ok
    expect is_error(send("seller", stock("XL", true)), "not_found")
    expect is_error(send("stranger", stock("M", true)), "not_allowed")
    expect ask() == "suggested M chart"
  })
}

test "changes to one garment at the same time are all kept" {
  with_server(() => {
    expect send("seller", set_shirt) == ok
    changes: List<Text> = [stock("S", true), stock("M", true), set_shirt.replace("860", "800")]
    simulate(only: [], () => {
      replies = tasks.map_index(3, i => sign_in_and_send("seller-{i}", changes[i]))
      expect replies.all(reply => reply == "{ok}\n{ok}")
    })

    expect [ask(810), ask(980), ask(1050)]
      == ["sold_out S chart", "sold_out M chart", "suggested L chart"]
  })
}

test "a report is answered with the buyer's verdict, if it gives one" {
  with_server(() => {
    expect is_error(send("seller", report("ann", "M", :too_small)), "not_found")
    expect send("seller", set_shirt) == ok
    expect is_error(send("seller", report("ann", "XL", :too_small)), "not_found")
    expect is_error(send("stranger", report("cy", "M", :too_small)), "not_allowed")
    expect send("seller", report("ann", "M", :too_small)) == `{"type":"recorded","verdict":"small"}`
    expect send("seller", report("bo", "M", :other_return)) == `{"type":"recorded"}`
    expect saved_advice().contains(`"buyers":{"small":1,"true_to_size":0,"large":0}`)
  })
}

test "a deadline that leaves no time gets the chart's size, and any other gets the buyers'" {
  with_server(() => {
    expect send("seller", set_shirt) == ok
    report_too_small(5)
    expect send("page", batch(["shirt"], deadline_ms: 0))
      .contains(`"size":"M","evidence":"chart","chart_size":"M","cut_short":true`)

    wait(1m)  // Time between batches isn't counted.
    expect send("page", batch(["shirt"], deadline_ms: each(1, 1 << 56)))
      .contains(`"size":"L","evidence":"buyers"`)
    expect is_error(send("page", batch(["shirt"], deadline_ms: -1)), "bad_request")
  })
}

test "a time of sending that isn't a whole number in range is refused, and the next is answered" {
  with_server(() => {
    for value in ["-1", "1.5", `"now"`, "9007199254740992", `"5"`, "true", "[]", "1e400"] {
      replies = send("page", with_sent_at(batch(["hat"]), value) + "\n" + batch(["hat"])).lines()
      expect replies.map(reply => first_garment(reply)) == ["bad_request", "hat"]
    }
  })
}

fn now_ms() -> Int { checkpoint().at }

test "a batch whose time of sending leaves it time gets the full answer" {
  with_server(() => {
    add_small_shirt()
    expect send("page", shirt_batch(5_000, now_ms())) == full_answer
    expect send("page", with_sent_at(shirt_batch(5_000, none), "null")) == full_answer
    expect send("page", shirt_batch(5_000, none)) == full_answer
    expect send("page", shirt_batch(60_000, now_ms() - 10_000)) == full_answer
    expect send("page", shirt_batch(1 << 56, 0)) == full_answer
  })
}

test "one that was sent too long ago gets the late answer, in which a return still counts" {
  with_server(() => {
    add_small_shirt()
    for sent_at_ms in [now_ms() - 10_000, 0] {
      expect send("page", shirt_batch(5_000, sent_at_ms)) == late_answer
      expect send("page", shirt_batch(5_000, sent_at_ms, [returned_m])).ends_with(
        `"size":"L","evidence":"returned","chart_size":"M","cut_short":true}],"late":true}`
      )
    }
  })
}

test "a time of sending that's in the future is ignored" {
  with_server(() => {
    add_small_shirt()
    for sent_at_ms in [now_ms() + 3_600_000, 9_007_199_254_740_991] {
      expect send("page", shirt_batch(5_000, sent_at_ms)) == full_answer
      hurried = send("page", shirt_batch(0, sent_at_ms))
      expect hurried.contains(`"cut_short":true`) and hurried == send("page", shirt_batch(0, none))
    }

    expect send("page", shirt_batch(0, now_ms() + 1)).contains(`"cut_short":true`)
  })
}

test "a batch's time of sending doesn't move the deadlines of those behind it" {
  with_server(() => {
    add_small_shirt()
    now = now_ms()
    lines = [shirt_batch(5_000, now - 10_000), shirt_batch(5_000, now), shirt_batch(5_000, none)]
    expect send("page", lines.join("\n")) == [late_answer, full_answer, full_answer].join("\n")
  })
}

test "a time of sending goes by the date as it is now, even if that has been changed" {
  with_server(() => {
    add_small_shirt()
    for change in [0s, -1h, 2h] {
      move_clock(change)
      expect send("page", shirt_batch(500, now_ms() - 490)) == full_answer
      expect send("page", shirt_batch(500, now_ms() - 510)) == late_answer
    }
  })
}

// The server is held up by replies that aren't being read, both before the batches are sent and
// after. So its own estimate of when they came is too early.
test "whatever times its neighbors give, a batch is late exactly if its own has run out" (
  _seed: u8,
) {
  cores = sim.one_of([1, 4])
  with_server(settings: ["STET_CORES={cores}"], () => {
    add_small_shirt()

    // `write_bytes` won't do here, since it reads as it writes, which can end the hold-up.
    socket = net.connect("127.0.0.1", scenarios.port)
    var connection = listener.wrap_outgoing(socket.id(), 60s)
    estimate = now_ms()
    large = batch(List.filled_by(1000, i => "\u{1}".repeat(42) + "{i}"))
    connection.send("{large}\n")
    wait(sim.one_of([0s, 2s, 10s]))

    (sent, hold_ms) = (now_ms(), sim.one_of([0, 2_000, 10_000]))
    var lines = "", expected = List<Text>()
    for _ in 0..1 + Sim.below(20) {
      times: List<Int?> = [none, sent, sent, sent - 2_000, sent - 10_000, 0, sent + 3_600_000]
      (time, deadline_ms) = (sim.one_of(times), 1_000 + 2_000 * Sim.below(12))
      has_returned = Sim.below(2) == 0
      lines += " ".repeat(sim.one_of([0, 3_000]))
      lines += shirt_batch(deadline_ms, time, if has_returned { [returned_m] } else { [] }) + "\n"

      start = if time is some(given) and given <= sent { given } else { estimate }
      is_late = sent + hold_ms > start + deadline_ms
      expected.push(shirt_reply(is_late, is_late, has_returned))
    }

    connection.send(lines)
    wait(1ms * hold_ms + 100ms)  // They have to reach the server before it's let go.
    _ = connection.read_line(1 << 20)
    for reply in expected { expect connection.read_line(1 << 20).utf8_lossy() == reply }

    wait(1s)
    expect connection.buffered_size() == 0 and Net.peek(socket) is :quiet
  })
}

test "a batch's time runs while it waits behind others on its connection" {
  with_server(() => {
    expect send("seller", set_shirt) == ok

    // The server is held up for a second, since the replies to the large batches aren't being read.
    large = batch(List.filled_by(1000, i => "{i}"))
    lines = [large, large, batch(["shirt"], deadline_ms: 500), batch(["shirt"], deadline_ms: 5000)]
    early = write_bytes("page", lines.join("\n") + "\n", 0s).bytes()
    wait(1s)
    replies = concat([early, write_bytes("page", "", 1s).bytes()]).utf8_lossy()

    expect replies.lines()[2].ends_with(`"cut_short":true}],"late":true}`)
    expect replies.lines()[3].ends_with(`"cut_short":false}],"late":false}`)
  })
}

test "a batch's time runs while it's still in the socket" {
  with_server(() => {
    expect send("seller", set_shirt) == ok

    // The last batch is sent while the server is held up by the replies to the large ones. A write
    // also reads 64 KB, so there have to be enough of those to hold it up again.
    large = batch(List.filled_by(1000, i => "{i}"))
    var replies = write_bytes("page", "{large}\n".repeat(6) + batch([]) + "\n", 0s).bytes()
    wait(10ms)
    replies += write_bytes("page", batch(["shirt"], deadline_ms: 500) + "\n", 0s).bytes()
    wait(1s)
    replies += write_bytes("page", "", 1s).bytes()

    expect replies.utf8_lossy().lines()[7].ends_with(`"cut_short":true}],"late":true}`)
  })
}

// Nothing here is held up by the machine, so even one stall is the server's own.
test "every reply on a long-lived connection comes within its deadline" {
  set_time_limit(120s)
  with_server(() => {
    garments = List.filled_by(48, i => "g{i}")
    _ = send("seller", garments.map(it => set_chart(it, shirt_chart)).join("\n"))
    line = batch(garments, deadline_ms: 20)
    expected = send("page", line)
    expect expected.count(`"cut_short":false`) == 48 and expected.ends_with(`"late":false}`)
    for _ in 0..5_000 {
      expect write_bytes("page", "{line}\n", 20ms).bytes() == "{expected}\n".bytes
    }
  })
}

test "a batch doesn't wait for the disk" {
  with_server(() => {
    expect send("seller", set_shirt) == ok
    set_disk_fault(:slow(5s))
    (confirmed, advised) = tasks.all(
      () => send("seller", stock("M", true)),
      () => {
        wait(1s)
        ask()
      },
    )

    expect (confirmed, advised) == (ok, "suggested M chart")
    expect ask() == "sold_out M chart"
  })
}

test "whatever fails, a confirmed report is kept, and one that's sent again counts once" {
  with_server(() => {
    expect send("seller", set_shirt) == ok
    reports = List.filled_by(2, i => "{sign_in}\n{report("buyer-{i}", "M", :too_small)}")
    replies = simulate(() => tasks.map_index(2, i => send("first-{i}", reports[i])))
    for i, reply in replies {
      if not reply.contains("recorded") {
        // A slow sync may outlast the faults, so this reads on through the pause after the sign-in.
        again =
          write_bytes_until("again-{i}", "{reports[i]}\n", 10s, it => it.bytes().lines().size == 2)
        expect again.bytes().contains("recorded")
      }
    }

    power_loss()
    start([])
    expect send("page", batch(["shirt"])).contains(`"small":2,`)
  })
}

test "a batch has up to 1000 garments, and can't share a connection with changes" {
  with_server(() => {
    expect send("page", batch([])).contains(`"items":[]`)
    expect send("page", batch(["hat"; 1000])).contains("unknown_garment")
    expect is_error(send("page", batch(["hat"; 1001])), "bad_request")
    expect is_error(send("seller", batch(["hat"])), "not_allowed")
  })
}

test "a chart is confirmed only once it's saved" {
  with_server(() => {
    set_disk_fault(:full)
    expect is_error(send("seller", set_shirt), "unavailable")
    expect ask() == "unknown_garment"
    set_disk_fault(:ok)
    expect send("seller", set_shirt) == ok

    power_loss()
    start([])
    expect ask(connection: "after") == "suggested M chart"
  })
}

test "a bad request or a long line is refused, and the connection stays open" {
  with_server(() => {
    expect is_error(send("seller", `{"type":"dance"}`), "bad_request")
    expect is_error(send("seller", set_shirt.replace("860", "990")), "bad_request")
    expect is_error(send("seller", "[".repeat(300_000)), "too_long")
    expect send("seller", set_shirt) == ok
  })
}

test "JSON that's nested too deeply is refused, and the batch behind it is still answered" {
  with_server(() => {
    depth = each(99, 100, 101, 100_000)
    deep = batch(["hat"]).replace(`"hat"`, "[".repeat(depth) + "]".repeat(depth))
    replies = send("page", deep + "\n" + batch(["hat"])).lines()
    expect replies.map(reply => first_garment(reply)) == ["bad_request", "hat"]
  })
}

test "a line that isn't JSON closes the connection, and the lines after it aren't run" {
  with_server(() => {
    line = each("HELLO", "[".repeat(200), "[".repeat(200) + "HELLO" + "]".repeat(200))
    reply = write_bytes("stranger", "{line}\n{sign_in}\n{set_shirt}\n", 1s)
    expect is_error(reply.bytes().utf8_lossy(), "not_json")
    expect reply.is_closed()
    expect saved_advice().contains("unknown_garment")
  })
}

test "the server starts on the fewest cores and on the most" {
  with_server(settings: ["STET_CORES={each(1, 255, 256)}"], () => {
    expect send("seller", set_shirt) == ok
    expect ask() == "suggested M chart"
  })
}

test "a shutdown doesn't wait for an idle client" {
  with_server(() => {
    expect send("seller", set_shirt) == ok
    since = checkpoint()
    send_sigterm()
    expect since.exit_codes() == [0]
    elapsed_ms = checkpoint().at - since.at
    expect elapsed_ms < 1000
  })
}

test "a change is refused unless its own connection has signed in" {
  with_server(() => {
    expect is_error(send("stranger", set_shirt), "not_allowed")
    expect saved_advice().contains("unknown_garment")
  })
}

test "a wrong token closes the connection" {
  with_server(() => {
    wrong = sign_in.replace(token, each("", "guess", token + "0"))
    reply = write_bytes("stranger", "{wrong}\n{set_shirt}\n", 1s)
    expect is_error(reply.bytes().utf8_lossy(), "bad_token")
    expect reply.is_closed()
    expect saved_advice().contains("unknown_garment")
  })
}

test "a change whose sync failed is either saved or not, and later changes allow for it" {
  with_server(() => {
    expect send("seller", set_shirt) == ok
    set_disk_fault(:error)
    expect is_error(
      send("seller", set_shirt.replace("860", "990").replace("940", "995")),
      "unavailable",
    )
    expect ask() == "suggested M chart"
    set_disk_fault(:ok)
    wait(10s)

    expect send("seller", set_shirt) == ok
    expect ask() == "suggested M chart"
    power_loss()
    start([])
    expect ask(connection: "after") == "suggested M chart"
  })
}

test "a checkpoint keeps every change, even one that's waiting for its sync" {
  with_server(() => {
    for change in [set_shirt, stock("L", true)] { expect send("seller", change) == ok }
    set_disk_fault(:slow(1s))

    // A checkpoint is made once 100 records are five minutes old.
    report_too_small(320)
    set_disk_fault(:ok)
    power_loss()
    start([])
    reply = send("after", batch(["shirt"]))
    expect reply.contains(`"sold_out","size":"L"`) and reply.contains(`"small":320,`)
  })
}

// The first start saves a shirt as an earlier release would have.
fn upgraded_main() -> u8 {
  save_old_store() catch _ { return 1 }
  main()
}

fn save_old_store() {
  if io.exists("data/state.0") { return }
  with saved_state.Store = database.open_in("data") {
    database.upkeep().run(() => database.change(rules.no_caller(), (state, _) => {
      state.set_chart("shirt", shirt_chart)
      state.set_stock("shirt", "L", true)
      for i in 0..5 {
        _ = state.record(fixtures.report("buyer-{i}", "M", :too_small))
      }
    }))

    database.close()
  }
}

test "what an earlier release saved is taken over, and only once" {
  scenarios.run(upgraded_main, settings: server_settings(), () => {
    expect ask() == "sold_out L buyers"
    expect send("seller", "{sign_in}\n{stock("L", false)}") == "{ok}\n{ok}"
    power_loss()
    start([])
    expect ask(connection: "after") == "suggested L buyers"
  })
}

test "a crash while an earlier release's data is taken over loses none of it" {
  scenarios.run(upgraded_main, settings: server_settings(), () => {
    send_sigterm()
    _ = move_away(journal_files + ["data/served"])
    simulate(() => start([]))
    power_loss()
    start([])
    expect ask() == "sold_out L buyers"
  })
}

const journal_files: List<Text> = ["data/shop.0", "data/shop.1", "data/shop.end"]

// Returns the files that were there.
fn move_away(paths: [Text]) -> List<(Text, List<u8>)> {
  files = paths.filter_map(path => some((copy path, try scenarios.read_file_bytes(path))))
  for (path, _) in files { scenarios.remove_file(path) }
  files
}

fn put_back(files: [(Text, List<u8>)]) {
  for (path, contents) in files { scenarios.write_file(path, contents) }
}

test "once it has served from the journal, it won't start on an earlier release's data alone" {
  scenarios.run(upgraded_main, settings: server_settings(), () => {
    expect sign_in_and_send("seller", stock("M", true)) == "{ok}\n{ok}"
    send_sigterm()
    journal = move_away(journal_files)
    for setting in ["DATA_THERE=0", "DATA_THERE=1", "DATA_THERE=0"] {
      since = checkpoint()
      start([setting])
      expect since.exit_codes() == [4] and since.was_logged("the journal is missing")
    }

    put_back(journal)
    start([])
    expect ask(900) == "sold_out M buyers"
  })
}

// If the old store is removed, `upgraded_main` saves it again, as if it were restored from a
// backup.
test "whichever files are lost or emptied, old data never replaces a confirmed change" (_seed: u8) {
  scenarios.run(upgraded_main, settings: server_settings(), () => {
    expect sign_in_and_send("seller", stock("M", true)) == "{ok}\n{ok}"
    for turn in 0..3 {
      match Sim.below(3) {
        0 => send_sigterm()
        1 => scenarios.kill()
        else => power_loss()
      }

      if Sim.below(3) == 0 {
        _ = move_away(["data/state.0", "data/state.1", "data/state.end"])
      }

      lost = move_away(journal_files.filter(_ => Sim.below(3) <= turn))
      if Sim.below(2) == 0 {
        for (path, _) in lost { scenarios.write_file(path, "") }
      }

      since = checkpoint()
      start([])
      if not lost.is_empty() and since.exit_codes() == [4] { return }
      expect ask(900, connection: "page-{turn}") == "sold_out M buyers"
    }
  })
}

test "changes that are sent together are answered in order, each after those before it" {
  with_server(() => {
    lines = [
      stock("M", true),
      set_shirt,
      report("ann", "M", :too_small),
      stock("M", true).replace("shirt", `\u0073hirt`),
      `{"type":"dance"}`,
      report("bo", "M", :kept),
      set_shirt.replace("860", "850"),
      batch(["shirt"]),
      report("cy", "S", :kept),
      "[".repeat(300_000),
      stock("XL", true),
      "HELLO",
      stock("M", false),
    ]

    replies = send("seller", lines.join("\n")).lines().map(line => {
      reply = json.parse(line)
      ["code", "verdict", "type"].filter_map(field => reply.at(field).opt_text())[0]
    })

    expect replies.join(" ")
      == "not_found ok small ok bad_request true_to_size ok not_allowed large too_long not_found not_json"
    expect ask() == "sold_out M chart"
    expect saved_advice().contains(`"buyers":{"small":0,"true_to_size":0,"large":1}`)
  })
}

test "changes that are sent together share a sync, even if their names have escapes" {
  with_server(() => {
    expect send("seller", set_shirt) == ok
    set_disk_fault(:slow(2s))
    prefix = each("buyer", `"buyer"`)
    reports = List.filled_by(300, i => report("{prefix}-{i}", "M", :too_small))
    early = write_bytes("seller", reports.join("\n") + "\n", 0s).bytes()
    wait(10s)
    expect concat([early, write_bytes("seller", "", 1s).bytes()]).utf8_lossy().count("small") == 300
  })
}

test "whatever fails, reports that several sellers send together are kept if they're confirmed" {
  with_server(() => {
    expect send("seller", set_shirt) == ok
    sizes: List<Name> = ["S", "L"]
    replies = simulate(() => tasks.map_index(2, i => {
      reports = List.filled_by(3, j => report("buyer-{i}-{j}", sizes[i], :kept))
      send("seller-{i}", "{sign_in}\n{reports.join("\n")}")
    }))

    power_loss()
    start([])
    counts = json.parse(send("page", batch(["shirt"]))).at("items").item(0).at("buyers")
    expect replies[0].count("recorded") <= counts.at("large").int() <= 3
    expect replies[1].count("recorded") <= counts.at("small").int() <= 3
  })
}

test "batches that are sent together are answered in order, whatever is between them" {
  with_server(() => {
    expect send("seller", set_shirt) == ok
    lines = [
      batch(["shirt"], 900),
      batch(["shirt"], 980) + "\r",
      batch(["shirt"], 1050).replace("shirt", `\u0073hirt`),
      stock("M", true),
      batch(["shirt"], 900, deadline_ms: 0),
      batch(["shirt"], 980),
      "HELLO",
      batch(["shirt"], 1050),
    ]

    replies = send("page", lines.join("\n")).lines().map(line => {
      reply = json.parse(line)
      reply.at("code").opt_text() else reply.at("items").item(0).at("size").text()
    })

    expect replies.join(" ") == "S M L not_allowed S M not_json"
  })
}

// Each is 2 KB, and asks about a garment that's named for its place in the backlog.
fn backlog(count: Int, deadline_ms: Int = 60_000) -> List<Text> {
  List.filled_by(count, i => " ".repeat(2_000) + batch(["{i}", "shirt"], deadline_ms: deadline_ms))
}

test "backlogs that other cores help with are answered in order, up to a line that isn't JSON" {
  with_server(() => {
    expect send("seller", set_shirt) == ok
    var lines = backlog(120), expected = List<Text>.filled_by(101, i => "{i}")
    (lines[40], expected[40]) = (`{"garments":[]}`, "bad_request")
    (lines[60], expected[60]) = (stock("M", true), "not_allowed")
    (lines[100], expected[100]) = ("]}", "not_json")

    simulate(only: [], () => tasks.each_index(2, i => {
      replies =
        write_bytes_until("page-{i}", lines.join("\n") + "\n", 10s, reply => reply.is_closed())
      expect replies.bytes().utf8_lossy().lines().map(reply => first_garment(reply)) == expected
    }))
  })
}

test "a backlog whose replies are too large for helpers to hold gets them all, in order" {
  with_server(() => {
    sizes = json.encode(["S", "M", "L"].map(size => size + "\u{1}".repeat(63)))
    garments = List.filled_by(100, i => "g{i}")
    charts = garments.map(it => set_chart(it, shirt_chart).replace(`["S","M","L"]`, sizes))
    _ = send("seller", charts.join("\n"))

    lines = List.filled_by(100, i => batch(["{i}"] + garments, deadline_ms: 60_000))
    first = send("page", lines[0])
    expect first.size > 80_000
    expected = List.filled_by(100, i => first.replace(`"garment":"0"`, `"garment":"` + "{i}\""))
    expect send("page", lines.join("\n")) == expected.join("\n")
  })
}

// A page that's urgent or large is sent without waiting for the rest of its run.
test "runs that are sent in parts get each reply once, in order, however long they're held up" (
  _seed: u8,
) {
  cores = sim.one_of([2, 3, 4])
  with_server(settings: ["STET_CORES={cores}"], () => {
    expected = List<Text>.filled_by(40, i => "{i}")
    lines = expected.map(name => {
      others = List<Text>.filled_by(sim.one_of([0, 0, 0, 0, 600]), i => "g{i}")
      " ".repeat(2_000) + batch([name] + others, deadline_ms: sim.one_of([3, 500, 60_000])) + "\n"
    })

    tasks.each_index(2, i => {
      var replies = write_bytes("page-{i}", lines.join(""), 0s).bytes()
      wait(1s * i)
      replies += write_bytes("page-{i}", "", 1s).bytes()
      expect replies.utf8_lossy().lines().map(reply => first_garment(reply)) == expected
    })
  })
}

test "a connection can sign in behind a backlog" {
  with_server(() => {
    line =
      sign_in.replace("sign_in", each("sign_in", `\u0073ign_in`, `sign\u005Fin`, `sign_i\u006e`))
    replies = send("both", (backlog(60) + [line, set_shirt, batch(["hat"])]).join("\n")).lines()
    expect first_garment(replies[59]) == "59"
    expect replies[60] == ok and replies[61] == ok and is_error(replies[62], "not_allowed")
  })
}

test "a reply that a helper had ready says so if it's late by its turn" {
  with_server(() => {
    expect send("seller", set_shirt) == ok
    large = batch(List.filled_by(1000, i => "{i}"))
    lines = backlog(20) + [large, large, large] + backlog(10, 500)
    var replies = write_bytes("page", lines.join("\n") + "\n", 0s).bytes()
    wait(1s)
    replies += write_bytes("page", "", 1s).bytes()

    for reply in replies.utf8_lossy().lines()[23..33] {
      expect reply.ends_with(`"cut_short":true}],"late":true}`)
    }
  })
}

test "a batch that comes while a reply is held up is dated from before that" {
  with_server(() => {
    expect send("seller", set_shirt) == ok

    // A write also reads, so the reply has to be large enough to stay held up after the next one.
    large = batch(List.filled_by(1000, i => "\u{1}".repeat(42) + "{i}"))
    var replies = write_bytes("page", "{large}\n", 0s).bytes()
    wait(10ms)
    replies += write_bytes("page", batch(["shirt"], deadline_ms: 500) + "\n", 0s).bytes()
    wait(1s)
    replies += write_bytes("page", "", 1s).bytes()

    expect replies.ends_with(`"cut_short":true}],"late":true}` + "\n")
  })
}

test "a batch's time starts when its line is complete, and after any line that was too long" {
  with_server(() => {
    expect send("seller", set_shirt) == ok
    line = batch(["shirt"])
    expect write_bytes("page", "{line}\n{line[..20]}", 1s).bytes().contains(`"late":false`)
    wait(10s)
    expect send("page", line[20..]).ends_with(`"cut_short":false}],"late":false}`)

    wait(1m)
    expect send("page", "[".repeat(300_000) + "\n" + line)
      .ends_with(`"cut_short":false}],"late":false}`)
  })
}

test "a connection is closed after ten silent minutes, or half a minute into a line" {
  with_server(() => {
    (start_of_line, limit) = each(("", 10m), ("[", 30s))
    expect ask() == "unknown_garment"
    _ = write_bytes("page", start_of_line, 0s)
    wait(limit - 5s)
    expect not write_bytes("page", "", 1s).is_closed()
    expect write_bytes("page", "", 10s).is_closed()
  })
}
