// Saving changes, on a disk that may be slow or fail.
import json
import tasks
import server/scenarios { power_loss, set_disk_fault, start, wait, write_bytes, write_bytes_until }
import ../chart { Name }
import ./harness { is_error, ok, send, sign_in, with_server }
import ./shirt { ask, batch, report, report_too_small, set_shirt, stock }

with scenarios

test "a chart is confirmed only once it's saved" {
  with_server(() => {
    set_disk_fault(:full)
    expect is_error(send("seller", set_shirt), "unavailable")
    expect ask() == "unknown_garment"
    set_disk_fault(:ok)
    expect send("seller", set_shirt) == ok

    power_loss()
    start([])
    expect ask(connection: "after") == "suggested M chart"
  })
}

test "a change whose sync failed is either saved or not, and later changes allow for it" {
  with_server(() => {
    expect send("seller", set_shirt) == ok
    set_disk_fault(:error)
    expect is_error(
      send("seller", set_shirt.replace("860", "990").replace("940", "995")),
      "unavailable",
    )
    expect ask() == "suggested M chart"
    set_disk_fault(:ok)
    wait(10s)

    expect send("seller", set_shirt) == ok
    expect ask() == "suggested M chart"
    power_loss()
    start([])
    expect ask(connection: "after") == "suggested M chart"
  })
}

test "a checkpoint keeps every change, even one that's waiting for its sync" {
  with_server(() => {
    for change in [set_shirt, stock("L", true)] { expect send("seller", change) == ok }
    set_disk_fault(:slow(1s))

    // A checkpoint is made once 100 records are five minutes old.
    report_too_small(320)
    set_disk_fault(:ok)
    power_loss()
    start([])
    reply = send("after", batch(["shirt"]))
    expect reply.contains(`"sold_out","size":"L"`) and reply.contains(`"small":320,`)
  })
}

test "changes that are sent together share a sync, even if their names have escapes" {
  with_server(() => {
    expect send("seller", set_shirt) == ok
    set_disk_fault(:slow(2s))
    prefix = each("buyer", `"buyer"`)
    reports = List.filled_by(300, i => report("{prefix}-{i}", "M", :too_small))
    early = write_bytes("seller", reports.join("\n") + "\n", 0s).bytes()
    wait(10s)
    expect concat([early, write_bytes("seller", "", 1s).bytes()]).utf8_lossy().count("small") == 300
  })
}

test "whatever fails, a confirmed report is kept, and one that's sent again counts once" {
  with_server(() => {
    expect send("seller", set_shirt) == ok
    reports = List.filled_by(2, i => "{sign_in}\n{report("buyer-{i}", "M", :too_small)}")
    replies = simulate(() => tasks.map_index(2, i => send("first-{i}", reports[i])))
    for i, reply in replies {
      if not reply.contains("recorded") {
        // A slow sync may outlast the faults, so this reads on through the pause after the sign-in.
        again =
          write_bytes_until("again-{i}", "{reports[i]}\n", 10s, it => it.bytes().lines().size == 2)
        expect again.bytes().contains("recorded")
      }
    }

    power_loss()
    start([])
    expect send("page", batch(["shirt"])).contains(`"small":2,`)
  })
}

test "whatever fails, reports that several sellers send together are kept if they're confirmed" {
  with_server(() => {
    expect send("seller", set_shirt) == ok
    sizes: List<Name> = ["S", "L"]
    replies = simulate(() => tasks.map_index(2, i => {
      reports = List.filled_by(3, j => report("buyer-{i}-{j}", sizes[i], :kept))
      send("seller-{i}", "{sign_in}\n{reports.join("\n")}")
    }))

    power_loss()
    start([])
    counts = json.parse(send("page", batch(["shirt"]))).at("items").item(0).at("buyers")
    expect replies[0].count("recorded") <= counts.at("large").int() <= 3
    expect replies[1].count("recorded") <= counts.at("small").int() <= 3
  })
}
