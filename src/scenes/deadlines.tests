// The deadlines of batches that the server has to date by their arrival.
import tasks
import server/scenarios { set_disk_fault, wait, write_bytes }
import ./harness { is_error, ok, send, with_server }
import ./shirt { ask, batch, report_too_small, set_chart, set_shirt, shirt_chart, stock }

with scenarios

test "a deadline that leaves no time gets the chart's size, and any other gets the buyers'" {
  with_server(() => {
    expect send("seller", set_shirt) == ok
    report_too_small(5)
    expect send("page", batch(["shirt"], deadline_ms: 0))
      .contains(`"size":"M","evidence":"chart","chart_size":"M","cut_short":true`)

    wait(1m)  // Time between batches isn't counted.
    expect send("page", batch(["shirt"], deadline_ms: each(1, 1 << 56)))
      .contains(`"size":"L","evidence":"buyers"`)
    expect is_error(send("page", batch(["shirt"], deadline_ms: -1)), "bad_request")
  })
}

test "a batch's time runs while it waits behind others on its connection" {
  with_server(() => {
    expect send("seller", set_shirt) == ok

    // The server is held up for a second, since the replies to the large batches aren't being read.
    large = batch(List.filled_by(1000, i => "{i}"))
    lines = [large, large, batch(["shirt"], deadline_ms: 500), batch(["shirt"], deadline_ms: 5000)]
    early = write_bytes("page", lines.join("\n") + "\n", 0s).bytes()
    wait(1s)
    replies = concat([early, write_bytes("page", "", 1s).bytes()]).utf8_lossy()

    expect replies.lines()[2].ends_with(`"cut_short":true}],"late":true}`)
    expect replies.lines()[3].ends_with(`"cut_short":false}],"late":false}`)
  })
}

test "a batch's time runs while it's still in the socket" {
  with_server(() => {
    expect send("seller", set_shirt) == ok

    // The last batch is sent while the server is held up by the replies to the large ones. A write
    // also reads 64 KB, so there have to be enough of those to hold it up again.
    large = batch(List.filled_by(1000, i => "{i}"))
    var replies = write_bytes("page", "{large}\n".repeat(6) + batch([]) + "\n", 0s).bytes()
    wait(10ms)
    replies += write_bytes("page", batch(["shirt"], deadline_ms: 500) + "\n", 0s).bytes()
    wait(1s)
    replies += write_bytes("page", "", 1s).bytes()

    expect replies.utf8_lossy().lines()[7].ends_with(`"cut_short":true}],"late":true}`)
  })
}

test "a batch that comes while a reply is held up is dated from before that" {
  with_server(() => {
    expect send("seller", set_shirt) == ok

    // A write also reads, so the reply has to be large enough to stay held up after the next one.
    large = batch(List.filled_by(1000, i => "\u{1}".repeat(42) + "{i}"))
    var replies = write_bytes("page", "{large}\n", 0s).bytes()
    wait(10ms)
    replies += write_bytes("page", batch(["shirt"], deadline_ms: 500) + "\n", 0s).bytes()
    wait(1s)
    replies += write_bytes("page", "", 1s).bytes()

    expect replies.ends_with(`"cut_short":true}],"late":true}` + "\n")
  })
}

test "a batch's time starts when its line is complete, and after any line that was too long" {
  with_server(() => {
    expect send("seller", set_shirt) == ok
    line = batch(["shirt"])
    expect write_bytes("page", "{line}\n{line[..20]}", 1s).bytes().contains(`"late":false`)
    wait(10s)
    expect send("page", line[20..]).ends_with(`"cut_short":false}],"late":false}`)

    wait(1m)
    expect send("page", "[".repeat(300_000) + "\n" + line)
      .ends_with(`"cut_short":false}],"late":false}`)
  })
}

// Nothing here is held up by the machine, so even one stall is the server's own.
test "every reply on a long-lived connection comes within its deadline" {
  set_time_limit(120s)
  with_server(() => {
    garments = List.filled_by(48, i => "g{i}")
    _ = send("seller", garments.map(it => set_chart(it, shirt_chart)).join("\n"))
    line = batch(garments, deadline_ms: 20)
    expected = send("page", line)
    expect expected.count(`"cut_short":false`) == 48 and expected.ends_with(`"late":false}`)
    for _ in 0..5_000 {
      expect write_bytes("page", "{line}\n", 20ms).bytes() == "{expected}\n".bytes
    }
  })
}

test "a batch doesn't wait for the disk" {
  with_server(() => {
    expect send("seller", set_shirt) == ok
    set_disk_fault(:slow(5s))
    (confirmed, advised) = tasks.all(
      () => send("seller", stock("M", true)),
      () => {
        wait(1s)
        ask()
      },
    )

    expect (confirmed, advised) == (ok, "suggested M chart")
    expect ask() == "sold_out M chart"
  })
}
