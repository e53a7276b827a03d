// The deadlines of batches that give their time of sending.
import net
import sim
import server/listener
import server/scenarios { checkpoint, move_clock, wait }
import ./harness { first_garment, send, with_server }
import ./shirt {
  add_small_shirt, batch, full_answer, late_answer, returned_m, shirt_batch, shirt_reply,
  with_sent_at,
}

with scenarios

test "a time of sending that isn't a whole number in range is refused, and the next is answered" {
  with_server(() => {
    for value in ["-1", "1.5", `"now"`, "9007199254740992", `"5"`, "true", "[]", "1e400"] {
      replies = send("page", with_sent_at(batch(["hat"]), value) + "\n" + batch(["hat"])).lines()
      expect replies.map(reply => first_garment(reply)) == ["bad_request", "hat"]
    }
  })
}

fn now_ms() -> Int { checkpoint().at }

test "a batch whose time of sending leaves it time gets the full answer" {
  with_server(() => {
    add_small_shirt()
    expect send("page", shirt_batch(5_000, now_ms())) == full_answer
    expect send("page", with_sent_at(shirt_batch(5_000, none), "null")) == full_answer
    expect send("page", shirt_batch(5_000, none)) == full_answer
    expect send("page", shirt_batch(60_000, now_ms() - 10_000)) == full_answer
    expect send("page", shirt_batch(1 << 56, 0)) == full_answer
  })
}

test "one that was sent too long ago gets the late answer, in which a return still counts" {
  with_server(() => {
    add_small_shirt()
    for sent_at_ms in [now_ms() - 10_000, 0] {
      expect send("page", shirt_batch(5_000, sent_at_ms)) == late_answer
      expect send("page", shirt_batch(5_000, sent_at_ms, [returned_m])).ends_with(
        `"size":"L","evidence":"returned","chart_size":"M","cut_short":true}],"late":true}`
      )
    }
  })
}

test "a time of sending that's in the future is ignored" {
  with_server(() => {
    add_small_shirt()
    for sent_at_ms in [now_ms() + 3_600_000, 9_007_199_254_740_991] {
      expect send("page", shirt_batch(5_000, sent_at_ms)) == full_answer
      hurried = send("page", shirt_batch(0, sent_at_ms))
      expect hurried.contains(`"cut_short":true`) and hurried == send("page", shirt_batch(0, none))
    }

    expect send("page", shirt_batch(0, now_ms() + 1)).contains(`"cut_short":true`)
  })
}

test "a batch's time of sending doesn't move the deadlines of those behind it" {
  with_server(() => {
    add_small_shirt()
    now = now_ms()
    lines = [shirt_batch(5_000, now - 10_000), shirt_batch(5_000, now), shirt_batch(5_000, none)]
    expect send("page", lines.join("\n")) == [late_answer, full_answer, full_answer].join("\n")
  })
}

test "a time of sending goes by the date as it is now, even if that has been changed" {
  with_server(() => {
    add_small_shirt()
    for change in [0s, -1h, 2h] {
      move_clock(change)
      expect send("page", shirt_batch(500, now_ms() - 490)) == full_answer
      expect send("page", shirt_batch(500, now_ms() - 510)) == late_answer
    }
  })
}

// The server is held up by replies that aren't being read, both before the batches are sent and
// after. So its own estimate of when they came is too early.
test "whatever times its neighbors give, a batch is late exactly if its own has run out" (
  _seed: u8,
) {
  cores = sim.one_of([1, 4])
  with_server(settings: ["STET_CORES={cores}"], () => {
    add_small_shirt()

    // `write_bytes` won't do here, since it reads as it writes, which can end the hold-up.
    socket = net.connect("127.0.0.1", scenarios.port)
    var connection = listener.wrap_outgoing(socket.id(), 60s)
    estimate = now_ms()
    large = batch(List.filled_by(1000, i => "\u{1}".repeat(42) + "{i}"))
    connection.send("{large}\n")
    wait(sim.one_of([0s, 2s, 10s]))

    (sent, hold_ms) = (now_ms(), sim.one_of([0, 2_000, 10_000]))
    var lines = "", expected = List<Text>()
    for _ in 0..1 + Sim.below(20) {
      times: List<Int?> = [none, sent, sent, sent - 2_000, sent - 10_000, 0, sent + 3_600_000]
      (time, deadline_ms) = (sim.one_of(times), 1_000 + 2_000 * Sim.below(12))
      has_returned = Sim.below(2) == 0
      lines += " ".repeat(sim.one_of([0, 3_000]))
      lines += shirt_batch(deadline_ms, time, if has_returned { [returned_m] } else { [] }) + "\n"

      start = if time is some(given) and given <= sent { given } else { estimate }
      is_late = sent + hold_ms > start + deadline_ms
      expected.push(shirt_reply(is_late, is_late, has_returned))
    }

    connection.send(lines)
    wait(1ms * hold_ms + 100ms)  // They have to reach the server before it's let go.
    _ = connection.read_line(1 << 20)
    for reply in expected { expect connection.read_line(1 << 20).utf8_lossy() == reply }

    wait(1s)
    expect connection.buffered_size() == 0 and Net.peek(socket) is :quiet
  })
}
