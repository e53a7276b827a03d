// Signing in, lines that are refused, and how a connection ends.
import net
import server/listener
import server/scenarios { checkpoint, send_sigterm, wait, write_bytes }
import ./harness { first_garment, is_error, ok, send, sign_in, token, with_server }
import ./shirt { ask, batch, saved_advice, set_shirt, stock }

with scenarios

test "a change is refused unless its own connection has signed in" {
  with_server(() => {
    expect is_error(send("stranger", set_shirt), "not_allowed")
    expect saved_advice().contains("unknown_garment")
  })
}

test "a wrong token closes the connection" {
  with_server(() => {
    wrong = sign_in.replace(token, each("", "guess", token + "0"))
    reply = write_bytes("stranger", "{wrong}\n{set_shirt}\n", 1s)
    expect is_error(reply.bytes().utf8_lossy(), "bad_token")
    expect reply.is_closed()
    expect saved_advice().contains("unknown_garment")
  })
}

test "a batch has up to 1000 garments, and can't share a connection with changes" {
  with_server(() => {
    expect send("page", batch([])).contains(`"items":[]`)
    expect send("page", batch(["hat"; 1000])).contains("unknown_garment")
    expect is_error(send("page", batch(["hat"; 1001])), "bad_request")
    expect is_error(send("seller", batch(["hat"])), "not_allowed")
  })
}

test "a bad request or a long line is refused, and the connection stays open" {
  with_server(() => {
    expect is_error(send("seller", `{"type":"dance"}`), "bad_request")
    expect is_error(send("seller", set_shirt.replace("860", "990")), "bad_request")
    expect is_error(send("seller", "[".repeat(300_000)), "too_long")
    expect send("seller", set_shirt) == ok
  })
}

test "JSON that's nested too deeply is refused, and the batch behind it is still answered" {
  with_server(() => {
    depth = each(99, 100, 101, 100_000)
    deep = batch(["hat"]).replace(`"hat"`, "[".repeat(depth) + "]".repeat(depth))
    replies = send("page", deep + "\n" + batch(["hat"])).lines()
    expect replies.map(reply => first_garment(reply)) == ["bad_request", "hat"]
  })
}

test "a line that isn't JSON closes the connection, and the lines after it aren't run" {
  with_server(() => {
    line = each("HELLO", "[".repeat(200), "[".repeat(200) + "HELLO" + "]".repeat(200))
    reply = write_bytes("stranger", "{line}\n{sign_in}\n{set_shirt}\n", 1s)
    expect is_error(reply.bytes().utf8_lossy(), "not_json")
    expect reply.is_closed()
    expect saved_advice().contains("unknown_garment")
  })
}

test "a connection is closed after ten silent minutes, or half a minute into a line" {
  with_server(() => {
    (start_of_line, limit) = each(("", 10m), ("[", 30s))
    expect ask() == "unknown_garment"
    _ = write_bytes("page", start_of_line, 0s)
    wait(limit - 5s)
    expect not write_bytes("page", "", 1s).is_closed()
    expect write_bytes("page", "", 10s).is_closed()
  })
}

test "a shutdown doesn't wait for an idle client" {
  with_server(() => {
    expect send("seller", set_shirt) == ok
    since = checkpoint()
    send_sigterm()
    expect since.exit_codes() == [0]
    elapsed_ms = checkpoint().at - since.at
    expect elapsed_ms < 1000
  })
}

test "a request without its newline isn't answered or run, even once the client closes its side" {
  with_server(() => {
    expect send("seller", set_shirt) == ok
    socket = net.connect("127.0.0.1", scenarios.port)
    var connection = listener.wrap_outgoing(socket.id(), 60s)
    is_seller = each(true, false)
    if is_seller {
      connection.send("{sign_in}\n")
      expect connection.read_line(100) == ok.bytes
    }

    connection.send(if is_seller { stock("L", true) } else { batch(["shirt"]) })
    Net.shutdown(socket)
    expect connection.fill_buffer() fails :closed
    expect connection.buffered_size() == 0
    expect ask(1_060) == "suggested L chart"
  })
}
