// The tests in this folder run the real main on a simulated network, disk and clock. This starts
// it, and sends it lines.
import json
import server/scenarios { write_bytes, write_bytes_until }
import ../main

pub const ok = `{"type":"ok"}`

pub const token = "0123456789abcdef0123456789abcdef"
pub const sign_in = `{"type":"sign_in","token":"` + token + `"}`
const tokens_setting = "TOKENS=shop:" + token

pub fn server_settings(extra: [Str] = []) -> List<Str> {
  var all: List<Str> = ["--listen", "127.0.0.1:8090", tokens_setting, "DATA=data"]
  all.extend(extra)
  all
}

// Starts the server, and signs in on the connection named "seller".
pub fn with_server(settings: [Str] = [], scene: fn()) {
  scenarios.run(main.main, settings: server_settings(settings), () => {
    expect send("seller", sign_in) == ok
    scene()
  })
}

// Sends a line on the named connection, which stays open, and returns the reply.
pub fn send(connection: Str, line: Str) -> Text {
  write_bytes(connection, "{line}\n", 10s).bytes().utf8_lossy().trim_end()
}

// Returns both replies. Unlike `send`, it reads on through a pause between them.
pub fn sign_in_and_send(connection: Str, change: Str) -> Text {
  lines = "{sign_in}\n{change}\n"
  replies = write_bytes_until(connection, lines, 10s, it => it.bytes().lines().size == 2)
  replies.bytes().utf8_lossy().trim_end()
}

pub fn is_error(reply: Str, code: Str) -> Bool {
  reply.starts_with(`{"type":"error","code":"` + code + `"`)
}

// Returns the garment of a reply's first item, or a refusal's code.
pub fn first_garment(reply: Str) -> Text {
  parsed = json.parse(reply)
  parsed.at("code").opt_text() else parsed.at("items").item(0).at("garment").text()
}
