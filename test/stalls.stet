// Fills a server that has little memory with clients that send backlogs and read nothing. Those
// that it lets in have to fit, so that they cost nobody a connection or a change.
import json
import net
import tasks
import server/listener
import ./client

const garments: List<Text> = List.filled_by(1_000, i => "{i}")

fn set_chart(garment: Str, sizes: [Text]) -> Text {
  fits = `,"fits_mm":{"chest":[[860,940],[940,1020]]}}}`
  `{"type":"set_chart","garment":"` + garment + `","chart":{"sizes":` + json.encode(sizes) + fits
}

fn page(garment_count: Int) -> Text {
  shopper = json.object().object("body_mm", json.object().put("chest", 980)).texts("history", [])
  json.object()
    .put("type", "advise")
    .put("deadline_ms", 600_000)
    .object("shopper", shopper)
    .texts("garments", garments[..garment_count])
    .finish()
}

fn ask(edit connection: listener.Connection, line: Str) -> List<u8> {
  connection.send("{line}\n")
  connection.read_line(1 << 20)
}

// Connects until the server says that it's full.
fn fill_server() -> List<net.Conn> {
  var sockets = List<net.Conn>()
  loop {
    socket = net.connect("127.0.0.1", client.server_port())
    var connection = listener.wrap_outgoing(socket.id(), 60s)
    if ask(edit connection, page(0)).contains("unavailable") { return sockets }
    sockets.push(socket)
  }
}

// Sends copies of the line on each socket, for as long as the server takes them.
fn stall(sockets: [net.Conn], line: Str) {
  backlog = "{line}\n".repeat((4 << 20) / line.size)
  var sent = List.filled(sockets.size, 0)
  for _ in 0..20 {
    for i, socket in sockets {
      :sent(size) = Net.write_some(socket, backlog.bytes[sent[i]..])
        else panic("a client that had been let in was cut off")
      sent[i] += size
    }

    _ = tasks.sleep(50ms)
  }
}

fn check(sizes: [Text], line: Str) {
  server = client.start_server(memory: "128M")
  seller_socket = net.connect("127.0.0.1", client.server_port())
  shopper_socket = net.connect("127.0.0.1", client.server_port())
  var seller = listener.wrap_outgoing(seller_socket.id(), 60s)
  var shopper = listener.wrap_outgoing(shopper_socket.id(), 60s)
  _ = ask(edit seller, client.sign_in())
  for garment in garments { _ = ask(edit seller, set_chart(garment, sizes)) }
  reply = ask(edit shopper, page(1_000))

  sockets = fill_server()
  if sockets.size < 10 { panic("the server let in too few clients") }
  stall(sockets, line)
  if ask(edit seller, set_chart("hat-{line.size}", sizes)) != `{"type":"ok"}`.bytes {
    panic("stalled clients got a chart refused")
  }

  if ask(edit shopper, page(1_000)) != reply { panic("stalled clients spoiled a page") }
  if sockets.any(socket => Net.peek(socket) is :broken) { panic("a stalled client was cut off") }
  for socket in take sockets { Net.close(socket) }
  client.stop_server(server)
}

// Each kind of line and name makes a connection hold something else: many replies, large ones,
// refusals or long lines.
fn main() {
  short: List<Text> = ["S", "M"]
  long = short.map(size => size.repeat(64))
  escaped = short.map(size => size + "\u{1}".repeat(63))
  measurements = json.encode(Map.of(List.filled_by(28_000, i => i), i => (i.to_radix(36, 1), 1)))

  check(short, page(1_000))
  check(long, page(48))
  check(escaped, page(1_000))
  check(short, `{"garments":[]}`)
  check(escaped, page(1_000).replace(`{"chest":980}`, `{"chest":980,` + measurements[1..]))
}
