// Fills a server that has little memory with clients that send backlogs and read nothing. Those
// that it lets in have to fit, so that they cost nobody a connection or a change.
import net
import tasks
import ./support/client { Client }
import ./support/machine
import ./support/messages { Batch, Chart, longest_body, numbered, set_chart, small_chart }

fn page(garment_count: Int) -> Batch {
  Batch { garments: numbered("", garment_count), deadline: 10m }
}

// Connects until the server says that it's full.
fn fill_server() -> List<net.Conn> {
  var sockets = List<net.Conn>()
  loop {
    var newcomer = Client()
    if newcomer.ask(page(0).line()).contains("unavailable") { return sockets }
    sockets.push(take newcomer.socket)
  }
}

// Sends copies of the line on each socket, for as long as the server takes them.
fn stall(sockets: [net.Conn], line: Str) {
  backlog = line.repeat((4 << 20) / line.size)
  var sent = List.filled(sockets.size, 0)
  for _ in 0..20 {
    for i, socket in sockets {
      :sent(size) = Net.write_some(socket, backlog.bytes[sent[i]..])
        else panic("a client that had been let in was cut off")
      sent[i] += size
    }

    _ = tasks.sleep(50ms)
  }
}

fn check(sizes: List<Text>, line: Str) {
  server = client.start_server(memory: "128M")
  (chart, full_page) = (Chart { ..small_chart, sizes }, page(1_000))
  var seller = Client(), shopper = Client()
  _ = seller.ask(client.sign_in)
  for garment in full_page.garments { _ = seller.ask(set_chart(garment, chart)) }
  reply = shopper.ask(full_page.line())

  sockets = fill_server()
  if sockets.size < 10 { panic("the server let in too few clients") }
  stall(sockets, line)
  if seller.ask(set_chart("hat-{line.size}", chart)) != `{"type":"ok"}` {
    panic("stalled clients got a chart refused")
  }

  if shopper.ask(full_page.line()) != reply { panic("stalled clients spoiled a page") }
  if sockets.any(socket => Net.peek(socket) is :broken) { panic("a stalled client was cut off") }
  for socket in take sockets { Net.close(socket) }
  client.stop_server(server)
}

// Each kind of line and name makes a connection hold something else: many replies, large ones,
// refusals or long lines.
fn main() {
  _turn = machine.share()
  short: List<Text> = ["S", "M"]
  long = short.map(size => size.repeat(64))
  escaped = short.map(size => size + "\u{1}".repeat(63))
  var body = longest_body()
  body["chest"] = 980

  check(short, page(1_000).line())
  check(long, page(48).line())
  check(escaped, page(1_000).line())
  check(short, `{"garments":[]}` + "\n")
  check(escaped, Batch { ..page(1_000), body }.line())
}
