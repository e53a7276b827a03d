// Runs the built server and talks to it. This needs the program's path in PROGRAM, and a free port
// in PORT.
import exec
import net
import settings
import server/listener
import ./messages { Batch }

const token = "0123456789abcdef0123456789abcdef"
pub const sign_in: Text = messages.sign_in(token)

fn server_port() -> net.Port { settings.port("PORT") else panic("PORT isn't set") }

// Returns once it's listening. Its data is in the folder `data`.
pub fn start_server(memory: Text? = none, cores: Int? = none) -> exec.Child {
  program = Env.get("PROGRAM") else panic("PROGRAM isn't set")
  command = exec.any_program(program, ["--listen", "127.0.0.1:{server_port()}"])
  var env: List<exec.Variable> = [exec.Variable { name: "TOKENS", value: "shop:{token}" }]
  if memory is some(limit) {
    env.push(exec.Variable { name: "STET_MEMORY", value: limit })
  }

  if cores is some(count) {
    env.push(exec.Variable { name: "STET_CORES", value: "{count}" })
  }

  start = exec.Start { output: :pipe, error: :inherit, env }

  :started(server) = exec.start(command, start) else panic("the server didn't start")
  if Exec.stream(server, :output)?.next() is none { panic("the server didn't start") }
  server
}

pub fn stop_server(server: exec.Child) {
  if exec.stop(server, :term, 10s) is not :exited(0) { panic("the server didn't stop cleanly") }
}

pub fn kill_server(server: exec.Child) {
  if exec.stop(server, :kill, 10s) is not :killed(9) { panic("the server ended by itself") }
}

pub fn connect() -> net.Conn { net.connect("127.0.0.1", server_port()) }

// Reads and writes lines on a socket, which has to be kept open.
pub fn lines_on(socket: net.Conn) -> listener.Connection {
  listener.wrap_outgoing(socket.id(), 60s)
}

// One connection to the server.
pub data Client { connection: listener.Connection, socket: net.Conn }

pub fn Client.new() -> Client {
  socket = connect()
  Client { connection: lines_on(socket), socket }
}

// Replies that come meanwhile are kept, so it can send any number of lines.
pub fn Client.send(edit self, lines: Str) { @connection.send_while_reading(lines, 1 << 30) }

pub fn Client.read_reply(edit self) -> Text { @connection.read_line(1 << 20).utf8_lossy() }

pub fn Client.ask(edit self, line: Str) -> Text {
  @send(line)
  @read_reply()
}

// Sends the batch on a new connection, and returns its reply.
pub fn ask(batch: Batch) -> Text {
  var shopper = Client()
  shopper.ask(batch.line())
}

// Signs in and sends the changes, without waiting for each reply.
pub fn make_changes(changes: [Text]) {
  var seller = Client()
  seller.send(sign_in + changes.join(""))
  _ = seller.read_reply()
  for change in changes { check_confirmed(change, seller.read_reply()) }
}

// All of the scripts' reports are from buyers who found their garment small.
pub fn check_confirmed(change: Str, reply: Str) {
  is_report = change.starts_with(`{"type":"report"`)
  expected = if is_report { `{"type":"recorded","verdict":"small"}` } else { `{"type":"ok"}` }
  if reply != expected { panic("a change wasn't confirmed: {reply}") }
}
