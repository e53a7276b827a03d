// What the scripts share. They need the program's path in PROGRAM and a free port in PORT.
import exec
import json
import net
import settings
import server/listener

const token = "0123456789abcdef0123456789abcdef"

pub fn server_port() -> net.Port { settings.port("PORT") else panic("PORT isn't set") }

// Returns once it's listening. Its data is in the folder `data`.
pub fn start_server(memory: Text? = none, cores: Int? = none) -> exec.Child {
  program = Env.get("PROGRAM") else panic("PROGRAM isn't set")
  command = exec.any_program(program, ["--listen", "127.0.0.1:{server_port()}"])
  var env: List<exec.Variable> = [exec.Variable { name: "TOKENS", value: "shop:{token}" }]
  if memory is some(limit) {
    env.push(exec.Variable { name: "STET_MEMORY", value: limit })
  }

  if cores is some(count) {
    env.push(exec.Variable { name: "STET_CORES", value: "{count}" })
  }

  start = exec.Start { output: :pipe, error: :inherit, env }

  :started(server) = exec.start(command, start) else panic("the server didn't start")
  if Exec.stream(server, :output)?.next() is none { panic("the server didn't start") }
  server
}

pub fn stop_server(server: exec.Child) {
  if exec.stop(server, :term, 10s) is not :exited(0) { panic("the server didn't stop cleanly") }
}

pub fn sign_in() -> Text {
  json.object().put("type", "sign_in").put("token", token).finish()
}

// Sends the lines on a new connection, and returns a reply for each.
pub fn exchange(port: net.Port, lines: [Text]) -> List<Text> {
  socket = net.connect("127.0.0.1", port)
  var connection = listener.wrap_outgoing(socket.id(), 60s)
  lines.map(line => {
    connection.send("{line}\n")
    connection.read_line(1 << 20).utf8_lossy()
  })
}

// Signs in and sends the changes without waiting for each reply. Returns their replies.
pub fn send_changes(changes: [Text]) -> List<Text> {
  socket = net.connect("127.0.0.1", server_port())
  var connection = listener.wrap_outgoing(socket.id(), 60s)
  connection.send_while_reading("{sign_in()}\n{changes.join("\n")}\n", 1 << 30)
  _ = connection.read_line(1 << 20)
  changes.map(_ => connection.read_line(1 << 20).utf8_lossy())
}
