// What the scripts share: starting the built server, and talking to it on real sockets.
import exec
import net
import streams { LineReader }

pub const mix_count = 32

pub type Client { pub socket: net.Conn, lines: LineReader = LineReader.new(1 << 20) }

pub fn Client.send(self, line: Str) { @socket.add("{line}\n") }

pub fn Client.read(edit self) -> Text {
  if not @socket.next_line(edit @lines) { panic("the server closed the connection") }
  @lines.line().utf8_lossy()
}

pub fn Client.expect_line(edit self, expected: Str) {
  line = @read()
  if line != expected { panic("expected {expected}, but got {line}") }
}

// Sends the commands together, and expects each to succeed.
pub fn Client.run(edit self, commands: [Text]) {
  @send(commands.join("\n"))
  for _ in commands { @expect_line("ok") }
}

fn token_of(role: Str) -> Text { "a-long-token-for-{role}" }

pub fn sign_in(port: net.Port, role: Str) -> Client {
  var client = Client { socket: net.connect("127.0.0.1", port) }
  client.send("hello {token_of(role)}")
  _ = client.read()
  client
}

pub fn server_command(port: net.Port) -> exec.Command {
  program = Env.get("PROGRAM") else panic("PROGRAM isn't set")
  exec.any_program(program, ["--listen", "127.0.0.1:{port}"])
}

// There's a token for the engineer, and one for each mix.
pub fn tokens_variable() -> exec.Variable {
  roles = ["engineer"] + List.filled_by(mix_count, index => "mix{index + 1}")
  exec.Variable { name: "TOKENS", value: roles.map(role => "{role}:{token_of(role)}").join(",") }
}

pub fn start_server(port: net.Port, log: exec.Stdio = :inherit) -> exec.Child {
  command = server_command(port)
  options = exec.Start { output: :pipe, error: log, env: [tokens_variable()] }
  :started(server) = exec.start(command, options) else panic("the server didn't start")
  if Exec.stream(server, :output)?.next() is none { panic("the server didn't start") }
  server
}

pub fn stop_server(take server: exec.Child) {
  if exec.stop(server, :term, 10s) is not :exited(0) { panic("the server didn't stop cleanly") }
}
