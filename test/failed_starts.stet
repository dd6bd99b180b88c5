// Starts a second server beside one that's running, in three ways that have to fail.
import exec { Variable }
import net
import settings
import ./client { server_command, sign_in, start_server, stop_server, tokens_variable }

// The server has to give `reason` on standard error, and never say that it's listening.
fn expect_failed_start(port: net.Port, variables: List<Variable>, exit_code: Int, reason: Str) {
  options = exec.Start { env: [tokens_variable()] + variables }
  ending = exec.run(server_command(port), options, timeout: 60s)
  (output, log) = (ending.unchecked_output.utf8_lossy(), ending.error.utf8_lossy())
  if ending.status != :exited(exit_code) { panic("it didn't exit with {exit_code}: {log}") }
  if not log.contains(reason) { panic("it didn't say {reason}: {log}") }
  if output.contains("listening") or log.contains("listening") { panic("it said listening") }
}

fn main() {
  port = settings.port("PORT") else panic("PORT isn't set")
  other_port = net.Port(port.number() + 1)
  server = start_server(port)
  var engineer = sign_in(port, "engineer")
  engineer.run(["set 1 3 level -100"])

  expect_failed_start(other_port, [], 3, "another process is using")
  expect_failed_start(port, [Variable { name: "DATA", value: "other" }], 1, "already in use")
  missing_data = [
    Variable { name: "DATA", value: "missing" },
    Variable { name: "DATA_THERE", value: "1" },
  ]
  expect_failed_start(other_port, missing_data, 2, "DATA_THERE")

  engineer.send("show 1 3")
  engineer.expect_line("block 3 level=-100 pan=0 mute=0 low=0 mid=0 high=0")
  stop_server(server)
}
