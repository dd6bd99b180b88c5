// TOKENS=engineer:TOKEN mixsync --listen HOST:PORT
//
// Keeps a monitor console's state, and keeps performers' tablets in step with it.

import cli
import net
import serving
import tasks
import ./access
import ./server

data Options is cli.Cli {
  listen: net.Address,  // where tablets and engineers connect
}

// The exit code is 2 for a bad option or setting, and 1 for any other failure.
fn main() {
  Options { listen: address } = cli.read<Options>("mixsync")
  tokens = access.read_tokens()
  _serving = serving.begin()
  listener = net.listen(address.host, address.port)
  port = LocalPort.of_conn(listener) else panic("a TCP listener has a port")
  Console.line("listening on {address.line_with_port(port)}")
  tasks.cancel_when(() => server.run(listener.id(), tokens), () => { _ = Signal.wait_for_term() })
}
