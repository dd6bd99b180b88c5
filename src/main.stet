// TOKENS=engineer:TOKEN,mix1:TOKEN,... [DATA=FOLDER] mixsync --listen HOST:PORT
//
// Keeps a monitor console's state, and keeps performers' tablets in step with it.

// One loop serves everyone, so any panic would end the whole server.
must only panic explicitly

import cli
import net
import serving
import system
import tasks
import server/config { Tokens }
import server/saved_state
import ./access
import ./server
import ./show { database }

data Options is cli.Cli {
  listen: net.Address,  // where tablets and engineers connect
}

// The exit code is 2 for a bad option or setting, 3 if the data is in use, 4 if it's damaged, and
// 1 for any other failure.
fn main() {
  system.private_file_modes()
  Options { listen: address } = cli.read<Options>("mixsync")
  tokens = access.read_tokens()
  with saved_state.Store = database.open() { database.upkeep().run(() => serve(address, tokens)) }
}

fn serve(address: net.Address, tokens: Tokens) {
  _serving = serving.begin()
  listener = net.listen(address.host, address.port)
  port = LocalPort.of_conn(listener) else panic("a TCP listener has a port")
  Console.line("listening on {address.line_with_port(port)}")
  tasks.cancel_when(() => server.run(listener.id(), tokens), () => { _ = Signal.wait_for_term() })
}
