// TOKENS=engineer:TOKEN,mix1:TOKEN,... [DATA=FOLDER] mixsync --listen HOST:PORT
//
// Keeps a monitor console's state, and keeps performers' tablets in step with it.

// One loop serves everyone, so any panic would end the whole server.
must only panic explicitly

import cli
import cores
import net
import queue
import serving
import system
import tasks
import server/config { Tokens }
import server/rate
import server/saved_state
import ./access
import ./late_log { Entries }
import ./saver { Jobs, Reports }
import ./server
import ./show { database }

data Options is cli.Cli {
  listen: net.Address,  // where tablets and engineers connect
}

// Each has a core of its own, so that a disk that blocks one holds up neither of the others.
type Core = event_loop | saver | log

// The exit code is 2 for a bad option or setting, 3 if the data is in use, 4 if it's damaged, and
// 1 for any other failure, such as a shutdown that couldn't save everything.
fn main() {
  system.private_file_modes()
  Options { listen: address } = cli.read<Options>("mixsync")
  tokens = access.read_tokens()

  // The store logs while it holds its lock, when it can't reach a queue. So it writes its own
  // lines, which only holds up the saver.
  with saved_state.Store = database.open(),
      Entries = queue.Queue<late_log.Entry>.new(system.no_limit),
      Jobs = queue.Queue<saver.Job>.new(1),
      Reports = queue.Queue<saver.Report>.new(1) {
    cores.each(Core.all.size, index => match Core.all[index] {
      :event_loop => run_event_loop(address, tokens)
      :saver => run_saver()
      :log => late_log.run()
    })
  }
}

// Log isn't listed for these two, since a write to standard error may wait for the disk.
fn run_event_loop(address: net.Address, tokens: Tokens)
    uses network, tasks, Clock, Console, Entries, Jobs, Log.implement, Random, Reports, Signal,
      rate.Rates, saved_state.Store {
  with Log = late_log.Queued {} { serve(address, tokens) }
}

fn run_saver() uses tasks, Clock, Entries, Jobs, Log.implement, Random, Reports, saved_state.Store {
  with Log = late_log.Queued {} { saver.run() }
}

fn serve(address: net.Address, tokens: Tokens) {
  _serving = serving.begin()
  listener = net.listen(address.host, address.port)
  port = LocalPort.of_conn(listener) else panic("a TCP listener has a port")
  Console.line("listening on {address.line_with_port(port)}")
  is_saved = tasks.cancel_when(
    () => server.run(listener.id(), tokens, database.state()),
    () => { _ = Signal.wait_for_term() },
  )

  if not is_saved { Log.line("unsaved changes may be lost") }

  // Just returning would wait for the saver's core, which a stalled disk may still be holding.
  late_log.quit_after_lines(if is_saved { 0 } else { 1 })
}
