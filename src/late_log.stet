// Standard error may be a file on a stalled disk, and writing to that blocks the writer's core. So
// lines are queued, and a core that has no other job writes them, in order.

import queue
import system { LogLevel, LogRecord }
import tasks

pub type Entry = line(LogLine) | quit(exit_code: u8)

pub locked port Entries = queue.Queue<Entry> { handle }

fn entries(take request: queue.Request<Entry>) -> queue.Response<Entry> { Entries.handle(request) }

fn add(take entry: Entry) { _ = queue.try_put(entries, entry) }

// A provider of Log that never waits.
pub data Queued {}

pub Queued is Log {
  fn line(self, line: LogLine) { add(:line(line)) }
  fn record(self, record: LogRecord) { add(:line(record.text())) }
  fn is_enabled(self, _level: LogLevel) -> Bool { true }
}

// Has `run` end the program, once it has written every line that came before.
pub fn quit_after_lines(exit_code: u8) { add(:quit(exit_code)) }

// If the task is canceled, this still writes the lines that are waiting.
pub fn run() {
  while queue.pop(entries) is :ok(entry) { carry_out(entry) }
  for entry in queue.drain(entries) { carry_out(entry) }
}

fn carry_out(entry: Entry) {
  match entry {
    :line(line) => Log.line(line)
    :quit(exit_code) => tasks.quit(exit_code)
  }
}
