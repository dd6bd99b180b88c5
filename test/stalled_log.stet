// Tries the built server with its log in a file, on a disk where each write and flush takes 4 s.
// A scene can't show this, since a call that blocks one simulated core pauses them all. So strace
// slows the real calls, and the script is skipped on a machine where it can't.
import exec
import io
import settings
import tasks
import ./client { Client, sign_in, start_server, stop_server }

const behind_message = "the mixes aren't being saved"
const caught_up_message = "the mixes are being saved again"

// The disk is well again once the result has been stopped. Returns none if strace can't attach.
fn stall_disk(server: exec.Child) -> exec.Child? {
  calls = "write,writev,pwrite64,pwritev,fsync,fdatasync"
  paths = ["log"] + io.list_names("data").map(name => "data/{name}")
  var words: List<Text> = ["-f", "-o", "/dev/null", "-p", "{Exec.pid(server)}"]
  words.append(["-e", "trace={calls}", "-e", "inject={calls}:delay_enter=4000000"])
  for path in paths { words.append(["-P", path]) }

  command = exec.any_program("strace", words)
  :started(tracer) =
    exec.start(command, exec.Start { error: :file("tracer", :truncate) }) else return none

  _ = tasks.sleep(1s)
  if io.read_text("tracer").contains(" attached") { tracer } else { none }
}

fn expect_reply_within(limit: Duration, edit sender: Client, request: Str, reply: Str) {
  started = Clock.monotonic()
  sender.send(request)
  sender.expect_line(reply)
  taken = Clock.monotonic() - started
  if taken > limit { panic("{request} took {taken}") }
}

fn news_in_log() -> List<Text> {
  io.read_text("log").lines().filter_map(line => {
    [behind_message, caught_up_message]
      .first_where(message => line.starts_with(message))
      .map(message => "{message}")
  })
}

fn main() {
  port = settings.port("PORT") else panic("PORT isn't set")
  server = start_server(port, log: :file("log", :append))
  var engineer = sign_in(port, "engineer"), tablet = sign_in(port, "mix1")
  tracer = stall_disk(server) else {
    skip_file = settings.path("SKIP_FILE") else panic("SKIP_FILE isn't set")
    return io.save(skip_file, "strace can't attach to the server")
  }

  // The limits allow for a busy machine, and are still far below one stalled write.
  expect_reply_within(1500ms, edit engineer, "set 2 1 level -6", "ok")
  ends_at = Clock.monotonic() + 20s
  while tasks.sleep(100ms) is :woke and Clock.monotonic() < ends_at {
    expect_reply_within(1s, edit tablet, "ping", "pong")
    expect_reply_within(1s, edit tablet, "get 1 level", "value -900")
  }

  _ = exec.stop(tracer, :term, 10s)
  stop_server(server)
  if news_in_log() != [behind_message, caught_up_message] { panic("the log has {news_in_log()}") }
}
