// What the end-to-end tests share. They run the real main on a simulated network and clock, by way
// of `with_server` in main.tests.
import codec
import net
import tasks
import server/scenarios { power_loss, set_disk_fault, start, wait, write_bytes }
import ../block { Block }
import ../digest { digest_of, key_from, SessionKey }
import ../main { with_server }

// ## Talking to the server

pub const at_once = 10ms

// Sends text on the named connection, which stays open, and returns what arrives within a second.
pub fn send(connection: Str, text: Str) -> Text { send_within(1s, connection, text) }

// Like `send`, but returns "" if nothing has arrived in this time.
pub fn send_within(timeout: Duration, connection: Str, text: Str) -> Text {
  write_bytes(connection, text, timeout).bytes().utf8_lossy()
}

// Returns the reply, which has to come after this long and no sooner.
pub fn send_and_wait(delay: Duration, connection: Str, text: Str) -> Text {
  started = Clock.monotonic()
  reply = send(connection, text)
  taken = Clock.monotonic() - started - 100ms  // `send` listens this long for more.
  expect delay <= taken <= delay + at_once
  reply
}

pub fn receive(connection: Str) -> Text { send(connection, "") }

// Sends ann's lines, each of which has to get `ok` and nothing more.
pub fn run_as_ann(lines: [Str], is_one_write: Bool = true) {
  if is_one_write {
    expect send("ann", lines.join("\n") + "\n") == "ok\n".repeat(lines.size)
  } else {
    for line in lines { expect send("ann", "{line}\n") == "ok\n" }
  }
}

// The server has to answer this text with just `bye REASON`, and close the connection.
pub fn expect_dismissal(connection: Str, text: [u8], reason: Str) {
  reply = write_bytes(connection, text, 1s)
  expect reply.bytes() == "bye {reason}\n" and reply.is_closed()
}

// A block as the server writes it. `safe` names the field that has a star, if any.
pub fn block_line(
  number: Int,
  level: Int = -900,
  pan: Int = 0,
  mute: Int = 0,
  low: Int = 0,
  mid: Int = 0,
  high: Int = 0,
  safe: Str = "",
) -> Text {
  fields = [
    ("level", level),
    ("pan", pan),
    ("mute", mute),
    ("low", low),
    ("mid", mid),
    ("high", high),
  ]
  words = fields.map(((name, value)) => "{name}={value}{if name == safe { "*" } else { "" }}")
  "block {number} {words.join(" ")}\n"
}

// ## Signing in

pub fn sign_in_engineer(connection: Str) {
  expect send(connection, "hello token-of-the-engineer\n") == "ready\n"
}

// `performer` is singer, who has mix 1, or drummer, who has mix 2.
pub fn sign_in_tablet(connection: Str, performer: Str) -> SessionKey {
  ["mix", mix, "key", hex] =
    send(connection, "hello token-of-the-{performer}\n").words().list() else panic("no welcome")
  expect mix == if performer == "singer" { "1" } else { "2" }
  key_from(codec.from_hex(hex) else panic("not hex"))
}

pub fn report_of_untouched_mix(key: SessionKey) -> Text {
  digest = codec.hex(digest_of(key, Block()).be_bytes())
  "have {List.filled_by(65, number => "{number}:{digest}").join(" ")}\n"
}

// Signs in a tablet that already holds the untouched mix, and acknowledges its empty first sync.
pub fn connect_in_step(connection: Str, performer: Str) {
  expect send(connection, report_of_untouched_mix(sign_in_tablet(connection, performer)))
    == "sync 1\n"
  expect send(connection, "ack 1\n") == ""
}

// Signs in a tablet that holds nothing, and acknowledges its first sync.
pub fn connect_new(connection: Str, performer: Str) {
  _ = sign_in_tablet(connection, performer)
  expect send(connection, "have\n").ends_with("sync 1\n")
  expect send(connection, "ack 1\n") == ""
}

pub fn start_watching(connection: Str) {
  expect send(connection, "watch\n").ends_with("update 1\n")
  expect send(connection, "seen 1\n") == ""
}

// The server comes back on a disk that works, with the engineer "after" signed in.
pub fn cut_power_and_restart() {
  power_loss()
  set_disk_fault(:ok)
  start([])
  sign_in_engineer("after")
}

// ## Sockets of the test's own

// Signs in on a socket of the test's own, which only reads when it's told to.
pub fn dial(owner: Str) -> net.Conn {
  socket = net.connect("127.0.0.1", 8090)
  socket.add("hello token-of-the-{owner}\n")
  wait(10ms)
  expect read_waiting(socket) is some(size) and size > 0
  socket
}

// Reads until nothing more comes. Returns how many bytes did, or none if the server has reset it.
pub fn read_waiting(socket: net.Conn) -> Int? {
  var bytes = List<u8>()
  loop {
    match tasks.limit_waits(100ms, () => Net.read(socket, edit bytes, 1 << 20)) {
      :timed_out => return bytes.size
      :malformed => return none
      :closed => panic("the connection was closed, and not reset")
      else => {}
    }
  }
}

// ## Where scenarios begin

// The singer's master level is recall-safe and at -60, and their tablet is in step.
pub fn with_safe_level(scenario: fn()) {
  with_server(() => {
    run_as_ann(["safe 1 0 level", "set 1 0 level -60"])
    connect_new("tablet", "singer")
    scenario()
  })
}

pub fn with_watching_tablet(scenario: fn()) {
  with_safe_level(() => {
    start_watching("tablet")
    scenario()
  })
}

// Mix 1 has its master and three inputs on, and mix 2 one. The engineer also sends `more` before
// the singer's tablet connects.
pub fn with_band(more: [Text], scenario: fn()) {
  with_server(() => {
    run_as_ann(["set 1 0 level -60", "set 1 1 level 100", "set 1 2 level -100"])
    run_as_ann(["set 1 3 level -250", "set 2 2 level -100"] + more)
    connect_new("tablet", "singer")
    scenario()
  })
}
