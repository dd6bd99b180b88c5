// These tests run the real main on a simulated network and clock.
import json
import net
import server/scenarios { checkpoint, send_sigterm, set_disk_fault, start, wait, write_bytes }
import ./end_to_end/harness {
  at_once, block_line, connect_in_step, dial, expect_dismissal, read_waiting, run_as_ann, send,
  send_within, sign_in_engineer, sign_in_tablet,
}

with scenarios

const tokens =
  "TOKENS=engineer:token-of-the-engineer,mix1:token-of-the-singer,mix2:token-of-the-drummer"
    + ",engineer:token-of-the-assistant"

// Starts the server, with the engineers ann and bo signed in.
pub fn with_server(scenario: fn()) {
  scenarios.run(main, settings: ["--listen", "127.0.0.1:8090", tokens], () => {
    for name in ["ann", "bo"] { sign_in_engineer(name) }
    scenario()
  })
}

test "a client can do nothing without a token" {
  with_server(() => {
    (first_line, reason) = each(
      ("hello a-guess", "bad_token"),
      ("hello", "unknown_command"),
      ("show 1 1", "unknown_command"),
      ("watch", "unknown_command"),
    )
    expect_dismissal("stranger", "{first_line}\nset 1 1 level 0\n", reason)
    expect send("ann", "show 1 1\n").contains("level=-900")
  })
}

test "a guess that's nearly right learns nothing, and no token is logged or printed" {
  with_server(() => {
    since = checkpoint()
    guess =
      each("token-of-the-enginee", "token-of-the-engineer2", "Token-of-the-engineer", "engineer")
    expect_dismissal("stranger", "hello {guess}\n", "bad_token")

    send_sigterm()
    start([])
    sign_in_engineer("after")
    _ = sign_in_tablet("tablet", "singer")
    expect not since.was_logged("-of-the-") and not since.output().contains("-of-the-")
  })
}

test "the server doesn't start if a token's name isn't a role" {
  with_server(() => {
    send_sigterm()
    since = checkpoint()
    start(["TOKENS={each("enginer", "mix0", "mix33", "mix")}:token-of-the-engineer"])
    expect since.exit_codes() == [2]
  })
}

test "the server doesn't start with a token that has a space or is too long, and doesn't show it" {
  with_server(() => {
    send_sigterm()
    since = checkpoint()
    token = each("aaaaaaaa bbbbbbbbbbbbbbbbbb", "a".repeat(2042))
    start(["TOKENS=engineer:{token}"])
    expect since.exit_codes() == [2]
    for part in ["aaaa", "bbbb"] {
      expect not since.was_logged(part) and not since.output().contains(part)
    }
  })
}

test "the longest token that fits in a line signs in" {
  with_server(() => {
    send_sigterm()
    token = "a".repeat(2041)
    start(["TOKENS=engineer:{token}"])
    expect send("after", "hello {token}\n") == "ready\n"
  })
}

table TokenPiece | text: Str {
  letter         | "a"
  space          | " "
  tab            | "\t"
  colon          | ":"
  comma          | ","
  quote          | "\""
  brace          | "\{"
  accent         | "é"
  no_break_space | "\u{a0}"
}

type TokenPieces = List<TokenPiece> where it.size <= 3
type TokenSize = Int where 2039 <= it <= 2043

test "every token that the server starts with can sign in" (
  pieces: TokenPieces,
  size: TokenSize?,
  is_json: Bool,
  is_first: Bool,
) {
  set_time_limit(120s)
  var token = "the-secret{pieces.map(piece => piece.text).join("")}of-the-engineer"
  if size is some(bytes) { token.add("z".repeat(bytes - token.size)) }
  var entries = [(token, "engineer"), ("token-of-the-singer", "mix1")]
  if not is_first { entries.reverse() }
  setting = if is_json {
    json.encode(Map.of_pairs(entries))
  } else {
    entries.map(((secret, name)) => "{name}:{secret}").join(",")
  }

  with_server(() => {
    send_sigterm()
    since = checkpoint()
    start(["TOKENS={setting}"])
    if since.exit_codes().is_empty() {
      expect send("after", "hello {token}\n") == "ready\n"
    } else {
      expect since.exit_codes() == [2]
      expect token.size > 2041
        or pieces.any(piece => piece is :space | :tab or piece is :comma | :quote and not is_json)
    }

    expect not since.was_logged("secret") and not since.was_logged("of-the-")
  })
}

test "a line may arrive in pieces, and end with CR LF" {
  with_server(() => {
    expect send("ann", "set 1 1 le") == ""
    expect send("ann", "vel 0\r\nset 1") == "ok\n"
    expect send("ann", " 1 level 101\n") == "refused bad_value\n"
  })
}

test "a line that isn't a command closes the connection, and the lines after it aren't run" {
  with_server(() => {
    expect_dismissal("ann", "POST / HTTP/1.1\nset 1 1 level 0\n", "unknown_command")
    expect send("bo", "show 1 1\n").contains("level=-900")
  })
}

test "a line that isn't UTF-8 isn't a command, so it can't be taken for another scene's name" {
  with_server(() => {
    // A decoder that carries on past a bad byte puts this character in its place.
    name = "caf\u{fffd}"
    run_as_ann(["set 1 1 pan 5", "store {name}", "set 1 1 pan 0"])

    latin1_e_acute: [u8; 1] = [0xe9]
    line = concat([each("store", "recall", "delete"), " caf", latin1_e_acute, "\n"])
    expect_dismissal("ann", line, "unknown_command")
    expect send("bo", "show 1 1\n").contains("pan=0")
    expect send("bo", "recall {name}\nshow 1 1\n").contains("pan=5")
  })
}

test "a line that's too long closes the connection" {
  with_server(() => {
    expect send("ann", "set 1 1 level 0".pad_end(2047) + "\n") == "ok\n"
    expect_dismissal("ann", "set 1 1 level 0".pad_end(2048) + "\n", "line_too_long")
  })
}

// ## Tablets

test "each performer's token reads and changes its own mix, and no other" {
  with_server(() => {
    mixes = List.filled_by(32, index => index + 1)
    send_sigterm()
    start(["{tokens.cut(',').0},{mixes.map(mix => "mix{mix}:the-token-of-mix-{mix}").join(",")}"])
    sign_in_engineer("after")
    for mix in mixes {
      expect send("after", "safe {mix} 3 level\nset {mix} 3 level -{mix}\n") == "ok\nok\n"
    }

    for mix in mixes {
      name = "tablet-{mix}"
      expect send(name, "hello the-token-of-mix-{mix}\n").starts_with("mix {mix} key ")
      expect send(name, "have\n").contains(block_line(3, level: -mix, safe: "level"))
      expect send(name, "ack 1\nget 3 level\nget 4 level\nget 3 pan\n")
        == "value -{mix}\nvalue -900\nvalue 0\n"
      expect send(name, "set 3 level {mix}\n") == "ok\n"
    }

    for mix in mixes {
      expect send("after", "show {mix} 3\n") == block_line(3, level: mix, safe: "level")
    }
  })
}

// ## Clients that misbehave

test "a tablet's dead connections displace nobody while there's room" {
  with_server(() => {
    connect_in_step("quiet", "singer")
    for n in 0..20 { _ = sign_in_tablet("dead-{n}", "singer") }
    expect send("quiet", "ping\n") == "pong\n"
  })
}

test "a client that's silent for five minutes is dropped, unless it pings" {
  with_server(() => {
    wait(4m + 55s)
    expect send("ann", "ping\n") == "pong\n"
    wait(10s)
    expect write_bytes("bo", "", 1s).is_closed()
    wait(2m)
    expect send("ann", "ping\n") == "pong\n"
  })
}

// ## Taking turns

// Returns what arrives until the server closes the connection.
fn read_to_end(socket: net.Conn) -> Text {
  var bytes = List<u8>()
  while socket.next() is some(more) { bytes.extend(more) }
  bytes.utf8_lossy()
}

test "a tablet is served between one store and the next, and every store is carried out" {
  with_server(() => {
    connect_in_step("tablet", "singer")
    script = dial("engineer")
    set_disk_fault(:slow(100ms))
    script.add(List.filled_by(100, index => "store s{index + 1}\n").join(""))
    Net.shutdown(script)
    wait(1s)
    expect send_within(500ms, "tablet", "set 7 pan 5\n").starts_with("ok\n")
    expect read_to_end(script) == "ok\n".repeat(100)

    for (scene, pan) in [("s1", 0), ("s100", 5)] {
      run_as_ann(["recall {scene}"])
      expect send("ann", "show 1 7\n") == block_line(7, pan: pan)
    }
  })
}

test "a long backlog waits in the network, and its sender isn't closed for it" {
  with_server(() => {
    script = dial("engineer")
    set_disk_fault(:slow(400ms))
    script.add("store a\n".repeat(10))

    // The server and the network each take 64 KiB.
    pings = "ping\n".repeat((64 << 10) / "ping\n".size)
    started = Clock.monotonic()
    script.add(pings.repeat(3))
    expect Clock.monotonic() - started > 3s

    Net.shutdown(script)
    expect read_to_end(script) == "ok\n".repeat(10) + pings.replace("i", "o").repeat(3)
  })
}

type BacklogLine = set | show | store | ping
type BacklogLines = List<BacklogLine> where it.size <= 6
type Ending = keeps_open | finishes_sending | hangs_up
data Backlog { lines: BacklogLines, ending: Ending }
type Backlogs = List<Backlog> where it.size <= 5
type Bystander = pings | edits | stores

// Each backlog pans a block of its own. `pans` has what each scene that it stores should hold
// there.
data Batch { requests: Text = "", replies: Text = "", pan: Int = 0, pans: Map<Text, Int> = Map() }

fn batch_for(number: Int, lines: BacklogLines) -> Batch {
  var batch = Batch {}
  for step, line in lines + lines {
    (request, reply) = match line {
      :set => {
        batch.pan += 1
        ("set 2 {number} pan {batch.pan}\n", "ok\n")
      }
      :show => ("show 2 {number}\n", block_line(number, pan: batch.pan))
      :store => {
        batch.pans["{number}-{step}"] = batch.pan
        ("store {number}-{step}\n", "ok\n")
      }
      :ping => ("ping\n", "pong\n")
    }

    batch.requests.add(request)
    batch.replies.add(reply)
  }

  batch
}

test "whatever one token has sent, others wait a save or two, and its lines are all run in order" (
  backlogs: Backlogs,
  bystander: Bystander,
  arrival: u8,
) {
  set_time_limit(120s)
  with_server(() => {
    connect_in_step("tablet", "singer")
    batches = List.filled_by(backlogs.size, at => batch_for(at, backlogs[at].lines))
    sockets = backlogs.map(_ => dial("assistant"))
    save_time = 400ms
    set_disk_fault(:slow(save_time), optional: true)
    for at, socket in sockets {
      socket.add(batches[at].requests)
      match backlogs[at].ending {
        :keeps_open => {}
        :finishes_sending => Net.shutdown(socket)
        :hangs_up => Net.close(socket)
      }
    }

    // Anyone may have to wait for the save that's under way, and a change for its own too. Stores
    // go one at a time, so the busy token may have one more in between.
    wait(5ms * Int(arrival))
    (sender, request, reply, saves) = match bystander {
      :pings => ("tablet", "ping\n", "pong\n", 1)
      :edits => ("tablet", "set 7 pan 5\n", "ok\n", 2)
      :stores => ("ann", "store verse\n", "ok\n", 3)
    }

    expect send_within((save_time + at_once) * saves, sender, request).starts_with(reply)
    wait(30s)
    set_disk_fault(:ok)
    for at, socket in sockets {
      expect send("ann", "show 2 {at}\n") == block_line(at, pan: batches[at].pan)
      if backlogs[at].ending is :keeps_open { Net.shutdown(socket) }
      if backlogs[at].ending is not :hangs_up { expect read_to_end(socket) == batches[at].replies }
    }

    for at, batch in batches {
      for name, pan in batch.pans {
        expect send("ann", "recall {name}\nshow 2 {at}\n") == "ok\n" + block_line(at, pan: pan)
      }
    }
  })
}

// ## Limits

// The simulated network holds 64 KiB that a client hasn't read. This asks for one byte less, so
// that all but a byte of any later replies has to wait in the server.
fn fill_network(socket: net.Conn) -> Int {
  count = (64 << 10) / "pong\n".size
  socket.add("ping\n".repeat(count))
  wait(1s)
  count * "pong\n".size
}

test "a client that reads nothing of what's waiting is reset after 30 seconds" {
  with_server(() => {
    socket = dial(each("singer", "engineer"))
    in_network = fill_network(socket)
    socket.add("ping\n")
    silence = each(29s, 31s)
    wait(silence)
    expect read_waiting(socket)
      == if silence < 30s { some(in_network + "pong\n".size) } else { none }
  })
}

// Either the client falls as far behind as it may and then gets every reply, or it asks for one
// more and is reset.
fn expect_backlog_limit(owner: Str, request: Str, reply: Str, limit: Int) {
  socket = dial(owner)
  in_network = fill_network(socket)
  count = limit / reply.size
  socket.add(request.repeat(count))
  wait(1s)

  asks_for_more = each(false, true)
  if asks_for_more { socket.add(request) }
  wait(1s)
  expect read_waiting(socket)
    == if asks_for_more { none } else { some(in_network + count * reply.size) }
  expect send("ann", "ping\n") == "pong\n"
}

test "a tablet may fall 256 KiB behind, and no further" {
  with_server(
    () => expect_backlog_limit("singer", "get 0 x\n", "refused no_such_field\n", 256 << 10)
  )
}

test "an engineer may fall 16 MiB behind, and no further" {
  with_server(() => {
    for number in 0..30 { run_as_ann(["store {number.zero_pad(64)}"]) }

    expect_backlog_limit("engineer", "scenes\n", send("ann", "scenes\n"), 16 << 20)
  })
}

test "the 769th connection resets the longest silent of the largest crowd, and nobody else" {
  set_time_limit(120s)
  with_server(() => {
    var crowd = List<net.Conn>()
    for _ in 0..766 { crowd.push(dial("singer")) }

    // The oldest of the crowd speaks, and the two engineers have been silent for longer than any.
    crowd[0].add("ping\n")
    expect read_waiting(crowd[0]) == "pong\n".size
    expect read_waiting(crowd[1]) == 0

    connect_in_step("newcomer", "drummer")
    expect crowd.map(socket => read_waiting(socket))
      == List.filled_by(766, at => if at == 1 { none } else { some(0) })
    for name in ["ann", "bo"] { expect send(name, "ping\n") == "pong\n" }
  })
}

test "a client that has finished sending gets its replies, and is then closed" {
  with_server(() => {
    socket = dial("singer")
    socket.add("ping\n")
    Net.shutdown(socket)
    started = Clock.monotonic()
    expect socket.next() == "pong\n" and socket.next() is none
    expect Clock.monotonic() - started < 1s
  })
}

test "a connection that has ended gives its place back" {
  with_server(() => {
    quiet = dial("singer")
    is_reset = each(true, false)
    last_lines = each("", "ping\nset 1 pan 1\nnonsense\n")
    for _ in 0..768 {
      socket = dial("singer")
      socket.add(last_lines)
      if is_reset { net.reset(socket) }
    }

    expect read_waiting(quiet) == 0
  })
}
