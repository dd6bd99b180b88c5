// These tests run the real main on a simulated network and clock.
import codec
import json
import net
import server/scenarios { checkpoint, send_sigterm, set_disk_fault, start, wait, write_bytes }
import ./block { Block }
import ./digest { digest_of }
import ./end_to_end/harness {
  at_once, block_line, connect_in_step, connect_new, cut_power_and_restart, dial, expect_dismissal,
  read_waiting, receive, report_of_untouched_mix, run_as_ann, send, send_within, sign_in_engineer,
  sign_in_tablet, start_watching, with_band, with_safe_level, with_watching_tablet,
}

with scenarios

const tokens =
  "TOKENS=engineer:token-of-the-engineer,mix1:token-of-the-singer,mix2:token-of-the-drummer"
    + ",engineer:token-of-the-assistant"

// Starts the server, with the engineers ann and bo signed in.
pub fn with_server(scenario: fn()) {
  scenarios.run(main, settings: ["--listen", "127.0.0.1:8090", tokens], () => {
    for name in ["ann", "bo"] { sign_in_engineer(name) }
    scenario()
  })
}

test "a client can do nothing without a token" {
  with_server(() => {
    (first_line, reason) = each(
      ("hello a-guess", "bad_token"),
      ("hello", "unknown_command"),
      ("show 1 1", "unknown_command"),
      ("watch", "unknown_command"),
    )
    expect_dismissal("stranger", "{first_line}\nset 1 1 level 0\n", reason)
    expect send("ann", "show 1 1\n").contains("level=-900")
  })
}

test "a guess that's nearly right learns nothing, and no token is logged or printed" {
  with_server(() => {
    since = checkpoint()
    guess =
      each("token-of-the-enginee", "token-of-the-engineer2", "Token-of-the-engineer", "engineer")
    expect_dismissal("stranger", "hello {guess}\n", "bad_token")

    send_sigterm()
    start([])
    sign_in_engineer("after")
    _ = sign_in_tablet("tablet", "singer")
    expect not since.was_logged("-of-the-") and not since.output().contains("-of-the-")
  })
}

test "the server doesn't start if a token's name isn't a role" {
  with_server(() => {
    send_sigterm()
    since = checkpoint()
    start(["TOKENS={each("enginer", "mix0", "mix33", "mix")}:token-of-the-engineer"])
    expect since.exit_codes() == [2]
  })
}

test "the server doesn't start with a token that has a space or is too long, and doesn't show it" {
  with_server(() => {
    send_sigterm()
    since = checkpoint()
    token = each("aaaaaaaa bbbbbbbbbbbbbbbbbb", "a".repeat(2042))
    start(["TOKENS=engineer:{token}"])
    expect since.exit_codes() == [2]
    for part in ["aaaa", "bbbb"] {
      expect not since.was_logged(part) and not since.output().contains(part)
    }
  })
}

test "the longest token that fits in a line signs in" {
  with_server(() => {
    send_sigterm()
    token = "a".repeat(2041)
    start(["TOKENS=engineer:{token}"])
    expect send("after", "hello {token}\n") == "ready\n"
  })
}

table TokenPiece | text: Str {
  letter         | "a"
  space          | " "
  tab            | "\t"
  colon          | ":"
  comma          | ","
  quote          | "\""
  brace          | "\{"
  accent         | "é"
  no_break_space | "\u{a0}"
}

type TokenPieces = List<TokenPiece> where it.size <= 3
type TokenSize = Int where 2039 <= it <= 2043

test "every token that the server starts with can sign in" (
  pieces: TokenPieces,
  size: TokenSize?,
  is_json: Bool,
  is_first: Bool,
) {
  set_time_limit(120s)
  var token = "the-secret{pieces.map(piece => piece.text).join("")}of-the-engineer"
  if size is some(bytes) { token.add("z".repeat(bytes - token.size)) }
  var entries = [(token, "engineer"), ("token-of-the-singer", "mix1")]
  if not is_first { entries.reverse() }
  setting = if is_json {
    json.encode(Map.of_pairs(entries))
  } else {
    entries.map(((secret, name)) => "{name}:{secret}").join(",")
  }

  with_server(() => {
    send_sigterm()
    since = checkpoint()
    start(["TOKENS={setting}"])
    if since.exit_codes().is_empty() {
      expect send("after", "hello {token}\n") == "ready\n"
    } else {
      expect since.exit_codes() == [2]
      expect token.size > 2041
        or pieces.any(piece => piece is :space | :tab or piece is :comma | :quote and not is_json)
    }

    expect not since.was_logged("secret") and not since.was_logged("of-the-")
  })
}

test "an engineer sets a field, and another sees it" {
  with_server(() => {
    run_as_ann(["set 32 64 level -60", "set 32 64 pan 100"])
    expect send("bo", "show 32 64\n") == block_line(64, level: -60, pan: 100)
    expect send("bo", "show 1 0\n") == block_line(0)
  })
}

test "a line may arrive in pieces, and end with CR LF" {
  with_server(() => {
    expect send("ann", "set 1 1 le") == ""
    expect send("ann", "vel 0\r\nset 1") == "ok\n"
    expect send("ann", " 1 level 101\n") == "refused bad_value\n"
  })
}

test "a line that isn't a command closes the connection, and the lines after it aren't run" {
  with_server(() => {
    expect_dismissal("ann", "POST / HTTP/1.1\nset 1 1 level 0\n", "unknown_command")
    expect send("bo", "show 1 1\n").contains("level=-900")
  })
}

test "a line that isn't UTF-8 isn't a command, so it can't be taken for another scene's name" {
  with_server(() => {
    // A decoder that carries on past a bad byte puts this character in its place.
    name = "caf\u{fffd}"
    run_as_ann(["set 1 1 pan 5", "store {name}", "set 1 1 pan 0"])

    latin1_e_acute: [u8; 1] = [0xe9]
    line = concat([each("store", "recall", "delete"), " caf", latin1_e_acute, "\n"])
    expect_dismissal("ann", line, "unknown_command")
    expect send("bo", "show 1 1\n").contains("pan=0")
    expect send("bo", "recall {name}\nshow 1 1\n").contains("pan=5")
  })
}

test "a line that's too long closes the connection" {
  with_server(() => {
    expect send("ann", "set 1 1 level 0".pad_end(2047) + "\n") == "ok\n"
    expect_dismissal("ann", "set 1 1 level 0".pad_end(2048) + "\n", "line_too_long")
  })
}

test "a recall leaves safe fields alone, and follows today's marks and not the scene's" {
  with_server(() => {
    run_as_ann(["safe 1 1 pan", "set 1 1 pan 20", "store verse"])
    run_as_ann(["unsafe 1 1 pan", "safe 1 1 level"])
    run_as_ann(["set 1 1 level -30", "set 1 1 pan 70", "recall verse"])
    expect send("bo", "show 1 1\n") == block_line(1, level: -30, pan: 20, safe: "level")
  })
}

test "scenes can be replaced, listed and deleted, and survive a power failure with the marks" {
  with_server(() => {
    expect send("ann", "scenes\nrecall a\ndelete a\n")
      == "scenes\n" + "refused no_such_scene\n".repeat(2)
    run_as_ann(["store c", "store b", "store a", "delete b"])
    run_as_ann(["set 2 2 mid 5", "store a", "recall c", "safe 2 2 low"])
    cut_power_and_restart()
    expect send("after", "scenes\nrecall a\nshow 2 2\n")
      == "scenes a c\nok\n{block_line(2, mid: 5, safe: "low")}"
  })
}

test "scene names that look the same are different scenes if their bytes differ" {
  with_server(() => {
    (composed, decomposed) = ("caf\u{e9}", "cafe\u{301}")
    run_as_ann(["store {composed}"])
    for name in [decomposed, "Caf\u{e9}"] {
      expect send("ann", "recall {name}\n") == "refused no_such_scene\n"
    }

    run_as_ann(["store {decomposed}", "delete {composed}"], is_one_write: false)
    expect send("ann", "scenes\n") == "scenes {decomposed}\n"
  })
}

// ## Tablets

test "a new tablet is sent every block, once" {
  with_server(() => {
    _ = sign_in_tablet("tablet", "singer")
    blocks = List.filled_by(65, n => block_line(n))
    expect send("tablet", "have\n") == blocks.join("") + "sync 1\n"
    expect send("tablet", "ack 1\nping\n") == "pong\n"
  })
}

test "a recall sends each tablet just the blocks that changed in its mix" {
  with_server(() => {
    run_as_ann(["set 1 7 pan 5", "store verse", "set 1 7 pan 0"])
    connect_in_step("singer", "singer")
    connect_in_step("drummer", "drummer")
    run_as_ann(["recall verse"])
    expect receive("singer") == "{block_line(7, pan: 5)}sync 2\n"
    expect receive("drummer") == ""
  })
}

test "a tablet is sent a changed mark, but not a changed safe field" {
  with_server(() => {
    connect_in_step("tablet", "singer")
    run_as_ann(["safe 1 0 level"])
    expect receive("tablet") == "{block_line(0, safe: "level")}sync 2\n"
    expect send("tablet", "ack 2\n") == ""

    run_as_ann(["set 1 0 level -50"])
    expect receive("tablet") == ""

    run_as_ann(["unsafe 1 0 level"])
    expect receive("tablet") == "{block_line(0, level: -50)}sync 3\n"
  })
}

test "each session has its own key, so an earlier one's digests don't count" {
  with_server(() => {
    earlier_key = sign_in_tablet("earlier", "singer")
    _ = sign_in_tablet("later", "singer")
    expect send("later", report_of_untouched_mix(earlier_key)).count("block") == 65
  })
}

test "a tablet that's out of turn, or that sends an engineer's command, is dismissed" {
  with_server(() => {
    connect_in_step("tablet", "singer")
    (line, reason) = each(
      ("ack 1", "out_of_turn"),
      ("have", "out_of_turn"),
      ("recall a", "unknown_command"),
      ("set 2 1 pan 5", "unknown_command"),
    )
    expect_dismissal("tablet", "{line}\n", reason)
  })
}

test "each performer's token reads and changes its own mix, and no other" {
  with_server(() => {
    mixes = List.filled_by(32, index => index + 1)
    send_sigterm()
    start(["{tokens.cut(',').0},{mixes.map(mix => "mix{mix}:the-token-of-mix-{mix}").join(",")}"])
    sign_in_engineer("after")
    for mix in mixes {
      expect send("after", "safe {mix} 3 level\nset {mix} 3 level -{mix}\n") == "ok\nok\n"
    }

    for mix in mixes {
      name = "tablet-{mix}"
      expect send(name, "hello the-token-of-mix-{mix}\n").starts_with("mix {mix} key ")
      expect send(name, "have\n").contains(block_line(3, level: -mix, safe: "level"))
      expect send(name, "ack 1\nget 3 level\nget 4 level\nget 3 pan\n")
        == "value -{mix}\nvalue -900\nvalue 0\n"
      expect send(name, "set 3 level {mix}\n") == "ok\n"
    }

    for mix in mixes {
      expect send("after", "show {mix} 3\n") == block_line(3, level: mix, safe: "level")
    }
  })
}

// ## Edits from tablets

test "a singer's own safe level outlasts a recall, and nothing is resent" {
  with_server(() => {
    connect_in_step("tablet", "singer")
    run_as_ann(["safe 1 0 level", "store verse"])
    expect receive("tablet").ends_with("sync 2\n")
    expect send("tablet", "ack 2\nset 0 level -120\n") == "ok\n"
    run_as_ann(["recall verse"])
    expect send("tablet", "get 0 level\n") == "value -120\n"
  })
}

// ## Watching

test "a tablet's first update has its own recall-safe fields, and doesn't wait for its report" {
  with_safe_level(() => {
    expect send("tablet", "watch\n") == "ok\nnow 0 level -60*\nupdate 1\n"
    _ = sign_in_tablet("drummer", "drummer")
    expect send("drummer", "watch\n") == "ok\nupdate 1\n"
  })
}

test "changes merge until the watcher answers, and one that's changed back is still owed" {
  with_watching_tablet(() => {
    run_as_ann(["set 1 0 level -300"])
    expect receive("tablet") == "now 0 level -300*\nupdate 2\n"
    run_as_ann(["safe 1 7 pan", "set 1 0 level -200", "set 1 0 level -300"], each(true, false))
    expect receive("tablet") == "{block_line(7, safe: "pan")}sync 2\n"
    expect send("tablet", "seen 2\n") == "now 0 level -300*\nnow 7 pan 0*\nupdate 3\n"
    expect send("tablet", "set 0 level -290\n") == "refused stale\n"
    expect send("tablet", "seen 3\nset 0 level -290\n") == "ok\n"
  })
}

test "a field that's changed while it's unmarked is owed once it's marked again" {
  with_watching_tablet(() => {
    run_as_ann(["set 1 7 pan 5"])
    expect receive("tablet") == block_line(7, pan: 5) + "sync 2\n"
    run_as_ann(["unsafe 1 0 level", "set 1 0 level -300", "safe 1 0 level"], each(true, false))
    expect receive("tablet") == "now 0 level -300*\nupdate 2\n"
    expect send("tablet", "ack 2\nseen 2\n") == ""
  })
}

test "an edit is only news to the other watchers of its mix, and only if it changes something" {
  with_watching_tablet(() => {
    for (name, performer) in [("second", "singer"), ("drummer", "drummer")] {
      connect_new(name, performer)
      start_watching(name)
    }

    expect send("tablet", "set 0 level -80\n") == "ok\n"
    expect receive("second") == "now 0 level -80*\nupdate 2\n"
    expect receive("drummer") == ""
    expect send("second", "seen 2\n") == ""

    run_as_ann(["set 1 0 level -80", "safe 1 0 level"])
    for name in ["tablet", "second", "drummer"] { expect receive(name) == "" }
    expect_dismissal("second", "seen 2\n", "out_of_turn")
    expect_dismissal("tablet", "watch\n", "out_of_turn")
  })
}

test "a seen for anything but the update on its way is out of turn, and so is a second watch" {
  with_safe_level(() => {
    client = each("tablet", "ann")
    (is_watching, line) =
      each((false, "seen 1"), (true, "seen 0"), (true, "seen 2"), (true, "watch"))
    if is_watching { expect send(client, "watch\n").ends_with("update 1\n") }
    expect_dismissal(client, "{line}\n", "out_of_turn")
  })
}

test "an engineer hears of the whole console, then of others' edits and of its own recall" {
  with_watching_tablet(() => {
    run_as_ann(["store verse"])
    var whole_console = ""
    for mix in 1..=32 {
      for number in 0..=64 {
        level = if mix == 1 and number == 0 { "level -60*" } else { "level -900" }
        for field in [level, "pan 0", "mute 0", "low 0", "mid 0", "high 0"] {
          whole_console.add("now {mix} {number} {field}\n")
        }
      }
    }

    expect send("ann", "watch\n") == "ok\n{whole_console}update 1\n"
    expect send("ann", "seen 1\n") == ""
    expect send("tablet", "set 7 level -120\n") == "ok\n{block_line(7, level: -120)}sync 2\n"
    expect receive("ann") == "now 1 7 level -120\nupdate 2\n"
    expect send("ann", "seen 2\nset 2 3 mute 1\n") == "ok\n"
    expect send("ann", "recall verse\n") == "ok\nnow 1 7 level -900\nnow 2 3 mute 0\nupdate 3\n"
    run_as_ann(["set 1 7 level -400"])
    expect send("ann", "seen 3\n") == ""
    expect receive("tablet") == ""
  })
}

test "an engineer's own edit is never stale, and doesn't cancel what it's owed" {
  with_server(() => {
    expect send("bo", "watch\n").ends_with("update 1\n")
    run_as_ann(["safe 32 64 high", "set 2 0 pan 5"])
    expect send("bo", "set 32 64 high 9\nsafe 2 0 pan\nsafe 3 0 pan\n") == "ok\nok\nok\n"
    expect send("bo", "seen 1\n") == "now 2 0 pan 5*\nnow 32 64 high 9*\nupdate 2\n"
  })
}

test "a tablet that reconnects watches afresh, and a sync goes before an update" {
  with_watching_tablet(() => {
    scenarios.close("tablet")
    run_as_ann(["set 1 0 level -300"])

    key = sign_in_tablet("again", "singer")
    var master = Block()
    master.mark(:level, true)
    digests =
      List.filled_by(65, number => digest_of(key, if number == 0 { master } else { Block() }))
    entries = List.filled_by(65, number => "{number}:{codec.hex(digests[number].be_bytes())}")
    expect send("again", "have {entries.join(" ")}\n") == "sync 1\n"
    expect send("again", "watch\n") == "ok\nnow 0 level -300*\nupdate 1\n"
    expect send("again", "ack 1\nseen 1\n") == ""

    run_as_ann(["safe 1 7 pan"])
    expect receive("again") == "{block_line(7, safe: "pan")}sync 2\nnow 7 pan 0*\nupdate 2\n"
  })
}

test "a watcher that never answers is sent nothing more, and holds up nobody" {
  with_watching_tablet(() => {
    connect_new("silent", "singer")
    expect send("silent", "watch\n") == "ok\nnow 0 level -60*\nupdate 1\n"
    for level in 1..=20 {
      expect send_within(at_once, "ann", "set 1 0 level {level}\n") == "ok\n"
      expect send_within(at_once, "tablet", "") == "now 0 level {level}*\nupdate {level + 1}\n"
      expect send("tablet", "seen {level + 1}\n") == ""
    }

    expect send("silent", "ping\n") == "pong\n"
    expect send("silent", "seen 1\n") == "now 0 level 20*\nupdate 2\n"
  })
}

// ## More me

test "others moves the rest of the tablet's own inputs down, and back up" {
  with_band([], () => {
    expect send("tablet", "others 1 -30\n")
      == "ok\n{block_line(2, level: -130)}{block_line(3, level: -280)}sync 2\n"
    expect send("ann", "show 2 2\n") == block_line(2, level: -100)
    expect send("tablet", "ack 2\n") == ""
    expect send("tablet", "others 1 30\n")
      == "ok\n{block_line(2, level: -100)}{block_line(3, level: -250)}sync 3\n"
  })
}

test "others moves nothing if a level would go over the top" {
  with_band([], () => {
    expect send("tablet", "others 2 1\n") == "refused bad_value\n"
    expect send("tablet", "others 1 200\n")
      == "ok\n{block_line(2, level: 100)}{block_line(3, level: -50)}sync 2\n"
  })
}

test "others moves a muted input, and one that it takes down to off stays off" {
  with_band(["set 1 2 mute 1", "set 1 64 level -880"], () => {
    expect send("tablet", "others 3 -30\n")
      == "ok\n{block_line(1, level: 70)}{block_line(2, level: -130, mute: 1)}{block_line(64, level: -900)}sync 2\n"
    expect send("tablet", "ack 2\n") == ""
    expect send("tablet", "others 3 30\n")
      == "ok\n{block_line(1, level: 100)}{block_line(2, level: -100, mute: 1)}sync 3\n"
    expect send("ann", "show 1 64\n") == block_line(64, level: -900)
  })
}

test "others needs a tablet, an input and an amount in range" {
  with_band([], () => {
    for words in ["0 -30", "65 -30", "0 999"] {
      expect send("tablet", "others {words}\n") == "refused no_such_block\n"
    }

    for words in ["1 201", "1 -201", "1 1.5"] {
      expect send("tablet", "others {words}\n") == "refused bad_value\n"
    }

    expect send("tablet", "others 1 0\n") == "ok\n"
    for (sender, line) in [("tablet", "others 1\n"), ("ann", "others 1 -30\n")] {
      expect_dismissal(sender, line, "unknown_command")
    }
  })
}

test "everyone hears of others as if the tablet had set each level" {
  with_band(["safe 1 3 level"], () => {
    connect_new("spare", "singer")
    for name in ["tablet", "spare", "ann"] { start_watching(name) }

    sync = "{block_line(2, level: -130)}sync 2\n"
    expect send("tablet", "others 1 -30\n") == "ok\n{sync}"
    expect receive("spare") == "{sync}now 3 level -280*\nupdate 2\n"
    expect receive("ann") == "now 1 2 level -130\nnow 1 3 level -280*\nupdate 2\n"
  })
}

test "others adds to the console's levels while a sync is on its way, and is saved" {
  with_band([], () => {
    expect send("tablet", "others 1 -30\n")
      == "ok\n{block_line(2, level: -130)}{block_line(3, level: -280)}sync 2\n"
    expect send("tablet", "others 1 -30\n") == "ok\n"
    expect send("tablet", "ack 2\n")
      == "{block_line(2, level: -160)}{block_line(3, level: -310)}sync 3\n"
    cut_power_and_restart()
    expect send("after", "show 1 3\n") == block_line(3, level: -310)
  })
}

// ## Clients that misbehave

test "a tablet's dead connections displace nobody while there's room" {
  with_server(() => {
    connect_in_step("quiet", "singer")
    for n in 0..20 { _ = sign_in_tablet("dead-{n}", "singer") }
    expect send("quiet", "ping\n") == "pong\n"
  })
}

test "a client that's silent for five minutes is dropped, unless it pings" {
  with_server(() => {
    wait(4m + 55s)
    expect send("ann", "ping\n") == "pong\n"
    wait(10s)
    expect write_bytes("bo", "", 1s).is_closed()
    wait(2m)
    expect send("ann", "ping\n") == "pong\n"
  })
}

// ## Taking turns

// Returns what arrives until the server closes the connection.
fn read_to_end(socket: net.Conn) -> Text {
  var bytes = List<u8>()
  while socket.next() is some(more) { bytes.extend(more) }
  bytes.utf8_lossy()
}

test "a tablet is served between one store and the next, and every store is carried out" {
  with_server(() => {
    connect_in_step("tablet", "singer")
    script = dial("engineer")
    set_disk_fault(:slow(100ms))
    script.add(List.filled_by(100, index => "store s{index + 1}\n").join(""))
    Net.shutdown(script)
    wait(1s)
    expect send_within(500ms, "tablet", "set 7 pan 5\n").starts_with("ok\n")
    expect read_to_end(script) == "ok\n".repeat(100)

    for (scene, pan) in [("s1", 0), ("s100", 5)] {
      run_as_ann(["recall {scene}"])
      expect send("ann", "show 1 7\n") == block_line(7, pan: pan)
    }
  })
}

test "a long backlog waits in the network, and its sender isn't closed for it" {
  with_server(() => {
    script = dial("engineer")
    set_disk_fault(:slow(400ms))
    script.add("store a\n".repeat(10))

    // The server and the network each take 64 KiB.
    pings = "ping\n".repeat((64 << 10) / "ping\n".size)
    started = Clock.monotonic()
    script.add(pings.repeat(3))
    expect Clock.monotonic() - started > 3s

    Net.shutdown(script)
    expect read_to_end(script) == "ok\n".repeat(10) + pings.replace("i", "o").repeat(3)
  })
}

type BacklogLine = set | show | store | ping
type BacklogLines = List<BacklogLine> where it.size <= 6
type Ending = keeps_open | finishes_sending | hangs_up
data Backlog { lines: BacklogLines, ending: Ending }
type Backlogs = List<Backlog> where it.size <= 5
type Bystander = pings | edits | stores

// Each backlog pans a block of its own. `pans` has what each scene that it stores should hold
// there.
data Batch { requests: Text = "", replies: Text = "", pan: Int = 0, pans: Map<Text, Int> = Map() }

fn batch_for(number: Int, lines: BacklogLines) -> Batch {
  var batch = Batch {}
  for step, line in lines + lines {
    (request, reply) = match line {
      :set => {
        batch.pan += 1
        ("set 2 {number} pan {batch.pan}\n", "ok\n")
      }
      :show => ("show 2 {number}\n", block_line(number, pan: batch.pan))
      :store => {
        batch.pans["{number}-{step}"] = batch.pan
        ("store {number}-{step}\n", "ok\n")
      }
      :ping => ("ping\n", "pong\n")
    }

    batch.requests.add(request)
    batch.replies.add(reply)
  }

  batch
}

test "whatever one token has sent, others wait a save or two, and its lines are all run in order" (
  backlogs: Backlogs,
  bystander: Bystander,
  arrival: u8,
) {
  set_time_limit(120s)
  with_server(() => {
    connect_in_step("tablet", "singer")
    batches = List.filled_by(backlogs.size, at => batch_for(at, backlogs[at].lines))
    sockets = backlogs.map(_ => dial("assistant"))
    save_time = 400ms
    set_disk_fault(:slow(save_time), optional: true)
    for at, socket in sockets {
      socket.add(batches[at].requests)
      match backlogs[at].ending {
        :keeps_open => {}
        :finishes_sending => Net.shutdown(socket)
        :hangs_up => Net.close(socket)
      }
    }

    // Anyone may have to wait for the save that's under way, and a change for its own too. Stores
    // go one at a time, so the busy token may have one more in between.
    wait(5ms * Int(arrival))
    (sender, request, reply, saves) = match bystander {
      :pings => ("tablet", "ping\n", "pong\n", 1)
      :edits => ("tablet", "set 7 pan 5\n", "ok\n", 2)
      :stores => ("ann", "store verse\n", "ok\n", 3)
    }

    expect send_within((save_time + at_once) * saves, sender, request).starts_with(reply)
    wait(30s)
    set_disk_fault(:ok)
    for at, socket in sockets {
      expect send("ann", "show 2 {at}\n") == block_line(at, pan: batches[at].pan)
      if backlogs[at].ending is :keeps_open { Net.shutdown(socket) }
      if backlogs[at].ending is not :hangs_up { expect read_to_end(socket) == batches[at].replies }
    }

    for at, batch in batches {
      for name, pan in batch.pans {
        expect send("ann", "recall {name}\nshow 2 {at}\n") == "ok\n" + block_line(at, pan: pan)
      }
    }
  })
}

// ## Limits

// The simulated network holds 64 KiB that a client hasn't read. This asks for one byte less, so
// that all but a byte of any later replies has to wait in the server.
fn fill_network(socket: net.Conn) -> Int {
  count = (64 << 10) / "pong\n".size
  socket.add("ping\n".repeat(count))
  wait(1s)
  count * "pong\n".size
}

test "a client that reads nothing of what's waiting is reset after 30 seconds" {
  with_server(() => {
    socket = dial(each("singer", "engineer"))
    in_network = fill_network(socket)
    socket.add("ping\n")
    silence = each(29s, 31s)
    wait(silence)
    expect read_waiting(socket)
      == if silence < 30s { some(in_network + "pong\n".size) } else { none }
  })
}

// Either the client falls as far behind as it may and then gets every reply, or it asks for one
// more and is reset.
fn expect_backlog_limit(owner: Str, request: Str, reply: Str, limit: Int) {
  socket = dial(owner)
  in_network = fill_network(socket)
  count = limit / reply.size
  socket.add(request.repeat(count))
  wait(1s)

  asks_for_more = each(false, true)
  if asks_for_more { socket.add(request) }
  wait(1s)
  expect read_waiting(socket)
    == if asks_for_more { none } else { some(in_network + count * reply.size) }
  expect send("ann", "ping\n") == "pong\n"
}

test "a tablet may fall 256 KiB behind, and no further" {
  with_server(
    () => expect_backlog_limit("singer", "get 0 x\n", "refused no_such_field\n", 256 << 10)
  )
}

test "an engineer may fall 16 MiB behind, and no further" {
  with_server(() => {
    for number in 0..30 { run_as_ann(["store {number.zero_pad(64)}"]) }

    expect_backlog_limit("engineer", "scenes\n", send("ann", "scenes\n"), 16 << 20)
  })
}

test "the 769th connection resets the longest silent of the largest crowd, and nobody else" {
  set_time_limit(120s)
  with_server(() => {
    var crowd = List<net.Conn>()
    for _ in 0..766 { crowd.push(dial("singer")) }

    // The oldest of the crowd speaks, and the two engineers have been silent for longer than any.
    crowd[0].add("ping\n")
    expect read_waiting(crowd[0]) == "pong\n".size
    expect read_waiting(crowd[1]) == 0

    connect_in_step("newcomer", "drummer")
    expect crowd.map(socket => read_waiting(socket))
      == List.filled_by(766, at => if at == 1 { none } else { some(0) })
    for name in ["ann", "bo"] { expect send(name, "ping\n") == "pong\n" }
  })
}

test "a client that has finished sending gets its replies, and is then closed" {
  with_server(() => {
    socket = dial("singer")
    socket.add("ping\n")
    Net.shutdown(socket)
    started = Clock.monotonic()
    expect socket.next() == "pong\n" and socket.next() is none
    expect Clock.monotonic() - started < 1s
  })
}

test "a connection that has ended gives its place back" {
  with_server(() => {
    quiet = dial("singer")
    is_reset = each(true, false)
    last_lines = each("", "ping\nset 1 pan 1\nnonsense\n")
    for _ in 0..768 {
      socket = dial("singer")
      socket.add(last_lines)
      if is_reset { net.reset(socket) }
    }

    expect read_waiting(quiet) == 0
  })
}
