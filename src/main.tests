// These tests run the real main on a simulated network and clock, and cover tokens and lines. The
// rest are in end_to_end/, with a file for each subject.
import json
import server/scenarios { checkpoint, send_sigterm, start }
import ./end_to_end/harness {
  block_line, expect_dismissal, run_as_ann, send, sign_in_engineer, sign_in_tablet,
}

with scenarios

const tokens =
  "TOKENS=engineer:token-of-the-engineer,mix1:token-of-the-singer,mix2:token-of-the-drummer"
    + ",engineer:token-of-the-assistant"

// Starts the server, with the engineers ann and bo signed in.
pub fn with_server(scenario: fn()) {
  scenarios.run(main, settings: ["--listen", "127.0.0.1:8090", tokens], () => {
    for name in ["ann", "bo"] { sign_in_engineer(name) }
    scenario()
  })
}

// ## Tokens

test "a client can do nothing without a token" {
  with_server(() => {
    (first_line, reason) = each(
      ("hello a-guess", "bad_token"),
      ("hello", "unknown_command"),
      ("show 1 1", "unknown_command"),
      ("watch", "unknown_command"),
    )
    expect_dismissal("stranger", "{first_line}\nset 1 1 level 0\n", reason)
    expect send("ann", "show 1 1\n").contains("level=-900")
  })
}

test "a guess that's nearly right learns nothing, and no token is logged or printed" {
  with_server(() => {
    since = checkpoint()
    guess =
      each("token-of-the-enginee", "token-of-the-engineer2", "Token-of-the-engineer", "engineer")
    expect_dismissal("stranger", "hello {guess}\n", "bad_token")

    send_sigterm()
    start([])
    sign_in_engineer("after")
    _ = sign_in_tablet("tablet", "singer")
    expect not since.was_logged("-of-the-") and not since.output().contains("-of-the-")
  })
}

test "the server doesn't start if a token's name isn't a role" {
  with_server(() => {
    send_sigterm()
    since = checkpoint()
    start(["TOKENS={each("enginer", "mix0", "mix33", "mix")}:token-of-the-engineer"])
    expect since.exit_codes() == [2]
  })
}

test "the server doesn't start with a token that has a space or is too long, and doesn't show it" {
  with_server(() => {
    send_sigterm()
    since = checkpoint()
    token = each("aaaaaaaa bbbbbbbbbbbbbbbbbb", "a".repeat(2042))
    start(["TOKENS=engineer:{token}"])
    expect since.exit_codes() == [2]
    for part in ["aaaa", "bbbb"] {
      expect not since.was_logged(part) and not since.output().contains(part)
    }
  })
}

test "the longest token that fits in a line signs in" {
  with_server(() => {
    send_sigterm()
    token = "a".repeat(2041)
    start(["TOKENS=engineer:{token}"])
    expect send("after", "hello {token}\n") == "ready\n"
  })
}

table TokenPiece | text: Str {
  letter         | "a"
  space          | " "
  tab            | "\t"
  colon          | ":"
  comma          | ","
  quote          | "\""
  brace          | "\{"
  accent         | "é"
  no_break_space | "\u{a0}"
}

type TokenPieces = List<TokenPiece> where it.size <= 3
type TokenSize = Int where 2039 <= it <= 2043

test "every token that the server starts with can sign in" (
  pieces: TokenPieces,
  size: TokenSize?,
  is_json: Bool,
  is_first: Bool,
) {
  set_time_limit(120s)
  var token = "the-secret{pieces.map(piece => piece.text).join("")}of-the-engineer"
  if size is some(bytes) { token.add("z".repeat(bytes - token.size)) }
  var entries = [(token, "engineer"), ("token-of-the-singer", "mix1")]
  if not is_first { entries.reverse() }
  setting = if is_json {
    json.encode(Map.of_pairs(entries))
  } else {
    entries.map(((secret, name)) => "{name}:{secret}").join(",")
  }

  with_server(() => {
    send_sigterm()
    since = checkpoint()
    start(["TOKENS={setting}"])
    if since.exit_codes().is_empty() {
      expect send("after", "hello {token}\n") == "ready\n"
    } else {
      expect since.exit_codes() == [2]
      expect token.size > 2041
        or pieces.any(piece => piece is :space | :tab or piece is :comma | :quote and not is_json)
    }

    expect not since.was_logged("secret") and not since.was_logged("of-the-")
  })
}

test "each performer's token reads and changes its own mix, and no other" {
  with_server(() => {
    mixes = List.filled_by(32, index => index + 1)
    send_sigterm()
    start(["{tokens.cut(',').0},{mixes.map(mix => "mix{mix}:the-token-of-mix-{mix}").join(",")}"])
    sign_in_engineer("after")
    for mix in mixes {
      expect send("after", "safe {mix} 3 level\nset {mix} 3 level -{mix}\n") == "ok\nok\n"
    }

    for mix in mixes {
      name = "tablet-{mix}"
      expect send(name, "hello the-token-of-mix-{mix}\n").starts_with("mix {mix} key ")
      expect send(name, "have\n").contains(block_line(3, level: -mix, safe: "level"))
      expect send(name, "ack 1\nget 3 level\nget 4 level\nget 3 pan\n")
        == "value -{mix}\nvalue -900\nvalue 0\n"
      expect send(name, "set 3 level {mix}\n") == "ok\n"
    }

    for mix in mixes {
      expect send("after", "show {mix} 3\n") == block_line(3, level: mix, safe: "level")
    }
  })
}

// ## Lines

test "a line may arrive in pieces, and end with CR LF" {
  with_server(() => {
    expect send("ann", "set 1 1 le") == ""
    expect send("ann", "vel 0\r\nset 1") == "ok\n"
    expect send("ann", " 1 level 101\n") == "refused bad_value\n"
  })
}

test "a line that isn't a command closes the connection, and the lines after it aren't run" {
  with_server(() => {
    expect_dismissal("ann", "POST / HTTP/1.1\nset 1 1 level 0\n", "unknown_command")
    expect send("bo", "show 1 1\n").contains("level=-900")
  })
}

test "a line that isn't UTF-8 isn't a command, so it can't be taken for another scene's name" {
  with_server(() => {
    // A decoder that carries on past a bad byte puts this character in its place.
    name = "caf\u{fffd}"
    run_as_ann(["set 1 1 pan 5", "store {name}", "set 1 1 pan 0"])

    latin1_e_acute: [u8; 1] = [0xe9]
    line = concat([each("store", "recall", "delete"), " caf", latin1_e_acute, "\n"])
    expect_dismissal("ann", line, "unknown_command")
    expect send("bo", "show 1 1\n").contains("pan=0")
    expect send("bo", "recall {name}\nshow 1 1\n").contains("pan=5")
  })
}

test "a line that's too long closes the connection" {
  with_server(() => {
    expect send("ann", "set 1 1 level 0".pad_end(2047) + "\n") == "ok\n"
    expect_dismissal("ann", "set 1 1 level 0".pad_end(2048) + "\n", "line_too_long")
  })
}
