// These tests run the real main on a simulated network and clock.
import tasks
import server/scenarios {
  checkpoint, power_loss, send_sigterm, set_disk_fault, start, wait, write_bytes,
}

with scenarios

const tokens = "TOKENS=engineer:token-of-the-engineer"

// Starts the server, with the engineers ann and bo signed in.
fn with_server(scenario: fn()) {
  scenarios.run(main, settings: ["--listen", "127.0.0.1:8090", tokens], () => {
    for name in ["ann", "bo"] { sign_in_engineer(name) }
    scenario()
  })
}

// Sends text on the named connection, which stays open, and returns what arrives within a second.
fn send(connection: Str, text: Str) -> Text {
  write_bytes(connection, text, 1s).bytes().utf8_lossy()
}

fn sign_in_engineer(connection: Str) {
  expect send(connection, "hello token-of-the-engineer\n") == "ready\n"
}

test "a client can do nothing without a token" {
  with_server(() => {
    (first_line, goodbye) = each(
      ("hello a-guess", "bye bad_token\n"),
      ("hello", "bye unknown_command\n"),
      ("show 1 1", "bye unknown_command\n"),
    )
    reply = write_bytes("stranger", "{first_line}\nset 1 1 level 0\n", 1s)
    expect reply.bytes() == goodbye and reply.is_closed()
    expect send("ann", "show 1 1\n").contains("level=-900")
  })
}

test "the server doesn't start if a token's name isn't a role" {
  with_server(() => {
    send_sigterm()
    since = checkpoint()
    start(["TOKENS=enginer:token-of-the-engineer"])
    expect since.exit_codes() == [2]
  })
}

test "an engineer sets a field, and another sees it" {
  with_server(() => {
    expect send("ann", "set 32 64 level -60\nset 32 64 pan 100\n") == "ok\nok\n"
    expect send("bo", "show 32 64\n") == "block 64 level=-60 pan=100 mute=0 low=0 mid=0 high=0\n"
    expect send("bo", "show 1 0\n") == "block 0 level=-900 pan=0 mute=0 low=0 mid=0 high=0\n"
  })
}

test "a line may arrive in pieces, and end with CR LF" {
  with_server(() => {
    expect send("ann", "set 1 1 le") == ""
    expect send("ann", "vel 0\r\nset 1") == "ok\n"
    expect send("ann", " 1 level 101\n") == "refused bad_value\n"
  })
}

test "a line that isn't a command closes the connection, and the lines after it aren't run" {
  with_server(() => {
    reply = write_bytes("ann", "POST / HTTP/1.1\nset 1 1 level 0\n", 1s)
    expect reply.bytes() == "bye unknown_command\n" and reply.is_closed()
    expect send("bo", "show 1 1\n").contains("level=-900")
  })
}

test "a line that's too long closes the connection" {
  with_server(() => {
    expect send("ann", "set 1 1 level 0".pad_end(2047) + "\n") == "ok\n"
    reply = write_bytes("ann", "set 1 1 level 0".pad_end(2048) + "\n", 1s)
    expect reply.bytes() == "bye line_too_long\n" and reply.is_closed()
  })
}

test "a shutdown doesn't wait for an idle client" {
  with_server(() => {
    expect send("ann", "set 1 1 mute 1\n") == "ok\n"
    since = checkpoint()
    send_sigterm()
    expect since.exit_codes() == [0]
    expect checkpoint().at - since.at < 1000
  })
}

fn cut_power_and_restart() {
  power_loss()
  start([])
  sign_in_engineer("after")
}

test "a confirmed change survives a power failure" {
  with_server(() => {
    expect send("ann", "set 1 1 level -30\nset 32 0 mute 1\n") == "ok\nok\n"
    cut_power_and_restart()
    expect send("after", "show 1 1\n").contains("level=-30")
    expect send("after", "show 32 0\n").contains("mute=1")
  })
}

test "mixing carries on while the disk fails, and is saved once it works" {
  with_server(() => {
    set_disk_fault(each(:full, :error))
    expect send("ann", "set 1 1 level -30\n") == "ok\n"
    wait(5s)
    expect send("bo", "show 1 1\n").contains("level=-30")

    set_disk_fault(:ok)
    wait(30s)
    cut_power_and_restart()
    expect send("after", "show 1 1\n").contains("level=-30")
  })
}

test "a shutdown saves what a full disk had held back" {
  with_server(() => {
    set_disk_fault(:full)
    expect send("ann", "set 1 1 level -30\n") == "ok\n"
    set_disk_fault(:ok)
    send_sigterm()
    start([])
    sign_in_engineer("after")
    expect send("after", "show 1 1\n").contains("level=-30")
  })
}

test "a shutdown confirms the change that it's saving" {
  with_server(() => {
    set_disk_fault(:slow(500ms))
    (reply, _) = tasks.all(
      () => send("ann", "set 1 1 level -30\n"),
      () => {
        wait(100ms)
        send_sigterm()
      },
    )
    expect reply == "ok\n"
  })
}

test "a recall leaves safe fields alone, and follows today's marks and not the scene's" {
  with_server(() => {
    expect send("ann", "safe 1 1 pan\nset 1 1 pan 20\nstore verse\n") == "ok\n".repeat(3)
    expect send("ann", "unsafe 1 1 pan\nsafe 1 1 level\n") == "ok\n".repeat(2)
    expect send("ann", "set 1 1 level -30\nset 1 1 pan 70\nrecall verse\n") == "ok\n".repeat(3)
    expect send("bo", "show 1 1\n") == "block 1 level=-30* pan=20 mute=0 low=0 mid=0 high=0\n"
  })
}

test "scenes can be replaced, listed and deleted, and survive a power failure with the marks" {
  with_server(() => {
    expect send("ann", "scenes\nrecall a\ndelete a\n")
      == "scenes\n" + "refused no_such_scene\n".repeat(2)
    expect send("ann", "store c\nstore b\nstore a\ndelete b\n") == "ok\n".repeat(4)
    expect send("ann", "set 2 2 mid 5\nstore a\nrecall c\nsafe 2 2 low\n") == "ok\n".repeat(4)
    cut_power_and_restart()
    expect send("after", "scenes\nrecall a\nshow 2 2\n")
      == "scenes a c\nok\nblock 2 level=-900 pan=0 mute=0 low=0* mid=5 high=0\n"
  })
}

test "scenes can be recalled while the disk fails, but not stored" {
  with_server(() => {
    expect send("ann", "store verse\n") == "ok\n"
    is_full = each(true, false)
    set_disk_fault(if is_full { :full } else { :error })
    expect send("ann", "store chorus\n")
      == if is_full { "refused cannot_save\n" } else { "unconfirmed\n" }
    for _ in 0..3 {
      expect send("ann", "set 1 1 pan 5\n") == "ok\n"
      expect send("ann", "recall verse\nshow 1 1\n")
        == "ok\nblock 1 level=-900 pan=0 mute=0 low=0 mid=0 high=0\n"
      wait(2s)
    }
  })
}

// This runs many times, with a crash, a power loss or a bad disk at each write in turn.
test "whatever fails, a confirmed scene is kept, and a recall is saved whole or not at all" {
  with_server(() => {
    expect send("ann", "store flat\nset 1 1 pan 5\nset 2 1 pan 5\n") == "ok\n".repeat(3)
    replies = simulate(() => send("ann", "store panned\nrecall flat\n"))

    sign_in_engineer("after")
    if replies.starts_with("ok\n") { expect send("after", "scenes\n") == "scenes flat panned\n" }
    expect send("after", "show 1 1\n") == send("after", "show 2 1\n")
  })
}
