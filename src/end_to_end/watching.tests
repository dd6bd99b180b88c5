// What watchers are sent. The edits that watching locks are in stale_edits.tests.
import codec
import server/scenarios
import ../block { Block }
import ../digest { digest_of }
import ../main { with_server }
import ./harness {
  at_once, block_line, connect_new, expect_dismissal, receive, run_as_ann, send, send_within,
  sign_in_tablet, start_watching, with_safe_level, with_watching_tablet,
}

with scenarios

test "a tablet's first update has its own recall-safe fields, and doesn't wait for its report" {
  with_safe_level(() => {
    expect send("tablet", "watch\n") == "ok\nnow 0 level -60*\nupdate 1\n"
    _ = sign_in_tablet("drummer", "drummer")
    expect send("drummer", "watch\n") == "ok\nupdate 1\n"
  })
}

test "changes merge until the watcher answers, and one that's changed back is still owed" {
  with_watching_tablet(() => {
    run_as_ann(["set 1 0 level -300"])
    expect receive("tablet") == "now 0 level -300*\nupdate 2\n"
    run_as_ann(["safe 1 7 pan", "set 1 0 level -200", "set 1 0 level -300"], each(true, false))
    expect receive("tablet") == "{block_line(7, safe: "pan")}sync 2\n"
    expect send("tablet", "seen 2\n") == "now 0 level -300*\nnow 7 pan 0*\nupdate 3\n"
    expect send("tablet", "set 0 level -290\n") == "refused stale\n"
    expect send("tablet", "seen 3\nset 0 level -290\n") == "ok\n"
  })
}

test "a field that's changed while it's unmarked is owed once it's marked again" {
  with_watching_tablet(() => {
    run_as_ann(["set 1 7 pan 5"])
    expect receive("tablet") == block_line(7, pan: 5) + "sync 2\n"
    run_as_ann(["unsafe 1 0 level", "set 1 0 level -300", "safe 1 0 level"], each(true, false))
    expect receive("tablet") == "now 0 level -300*\nupdate 2\n"
    expect send("tablet", "ack 2\nseen 2\n") == ""
  })
}

test "an edit is only news to the other watchers of its mix, and only if it changes something" {
  with_watching_tablet(() => {
    for (name, performer) in [("second", "singer"), ("drummer", "drummer")] {
      connect_new(name, performer)
      start_watching(name)
    }

    expect send("tablet", "set 0 level -80\n") == "ok\n"
    expect receive("second") == "now 0 level -80*\nupdate 2\n"
    expect receive("drummer") == ""
    expect send("second", "seen 2\n") == ""

    run_as_ann(["set 1 0 level -80", "safe 1 0 level"])
    for name in ["tablet", "second", "drummer"] { expect receive(name) == "" }
    expect_dismissal("second", "seen 2\n", "out_of_turn")
    expect_dismissal("tablet", "watch\n", "out_of_turn")
  })
}

test "a seen for anything but the update on its way is out of turn, and so is a second watch" {
  with_safe_level(() => {
    client = each("tablet", "ann")
    (is_watching, line) =
      each((false, "seen 1"), (true, "seen 0"), (true, "seen 2"), (true, "watch"))
    if is_watching { expect send(client, "watch\n").ends_with("update 1\n") }
    expect_dismissal(client, "{line}\n", "out_of_turn")
  })
}

test "an engineer hears of the whole console, then of others' edits and of its own recall" {
  with_watching_tablet(() => {
    run_as_ann(["store verse"])
    var whole_console = ""
    for mix in 1..=32 {
      for number in 0..=64 {
        level = if mix == 1 and number == 0 { "level -60*" } else { "level -900" }
        for field in [level, "pan 0", "mute 0", "low 0", "mid 0", "high 0"] {
          whole_console.add("now {mix} {number} {field}\n")
        }
      }
    }

    expect send("ann", "watch\n") == "ok\n{whole_console}update 1\n"
    expect send("ann", "seen 1\n") == ""
    expect send("tablet", "set 7 level -120\n") == "ok\n{block_line(7, level: -120)}sync 2\n"
    expect receive("ann") == "now 1 7 level -120\nupdate 2\n"
    expect send("ann", "seen 2\nset 2 3 mute 1\n") == "ok\n"
    expect send("ann", "recall verse\n") == "ok\nnow 1 7 level -900\nnow 2 3 mute 0\nupdate 3\n"
    run_as_ann(["set 1 7 level -400"])
    expect send("ann", "seen 3\n") == ""
    expect receive("tablet") == ""
  })
}

test "an engineer's own edit is never stale, and doesn't cancel what it's owed" {
  with_server(() => {
    expect send("bo", "watch\n").ends_with("update 1\n")
    run_as_ann(["safe 32 64 high", "set 2 0 pan 5"])
    expect send("bo", "set 32 64 high 9\nsafe 2 0 pan\nsafe 3 0 pan\n") == "ok\nok\nok\n"
    expect send("bo", "seen 1\n") == "now 2 0 pan 5*\nnow 32 64 high 9*\nupdate 2\n"
  })
}

test "a tablet that reconnects watches afresh, and a sync goes before an update" {
  with_watching_tablet(() => {
    scenarios.close("tablet")
    run_as_ann(["set 1 0 level -300"])

    key = sign_in_tablet("again", "singer")
    var master = Block()
    master.mark(:level, true)
    digests =
      List.filled_by(65, number => digest_of(key, if number == 0 { master } else { Block() }))
    entries = List.filled_by(65, number => "{number}:{codec.hex(digests[number].be_bytes())}")
    expect send("again", "have {entries.join(" ")}\n") == "sync 1\n"
    expect send("again", "watch\n") == "ok\nnow 0 level -300*\nupdate 1\n"
    expect send("again", "ack 1\nseen 1\n") == ""

    run_as_ann(["safe 1 7 pan"])
    expect receive("again") == "{block_line(7, safe: "pan")}sync 2\nnow 7 pan 0*\nupdate 2\n"
  })
}

test "a watcher that never answers is sent nothing more, and holds up nobody" {
  with_watching_tablet(() => {
    connect_new("silent", "singer")
    expect send("silent", "watch\n") == "ok\nnow 0 level -60*\nupdate 1\n"
    for level in 1..=20 {
      expect send_within(at_once, "ann", "set 1 0 level {level}\n") == "ok\n"
      expect send_within(at_once, "tablet", "") == "now 0 level {level}*\nupdate {level + 1}\n"
      expect send("tablet", "seen {level + 1}\n") == ""
    }

    expect send("silent", "ping\n") == "pong\n"
    expect send("silent", "seen 1\n") == "now 0 level 20*\nupdate 2\n"
  })
}
