// Which blocks a tablet is sent, and when.
import server/scenarios
import ../main { with_server }
import ./harness {
  block_line, connect_in_step, connect_new, expect_dismissal, receive, report_of_untouched_mix,
  run_as_ann, send, sign_in_tablet,
}

with scenarios

test "a new tablet is sent every block, once" {
  with_server(() => {
    _ = sign_in_tablet("tablet", "singer")
    blocks = List.filled_by(65, n => block_line(n))
    expect send("tablet", "have\n") == blocks.join("") + "sync 1\n"
    expect send("tablet", "ack 1\nping\n") == "pong\n"
  })
}

test "a recall sends each tablet just the blocks that changed in its mix" {
  with_server(() => {
    run_as_ann(["set 1 7 pan 5", "store verse", "set 1 7 pan 0"])
    connect_in_step("singer", "singer")
    connect_in_step("drummer", "drummer")
    run_as_ann(["recall verse"])
    expect receive("singer") == "{block_line(7, pan: 5)}sync 2\n"
    expect receive("drummer") == ""
  })
}

test "a tablet is sent a changed mark, but not a changed safe field" {
  with_server(() => {
    connect_in_step("tablet", "singer")
    run_as_ann(["safe 1 0 level"])
    expect receive("tablet") == "{block_line(0, safe: "level")}sync 2\n"
    expect send("tablet", "ack 2\n") == ""

    run_as_ann(["set 1 0 level -50"])
    expect receive("tablet") == ""

    run_as_ann(["unsafe 1 0 level"])
    expect receive("tablet") == "{block_line(0, level: -50)}sync 3\n"
  })
}

test "a singer's own safe level outlasts a recall, and nothing is resent" {
  with_server(() => {
    connect_in_step("tablet", "singer")
    run_as_ann(["safe 1 0 level", "store verse"])
    expect receive("tablet").ends_with("sync 2\n")
    expect send("tablet", "ack 2\nset 0 level -120\n") == "ok\n"
    run_as_ann(["recall verse"])
    expect send("tablet", "get 0 level\n") == "value -120\n"
  })
}

test "README.md's example: a recall sends one block, with its safe level left alone" {
  with_server(() => {
    run_as_ann(["set 1 3 level -200", "set 1 3 pan 20", "store verse"])
    run_as_ann(["set 1 3 pan 0", "safe 1 3 level"])
    connect_new("tablet", "singer")
    expect send("tablet", "set 3 level -60\n") == "ok\n"
    run_as_ann(["recall verse"])
    expect receive("tablet") == "{block_line(3, level: -60, pan: 20, safe: "level")}sync 2\n"
  })
}

test "each session has its own key, so an earlier one's digests don't count" {
  with_server(() => {
    earlier_key = sign_in_tablet("earlier", "singer")
    _ = sign_in_tablet("later", "singer")
    expect send("later", report_of_untouched_mix(earlier_key)).count("block") == 65
  })
}

test "a tablet that's out of turn, or that sends an engineer's command, is dismissed" {
  with_server(() => {
    connect_in_step("tablet", "singer")
    (line, reason) = each(
      ("ack 1", "out_of_turn"),
      ("have", "out_of_turn"),
      ("recall a", "unknown_command"),
      ("set 2 1 pan 5", "unknown_command"),
    )
    expect_dismissal("tablet", "{line}\n", reason)
  })
}
