// The `others` request. What makes it stale is in stale_edits.tests, and saving it in disk.tests.
import server/scenarios
import ./harness {
  block_line, connect_new, cut_power_and_restart, expect_dismissal, receive, send, start_watching,
  with_band,
}

with scenarios

test "others moves the rest of the tablet's own inputs down, and back up" {
  with_band([], () => {
    expect send("tablet", "others 1 -30\n")
      == "ok\n{block_line(2, level: -130)}{block_line(3, level: -280)}sync 2\n"
    expect send("ann", "show 2 2\n") == block_line(2, level: -100)
    expect send("tablet", "ack 2\n") == ""
    expect send("tablet", "others 1 30\n")
      == "ok\n{block_line(2, level: -100)}{block_line(3, level: -250)}sync 3\n"
  })
}

test "others moves nothing if a level would go over the top" {
  with_band([], () => {
    expect send("tablet", "others 2 1\n") == "refused bad_value\n"
    expect send("tablet", "others 1 200\n")
      == "ok\n{block_line(2, level: 100)}{block_line(3, level: -50)}sync 2\n"
  })
}

test "others moves a muted input, and one that it takes down to off stays off" {
  with_band(["set 1 2 mute 1", "set 1 64 level -880"], () => {
    expect send("tablet", "others 3 -30\n")
      == "ok\n{block_line(1, level: 70)}{block_line(2, level: -130, mute: 1)}{block_line(64, level: -900)}sync 2\n"
    expect send("tablet", "ack 2\n") == ""
    expect send("tablet", "others 3 30\n")
      == "ok\n{block_line(1, level: 100)}{block_line(2, level: -100, mute: 1)}sync 3\n"
    expect send("ann", "show 1 64\n") == block_line(64, level: -900)
  })
}

test "others needs a tablet, an input and an amount in range" {
  with_band([], () => {
    for words in ["0 -30", "65 -30", "0 999"] {
      expect send("tablet", "others {words}\n") == "refused no_such_block\n"
    }

    for words in ["1 201", "1 -201", "1 1.5"] {
      expect send("tablet", "others {words}\n") == "refused bad_value\n"
    }

    expect send("tablet", "others 1 0\n") == "ok\n"
    for (sender, line) in [("tablet", "others 1\n"), ("ann", "others 1 -30\n")] {
      expect_dismissal(sender, line, "unknown_command")
    }
  })
}

test "everyone hears of others as if the tablet had set each level" {
  with_band(["safe 1 3 level"], () => {
    connect_new("spare", "singer")
    for name in ["tablet", "spare", "ann"] { start_watching(name) }

    sync = "{block_line(2, level: -130)}sync 2\n"
    expect send("tablet", "others 1 -30\n") == "ok\n{sync}"
    expect receive("spare") == "{sync}now 3 level -280*\nupdate 2\n"
    expect receive("ann") == "now 1 2 level -130\nnow 1 3 level -280*\nupdate 2\n"
  })
}

test "others adds to the console's levels while a sync is on its way, and is saved" {
  with_band([], () => {
    expect send("tablet", "others 1 -30\n")
      == "ok\n{block_line(2, level: -130)}{block_line(3, level: -280)}sync 2\n"
    expect send("tablet", "others 1 -30\n") == "ok\n"
    expect send("tablet", "ack 2\n")
      == "{block_line(2, level: -160)}{block_line(3, level: -310)}sync 3\n"
    cut_power_and_restart()
    expect send("after", "show 1 3\n") == block_line(3, level: -310)
  })
}
