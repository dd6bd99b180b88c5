// An engineer's edits, marks and scenes.
import server/scenarios
import ../main { with_server }
import ./harness { block_line, cut_power_and_restart, run_as_ann, send }

with scenarios

test "an engineer sets a field, and another sees it" {
  with_server(() => {
    run_as_ann(["set 32 64 level -60", "set 32 64 pan 100"])
    expect send("bo", "show 32 64\n") == block_line(64, level: -60, pan: 100)
    expect send("bo", "show 1 0\n") == block_line(0)
  })
}

test "a recall leaves safe fields alone, and follows today's marks and not the scene's" {
  with_server(() => {
    run_as_ann(["safe 1 1 pan", "set 1 1 pan 20", "store verse"])
    run_as_ann(["unsafe 1 1 pan", "safe 1 1 level"])
    run_as_ann(["set 1 1 level -30", "set 1 1 pan 70", "recall verse"])
    expect send("bo", "show 1 1\n") == block_line(1, level: -30, pan: 20, safe: "level")
  })
}

test "scenes can be replaced, listed and deleted, and survive a power failure with the marks" {
  with_server(() => {
    expect send("ann", "scenes\nrecall a\ndelete a\n")
      == "scenes\n" + "refused no_such_scene\n".repeat(2)
    run_as_ann(["store c", "store b", "store a", "delete b"])
    run_as_ann(["set 2 2 mid 5", "store a", "recall c", "safe 2 2 low"])
    cut_power_and_restart()
    expect send("after", "scenes\nrecall a\nshow 2 2\n")
      == "scenes a c\nok\n{block_line(2, mid: 5, safe: "low")}"
  })
}

test "scene names that look the same are different scenes if their bytes differ" {
  with_server(() => {
    (composed, decomposed) = ("caf\u{e9}", "cafe\u{301}")
    run_as_ann(["store {composed}"])
    for name in [decomposed, "Caf\u{e9}"] {
      expect send("ann", "recall {name}\n") == "refused no_such_scene\n"
    }

    run_as_ann(["store {decomposed}", "delete {composed}"], is_one_write: false)
    expect send("ann", "scenes\n") == "scenes {decomposed}\n"
  })
}
