// When a tablet's edit is refused as stale. The first three sections are the locks in locks.stet.
import server/scenarios
import ../main { with_server }
import ./harness {
  block_line, connect_in_step, connect_new, receive, report_of_untouched_mix, run_as_ann, send,
  sign_in_tablet, start_watching, with_band, with_safe_level, with_watching_tablet,
}

with scenarios

// ## The lock after a recall

test "an edit to a recalled block is refused until the tablet acknowledges it" {
  with_server(() => {
    run_as_ann(["set 1 7 pan 5", "store verse", "set 1 7 pan 0"])
    connect_in_step("tablet", "singer")
    run_as_ann(["recall verse"])
    expect receive("tablet").ends_with("sync 2\n")

    expect send("tablet", "set 7 pan 1\nget 7 pan\n") == "refused stale\nvalue 5\n"
    expect send("tablet", "set 8 pan 1\n") == "ok\n"  // The recall didn't change this block.
    expect send("tablet", "ack 2\nset 7 pan 6\nget 7 pan\n").starts_with("ok\nvalue 6\n")
  })
}

test "acknowledging a sync from before a recall doesn't unlock the block" {
  with_server(() => {
    run_as_ann(["store flat"])
    connect_in_step("tablet", "singer")
    expect send("tablet", "set 7 pan 5\n").ends_with("sync 2\n")
    run_as_ann(["recall flat"])
    expect send("tablet", "ack 2\nset 7 pan 6\n").starts_with("refused stale\n")
  })
}

test "a fader that's still moving doesn't undo a recall of the values that it started from" {
  with_server(() => {
    run_as_ann(["store flat"])
    connect_in_step("tablet", "singer")
    expect send("tablet", "set 7 pan 5\n").ends_with("sync 2\n")
    run_as_ann(["recall flat"])
    expect send("tablet", "set 7 pan 6\n") == "refused stale\n"

    expect send("tablet", "ack 2\n") == "{block_line(7)}sync 3\n"
    expect send("tablet", "ack 3\nset 7 pan 1\n").starts_with("ok\n")
  })
}

test "a block stays locked when a second recall takes back the first" {
  with_server(() => {
    run_as_ann(["set 1 7 level 0", "store loud", "set 1 7 level -900", "store flat"])
    connect_in_step("tablet", "singer")
    run_as_ann(["recall loud"])
    expect receive("tablet") == "{block_line(7, level: 0)}sync 2\n"
    run_as_ann(["recall flat"])

    expect send("tablet", "set 7 level 10\n") == "refused stale\n"
    expect send("tablet", "set 8 pan 1\n") == "ok\n"  // Neither recall changed this block.
  })
}

test "a tablet that has just connected can only edit the blocks that it reported rightly" {
  with_server(() => {
    run_as_ann(["set 1 7 pan 5"])
    report = report_of_untouched_mix(sign_in_tablet("tablet", "singer"))
    expect send("tablet", "set 8 pan 1\n") == "refused stale\n"
    expect send("tablet", "{report}set 7 pan 1\nset 8 pan 1\n").starts_with("refused stale\nok\n")
  })
}

test "a recall briefly locks a mix that it didn't change" {
  with_server(() => {
    run_as_ann(["set 1 3 level -100", "store v", "set 2 3 level -50"])
    connect_new("tablet", "singer")
    expect send("tablet", "set 7 pan 5\n") == "ok\n{block_line(7, pan: 5)}sync 2\n"
    expect send("tablet", "set 7 pan 0\n") == "ok\n"
    run_as_ann(["recall v"])

    expect send("tablet", "set 3 level -110\n") == "ok\n"
    expect send("tablet", "set 3 level -120\n") == "refused stale\n"
    expect send("tablet", "ack 2\n")
      == "{block_line(3, level: -110)}{block_line(7, pan: 0)}sync 3\n"
    expect send("tablet", "ack 3\n") == ""
    expect send("tablet", "set 3 level -120\n") == "ok\n{block_line(3, level: -120)}sync 4\n"
  })
}

test "seen doesn't unlock a block that a recall has changed" {
  with_watching_tablet(() => {
    run_as_ann(["set 1 0 pan 5", "store verse", "set 1 0 pan 0"])
    expect receive("tablet").ends_with("sync 2\n")
    run_as_ann(["set 1 0 level -300", "recall verse", "set 1 0 pan 9"])
    expect receive("tablet") == "now 0 level -300*\nupdate 2\n"
    expect send("tablet", "seen 2\nset 0 level -290\n") == "refused stale\n"
    expect send("tablet", "ack 2\n").ends_with("sync 3\n")
    expect send("tablet", "ack 3\nset 0 level -290\n") == "ok\n"
  })
}

// ## The lock on someone else's change

// The tablet shows input 3 at -60, and has yet to acknowledge sync 2, which is for another block.
fn with_slow_tablet(is_watching: Bool, scenario: fn()) {
  with_server(() => {
    run_as_ann(["set 1 3 level -60"])
    connect_new("tablet", "singer")
    if is_watching { start_watching("tablet") }
    run_as_ann(["set 1 7 pan 5"])
    expect receive("tablet") == "{block_line(7, pan: 5)}sync 2\n"
    scenario()
  })
}

test "a fader can keep moving while its earlier moves are unacknowledged, and others follow it" {
  with_server(() => {
    for name in ["tablet", "spare"] { connect_in_step(name, "singer") }
    first = "{block_line(7, level: -90)}sync 2\n"
    expect send("tablet", "set 7 level -90\n") == "ok\n" + first
    expect send("tablet", "set 7 level -80\nset 7 level -70\n") == "ok\nok\n"
    expect receive("spare") == first
    expect send("spare", "ack 2\n") == "{block_line(7, level: -70)}sync 3\n"
    expect send("ann", "show 2 7\n").contains("level=-900")
  })
}

test "a tablet can't undo a cut until it acknowledges a sync that was made after it" {
  with_slow_tablet(each(true, false), () => {
    run_as_ann(["set 1 3 level -600"])
    expect send("tablet", "set 3 level -50\nothers 1 -10\n") == "refused stale\n".repeat(2)
    for pan in [10, 20] { expect send("tablet", "set 3 pan {pan}\n") == "ok\n" }

    expect send("tablet", "ack 2\n") == "{block_line(3, level: -600, pan: 20)}sync 3\n"
    expect send("tablet", "set 3 level -590\n") == "refused stale\n"
    expect send("tablet", "ack 3\nset 3 level -590\n")
      == "ok\n{block_line(3, level: -590, pan: 20)}sync 4\n"
    expect send("tablet", "set 3 level -580\n") == "ok\n"
  })
}

test "a tablet's edit locks the field for the other tablets on its mix, and for nobody else" {
  with_server(() => {
    for name in ["tablet", "spare"] { connect_new(name, "singer") }
    expect send("spare", "set 5 level -200\n") == "ok\n{block_line(5, level: -200)}sync 2\n"
    expect receive("tablet") == "{block_line(5, level: -200)}sync 2\n"
    expect send("tablet", "set 5 level -100\n") == "refused stale\n"
    expect send("spare", "set 5 level -210\n") == "ok\n"

    expect send("tablet", "ack 2\n") == "{block_line(5, level: -210)}sync 3\n"
    expect send("tablet", "set 5 level -100\n") == "refused stale\n"
    expect send("tablet", "ack 3\nset 5 level -100\n") == "ok\n{block_line(5, level: -100)}sync 4\n"
    run_as_ann(["set 1 5 level -300"])
  })
}

test "a set that changes nothing locks nothing, and one that's undone locks until no sync is needed" {
  with_slow_tablet(false, () => {
    run_as_ann(["set 1 4 level -900"])
    expect send("tablet", "set 4 level -900\n") == "ok\n"
    run_as_ann(["set 1 3 level -600", "set 1 3 level -60"], each(true, false))
    expect send("tablet", "set 3 level -50\n") == "refused stale\n"

    expect send("tablet", "ack 2\n") == ""
    expect send("tablet", "ping\n") == "pong\n"
    expect send("tablet", "set 3 level -50\n") == "ok\n{block_line(3, level: -50)}sync 3\n"
  })
}

test "a fader doesn't undo a recall that took back its last move, which no sync had shown" {
  with_slow_tablet(false, () => {
    run_as_ann(["store verse"])
    expect send("tablet", "set 3 level 0\n") == "ok\n"
    run_as_ann(["recall verse"])
    expect send("tablet", "set 3 level 10\nset 3 pan 10\n") == "refused stale\nok\n"
  })
}

test "a lock covers a set that would change nothing, and a bad value is refused first" {
  with_server(() => {
    connect_new("tablet", "singer")
    run_as_ann(["set 1 3 level -600"])
    expect receive("tablet") == "{block_line(3, level: -600)}sync 2\n"
    expect send("tablet", "get 3 level\n") == "value -600\n"
    expect send("tablet", "set 3 level -600\n") == "refused stale\n"
    expect send("tablet", "set 3 level 101\n") == "refused bad_value\n"

    expect send("tablet", "ack 2\n") == ""
    expect send("tablet", "set 3 level -600\n") == "ok\n"
    expect receive("tablet") == ""
  })
}

test "a field that's unmarked is left to the syncs, and ack unlocks it without seen" {
  with_watching_tablet(() => {
    run_as_ann(["set 1 0 level -300"])
    expect receive("tablet") == "now 0 level -300*\nupdate 2\n"
    run_as_ann(["set 1 0 level -200", "unsafe 1 0 level"])
    expect receive("tablet") == "{block_line(0, level: -200)}sync 2\n"
    expect send("tablet", "set 0 level -190\n") == "refused stale\n"
    expect send("tablet", "ack 2\nset 0 level -190\n") == "ok\n{block_line(0, level: -190)}sync 3\n"
    expect send("tablet", "seen 2\n") == ""
  })
}

// ## The lock until an update is seen

test "a recall-safe field is locked from the watch until the first update is answered" {
  with_safe_level(() => {
    update = "now 0 level -60*\nupdate 1\n"
    if each(true, false) {
      expect send("tablet", "watch\n") == "ok\n{update}"
      expect send("tablet", "set 0 level -50\n") == "refused stale\n"
    } else {
      expect send("tablet", "watch\nset 0 level -50\n") == "ok\nrefused stale\n{update}"
    }

    expect send("tablet", "seen 1\nset 0 level -50\n") == "ok\n"
  })
}

test "only seen unlocks a field that someone else has moved, and the rest of its block is free" {
  with_watching_tablet(() => {
    connect_new("spare", "singer")
    run_as_ann(["set 1 0 level -300"])
    expect receive("tablet") == "now 0 level -300*\nupdate 2\n"
    expect send("tablet", "get 0 level\nset 0 level -50\n") == "value -300\nrefused stale\n"

    sync = "{block_line(0, level: -300, pan: 5, safe: "level")}sync 2\n"
    expect send("tablet", "set 0 pan 5\n") == "ok\n{sync}"
    expect send("tablet", "ack 2\nset 0 level -290\n") == "refused stale\n"
    expect send("tablet", "seen 2\nset 0 level -290\n") == "ok\n"
    expect receive("spare") == sync
  })
}

test "a tablet that doesn't watch may still edit a recall-safe field that someone else has moved" {
  with_watching_tablet(() => {
    connect_new("spare", "singer")
    run_as_ann(["set 1 0 level -300"])
    expect send("spare", "set 0 level -50\n") == "ok\n"
  })
}

// ## Corrections

// The tablet has acknowledged input 3 at -100. While it sits on sync 2, that level is marked and
// moved to -600, and the tablet answers each update. It's still marked when the scenario begins.
fn with_level_shown_as_safe(scenario: fn()) {
  with_server(() => {
    run_as_ann(["set 1 3 level -100", "store verse"])
    connect_new("tablet", "singer")
    start_watching("tablet")
    run_as_ann(["set 1 7 pan 5"])
    expect receive("tablet") == "{block_line(7, pan: 5)}sync 2\n"
    run_as_ann(["safe 1 3 level"])
    expect receive("tablet") == "now 3 level -100*\nupdate 2\n"
    expect send("tablet", "seen 2\n") == ""
    run_as_ann(["set 1 3 level -600"])
    expect receive("tablet") == "now 3 level -600*\nupdate 3\n"
    expect send("tablet", "seen 3\n") == ""
    scenario()
  })
}

test "an update corrects an unmarked level that no sync will, and both answers unlock it" {
  with_level_shown_as_safe(() => {
    is_recalled = each(true, false)
    undo = if is_recalled { "recall verse" } else { "set 1 3 level -100" }
    run_as_ann(["unsafe 1 3 level", undo], each(true, false))
    expect send("tablet", "set 3 level -590\n") == "now 3 level -100\nupdate 4\nrefused stale\n"

    is_seen_first = each(true, false)
    if is_seen_first {
      expect send("tablet", "seen 4\nset 3 level -590\n") == "refused stale\n"
    }

    expect send("tablet", "ack 2\n")
      == if is_recalled { "{block_line(7, pan: 0)}sync 3\n" } else { "" }
    if is_recalled { expect send("tablet", "ack 3\n") == "" }
    if not is_seen_first {
      expect send("tablet", "set 3 level -590\nothers 1 30\n") == "refused stale\n".repeat(2)
      expect send("tablet", "seen 4\n") == ""
    }

    expect send("tablet", "set 3 level -90\n")
      == "ok\n{block_line(3, level: -90)}sync {if is_recalled { 4 } else { 3 }}\n"
  })
}

test "a level stays locked while its correction waits for an earlier update, or comes in a sync" {
  with_level_shown_as_safe(() => {
    run_as_ann(["set 1 3 level -700"])
    expect receive("tablet") == "now 3 level -700*\nupdate 4\n"
    run_as_ann(["unsafe 1 3 level", "set 1 3 level -100"])
    expect send("tablet", "ack 2\n") == ""
    expect send("tablet", "set 3 level -690\n") == "refused stale\n"

    if each(true, false) {
      expect send("tablet", "seen 4\n") == "now 3 level -100\nupdate 5\n"
      expect send("tablet", "seen 5\nset 3 level -90\n").starts_with("ok\n")
    } else {
      expect send("tablet", "set 3 mute 1\n") == "ok\n{block_line(3, level: -100, mute: 1)}sync 3\n"
      expect send("tablet", "seen 4\nset 3 level -690\n") == "refused stale\n"
      expect send("tablet", "ack 3\nset 3 level -90\n").starts_with("ok\n")
    }
  })
}

test "a correction waits for the tablet's report" {
  with_server(() => {
    run_as_ann(["safe 1 3 level"])
    key = sign_in_tablet("tablet", "singer")
    expect send("tablet", "watch\n") == "ok\nnow 3 level -900*\nupdate 1\n"
    expect send("tablet", "seen 1\n") == ""
    run_as_ann(["unsafe 1 3 level"])
    expect receive("tablet") == ""

    expect send("tablet", report_of_untouched_mix(key)) == "sync 1\nnow 3 level -900\nupdate 2\n"
    expect send("tablet", "ack 1\n") == ""
    expect send("tablet", "set 3 level -90\n") == "refused stale\n"
    expect send("tablet", "seen 2\n") == ""
    expect send("tablet", "set 3 level -90\n") == "ok\n{block_line(3, level: -90)}sync 2\n"
  })
}

// ## The locks on others

test "others is refused whole until the tablet has each recalled block that it would move" {
  with_band(["store verse", "set 1 3 level -400"], () => {
    run_as_ann(["recall verse"])
    expect receive("tablet") == "{block_line(3, level: -250)}sync 2\n"
    expect send("tablet", "others 1 -30\nget 2 level\n") == "refused stale\nvalue -100\n"
    expect send("tablet", "others 2 1\nothers 1 0\n") == "refused bad_value\nok\n"
    expect send("tablet", "ack 2\nothers 1 -30\n")
      == "ok\n{block_line(2, level: -130)}{block_line(3, level: -280)}sync 3\n"
  })
}

test "a recall of the master, the named input or one that's now off doesn't hold others up" {
  with_band(["store verse", "set 1 {each(0, 1, 4)} level -400"], () => {
    run_as_ann(["recall verse"])
    expect receive("tablet").ends_with("sync 2\n")
    expect send("tablet", "others 1 -30\n") == "ok\n"
    expect send("tablet", "ack 2\n")
      == "{block_line(2, level: -130)}{block_line(3, level: -280)}sync 3\n"
  })
}

test "others is refused whole until a watching tablet has seen each safe level that it would move" {
  with_band(["safe 1 3 level"], () => {
    start_watching("tablet")
    run_as_ann(["set 1 3 level -500"])
    expect receive("tablet") == "now 3 level -500*\nupdate 2\n"
    expect send("tablet", "others 1 30\nget 2 level\n") == "refused stale\nvalue -100\n"
    expect send("tablet", "others 3 -30\n")
      == "ok\n{block_line(1, level: 70)}{block_line(2, level: -130)}sync 2\n"
    expect send("tablet", "seen 2\nothers 1 30\nget 3 level\n") == "ok\nvalue -470\n"
  })
}

test "an unseen level that has been unmarked holds others up until ack, and not until seen" {
  with_band(["safe 1 3 level"], () => {
    start_watching("tablet")
    run_as_ann(["set 1 3 level -500", "unsafe 1 3 level"], is_one_write: false)
    expect receive("tablet") == "now 3 level -500*\nupdate 2\n{block_line(3, level: -500)}sync 2\n"
    expect send("tablet", "others 1 30\n") == "refused stale\n"
    expect send("tablet", "ack 2\nothers 1 30\nget 3 level\n")
      == "ok\nvalue -470\n{block_line(2, level: -70)}{block_line(3, level: -470)}sync 3\n"
  })
}

test "one tablet's others locks just the levels that it moved, and only for the other tablets" {
  with_server(() => {
    run_as_ann(["set 1 1 level -50", "set 1 2 level -100"])
    for name in ["tablet", "spare"] { connect_new(name, "singer") }
    sync = "{block_line(2, level: -130)}sync 2\n"
    expect send("spare", "others 1 -30\n") == "ok\n{sync}"
    expect receive("tablet") == sync

    expect send("tablet", "set 2 level -90\n") == "refused stale\n"
    expect send("tablet", "others 1 10\n") == "refused stale\n"
    expect send("tablet", "others 2 10\n") == "ok\n"
    expect send("spare", "set 1 level -60\n") == "refused stale\n"
    expect send("spare", "set 2 level -120\n") == "ok\n"
    expect send("tablet", "ack 2\n")
      == "{block_line(1, level: -40)}{block_line(2, level: -120)}sync 3\n"
  })
}
