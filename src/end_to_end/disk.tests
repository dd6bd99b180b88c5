// Saving, on disks that work, fail, fill up, slow down and stall.
import net
import streams { LineReader }
import tasks
import server/scenarios { checkpoint, send_sigterm, set_disk_fault, start, wait, write_bytes_until }
import ../main { with_server }
import ./harness {
  at_once, block_line, connect_in_step, cut_power_and_restart, dial, receive, run_as_ann, send,
  send_and_wait, send_within, sign_in_engineer, with_band, with_watching_tablet,
}

with scenarios

const behind_message = "the mixes aren't being saved"
const caught_up_message = "the mixes are being saved again"

fn times_logged(since: scenarios.Checkpoint, text: Str) -> Int {
  since.log_lines().count(line => line.contains(text))
}

// ## A disk that works

test "a confirmed change survives a power failure" {
  with_server(() => {
    run_as_ann(["set 1 1 level -30", "set 32 0 mute 1"])
    cut_power_and_restart()
    expect send("after", "show 1 1\n").contains("level=-30")
    expect send("after", "show 32 0\n").contains("mute=1")
  })
}

test "a change that's undone is saved too" {
  with_server(() => {
    for level in [-30, -900] { run_as_ann(["set 1 1 level {level}"]) }
    cut_power_and_restart()
    expect send("after", "show 1 1\n").contains("level=-900")
  })
}

test "nobody hears of a change until it's on a disk that takes under half a second" {
  with_server(() => {
    connect_in_step("tablet", "singer")
    save_time = each(200ms, 490ms)
    set_disk_fault(:slow(save_time))
    (sender, line) = each(("ann", "set 1 7 level -200\n"), ("tablet", "set 7 level -200\n"))
    other = if sender == "ann" { "tablet" } else { "ann" }
    expect tasks.all(
      () => send_within(save_time - 1ms, sender, line),
      () => send_within(save_time - 1ms, other, ""),
    ) == ("", "")

    sync = "{block_line(7, level: -200)}sync 2\n"
    (to_ann, to_tablet) =
      tasks.all(() => send_within(at_once, "ann", ""), () => send_within(at_once, "tablet", ""))
    expect to_ann + to_tablet == "ok\n" + sync
    cut_power_and_restart()
    expect send("after", "show 1 7\n").contains("level=-200")
  })
}

test "an update waits for the disk, for half a second at most" {
  with_watching_tablet(() => {
    set_disk_fault(:slow(200ms))
    expect tasks.all(
      () => send_within(199ms, "ann", "set 1 0 level -300\n"),
      () => send_within(199ms, "tablet", ""),
    ) == ("", "")
    expect send_within(at_once, "tablet", "") == "now 0 level -300*\nupdate 2\n"
    expect receive("ann") == "ok\n"
    expect send("tablet", "seen 2\n") == ""

    set_disk_fault(:slow(1m))
    expect tasks.all(
      () => send_and_wait(500ms, "ann", "set 1 0 level -400\n"),
      () => send_and_wait(500ms, "tablet", ""),
    ) == ("ok\n", "now 0 level -400*\nupdate 3\n")
  })
}

// Whatever the store did on a schedule of its own, a save could find itself waiting behind.
test "a server that has nothing to save doesn't rewrite its data, however long it runs" {
  with_server(() => {
    run_as_ann(["store the-encore", "set 1 1 level -30", "set 1 1 level -40"])
    writes = scenarios.count_writes_containing("the-encore")
    expect writes > 0
    wait(48h)
    expect scenarios.count_writes_containing("the-encore") == writes
  })
}

// ## Crashes, and a disk that fails

// This runs many times, with a crash, a power loss or a bad disk at each write in turn.
test "whatever fails, a confirmed scene is kept, and a recall is saved whole or not at all" {
  with_server(() => {
    run_as_ann(["store flat", "set 1 1 pan 5", "set 2 1 pan 5"])
    replies = simulate(() => send("ann", "store panned\nrecall flat\n"))

    sign_in_engineer("after")
    if replies.starts_with("ok\n") { expect send("after", "scenes\n") == "scenes flat panned\n" }
    expect send("after", "show 1 1\n") == send("after", "show 2 1\n")
  })
}

// This runs many times, with a crash, a power loss or a bad disk at each write in turn.
test "whatever fails, others is saved whole or not at all" {
  with_band(["set 1 64 level -400"], () => {
    _ = simulate(() => send("tablet", "others 1 -30\n"))

    sign_in_engineer("after")
    levels = send("after", "show 1 2\nshow 1 3\nshow 1 64\n")
    expect levels
        == block_line(2, level: -100) + block_line(3, level: -250) + block_line(64, level: -400)
      or levels
        == block_line(2, level: -130) + block_line(3, level: -280) + block_line(64, level: -430)
  })
}

test "a failed save is logged, and tried again within a second" {
  with_server(() => {
    since = checkpoint()
    set_disk_fault(:full)
    run_as_ann(["set 1 1 level -30"])
    wait(5s)
    expect times_logged(since, behind_message) == 1
    expect not since.was_logged(caught_up_message)

    set_disk_fault(:ok)
    wait(1100ms)
    expect since.was_logged(caught_up_message)
    cut_power_and_restart()
    expect send("after", "show 1 1\n").contains("level=-30")
  })
}

test "mixing carries on while the disk fails, and is saved once it works" {
  with_server(() => {
    set_disk_fault(each(:full, :error))
    run_as_ann(["set 1 1 level -30"])
    wait(5s)
    expect send("bo", "show 1 1\n").contains("level=-30")

    set_disk_fault(:ok)
    wait(30s)
    cut_power_and_restart()
    expect send("after", "show 1 1\n").contains("level=-30")
  })
}

test "scenes can be recalled while the disk fails, but not stored" {
  with_server(() => {
    run_as_ann(["store verse"])
    is_full = each(true, false)
    set_disk_fault(if is_full { :full } else { :error })
    expect send("ann", "store chorus\n")
      == if is_full { "refused cannot_save\n" } else { "unconfirmed\n" }
    for _ in 0..3 {
      run_as_ann(["set 1 1 pan 5"])
      expect send("ann", "recall verse\nshow 1 1\n") == "ok\n{block_line(1)}"
      wait(2s)
    }
  })
}

// ## A disk that stalls

test "mixing goes on from memory while the disk is stalled, and is saved once it recovers" {
  with_server(() => {
    connect_in_step("tablet", "singer")
    run_as_ann(["store flat"])
    since = checkpoint()
    set_disk_fault(:slow(1m))
    expect send_and_wait(500ms, "ann", "set 1 7 level -200\n") == "ok\n"
    expect send_within(at_once, "tablet", "") == "{block_line(7, level: -200)}sync 2\n"

    expect send("tablet", "ack 2\n") == ""
    expect send_within(at_once, "ann", "recall flat\n") == "ok\n"
    expect send_within(at_once, "tablet", "") == "{block_line(7)}sync 3\n"
    expect send_within(at_once, "tablet", "set 7 pan 9\n") == "refused stale\n"
    expect send_within(at_once, "tablet", "ack 3\nset 7 pan 9\n")
      == "ok\n{block_line(7, pan: 9)}sync 4\n"
    expect send_within(at_once, "ann", "store chorus\n") == "refused cannot_save\n"
    expect send_within(at_once, "ann", "delete flat\n") == "refused cannot_save\n"
    expect times_logged(since, behind_message) == 1 and times_logged(since, caught_up_message) == 0

    set_disk_fault(:ok)
    wait(1m)
    expect times_logged(since, behind_message) == 1 and times_logged(since, caught_up_message) == 1
    cut_power_and_restart()
    expect send("after", "show 1 7\nscenes\n") == "{block_line(7, pan: 9)}scenes flat\n"
  })
}

test "a store that overruns is unconfirmed, and doesn't undo a later one" {
  with_server(() => {
    since = checkpoint()
    set_disk_fault(:slow(1m))
    expect send_and_wait(500ms, "ann", "store verse\n") == "unconfirmed\n"
    expect send_within(at_once, "ann", "set 1 7 pan 5\n") == "ok\n"

    set_disk_fault(:ok)
    wait(1m)
    expect since.was_logged(caught_up_message)
    run_as_ann(["store verse"])
    cut_power_and_restart()
    expect send("after", "set 1 7 pan 0\nrecall verse\nshow 1 7\n")
      == "ok\nok\n{block_line(7, pan: 5)}"
  })
}

// ## Saves that keep coming

// A client on a socket of the test's own, which can send without waiting for replies.
type Caller { socket: net.Conn, lines: LineReader = LineReader.new(1 << 10) }

// Returns the next reply, and acknowledges any sync before it. Returns none at `deadline`.
fn Caller.next_reply(edit self, deadline: MonotonicTime) -> Text? {
  loop {
    has_line = tasks.limit_waits(
      deadline - Clock.monotonic(),
      () => @socket.next_line(edit @lines),
    ) catch _ {
      false
    }

    if not has_line { return none }
    line = @lines.line().utf8_lossy()
    if line.strip_prefix("sync ") is some(number) {
      @socket.add("ack {number}\n")
    } else if not line.starts_with("block ") {
      return line
    }
  }
}

// Expects `ok` in under half a second.
fn Caller.run_promptly(edit self, request: Str) {
  @socket.add("{request}\n")
  expect @next_reply(Clock.monotonic() + 499ms) == "ok"
}

// The singer moves input 5 to a new level at each interval, whether or not the last move has been
// answered, until this is canceled. Returns how long each move that was answered had to wait.
fn keep_fading(edit singer: Caller, interval: Duration) -> List<Duration> {
  var sent_at = List<MonotonicTime>(), waits = List<Duration>()
  while not tasks.is_canceled() {
    singer.socket.add("set 5 level {-(sent_at.size % 899)}\n")
    sent_at.push(Clock.monotonic())
    next_move_at = Clock.monotonic() + interval
    while singer.next_reply(next_move_at) is some(reply) {
      expect reply == "ok"
      waits.push(Clock.monotonic() - sent_at[waits.size])
    }
  }

  waits
}

// Runs the scenario once the fader has been moving for a second, and returns the moves' waits.
fn with_moving_fader(
  flush: Duration,
  interval: Duration,
  scenario: concurrent fn(),
) -> List<Duration> {
  var singer = Caller { socket: dial("singer") }
  singer.socket.add("have\n")
  expect singer.next_reply(Clock.monotonic() + 1s) is none
  set_disk_fault(:slow(flush))
  tasks.cancel_when(
    () => keep_fading(edit singer, interval),
    () => {
      wait(1s)
      scenario()
    },
  )
}

// One flush takes `stall`, and two seconds after that at most, saving has to have resumed.
fn expect_recovery_from(stall: Duration, flush: Duration, interval: Duration) {
  since = checkpoint()
  set_disk_fault(:slow(stall))
  lead_in = max(flush, interval) + at_once
  wait(lead_in)
  set_disk_fault(:slow(flush))
  wait(stall + 2s - lead_in)
  expect times_logged(since, behind_message) == 1 and times_logged(since, caught_up_message) == 1
}

fn store_chorus_and_edit() {
  run_as_ann(["store chorus"])
  reply = write_bytes_until("ann", "set 2 1 level -123\n", 1s, reply => reply.contains("\n"))
  expect reply.bytes() == "ok\n"
}

fn expect_chorus_after_power_loss() {
  cut_power_and_restart()
  expect send("after", "scenes\nshow 2 1\n") == "scenes chorus\n{block_line(1, level: -123)}"
}

test "saving resumes within two seconds of a stall, though a fader keeps moving" {
  with_server(() => {
    _ = with_moving_fader(50ms, 20ms, () => {
      expect_recovery_from(1s, 50ms, 20ms)
      store_chorus_and_edit()
    })

    expect_chorus_after_power_loss()
  })
}

type FlushMs = Int where 1 <= it <= 450
type IntervalMs = Int where 10 <= it <= 200
type StallMs = Int where 600 <= it <= 3000
type Stalls = List<StallMs> where 1 <= it.size <= 3

test "whatever the pace of the disk and the fader, saving resumes within two seconds of each stall" (
  flush_ms: FlushMs,
  interval_ms: IntervalMs,
  stalls: Stalls,
) {
  set_time_limit(5m)
  run_as_written()
  (flush, interval) = (Duration.from_ms(flush_ms), Duration.from_ms(interval_ms))
  with_server(() => {
    _ = with_moving_fader(flush, interval, () => {
      for stall in stalls {
        expect_recovery_from(Duration.from_ms(stall), flush, interval)
      }

      store_chorus_and_edit()
    })

    expect_chorus_after_power_loss()
  })
}

test "while every save overruns, a moving fader only waits for the first, and store is refused" {
  with_server(() => {
    since = checkpoint()
    waits = with_moving_fader(50ms, 20ms, () => {
      set_disk_fault(:slow(1s))
      for _ in 0..10 {
        wait(1s)
        expect send_within(at_once, "ann", "store chorus\n") == "refused cannot_save\n"
      }
    })

    // The stall began after 50 moves, and the overrun came within 30 more.
    expect waits.size > 550 and waits[80..].all(taken => taken <= at_once)
    expect times_logged(since, behind_message) == 1 and times_logged(since, caught_up_message) == 0
  })
}

test "with 80 ms flushes, no save overruns in the first minutes after a start or a restart" {
  set_time_limit(120s)
  run_as_written()
  with_server(() => {
    since = checkpoint()
    for _ in 0..2 {
      var engineer = Caller { socket: dial("engineer") }, count = 0
      set_disk_fault(:slow(80ms))
      ends_at = Clock.monotonic() + 130s
      while Clock.monotonic() < ends_at {
        engineer.run_promptly("set 1 1 level -{count % 899 + 1}")
        count += 1
      }

      set_disk_fault(:ok)
      start([])
    }

    expect not since.was_logged(behind_message)
  })
}

test "a save that meets a rewrite of the journal takes five flushes at most" {
  set_time_limit(120s)
  run_as_written()
  with_server(() => {
    var engineer = Caller { socket: dial("engineer") }, longest = 0s
    set_disk_fault(:slow(90ms))
    for _ in 0..300 {
      started = Clock.monotonic()
      engineer.run_promptly("store verse")
      longest = max(longest, Clock.monotonic() - started)
    }

    expect longest > 4 * 90ms  // So there was a rewrite.
  })
}

// ## Shutting down

// Returns whether the shutdown said that it had saved everything. Its log has to agree.
fn shut_down_in_time(pause: Duration = 0s) -> Bool {
  since = checkpoint()
  send_sigterm()
  expect checkpoint().at - since.at <= (5s + pause).ms()
  has_warned = since.was_logged("unsaved changes may be lost")
  expect since.exit_codes() == [if has_warned { 1 } else { 0 }]
  not has_warned
}

test "a shutdown doesn't wait for an idle client" {
  with_server(() => {
    run_as_ann(["set 1 1 mute 1"])
    since = checkpoint()
    send_sigterm()
    expect since.exit_codes() == [0]
    expect checkpoint().at - since.at < 1000
  })
}

test "a shutdown saves what a full disk had held back" {
  with_server(() => {
    set_disk_fault(:full)
    run_as_ann(["set 1 7 level -300"])
    set_disk_fault(:ok)
    expect shut_down_in_time()
    start([])
    sign_in_engineer("after")
    expect send("after", "show 1 7\n").contains("level=-300")
  })
}

test "a shutdown that can't save the mixes says so, and exits with 1" {
  with_server(() => {
    set_disk_fault(each(:full, :error, :slow(1m)))
    run_as_ann(["set 1 7 level -300"])
    expect not shut_down_in_time()
  })
}

test "a shutdown confirms the change that it's saving" {
  with_server(() => {
    set_disk_fault(:slow(500ms))
    (reply, _) = tasks.all(
      () => send("ann", "set 1 1 level -30\n"),
      () => {
        wait(100ms)
        send_sigterm()
      },
    )
    expect reply == "ok\n"
  })
}

// ## Whatever the disk does

table DiskState | flush_time: Duration {
  quick         | 0s
  slow          | 400ms
  stalled       | 3s
  full          | 0s
  failing       | 0s
}

type DiskMove = switch(DiskState) | fade(is_singer: Bool) | recall | store | delete | pause
type DiskMoves = List<DiskMove> where it.size <= 12

fn switch_disk(state: DiskState) {
  fault: scenarios.DiskFault = match state {
    :quick => :ok
    :slow | :stalled => :slow(state.flush_time)
    :full => :full
    :failing => :error
  }

  set_disk_fault(fault, optional: true)
}

// After a failure the store repairs its journal with a blocking flush. Only the saver's core waits
// for that on a real machine, but the simulator pauses every core.
fn simulated_pause(earlier: [DiskMove], state: DiskState) -> Duration {
  if earlier.any(move => move is :switch(:full | :failing)) { state.flush_time } else { 0s }
}

fn says_it_is_saving(since: scenarios.Checkpoint) -> Bool {
  news = since.log_lines()
    .last_where(line => line.contains(behind_message) or line.contains(caught_up_message))
  news is none or news is some(line) and line.contains(caught_up_message)
}

// What a restart may find. `levels` has those of mixes 1 and 2, at each time since the last change
// that had to be saved.
data Survivors { levels: List<(Int, Int)> = [(-900, -900)], has_verse: List<Bool> = [false] }

// Makes the moves, and expects a prompt answer to each request.
fn mix_through(moves: DiskMoves) -> Survivors {
  run_as_ann(["store flat"])
  since = checkpoint()
  var survivors = Survivors {}, has_misbehaved = false, pause = 0s
  for step, move in moves {
    // A retry may be under way, and a change then has its own save to wait for too.
    timeout = (if says_it_is_saving(since) { 500ms } else { 1s }) + at_once + pause
    match move {
      :switch(state) => {
        switch_disk(state)
        if state is not :quick | :slow { has_misbehaved = true }
        pause = simulated_pause(moves[..step], state)
      }
      :pause => wait(2s)
      :fade(_) | :recall => {
        (singer, drummer) = survivors.levels.last() else panic("there's always one")
        (request, levels) = match move {
          :fade(true) => ("set 1 7 level {step}\n", (step, drummer))
          :fade(false) => ("set 2 7 level {step}\n", (singer, step))
          else => ("recall flat\n", (-900, -900))
        }

        was_saving = says_it_is_saving(since)
        expect send_within(timeout, "ann", request) == "ok\n"
        if was_saving and says_it_is_saving(since) { survivors.levels.clear() }
        survivors.levels.push(levels)
      }
      :store | :delete => {
        request = if move is :store { "store verse\n" } else { "delete verse\n" }
        match send_within(timeout, "ann", request) {
          "ok\n" => survivors.has_verse = [move is :store]
          "unconfirmed\n" => {
            expect has_misbehaved
            survivors.has_verse.push(move is :store)
          }
          "refused cannot_save\n" => expect has_misbehaved
          reply => expect reply == "refused no_such_scene\n"
            and move is :delete
            and survivors.has_verse.has(false)
        }
      }
    }

    expect has_misbehaved or says_it_is_saving(since)
  }

  survivors
}

fn level_after_restart(mix: Int) -> Int {
  word = send("after", "show {mix} 7\n").words().get(2) else panic("no block")
  word.trim_prefix("level=").to_int() else panic("no level")
}

fn expect_after_restart(survivors: Survivors) {
  expect survivors.levels.has((level_after_restart(1), level_after_restart(2)))
  expect survivors.has_verse.has(send("after", "scenes\n").contains("verse"))
}

test "whatever the disk does, mixing is prompt, and the disk holds a whole and recent console" (
  moves: DiskMoves,
  recovers: Bool,
) {
  set_time_limit(120s)
  with_server(() => {
    var survivors = mix_through(moves)
    switch_disk(:quick)
    if recovers {
      wait(15s)
      survivors.levels = survivors.levels.last_items(1)
    }

    cut_power_and_restart()
    expect_after_restart(survivors)
  })
}

test "whatever the disk does, a shutdown has saved the console or says that it hasn't" (
  moves: DiskMoves,
  last_state: DiskState,
) {
  set_time_limit(120s)
  with_server(() => {
    var survivors = mix_through(moves)
    switch_disk(last_state)
    is_saved = shut_down_in_time(simulated_pause(moves, last_state))
    if is_saved { survivors.levels = survivors.levels.last_items(1) }

    // A disk that works again is enough, unless a stalled save may still be ahead in line.
    if last_state is :quick and not moves.has(:switch(:stalled)) { expect is_saved }
    if moves.all(move => move is not :switch(_)) { expect is_saved }

    switch_disk(:quick)
    start([])
    sign_in_engineer("restarted")
    cut_power_and_restart()
    expect_after_restart(survivors)
  })
}
