// Tries the built server at its limits, on real sockets: a full scene memory, eight tablets on
// every mix, a crowd of strangers, a tablet that stops reading, a token that floods the server, one
// that watches the whole console on 700 connections, and one that keeps shifting a watched mix.
//
// It runs in an empty folder, with the program's path in PROGRAM and a free port in PORT.
import net
import settings
import tasks
import ./client { Client, mix_count, sign_in, start_server, stop_server }

const block_count = 65
const tablets_per_mix = 8

// Reads and acknowledges a sync that has every block, with this pan.
fn take_whole_mix(edit tablet: Client, pan: Int, sync_number: Int) {
  for number in 0..block_count {
    tablet.expect_line("block {number} level=-900 pan={pan} mute=0 low=0 mid=0 high=0")
  }

  tablet.expect_line("sync {sync_number}")
  tablet.send("ack {sync_number}")
}

// Stores "flat", and then fills the memory with scenes that differ from it in every block.
fn fill_scene_memory(edit engineer: Client) {
  engineer.run(["store flat"])
  for mix in 1..=mix_count {
    engineer.run(List.filled_by(block_count, number => "set {mix} {number} pan 5"))
  }

  engineer.run(List.filled_by(999, number => "store {number.zero_pad(64)}"))
  engineer.send("store one-too-many")
  engineer.expect_line("refused too_many_scenes")
  engineer.run(["store {0.zero_pad(64)}"])
}

fn recall_to_a_full_house(port: net.Port, edit engineer: Client) {
  var strangers = List<net.Conn>(), tablets = List<Client>()
  for _ in 0..600 { strangers.push(net.connect("127.0.0.1", port)) }
  for index in 0..mix_count * tablets_per_mix {
    var tablet = sign_in(port, "mix{index % mix_count + 1}")
    tablet.send("have")
    take_whole_mix(edit tablet, 5, 1)
    tablets.push(tablet)
  }

  started = Clock.monotonic()
  engineer.run(["recall flat"])
  for edit tablet in tablets { take_whole_mix(edit tablet, 0, 2) }
  Console.print("{tablets.size} tablets had a recall in {Clock.monotonic() - started}")

  // The longest silent stranger was reset to make room, which a read reports as :malformed.
  var unread = List<u8>()
  outcome = Net.read(strangers[0], edit unread, 1)
  if outcome is not :malformed { panic("the first stranger wasn't reset") }
}

// A write fails once the server has dropped the tablet.
fn flood_without_reading(port: net.Port) {
  tablet = sign_in(port, "mix1")
  pings = "ping\n".repeat(10_000)
  for _ in 0..5000 {
    tablet.socket.add(pings) catch _ { return }
  }

  panic("a tablet that never reads wasn't dropped")
}

// Sends requests as fast as the server takes them, and reads every reply, until `ends_at`.
fn flood(tablet: Client, ends_at: MonotonicTime) {
  batch = 2000
  requests = "get 1 level\n".repeat(batch)
  while Clock.monotonic() < ends_at {
    tablet.socket.add(requests)
    var unread = batch * "value -900\n".size
    while unread > 0 {
      unread -= (tablet.socket.next() else panic("a busy connection was closed")).size
    }
  }
}

// Returns how long each ping waited, with the longest last.
fn time_pings(edit pinger: Client, ends_at: MonotonicTime) -> List<Duration> {
  var waits = List<Duration>()
  while tasks.sleep(20ms) is :woke and Clock.monotonic() < ends_at {
    started = Clock.monotonic()
    pinger.send("ping")
    pinger.expect_line("pong")
    waits.push(Clock.monotonic() - started)
  }

  waits.sorted()
}

fn expect_prompt_pings(port: net.Port, role: Str, load: Str, ends_at: MonotonicTime) {
  var pinger = sign_in(port, role)
  waits = time_pings(edit pinger, ends_at)
  usual = waits.get(waits.size * 3 / 4) else panic("{role} couldn't sign in during {load}")
  Console.print("during {load}, three quarters of {role}'s pings took at most {usual}")
  if usual > 100ms { panic("{load} held up {role}") }
}

fn ping_during_a_flood(port: net.Port) {
  crowd = List.filled_by(700, _ => sign_in(port, "mix2"))
  ends_at = Clock.monotonic() + 3s
  _ = tasks.all(
    () => tasks.each_index(crowd.size, at => flood(crowd[at], ends_at)),
    () => tasks.map(
      ["mix1", "engineer"],
      role => expect_prompt_pings(port, role, "a flood", ends_at),
    ),
  )
}

// Stores "loud", which differs from "flat" in every field.
fn store_loud_scene(edit engineer: Client) {
  for mix in 1..=mix_count {
    for field in ["level", "pan", "mute", "low", "mid", "high"] {
      engineer.run(List.filled_by(block_count, number => "set {mix} {number} {field} 1"))
    }
  }

  engineer.run(["delete {0.zero_pad(64)}", "store loud"])
}

// Answers each update until `ends_at`. Only their endings are looked at, to keep up with the
// server.
fn watch_whole_console(engineer: Client, ends_at: MonotonicTime) {
  engineer.send("watch")
  var number = 0
  while number == 0 or Clock.monotonic() < ends_at {
    number += 1
    ending = "update {number}\n"
    var tail = List<u8>()
    while not tail.ends_with(ending) {
      bytes = engineer.socket.next() else panic("a watcher was closed")
      tail = concat([tail.last_items(ending.size), bytes.last_items(ending.size)])
    }

    engineer.send("seen {number}")
  }
}

// The last recall comes after `ends_at`, so that no watcher is left waiting.
fn keep_recalling(port: net.Port, ends_at: MonotonicTime) {
  var engineer = sign_in(port, "engineer"), scene = "flat", is_last = false
  while not is_last and tasks.sleep(100ms) is :woke {
    is_last = Clock.monotonic() >= ends_at
    engineer.run(["recall {scene}"])
    scene = if scene == "flat" { "loud" } else { "flat" }
  }
}

// Every recall owes each watcher all 12,480 fields.
fn ping_among_busy_watchers(port: net.Port, edit engineer: Client) {
  store_loud_scene(edit engineer)
  crowd = List.filled_by(700, _ => sign_in(port, "engineer"))
  ends_at = Clock.monotonic() + 3s
  _ = tasks.all(
    () => tasks.each_index(crowd.size, at => watch_whole_console(crowd[at], ends_at)),
    () => keep_recalling(port, ends_at),
    () => expect_prompt_pings(port, "mix1", "a crowd's updates", ends_at),
  )
}

// Each request moves 63 levels, and each batch leaves them 100 lower and then puts them back.
fn keep_shifting(edit tablet: Client, ends_at: MonotonicTime) {
  batch = List<Text>.filled(100, "others 1 -1") + List<Text>.filled(100, "others 1 1")
  while Clock.monotonic() < ends_at { tablet.run(batch) }
}

// Every input's level is on and recall-safe, so each move is owed to all 700 watchers.
fn ping_during_shifts(port: net.Port, edit engineer: Client) {
  engineer.run(["recall loud"] + List.filled_by(block_count, number => "safe 2 {number} level"))
  var crowd = List.filled_by(700, _ => sign_in(port, "mix2"))
  for edit watcher in crowd { watcher.run(["watch"]) }

  var tablet = sign_in(port, "mix2")
  tablet.send("have")
  while tablet.read() != "sync 1" {}
  tablet.send("ack 1")

  ends_at = Clock.monotonic() + 3s
  _ = tasks.all(
    () => keep_shifting(edit tablet, ends_at),
    () => expect_prompt_pings(port, "mix1", "a run of shifts", ends_at),
  )

  tablet.run(["others 1 -200"])
  for number in 0..block_count {
    tablet.send("get {number} level")
    tablet.expect_line(if number <= 1 { "value 1" } else { "value -199" })
  }
}

fn main() {
  port = settings.port("PORT") else panic("PORT isn't set")
  server = start_server(port)
  var engineer = sign_in(port, "engineer")
  fill_scene_memory(edit engineer)
  recall_to_a_full_house(port, edit engineer)
  flood_without_reading(port)
  engineer.run(["set 32 64 level -10"])
  stop_server(server)

  restarted = start_server(port)
  engineer = sign_in(port, "engineer")
  engineer.send("scenes\nshow 32 64")
  if engineer.read().words().count() != 1 + 1000 { panic("scenes were lost") }
  engineer.expect_line("block 64 level=-10 pan=0 mute=0 low=0 mid=0 high=0")
  ping_during_a_flood(port)
  ping_among_busy_watchers(port, edit engineer)
  ping_during_shifts(port, edit engineer)
  stop_server(restarted)
}
