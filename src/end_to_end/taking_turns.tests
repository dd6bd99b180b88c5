// How clients with a backlog share the server.
import net
import server/scenarios { set_disk_fault, wait }
import ../main { with_server }
import ./harness { at_once, block_line, connect_in_step, dial, run_as_ann, send, send_within }

with scenarios

// Returns what arrives until the server closes the connection.
fn read_to_end(socket: net.Conn) -> Text {
  var bytes = List<u8>()
  while socket.next() is some(more) { bytes.extend(more) }
  bytes.utf8_lossy()
}

test "a tablet is served between one store and the next, and every store is carried out" {
  with_server(() => {
    connect_in_step("tablet", "singer")
    script = dial("engineer")
    set_disk_fault(:slow(100ms))
    script.add(List.filled_by(100, index => "store s{index + 1}\n").join(""))
    Net.shutdown(script)
    wait(1s)
    expect send_within(500ms, "tablet", "set 7 pan 5\n").starts_with("ok\n")
    expect read_to_end(script) == "ok\n".repeat(100)

    for (scene, pan) in [("s1", 0), ("s100", 5)] {
      run_as_ann(["recall {scene}"])
      expect send("ann", "show 1 7\n") == block_line(7, pan: pan)
    }
  })
}

test "a long backlog waits in the network, and its sender isn't closed for it" {
  with_server(() => {
    script = dial("engineer")
    set_disk_fault(:slow(400ms))
    script.add("store a\n".repeat(10))

    // The server and the network each take 64 KiB.
    pings = "ping\n".repeat((64 << 10) / "ping\n".size)
    started = Clock.monotonic()
    script.add(pings.repeat(3))
    expect Clock.monotonic() - started > 3s

    Net.shutdown(script)
    expect read_to_end(script) == "ok\n".repeat(10) + pings.replace("i", "o").repeat(3)
  })
}

type BacklogLine = set | show | store | ping
type BacklogLines = List<BacklogLine> where it.size <= 6
type Ending = keeps_open | finishes_sending | hangs_up
data Backlog { lines: BacklogLines, ending: Ending }
type Backlogs = List<Backlog> where it.size <= 5
type Bystander = pings | edits | stores

// Each backlog pans a block of its own. `pans` has what each scene that it stores should hold
// there.
data Batch { requests: Text = "", replies: Text = "", pan: Int = 0, pans: Map<Text, Int> = Map() }

fn batch_for(number: Int, lines: BacklogLines) -> Batch {
  var batch = Batch {}
  for step, line in lines + lines {
    (request, reply) = match line {
      :set => {
        batch.pan += 1
        ("set 2 {number} pan {batch.pan}\n", "ok\n")
      }
      :show => ("show 2 {number}\n", block_line(number, pan: batch.pan))
      :store => {
        batch.pans["{number}-{step}"] = batch.pan
        ("store {number}-{step}\n", "ok\n")
      }
      :ping => ("ping\n", "pong\n")
    }

    batch.requests.add(request)
    batch.replies.add(reply)
  }

  batch
}

test "whatever one token has sent, others wait a save or two, and its lines are all run in order" (
  backlogs: Backlogs,
  bystander: Bystander,
  arrival: u8,
) {
  set_time_limit(120s)
  with_server(() => {
    connect_in_step("tablet", "singer")
    batches = List.filled_by(backlogs.size, at => batch_for(at, backlogs[at].lines))
    sockets = backlogs.map(_ => dial("assistant"))
    save_time = 400ms
    set_disk_fault(:slow(save_time), optional: true)
    for at, socket in sockets {
      socket.add(batches[at].requests)
      match backlogs[at].ending {
        :keeps_open => {}
        :finishes_sending => Net.shutdown(socket)
        :hangs_up => Net.close(socket)
      }
    }

    // Anyone may have to wait for the save that's under way, and a change for its own too. Stores
    // go one at a time, so the busy token may have one more in between.
    wait(5ms * Int(arrival))
    (sender, request, reply, saves) = match bystander {
      :pings => ("tablet", "ping\n", "pong\n", 1)
      :edits => ("tablet", "set 7 pan 5\n", "ok\n", 2)
      :stores => ("ann", "store verse\n", "ok\n", 3)
    }

    expect send_within((save_time + at_once) * saves, sender, request).starts_with(reply)
    wait(30s)
    set_disk_fault(:ok)
    for at, socket in sockets {
      expect send("ann", "show 2 {at}\n") == block_line(at, pan: batches[at].pan)
      if backlogs[at].ending is :keeps_open { Net.shutdown(socket) }
      if backlogs[at].ending is not :hangs_up { expect read_to_end(socket) == batches[at].replies }
    }

    for at, batch in batches {
      for name, pan in batch.pans {
        expect send("ann", "recall {name}\nshow 2 {at}\n") == "ok\n" + block_line(at, pan: pan)
      }
    }
  })
}
