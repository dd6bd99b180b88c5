// The limits on silence, unread replies and connections.
import net
import server/scenarios { wait, write_bytes }
import ../main { with_server }
import ./harness { connect_in_step, dial, read_waiting, run_as_ann, send, sign_in_tablet }

with scenarios

// ## Silence and unread replies

test "a client that's silent for five minutes is dropped, unless it pings" {
  with_server(() => {
    wait(4m + 55s)
    expect send("ann", "ping\n") == "pong\n"
    wait(10s)
    expect write_bytes("bo", "", 1s).is_closed()
    wait(2m)
    expect send("ann", "ping\n") == "pong\n"
  })
}

// The simulated network holds 64 KiB that a client hasn't read. This asks for one byte less, so
// that all but a byte of any later replies has to wait in the server.
fn fill_network(socket: net.Conn) -> Int {
  count = (64 << 10) / "pong\n".size
  socket.add("ping\n".repeat(count))
  wait(1s)
  count * "pong\n".size
}

test "a client that reads nothing of what's waiting is reset after 30 seconds" {
  with_server(() => {
    socket = dial(each("singer", "engineer"))
    in_network = fill_network(socket)
    socket.add("ping\n")
    silence = each(29s, 31s)
    wait(silence)
    expect read_waiting(socket)
      == if silence < 30s { some(in_network + "pong\n".size) } else { none }
  })
}

// Either the client falls as far behind as it may and then gets every reply, or it asks for one
// more and is reset.
fn expect_backlog_limit(owner: Str, request: Str, reply: Str, limit: Int) {
  socket = dial(owner)
  in_network = fill_network(socket)
  count = limit / reply.size
  socket.add(request.repeat(count))
  wait(1s)

  asks_for_more = each(false, true)
  if asks_for_more { socket.add(request) }
  wait(1s)
  expect read_waiting(socket)
    == if asks_for_more { none } else { some(in_network + count * reply.size) }
  expect send("ann", "ping\n") == "pong\n"
}

test "a tablet may fall 256 KiB behind, and no further" {
  with_server(
    () => expect_backlog_limit("singer", "get 0 x\n", "refused no_such_field\n", 256 << 10)
  )
}

test "an engineer may fall 16 MiB behind, and no further" {
  with_server(() => {
    for number in 0..30 { run_as_ann(["store {number.zero_pad(64)}"]) }

    expect_backlog_limit("engineer", "scenes\n", send("ann", "scenes\n"), 16 << 20)
  })
}

// ## Connections

test "a tablet's dead connections displace nobody while there's room" {
  with_server(() => {
    connect_in_step("quiet", "singer")
    for n in 0..20 { _ = sign_in_tablet("dead-{n}", "singer") }
    expect send("quiet", "ping\n") == "pong\n"
  })
}

test "the 769th connection resets the longest silent of the largest crowd, and nobody else" {
  set_time_limit(120s)
  with_server(() => {
    var crowd = List<net.Conn>()
    for _ in 0..766 { crowd.push(dial("singer")) }

    // The oldest of the crowd speaks, and the two engineers have been silent for longer than any.
    crowd[0].add("ping\n")
    expect read_waiting(crowd[0]) == "pong\n".size
    expect read_waiting(crowd[1]) == 0

    connect_in_step("newcomer", "drummer")
    expect crowd.map(socket => read_waiting(socket))
      == List.filled_by(766, at => if at == 1 { none } else { some(0) })
    for name in ["ann", "bo"] { expect send(name, "ping\n") == "pong\n" }
  })
}

test "a client that has finished sending gets its replies, and is then closed" {
  with_server(() => {
    socket = dial("singer")
    socket.add("ping\n")
    Net.shutdown(socket)
    started = Clock.monotonic()
    expect socket.next() == "pong\n" and socket.next() is none
    expect Clock.monotonic() - started < 1s
  })
}

test "a connection that has ended gives its place back" {
  with_server(() => {
    quiet = dial("singer")
    is_reset = each(true, false)
    last_lines = each("", "ping\nset 1 pan 1\nnonsense\n")
    for _ in 0..768 {
      socket = dial("singer")
      socket.add(last_lines)
      if is_reset { net.reset(socket) }
    }

    expect read_waiting(quiet) == 0
  })
}
