// The event loop, which owns the console and serves every connection.

import conns { Conns }
import net
import streams { LineReader }
import tasks
import ./desk { Desk }
import ./protocol { EngineerRequest, Refusal, UnknownCommand }

const limits = conns.Limits {
  max_unsent_bytes: 256 << 10,
  max_connections: 512,
  idle_timeout: 5m,
  write_timeout: 30s,
}

type ClientId = Int

type Server {
  desk: Desk,
  connections: Conns<ClientId> = Conns<ClientId>.new(limits),
  readers: Map<ClientId, LineReader> = Map(),  // only for clients that may still send requests
  last_id: ClientId = 0,
}

// Serves the clients of `listener` until the task is canceled.
pub fn run(listener: net.ConnId) {
  var server = Server { desk: Desk() }
  while not tasks.is_canceled() { server.run_round(listener) }
}

// Waits for events, and handles them. The replies are written during the next round's wait.
fn Server.run_round(edit self, listener: net.ConnId) {
  @connections.wait_and_accept([listener])
  while @connections.next() is some(event) {
    match take event {
      :accepted(socket, _) => @admit(socket)
      :data(id, bytes) => @receive(id, bytes)
      :read_closed(id) => @close(id)
      :closed(id, _) => @forget(id)
      :writable(_) => {}  // A client whose buffer filled up has already been dropped.
    }
  }
}

fn Server.admit(edit self, take socket: net.Conn) {
  @last_id += 1
  if @connections.add(@last_id, socket) {
    @readers[@last_id] = LineReader.new_fail_fast(protocol.max_line_size)
  }
}

fn Server.receive(edit self, id: ClientId, take bytes: List<u8>) {
  while edit @readers.get(id) is some(reader) {
    has_line = reader.next_from_buffer(edit bytes, false) catch _ {
      return @dismiss(id, "line_too_long")
    }

    if not has_line { return }
    line = reader.line().utf8_lossy()
    @handle_line(id, line)
  }
}

fn Server.handle_line(edit self, id: ClientId, line: Str) {
  reply = @serve_engineer(protocol.parse_engineer_request(line)) catch e {
    match e {
      UnknownCommand(_) => return @dismiss(id, "unknown_command")
      Refusal(refusal) => "refused {refusal.name}"
    }
  }

  @send(id, reply)
}

fn Server.serve_engineer(edit self, request: EngineerRequest) -> Text {
  match request {
    :set(mix, number, change) => @desk.apply(mix, number, change)
    :show(mix, number) => return protocol.block_line(number, @desk.block(mix, number))
  }

  "ok"
}

// A client that has stopped reading is dropped, since it mustn't carry on with a line missing.
fn Server.send(edit self, id: ClientId, line: Str) {
  if @connections.send(id, "{line}\n") is :full {
    @connections.abort(id)
    @forget(id)
  }
}

fn Server.dismiss(edit self, id: ClientId, reason: Str) {
  @send(id, "bye {reason}")
  @close(id)
}

// The client still gets the replies that are waiting for it.
fn Server.close(edit self, id: ClientId) {
  @connections.close(id)
  @forget(id)
}

fn Server.forget(edit self, id: ClientId) { _ = @readers.swap_remove(id) }
