// The event loop, which owns the console and serves every connection.

import conns { Conns }
import net
import streams { LineReader }
import tasks
import server/config { Tokens }
import server/saved_state
import ./access { Role, TokenId }
import ./autosave { Autosave }
import ./crowding { Occupant }
import ./desk { Desk, MixIndex }
import ./digest
import ./hub { ClientId, Hub }
import ./protocol { Effect, EngineerRequest, TabletRequest, UnknownCommand }
import ./refusal { Refusal }
import ./saver
import ./session { OutOfTurn }
import ./show { SceneChange, Show }
import ./turns { Turns }
import ./watcher { Scope }

const limits = conns.Limits {
  max_unsent_bytes: 256 << 10,
  max_connections: crowding.max_clients + 1,  // A newcomer is accepted before room is made for it.
  idle_timeout: 5m,
  write_timeout: 30s,
}

const max_unsent_to_engineer = 16 << 20  // A script may ask for the whole desk at once.
const shutdown_timeout = 4s
const goodbye_timeout = 500ms

// What a client has sent. Its connection isn't read while a line waits for its turn, so a backlog
// stays in the network and not in memory.
type Input {
  reader: LineReader = LineReader.new_fail_fast(protocol.max_line_size),
  unread: List<u8> = [],
  is_waiting: Bool = false,  // The reader's line has yet to be carried out.
  has_ended: Bool = false,
}

type Client {
  socket: net.ConnId,
  input: Input? = Input {},  // none once its connection is closing
  last_heard: MonotonicTime,
  role: Role = :stranger,
  token: TokenId? = none,
  is_waiting_for_update: Bool = false,
}

type Server {
  tokens: Tokens,
  hub: Hub,
  autosave: Autosave,
  connections: Conns<ClientId> = Conns<ClientId>.new(limits),
  clients: Map<ClientId, Client> = Map(),
  last_id: ClientId = 0,
  waiting: [Turns; 3] = [Turns(), Turns(), Turns()],  // by the Effect of each client's next line
  waiting_for_updates: Turns = Turns(),
  time_per_round: Duration = 10ms,
  has_just_saved: Bool = false,  // The last round may have waited for the disk.
}
  // A session lasts exactly as long as its tablet is being read, and is for its token's mix.
  claim every id: ClientId { @hub.sessions.get(id)?.mix == followed_mix(@clients.get(id)) }
  // A watch ends with its client's lines too, and covers just what its token's role may hear of.
  claim every id, watcher in @hub.watchers { allowed_scope(@clients.get(id)) == watcher.scope }
  claim every id, _ in @clients { id <= @last_id }

// Whose lines a round carried out, and who was sent an update, in order.
data Work { served: List<ClientId>, updated: List<ClientId> }

spec fn followed_mix(listed: Client?) -> MixIndex? {
  client = try listed
  if client.input is not none and client.role is :performer(mix) { mix } else { none }
}

spec fn allowed_scope(listed: Client?) -> Scope? {
  client = try listed
  if client.input is none { return none }
  match client.role {
    :stranger => none
    :engineer => :console
    :performer(mix) => :safe_fields(mix)
  }
}

// A stranger may change nothing, and a performer only their own mix.
spec fn stays_within(role: Role, before: Desk, after: Desk) -> Bool {
  every mix: MixIndex {
    role is :engineer or role == :performer(mix) or after.mixes[mix] == before.mixes[mix]
  }
}

fn Server.new(tokens: Tokens, take saved: Frozen<Show>) -> Server {
  Server { tokens, hub: Hub(saved.desk()), autosave: Autosave(saved) }
}

// Serves the clients of `listener` until the task is canceled. `saver.run` has to be running too.
// Returns whether the shutdown saved everything.
pub fn run(listener: net.ConnId, tokens: Tokens, take saved: Frozen<Show>) -> Bool {
  // A disk that hangs can block whoever calls it, whatever their time limit.
  claim never uses files
  claim never uses saved_state.Store

  var server = Server(tokens, saved)
  while not tasks.is_canceled() { _ = server.run_round(listener) }
  tasks.uncanceled(shutdown_timeout, () => server.shut_down())
}

// Writes the replies that are still waiting, and saves what's unsaved. Returns whether it could.
fn Server.shut_down(edit self) -> Bool {
  for id in @clients.keys() { @close(id) }
  tasks.limit_waits(goodbye_timeout, () => {
    while not @connections.is_empty() and not tasks.is_canceled() {
      @connections.wait()
      while @connections.next() is not none {}
    }
  })

  is_saved = @autosave.save_all(@hub.desk)
  saver.stop()
  is_saved
}

// Waits for events, and carries out some of the lines that have come. Replies, syncs and updates
// are only written during the next round's wait, so one save covers all of a round's changes, and
// unless it overruns, it comes before anyone hears of them.
fn Server.run_round(edit self, listener: net.ConnId) -> Work {
  is_idle = not @has_just_saved
    and @waiting.all(turns => turns.is_empty())
    and @waiting_for_updates.is_empty()
  tasks.limit_waits(if is_idle { forever } else { 0s }, () => {
    tasks.cancel_when(
      () => @connections.wait_and_accept([listener]),
      () => @autosave.wait_for_work(),
    )
  })

  tasks.uncanceled(forever, () => {
    @autosave.catch_up(@hub.desk)
    @handle_events()

    // A line that needs no save, and has just waited for one, mustn't wait for the next too.
    var served = @take_turns(if @has_just_saved { [:nothing] } else { [:nothing, :mixes] })
    scene_changer = if @has_just_saved { none } else { @serve_next(:scenes) }
    if scene_changer is some(id) { served.push(id) }

    if not served.is_empty() {
      for (tablet, sync) in @hub.start_syncs() { @send(tablet, protocol.sync_lines(sync)) }
      @queue_updates()
    }

    updated = @send_updates()
    @has_just_saved = @autosave.save_if_due(@hub.desk) or scene_changer is not none
    Work { served, updated }
  })
}

// Carries out lines with these effects until none is left, or the round's time is up.
fn Server.take_turns(edit self, effects: List<Effect>) -> List<ClientId> {
  ends_at = Clock.monotonic() + @time_per_round
  var served = List<ClientId>()
  while effects.any(effect => not @waiting[Int(effect)].is_empty()) {
    for effect in effects {
      if @serve_next(effect) is some(id) { served.push(id) }
    }

    if Clock.monotonic() >= ends_at { break }
  }

  served
}

// Carries out the next line with this effect, if there is one, and returns whose it was.
fn Server.serve_next(edit self, effect: Effect) -> ClientId? {
  while @waiting[Int(effect)].next() is some(id) {
    client = @clients.get(id) else continue  // It was reset while it waited.
    input = client.input else continue
    if input.reader.line().utf8() is some(line) {
      @handle_line(id, client.role, copy line)
    } else {
      @dismiss(id, "unknown_command")
    }

    @queue_next_line(id)
    return id
  }

  none
}

fn Server.queue_updates(edit self) {
  for id, _ in @hub.watchers {
    if not @hub.may_have_update_for(id) { continue }
    edit client = @clients[id]
    if not client.is_waiting_for_update { @waiting_for_updates.add(client.token, id) }
    client.is_waiting_for_update = true
  }
}

// An engineer's update may have 12,480 lines, so updates take turns too. This makes them until none
// is left, or their time is up, and returns whose they were.
fn Server.send_updates(edit self) -> List<ClientId> {
  ends_at = Clock.monotonic() + @time_per_round
  var updated = List<ClientId>()
  while @waiting_for_updates.next() is some(id) {
    edit client = @clients.get(id) else continue  // It was reset while it waited.
    client.is_waiting_for_update = false
    update = @hub.start_update(id) else continue
    @send(id, protocol.update_lines(update, @hub.desk))
    updated.push(id)
    if Clock.monotonic() >= ends_at { break }
  }

  updated
}

fn Server.handle_events(edit self) {
  while @connections.next() is some(event) {
    match take event {
      :accepted(socket, _) => @admit(socket)
      :data(id, bytes) => @receive(id, bytes)
      :read_closed(id) | :closed(id, _) => @end_input(id)
      :writable(_) => {}  // A client whose buffer filled up has already been dropped.
    }
  }
}

fn Server.admit(edit self, take socket: net.Conn) {
  @last_id += 1
  client = Client { socket: socket.id(), last_heard: Clock.monotonic() }
  if not @connections.add(@last_id, socket) { return }
  @clients[@last_id] = client
  if @clients.size > crowding.max_clients { @make_room() }
}

fn Server.make_room(edit self) {
  occupants =
    @clients.map((id, client) => Occupant { id, role: client.role, last_heard: client.last_heard })
  @abort(crowding.displaced(occupants) else panic("a full server has clients"))
}

fn Server.receive(edit self, id: ClientId, take bytes: List<u8>) {
  edit client = @clients.get(id) else return
  edit input = client.input else return
  input.unread.append(bytes)
  if not input.is_waiting { @queue_next_line(id) }
}

// The lines that have already come are still carried out, even if nobody is left to hear replies.
fn Server.end_input(edit self, id: ClientId) {
  edit client = @clients.get(id) else return
  if edit client.input is some(input) and input.is_waiting {
    input.has_ended = true
  } else {
    @close(id)
  }
}

fn Server.queue_next_line(edit self, id: ClientId) {
  edit client = @clients.get(id) else return
  edit input = client.input else return
  has_line = input.reader.next_from_buffer(edit input.unread, false) catch _ {
    return @dismiss(id, "line_too_long")
  }

  if has_line != input.is_waiting { @connections.pause(id, has_line) }
  input.is_waiting = has_line
  if has_line {
    client.last_heard = Clock.monotonic()
    @waiting[Int(protocol.effect_of(input.reader.line()))].add(client.token, id)
  } else if input.has_ended {
    @close(id)
  }
}

fn Server.handle_line(edit self, id: ClientId, role: Role, line: Str) {
  proved require @clients.get(id) is some(client)
    and client.input is not none
    and client.role == role

  claim stays_within(role, old @hub.desk, @hub.desk)
  claim if role is :performer(_) { (old @hub).spares_locked_fields(id, @hub.desk) }

  reply = {
    match role {
      :stranger => return @sign_in(id, protocol.parse_hello(line))
      :engineer => @serve_engineer(id, protocol.parse_engineer_request(line))
      :performer(mix) => @serve_tablet(id, mix, protocol.parse_tablet_request(line, mix))
    }
  } catch e {
    match e {
      UnknownCommand(_) => return @dismiss(id, "unknown_command")
      OutOfTurn(_) => return @dismiss(id, "out_of_turn")
      Refusal(refusal) => some("refused {refusal.name}")
    }
  }

  if reply is some(text) { @send(id, text) }
}

fn Server.sign_in(edit self, id: ClientId, token: Str) {
  proved require @clients.get(id) is some(stranger)
    and stranger.input is not none
    and stranger.role is :stranger

  edit client = @clients[id]
  role = access.role_of_token(client.socket, token, @tokens) else return @dismiss(id, "bad_token")
  client.role = role
  client.token = access.id_of_token(token)
  match role {
    :performer(mix) => {
      key = digest.key_from(Random.bytes(digest.key_size))
      @hub.join(id, key, mix)
      @send(id, protocol.welcome_line(mix, key))
    }
    :engineer => {
      @connections.set_max_unsent(id, max_unsent_to_engineer)
      @send(id, "ready")
    }
    :stranger => panic("no token has that role")
  }
}

// Returns the reply, if there is one. Any sync or update follows at the round's end.
fn Server.serve_tablet(edit self, id: ClientId, mix: MixIndex, request: TabletRequest) -> Text? {
  proved require @hub.sessions.get(id)?.mix == mix, request.stays_within(mix)

  match request {
    :report(held) => {
      @hub.report(id, held)
      return none
    }
    :acknowledge(sync_number) => {
      @hub.acknowledge(id, sync_number)
      return none
    }
    :set(change) => @hub.edit_from_tablet(id, change)
    :others(shift) => @hub.shift_from_tablet(id, shift)
    :get(field) => return "value {@hub.read_for_tablet(id, field)}"
    :watch => @hub.watch(id, :safe_fields(mix))
    :seen(update_number) => {
      @hub.answer_update(id, update_number)
      return none
    }
    :ping => return "pong"
  }

  "ok"
}

// Returns the reply, if there is one.
fn Server.serve_engineer(edit self, id: ClientId, request: EngineerRequest) -> Text? {
  proved require allowed_scope(@clients.get(id)) is some(:console)

  match request {
    :set(change) => @hub.set(id, change)
    :show(mix, number) => return protocol.block_line(number, @hub.desk.block(mix, number))
    :mark(field, is_safe) => @hub.mark(id, field, is_safe)
    :store(name) => return @change_scene(:store(name))
    :recall(name) => @hub.recall(@autosave.show.scene(name))
    :delete(name) => return @change_scene(:delete(name))
    :scenes => return protocol.scenes_line(@autosave.show.scene_names())
    :watch => @hub.watch(id, :console)
    :seen(update_number) => {
      @hub.answer_update(id, update_number)
      return none
    }
    :ping => return "pong"
  }

  "ok"
}

fn Server.change_scene(edit self, change: SceneChange) -> Text {
  match @autosave.change_scene(change, @hub.desk) {
    :saved => "ok"
    :refused(refusal) => fail refusal
    :unconfirmed => "unconfirmed"
  }
}

// A client that has stopped reading is dropped, since it mustn't carry on with a line missing.
fn Server.send(edit self, id: ClientId, line: Str) {
  if @connections.send(id, "{line}\n") is :full { @abort(id) }
}

fn Server.dismiss(edit self, id: ClientId, reason: Str) {
  @send(id, "bye {reason}")
  @close(id)
}

// The client still gets the replies that are waiting for it, and takes up room until the
// connection has closed.
fn Server.close(edit self, id: ClientId) {
  if not @connections.has(id) { return @forget(id) }
  @connections.pause(id, false)
  @connections.close(id)
  if edit @clients.get(id) is some(client) { client.input = none }
  @hub.leave(id)
}

fn Server.abort(edit self, id: ClientId) {
  @connections.abort(id)
  @forget(id)
}

fn Server.forget(edit self, id: ClientId) {
  _ = @clients.swap_remove(id)
  @hub.leave(id)
}
