// Scripted tablets and an engineer against the real event loop, on a simulated network.
import fake_net
import queue
import random
import sim
import system { FakeDisk, FakeEnv }
import test_peers { PeerEvent, Step, with_peers }
import server/saved_state
import ./block { Field }
import ./desk { FieldId, Mix }
import ./model { view }
import ./referee { Recording, Round, token_of }
import ./saver { Jobs, Reports }
import ./shift { Amount }
import ./tablet { Tablet }

const port = 8090
const roles: List<Text> = ["engineer", "mix1", "mix32"]
const tokens_setting = roles.map(role => "{role}:{token_of(role)}").join(",")

// An engineer's script begins by storing three scenes, and the disk is quick until this one's
// saved.
const last_first_scene = "2"

// Under strain, a round has the least time that it can, so most lines have to wait their turn.
table Strain   | time_per_round: Duration | save_time: Duration {
  relaxed      | 10ms                     | 0s
  slow_disk    | 0s                       | 60ms
  stalled_disk | 0s                       | 1h
}

// The drummer is on the last mix, and the other tablets share the first.
fn mix_of(tablet: Str) -> Int {
  if tablet == "drummer" { 32 } else { 1 }
}

// What the test can see at each step: the tablets, and the hub as the last round left it.
type Stage {
  tablets: Map<Text, Tablet> = Map(),
  hub: Hub = Hub(Desk()),
  recording: Recording = Recording {},
}

shared port Venue = Stage {
  publish,
  hear,
  note_request,
  start_watching,
  disconnect,
  tablet,
  console,
  tablets_in_step,
  updated_clients,
  all_match,
  judge,
}

fn Stage.publish(edit self, hub: Hub, work: Work, traffic_so_far: Int) {
  @hub = hub
  @recording.rounds.push(Round { served: work.served, updated: work.updated, traffic_so_far })
}

fn Stage.hear(edit self, name: Str, connection: Int, line: Str) -> Text? {
  edit tablet = @tablets.get_or_insert(name, Tablet {})
  if line.starts_with("mix ") { @recording.reports[connection] = tablet.blocks }
  tablet.hear(line)
}

fn Stage.disconnect(edit self, name: Str) {
  edit tablet = @tablets.get_or_insert(name, Tablet {})
  tablet.key = none
  tablet.is_watching = false
  tablet.requests = Deque()
}

// Returns false for a tablet that isn't signed in.
fn Stage.note_request(edit self, name: Str, line: Str) -> Bool {
  edit tablet = @tablets.get_or_insert(name, Tablet {})
  tablet.acknowledged_at_last_request = tablet.acknowledged
  if tablet.key is not none { tablet.requests.push_back(line) }
  name == "engineer" or tablet.key is not none
}

// Returns false for a tablet that isn't signed in, or that's watching already.
fn Stage.start_watching(edit self, name: Str) -> Bool {
  if @tablet(name).is_watching or not @note_request(name, "watch") { return false }
  @tablets[name].is_watching = true
  true
}

fn Stage.tablet(self, name: Str) -> Tablet { @tablets.get(name) else Tablet {} }

fn Stage.console(self) -> Mix { @hub.desk.mixes[0] }

fn Stage.updated_clients(self) -> List<ClientId> { @recording.rounds.flat_map(it => it.updated) }

// The tablets whose acknowledgment of their latest sync has reached the server.
fn Stage.tablets_in_step(self) -> List<Text> {
  @tablets.filter_map((name, tablet) => {
    is_in_step =
      @hub.sessions.any((_, session) => tablet.key == session.key and session.phase is :idle)
    if is_in_step { some(name) } else { none }
  })
}

fn Stage.all_match(self) -> Bool {
  @tablets_in_step().all(name => matches(@tablets[name], @hub.desk.mixes[mix_of(name) - 1]))
    and @tablets.all(
      (name, tablet) => not @is_up_to_date(tablet)
        or has_safe_values(tablet, @hub.desk, mix_of(name) - 1)
    )
}

// It has had all its replies, and the server has had its answer to its latest update and owes it
// nothing.
fn Stage.is_up_to_date(self, tablet: Tablet) -> Bool {
  tablet.requests.is_empty() and @hub.watchers.any((id, watcher) => {
    tablet.key is some(key)
      and @hub.sessions.get(id)?.key == key
      and watcher.unanswered is none
      and watcher.changed.is_empty()
  })
}

fn has_safe_values(tablet: Tablet, console: Desk, mix: MixIndex) -> Bool {
  for number in 0..65 {
    for field in Field.all {
      parameter = console.parameter(FieldId { mix, number, field })
      if parameter.is_safe
          and tablet.safe_values.get("{number} {field.name}") != Int(parameter.value) {
        return false
      }
    }
  }

  true
}

fn matches(tablet: Tablet, mix: Mix) -> Bool {
  for number, block in mix.blocks {
    if tablet.blocks.get(number) != view(block) { return false }
  }

  true
}

fn Stage.judge(self, traffic: [fake_net.Traffic], strain: Strain) {
  stalls_after: Text? = if strain is :stalled_disk { last_first_scene } else { none }
  model = referee.judge(Recording {
    ..@recording,
    traffic,
    is_strained: strain is not :relaxed,
    stalls_after,
  })

  expect @hub.desk == model.console
  expect @hub.sessions.size == model.followers.size and @hub.watchers.size == model.onlookers.size
}

with fake_net, Venue = Stage {}, Fs, Disk, FileInfo, FileControl = FakeDisk.new()
with Env = FakeEnv { vars: Map.of_pairs([("TOKENS", tokens_setting)]) }

// ## The peers

type Action = connect | drop | watch | send(Text)

// One peer's actions, each with the milliseconds since the one before.
data Script { peer: Text, actions: List<(Int, Action)> }

fn act(peer: Str, action: Action) -> List<Step> {
  match action {
    :connect => {
      Venue.disconnect(peer)
      token = token_of(if peer == "engineer" { "engineer" } else { "mix{mix_of(peer)}" })
      [Step { action: :dial(port) }, test_peers.send(0, "hello {token}\n")]
    }
    :drop => {
      Venue.disconnect(peer)
      [Step { action: :reset }]
    }
    :watch => if Venue.start_watching(peer) { [test_peers.send(0, "watch\n")] } else { [] }
    :send(line) => if Venue.note_request(peer, line) {
      [test_peers.send(0, "{line}\n")]
    } else {
      []
    }
  }
}

// `actions` has each peer's remaining actions, with the next one last.
fn respond(
  event: PeerEvent,
  edit received: List<u8>,
  edit actions: Map<Text, List<Action>>,
) -> List<Step> {
  expect event.kind is not :refused
  if event.kind is :timer {
    return act(event.peer, actions[event.peer].pop() else panic("a timer with no action"))
  }

  var steps = List<Step>()
  while test_peers.read_line(edit received) is some(line) {
    answer = Venue.hear(event.peer, event.connection, line.utf8_lossy()) else continue
    steps.push(test_peers.send(0, answer))
  }

  steps
}

fn save(strain: Strain) {
  var is_quick = true
  while queue.pop(saver.jobs) is :ok(job) {
    if not is_quick and tasks.sleep(strain.save_time) is not :woke { return }
    _ = queue.put(saver.reports, saver.carry_out(job))
    if job.scene_change is some(:store(name)) and name == last_first_scene { is_quick = false }
  }
}

fn serve(listener: net.ConnId, tokens: Tokens, strain: Strain) {
  var server = Server(tokens, show.database.state())
  server.time_per_round = strain.time_per_round
  while not tasks.is_canceled() {
    work = server.run_round(listener)
    Venue.publish(server.hub, work, fake_net.Network.recorded_events().size)
  }
}

// Plays the scripts for a minute, and checks at every step that each tablet that has acknowledged
// its sync matches the console, and that each that's up to date with its updates has the console's
// recall-safe values. Then the referee checks all that the server sent.
fn play(scripts: [Script], strain: Strain = :relaxed) {
  var actions = Map.of(scripts, script => (script.peer, script.actions.map(it => it.1).reversed()))
  peers = scripts.map(script => test_peers.Client {
    name: script.peer,
    steps: script.actions.map(((after_ms, _)) => Step { after_ms, action: :wake }),
  })

  // The server's task may start late, so the port is opened before any peer can dial it.
  listener = net.listen("127.0.0.1", port)
  tokens = access.read_tokens()
  with saved_state.Store = show.database.open_in("data"),
      Jobs = queue.Queue<saver.Job>.new(1),
      Reports = queue.Queue<saver.Report>.new(1) {
    sim.always(
      () => Venue.all_match(),
      () => {
        run = with_peers(
          1m,
          [],
          peers,
          (event, received) => respond(event, edit received, edit actions),
          () => tasks.cancel_when(() => serve(listener.id(), tokens, strain), () => save(strain)),
        )
        Venue.judge(run.traffic, strain)
      },
    )
  }

  expect actions.all((_, left) => left.is_empty())
}

// ## The tests

test "a tablet that drops out is sent only what it missed" {
  play([
    Script { peer: "tablet", actions: [(10, :connect), (1000, :drop), (2000, :connect)] },
    Script {
      peer: "engineer",
      actions: [
        (10, :connect),
        (100, :send("safe 1 0 level\nset 1 3 pan 5\nset 1 4 mute 1\nstore verse")),
        (100, :send("set 1 3 pan 0\nset 1 4 mute 0")),
        (2000, :send("recall verse\nset 1 0 level -50")),
      ],
    },
  ])

  // It's sent the whole mix, three blocks, two blocks, and after the recall those two again.
  expect Venue.tablet("tablet").blocks_received == 65 + 3 + 2 + 2
  expect Venue.tablets_in_step() == ["tablet"]
}

// Up to 40 ms each way, in pieces.
const poor_wireless = fake_net.Faults { max_delay_ms: 40, short_io_per_1000: 100 }

test "an edit that races a recall only outlasts it if it was made on the recalled values" {
  edit_at = 3000 + 20 * each(-4..8)
  simulate(only: [], () => {
    fake_net.Network.set_faults(poor_wireless)
    play([
      Script { peer: "tablet", actions: [(10, :connect), (edit_at - 10, :send("set 7 pan 9"))] },
      Script {
        peer: "engineer",
        actions: [
          (10, :connect),
          (500, :send("set 1 7 pan 5\nstore verse\nset 1 7 pan 0")),
          (2490, :send("recall verse")),
        ],
      },
    ])
  })

  tablet = Venue.tablet("tablet")
  pan = Venue.console().blocks[7].value(:pan)
  if tablet.acknowledged_at_last_request[7][Int(Field.pan)] == 5 {
    expect tablet.replies == ["ok"] and pan == 9
  } else if tablet.replies == ["ok"] {
    expect pan == 5  // It came first, and the recall replaced it.
  } else {
    expect tablet.replies == ["refused stale"] and pan == 5
  }

  expect Venue.tablets_in_step() == ["tablet"]
}

// Few blocks and values, and short pauses, so that the peers' actions overlap.
type Small = Int where 0 <= it < 3
type Pause = Int where 1 <= it <= 100
type Control { number: Small, field: Field }
type Performer = singer | drummer

type TabletMove =
  | adjust(Control, Small)
  | others(Small, Amount)
  | read(Control)
  | watch
  | drop_out
  | reconnect

type EngineerMove =
  | adjust(Performer, Control, Small)
  | safe(Performer, Control)
  | unsafe(Performer, Control)
  | store(Small)
  | recall(Small)

type TabletMoves = List<(Pause, TabletMove)> where it.size <= 20
type EngineerMoves = List<(Pause, EngineerMove)> where it.size <= 20

fn Control.words(self) -> Text { "{@number} {@field.name}" }

fn Control.words_to_set(self, value: Small) -> Text {
  "{@words()} {min(value, Int(@field.highest))}"
}

// It ends by connecting, if it had dropped out.
fn tablet_script(peer: Str, moves: TabletMoves) -> Script {
  var actions: List<(Int, Action)> = [(10, :connect)], is_connected = true
  for (pause, move) in moves {
    actions.push(
      (
        pause,
        match move {
          :adjust(control, value) => :send("set {control.words_to_set(value)}")
          :others(input, amount) => :send("others {input + 1} {amount}")
          :read(control) => :send("get {control.words()}")
          :watch => :watch
          :drop_out => :drop
          :reconnect => :connect
        },
      )
    )
    if move is :drop_out | :reconnect { is_connected = move is :reconnect }
  }

  if not is_connected { actions.push((100, :connect)) }
  Script { peer, actions }
}

fn engineer_script(moves: EngineerMoves) -> Script {
  var actions: List<(Int, Action)> = [(10, :connect), (100, :send("store 0\nstore 1\nstore 2"))]
  for (pause, move) in moves {
    actions.push(
      (
        pause,
        :send(match move {
          :adjust(performer, control, value) =>
            "set {mix_of(performer.name)} {control.words_to_set(value)}"
          :safe(performer, control) => "safe {mix_of(performer.name)} {control.words()}"
          :unsafe(performer, control) => "unsafe {mix_of(performer.name)} {control.words()}"
          :store(scene) => "store {scene}"
          :recall(scene) => "recall {scene}"
        }),
      )
    )
  }

  Script { peer: "engineer", actions }
}

fn play_on_poor_wireless(
  first: TabletMoves,
  second: TabletMoves,
  drummer: TabletMoves,
  engineer: EngineerMoves,
  strain: Strain = :relaxed,
) {
  fake_net.Network.set_faults(poor_wireless)
  play(
    [
      tablet_script("first", first),
      tablet_script("second", second),
      tablet_script("drummer", drummer),
      engineer_script(engineer),
    ],
    strain,
  )

  expect Venue.tablets_in_step().sorted() == ["drummer", "first", "second"]
  replies = Venue.tablet("engineer").replies
  if strain is :stalled_disk {
    expect replies.size == 4 + engineer.size  // The referee has checked what each store got.
  } else {
    expect replies == ["ready"] + List<Text>.filled(3 + engineer.size, "ok")
  }
}

test "tablets that drop, reconnect and edit during recalls always match once they acknowledge" (
  first: TabletMoves,
  second: TabletMoves,
  drummer: TabletMoves,
  engineer: EngineerMoves,
) {
  simulate(only: [], () => play_on_poor_wireless(first, second, drummer, engineer))
}

// ## Busy races

const three_tablets: List<Text> = ["first", "second", "drummer"]

fn replies_to_tablets() -> List<Text> { three_tablets.flat_map(name => Venue.tablet(name).replies) }

fn twenty_moves<Move: Copy>(
  edit rng: random.Rng,
  draw: fn(edit random.Rng) -> Move,
) -> List<(Pause, Move)> {
  List.filled_by(20, _ => {
    pause: Pause = rng.between(40, 100)
    (pause, draw(edit rng))
  })
}

// Three watching tablets race the engineer, under each strain. The engineer's `setup` is put in its
// script at `setup_at`, which is 1 to come before the first scenes are stored, or 2 to follow them.
fn race_watchers(
  seed: Int,
  tablet_move: fn(edit random.Rng) -> TabletMove,
  engineer_move: fn(edit random.Rng) -> EngineerMove,
  setup: (Int, Action),
  setup_at: Int,
) {
  var rng = random.new(seed)
  var scripts = three_tablets.map(name => {
    var script = tablet_script(name, twenty_moves(edit rng, tablet_move))
    script.actions.insert(1, (300, :watch))  // A later one may be stuck behind the tablet's edits.
    script
  })

  var engineer = engineer_script(twenty_moves(edit rng, engineer_move))
  engineer.actions.insert(setup_at, setup)
  scripts.push(engineer)

  fake_net.Network.set_faults(poor_wireless)
  play(scripts, each(Strain.all))
  expect Venue.tablets_in_step().sorted() == three_tablets.sorted()
}

// Drawn moves seldom put an edit between a recall and its acknowledgment, and these often do.
test "tablets that keep editing through a run of recalls are refused exactly when they're stale" {
  set_time_limit(120s)
  var rng = random.new(each(0..20))
  tablets = List.filled_by(3, _ => twenty_moves(edit rng, busy_tablet_move))
  engineer = twenty_moves(edit rng, busy_engineer_move)
  play_on_poor_wireless(tablets[0], tablets[1], tablets[2], engineer, each(Strain.all))

  replies = replies_to_tablets()
  expect replies.has("ok") and replies.has("refused stale")
}

fn any_control(edit rng: random.Rng) -> Control {
  Control { number: rng.below(2), field: Field.all[rng.below(6)] }
}

fn busy_tablet_move(edit rng: random.Rng) -> TabletMove {
  match rng.below(20) {
    0 => :reconnect
    1..=3 => :read(any_control(edit rng))
    else => :adjust(any_control(edit rng), rng.below(3))
  }
}

fn busy_engineer_move(edit rng: random.Rng) -> EngineerMove {
  performer = Performer.all[rng.below(2)]
  match rng.below(10) {
    0 => :store(rng.below(3))
    1..=2 => :safe(performer, any_control(edit rng))
    3..=4 => :adjust(performer, any_control(edit rng), rng.below(3))
    else => :recall(rng.below(3))
  }
}

// Everyone moves the same two fields, which are recall-safe for most of the time.
test "watchers that move the same fields are sent exactly what they're owed, and refused in time" {
  set_time_limit(120s)
  setup = "safe 1 0 level\nsafe 1 0 pan\nsafe 32 0 level\nwatch"
  race_watchers(each(0..8), watchers_move, marking_move, (1, :send(setup)), setup_at: 2)

  expect replies_to_tablets().has("refused stale")
  expect ["first", "second", "engineer"].all(name => Venue.tablet(name).updates_received > 1)
}

fn shared_control(edit rng: random.Rng) -> Control {
  Control { number: 0, field: Field.all[rng.below(2)] }
}

fn watchers_move(edit rng: random.Rng) -> TabletMove {
  match rng.below(20) {
    0 => :reconnect
    1 => :read(shared_control(edit rng))
    2..=7 => :watch
    else => :adjust(shared_control(edit rng), rng.below(3))
  }
}

fn marking_move(edit rng: random.Rng) -> EngineerMove {
  performer = Performer.all[rng.below(2)]
  match rng.below(10) {
    0 => :recall(rng.below(3))
    1..=2 => :unsafe(performer, shared_control(edit rng))
    3..=5 => :safe(performer, shared_control(edit rng))
    else => :adjust(performer, shared_control(edit rng), rng.below(3))
  }
}

// Everyone moves the levels of the same two inputs, which start on, and one of them recall-safe.
test "tablets whose others race each other, edits and recalls are sent just what the model says" {
  set_time_limit(120s)
  levels = [1, 32].map(mix => "set {mix} 1 level 0\nset {mix} 2 level 0\nsafe {mix} 1 level")
  setup = "{levels.join("\n")}\nwatch"
  race_watchers(each(0..4), more_me_move, leveling_move, (100, :send(setup)), setup_at: 1)

  replies = replies_to_tablets()
  expect replies.has("refused stale") and replies.has("refused bad_value")
  expect three_tablets.all(name => Venue.tablet(name).blocks_received > 65)
}

fn input_level(edit rng: random.Rng) -> Control {
  Control { number: 1 + rng.below(2), field: :level }
}

fn more_me_move(edit rng: random.Rng) -> TabletMove {
  match rng.below(20) {
    0 => :reconnect
    1..=2 => :watch
    3..=5 => :adjust(input_level(edit rng), rng.below(3))
    else => :others(rng.below(3), [-200, -30, 30, 200][rng.below(4)])
  }
}

fn leveling_move(edit rng: random.Rng) -> EngineerMove {
  performer = Performer.all[rng.below(2)]
  match rng.below(10) {
    0..=2 => :recall(rng.below(3))
    3 => :unsafe(performer, input_level(edit rng))
    4..=5 => :safe(performer, input_level(edit rng))
    else => :adjust(performer, input_level(edit rng), rng.below(3))
  }
}

// ## Turns and crowds

test "when time is short, a token's many watchers get one update before another token's" {
  var scripts = List.filled_by(5, at => Script {
    peer: "tablet-{at}",
    actions: [(100, :connect), (500, :watch)],
  })

  scripts.push(Script {
    peer: "mover",
    actions: [(200, :connect), (3000, :send("set 0 level -50"))],
  })

  scripts.push(Script {
    peer: "engineer",
    actions: [(300, :connect), (100, :send("safe 1 0 level")), (1000, :send("watch"))],
  })

  play(scripts, :slow_disk)

  // The engineer was the seventh to connect, and the last to watch.
  updated = Venue.updated_clients()
  expect updated.size == 6 + 6 and updated.last_items(6).find(7) == 1
}

// The drawn test found this, when each mix had a fixed share of eight connections.
test "a tablet that reconnects in a burst doesn't displace another on its mix" {
  var moves = List<(Pause, TabletMove)>()
  for pause in [3, 3, 3, 5] { moves.push((pause, :drop_out)) }
  for pause in [98, 2, 9, 21, 3, 1, 1, 1, 1, 1, 1] { moves.push((pause, :reconnect)) }
  simulate(only: [], () => {
    fake_net.Network.set_faults(poor_wireless)
    play([tablet_script("first", moves), tablet_script("second", [])])
  })

  expect Venue.tablets_in_step().sorted() == ["first", "second"]
}
