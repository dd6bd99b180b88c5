// Takes the same steps on the hub and on a plain model of the spec, and compares them after each.
import random
import ./block { Field }
import ./model { Follower, Model, Place, view }
import ./tablet { level_after_others }

// With few mixes, blocks and values, steps often meet and undo each other.
type Slot = Int where 0 <= it < 2
type Value = lowest | zero | highest
type TabletId = Int where 0 <= it < 3
type EngineerId = Int where 3 <= it < 5
type AnyoneId = Int where 0 <= it < 5

type Step =
  | set(EngineerId, mix: Slot, block: Slot, Field, Value)
  | toggle_safe(EngineerId, mix: Slot, block: Slot, Field)
  | store
  | recall
  | end_round
  | deliver(TabletId)
  | edit_on_tablet(TabletId, block: Slot, Field, Value)
  | shift_on_tablet(TabletId, Shift)
  | read_on_tablet(TabletId, block: Slot, Field)
  | drop_out(TabletId)
  | reconnect(TabletId)
  | report(TabletId)
  | watch(AnyoneId)
  | see(AnyoneId)

// The mixes and blocks that the slots stand for. Tablets 0 and 2 share the first mix.
data Layout { mixes: [MixIndex; 2], numbers: [BlockNumber; 2] }

// What one client displays. `words` has its last word on each field. `in_updates` are the fields
// where that came from an update, or from the client's own edits since.
data Display { words: Desk = Desk(), in_updates: Set<Place> = Set() }

fn Display.word(self, place: Place) -> edit Parameter {
  @words.mixes[place.mix].blocks[place.number].parameters[place.field]
}

fn Display.hear_block(edit self, mix: MixIndex, number: BlockNumber, block: Block) {
  for field, parameter in block.parameters {
    place = Place { mix, number, field }
    if @word(place) != parameter { @in_updates.swap_remove(place) }
    @word(place) = parameter
  }
}

// A watcher has to have this from its updates, even if a sync happened to bring it too.
fn Display.is_up_to_date(self, place: Place, on_the_console: Parameter) -> Bool {
  @in_updates.has(place) and @word(place) == on_the_console
}

type Bench {
  layout: Layout,
  hub: Hub = Hub(Desk()),
  scene: Desk = Desk(),
  model: Model = Model {},
  held: [[Block?; block_count]; 3] = [[Block(); block_count]; 3],  // what each tablet really has
  displays: List<Display> = List.filled(5, Display {}),            // by client
  connections: u8 = 0,
}

fn Bench.new(layout: Layout) -> Bench {
  var bench = Bench { layout }
  _ = bench.model.store("scene")
  bench.held[2] = [none; block_count]
  for tablet in 0..3 {
    bench.reconnect(tablet)
    bench.report(tablet)
  }

  bench
}

fn Bench.mix_of(self, tablet: TabletId) -> MixIndex { @layout.mixes[tablet % 2] }

fn Bench.field_at(self, mix: Slot, block: Slot, field: Field) -> FieldId {
  FieldId { mix: @layout.mixes[mix], number: @layout.numbers[block], field }
}

fn place_of(id: FieldId) -> Place {
  Place { mix: id.mix, number: id.number, field: Int(id.field) }
}

fn edit_of(id: FieldId, value: Value) -> Edit {
  Edit {
    id,
    value: match value {
      :lowest => id.field.lowest
      :zero => 0
      :highest => id.field.highest
    },
  }
}

fn Bench.drop_out(edit self, tablet: TabletId) {
  @hub.leave(tablet)
  @model.disconnect(tablet)
}

fn Bench.reconnect(edit self, tablet: TabletId) {
  @drop_out(tablet)
  @connections = @connections +% 1
  @hub.join(tablet, [@connections; 16], @mix_of(tablet))
  @model.followers[tablet] = Follower { mix: @mix_of(tablet) }
  @displays[tablet] = Display {}
  for number, block in @held[tablet] {
    @displays[tablet].hear_block(@mix_of(tablet), number, block else Block())
  }
}

fn Bench.report(edit self, tablet: TabletId) {
  edit follower = @model.followers.get(tablet) else return
  var digests: Digests = [none; block_count], views = Map<Int, List<Int?>>()
  for number in 0..block_count {
    block = @held[tablet][number] else continue
    digests[number] = digest_of(@hub.sessions[tablet].key, block)
    views[number] = view(block)
  }

  if follower.held is none {
    @hub.report(tablet, digests)
    follower.held = views
  } else {
    expect @hub.report(tablet, digests) fails session.OutOfTurn {}
  }
}

fn Bench.end_round(edit self) {
  expected = @model.end_round()
  syncs = @hub.start_syncs()
  expect syncs.map(it => it.0).sorted() == expected.keys().sorted()
  for (tablet, sync) in syncs {
    expect sync.number == expected[tablet].number
    for number, block in sync.blocks {
      expect block == expected[tablet].blocks.get(number)
      if block is some(sent) { @displays[tablet].hear_block(@mix_of(tablet), number, sent) }
    }
  }

  for client in @model.onlookers.keys() { @send_update(client) }
  for tablet in 0..3 {
    if @has_answered_everything(tablet) {
      mix = @mix_of(tablet)
      expect @displays[tablet].words.mixes[mix] == @hub.desk.mixes[mix]
    }
  }
}

fn Bench.has_answered_everything(self, tablet: TabletId) -> Bool {
  @hub.sessions.get(tablet)?.phase is some(:idle)
    and @hub.watchers.get(tablet) is some(watcher)
    and watcher.unanswered is none
}

fn Bench.send_update(edit self, client: Int) {
  expected = @model.make_update(client)
  update = @hub.start_update(client)
  expect update?.number == expected?.number
  fields = update?.fields else return

  places = fields.list().map(place_of)
  expect expected?.parameters.keys() == places
  for place in places {
    @displays[client].word(place) = @model.parameter(place)
    @displays[client].in_updates.add(place)
  }
}

fn Bench.watch(edit self, client: AnyoneId) {
  tablet = TabletId.of(client)
  if tablet is not none and not @model.followers.has(client) { return }
  scope: Scope = if tablet is some(id) { :safe_fields(@mix_of(id)) } else { :console }
  if @model.onlookers.has(client) {
    expect @hub.watch(client, scope) fails OutOfTurn {}
  } else {
    @hub.watch(client, scope)
    @model.watch(client)
  }
}

fn Bench.see(edit self, client: AnyoneId) {
  number = @model.onlookers.get(client)?.updates else 0
  if @model.onlookers.get(client)?.on_its_way is not none {
    expect @hub.answer_update(client, number - 1) fails OutOfTurn {}
    expect @hub.answer_update(client, number + 1) fails OutOfTurn {}
    @hub.answer_update(client, number)
    @model.see(client)
  }

  expect @hub.answer_update(client, number) fails OutOfTurn {}
}

fn Bench.deliver(edit self, tablet: TabletId) {
  follower = @model.followers.get(tablet) else return
  expect @hub.acknowledge(tablet, follower.syncs + 1) fails session.OutOfTurn {}
  sync = follower.on_its_way else return
  for number, block in sync.blocks { @held[tablet][number] = block }
  @hub.acknowledge(tablet, sync.number)
  @model.acknowledge(tablet)
}

fn Bench.edit_on_tablet(edit self, tablet: TabletId, change: Edit) {
  if not @model.followers.has(tablet) { return }
  place = place_of(change.id)
  was = @model.parameter(place)
  if @model.edit_from_tablet(tablet, place.number, place.field, change.value) {
    @hub.edit_from_tablet(tablet, change)

    // A watcher's fader never moves a field that it shows with the wrong mark, and only moves a
    // recall-safe one from where the console had it.
    edit display = @displays[tablet]
    if @model.onlookers.has(tablet) {
      expect display.word(place).is_safe == was.is_safe
      if was.is_safe { expect display.is_up_to_date(place, was) }
    }

    if display.word(place).is_safe { display.word(place).value = change.value }
  } else {
    expect @hub.edit_from_tablet(tablet, change) fails Refusal.stale
  }
}

fn Bench.shift_on_tablet(edit self, tablet: TabletId, shift: Shift) {
  if not @model.followers.has(tablet) { return }
  reply = {
    @hub.shift_from_tablet(tablet, shift)
    "ok"
  } catch refusal {
    "refused {refusal.name}"
  }

  expect reply == @model.others(tablet, shift.spared, shift.amount)
  if reply != "ok" { return }

  // A tablet works out its levels from those that it displays, and not from the console's.
  for number in 1..block_count {
    edit word = @displays[tablet].word(Place { mix: @mix_of(tablet), number, field: 0 })
    if word.is_safe and number != shift.spared {
      word.value = i16(level_after_others(word.value, shift.amount))
    }
  }
}

fn Bench.take_step(edit self, step: Step) {
  match step {
    :set(engineer, mix, block, field, value) => {
      change = edit_of(@field_at(mix, block, field), value)
      @hub.set(engineer, change)
      @model.set(engineer, place_of(change.id), change.value)
      @displays[engineer].word(place_of(change.id)).value = change.value
    }
    :toggle_safe(engineer, mix, block, field) => {
      id = @field_at(mix, block, field)
      is_safe = not @model.is_safe(place_of(id))
      @hub.mark(engineer, id, is_safe)
      @model.mark(engineer, place_of(id), is_safe)
      @displays[engineer].word(place_of(id)).is_safe = is_safe
    }
    :store => {
      @scene = @hub.desk
      _ = @model.store("scene")
    }
    :recall => {
      @hub.recall(@scene)
      @model.recall("scene")
    }
    :end_round => @end_round()
    :deliver(tablet) => @deliver(tablet)
    :edit_on_tablet(tablet, block, field, value) =>
      @edit_on_tablet(tablet, edit_of(@field_at(tablet % 2, block, field), value))
    :shift_on_tablet(tablet, shift) => @shift_on_tablet(tablet, shift)
    :read_on_tablet(tablet, block, field) => if @model.followers.has(tablet) {
      id = @field_at(tablet % 2, block, field)
      expect @hub.read_for_tablet(tablet, id) == @model.value(place_of(id))
    }
    :drop_out(tablet) => @drop_out(tablet)
    :reconnect(tablet) => @reconnect(tablet)
    :report(tablet) => @report(tablet)
    :watch(client) => @watch(client)
    :see(client) => @see(client)
  }
}

fn expect_agreement(layout: Layout, steps: [Step]) {
  var bench = Bench(layout)
  for step in steps {
    bench.take_step(step)
    expect bench.hub.desk == bench.model.console
    expect bench.hub.sessions.keys().sorted() == bench.model.followers.keys().sorted()
    expect bench.hub.watchers.keys().sorted() == bench.model.onlookers.keys().sorted()
  }

  // Once the changes stop, one more sync and one more update are enough.
  for client in 0..5 { bench.see(client) }
  for tablet in 0..3 {
    if not bench.hub.sessions.has(tablet) { bench.reconnect(tablet) }
    bench.report(tablet)
    bench.deliver(tablet)
  }

  bench.end_round()
  for tablet in 0..3 {
    bench.deliver(tablet)
    for number, block in bench.hub.desk.mixes[bench.mix_of(tablet)].blocks {
      expect bench.held[tablet][number].map(it => view(it)) == view(block)
    }
  }

  for client in 0..5 { bench.see(client) }
  bench.end_round()
  for tablet in 0..3 {
    expect bench.has_answered_everything(tablet) == bench.model.onlookers.has(tablet)
  }

  for client, _ in bench.model.onlookers {
    for place in bench.model.watched_places(client) {
      expect bench.displays[client].is_up_to_date(place, bench.model.parameter(place))
    }
  }
}

test "the hub agrees with a plain model" (layout: Layout, steps: List<Step>) {
  expect_agreement(layout, steps)
}

// ## Long shows
// Drawn lists are mostly short, and a stale edit takes several steps to set up. So each of these
// tests gives the odds of each step, to suit the races that it's after.

// Plays eight shows, on the last and the first mix. `numbers` are the blocks that they use.
fn play_long_shows(
  length: Size,
  numbers: [BlockNumber; 2],
  draw_step: fn(edit random.Rng) -> Step,
  opening: List<Step> = [],
) {
  var rng = random.new(each(0..8))
  steps = opening + List.filled_by(length, _ => draw_step(edit rng))
  expect_agreement(Layout { mixes: [31, 0], numbers }, steps)
}

// Recalls are frequent, so tablets' edits often meet one that they have yet to receive.
fn step_among_recalls(edit rng: random.Rng) -> Step {
  (mix, block, tablet) = (rng.below(2), rng.below(2), rng.below(3))
  (field, value) = (Field.all[rng.below(6)], Value.all[rng.below(3)])
  match rng.below(30) {
    0..=2 => :set(3 + rng.below(2), mix, block, field, value)
    3 => :toggle_safe(3 + rng.below(2), mix, block, field)
    4 => :store
    5..=7 => :recall
    8..=12 => :end_round
    13..=17 => :deliver(tablet)
    18..=24 => :edit_on_tablet(tablet, block, field, value)
    25 => :read_on_tablet(tablet, block, field)
    26 => :reconnect(tablet)
    else => :report(tablet)
  }
}

test "the hub agrees with a plain model through a long show" {
  play_long_shows(500, [0, 64], step_among_recalls)
}

// With only two fields in each block, watchers' edits often meet other people's changes.
fn step_among_watchers(edit rng: random.Rng) -> Step {
  (mix, block, tablet, engineer) = (rng.below(2), rng.below(2), rng.below(3), 3 + rng.below(2))
  (field, value) = (Field.all[rng.below(2)], Value.all[rng.below(3)])
  match rng.below(40) {
    0..=4 => :set(engineer, mix, block, field, value)
    5..=7 => :toggle_safe(engineer, mix, block, field)
    8 => :store
    9 => :recall
    10..=15 => :end_round
    16..=19 => :deliver(tablet)
    20..=26 => :edit_on_tablet(tablet, block, field, value)
    27 => :reconnect(tablet)
    28..=29 => :report(tablet)
    30..=32 => :watch(rng.below(5))
    else => :see(rng.below(5))
  }
}

test "the hub agrees with a plain model through a long show with watchers" {
  play_long_shows(600, [0, 64], step_among_watchers)
}

// Only two inputs' levels change, so a shift often meets a recall, a mark or an unseen move.
fn step_among_shifts(edit rng: random.Rng) -> Step {
  (mix, block, tablet, engineer) = (rng.below(2), rng.below(2), rng.below(3), 3 + rng.below(2))
  value = Value.all[rng.below(3)]
  shift = Shift {
    spared: [1, 2, 64][rng.below(3)],
    amount: [-200, -200, -1, 0, 1, 100][rng.below(6)],
  }

  match rng.below(40) {
    0..=2 => :set(engineer, mix, block, :level, value)
    3..=4 => :toggle_safe(engineer, mix, block, :level)
    5 => :store
    6 => :recall
    7..=12 => :end_round
    13..=16 => :deliver(tablet)
    17 => :edit_on_tablet(tablet, block, :level, value)
    18..=28 => :shift_on_tablet(tablet, shift)
    29 => :reconnect(tablet)
    30..=31 => :report(tablet)
    32..=34 => :watch(rng.below(5))
    else => :see(rng.below(5))
  }
}

test "the hub agrees with a plain model through a long show with shifts" {
  play_long_shows(600, [1, 64], step_among_shifts)
}

// One level is marked, moved and put back many times for each sync that's acknowledged.
fn step_with_slow_syncs(edit rng: random.Rng) -> Step {
  (block, tablet, engineer) = (rng.below(2), 2 * rng.below(2), 3 + rng.below(2))
  value = Value.all[rng.below(2)]
  match rng.below(60) {
    0..=5 => :set(engineer, 0, block, :level, value)
    6..=13 => :toggle_safe(engineer, 0, 0, :level)
    14..=15 => :recall
    16..=33 => :end_round
    34..=38 => :deliver(tablet)
    39..=43 => :edit_on_tablet(tablet, block, :level, value)
    44 => :shift_on_tablet(tablet, Shift { spared: 64, amount: -200 })
    45 => :edit_on_tablet(tablet, 0, :pan, value)
    else => :see(tablet)
  }
}

test "a watching tablet's last word is the console's through a long show with slow syncs" {
  play_long_shows(600, [1, 64], step_with_slow_syncs, opening: [:watch(0), :watch(1), :watch(2)])
}
