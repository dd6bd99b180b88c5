// Takes the same steps on the hub and on a plain model of the spec, and compares them after each.
import random
import ./model { Follower, Model, Place, view }

// With few mixes, blocks and values, steps often meet and undo each other.
type Slot = Int where 0 <= it < 2
type Value = lowest | zero | highest
type TabletId = Int where 0 <= it < 3

type Step =
  | set(mix: Slot, block: Slot, Field, Value)
  | toggle_safe(mix: Slot, block: Slot, Field)
  | store
  | recall
  | end_round
  | deliver(TabletId)
  | edit_on_tablet(TabletId, block: Slot, Field, Value)
  | read_on_tablet(TabletId, block: Slot, Field)
  | drop_out(TabletId)
  | reconnect(TabletId)
  | report(TabletId)

// The mixes and blocks that the slots stand for. Tablets 0 and 2 share the first mix.
data Layout { mixes: [MixIndex; 2], numbers: [BlockNumber; 2] }

type Bench {
  layout: Layout,
  hub: Hub = Hub(Desk()),
  scene: Desk = Desk(),
  model: Model = Model {},
  held: [[Block?; block_count]; 3] = [[Block(); block_count]; 3],  // what each tablet really has
  connections: u8 = 0,
}

fn Bench.new(layout: Layout) -> Bench {
  var bench = Bench { layout }
  _ = bench.model.store("scene")
  bench.held[2] = [none; block_count]
  for tablet in 0..3 {
    bench.reconnect(tablet)
    bench.report(tablet)
  }

  bench
}

fn Bench.mix_of(self, tablet: TabletId) -> MixIndex { @layout.mixes[tablet % 2] }

fn edit_of(field: Field, value: Value) -> Edit {
  Edit {
    field,
    value: match value {
      :lowest => field.lowest
      :zero => 0
      :highest => field.highest
    },
  }
}

fn Bench.drop_out(edit self, tablet: TabletId) {
  @hub.leave(tablet)
  _ = @model.followers.swap_remove(tablet)
}

fn Bench.reconnect(edit self, tablet: TabletId) {
  @drop_out(tablet)
  @connections = @connections +% 1
  @hub.join(tablet, [@connections; 16], @mix_of(tablet))
  @model.followers[tablet] = Follower { mix: @mix_of(tablet) }
}

fn Bench.report(edit self, tablet: TabletId) {
  edit follower = @model.followers.get(tablet) else return
  var digests: Digests = [none; block_count], views = Map<Int, List<Int?>>()
  for number in 0..block_count {
    block = @held[tablet][number] else continue
    digests[number] = digest_of(@hub.sessions[tablet].key, block)
    views[number] = view(block)
  }

  if follower.held is none {
    @hub.report(tablet, digests)
    follower.held = views
  } else {
    expect @hub.report(tablet, digests) fails session.OutOfTurn {}
  }
}

fn Bench.end_round(edit self) {
  expected = @model.end_round()
  syncs = @hub.start_syncs()
  expect syncs.map(it => it.0).sorted() == expected.keys().sorted()
  for (tablet, sync) in syncs {
    expect sync.number == expected[tablet].number
    for number, block in sync.blocks { expect block == expected[tablet].blocks.get(number) }
  }
}

fn Bench.deliver(edit self, tablet: TabletId) {
  follower = @model.followers.get(tablet) else return
  expect @hub.acknowledge(tablet, follower.syncs + 1) fails session.OutOfTurn {}
  sync = follower.on_its_way else return
  for number, block in sync.blocks { @held[tablet][number] = block }
  @hub.acknowledge(tablet, sync.number)
  @model.acknowledge(tablet)
}

fn Bench.edit_on_tablet(edit self, tablet: TabletId, number: BlockNumber, change: Edit) {
  if not @model.followers.has(tablet) { return }
  if @model.edit_from_tablet(tablet, number, Int(change.field), change.value) {
    @hub.edit_from_tablet(tablet, number, change)
  } else {
    expect @hub.edit_from_tablet(tablet, number, change) fails Refusal.stale
  }
}

fn Bench.take_step(edit self, step: Step) {
  Layout { mixes, numbers } = @layout
  match step {
    :set(mix, block, field, value) => {
      change = edit_of(field, value)
      @hub.set(mixes[mix], numbers[block], change)
      @model.set(Place { mix: mixes[mix], number: numbers[block], field: Int(field) }, change.value)
    }
    :toggle_safe(mix, block, field) => {
      place = Place { mix: mixes[mix], number: numbers[block], field: Int(field) }
      is_safe = not @model.is_safe(place)
      @hub.mark(mixes[mix], numbers[block], field, is_safe)
      @model.mark(place, is_safe)
    }
    :store => {
      @scene = @hub.desk
      _ = @model.store("scene")
    }
    :recall => {
      @hub.recall(@scene)
      @model.recall("scene")
    }
    :end_round => @end_round()
    :deliver(tablet) => @deliver(tablet)
    :edit_on_tablet(tablet, block, field, value) =>
      @edit_on_tablet(tablet, numbers[block], edit_of(field, value))
    :read_on_tablet(tablet, block, field) => if @model.followers.has(tablet) {
      place = Place { mix: @mix_of(tablet), number: numbers[block], field: Int(field) }
      expect @hub.read_for_tablet(tablet, numbers[block], field) == @model.value(place)
    }
    :drop_out(tablet) => @drop_out(tablet)
    :reconnect(tablet) => @reconnect(tablet)
    :report(tablet) => @report(tablet)
  }
}

fn expect_agreement(layout: Layout, steps: [Step]) {
  var bench = Bench(layout)
  for step in steps {
    bench.take_step(step)
    expect bench.hub.desk == bench.model.console
    expect bench.hub.sessions.keys().sorted() == bench.model.followers.keys().sorted()
  }

  // Once the changes stop, one more sync is enough.
  for tablet in 0..3 {
    if not bench.hub.sessions.has(tablet) { bench.reconnect(tablet) }
    bench.report(tablet)
    bench.deliver(tablet)
  }

  bench.end_round()
  for tablet in 0..3 {
    bench.deliver(tablet)
    for number, block in bench.hub.desk.mixes[bench.mix_of(tablet)].blocks {
      expect bench.held[tablet][number].map(it => view(it)) == view(block)
    }
  }
}

test "the hub agrees with a plain model" (layout: Layout, steps: List<Step>) {
  expect_agreement(layout, steps)
}

// Drawn lists are mostly short, and a stale edit takes several steps to set up.
test "the hub agrees with a plain model through a long show" {
  var rng = random.new(each(0..8)), steps = List<Step>()
  for _ in 0..500 {
    (mix, block, tablet) = (rng.below(2), rng.below(2), rng.below(3))
    (field, value) = (Field.all[rng.below(6)], Value.all[rng.below(3)])
    steps.push(match rng.below(30) {
      0..=2 => :set(mix, block, field, value)
      3 => :toggle_safe(mix, block, field)
      4 => :store
      5..=7 => :recall
      8..=12 => :end_round
      13..=17 => :deliver(tablet)
      18..=24 => :edit_on_tablet(tablet, block, field, value)
      25 => :read_on_tablet(tablet, block, field)
      26 => :reconnect(tablet)
      else => :report(tablet)
    })
  }

  expect_agreement(Layout { mixes: [31, 0], numbers: [0, 64] }, steps)
}
