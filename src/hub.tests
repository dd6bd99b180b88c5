// Compares the hub with a plain model of the spec, which compares values and knows no digests.
import ./block { Block }
import ./desk { block_count }

// With two blocks, two fields and three values, steps often meet and undo each other.
type Slot = Int where 0 <= it < 2
type Value = i16 where 0 <= it < 3

type Step =
  | set(Slot, Slot, Value)
  | toggle_safe(Slot, Slot)
  | store
  | recall
  | end_round
  | deliver
  | edit_on_tablet(Slot, Slot, Value)
  | reconnect

const fields: [Field; 2] = [:level, :pan]
const tablet = 1
const mix = 5

// What has to match in a block: each field's value, or none if it's recall-safe.
fn view(block: Block) -> List<i16?> {
  Field.all.map(field => if block.is_safe(field) { none } else { some(block.value(field)) })
}

type Model {
  console: List<Block> = [Block(), Block()],
  scene: List<Block> = [Block(), Block()],
  held: List<Block> = [Block(), Block()],  // what the tablet has acknowledged
  on_its_way: (Sync, Int)? = none,         // with the number of recalls that it covers
  recalls: Int = 0,
  recalls_received: Int = 0,
  is_first_sync: Bool = true,
}

fn Model.differs(self, number: Slot) -> Bool { view(@held[number]) != view(@console[number]) }

fn Model.connect(edit self, edit hub: Hub, key: SessionKey) {
  var report: Digests = [digest_of(key, Block()); block_count]
  for number, block in @held { report[number] = digest_of(key, block) }
  hub.leave(tablet)
  hub.join(tablet, key, mix)
  hub.report(tablet, report)
  @on_its_way = none
  @is_first_sync = true
  @recalls_received = -1
}

fn Model.recall(edit self) {
  @recalls += 1
  for number, edit block in @console {
    for at, edit parameter in block.parameters {
      if not parameter.is_safe { parameter.value = @scene[number].parameters[at].value }
    }
  }
}

fn Model.end_round(edit self, edit hub: Hub) {
  syncs = hub.start_syncs()
  is_due = @on_its_way is none and (@is_first_sync or @differs(0) or @differs(1))
  expect syncs.size == if is_due { 1 } else { 0 }
  if syncs.first() is some((_, sync)) {
    for number, block in sync.blocks {
      expect block == if number < 2 and @differs(number) { some(@console[number]) } else { none }
    }

    @on_its_way = (sync, @recalls)
    @is_first_sync = false
  } else if @on_its_way is none {
    @recalls_received = @recalls
  }
}

fn Model.deliver(edit self, edit hub: Hub) {
  (sync, recalls) = @on_its_way.take() else return
  for number in 0..2 {
    if sync.blocks[number] is some(block) { @held[number] = block }
  }

  hub.acknowledge(tablet, sync.number)
  @recalls_received = recalls
}

fn Model.edit_on_tablet(edit self, edit hub: Hub, number: Slot, change: Edit) {
  if @recalls_received < @recalls and @differs(number) {
    expect hub.edit_from_tablet(tablet, number, change) fails Refusal.stale
  } else {
    hub.edit_from_tablet(tablet, number, change)
    @console[number].parameters[Int(change.field)].value = change.value
  }
}

test "the hub agrees with a plain model" (steps: List<Step>) {
  var hub = Hub(Desk()), scene = Desk(), model = Model {}
  model.connect(edit hub, [0; 16])
  for at, step in steps {
    match step {
      :set(number, field, value) => {
        hub.set(mix, number, Edit { field: fields[field], value })
        model.console[number].parameters[field].value = value
      }
      :toggle_safe(number, field) => {
        edit parameter = model.console[number].parameters[field]
        parameter.is_safe = not parameter.is_safe
        hub.mark(mix, number, fields[field], parameter.is_safe)
      }
      :store => {
        scene = hub.desk
        model.scene = model.console
      }
      :recall => {
        hub.recall(scene)
        model.recall()
      }
      :end_round => model.end_round(edit hub)
      :deliver => model.deliver(edit hub)
      :edit_on_tablet(number, field, value) =>
        model.edit_on_tablet(edit hub, number, Edit { field: fields[field], value })
      :reconnect => model.connect(edit hub, [u8.wrap(at); 16])
    }

    expect hub.desk.mixes[mix].blocks[..2] == model.console
  }

  // Once the changes stop, one more sync is enough.
  model.deliver(edit hub)
  model.end_round(edit hub)
  model.deliver(edit hub)
  expect not model.differs(0) and not model.differs(1)
}
