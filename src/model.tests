// A plain model of SPEC.md and NOTES.md, which compares values and knows no digests. It keeps its
// state in the server's records, but calls none of the server's rules.
import ./block { Block, Parameter }
import ./desk { Desk }
import ./tablet { level_after_others, View }

// What has to match in a block: each field's value, or none if it's recall-safe.
pub fn view(block: Block) -> View {
  block.parameters[..].map(it => if it.is_safe { none } else { some(Int(it.value)) })
}

// One field on the console, by the positions of its mix, block and field.
pub data Place { mix: Int, number: Int, field: Int }

pub data ModelSync {
  number: Int,
  blocks: Map<Int, Block>,
  recalls_covered: Int,
  changes_covered: Int,
}

// One tablet's connection.
pub data Follower {
  mix: Int,
  held: Map<Int, View>? = none,  // what it has acknowledged, or none until it has reported
  on_its_way: ModelSync? = none,
  syncs: Int = 0,
  recalls_received: Int = -1,           // It may have missed a recall before it connected.
  changed_at: Map<Place, Int> = Map(),  // the number of someone else's latest change to each field
  changes_received: Int = 0,
  starred: Set<Place> = Set(),   // Its last word on these is a `now` line with a star,
  replaced: Set<Place> = Set(),  // and was on these, until the sync that's on its way.
}

pub data ModelUpdate { number: Int, parameters: Map<Place, Parameter> }

// One connection that watches.
pub data Onlooker {
  mix: Int?,  // none for an engineer
  owed: Set<Place> = Set(),
  on_its_way: ModelUpdate? = none,
  updates: Int = 0,
}

// A stall is only noticed when there's something to save.
pub type ModelDisk = working | stalled(holds: Desk) | overrun

pub data Model {
  console: Desk = Desk(),
  scenes: Map<Text, Desk> = Map(),
  disk: ModelDisk = :working,
  recalls: Int = 0,
  changes: Int = 0,
  followers: Map<Int, Follower> = Map(),
  onlookers: Map<Int, Onlooker> = Map(),
}

pub fn Model.parameter(self, place: Place) -> Parameter {
  @console.mixes[place.mix].blocks[place.number].parameters[place.field]
}

pub fn Model.value(self, place: Place) -> i16 {
  @console.mixes[place.mix].blocks[place.number].parameters[place.field].value
}

pub fn Model.is_safe(self, place: Place) -> Bool {
  @console.mixes[place.mix].blocks[place.number].parameters[place.field].is_safe
}

pub fn Model.set(edit self, author: Int, place: Place, value: i16) {
  if @value(place) == value { return }
  @console.mixes[place.mix].blocks[place.number].parameters[place.field].value = value
  @note_change(place, author)
}

pub fn Model.mark(edit self, author: Int, place: Place, is_safe: Bool) {
  if @is_safe(place) == is_safe { return }
  @console.mixes[place.mix].blocks[place.number].parameters[place.field].is_safe = is_safe
  @note_change(place, author)
}

// Returns the reply. A stall never ends here.
pub fn Model.store(edit self, name: Str) -> Text {
  if @disk is :overrun { return "refused cannot_save" }
  if @disk is :stalled(_) {
    @disk = :overrun
    return "unconfirmed"
  }

  @scenes[name] = @console
  "ok"
}

pub fn Model.recall(edit self, name: Str) {
  @recalls += 1
  scene = @scenes[name]
  var moved = List<Place>()
  for index, edit mix in @console.mixes {
    for number, edit block in mix.blocks {
      stored = scene.mixes[index].blocks[number]
      for field, edit parameter in block.parameters {
        if parameter.is_safe or parameter.value == stored.parameters[field].value { continue }
        parameter.value = stored.parameters[field].value
        moved.push(Place { mix: index, number, field })
      }
    }
  }

  for place in moved { @note_change(place, none) }
}

fn Model.note_change(edit self, place: Place, author: Int?) {
  @changes += 1
  for tablet, edit follower in @followers {
    if author != tablet { follower.changed_at[place] = @changes }
  }

  @owe(place, author)
}

fn Follower.lacks(self, console: Desk, number: Int) -> Bool {
  held = @held else return true
  held.get(number) != view(console.mixes[@mix].blocks[number])
}

// What the tablet may be showing for a block, since nobody knows how much of a sync has reached it.
fn Follower.possible_views(self, number: Int) -> List<View?> {
  var views: List<View?> = [@held?.get(number)]
  if @on_its_way?.blocks.get(number) is some(block) { views.push(view(block)) }
  views
}

fn Model.is_stale(self, tablet: Int, place: Place) -> Bool {
  follower = @followers[tablet]
  current = view(@console.mixes[place.mix].blocks[place.number])
  may_be_behind = follower.possible_views(place.number).any(it => it != current)
  if follower.recalls_received < @recalls and may_be_behind { return true }
  if not @is_safe(place) {
    told = @onlookers.get(tablet)?.on_its_way?.parameters.get(place)
    return (follower.changed_at.get(place) is some(change) and change > follower.changes_received)
      or follower.starred.has(place)
      or follower.replaced.has(place)
      or told?.is_safe == false
  }

  @onlookers.get(tablet) is some(onlooker)
    and (onlooker.owed.has(place) or onlooker.on_its_way?.parameters.get(place) is not none)
}

// Returns false if the edit is refused as stale.
pub fn Model.edit_from_tablet(edit self, tablet: Int, number: Int, field: Int, value: i16) -> Bool {
  place = Place { mix: @followers[tablet].mix, number, field }
  if @is_stale(tablet, place) { return false }
  @set(tablet, place, value)
  true
}

// Returns the reply.
pub fn Model.others(edit self, tablet: Int, named: Int, amount: Int) -> Text {
  var levels = Map<Place, Int>()
  for number in 1..=64 {
    place = Place { mix: @followers[tablet].mix, number, field: 0 }
    was = Int(@value(place))
    level = if number == named { was } else { level_after_others(was, amount) }
    if level != was { levels[place] = level }
  }

  if levels.any((_, level) => level > 100) { return "refused bad_value" }
  if levels.any((place, _) => @is_stale(tablet, place)) { return "refused stale" }
  for place, level in levels { @set(tablet, place, i16(level)) }
  "ok"
}

pub fn Model.acknowledge(edit self, tablet: Int) {
  edit follower = @followers[tablet]
  sync = follower.on_its_way.take() else panic("no sync is on its way")
  edit held = follower.held else panic("a sync only follows a report")
  for number, block in sync.blocks { held[number] = view(block) }
  follower.recalls_received = sync.recalls_covered
  follower.changes_received = sync.changes_covered
  follower.replaced = Set()
}

// Returns the sync that each tablet is sent.
pub fn Model.end_round(edit self) -> Map<Int, ModelSync> {
  if @disk is :stalled(saved) and saved != @console { @disk = :overrun }

  var syncs = Map<Int, ModelSync>()
  for tablet, edit follower in @followers {
    if follower.held is none or follower.on_its_way is not none { continue }
    var blocks = Map<Int, Block>()
    for number, block in @console.mixes[follower.mix].blocks {
      if follower.lacks(@console, number) { blocks[number] = block }
    }

    if blocks.is_empty() and follower.syncs > 0 {
      follower.recalls_received = @recalls
      follower.changes_received = @changes
    } else {
      follower.syncs += 1
      syncs[tablet] = ModelSync {
        number: follower.syncs,
        blocks,
        recalls_covered: @recalls,
        changes_covered: @changes,
      }

      follower.on_its_way = syncs[tablet]
      follower.replaced = Set.of(follower.starred.keys().filter(place => blocks.has(place.number)))
      follower.starred = follower.starred.difference(follower.replaced)
    }
  }

  syncs
}

// ## Watching

pub fn Model.watches(self, client: Int, place: Place) -> Bool {
  mix = @onlookers[client].mix else return true
  place.mix == mix and @is_safe(place)
}

pub fn Model.watched_places(self, client: Int) -> List<Place> {
  var places = List<Place>()
  for mix in 0..32 {
    for number in 0..65 {
      for field in 0..6 { places.push(Place { mix, number, field }) }
    }
  }

  places.filter(place => @watches(client, place))
}

pub fn Model.watch(edit self, client: Int) {
  @onlookers[client] = Onlooker { mix: @followers.get(client)?.mix }
  @onlookers[client].owed = Set.of(@watched_places(client))
}

fn Model.owe(edit self, place: Place, author: Int?) {
  for client in @onlookers.keys() {
    if author != client and @watches(client, place) { @onlookers[client].owed.add(place) }
  }
}

// The unmarked fields that a tablet still shows with a star, in blocks that it won't be sent.
fn Model.left_wrong(self, client: Int) -> List<Place> {
  follower = @followers.get(client) else return []
  follower.starred.keys().filter(place => {
    current = view(@console.mixes[place.mix].blocks[place.number])
    not @is_safe(place) and follower.possible_views(place.number).reversed()[0] == current
  })
}

// Returns the update that the watcher is sent, if any.
pub fn Model.make_update(edit self, client: Int) -> ModelUpdate? {
  if @onlookers[client].on_its_way is not none { return none }
  owed = @onlookers[client].owed.keys().filter(place => @watches(client, place))
  places = (owed + @left_wrong(client)).sorted_by(place => (place.mix, place.number, place.field))
  parameters = Map.of(places, place => (place, @parameter(place)))
  if edit @followers.get(client) is some(follower) {
    for place, parameter in parameters {
      if parameter.is_safe {
        follower.starred.add(place)
      } else {
        follower.starred.swap_remove(place)
      }
    }
  }

  edit onlooker = @onlookers[client]
  onlooker.owed = Set()
  if places.is_empty() and onlooker.updates > 0 { return none }
  onlooker.updates += 1
  onlooker.on_its_way = ModelUpdate { number: onlooker.updates, parameters }
  onlooker.on_its_way
}

pub fn Model.see(edit self, client: Int) { @onlookers[client].on_its_way = none }

pub fn Model.disconnect(edit self, client: Int) {
  _ = @followers.swap_remove(client)
  _ = @onlookers.swap_remove(client)
}
