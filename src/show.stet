// What's kept on disk, so that the show carries on after a restart.

import tasks
import server/rules
import server/saved_state
import server/store
import ./desk { Desk, Mix, mix_count, MixIndex }
import ./refusal { Refusal }

const max_scenes = 1000
const max_scene_name_size = 64
const retry_interval = 1s

pub type SceneName = Text where is_scene_name(it)

pub fn is_scene_name(name: Str) -> Bool {
  1 <= name.size <= max_scene_name_size
    and name.chars.all(c => not c.is_space() and not c.is_unsafe_to_print())
}

pub type Show {
  mixes: store.Table<MixIndex, Mix> = store.Table(max_rows: mix_count),
  scenes: store.Table<SceneName, Desk> = store.Table(max_rows: max_scenes),
}

pub Show is store.Tables

pub Show is saved_state.Stored {
  fn rules(_before: Show, _after: Show, edit _tx: saved_state.Tx) {}
}

pub const database = saved_state.Database<Show>.new()

// ## Scenes

pub fn scene(name: SceneName) -> Desk {
  database.state().scenes.get(name) else fail Refusal.no_such_scene
}

pub fn scene_names() -> List<SceneName> { database.state().scenes.all().keys() }

// Replaces any scene of that name.
pub fn store_scene(name: SceneName, desk: Desk) {
  database.change(rules.no_caller(), (show, _) => {
    if show.scenes.size() >= max_scenes and not show.scenes.has(name) {
      fail Refusal.too_many_scenes
    }

    show.scenes.put(name, desk)
  })
}

pub fn delete_scene(name: SceneName) {
  database.change(rules.no_caller(), (show, _) => {
    if not show.scenes.has(name) { fail Refusal.no_such_scene }
    show.scenes.remove(name)
  })
}

// ## The live mixes

pub fn saved_desk() -> Desk {
  show = database.state()
  var desk = Desk()
  for index in 0..mix_count {
    if show.mixes.get(index) is some(mix) { desk.mixes[index] = mix }
  }

  desk
}

fn Show.put_desk(edit self, desk: Desk) {
  for index, mix in desk.mixes {
    if @mixes.get(index) != mix { @mixes.put(index, mix) }
  }
}

// Keeps the disk up to date with the live desk. A disk that fails mustn't stop the mixing, so the
// desk then carries on in memory, and the save is tried again.
pub type Autosave = saved(Desk) | failed(retry_at: MonotonicTime)

pub fn Autosave.time_until_retry(self) -> Duration {
  match self {
    :saved(_) => forever
    :failed(retry_at) => retry_at - Clock.monotonic()
  }
}

pub fn Autosave.save_if_due(edit self, desk: Desk) {
  if @time_until_retry() <= 0s or self is :saved(saved) and saved != desk { @save(desk) }
}

pub fn Autosave.save(edit self, desk: Desk) {
  was_failing = self is :failed(_)
  database.change(rules.no_caller(), (show, _) => show.put_desk(desk)) catch e {
    if not was_failing { Log.line("the mixes aren't being saved: {e}") }
    self = :failed(Clock.monotonic() + retry_interval)
    return
  }

  if was_failing { Log.line("the mixes are being saved again") }
  self = :saved(desk)
}
