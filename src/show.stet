// What's kept on disk, so that the show carries on after a restart.

import server/saved_state
import server/store
import ./desk { Desk, Mix, mix_count, MixIndex }
import ./refusal { Refusal }

const max_scenes = 1000
const max_scene_name_size = 64

pub type SceneName = Text where is_scene_name(it)

pub fn is_scene_name(name: Str) -> Bool {
  1 <= name.size <= max_scene_name_size
    and name.chars.all(c => not c.is_space() and not c.is_unsafe_to_print())
}

pub type Show {
  mixes: store.Table<MixIndex, Mix> = store.Table(max_rows: mix_count),
  scenes: store.Table<SceneName, Desk> = store.Table(max_rows: max_scenes),
}

pub Show is store.Tables

pub Show is saved_state.Stored {
  fn rules(_before: Show, _after: Show, edit _tx: saved_state.Tx) {}
}

pub const database = saved_state.Database<Show>.new()

// ## Scenes

pub type SceneChange = store(SceneName) | delete(SceneName)

pub fn Show.scene(self, name: SceneName) -> Desk {
  @scenes.get(name) else fail Refusal.no_such_scene
}

pub fn Show.scene_names(self) -> List<SceneName> { @scenes.all().keys() }

// Storing replaces any scene of that name with `desk`.
pub fn Show.change_scene(edit self, change: SceneChange, desk: Desk) {
  match change {
    :store(name) => {
      if @scenes.size() >= max_scenes and not @scenes.has(name) { fail Refusal.too_many_scenes }
      @scenes.put(name, desk)
    }
    :delete(name) => {
      if not @scenes.has(name) { fail Refusal.no_such_scene }
      @scenes.remove(name)
    }
  }
}

// ## The live mixes

pub fn Show.desk(self) -> Desk {
  var desk = Desk()
  for index in 0..mix_count {
    if @mixes.get(index) is some(mix) { desk.mixes[index] = mix }
  }

  desk
}

pub fn Show.put_desk(edit self, desk: Desk) {
  for index, mix in desk.mixes {
    if @mixes.get(index) != mix { @mixes.put(index, mix) }
  }
}
