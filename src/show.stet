// What's kept on disk, so that the show carries on after a restart.

import tasks
import server/rules
import server/saved_state
import server/store
import ./desk { Desk, Mix, mix_count, MixIndex }

const retry_interval = 1s

pub type Show { mixes: store.Table<MixIndex, Mix> = store.Table(max_rows: mix_count) }

pub Show is store.Tables

pub Show is saved_state.Stored {
  fn rules(_before: Show, _after: Show, edit _tx: saved_state.Tx) {}
}

pub const database = saved_state.Database<Show>.new()

pub fn saved_desk() -> Desk {
  show = database.state()
  var desk = Desk()
  for index in 0..mix_count {
    if show.mixes.get(index) is some(mix) { desk.mixes[index] = mix }
  }

  desk
}

fn Show.put_desk(edit self, desk: Desk) {
  for index, mix in desk.mixes {
    if @mixes.get(index) != mix { @mixes.put(index, mix) }
  }
}

// Keeps the disk up to date with the live desk. A disk that fails mustn't stop the mixing, so the
// desk then carries on in memory, and the save is tried again.
pub type Autosave = saved(Desk) | failed(retry_at: MonotonicTime)

pub fn Autosave.time_until_retry(self) -> Duration {
  match self {
    :saved(_) => forever
    :failed(retry_at) => retry_at - Clock.monotonic()
  }
}

pub fn Autosave.save_if_due(edit self, desk: Desk) {
  if @time_until_retry() <= 0s or self is :saved(saved) and saved != desk { @save(desk) }
}

pub fn Autosave.save(edit self, desk: Desk) {
  was_failing = self is :failed(_)
  database.change(rules.no_caller(), (show, _) => show.put_desk(desk)) catch e {
    if not was_failing { Log.line("the mixes aren't being saved: {e}") }
    self = :failed(Clock.monotonic() + retry_interval)
    return
  }

  if was_failing { Log.line("the mixes are being saved again") }
  self = :saved(desk)
}
