// The event loop's side of saving: when to ask the saver for a save, and how long to wait for it.
// A disk that fails or stalls mustn't stop the mixing, so the desk then carries on in memory.

import queue
import tasks
import ./desk { Desk }
import ./saver { Job, jobs, Report, reports, SceneOutcome }
import ./show { SceneChange, Show }

const max_wait = 500ms
const retry_interval = 1s

// Only one save is under way at a time, so a late one can't undo a later one.
type LastSave =
  | saved(Desk)
  | under_way(Desk, since: MonotonicTime)
  | failed(retry_at: MonotonicTime)

// Saves are `behind` from when one overruns, and nobody waits for those. While edits keep coming
// they would never catch up that way, so once one ends in time they're `recovering`, and are waited
// for again.
type Health = working | failing | behind | recovering

pub type Autosave {
  pub readonly show: Frozen<Show>,  // what's on disk, as of the latest save that has ended
  last_save: LastSave,
  health: Health = :working,
}

pub fn Autosave.new(take show: Frozen<Show>) -> Autosave {
  Autosave { last_save: :saved(show.desk()), show }
}

// Returns once there may be something for `catch_up` or `save_if_due` to do.
pub fn Autosave.wait_for_work(self) {
  match @last_save {
    :saved(_) => _ = tasks.sleep(forever)
    :under_way(_, _) => _ = queue.wait_for_item(reports)
    :failed(retry_at) => _ = tasks.sleep(retry_at - Clock.monotonic())
  }
}

// Keeps the saves going while they're behind, and never waits.
pub fn Autosave.catch_up(edit self, desk: Desk) {
  if @health is not :behind { return }
  if queue.try_pop(reports) is :ok(report) { @finish(report, desk) }
  if @health is :behind and @is_due(desk) { @begin(desk, none) }
}

// Returns whether it waited for a save.
pub fn Autosave.save_if_due(edit self, desk: Desk) -> Bool {
  if @health is :behind or not @is_due(desk) { return false }
  _ = @save(desk, none)
  true
}

// The same save covers any changes to the desk.
pub fn Autosave.change_scene(edit self, change: SceneChange, desk: Desk) -> SceneOutcome {
  if @health is :behind { return :refused(:cannot_save) }
  report = @save(desk, change) else return :unconfirmed
  report.scene_outcome else panic("a job with a scene change has an outcome for it")
}

// For a shutdown. Keeps trying until everything is saved, or returns false at the caller's
// deadline.
pub fn Autosave.save_all(edit self, desk: Desk) -> Bool {
  while not @has_saved(desk) {
    if @last_save is not :under_way(_, _) { @begin(desk, none) }
    :ok(report) = queue.pop(reports) else return false
    @finish(report, desk)
    if @last_save is :failed(_) and tasks.sleep(retry_interval) is not :woke { return false }
  }

  true
}

fn Autosave.has_saved(self, desk: Desk) -> Bool { @last_save is :saved(saved) and saved == desk }

fn Autosave.is_due(self, desk: Desk) -> Bool {
  match @last_save {
    :saved(saved) => saved != desk
    :under_way(_, _) => false
    :failed(retry_at) => retry_at <= Clock.monotonic()
  }
}

// Returns none if the save overruns, and it then goes on in the background.
fn Autosave.save(edit self, desk: Desk, scene_change: SceneChange?) -> Report? {
  @begin(desk, scene_change)
  :ok(report) = tasks.limit_waits(max_wait, () => queue.pop(reports)) else {
    if @health is not :recovering {
      Log.line("the mixes aren't being saved: the disk has taken over {max_wait}")
    }

    @health = :behind
    return none
  }

  @finish(report, desk)
  report
}

fn Autosave.begin(edit self, desk: Desk, scene_change: SceneChange?) {
  job = Job { desk, has_new_mixes: not @has_saved(desk), scene_change }
  if not queue.try_put(jobs, job) { panic("the saver has finished its last job") }
  @last_save = :under_way(desk, Clock.monotonic())
}

fn Autosave.finish(edit self, report: Report, desk: Desk) {
  :under_way(saved, since) = @last_save else panic("each report is for the save that's under way")
  @show = report.show
  if report.mixes_failure is some(failure) {
    @last_save = :failed(Clock.monotonic() + retry_interval)
    if @health is :working {
      Log.line("the mixes aren't being saved: {failure}")
      @health = :failing
    }
  } else {
    @last_save = :saved(saved)
    if @health is not :working and @has_saved(desk) {
      Log.line("the mixes are being saved again")
      @health = :working
    } else if @health is :behind and Clock.monotonic() - since < max_wait {
      @health = :recovering
    }
  }
}
