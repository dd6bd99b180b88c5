// Makes the saves that the event loop asks for. It runs on a core of its own, because the store
// makes calls that block their core for as long as the disk takes.

import error
import queue
import server/rules
import server/saved_state
import ./desk { Desk }
import ./refusal { Refusal }
import ./show { database, SceneChange, Show }

// `desk` is saved as the live mixes if `has_new_mixes` is set.
pub data Job { desk: Desk, has_new_mixes: Bool, scene_change: SceneChange? = none }

pub type SceneOutcome = saved | refused(Refusal) | unconfirmed

pub data Report {
  show: Frozen<Show>,  // what's now on disk
  mixes_failure: error.Error? = none,
  scene_outcome: SceneOutcome? = none,
}

pub locked port Jobs = queue.Queue<Job> { handle }
pub locked port Reports = queue.Queue<Report> { handle }

pub fn jobs(take request: queue.Request<Job>) -> queue.Response<Job> { Jobs.handle(request) }

pub fn reports(take request: queue.Request<Report>) -> queue.Response<Report> {
  Reports.handle(request)
}

// Carries out jobs until their queue is closed, and then closes the store.
pub fn run() {
  // The store does nothing between jobs, or a save could have to wait for that too. So it runs
  // without `database.upkeep`, which erases old rows on a schedule and takes ten flushes over it.
  // The saves themselves still keep the journal from growing.
  claim never uses saved_state.Store except [carry_out, saved_state.Database.close]

  while queue.pop(jobs) is :ok(job) { _ = queue.put(reports, carry_out(job)) }
  database.close() catch e { Log.line("couldn't close the store: {e}") }

  queue.close(reports)
}

// Tells `run` to end, and waits until it has, or until the caller's deadline.
pub fn stop() {
  queue.close(jobs)
  while queue.pop(reports) is :ok(_) {}
}

pub fn carry_out(job: Job) -> Report {
  change = job.scene_change else return save_mixes(job)

  // One change holds both if it can, so that nobody waits for a second flush.
  var outcome = save_scene(change, job.desk, job.has_new_mixes)
  if outcome is :saved or not job.has_new_mixes {
    return Report { show: database.state(), scene_outcome: outcome }
  }

  // A disk that's nearly full may still take one without the other.
  if outcome is :refused(:cannot_save) { outcome = save_scene(change, job.desk, false) }
  Report { ..save_mixes(job), scene_outcome: outcome }
}

fn save_mixes(job: Job) -> Report {
  database.change(rules.no_caller(), (show, _) => show.put_desk(job.desk)) catch e {
    return Report { show: database.state(), mixes_failure: e }
  }

  Report { show: database.state() }
}

fn save_scene(change: SceneChange, desk: Desk, with_mixes: Bool) -> SceneOutcome {
  database.change(rules.no_caller(), (show, _) => {
    show.change_scene(change, desk)
    if with_mixes { show.put_desk(desk) }
  }) catch e {
    match e {
      Refusal(refusal) => return :refused(refusal)
      error.Error(failure) => {
        Log.line("couldn't save the scenes: {failure}")
        return if failure.had_no_effect() { :refused(:cannot_save) } else { :unconfirmed }
      }
    }
  }

  :saved
}
