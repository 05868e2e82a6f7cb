// Cancels releases. Each is held back from the moment that the publisher asks, and until its
// cancellation is on disk, however long the disk takes to recover.
part closing

import error
import tasks
import server/rules
import server/saved_state
import ./holds { Holds, unlocked }
import ./plan { Cap }
import ./protocol { Name, Rejection }
import ./state { Closure, database, needs_canceling, State, Status }

const retry_interval = 1s

// After a write has failed, the store refuses changes for up to a second without trying the disk.
const store_recovery_time = 1100ms

// Changes that overlap share a sync, so a slow disk doesn't take its time over each one. Many more
// at once would hold up another release's copies.
const saves_at_once = 200

// The task was canceled before it knew whether the release could be held.
pub data Stopped {}

// Fails with the store's error only if the release is still scheduled, and is now held.
pub fn cancel(name: Name) {
  claim if fails error.Error { Holds.add_cancellation(name) returned true }
  claim if succeeds {
    save(name) returned _ or hold_if_scheduled(name) returned some(:canceled)
  }

  // No other release is touched.
  claim before Holds.add_cancellation(held) { held == name }
  claim before Holds.add_closure(held, _) { held == name }
  claim before State.cancel(_, canceled) { canceled == name }

  is_repeat = Holds.has_cancellation(name)
  try_to_cancel(name) catch error.Error(failure) {
    // A repeat has to succeed if the disk works again, even just after one of our own retries has
    // failed. A first request is answered at once, so as not to delay holding the next release.
    if not is_repeat or tasks.sleep(store_recovery_time) is not :woke { fail failure }
    try_to_cancel(name)
  }
}

fn try_to_cancel(name: Name) {
  _ = hold_if_scheduled(name)
  save(name) catch error.Error(failure) {
    // After a failed sync, the store refuses even a change that has nothing to save. The status is
    // read again, since the release itself may have been saved only just now.
    if not needs_canceling(hold_if_scheduled(name)) { return }

    // A plan whose save was cut off may still turn up. The release then can't be canceled, and a
    // later round would send what this reply promises to hold back.
    if database.state().release(name)?.closes is not none {
      _ = Holds.add_closure(name, :early(Clock.now()))
    }

    fail failure
  }
}

// Returns the saved status. If the release is locked, this waits to see how that ends.
fn hold_if_scheduled(name: Name) -> Status? fails Stopped {
  claim if succeeds { last State.status(_, name) returned result }
  claim before Holds.add_cancellation { last State.status(_, name) returned some(:scheduled) }

  loop {
    status = database.state().status(name)
    if status != :scheduled or Holds.add_cancellation(name) { return status }
    if unlocked.wait() is not :woke { fail Stopped {} }
  }
}

fn save(name: Name) {
  claim if succeeds {
    State.cancel(_, name) returned _ and saved_state.Database.change returned _
  }

  database.change(rules.no_caller(), (state, _) => state.cancel(name))
}

// Saves the cancellations and closures of the held releases, and then lets go of them. Runs until
// it's canceled.
pub fn save_held() {
  claim never uses network except [saved_state.Store]

  while tasks.sleep(retry_interval) is :woke {
    drop_finished_cancellations()
    drop_finished_closures()
    unsaved = Holds.cancellations() + Holds.closures()
    if unsaved.is_empty() { continue }
    _ = tasks.isolated(() => tasks.map(unsaved, max_tasks: saves_at_once, name => {
      save_if_held(name)
      save_closure_if_held(name)
    })) catch e {
      Log.line("can't cancel or close the held releases: {e}")
    }
  }
}

fn save_if_held(name: Name) {
  claim before State.cancel(_, canceled) { Holds.has_cancellation(canceled) returned true }

  if Holds.has_cancellation(name) { save(name) }
}

fn drop_finished_cancellations() {
  // A hold lasts for as long as the saved release could be planned.
  claim before Holds.remove_cancellation(name) {
    last State.status(_, name) returned status and status != :scheduled
  }

  for name in Holds.cancellations() {
    if database.state().status(name) != :scheduled { Holds.remove_cancellation(name) }
  }
}
