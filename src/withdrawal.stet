// The two ways for a publisher to withdraw a release: canceling it before its first round, and
// closing its window afterwards. Either way, it's held from the moment that the publisher asks, and
// until the change is on disk, however long the disk takes to recover.
part cancellation, closing

import error
import tasks
import server/rules
import server/saved_state
import ./holds { Holds, unlocked }
import ./plan { Cap }
import ./protocol { Name, Rejection }
import ./state { Closure, database, needs_canceling, State, Status }

const retry_interval = 1s

// After a write has failed, the store refuses changes for up to a second without trying the disk.
const store_recovery_time = 1100ms

// Changes that overlap share a sync, so a slow disk doesn't take its time over each one. Many more
// at once would hold up another release's copies.
const saves_at_once = 200

// The task was canceled before it knew whether the release could be held.
pub data Stopped {}

// A repeated request has to succeed if the disk works again, even just after one of our own retries
// has failed. A first one is answered at once, so as not to delay holding the next release.
fn retry_if(is_repeat: Bool, attempt: fn() fails error.Error | Rejection | Stopped) {
  attempt() catch error.Error(failure) {
    if not is_repeat or tasks.sleep(store_recovery_time) is not :woke { fail failure }
    attempt()
  }
}

// Saves the cancellations and closures of the held releases, and then lets go of them. Runs until
// it's canceled.
pub fn save_held() {
  claim never uses network except [saved_state.Store]

  while tasks.sleep(retry_interval) is :woke {
    drop_finished_cancellations()
    drop_finished_closures()
    unsaved = Holds.cancellations() + Holds.closures()
    if unsaved.is_empty() { continue }
    _ = tasks.isolated(() => tasks.map(unsaved, max_tasks: saves_at_once, name => {
      save_cancellation_if_held(name)
      save_closure_if_held(name)
    })) catch e {
      Log.line("can't cancel or close the held releases: {e}")
    }
  }
}
