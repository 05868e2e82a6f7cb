// Cancels releases that are still scheduled.
part of withdrawal

// Fails with the store's error only if the release is still scheduled, and is now held.
pub fn cancel(name: Name) {
  claim if fails error.Error { Holds.add_cancellation(name) returned true }
  claim if succeeds {
    save_cancellation(name) returned _ or hold_if_scheduled(name) returned some(:canceled)
  }

  // No other release is touched.
  claim before Holds.add_cancellation(held) { held == name }
  claim before Holds.add_closure(held, _) { held == name }
  claim before State.cancel(_, canceled) { canceled == name }

  retry_if(is_repeat: Holds.has_cancellation(name), () => try_to_cancel(name))
}

fn try_to_cancel(name: Name) {
  _ = hold_if_scheduled(name)
  save_cancellation(name) catch error.Error(failure) {
    // After a failed sync, the store refuses even a change that has nothing to save. The status is
    // read again, since the release itself may have been saved only just now.
    if not needs_canceling(hold_if_scheduled(name)) { return }

    // A plan whose save was cut off may still turn up. The release then can't be canceled, and a
    // later round would send what this reply promises to hold back.
    if database.state().release(name)?.closes is not none {
      _ = Holds.add_closure(name, :early(Clock.now()))
    }

    fail failure
  }
}

// Returns the saved status. If the release is locked, this waits to see how that ends.
fn hold_if_scheduled(name: Name) -> Status? fails Stopped {
  claim if succeeds { last State.status(_, name) returned result }
  claim before Holds.add_cancellation { last State.status(_, name) returned some(:scheduled) }

  loop {
    status = database.state().status(name)
    if status != :scheduled or Holds.add_cancellation(name) { return status }
    if unlocked.wait() is not :woke { fail Stopped {} }
  }
}

fn save_cancellation(name: Name) {
  claim if succeeds {
    State.cancel(_, name) returned _ and saved_state.Database.change returned _
  }

  database.change(rules.no_caller(), (state, _) => state.cancel(name))
}

fn save_cancellation_if_held(name: Name) {
  claim before State.cancel(_, canceled) { Holds.has_cancellation(canceled) returned true }

  if Holds.has_cancellation(name) { save_cancellation(name) }
}

fn drop_finished_cancellations() {
  // A hold lasts for as long as the saved release could be planned.
  claim before Holds.remove_cancellation(name) {
    last State.status(_, name) returned status and status != :scheduled
  }

  for name in Holds.cancellations() {
    if database.state().status(name) != :scheduled { Holds.remove_cancellation(name) }
  }
}
