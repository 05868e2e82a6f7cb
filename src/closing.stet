// Closes windows early.
part of withdrawal

// Fails with the store's error only if the release is now held.
pub fn close(name: Name, cap: Cap) {
  claim if fails error.Error { Holds.add_closure(name) returned some(_) }

  // It succeeds only if the release is saved as one that can have no more rounds, or if its closing
  // time has come and it's held until that's saved.
  claim if succeeds {
    save_closure(name) returned _
      or any State.release(_, asked) returned found {
        asked == name
          and found is some(release)
          and (release.is_over()
            or (Holds.add_closure(name) returned some(:too_late)
              and release.closes is some(closes)
              and any Clock.now() returned now { now >= closes }))
      }
  }

  // No other release is touched.
  claim before Holds.add_closure(held, _) { held == name }
  claim before State.close(_, closed, _) { closed == name }

  retry_if(is_repeat: Holds.closure(name) is not none, () => try_to_close(name, cap))
}

fn try_to_close(name: Name, cap: Cap) {
  closure = hold_if_open(name, cap) else return
  save_closure(name, closure) catch error.Error(failure) {
    release = database.state().release(name) else panic("a release is never removed")
    if release.stage() is :over { return }  // Another task has saved it just now.

    // A restart would forget it, which is harmless only if it stopped no round and the window is
    // over.
    has_run_out = release.closes is some(closes) and Clock.now() >= closes
    if closure is :early(_) or not has_run_out { fail failure }
  }
}

// Returns the closure to save, which is the first that was asked for, or none if there's nothing to
// close. If the release is locked, this waits for its round's plan to be saved.
fn hold_if_open(name: Name, cap: Cap) -> Closure? {
  loop {
    release = database.state().release(name) else fail Rejection.missing
    if release.stage() is :scheduled { fail Rejection.early }
    if release.stage() is :over { return none }
    if Holds.add_closure(name, release.closure_at(cap, Clock.now())) is some(held) { return held }
    if unlocked.wait() is not :woke { fail Stopped {} }
  }
}

fn save_closure(name: Name, closure: Closure) {
  claim if succeeds {
    State.close(_, name) returned _ and saved_state.Database.change returned _
  }

  database.change(rules.no_caller(), (state, _) => state.close(name, closure))
}

fn save_closure_if_held(name: Name) {
  claim before State.close(_, closed, closure) { Holds.closure(closed) returned some(closure) }

  closure = Holds.closure(name) else return
  if database.state().release(name)?.stage() is some(:first_round | :standing) {
    save_closure(name, closure)
  }
}

fn drop_finished_closures() {
  // A hold lasts for as long as the saved release could have a round.
  claim before Holds.remove_closure(name) {
    last State.release(_, name) returned some(release) and release.is_over()
  }

  for name in Holds.closures() {
    if database.state().release(name)?.stage() == :over { Holds.remove_closure(name) }
  }
}
