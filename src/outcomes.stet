// Saves how each round ended. That has already happened, so a failure never makes this give up. If
// the disk fails, `save` tries again. If the release's record can't be read, other rounds mustn't
// wait for it, so the ending is kept in `Damage`, and `recheck_damaged` saves it later.
import tasks
import server/rules
import server/saved_state
import ./damage { Damage, Ending }
import ./protocol { Name }
import ./state { database, Outcome }

const retry_interval = 1s

// A round with no outcome was interrupted. Returns once it's saved or put off, or the broker stops.
pub fn save(name: Name, outcome: Outcome?) {
  loop {
    try_to_save(name, outcome) catch e {
      Log.line("can't save the outcome of {name}: {e}")
      if not damage.is_readable(name) { return Damage.put_off(name, Ending { outcome }) }
      if tasks.sleep(retry_interval) is :woke { continue }
    }

    return
  }
}

// Lets each damaged release go on, once its record can be read again and any ending that was put
// off is saved. Runs until it's canceled.
pub fn recheck_damaged() {
  claim never uses network except [saved_state.Store]

  while tasks.sleep(retry_interval) is :woke {
    for name in Damage.names() {
      if not damage.is_readable(name) { continue }
      if Damage.unsaved(name) is some(ending) {
        try_to_save(name, ending.outcome) catch _ { continue }
        Damage.mark_saved(name)
      }

      Damage.remove(name)
    }
  }
}

fn try_to_save(name: Name, outcome: Outcome?) {
  tasks.uncanceled(
    2s,
    () => tasks.isolated(() => database.change(rules.no_caller(), (state, tx) => {
      tx.allow_when_full()
      state.finish(name, outcome)
    })),
  )
}
