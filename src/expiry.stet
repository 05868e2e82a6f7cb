// Marks the scheduled releases whose first rounds no longer fit before their closing times.
import tasks
import server/rules
import ./holds { Holds }
import ./plan { Cap }
import ./protocol { Name }
import ./state { database, State }

// A long outage can leave thousands, and a sync for each would hold up the next release.
const releases_per_save = 1_000

const retry_interval = 1s

pub fn expire_overdue(cap: Cap) {
  // A held release is left to be canceled, and none can be held while its expiry is being saved.
  claim before State.expire(_, names, _, _) {
    every name in names { Holds.lock(name) returned true }
  }

  for batch in database.state().overdue(cap, Clock.now()).chunks(releases_per_save) {
    var names = List<Name>()
    for name in batch {
      if Holds.lock(name) { names.push(name) }
    }

    if names.is_empty() { continue }
    save(names, cap) catch e {
      Holds.unlock_all()
      Log.line(
        "can't save that {names.size.with_noun("release has", "releases have")} expired: {e}"
      )
      _ = tasks.sleep(retry_interval)
      return
    }

    Holds.unlock_all()
  }
}

fn save(names: [Name], cap: Cap) {
  tasks.isolated(
    () => database.change(rules.no_caller(), (state, _) => state.expire(names, cap, Clock.now()))
  )
}
