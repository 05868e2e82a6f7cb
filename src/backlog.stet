// Finds the release that should have a later round next. This only proposes one, and `State.begin`
// checks it against the saved record.
import tasks
import server/store
import ./holds { Holds }
import ./links { LinkId, Links }
import ./plan { Cap }
import ./protocol { Name }
import ./state { database, Debt, Later }

// How long a later round waits for new connections to be measured. Without their delays, galleries
// that return together would all tie. The rest of the three seconds is for saving the plan.
const time_to_measure = 2s

const retry_interval = 1s

// `checked_up_to` is a connection such that none up to it belongs to a gallery that's owed.
data Entry { debt: Debt, checked_up_to: LinkId = 0 }

// What each open window still owes. The records are on disk, so they're only read again after a
// round. `waiting_since` is when a round was first put off.
pub type Backlog { entries: Map<Name, Entry> = Map(), waiting_since: MonotonicTime? = none }

pub fn Backlog.new() -> Backlog { Backlog {} }

// Returns none while a scheduled release is near, or the round's galleries are being measured.
pub fn Backlog.next(edit self, galleries: [Text], cap: Cap) -> (Name, Later)? {
  now = Clock.monotonic()
  since = @waiting_since.take() else now
  (name, audience) = try @first_owed(galleries, cap)
  is_measured = audience.all(gallery => Links.of(gallery).all(link => link.is_measured))
  if has_room(cap) and (is_measured or now - since >= time_to_measure) {
    return (name, Later { audience, held: Holds.names() })
  }

  @waiting_since = since
  none
}

// The release that opened first, of those that owe a connected gallery a copy, and all that it
// owes.
fn Backlog.first_owed(edit self, galleries: [Text], cap: Cap) -> (Name, List<Text>)? {
  standing = Set.of(database.state().standing(cap, Clock.now()))
  @entries.retain((name, _) => standing.has(name))
  for name in standing {
    if Holds.has(name) or Holds.closure(name) is not none { continue }
    if not @entries.has(name) {
      // After a start there may be many to read, and that mustn't make a release late either.
      if not has_room(cap) { return none }
      @entries[name] = Entry { debt: try read_debt(name, galleries) }
    }

    edit entry = @entries.get(name) else panic("it has just been added")
    newest_link = Links.newest_id()
    if entry.checked_up_to == newest_link or Clock.now() < entry.debt.due { continue }
    if entry.debt.galleries.any(gallery => not Links.of(gallery).is_empty()) {
      return (name, entry.debt.galleries)
    }

    entry.checked_up_to = newest_link
  }

  none
}

// Call this whenever a release's record may be about to change.
pub fn Backlog.forget(edit self, name: Name) { @entries.swap_remove(name) }

fn has_room(cap: Cap) -> Bool { database.state().has_room(Holds.names(), cap, Clock.now()) }

fn read_debt(name: Name, galleries: [Text]) -> Debt? {
  tasks.isolated(
    () => store.read_state(database.state(), state => state.debt(name, galleries))
  ) catch e {
    Log.line("can't read the record of {name}: {e}")
    _ = tasks.sleep(retry_interval)
    none
  }
}
