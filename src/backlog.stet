// Finds the release that should have a later round next. This only proposes one, and `State.begin`
// checks it against the saved record.
import tasks
import server/store
import ./holds { Holds }
import ./links { LinkId, Links }
import ./plan { Cap }
import ./protocol { Name }
import ./state { database, Debt, Later }

// How long a later round waits for new connections to be measured. Without their delays, galleries
// that return together would all tie. The rest of the three seconds is for saving the plan.
const time_to_measure = 2s

const retry_interval = 1s

// `checked_up_to` is a connection such that none up to it belongs to a gallery that's owed.
data Entry { debt: Debt, checked_up_to: LinkId = 0 }

// What each open window still owes. The records are on disk, so they're only read again after a
// round. `waiting_since` is when a round was first put off.
pub type Backlog { entries: Map<Name, Entry> = Map(), waiting_since: MonotonicTime? = none }

pub fn Backlog.new() -> Backlog { Backlog {} }

// Returns none while a scheduled release is near, or the round's galleries are being measured.
pub fn Backlog.next(edit self, galleries: [Text], cap: Cap) -> (Name, Later)? {
  now = Clock.monotonic()
  since = @waiting_since.take() else now
  (name, audience) = try @first_owed(galleries, cap)
  is_measured = audience.all(gallery => Links.of(gallery).all(link => link.is_measured))
  if has_room(cap) and (is_measured or now - since >= time_to_measure) {
    return (name, Later { audience, held: Holds.names() })
  }

  @waiting_since = since
  none
}

// Of the releases that owe a connected gallery a copy, the one whose latest round was planned
// longest ago, and all that it owes.
fn Backlog.first_owed(edit self, galleries: [Text], cap: Cap) -> (Name, List<Text>)? {
  if not @read_debts(galleries, cap) { return none }
  var waiting = List<(Name, (Size, Moment))>()
  for name, edit entry in @entries {
    if entry.has_gallery_waiting() { waiting.push((name, entry.debt.rank)) }
  }

  (name, _) = try waiting.min_by(((_, rank)) => rank)
  (name, (@entries.get(name) else panic("it has just been found")).debt.galleries)
}

// Leaves an entry for each release that may have a later round. Returns false if it had to stop.
fn Backlog.read_debts(edit self, galleries: [Text], cap: Cap) -> Bool {
  standing = database.state().standing(cap, Clock.now())
  unheld = Set.of(standing.filter(name => not Holds.has(name) and Holds.closure(name) is none))
  @entries.retain((name, _) => unheld.has(name))
  for name in unheld {
    if @entries.has(name) { continue }

    // After a start there may be many to read, and that mustn't make a release late either.
    if not has_room(cap) { return false }
    @entries[name] = Entry { debt: read_debt(name, galleries) else return false }
  }

  true
}

fn Entry.has_gallery_waiting(edit self) -> Bool {
  newest_link = Links.newest_id()
  if @checked_up_to == newest_link or Clock.now() < @debt.due { return false }
  at = @debt.galleries.find_where(gallery => not Links.of(gallery).is_empty()) else {
    @checked_up_to = newest_link
    return false
  }

  @debt.galleries.swap(0, at)  // The next search then ends at once, however many are offline.
  true
}

// Call this whenever a release's record may be about to change.
pub fn Backlog.forget(edit self, name: Name) { @entries.swap_remove(name) }

fn has_room(cap: Cap) -> Bool { database.state().has_room(Holds.names(), cap, Clock.now()) }

fn read_debt(name: Name, galleries: [Text]) -> Debt? {
  tasks.isolated(
    () => store.read_state(database.state(), state => state.debt(name, galleries))
  ) catch e {
    Log.line("can't read the record of {name}: {e}")
    _ = tasks.sleep(retry_interval)
    none
  }
}
