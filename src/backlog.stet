// Finds the release that should have a later round next. This only proposes one, and `State.begin`
// checks it against the saved record.
import ./damage
import ./links { LinkId, Links }
import ./plan { Cap }
import ./protocol { Name }
import ./state { database, Debt, Later, Rank }
import ./upcoming

// How long a gallery may be kept waiting, over all the rounds up to its own, for new connections to
// be measured. Without their delays, galleries that return together would all tie. The rest of the
// three seconds is for saving the plan.
const time_to_measure = 2s

// `checked_up_to` is a connection such that none up to it belongs to a gallery that's owed.
data Entry { debt: Debt, checked_up_to: LinkId = 0 }

// A release that owes a connected gallery a copy, and has spent `measuring` on measurements since
// then, for its own round or for those ahead of it.
data Wait { name: Name, measuring: Duration }

// `entries` has what each open window still owes. The records are on disk, so they're only read
// again after a round. A round also changes its release's rank, and so ends its wait.
pub type Backlog {
  entries: Map<Name, Entry> = Map(),
  waits: Map<Rank, Wait> = Map(),
  measuring_since: MonotonicTime? = none,
}

pub fn Backlog.new() -> Backlog { Backlog {} }

// Of the releases that owe a connected gallery a copy, returns the one whose latest round was
// planned longest ago. Returns none while a scheduled release is near, or that round's galleries
// are being measured.
pub fn Backlog.next(edit self, galleries: [Text], cap: Cap) -> (Name, Later)? {
  if not @read_debts(galleries, cap) { return none }
  @update_waits()
  name = @waits[try @waits.keys().min()].name
  audience = @entries[name].debt.galleries
  is_measured = audience.all(gallery => Links.of(gallery).all(link => link.is_measured))
  if not is_measured and @time_left() > 0s {
    @measuring_since = Clock.monotonic()
    return none
  }

  if not upcoming.has_room(cap) { return none }
  (name, Later { audience: Set.of(audience), passed_over: upcoming.passed_over() })
}

// How long the caller may sleep before it calls `next` again.
pub fn Backlog.patience(self) -> Duration {
  if @measuring_since is none { forever } else { @time_left() }
}

// How much longer the release that has waited longest can wait for measurements.
fn Backlog.time_left(self) -> Duration {
  time_to_measure - (@waits.map((_, wait) => wait.measuring).max() else 0s)
}

fn Backlog.update_waits(edit self) {
  spent = @measuring_since.take().map(since => Clock.monotonic() - since) else 0s
  earlier = replace(edit @waits, Map())
  for name, edit entry in @entries {
    if not entry.has_gallery_waiting() { continue }
    measuring = earlier.get(entry.debt.rank).map(wait => wait.measuring + spent) else 0s
    @waits[entry.debt.rank] = Wait { name, measuring }
  }
}

// Leaves an entry for each release that may have a later round. Returns false if it had to stop.
fn Backlog.read_debts(edit self, galleries: [Text], cap: Cap) -> Bool {
  standing = database.state().standing(cap, Clock.now())
  passed_over = upcoming.passed_over()
  eligible = Set.of(standing.filter(name => not passed_over.has(name)))
  @entries.retain((name, _) => eligible.has(name))
  for name in eligible {
    if @entries.has(name) { continue }

    // After a start there may be many to read, and that mustn't make a release late either.
    if not upcoming.has_room(cap) { return false }
    debt = damage.read_isolated(name, state => state.debt(name, galleries)) else continue
    @entries[name] = Entry { debt }
  }

  true
}

fn Entry.has_gallery_waiting(edit self) -> Bool {
  newest_link = Links.newest_id()
  if @checked_up_to == newest_link or Clock.now() < @debt.due { return false }
  at = @debt.galleries.find_where(gallery => not Links.of(gallery).is_empty()) else {
    @checked_up_to = newest_link
    return false
  }

  @debt.galleries.swap(0, at)  // The next search then ends at once, however many are offline.
  true
}

// Call this whenever a release's record may be about to change.
pub fn Backlog.forget(edit self, name: Name) { @entries.swap_remove(name) }
