// Finds the release that should have a later round next. This only proposes one, and `State.begin`
// checks it against the saved record.
import ./damage
import ./links { LinkId, Links }
import ./plan { Cap }
import ./protocol { Name }
import ./state { database, Debt, Later, PlanOrder }
import ./upcoming

// How long a gallery may be kept waiting, over all the rounds up to its own, for new connections to
// be measured. Without their delays, galleries that return together would all tie. The rest of the
// three seconds is for saving the plan.
const time_to_measure = 2s

// What came of the last search for an owed gallery that's connected. It spares going through
// thousands of offline galleries on every poll.
type Search = found(gallery: Text) | none_up_to(newest_link: LinkId)

data OpenWindow { debt: Debt, last_search: Search = :none_up_to(0) }

// A release's wait for the round that will follow its `latest_plan`. It begins when an owed gallery
// is connected. `spent_measuring` counts measurements for the rounds ahead of it too.
data Wait { latest_plan: PlanOrder, spent_measuring: Duration }

// The records are on disk, so `windows` keeps what each says until it's about to change. A wait is
// kept apart from its window, since it goes on if that round then isn't planned.
pub type Backlog {
  windows: Map<Name, OpenWindow> = Map(),
  waits: Map<Name, Wait> = Map(),
  measuring_since: MonotonicTime? = none,
}

pub fn Backlog.new() -> Backlog { Backlog {} }

// Of the releases that owe a connected gallery a copy, returns the one whose latest round was
// planned longest ago. Returns none while a scheduled release is near, or that round's galleries
// are being measured.
pub fn Backlog.next(edit self, galleries: [Text], cap: Cap) -> (Name, Later)? {
  if not @read_debts(galleries, cap) { return none }
  @update_waits()
  name = try @waits.keys().min_by(each => @waits[each].latest_plan)
  audience = @windows[name].debt.owed_to
  is_measured = audience.all(gallery => Links.of(gallery).all(link => link.is_measured))
  if not is_measured and @time_left() > 0s {
    @measuring_since = Clock.monotonic()
    return none
  }

  if not upcoming.has_room(cap) { return none }
  (name, Later { audience: Set.of(audience), passed_over: upcoming.passed_over() })
}

// Call this whenever a release's record may be about to change.
pub fn Backlog.forget(edit self, name: Name) { @windows.swap_remove(name) }

// How long the caller may sleep before it calls `next` again.
pub fn Backlog.patience(self) -> Duration {
  if @measuring_since is none { forever } else { @time_left() }
}

// How much longer the release that has waited longest can wait for measurements.
fn Backlog.time_left(self) -> Duration {
  time_to_measure - (@waits.map((_, wait) => wait.spent_measuring).max() else 0s)
}

// Leaves a window for each release that may have a later round. Returns false if it had to stop.
fn Backlog.read_debts(edit self, galleries: [Text], cap: Cap) -> Bool {
  standing = database.state().standing(cap, Clock.now())
  passed_over = upcoming.passed_over()
  eligible = Set.of(standing.filter(name => not passed_over.has(name)))
  @windows.retain((name, _) => eligible.has(name))
  for name in eligible {
    if @windows.has(name) { continue }

    // After a start there may be many to read, and that mustn't make a release late either.
    if not upcoming.has_room(cap) { return false }
    debt = damage.read_isolated(name, state => state.debt(name, galleries)) else continue
    @windows[name] = OpenWindow { debt }
  }

  true
}

// Leaves a wait for each release that could have a round now, since an owed gallery is connected.
fn Backlog.update_waits(edit self) {
  just_spent = @measuring_since.take().map(since => Clock.monotonic() - since) else 0s
  earlier = replace(edit @waits, Map())
  now = Clock.now()
  for name, edit window in @windows {
    if now < window.debt.not_before { continue }
    window.last_search = window.search()
    if window.last_search is not :found(_) { continue }

    latest_plan = window.debt.latest_plan
    spent_measuring = match earlier.get(name) {
      some(wait) if wait.latest_plan == latest_plan => wait.spent_measuring + just_spent
      else => 0s
    }

    @waits[name] = Wait { latest_plan, spent_measuring }
  }
}

// Looks for an owed gallery that's connected, unless the last answer still holds.
fn OpenWindow.search(self) -> Search {
  newest_link = Links.newest_id()
  match @last_search {
    :found(gallery) if is_connected(gallery) => return @last_search
    :none_up_to(link) if link == newest_link => return @last_search
    else => {}
  }

  connected = @debt.owed_to.first_where(gallery => is_connected(gallery))
  if connected is some(gallery) { :found(gallery) } else { :none_up_to(newest_link) }
}

fn is_connected(gallery: Str) -> Bool { not Links.of(gallery).is_empty() }
