// Tells a gallery which windows are open. It's only told of releases that it has been sent, or
// asking would be a way to hear of one early.
import semaphore
import time
import server/store
import ./copies { Copies }
import ./holds { Holds }
import ./links { LinkId }
import ./protocol { Name }
import ./state { database, State }

// A lock. After a start, every gallery may ask at once, and only one should read each record.
pub shared port RecordReading = semaphore.Semaphore

data Window { name: Name, opens: Moment, closes: Moment }

// Fails if a record can't be read.
pub fn lines(gallery: Str, link: LinkId) -> List<Text> {
  if not unread_records().is_empty() { semaphore.with_permit(RecordReading, read_records) }

  // Nothing waits from here on, so no closure can slip between the holds and the saved data.
  unheld = Copies.sent_to(gallery, link).filter(name => Holds.closure(name) is none)
  still_open(database.state(), unheld, Clock.now()).map(window => describe(window))
}

fn unread_records() -> List<Name> {
  database.state().standing_after(Clock.now()).filter(name => not Copies.has_record(name))
}

fn read_records() {
  for name in unread_records() {
    Copies.add_record(name, store.read_state(database.state(), state => state.reached(name)))
  }
}

// If the clock is set back and a window reopens, its record is read again.
pub fn forget_closed() {
  for name in Copies.names() {
    if database.state().release(name)?.open_until(Clock.now()) is none { Copies.forget(name) }
  }
}

// Earliest opening first, and then by name.
fn still_open(state: State, names: [Name], now: Moment) -> List<Window> {
  windows = names.filter_map(name => {
    release = try state.release(name)
    Window { name, opens: release.opens, closes: try release.open_until(now) }
  })

  windows.sorted_by(window => (window.opens, window.name[..]))
}

fn describe(window: Window) -> Text { "{window.name} {time.format(window.closes)}" }
