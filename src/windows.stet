// Tells a gallery which windows are open. It's only told of releases that it has been sent, or
// asking would be a way to hear of one early.
import semaphore
import tasks
import time
import server/saved_state
import ./copies { Copies }
import ./damage { Damage }
import ./holds { Holds }
import ./listing_pause { ListingPause }
import ./protocol { Name }
import ./state { database, State }

// A lock. After a start, every gallery may ask at once, and only one should read each record.
pub shared port RecordReading = semaphore.Semaphore

data Window { name: Name, opens: Moment, closes: Moment }

// Leaves out the releases whose records can't be read. Fails if it runs out of time to read them.
// Returns none while a round's copies are leaving, since the work would make the later ones late.
pub fn lines(gallery: Str) -> List<Text>? {
  claim before still_open { last ListingPause.is_on() returned false }

  // Each line is of a release that was sent, and that's open by the holds, the saved data and the
  // clock, as they are after the request arrived.
  claim if succeeds and result is some(listed) {
    last still_open(_, _, _) returned found and listed == found.map(window => describe(window))
  }

  claim before still_open(_, names, now) {
    last Clock.now() returned now and every name in names {
      Holds.closure(name) returned none
        and Damage.has(name) returned false
        and any Copies.sent_to(asker) returned sent { asker == gallery and sent.has(name) }
    }
  }

  claim before still_open(saved, _, _) {
    last saved_state.Database<State>.state(_) returned latest and identical(latest.value, saved)
  }

  loop {
    if ListingPause.is_on() { return none }
    if unread_records().is_empty() { break }
    semaphore.with_permit(RecordReading, read_records)
  }

  // Nothing waits from here on, so no closure can slip between the holds and the saved data.
  unheld =
    Copies.sent_to(gallery).filter(name => Holds.closure(name) is none and not Damage.has(name))
  still_open(database.state(), unheld, Clock.now()).map(window => describe(window))
}

fn unread_records() -> List<Name> {
  database.state()
    .standing_after(Clock.now())
    .filter(name => not Copies.has_record(name) and not Damage.has(name))
}

// Stops early if a round starts.
fn read_records() {
  claim before Copies.add_record(name, reached) { State.reached(_, name) returned reached }

  if ListingPause.is_on() { return }
  for name in unread_records() {
    reached = damage.read(name, state => state.reached(name)) catch e {
      if tasks.is_canceled() { fail e }
      continue
    }

    Copies.add_record(name, reached)
    if ListingPause.is_on() { return }
  }
}

// If the clock is set back and a window reopens, its record is read again.
pub fn forget_closed() {
  for name in Copies.names() {
    if database.state().release(name)?.open_until(Clock.now()) is none { Copies.forget(name) }
  }
}

// Earliest opening first, and then by name.
fn still_open(state: State, names: [Name], now: Moment) -> List<Window> {
  // It has just those of the releases that have a closing time still to come, and no closure.
  claim every window: Window {
    result.has(window)
      == (names.has(window.name)
        and state.release(window.name) is some(release)
        and release.opens == window.opens
        and release.closes == window.closes
        and now < window.closes
        and release.closure is none)
  }

  claim every i in 1..result.size {
    result[i - 1].opens < result[i].opens
      or (result[i - 1].opens == result[i].opens and result[i - 1].name <= result[i].name)
  }

  windows = names.filter_map(name => {
    release = try state.release(name)
    Window { name, opens: release.opens, closes: try release.open_until(now) }
  })

  windows.sorted_by(window => (window.opens, window.name[..]))
}

fn describe(window: Window) -> Text { "{window.name} {time.format(window.closes)}" }
