// Tells a gallery which windows are open. It's only told of releases that it has been sent, or
// asking would be a way to hear of one early.
import time
import server/store
import ./holds { Holds }
import ./protocol { Name }
import ./state { database, State }

pub data Window { name: Name, opens: Moment, closes: Moment }

// Fails if a record can't be read.
pub fn lines(gallery: Str) -> List<Text> {
  standing = database.state().standing_after(Clock.now())
  sent = store.read_state(database.state(), state => {
    standing.filter(name => state.reached(name).has(gallery))
  })

  // Nothing waits from here on, so no closure can slip between the holds and the saved data.
  unheld = sent.filter(name => Holds.closure(name) is none)
  still_open(database.state(), unheld, Clock.now()).map(window => describe(window))
}

// Earliest opening first, and then by name.
fn still_open(state: State, names: [Name], now: Moment) -> List<Window> {
  windows = names.filter_map(name => {
    release = try state.release(name)
    Window { name, opens: release.opens, closes: try release.open_until(now) }
  })

  windows.sorted_by(window => (window.opens, window.name[..]))
}

fn describe(window: Window) -> Text { "{window.name} {time.format(window.closes)}" }
