// The beginnings that many scenes share.
import server/scenarios { wait }
import ./broker { wait_until }
import ./drawn { near_or_far, Tenths }
import ./galleries { Heard, Visit, visit, with_galleries }
import ./heard { release_names }
import ./requests { schedule_window, sign_in_publisher }

// Runs `scene` with a publisher signed in, and two galleries that tie. They have to hear the same
// releases, whose names it returns.
pub fn releases_heard(scene: fn()) -> List<Text> {
  heard = with_galleries([visit("kyoto", 400ms), visit("oslo", 400ms)], () => {
    sign_in_publisher()
    wait(11s)
    scene()
  })

  expect heard[0].map(each => each.line) == heard[1].map(each => each.line)
  release_names(heard[0])
}

// Runs `scene` with a publisher signed in, and "heron" scheduled for a minute's window.
pub fn with_heron(opens: Moment, visits: [Visit], scene: fn()) -> List<List<Heard>> {
  with_galleries(visits, () => {
    sign_in_publisher()
    schedule_window("heron", opens)
    scene()
  })
}

pub const heron_line = "heron 2030-03-01T12:01:00.000Z"

// A gallery that signs in after this pause, and stays.
pub data Return { pause: Tenths, is_far: Bool }

pub const three_windows: List<Text> = ["wren", "crane", "heron"]

pub const returning: List<Text> = ["a", "b", "c", "d", "e", "f"]

// Opens the three windows a second apart from `opens`, while these galleries return and the
// `extras` make their visits. Returns when each of the former signed in, and what it heard.
pub fn with_returns(
  opens: Moment,
  returns: [Return],
  extras: [Visit] = [],
) -> List<(Moment, List<Heard>)> {
  var visits = List<Visit>(), arrivals = List<Moment>(), arrives = opens + 550ms
  for i, each in returns {
    arrives += 100ms * each.pause
    arrivals.push(arrives)
    visits.push(Visit { ..near_or_far(returning[i], each.is_far), arrives })
  }

  heard = with_galleries(visits + extras, () => {
    sign_in_publisher()
    for i, name in three_windows { schedule_window(name, opens + 1s * i) }
    wait_until(arrives + 8s)
  })

  List.filled_by(visits.size, i => (arrivals[i], heard[i]))
}
