// Which of several open windows has the next later round.
import time
import server/scenarios { kill, set_disk_fault, wait }
import ./helpers/broker { after_warm_up, restart, wait_until, with_server }
import ./helpers/galleries {
  asking, Heard, kyoto_visit, paris_visit, returns, Visit, visit, with_galleries,
}
import ./helpers/heard { names_heard, release_name, release_names, transcript }
import ./helpers/records { later_round_times }
import ./helpers/requests { schedule_window, sign_in_publisher }
import ./helpers/setups { Return, returning, three_windows, with_heron, with_returns }

with scenarios

// Runs `scene` while "heron" has a window of 30 s from `opens`. "ibis" opens ten seconds earlier,
// and closes ten minutes after `opens`.
fn with_ibis_and_heron(opens: Moment, visits: [Visit], scene: fn()) -> List<List<Heard>> {
  with_galleries(visits, () => {
    sign_in_publisher()
    schedule_window("ibis", opens - 10s, 610s)
    schedule_window("heron", opens, 30s)
    scene()
  })
}

test "galleries that trickle back hear of the newer window as well as the older" {
  names = List.filled_by(60, i => "gallery-{i}")
  with_server(more_galleries: names, () => {
    opens = Clock.now() + 25s
    arrivals = List.filled_by(60, i => opens + 1s + 500ms * i)
    visits = List.filled_by(60, i => Visit { ..visit(names[i], 240ms), arrives: arrivals[i] })
    heard = with_ibis_and_heron(opens, visits, () => wait_until(opens + 35s))
    for i in 0..47 {
      expect release_names(heard[i]).sorted() == ["heron", "ibis"]
      expect heard[i].all(each => each.at <= arrivals[i] + 5s)
    }
  })
}

test "the window whose latest round is oldest goes next, even after a restart, but isn't listed so" {
  restarts = each(false, true)
  with_server(() => {
    opens = Clock.now() + 25s
    visits = [
      Visit { ..paris_visit, arrives: opens - 1s },
      Visit { ..asking(kyoto_visit, [opens + 20s]), arrives: opens + 10s },
    ]

    heard = with_ibis_and_heron(opens, visits, () => {
      wait_until(opens + 5s)
      if restarts {
        kill()
        restart()
      }

      wait_until(opens + 21s)
    })

    listing = ["OK 2", "ibis {time.format(opens + 600s)}", "heron {time.format(opens + 30s)}"]
    expect transcript(heard[0]) == ["*heron", "*ibis"]
    expect transcript(heard[1])[..2] == ["*heron", "*ibis"] and transcript(heard[1])[2..] == listing
  })
}

test "whoever returns, no window has two later rounds while a gallery waits for another's" (
  returns: [Return; 6],
) {
  with_server(more_galleries: returning, () => {
    opens = Clock.now() + 11s
    waits = with_returns(opens, returns)
    rounds = three_windows.map(name => later_round_times(name))
    for (signed_in, copies) in waits {
      expect release_names(copies).sorted() == three_windows.sorted()
      for each in copies {
        for i, other in three_windows {
          if other == release_name(each) { continue }
          expect rounds[i].count(at => signed_in + 2ms < at < each.at) <= 1
        }
      }
    }
  })
}

test "setting the clock back doesn't change which window's round is oldest" {
  with_server(() => {
    opens = Clock.now() + 25s
    visits = [returns("paris", opens - 1s), returns("kyoto", opens + 20s)]
    heard = with_ibis_and_heron(opens, visits, () => {
      // Paris's round of ibis waits for room on the disk, and by then the clock is before heron's.
      wait_until(opens - 500ms)
      set_disk_fault(:full)
      wait_until(opens + 2s)
      scenarios.move_clock(-8s)
      set_disk_fault(:ok)
      wait(20s)
      expect later_round_times("ibis")[0] < opens
    })

    expect names_heard(heard) == ["heron ibis", "heron ibis"]
  })
}

test "later rounds go in the order of the first, whatever their names and closing times" {
  with_server(() => {
    opens = after_warm_up()
    heard = with_heron(opens, [returns("paris", opens + 20s)], () => {
      schedule_window("wren", opens - 2s, 1h)
      schedule_window("crane", opens + 2s, 30s)
      wait_until(opens + 30s)
    })

    expect names_heard(heard) == ["wren heron crane"]
  })
}
