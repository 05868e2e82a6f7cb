// How long a later round waits for new connections to be measured.
import server/scenarios
import ./helpers/broker { after_warm_up, usual_galleries, wait_until, with_server }
import ./helpers/drawn { OneOfThree, Seconds, Tenths }
import ./helpers/galleries {
  Heard, kyoto_and_oslo, kyoto_visit, oslo_visit, paris_visit, returns, Visit, visit,
  with_galleries,
}
import ./helpers/heard { names_heard }
import ./helpers/records {
  entries, later_round_times, latest_plan, planned, recipients, send_times,
}
import ./helpers/requests { schedule_window, sign_in_publisher }
import ./helpers/setups { Return, returning, three_windows, with_heron, with_returns }

with scenarios

// A connection that answers no probes.
fn silent(gallery: Str, arrives: Moment, stays: Duration) -> Visit {
  Visit { ..visit(gallery, 1h), arrives, stays }
}

// Runs `scene` while "heron" has a window of 30 s from `opens`, which should be 30 s from now.
// Before that, fifteen other windows open, and Oslo is sent them and goes offline.
fn with_fifteen_windows(opens: Moment, visits: [Visit], scene: fn()) -> List<List<Heard>> {
  heard = with_galleries([Visit { ..oslo_visit, stays: 20s }] + visits, () => {
    sign_in_publisher()
    for i in 0..15 { schedule_window("print-{i}", opens - 19s, 10m) }
    schedule_window("heron", opens, 30s)
    scene()
  })

  expect heard[0].size == 15
  copy heard[1..]
}

const kyoto_then_oslo: List<Text> = ["kyoto +0 head_start=120ms", "oslo +105 head_start=15ms"]

// A connection of Kyoto, Oslo or Paris. `lag` counts half seconds, from just after the last
// opening.
data Extra { gallery: OneOfThree, answers_in: OneOfThree, lag: Tenths, stays: Seconds }

test "one gallery's silent connections don't keep a rival from hearing" {
  lasts = each(9s, 1s)
  with_server(() => {
    opens = Clock.now() + 30s
    visits = [
      Visit { ..oslo_visit, arrives: opens + 1s },
      Visit { ..paris_visit, arrives: opens - 2s },
    ]
    extras = List.filled_by(13, i => silent("paris", opens - 2s + lasts * i, lasts))
    heard = with_fifteen_windows(opens, visits + extras, () => wait_until(opens + 10s))
    expect names_heard(heard)[0] == "heron"
  })
}

test "two galleries that sign in together are planned with their delays" {
  with_server(() => {
    opens = after_warm_up()
    visits = kyoto_and_oslo.map(each => Visit { ..each, arrives: opens + 2s })
    _ = with_heron(opens, visits, () => wait_until(opens + 6s))
    expect entries("heron", "round") == ["2 sent"] and latest_plan("heron") == kyoto_then_oslo
  })
}

test "whatever connections are opened, a gallery waits for the rounds ahead, and two seconds more" (
  returns: [Return; 3],
  extras: [Extra; 4],
) {
  with_server(more_galleries: returning, () => {
    opens = Clock.now() + 11s
    waits = with_returns(opens, returns, extras.map(each => Visit {
      ..visit(usual_galleries[each.gallery], [1h, 700ms, 240ms][each.answers_in]),
      arrives: opens + 2200ms + 500ms * each.lag,
      stays: 300ms + 1s * each.stays,
    }))

    rounds = three_windows.flat_map(name => later_round_times(name))
    for (signed_in, copies) in waits {
      expect copies.size == 3
      since = max(signed_in, opens + 2150ms)  // Later rounds give way until the last has opened.
      for each in copies {
        // A round takes 400 ms, the broker looks every 100 ms, and each of those waits is rounded.
        ahead = rounds.count(at => since - 400ms < at < each.at)
        expect each.at <= since + 2s + 403ms * ahead + 105ms
      }
    }
  })
}

test "galleries that return together are measured, however long another's rounds have gone on" {
  together = 2500ms + 100ms * each(0..4)
  with_server(more_galleries: ["rome"], () => {
    opens = Clock.now() + 30s
    pair = [kyoto_visit, visit("rome", 30ms)].map(each => Visit {
      ..each,
      arrives: opens + 1s + together,
    })

    visits = [returns("paris", opens + 1s)] + pair
    _ = with_fifteen_windows(opens, visits, () => wait_until(opens + 16s))
    for i in 0..15 {
      slots = planned("print-{i}").filter(each => each.gallery == "kyoto")
      expect slots.all(each => each.head_start.ms() is 120 | 121)
    }

    // This one is last in the order of names, and so of rounds.
    expect recipients("print-9") == ["oslo", "kyoto", "rome", "paris"]
  })
}

test "galleries that return together are measured, so that the farthest goes first" {
  with_server(() => {
    opens = after_warm_up()
    decoy = visit("oslo", 280ms)
    visits = (kyoto_and_oslo + [decoy]).map(each => Visit { ..each, arrives: opens + 20s })
    heard = with_heron(opens, visits, () => wait_until(opens + 23150ms))
    expect names_heard(heard) == ["heron", "heron", "heron"]
    expect recipients("heron") == ["kyoto", "oslo", "oslo"]

    // The simulator may add a millisecond to each leg of a probe.
    delays = planned("heron").map(each => each.delay.ms())
    expect delays[0] is 120 | 121 and delays[1] is 15 | 16
    times = send_times("heron")
    expect times[1] - times[0] == Duration.from_ms(delays[0] - delays[1]) and times[2] == times[1]
  })
}

test "however slowly a returning gallery answers, its copy takes at most three seconds plus the cap" {
  cap = each(0, 2_000)
  round_trip = each(0ms, 590ms, 700ms, 9s)
  with_server(flags: ["--cap-ms", "{cap}"], () => {
    opens = after_warm_up()
    visits = [Visit { ..visit("paris", round_trip), arrives: opens + 20s }]
    heard = with_heron(opens, visits, () => wait_until(opens + 23s + Duration.from_ms(cap)))

    expect names_heard(heard) == ["heron"]
  })
}

test "a gallery that keeps opening connections doesn't keep another from its later round" {
  with_server(() => {
    opens = after_warm_up()
    flapping = List.filled_by(6, i => {
      Visit { ..visit("kyoto", 9s), arrives: opens + 20s + 700ms * i, stays: 1s }
    })

    visits = [returns("paris", opens + 20100ms)] + flapping
    heard = with_heron(opens, visits, () => wait_until(opens + 23250ms))
    expect heard[0].size == 1
  })
}
