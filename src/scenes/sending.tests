// When a first round's copies leave, and what the record says of them.
import time
import server/scenarios { kill, power_loss, start, wait, write_bytes }
import ./helpers/broker { restart, wait_until, with_server }
import ./helpers/galleries { returns, Visit, visit, with_galleries, with_gallery }
import ./helpers/heard { is_on_time, release_names }
import ./helpers/records { entries, planned, recipients, send_times }
import ./helpers/requests { schedule, schedule_at, send, sign_in_publisher, token }

with scenarios

// Makes one release. Each visit has to be sent one copy, as many milliseconds after `opens` as
// `offsets` says, or no copy if it says none.
fn expect_departures(opens: Moment, visits: [Visit], offsets: [Int?]) {
  heard = with_galleries(visits, () => {
    sign_in_publisher()
    schedule_at("heron", opens)
    wait(25s)
  })

  for i, copies in heard {
    expect copies.size == if offsets[i] is none { 0 } else { 1 }
    if offsets[i] is some(offset) {
      expect copies[0].line == "ANNOUNCE heron Edition of 40"
      expect is_on_time(copies[0].at, opens + Duration.from_ms(offset))
    }
  }
}

test "the farthest gallery's copy leaves first, and all are due at the same time" {
  with_server(() => {
    visits = [visit("paris", 8ms), visit("kyoto", 240ms), visit("oslo", 60ms)]
    expect_departures(Clock.now() + 20s, visits, [150 - 4, 150 - 120, 150 - 30])
  })
}

test "the slowest answers earn only the cap, and their copy waits for the window" {
  with_server(() => {
    visits = [visit("paris", 0ms), visit("oslo", 1500ms)]
    expect_departures(Clock.now() + 20s, visits, [150, 0])
  })
}

test "a slow extra connection gets its copy with the gallery's quick one" {
  with_server(() => {
    visits = [visit("oslo", 280ms), visit("oslo", 20ms)]
    expect_departures(Clock.now() + 20s, visits, [140, 140])
  })
}

test "a connection that opens after the plan is made gets no head start" {
  with_server(() => {
    opens = Clock.now() + 20s
    measured = Visit { ..visit("oslo", 280ms), stays: 19500ms }
    swapped_in = returns("oslo", opens - 500ms)
    newcomer = returns("paris", opens - 500ms)
    too_late = returns("kyoto", opens + 200ms)
    expect_departures(opens, [measured, swapped_in, newcomer, too_late], [none, 150, 150, none])
  })
}

test "setting the clock back makes a planned release wait" {
  with_server(() => {
    heard = with_gallery(visit("oslo", 300ms), () => {
      sign_in_publisher()
      _ = schedule("heron", 20s)
      wait(19500ms)
      scenarios.move_clock(-1h)
      wait(30s)
    })

    expect heard == []
  })
}

test "just after the clock is set back, a time to come is accepted, and now means now" {
  with_server(() => {
    heard = with_gallery(visit("oslo", 0ms), () => {
      sign_in_publisher()
      wait(12s)
      _ = schedule("crane", 24h)
      scenarios.move_clock(-30s)
      _ = schedule("heron", 3s)
      _ = send("press", "RELEASE egret now x")
      wait(4s)
    })

    expect release_names(heard) == ["egret", "heron"]
  })
}

test "however the clock has been set, releases are accepted and sent by what it says now" {
  step = each(-1h, -61s, -59s, -5s, -500ms, 500ms, 59s, 1h)
  with_server(() => {
    var due = List<Moment>()
    heard = with_gallery(visit("oslo", 400ms), () => {
      sign_in_publisher()
      wait(12s)
      _ = schedule("crane", 24h)
      scenarios.move_clock(step)
      due.push(Clock.now() + 250ms)
      _ = send("press", "RELEASE egret now x")
      due.push(schedule("heron", 2s))
      expect send("press", "RELEASE ibis {time.format(Clock.now() - 2ms)} x") == "ERR past"
      wait(3s)
    })

    // The broker looks for a release that's due every 100 ms.
    expect heard.size == due.size
    for i, each in heard { expect due[i] - 1ms <= each.at < due[i] + 105ms }
  })
}

test "the record has every planned and actual send, and survives a power failure" {
  with_server(() => {
    opens = Clock.now() + 20s
    leaves = Visit { ..visit("paris", 60ms), stays: 19500ms }
    heard = with_galleries([visit("oslo", 20ms), visit("kyoto", 900ms), leaves], () => {
      sign_in_publisher()
      _ = send("press", "RELEASE heron {time.format(opens)} Edition of 40")
      expect send("press", "RECORD heron")
        == "OK 3\nstatus scheduled\nopens {time.format(opens)}\ntext Edition of 40"
      expect send("press", "RECORD egret") == "ERR missing"
      wait(25s)
    })

    power_loss()
    restart()
    expect entries("heron", "status") == ["sent"] and entries("heron", "cap") == ["150ms"]
    expect entries("heron", "planned") == [
      "kyoto {time.format(opens)} delay=450ms head_start=150ms",
      "paris {time.format(opens + 120ms)} delay=30ms head_start=30ms",
      "oslo {time.format(opens + 140ms)} delay=10ms head_start=10ms",
    ]
    expect recipients("heron") == ["kyoto", "oslo"] and entries("heron", "missed") == ["paris"]

    // The recorded times are when the galleries saw their copies leave. The simulated wall clock
    // only agrees with the steady one to the millisecond.
    expect send_times("heron").map(at => at.ms()) == [heard[1][0].at.ms(), heard[0][0].at.ms()]
  })
}

test "the cap is the one that the broker was started with" {
  cap = each(0, 40, 2_000)
  with_server(flags: ["--cap-ms", "{cap}"], () => {
    opens = Clock.now() + 20s
    heard = with_galleries([visit("paris", 0ms), visit("oslo", 4500ms)], () => {
      sign_in_publisher()
      schedule_at("heron", opens)
      wait(25s)
    })

    times = send_times("heron")
    expect heard.all(copies => copies.size == 1) and recipients("heron") == ["oslo", "paris"]
    expect is_on_time(times[0], opens) and times[1] - times[0] == Duration.from_ms(cap)
  })
}

test "a gallery with two tokens has one place in the plan, and one copy for each connection" {
  with_server(() => {
    kill()
    start(["GALLERIES=oslo:{token("oslo")},oslo:{token("spare")}"])
    wait(15s)
    for name in ["oslo", "spare"] {
      expect send(name, "HELLO {token(name)}") == "OK gallery oslo\nPING 1"
    }

    sign_in_publisher()
    wait_until(schedule("heron", 2s) + 1s)
    expect planned("heron").size == 1 and recipients("heron") == ["oslo", "oslo"]
    for name in ["oslo", "spare"] {
      expect write_bytes(name, "", 1s).bytes() == "ANNOUNCE heron Edition of 40\n"
    }
  })
}

test "ten releases at one time go out one after another" {
  with_server(() => {
    opens = Clock.now() + 20s
    heard = with_gallery(visit("oslo", 300ms), () => {
      sign_in_publisher()
      for i in 0..10 { schedule_at("print-{i}", opens) }
      wait(25s)
    })

    expect heard.map(each => each.line)
      == List.filled_by(10, i => "ANNOUNCE print-{i} Edition of 40")
    expect is_on_time(heard[0].at, opens)

    // Each takes the cap, and the next is planned 250 ms ahead. Each of those waits is rounded.
    for i in 1..10 { expect 395ms < heard[i].at - heard[i - 1].at < 405ms }
  })
}
