// The rounds for galleries that return while a window is open.
import server/scenarios { kill, power_loss, set_disk_fault, wait }
import ./helpers/broker { after_warm_up, restart, roster_of, wait_until, with_server }
import ./helpers/galleries {
  kyoto_and_oslo, kyoto_visit, oslo_visit, paris_visit, returns, Visit, visit, with_galleries,
}
import ./helpers/heard { is_copy, is_on_time, names_heard }
import ./helpers/records {
  entries, first_round, latest_plan, outline, planned, planned_times, recipients, record_lines,
  rounds_of, send_times,
}
import ./helpers/requests { reconnect_publisher, schedule_at, send, token }
import ./helpers/setups { with_heron }

with scenarios

test "a gallery that missed a release gets it once when it returns, and nobody gets it again" {
  with_server(() => {
    opens = after_warm_up()
    var record = List<Text>()
    again = [
      returns("paris", opens + 20s),
      returns("kyoto", opens + 25s),
      returns("paris", opens + 25s),
    ]
    heard = with_heron(opens, kyoto_and_oslo + again, () => {
      wait_until(opens + 10s)
      expect planned_times("heron") == [opens + 30ms, opens + 135ms]
      expect outline("heron") == "{first_round}, unreached paris"
      wait_until(opens + 29s)
      expect outline("heron") == "{first_round}, round 2, cap 150ms, planned paris, sent paris"
      expect entries("heron", "status") == ["sent"] and entries("heron", "round") == ["2 sent"]
      record = record_lines("heron")
      kill()
    })

    expect names_heard(heard) == ["heron", "heron", "heron", "", ""]
    expect heard[2][0].line == "ANNOUNCE heron Edition of 40" and heard[2][0].at <= opens + 23150ms

    restart()
    expect with_galleries(kyoto_and_oslo + [visit("paris", 0ms)], () => wait(20s)) == [[], [], []]
    expect record_lines("heron") == record
  })
}

test "a gallery gets no release whose window has closed, or that has no closing time" {
  with_server(() => {
    opens = after_warm_up()
    heard = with_heron(opens, kyoto_and_oslo + [returns("paris", opens + 61s)], () => {
      wait_until(opens + 5s)
      _ = send("press", "RELEASE wren now x")
      wait_until(opens + 70s)
    })

    expect names_heard(heard) == ["heron wren", "heron wren", ""]
    expect outline("heron") == "{first_round}, unreached paris"
    expect outline("wren") == first_round and entries("wren", "closes") == []
  })
}

test "a later round makes up for one that a crash cut off, ten seconds after the start" {
  with_server(() => {
    opens = after_warm_up()
    before = with_heron(opens, kyoto_and_oslo, () => {
      wait_until(opens - 500ms)
      kill()
    })

    wait_until(opens + 2s)
    restart()
    after = with_galleries(kyoto_and_oslo, () => wait(20s))
    expect before == [[], []] and names_heard(after) == ["heron", "heron"]
    expect after.all(copies => copies[0].at >= opens + 12s)

    plan = "cap 150ms, planned kyoto, planned oslo"
    expect outline("heron") == "{plan}, round 2, {plan}, sent kyoto, sent oslo, unreached paris"
    expect entries("heron", "status") == ["interrupted"] and entries("heron", "round") == ["2 sent"]
    times = planned_times("heron")
    expect times[..2] == [opens + 30ms, opens + 135ms] and times[3] - times[2] == 105ms
  })
}

test "a later round gives way to a release that's about to open" {
  with_server(flags: ["--cap-ms", "2000"], () => {
    opens = after_warm_up()
    heard = with_heron(opens, kyoto_and_oslo + [returns("paris", opens + 18500ms)], () => {
      schedule_at("ibis", opens + 20s)
      wait_until(opens + 30s)
      expect planned_times("ibis")[0] == opens + 20s + 2000ms - 120ms
    })

    expect names_heard(heard) == ["heron ibis", "heron ibis", "ibis heron"]
  })
}

test "of connections that open during a later round, only an unreached gallery's gets a copy" {
  with_server(flags: ["--cap-ms", "2000"], () => {
    opens = after_warm_up()
    visits = [
      visit("oslo", 0ms),
      returns("paris", opens + 20s),
      returns("oslo", opens + 21s),
      returns("kyoto", opens + 21s),
    ]
    heard = with_heron(opens, visits, () => wait_until(opens + 30s))
    expect names_heard(heard) == ["heron", "heron", "", "heron"]
    expect outline("heron").ends_with("round 2, cap 2000ms, planned paris, sent paris, sent kyoto")
  })
}

test "a gallery that keeps dropping out is planned five times, and then gets nothing" {
  with_server(flags: ["--cap-ms", "2000"], () => {
    opens = after_warm_up()
    drops_out = List.filled_by(7, i => Visit { ..returns("paris", opens + 5s + 4s * i), stays: 1s })

    // Nor can it get a copy by signing in during another gallery's round.
    stays = [
      returns("paris", opens + 35s),
      returns("kyoto", opens + 40s),
      returns("paris", opens + 41s),
    ]
    heard = with_heron(opens, stays + drops_out, () => wait_until(opens + 50s))
    expect names_heard(heard).join("") == "heron" and heard[1].size == 1
    expect planned("heron").count(each => each.gallery == "paris") == 5
    expect entries("heron", "round") == List.filled_by(6, i => "{i + 2} sent")
    expect entries("heron", "unreached") == ["oslo", "paris"]
  })
}

test "a later round that a crash cuts off is interrupted, and its galleries may hear twice" {
  with_server(flags: ["--cap-ms", "2000"], () => {
    opens = after_warm_up()
    visits = [visit("kyoto", 560ms), visit("oslo", 0ms)]
    before = with_heron(opens, visits.map(each => Visit { ..each, arrives: opens + 5s }), () => {
      wait_until(opens + 8s)
      expect entries("heron", "round") == ["2 sending"]
      wait_until(planned_times("heron")[0] + 100ms)
      power_loss()
    })

    restart()
    after = with_galleries(visits, () => wait(20s))
    expect names_heard(before) == ["heron", ""] and names_heard(after) == ["heron", "heron"]
    expect entries("heron", "round") == ["2 interrupted", "3 sent"]
    expect entries("heron", "status") == ["sent"] and recipients("heron") == ["kyoto", "oslo"]
  })
}

test "whenever a gallery returns, its later round doesn't make a release late, even on a slow disk" {
  returns_after = 500ms * each(30..40)
  with_server(() => {
    opens = after_warm_up()
    visits = [visit("kyoto", 400ms), returns("paris", opens + returns_after)]
    heard = with_heron(opens, visits, () => {
      schedule_at("ibis", opens + 20s)
      wait_until(opens + 5s)
      set_disk_fault(:slow(800ms))
      wait_until(opens + 26s)
      expect is_on_time(send_times("ibis")[0], opens + 20s)
    })

    expect heard.all(copies => copies.size == 2)
  })
}

test "a held release doesn't keep a later round waiting" {
  with_server(() => {
    opens = after_warm_up()
    heard = with_heron(opens, [returns("paris", opens + 8s)], () => {
      schedule_at("ibis", opens + 10s)
      wait_until(opens + 5s)
      set_disk_fault(:full)
      expect send("press", "CANCEL ibis") == "ERR down"
      wait_until(opens + 12s)
      set_disk_fault(:ok)
      wait(3s)
    })

    expect names_heard(heard) == ["heron"]
  })
}

test "a later round waits for the window if the clock is set back, and doesn't hold others up" {
  with_server(() => {
    opens = after_warm_up()
    heard = with_heron(opens, [returns("paris", opens + 6s)], () => {
      wait_until(opens + 5s)
      scenarios.move_clock(-30s)
      wait(5s)
      _ = send("press", "RELEASE wren now x")
      wait_until(opens + 3s)
      expect send_times("heron")[0] > opens + 150ms
    })

    expect names_heard(heard) == ["wren heron"]
  })
}

test "whatever fails around a later round, every gallery hears, and none again once it's recorded" {
  with_server(() => {
    opens = after_warm_up()
    var record = List<Text>()
    before = with_heron(opens, [visit("oslo", 0ms), returns("paris", opens + 2s)], () => {
      wait_until(opens + 1900ms)
      simulate(() => wait(1500ms))
      wait(2s)
      reconnect_publisher()
      record = recipients("heron")
    })

    after = with_galleries([visit("oslo", 0ms), visit("paris", 0ms)], () => wait(15s))
    expect before[0].count(each => is_copy(each)) == 1 and after[0] == []
    expect after[1].size == if record.has("paris") { 0 } else { 1 }
    expect recipients("heron") == ["oslo", "paris"]
    expect entries("heron", "round").all(entry => not entry.ends_with("sending"))
  })
}

test "a gallery that's added at a restart gets a later round, and one that's removed isn't owed one" {
  with_server(() => {
    opens = after_warm_up()
    _ = with_heron(opens, kyoto_and_oslo, () => wait_until(opens + 5s))
    kill()
    started = Clock.now()
    restart(["GALLERIES={roster_of(["kyoto", "oslo", "rome"])}"])
    expect outline("heron") == "{first_round}, unreached rome"
    expect send("paris", "HELLO {token("paris")}") == "ERR denied"

    heard = with_galleries(kyoto_and_oslo + [visit("rome", 0ms)], () => wait(20s))
    expect names_heard(heard) == ["", "", "heron"] and heard[2][0].at >= started + 10s
    expect outline("heron") == "{first_round}, round 2, cap 150ms, planned rome, sent rome"
  })
}

test "a later round has the cap that the broker was restarted with, and the first keeps its own" {
  with_server(() => {
    opens = after_warm_up()
    _ = with_heron(opens, [oslo_visit], () => wait_until(opens + 5s))
    kill()
    restart(["--listen", "127.0.0.1:8090", "--cap-ms", "40"])
    heard = with_galleries([kyoto_visit, oslo_visit, paris_visit], () => wait(20s))
    expect names_heard(heard) == ["heron", "", "heron"]
    expect entries("heron", "cap") == ["150ms", "40ms"] and entries("heron", "round") == ["2 sent"]
    expect latest_plan("heron") == ["kyoto +0 head_start=40ms", "paris +35 head_start=5ms"]
    expect rounds_of("heron")[1].planned.map(each => each.delay) == [120ms, 5ms]
  })
}

test "a run of releases three seconds apart puts a later round off until the last has gone out" {
  with_server(() => {
    opens = after_warm_up()
    paris = Visit { ..paris_visit, arrives: opens + 1s }
    heard = with_heron(opens, kyoto_and_oslo + [paris], () => {
      for i, name in ["crane", "egret", "wren"] { schedule_at(name, opens + 3s * (i + 1)) }
      wait_until(opens + 15s)
    })

    expect names_heard(heard)
      == ["heron crane egret wren", "heron crane egret wren", "crane egret wren heron"]
    expect heard[2][3].at < opens + 11s
  })
}
