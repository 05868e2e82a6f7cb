// No copy leaves at or after its closing time, and a release that no longer fits expires.
import time
import server/scenarios { kill, set_disk_fault, wait }
import ./helpers/broker { after_warm_up, restart, usual_galleries, wait_until, with_server }
import ./helpers/drawn { Phase, play_phases, Stay }
import ./helpers/galleries { kyoto_and_oslo, visit, with_galleries }
import ./helpers/heard { names_heard }
import ./helpers/records { entries, recipients, recipients_by_round, record_lines, send_times }
import ./helpers/requests { schedule, schedule_window, send, sign_in_publisher }
import ./helpers/setups { releases_heard, with_heron }

with scenarios

test "a window has to be well formed and five seconds long, and its record has both ends" {
  with_server(() => {
    sign_in_publisher()
    expect send("press", "RELEASE a 2030-03-01T12:00:00Z/2030-03-01T12:00:05Z x")
      == "OK 2030-03-01T12:00:00.000Z"
    for (request, reply) in [
      ("b 2030-03-01T12:00:00Z/2030-03-01T12:00:04.999Z", "ERR window"),
      ("b 2030-03-01T12:00:00Z/2030-03-01T11:00:00Z", "ERR window"),
      ("b now/2020-01-01T00:00:00Z", "ERR window"),
      ("b now/now", "ERR time"),
      ("b now/", "ERR time"),
      ("b /2030-03-01T12:00:00Z", "ERR time"),
      ("b 1999-01-01T00:00:00Z/1999-01-01T00:00:01Z", "ERR past"),
      ("a now/2020-01-01T00:00:00Z", "ERR exists"),
    ] {
      expect send("press", "RELEASE {request} x") == reply
    }

    expect send("press", "RECORD a").lines() == [
      "OK 4",
      "status scheduled",
      "opens 2030-03-01T12:00:00.000Z",
      "closes 2030-03-01T12:00:05.000Z",
      "text x",
    ]
  })
}

test "a round that runs late drops just the copies that would leave at or after the closing time" {
  with_server(flags: ["--cap-ms", "2000"], () => {
    opens = Clock.now() + 15s
    heard = with_galleries([visit("kyoto", 4s), visit("oslo", 0ms)], () => {
      sign_in_publisher()
      schedule_window("heron", opens, 5s)
      set_disk_fault(:slow(5s))  // The round starts about four seconds late.
      wait_until(opens + 15s)
    })

    expect names_heard(heard) == ["heron", ""] and opens + 3s < heard[0][0].at < opens + 5s
    expect entries("heron", "status") == ["sent"] and recipients("heron") == ["kyoto"]
    expect entries("heron", "missed") == ["oslo", "paris"]
  })
}

test "if the clock is set past the closing time during a round, the other copies are dropped" {
  with_server(() => {
    opens = after_warm_up()
    heard = with_heron(opens, kyoto_and_oslo, () => {
      wait_until(opens + 80ms)
      scenarios.move_clock(1m)
      wait(5s)
    })

    expect names_heard(heard) == ["heron", ""] and recipients("heron") == ["kyoto"]
  })
}

test "a release whose window ran out during an outage expires, and uses nobody's turn" {
  with_server(() => {
    opens = Clock.now() + 25s
    sign_in_publisher()
    schedule_window("heron", opens)
    wait_until(opens - 10s)
    kill()
    wait_until(opens + 55s)
    restart()
    heard = with_galleries([visit("oslo", 40ms), visit("kyoto", 40ms)], () => {
      wait_until(opens + 59s)
      expect entries("heron", "status") == ["scheduled"]
      wait_until(opens + 60s)  // The broker is still in its first ten seconds.
      expect entries("heron", "status") == ["expired"]
      wait_until(opens + 70s)
      expect send("press", "RECORD heron").lines() == [
        "OK 4",
        "status expired",
        "opens {time.format(opens)}",
        "closes {time.format(opens + 60s)}",
        "text Edition of 40",
      ]
      expect send("press", "CANCEL heron") == "ERR late" and send("press", "CLOSE heron") == "OK"
      expect record_lines("heron").size == 4
      wait_until(schedule("egret", 2s) + 1s)
    })

    expect names_heard(heard) == ["egret", "egret"] and recipients("egret") == ["kyoto", "oslo"]
  })
}

test "when the disk outlasts their windows, a held release ends canceled and another expires" {
  fault = each(scenarios.DiskFault.full, :error)
  cancels_after = each(1s, 10s)
  with_server(() => {
    heard = releases_heard(() => {
      opens = Clock.now() + 2s
      for name in ["heron", "egret"] { schedule_window(name, opens, 5s) }
      _ = schedule("wren", 3s)
      set_disk_fault(fault)
      wait_until(opens + cancels_after)
      expect send("press", "CANCEL heron") == "ERR down"
      wait_until(opens + 15s)
      set_disk_fault(:ok)
      wait(5s)
    })

    expect heard == ["wren"]
    expect entries("heron", "status") == ["canceled"] and entries("egret", "status") == ["expired"]
  })
}

test "of many releases that share a short window, those that don't fit expire" {
  with_server(() => {
    names = List.filled_by(20, i => "print-{i.zero_pad(2)}")
    heard = releases_heard(() => {
      opens = Clock.now() + 5s
      for name in names { schedule_window(name, opens, 5s) }
      wait_until(opens + 6s)
    })

    expect heard == names[..13]  // They're 400 ms apart, and each takes 150 ms.
    for name in names[13..] { expect entries(name, "status") == ["expired"] }
  })
}

test "whoever comes and goes, and whatever the disk does, a window keeps its promises" (
  stays: [Stay; 4],
  phases: [Phase; 4],
) {
  with_server(() => {
    opens = Clock.now() + 11s
    visits = stays.map(stay => stay.as_visit(opens))
    var rounds_at_close: List<Text>? = none
    heard = with_galleries(visits, () => {
      play_phases(opens, 8s, phases, () => {
        if rounds_at_close is none {
          expect send("press", "CLOSE heron") is "OK" | "ERR down"
          rounds_at_close = entries("heron", "cap")
        }
      })

      set_disk_fault(:ok)
      wait(5s)
      wait_until(max(Clock.now(), opens + 10s))
    })

    if rounds_at_close is some(rounds) { expect entries("heron", "cap") == rounds }
    for copies in heard {
      expect copies.size <= 1 and copies.all(each => opens <= each.at < opens + 8s + 2ms)
    }

    rounds = recipients_by_round("heron")
    for gallery in usual_galleries {
      copies = [0, 1, 2, 3].sum(i => if visits[i].gallery == gallery { heard[i].size } else { 0 })
      expect rounds.count(reached => reached.has(gallery)) <= 1
      expect copies <= recipients("heron").count(each => each == gallery)
      expect entries("heron", "unreached").has(gallery) == not recipients("heron").has(gallery)
    }

    expect send_times("heron").is_sorted() and send_times("heron").all(at => at < opens + 8s)
  })
}
