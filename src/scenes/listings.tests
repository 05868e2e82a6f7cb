// Which windows `OPEN` lists, and to whom.
import tasks
import time
import server/scenarios { kill, power_loss, set_disk_fault, start, wait }
import ./helpers/broker { approach_noon, restart, wait_until, with_server }
import ./helpers/drawn { Disk, fault_of, OneOfThree, Phase, play_phases, Stay, Tenths }
import ./helpers/galleries {
  asking, Heard, kyoto_and_oslo, kyoto_visit, oslo_visit, returns, Visit, visit, with_galleries,
  with_gallery,
}
import ./helpers/heard { is_copy, is_on_time, names_listed, transcript }
import ./helpers/records { entries, recipients, record_lines, send_times }
import ./helpers/requests {
  expect_close, schedule, schedule_window, send, sign_in_publisher, token,
}
import ./helpers/setups { heron_line, with_heron }

with scenarios

// A gallery next door, which asks every 20 ms from `from` until `until`.
fn polling(gallery: Str, from: Moment, until: Moment) -> Visit {
  asking(visit(gallery, 0ms), List.filled_by((until - from).ms() / 20, i => from + 20ms * i))
}

// A transcript with each run of the same listing cut down to one.
fn changes(heard: [Heard]) -> List<Text> {
  var lines = transcript(heard).filter(line => not line.starts_with("OK ") or line == "OK 0")
  lines.dedup()
  lines
}

const listed_once_sent: List<Text> = ["OK 0", "*heron", heron_line]

test "nothing is listed if there are no releases, or none with a closing time" {
  with_server(() => {
    noon = approach_noon()
    heard = with_galleries([kyoto_visit, asking(oslo_visit, [noon, noon, noon + 6s])], () => {
      sign_in_publisher()
      wait_until(noon + 500ms)
      _ = send("press", "RELEASE wren now x")
      wait_until(noon + 7s)
    })

    expect transcript(heard[1]) == ["OK 0", "OK 0", "*wren", "OK 0"]
  })
}

test "windows are listed by opening and then by name, until they close, and no record changes" {
  with_server(() => {
    noon = approach_noon()
    oslo = asking(oslo_visit, [noon + 10s, noon + 29900ms, noon + 30s])
    heard = with_galleries([kyoto_visit, oslo], () => {
      sign_in_publisher()
      schedule_window("ibis", noon, 600s)
      schedule_window("heron", noon)
      schedule_window("egret", noon + 2s, 28s)
      wait_until(noon + 9s)
      names = ["ibis", "heron", "egret"]
      records = names.map(name => record_lines(name))
      wait_until(noon + 31s)
      expect names.map(name => record_lines(name)) == records
    })

    two: List<Text> = [heron_line, "ibis 2030-03-01T12:10:00.000Z"]
    three = ["OK 3"] + two + ["egret 2030-03-01T12:00:30.000Z"]
    expect transcript(heard[1])[3..] == three + three + ["OK 2"] + two
  })
}

test "a window that's closed early isn't listed, even after a restart" {
  with_server(() => {
    noon = approach_noon()
    before = with_heron(noon, [asking(kyoto_visit, [noon + 10s, noon + 12s]), oslo_visit], () => {
      wait_until(noon + 11s)
      _ = expect_close("heron", "OK")
      wait_until(noon + 20s)
      kill()
    })

    restart()
    after = with_gallery(asking(kyoto_visit, [noon + 21s]), () => wait(2s))
    expect transcript(before[0]) == ["*heron", "OK 1", heron_line, "OK 0"]
    expect transcript(after) == ["OK 0"]
  })
}

test "asking works while the disk fails, and a closing that got ERR down counts" {
  fault = each(scenarios.DiskFault.full, :error)
  with_server(() => {
    noon = approach_noon()
    oslo = asking(oslo_visit, [noon + 10s, noon + 16s, noon + 25s])
    heard = with_heron(noon, [kyoto_visit, oslo], () => {
      wait_until(noon + 5s)
      set_disk_fault(fault)
      wait_until(noon + 15s)
      _ = expect_close("heron", "ERR down")
      wait_until(noon + 17s)
      set_disk_fault(:ok)
      wait_until(noon + 26s)
    })

    expect transcript(heard[1]) == ["*heron", "OK 1", heron_line, "OK 0", "OK 0"]
  })
}

test "asking works straight after a restart, and brings no second copy" {
  fault = each(scenarios.DiskFault.ok, :full)
  with_server(() => {
    noon = approach_noon()
    _ = with_heron(noon, kyoto_and_oslo, () => wait_until(noon + 10s))
    kill()
    restart()
    set_disk_fault(fault, optional: true)
    wait_until(noon + 11s)
    heard = with_gallery(asking(oslo_visit, [noon + 11s]), () => wait(20s))

    expect transcript(heard) == ["OK 1", heron_line] and heard[1].at < noon + 11010ms
  })
}

test "a last-moment CLOSE gets OK once it's saved, and then a lower cap doesn't bring it back" {
  with_server(flags: ["--cap-ms", "2000"], () => {
    noon = approach_noon()
    before = with_gallery(asking(oslo_visit, [noon + 5950ms]), () => {
      sign_in_publisher()
      schedule_window("heron", noon, 8s)
      wait_until(noon + 5s)
      set_disk_fault(:full)
      wait_until(noon + 5800ms)
      _ = expect_close("heron", "ERR down")
      wait_until(noon + 6s)
      set_disk_fault(:ok)
      _ = expect_close("heron", "OK")
      kill()
    })

    restart(["--listen", "127.0.0.1:8090", "--cap-ms", "150"])
    after = with_gallery(asking(oslo_visit, [Clock.now()]), () => wait(100ms))

    expect transcript(before) == ["*heron", "OK 0"]
    expect transcript(after) == ["OK 0"] and after[0].at < noon + 8s
    expect entries("heron", "closed") == []
  })
}

test "whatever the disk and the caps, a window is listed after a restart unless its CLOSE was saved" (
  cap: OneOfThree,
  next_cap: OneOfThree,
  disk: Disk,
  notice: Tenths,
) {
  caps = ["0", "150", "2000"]
  with_server(flags: ["--cap-ms", caps[cap]], () => {
    noon = approach_noon()
    var reply = ""
    _ = with_gallery(oslo_visit, () => {
      sign_in_publisher()
      schedule_window("heron", noon, 8s)
      wait_until(noon + 4s)
      set_disk_fault(fault_of(disk), optional: true)
      wait_until(noon + 7800ms - 200ms * notice)
      reply = send("press", "CLOSE heron")
      power_loss()
    })

    expect reply == if disk is :full | :failing { "ERR down" } else { "OK" }
    set_disk_fault(:ok)

    // `restart` takes 100 ms to sign the publisher in, and the window may not have that long.
    start(["--listen", "127.0.0.1:8090", "--cap-ms", caps[next_cap]])
    heard = with_gallery(asking(oslo_visit, [Clock.now()]), () => wait(100ms))

    if reply == "OK" { expect transcript(heard) == ["OK 0"] }
    if disk is :full and heard[0].at < noon + 7999ms { expect names_listed(heard) == ["heron"] }
  })
}

test "a window is listed to each gallery after its own copy, and no sooner" {
  with_server(flags: ["--cap-ms", "2000"], () => {
    noon = approach_noon()
    oslo = polling("oslo", noon - 2s, noon + 3s)
    kyoto = Visit { ..oslo, gallery: "kyoto", round_trips: [2s] }
    heard = with_heron(noon, [kyoto, oslo], () => wait_until(noon + 4s))
    expect heard.all(lines => changes(lines) == listed_once_sent)
    expect send_times("heron")[1] - send_times("heron")[0] == 1s
  })
}

test "a quick extra connection can't ask its way to a slow one's head start" {
  with_server(flags: ["--cap-ms", "2000"], () => {
    noon = approach_noon()
    quick = Visit { ..polling("kyoto", noon - 400ms, noon + 3s), arrives: noon - 500ms }
    heard = with_heron(noon, [visit("kyoto", 4s), quick], () => wait_until(noon + 4s))
    expect is_on_time(heard[0][0].at, noon) and changes(heard[1]) == listed_once_sent
  })
}

test "a gallery that missed a release can't ask its way ahead of its later round" {
  with_server(() => {
    noon = approach_noon()
    visits = [
      oslo_visit,
      Visit { ..kyoto_visit, arrives: noon + 5s },
      Visit { ..polling("paris", noon + 5s, noon + 9s), arrives: noon + 5s },
    ]
    heard = with_heron(noon, visits, () => wait_until(noon + 10s))
    expect recipients("heron") == ["oslo", "kyoto", "paris"]
    expect changes(heard[2]) == listed_once_sent
  })
}

test "a release that's waiting for the disk, is held, was canceled or has expired isn't listed" {
  with_server(() => {
    noon = approach_noon()
    oslo = asking(oslo_visit, List.filled_by(30, i => noon + 500ms * i))
    heard = with_heron(noon, [oslo], () => {
      for name in ["held", "canceled"] { schedule_window(name, noon) }
      schedule_window("expired", noon, 5s)
      expect send("press", "CANCEL canceled") == "OK"
      set_disk_fault(:full)
      wait_until(noon + 3s)
      expect send("press", "CANCEL held") == "ERR down"
      wait_until(noon + 8s)
      set_disk_fault(:ok)
      wait_until(noon + 15s)
    })

    expect changes(heard[0]) == listed_once_sent
  })
}

test "a release that a crash cut off isn't listed until a later round has sent it" {
  with_server(() => {
    noon = approach_noon()
    _ = with_heron(noon, kyoto_and_oslo, () => {
      wait_until(noon - 500ms)
      kill()
    })

    restart()
    oslo = asking(oslo_visit, List.filled_by(30, i => noon + 500ms * i))
    heard = with_gallery(oslo, () => wait_until(noon + 15s))
    expect entries("heron", "status") == ["interrupted"] and changes(heard) == listed_once_sent
  })
}

test "a window is listed on all of a gallery's connections while its sends can't be saved" {
  with_server(() => {
    noon = approach_noon()
    visits = [oslo_visit, returns("oslo", noon + 5s), returns("paris", noon + 5s)]
    heard = with_heron(noon, visits.map(each => asking(each, [noon + 10s])), () => {
      wait_until(noon - 500ms)
      set_disk_fault(:full)
      wait_until(noon + 11s)
      expect entries("heron", "status") == ["sending"]
    })

    expect heard.map(lines => changes(lines)) == [["*heron", heron_line], [heron_line], ["OK 0"]]
  })
}

test "setting the clock back lists a window that ran out again, unless it was sent a CLOSE" {
  with_server(() => {
    noon = approach_noon()
    _ = with_heron(noon, [oslo_visit], () => {
      schedule_window("ibis", noon)
      wait_until(noon + 61s)
      _ = expect_close("ibis", "OK")
      wait_until(schedule("wren", 2s) + 1s)  // The broker forgets closed windows after a round.
    })

    scenarios.move_clock(-30s)
    heard = with_gallery(asking(oslo_visit, [Clock.now()]), () => wait(1s))
    expect transcript(heard) == ["OK 1", heron_line]
  })
}

test "whoever asks, and whatever the disk does, a window is listed from its copy until it closes" (
  stays: [Stay; 3],
  phases: [Phase; 3],
) {
  with_server(() => {
    opens = Clock.now() + 11s
    visits = stays.map(stay => {
      asking(stay.as_visit(opens), List.filled_by(40, i => stay.arrives(opens) + 210ms * i))
    })

    // The window is open until the first of these, and closed from the second.
    var closing = (opens + 6s, opens + 6s)
    heard = with_galleries(visits, () => {
      play_phases(opens, 6s, phases, () => {
        closing.0 = min(closing.0, Clock.now())
        expect send("press", "CLOSE heron") is "OK" | "ERR down"
        closing.1 = min(closing.1, Clock.now())
      })

      wait_until(max(Clock.now(), opens + 8s))
    })

    for i, lines in heard {
      own_copy = lines.first_where(each => is_copy(each))?.at
      copies = [0, 1, 2]
        .filter(j => visits[j].gallery == visits[i].gallery)
        .flat_map(j => heard[j].filter(each => is_copy(each)))
      for each in lines {
        expect each.line is "OK 0" | "OK 1" | "ANNOUNCE heron Edition of 40"
          or each.line == "heron {time.format(opens + 6s)}"
        if each.line == "OK 1" {
          expect copies.any(sent => sent.at <= each.at) and each.at < closing.1 + 2ms
        }

        if each.line == "OK 0" and own_copy is some(at) {
          expect each.at <= at + 2ms or each.at >= closing.0
        }
      }
    }
  })
}

test "whatever fails during a round, no gallery is told of a window before it has its copy" {
  with_server(() => {
    noon = approach_noon()
    asks_at = List.filled_by(6, i => noon + 60ms * (i - 1))
    before = with_galleries(kyoto_and_oslo.map(each => asking(each, asks_at)), () => {
      sign_in_publisher()
      schedule_window("heron", noon, 1h)  // After some faults, the simulator waits for a minute.
      wait_until(noon - 1100ms)
      simulate(() => wait(1500ms))
      wait(1s)
    })

    again = kyoto_and_oslo.map(each => asking(each, [Clock.now(), Clock.now() + 14s]))
    after = with_galleries(again, () => wait(15s))
    for i in 0..2 {
      lines = transcript(before[i] + after[i])
      expect lines.last() == "heron 2030-03-01T13:00:00.000Z"
      expect lines.find("*heron") is some(at) and not lines[..at].has("OK 1")
    }
  })
}

test "whatever fails as galleries ask at once after a start, none gets a wrong listing" {
  with_server(() => {
    noon = approach_noon()
    _ = with_heron(noon, kyoto_and_oslo, () => wait_until(noon + 1s))
    kill()
    start([])
    galleries = ["kyoto", "oslo", "paris"]
    right = ["OK 1\n{heron_line}", "OK 1\n{heron_line}", "OK 0"]
    replies = simulate(() => tasks.map(galleries, name => send(name, "HELLO {token(name)}\nOPEN")))
    for i, name in galleries {
      greeting = "OK gallery {name}\nPING 1\n"
      expect "{greeting}{right[i]}".starts_with(replies[i]) or replies[i] == "{greeting}ERR down"
      expect send("{name}-again", "HELLO {token(name)}\nOPEN") == "{greeting}{right[i]}"
    }
  })
}
