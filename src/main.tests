// These tests run the real main on a simulated network, disk and clock.
import net
import sim
import streams
import tasks
import time
import server/scenarios {
  checkpoint, close, kill, power_loss, send_sigterm, set_disk_fault, start, wait, write_bytes,
}
import ./scenes/helpers/broker {
  after_warm_up, approach_noon, restart, usual_galleries, wait_until, with_server,
}
import ./scenes/helpers/drawn {
  Disk, fault_of, near_or_far, OneOfThree, Phase, play_phases, Seconds, Stay, Tenths,
}
import ./scenes/helpers/galleries {
  asking, Heard, kyoto_and_oslo, kyoto_visit, oslo_visit, returns, Visit, visit, with_galleries,
  with_gallery,
}
import ./scenes/helpers/heard {
  is_copy, is_on_time, names_heard, names_listed, release_name, release_names, transcript,
}
import ./scenes/helpers/records {
  entries, planned, recipients, record_lines, send_times, was_closed_at,
}
import ./scenes/helpers/requests {
  expect_close, reconnect_publisher, schedule, schedule_at, schedule_window, send,
  sign_in_publisher, token,
}
import ./scenes/helpers/setups { heron_line, three_windows, with_heron }

with scenarios

// ## Asking which windows are open

test "nothing is listed if there are no releases, or none with a closing time" {
  with_server(() => {
    noon = approach_noon()
    heard = with_galleries([kyoto_visit, asking(oslo_visit, [noon, noon, noon + 6s])], () => {
      sign_in_publisher()
      wait_until(noon + 500ms)
      _ = send("press", "RELEASE wren now x")
      wait_until(noon + 7s)
    })

    expect transcript(heard[1]) == ["OK 0", "OK 0", "*wren", "OK 0"]
  })
}

test "windows are listed by opening and then by name, until they close, and no record changes" {
  with_server(() => {
    noon = approach_noon()
    oslo = asking(oslo_visit, [noon + 10s, noon + 29900ms, noon + 30s])
    heard = with_galleries([kyoto_visit, oslo], () => {
      sign_in_publisher()
      schedule_window("ibis", noon, 600s)
      schedule_window("heron", noon)
      schedule_window("egret", noon + 2s, 28s)
      wait_until(noon + 9s)
      names = ["ibis", "heron", "egret"]
      records = names.map(name => record_lines(name))
      wait_until(noon + 31s)
      expect names.map(name => record_lines(name)) == records
    })

    two: List<Text> = [heron_line, "ibis 2030-03-01T12:10:00.000Z"]
    three = ["OK 3"] + two + ["egret 2030-03-01T12:00:30.000Z"]
    expect transcript(heard[1])[3..] == three + three + ["OK 2"] + two
  })
}

test "a window that's closed early isn't listed, even after a restart" {
  with_server(() => {
    noon = approach_noon()
    before = with_heron(noon, [asking(kyoto_visit, [noon + 10s, noon + 12s]), oslo_visit], () => {
      wait_until(noon + 11s)
      _ = expect_close("heron", "OK")
      wait_until(noon + 20s)
      kill()
    })

    restart()
    after = with_gallery(asking(kyoto_visit, [noon + 21s]), () => wait(2s))
    expect transcript(before[0]) == ["*heron", "OK 1", heron_line, "OK 0"]
    expect transcript(after) == ["OK 0"]
  })
}

test "asking works while the disk fails, and a closing that got ERR down counts" {
  fault = each(scenarios.DiskFault.full, :error)
  with_server(() => {
    noon = approach_noon()
    oslo = asking(oslo_visit, [noon + 10s, noon + 16s, noon + 25s])
    heard = with_heron(noon, [kyoto_visit, oslo], () => {
      wait_until(noon + 5s)
      set_disk_fault(fault)
      wait_until(noon + 15s)
      _ = expect_close("heron", "ERR down")
      wait_until(noon + 17s)
      set_disk_fault(:ok)
      wait_until(noon + 26s)
    })

    expect transcript(heard[1]) == ["*heron", "OK 1", heron_line, "OK 0", "OK 0"]
  })
}

test "asking works straight after a restart, and brings no second copy" {
  fault = each(scenarios.DiskFault.ok, :full)
  with_server(() => {
    noon = approach_noon()
    _ = with_heron(noon, kyoto_and_oslo, () => wait_until(noon + 10s))
    kill()
    restart()
    set_disk_fault(fault, optional: true)
    wait_until(noon + 11s)
    heard = with_gallery(asking(oslo_visit, [noon + 11s]), () => wait(20s))

    expect transcript(heard) == ["OK 1", heron_line] and heard[1].at < noon + 11010ms
  })
}

test "a last-moment CLOSE gets OK once it's saved, and then a lower cap doesn't bring it back" {
  with_server(flags: ["--cap-ms", "2000"], () => {
    noon = approach_noon()
    before = with_gallery(asking(oslo_visit, [noon + 5950ms]), () => {
      sign_in_publisher()
      schedule_window("heron", noon, 8s)
      wait_until(noon + 5s)
      set_disk_fault(:full)
      wait_until(noon + 5800ms)
      _ = expect_close("heron", "ERR down")
      wait_until(noon + 6s)
      set_disk_fault(:ok)
      _ = expect_close("heron", "OK")
      kill()
    })

    restart(["--listen", "127.0.0.1:8090", "--cap-ms", "150"])
    after = with_gallery(asking(oslo_visit, [Clock.now()]), () => wait(100ms))

    expect transcript(before) == ["*heron", "OK 0"]
    expect transcript(after) == ["OK 0"] and after[0].at < noon + 8s
    expect entries("heron", "closed") == []
  })
}

test "whatever the disk and the caps, a window is listed after a restart unless its CLOSE was saved" (
  cap: OneOfThree,
  next_cap: OneOfThree,
  disk: Disk,
  notice: Tenths,
) {
  caps = ["0", "150", "2000"]
  with_server(flags: ["--cap-ms", caps[cap]], () => {
    noon = approach_noon()
    var reply = ""
    _ = with_gallery(oslo_visit, () => {
      sign_in_publisher()
      schedule_window("heron", noon, 8s)
      wait_until(noon + 4s)
      set_disk_fault(fault_of(disk), optional: true)
      wait_until(noon + 7800ms - 200ms * notice)
      reply = send("press", "CLOSE heron")
      power_loss()
    })

    expect reply == if disk is :full | :failing { "ERR down" } else { "OK" }
    set_disk_fault(:ok)

    // `restart` takes 100 ms to sign the publisher in, and the window may not have that long.
    start(["--listen", "127.0.0.1:8090", "--cap-ms", caps[next_cap]])
    heard = with_gallery(asking(oslo_visit, [Clock.now()]), () => wait(100ms))

    if reply == "OK" { expect transcript(heard) == ["OK 0"] }
    if disk is :full and heard[0].at < noon + 7999ms { expect names_listed(heard) == ["heron"] }
  })
}

test "asking while a probe is unanswered doesn't change the delay" {
  with_server(() => {
    noon = approach_noon()
    oslo = Visit { ..oslo_visit, asks_when_probed: true, notes_probes: true }
    heard = with_heron(noon, [kyoto_visit, oslo], () => {
      wait_until(noon + 50s)
      expect send("press", "GALLERIES") == "OK 3\nkyoto 120ms\noslo 15ms\nparis offline"
    })

    lines = transcript(heard[1].filter(each => each.at >= noon + 5s))
    expect lines.size == 9 * 3
    for each in lines.chunks(3) {
      expect each[0].starts_with("PING ") and each[1] == "OK 1" and each[2] == heron_line
    }
  })
}

test "asking is no answer to a probe, and puts off neither the probe nor its time limit" {
  with_server(() => {
    noon = approach_noon()

    // Kyoto answers its first six probes, which takes it past T + 5 s.
    round_trips = List.filled(6, 240ms) + [1h]
    asks_at = List.filled_by(30, i => noon + 1s * i + 5s)
    kyoto = Visit { gallery: "kyoto", round_trips, asks_at, notes_probes: true }
    heard = with_heron(noon, [kyoto, oslo_visit], () => wait_until(noon + 40s))[0]
    probes = heard.filter(each => each.line.starts_with("PING "))
    goodbye = heard[heard.size - 1]
    expect probes.size == 7 and 5240ms <= probes[6].at - probes[5].at < 5245ms
    expect goodbye.line == "ERR timeout" and is_on_time(goodbye.at, probes[6].at + 10s)
    expect heard.count(each => each.line == heron_line) == asks_at.count(at => at < goodbye.at)
  })
}

// A gallery next door, which asks every 20 ms from `from` until `until`.
fn polling(gallery: Str, from: Moment, until: Moment) -> Visit {
  asking(visit(gallery, 0ms), List.filled_by((until - from).ms() / 20, i => from + 20ms * i))
}

// A transcript with each run of the same listing cut down to one.
fn changes(heard: [Heard]) -> List<Text> {
  var lines = transcript(heard).filter(line => not line.starts_with("OK ") or line == "OK 0")
  lines.dedup()
  lines
}

const listed_once_sent: List<Text> = ["OK 0", "*heron", heron_line]

test "a window is listed to each gallery after its own copy, and no sooner" {
  with_server(flags: ["--cap-ms", "2000"], () => {
    noon = approach_noon()
    oslo = polling("oslo", noon - 2s, noon + 3s)
    kyoto = Visit { ..oslo, gallery: "kyoto", round_trips: [2s] }
    heard = with_heron(noon, [kyoto, oslo], () => wait_until(noon + 4s))
    expect heard.all(lines => changes(lines) == listed_once_sent)
    expect send_times("heron")[1] - send_times("heron")[0] == 1s
  })
}

test "a quick extra connection can't ask its way to a slow one's head start" {
  with_server(flags: ["--cap-ms", "2000"], () => {
    noon = approach_noon()
    quick = Visit { ..polling("kyoto", noon - 400ms, noon + 3s), arrives: noon - 500ms }
    heard = with_heron(noon, [visit("kyoto", 4s), quick], () => wait_until(noon + 4s))
    expect is_on_time(heard[0][0].at, noon) and changes(heard[1]) == listed_once_sent
  })
}

test "a gallery that missed a release can't ask its way ahead of its later round" {
  with_server(() => {
    noon = approach_noon()
    visits = [
      oslo_visit,
      Visit { ..kyoto_visit, arrives: noon + 5s },
      Visit { ..polling("paris", noon + 5s, noon + 9s), arrives: noon + 5s },
    ]
    heard = with_heron(noon, visits, () => wait_until(noon + 10s))
    expect recipients("heron") == ["oslo", "kyoto", "paris"]
    expect changes(heard[2]) == listed_once_sent
  })
}

test "a release that's waiting for the disk, is held, was canceled or has expired isn't listed" {
  with_server(() => {
    noon = approach_noon()
    oslo = asking(oslo_visit, List.filled_by(30, i => noon + 500ms * i))
    heard = with_heron(noon, [oslo], () => {
      for name in ["held", "canceled"] { schedule_window(name, noon) }
      schedule_window("expired", noon, 5s)
      expect send("press", "CANCEL canceled") == "OK"
      set_disk_fault(:full)
      wait_until(noon + 3s)
      expect send("press", "CANCEL held") == "ERR down"
      wait_until(noon + 8s)
      set_disk_fault(:ok)
      wait_until(noon + 15s)
    })

    expect changes(heard[0]) == listed_once_sent
  })
}

test "a release that a crash cut off isn't listed until a later round has sent it" {
  with_server(() => {
    noon = approach_noon()
    _ = with_heron(noon, kyoto_and_oslo, () => {
      wait_until(noon - 500ms)
      kill()
    })

    restart()
    oslo = asking(oslo_visit, List.filled_by(30, i => noon + 500ms * i))
    heard = with_gallery(oslo, () => wait_until(noon + 15s))
    expect entries("heron", "status") == ["interrupted"] and changes(heard) == listed_once_sent
  })
}

test "a window is listed on all of a gallery's connections while its sends can't be saved" {
  with_server(() => {
    noon = approach_noon()
    visits = [oslo_visit, returns("oslo", noon + 5s), returns("paris", noon + 5s)]
    heard = with_heron(noon, visits.map(each => asking(each, [noon + 10s])), () => {
      wait_until(noon - 500ms)
      set_disk_fault(:full)
      wait_until(noon + 11s)
      expect entries("heron", "status") == ["sending"]
    })

    expect heard.map(lines => changes(lines)) == [["*heron", heron_line], [heron_line], ["OK 0"]]
  })
}

test "setting the clock back lists a window that ran out again, unless it was sent a CLOSE" {
  with_server(() => {
    noon = approach_noon()
    _ = with_heron(noon, [oslo_visit], () => {
      schedule_window("ibis", noon)
      wait_until(noon + 61s)
      _ = expect_close("ibis", "OK")
      wait_until(schedule("wren", 2s) + 1s)  // The broker forgets closed windows after a round.
    })

    scenarios.move_clock(-30s)
    heard = with_gallery(asking(oslo_visit, [Clock.now()]), () => wait(1s))
    expect transcript(heard) == ["OK 1", heron_line]
  })
}

test "a listing may be longer than a connection's buffer" {
  set_time_limit(120s)
  with_server(flags: ["--cap-ms", "0"], () => {
    noon = approach_noon()
    names = List.filled_by(750, i => i.zero_pad(64))  // The simulator buffers 64 KB.
    oslo = asking(oslo_visit, [noon + 200s, noon + 210s])
    heard = with_gallery(oslo, () => {
      sign_in_publisher()
      window = "2030-03-01T12:00:00Z/2030-03-01T13:00:00Z"
      _ = send("press", names.map(name => "RELEASE {name} {window} x").join("\n"))
      wait_until(noon + 211s)
    })

    listing = ["OK 750"] + names.map(name => "{name} 2030-03-01T13:00:00.000Z")
    expect transcript(heard)[750..] == listing + listing
  })
}

// Signs Oslo in, and has it ask for more than its buffer holds while its first probe is unanswered.
fn ask_without_reading() -> net.Conn {
  socket = net.connect("127.0.0.1", scenarios.port)
  socket.add("HELLO {token("oslo")}\n{"OPEN\n".repeat(2_000)}")
  socket
}

test "nothing comes in the middle of a listing that's waiting for room" {
  reads_after = each(1s, 4s)  // before a copy comes due, and after
  with_server(() => {
    noon = approach_noon()
    var lines = List<Text>()
    heard = with_heron(noon, [kyoto_visit, Visit { ..oslo_visit, stays: 16s }], () => {
      wait_until(noon + 2s)
      _ = schedule("wren", 3s)
      socket = ask_without_reading()
      wait(reads_after)
      var reader = streams.LineReader.new(2_048)
      tasks.limit_waits(3s, () => {
        while socket.next_line(edit reader) { lines.push(reader.line().utf8_lossy()) }
      }) catch _ {}
    })

    expect names_heard(heard) == ["heron wren", "heron"]
    greeting: List<Text> = ["OK gallery oslo", "PING 1"]
    whole = greeting + List.filled(2_000, 0).flat_map(_ => ["OK 1", heron_line])
    if reads_after == 1s {
      expect lines == whole + ["ANNOUNCE wren Edition of 40"]
    } else {
      expect lines.size < whole.size and whole.starts_with(lines)
      expect entries("wren", "missed") == ["oslo", "paris"]
    }
  })
}

test "leaving a listing unread gives a probe no more time" {
  with_server(() => {
    opens = after_warm_up()
    _ = with_heron(opens, [Visit { ..oslo_visit, stays: 16s }], () => {
      wait_until(opens + 2s)
      _socket = ask_without_reading()
      wait_until(opens + 11800ms)
      expect send("press", "GALLERIES").contains("oslo 0ms")
      wait_until(opens + 12100ms)
      expect send("press", "GALLERIES").contains("oslo offline")
    })
  })
}

// Signs Oslo in on a connection of that name, and answers its probes until it's measured. The next
// is then five seconds off.
fn sign_in_and_rest() {
  expect send("oslo", "HELLO {token("oslo")}") == "OK gallery oslo\nPING 1"
  for number in 1..=2 { expect send("oslo", "PONG {number}") == "PING {number + 1}" }
  expect write_bytes("oslo", "PONG 3\n", 200ms).bytes() == ""
}

test "OPEN is unknown with an argument, in lower case, from a publisher or before HELLO" {
  with_server(() => {
    sign_in_publisher()
    sign_in_and_rest()
    _ = send("kyoto", "HELLO {token("kyoto")}")
    near_miss = each("OPEN heron", "open", "OPEN ", " OPEN", "OPE", "OPEN\r\r", "")
    requests = [("oslo", near_miss), ("kyoto", near_miss), ("press", "OPEN"), ("new", "OPEN")]
    for (connection, line) in requests {
      reply = write_bytes(connection, "{line}\n", 1s)
      expect reply.bytes() == "ERR unknown\n" and reply.is_closed()
    }
  })
}

test "between probes, OPEN may come in pieces, with a CR, or several at once" {
  with_server(() => {
    sign_in_and_rest()
    for (piece, reply) in [
      ("OP", ""),
      ("EN\r", ""),
      ("\nOPEN\nOPEN\r\nO", "OK 0\nOK 0\nOK 0\n"),
      ("PEN\n", "OK 0\n"),
    ] {
      expect write_bytes("oslo", piece, 200ms).bytes() == reply
    }

    expect write_bytes("oslo", "", 5s).bytes() == "PING 4\n"
  })
}

test "between probes, anything else is still unknown, even if it's too long or never ends" {
  input = each("x", "x".repeat(3_000), "PONG 4\n", "OP", "OPEN")
  patience = if "OPEN".starts_with(input) { 11s } else { 10ms }
  with_server(() => {
    sign_in_and_rest()
    expect write_bytes("oslo", input, patience).bytes() == "ERR unknown\n"
  })
}

test "whoever asks, and whatever the disk does, a window is listed from its copy until it closes" (
  stays: [Stay; 3],
  phases: [Phase; 3],
) {
  with_server(() => {
    opens = Clock.now() + 11s
    visits = stays.map(stay => {
      asking(stay.as_visit(opens), List.filled_by(40, i => stay.arrives(opens) + 210ms * i))
    })

    // The window is open until the first of these, and closed from the second.
    var closing = (opens + 6s, opens + 6s)
    heard = with_galleries(visits, () => {
      play_phases(opens, 6s, phases, () => {
        closing.0 = min(closing.0, Clock.now())
        expect send("press", "CLOSE heron") is "OK" | "ERR down"
        closing.1 = min(closing.1, Clock.now())
      })

      wait_until(max(Clock.now(), opens + 8s))
    })

    for i, lines in heard {
      own_copy = lines.first_where(each => is_copy(each))?.at
      copies = [0, 1, 2]
        .filter(j => visits[j].gallery == visits[i].gallery)
        .flat_map(j => heard[j].filter(each => is_copy(each)))
      for each in lines {
        expect each.line is "OK 0" | "OK 1" | "ANNOUNCE heron Edition of 40"
          or each.line == "heron {time.format(opens + 6s)}"
        if each.line == "OK 1" {
          expect copies.any(sent => sent.at <= each.at) and each.at < closing.1 + 2ms
        }

        if each.line == "OK 0" and own_copy is some(at) {
          expect each.at <= at + 2ms or each.at >= closing.0
        }
      }
    }
  })
}

test "whatever fails during a round, no gallery is told of a window before it has its copy" {
  with_server(() => {
    noon = approach_noon()
    asks_at = List.filled_by(6, i => noon + 60ms * (i - 1))
    before = with_galleries(kyoto_and_oslo.map(each => asking(each, asks_at)), () => {
      sign_in_publisher()
      schedule_window("heron", noon, 1h)  // After some faults, the simulator waits for a minute.
      wait_until(noon - 1100ms)
      simulate(() => wait(1500ms))
      wait(1s)
    })

    again = kyoto_and_oslo.map(each => asking(each, [Clock.now(), Clock.now() + 14s]))
    after = with_galleries(again, () => wait(15s))
    for i in 0..2 {
      lines = transcript(before[i] + after[i])
      expect lines.last() == "heron 2030-03-01T13:00:00.000Z"
      expect lines.find("*heron") is some(at) and not lines[..at].has("OK 1")
    }
  })
}

test "whatever fails as galleries ask at once after a start, none gets a wrong listing" {
  with_server(() => {
    noon = approach_noon()
    _ = with_heron(noon, kyoto_and_oslo, () => wait_until(noon + 1s))
    kill()
    start([])
    galleries = ["kyoto", "oslo", "paris"]
    right = ["OK 1\n{heron_line}", "OK 1\n{heron_line}", "OK 0"]
    replies = simulate(() => tasks.map(galleries, name => send(name, "HELLO {token(name)}\nOPEN")))
    for i, name in galleries {
      greeting = "OK gallery {name}\nPING 1\n"
      expect "{greeting}{right[i]}".starts_with(replies[i]) or replies[i] == "{greeting}ERR down"
      expect send("{name}-again", "HELLO {token(name)}\nOPEN") == "{greeting}{right[i]}"
    }
  })
}

// ## Asking during a round

// Work takes no time in a scene, so this looks for listings among the copies, where they'd delay
// one. slow/large.py times the same with 1,000 windows and 200 galleries.
test "galleries that ask together during a round get their listings after its last copy" {
  names = List.filled_by(20, i => "gallery-{i}")
  with_server(more_galleries: names, () => {
    noon = approach_noon()
    askers = names.map(name => asking(visit(name, 0ms), [noon + 5140ms]))
    heard = with_heron(noon, [visit("kyoto", 400ms), visit("oslo", 0ms)] + askers, () => {
      schedule_at("wren", noon + 5s)
      wait_until(noon + 6s)
      expect send("press", "GALLERIES").count("offline") == 1
    })

    expect names_heard(heard[..2]) == ["heron wren", "heron wren"]
    for lines in heard[2..] {
      expect transcript(lines) == ["*heron", "*wren", "OK 1", heron_line]
    }
  })
}

// A connection that asks `count` times. `from` counts tenths of a second, and `gap` 70 ms.
data Asking { gallery: OneOfThree, is_far: Bool, from: Tenths, gap: OneOfThree, count: Seconds }

test "whoever asks and when, no listing is made amid a round's copies, or waits for any longer" (
  askings: [Asking; 4],
) {
  with_server(more_galleries: ["rome"], () => {
    noon = approach_noon()
    visits = askings.map(
      each => asking(
        near_or_far(usual_galleries[each.gallery], each.is_far),
        List.filled_by(each.count, i => noon - 20ms + 100ms * each.from + 70ms * each.gap * i),
      )
    )

    // Rome is beyond the cap, so its copy starts each round.
    heard = with_galleries(visits + [visit("rome", 400ms)], () => {
      sign_in_publisher()
      for name in three_windows { schedule_window(name, noon) }
      wait_until(noon + 4s)
    })

    starts = three_windows.map(name => send_times(name)[0])
    for i, each in visits {
      listings = heard[i].filter(line => line.line.starts_with("OK "))
      expect listings.size == each.asks_at.size
      for j, listing in listings {
        // The simulated wall clock only agrees with the record's steady one to the millisecond.
        expect not starts.any(start => start + 2ms < listing.at < start + 149ms)
        asked = each.asks_at[j]
        round = starts.first_where(start => start - 2ms < asked < start + 152ms)
        expect listing.at < max(asked, round.map(start => start + 150ms) else asked) + 4ms
      }
    }
  })
}

test "asking at every probe doesn't change a delay or put off a probe, though rounds never let up" {
  with_server(flags: ["--cap-ms", "2000"], () => {
    noon = approach_noon()
    oslo = Visit { ..oslo_visit, arrives: noon + 1s, asks_when_probed: true, notes_probes: true }
    heard = with_gallery(oslo, () => {
      sign_in_publisher()
      for i in 0..15 { schedule_at("print-{i}", noon) }
      for at in [noon + 1500ms, noon + 30s] {
        wait_until(at)
        expect send("press", "GALLERIES").lines()[2] is "oslo 15ms" | "oslo 16ms"
      }
    })

    expect heard.count(each => each.line.starts_with("PING ")) == 8
    expect heard.count(each => each.line == "OK 0") == 8
  })
}

test "a gallery that asks during a round and is then disconnected gets its listing, and a later round" {
  (last_words, goodbye) = each(("x\n", "ERR unknown\n"), ("{"x".repeat(3_000)}\n", "ERR long\n"))
  with_server(flags: ["--cap-ms", "2000"], () => {
    opens = after_warm_up()
    heard = with_heron(opens, [returns("oslo", opens + 5s)], () => {
      wait_until(opens - 2s)
      _ = send("oslo", "HELLO {token("oslo")}")
      wait_until(opens + 500ms)
      reply = write_bytes("oslo", "OPEN\n{last_words}", 3s)
      expect reply.bytes() == "OK 0\n{goodbye}" and reply.is_closed()
      wait_until(opens + 10s)
    })

    expect names_heard(heard) == ["heron"]
  })
}

// ## Damaged records

// A row that names all of these fills a block of the store's file, so it can be damaged alone.
const crowd: List<Text> = List.filled_by(80, i => i.zero_pad(64))

const editions: List<Text> = ["edition-0", "edition-1", "edition-2", "edition-3"]

// Opens the editions for a day, and sends them all to Oslo.
fn open_editions() {
  sim.allow_panics(1_000)  // That's how the store stops a task that reads a damaged row.
  _ = with_gallery(oslo_visit, () => {
    sign_in_publisher()
    for name in editions { schedule_window(name, Clock.now() + 11s, 24h) }
    wait(15s)
  })
}

fn with_crowd(scene: fn()) {
  _ = with_galleries(crowd.map(name => visit(name, 0ms)), scene)
}

// Gives the store a minute to move the records to a file, and stops the broker.
fn stop_once_filed() {
  wait(65s)
  kill()
}

// Damages the sends of a round of an edition, or mends them if they're damaged. The file has each
// round after the edition's name, and before those, all the first plans after the first edition's.
fn flip_bits(name: Str, round: Int) {
  files = scenarios.main_host().edit_disk(disk => disk.files.keys().sorted())
  path = files.first_where(each => each.ends_with(".table")) else panic("the records are filed")
  var bytes = scenarios.read_file_bytes(path) else panic("it's there")
  var at = 0
  for _ in 0..round + if name == editions[0] { 1 } else { 0 } {
    at += (bytes[at..].find_bytes(name) else panic("the file has that round")) + name.size
  }

  bytes[at + 4] = ~bytes[at + 4]
  scenarios.write_file(path, bytes)
}

test "one damaged record doesn't keep a new release from being sent and listed" {
  with_server(more_galleries: crowd, () => {
    open_editions()
    stop_once_filed()
    flip_bits("edition-1", round: 1)
    since = checkpoint()
    restart()
    expect send("press", "RECORD edition-1") == "ERR down"
    wait(11s)
    _ = send("press", "RELEASE heron now/{time.format(Clock.now() + 25s)} x")
    scenarios.wait_for(3s, () => entries("heron", "status") == ["sent"])
    signed_in = Clock.now()
    heard = with_gallery(asking(oslo_visit, [signed_in + 4s]), () => wait(5s))

    expect transcript(heard).first_items(2) == ["*heron", "OK 4"]
    expect heard[0].at <= signed_in + 3150ms
    expect names_listed(heard) == ["edition-0", "edition-2", "edition-3", "heron"]
    expect since.was_logged(".table is damaged") and since.was_logged("edition-1")
  })
}

test "closing a damaged release keeps the connection, and doesn't keep another from closing" {
  with_server(more_galleries: crowd, () => {
    open_editions()
    stop_once_filed()
    flip_bits("edition-1", round: 1)
    restart()
    expect send("press", "CLOSE edition-1") == "OK"
    expect entries("edition-0", "status") == ["sent"]
    set_disk_fault(:full)
    closed_at = expect_close("edition-3", "ERR down")
    set_disk_fault(:ok)
    wait(5s)
    expect was_closed_at("edition-3", closed_at)
  })
}

type Edition = Int where 0 <= it < 4

type Act = record(Edition) | close(Edition) | release_and_cancel | fill_disk | make_room

type OneOrTwo = Int where 1 <= it <= 2

// The store reads the first and last later rounds as it opens, and doesn't open if they're damaged.
test "whichever round of a record is damaged, only its own release waits until it's mended" (
  at_fault: OneOrTwo,
  round: OneOrTwo,
  acts: [Act; 5],
) {
  set_time_limit(120s)
  damaged = editions[at_fault]
  with_server(more_galleries: crowd, () => {
    open_editions()
    with_crowd(() => wait(3s))
    stop_once_filed()
    flip_bits(damaged, round)
    restart()
    var closed = Set<Text>(), canceled = List<Text>(), has_filled = false
    for i, act in acts {
      match act {
        :record(at) => {
          reply = send("press", "RECORD {editions[at]}")
          expect if editions[at] == damaged {
            reply == "ERR down"
          } else {
            reply.starts_with("OK ")
          }
        }
        :close(at) => {
          reply = send("press", "CLOSE {editions[at]}")
          expect reply == "OK" or (reply == "ERR down" and has_filled)
          closed.add(editions[at])
        }
        :release_and_cancel => {
          if has_filled { continue }
          _ = schedule("draft-{i}", 5s)
          expect send("press", "CANCEL draft-{i}") == "OK"
          canceled.push("draft-{i}")
        }
        :fill_disk => {
          set_disk_fault(:full, optional: true)
          has_filled = true
        }
        :make_room => set_disk_fault(:ok)
      }
    }

    set_disk_fault(:ok)
    wait(5s)
    for name in canceled { expect entries(name, "status") == ["canceled"] }
    for name in editions.filter(name => name != damaged) {
      expect entries(name, "closed").size == if closed.has(name) { 1 } else { 0 }
    }

    open = editions.filter(name => not closed.has(name))
    sound = open.filter(name => name != damaged)
    expect hears_and_lists("paris") == (sound, sound) and hears_and_lists("oslo") == ([], sound)

    flip_bits(damaged, round)
    expect hears_and_lists("paris") == (open.filter(name => name == damaged), open)
    expect entries(damaged, "closed").size == if closed.has(damaged) { 1 } else { 0 }
  })
}

test "a damaged later round leaves the records on either side of it readable" {
  with_server(more_galleries: crowd, () => {
    open_editions()
    with_crowd(() => wait(3s))
    stop_once_filed()
    flip_bits("edition-2", round: 2)
    restart()
    _ = schedule("edition-1a", 1h)
    unreadable =
      (editions + ["edition-1a"]).filter(name => send("press", "RECORD {name}") == "ERR down")
    expect unreadable == ["edition-2"]
  })
}

// Signs a gallery in for eight seconds. Returns the releases that it hears of, in the order of
// their names, and those that are then listed to it.
fn hears_and_lists(gallery: Str) -> (List<Text>, List<Text>) {
  heard = with_gallery(asking(visit(gallery, 0ms), [Clock.now() + 7900ms]), () => wait(8s))

  copies = heard.filter(each => is_copy(each))
  (release_names(copies).sorted(), names_listed(heard))
}

test "a round that a crash cut off, and whose record is damaged, doesn't hold up other releases" {
  with_server(more_galleries: crowd, () => {
    open_editions()
    _ = with_gallery(kyoto_visit, () => wait(3s))
    with_crowd(() => {
      // Each reply takes 100 ms, so this ends before the round has started.
      while entries("edition-0", "round").size < 2 {}
      scenarios.move_clock(-1h)  // The round waits for its start.
      wait(1s)
    })

    stop_once_filed()
    scenarios.move_clock(1h)
    flip_bits("edition-0", round: 3)
    restart()
    wait(10s)
    expect hears_and_lists("paris") == (editions[1..], editions[1..])

    flip_bits("edition-0", round: 3)
    expect hears_and_lists("paris") == (["edition-0"], editions)
    expect entries("edition-0", "round") == ["2 sent", "3 interrupted", "4 sent"]
  })
}

// ## Secrecy

type Secret = nothing | far_off | about_to_be_planned | canceled | held

// `timed` has each line that a gallery heard, with how far into the scene that was.
data View { replies: List<Text> = [], order: List<Text> = [], timed: List<(Text, Duration)> = [] }

// All that the galleries and a stranger are told while "heron" is released and the publisher has
// this secret. Oslo and Paris tie, so their order shows whether a turn was used up.
fn outsiders_view(secret: Secret, has_window: Bool = false) -> View {
  var view = View {}
  with_server(() => {
    began = Clock.now()
    visits = [visit("oslo", 400ms), visit("paris", 400ms), visit("kyoto", 0ms)]
    heard = with_galleries(visits.map(each => Visit { ..each, notes_probes: true }), () => {
      sign_in_publisher()
      schedule_at("heron", began + 14s)
      match secret {
        :nothing => {}
        :far_off => schedule_egret(has_window, Clock.now() + 24h)
        :about_to_be_planned => schedule_egret(has_window, began + 20200ms)
        :canceled => {
          schedule_egret(has_window, began + 12s)
          expect send("press", "CANCEL egret") == "OK"
        }
        :held => {
          schedule_egret(has_window, began + 17s)
          wait_until(began + 15s)
          set_disk_fault(:full)
          expect send("press", "CANCEL egret") == "ERR down"
        }
      }

      wait_until(began + 16s)
      view.replies = replies_to_guesses()
      view.order = recipients("heron")
      if secret is :held { set_disk_fault(:ok) }
      wait_until(began + 19s)
    })

    for i, lines in heard {
      for each in lines {
        view.timed.push(("{visits[i].gallery} {each.line}", each.at - began))
      }
    }
  })

  view
}

fn schedule_egret(has_window: Bool, opens: Moment) {
  if has_window { schedule_window("egret", opens) } else { schedule_at("egret", opens) }
}

// Tries each request, as a stranger and as a gallery.
fn replies_to_guesses() -> List<Text> {
  var replies = List<Text>()
  for greeting in ["", "HELLO egret\n", "HELLO {token("oslo")}\n"] {
    for request in [
      "RECORD egret",
      "CANCEL egret",
      "CLOSE egret",
      "RELEASE egret now x",
      "GALLERIES",
      "OPEN",
    ] {
      replies.push(send("guess", "{greeting}{request}"))
      close("guess")
    }
  }

  replies
}

test "no gallery or stranger can tell that a release is scheduled, is held or was canceled" {
  without = outsiders_view(:nothing)
  expect without.order == ["oslo", "paris", "kyoto"]
  expect without.replies.count(reply => reply.ends_with("ERR unknown")) == 11
  expect without.replies.last()?.ends_with("OK 0") == true

  view = outsiders_view(each(:far_off, :about_to_be_planned, :canceled, :held), each(false, true))
  expect view.replies == without.replies and view.order == without.order
  expect view.timed.map(each => each.0) == without.timed.map(each => each.0)

  // The simulator may take a millisecond over each line, and that adds up over a gallery's probes.
  // So even two runs with no secret differ by a few.
  for i, (_, at) in view.timed { expect at - 15ms < without.timed[i].1 < at + 15ms }
}

// ## Failures

test "a shutdown finishes a planned release, and keeps the next one until galleries can be back" {
  with_server(() => {
    visits = [visit("oslo", 0ms), visit("kyoto", 300ms)]
    opens = Clock.now() + 20s
    before = with_galleries(visits, () => {
      sign_in_publisher()
      _ = send("press", "RELEASE heron {time.format(opens)} first")
      _ = send("press", "RELEASE egret {time.format(opens + 500ms)} second")
      wait_until(opens - 800ms)
      since = checkpoint()
      send_sigterm()
      expect since.exit_codes() == [0]
    })

    restart()
    arrives = Clock.now() + 8s
    after = with_galleries(visits.map(each => Visit { ..each, arrives }), () => wait(15s))
    for i in 0..2 {
      expect before[i].map(each => each.line) == ["ANNOUNCE heron first"]
      expect after[i].map(each => each.line) == ["ANNOUNCE egret second"]
    }

    expect recipients("heron") == ["kyoto", "oslo"] and recipients("egret") == ["kyoto", "oslo"]
  })
}

test "a release that a crash cuts off keeps its plan, and isn't sent again" {
  with_server(() => {
    visits = [visit("oslo", 0ms), visit("kyoto", 300ms)]
    before = with_galleries(visits, () => {
      sign_in_publisher()
      wait_until(schedule("heron", 20s) + 75ms)
      power_loss()
    })

    expect before.map(heard => heard.size) == [0, 1]

    restart()
    expect with_galleries(visits, () => wait(15s)) == [[], []]
    expect entries("heron", "status") == ["interrupted"] and planned("heron").size == 2
  })
}

test "no copy leaves until its plan can be saved" {
  with_server(() => {
    heard = with_gallery(visit("oslo", 0ms), () => {
      sign_in_publisher()
      _ = schedule("heron", 15s)
      set_disk_fault(:full)
      wait(30s)
      expect entries("heron", "status") == ["scheduled"]
      set_disk_fault(:ok)
      wait(5s)
    })

    expect heard.size == 1 and heard[0].at > Clock.now() - 5s
  })
}

test "if the disk fills up after a release is planned, its sends are saved once there's room" {
  with_server(() => {
    heard = with_gallery(visit("oslo", 0ms), () => {
      sign_in_publisher()
      wait_until(schedule("heron", 15s) - 500ms)
      set_disk_fault(:full)
      wait(10s)
      expect entries("heron", "status") == ["sending"]
      set_disk_fault(:ok)
      wait(5s)
    })

    expect entries("heron", "status") == ["sent"] and heard.size == 1
    expect send_times("heron").map(at => at.ms()) == [heard[0].at.ms()]
  })
}

test "when a slow disk makes a release late, its copies are still staggered" {
  with_server(() => {
    opens = Clock.now() + 20s
    heard = with_galleries([visit("oslo", 0ms), visit("kyoto", 200ms)], () => {
      sign_in_publisher()
      schedule_at("heron", opens)
      set_disk_fault(:slow(3s))
      wait(30s)
    })

    times = send_times("heron")
    expect times[0] > opens + 1s and times[1] - times[0] == 100ms
    expect is_on_time(heard[1][0].at, times[0]) and is_on_time(heard[0][0].at, times[1])
  })
}

test "a disk that stays slow delays each release, but strands none" {
  with_server(() => {
    heard = with_gallery(visit("oslo", 0ms), () => {
      sign_in_publisher()
      for name in ["crane", "egret", "heron"] { _ = schedule(name, 15s) }
      set_disk_fault(:slow(3s))
      wait(40s)
    })

    expect release_names(heard) == ["crane", "egret", "heron"]
    for each in heard { expect recipients(release_name(each)) == ["oslo"] }
  })
}

test "a gallery that stops reading is disconnected, and doesn't hold up the others" {
  with_server(() => {
    opens = Clock.now() + 20s
    heard = with_gallery(visit("oslo", 0ms), () => {
      sign_in_publisher()
      requests = List.filled_by(
        80,
        i => "RELEASE print-{i.zero_pad(2)} {time.format(opens)} {"x".repeat(1_000)}",
      )
      _ = send("press", requests.join("\n"))
      wait_until(opens - 2s)

      // Paris answers its probes unread, so only its full buffer can get it disconnected. The
      // simulator buffers 64 KB for it.
      paris = net.connect("127.0.0.1", scenarios.port)
      paris.add("HELLO {token("paris")}\n")
      for number in 1..=5 {
        wait(8s)
        _ = Net.write(paris, "PONG {number}\n")
      }

      for name in ["print-00", "print-60"] { expect entries(name, "missed") == ["kyoto"] }
      expect entries("print-79", "missed") == ["kyoto", "paris"]
      expect send("press", "GALLERIES").ends_with("paris offline")
    })

    expect heard.size == 80
  })
}

test "whatever fails, no copy is early, repeated or left out of the record" {
  with_server(() => {
    opens = Clock.now() + 12s
    heard = with_galleries([visit("oslo", 0ms), visit("kyoto", 300ms)], () => {
      sign_in_publisher()
      schedule_at("heron", opens)
      wait(10s)
      simulate(() => wait(3s))
      wait(15s)
    })

    reconnect_publisher()
    status = entries("heron", "status")
    expect status == ["sent"] or status == ["interrupted"]
    for i, gallery in ["oslo", "kyoto"] {
      copies = heard[i].filter(each => is_copy(each))
      expect copies.size <= 1 and copies.all(each => each.at >= opens)
      if copies.size == 1 { expect planned("heron").any(each => each.gallery == gallery) }

      if status == ["sent"] {
        expect recipients("heron").has(gallery) == (copies.size == 1)
      }
    }
  })
}

test "a task that's stopped while it saves doesn't leave its release being sent" {
  with_server(() => {
    sign_in_publisher()
    _ = schedule("heron", 12s)
    wait(10s)
    simulate(replay: "task_panic(Disk.sync_yielding, 1)", () => wait(3s))
    wait(5s)
    expect entries("heron", "status") == ["interrupted"]
  })
}
