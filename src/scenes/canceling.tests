// `CANCEL`, including while the disk fails.
import net
import tasks
import server/scenarios { checkpoint, close, kill, power_loss, set_disk_fault, wait }
import ./helpers/broker { after_warm_up, restart, wait_until, with_server }
import ./helpers/drawn { Disk, fault_of, OneOfThree, Tenths }
import ./helpers/galleries { visit, with_galleries, with_gallery }
import ./helpers/heard { is_copy, is_on_time, release_names }
import ./helpers/records { entries, recipients }
import ./helpers/requests {
  reconnect_publisher, schedule, schedule_at, send, sign_in_publisher, token,
}
import ./helpers/setups { releases_heard, with_heron }

with scenarios

// The disk gets into this condition, and after a pause the publisher may cancel a release.
data Step { disk: Disk, pause: Tenths, cancels: OneOfThree? }

test "a release can be canceled until it's planned" {
  with_server(() => {
    heard = with_gallery(visit("oslo", 0ms), () => {
      sign_in_publisher()
      _ = schedule("egret", 15s)
      opens = schedule("heron", 20s)
      for _ in 0..2 { expect send("press", "CANCEL egret") == "OK" }
      expect send("press", "CANCEL crane") == "ERR missing"
      wait_until(opens - 500ms)
      expect send("press", "CANCEL heron") == "ERR late"
      wait(5s)
    })

    expect heard.map(each => each.line) == ["ANNOUNCE heron Edition of 40"]
    expect entries("egret", "status") == ["canceled"]
  })
}

test "a cancellation that races with the plan is confirmed only if no copy leaves" {
  with_server(() => {
    heard = with_gallery(visit("oslo", 0ms), () => {
      sign_in_publisher()
      opens = schedule("heron", 12s)
      set_disk_fault(:slow(200ms))  // The one change is still being saved when the other is made.
      wait_until(opens - each(1150ms, 1050ms, 950ms, 850ms))
      reply = send("press", "CANCEL heron")
      wait(5s)
      expect (reply, entries("heron", "status")[0]) is ("OK", "canceled") | ("ERR late", "sent")
    })

    expect heard.size == if entries("heron", "status") == ["sent"] { 1 } else { 0 }
  })
}

test "while syncs fail, a cancellation of a planned release is told that it's late" {
  with_server(() => {
    heard = with_gallery(visit("oslo", 0ms), () => {
      sign_in_publisher()
      wait_until(schedule("wren", 15s) - 500ms)
      set_disk_fault(:error)
      expect send("press", "RELEASE egret now x") == "ERR down"
      expect send("press", "CANCEL wren") == "ERR late"
      wait(1s)
    })

    expect release_names(heard) == ["wren"]
  })
}

test "no failure of the disk changes the reply to a cancellation that has nothing to save" {
  fault = each(scenarios.DiskFault.full, :error)
  with_server(() => {
    sign_in_publisher()
    wait_until(schedule("interrupted", 15s) - 500ms)
    kill()
    restart()
    for name in ["sent", "canceled"] { _ = schedule(name, 12s) }
    expect send("press", "CANCEL canceled") == "OK"
    wait_until(schedule("sending", 15s) - 900ms)

    set_disk_fault(fault)
    expect send("press", "RELEASE unsaved now x") == "ERR down"
    for (name, reply) in [
      ("sending", "ERR late"),
      ("sent", "ERR late"),
      ("interrupted", "ERR late"),
      ("canceled", "OK"),
      ("unknown", "ERR missing"),
      ("unsaved", "ERR missing"),
    ] {
      expect send("press", "CANCEL {name}") == reply
    }

    set_disk_fault(:ok)
    wait(5s)
    for name in ["sent", "interrupted", "canceled"] { expect entries(name, "status") == [name] }
    expect entries("sending", "status") == ["sent"]
    for name in ["unknown", "unsaved"] {
      expect send("press", "RELEASE {name} now x").starts_with("OK ")
      wait(2s)
      expect entries(name, "status") == ["sent"]
    }
  })
}

test "a release whose cancellation can't be saved is held back, and canceled once there's room" {
  with_server(() => {
    heard = releases_heard(() => {
      opens = schedule("heron", 3s)
      set_disk_fault(:full)
      wait_until(opens + 3s)
      expect send("press", "CANCEL heron") == "ERR down"
      expect entries("heron", "status") == ["scheduled"]
      close("press")
      set_disk_fault(:ok)
      wait(5s)
    })

    expect heard == []
    sign_in_publisher()
    expect entries("heron", "status") == ["canceled"]

    power_loss()
    restart()
    expect send("press", "RECORD heron").lines()[1] == "status canceled"
  })
}

test "a held release doesn't keep the next one from going out, and uses nobody's turn" {
  with_server(() => {
    heard = releases_heard(() => {
      opens = schedule("heron", 3s)
      schedule_at("egret", opens + 500ms)
      set_disk_fault(:full)
      wait_until(opens + 3s)
      expect send("press", "CANCEL heron") == "ERR down"
      set_disk_fault(:ok)
      wait(5s)
      _ = schedule("crane", 2s)
      wait(3s)
    })

    expect heard == ["egret", "crane"]
    expect recipients("egret") == ["kyoto", "oslo"] and recipients("crane") == ["oslo", "kyoto"]
  })
}

test "canceling again gets ERR down while the disk fails, and OK as soon as it works" {
  fault = each(scenarios.DiskFault.full, :error)
  outage = 10s + 250ms * each(0..4)  // It ends at each point between two of the broker's retries.
  with_server(() => {
    heard = releases_heard(() => {
      _ = schedule("ibis", 1m)
      set_disk_fault(fault)
      for _ in 0..2 { expect send("press", "CANCEL ibis") == "ERR down" }
      wait(outage)
      set_disk_fault(:ok)
      expect send("press", "CANCEL ibis") == "OK"
      expect entries("ibis", "status") == ["canceled"]
      wait(1m)
    })

    expect heard == []
  })
}

test "canceling a name that isn't in use holds nothing back" {
  with_server(() => {
    heard = releases_heard(() => {
      set_disk_fault(:full, optional: true)
      expect send("press", "CANCEL crane") == "ERR missing"
      set_disk_fault(:ok)
      expect send("press", "RELEASE crane now Crane in Snow").starts_with("OK ")
      wait(2s)
    })

    expect heard == ["crane"]
  })
}

test "a planned release goes out on time, though it's canceled while the disk is full" {
  with_server(() => {
    opens = Clock.now() + 15s
    heard = with_galleries([visit("kyoto", 400ms), visit("oslo", 400ms)], () => {
      sign_in_publisher()
      schedule_at("wren", opens)
      wait_until(opens - 500ms)
      set_disk_fault(:full)
      expect send("press", "CANCEL wren") == "ERR late"
      wait(3s)
      set_disk_fault(:ok)
      wait(5s)
    })

    expect heard.all(copies => copies.size == 1 and is_on_time(copies[0].at, opens))
    expect entries("wren", "status") == ["sent"]
  })
}

test "a restart loses a hold, and leaves ten seconds to cancel again" {
  notice = each(1h, 5s)
  with_server(() => {
    _ = releases_heard(() => {
      _ = schedule("gull", notice)
      set_disk_fault(:full)
      expect send("press", "CANCEL gull") == "ERR down"
      kill()
    })

    set_disk_fault(:ok)
    restart()
    heard = with_gallery(visit("oslo", 0ms), () => {
      wait(9s)
      expect entries("gull", "status") == ["scheduled"]
      expect send("press", "CANCEL gull") == "OK"
      wait(5s)
    })

    expect heard == []
  })
}

test "a cancellation is saved even if the publisher doesn't wait for the reply" {
  with_server(() => {
    heard = releases_heard(() => {
      _ = schedule("heron", 3s)
      set_disk_fault(each(scenarios.DiskFault.full, :error))
      net.connect("127.0.0.1", scenarios.port).add("HELLO {token("press")}\nCANCEL heron\n")
      wait(2m)
      set_disk_fault(:ok)
      wait(5s)
    })

    expect heard == [] and entries("heron", "status") == ["canceled"]
  })
}

test "many cancellations are saved within five seconds, on a slow disk and just after a start" {
  with_server(() => {
    names = List.filled_by(40, i => "print-{i}")
    sign_in_publisher()
    _ = send("press", names.map(name => "RELEASE {name} 9000-01-01T12:00:00Z x").join("\n"))
    set_disk_fault(:full)
    expect send("press", names.map(name => "CANCEL {name}").join("\n")).count("ERR down") == 40
    set_disk_fault(:slow(300ms))
    wait(5s)
    power_loss()
    set_disk_fault(:ok)
    restart()
    for name in names { expect entries(name, "status") == ["canceled"] }
  })
}

// The first reply to a cancellation settles whether its release goes out, and the others all do.
test "whatever the disk does, a release goes out unless its cancellation got OK or ERR down" (
  steps: [Step; 5],
) {
  with_server(() => {
    names: List<Text> = ["crane", "egret", "heron"]
    var withdrawn = Set<Text>(), late = Set<Text>(), recovers = Clock.now()
    heard = releases_heard(() => {
      for i, name in names { _ = schedule(name, 2s + 700ms * i) }
      for step in steps {
        set_disk_fault(fault_of(step.disk), optional: true)
        wait(100ms * step.pause)
        is_broken = step.disk is :full | :failing
        if step.cancels is some(i) {
          may_fail = is_broken or (Clock.now() < recovers and not withdrawn.has(names[i]))
          reply = send("press", "CANCEL {names[i]}")
          expect reply is "OK" | "ERR late" or (reply == "ERR down" and may_fail)
          if reply == "ERR late" { late.add(names[i]) } else { withdrawn.add(names[i]) }
        }

        // For a second more, the store may refuse a change without trying the disk.
        if is_broken { recovers = Clock.now() + 1s }
      }

      set_disk_fault(:ok)
      wait(5s)
      for name in withdrawn { expect entries(name, "status") == ["canceled"] }
      wait(2s)
    })

    expect not late.has_any(withdrawn)
    expect heard == names.filter(name => not withdrawn.has(name))

    // No turn was used but those that the galleries saw.
    for i, name in heard { expect recipients(name)[0] == ["kyoto", "oslo"][i % 2] }
  })
}

test "whatever fails as two cancellations race with the plan, their replies are kept to" {
  with_server(() => {
    var replies = List<Text>()
    since = checkpoint()
    heard = with_gallery(visit("oslo", 0ms), () => {
      for connection in ["press", "spare"] { sign_in_publisher(connection) }
      wait_until(schedule("heron", 12s) - each(1300ms, 1000ms, 950ms))
      replies = simulate(() => tasks.map(["press", "spare"], each => send(each, "CANCEL heron")))
      wait(15s)
    })

    reconnect_publisher()
    status = entries("heron", "status")
    has_left = heard.any(each => is_copy(each))
    if replies.has("OK") { expect not has_left and status == ["canceled"] }
    if replies.has("ERR down") { expect not has_left }
    if not since.output().contains("listening on") {  // It wasn't restarted.
      if replies.has("ERR down") { expect status == ["canceled"] }
      if replies.has("ERR late") { expect status == ["sent"] or status == ["interrupted"] }
    }
  })
}

test "if a plan's save is cut off as its release is canceled, no later round breaks the reply" {
  fault = each(scenarios.DiskFault.full, :error)
  fails_after = each(1100ms, 2500ms, 3500ms, 5500ms)
  cancels_after = each(0ms, 1s)
  with_server(() => {
    opens = after_warm_up()
    var reply = ""
    heard = with_heron(opens, [visit("oslo", 0ms)], () => {
      wait_until(opens - 2s)
      set_disk_fault(:slow(2s))
      simulate(replay: "task_panic(Disk.sync_yielding, 1)", () => {
        _ = tasks.all(
          () => {
            _ = tasks.sleep(1200ms + cancels_after)
            reply = send("press", "CANCEL heron")
          },
          () => {
            _ = tasks.sleep(fails_after)
            set_disk_fault(fault, optional: true)
          },
        )
      })

      set_disk_fault(:ok)
      wait(20s)
    })

    expect (reply, heard[0].size) is ("OK" | "ERR down", 0) | ("ERR late", 1)
  })
}
