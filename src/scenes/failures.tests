// A first round that meets a shutdown, a crash, a bad disk or a gallery that stops reading.
import net
import time
import server/scenarios { checkpoint, power_loss, send_sigterm, set_disk_fault, wait }
import ./helpers/broker { restart, wait_until, with_server }
import ./helpers/galleries { Visit, visit, with_galleries, with_gallery }
import ./helpers/heard { is_copy, is_on_time, release_name, release_names }
import ./helpers/records { entries, planned, recipients, send_times }
import ./helpers/requests {
  reconnect_publisher, schedule, schedule_at, send, sign_in_publisher, token,
}

with scenarios

test "a shutdown finishes a planned release, and keeps the next one until galleries can be back" {
  with_server(() => {
    visits = [visit("oslo", 0ms), visit("kyoto", 300ms)]
    opens = Clock.now() + 20s
    before = with_galleries(visits, () => {
      sign_in_publisher()
      _ = send("press", "RELEASE heron {time.format(opens)} first")
      _ = send("press", "RELEASE egret {time.format(opens + 500ms)} second")
      wait_until(opens - 800ms)
      since = checkpoint()
      send_sigterm()
      expect since.exit_codes() == [0]
    })

    restart()
    arrives = Clock.now() + 8s
    after = with_galleries(visits.map(each => Visit { ..each, arrives }), () => wait(15s))
    for i in 0..2 {
      expect before[i].map(each => each.line) == ["ANNOUNCE heron first"]
      expect after[i].map(each => each.line) == ["ANNOUNCE egret second"]
    }

    expect recipients("heron") == ["kyoto", "oslo"] and recipients("egret") == ["kyoto", "oslo"]
  })
}

test "a release that a crash cuts off keeps its plan, and isn't sent again" {
  with_server(() => {
    visits = [visit("oslo", 0ms), visit("kyoto", 300ms)]
    before = with_galleries(visits, () => {
      sign_in_publisher()
      wait_until(schedule("heron", 20s) + 75ms)
      power_loss()
    })

    expect before.map(heard => heard.size) == [0, 1]

    restart()
    expect with_galleries(visits, () => wait(15s)) == [[], []]
    expect entries("heron", "status") == ["interrupted"] and planned("heron").size == 2
  })
}

test "no copy leaves until its plan can be saved" {
  with_server(() => {
    heard = with_gallery(visit("oslo", 0ms), () => {
      sign_in_publisher()
      _ = schedule("heron", 15s)
      set_disk_fault(:full)
      wait(30s)
      expect entries("heron", "status") == ["scheduled"]
      set_disk_fault(:ok)
      wait(5s)
    })

    expect heard.size == 1 and heard[0].at > Clock.now() - 5s
  })
}

test "if the disk fills up after a release is planned, its sends are saved once there's room" {
  with_server(() => {
    heard = with_gallery(visit("oslo", 0ms), () => {
      sign_in_publisher()
      wait_until(schedule("heron", 15s) - 500ms)
      set_disk_fault(:full)
      wait(10s)
      expect entries("heron", "status") == ["sending"]
      set_disk_fault(:ok)
      wait(5s)
    })

    expect entries("heron", "status") == ["sent"] and heard.size == 1
    expect send_times("heron").map(at => at.ms()) == [heard[0].at.ms()]
  })
}

test "when a slow disk makes a release late, its copies are still staggered" {
  with_server(() => {
    opens = Clock.now() + 20s
    heard = with_galleries([visit("oslo", 0ms), visit("kyoto", 200ms)], () => {
      sign_in_publisher()
      schedule_at("heron", opens)
      set_disk_fault(:slow(3s))
      wait(30s)
    })

    times = send_times("heron")
    expect times[0] > opens + 1s and times[1] - times[0] == 100ms
    expect is_on_time(heard[1][0].at, times[0]) and is_on_time(heard[0][0].at, times[1])
  })
}

test "a disk that stays slow delays each release, but strands none" {
  with_server(() => {
    heard = with_gallery(visit("oslo", 0ms), () => {
      sign_in_publisher()
      for name in ["crane", "egret", "heron"] { _ = schedule(name, 15s) }
      set_disk_fault(:slow(3s))
      wait(40s)
    })

    expect release_names(heard) == ["crane", "egret", "heron"]
    for each in heard { expect recipients(release_name(each)) == ["oslo"] }
  })
}

test "a gallery that stops reading is disconnected, and doesn't hold up the others" {
  with_server(() => {
    opens = Clock.now() + 20s
    heard = with_gallery(visit("oslo", 0ms), () => {
      sign_in_publisher()
      requests = List.filled_by(
        80,
        i => "RELEASE print-{i.zero_pad(2)} {time.format(opens)} {"x".repeat(1_000)}",
      )
      _ = send("press", requests.join("\n"))
      wait_until(opens - 2s)

      // Paris answers its probes unread, so only its full buffer can get it disconnected. The
      // simulator buffers 64 KB for it.
      paris = net.connect("127.0.0.1", scenarios.port)
      paris.add("HELLO {token("paris")}\n")
      for number in 1..=5 {
        wait(8s)
        _ = Net.write(paris, "PONG {number}\n")
      }

      for name in ["print-00", "print-60"] { expect entries(name, "missed") == ["kyoto"] }
      expect entries("print-79", "missed") == ["kyoto", "paris"]
      expect send("press", "GALLERIES").ends_with("paris offline")
    })

    expect heard.size == 80
  })
}

test "whatever fails, no copy is early, repeated or left out of the record" {
  with_server(() => {
    opens = Clock.now() + 12s
    heard = with_galleries([visit("oslo", 0ms), visit("kyoto", 300ms)], () => {
      sign_in_publisher()
      schedule_at("heron", opens)
      wait(10s)
      simulate(() => wait(3s))
      wait(15s)
    })

    reconnect_publisher()
    status = entries("heron", "status")
    expect status == ["sent"] or status == ["interrupted"]
    for i, gallery in ["oslo", "kyoto"] {
      copies = heard[i].filter(each => is_copy(each))
      expect copies.size <= 1 and copies.all(each => each.at >= opens)
      if copies.size == 1 { expect planned("heron").any(each => each.gallery == gallery) }

      if status == ["sent"] {
        expect recipients("heron").has(gallery) == (copies.size == 1)
      }
    }
  })
}

test "a task that's stopped while it saves doesn't leave its release being sent" {
  with_server(() => {
    sign_in_publisher()
    _ = schedule("heron", 12s)
    wait(10s)
    simulate(replay: "task_panic(Disk.sync_yielding, 1)", () => wait(3s))
    wait(5s)
    expect entries("heron", "status") == ["interrupted"]
  })
}
