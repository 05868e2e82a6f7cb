// These tests run the real main on a simulated network, disk and clock.
import net
import sim
import time
import server/scenarios { checkpoint, close, kill, power_loss, send_sigterm, set_disk_fault, wait }
import ./scenes/helpers/broker { restart, wait_until, with_server }
import ./scenes/helpers/galleries {
  asking, kyoto_visit, oslo_visit, Visit, visit, with_galleries, with_gallery,
}
import ./scenes/helpers/heard {
  is_copy, is_on_time, names_listed, release_name, release_names, transcript,
}
import ./scenes/helpers/records { entries, planned, recipients, send_times, was_closed_at }
import ./scenes/helpers/requests {
  expect_close, reconnect_publisher, schedule, schedule_at, schedule_window, send,
  sign_in_publisher, token,
}

with scenarios

// ## Damaged records

// A row that names all of these fills a block of the store's file, so it can be damaged alone.
const crowd: List<Text> = List.filled_by(80, i => i.zero_pad(64))

const editions: List<Text> = ["edition-0", "edition-1", "edition-2", "edition-3"]

// Opens the editions for a day, and sends them all to Oslo.
fn open_editions() {
  sim.allow_panics(1_000)  // That's how the store stops a task that reads a damaged row.
  _ = with_gallery(oslo_visit, () => {
    sign_in_publisher()
    for name in editions { schedule_window(name, Clock.now() + 11s, 24h) }
    wait(15s)
  })
}

fn with_crowd(scene: fn()) {
  _ = with_galleries(crowd.map(name => visit(name, 0ms)), scene)
}

// Gives the store a minute to move the records to a file, and stops the broker.
fn stop_once_filed() {
  wait(65s)
  kill()
}

// Damages the sends of a round of an edition, or mends them if they're damaged. The file has each
// round after the edition's name, and before those, all the first plans after the first edition's.
fn flip_bits(name: Str, round: Int) {
  files = scenarios.main_host().edit_disk(disk => disk.files.keys().sorted())
  path = files.first_where(each => each.ends_with(".table")) else panic("the records are filed")
  var bytes = scenarios.read_file_bytes(path) else panic("it's there")
  var at = 0
  for _ in 0..round + if name == editions[0] { 1 } else { 0 } {
    at += (bytes[at..].find_bytes(name) else panic("the file has that round")) + name.size
  }

  bytes[at + 4] = ~bytes[at + 4]
  scenarios.write_file(path, bytes)
}

test "one damaged record doesn't keep a new release from being sent and listed" {
  with_server(more_galleries: crowd, () => {
    open_editions()
    stop_once_filed()
    flip_bits("edition-1", round: 1)
    since = checkpoint()
    restart()
    expect send("press", "RECORD edition-1") == "ERR down"
    wait(11s)
    _ = send("press", "RELEASE heron now/{time.format(Clock.now() + 25s)} x")
    scenarios.wait_for(3s, () => entries("heron", "status") == ["sent"])
    signed_in = Clock.now()
    heard = with_gallery(asking(oslo_visit, [signed_in + 4s]), () => wait(5s))

    expect transcript(heard).first_items(2) == ["*heron", "OK 4"]
    expect heard[0].at <= signed_in + 3150ms
    expect names_listed(heard) == ["edition-0", "edition-2", "edition-3", "heron"]
    expect since.was_logged(".table is damaged") and since.was_logged("edition-1")
  })
}

test "closing a damaged release keeps the connection, and doesn't keep another from closing" {
  with_server(more_galleries: crowd, () => {
    open_editions()
    stop_once_filed()
    flip_bits("edition-1", round: 1)
    restart()
    expect send("press", "CLOSE edition-1") == "OK"
    expect entries("edition-0", "status") == ["sent"]
    set_disk_fault(:full)
    closed_at = expect_close("edition-3", "ERR down")
    set_disk_fault(:ok)
    wait(5s)
    expect was_closed_at("edition-3", closed_at)
  })
}

type Edition = Int where 0 <= it < 4

type Act = record(Edition) | close(Edition) | release_and_cancel | fill_disk | make_room

type OneOrTwo = Int where 1 <= it <= 2

// The store reads the first and last later rounds as it opens, and doesn't open if they're damaged.
test "whichever round of a record is damaged, only its own release waits until it's mended" (
  at_fault: OneOrTwo,
  round: OneOrTwo,
  acts: [Act; 5],
) {
  set_time_limit(120s)
  damaged = editions[at_fault]
  with_server(more_galleries: crowd, () => {
    open_editions()
    with_crowd(() => wait(3s))
    stop_once_filed()
    flip_bits(damaged, round)
    restart()
    var closed = Set<Text>(), canceled = List<Text>(), has_filled = false
    for i, act in acts {
      match act {
        :record(at) => {
          reply = send("press", "RECORD {editions[at]}")
          expect if editions[at] == damaged {
            reply == "ERR down"
          } else {
            reply.starts_with("OK ")
          }
        }
        :close(at) => {
          reply = send("press", "CLOSE {editions[at]}")
          expect reply == "OK" or (reply == "ERR down" and has_filled)
          closed.add(editions[at])
        }
        :release_and_cancel => {
          if has_filled { continue }
          _ = schedule("draft-{i}", 5s)
          expect send("press", "CANCEL draft-{i}") == "OK"
          canceled.push("draft-{i}")
        }
        :fill_disk => {
          set_disk_fault(:full, optional: true)
          has_filled = true
        }
        :make_room => set_disk_fault(:ok)
      }
    }

    set_disk_fault(:ok)
    wait(5s)
    for name in canceled { expect entries(name, "status") == ["canceled"] }
    for name in editions.filter(name => name != damaged) {
      expect entries(name, "closed").size == if closed.has(name) { 1 } else { 0 }
    }

    open = editions.filter(name => not closed.has(name))
    sound = open.filter(name => name != damaged)
    expect hears_and_lists("paris") == (sound, sound) and hears_and_lists("oslo") == ([], sound)

    flip_bits(damaged, round)
    expect hears_and_lists("paris") == (open.filter(name => name == damaged), open)
    expect entries(damaged, "closed").size == if closed.has(damaged) { 1 } else { 0 }
  })
}

test "a damaged later round leaves the records on either side of it readable" {
  with_server(more_galleries: crowd, () => {
    open_editions()
    with_crowd(() => wait(3s))
    stop_once_filed()
    flip_bits("edition-2", round: 2)
    restart()
    _ = schedule("edition-1a", 1h)
    unreadable =
      (editions + ["edition-1a"]).filter(name => send("press", "RECORD {name}") == "ERR down")
    expect unreadable == ["edition-2"]
  })
}

// Signs a gallery in for eight seconds. Returns the releases that it hears of, in the order of
// their names, and those that are then listed to it.
fn hears_and_lists(gallery: Str) -> (List<Text>, List<Text>) {
  heard = with_gallery(asking(visit(gallery, 0ms), [Clock.now() + 7900ms]), () => wait(8s))

  copies = heard.filter(each => is_copy(each))
  (release_names(copies).sorted(), names_listed(heard))
}

test "a round that a crash cut off, and whose record is damaged, doesn't hold up other releases" {
  with_server(more_galleries: crowd, () => {
    open_editions()
    _ = with_gallery(kyoto_visit, () => wait(3s))
    with_crowd(() => {
      // Each reply takes 100 ms, so this ends before the round has started.
      while entries("edition-0", "round").size < 2 {}
      scenarios.move_clock(-1h)  // The round waits for its start.
      wait(1s)
    })

    stop_once_filed()
    scenarios.move_clock(1h)
    flip_bits("edition-0", round: 3)
    restart()
    wait(10s)
    expect hears_and_lists("paris") == (editions[1..], editions[1..])

    flip_bits("edition-0", round: 3)
    expect hears_and_lists("paris") == (["edition-0"], editions)
    expect entries("edition-0", "round") == ["2 sent", "3 interrupted", "4 sent"]
  })
}

// ## Secrecy

type Secret = nothing | far_off | about_to_be_planned | canceled | held

// `timed` has each line that a gallery heard, with how far into the scene that was.
data View { replies: List<Text> = [], order: List<Text> = [], timed: List<(Text, Duration)> = [] }

// All that the galleries and a stranger are told while "heron" is released and the publisher has
// this secret. Oslo and Paris tie, so their order shows whether a turn was used up.
fn outsiders_view(secret: Secret, has_window: Bool = false) -> View {
  var view = View {}
  with_server(() => {
    began = Clock.now()
    visits = [visit("oslo", 400ms), visit("paris", 400ms), visit("kyoto", 0ms)]
    heard = with_galleries(visits.map(each => Visit { ..each, notes_probes: true }), () => {
      sign_in_publisher()
      schedule_at("heron", began + 14s)
      match secret {
        :nothing => {}
        :far_off => schedule_egret(has_window, Clock.now() + 24h)
        :about_to_be_planned => schedule_egret(has_window, began + 20200ms)
        :canceled => {
          schedule_egret(has_window, began + 12s)
          expect send("press", "CANCEL egret") == "OK"
        }
        :held => {
          schedule_egret(has_window, began + 17s)
          wait_until(began + 15s)
          set_disk_fault(:full)
          expect send("press", "CANCEL egret") == "ERR down"
        }
      }

      wait_until(began + 16s)
      view.replies = replies_to_guesses()
      view.order = recipients("heron")
      if secret is :held { set_disk_fault(:ok) }
      wait_until(began + 19s)
    })

    for i, lines in heard {
      for each in lines {
        view.timed.push(("{visits[i].gallery} {each.line}", each.at - began))
      }
    }
  })

  view
}

fn schedule_egret(has_window: Bool, opens: Moment) {
  if has_window { schedule_window("egret", opens) } else { schedule_at("egret", opens) }
}

// Tries each request, as a stranger and as a gallery.
fn replies_to_guesses() -> List<Text> {
  var replies = List<Text>()
  for greeting in ["", "HELLO egret\n", "HELLO {token("oslo")}\n"] {
    for request in [
      "RECORD egret",
      "CANCEL egret",
      "CLOSE egret",
      "RELEASE egret now x",
      "GALLERIES",
      "OPEN",
    ] {
      replies.push(send("guess", "{greeting}{request}"))
      close("guess")
    }
  }

  replies
}

test "no gallery or stranger can tell that a release is scheduled, is held or was canceled" {
  without = outsiders_view(:nothing)
  expect without.order == ["oslo", "paris", "kyoto"]
  expect without.replies.count(reply => reply.ends_with("ERR unknown")) == 11
  expect without.replies.last()?.ends_with("OK 0") == true

  view = outsiders_view(each(:far_off, :about_to_be_planned, :canceled, :held), each(false, true))
  expect view.replies == without.replies and view.order == without.order
  expect view.timed.map(each => each.0) == without.timed.map(each => each.0)

  // The simulator may take a millisecond over each line, and that adds up over a gallery's probes.
  // So even two runs with no secret differ by a few.
  for i, (_, at) in view.timed { expect at - 15ms < without.timed[i].1 < at + 15ms }
}

// ## Failures

test "a shutdown finishes a planned release, and keeps the next one until galleries can be back" {
  with_server(() => {
    visits = [visit("oslo", 0ms), visit("kyoto", 300ms)]
    opens = Clock.now() + 20s
    before = with_galleries(visits, () => {
      sign_in_publisher()
      _ = send("press", "RELEASE heron {time.format(opens)} first")
      _ = send("press", "RELEASE egret {time.format(opens + 500ms)} second")
      wait_until(opens - 800ms)
      since = checkpoint()
      send_sigterm()
      expect since.exit_codes() == [0]
    })

    restart()
    arrives = Clock.now() + 8s
    after = with_galleries(visits.map(each => Visit { ..each, arrives }), () => wait(15s))
    for i in 0..2 {
      expect before[i].map(each => each.line) == ["ANNOUNCE heron first"]
      expect after[i].map(each => each.line) == ["ANNOUNCE egret second"]
    }

    expect recipients("heron") == ["kyoto", "oslo"] and recipients("egret") == ["kyoto", "oslo"]
  })
}

test "a release that a crash cuts off keeps its plan, and isn't sent again" {
  with_server(() => {
    visits = [visit("oslo", 0ms), visit("kyoto", 300ms)]
    before = with_galleries(visits, () => {
      sign_in_publisher()
      wait_until(schedule("heron", 20s) + 75ms)
      power_loss()
    })

    expect before.map(heard => heard.size) == [0, 1]

    restart()
    expect with_galleries(visits, () => wait(15s)) == [[], []]
    expect entries("heron", "status") == ["interrupted"] and planned("heron").size == 2
  })
}

test "no copy leaves until its plan can be saved" {
  with_server(() => {
    heard = with_gallery(visit("oslo", 0ms), () => {
      sign_in_publisher()
      _ = schedule("heron", 15s)
      set_disk_fault(:full)
      wait(30s)
      expect entries("heron", "status") == ["scheduled"]
      set_disk_fault(:ok)
      wait(5s)
    })

    expect heard.size == 1 and heard[0].at > Clock.now() - 5s
  })
}

test "if the disk fills up after a release is planned, its sends are saved once there's room" {
  with_server(() => {
    heard = with_gallery(visit("oslo", 0ms), () => {
      sign_in_publisher()
      wait_until(schedule("heron", 15s) - 500ms)
      set_disk_fault(:full)
      wait(10s)
      expect entries("heron", "status") == ["sending"]
      set_disk_fault(:ok)
      wait(5s)
    })

    expect entries("heron", "status") == ["sent"] and heard.size == 1
    expect send_times("heron").map(at => at.ms()) == [heard[0].at.ms()]
  })
}

test "when a slow disk makes a release late, its copies are still staggered" {
  with_server(() => {
    opens = Clock.now() + 20s
    heard = with_galleries([visit("oslo", 0ms), visit("kyoto", 200ms)], () => {
      sign_in_publisher()
      schedule_at("heron", opens)
      set_disk_fault(:slow(3s))
      wait(30s)
    })

    times = send_times("heron")
    expect times[0] > opens + 1s and times[1] - times[0] == 100ms
    expect is_on_time(heard[1][0].at, times[0]) and is_on_time(heard[0][0].at, times[1])
  })
}

test "a disk that stays slow delays each release, but strands none" {
  with_server(() => {
    heard = with_gallery(visit("oslo", 0ms), () => {
      sign_in_publisher()
      for name in ["crane", "egret", "heron"] { _ = schedule(name, 15s) }
      set_disk_fault(:slow(3s))
      wait(40s)
    })

    expect release_names(heard) == ["crane", "egret", "heron"]
    for each in heard { expect recipients(release_name(each)) == ["oslo"] }
  })
}

test "a gallery that stops reading is disconnected, and doesn't hold up the others" {
  with_server(() => {
    opens = Clock.now() + 20s
    heard = with_gallery(visit("oslo", 0ms), () => {
      sign_in_publisher()
      requests = List.filled_by(
        80,
        i => "RELEASE print-{i.zero_pad(2)} {time.format(opens)} {"x".repeat(1_000)}",
      )
      _ = send("press", requests.join("\n"))
      wait_until(opens - 2s)

      // Paris answers its probes unread, so only its full buffer can get it disconnected. The
      // simulator buffers 64 KB for it.
      paris = net.connect("127.0.0.1", scenarios.port)
      paris.add("HELLO {token("paris")}\n")
      for number in 1..=5 {
        wait(8s)
        _ = Net.write(paris, "PONG {number}\n")
      }

      for name in ["print-00", "print-60"] { expect entries(name, "missed") == ["kyoto"] }
      expect entries("print-79", "missed") == ["kyoto", "paris"]
      expect send("press", "GALLERIES").ends_with("paris offline")
    })

    expect heard.size == 80
  })
}

test "whatever fails, no copy is early, repeated or left out of the record" {
  with_server(() => {
    opens = Clock.now() + 12s
    heard = with_galleries([visit("oslo", 0ms), visit("kyoto", 300ms)], () => {
      sign_in_publisher()
      schedule_at("heron", opens)
      wait(10s)
      simulate(() => wait(3s))
      wait(15s)
    })

    reconnect_publisher()
    status = entries("heron", "status")
    expect status == ["sent"] or status == ["interrupted"]
    for i, gallery in ["oslo", "kyoto"] {
      copies = heard[i].filter(each => is_copy(each))
      expect copies.size <= 1 and copies.all(each => each.at >= opens)
      if copies.size == 1 { expect planned("heron").any(each => each.gallery == gallery) }

      if status == ["sent"] {
        expect recipients("heron").has(gallery) == (copies.size == 1)
      }
    }
  })
}

test "a task that's stopped while it saves doesn't leave its release being sent" {
  with_server(() => {
    sign_in_publisher()
    _ = schedule("heron", 12s)
    wait(10s)
    simulate(replay: "task_panic(Disk.sync_yielding, 1)", () => wait(3s))
    wait(5s)
    expect entries("heron", "status") == ["interrupted"]
  })
}
