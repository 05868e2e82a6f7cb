// A record that can't be read only holds up its own release.
import sim
import time
import server/scenarios { checkpoint, close, kill, set_disk_fault, wait }
import ./helpers/broker { restart, with_server }
import ./helpers/galleries { asking, kyoto_visit, oslo_visit, visit, with_galleries, with_gallery }
import ./helpers/heard { is_copy, names_listed, release_names, transcript }
import ./helpers/records { entries, was_closed_at }
import ./helpers/requests { expect_close, schedule, schedule_window, send, sign_in_publisher }

with scenarios

// A row that names all of these fills a block of the store's file, so it can be damaged alone.
const crowd: List<Text> = List.filled_by(80, i => i.zero_pad(64))

const editions: List<Text> = ["edition-0", "edition-1", "edition-2", "edition-3"]

// Opens the editions for a day, and sends them all to Oslo.
fn open_editions() {
  sim.allow_panics(1_000)  // That's how the store stops a task that reads a damaged row.
  _ = with_gallery(oslo_visit, () => {
    sign_in_publisher()
    for name in editions { schedule_window(name, Clock.now() + 11s, 24h) }
    wait(15s)
  })
}

fn with_crowd(scene: fn()) {
  _ = with_galleries(crowd.map(name => visit(name, 0ms)), scene)
}

// Gives the store a minute to move the records to a file, and stops the broker.
fn stop_once_filed() {
  wait(65s)
  kill()
}

// Damages the sends of a round of an edition, or mends them if they're damaged. The file has each
// round after the edition's name, and before those, all the first plans after the first edition's.
fn flip_bits(name: Str, round: Int) {
  files = scenarios.main_host().edit_disk(disk => disk.files.keys().sorted())
  path = files.first_where(each => each.ends_with(".table")) else panic("the records are filed")
  var bytes = scenarios.read_file_bytes(path) else panic("it's there")
  var at = 0
  for _ in 0..round + if name == editions[0] { 1 } else { 0 } {
    at += (bytes[at..].find_bytes(name) else panic("the file has that round")) + name.size
  }

  bytes[at + 4] = ~bytes[at + 4]
  scenarios.write_file(path, bytes)
}

type Edition = Int where 0 <= it < 4

type Act = record(Edition) | close(Edition) | release_and_cancel | fill_disk | make_room

type OneOrTwo = Int where 1 <= it <= 2

// Signs a gallery in for eight seconds. Returns the releases that it hears of, in the order of
// their names, and those that are then listed to it.
fn hears_and_lists(gallery: Str) -> (List<Text>, List<Text>) {
  heard = with_gallery(asking(visit(gallery, 0ms), [Clock.now() + 7900ms]), () => wait(8s))

  copies = heard.filter(each => is_copy(each))
  (release_names(copies).sorted(), names_listed(heard))
}

test "one damaged record doesn't keep a new release from being sent and listed" {
  with_server(more_galleries: crowd, () => {
    open_editions()
    stop_once_filed()
    flip_bits("edition-1", round: 1)
    since = checkpoint()
    restart()
    expect send("press", "RECORD edition-1") == "ERR down"
    wait(11s)
    _ = send("press", "RELEASE heron now/{time.format(Clock.now() + 25s)} x")
    scenarios.wait_for(3s, () => entries("heron", "status") == ["sent"])
    signed_in = Clock.now()
    heard = with_gallery(asking(oslo_visit, [signed_in + 4s]), () => wait(5s))

    expect transcript(heard).first_items(2) == ["*heron", "OK 4"]
    expect heard[0].at <= signed_in + 3150ms
    expect names_listed(heard) == ["edition-0", "edition-2", "edition-3", "heron"]
    expect since.was_logged(".table is damaged") and since.was_logged("edition-1")
  })
}

test "closing a damaged release keeps the connection, and doesn't keep another from closing" {
  with_server(more_galleries: crowd, () => {
    open_editions()
    stop_once_filed()
    flip_bits("edition-1", round: 1)
    restart()
    expect send("press", "CLOSE edition-1") == "OK"
    expect entries("edition-0", "status") == ["sent"]
    set_disk_fault(:full)
    closed_at = expect_close("edition-3", "ERR down")
    set_disk_fault(:ok)
    wait(5s)
    expect was_closed_at("edition-3", closed_at)
  })
}

// The store reads the first and last later rounds as it opens, and doesn't open if they're damaged.
test "whichever round of a record is damaged, only its own release waits until it's mended" (
  at_fault: OneOrTwo,
  round: OneOrTwo,
  acts: [Act; 5],
) {
  set_time_limit(120s)
  damaged = editions[at_fault]
  with_server(more_galleries: crowd, () => {
    open_editions()
    with_crowd(() => wait(3s))
    stop_once_filed()
    flip_bits(damaged, round)
    restart()
    var closed = Set<Text>(), canceled = List<Text>(), has_filled = false
    for i, act in acts {
      match act {
        :record(at) => {
          reply = send("press", "RECORD {editions[at]}")
          expect if editions[at] == damaged {
            reply == "ERR down"
          } else {
            reply.starts_with("OK ")
          }
        }
        :close(at) => {
          reply = send("press", "CLOSE {editions[at]}")
          expect reply == "OK" or (reply == "ERR down" and has_filled)
          closed.add(editions[at])
        }
        :release_and_cancel => {
          if has_filled { continue }
          _ = schedule("draft-{i}", 5s)
          expect send("press", "CANCEL draft-{i}") == "OK"
          canceled.push("draft-{i}")
        }
        :fill_disk => {
          set_disk_fault(:full, optional: true)
          has_filled = true
        }
        :make_room => set_disk_fault(:ok)
      }
    }

    set_disk_fault(:ok)
    wait(5s)
    for name in canceled { expect entries(name, "status") == ["canceled"] }
    for name in editions.filter(name => name != damaged) {
      expect entries(name, "closed").size == if closed.has(name) { 1 } else { 0 }
    }

    open = editions.filter(name => not closed.has(name))
    sound = open.filter(name => name != damaged)
    expect hears_and_lists("paris") == (sound, sound) and hears_and_lists("oslo") == ([], sound)

    flip_bits(damaged, round)
    expect hears_and_lists("paris") == (open.filter(name => name == damaged), open)
    expect entries(damaged, "closed").size == if closed.has(damaged) { 1 } else { 0 }
  })
}

test "a damaged later round leaves the records on either side of it readable" {
  with_server(more_galleries: crowd, () => {
    open_editions()
    with_crowd(() => wait(3s))
    stop_once_filed()
    flip_bits("edition-2", round: 2)
    restart()
    _ = schedule("edition-1a", 1h)
    unreadable =
      (editions + ["edition-1a"]).filter(name => send("press", "RECORD {name}") == "ERR down")
    expect unreadable == ["edition-2"]
  })
}

test "a round that a crash cut off, and whose record is damaged, doesn't hold up other releases" {
  with_server(more_galleries: crowd, () => {
    open_editions()
    _ = with_gallery(kyoto_visit, () => wait(3s))
    with_crowd(() => {
      // Each reply takes 100 ms, so this ends before the round has started.
      while entries("edition-0", "round").size < 2 {}
      scenarios.move_clock(-1h)  // The round waits for its start.
      wait(1s)
    })

    stop_once_filed()
    scenarios.move_clock(1h)
    flip_bits("edition-0", round: 3)
    restart()
    wait(10s)
    expect hears_and_lists("paris") == (editions[1..], editions[1..])

    flip_bits("edition-0", round: 3)
    expect hears_and_lists("paris") == (["edition-0"], editions)
    expect entries("edition-0", "round") == ["2 sent", "3 interrupted", "4 sent"]
  })
}
