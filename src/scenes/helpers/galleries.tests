// Galleries that sign in, answer their probes and note what they hear while a scene runs.
import net
import queue
import streams
import tasks
import server/scenarios { start }
import ./requests { token }

// One connection of a gallery. It signs in at `arrives`, or else as the scene begins. It answers
// its nth probe after the nth of `round_trips`, which repeat. At each of `asks_at`, it sends `OPEN`
// as many times as `asks_at_once` says, in one write.
pub data Visit {
  gallery: Text,
  round_trips: List<Duration>,
  arrives: Moment? = none,
  stays: Duration = forever,
  notes_probes: Bool = false,
  asks_at: List<Moment> = [],
  asks_at_once: Size = 1,
  asks_when_probed: Bool = false,
}

pub fn visit(gallery: Str, round_trip: Duration) -> Visit {
  Visit { gallery, round_trips: [round_trip] }
}

// A gallery next door, which signs in at this moment.
pub fn returns(gallery: Str, arrives: Moment) -> Visit { Visit { ..visit(gallery, 0ms), arrives } }

pub fn asking(visit: Visit, asks_at: List<Moment>) -> Visit { Visit { ..visit, asks_at } }

pub const kyoto_visit = visit("kyoto", 240ms)
pub const oslo_visit = visit("oslo", 30ms)
pub const paris_visit = visit("paris", 10ms)
pub const kyoto_and_oslo: List<Visit> = [kyoto_visit, oslo_visit]

// A line, and when the broker sent it. The greeting isn't noted, and nor are probes by default.
pub data Heard { line: Text, at: Moment }

// Runs `scene` while these galleries are connected, and returns what each visit heard.
pub fn with_galleries(visits: [Visit], scene: fn()) -> List<List<Heard>> {
  began = Clock.now()
  (_, heard) = tasks.race(scene, () => {
    all_heard = tasks.map(visits, visit => make_visit(visit, began))
    _ = tasks.sleep(forever)
    all_heard
  })

  heard
}

pub fn with_gallery(visit: Visit, scene: fn()) -> List<Heard> { with_galleries([visit], scene)[0] }

// Its arrival is timed from `began`, so a scene that sets the clock doesn't move it.
fn make_visit(visit: Visit, began: Moment) -> List<Heard> {
  var heard = List<Heard>()
  if tasks.sleep((visit.arrives else began) - began) is :woke {
    // A visit ends when the connection or the scene does.
    tasks.limit_waits(visit.stays, () => listen(visit, edit heard)) catch _ {}
  }

  heard
}

fn listen(visit: Visit, edit heard: List<Heard>) {
  socket = net.connect("127.0.0.1", scenarios.port)
  socket.add("HELLO {token(visit.gallery)}\n")
  tasks.cancel_when(() => answer_probes(socket, visit, edit heard), () => ask(socket, visit))
}

fn ask(socket: net.Conn, visit: Visit) {
  for at in visit.asks_at {
    if tasks.sleep(at - Clock.now()) is not :woke { return }
    _ = Net.write(socket, "OPEN\n".repeat(visit.asks_at_once))
  }

  _ = tasks.sleep(forever)
}

fn answer_probes(socket: net.Conn, visit: Visit, edit heard: List<Heard>) {
  // Each answer has a task of its own, so that a slow one doesn't hold up the reading.
  queue.Queue<Int>.new(1).feed_workers(
    start => {
      var lines = streams.LineReader.new(2_048)
      while socket.next_line(edit lines) {
        line = lines.line().utf8_lossy()
        if line.strip_prefix("PING ")?.to_int() is some(number) {
          if visit.notes_probes { heard.push(Heard { line, at: Clock.now() }) }
          if visit.asks_when_probed { socket.add("OPEN\n") }
          if not start(number) { return }
        } else if line != "OK gallery {visit.gallery}" {
          heard.push(Heard { line, at: Clock.now() })
        }
      }
    },
    number => {
      _ = tasks.sleep(visit.round_trips[(number - 1) % visit.round_trips.size])
      _ = Net.write(socket, "PONG {number}\n")
    },
  )
}
