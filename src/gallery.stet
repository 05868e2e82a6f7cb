// Keeps a gallery's connection in the registry, measures it with probes, and answers its `OPEN`s.
import tasks
import server/listener
import ./delay { Milliseconds, RoundTrips }
import ./links { Links, Membership }
import ./protocol
import ./windows

const first_probes_interval = 100ms  // A new connection has no head start until it's measured.
const probe_interval = 5s
const answer_timeout = 10s

const never_woken = tasks.Notify.new()

pub fn serve(edit connection: listener.Connection, name: Str) {
  // It only gets its own listing, and only if it has asked for one.
  claim before windows.lines(gallery, id) {
    any Links.join(joined, _) returned found {
      joined == name and found is some(member) and member.gallery == gallery and member.id == id
    }
  }

  claim before windows.lines {
    last listener.Connection.read_line(_, _) returned line and line == "OPEN"
  }

  membership = Links.join(name, connection.socket) else return connection.send("ERR many\n")

  // Nothing has waited since the join, so no announcement can come before this line.
  write_line(connection, "OK gallery {name}")
  connection.idle_timeout = answer_timeout
  var round_trips = RoundTrips.new(), probe_number = 0
  loop {
    probe_number += 1
    round_trips.add(probe(edit connection, membership, probe_number) else break)
    is_measured = probe_number >= delay.min_round_trips
    if is_measured { Links.set_delay(name, membership.id, round_trips.delay()) }

    pause = if is_measured { probe_interval } else { first_probes_interval }
    if not rest(edit connection, membership, pause) { break }
  }

  write_line(connection, "ERR unknown")
}

// Returns the round trip, or none if the gallery sent anything but the answer or `OPEN`.
fn probe(edit connection: listener.Connection, member: Membership, number: Int) -> Milliseconds? {
  sent_at = Clock.monotonic()
  deadline = sent_at + answer_timeout
  write_line(connection, "PING {number}")
  connection.mark_idle()
  loop {
    line = connection.read_line(protocol.max_line_size)
    if line == "PONG {number}" { return (Clock.monotonic() - sent_at).ms() }
    if line != "OPEN" { return none }
    tasks.limit_waits(deadline - Clock.monotonic(), () => list_windows(connection, member))
    if not has_input_before(edit connection, deadline) { fail listener.EndReason.idle }
  }
}

// Waits until the next probe is due. Returns false if the gallery sent anything but `OPEN`.
fn rest(edit connection: listener.Connection, member: Membership, pause: Duration) -> Bool {
  deadline = Clock.monotonic() + pause
  while has_input_before(edit connection, deadline) {
    if not read_open(edit connection) { return false }
    tasks.limit_waits(answer_timeout, () => list_windows(connection, member))
  }

  true
}

fn has_input_before(edit connection: listener.Connection, deadline: MonotonicTime) -> Bool {
  connection.mark_idle()
  time_left = deadline - Clock.monotonic()
  time_left > 0s and connection.wait_for_input_or(never_woken, time_left, () => false) is :input
}

// Returns false as soon as the line can't be `OPEN`, even if it's too long or never ends.
fn read_open(edit connection: listener.Connection) -> Bool {
  while "OPEN\r".bytes.starts_with(connection.buffered()) {
    connection.fill_buffer() catch _ { return false }
  }

  has_arrived = ["OPEN\n", "OPEN\r\n"].any(line => connection.buffered().starts_with(line))
  has_arrived and connection.read_line(protocol.max_line_size) == "OPEN"
}

fn list_windows(connection: listener.Connection, member: Membership) {
  reply = protocol.listing(windows.lines(member.gallery, member.id)) catch e {
    Log.line("can't list the open windows: {e}")
    "ERR down"
  }

  // `Net.write` may let other tasks run first, and a copy could then overtake a listing that lacks
  // it. So it's only for what the system won't take at once.
  text = "{reply}\n"
  :sent(count) = Net.write_some(connection.socket, text) else fail listener.EndReason.aborted
  if count == text.size { return }

  Links.set_backed_up(member.gallery, member.id, true)
  if Net.write(connection.socket, text.bytes[count..]) is not :sent {
    fail listener.EndReason.aborted
  }

  Links.set_backed_up(member.gallery, member.id, false)
}

fn write_line(connection: listener.Connection, line: Str) {
  if not links.write_line(connection.socket, line) { fail listener.EndReason.aborted }
}
