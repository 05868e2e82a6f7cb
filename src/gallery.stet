// Keeps a gallery's connection in the registry, and measures it with probes.
import tasks
import server/listener
import ./delay { Milliseconds, RoundTrips }
import ./links { Links }
import ./protocol

const first_probes_interval = 100ms  // A new connection has no head start until it's measured.
const probe_interval = 5s
const answer_timeout = 10s

const never_woken = tasks.Notify.new()

pub fn serve(edit connection: listener.Connection, name: Str) {
  membership = Links.join(name, connection.socket) else return connection.send("ERR many\n")

  // Nothing has waited since the join, so no announcement can come before this line.
  write_line(connection, "OK gallery {name}")
  connection.idle_timeout = answer_timeout
  var round_trips = RoundTrips.new(), probe_number = 0
  loop {
    probe_number += 1
    round_trips.add(probe(edit connection, probe_number) else break)
    is_measured = probe_number >= delay.min_round_trips
    if is_measured { Links.set_delay(name, membership.id, round_trips.delay()) }

    pause = if is_measured { probe_interval } else { first_probes_interval }
    if not stays_silent(edit connection, pause) { break }
  }

  write_line(connection, "ERR unknown")
}

// Returns the round trip, or none if the gallery sent anything but the answer.
fn probe(edit connection: listener.Connection, number: Int) -> Milliseconds? {
  sent_at = Clock.monotonic()
  write_line(connection, "PING {number}")
  connection.mark_idle()
  if connection.read_line(protocol.max_line_size) != "PONG {number}" { return none }
  (Clock.monotonic() - sent_at).ms()
}

fn stays_silent(edit connection: listener.Connection, pause: Duration) -> Bool {
  connection.mark_idle()
  connection.wait_for_input_or(never_woken, pause, () => false) is not :input
}

fn write_line(connection: listener.Connection, line: Str) {
  if not links.write_line(connection.socket, line) { fail listener.EndReason.aborted }
}
