// Probes a gallery's connection, and keeps its delay in the registry up to date.
part of gallery

const first_probes_interval = 100ms  // A new connection has no head start until it's measured.
const probe_interval = 5s

// Returns if the gallery sends what it shouldn't.
fn keep_measuring(edit connection: listener.Connection, edit session: Session) {
  var round_trips = RoundTrips.new(), probe_number = 0
  loop {
    invariant session.unanswered + write_reply.calls.size <= old session.unanswered + opens_read()

    probe_number += 1
    round_trips.add(time_probe(edit connection, edit session, probe_number) else return)
    is_measured = probe_number >= delay.min_round_trips
    if is_measured {
      Links.set_delay(session.member.gallery, session.member.id, round_trips.delay())
    }

    pause = if is_measured { probe_interval } else { first_probes_interval }
    next_probe = Clock.monotonic() + pause
    if listen(edit connection, edit session, next_probe, probe: none) is not none { return }
  }
}

// Returns the round trip, or none if the gallery sent anything but the answer or `OPEN`.
fn time_probe(
  edit connection: listener.Connection,
  edit session: Session,
  number: Int,
) -> Milliseconds? {
  sent_at = Clock.monotonic()
  write_line(connection, "PING {number}")
  line = listen(edit connection, edit session, sent_at + answer_timeout, probe: number)
    else fail listener.EndReason.idle
  if line is :pong { (Clock.monotonic() - sent_at).ms() } else { none }
}
