// Keeps a gallery's connection in the registry, measures it with probes, and answers its `OPEN`s.
import tasks
import server/listener
import ./delay { Milliseconds, RoundTrips }
import ./links { LinkId, Links, Membership }
import ./listing_pause { ListingPause, pause_ended }
import ./protocol
import ./windows

const first_probes_interval = 100ms  // A new connection has no head start until it's measured.
const probe_interval = 5s
const answer_timeout = 10s

// While listings wait for a round, the connection is still read, so that a `PONG` is timed as it
// arrives. That pauses after this many `OPEN`s, since reading a flood would delay the copies too.
const max_unanswered = 50

const never_woken = tasks.Notify.new()

// A gallery's connection, and how many of its `OPEN`s have been read and not yet answered.
data Asker { gallery: Text, link: LinkId, unanswered: Size = 0 }

pub fn serve(edit connection: listener.Connection, name: Str) {
  // It only gets its own listing, and only if it has asked for one.
  claim before windows.lines(gallery) { gallery == name }
  claim before windows.lines { write_reply.calls.size < opens_read() }

  membership = Links.join(name, connection.socket) else return connection.send("ERR many\n")

  // Nothing has waited since the join, so no announcement can come before this line.
  write_line(connection, "OK gallery {name}")
  connection.idle_timeout = answer_timeout
  var asker = Asker { gallery: name, link: membership.id }
  keep_measuring(edit connection, membership, edit asker) catch reason {
    if reason is :closed | :too_long { answer_last(connection, edit asker) }
    fail reason
  }

  answer_last(connection, edit asker)
  write_line(connection, "ERR unknown")
}

spec fn opens_read() -> Int {
  listener.Connection.read_line.calls.count(call => call.result is some(line) and line == "OPEN")
}

// Returns if the gallery sends what it shouldn't. However this ends, the connection has left the
// registry, so it's sent no copy while its last listings wait.
fn keep_measuring(
  edit connection: listener.Connection,
  take member: Membership,
  edit asker: Asker,
) {
  var round_trips = RoundTrips.new(), probe_number = 0
  loop {
    invariant asker.unanswered + write_reply.calls.size <= old asker.unanswered + opens_read()

    probe_number += 1
    round_trips.add(probe(edit connection, edit asker, probe_number) else return)
    is_measured = probe_number >= delay.min_round_trips
    if is_measured {
      Links.set_delay(member.gallery, member.id, round_trips.delay())
    }

    pause = if is_measured { probe_interval } else { first_probes_interval }
    if not rest(edit connection, edit asker, pause) { return }
  }
}

// Returns the round trip, or none if the gallery sent anything but the answer or `OPEN`.
fn probe(edit connection: listener.Connection, edit asker: Asker, number: Int) -> Milliseconds? {
  sent_at = Clock.monotonic()
  deadline = sent_at + answer_timeout
  write_line(connection, "PING {number}")
  loop {
    invariant asker.unanswered + write_reply.calls.size <= old asker.unanswered + opens_read()

    match wait_for_work(edit connection, asker, deadline) {
      :timed_out => fail listener.EndReason.idle
      :condition_met => {}
      :input => {
        line = connection.read_line(protocol.max_line_size)
        if line == "PONG {number}" { return (Clock.monotonic() - sent_at).ms() }
        if line != "OPEN" { return none }
        asker.unanswered += 1
      }
    }

    tasks.limit_waits(deadline - Clock.monotonic(), () => answer(connection, edit asker))
  }
}

// Waits until the next probe is due. Returns false if the gallery sent anything but `OPEN`.
fn rest(edit connection: listener.Connection, edit asker: Asker, pause: Duration) -> Bool {
  deadline = Clock.monotonic() + pause
  loop {
    invariant asker.unanswered + write_reply.calls.size <= old asker.unanswered + opens_read()

    match wait_for_work(edit connection, asker, deadline) {
      :timed_out => return true
      :condition_met => {}
      :input => {
        if not read_open(edit connection) { return false }
        asker.unanswered += 1
      }
    }

    tasks.limit_waits(answer_timeout, () => answer(connection, edit asker))
  }
}

// Waits for input, or until the unanswered `OPEN`s can be answered.
fn wait_for_work(
  edit connection: listener.Connection,
  asker: Asker,
  deadline: MonotonicTime,
) -> listener.InputWaitResult {
  connection.mark_idle()
  time_left = deadline - Clock.monotonic()
  if time_left <= 0s { return :timed_out }
  if asker.unanswered == 0 {
    return connection.wait_for_input_or(never_woken, time_left, () => false)
  }

  if asker.unanswered < max_unanswered {
    return connection.wait_for_input_or(pause_ended, time_left, () => not ListingPause.is_on())
  }

  if wait_for_copies(time_left) { :condition_met } else { :timed_out }
}

// Returns false if a round's copies are still leaving.
fn wait_for_copies(timeout: Duration) -> Bool {
  has_ended = pause_ended.wait_until(timeout, () => not ListingPause.is_on())
  if tasks.is_canceled() { fail listener.EndReason.aborted }
  has_ended
}

// Returns false as soon as the line can't be `OPEN`, even if it's too long or never ends.
fn read_open(edit connection: listener.Connection) -> Bool {
  while "OPEN\r".bytes.starts_with(connection.buffered()) {
    connection.fill_buffer() catch _ { return false }
  }

  has_arrived = ["OPEN\n", "OPEN\r\n"].any(line => connection.buffered().starts_with(line))
  has_arrived and connection.read_line(protocol.max_line_size) == "OPEN"
}

// Answers the `OPEN`s that have been read, unless a round's copies are leaving.
fn answer(connection: listener.Connection, edit asker: Asker) {
  while asker.unanswered > 0 {
    invariant asker.unanswered + write_reply.calls.size == old asker.unanswered

    reply = protocol.listing(windows.lines(asker.gallery) else return) catch e {
      Log.line("can't list the open windows: {e}")
      "ERR down"
    }

    asker.unanswered -= 1
    write_reply(connection, asker, reply)
  }
}

fn answer_last(connection: listener.Connection, edit asker: Asker) {
  tasks.limit_waits(answer_timeout, () => {
    while asker.unanswered > 0 and wait_for_copies(forever) { answer(connection, edit asker) }
  })
}

fn write_reply(connection: listener.Connection, asker: Asker, reply: Str) {
  // `Net.write` may let other tasks run first, and a copy could then overtake a listing that lacks
  // it. So it's only for what the system won't take at once.
  text = "{reply}\n"
  :sent(count) = Net.write_some(connection.socket, text) else fail listener.EndReason.aborted
  if count == text.size { return }

  Links.set_backed_up(asker.gallery, asker.link, true)
  if Net.write(connection.socket, text.bytes[count..]) is not :sent {
    fail listener.EndReason.aborted
  }

  Links.set_backed_up(asker.gallery, asker.link, false)
}

fn write_line(connection: listener.Connection, line: Str) {
  if not links.write_line(connection.socket, line) { fail listener.EndReason.aborted }
}
