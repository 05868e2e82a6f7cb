// Serves a gallery's connection. One task measures it and answers its `OPEN`s, since both need its
// input: measuring.stet sends the probes, answering.stet writes the listings, and this file reads.
part answering, measuring

import tasks
import server/listener
import ./delay { Milliseconds, RoundTrips }
import ./links { Links, Membership }
import ./listing_pause { ListingPause, pause_ended }
import ./protocol
import ./windows

const answer_timeout = 10s

// While listings wait for a round, the connection is still read, so that a `PONG` is timed as it
// arrives. That pauses after this many `OPEN`s, since reading a flood would delay the copies too.
const max_unanswered = 50

// The listener's only way to wait for input with a timeout of our own takes a key. With
// `pause_ended` as that key, every idle connection would wake at the end of every round.
const never_woken = tasks.Notify.new()

// `unanswered` counts the `OPEN`s that have been read, and haven't had their listings.
type Session { member: Membership, unanswered: Size = 0 }

type Line = open | pong | unexpected

pub fn serve(edit connection: listener.Connection, name: Str) {
  // It only gets its own listing, and only if it has asked for one.
  claim before windows.lines(gallery) { gallery == name }
  claim before windows.lines { write_reply.calls.size < opens_read() }

  member = Links.join(name, connection.socket) else return connection.send("ERR many\n")

  // Nothing has waited since the join, so no announcement can come before this line.
  write_line(connection, "OK gallery {name}")
  connection.idle_timeout = answer_timeout
  var session = Session { member }
  keep_measuring(edit connection, edit session) catch reason {
    if reason is :closed | :too_long { leave_and_answer(connection, edit session) }
    fail reason
  }

  leave_and_answer(connection, edit session)
  write_line(connection, "ERR unknown")
}

spec fn opens_read() -> Int {
  listener.Connection.read_line.calls.count(call => call.result is some(line) and line == "OPEN")
}

// Reads the gallery's lines and answers its `OPEN`s. Returns the first other line, or none at the
// deadline. `probe` is the number of the `PING` that's unanswered, if one is.
fn listen(
  edit connection: listener.Connection,
  edit session: Session,
  deadline: MonotonicTime,
  probe: Int?,
) -> Line? {
  loop {
    invariant session.unanswered + write_reply.calls.size <= old session.unanswered + opens_read()

    match wait_for_work(edit connection, session.unanswered, deadline) {
      :timed_out => return none
      :condition_met => {}
      :input => {
        line = read_line(edit connection, probe)
        if line is not :open { return line }
        session.unanswered += 1
      }
    }

    // Asking gives a probe no more time. Between probes, the next one waits for the listings.
    time_limit = if probe is none { answer_timeout } else { deadline - Clock.monotonic() }
    tasks.limit_waits(time_limit, () => answer(connection, edit session))
  }
}

// Waits for input, or until the unanswered `OPEN`s can be answered.
fn wait_for_work(
  edit connection: listener.Connection,
  unanswered: Size,
  deadline: MonotonicTime,
) -> listener.InputWaitResult {
  connection.mark_idle()
  time_left = deadline - Clock.monotonic()
  if time_left <= 0s { return :timed_out }
  if unanswered == 0 {
    return connection.wait_for_input_or(never_woken, time_left, () => false)
  }

  if unanswered < max_unanswered {
    return connection.wait_for_input_or(pause_ended, time_left, () => not ListingPause.is_on())
  }

  if wait_for_copies(time_left) { :condition_met } else { :timed_out }
}

// During a probe a line is due, so it's read whole, and may fail as too long or too slow. Between
// probes only `OPEN` may come, so anything else is refused at its first wrong byte.
fn read_line(edit connection: listener.Connection, probe: Int?) -> Line {
  if probe is none and not has_open_line(edit connection) { return :unexpected }
  line = connection.read_line(protocol.max_line_size)
  if line == "OPEN" { return :open }
  if probe is some(number) and line == "PONG {number}" { :pong } else { :unexpected }
}

// Waits for as long as the input could still be `OPEN`, and consumes none of it.
fn has_open_line(edit connection: listener.Connection) -> Bool {
  while "OPEN\r".bytes.starts_with(connection.buffered()) {
    connection.fill_buffer() catch _ { return false }
  }

  ["OPEN\n", "OPEN\r\n"].any(line => connection.buffered().starts_with(line))
}

fn write_line(connection: listener.Connection, line: Str) {
  if not links.write_line(connection.socket, line) { fail listener.EndReason.aborted }
}
