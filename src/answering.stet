// Writes the listings that a gallery has asked for with `OPEN`.
part of gallery

// Answers the `OPEN`s that have been read, unless a round's copies are leaving.
fn answer(connection: listener.Connection, edit session: Session) {
  while session.unanswered > 0 {
    invariant session.unanswered + write_reply.calls.size == old session.unanswered

    reply = protocol.listing(windows.lines(session.member.gallery) else return) catch e {
      Log.line("can't list the open windows: {e}")
      "ERR down"
    }

    session.unanswered -= 1
    write_reply(connection, session, reply)
  }
}

// Answers the last `OPEN`s of a connection that's ending. It leaves the registry first, so that
// it's sent no copy while they wait.
fn leave_and_answer(connection: listener.Connection, edit session: Session) {
  Links.leave(session.member.gallery, session.member.id)
  tasks.limit_waits(answer_timeout, () => {
    while session.unanswered > 0 and wait_for_copies(forever) { answer(connection, edit session) }
  })
}

// Returns false if a round's copies are still leaving.
fn wait_for_copies(timeout: Duration) -> Bool {
  has_ended = pause_ended.wait_until(timeout, () => not ListingPause.is_on())
  if tasks.is_canceled() { fail listener.EndReason.aborted }
  has_ended
}

fn write_reply(connection: listener.Connection, session: Session, reply: Str) {
  // `Net.write` may let other tasks run first, and a copy could then overtake a listing that lacks
  // it. So it's only for what the system won't take at once.
  text = "{reply}\n"
  :sent(count) = Net.write_some(connection.socket, text) else fail listener.EndReason.aborted
  if count == text.size { return }

  Links.set_backed_up(session.member.gallery, session.member.id, true)
  if Net.write(connection.socket, text.bytes[count..]) is not :sent {
    fail listener.EndReason.aborted
  }

  Links.set_backed_up(session.member.gallery, session.member.id, false)
}
