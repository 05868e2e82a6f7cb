// Answers a publisher's requests. A write gets its reply only once it's on disk.
import error
import tasks
import time
import server/listener
import server/rules
import server/saved_state
import ./access { Roster }
import ./damage
import ./links { Links }
import ./plan { Cap }
import ./protocol { listing, Rejection, Request }
import ./record
import ./state { database }
import ./withdrawal

pub fn serve(edit connection: listener.Connection, roster: Roster, cap: Cap) {
  // Nothing that a publisher asks for reaches a gallery from here.
  claim never uses network except [
    listener.Connection.read_line,
    listener.Connection.send,
    saved_state.Store,
  ]

  connection.idle_timeout = 10m
  loop {
    connection.mark_idle()
    line = connection.read_line(protocol.max_line_size)
    reply = respond(protocol.parse_request(line), roster, cap) catch e {
      match e {
        // The client may be speaking another protocol, so its later lines mustn't run as commands.
        Rejection(:unknown) => return connection.send("ERR unknown\n")
        Rejection(reason) => "ERR {reason.name}"
        error.Error(_) | tasks.StopReport(_) => {
          Log.line("can't use the store: {e}")
          "ERR down"
        }
        withdrawal.Stopped(_) => return  // No reply is known to be true.
      }
    }

    connection.send("{reply}\n")
  }
}

fn respond(request: Request, roster: Roster, cap: Cap) -> Text {
  match request {
    :release(name, opening, closes, text) => {
      // The store's `tx.now` won't do, since it stands still for a while if the clock is set back.
      // Checking that the name has no record may meet a damaged row, which stops the task.
      opens = tasks.isolated(
        () => database.change(
          rules.no_caller(),
          (state, _) => state.schedule(name, opening, text, Clock.now(), closes),
        )
      )
      "OK {time.format(opens)}"
    }
    :cancel(name) => {
      withdrawal.cancel(name)
      "OK"
    }
    :close(name) => {
      withdrawal.close(name, cap)
      "OK"
    }
    :record(name) => {
      saved = damage.read(name, state => state.record(name))
      listing(record.lines(saved, roster.gallery_names()))
    }
    :galleries => listing(roster.gallery_names().map(name => describe_gallery(name)))
  }
}

fn describe_gallery(name: Str) -> Text {
  delays = Links.of(name).map(link => "{link.delay}ms")
  "{name} {if delays.is_empty() { "offline" } else { delays.join(" ") }}"
}
