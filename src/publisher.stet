// Answers a publisher's requests. A write gets its reply only once it's on disk.
import error
import time
import server/listener
import server/rules
import ./protocol { Rejection, Request }
import ./state { database }

pub fn serve(edit connection: listener.Connection) {
  connection.idle_timeout = 10m
  loop {
    connection.mark_idle()
    line = connection.read_line(protocol.max_line_size)
    reply = respond(protocol.parse_request(line)) catch e {
      match e {
        // The client may be speaking another protocol, so its later lines mustn't run as commands.
        Rejection(:unknown) => return connection.send("ERR unknown\n")
        Rejection(reason) => "ERR {reason.name}"
        error.Error(failure) => {
          Log.line("can't use the store: {failure}")
          "ERR down"
        }
      }
    }

    connection.send("{reply}\n")
  }
}

fn respond(request: Request) -> Text {
  match request {
    :release(name, opening, text) => {
      opens = database.change(
        rules.no_caller(),
        (state, tx) => state.schedule(name, opening, text, tx.now),
      )
      "OK {time.format(opens)}"
    }
  }
}
