// Signs each connection in, and hands it to the code for its role.
import net
import server/listener
import server/saved_state
import ./access { Roster }
import ./damage { Damage }
import ./gallery
import ./holds { Holds }
import ./plan { Cap }
import ./protocol
import ./publisher
import ./windows

pub fn options(shutdown_delay: Duration) -> listener.Options {
  listener.Options {
    idle_timeout: 10s,
    request_read_timeout: 10s,
    shutdown_delay,
    shutdown_timeout: shutdown_delay + 4s,
    files_per_connection: 0,
  }
}

pub fn handle_connection(edit connection: listener.Connection, roster: Roster, cap: Cap) {
  // Only a publisher's connection can read or change the saved data, which has every release, or
  // the holds. A gallery's only gets its listing of the open windows from them.
  claim never uses saved_state.Store except [publisher.serve, windows.lines]
  claim never uses Holds except [publisher.serve, windows.lines]
  claim never uses Damage except [publisher.serve, windows.lines]
  claim before publisher.serve { Roster.identify(roster) returned :publisher(_) }
  claim before gallery.serve(_, name) { Roster.identify(roster) returned :gallery(name) }

  connection.mark_idle()
  line = connection.read_line(protocol.max_line_size)
  identity = roster.identify(connection.socket, protocol.parse_hello(line)) catch reason {
    return connection.send("ERR {reason.name}\n")
  }

  match identity {
    :publisher(name) => {
      connection.send("OK publisher {name}\n")
      publisher.serve(edit connection, roster, cap)
    }
    :gallery(name) => gallery.serve(edit connection, name)
  }
}

pub fn send_goodbye(socket: net.Conn, reason: listener.EndReason) {
  claim never uses saved_state.Store
  claim never uses Holds

  match reason {
    :full => _ = Net.write(socket, "ERR busy\n")
    :idle => _ = Net.write(socket, "ERR timeout\n")
    :too_long => _ = Net.write(socket, "ERR long\n")
    :draining | :stopped(_) | :closed | :aborted => {}
  }
}
