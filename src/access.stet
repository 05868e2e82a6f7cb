// Who may connect, and as what.
import net
import server/auth_throttle
import server/config
import ./protocol { Rejection }

pub type Roster { publishers: config.Tokens }

pub type Identity = publisher(name: Text)

pub fn read_roster() -> Roster { Roster { publishers: config.tokens_from_env("PUBLISHERS") } }

pub fn Roster.identify(self, socket: net.Conn, token: Str) -> Identity {
  match auth_throttle.verify_token_text(socket, token, @publishers) {
    :valid(name) => :publisher(name)
    :invalid => fail Rejection.denied
    :try_later => fail Rejection.busy
  }
}
