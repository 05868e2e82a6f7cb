// Who may connect, and as what. A gallery is known by its token, and not by its address.
import net
import server/auth_throttle
import server/config
import ./protocol { Name, Rejection }

pub type Roster { publishers: config.Tokens, galleries: config.Tokens }

pub type Identity = publisher(name: Text) | gallery(name: Text)

pub fn read_roster() -> Roster {
  publishers = config.tokens_from_env("PUBLISHERS")
  galleries = config.tokens_from_env("GALLERIES")
  if publishers.overlaps(galleries) {
    fail config.exit_error(2, "PUBLISHERS and GALLERIES have a token in common")
  }

  if (publishers.names() + galleries.names()).any(name => Name.of(name) is none) {
    fail config.exit_error(2, "a name has to be 1 to 64 letters, digits, '-', '_' or '.'")
  }

  Roster { publishers, galleries }
}

// These are in alphabetical order.
pub fn Roster.gallery_names(self) -> List<Text> {
  // A gallery with two tokens is still one gallery. `names` says so too, but not in a claim.
  claim result.all_distinct(name => name)

  // No gallery that has a token is left out of the plans or the record.
  claim every name: Text { result.has(name) == @galleries.names().has(name) }

  Set.of(@galleries.names()).keys()
}

pub fn Roster.identify(self, socket: net.Conn, token: Str) -> Identity {
  // A role takes one of that role's tokens.
  claim if succeeds {
    match result {
      :publisher(name) =>
        auth_throttle.verify_token_text(_, token, @publishers) returned :valid(name)
      :gallery(name) => auth_throttle.verify_token_text(_, token, @galleries) returned :valid(name)
    }
  }

  if owner(socket, token, @galleries) is some(name) { return :gallery(name) }
  :publisher(owner(socket, token, @publishers) else fail Rejection.denied)
}

fn owner(socket: net.Conn, token: Str, tokens: config.Tokens) -> Text? {
  match auth_throttle.verify_token_text(socket, token, tokens) {
    :valid(name) => name
    :invalid => none
    :try_later => fail Rejection.busy
  }
}
