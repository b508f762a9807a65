// The cooperative's members, and how one signs in.
import net
import server/auth_throttle
import server/config
import ./names { Name }
import ./rejection { Rejection }

pub type Members { tokens: config.Tokens, pub readonly names: List<Name> }

// Reads MEMBERS, which is a list such as `rina:TOKEN,mala:TOKEN`.
pub fn from_env() -> Members {
  tokens = config.tokens_from_env("MEMBERS")
  var found = List<Name>()
  for written in tokens.names() {
    name = names.parse(written) else fail config.exit_error(2, "MEMBERS has a bad name: {written}")
    found.push_unique(name)
  }

  Members { tokens, names: found }
}

// Returns the name of the member whose token this is.
pub fn Members.sign_in(self, socket: net.Conn, token: Str) -> Name {
  claim if succeeds {
    any auth_throttle.verify_token_text(_, checked, _) returned :valid(owner) {
      checked == token and names.parse(owner) == result
    }
  }

  match auth_throttle.verify_token_text(socket, token, @tokens) {
    :valid(name) => names.parse(name) else panic("the names were checked at startup")
    :invalid => fail Rejection(:denied, "no member has that token")
    :try_later => fail Rejection(:denied, "there have been too many wrong tokens, so try later")
  }
}
