// Who a client is. Each role has a token, which the server reads from TOKENS.
import net
import server/auth_throttle
import server/config
import ./lots { Machine }

// Every connection begins as a visitor's, which can only ask questions.
pub type Role = visitor | operator | station(Machine)

pub fn Role.name(self) -> Str {
  match self {
    :visitor => "visitor"
    :operator => "operator"
    :station(machine) => machine.name
  }
}

// The station that has a lot asks to pass it on. No station has a waiting lot, so the crusher asks.
pub table requester(destination: Machine) -> Role {
  :crusher or :malaxer => :station(:crusher)
  :decanter            => :station(:malaxer)
}

fn role_of_owner(owner: Str) -> Role? {
  if owner == "operator" { :operator } else { :station(try Machine.from_name(owner)) }
}

// A missing or misspelled role stops the server now, and not when a lot is halfway through.
pub fn read_tokens() -> config.Tokens {
  tokens = config.tokens_from_env("TOKENS")
  has_every_role = tokens.has("operator") and Machine.all.all(machine => tokens.has(machine.name))
  if not has_every_role or tokens.names().any(owner => role_of_owner(owner) is none) {
    fail config.invalid(
      "TOKENS",
      "must name operator, crusher, malaxer and decanter, and no others",
    )
  }

  tokens
}

pub type SignInFailure = bad_token | try_later

pub fn sign_in(socket: net.Conn, token: Str, tokens: config.Tokens) -> Role {
  // A client gets a role only if the token is that role's, and a valid token is never turned away.
  claim if succeeds {
    last auth_throttle.verify_token_text(_, checked, known) returned :valid(owner)
      and checked == token
      and identical(known, tokens)
      and match result {
        :visitor => false
        :operator => owner == "operator"
        :station(:crusher) => owner == "crusher"
        :station(:malaxer) => owner == "malaxer"
        :station(:decanter) => owner == "decanter"
      }
  }

  claim if fails { auth_throttle.verify_token_text never returned :valid(_) }

  match auth_throttle.verify_token_text(socket, token, tokens) {
    :valid(owner) => role_of_owner(owner) else panic("read_tokens accepts only the roles' names")
    :invalid => fail SignInFailure.bad_token
    :try_later => fail SignInFailure.try_later
  }
}
