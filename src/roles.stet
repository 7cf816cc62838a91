// Who a client is. Each role has a token, which the server reads from TOKENS.
import json
import net
import settings
import server/auth_throttle
import server/config
import ./lots { Machine, Malaxer, Stage }

// Every connection begins as a visitor's, which can only ask questions.
pub type Role = visitor | operator | station(Machine)

pub fn Role.name(self) -> Str {
  match self {
    :visitor => "visitor"
    :operator => "operator"
    :station(machine) => machine.name()
  }
}

// The station that has a lot asks to pass it on. No station has a waiting lot, so the crusher asks.
pub fn may_request(role: Role, destination: Stage) -> Bool {
  match destination {
    :crusher | :malaxer => role is :station(:crusher)
    :decanter => role is :station(:malaxer(_))
    :waiting | :done => false
  }
}

fn role_of_owner(owner: Str) -> Role? {
  if owner == "operator" { :operator } else { :station(try lots.machine_named(owner)) }
}

const required_roles: List<Str> = ["operator", "crusher", "malaxer", "decanter"]

// A shorter token can be guessed, and a longer one doesn't fit on a line after "AUTH ".
const min_token_size = 16
const max_token_size = 1_019

// A missing or misspelled role, or an unusable token, stops the server now, and not when a lot is
// halfway through.
pub fn read_tokens() -> config.Tokens {
  // This comes first, since the library's own refusal of an empty or huge token names no role.
  if settings.secret("TOKENS") is some(setting) {
    for (token, owner) in list_tokens(setting.expose()) { check_token(token, owner) }
  }

  tokens = config.tokens_from_env("TOKENS")
  has_every_role = required_roles.all(role => tokens.has(role))
  if not has_every_role or tokens.names().any(owner => role_of_owner(owner) is none) {
    fail config.invalid(
      "TOKENS",
      "must name operator, crusher, malaxer and decanter, and no others but malaxer2 to malaxer12",
    )
  }

  tokens
}

// A mill has the malaxers that TOKENS names.
pub fn list_malaxers(tokens: config.Tokens) -> List<Malaxer> {
  claim every which: Malaxer { result.has(which) == tokens.has(which.name) }

  Malaxer.all.filter(malaxer => tokens.has(malaxer.name))
}

// Returns each token with its owner, from either form that `config.tokens_from_env` reads. That
// keeps only their hashes.
fn list_tokens(setting: Str) -> List<(Text, Text)> {
  if setting.trim().starts_with("\{") {
    owners = json.try_decode<Map<Text, Text>>(setting)
      else fail config.invalid("TOKENS", "its JSON must map each token to a role, once")
    return owners.map((token, owner) => (token, owner))
  }

  setting.split(',').map(pair => {
    (owner, token) = pair.cut(':')
    (token else "", owner)
  })
}

fn check_token(token: Str, owner: Str) {
  // An owner that's no role is refused later. It isn't named, since it may be a misplaced token.
  role = role_of_owner(owner) else return
  if not (min_token_size <= token.size <= max_token_size) {
    fail config.invalid(
      "TOKENS",
      "the {role.name()} token must have {min_token_size} to {max_token_size} bytes",
    )
  }

  // The listener drops a connection that begins "AUTH word HTTP/1.1", as it would a browser's.
  if token.split(' ').list() is [_, second] and second.starts_with("HTTP/") {
    fail config.invalid("TOKENS", "the {role.name()} token can't be sent, since it looks like HTTP")
  }
}

pub type SignInFailure = bad_token | try_later

pub fn sign_in(socket: net.Conn, token: Str, tokens: config.Tokens) -> Role {
  // A client gets a role only if the token is that role's, and a valid token is never turned away.
  claim if succeeds {
    last auth_throttle.verify_token_text(_, checked, known) returned :valid(owner)
      and checked == token
      and identical(known, tokens)
      and match result {
        :visitor => false
        :operator => owner == "operator"
        :station(:crusher) => owner == "crusher"
        :station(:malaxer(which)) => owner == which.name
        :station(:decanter) => owner == "decanter"
      }
  }

  claim if fails { auth_throttle.verify_token_text never returned :valid(_) }

  match auth_throttle.verify_token_text(socket, token, tokens) {
    :valid(owner) => role_of_owner(owner) else panic("read_tokens accepts only the roles' names")
    :invalid => fail SignInFailure.bad_token
    :try_later => fail SignInFailure.try_later
  }
}
