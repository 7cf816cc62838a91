// The setting TOKENS, and which tokens stop the start.
import json
import server/scenarios { checkpoint, send_sigterm }
import ./helpers {
  expect_refused_start, restart, role_names, send, token_of, tokens_for, tokens_with,
  with_no_server, with_server,
}

with scenarios

test "the server doesn't start unless the tokens are for the four roles, and malaxers 2 to 12 at most" {
  owners: List<Str> = each(
    ["operator", "crusher", "malaxer"],
    ["crusher", "malaxer", "decanter"],
    ["operator", "crusher", "malaxer", "decanter", "press"],
    ["operator", "crusher", "malaxer", "decanter", "malaxer1"],
    ["operator", "crusher", "malaxer", "decanter", "malaxer13"],
    ["operator", "crusher", "malaxer2", "decanter"],
  )
  with_no_server(() => expect_refused_start(["--new-mill", tokens_for(owners)], 2, "must name"))
}

test "a short token stops a restart too, and leaves the records as they were" {
  token = "x".repeat(each(1, 15))
  with_server(() => {
    send_sigterm()
    expect_refused_start([tokens_with("operator", token)], 2, "operator")
  })
}

test "a token that's written in its role's place stops the start, and isn't logged" {
  token = token_of("crusher")
  setting = each("{token}:crusher", "{token}", "\{\"crusher\":\"{token}\"}", "\{\"{token}\":")
  with_no_server(() => {
    since = checkpoint()
    expect_refused_start(["--new-mill", "TOKENS={setting}"], 2, "TOKENS")
    expect since.places_reached(token) == []
  })
}

test "a token may have spaces in it, and may fill the line" {
  token: Text =
    each("six words make a long passphrase", "two  spaces  at  a  time", "x".repeat(1_019))
  with_server(() => {
    send_sigterm()
    restart([tokens_with("operator", token)])
    expect send("terminal", "AUTH {token}") == "OK operator"
  })
}

test "a token of 15 or 1,020 bytes stops the start, and one of 16 or 1,019 signs in" {
  (wrong, right) = each(("x".repeat(15), "x".repeat(16)), ("x".repeat(1_020), "x".repeat(1_019)))
  owner = each("malaxer", "malaxer12")
  with_no_server(() => {
    since = checkpoint()
    expect_refused_start(["--new-mill", tokens_with(owner, wrong)], 2, owner)
    expect since.places_reached(wrong.first_bytes(15)) == []

    restart(["--new-mill", tokens_with(owner, right)])
    expect send("terminal", "AUTH {right}{each("", "\r")}") == "OK {owner}"
  })
}

// The listener drops a connection whose first line looks like an HTTP request.
test "a token that makes its AUTH line look like HTTP stops the start" {
  with_no_server(() => {
    since = checkpoint()
    tokens = tokens_with("crusher", "a-long-enough-word HTTP/1.1")
    expect_refused_start(["--new-mill", tokens], 2, "crusher")
    expect since.places_reached("a-long-enough-word") == []
  })
}

// ## Any size and form

type TokenSize = Int where 0 <= it <= 20_000

// A token is a run of one letter, and then the ending.
table Ending | text: Str {
  plain      | ""
  accented   | "é"
  colon      | "q:q"
  words      | "q and q"
  protocol   | "q HTTP/1.1"
}

type RoleIndex = Int where 0 <= it < role_names.size

data Listing { role: RoleIndex, size: TokenSize, ending: Ending, is_json: Bool, is_spare: Bool }

// Starts a new mill with the listed token, which is in place of its role's usual one, or a spare.
fn check_start(listing: Listing) {
  owner = role_names[listing.role]
  token = "q".repeat(max(listing.size - listing.ending.text.size, 0)) + listing.ending.text
  kept = role_names.filter(role => listing.is_spare or role != owner)
  pairs: List<(Text, Text)> = kept.map(role => (token_of(role), "{role}")) + [(token, "{owner}")]
  tokens = if listing.is_json {
    json.encode(Map.of_pairs(pairs))
  } else {
    pairs.map(pair => "{pair.1}:{pair.0}").join(",")
  }

  with_no_server(() => {
    settings: List<Text> = ["--new-mill", "TOKENS={tokens}"]
    if 16 <= token.size <= 1_019 and listing.ending is not :protocol {
      restart(settings)
      expect send("terminal", "AUTH {token}") == "OK {owner}"
    } else {
      since = checkpoint()
      expect_refused_start(settings, 2, owner)
      expect role_names.filter(role => since.was_logged(role)) == [owner]
      expect since.places_reached("qq") == []
      expect since.places_reached("secret-token") == []
    }
  })
}

test "the server starts only with tokens that are long enough, and that sign in" (
  listing: Listing,
) {
  check_start(listing)
}

// The last size is more than the library's own check allows, whose message names no role.
test "a token's limits are in bytes, for every role and in either form of TOKENS" {
  (size, ending): (Int, Ending) = each(
    (0, :plain),
    (15, :accented),
    (16, :accented),
    (1_019, :accented),
    (1_020, :accented),
    (20_000, :plain),
  )
  check_start(Listing {
    role: each(0..4),
    size,
    ending,
    is_json: each(false, true),
    is_spare: true,
  })
}
