// `AUTH`, and what protects a role. The setting TOKENS is in tokens.tests.
import fake_net
import server/scenarios {
  checkpoint, close, count_files_containing, send_sigterm, set_disk_fault, wait, write_bytes,
}
import ./helpers {
  hand_off, register, restart, role_names, send, sign_in, token_of, tokens_with, with_server,
}

with scenarios

test "a wrong token closes the connection, even one that was signed in" {
  with_server(() => {
    reply = write_bytes(each("grower", "operator"), "AUTH operator\nREGISTER A Ana\n", 1s)
    expect reply.bytes() == "ERR bad_token\n"
    expect reply.is_closed()
    expect send("crusher", "WHERE A") == "ERR unknown_lot A"
  })
}

// One terminal may speak for several stations in turn, and `CLEARED` doesn't name its machine.
test "a malformed sign-in doesn't leave the next confirmation to the previous station" {
  line = each("AUTH", "AUTH ", "AUTH malaxer {token_of("malaxer")}")
  with_server(() => {
    register(["A"])
    hand_off("crusher", "A", "crusher")
    hand_off("crusher", "A", "malaxer")
    hand_off("malaxer", "A", "decanter")
    reply = write_bytes("crusher", "{line}\nCLEARED A\n", 1s)
    expect send("grower", "MACHINES") == "OK crusher=A malaxer=A decanter=A"
    expect reply.bytes() == "ERR bad_token\n"
    expect reply.is_closed()
  })
}

test "a role ends with its connection, or at the next sign-in" {
  with_server(() => {
    sign_in("operator", "crusher")
    expect send("operator", "REGISTER A Ana") == "ERR not_allowed"

    sign_in("operator", "operator")
    close("operator")
    expect send("operator", "REGISTER A Ana") == "ERR not_allowed"
  })
}

// ## Wrong tokens

const public_address = "8.8.8.8"

// Sends a token on a new connection from this address, and returns the reply. The named
// connections won't do, since they all come from the loopback address.
fn try_token(address: Str, token: Str) -> Text {
  fake_net.at(address)
  :ok(socket) = Net.connect("127.0.0.1", scenarios.port) else panic("the server is listening")
  expect Net.write(socket, "AUTH {token}\n") is :sent

  var reply = List<u8>()
  expect Net.read(socket, edit reply, 100) is :ok(_)
  if reply.starts_with("ERR ") { expect Net.read(socket, edit reply, 100) is :closed }
  reply.utf8_lossy().trim_end()
}

test "a public address that keeps guessing short tokens is told to try later" {
  with_server(() => {
    guess = "x".repeat(15)
    for _ in 0..30 { expect try_token(public_address, guess) == "ERR bad_token" }
    expect try_token(public_address, guess) == "ERR try_later"
    expect try_token("9.9.9.9", guess) == "ERR bad_token"
    expect try_token(public_address, token_of("crusher")) == "OK crusher"

    wait(2s)
    expect try_token(public_address, guess) == "ERR bad_token"
    expect try_token(public_address, guess) == "ERR try_later"
  })
}

// README.md warns of this. It also means that nobody can lock a station out by guessing.
test "nothing limits guesses from the mill's own network, or guesses of 16 bytes" {
  (address, size) = each(("127.0.0.1", 1), ("192.168.1.20", 1), (public_address, 16))
  with_server(() => {
    for _ in 0..100 {
      expect try_token(address, "x".repeat(size)) == "ERR bad_token"
    }

    expect try_token(address, token_of("crusher")) == "OK crusher"
  })
}

test "a near miss is refused like any other token, and no token is logged or saved" {
  since = checkpoint()
  with_server(() => {
    token = token_of("crusher")
    for guess in [
      token.first_bytes(token.size - 1),
      "{token}x",
      token.upper_ascii(),
      "crusher:{token}",
      "crusher {token}",
      "{token} x",
      "",
      "x",
    ] {
      expect try_token("127.0.0.1", guess) == "ERR bad_token"
    }

    expect send("stranger", token) == "ERR unknown_command"
    register(["A"])
    expect count_files_containing("Grower of A") > 0
    set_disk_fault(:full)
    expect send("crusher", "HANDOFF A crusher") == "ERR unconfirmed"

    for role in role_names {
      expect since.places_reached(token_of(role)) == []
      expect count_files_containing(token_of(role)) == 0
    }
  })
}

test "a restart retires the token that a new one replaces" {
  token = "x".repeat(16)
  with_server(() => {
    send_sigterm()
    restart([tokens_with("operator", token)])
    expect try_token("127.0.0.1", token) == "OK operator"
    expect try_token("127.0.0.1", token_of("operator")) == "ERR bad_token"
  })
}
