// The limits on a line and on silence, and when the server closes a connection.
import server/scenarios { checkpoint, send_sigterm, wait, write_bytes }
import ./helpers { hand_off, register, send, with_server }

with scenarios

test "a quiet station stays connected, and a quiet visitor doesn't" {
  with_server(() => {
    expect send("grower", "WHERE A") == "ERR unknown_lot A"
    wait(12h, jumps: 10)
    expect write_bytes("grower", "", 1s).is_closed()
    expect send("malaxer", "WHERE A") == "ERR unknown_lot A"
  })
}

test "bad arguments leave the connection open, and a line may end in CR LF" {
  with_server(() => {
    expect send("grower", "WHERE\nWHERE A\r") == "ERR bad_arguments\nERR unknown_lot A"
  })
}

test "a line that isn't a command closes the connection, and the lines after it aren't run" {
  with_server(() => {
    reply = write_bytes("stranger", "HELLO\nWHERE A\n", 1s)
    expect reply.bytes() == "ERR unknown_command\n"
    expect reply.is_closed()
  })
}

test "a line that's too long closes the connection" {
  with_server(() => {
    expect send("grower", "WHERE A".pad_end(1_024)) == "ERR unknown_lot A"
    reply = write_bytes("grower", "WHERE A".pad_end(1_025) + "\n", 1s)
    expect reply.bytes() == "ERR too_long\n"
    expect reply.is_closed()
  })
}

test "a line has 30 seconds from its first byte, and one that takes longer is never run" {
  with_server(() => {
    register(["A"])
    hand_off("crusher", "A", "crusher")
    hand_off("crusher", "A", "malaxer")
    wait(2m)

    // The line comes in pieces, so that the station is never silent for long.
    for piece in ["CLEAR", "ED", " A"] {
      expect not write_bytes("crusher", piece, 9_900ms).is_closed()
    }

    if each(true, false) {
      expect send("crusher", "") == "OK cleared A"
    } else {
      reply = write_bytes("crusher", " ", 1s)
      expect reply.bytes() == ""
      expect reply.is_closed()
      expect send("grower", "MACHINES") == "OK crusher=A malaxer=A decanter=-"
    }
  })
}

test "a visitor may be silent for a minute, and a station for a day" {
  (client, limit) = each(("grower", 1m), ("crusher", 24h))
  with_server(() => {
    expect send(client, "WHERE A") == "ERR unknown_lot A"
    wait(limit - 3s, jumps: 10)
    expect not write_bytes(client, "", 1s).is_closed()
    expect write_bytes(client, "", 4s).is_closed()
  })
}

test "a shutdown doesn't wait for an idle client" {
  with_server(() => {
    expect send("grower", "WHERE A") == "ERR unknown_lot A"
    since = checkpoint()
    send_sigterm()
    expect since.exit_codes() == [0]
    expect checkpoint().at - since.at < 1_000
  })
}
