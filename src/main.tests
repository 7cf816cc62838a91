// These tests run the real main on a simulated network, disk and clock.
import server/scenarios { checkpoint, power_loss, send_sigterm, start, write_bytes }

with scenarios

const arguments: List<Str> = ["--listen", "127.0.0.1:8090", "--data", "records"]

fn with_server(scenario: fn()) { scenarios.run(main, settings: arguments, scenario) }

// Sends a line on the named connection, which stays open. The reply is empty if none came.
fn send(connection: Str, line: Str) -> Text {
  write_bytes(connection, "{line}\n", 10s).bytes().utf8_lossy().trim_end()
}

// ## Lots

test "a registered lot is waiting, and keeps its name through a power cut" {
  with_server(() => {
    expect send("grower", "WHERE A") == "ERR unknown_lot A"
    expect send("operator", "REGISTER A Ana Ruiz") == "OK registered A"
    expect send("grower", "WHERE A") == "OK A waiting Ana Ruiz"

    power_loss()
    start([])
    expect send("operator-again", "REGISTER A Bruno") == "ERR exists A Ana Ruiz"
    expect send("grower-again", "WHERE A") == "OK A waiting Ana Ruiz"
  })
}

// ## Connections

test "bad arguments leave the connection open, and a line may end in CR LF" {
  with_server(() => {
    expect send("grower", "WHERE\nWHERE A\r") == "ERR bad_arguments\nERR unknown_lot A"
  })
}

test "a line that isn't a command closes the connection, and the lines after it aren't run" {
  with_server(() => {
    reply = write_bytes("stranger", "HELLO\nWHERE A\n", 1s)
    expect reply.bytes() == "ERR unknown_command\n"
    expect reply.is_closed()
  })
}

test "a line that's too long closes the connection" {
  with_server(() => {
    expect send("grower", "WHERE A".pad_end(1_024)) == "ERR unknown_lot A"
    reply = write_bytes("grower", "WHERE A".pad_end(1_025) + "\n", 1s)
    expect reply.bytes() == "ERR too_long\n"
    expect reply.is_closed()
  })
}

test "a shutdown doesn't wait for an idle client" {
  with_server(() => {
    expect send("grower", "WHERE A") == "ERR unknown_lot A"
    since = checkpoint()
    send_sigterm()
    expect since.exit_codes() == [0]
    expect checkpoint().at - since.at < 1_000
  })
}
