// Handles one connection. A command gets its OK only once it's on disk, and a question sees only
// what's on disk.
import error
import net
import server/listener
import server/rules
import ./mill { database, Mill, Refusal }
import ./protocol { BadLine, Command }

const max_line_size = 1_024

pub const options: listener.Options = listener.Options {
  request_read_timeout: 30s,
  shutdown_timeout: 4s,
}

pub fn handle_connection(edit connection: listener.Connection) {
  loop {
    connection.mark_idle()  // A shutdown doesn't wait for a connection that is between requests.

    // This fails if the connection drops in the middle of a line, so half a command is never run.
    line = connection.read_line(max_line_size)
    reply = respond(line) catch e {
      match e {
        // The client may be speaking another protocol, so its later lines mustn't run as commands.
        BadLine(:unknown_command) => return connection.send("ERR unknown_command\n")
        BadLine(:bad_arguments) => "ERR bad_arguments"
        Refusal(refusal) => protocol.refusal_reply(refusal)
        error.Error(failure) => {
          Log.line("can't save a change: {failure}")

          // The lines that follow may have been sent in the belief that this one would be saved.
          return connection.send("ERR unconfirmed\n")
        }
      }
    }

    connection.send("{reply}\n")
  }
}

fn respond(line: [u8]) -> Text {
  match protocol.parse(line) {
    :locate(name) => protocol.location_reply(name, database.state().lot(name))
    :command(command) => {
      save(command)
      protocol.success_reply(command)
    }
  }
}

// The store runs one change at a time, so nothing comes between a command's checks and its edits.
fn save(command: Command) {
  database.change(rules.no_caller(), (state, _) => apply(edit state, command))
}

fn apply(edit state: Mill, command: Command) {
  match command {
    :register(name, grower) => state.register(name, grower)
  }
}

pub fn send_goodbye(socket: net.Conn, reason: listener.EndReason) {
  match reason {
    :full => _ = Net.write(socket, "ERR busy\n")
    :too_long => _ = Net.write(socket, "ERR too_long\n")
    :draining | :idle | :stopped(_) | :closed | :aborted => {}
  }
}
