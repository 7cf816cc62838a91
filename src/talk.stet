// Handles one connection. A command gets its OK only once it's on disk, and a question sees only
// what's on disk.
import error
import net
import server/config
import server/listener
import server/rules
import server/saved_state
import ./lots { Malaxer }
import ./mill { Command, database, Mill, Outcome, Refusal }
import ./promises
import ./protocol { BadLine }
import ./roles { Role, SignInFailure }

const max_line_size = 1_024

// A station has nothing to say while its machine works, or overnight.
const signed_in_idle_timeout = 24h

pub const options: listener.Options = listener.Options {
  request_read_timeout: 30s,
  shutdown_timeout: 4s,

  // This decides how many clients are let in. One that sends many requests at once holds about
  // 90 KB, most of it replies that haven't been sent yet.
  memory_per_connection: 128 << 10,
}

pub fn handle_connection(
  edit connection: listener.Connection,
  tokens: config.Tokens,
  malaxers: [Malaxer],
) {
  // A client is sent only the reply to its latest request, or an error that says nothing of the
  // mill.
  claim before listener.Connection.send(_, sent) {
    (last respond returned reply and sent == "{reply}\n")
      or sent == "ERR unknown_command\n"
      or sent == "ERR bad_arguments\n"
      or sent == "ERR bad_token\n"
      or sent == "ERR try_later\n"
      or sent == "ERR unconfirmed\n"
  }

  claim never uses Net.write except [listener.Connection.send, listener.Connection.read_line]

  // No line is run after one whose sign-in failed, or whose save may have.
  claim before respond(_, _, _, _, _) {
    respond never failed SignInFailure(_) and respond never failed error.Error(_)
  }

  var role = Role.visitor
  loop {
    connection.mark_idle()  // A shutdown doesn't wait for a connection that is between requests.

    // This fails if the connection drops in the middle of a line, so half a command is never run.
    line = connection.read_line(max_line_size)
    reply = respond(edit connection, edit role, line, tokens, malaxers) catch e {
      match e {
        // The client may be speaking another protocol, so its later lines mustn't run as commands.
        BadLine(:unknown_command) => return connection.send("ERR unknown_command\n")
        BadLine(:bad_arguments) => "ERR bad_arguments"
        SignInFailure(reason) => return connection.send("ERR {reason.name}\n")
        error.Error(failure) => {
          Log.line("can't save a change: {failure}")

          // The lines that follow may have been sent in the belief that this one would be saved.
          return connection.send("ERR unconfirmed\n")
        }
      }
    }

    connection.send("{reply}\n")
  }
}

fn respond(
  edit connection: listener.Connection,
  edit role: Role,
  line: [u8],
  tokens: config.Tokens,
  malaxers: [Malaxer],
) -> Text {
  // Every sign-in goes to the token check, and its `OK` names the role that it was given.
  claim after protocol.parse returned :sign_in(token) {
    roles.sign_in(token: token) called
      and if succeeds {
        last roles.sign_in returned given and result == "OK {given.name()}"
      }
  }

  // `WHERE` shows the saved stage and grower of the lot that was asked about, if there is one.
  claim after protocol.parse returned :locate(name) {
    succeeds
      and last saved_state.Database<Mill>.state returned state
      and result == match state.lots.row(name) {
        some(lot) => "OK {name} {promises.stage_word(lot)} {lot.grower}"
        none => "ERR unknown_lot {name}"
      }
  }

  // `MACHINES` shows one saved state.
  claim after protocol.parse returned :list_machines {
    succeeds
      and last saved_state.Database<Mill>.state returned state
      and result == protocol.machines_reply(state, malaxers)
  }

  // A command gets its `OK` only once it has been saved, and otherwise the refusal that it met.
  claim after protocol.parse returned :command(command) {
    if succeeds {
      any save(command: saved) returned outcome {
        saved == command and result == protocol.success_reply(outcome)
      } or any save failed Refusal(refusal) { result == protocol.refusal_reply(refusal) }
    }
  }

  match protocol.parse(line, malaxers) {
    :sign_in(token) => {
      role = roles.sign_in(connection.socket, token, tokens)
      connection.idle_timeout = signed_in_idle_timeout
      "OK {role.name()}"
    }
    :locate(name) => {
      lot = database.state().lot(name) catch refusal { return protocol.refusal_reply(refusal) }
      protocol.location_reply(name, lot)
    }
    :list_machines => protocol.machines_reply(database.state(), malaxers)
    :command(command) => {
      outcome = save(role, command, malaxers) catch Refusal(refusal) {
        return protocol.refusal_reply(refusal)
      }

      protocol.success_reply(outcome)
    }
  }
}

// The store runs one change at a time, so nothing comes between a command's checks and its edits.
fn save(role: Role, command: Command, malaxers: [Malaxer]) -> Outcome {
  claim before Mill.apply(_, applied_role, applied, listed) {
    applied_role == role and applied == command and listed == malaxers
  }

  claim if succeeds {
    Mill.apply returned result and saved_state.Database.change returned _
  }

  // The store doesn't claim that it passes a failure on unchanged, so this can't be proved.
  tested claim if fails Refusal(refusal) { Mill.apply failed refusal }

  database.change(rules.no_caller(), (state, _) => {
    // `Mill.apply` makes the whole of the change, so its claims hold of what's saved.
    claim before Mill.apply(given, _, _, _) { identical(given, old state) }
    claim every Mill.apply(left, _, _, _) returned _ { identical(left, state) }

    state.apply(role, command, malaxers)
  })
}

pub fn send_goodbye(socket: net.Conn, reason: listener.EndReason) {
  // A last word is never taken for an `OK`, or for a refusal that says something of the mill.
  claim before Net.write(_, sent) { sent == "ERR busy\n" or sent == "ERR too_long\n" }

  match reason {
    :full => _ = Net.write(socket, "ERR busy\n")
    :too_long => _ = Net.write(socket, "ERR too_long\n")
    :draining | :idle | :stopped(_) | :closed | :aborted => {}
  }
}
