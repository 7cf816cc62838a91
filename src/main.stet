// TOKENS=operator:…,crusher:…,malaxer:…,decanter:… olive-relay --listen HOST:PORT --data DIR
//
// TOKENS may also name malaxer2 to malaxer12. README.md has the protocol.
import cli
import net
import system
import tasks
import server/config
import server/listener
import server/saved_state
import ./lots { Malaxer }
import ./mill { database }
import ./protocol
import ./records
import ./roles
import ./talk

// Only a command that a client sent can change the mill, so a dropped connection or a timeout
// can't.
claim before talk.save(_, command, _) inside talk.respond {
  last protocol.parse returned :command(parsed) and parsed == command
}

// A command is run with the role of its own connection's latest sign-in, or else as a visitor's.
claim before talk.save(role, _, _) inside talk.handle_connection {
  if roles.sign_in called { last roles.sign_in returned role } else { role is :visitor }
}

// A client signs in only with the token that it has just sent.
claim before roles.sign_in(_, token, _) inside talk.respond {
  last protocol.parse returned :sign_in(sent) and sent == token
}

// A request is a whole line, and the latest from its own connection.
claim before protocol.parse(line, _) inside talk.handle_connection {
  last listener.Connection.read_line returned received and received == line
}

claim never uses saved_state.Database.change except [talk.save]

// After either of these, the store reports success for a change that it hasn't saved.
claim never uses saved_state.Tx.rollback
claim never uses saved_state.Tx.dry_run

// The records are opened only by the function that checks for them.
claim never uses saved_state.Database.open_in except [records.open]

// Follows growers' olives through a mill.
data Options is cli.Cli {
  listen: net.Address,  // where clients connect
  data: cli.File,       // the folder that holds the mill's records
  new_mill: Bool,       // for the very first start only: make the records, with every machine empty
}

fn serve(address: net.Address, tokens: config.Tokens, malaxers: [Malaxer]) {
  // Every request is read, run and answered with those same malaxers.
  claim before protocol.parse(_, listed) { listed == malaxers }
  claim before talk.save(_, _, listed) { listed == malaxers }
  claim before protocol.machines_reply(_, listed) { listed == malaxers }

  has_listened = listener.serve(
    address.host,
    address.port,
    talk.options,
    port => Console.line("listening on {address.line_with_port(port)}"),
    connection => talk.handle_connection(edit connection, tokens, malaxers),
    talk.send_goodbye,
  )
  if not has_listened { tasks.quit(1) }
}

// The exit code is 2 for a bad setting, 3 if the records are in use, 4 if they're damaged, and 1
// for any other failure.
fn main() {
  // The mill is taken for new only if the command line says so.
  claim before records.open(_, is_new_mill) {
    last cli.read<Options> returned given and is_new_mill == given.new_mill
  }

  // It serves only with malaxers that have been checked against the records.
  claim before serve(_, _, served) {
    last records.check_malaxers(listed) returned _ and listed == served
  }

  system.private_file_modes()  // so that this machine's other users can't read what it saves
  options = cli.read<Options>("olive-relay")
  tokens = roles.read_tokens()
  malaxers = roles.list_malaxers(tokens)
  with saved_state.Store = records.open(options.data.path(), options.new_mill) {
    records.check_malaxers(malaxers)
    database.upkeep().run(() => serve(options.listen, tokens, malaxers))
  }
}
