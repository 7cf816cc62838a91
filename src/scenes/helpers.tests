// What the scenes share. A scene runs the real main on a simulated network, disk and clock.
import server/scenarios {
  checkpoint, close, kill, main_host, power_loss, send_sigterm, start, wait, write_bytes,
}
import ../main

with scenarios

// ## Settings

pub const role_names: List<Str> = ["operator", "crusher", "malaxer", "decanter"]

// The malaxers that most scenes add. TOKENS has them out of order, and malaxer10 also comes first
// in the alphabet.
pub const other_malaxers: List<Str> = ["malaxer10", "malaxer2"]

// Those and number 1, in number order.
pub const three_malaxers: List<Str> = ["malaxer", "malaxer2", "malaxer10"]

pub fn token_of(role: Str) -> Text { "secret-token-of-the-{role}" }

pub fn flags_for(folder: Str) -> List<Text> { ["--listen", "127.0.0.1:8090", "--data", folder] }

pub fn tokens_for(owners: [Str]) -> Text {
  "TOKENS=" + owners.map(owner => "{owner}:{token_of(owner)}").join(",")
}

// The setting TOKENS, with this token for one role and the usual ones for the others.
pub fn tokens_with(owner: Str, token: Str) -> Text {
  others = role_names.filter(role => role != owner).map(role => "{role}:{token_of(role)}")
  "TOKENS={owner}:{token},{others.join(",")}"
}

// ## Clients

// Sends a line on the named connection, which stays open. The reply is empty if none came.
pub fn send(connection: Str, line: Str) -> Text {
  write_bytes(connection, "{line}\n", 10s).bytes().utf8_lossy().trim_end()
}

pub fn expect_replies(client: Str, exchanges: [(Str, Str)]) {
  for (line, reply) in exchanges { expect send(client, line) == reply }
}

pub fn sign_in(connection: Str, role: Str) {
  expect send(connection, "AUTH {token_of(role)}") == "OK {role}"
}

pub fn connect_roles() {
  for role in role_names { sign_in(role, role) }
}

pub fn reconnect_roles() {
  for role in role_names { close(role) }
  connect_roles()
}

// ## Commands that have to be accepted

pub fn register(names: [Str]) {
  for name in names {
    expect send("operator", "REGISTER {name} Grower of {name}") == "OK registered {name}"
  }
}

pub fn hand_off(station: Str, name: Str, machine: Str) {
  expect send(station, "HANDOFF {name} {machine}") == "OK granted {name} {machine}"
}

pub fn clear(station: Str, name: Str) {
  expect send(station, "CLEARED {name}") == "OK cleared {name}"
}

pub fn discard(name: Str) {
  expect send("operator", "DISCARD {name}") == "OK discarded {name}"
}

pub fn clear_discarded(station: Str, name: Str) {
  expect send(station, "CLEARED {name}") == "OK cleared {name} discarded"
}

pub fn close_malaxer(malaxer: Str) {
  expect send("operator", "CLOSE {malaxer}") == "OK closed {malaxer}"
}

pub fn open_malaxer(malaxer: Str) {
  expect send("operator", "OPEN {malaxer}") == "OK opened {malaxer}"
}

// Takes a waiting lot into a malaxer, and clears the crusher behind it.
pub fn bring_to_malaxer(name: Str, malaxer: Str = "malaxer") {
  hand_off("crusher", name, "crusher")
  hand_off("crusher", name, malaxer)
  clear("crusher", name)
}

// ## Commands that have to be refused

// Expects each request about this lot that's to or from the `other` malaxer to change nothing.
pub fn expect_wrong_malaxer(name: Str, granted: Str, other: Str) {
  before = send("operator", "MACHINES")
  refusal = "ERR wrong_malaxer {name} {granted}"
  expect send("crusher", "HANDOFF {name} {other}") == refusal
  expect send(other, "HANDOFF {name} decanter") == refusal
  expect send(other, "CLEARED {name}") == refusal
  expect send(other, "HANDOFF {name} {other}") == "ERR not_allowed"
  expect send("operator", "MACHINES") == before
}

// ## Starting and stopping

// Sets up the server's machine, and leaves it to the scenario to start it.
pub fn with_no_server(scenario: fn()) {
  settings = flags_for("records") + ["--new-mill", tokens_for(role_names)]
  scenarios.run(
    main.main,
    autostart: false,
    settings: settings.map(setting => setting[..]),
    scenario,
  )
}

// Starts a new mill's server, with a connection for each role that's signed in and named after it.
pub fn with_server(scenario: fn()) {
  with_no_server(() => {
    start([])
    restart()  // After a crash, `simulate` starts the server with the flags that it last had.
    connect_roles()
    scenario()
  })
}

// Starts a new mill that also has these malaxers, with A17, B4 and C9 waiting.
pub fn with_malaxers(malaxers: List<Str>, scenario: fn()) {
  with_server(() => {
    add_malaxers(malaxers)
    for (name, grower) in [("A17", "Ana Ruiz"), ("B4", "Bruno Costa"), ("C9", "Carla Dias")] {
      expect send("operator", "REGISTER {name} {grower}") == "OK registered {name}"
    }

    scenario()
  })
}

// Starts the server on the mill's records, with these flags and variables. A variable keeps its
// value in later starts, but a flag doesn't.
pub fn restart(settings: List<Text> = []) { start(flags_for("records") + settings) }

// Restarts a mill that has only malaxer number 1 with these too, and signs their stations in.
pub fn add_malaxers(malaxers: List<Str>) {
  send_sigterm()
  restart([tokens_for(role_names + malaxers)])
  reconnect_roles()
  for malaxer in malaxers { sign_in(malaxer, malaxer) }
}

// Starts the server again with these malaxers beside number 1, and gives each role a new
// connection.
pub fn restart_with(malaxers: List<Str>) {
  restart([tokens_for(role_names + malaxers)])
  reconnect_roles()
  for malaxer in malaxers {
    close(malaxer)
    sign_in(malaxer, malaxer)
  }
}

pub type Interruption = dropped_connections | long_silence | shutdown | crash | power_cut

// Afterward, each role has a new connection.
pub fn interrupt(interruption: Interruption) {
  match interruption {
    :dropped_connections => {}
    :long_silence => wait(48h, jumps: 10)
    :shutdown => send_sigterm()
    :crash => kill()
    :power_cut => power_loss()
  }

  if interruption is :shutdown | :crash | :power_cut { restart() }
  reconnect_roles()
}

// ## Refused starts

pub fn disk_files() -> Map<Text, List<u8>> { main_host().edit_disk(disk => copy disk.files) }

// Expects a start with these flags and variables to stop, and to say why.
pub fn expect_start_to_stop(
  settings: List<Text>,
  exit_code: Int,
  message: Str,
  folder: Str = "records",
) {
  since = checkpoint()
  start(flags_for(folder) + settings)
  expect since.exit_codes() == [exit_code]
  expect since.was_logged(message)
  expect not since.was_logged("listening")
}

// Also expects it to change no file, as a start does that stops before it opens the records.
pub fn expect_refused_start(
  settings: List<Text>,
  exit_code: Int,
  message: Str,
  folder: Str = "records",
) {
  before = disk_files()
  expect_start_to_stop(settings, exit_code, message, folder)
  expect disk_files() == before
}

// Expects a start with just the `kept` malaxers beside number 1 to stop, since this lot occupies
// another.
pub fn expect_missing_malaxer(name: Str, malaxer: Str, kept: List<Str>) {
  expect_start_to_stop([tokens_for(role_names + kept)], 2, "{name} still occupies {malaxer}")
}
