// Which folders the server starts on, with `--new-mill` and without it.
import server/scenarios {
  checkpoint, close, kill, main_host, power_loss, send_sigterm, start, write_file,
}
import ./helpers {
  connect_roles, expect_refused_start, flags_for, hand_off, register, restart, role_names, send,
  with_no_server, with_server,
}

with scenarios

// The kinds of folder that have no records, each of which is named after its case.
type Folder = missing | empty | with_notes

fn make_folders() {
  main_host().edit_disk(disk => { disk.folders["empty"] = true })
  write_file("with_notes/notes.txt", "Order more crates.")
}

test "a restart on a mistyped folder is refused, and doesn't show an occupied machine as empty" {
  with_server(() => {
    register(["B4"])
    hand_off("crusher", "B4", "crusher")
    send_sigterm()

    expect_refused_start([], 2, "--new-mill", folder: "recrods")
    expect send("grower", "MACHINES") == ""
  })
}

test "with DATA_THERE, a start on the wrong folder doesn't present an empty mill, flag or not" {
  (flags, message): (List<Text>, Str) = each(([], "has no records"), (["--new-mill"], "DATA_THERE"))
  with_no_server(() => expect_refused_start(flags + ["DATA_THERE=1"], 2, message))
}

test "a folder with no records is refused again and again, until the mill is called new" {
  folder = each(Folder.all).name
  with_no_server(() => {
    make_folders()
    for _ in 0..2 { expect_refused_start([], 2, "--new-mill", folder) }

    start(flags_for(folder) + ["--new-mill"])
    expect send("grower", "MACHINES") == "OK crusher=- malaxer=- decanter=-"
  })
}

test "--new-mill can't be left in a start script, and leaves the records as they were" {
  with_server(() => {
    register(["B4"])
    hand_off("crusher", "B4", "crusher")
    send_sigterm()

    expect_refused_start(["--new-mill"], 2, "already has records")

    restart()
    expect send("grower", "MACHINES") == "OK crusher=B4 malaxer=- decanter=-"
  })
}

test "a new mill has records as soon as it's listening, with no lot registered" {
  with_no_server(() => {
    start([])
    if each(true, false) { kill() } else { power_loss() }
    restart([each("DATA_THERE=0", "DATA_THERE=1")])
    expect send("grower", "MACHINES") == "OK crusher=- malaxer=- decanter=-"
  })
}

// ## Any series of starts

data Attempt {
  folder: Folder,
  says_new: Bool,
  data_there: Bool,
  takes_lot: Bool,
  loses_power: Bool,
}

type Attempts = List<Attempt> where it.size <= 6

// Returns what the start should be refused with, or none if it should serve.
fn refusal_of(attempt: Attempt, was_begun: Bool) -> Str? {
  match (attempt.says_new, was_begun) {
    (false, true) => none
    (false, false) => "--new-mill"
    (true, true) => "already has records"
    (true, false) => if attempt.data_there { "DATA_THERE" } else { none }
  }
}

// `mills` has each folder whose mill the owner has begun, with what's in its crusher.
test "a start serves only a mill that's called new, or one that was begun in that folder" (
  attempts: Attempts,
) {
  var mills = Map<Folder, Text>()
  with_no_server(() => {
    make_folders()
    for attempt in attempts {
      var settings: List<Text> = [if attempt.data_there { "DATA_THERE=1" } else { "DATA_THERE=0" }]
      if attempt.says_new { settings.push("--new-mill") }
      if refusal_of(attempt, was_begun: mills.has(attempt.folder)) is some(message) {
        expect_refused_start(settings, 2, message, attempt.folder.name)
        continue
      }

      since = checkpoint()
      start(flags_for(attempt.folder.name) + settings)
      expect since.exit_codes() == []
      edit occupant = mills.get_or_insert(attempt.folder, "-")
      connect_roles()
      expect send("operator", "MACHINES") == "OK crusher={occupant} malaxer=- decanter=-"
      if attempt.takes_lot and occupant == "-" {
        occupant = "lot-{Int(attempt.folder)}"
        register([occupant])
        hand_off("crusher", occupant, "crusher")
      }

      if attempt.loses_power { power_loss() } else { send_sigterm() }
      for role in role_names { close(role) }
    }
  })
}
