// These tests run the real main on a simulated network, disk and clock.
import tasks
import server/scenarios {
  checkpoint, close, kill, main_host, power_loss, remove_file, send_sigterm, set_disk_fault, start,
  wait, write_bytes, write_file,
}
import ./scenes/helpers {
  bring_to_malaxer, clear, connect_roles, disk_files, expect_refused_start, expect_start_to_stop,
  flags_for, hand_off, interrupt, Interruption, journal_files, reconnect_roles, register, restart,
  restart_with, role_names, send, sign_in, with_malaxers, with_no_server, with_server,
}

with scenarios

// ## Connections

test "a quiet station stays connected, and a quiet visitor doesn't" {
  with_server(() => {
    expect send("grower", "WHERE A") == "ERR unknown_lot A"
    wait(12h, jumps: 10)
    expect write_bytes("grower", "", 1s).is_closed()
    expect send("malaxer", "WHERE A") == "ERR unknown_lot A"
  })
}

test "bad arguments leave the connection open, and a line may end in CR LF" {
  with_server(() => {
    expect send("grower", "WHERE\nWHERE A\r") == "ERR bad_arguments\nERR unknown_lot A"
  })
}

test "a line that isn't a command closes the connection, and the lines after it aren't run" {
  with_server(() => {
    reply = write_bytes("stranger", "HELLO\nWHERE A\n", 1s)
    expect reply.bytes() == "ERR unknown_command\n"
    expect reply.is_closed()
  })
}

test "a line that's too long closes the connection" {
  with_server(() => {
    expect send("grower", "WHERE A".pad_end(1_024)) == "ERR unknown_lot A"
    reply = write_bytes("grower", "WHERE A".pad_end(1_025) + "\n", 1s)
    expect reply.bytes() == "ERR too_long\n"
    expect reply.is_closed()
  })
}

test "a line has 30 seconds from its first byte, and one that takes longer is never run" {
  with_server(() => {
    register(["A"])
    hand_off("crusher", "A", "crusher")
    hand_off("crusher", "A", "malaxer")
    wait(2m)

    // The line comes in pieces, so that the station is never silent for long.
    for piece in ["CLEAR", "ED", " A"] {
      expect not write_bytes("crusher", piece, 9_900ms).is_closed()
    }

    if each(true, false) {
      expect send("crusher", "") == "OK cleared A"
    } else {
      reply = write_bytes("crusher", " ", 1s)
      expect reply.bytes() == ""
      expect reply.is_closed()
      expect send("grower", "MACHINES") == "OK crusher=A malaxer=A decanter=-"
    }
  })
}

test "a visitor may be silent for a minute, and a station for a day" {
  (client, limit) = each(("grower", 1m), ("crusher", 24h))
  with_server(() => {
    expect send(client, "WHERE A") == "ERR unknown_lot A"
    wait(limit - 3s, jumps: 10)
    expect not write_bytes(client, "", 1s).is_closed()
    expect write_bytes(client, "", 4s).is_closed()
  })
}

test "a shutdown doesn't wait for an idle client" {
  with_server(() => {
    expect send("grower", "WHERE A") == "ERR unknown_lot A"
    since = checkpoint()
    send_sigterm()
    expect since.exit_codes() == [0]
    expect checkpoint().at - since.at < 1_000
  })
}

// ## Failures

test "no interruption makes an occupied machine look empty" {
  with_server(() => {
    register(["A", "B", "C"])
    bring_to_malaxer("A")
    hand_off("malaxer", "A", "decanter")
    hand_off("crusher", "B", "crusher")

    interrupt(each(Interruption.all))
    expect send("grower", "MACHINES") == "OK crusher=B malaxer=A decanter=A"
    expect send("crusher", "CLEARED A") == "ERR already_cleared A crusher"
    expect send("crusher", "HANDOFF C crusher") == "ERR occupied crusher B"
    expect send("crusher", "HANDOFF B malaxer") == "ERR occupied malaxer A"

    clear("malaxer", "A")
    hand_off("crusher", "B", "malaxer")
  })
}

test "a confirmation that's cut off isn't taken for one about a lot with a shorter name" {
  with_server(() => {
    register(["A1"])
    hand_off("crusher", "A1", "crusher")
    hand_off("crusher", "A1", "malaxer")
    _ = write_bytes("crusher", "CLEARED A1", 1s)  // The station meant A12.
    close("crusher")
    wait(1s)
    expect send("grower", "MACHINES") == "OK crusher=A1 malaxer=A1 decanter=-"
  })
}

test "a station that drops before its reply comes can ask again" {
  with_server(() => {
    register(["A"])
    set_disk_fault(:slow(1s))
    expect write_bytes("crusher", "HANDOFF A crusher\n", 10ms).bytes() == ""
    reconnect_roles()
    expect send("crusher", "HANDOFF A crusher") == "ERR already_granted A crusher"
  })
}

test "a confirmation that outlives its connection shows only once it's saved, and then in full" {
  with_server(() => {
    register(["A"])
    bring_to_malaxer("A")
    hand_off("malaxer", "A", "decanter")
    clear("malaxer", "A")
    set_disk_fault(:slow(2s))
    expect write_bytes("decanter", "CLEARED A\n", 10ms).bytes() == ""
    close("decanter")
    expect send("grower", "WHERE A") == "OK A decanter Grower of A"
    expect send("grower", "MACHINES") == "OK crusher=- malaxer=- decanter=A"

    wait(2s)
    expect send("grower", "WHERE A") == "OK A done Grower of A"
    expect send("grower", "MACHINES") == "OK crusher=- malaxer=- decanter=-"
  })
}

// A station that hears either of these may start to pour.
test "nobody is told of a handoff that a power cut could still undo" {
  with_server(() => {
    register(["A"])
    sign_in("retry", "crusher")
    set_disk_fault(:slow(5s))
    for client in ["crusher", "retry"] {
      expect write_bytes(client, "HANDOFF A crusher\n", 1s).bytes() == ""
    }

    expect send("grower", "WHERE A") == "OK A waiting Grower of A"
  })
}

test "a confirmation that can't be saved frees nothing, and stops the lines after it" {
  with_server(() => {
    register(["A", "B"])
    hand_off("crusher", "A", "crusher")
    hand_off("crusher", "A", "malaxer")
    set_disk_fault(:full)
    reply = write_bytes("crusher", "CLEARED A\nHANDOFF B crusher\n", 10s)
    expect reply.bytes() == "ERR unconfirmed\n"
    expect reply.is_closed()
    expect send("grower", "MACHINES") == "OK crusher=A malaxer=A decanter=-"

    set_disk_fault(:ok)
    reconnect_roles()
    clear("crusher", "A")
  })
}

// These run many times, with a crash, a power cut, a full disk or a failed sync at each step.
test "whatever fails, a race has one winner at most, and a granted handoff is kept" {
  with_server(() => {
    names: List<Str> = ["A", "B"]
    register(names)
    for name in names { sign_in("terminal-{name}", "crusher") }
    replies =
      simulate(() => tasks.map(names, name => send("terminal-{name}", "HANDOFF {name} crusher")))

    interrupt(:power_cut)
    admitted = names.filter(name => send("grower", "WHERE {name}").contains(" crusher "))
    expect admitted.size <= 1
    expect send("grower", "MACHINES")
      == "OK crusher={admitted.first() else "-"} malaxer=- decanter=-"
    for i, name in names {
      was_named =
        replies[i] == "OK granted {name} crusher" or replies.has("ERR occupied crusher {name}")
      if was_named { expect admitted == [name] }
    }
  })
}

test "whatever fails, a handoff that's called a repeat is kept" {
  with_server(() => {
    register(["A"])
    sign_in("retry", "crusher")
    replies =
      simulate(() => tasks.map(["crusher", "retry"], client => send(client, "HANDOFF A crusher")))

    interrupt(:power_cut)
    expect replies.count(reply => reply == "OK granted A crusher") <= 1
    if replies.has("ERR already_granted A crusher") {
      expect send("grower", "MACHINES") == "OK crusher=A malaxer=- decanter=-"
    }
  })
}

test "whatever fails, a lot is done exactly when the decanter is free, and a retry finishes it" {
  with_server(() => {
    register(["A"])
    bring_to_malaxer("A")
    hand_off("malaxer", "A", "decanter")
    clear("malaxer", "A")
    reply = simulate(() => send("decanter", "CLEARED A"))

    wait(10s)  // A save that outlives its connection mustn't land between the questions below.
    reconnect_roles()
    if send("grower", "WHERE A") == "OK A done Grower of A" {
      expect send("decanter", "CLEARED A") == "ERR already_cleared A decanter"
    } else {
      expect reply != "OK cleared A"
      expect send("grower", "MACHINES") == "OK crusher=- malaxer=- decanter=A"
      clear("decanter", "A")
    }

    interrupt(:power_cut)
    expect send("operator", "MACHINES") == "OK crusher=- malaxer=- decanter=-"
    expect send("operator", "WHERE A") == "OK A done Grower of A"
  })
}

// ## Starting

// The kinds of folder that have no records, each of which is named after its case.
type Folder = missing | empty | with_notes

fn make_folders() {
  main_host().edit_disk(disk => { disk.folders["empty"] = true })
  write_file("with_notes/notes.txt", "Order more crates.")
}

test "a restart on a mistyped folder is refused, and doesn't show an occupied machine as empty" {
  with_server(() => {
    register(["B4"])
    hand_off("crusher", "B4", "crusher")
    send_sigterm()

    expect_refused_start([], 2, "--new-mill", folder: "recrods")
    expect send("grower", "MACHINES") == ""
  })
}

test "with DATA_THERE, a start on the wrong folder doesn't present an empty mill, flag or not" {
  (flags, message): (List<Text>, Str) = each(([], "has no records"), (["--new-mill"], "DATA_THERE"))
  with_no_server(() => expect_refused_start(flags + ["DATA_THERE=1"], 2, message))
}

test "a folder with no records is refused again and again, until the mill is called new" {
  folder = each(Folder.all).name
  with_no_server(() => {
    make_folders()
    for _ in 0..2 { expect_refused_start([], 2, "--new-mill", folder) }

    start(flags_for(folder) + ["--new-mill"])
    expect send("grower", "MACHINES") == "OK crusher=- malaxer=- decanter=-"
  })
}

test "--new-mill can't be left in a start script, and leaves the records as they were" {
  with_server(() => {
    register(["B4"])
    hand_off("crusher", "B4", "crusher")
    send_sigterm()

    expect_refused_start(["--new-mill"], 2, "already has records")

    restart()
    expect send("grower", "MACHINES") == "OK crusher=B4 malaxer=- decanter=-"
  })
}

test "a new mill has records as soon as it's listening, with no lot registered" {
  with_no_server(() => {
    start([])
    if each(true, false) { kill() } else { power_loss() }
    restart([each("DATA_THERE=0", "DATA_THERE=1")])
    expect send("grower", "MACHINES") == "OK crusher=- malaxer=- decanter=-"
  })
}

test "whatever fails in a first start, the mill then starts as README.md says" {
  with_no_server(() => {
    first = checkpoint()
    simulate(() => start([]))

    // After a crash, `simulate` tries the flag again, which is refused if the records were made.
    // The store has exit codes of its own for a failing disk.
    exit_codes = first.exit_codes()
    if first.was_logged("already has records") { expect exit_codes.has(2) }
    power_loss()

    // Less than the store's first write can't be told from blanked records, so the owner removes
    // it.
    left = journal_contents()
    if left.any(contents => not contents.is_empty())
        and left.all(contents => contents.size <= first_write.size)
        and left[0] != first_write.bytes {
      expect not first.was_logged("listening")
      expect_refused_start([], 4, "damaged")
      for file in journal_files { remove_file(file) }
    }

    since = checkpoint()
    restart()
    if since.was_logged("has no records") {
      expect since.exit_codes() == [2]
      restart(["--new-mill"])
    }

    expect send("grower", "MACHINES") == "OK crusher=- malaxer=- decanter=-"
  })
}

test "the empty files that a first start leaves if it's cut short aren't records" {
  with_no_server(() => {
    for file in ["state.0", "state.1"] { write_file("records/{file}", "") }
    expect_refused_start([], 2, "has no records")

    restart(["--new-mill"])
    expect send("grower", "MACHINES") == "OK crusher=- malaxer=- decanter=-"
  })
}

test "a first start that's cut short just after the store's first write has made records" {
  with_no_server(() => {
    write_file("records/state.0", first_write)
    write_file("records/state.1", "")
    expect_refused_start(["--new-mill"], 2, "already has records")
    restart()
    expect send("grower", "MACHINES") == "OK crusher=- malaxer=- decanter=-"
  })
}

test "records that have lost either file aren't taken for none, and the crusher never looks empty" {
  file = each("state.0", "state.1")
  with_server(() => {
    register(["B4"])
    hand_off("crusher", "B4", "crusher")
    send_sigterm()
    remove_file("records/{file}")

    expect_refused_start(["--new-mill"], 2, "already has records")
    if file == "state.0" {
      restart()
      expect send("grower", "MACHINES") == "OK crusher=B4 malaxer=- decanter=-"
    } else {
      expect_start_to_stop([], 4, "damaged")
      expect send("grower", "MACHINES") == ""
    }
  })
}

test "records that were blanked to a newline are refused, and open again once they're restored" {
  settings: List<Text> = each([], ["DATA_THERE=1"])
  with_malaxers(["malaxer2"], () => {
    bring_to_malaxer("C9")
    hand_off("malaxer", "C9", "decanter")
    send_sigterm()
    kept = disk_files()

    for file in journal_files { write_file(file, "\n") }
    for _ in 0..2 { expect_refused_start(settings, 4, "damaged") }
    expect_refused_start(settings + ["--new-mill"], 2, "already has records")
    write_file("records/state.1", "")
    expect_refused_start(settings, 4, "damaged")
    remove_file("records/state.1")
    expect_refused_start(settings, 4, "damaged")

    for file in journal_files { write_file(file, kept[file]) }
    restart_with(["malaxer2"])
    expect send("operator", "MACHINES") == "OK crusher=- malaxer=C9 malaxer2=- decanter=C9"
  })
}

// What the store first writes to a new state.0.
const first_write = "\n2184213496 1 \n"

// What's left of a file. No size is enough for a whole entry of the mill's.
type Remains = nothing | its_start | zeros | newlines | text | torn_first_write
type RemainingSize = Int where 0 <= it <= 24

data Damage { remains: Remains, size: RemainingSize }

fn damage_file(file: Text, damage: Damage) {
  var contents: List<u8> = match damage.remains {
    :nothing => return remove_file(file)
    :its_start => copy disk_files()[file]
    :zeros => []
    :newlines => "\n".repeat(damage.size).into_bytes()
    :text => "old log\n".repeat(damage.size).into_bytes()
    :torn_first_write => copy first_write.trim_end().bytes
  }

  contents.grow_to(damage.size, 0)
  write_file(file, contents[..damage.size])
}

// A missing file counts as empty, since the store makes it even when it refuses the other.
fn journal_contents() -> List<List<u8>> {
  files = disk_files()
  journal_files.map(file => files.get(file) else [])
}

fn check_starts_after(damages: [Damage; 2], was_killed: Bool) {
  with_server(() => {
    register(["B4"])
    hand_off("crusher", "B4", "crusher")
    if was_killed { kill() } else { send_sigterm() }
    for i, file in journal_files { damage_file(file, damages[i]) }

    before = journal_contents()
    has_anything = before.any(contents => not contents.is_empty())
    (exit_code, message) = if has_anything { (4, "damaged") } else { (2, "has no records") }
    for setting in ["DATA_THERE=0", "DATA_THERE=1", "DATA_THERE=0"] {
      expect_start_to_stop([setting], exit_code, message)
    }

    expect journal_contents() == before
    if has_anything {
      expect_refused_start(["--new-mill"], 2, "already has records")
    }
  })
}

test "whatever scraps are left of the records, no start serves or makes new ones" (
  damages: [Damage; 2],
  was_killed: Bool,
) {
  check_starts_after(damages, was_killed)
}

// The store doesn't say how much it takes for no records, so this also notices if that grows.
test "no size of scrap is taken for no records" {
  set_time_limit(120s)
  remains: Remains = each(:its_start, :zeros, :torn_first_write)
  damage = Damage { remains, size: each(1..=24) }
  check_starts_after([damage, damage], was_killed: true)
}

data Attempt {
  folder: Folder,
  says_new: Bool,
  data_there: Bool,
  takes_lot: Bool,
  loses_power: Bool,
}

type Attempts = List<Attempt> where it.size <= 6

// Returns what the start should be refused with, or none if it should serve.
fn refusal_of(attempt: Attempt, was_begun: Bool) -> Str? {
  match (attempt.says_new, was_begun) {
    (false, true) => none
    (false, false) => "--new-mill"
    (true, true) => "already has records"
    (true, false) => if attempt.data_there { "DATA_THERE" } else { none }
  }
}

// `mills` has each folder whose mill the owner has begun, with what's in its crusher.
test "a start serves only a mill that's called new, or one that was begun in that folder" (
  attempts: Attempts,
) {
  var mills = Map<Folder, Text>()
  with_no_server(() => {
    make_folders()
    for attempt in attempts {
      var settings: List<Text> = [if attempt.data_there { "DATA_THERE=1" } else { "DATA_THERE=0" }]
      if attempt.says_new { settings.push("--new-mill") }
      if refusal_of(attempt, was_begun: mills.has(attempt.folder)) is some(message) {
        expect_refused_start(settings, 2, message, attempt.folder.name)
        continue
      }

      since = checkpoint()
      start(flags_for(attempt.folder.name) + settings)
      expect since.exit_codes() == []
      edit occupant = mills.get_or_insert(attempt.folder, "-")
      connect_roles()
      expect send("operator", "MACHINES") == "OK crusher={occupant} malaxer=- decanter=-"
      if attempt.takes_lot and occupant == "-" {
        occupant = "lot-{Int(attempt.folder)}"
        register([occupant])
        hand_off("crusher", occupant, "crusher")
      }

      if attempt.loses_power { power_loss() } else { send_sigterm() }
      for role in role_names { close(role) }
    }
  })
}
