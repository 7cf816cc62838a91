// Starts on records that are incomplete. None may show a mill that has served as empty.
import server/scenarios {
  checkpoint, kill, power_loss, remove_file, send_sigterm, start, write_file,
}
import ./helpers {
  bring_to_malaxer, disk_files, expect_refused_start, expect_start_to_stop, hand_off, register,
  restart, restart_with, send, with_malaxers, with_no_server, with_server,
}

with scenarios

const journal_files: List<Text> = ["records/state.0", "records/state.1"]

// What the store first writes to a new state.0.
const first_write = "\n2184213496 1 \n"

// A missing file counts as empty, since the store makes it even when it refuses the other.
fn journal_contents() -> List<List<u8>> {
  files = disk_files()
  journal_files.map(file => files.get(file) else [])
}

// ## A first start that was cut short

test "the empty files that a first start leaves if it's cut short aren't records" {
  with_no_server(() => {
    for file in ["state.0", "state.1"] { write_file("records/{file}", "") }
    expect_refused_start([], 2, "has no records")

    restart(["--new-mill"])
    expect send("grower", "MACHINES") == "OK crusher=- malaxer=- decanter=-"
  })
}

test "a first start that's cut short just after the store's first write has made records" {
  with_no_server(() => {
    write_file("records/state.0", first_write)
    write_file("records/state.1", "")
    expect_refused_start(["--new-mill"], 2, "already has records")
    restart()
    expect send("grower", "MACHINES") == "OK crusher=- malaxer=- decanter=-"
  })
}

test "whatever fails in a first start, the mill then starts as README.md says" {
  with_no_server(() => {
    first = checkpoint()
    simulate(() => start([]))

    // After a crash, `simulate` tries the flag again, which is refused if the records were made.
    // The store has exit codes of its own for a failing disk.
    exit_codes = first.exit_codes()
    if first.was_logged("already has records") { expect exit_codes.has(2) }
    power_loss()

    // Less than the store's first write can't be told from blanked records, so the owner removes
    // it.
    left = journal_contents()
    if left.any(contents => not contents.is_empty())
        and left.all(contents => contents.size <= first_write.size)
        and left[0] != first_write.bytes {
      expect not first.was_logged("listening")
      expect_refused_start([], 4, "damaged")
      for file in journal_files { remove_file(file) }
    }

    since = checkpoint()
    restart()
    if since.was_logged("has no records") {
      expect since.exit_codes() == [2]
      restart(["--new-mill"])
    }

    expect send("grower", "MACHINES") == "OK crusher=- malaxer=- decanter=-"
  })
}

// ## Records that were damaged later

test "records that have lost either file aren't taken for none, and the crusher never looks empty" {
  file = each("state.0", "state.1")
  with_server(() => {
    register(["B4"])
    hand_off("crusher", "B4", "crusher")
    send_sigterm()
    remove_file("records/{file}")

    expect_refused_start(["--new-mill"], 2, "already has records")
    if file == "state.0" {
      restart()
      expect send("grower", "MACHINES") == "OK crusher=B4 malaxer=- decanter=-"
    } else {
      expect_start_to_stop([], 4, "damaged")
      expect send("grower", "MACHINES") == ""
    }
  })
}

test "records that were blanked to a newline are refused, and open again once they're restored" {
  settings: List<Text> = each([], ["DATA_THERE=1"])
  with_malaxers(["malaxer2"], () => {
    bring_to_malaxer("C9")
    hand_off("malaxer", "C9", "decanter")
    send_sigterm()
    kept = disk_files()

    for file in journal_files { write_file(file, "\n") }
    for _ in 0..2 { expect_refused_start(settings, 4, "damaged") }
    expect_refused_start(settings + ["--new-mill"], 2, "already has records")
    write_file("records/state.1", "")
    expect_refused_start(settings, 4, "damaged")
    remove_file("records/state.1")
    expect_refused_start(settings, 4, "damaged")

    for file in journal_files { write_file(file, kept[file]) }
    restart_with(["malaxer2"])
    expect send("operator", "MACHINES") == "OK crusher=- malaxer=C9 malaxer2=- decanter=C9"
  })
}

// What's left of a file. No size is enough for a whole entry of the mill's.
type Remains = nothing | its_start | zeros | newlines | text | torn_first_write
type RemainingSize = Int where 0 <= it <= 24

data Damage { remains: Remains, size: RemainingSize }

fn damage_file(file: Text, damage: Damage) {
  var contents: List<u8> = match damage.remains {
    :nothing => return remove_file(file)
    :its_start => copy disk_files()[file]
    :zeros => []
    :newlines => "\n".repeat(damage.size).into_bytes()
    :text => "old log\n".repeat(damage.size).into_bytes()
    :torn_first_write => copy first_write.trim_end().bytes
  }

  contents.grow_to(damage.size, 0)
  write_file(file, contents[..damage.size])
}

fn check_starts_after(damages: [Damage; 2], was_killed: Bool) {
  with_server(() => {
    register(["B4"])
    hand_off("crusher", "B4", "crusher")
    if was_killed { kill() } else { send_sigterm() }
    for i, file in journal_files { damage_file(file, damages[i]) }

    before = journal_contents()
    has_anything = before.any(contents => not contents.is_empty())
    (exit_code, message) = if has_anything { (4, "damaged") } else { (2, "has no records") }
    for setting in ["DATA_THERE=0", "DATA_THERE=1", "DATA_THERE=0"] {
      expect_start_to_stop([setting], exit_code, message)
    }

    expect journal_contents() == before
    if has_anything {
      expect_refused_start(["--new-mill"], 2, "already has records")
    }
  })
}

test "whatever scraps are left of the records, no start serves or makes new ones" (
  damages: [Damage; 2],
  was_killed: Bool,
) {
  check_starts_after(damages, was_killed)
}

// The store doesn't say how much it takes for no records, so this also notices if that grows.
test "no size of scrap is taken for no records" {
  set_time_limit(120s)
  remains: Remains = each(:its_start, :zeros, :torn_first_write)
  damage = Damage { remains, size: each(1..=24) }
  check_starts_after([damage, damage], was_killed: true)
}
