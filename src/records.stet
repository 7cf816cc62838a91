// Opens the mill's records. The store makes new ones wherever it finds none, and every machine
// would then look empty, so that has to be what the owner asked for.
import io
import server/config
import server/saved_state
import ./lots { Malaxer }
import ./mill { database, Mill }
import ./promises

pub fn open(folder: Path, is_new_mill: Bool) -> saved_state.OpenStore<Mill> {
  // A new mill opens only a folder that has no records, and any other only one that has a journal.
  claim before saved_state.Database.open_in(_, opened, _) {
    last find_records(checked) returned found
      and checked == opened
      and found == if is_new_mill { :nothing } else { :journal }
  }

  found = find_records(folder)
  if is_new_mill and found is not :nothing {
    fail config.invalid("--new-mill", "the data folder already has records, so start without it")
  }

  if not is_new_mill and found is :nothing {
    fail config.invalid(
      "--data",
      "the folder is missing or has no records. Check the path, and that its disk is mounted. Only for a mill's very first start, add --new-mill",
    )
  }

  if found is :scraps {
    fail config.exit_error(
      4,
      "the records are damaged: state.0 and state.1 in the data folder have only a few bytes. Restore them from a copy, or see README.md if the mill's very first start was cut short",
    )
  }

  database.open_in(folder)
}

// An occupied malaxer that TOKENS left out would be missing from `MACHINES`, and have no station
// to confirm its lot.
pub fn check_malaxers(malaxers: [Malaxer]) {
  claim last saved_state.Database<Mill>.state returned saved
    and succeeds == promises.lists_every_occupied(saved, malaxers)

  state = database.state()
  var message: LogLine = "must name every malaxer that's occupied"
  var is_complete = true
  for malaxer in Malaxer.all {
    if not malaxers.has(malaxer) and state.occupant(:malaxer(malaxer)) is some(name) {
      message.add(", and lot {name} still occupies {malaxer.name}")
      is_complete = false
    }
  }

  if not is_complete { fail config.invalid("TOKENS", message) }
}

// The store checks a journal for damage itself, but it would take scraps for no records at all.
type Found = nothing | scraps | journal

// The store begins a journal by writing these 15 bytes to state.0. Unless they're all there, it
// takes files of up to `max_scrap_size` bytes for a failed try at that, and begins again. The
// store documents neither, so src/scenes/damaged_records.tests checks both.
const empty_journal = "\n2184213496 1 \n"
const max_scrap_size = 16

// The store can't be asked without opening it, so this looks for its journal, which is in one or
// both of these files. A first start that's cut short can leave them both empty.
fn find_records(folder: Path) -> Found {
  sizes = (size_of("{folder}/state.0"), size_of("{folder}/state.1"))
  if sizes == (0, 0) { return :nothing }
  if max(sizes.0, sizes.1) > max_scrap_size { return :journal }

  // A first start that's cut short just after that write has made records, which the store opens
  // as a mill with no lots. Those bytes are written over before the server listens, so they can't
  // be what's left of a mill that has served.
  was_begun = sizes.0 > 0 and io.read("{folder}/state.0").starts_with(empty_journal)
  if was_begun { :journal } else { :scraps }
}

fn size_of(file: Path) -> Int { io.stat(file)?.size else 0 }
