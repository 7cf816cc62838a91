// Opens the mill's records. The store makes new ones wherever it finds none, and every machine
// would then look empty, so that has to be what the owner asked for.
import io
import server/config
import server/saved_state
import ./custody
import ./lots { Malaxer }
import ./mill { database, Mill }

pub fn open(folder: Path, is_new_mill: Bool) -> saved_state.OpenStore<Mill> {
  // A folder that has no records is opened only for a new mill, and one that has some never is.
  claim before saved_state.Database.open_in(_, opened, _) {
    last has_records(checked) returned found and checked == opened and found != is_new_mill
  }

  found = has_records(folder)
  if is_new_mill and found {
    fail config.invalid("--new-mill", "the data folder already has records, so start without it")
  }

  if not is_new_mill and not found {
    fail config.invalid(
      "--data",
      "the folder is missing or has no records. Check the path, and that its disk is mounted. Only for a mill's very first start, add --new-mill",
    )
  }

  database.open_in(folder)
}

// An occupied malaxer that TOKENS left out would be missing from `MACHINES`, and have no station
// to confirm its lot.
pub fn check_malaxers(malaxers: [Malaxer]) {
  claim last saved_state.Database<Mill>.state returned saved
    and succeeds == custody.lists_every_occupied(saved, malaxers)

  state = database.state()
  var message: LogLine = "must name every malaxer that's occupied"
  var is_complete = true
  for malaxer in Malaxer.all {
    if not malaxers.has(malaxer) and state.occupant(:malaxer(malaxer)) is some(name) {
      message.add(", and lot {name} still occupies {malaxer.name}")
      is_complete = false
    }
  }

  if not is_complete { fail config.invalid("TOKENS", message) }
}

// The store can't be asked without opening it, so this looks for its journal, which is in one or
// both of these files. A first start that's cut short can leave them both empty.
fn has_records(folder: Path) -> Bool {
  has_contents("{folder}/state.0") or has_contents("{folder}/state.1")
}

fn has_contents(file: Path) -> Bool { io.stat(file) is some(stat) and stat.size > 0 }
