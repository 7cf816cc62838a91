// Records that earlier builds wrote have to open as they are.
import server/scenarios { power_loss, write_file }
import ./helpers {
  bring_to_malaxer, clear, clear_discarded, connect_roles, expect_missing_malaxer, expect_replies,
  expect_wrong_malaxer, hand_off, register, restart, restart_with, role_names, send, sign_in,
  tokens_for, with_no_server,
}

with scenarios

// The zeros that end each set's state.1 were cut off, to keep it small.
const journal_size = 69_632

fn restore(records: [(Str, [u8])]) {
  for (name, bytes) in records {
    var contents = copy bytes
    if name == "state.1" { contents.grow_to(journal_size, 0) }
    write_file("records/{name}", contents)
  }
}

fn start_with_malaxer2() {
  restart([tokens_for(role_names + ["malaxer2"])])
  connect_roles()
  sign_in("malaxer2", "malaxer2")
}

fn with_records(records: [(Str, [u8])], scenario: fn()) {
  with_no_server(() => {
    restore(records)
    start_with_malaxer2()
    scenario()
  })
}

// The last build that knew just one malaxer wrote these. A17 is done, B4 is in the malaxer and C9
// is waiting.
const one_malaxer_records = embed "../../test/one-malaxer-records/"

test "in records from before there were several malaxers, a lot was granted number 1" {
  with_records(one_malaxer_records, () => {
    expect send("grower", "MACHINES") == "OK crusher=- malaxer=B4 malaxer2=- decanter=-"
    expect send("grower", "WHERE B4") == "OK B4 malaxer Bruno Costa"
    expect send("malaxer2", "CLEARED A17") == "ERR wrong_malaxer A17 malaxer"
    expect send("malaxer", "CLEARED A17") == "ERR already_cleared A17 malaxer"
    expect_wrong_malaxer("B4", "malaxer", "malaxer2")

    bring_to_malaxer("C9", "malaxer2")
    hand_off("malaxer", "B4", "decanter")
    power_loss()
    restart_with(["malaxer2"])
    expect send("operator", "MACHINES") == "OK crusher=- malaxer=B4 malaxer2=C9 decanter=B4"
  })
}

// The last build that couldn't discard wrote these. A17 is done, B4 is in malaxer2 and hasn't
// cleared the crusher, and C9 is waiting.
const pre_discard_records = embed "../../test/pre-discard-records/"

test "records from before lots could be discarded open as they are, and their lots can be" {
  with_records(pre_discard_records, () => {
    expect_replies("operator", [
      ("MACHINES", "OK crusher=B4 malaxer=- malaxer2=B4 decanter=- closed=malaxer"),
      ("WHERE B4", "OK B4 malaxer2 Bruno Costa"),
      ("DISCARD A17", "ERR already_done A17"),
      ("DISCARD B4", "OK discarded B4"),
    ])

    power_loss()
    restart_with(["malaxer2"])
    expect send("grower", "WHERE B4") == "OK B4 discarded Bruno Costa"
    for station in ["crusher", "malaxer2"] { clear_discarded(station, "B4") }
    bring_to_malaxer("C9", "malaxer2")
  })
}

// The last build that let a station confirm ahead of its feeder wrote these. B4 is done, and still
// occupies the crusher and malaxer2.
const early_confirmation_records = embed "../../test/early-confirmation-records/"

// A lot occupies its machines even when it's done.
test "in records in which the decanter confirmed early, a start can't leave out that lot's malaxer" {
  with_no_server(() => {
    restore(early_confirmation_records)
    expect_missing_malaxer("B4", "malaxer2", kept: [])
    start_with_malaxer2()
    expect send("grower", "MACHINES") == "OK crusher=B4 malaxer=- malaxer2=B4 decanter=-"
  })
}

test "records in which the decanter confirmed early open as they are, and the rest go in order" {
  with_records(early_confirmation_records, () => {
    register(["C9"])
    expect send("crusher", "HANDOFF C9 crusher") == "ERR occupied crusher B4"
    expect send("grower", "WHERE B4") == "OK B4 done Bruno Costa"
    expect send("decanter", "CLEARED B4") == "ERR already_cleared B4 decanter"
    expect send("malaxer2", "CLEARED B4") == "ERR still_in B4 crusher"
    for station in ["crusher", "malaxer2"] { clear(station, "B4") }
    bring_to_malaxer("C9", "malaxer2")
  })
}
