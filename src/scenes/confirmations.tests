// `CLEARED`. A discarded lot's confirmations are in discards.tests.
import tasks
import server/scenarios
import ./helpers {
  bring_to_malaxer, clear, expect_replies, hand_off, register, send, sign_in, with_malaxers,
  with_server,
}

with scenarios

test "each machine admits the next lot only when it has cleared the last" {
  with_server(() => {
    register(["A", "B"])
    bring_to_malaxer("A")
    hand_off("crusher", "B", "crusher")
    hand_off("malaxer", "A", "decanter")
    expect send("crusher", "HANDOFF B malaxer") == "ERR occupied malaxer A"

    clear("malaxer", "A")
    hand_off("crusher", "B", "malaxer")
    expect send("malaxer", "HANDOFF B decanter") == "ERR occupied decanter A"

    clear("decanter", "A")
    hand_off("malaxer", "B", "decanter")
    expect send("grower", "WHERE A") == "OK A done Grower of A"
    expect send("crusher", "HANDOFF A crusher") == "ERR moved_on A done"
    expect send("operator", "REGISTER A Bruno") == "ERR exists A Grower of A"
  })
}

test "a late or repeated confirmation doesn't free the next lot's machine" {
  with_server(() => {
    register(["A", "B", "C"])
    bring_to_malaxer("A")
    expect send("crusher", "CLEARED A") == "ERR already_cleared A crusher"

    hand_off("crusher", "B", "crusher")
    expect send("crusher", "CLEARED A") == "ERR already_cleared A crusher"
    expect send("crusher", "HANDOFF C crusher") == "ERR occupied crusher B"
  })
}

test "a station can't confirm a lot that it hasn't had, or hasn't handed on" {
  with_server(() => {
    expect send("crusher", "CLEARED A") == "ERR unknown_lot A"
    register(["A", "B"])
    hand_off("crusher", "A", "crusher")
    expect send("crusher", "CLEARED A") == "ERR not_handed_off A crusher"
    expect send("crusher", "CLEARED B") == "ERR too_early B waiting"
    expect send("decanter", "CLEARED A") == "ERR too_early A crusher"
    expect send("crusher", "HANDOFF B crusher") == "ERR occupied crusher A"
  })
}

test "only its own station frees a machine, even when the lot is in the decanter" {
  with_server(() => {
    register(["A", "B"])
    hand_off("crusher", "A", "crusher")
    hand_off("crusher", "A", "malaxer")
    hand_off("malaxer", "A", "decanter")
    for client in ["grower", "operator"] { expect send(client, "CLEARED A") == "ERR not_allowed" }
    expect send("decanter", "CLEARED A") == "ERR still_in A malaxer"
    expect send("malaxer", "CLEARED A") == "ERR still_in A crusher"
    expect send("crusher", "HANDOFF B crusher") == "ERR occupied crusher A"

    clear("crusher", "A")
    hand_off("crusher", "B", "crusher")
  })
}

test "a station's confirmation waits for the machine that feeds it" {
  with_malaxers(["malaxer2"], () => {
    hand_off("crusher", "A17", "crusher")
    hand_off("crusher", "A17", "malaxer")
    expect_replies("malaxer", [
      ("CLEARED A17", "ERR not_handed_off A17 malaxer"),
      ("HANDOFF A17 decanter", "OK granted A17 decanter"),
      ("CLEARED A17", "ERR still_in A17 crusher"),
    ])

    expect send("malaxer2", "CLEARED A17") == "ERR wrong_malaxer A17 malaxer"
    expect_replies("decanter", [
      ("CLEARED A17", "ERR still_in A17 malaxer"),
      ("WHERE A17", "OK A17 decanter Ana Ruiz"),
      ("MACHINES", "OK crusher=A17 malaxer=A17 malaxer2=- decanter=A17"),
    ])

    clear("crusher", "A17")
    hand_off("crusher", "B4", "crusher")
    expect send("decanter", "CLEARED A17") == "ERR still_in A17 malaxer"
    for station in ["malaxer", "decanter"] { clear(station, "A17") }
    expect_replies("decanter", [
      ("CLEARED A17", "ERR already_cleared A17 decanter"),
      ("WHERE A17", "OK A17 done Ana Ruiz"),
    ])
  })
}

// ## Races

test "a confirmation that races with its repeat and the next handoff frees the machine once" {
  with_server(() => {
    register(["A", "B", "C"])
    hand_off("crusher", "A", "crusher")
    hand_off("crusher", "A", "malaxer")
    lines: List<Str> = ["CLEARED A", "HANDOFF B crusher", "CLEARED A"]
    for i in 0..lines.size { sign_in("terminal-{i}", "crusher") }
    replies =
      simulate(only: [], () => tasks.map_index(lines.size, i => send("terminal-{i}", lines[i])))

    expect [replies[0], replies[2]].sorted() == ["ERR already_cleared A crusher", "OK cleared A"]
    if replies[1] == "OK granted B crusher" {
      expect send("crusher", "HANDOFF C crusher") == "ERR occupied crusher B"
    } else {
      expect replies[1] == "ERR occupied crusher A"
      hand_off("crusher", "C", "crusher")
    }
  })
}

test "when a lot's confirmations race, no machine is freed ahead of the one that feeds it" {
  with_server(() => {
    register(["A"])
    hand_off("crusher", "A", "crusher")
    hand_off("crusher", "A", "malaxer")
    hand_off("malaxer", "A", "decanter")
    stations: List<Str> =
      each(["crusher", "malaxer", "decanter"], ["decanter", "malaxer", "crusher"])
    replies = simulate(only: [], () => tasks.map(stations, station => send(station, "CLEARED A")))

    refusals = replies.filter(reply => reply != "OK cleared A").sorted()
    machines = send("grower", "MACHINES")
    if refusals.is_empty() {
      expect machines == "OK crusher=- malaxer=- decanter=-"
    } else if refusals == ["ERR still_in A malaxer"] {
      expect machines == "OK crusher=- malaxer=- decanter=A"
    } else {
      expect refusals == ["ERR still_in A crusher", "ERR still_in A malaxer"]
      expect machines == "OK crusher=- malaxer=A decanter=A"
    }
  })
}
