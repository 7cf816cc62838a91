// `DISCARD`, and what the stations are told about that lot afterward.
import tasks
import server/scenarios { kill, power_loss, set_disk_fault, write_bytes }
import ./helpers {
  add_malaxers, bring_to_malaxer, clear, clear_discarded, close_malaxer, discard, expect_replies,
  hand_off, interrupt, open_malaxer, other_malaxers, register, restart_with, send, sign_in,
  three_malaxers, with_malaxers, with_server,
}

with scenarios

test "only the operator discards, and only a registered lot that's named exactly" {
  with_malaxers(["malaxer2"], () => {
    for client in ["grower", "crusher", "malaxer", "malaxer2", "decanter"] {
      for name in ["B4", "Z1"] { expect send(client, "DISCARD {name}") == "ERR not_allowed" }
    }

    for client in ["grower", "crusher", "operator"] {
      for line in ["DISCARD", "DISCARD -", "DISCARD B4 moldy"] {
        expect send(client, line) == "ERR bad_arguments"
      }
    }

    expect_replies("operator", [
      ("DISCARD Z1", "ERR unknown_lot Z1"),
      ("DISCARD b4", "ERR unknown_lot b4"),
      ("WHERE B4", "OK B4 waiting Bruno Costa"),
    ])
  })
}

test "a waiting lot that's discarded keeps its name and its grower, and a repeat does no harm" {
  with_malaxers(["malaxer2"], () => {
    for _ in 0..2 { discard("B4") }
    expect_replies("operator", [
      ("WHERE B4", "OK B4 discarded Bruno Costa"),
      ("WHERE C9", "OK C9 waiting Carla Dias"),
      ("REGISTER B4 Duarte Lima", "ERR exists B4 Bruno Costa"),
    ])
  })
}

test "a lot that was discarded while it waited is refused by every station" {
  with_malaxers(["malaxer2"], () => {
    discard("B4")
    expect send("malaxer2", "HANDOFF B4 decanter") == "ERR discarded B4"
    expect send("decanter", "CLEARED B4") == "ERR discarded B4"
    expect_replies("crusher", [
      ("HANDOFF B4 crusher", "ERR discarded B4"),
      ("HANDOFF B4 malaxer2", "ERR discarded B4"),
      ("HANDOFF B4 any", "ERR discarded B4"),
      ("CLEARED B4", "ERR discarded B4"),
      ("HANDOFF B4 malaxer3", "ERR bad_arguments"),
      ("HANDOFF B4 decanter", "ERR not_allowed"),
      ("HANDOFF A17 crusher", "OK granted A17 crusher"),
      ("HANDOFF B4 crusher", "ERR discarded B4"),
      ("HANDOFF C9 crusher", "ERR occupied crusher A17"),
    ])
  })
}

test "a lot that's done can't be discarded" {
  with_malaxers(["malaxer2"], () => {
    hand_off("crusher", "A17", "crusher")
    hand_off("crusher", "A17", "malaxer")
    hand_off("malaxer", "A17", "decanter")
    for station in ["crusher", "malaxer", "decanter"] { clear(station, "A17") }
    expect_replies("operator", [
      ("DISCARD A17", "ERR already_done A17"),
      ("WHERE A17", "OK A17 done Ana Ruiz"),
    ])
  })
}

test "a lot stays discarded through a kill, and the mill gets on with the others" {
  with_malaxers(["malaxer2"], () => {
    discard("B4")
    bring_to_malaxer("A17")
    hand_off("malaxer", "A17", "decanter")
    for station in ["malaxer", "decanter"] { clear(station, "A17") }

    kill()
    restart_with(["malaxer2"])
    expect_replies("crusher", [
      ("WHERE B4", "OK B4 discarded Bruno Costa"),
      ("HANDOFF B4 crusher", "ERR discarded B4"),
      ("HANDOFF C9 crusher", "OK granted C9 crusher"),
    ])
  })
}

// ## Clearing a discarded lot

fn expect_no_handoff(name: Str) {
  for word in ["crusher", "any"] {
    expect send("crusher", "HANDOFF {name} {word}") == "ERR discarded {name}"
  }

  for malaxer in three_malaxers {
    expect send("crusher", "HANDOFF {name} {malaxer}") == "ERR discarded {name}"
    expect send(malaxer, "HANDOFF {name} decanter") == "ERR discarded {name}"
  }
}

// The lot has been granted the first few machines of its route, and none has cleared it.
test "a discarded lot occupies each of its machines until that station clears it" {
  route: List<Str> = ["crusher", each("malaxer", "malaxer2"), "decanter"]
  had = route.first_items(each(0..=3))
  with_malaxers(other_malaxers, () => {
    for i, machine in had { hand_off(route[max(i - 1, 0)], "A17", machine) }
    before = send("operator", "MACHINES")
    discard("A17")
    expect_no_handoff("A17")
    power_loss()
    restart_with(other_malaxers)
    expect send("operator", "MACHINES") == before

    for i in 1..had.size {
      expect send(had[i], "CLEARED A17") == "ERR still_in A17 {had[i - 1]}"
    }

    for station in ["crusher", "malaxer", "malaxer2", "malaxer10", "decanter"] {
      if had.has(station) {
        expect send("operator", "MACHINES").contains(" {station}=A17")
        clear_discarded(station, "A17")
        expect send(station, "CLEARED A17") == "ERR already_cleared A17 {station} discarded"
      } else {
        expect send(station, "CLEARED A17") == "ERR discarded A17"
      }
    }

    expect_no_handoff("A17")
    discard("A17")
    expect send("grower", "WHERE A17") == "OK A17 discarded Ana Ruiz"
    for i, machine in route { hand_off(route[max(i - 1, 0)], "B4", machine) }
  })
}

test "a discarded lot is in the next one's way, and a late confirmation of it frees nothing" {
  with_server(() => {
    register(["A", "B"])
    bring_to_malaxer("A")
    hand_off("crusher", "B", "crusher")
    discard("A")
    expect send("operator", "CLEARED A") == "ERR not_allowed"
    expect send("crusher", "CLEARED A") == "ERR already_cleared A crusher discarded"
    expect send("crusher", "HANDOFF B any") == "ERR occupied malaxer A"

    clear_discarded("malaxer", "A")
    hand_off("crusher", "B", "malaxer")
    expect send("malaxer", "CLEARED A") == "ERR already_cleared A malaxer discarded"
    expect send("grower", "MACHINES") == "OK crusher=B malaxer=B decanter=-"
  })
}

test "the decanter is told that its lot was discarded, even if it loses the first reply" {
  name = each("A17", "discarded")
  with_server(() => {
    register([name])
    bring_to_malaxer(name)
    hand_off("malaxer", name, "decanter")
    clear("malaxer", name)
    discard(name)
    expect send("decanter", "MACHINES") == "OK crusher=- malaxer=- decanter={name}"
    clear_discarded("decanter", name)

    interrupt(:power_cut)
    expect send("decanter", "CLEARED {name}") == "ERR already_cleared {name} decanter discarded"
  })
}

// B4 is granted the decanter and then discarded, while C9 waits for the decanter in number 1.
fn discard_on_the_way_to_the_decanter() {
  bring_to_malaxer("B4", "malaxer2")
  bring_to_malaxer("C9")
  hand_off("malaxer2", "B4", "decanter")
  discard("B4")
}

test "the decanter's confirmation of a discarded lot waits for its malaxer, through a kill too" {
  with_malaxers(["malaxer2"], () => {
    discard_on_the_way_to_the_decanter()
    for _ in 0..2 {
      expect send("decanter", "CLEARED B4") == "ERR still_in B4 malaxer2"
      expect send("malaxer", "HANDOFF C9 decanter") == "ERR occupied decanter B4"
      kill()
      restart_with(["malaxer2"])
    }

    for station in ["malaxer2", "decanter"] { clear_discarded(station, "B4") }
  })
}

test "every station that had a discarded lot is told of the discard when it confirms" {
  with_malaxers(["malaxer2"], () => {
    discard_on_the_way_to_the_decanter()
    for station in ["malaxer2", "decanter"] { clear_discarded(station, "B4") }
    for station in ["decanter", "crusher"] {
      expect send(station, "CLEARED B4") == "ERR already_cleared B4 {station} discarded"
    }

    expect send("malaxer", "CLEARED B4") == "ERR discarded B4"
    hand_off("malaxer", "C9", "decanter")
  })
}

// Two of the lots are named like words of the protocol, which changes nothing.
test "clearing a discarded lot doesn't open a closed malaxer" {
  with_server(() => {
    add_malaxers(["malaxer2"])
    register(["any", "malaxer2", "T1"])
    bring_to_malaxer("any")
    bring_to_malaxer("malaxer2", "malaxer2")
    hand_off("crusher", "T1", "crusher")

    close_malaxer("malaxer2")
    discard("malaxer2")
    expect send("crusher", "HANDOFF T1 malaxer2") == "ERR occupied malaxer2 malaxer2"
    clear_discarded("malaxer2", "malaxer2")
    expect send("crusher", "HANDOFF T1 malaxer2") == "ERR closed malaxer2"
    expect send("crusher", "HANDOFF T1 any") == "ERR occupied malaxer any"

    open_malaxer("malaxer2")
    expect send("crusher", "HANDOFF T1 {each("any", "malaxer2")}") == "OK granted T1 malaxer2"
  })
}

// ## Races and failures

test "whatever fails, a discard that races with a handoff is kept, and so is a grant" {
  with_server(() => {
    register(["A"])
    requests: List<(Str, Str)> = [("operator", "DISCARD A"), ("crusher", "HANDOFF A crusher")]
    replies = simulate(() => tasks.map(requests, ((client, line)) => send(client, line)))

    interrupt(:power_cut)
    machines = send("operator", "MACHINES")
    if replies[1] == "OK granted A crusher" { expect machines.contains(" crusher=A ") }
    if replies[1] == "ERR discarded A" { expect machines.contains(" crusher=- ") }
    if replies[0] == "OK discarded A" or replies[1] == "ERR discarded A" {
      expect send("operator", "WHERE A") == "OK A discarded Grower of A"
    }
  })
}

test "when a discard races with the decanter's confirmation, the lot is done or discarded" {
  with_server(() => {
    register(["A"])
    bring_to_malaxer("A")
    hand_off("malaxer", "A", "decanter")
    clear("malaxer", "A")
    requests: List<(Str, Str)> = [("operator", "DISCARD A"), ("decanter", "CLEARED A")]
    replies = simulate(only: [], () => tasks.map(requests, ((client, line)) => send(client, line)))

    expect send("grower", "MACHINES") == "OK crusher=- malaxer=- decanter=-"
    if replies[0] == "OK discarded A" {
      expect replies[1] == "OK cleared A discarded"
      expect send("grower", "WHERE A") == "OK A discarded Grower of A"
    } else {
      expect replies == ["ERR already_done A", "OK cleared A"]
      expect send("grower", "WHERE A") == "OK A done Grower of A"
    }
  })
}

// The repeat has nothing of its own to save.
test "nobody is told of a discard that a power cut could still undo" {
  with_server(() => {
    register(["A"])
    sign_in("retry", "operator")
    set_disk_fault(:slow(5s))
    for client in ["operator", "retry"] {
      expect write_bytes(client, "DISCARD A\n", 1s).bytes() == ""
    }

    expect write_bytes("crusher", "HANDOFF A crusher\n", 1s).bytes() == ""
    expect send("grower", "WHERE A") == "OK A waiting Grower of A"
  })
}
