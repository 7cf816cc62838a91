// `HANDOFF`, in a mill with one malaxer.
import tasks
import server/scenarios
import ./helpers { clear, hand_off, register, send, sign_in, with_server }

with scenarios

test "a lot visits the machines in order, once each" {
  with_server(() => {
    expect send("crusher", "HANDOFF A crusher") == "ERR unknown_lot A"
    register(["A"])
    expect send("crusher", "HANDOFF A malaxer") == "ERR too_early A waiting"

    hand_off("crusher", "A", "crusher")
    expect send("grower", "WHERE A") == "OK A crusher Grower of A"
    expect send("malaxer", "HANDOFF A decanter") == "ERR too_early A crusher"
    expect send("crusher", "HANDOFF A crusher") == "ERR already_granted A crusher"

    hand_off("crusher", "A", "malaxer")
    hand_off("malaxer", "A", "decanter")
    expect send("crusher", "HANDOFF A malaxer") == "ERR moved_on A decanter"
    expect send("grower", "WHERE A") == "OK A decanter Grower of A"
  })
}

// A station that mistypes A71 would take `already_granted` as leave to pour onto B4.
test "a lot that has left a machine is told where it is, and not that it's granted" {
  with_server(() => {
    register(["A17", "B4"])
    hand_off("crusher", "A17", "crusher")
    expect send("crusher", "HANDOFF A17 crusher") == "ERR already_granted A17 crusher"
    hand_off("crusher", "A17", "malaxer")
    expect send("crusher", "HANDOFF A17 crusher") == "ERR moved_on A17 malaxer"
    expect send("crusher", "HANDOFF A17 malaxer") == "ERR already_granted A17 malaxer"
    expect send("crusher", "MACHINES") == "OK crusher=A17 malaxer=A17 decanter=-"

    clear("crusher", "A17")
    hand_off("crusher", "B4", "crusher")
    expect send("crusher", "HANDOFF A17 crusher") == "ERR moved_on A17 malaxer"
    expect send("malaxer", "HANDOFF A17 crusher") == "ERR not_allowed"
    expect send("crusher", "MACHINES") == "OK crusher=B4 malaxer=A17 decanter=-"

    hand_off("malaxer", "A17", "decanter")
    for station in ["malaxer", "decanter"] { clear(station, "A17") }
    expect send("malaxer", "HANDOFF A17 decanter") == "ERR moved_on A17 done"
    expect send("crusher", "HANDOFF A17 malaxer") == "ERR moved_on A17 done"
    expect send("crusher", "CLEARED A17") == "ERR already_cleared A17 crusher"
  })
}

test "a machine stays occupied after its lot moves on, and the refusal names that lot" {
  with_server(() => {
    register(["A", "B"])
    hand_off("crusher", "A", "crusher")
    expect send("crusher", "HANDOFF B crusher") == "ERR occupied crusher A"
    hand_off("crusher", "A", "malaxer")
    expect send("crusher", "HANDOFF B crusher") == "ERR occupied crusher A"
    expect send("grower", "WHERE B") == "OK B waiting Grower of B"
  })
}

test "only the station that has a lot can hand it on" {
  with_server(() => {
    register(["A"])
    for (station, machine) in [
      ("crusher", "crusher"),
      ("crusher", "malaxer"),
      ("malaxer", "decanter"),
    ] {
      for client in ["grower", "operator", "crusher", "malaxer", "decanter"] {
        if client != station {
          expect send(client, "HANDOFF A {machine}") == "ERR not_allowed"
        }
      }

      hand_off(station, "A", machine)
    }
  })
}

// With `only: []` there are no faults, and each run orders the server's tasks differently.
test "when lots race for a machine, one wins and the others are told which" {
  with_server(() => {
    names: List<Str> = ["A", "B", "C"]
    register(names)
    for name in names { sign_in("terminal-{name}", "crusher") }
    replies = simulate(
      only: [],
      () => tasks.map(names, name => send("terminal-{name}", "HANDOFF {name} crusher")),
    )

    [winner] = names.filter(name => send("grower", "WHERE {name}").contains(" crusher "))
      else panic("the crusher should have exactly one lot")
    for i, name in names {
      expect replies[i]
        == if name == winner {
          "OK granted {name} crusher"
        } else {
          "ERR occupied crusher {winner}"
        }
    }
  })
}

test "when a handoff races with its own repeat, only one is granted" {
  with_server(() => {
    register(["A"])
    hand_off("crusher", "A", "crusher")
    sign_in("retry", "crusher")
    replies = simulate(
      only: [],
      () => tasks.map(["crusher", "retry"], client => send(client, "HANDOFF A malaxer")),
    )
    expect replies.sorted() == ["ERR already_granted A malaxer", "OK granted A malaxer"]
  })
}

test "a repeat that races with the lot's next handoff is told where the lot is" {
  with_server(() => {
    register(["A"])
    hand_off("crusher", "A", "crusher")
    sign_in("retry", "crusher")
    requests: List<(Str, Str)> = [("crusher", "HANDOFF A malaxer"), ("retry", "HANDOFF A crusher")]
    replies = simulate(only: [], () => tasks.map(requests, ((client, line)) => send(client, line)))

    expect replies[0] == "OK granted A malaxer"
    expect replies[1] is "ERR already_granted A crusher" | "ERR moved_on A malaxer"
    expect send("retry", "HANDOFF A crusher") == "ERR moved_on A malaxer"
  })
}
