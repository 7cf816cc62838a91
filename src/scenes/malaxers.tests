// A mill with several malaxers.
import tasks
import server/scenarios { checkpoint, kill, power_loss, send_sigterm }
import ./helpers {
  bring_to_malaxer, clear, close_malaxer, discard, expect_missing_malaxer, expect_replies,
  expect_wrong_malaxer, hand_off, interrupt, open_malaxer, other_malaxers, register, restart_with,
  send, sign_in, three_malaxers, with_malaxers, with_server,
}

with scenarios

// Starts a mill in which A17 is in malaxer2, B4 is in malaxer10 and C9 is in the crusher, and then
// closes these malaxers.
fn with_busy_malaxers(closed: List<Str>, scenario: fn()) {
  with_malaxers(other_malaxers, () => {
    bring_to_malaxer("A17", "malaxer2")
    bring_to_malaxer("B4", "malaxer10")
    hand_off("crusher", "C9", "crusher")
    for malaxer in closed { close_malaxer(malaxer) }
    scenario()
  })
}

// ## Side by side

test "lots are malaxed side by side, and each is at the stage that's named after its malaxer" {
  with_malaxers(other_malaxers, () => {
    expect send("grower", "MACHINES") == "OK crusher=- malaxer=- malaxer2=- malaxer10=- decanter=-"
    bring_to_malaxer("A17", "malaxer2")
    bring_to_malaxer("B4", "malaxer10")
    hand_off("crusher", "C9", "crusher")
    expect send("crusher", "HANDOFF C9 malaxer2") == "ERR occupied malaxer2 A17"
    expect send("crusher", "HANDOFF C9 malaxer3") == "ERR bad_arguments"
    expect send("malaxer2", "HANDOFF C9 malaxer") == "ERR not_allowed"
    hand_off("crusher", "C9", "malaxer")

    expect send("grower", "WHERE A17") == "OK A17 malaxer2 Ana Ruiz"
    expect send("crusher", "HANDOFF A17 crusher") == "ERR moved_on A17 malaxer2"
    expect send("decanter", "CLEARED B4") == "ERR too_early B4 malaxer10"

    hand_off("malaxer10", "B4", "decanter")
    expect send("malaxer2", "HANDOFF A17 decanter") == "ERR occupied decanter B4"
    clear("malaxer10", "B4")
    power_loss()
    restart_with(other_malaxers)
    expect send("operator", "MACHINES")
      == "OK crusher=C9 malaxer=C9 malaxer2=A17 malaxer10=- decanter=B4"
  })
}

test "a lot that names its malaxer is told that one by every later request" {
  with_malaxers(other_malaxers, () => {
    expect_replies("crusher", [
      ("MACHINES", "OK crusher=- malaxer=- malaxer2=- malaxer10=- decanter=-"),
      ("HANDOFF A17 any", "ERR too_early A17 waiting"),
      ("HANDOFF A17 crusher", "OK granted A17 crusher"),
      ("HANDOFF A17 malaxer3", "ERR bad_arguments"),
      ("HANDOFF A17 malaxer1", "ERR bad_arguments"),
      ("HANDOFF A17 malaxer2", "OK granted A17 malaxer2"),
      ("HANDOFF A17 any", "ERR already_granted A17 malaxer2"),
      ("HANDOFF A17 malaxer", "ERR wrong_malaxer A17 malaxer2"),
      ("HANDOFF A17 crusher", "ERR moved_on A17 malaxer2"),
      ("WHERE A17", "OK A17 malaxer2 Ana Ruiz"),
      ("CLEARED A17", "OK cleared A17"),
      ("HANDOFF B4 crusher", "OK granted B4 crusher"),
    ])
  })
}

test "once a lot has a malaxer, any other is the wrong one, however far the lot has gone" {
  (granted, other) =
    each(("malaxer", "malaxer2"), ("malaxer2", "malaxer"), ("malaxer2", "malaxer10"))
  with_malaxers(other_malaxers, () => {
    for line in ["HANDOFF A17 decanter", "CLEARED A17"] {
      for station in [granted, other] { expect send(station, line) == "ERR too_early A17 waiting" }
    }

    bring_to_malaxer("B4", other)
    bring_to_malaxer("A17", granted)
    expect_wrong_malaxer("A17", granted, other)
    hand_off(granted, "A17", "decanter")
    expect_wrong_malaxer("A17", granted, other)
    for station in [granted, "decanter"] {
      clear(station, "A17")
      expect_wrong_malaxer("A17", granted, other)
    }

    expect send("crusher", "HANDOFF A17 {granted}") == "ERR moved_on A17 done"
  })
}

test "when malaxers race for the decanter, one wins and the other is told which" {
  with_malaxers(other_malaxers, () => {
    requests: List<(Str, Str)> = [("malaxer2", "A17"), ("malaxer10", "B4")]
    for (malaxer, name) in requests { bring_to_malaxer(name, malaxer) }
    replies = simulate(
      only: [],
      () => tasks.map(requests, ((malaxer, name)) => send(malaxer, "HANDOFF {name} decanter")),
    )
    expect replies == ["OK granted A17 decanter", "ERR occupied decanter A17"]
      or replies == ["ERR occupied decanter B4", "OK granted B4 decanter"]
  })
}

// ## Closing and opening

test "only the operator closes and opens, and only this mill's malaxers" {
  with_malaxers(other_malaxers, () => {
    close_malaxer("malaxer10")
    for verb in ["CLOSE", "OPEN"] {
      for client in ["grower", "crusher", "malaxer2", "malaxer10"] {
        for malaxer in other_malaxers {
          expect send(client, "{verb} {malaxer}") == "ERR not_allowed"
        }
      }

      for rest in ["", "crusher", "decanter", "any", "malaxer1", "malaxer3", "malaxer malaxer2"] {
        for client in ["grower", "operator"] {
          expect send(client, "{verb} {rest}") == "ERR bad_arguments"
        }
      }
    }

    expect send("grower", "MACHINES")
      == "OK crusher=- malaxer=- malaxer2=- malaxer10=- decanter=- closed=malaxer10"
  })
}

test "closing only stops new lots, and one that's there goes on as usual" {
  with_server(() => {
    register(["A", "B"])
    open_malaxer("malaxer")
    bring_to_malaxer("A")
    for _ in 0..2 { close_malaxer("malaxer") }
    expect send("crusher", "HANDOFF A malaxer") == "ERR already_granted A malaxer"
    expect send("crusher", "HANDOFF B malaxer") == "ERR too_early B waiting"
    hand_off("crusher", "B", "crusher")
    expect send("crusher", "HANDOFF B malaxer") == "ERR occupied malaxer A"

    hand_off("malaxer", "A", "decanter")
    clear("malaxer", "A")
    expect send("crusher", "HANDOFF B malaxer") == "ERR closed malaxer"
    expect send("grower", "MACHINES") == "OK crusher=B malaxer=- decanter=A closed=malaxer"

    open_malaxer("malaxer")
    hand_off("crusher", "B", "malaxer")
    expect send("grower", "MACHINES") == "OK crusher=B malaxer=B decanter=A"
  })
}

test "closed malaxers still share the decanter, and each speaks only for its own lot" {
  with_busy_malaxers(closed: three_malaxers, () => {
    expect_wrong_malaxer("A17", "malaxer2", "malaxer10")
    expect send("malaxer10", "CLEARED C9") == "ERR too_early C9 crusher"
    expect send("malaxer2", "CLEARED A17") == "ERR not_handed_off A17 malaxer2"
    hand_off("malaxer2", "A17", "decanter")
    expect send("malaxer10", "HANDOFF A17 decanter") == "ERR wrong_malaxer A17 malaxer2"
    expect send("malaxer10", "HANDOFF B4 decanter") == "ERR occupied decanter A17"
    expect send("decanter", "CLEARED B4") == "ERR too_early B4 malaxer10"
  })
}

test "malaxers stay closed and occupied through a kill" {
  with_busy_malaxers(closed: three_malaxers, () => {
    kill()
    restart_with(other_malaxers)
    expect send("crusher", "MACHINES")
      == "OK crusher=C9 malaxer=- malaxer2=A17 malaxer10=B4 decanter=- closed=malaxer,malaxer2,malaxer10"
  })
}

test "when a lot's requests race for two reopened malaxers, the loser is told the winner's" {
  with_busy_malaxers(closed: three_malaxers, () => {
    hand_off("malaxer2", "A17", "decanter")
    clear("malaxer2", "A17")
    for malaxer in three_malaxers { open_malaxer(malaxer) }

    sign_in("retry", "crusher")
    requests: List<(Str, Str)> = [
      ("crusher", "HANDOFF C9 malaxer"),
      ("retry", "HANDOFF C9 malaxer2"),
    ]
    replies = simulate(only: [], () => tasks.map(requests, ((client, line)) => send(client, line)))
    machines = send("operator", "MACHINES")
    if replies[0] == "OK granted C9 malaxer" {
      expect replies[1] == "ERR wrong_malaxer C9 malaxer"
      expect machines == "OK crusher=C9 malaxer=C9 malaxer2=- malaxer10=B4 decanter=A17"
    } else {
      expect replies == ["ERR wrong_malaxer C9 malaxer2", "OK granted C9 malaxer2"]
      expect machines == "OK crusher=C9 malaxer=- malaxer2=C9 malaxer10=B4 decanter=A17"
    }
  })
}

test "whatever fails, a closing that races with a handoff is kept, and so is a grant" {
  with_malaxers(other_malaxers, () => {
    hand_off("crusher", "A17", "crusher")
    requests: List<(Str, Str)> = [
      ("operator", "CLOSE malaxer2"),
      ("crusher", "HANDOFF A17 malaxer2"),
    ]
    replies = simulate(() => tasks.map(requests, ((client, line)) => send(client, line)))

    interrupt(:power_cut)
    machines = send("operator", "MACHINES")
    if replies[0] == "OK closed malaxer2" { expect machines.ends_with(" closed=malaxer2") }
    if replies[1] == "OK granted A17 malaxer2" { expect machines.contains(" malaxer2=A17 ") }
    if replies[1] == "ERR closed malaxer2" {
      expect machines
        == "OK crusher=A17 malaxer=- malaxer2=- malaxer10=- decanter=- closed=malaxer2"
    }
  })
}

// ## Letting the server choose

test "any takes the lowest-numbered malaxer that's open and empty, and says where a lot went" {
  with_malaxers(other_malaxers, () => {
    expect send("malaxer", "HANDOFF Z any") == "ERR not_allowed"
    expect send("crusher", "HANDOFF Z any") == "ERR unknown_lot Z"
    close_malaxer("malaxer")
    for (name, malaxer) in [("A17", "malaxer2"), ("B4", "malaxer10")] {
      hand_off("crusher", name, "crusher")
      expect send("crusher", "HANDOFF {name} any") == "OK granted {name} {malaxer}"
      clear("crusher", name)
    }

    open_malaxer("malaxer")
    expect send("crusher", "HANDOFF B4 any") == "ERR already_granted B4 malaxer10"

    // The lot's own stage comes before there being nowhere to go.
    for malaxer in three_malaxers { close_malaxer(malaxer) }
    expect send("crusher", "HANDOFF C9 any") == "ERR too_early C9 waiting"
    expect send("crusher", "HANDOFF B4 any") == "ERR already_granted B4 malaxer10"
    hand_off("malaxer10", "B4", "decanter")
    expect send("crusher", "HANDOFF B4 any") == "ERR moved_on B4 decanter"
  })
}

test "any passes over a closed malaxer and an occupied one, which are refused if they're named" {
  with_malaxers(other_malaxers, () => {
    bring_to_malaxer("A17", "malaxer2")
    hand_off("crusher", "B4", "crusher")
    for _ in 0..2 { close_malaxer("malaxer") }
    expect_replies("crusher", [
      ("OPEN malaxer", "ERR not_allowed"),
      ("HANDOFF B4 malaxer", "ERR closed malaxer"),
      ("HANDOFF B4 malaxer2", "ERR occupied malaxer2 A17"),
      ("HANDOFF B4 any", "OK granted B4 malaxer10"),
      ("CLEARED B4", "OK cleared B4"),
    ])
  })
}

test "when no malaxer is free, any names the lowest-numbered open one, or says that none is" {
  with_busy_malaxers(closed: ["malaxer"], () => {
    expect send("crusher", "HANDOFF C9 any") == "ERR occupied malaxer2 A17"
    close_malaxer("malaxer2")
    expect send("crusher", "HANDOFF C9 any") == "ERR occupied malaxer10 B4"
    expect send("crusher", "HANDOFF C9 malaxer2") == "ERR occupied malaxer2 A17"
    close_malaxer("malaxer10")
    expect send("crusher", "HANDOFF C9 any") == "ERR closed any"
  })
}

test "when any races with its repeat or a named malaxer, the loser is told the winner's" {
  word = each("any", "malaxer2")
  with_malaxers(other_malaxers, () => {
    hand_off("crusher", "A17", "crusher")
    sign_in("retry", "crusher")
    requests: List<(Str, Str)> = [("crusher", "any"), ("retry", word)]
    replies = simulate(
      only: [],
      () => tasks.map(requests, ((client, asked)) => send(client, "HANDOFF A17 {asked}")),
    )

    if word == "any" {
      expect replies.sorted() == ["ERR already_granted A17 malaxer", "OK granted A17 malaxer"]
    } else {
      expect replies == ["OK granted A17 malaxer", "ERR wrong_malaxer A17 malaxer"]
        or replies == ["ERR already_granted A17 malaxer2", "OK granted A17 malaxer2"]
    }
  })
}

test "whatever fails, a lot whose requests race goes into one malaxer, and all are told that one" {
  with_malaxers(other_malaxers, () => {
    hand_off("crusher", "A17", "crusher")
    words: List<Str> = ["any", "malaxer2", "malaxer10"]
    for word in words { sign_in("terminal-{word}", "crusher") }
    replies =
      simulate(() => tasks.map(words, word => send("terminal-{word}", "HANDOFF A17 {word}")))

    interrupt(:power_cut)
    retry = send("crusher", "HANDOFF A17 any")
    machines = send("operator", "MACHINES")
    [malaxer] = three_malaxers.filter(it => machines.contains(" {it}=A17 "))
      else panic("exactly one malaxer should have the lot")
    expect (replies + [retry]).count(reply => reply.starts_with("OK")) <= 1
    expect retry.ends_with("granted A17 {malaxer}")
    for reply in replies {
      if reply.contains("A17") { expect reply.ends_with(" A17 {malaxer}") }
    }
  })
}

// ## Leaving one out of TOKENS

test "a start can't leave out a malaxer until its station has cleared it" {
  with_malaxers(other_malaxers, () => {
    bring_to_malaxer("A17", "malaxer2")
    bring_to_malaxer("B4", "malaxer10")

    // A lot occupies its malaxer even when it has moved on.
    has_moved_on = each(true, false)
    if has_moved_on { hand_off("malaxer2", "A17", "decanter") }

    before = (send("operator", "MACHINES"), send("operator", "WHERE A17"))
    kill()
    kept: List<Str> = each([], ["malaxer10"])
    since = checkpoint()
    expect_missing_malaxer("A17", "malaxer2", kept)
    expect since.was_logged("B4 still occupies malaxer10") == kept.is_empty()

    restart_with(other_malaxers)
    expect (send("operator", "MACHINES"), send("operator", "WHERE A17")) == before
    if has_moved_on {
      for station in ["malaxer2", "decanter"] { clear(station, "A17") }
    }

    hand_off("malaxer10", "B4", "decanter")
    clear("malaxer10", "B4")
    kill()
    restart_with(["malaxer2"])
    expect send("operator", "MACHINES")
      == "OK crusher=- malaxer=- malaxer2={if has_moved_on { "-" } else { "A17" }} decanter=B4"
    expect send("crusher", "HANDOFF B4 malaxer10") == "ERR bad_arguments"
    expect send("crusher", "HANDOFF B4 malaxer") == "ERR wrong_malaxer B4 malaxer10"
  })
}

test "a start can't leave out a malaxer that a discarded lot still occupies" {
  with_malaxers(other_malaxers, () => {
    bring_to_malaxer("A17", "malaxer2")
    discard("A17")
    kill()
    expect_missing_malaxer("A17", "malaxer2", kept: [])
  })
}

test "a malaxer stays closed through a power cut, and a start that leaves it out" {
  with_malaxers(other_malaxers, () => {
    for malaxer in other_malaxers { close_malaxer(malaxer) }
    power_loss()
    restart_with([])
    hand_off("crusher", "A17", "crusher")
    expect send("operator", "MACHINES") == "OK crusher=A17 malaxer=- decanter=-"
    expect send("operator", "OPEN malaxer2") == "ERR bad_arguments"

    send_sigterm()
    restart_with(other_malaxers)
    expect send("crusher", "HANDOFF A17 malaxer2") == "ERR closed malaxer2"
    expect send("operator", "MACHINES")
      == "OK crusher=A17 malaxer=- malaxer2=- malaxer10=- decanter=- closed=malaxer2,malaxer10"
  })
}

test "a closed malaxer can be left out once it has cleared, and comes back closed" {
  with_busy_malaxers(closed: three_malaxers, () => {
    hand_off("malaxer2", "A17", "decanter")
    send_sigterm()
    expect_missing_malaxer("A17", "malaxer2", kept: ["malaxer10"])

    restart_with(other_malaxers)
    clear("malaxer2", "A17")
    expect send("malaxer2", "CLEARED A17") == "ERR already_cleared A17 malaxer2"

    send_sigterm()
    restart_with(["malaxer10"])
    expect send("crusher", "MACHINES")
      == "OK crusher=C9 malaxer=- malaxer10=B4 decanter=A17 closed=malaxer,malaxer10"
    expect send("crusher", "HANDOFF A17 any") == "ERR moved_on A17 decanter"
    expect send("malaxer", "CLEARED A17") == "ERR wrong_malaxer A17 malaxer2"

    send_sigterm()
    restart_with(other_malaxers)
    open_malaxer("malaxer")
    expect send("operator", "MACHINES").ends_with(" closed=malaxer2,malaxer10")
  })
}
