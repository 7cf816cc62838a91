// Dropped connections, crashes, power cuts and a failing disk.
import tasks
import server/scenarios { close, set_disk_fault, wait, write_bytes }
import ./helpers {
  bring_to_malaxer, clear, hand_off, interrupt, Interruption, reconnect_roles, register, send,
  sign_in, with_server,
}

with scenarios

test "no interruption makes an occupied machine look empty" {
  with_server(() => {
    register(["A", "B", "C"])
    bring_to_malaxer("A")
    hand_off("malaxer", "A", "decanter")
    hand_off("crusher", "B", "crusher")

    interrupt(each(Interruption.all))
    expect send("grower", "MACHINES") == "OK crusher=B malaxer=A decanter=A"
    expect send("crusher", "CLEARED A") == "ERR already_cleared A crusher"
    expect send("crusher", "HANDOFF C crusher") == "ERR occupied crusher B"
    expect send("crusher", "HANDOFF B malaxer") == "ERR occupied malaxer A"

    clear("malaxer", "A")
    hand_off("crusher", "B", "malaxer")
  })
}

test "a confirmation that's cut off isn't taken for one about a lot with a shorter name" {
  with_server(() => {
    register(["A1"])
    hand_off("crusher", "A1", "crusher")
    hand_off("crusher", "A1", "malaxer")
    _ = write_bytes("crusher", "CLEARED A1", 1s)  // The station meant A12.
    close("crusher")
    wait(1s)
    expect send("grower", "MACHINES") == "OK crusher=A1 malaxer=A1 decanter=-"
  })
}

test "a station that drops before its reply comes can ask again" {
  with_server(() => {
    register(["A"])
    set_disk_fault(:slow(1s))
    expect write_bytes("crusher", "HANDOFF A crusher\n", 10ms).bytes() == ""
    reconnect_roles()
    expect send("crusher", "HANDOFF A crusher") == "ERR already_granted A crusher"
  })
}

test "a confirmation that outlives its connection shows only once it's saved, and then in full" {
  with_server(() => {
    register(["A"])
    bring_to_malaxer("A")
    hand_off("malaxer", "A", "decanter")
    clear("malaxer", "A")
    set_disk_fault(:slow(2s))
    expect write_bytes("decanter", "CLEARED A\n", 10ms).bytes() == ""
    close("decanter")
    expect send("grower", "WHERE A") == "OK A decanter Grower of A"
    expect send("grower", "MACHINES") == "OK crusher=- malaxer=- decanter=A"

    wait(2s)
    expect send("grower", "WHERE A") == "OK A done Grower of A"
    expect send("grower", "MACHINES") == "OK crusher=- malaxer=- decanter=-"
  })
}

// A station that hears either of these may start to pour.
test "nobody is told of a handoff that a power cut could still undo" {
  with_server(() => {
    register(["A"])
    sign_in("retry", "crusher")
    set_disk_fault(:slow(5s))
    for client in ["crusher", "retry"] {
      expect write_bytes(client, "HANDOFF A crusher\n", 1s).bytes() == ""
    }

    expect send("grower", "WHERE A") == "OK A waiting Grower of A"
  })
}

test "a confirmation that can't be saved frees nothing, and stops the lines after it" {
  with_server(() => {
    register(["A", "B"])
    hand_off("crusher", "A", "crusher")
    hand_off("crusher", "A", "malaxer")
    set_disk_fault(:full)
    reply = write_bytes("crusher", "CLEARED A\nHANDOFF B crusher\n", 10s)
    expect reply.bytes() == "ERR unconfirmed\n"
    expect reply.is_closed()
    expect send("grower", "MACHINES") == "OK crusher=A malaxer=A decanter=-"

    set_disk_fault(:ok)
    reconnect_roles()
    clear("crusher", "A")
  })
}

// ## Whatever fails
// These run many times, with a crash, a power cut, a full disk or a failed sync at each step.

test "whatever fails, a race has one winner at most, and a granted handoff is kept" {
  with_server(() => {
    names: List<Str> = ["A", "B"]
    register(names)
    for name in names { sign_in("terminal-{name}", "crusher") }
    replies =
      simulate(() => tasks.map(names, name => send("terminal-{name}", "HANDOFF {name} crusher")))

    interrupt(:power_cut)
    admitted = names.filter(name => send("grower", "WHERE {name}").contains(" crusher "))
    expect admitted.size <= 1
    expect send("grower", "MACHINES")
      == "OK crusher={admitted.first() else "-"} malaxer=- decanter=-"
    for i, name in names {
      was_named =
        replies[i] == "OK granted {name} crusher" or replies.has("ERR occupied crusher {name}")
      if was_named { expect admitted == [name] }
    }
  })
}

test "whatever fails, a handoff that's called a repeat is kept" {
  with_server(() => {
    register(["A"])
    sign_in("retry", "crusher")
    replies =
      simulate(() => tasks.map(["crusher", "retry"], client => send(client, "HANDOFF A crusher")))

    interrupt(:power_cut)
    expect replies.count(reply => reply == "OK granted A crusher") <= 1
    if replies.has("ERR already_granted A crusher") {
      expect send("grower", "MACHINES") == "OK crusher=A malaxer=- decanter=-"
    }
  })
}

test "whatever fails, a lot is done exactly when the decanter is free, and a retry finishes it" {
  with_server(() => {
    register(["A"])
    bring_to_malaxer("A")
    hand_off("malaxer", "A", "decanter")
    clear("malaxer", "A")
    reply = simulate(() => send("decanter", "CLEARED A"))

    wait(10s)  // A save that outlives its connection mustn't land between the questions below.
    reconnect_roles()
    if send("grower", "WHERE A") == "OK A done Grower of A" {
      expect send("decanter", "CLEARED A") == "ERR already_cleared A decanter"
    } else {
      expect reply != "OK cleared A"
      expect send("grower", "MACHINES") == "OK crusher=- malaxer=- decanter=A"
      clear("decanter", "A")
    }

    interrupt(:power_cut)
    expect send("operator", "MACHINES") == "OK crusher=- malaxer=- decanter=-"
    expect send("operator", "WHERE A") == "OK A done Grower of A"
  })
}
