// Registering lots, and asking where they are.
import server/scenarios
import ./helpers {
  add_malaxers, bring_to_malaxer, expect_replies, hand_off, interrupt, register, send, with_server,
}

with scenarios

test "a registered lot is waiting, and keeps its name through a power cut" {
  with_server(() => {
    expect send("grower", "WHERE A") == "ERR unknown_lot A"
    expect send("operator", "REGISTER A Ana Ruiz") == "OK registered A"
    expect send("grower", "WHERE A") == "OK A waiting Ana Ruiz"

    interrupt(:power_cut)
    expect send("operator", "REGISTER A Bruno") == "ERR exists A Ana Ruiz"
    expect send("grower-again", "WHERE A") == "OK A waiting Ana Ruiz"
  })
}

test "a lot may be named like a word of the protocol" {
  with_server(() => {
    add_malaxers(["malaxer2"])
    expect_replies("operator", [
      ("REGISTER any Ana Ruiz", "OK registered any"),
      ("REGISTER malaxer2 Bruno Costa", "OK registered malaxer2"),
      ("REGISTER ANY Carla Dias", "OK registered ANY"),
    ])

    expect_replies("crusher", [
      ("HANDOFF any crusher", "OK granted any crusher"),
      ("HANDOFF any any", "OK granted any malaxer"),
      ("CLEARED any", "OK cleared any"),
      ("HANDOFF malaxer2 crusher", "OK granted malaxer2 crusher"),
      ("HANDOFF malaxer2 malaxer", "ERR occupied malaxer any"),
      ("HANDOFF malaxer2 any", "OK granted malaxer2 malaxer2"),
      ("WHERE ANY", "OK ANY waiting Carla Dias"),
      ("MACHINES", "OK crusher=malaxer2 malaxer=any malaxer2=malaxer2 decanter=-"),
    ])
  })
}

test "a tab or a lone CR counts as a space" {
  with_server(() => {
    expect send("operator", "REGISTER\tT1\tAna\rRuiz") == "OK registered T1"
    expect send("operator", "WHERE T1") == "OK T1 waiting Ana Ruiz"
  })
}

test "a grower's limit is in bytes, and a grower can't change the direction of text" {
  longest = "é".repeat(100)
  with_server(() => {
    expect send("operator", "REGISTER T2 {longest}") == "OK registered T2"
    expect send("operator", "REGISTER T3 {longest}a") == "ERR bad_arguments"
    expect send("operator", "REGISTER T3 Ana\u{202e}Ruiz") == "ERR bad_arguments"
    expect send("operator", "WHERE T3") == "ERR unknown_lot T3"
  })
}

test "only the operator registers lots" {
  with_server(() => {
    for client in ["grower", "crusher", "malaxer", "decanter"] {
      expect send(client, "REGISTER A Ana") == "ERR not_allowed"
    }

    expect send("operator", "WHERE A") == "ERR unknown_lot A"
  })
}

test "anyone can see which lot occupies each machine" {
  with_server(() => {
    expect send("grower", "MACHINES") == "OK crusher=- malaxer=- decanter=-"
    register(["A", "B"])
    bring_to_malaxer("A")
    expect send("grower", "MACHINES") == "OK crusher=- malaxer=A decanter=-"

    hand_off("crusher", "B", "crusher")
    hand_off("malaxer", "A", "decanter")
    expect send("grower", "MACHINES") == "OK crusher=B malaxer=A decanter=A"
  })
}
