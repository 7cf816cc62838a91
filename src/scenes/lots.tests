// Registering lots, and asking where they are.
import server/scenarios
import ./helpers { bring_to_malaxer, hand_off, interrupt, register, send, with_server }

with scenarios

test "a registered lot is waiting, and keeps its name through a power cut" {
  with_server(() => {
    expect send("grower", "WHERE A") == "ERR unknown_lot A"
    expect send("operator", "REGISTER A Ana Ruiz") == "OK registered A"
    expect send("grower", "WHERE A") == "OK A waiting Ana Ruiz"

    interrupt(:power_cut)
    expect send("operator", "REGISTER A Bruno") == "ERR exists A Ana Ruiz"
    expect send("grower-again", "WHERE A") == "OK A waiting Ana Ruiz"
  })
}

test "only the operator registers lots" {
  with_server(() => {
    for client in ["grower", "crusher", "malaxer", "decanter"] {
      expect send(client, "REGISTER A Ana") == "ERR not_allowed"
    }

    expect send("operator", "WHERE A") == "ERR unknown_lot A"
  })
}

test "anyone can see which lot occupies each machine" {
  with_server(() => {
    expect send("grower", "MACHINES") == "OK crusher=- malaxer=- decanter=-"
    register(["A", "B"])
    bring_to_malaxer("A")
    expect send("grower", "MACHINES") == "OK crusher=- malaxer=A decanter=-"

    hand_off("crusher", "B", "crusher")
    hand_off("malaxer", "A", "decanter")
    expect send("grower", "MACHINES") == "OK crusher=B malaxer=A decanter=A"
  })
}
