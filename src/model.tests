// A slow, plain mill to compare the server with. It's written from the spec and README.md, and
// calls none of the server's code. It keeps only the accepted requests, and works out the rest.

const machines: List<Str> = ["crusher", "malaxer", "decanter"]

// Each entry in `granted` and `cleared` is a visit, which is a lot's name and a machine's.
pub data Model {
  growers: Map<Text, Text> = Map(),
  granted: List<(Text, Text)> = [],
  cleared: List<(Text, Text)> = [],
}

// Returns the reply to a well-formed line from a client with this role.
pub fn Model.respond(edit self, role: Str, line: Str) -> Text {
  match line.words().list()[..] {
    ["REGISTER", name, grower] => @register(role, name, grower)
    ["HANDOFF", name, machine] => @hand_off(role, name, machine)
    ["CLEARED", name] => @clear(role, name)
    ["WHERE", name] => {
      grower = @growers.get(name) else return "ERR unknown_lot {name}"
      "OK {name} {@stage(name)} {grower}"
    }
    ["MACHINES"] => "OK " + machines.map(it => "{it}={@occupant(it) else "-"}").join(" ")
    else => panic("the model doesn't know this line")
  }
}

fn has_visit(visits: [(Text, Text)], name: Str, machine: Str) -> Bool {
  visits.any(visit => visit.0 == name and visit.1 == machine)
}

fn Model.stage(self, name: Str) -> Text {
  if has_visit(@cleared, name, "decanter") { return "done" }
  latest = @granted.last_where(visit => visit.0 == name) else return "waiting"
  latest.1
}

fn Model.occupant(self, machine: Str) -> Text? {
  uncleared = @granted.filter(visit => visit.1 == machine and not @cleared.has(visit))
  expect uncleared.size <= 1
  (try uncleared.first()).0
}

fn Model.register(edit self, role: Str, name: Str, grower: Str) -> Text {
  if role != "operator" { return "ERR not_allowed" }
  if @growers.get(name) is some(first) { return "ERR exists {name} {first}" }
  @growers[name] = grower
  "OK registered {name}"
}

fn Model.hand_off(edit self, role: Str, name: Str, machine: Str) -> Text {
  position = machines.find(machine) else panic("there's no such machine")
  if role != machines[max(position - 1, 0)] { return "ERR not_allowed" }
  if not @growers.has(name) { return "ERR unknown_lot {name}" }
  if @stage(name) == machine { return "ERR already_granted {name} {machine}" }
  if has_visit(@granted, name, machine) { return "ERR moved_on {name} {@stage(name)}" }
  if not machines[..position].all(earlier => has_visit(@granted, name, earlier)) {
    return "ERR too_early {name} {@stage(name)}"
  }

  if @occupant(machine) is some(other) { return "ERR occupied {machine} {other}" }
  @granted.push((name, machine))
  "OK granted {name} {machine}"
}

fn Model.clear(edit self, station: Str, name: Str) -> Text {
  position = machines.find(station) else return "ERR not_allowed"
  if not @growers.has(name) { return "ERR unknown_lot {name}" }
  if not has_visit(@granted, name, station) { return "ERR too_early {name} {@stage(name)}" }
  if has_visit(@cleared, name, station) { return "ERR already_cleared {name} {station}" }
  if machines.get(position + 1) is some(next) and not has_visit(@granted, name, next) {
    return "ERR not_handed_off {name} {station}"
  }

  @cleared.push((name, station))
  "OK cleared {name}"
}
