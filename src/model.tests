// A slow, plain mill to compare the server with. It's written from the spec and README.md, and
// calls none of the server's code. It keeps only the accepted requests, and works out the rest.

// Each entry in `granted` and `cleared` is a visit, which is a lot's name and a machine's.
pub data Model {
  malaxers: List<Text> = ["malaxer"],  // the ones in TOKENS, in number order
  closed: List<Text> = [],
  growers: Map<Text, Text> = Map(),
  granted: List<(Text, Text)> = [],
  cleared: List<(Text, Text)> = [],
  discarded: List<Text> = [],
}

// Returns the reply to a well-formed line from a client with this role.
pub fn Model.respond(edit self, role: Str, line: Str) -> Text {
  match line.words().list()[..] {
    ["REGISTER", name, grower] => @register(role, name, grower)
    ["HANDOFF", name, "any"] => @hand_off_to_any(role, name)
    ["HANDOFF", name, machine] => @hand_off(role, name, machine)
    ["CLOSE", machine] => @set_closed(role, machine, true)
    ["OPEN", machine] => @set_closed(role, machine, false)
    ["CLEARED", name] => @clear(role, name)
    ["DISCARD", name] => @discard(role, name)
    ["WHERE", name] => {
      grower = @growers.get(name) else return "ERR unknown_lot {name}"
      "OK {name} {@stage(name)} {grower}"
    }
    ["MACHINES"] => {
      reply = "OK " + @machines().map(it => "{it}={@occupant(it) else "-"}").join(" ")
      closed = @malaxers.filter(it => @closed.has(it))
      if closed.is_empty() { reply } else { "{reply} closed={closed.join(",")}" }
    }
    else => panic("the model doesn't know this line")
  }
}

fn Model.machines(self) -> List<Text> {
  var machines: List<Text> = ["crusher"]
  machines.extend(@malaxers)
  machines.push("decanter")
  machines
}

fn is_malaxer(machine: Str) -> Bool { machine.starts_with("malaxer") }

fn Model.malaxer_of(self, name: Str) -> Text? {
  visits = @granted.filter(visit => visit.0 == name and is_malaxer(visit.1))
  expect visits.size <= 1
  (try visits.first()).1
}

// How many machines a lot has to visit before this one.
fn position(machine: Str) -> Int {
  if machine == "crusher" { 0 } else if is_malaxer(machine) { 1 } else { 2 }
}

fn Model.count_visits(self, name: Str) -> Int { @granted.count(visit => visit.0 == name) }

fn has_visit(visits: [(Text, Text)], name: Str, machine: Str) -> Bool {
  visits.any(visit => visit.0 == name and visit.1 == machine)
}

fn Model.stage(self, name: Str) -> Text {
  if @discarded.any(it => it == name) { return "discarded" }
  if has_visit(@cleared, name, "decanter") { return "done" }
  latest = @granted.last_where(visit => visit.0 == name) else return "waiting"
  latest.1
}

pub fn Model.occupant(self, machine: Str) -> Text? {
  uncleared = @granted.filter(visit => visit.1 == machine and not @cleared.has(visit))
  expect uncleared.size <= 1
  (try uncleared.first()).0
}

fn Model.register(edit self, role: Str, name: Str, grower: Str) -> Text {
  if role != "operator" { return "ERR not_allowed" }
  if @growers.get(name) is some(first) { return "ERR exists {name} {first}" }
  @growers[name] = grower
  "OK registered {name}"
}

fn Model.hand_off(edit self, role: Str, name: Str, machine: Str) -> Text {
  if not @machines().has(machine) { return "ERR bad_arguments" }
  is_allowed = if machine == "decanter" { is_malaxer(role) } else { role == "crusher" }
  if not is_allowed { return "ERR not_allowed" }
  if not @growers.has(name) { return "ERR unknown_lot {name}" }
  if @stage(name) == "discarded" { return "ERR discarded {name}" }
  if @malaxer_of(name) is some(own) and [role, machine].any(it => is_malaxer(it) and it != own) {
    return "ERR wrong_malaxer {name} {own}"
  }

  if @stage(name) == machine { return "ERR already_granted {name} {machine}" }
  if has_visit(@granted, name, machine) { return "ERR moved_on {name} {@stage(name)}" }
  if @count_visits(name) < position(machine) { return "ERR too_early {name} {@stage(name)}" }

  if @occupant(machine) is some(other) { return "ERR occupied {machine} {other}" }
  if @closed.has(machine) { return "ERR closed {machine}" }
  @granted.push((name, machine))
  "OK granted {name} {machine}"
}

fn Model.hand_off_to_any(edit self, role: Str, name: Str) -> Text {
  if role != "crusher" { return "ERR not_allowed" }
  if not @growers.has(name) { return "ERR unknown_lot {name}" }
  stage = @stage(name)
  if stage == "discarded" { return "ERR discarded {name}" }
  if stage == "waiting" { return "ERR too_early {name} waiting" }
  if is_malaxer(stage) { return "ERR already_granted {name} {stage}" }
  if stage != "crusher" { return "ERR moved_on {name} {stage}" }

  var refusals = List<Text>()
  for malaxer in @malaxers.filter(it => not @closed.has(it)) {
    other = @occupant(malaxer) else {
      @granted.push((name, malaxer))
      return "OK granted {name} {malaxer}"
    }

    refusals.push("ERR occupied {malaxer} {other}")
  }

  refusals.first() else "ERR closed any"
}

fn Model.discard(edit self, role: Str, name: Str) -> Text {
  if role != "operator" { return "ERR not_allowed" }
  if not @growers.has(name) { return "ERR unknown_lot {name}" }
  if @stage(name) == "done" { return "ERR already_done {name}" }
  @discarded.push(name)
  "OK discarded {name}"
}

// Whether each of these lots is done or discarded, and every machine has been cleared.
pub fn Model.has_finished(self, names: [Str]) -> Bool {
  names.all(name => @stage(name) is "done" | "discarded") and @granted.all(it => @cleared.has(it))
}

fn Model.set_closed(edit self, role: Str, machine: Str, is_closed: Bool) -> Text {
  if not @malaxers.has(machine) { return "ERR bad_arguments" }
  if role != "operator" { return "ERR not_allowed" }
  @closed.retain(it => it != machine)
  if not is_closed { return "OK opened {machine}" }
  @closed.push(machine)
  "OK closed {machine}"
}

fn Model.clear(edit self, station: Str, name: Str) -> Text {
  if not @machines().has(station) { return "ERR not_allowed" }
  if not @growers.has(name) { return "ERR unknown_lot {name}" }
  if @stage(name) == "discarded" and not has_visit(@granted, name, station) {
    return "ERR discarded {name}"
  }

  if @malaxer_of(name) is some(own) and is_malaxer(station) and station != own {
    return "ERR wrong_malaxer {name} {own}"
  }

  if not has_visit(@granted, name, station) { return "ERR too_early {name} {@stage(name)}" }
  mark = if @stage(name) == "discarded" { " discarded" } else { "" }
  if has_visit(@cleared, name, station) { return "ERR already_cleared {name} {station}{mark}" }
  if station != "decanter" and @stage(name) == station {
    return "ERR not_handed_off {name} {station}"
  }

  for (lot, machine) in @granted {
    is_feeder = lot == name and position(machine) == position(station) - 1
    if is_feeder and not has_visit(@cleared, name, machine) {
      return "ERR still_in {name} {machine}"
    }
  }

  @cleared.push((name, station))
  "OK cleared {name}{mark}"
}
