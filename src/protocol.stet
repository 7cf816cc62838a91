// The wording of requests and replies, which README.md lists.
import ./lots { Grower, Lot, LotName, Machine, Malaxer }
import ./mill { Command, Mill, Outcome, Refusal }
import ./promises

pub type Request = sign_in(token: Text) | locate(name: LotName) | list_machines | command(Command)

pub type BadLine = unknown_command | bad_arguments

// `malaxers` are this mill's, and a request can name no other.
pub fn parse(line: [u8], malaxers: [Malaxer]) -> Request {
  // A request names just the lot and the machine that its line does.
  claim if succeeds { line.utf8() is some(sent) and is_worded_as(result, sent) }
  claim if succeeds and result is :command(command) { promises.names_only(command, malaxers) }

  // Every attempt to sign in counts as one, so that none can leave the client in its old role.
  claim if line.utf8() is some(sent) and sent.words().list() is ["AUTH", ..] {
    succeeds and result is :sign_in(_)
  }

  text = line.utf8() else fail BadLine.unknown_command
  words = text.words().list()
  match words[..] {
    ["AUTH", ..] => :sign_in(text.trim().trim_prefix("AUTH").trim())  // A token may have spaces.
    ["WHERE", name] => :locate(parse_lot_name(name))
    ["MACHINES"] => :list_machines
    ["REGISTER", name, _, ..] => :command(:register(parse_lot_name(name), parse_grower(words[2..])))
    ["HANDOFF", name, "any"] => :command(:hand_off_to_any(parse_lot_name(name)))
    ["HANDOFF", name, machine] =>
      :command(:hand_off(parse_lot_name(name), parse_machine(machine, malaxers)))
    ["CLEARED", name] => :command(:confirm_cleared(parse_lot_name(name)))
    ["DISCARD", name] => :command(:discard(parse_lot_name(name)))
    ["CLOSE", machine] => :command(:close(parse_malaxer(machine, malaxers)))
    ["OPEN", machine] => :command(:open(parse_malaxer(machine, malaxers)))
    [
      "WHERE" | "MACHINES" | "REGISTER" | "HANDOFF" | "CLEARED" | "DISCARD" | "CLOSE" | "OPEN",
      ..,
    ] => fail BadLine.bad_arguments
    else => fail BadLine.unknown_command
  }
}

spec fn is_worded_as(request: Request, line: Str) -> Bool {
  words = line.words().list()
  match request {
    :sign_in(token) =>
      words.size >= 1 and words[0] == "AUTH" and line.trim().trim_prefix("AUTH").trim() == token
    :locate(name) => words.size == 2 and words[0] == "WHERE" and words[1] == name
    :list_machines => words.size == 1 and words[0] == "MACHINES"
    :command(:register(name, _)) => words.size >= 3 and words[0] == "REGISTER" and words[1] == name
    :command(:hand_off(name, machine)) =>
      words.size == 3 and words[0] == "HANDOFF" and words[1] == name and words[2] == machine.name()
    :command(:hand_off_to_any(name)) =>
      words.size == 3 and words[0] == "HANDOFF" and words[1] == name and words[2] == "any"
    :command(:confirm_cleared(name)) =>
      words.size == 2 and words[0] == "CLEARED" and words[1] == name
    :command(:discard(name)) => words.size == 2 and words[0] == "DISCARD" and words[1] == name
    :command(:close(which)) => words.size == 2 and words[0] == "CLOSE" and words[1] == which.name
    :command(:open(which)) => words.size == 2 and words[0] == "OPEN" and words[1] == which.name
  }
}

fn parse_lot_name(word: Str) -> LotName { LotName.of(word) else fail BadLine.bad_arguments }

fn parse_machine(word: Str, malaxers: [Malaxer]) -> Machine {
  machine = lots.machine_named(word) else fail BadLine.bad_arguments
  if machine is :malaxer(which) and not malaxers.has(which) { fail BadLine.bad_arguments }
  machine
}

fn parse_malaxer(word: Str, malaxers: [Malaxer]) -> Malaxer {
  :malaxer(which) = parse_machine(word, malaxers) else fail BadLine.bad_arguments
  which
}

fn parse_grower(words: [Str]) -> Grower {
  Grower.of(words.join(" ")) else fail BadLine.bad_arguments
}

// A grower comes last in a reply, because it may have spaces.
pub fn location_reply(name: LotName, lot: Lot) -> Text {
  "OK {name} {lot.stage_name()} {lot.grower}"
}

pub fn machines_reply(state: Mill, malaxers: [Malaxer]) -> Text {
  // Each machine is shown with its own occupant, or with a dash, which isn't any lot's name.
  spec crusher = state.occupant(:crusher) else "-"
  spec decanter = state.occupant(:decanter) else "-"
  claim result
    == "OK crusher={crusher}{malaxer_entries(state, malaxers)} decanter={decanter}{closed_entry(state, malaxers)}"

  var reply: Text = "OK"
  add_machine(edit reply, state, :crusher)
  for at, malaxer in malaxers {
    invariant reply == "OK crusher={crusher}{malaxer_entries(state, malaxers[..at])}"

    add_machine(edit reply, state, :malaxer(malaxer))
  }

  add_machine(edit reply, state, :decanter)

  spec occupants = reply
  var separator = " closed="
  for at, malaxer in malaxers {
    invariant reply == "{occupants}{closed_entry(state, malaxers[..at])}"
    invariant separator == if closed_entry(state, malaxers[..at]) == "" { " closed=" } else { "," }

    if state.is_closed(malaxer) {
      reply.add("{separator}{malaxer.name}")
      separator = ","
    }
  }

  reply
}

fn add_machine(edit reply: Text, state: Mill, machine: Machine) {
  occupant = state.occupant(machine) else "-"
  reply.add(" {machine.name()}={occupant}")
}

spec fn malaxer_entries(state: Mill, malaxers: [Malaxer]) -> Text {
  last = malaxers.last() else return ""
  occupant = state.occupant(:malaxer(last)) else "-"
  "{malaxer_entries(state, malaxers[..malaxers.size - 1])} {last.name}={occupant}"
}

// This is empty if none of them is closed.
spec fn closed_entry(state: Mill, malaxers: [Malaxer]) -> Text {
  last = malaxers.last() else return ""
  earlier = closed_entry(state, malaxers[..malaxers.size - 1])
  if not state.is_closed(last) { return earlier }
  if earlier == "" { " closed={last.name}" } else { "{earlier},{last.name}" }
}

pub fn success_reply(outcome: Outcome) -> Text {
  // A station that left the choice to the server pours where this says.
  claim if outcome is :granted(name, machine) { result == "OK granted {name} {machine.name()}" }

  // The decanter asks for no handoff, so this is how it learns not to hand over the oil.
  claim if outcome is :cleared(name, false) { result == "OK cleared {name}" }
  claim if outcome is :cleared(name, true) { result == "OK cleared {name} discarded" }

  match outcome {
    :registered(name) => "OK registered {name}"
    :granted(name, machine) => "OK granted {name} {machine.name()}"
    :cleared(name, is_discarded) => "OK cleared {name}{discard_mark(is_discarded)}"
    :discarded(name) => "OK discarded {name}"
    :closed(which) => "OK closed {which.name}"
    :opened(which) => "OK opened {which.name}"
  }
}

pub fn refusal_reply(refusal: Refusal) -> Text {
  // A refusal never reads as an `OK`, or as a repeat when it isn't one.
  claim result.starts_with("ERR ")
  claim match refusal {
    :exists(name, grower) => result == "ERR exists {name} {grower}"
    :already_granted(name, machine) => result == "ERR already_granted {name} {machine.name()}"
    :moved_on(name, lot) => result == "ERR moved_on {name} {promises.stage_word(lot)}"
    :wrong_malaxer(name, granted) => result == "ERR wrong_malaxer {name} {granted.name}"
    :discarded(name) => result == "ERR discarded {name}"
    :already_done(name) => result == "ERR already_done {name}"
    :still_in(name, feeder) => result == "ERR still_in {name} {feeder.name()}"
    :already_cleared(name, machine, false) =>
      result == "ERR already_cleared {name} {machine.name()}"
    :already_cleared(name, machine, true) =>
      result == "ERR already_cleared {name} {machine.name()} discarded"
    else => not result.starts_with("ERR exists")
      and not result.starts_with("ERR already")
      and not result.starts_with("ERR moved_on")
      and not result.starts_with("ERR discarded")
  }

  // The refusal names the lot in the way.
  claim if refusal is :occupied(_, occupant) { result.ends_with(" {occupant}") }

  match refusal {
    :not_allowed => "ERR not_allowed"
    :exists(name, grower) => "ERR exists {name} {grower}"
    :unknown_lot(name) => "ERR unknown_lot {name}"
    :discarded(name) => "ERR discarded {name}"
    :already_done(name) => "ERR already_done {name}"
    :wrong_malaxer(name, granted) => "ERR wrong_malaxer {name} {granted.name}"
    :too_early(name, lot) => "ERR too_early {name} {lot.stage_name()}"
    :already_granted(name, machine) => "ERR already_granted {name} {machine.name()}"
    :moved_on(name, lot) => "ERR moved_on {name} {lot.stage_name()}"
    :occupied(machine, occupant) => "ERR occupied {machine.name()} {occupant}"
    :closed(which) => "ERR closed {which.name}"
    :all_closed => "ERR closed any"
    :not_handed_off(name, machine) => "ERR not_handed_off {name} {machine.name()}"
    :still_in(name, feeder) => "ERR still_in {name} {feeder.name()}"
    :already_cleared(name, machine, is_discarded) =>
      "ERR already_cleared {name} {machine.name()}{discard_mark(is_discarded)}"
  }
}

fn discard_mark(is_discarded: Bool) -> Str {
  if is_discarded { " discarded" } else { "" }
}
