// The terms in which the claims about the mill are stated. They're written from NOTES.md and
// README.md, and use no table or helper of the commands or the store's rules, so that they can't
// share a slip.
import ./lots { Lot, LotName, Machine, Malaxer, Stage }
import ./mill { Command, Mill, Outcome, Refusal }
import ./roles { Role }

// ## Where a lot is

spec fn stage_of(state: Mill, name: LotName) -> Stage? { state.lots.row(name)?.stage }

pub spec fn malaxer_of(state: Mill, name: LotName) -> Malaxer? {
  lot = try state.lots.row(name)
  if lot.stage is :malaxer | :decanter | :done { lot.malaxer } else { none }
}

pub spec fn is_discarded(state: Mill, name: LotName) -> Bool {
  state.lots.row(name) is some(lot) and lot.is_discarded
}

// What replies call the lot's stage.
pub spec fn stage_word(lot: Lot) -> Str {
  if lot.is_discarded { return "discarded" }
  match lot.stage {
    :malaxer => lot.malaxer.name
    else => lot.stage.name
  }
}

// A lot that has moved on or been discarded isn't at work in the machine, even if it occupies it.
pub spec fn is_in_machine(state: Mill, name: LotName, machine: Machine) -> Bool {
  if is_discarded(state, name) { return false }
  stage = stage_of(state, name)
  match machine {
    :crusher => stage is some(:crusher)
    :malaxer(which) => stage is some(:malaxer) and malaxer_of(state, name) == which
    :decanter => stage is some(:decanter)
  }
}

// Whether the lot still occupies `feeder`, and that's the machine that pours it into `machine`.
pub spec fn is_still_in(state: Mill, name: LotName, feeder: Machine, machine: Machine) -> Bool {
  state.occupant(feeder) == name and match (feeder, machine) {
    (:crusher, :malaxer(_)) => true
    (:malaxer(which), :decanter) => malaxer_of(state, name) == which
    else => false
  }
}

// ## Where a lot has been

// The mill keeps no history, so this and `was_cleared` read it from the state. `Mill.apply` claims
// that each turns true only when the request that it stands for is accepted, and then stays true.
pub spec fn was_granted(state: Mill, name: LotName, machine: Machine) -> Bool {
  stage = stage_of(state, name)
  match machine {
    :crusher => stage is some(:crusher | :malaxer | :decanter | :done)
    :malaxer(which) => malaxer_of(state, name) == which
    :decanter => stage is some(:decanter | :done)
  }
}

pub spec fn was_cleared(state: Mill, name: LotName, machine: Machine) -> Bool {
  was_granted(state, name, machine) and state.occupant(machine) != name
}

// Whether none of the lot is left upstream of a machine that has confirmed it. This can be false in
// records from a build that let a station confirm early.
pub spec fn leaves_nothing_behind(state: Mill, name: LotName) -> Bool {
  own = malaxer_of(state, name) else return true
  has_left_crusher = was_cleared(state, name, :crusher)
  has_left_malaxer = was_cleared(state, name, :malaxer(own))
  (has_left_crusher or not has_left_malaxer)
    and ((has_left_crusher and has_left_malaxer) or not was_cleared(state, name, :decanter))
}

// ## What holds of the whole mill

// A machine that has a lot in it never looks empty, and names that very lot. A discarded lot
// stays at its stage after it's emptied out, so `Mill.apply` claims this of it by what was cleared.
pub spec fn tracks_every_batch(state: Mill) -> Bool {
  every name: LotName, machine: Machine {
    if is_in_machine(state, name, machine) { state.occupant(machine) == name }
  }
}

// Two lots are never at work in one machine.
pub proof fn batches_never_mix(state: Mill, first: LotName, second: LotName) {
  require tracks_every_batch(state)
  require not is_discarded(state, first), not is_discarded(state, second)
  require state.lots.row(first)?.stage is some(:crusher | :malaxer | :decanter)
  require state.lots.row(first)?.stage == state.lots.row(second)?.stage
  require if state.lots.row(first)?.stage is some(:malaxer) {
    state.lots.row(first)?.malaxer == state.lots.row(second)?.malaxer
  }

  claim first == second

  // The machine is the one that goes with their stage.
  lot = state.lots.row(first) else return
  machine: Machine = match lot.stage {
    :malaxer => :malaxer(lot.malaxer)
    :decanter => :decanter
    else => :crusher
  }

  prove is_in_machine(state, first, machine) and is_in_machine(state, second, machine)
}

// A malaxer's occupant was granted that very malaxer, even if it has moved on since.
pub spec fn occupants_were_granted(state: Mill) -> Bool {
  every which: Malaxer {
    if state.occupant(:malaxer(which)) is some(name) { malaxer_of(state, name) == which }
  }
}

// One lot never occupies two malaxers.
pub proof fn lots_are_never_split(state: Mill, name: LotName, first: Malaxer, second: Malaxer) {
  require occupants_were_granted(state)
  require state.occupant(:malaxer(first)) == name, state.occupant(:malaxer(second)) == name

  claim first == second
}

// No occupied malaxer is missing from these, which are the ones that `MACHINES` shows.
pub spec fn lists_every_occupied(state: Mill, malaxers: [Malaxer]) -> Bool {
  every which: Malaxer {
    state.occupant(:malaxer(which)) is none or malaxers.has(which)
  }
}

// ## What a request asks for

// Whether this is a handoff of that lot which that machine would satisfy.
pub spec fn asks_for(command: Command, name: LotName, machine: Machine) -> Bool {
  command == :hand_off(name, machine)
    or (command == :hand_off_to_any(name) and machine is :malaxer(_))
}

// Whether this is that machine's own station, confirming that lot.
pub spec fn is_confirmation(role: Role, command: Command, name: LotName, machine: Machine) -> Bool {
  role == :station(machine) and command == :confirm_cleared(name)
}

// Whether any malaxer that the request names is one of these.
pub spec fn names_only(command: Command, malaxers: [Malaxer]) -> Bool {
  match command {
    :hand_off(_, :malaxer(which)) | :close(which) | :open(which) => malaxers.has(which)
    else => true
  }
}

// Whether this is the one request that takes the lot from how it `was` to how it is `now`.
pub spec fn asks_to_move(role: Role, command: Command, name: LotName, was: Lot, now: Lot) -> Bool {
  if now.is_discarded { return role is :operator and command == :discard(name) }
  match (was.stage, now.stage) {
    (:waiting, :crusher) => role is :station(:crusher) and command == :hand_off(name, :crusher)
    (:crusher, :malaxer) =>
      role is :station(:crusher) and asks_for(command, name, :malaxer(now.malaxer))
    (:malaxer, :decanter) =>
      role == :station(:malaxer(was.malaxer)) and command == :hand_off(name, :decanter)
    (:decanter, :done) => is_confirmation(role, command, name, :decanter)
    else => false
  }
}

// ## Which requests are accepted

// Whether the lot is next for this machine, and the right station is asking.
pub spec fn is_due(state: Mill, role: Role, name: LotName, machine: Machine) -> Bool {
  if is_discarded(state, name) { return false }
  stage = stage_of(state, name)
  match machine {
    :crusher => role is :station(:crusher) and stage is some(:waiting)
    :malaxer(_) => role is :station(:crusher) and stage is some(:crusher)
    :decanter => role is :station(:malaxer(sender)) and is_in_machine(state, name, :malaxer(sender))
  }
}

spec fn can_take(state: Mill, machine: Machine) -> Bool {
  state.occupant(machine) is none and not (machine is :malaxer(which) and state.is_closed(which))
}

pub spec fn is_first_free(state: Mill, malaxers: [Malaxer], chosen: Malaxer) -> Bool {
  malaxers.has(chosen) and can_take(state, :malaxer(chosen)) and every other in malaxers {
    Int(other) >= Int(chosen) or not can_take(state, :malaxer(other))
  }
}

// Whether the lot occupies the machine, and has been handed on or discarded. The decanter has
// nowhere to hand one.
spec fn is_finished_with(state: Mill, name: LotName, machine: Machine) -> Bool {
  if state.occupant(machine) != name { return false }
  if is_discarded(state, name) { return was_granted(state, name, machine) }
  match machine {
    :crusher => stage_of(state, name) is some(:malaxer | :decanter | :done)
    :malaxer(which) =>
      stage_of(state, name) is some(:decanter | :done) and malaxer_of(state, name) == which
    :decanter => stage_of(state, name) is some(:decanter | :done)
  }
}

// Whether a request should be accepted.
pub spec fn is_proper(state: Mill, role: Role, command: Command, malaxers: [Malaxer]) -> Bool {
  match command {
    :register(name, _) => role is :operator and state.lots.row(name) is none
    :discard(name) => role is :operator
      and stage_of(state, name) is some(:waiting | :crusher | :malaxer | :decanter)
    :close(_) | :open(_) => role is :operator
    :hand_off(name, machine) => is_due(state, role, name, machine) and can_take(state, machine)
    :hand_off_to_any(name) => stage_of(state, name) is some(:crusher)
      and not is_discarded(state, name)
      and role is :station(:crusher)
      and any which in malaxers { can_take(state, :malaxer(which)) }
    :confirm_cleared(name) => role is :station(machine)
      and is_finished_with(state, name, machine)
      and every feeder: Machine { not is_still_in(state, name, feeder, machine) }
  }
}

// Whether the `OK` is about this very request, and the mill is as it says.
pub spec fn is_carried_out(state: Mill, role: Role, command: Command, outcome: Outcome) -> Bool {
  match outcome {
    :registered(name) => command is :register(asked, grower)
      and asked == name
      and state.lots.row(name) == Lot { grower, stage: :waiting }
    :discarded(name) => command == :discard(name) and is_discarded(state, name)
    :closed(which) => command == :close(which) and state.is_closed(which)
    :opened(which) => command == :open(which) and not state.is_closed(which)
    :granted(name, machine) => asks_for(command, name, machine)
      and state.occupant(machine) == name
      and is_in_machine(state, name, machine)
    :cleared(name, says_discarded) => any machine: Machine {
      is_confirmation(role, command, name, machine)
        and says_discarded == is_discarded(state, name)
        and state.occupant(machine) is none
        and (machine is not :decanter
          or stage_of(state, name) is some(:done)
          or is_discarded(state, name))
    }
  }
}

// ## Which refusal is given

// README.md's column "Who may send it".
spec fn may_send(role: Role, command: Command) -> Bool {
  match command {
    :register(_, _) | :discard(_) | :close(_) | :open(_) => role is :operator
    :hand_off(_, :crusher | :malaxer(_)) | :hand_off_to_any(_) => role is :station(:crusher)
    :hand_off(_, :decanter) => role is :station(:malaxer(_))
    :confirm_cleared(_) => role is :station(_)
  }
}

// The discarded lot that a request would hand off, or that's confirmed by a station that never had
// it.
spec fn barred_lot(state: Mill, role: Role, command: Command) -> LotName? {
  match (role, command) {
    (_, :hand_off(name, _) | :hand_off_to_any(name)) if is_discarded(state, name) => name
    (:station(machine), :confirm_cleared(name))
      if is_discarded(state, name) and not was_granted(state, name, machine) => name
    else => none
  }
}

// The lot, and the malaxer that a request would send it to, or that speaks for it.
spec fn lot_and_malaxer(role: Role, command: Command) -> (LotName, Malaxer)? {
  match (role, command) {
    (_, :hand_off(name, :malaxer(which))) => (name, which)
    (:station(:malaxer(which)), :hand_off(name, :decanter) | :confirm_cleared(name)) =>
      (name, which)
    else => none
  }
}

// Whether the request is about this lot, which has to go further first.
spec fn is_early(state: Mill, role: Role, command: Command, name: LotName) -> Bool {
  match command {
    :register(_, _) | :discard(_) | :close(_) | :open(_) | :hand_off(_, :crusher) => false
    :hand_off(asked, :malaxer(_)) | :hand_off_to_any(asked) =>
      asked == name and not was_granted(state, name, :crusher)
    :hand_off(asked, :decanter) => asked == name and malaxer_of(state, name) is none
    :confirm_cleared(asked) =>
      asked == name and role is :station(machine) and not was_granted(state, name, machine)
  }
}

// Whether the request is a handoff of this lot, which has been there and has gone further.
spec fn is_late(state: Mill, command: Command, name: LotName) -> Bool {
  match command {
    :hand_off(asked, machine) => asked == name
      and was_granted(state, name, machine)
      and not is_in_machine(state, name, machine)
    :hand_off_to_any(asked) => asked == name and was_granted(state, name, :decanter)
    else => false
  }
}

// Whether none of them can take a lot, and this is the lowest-numbered that's open.
spec fn is_first_in_the_way(state: Mill, malaxers: [Malaxer], named: Malaxer) -> Bool {
  malaxers.has(named) and not state.is_closed(named) and every other in malaxers {
    not can_take(state, :malaxer(other)) and (Int(other) >= Int(named) or state.is_closed(other))
  }
}

// Whether the refusal is about this very request, and what it says of the mill is true.
pub spec fn is_true_refusal(
  state: Mill,
  role: Role,
  command: Command,
  malaxers: [Malaxer],
  refusal: Refusal,
) -> Bool {
  if not may_send(role, command) { return refusal is :not_allowed }
  if barred_lot(state, role, command) is some(name) { return refusal == :discarded(name) }
  if lot_and_malaxer(role, command) is some((name, which))
      and malaxer_of(state, name) is some(granted)
      and granted != which {
    return refusal == :wrong_malaxer(name, granted)
  }

  match refusal {
    :not_allowed | :discarded(_) | :wrong_malaxer(_, _) => false
    :already_done(name) => command == :discard(name) and stage_of(state, name) is some(:done)
    :exists(name, grower) =>
      command is :register(asked, _) and asked == name and state.lots.row(name)?.grower == grower
    :unknown_lot(name) => (command is :hand_off(asked, _)
        | :hand_off_to_any(asked)
        | :confirm_cleared(asked)
        | :discard(asked))
      and asked == name
      and state.lots.row(name) is none
    :too_early(name, lot) => state.lots.row(name) == lot and is_early(state, role, command, name)
    :already_granted(name, machine) =>
      asks_for(command, name, machine) and is_in_machine(state, name, machine)
    :moved_on(name, lot) => state.lots.row(name) == lot and is_late(state, command, name)
    :occupied(machine, occupant) => state.occupant(machine) == occupant and match command {
      :hand_off(name, asked) => asked == machine and is_due(state, role, name, machine)
      :hand_off_to_any(name) => machine is :malaxer(which)
        and is_due(state, role, name, machine)
        and is_first_in_the_way(state, malaxers, which)
      else => false
    }
    :all_closed => command is :hand_off_to_any(name)
      and stage_of(state, name) is some(:crusher)
      and every which in malaxers { state.is_closed(which) }
    :closed(which) => command is :hand_off(name, asked)
      and asked == :malaxer(which)
      and is_due(state, role, name, asked)
      and state.occupant(asked) is none
      and state.is_closed(which)
    :not_handed_off(name, machine) => is_confirmation(role, command, name, machine)
      and state.occupant(machine) == name
      and machine is not :decanter
      and is_in_machine(state, name, machine)
    :still_in(name, feeder) => any machine: Machine {
      is_confirmation(role, command, name, machine)
        and is_finished_with(state, name, machine)
        and is_still_in(state, name, feeder, machine)
    }
    :already_cleared(name, machine, says_discarded) => is_confirmation(role, command, name, machine)
      and was_cleared(state, name, machine)
      and says_discarded == is_discarded(state, name)
  }
}

// So a repeat always gets the refusal that says it's a repeat.
pub proof fn only_one_refusal_is_true(
  state: Mill,
  role: Role,
  command: Command,
  malaxers: [Malaxer],
  first: Refusal,
  second: Refusal,
) {
  require is_true_refusal(state, role, command, malaxers, first),
    is_true_refusal(state, role, command, malaxers, second)

  claim first == second
}
