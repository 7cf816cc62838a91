// The mill's saved state, and the only functions that can change it.
import server/saved_state
import server/store
import ./custody
import ./lots { Grower, Lot, LotName, Machine, Malaxer, Stage }
import ./promises
import ./roles { Role }

pub type Mill {
  // Lots are never removed, so a name means the same lot however late a message about it arrives.
  pub readonly lots: store.Table<LotName, Lot> = store.Table(),

  // Each machine's occupant. A lot occupies a machine from its handoff until the station confirms
  // that it has cleared, so one that has moved on may occupy several.
  crusher: LotName? = none,
  malaxer: LotName? = none,
  decanter: LotName? = none,

  // The occupants of malaxers 2 to 12. Number 1's stays in `malaxer`, where older records have it.
  other_malaxers: Map<Malaxer, LotName> = Map(),

  // The malaxers that are out of service, including any that TOKENS leaves out for now.
  closed: Set<Malaxer> = Set(),
}

pub Mill is store.Tables

pub Mill is saved_state.Stored {
  // This runs after every change, and nothing is saved if a rule is broken. It's also proved that
  // no command can break one.
  fn rules(before: Mill, after: Mill, edit tx: saved_state.Tx) {
    kept_order = tx.keeps_rule(
      "a lot keeps its grower, and goes through the stages in order",
      custody.lots_advance_in_order(before, after),
    )
    proved require kept_order

    kept_malaxer = tx.keeps_rule(
      "a lot keeps the malaxer that it was granted",
      custody.lots_keep_their_malaxers(before, after),
    )
    proved require kept_malaxer

    kept_discard = tx.keeps_rule(
      "a lot is discarded where it is, before it's done, and never changes again",
      custody.discards_are_final(before, after),
    )
    proved require kept_discard

    kept_entry = tx.keeps_rule(
      "a lot enters only an empty machine, and then occupies it",
      custody.lots_enter_empty_machines(before, after),
    )
    proved require kept_entry

    kept_filling = tx.keeps_rule(
      "a machine's new occupant is a lot that's in it",
      custody.occupants_have_entered(before, after),
    )
    proved require kept_filling

    kept_closing = tx.keeps_rule(
      "a closed malaxer takes no lot",
      custody.closed_malaxers_take_nothing(before, after),
    )
    proved require kept_closing

    kept_exit = tx.keeps_rule(
      "a machine stays occupied until its lot has moved on or been discarded",
      custody.occupants_stay_until_gone(before, after),
    )
    proved require kept_exit

    // These two speak of every lot, so they're proved but never run. With the two proofs below,
    // they hold of every saved mill. Only mill.tests sets `skips_proof`, by `run_rules`, since it
    // breaks the rules on purpose. package.stet forbids the program to.
    if not tx.skips_proof {
      proved require if promises.tracks_every_batch(before) { promises.tracks_every_batch(after) }
      proved require if promises.occupants_were_granted(before) {
        promises.occupants_were_granted(after)
      }
    }
  }
}

pub proof fn new_mill_tracks_every_batch() { claim promises.tracks_every_batch(Mill {}) }

pub proof fn new_mill_has_no_stray_occupant() { claim promises.occupants_were_granted(Mill {}) }

pub const database = saved_state.Database<Mill>.new()

// A request that changes the mill.
pub type Command =
  | register(name: LotName, grower: Grower)
  | hand_off(name: LotName, machine: Machine)
  | hand_off_to_any(name: LotName)  // The server chooses a malaxer.
  | confirm_cleared(name: LotName)
  | discard(name: LotName)
  | close(Malaxer)
  | open(Malaxer)

// What an accepted command did.
pub type Outcome =
  | registered(name: LotName)
  | granted(name: LotName, machine: Machine)
  | cleared(name: LotName, is_discarded: Bool)
  | discarded(name: LotName)
  | closed(Malaxer)
  | opened(Malaxer)

pub type Refusal =
  | not_allowed                            // The client's role may not ask for that.
  | exists(name: LotName, grower: Grower)  // That name has been given to this grower's lot.
  | unknown_lot(name: LotName)
  | discarded(name: LotName)
  | already_done(name: LotName)  // It's too late to discard the lot.
  | wrong_malaxer(name: LotName, granted: Malaxer)
  | too_early(name: LotName, lot: Lot)  // The lot has to go further first.
  | already_granted(name: LotName, machine: Machine)  // The lot is in that machine now.
  | moved_on(name: LotName, lot: Lot)  // The lot has been there, and has gone further since.
  | occupied(machine: Machine, occupant: LotName)
  | closed(Malaxer)
  | all_closed
  | not_handed_off(name: LotName, machine: Machine)  // The lot still has nowhere else to be.
  | still_in(name: LotName, feeder: Machine)  // More of the lot may yet be poured from there.
  | already_cleared(name: LotName, machine: Machine, is_discarded: Bool)  // It's late or repeated.

pub fn Mill.lot(self, name: LotName) -> Lot { @lots.get(name) else fail Refusal.unknown_lot(name) }

pub fn Mill.occupant(self, machine: Machine) -> LotName? {
  match machine {
    :crusher => @crusher
    :malaxer(:malaxer) => @malaxer
    :malaxer(other) => @other_malaxers.get(other)
    :decanter => @decanter
  }
}

pub fn Mill.is_closed(self, malaxer: Malaxer) -> Bool { @closed.has(malaxer) }

fn Mill.set_occupant(edit self, machine: Machine, take occupant: LotName?) {
  match machine {
    :crusher => @crusher = occupant
    :malaxer(:malaxer) => @malaxer = occupant
    :malaxer(other) => match occupant {
      some(name) => @other_malaxers[other] = name
      none => _ = @other_malaxers.swap_remove(other)
    }
    :decanter => @decanter = occupant
  }
}

// ## Commands

// This is the only way for another module to change the mill. `malaxers` are the ones that it has.
pub fn Mill.apply(edit self, role: Role, command: Command, malaxers: [Malaxer]) -> Outcome {
  // ### What's accepted

  // Every proper request is accepted and carried out, and no other is. So a station that's told
  // `OK granted` has that very lot in that machine.
  claim succeeds == promises.is_proper(old self, role, command, malaxers)
  claim if succeeds { promises.is_carried_out(self, role, command, result) }

  // ### Granting a machine

  // Nothing fills a machine except a handoff of that very lot to it.
  claim every machine: Machine {
    if @occupant(machine) is some(name) and old @occupant(machine) != name {
      promises.asks_for(command, name, machine)
    }
  }

  // A handoff finds its machine empty and leaves it occupied, so of two in a row, one is refused.
  claim if succeeds and result is :granted(name, machine) {
    old @occupant(machine) is none and @occupant(machine) == name
  }

  // Good fruit never follows moldy fruit into a machine that hasn't been emptied. A machine is
  // granted only once its station has confirmed every lot that it ever had, discarded or not.
  claim every earlier: LotName {
    if succeeds
        and result is :granted(_, machine)
        and promises.was_granted(old self, earlier, machine) {
      promises.was_cleared(old self, earlier, machine)
    }
  }

  // And by then none of that earlier lot is left upstream, to be poured in on top of the next.
  claim every earlier: LotName {
    if promises.leaves_nothing_behind(old self, earlier) {
      promises.leaves_nothing_behind(self, earlier)
    }
  }

  // ### Freeing a machine

  // Nothing frees a machine, or changes its occupant, except its own station's confirmation about
  // that very lot.
  claim every machine: Machine {
    if old @occupant(machine) is some(name) and @occupant(machine) != name {
      promises.is_confirmation(role, command, name, machine)
    }
  }

  // A machine isn't freed while the machine that feeds it still has that lot.
  claim every machine: Machine, feeder: Machine {
    if old @occupant(machine) is some(name)
        and promises.is_still_in(old self, name, feeder, machine) {
      @occupant(machine) == name
    }
  }

  // ### Lots

  // No lot appears unless the operator registers it.
  claim every name: LotName {
    if (old @lots).row(name) is none and @lots.row(name) is some(lot) {
      role is :operator and command == :register(name, lot.grower)
    }
  }

  // A lot moves one stage at a time, and only when the right station asks about that very lot. So
  // it isn't done without a word from the decanter. Only the operator's request about it discards
  // it.
  claim every name: LotName {
    if (old @lots).row(name) is some(was) and @lots.row(name) != was {
      @lots.row(name) is some(lot)
        and lot.grower == was.grower
        and promises.asks_to_move(role, command, name, was, lot)
    }
  }

  // A lot is discarded where it is, and not once it's done. From then on it never changes, and is
  // never granted a machine.
  claim every name: LotName {
    if (old @lots).row(name) is some(was) and @lots.row(name) is some(lot) {
      if was.is_discarded {
        lot == was and not (succeeds and result is :granted(granted, _) and granted == name)
      } else if lot.is_discarded {
        lot.stage == was.stage and lot.stage is not :done
      }
    }
  }

  // ### Malaxers

  // A lot that has been granted a malaxer keeps it for good, and is never granted a second.
  claim every name: LotName {
    if promises.malaxer_of(old self, name) is some(own) {
      promises.malaxer_of(self, name) == own
        and not (succeeds and result is :granted(granted, :malaxer(_)) and granted == name)
    }
  }

  // The server chooses the lowest-numbered of the mill's malaxers that's open and empty.
  claim if succeeds and command is :hand_off_to_any(_) {
    result is :granted(_, :malaxer(chosen)) and promises.is_first_free(old self, malaxers, chosen)
  }

  // No malaxer takes a lot while it's closed.
  claim every which: Malaxer {
    if old @is_closed(which) and @occupant(:malaxer(which)) is some(name) {
      old @occupant(:malaxer(which)) == name
    }
  }

  // Nothing closes or opens a malaxer except the operator's request about that very one.
  claim every which: Malaxer {
    if @is_closed(which) != old @is_closed(which) {
      role is :operator and command == if @is_closed(which) { :close(which) } else { :open(which) }
    }
  }

  // No malaxer that `MACHINES` leaves out becomes occupied. `protocol.parse` lets no other be
  // named.
  claim if promises.lists_every_occupied(old self, malaxers)
      and promises.names_only(command, malaxers) {
    promises.lists_every_occupied(self, malaxers)
  }

  // ### Refusals

  // A refused command changes nothing.
  claim if fails { identical(self, old self) }

  // A refusal is given only when it's true. A station that has lost a reply acts on it.
  claim if fails Refusal(refusal) {
    promises.is_true_refusal(old self, role, command, malaxers, refusal)
  }

  // A lot that's next for an occupied machine is told which lot is in the way.
  claim if command is :hand_off(name, machine) and promises.is_due(old self, role, name, machine) {
    if old @occupant(machine) is some(occupant) { fails Refusal.occupied(machine, occupant) }
  }

  // A station that's told `already_granted` may pour, so that very lot has to be in that machine.
  // Every saved mill tracks its batches, by `Mill.rules`.
  claim if promises.tracks_every_batch(old self) and fails Refusal.already_granted(name, machine) {
    promises.is_in_machine(self, name, machine) and @occupant(machine) == name
  }

  // `already_granted`, `moved_on` and `already_cleared` report that a request was accepted, which
  // is true from the moment that it is, and never before.
  claim every name: LotName, machine: Machine {
    promises.was_granted(self, name, machine)
      == (promises.was_granted(old self, name, machine)
        or (succeeds and result == :granted(name, machine)))
  }

  claim every name: LotName, machine: Machine {
    promises.was_cleared(self, name, machine)
      == (promises.was_cleared(old self, name, machine)
        or (succeeds and promises.is_confirmation(role, command, name, machine)))
  }

  match command {
    :register(name, grower) => @register(role, name, grower)
    :hand_off(name, machine) => @hand_off(role, name, machine)
    :hand_off_to_any(name) => @hand_off(role, name, :malaxer(@choose_malaxer(role, name, malaxers)))
    :confirm_cleared(name) => @confirm_cleared(role, name)
    :discard(name) => @discard(role, name)
    :close(which) => @close(role, which)
    :open(which) => @open(role, which)
  }
}

fn Mill.register(edit self, role: Role, name: LotName, grower: Grower) -> Outcome {
  if role is not :operator { fail Refusal.not_allowed }
  if @lots.get(name) is some(lot) { fail Refusal.exists(name, lot.grower) }
  @lots.insert(name, Lot { grower, stage: :waiting })
  :registered(name)
}

// The refusals here come first for every handoff, whether or not it names its machine.
fn Mill.lot_to_hand_off(self, role: Role, name: LotName, destination: Stage) -> Lot {
  if not roles.may_request(role, destination) { fail Refusal.not_allowed }
  lot = @lot(name)
  if lot.is_discarded { fail Refusal.discarded(name) }
  lot
}

fn Mill.hand_off(edit self, role: Role, name: LotName, machine: Machine) -> Outcome {
  lot = @lot_to_hand_off(role, name, machine.stage())
  refuse_wrong_malaxer(name, lot, machine)
  if role is :station(sender) { refuse_wrong_malaxer(name, lot, sender) }
  if lot.stage == machine.stage() { fail Refusal.already_granted(name, machine) }
  if lot.has_reached(machine.stage()) { fail Refusal.moved_on(name, lot) }
  if lot.stage != machine.source() { fail Refusal.too_early(name, lot) }
  if @occupant(machine) is some(occupant) { fail Refusal.occupied(machine, occupant) }
  if machine is :malaxer(which) and @is_closed(which) { fail Refusal.closed(which) }

  @set_occupant(machine, name)
  malaxer = if machine is :malaxer(granted) { granted } else { lot.malaxer }
  @lots.put(name, Lot { ..lot, stage: machine.stage(), malaxer })
  :granted(name, machine)
}

// Returns the malaxer that `any` stands for. That's the lot's own if it has one, so a repeat can't
// be granted a second. If every open one is occupied, it's the one that the refusal should name.
fn Mill.choose_malaxer(self, role: Role, name: LotName, malaxers: [Malaxer]) -> Malaxer {
  lot = @lot_to_hand_off(role, name, :malaxer)
  if lot.granted_malaxer() is some(granted) { return granted }
  if lot.stage is :waiting { fail Refusal.too_early(name, lot) }

  open = malaxers.filter(malaxer => not @is_closed(malaxer))
  empty = open.filter(malaxer => @occupant(:malaxer(malaxer)) is none)
  lowest_numbered(empty) else lowest_numbered(open) else fail Refusal.all_closed
}

fn lowest_numbered(malaxers: [Malaxer]) -> Malaxer? { malaxers.min_by(malaxer => Int(malaxer)) }

// Once a lot has been granted a malaxer, no other has anything to do with it.
fn refuse_wrong_malaxer(name: LotName, lot: Lot, machine: Machine) {
  if machine is :malaxer(asked) and lot.granted_malaxer() is some(granted) and granted != asked {
    fail Refusal.wrong_malaxer(name, granted)
  }
}

// A station confirms that a lot has cleared out of its own machine. If the lot is still at work
// there, it has to be handed on first. The decanter has nowhere to hand it, so it finishes the lot.
fn Mill.confirm_cleared(edit self, role: Role, name: LotName) -> Outcome {
  :station(machine) = role else fail Refusal.not_allowed
  lot = @lot(name)
  refuse_unless_granted(name, lot, machine)
  if @occupant(machine) != name {
    fail Refusal.already_cleared(name, machine, lot.is_discarded)
  }

  is_at_work = lot.is_at_work_in(machine)
  if is_at_work and machine is not :decanter { fail Refusal.not_handed_off(name, machine) }
  if lot.feeder_of(machine) is some(feeder) and @occupant(feeder) == name {
    fail Refusal.still_in(name, feeder)
  }

  if is_at_work { @lots.put(name, Lot { ..lot, stage: :done }) }
  @set_occupant(machine, none)
  :cleared(name, lot.is_discarded)
}

// A station that has never had the lot is told why not.
fn refuse_unless_granted(name: LotName, lot: Lot, machine: Machine) {
  if lot.was_granted(machine) { return }
  if lot.is_discarded { fail Refusal.discarded(name) }
  refuse_wrong_malaxer(name, lot, machine)
  fail Refusal.too_early(name, lot)
}

// This frees no machine, since only its station can tell when the lot has been emptied out.
fn Mill.discard(edit self, role: Role, name: LotName) -> Outcome {
  if role is not :operator { fail Refusal.not_allowed }
  lot = @lot(name)
  if lot.stage is :done { fail Refusal.already_done(name) }
  @lots.put(name, Lot { ..lot, is_discarded: true })
  :discarded(name)
}

fn Mill.close(edit self, role: Role, malaxer: Malaxer) -> Outcome {
  if role is not :operator { fail Refusal.not_allowed }
  @closed.add(malaxer)
  :closed(malaxer)
}

fn Mill.open(edit self, role: Role, malaxer: Malaxer) -> Outcome {
  if role is not :operator { fail Refusal.not_allowed }
  @closed.swap_remove(malaxer)
  :opened(malaxer)
}
