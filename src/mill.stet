// The mill's saved state, and the only functions that can change it.
import server/saved_state
import server/store
import ./custody
import ./lots { Grower, Lot, LotName, Machine, Stage }
import ./promises
import ./roles { Role }

pub type Mill {
  // Lots are never removed, so a name means the same lot however late a message about it arrives.
  pub readonly lots: store.Table<LotName, Lot> = store.Table(),

  // Each machine's occupant. A lot occupies a machine from its handoff until the station confirms
  // that it has cleared, so one that has moved on may occupy several.
  crusher: LotName? = none,
  malaxer: LotName? = none,
  decanter: LotName? = none,
}

pub Mill is store.Tables

pub Mill is saved_state.Stored {
  // This runs after every change, and nothing is saved if a rule is broken. It's also proved that
  // no command can break one.
  fn rules(before: Mill, after: Mill, edit tx: saved_state.Tx) {
    kept_order = tx.keeps_rule(
      "a lot keeps its grower, and goes through the stages in order",
      custody.lots_advance_in_order(before, after),
    )
    proved require kept_order

    kept_entry = tx.keeps_rule(
      "a lot enters only an empty machine, and then occupies it",
      custody.lots_enter_empty_machines(before, after),
    )
    proved require kept_entry

    kept_exit = tx.keeps_rule(
      "a machine stays occupied until its lot has moved on",
      custody.occupants_stay_until_gone(before, after),
    )
    proved require kept_exit

    if not tx.skips_proof {
      proved require if custody.tracks_every_batch(before) { custody.tracks_every_batch(after) }
    }
  }
}

pub proof fn new_mill_tracks_every_batch() { claim custody.tracks_every_batch(Mill {}) }

pub const database = saved_state.Database<Mill>.new()

// A request that changes the mill.
pub type Command =
  | register(name: LotName, grower: Grower)
  | hand_off(name: LotName, machine: Machine)
  | confirm_cleared(name: LotName)

pub type Refusal =
  | not_allowed                            // The client's role may not ask for that.
  | exists(name: LotName, grower: Grower)  // That name has been given to this grower's lot.
  | unknown_lot(name: LotName)
  | too_early(name: LotName, stage: Stage)            // The lot has to go further first.
  | already_granted(name: LotName, machine: Machine)  // The lot is there, or has been.
  | occupied(machine: Machine, occupant: LotName)
  | not_handed_off(name: LotName, machine: Machine)   // The lot still has nowhere else to be.
  | already_cleared(name: LotName, machine: Machine)  // The confirmation is late or repeated.

pub fn Mill.lot(self, name: LotName) -> Lot { @lots.get(name) else fail Refusal.unknown_lot(name) }

pub fn Mill.occupant(self, machine: Machine) -> LotName? {
  match machine {
    :crusher => @crusher
    :malaxer => @malaxer
    :decanter => @decanter
  }
}

fn Mill.set_occupant(edit self, machine: Machine, take occupant: LotName?) {
  match machine {
    :crusher => @crusher = occupant
    :malaxer => @malaxer = occupant
    :decanter => @decanter = occupant
  }
}

// ## Commands

// This is the only way for another module to change the mill.
pub fn Mill.apply(edit self, role: Role, command: Command) {
  // Nothing frees a machine, or changes its occupant, except its own station's confirmation about
  // that very lot.
  claim every machine: Machine {
    if old @occupant(machine) is some(name) and @occupant(machine) != name {
      role == :station(machine) and command == :confirm_cleared(name)
    }
  }

  // Nothing fills a machine except a handoff of that very lot to it.
  claim every machine: Machine {
    if @occupant(machine) is some(name) and old @occupant(machine) != name {
      command == :hand_off(name, machine)
    }
  }

  // A lot moves one stage at a time, and only when the right station asks about that very lot. So
  // it isn't done without a word from the decanter.
  claim every name: LotName {
    if (old @lots).row(name) is some(was) and @lots.row(name) != was {
      @lots.row(name) is some(lot)
        and lot.grower == was.grower
        and promises.asks_to_move(role, command, name, was.stage, lot.stage)
    }
  }

  // A handoff finds its machine empty and leaves it occupied, so of two in a row, one is refused.
  claim if succeeds and command is :hand_off(name, machine) {
    old @occupant(machine) is none and @occupant(machine) == name
  }

  // No lot appears unless the operator registers it.
  claim every name: LotName {
    if (old @lots).row(name) is none and @lots.row(name) is some(lot) {
      role is :operator and command == :register(name, lot.grower)
    }
  }

  // A refused command changes nothing.
  claim if fails { identical(self, old self) }

  match command {
    :register(name, grower) => @register(role, name, grower)
    :hand_off(name, machine) => @hand_off(role, name, machine)
    :confirm_cleared(name) => @confirm_cleared(role, name)
  }
}

fn Mill.register(edit self, role: Role, name: LotName, grower: Grower) {
  claim succeeds == (role is :operator and old @lots.row(name) is none)
  claim if succeeds { @lots.row(name) == Lot { grower, stage: :waiting } }

  if role is not :operator { fail Refusal.not_allowed }
  if @lots.get(name) is some(lot) { fail Refusal.exists(name, lot.grower) }
  @lots.insert(name, Lot { grower, stage: :waiting })
}

fn Mill.hand_off(edit self, role: Role, name: LotName, machine: Machine) {
  // A lot that's next for a machine gets in if that's empty, and else is told which lot is in it.
  spec is_due = role == roles.requester(machine) and (old @lots).row(name)?.stage == machine.source
  claim succeeds == (is_due and old @occupant(machine) is none)
  claim if is_due and old @occupant(machine) is some(occupant) {
    fails Refusal.occupied(machine, occupant)
  }

  claim if succeeds {
    @occupant(machine) == name and @lots.row(name)?.stage == machine.stage
  }

  if role != roles.requester(machine) { fail Refusal.not_allowed }
  lot = @lot(name)
  if lot.has_reached(machine.stage) { fail Refusal.already_granted(name, machine) }
  if lot.stage != machine.source { fail Refusal.too_early(name, lot.stage) }
  if @occupant(machine) is some(occupant) { fail Refusal.occupied(machine, occupant) }

  @set_occupant(machine, name)
  @lots.put(name, Lot { ..lot, stage: machine.stage })
}

// A station confirms that a lot has cleared out of its own machine.
fn Mill.confirm_cleared(edit self, role: Role, name: LotName) {
  // A station can confirm just the lot that occupies its machine, once that lot has been handed on.
  // The decanter has no machine to hand a lot to, so its confirmation finishes the lot.
  spec stage = (old @lots).row(name)?.stage
  claim succeeds == match role {
    :station(:crusher) => old @crusher == name and stage is some(:malaxer | :decanter | :done)
    :station(:malaxer) => old @malaxer == name and stage is some(:decanter | :done)
    :station(:decanter) => old @decanter == name and stage is some(:decanter | :done)
    :visitor | :operator => false
  }

  claim if succeeds and role is :station(own) { @occupant(own) is none }
  claim if succeeds and role is :station(:decanter) { @lots.row(name)?.stage == Stage.done }

  :station(machine) = role else fail Refusal.not_allowed
  lot = @lot(name)
  if not lot.has_reached(machine.stage) { fail Refusal.too_early(name, lot.stage) }
  if @occupant(machine) != name { fail Refusal.already_cleared(name, machine) }

  if machine is :decanter {
    @lots.put(name, Lot { ..lot, stage: :done })
  } else if lot.stage == machine.stage {
    fail Refusal.not_handed_off(name, machine)
  }

  @set_occupant(machine, none)
}
