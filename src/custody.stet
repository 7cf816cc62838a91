// The rules that every change to the mill has to keep, whichever command makes it. They spell out
// the order of the machines for themselves, so that a slip in the commands' table can't hide here.
import ./lots { Lot, LotName, Machine, Malaxer, Stage }
import ./mill { Mill }

table is_next(from: Stage, to: Stage) -> Bool {
  :waiting  | :crusher  => true
  :crusher  | :malaxer  => true
  :malaxer  | :decanter => true
  :decanter | :done     => true
  _         | _         => false
}

fn machine_of(lot: Lot) -> Machine? {
  match lot.stage {
    :crusher => :crusher
    :malaxer => :malaxer(lot.malaxer)
    :decanter => :decanter
    :waiting | :done => none
  }
}

fn holds_of_every_machine(rule: fn(Machine) -> Bool) -> Bool {
  rule(:crusher) and Malaxer.all.all(malaxer => rule(:malaxer(malaxer))) and rule(:decanter)
}

pub fn lots_advance_in_order(before: Mill, after: Mill) -> Bool {
  after.lots.all_changes(before.lots, (_, old_lot, new_lot) => match (old_lot, new_lot) {
    (none, some(lot)) => lot.stage is :waiting
    (some(was), some(lot)) =>
      lot.grower == was.grower and (lot.stage == was.stage or is_next(was.stage, lot.stage))
    (_, none) => false
  })
}

pub fn lots_keep_their_malaxers(before: Mill, after: Mill) -> Bool {
  after.lots.all_changes(before.lots, (_, old_lot, new_lot) => {
    was = old_lot else return true
    was.stage is :waiting | :crusher or new_lot?.malaxer == was.malaxer
  })
}

pub fn discards_are_final(before: Mill, after: Mill) -> Bool {
  after.lots.all_changes(before.lots, (_, old_lot, new_lot) => {
    if old_lot is some(was) and was.is_discarded { return new_lot == was }
    lot = new_lot else return true
    not lot.is_discarded or (old_lot?.stage == lot.stage and lot.stage is not :done)
  })
}

pub fn lots_enter_empty_machines(before: Mill, after: Mill) -> Bool {
  after.lots.all_changes(before.lots, (name, old_lot, new_lot) => {
    lot = new_lot else return true
    machine = machine_of(lot) else return true
    old_lot?.stage == lot.stage
      or (before.occupant(machine) is none and after.occupant(machine) == name)
  })
}

// Otherwise a machine could wait for ever on a lot that its station can't confirm.
pub fn occupants_have_entered(before: Mill, after: Mill) -> Bool {
  holds_of_every_machine(machine => {
    name = after.occupant(machine) else return true
    before.occupant(machine) == name
      or (after.lots.get(name) is some(lot) and machine_of(lot) == machine and not lot.is_discarded)
  })
}

pub fn closed_malaxers_take_nothing(before: Mill, after: Mill) -> Bool {
  Malaxer.all.all(malaxer => {
    if not before.is_closed(malaxer) { return true }
    name = after.occupant(:malaxer(malaxer)) else return true
    before.occupant(:malaxer(malaxer)) == name
  })
}

// The lot has to have been discarded by an earlier change, so a discard itself frees nothing.
pub fn occupants_stay_until_gone(before: Mill, after: Mill) -> Bool {
  holds_of_every_machine(machine => {
    name = before.occupant(machine) else return true
    if after.occupant(machine) is some(occupant) { return occupant == name }
    if before.lots.get(name) is some(was) and was.is_discarded { return true }
    after.lots.get(name) is some(lot) and machine_of(lot) != machine
  })
}
