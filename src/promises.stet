// What the claims on `Mill.apply` promise to growers and stations. This is written from NOTES.md
// and README.md, and uses none of the commands' tables or helpers, so that it can't share a slip.
import ./lots { Lot, LotName, Machine, Stage }
import ./mill { Command, Mill }
import ./roles { Role }

// Whether this is the one request that takes the lot from the stage `from` to the stage `to`.
pub spec fn asks_to_move(
  role: Role,
  command: Command,
  name: LotName,
  from: Stage,
  to: Stage,
) -> Bool {
  match (from, to) {
    (:waiting, :crusher) => role is :station(:crusher) and command == :hand_off(name, :crusher)
    (:crusher, :malaxer) => role is :station(:crusher) and command == :hand_off(name, :malaxer)
    (:malaxer, :decanter) => role is :station(:malaxer) and command == :hand_off(name, :decanter)
    (:decanter, :done) => role is :station(:decanter) and command == :confirm_cleared(name)
    else => false
  }
}

spec fn stage_of(state: Mill, name: LotName) -> Stage? { state.lots.row(name)?.stage }

// Whether the lot is next for this machine, and the right station is asking.
pub spec fn is_due(state: Mill, role: Role, name: LotName, machine: Machine) -> Bool {
  stage = stage_of(state, name)
  match machine {
    :crusher => role is :station(:crusher) and stage is some(:waiting)
    :malaxer => role is :station(:crusher) and stage is some(:crusher)
    :decanter => role is :station(:malaxer) and stage is some(:malaxer)
  }
}

// Whether a request should be accepted. A station can confirm just the lot that occupies its
// machine, once that lot has been handed on. The decanter has no machine to hand a lot to.
pub spec fn is_proper(state: Mill, role: Role, command: Command) -> Bool {
  match command {
    :register(name, _) => role is :operator and state.lots.row(name) is none
    :hand_off(name, machine) =>
      is_due(state, role, name, machine) and state.occupant(machine) is none
    :confirm_cleared(name) => role is :station(machine)
      and state.occupant(machine) == name
      and match machine {
        :crusher => stage_of(state, name) is some(:malaxer | :decanter | :done)
        :malaxer | :decanter => stage_of(state, name) is some(:decanter | :done)
      }
  }
}

// Whether the mill is as the `OK` to this request says.
pub spec fn is_carried_out(state: Mill, role: Role, command: Command) -> Bool {
  match command {
    :register(name, grower) => state.lots.row(name) == Lot { grower, stage: :waiting }
    :hand_off(name, machine) => state.occupant(machine) == name
      and stage_of(state, name) is some(stage)
      and (machine, stage) is (:crusher, :crusher) | (:malaxer, :malaxer) | (:decanter, :decanter)
    :confirm_cleared(name) => role is :station(machine)
      and state.occupant(machine) is none
      and (machine is not :decanter or stage_of(state, name) is some(:done))
  }
}
