// What the claims on `Mill.apply` promise to growers and stations. This is written from NOTES.md
// and README.md, and uses none of the commands' tables or helpers, so that it can't share a slip.
import ./lots { LotName, Stage }
import ./mill { Command }
import ./roles { Role }

// Whether this is the one request that takes the lot from the stage `from` to the stage `to`.
pub spec fn asks_to_move(
  role: Role,
  command: Command,
  name: LotName,
  from: Stage,
  to: Stage,
) -> Bool {
  match (from, to) {
    (:waiting, :crusher) => role is :station(:crusher) and command == :hand_off(name, :crusher)
    (:crusher, :malaxer) => role is :station(:crusher) and command == :hand_off(name, :malaxer)
    (:malaxer, :decanter) => role is :station(:malaxer) and command == :hand_off(name, :decanter)
    (:decanter, :done) => role is :station(:decanter) and command == :confirm_cleared(name)
    else => false
  }
}
