// The mill's saved state, and the only functions that can change it.
import server/saved_state
import server/store
import ./lots { Grower, Lot, LotName }
import ./roles { Role }

// Lots are never removed, so a name means the same lot however late a message about it arrives.
pub type Mill { pub readonly lots: store.Table<LotName, Lot> = store.Table() }

pub Mill is store.Tables

pub Mill is saved_state.Stored {
  fn rules(_before: Mill, _after: Mill, edit _tx: saved_state.Tx) {}
}

pub const database = saved_state.Database<Mill>.new()

pub type Refusal =
  | not_allowed                            // The client's role may not ask for that.
  | exists(name: LotName, grower: Grower)  // That name has been given to this grower's lot.
  | unknown_lot(name: LotName)

pub fn Mill.lot(self, name: LotName) -> Lot { @lots.get(name) else fail Refusal.unknown_lot(name) }

pub fn Mill.register(edit self, role: Role, name: LotName, grower: Grower) {
  claim succeeds == (role is :operator and old @lots.row(name) is none)
  claim if succeeds { @lots.row(name) == Lot { grower, stage: :waiting } }

  if role is not :operator { fail Refusal.not_allowed }
  if @lots.get(name) is some(lot) { fail Refusal.exists(name, lot.grower) }
  @lots.insert(name, Lot { grower, stage: :waiting })
}
