// The mill's saved state, and the only functions that can change it.
import server/saved_state
import server/store
import ./lots { Grower, Lot, LotName }

// Lots are never removed, so a name means the same lot however late a message about it arrives.
pub type Mill { pub readonly lots: store.Table<LotName, Lot> = store.Table() }

pub Mill is store.Tables

pub Mill is saved_state.Stored {
  fn rules(_before: Mill, _after: Mill, edit _tx: saved_state.Tx) {}
}

pub const database = saved_state.Database<Mill>.new()

pub type Refusal =
  | exists(name: LotName, grower: Grower)  // That name has been given to this grower's lot.
  | unknown_lot(name: LotName)

pub fn Mill.lot(self, name: LotName) -> Lot { @lots.get(name) else fail Refusal.unknown_lot(name) }

pub fn Mill.register(edit self, name: LotName, grower: Grower) {
  claim succeeds == (old @lots.row(name) is none)
  claim if succeeds { @lots.row(name) == Lot { grower, stage: :waiting } }

  if @lots.get(name) is some(lot) { fail Refusal.exists(name, lot.grower) }
  @lots.insert(name, Lot { grower, stage: :waiting })
}
