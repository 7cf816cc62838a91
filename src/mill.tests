// These tests break each rule in `Mill.rules` on purpose, which the commands never do.

// Returns whether the rules allow this edit, in a mill where A is in the malaxer and hasn't cleared
// the crusher, and B is waiting.
fn is_allowed(make_edit: fn(edit Mill)) -> Bool {
  var before = Mill { crusher: "A", malaxer: "A" }
  before.place("A", :malaxer)
  before.place("B", :waiting)
  is_allowed_in(before, make_edit)
}

fn is_allowed_in(before: Mill, make_edit: fn(edit Mill)) -> Bool {
  var after = copy before, tx = saved_state.fake_tx("", Moment.epoch())
  make_edit(edit after)
  saved_state.run_rules(before, after, edit tx)
  tx.broken_rule is none
}

fn Mill.place(edit self, name: LotName, stage: Stage, malaxer: Malaxer = :malaxer) {
  @lots.put(name, Lot { grower: "Ana", stage, malaxer })
}

fn Mill.admit(edit self, name: LotName, machine: Machine) {
  @place(name, machine.stage())
  @set_occupant(machine, name)
}

test "a lot can't skip a stage, go back, change hands or vanish" {
  expect is_allowed(state => state.place("C", :waiting))
  expect not is_allowed(state => state.place("C", :done))
  expect not is_allowed(state => state.admit("B", :decanter))
  expect not is_allowed(state => state.place("A", :waiting))
  expect not is_allowed(state => state.lots.put("B", Lot { grower: "Bruno", stage: :waiting }))
  expect not is_allowed(state => state.lots.remove("B"))
}

test "a lot can't be moved to another malaxer, or be said to have been in one" {
  expect not is_allowed(state => {
    state.place("A", :malaxer, :malaxer2)
    state.set_occupant(:malaxer(:malaxer), none)
    state.set_occupant(:malaxer(:malaxer2), "A")
  })

  expect not is_allowed(state => {
    state.place("A", :decanter, :malaxer2)
    state.set_occupant(:decanter, "A")
  })
}

test "a lot can't enter an occupied machine, or enter one without occupying it" {
  expect is_allowed(state => state.admit("A", :decanter))
  expect not is_allowed(state => state.place("A", :decanter))
  expect not is_allowed(state => state.admit("B", :crusher))
  expect not is_allowed(state => state.place("B", :crusher))
}

test "a closed malaxer can't take a lot" {
  var before = Mill { crusher: "A", closed: Set.of([Malaxer.malaxer2]) }
  before.place("A", :crusher)
  asked = each(Malaxer.all)
  expect is_allowed_in(before, state => {
    state.place("A", :malaxer, asked)
    state.set_occupant(:malaxer(asked), "A")
  }) == (asked is not :malaxer2)
}

test "an empty machine can't be given an occupant that's elsewhere, or doesn't exist" {
  machine: Machine = each(:decanter, :malaxer(:malaxer2), :malaxer(:malaxer12))
  expect not is_allowed(state => state.set_occupant(machine, each("A", "B", "C")))
}

test "a machine can't be freed while its lot is in it, or change its occupant" {
  expect is_allowed(state => state.set_occupant(:crusher, none))
  expect not is_allowed(state => state.set_occupant(:malaxer(:malaxer), none))
  expect not is_allowed(state => state.set_occupant(:crusher, "B"))
}

fn Mill.mark_discarded(edit self, name: LotName) {
  lot = @lots.get(name) else panic("the test has placed that lot")
  @lots.put(name, Lot { ..lot, is_discarded: true })
}

test "a discard can't move its lot, free its machine or come once it's done" {
  expect is_allowed(state => state.mark_discarded(each("A", "B")))
  expect not is_allowed(state => {
    state.admit("A", :decanter)
    state.mark_discarded("A")
  })

  expect not is_allowed(state => {
    state.mark_discarded("A")
    state.set_occupant(:malaxer(:malaxer), none)
  })

  var before = Mill {}
  before.place("A", :done)
  expect not is_allowed_in(before, state => state.mark_discarded("A"))
}

test "a discarded lot can be cleared, but can't come back, be done or fill a machine again" {
  var before = Mill { decanter: "A" }
  before.place("A", :decanter)
  before.mark_discarded("A")
  expect is_allowed_in(before, state => state.set_occupant(:decanter, none))
  expect not is_allowed_in(before, state => state.place("A", :decanter))
  expect not is_allowed_in(before, state => {
    state.place("A", :done)
    state.mark_discarded("A")
  })

  before.set_occupant(:decanter, none)
  expect not is_allowed_in(before, state => state.set_occupant(:decanter, "A"))
}
