// Lots, and the machines that they go through. A lot is one delivery of one grower's olives.

// The sizes are generous choices, since the spec gives none.
const max_name_size = 64
const max_grower_size = 200

// The operator chooses a lot's name, such as the number on its weighing ticket.
pub type LotName = Text where is_lot_name(it)
pub type Grower = Text where is_grower(it)

// How far a lot has got. The cases are in the order that it goes through them.
pub type Stage = waiting | crusher | malaxer | decanter | done

// Every malaxer that a mill can have, in number order. Plain `malaxer` is number 1.
pub type Malaxer =
  | malaxer
  | malaxer2
  | malaxer3
  | malaxer4
  | malaxer5
  | malaxer6
  | malaxer7
  | malaxer8
  | malaxer9
  | malaxer10
  | malaxer11
  | malaxer12

pub type Machine = crusher | malaxer(Malaxer) | decanter

pub fn Machine.name(self) -> Str {
  match self {
    :crusher => "crusher"
    :malaxer(which) => which.name
    :decanter => "decanter"
  }
}

pub fn machine_named(name: Str) -> Machine? {
  match name {
    "crusher" => :crusher
    "decanter" => :decanter
    else => :malaxer(try Malaxer.from_name(name))
  }
}

// A machine takes lots that are at the stage `source`, and brings them to `stage`.
pub fn Machine.source(self) -> Stage {
  match self {
    :crusher => :waiting
    :malaxer(_) => :crusher
    :decanter => :malaxer
  }
}

pub fn Machine.stage(self) -> Stage {
  match self {
    :crusher => :crusher
    :malaxer(_) => :malaxer
    :decanter => :decanter
  }
}

pub data Lot {
  grower: Grower,
  stage: Stage,

  // The one that it was granted, which means nothing until it's past the crusher. Records from
  // before a mill could have several lack this field, so its default has to stay number 1.
  malaxer: Malaxer = :malaxer,

  // A discarded lot keeps its stage and its malaxer, which say which stations have had it.
  is_discarded: Bool = false,
}

pub fn Lot.has_reached(self, stage: Stage) -> Bool { Int(@stage) >= Int(stage) }

pub fn Lot.granted_malaxer(self) -> Malaxer? {
  if @has_reached(:malaxer) { @malaxer } else { none }
}

pub fn Lot.was_granted(self, machine: Machine) -> Bool {
  match machine {
    :malaxer(which) => @granted_malaxer() == which
    :crusher | :decanter => @has_reached(machine.stage())
  }
}

// A discarded lot is dumped from where it is, so it's at work nowhere.
pub fn Lot.is_at_work_in(self, machine: Machine) -> Bool {
  not @is_discarded and @stage == machine.stage() and @was_granted(machine)
}

// The machine that pours this lot into that one.
pub fn Lot.feeder_of(self, machine: Machine) -> Machine? {
  match machine {
    :crusher => none
    :malaxer(_) => :crusher
    :decanter => :malaxer(@malaxer)
  }
}

// While a lot is in a malaxer, its stage goes by that malaxer's name.
pub fn Lot.stage_name(self) -> Str {
  if @is_discarded { return "discarded" }
  if @stage is :malaxer { @malaxer.name } else { @stage.name }
}

// A name can't begin with a dash, since replies use one for "no lot".
fn is_lot_name(text: Str) -> Bool {
  1 <= text.size <= max_name_size
    and not text.starts_with("-")
    and text.bytes.all(c => c.is_letter() or c.is_digit() or c == '-')
}

// No lot's name can make its machine look empty, or be read as two words or two lines.
pub proof fn names_are_plain(name: LotName) {
  claim name != "" and name != "-"
  claim every c in name.bytes { c > ' ' and c != '=' }
}

// Other clients are shown this text, so it mustn't be able to break a line or drive a terminal.
fn is_grower(text: Str) -> Bool {
  text.size <= max_grower_size
    and not text.is_blank()
    and text.char_list().all(c => not c.is_unsafe_to_print())
}
