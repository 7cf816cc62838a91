// Sends the same requests to the server and to the plain mill in src/model.tests. They come in any
// order, so most are early, late or repeated, and some are from the wrong client. A run goes on
// until every lot is finished, which also shows that the mill can't get stuck.
import random
import server/scenarios { power_loss }
import ../model { Model }
import ./helpers {
  add_malaxers, expect_missing_malaxer, interrupt, other_malaxers, restart_with, role_names, send,
  three_malaxers, with_server,
}

with scenarios

const lot_names: List<Str> = ["A", "B", "C", "D", "E"]

// The requests that take a lot through the mill, each with the role that should send it.
fn requests_for(name: Str, grower: Str, malaxer: Str) -> List<(Text, Text)> {
  [
    ("operator", "REGISTER {name} {grower}"),
    ("crusher", "HANDOFF {name} crusher"),
    ("crusher", "HANDOFF {name} {malaxer}"),
    ("crusher", "CLEARED {name}"),
    (malaxer, "HANDOFF {name} decanter"),
    (malaxer, "CLEARED {name}"),
    ("decanter", "CLEARED {name}"),
  ]
}

// Returns a role and its line. A mill with one malaxer sends no `any`, `CLOSE` or `OPEN`, as one
// that knows nothing of the others wouldn't.
fn draw_request(edit rng: random.Rng, name: Str, row: [Str], has_discards: Bool) -> (Text, Text) {
  malaxer = row[rng.below(row.size)]
  var requests = requests_for(name, if rng.below(2) == 0 { "Ana" } else { "Bruno" }, malaxer)
  if row.size > 1 {
    requests.push(("crusher", "HANDOFF {name} any"))
    requests.push(("operator", "{if rng.below(3) == 0 { "CLOSE" } else { "OPEN" }} {malaxer}"))
  }

  if has_discards and rng.below(6) == 0 { requests.push(("operator", "DISCARD {name}")) }
  requests[rng.below(requests.size)]
}

// Tries a start with just these beside number 1, and falls back on the malaxers that it last had.
fn restart_with_fewer(edit model: Model, kept: List<Str>) {
  missing = other_malaxers.first_where(it => not kept.has(it) and model.occupant(it) is not none)
  if missing is some(malaxer) and model.occupant(malaxer) is some(name) {
    expect_missing_malaxer(name, malaxer, kept)
  } else {
    model.malaxers = (["malaxer"] + kept).map(it => "{it}")
  }

  restart_with(model.malaxers[1..].map(it => it[..]))
}

fn expect_same_view(edit model: Model, role: Str, name: Str) {
  for question in ["MACHINES", "WHERE {name}"] {
    expect send(role, question) == model.respond(role, question)
  }
}

// `row` has the mill's malaxers, in number order.
fn compare_with_model(seed: Int, row: List<Str>, has_discards: Bool) {
  var rng = random.new(seed), model = Model { malaxers: row.map(it => "{it}") }
  with_server(() => {
    add_malaxers(other_malaxers.filter(it => row.has(it)))
    while not model.has_finished(lot_names) {
      name = lot_names[rng.below(lot_names.size)]
      (proper_role, line) = draw_request(edit rng, name, row, has_discards)
      roles = role_names.map(it => "{it}") + model.malaxers[1..]
      role = if rng.below(5) == 0 or not roles.has(proper_role) {
        roles[rng.below(roles.size)]
      } else {
        proper_role
      }

      expect send(role, line) == model.respond(role, line)
      expect_same_view(edit model, role, name)

      match rng.below(100) {
        0 => interrupt(:dropped_connections)
        1 | 2 => {
          power_loss()
          restart_with_fewer(edit model, row[1..].filter(_ => rng.below(3) > 0))
        }
        else => continue
      }

      expect_same_view(edit model, "operator", name)
    }
  })
}

test "the server agrees with a plain model, from registration until every lot is done" {
  set_time_limit(120s)
  compare_with_model(seed: each(0..8), row: ["malaxer"], has_discards: false)
}

// They're also closed, opened and left out of TOKENS.
test "the server agrees with a plain model when the mill has several malaxers" {
  set_time_limit(120s)
  compare_with_model(seed: each(0..6), row: three_malaxers, has_discards: false)
}

// This also shows that a discarded lot can't keep a machine from the others for ever.
test "the server agrees with a plain model when lots are discarded along the way" {
  set_time_limit(120s)
  compare_with_model(seed: each(0..12), row: three_malaxers, has_discards: true)
}
