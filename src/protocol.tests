test "a grower's name is the rest of the line, with single spaces" {
  expect parse("REGISTER A-17  María   de la Peña ")
    == :command(:register("A-17", "María de la Peña"))
}

test "a name and a grower may reach their limits, but not pass them" {
  (name, grower) = ("n".repeat(64), "g".repeat(200))
  expect parse("REGISTER {name} {grower}") is :command(_)
  expect parse("REGISTER {name}n {grower}") fails :bad_arguments
  expect parse("REGISTER {name} {grower}g") fails :bad_arguments
}

test "a command with the wrong arguments is told apart from a line that isn't a command" {
  expect parse(each("", "HELLO", "where A", "GET / HTTP/1.1")) fails :unknown_command
  expect parse([0xff, 0xfe]) fails :unknown_command
  expect parse(each("WHERE", "WHERE A B", "WHERE -", "WHERE é", "REGISTER A")) fails :bad_arguments
  expect parse(each("HANDOFF A", "HANDOFF A press", "HANDOFF A done")) fails :bad_arguments
  expect parse(each("CLEARED", "CLEARED A malaxer", "MACHINES A")) fails :bad_arguments
}

test "a grower's name can't drive another client's terminal" {
  expect parse("REGISTER A Ana\u{1b}[2J") fails :bad_arguments
  expect parse("REGISTER A Ana\u{2028}OK") fails :bad_arguments
}

// TOKENS may hold any token that has no whitespace around it, and fits on one line.
test "any token reaches the token check as it was sent" (first: Text, second: Text) {
  token = "<{first}{each("", " ", "  ")}{second}>"
  expect parse("AUTH {token}") == :sign_in(token)
}

test "no line makes the parser panic" (line: List<u8>) {
  _ = parse(line) catch _ { return }
}
