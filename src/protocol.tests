// Parses a line for a mill that has malaxers 1, 2 and 10.
fn parse_line(line: [u8]) -> Request { parse(line, [:malaxer, :malaxer2, :malaxer10]) }

test "a grower's name is the rest of the line, with single spaces" {
  expect parse_line("REGISTER A-17  María   de la Peña ")
    == :command(:register("A-17", "María de la Peña"))
}

test "a name and a grower may reach their limits, but not pass them" {
  (name, grower) = ("n".repeat(64), "g".repeat(200))
  expect parse_line("REGISTER {name} {grower}") is :command(_)
  expect parse_line("REGISTER {name}n {grower}") fails :bad_arguments
  expect parse_line("REGISTER {name} {grower}g") fails :bad_arguments
}

test "a command with the wrong arguments is told apart from a line that isn't a command" {
  expect parse_line(each("", "HELLO", "where A", "GET / HTTP/1.1")) fails :unknown_command
  expect parse_line([0xff, 0xfe]) fails :unknown_command
  expect parse_line(
    each("WHERE", "WHERE A B", "WHERE -", "WHERE é", "REGISTER A")
  ) fails :bad_arguments
  expect parse_line(each("HANDOFF A", "HANDOFF A press", "HANDOFF A done")) fails :bad_arguments
  expect parse_line(each("CLEARED", "CLEARED A malaxer", "MACHINES A")) fails :bad_arguments
}

test "a malaxer has one name, and only this mill's can be named" {
  expect parse_line("HANDOFF A malaxer10") == :command(:hand_off("A", :malaxer(:malaxer10)))
  word = each("malaxer3", "malaxer0", "malaxer1", "malaxer02", "malaxer+2", "malaxer13", "Malaxer2")
  expect parse_line("HANDOFF A {word}") fails :bad_arguments
}

test "a grower's name can't drive another client's terminal" {
  expect parse_line("REGISTER A Ana\u{1b}[2J") fails :bad_arguments
  expect parse_line("REGISTER A Ana\u{2028}OK") fails :bad_arguments
}

// TOKENS may hold any token that has no whitespace around it, and fits on one line.
test "any token reaches the token check as it was sent" (first: Text, second: Text) {
  token = "<{first}{each("", " ", "  ")}{second}>"
  expect parse_line("AUTH {token}") == :sign_in(token)
}

test "no line makes the parser panic" (line: List<u8>) {
  _ = parse_line(line) catch _ { return }
}
