test "an edit reads back as it was written" {
  line = each(
    "NEW a_1 é -2147483648 2147483647",
    "VALUE a null",
    "MOVE a 1 -2",
    "LINK a next b",
    "LINK a prev null",
    "RENAME a b",
    "DELETE a",
    "VAR head a",
    "VAR head null",
    "UNVAR head",
    "VALUE {"n".repeat(32)} {"v".repeat(64)}",
  )
  expect parse_edit(line.words().list()) is some(change) and format_edit(change) == line
}

test "a malformed line isn't a command" {
  line = each(
    "",
    "show",
    "SHOW all",
    "ASK",
    "ASK what\u{1b}[2J",
    "ANSWER",
    "ANSWER REVEAL",
    "DROP",
    "DROP a-b",
    "NEW a 1 0",
    "NEW null 1 0 0",
    "NEW a.b 1 0 0",
    "NEW a 1 0 2147483648",
    "MOVE a 0.5 0",
    "LINK a left b",
    "VALUE a \u{1b}[2J",
    "DELETE {"n".repeat(33)}",
    "VALUE a {"v".repeat(65)}",
  )
  expect parse_teacher_command(line) is none and parse_student_command(line) is none
}

expect parse_student_command(concat(["VALUE a ", [0xff]])) is none

expect format_refusal(:too_many_boxes) == "ERR too_many_boxes\n"
expect format_refusal(:too_many_variables) == "ERR too_many_variables\n"

test first_line_status {
  ""                       => :unfinished
  "x".repeat(1025)         => :unfinished
  "x".repeat(1026)         => :too_long
  "\n{"x".repeat(2000)}"   => :whole
  "{"x".repeat(1024)}\n"   => :whole
  "{"x".repeat(1024)}\r\n" => :whole
  "{"x".repeat(1025)}\n"   => :too_long
  "{"x".repeat(1025)}\r\n" => :too_long
}

test "a greeting has to be exact" {
  line = each("", "join", "JOIN a-b", "JOIN null k", "JOIN ann k k", "TEACH", "TEACHa b")
  expect parse_greeting(line) is none
}

type Space = one | two | tab

table spelled(space: Space) -> Str {
  :one => " "
  :two => "  "
  :tab => "\t"
}

// TEACHERS may hold any text that has no whitespace around it.
test "any token arrives exactly as it was set" (
  pieces: [(Text, Space)],
  before: Space,
  after: Space?,
) {
  token = pieces.map(((word, space)) => word + spelled(space)).join("").trim()
  line = "TEACH{spelled(before)}{token}{after.map(space => spelled(space)) else ""}"
  expect parse_greeting(line) == if token.is_empty() { none } else { :teach(token) }
}

expect parse_teacher_command("ASK  what \t next? ") == :ask("what next?")

test "any edit that the server prints reads back the same, whoever sends it" (change: Edit) {
  line = format_edit(change)
  expect parse_student_command(line) == :change(change)
  expect parse_teacher_command(line) == :change_board(change)
  expect parse_teacher_command("ANSWER {line}") == :change_answer(change)
}
