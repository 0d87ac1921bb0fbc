// The starting points for the tests in scenes/. Those run the real main on a simulated network and
// clock, so a wait takes no time and a race can be repeated.
import server/scenarios
import ./scenes/clients { Wire, receive, send }

with scenarios

pub const token = "0123456789abcdef0123456789abcdef"

pub fn with_teachers(teachers: Str, scenario: fn()) {
  settings: [Str] = ["TEACHERS={teachers}", "--listen", "127.0.0.1:8090"]
  scenarios.run(main, settings: settings, scenario)
}

pub fn with_token(secret: Str, scenario: fn()) { with_teachers("ms-lee:{secret}", scenario) }

pub fn with_server(scenario: fn()) { with_token(token, scenario) }

// Starts the server with a teacher, two students, and the list head -> a:1 -> b:2 on the board.
pub fn with_class(scenario: fn()) {
  with_server(() => {
    _ = send("teacher", "TEACH {token}; NEW a 1 0 0; NEW b 2 1 0; LINK a next b; VAR head a")
    for student in ["ann", "bo"] {
      expect send(student, "JOIN")
        == "CLEAR; NEW a 1 0 0; NEW b 2 1 0; LINK a next b; VAR head a; OK"
    }

    scenario()
  })
}

// Opens a question whose hidden answer is that head moves to b.
pub fn ask() {
  expect send("teacher", "ASK head = head.next; ANSWER VAR head b")
    == "ASKED head = head.next; COUNT 0/2; OK; ANSWER VAR head b; OK"
  for student in ["ann", "bo"] { expect receive(student) == "ASKED head = head.next" }
}

// Starts the server with a teacher, and head -> a:1 on the board.
pub fn with_one_box(scenario: fn()) {
  with_server(() => {
    _ = send("teacher", "TEACH {token}; NEW a 1 0 0; VAR head a")
    scenario()
  })
}

pub fn one_box(value: Int) -> Text { "CLEAR; NEW a {value} 0 0; VAR head a" }

// Draws a list of five boxes and opens a question. Returns the teacher who did.
pub fn open_question() -> Wire {
  var teacher = Wire("TEACH {token}")
  for i in 0..5 { _ = teacher.run("NEW n{i} {i} 0 0") }
  for i in 0..4 { _ = teacher.run("LINK n{i} next n{i + 1}") }
  expect teacher.run("VAR head n0; ASK next?") == "VAR head n0; OK; ASKED next?; COUNT 0/0; OK"
  teacher
}
