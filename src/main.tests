// These tests run the real main on a simulated network and clock, so a wait takes no time and a
// race can be repeated.
import net
import server/scenarios { checkpoint, close, send_sigterm, wait, write_bytes }
import ./scenes/clients { Wire, last_words, lines_in, receive, send, turned_away }

with scenarios

pub const token = "0123456789abcdef0123456789abcdef"

pub fn with_token(secret: Str, scenario: fn()) {
  settings: [Str] = ["TEACHERS=ms-lee:{secret}", "--listen", "127.0.0.1:8090"]
  scenarios.run(main, settings: settings, scenario)
}

pub fn with_server(scenario: fn()) { with_token(token, scenario) }

// Starts the server with a teacher, two students, and the list head -> a:1 -> b:2 on the board.
pub fn with_class(scenario: fn()) {
  with_server(() => {
    _ = send("teacher", "TEACH {token}; NEW a 1 0 0; NEW b 2 1 0; LINK a next b; VAR head a")
    for student in ["ann", "bo"] {
      expect send(student, "JOIN")
        == "CLEAR; NEW a 1 0 0; NEW b 2 1 0; LINK a next b; VAR head a; OK"
    }

    scenario()
  })
}

// Opens a question whose hidden answer is that head moves to b.
pub fn ask() {
  expect send("teacher", "ASK head = head.next; ANSWER VAR head b")
    == "ASKED head = head.next; COUNT 0/2; OK; ANSWER VAR head b; OK"
  for student in ["ann", "bo"] { expect receive(student) == "ASKED head = head.next" }
}

// Starts the server with a teacher, and head -> a:1 on the board.
pub fn with_one_box(scenario: fn()) {
  with_server(() => {
    _ = send("teacher", "TEACH {token}; NEW a 1 0 0; VAR head a")
    scenario()
  })
}

pub fn one_box(value: Int) -> Text { "CLEAR; NEW a {value} 0 0; VAR head a" }

// Draws a list of five boxes and opens a question. Returns the teacher who did.
pub fn open_question() -> Wire {
  var teacher = Wire("TEACH {token}")
  for i in 0..5 { _ = teacher.run("NEW n{i} {i} 0 0") }
  for i in 0..4 { _ = teacher.run("LINK n{i} next n{i + 1}") }
  expect teacher.run("VAR head n0; ASK next?") == "VAR head n0; OK; ASKED next?; COUNT 0/0; OK"
  teacher
}

test "a bad first line closes the connection, and the lines after it aren't run" {
  with_class(() => {
    for (greeting, reason) in [("TEACH guess", "wrong_token"), ("HELLO", "bad_greeting")] {
      reply = write_bytes(reason, "{greeting}\nDELETE a\n", 1s)
      expect lines_in(reply) == "BYE {reason}" and reply.is_closed()
    }

    expect receive("ann") == ""
  })
}

test "a passphrase signs in, and has to match exactly" {
  passphrase = "correct horse battery staple"
  with_token(passphrase, () => {
    for at, given in [passphrase, "   {passphrase}", "{passphrase}  "] {
      expect send("teacher{at}", "TEACH {given}") == "CLEAR; OK"
    }

    for wrong in ["correct horse", "{passphrase} x", "correct horse  battery staple"] {
      expect turned_away("TEACH {wrong}") == "BYE wrong_token"
    }

    for empty in ["TEACH", "TEACH  "] { expect turned_away(empty) == "BYE bad_greeting" }
  })
}

test "a token of 1,018 bytes fits in a line, and a longer one doesn't" {
  (size, reply) = each((1018, "CLEAR; OK"), (1019, "BYE line_too_long"))
  long = "x".repeat(size)
  with_token(long, () => { expect send("teacher", "TEACH {long}") == reply })
}

test "a line that's too long closes the connection" {
  with_class(() => {
    expect send("ann", "x".repeat(1024)) == "ERR bad_command"
    reply = write_bytes("ann", "{"x".repeat(1025)}\n", 1s)
    expect lines_in(reply) == "BYE line_too_long" and reply.is_closed()
  })
}

// A teacher's script that sends each student about 50 KB.
const fifty_long_questions = List.filled(50, "ASK {"?".repeat(1000)}; CANCEL").join("; ")

test "a student who stops reading is dropped, and holds nobody up" {
  with_class(() => {
    for _ in 0..25 {
      expect send("teacher", fifty_long_questions).count("OK") == 100
      expect receive("bo").count("CANCELED 0") == 50
    }

    expect send("teacher", "ASK who is left?") == "ASKED who is left?; COUNT 0/1; OK"
    expect receive("ann").ends_with("; BYE too_slow")
  })
}

test "a student who reads a little now and then is dropped at 1 MiB behind too" {
  with_server(() => {
    var teacher = Wire("TEACH {token}"), student = Wire("JOIN")
    for _ in 0..18 { _ = teacher.run(fifty_long_questions) }
    for _ in 0..400 { expect student.next_line(Clock.monotonic() + 1s) is not none }
    expect teacher.run("WHO") == "GUESTS 1; OK"

    for _ in 0..10 { _ = teacher.run(fifty_long_questions) }
    expect teacher.run("WHO") == "GUESTS 0; OK"
  })
}

test "a student who floods the server and reads no replies holds nobody up" {
  with_class(() => {
    _ = write_bytes("ann", "SHOW\n".repeat(5000), 0s)
    expect send("teacher", "VAR p a") == "VAR p a; OK"
    expect receive("bo") == "VAR p a"
  })
}

test "a student may listen in silence for a whole lesson" {
  with_class(() => {
    wait(3h)
    expect send("teacher", "VAR p a") == "VAR p a; OK"
    expect receive("ann") == "VAR p a"
  })
}

test "a client that doesn't sign in is dropped after a minute" {
  with_server(() => {
    _ = write_bytes("stranger", each("", "JOI"), 1s)
    wait(55s)
    expect receive("stranger") == ""

    wait(5s)
    expect last_words("stranger") == "BYE idle"
  })
}

test "a client that stops partway through a line is dropped after a minute, and the line isn't run" {
  with_class(() => {
    name = each("ann", "teacher")
    _ = write_bytes(name, each("DELETE a", "SHOW\nDELETE a"), 1s)
    wait(55s)
    expect receive(name) == ""

    wait(5s)
    expect last_words(name) == "BYE idle"
    expect receive("bo") == ""
  })
}

test "what a stalled student is sent buys them no time, and their prediction goes with them" {
  with_class(() => {
    _ = write_bytes("ann", "SH", 1s)
    wait(30s)
    ask()
    _ = write_bytes("bo", "SUBMIT\nSH", 1s)
    expect receive("teacher") == "COUNT 1/2 1:1"

    wait(31s)
    expect last_words("ann") == "BYE idle"
    expect receive("teacher") == "COUNT 1/1 1:1"

    wait(30s)
    expect last_words("bo") == "BYE idle"
    expect receive("teacher") == "COUNT 0/0"
  })
}

test "a line may arrive in slow pieces, and its sender may then be silent again" {
  with_class(() => {
    for piece in ["VAR ", "p "] {
      _ = write_bytes("teacher", piece, 1s)
      wait(50s)
    }

    expect send("teacher", "a\r") == "VAR p a; OK"
    wait(3h)
    expect send("teacher", "UNVAR p") == "UNVAR p; OK"
  })
}

test "a student who reads nothing for a minute is dropped, even if they aren't far behind" {
  with_class(() => {
    close("bo")

    // This is more than the network holds, and far less than an outbox does.
    for _ in 0..2 { _ = send("teacher", fifty_long_questions) }

    wait(50s)
    expect send("teacher", "ASK who is left?") == "ASKED who is left?; COUNT 0/1; OK"
    wait(15s)
    expect receive("teacher") == "COUNT 0/0"
  })
}

test "a shutdown doesn't wait for idle clients, or for one that was refused and hasn't closed" {
  with_class(() => {
    stranger = net.connect("127.0.0.1", 8090)
    expect Net.write(stranger, "HELLO\n") is :sent
    wait(100ms)

    since = checkpoint()
    send_sigterm()
    expect since.exit_codes() == [0]
    elapsed_ms = checkpoint().at - since.at
    expect elapsed_ms < 1000
    expect last_words("ann") == "BYE shutting_down"
  })
}

// ## Timing

test "counts buy no time for a teacher who stops partway through a line" {
  with_server(() => {
    var teacher = open_question(), student = Wire("JOIN")
    if each(true, false) { expect teacher.listen(1s) == ["COUNT 0/1"] }
    expect Net.write(teacher.socket, "REVE") is :sent
    for second in 1..=62 {
      _ = student.run("RESET; SUBMIT")
      if teacher.listen(1s).has("BYE idle") {
        expect second >= 59
        return
      }
    }

    panic("the teacher is still connected")
  })
}
