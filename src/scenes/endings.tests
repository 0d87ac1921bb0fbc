// What ends a connection, and what doesn't. seats.tests has those that are replaced or dropped.
import net
import server/scenarios { checkpoint, close, send_sigterm, wait, write_bytes }
import /src/main { ask, open_question, token, with_class, with_server }
import ./clients { Wire, last_words, lines_in, receive, send }

with scenarios

// ## Silence

test "a student may listen in silence for a whole lesson" {
  with_class(() => {
    wait(3h)
    expect send("teacher", "VAR p a") == "VAR p a; OK"
    expect receive("ann") == "VAR p a"
  })
}

test "a client that doesn't sign in is dropped after a minute" {
  with_server(() => {
    _ = write_bytes("stranger", each("", "JOI"), 1s)
    wait(55s)
    expect receive("stranger") == ""

    wait(5s)
    expect last_words("stranger") == "BYE idle"
  })
}

// ## Unfinished and overlong lines

test "a line that's too long closes the connection" {
  with_class(() => {
    expect send("ann", "x".repeat(1024)) == "ERR bad_command"
    reply = write_bytes("ann", "{"x".repeat(1025)}\n", 1s)
    expect lines_in(reply) == "BYE line_too_long" and reply.is_closed()
  })
}

test "a line may arrive in slow pieces, and its sender may then be silent again" {
  with_class(() => {
    for piece in ["VAR ", "p "] {
      _ = write_bytes("teacher", piece, 1s)
      wait(50s)
    }

    expect send("teacher", "a\r") == "VAR p a; OK"
    wait(3h)
    expect send("teacher", "UNVAR p") == "UNVAR p; OK"
  })
}

test "a client that stops partway through a line is dropped after a minute, and the line isn't run" {
  with_class(() => {
    name = each("ann", "teacher")
    _ = write_bytes(name, each("DELETE a", "SHOW\nDELETE a"), 1s)
    wait(55s)
    expect receive(name) == ""

    wait(5s)
    expect last_words(name) == "BYE idle"
    expect receive("bo") == ""
  })
}

test "what a stalled student is sent buys them no time, and their prediction goes with them" {
  with_class(() => {
    _ = write_bytes("ann", "SH", 1s)
    wait(30s)
    ask()
    _ = write_bytes("bo", "SUBMIT\nSH", 1s)
    expect receive("teacher") == "COUNT 1/2 1:1"

    wait(31s)
    expect last_words("ann") == "BYE idle"
    expect receive("teacher") == "COUNT 1/1 1:1"

    wait(30s)
    expect last_words("bo") == "BYE idle"
    expect receive("teacher") == "COUNT 0/0"
  })
}

test "counts buy no time for a teacher who stops partway through a line" {
  with_server(() => {
    var teacher = open_question(), student = Wire("JOIN")
    if each(true, false) { expect teacher.listen(1s) == ["COUNT 0/1"] }
    expect Net.write(teacher.socket, "REVE") is :sent
    for second in 1..=62 {
      _ = student.run("RESET; SUBMIT")
      if teacher.listen(1s).has("BYE idle") {
        expect second >= 59
        return
      }
    }

    panic("the teacher is still connected")
  })
}

// ## Clients that don't read

// A teacher's script that sends each student about 50 KB.
const fifty_long_questions = List.filled(50, "ASK {"?".repeat(1000)}; CANCEL").join("; ")

test "a student who stops reading is dropped, and holds nobody up" {
  with_class(() => {
    for _ in 0..25 {
      expect send("teacher", fifty_long_questions).count("OK") == 100
      expect receive("bo").count("CANCELED 0") == 50
    }

    expect send("teacher", "ASK who is left?") == "ASKED who is left?; COUNT 0/1; OK"
    expect receive("ann").ends_with("; BYE too_slow")
  })
}

test "a student who reads a little now and then is dropped at 1 MiB behind too" {
  with_server(() => {
    var teacher = Wire("TEACH {token}"), student = Wire("JOIN")
    for _ in 0..18 { _ = teacher.run(fifty_long_questions) }
    for _ in 0..400 { expect student.next_line(Clock.monotonic() + 1s) is not none }
    expect teacher.run("WHO") == "GUESTS 1; OK"

    for _ in 0..10 { _ = teacher.run(fifty_long_questions) }
    expect teacher.run("WHO") == "GUESTS 0; OK"
  })
}

test "a student who reads nothing for a minute is dropped, even if they aren't far behind" {
  with_class(() => {
    close("bo")

    // This is more than the network holds, and far less than an outbox does.
    for _ in 0..2 { _ = send("teacher", fifty_long_questions) }

    wait(50s)
    expect send("teacher", "ASK who is left?") == "ASKED who is left?; COUNT 0/1; OK"
    wait(15s)
    expect receive("teacher") == "COUNT 0/0"
  })
}

test "a student who floods the server and reads no replies holds nobody up" {
  with_class(() => {
    _ = write_bytes("ann", "SHOW\n".repeat(5000), 0s)
    expect send("teacher", "VAR p a") == "VAR p a; OK"
    expect receive("bo") == "VAR p a"
  })
}

// ## Shutting down

test "a shutdown doesn't wait for idle clients, or for one that was refused and hasn't closed" {
  with_class(() => {
    stranger = net.connect("127.0.0.1", 8090)
    expect Net.write(stranger, "HELLO\n") is :sent
    wait(100ms)

    since = checkpoint()
    send_sigterm()
    expect since.exit_codes() == [0]
    elapsed_ms = checkpoint().at - since.at
    expect elapsed_ms < 1000
    expect last_words("ann") == "BYE shutting_down"
  })
}
