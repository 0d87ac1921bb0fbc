// Mirroring the board, and teaching a question from ASK to its end.
import tasks
import server/scenarios { close }
import /src/main { ask, token, with_class, with_one_box }
import ./clients { receive, send, take_seat }

with scenarios

// ## The board

test "the teacher's edits are mirrored to everyone, and a refused one to nobody" {
  with_class(() => {
    expect send("teacher", "VAR p b; NEW a 5 0 0; oops; DELETE b")
      == "VAR p b; OK; ERR name_taken; ERR bad_command; DELETE b; OK"
    expect receive("ann") == "VAR p b; DELETE b"
    expect receive("bo") == "VAR p b; DELETE b"
    expect send("bo", "SHOW") == "CLEAR; NEW a 1 0 0; VAR head a; VAR p null; OK"
  })
}

test "a student can't change the board" {
  with_class(() => {
    expect send("ann", "DELETE a; TEACH {token}") == "ERR no_question; ERR bad_command"
    expect receive("teacher") == "" and receive("bo") == ""
  })
}

test "when two teachers edit at once, everyone hears it in the same order" {
  with_class(() => {
    _ = send("assistant", "TEACH {token}")
    simulate(only: [], () => {
      _ = tasks.map(["teacher", "assistant"], name => send(name, "VALUE a {name}; VALUE b {name}"))
    })

    heard = receive("ann")
    expect heard.count("VALUE") == 4 and receive("bo") == heard

    last_value =
      heard.split(';').list().last_where(line => line.contains("VALUE a"))?.words().last()
    expect send("bo", "SHOW").contains("NEW a {last_value else "?"} 0 0")
  })
}

// ## Names, values and numbers

test "direction marks and line separators are refused in a value or a question" {
  with_one_box(() => {
    for mark in ["\u{200f}", "\u{202e}", "\u{2028}", "\u{2029}"] {
      expect send("teacher", "VALUE a x{mark}y; ASK x{mark}y") == "ERR bad_command; ERR bad_command"
    }
  })
}

test "a no-break space or a joiner is kept in a value or a question" {
  word = each("x\u{a0}y", "x\u{200d}y")
  with_one_box(() => {
    expect send("teacher", "VALUE a {word}; ASK {word}")
      == "VALUE a {word}; OK; ASKED {word}; COUNT 0/0; OK"
  })
}

test "a value's limit is in bytes" {
  with_one_box(() => {
    longest = "VALUE a {"é".repeat(32)}"
    expect send("teacher", "{longest}; {longest}é") == "{longest}; OK; ERR bad_command"
  })
}

test "a place is echoed in its plain form, and has to fit in 32 bits" {
  with_one_box(() => {
    expect send("teacher", "MOVE a 007 -0; MOVE a +5 0; MOVE a -2147483649 0")
      == "MOVE a 7 0; OK; MOVE a 5 0; OK; ERR bad_command"
  })
}

test "a box's name is taken even for itself, but not for a variable or in another case" {
  with_one_box(() => {
    expect send("teacher", "RENAME a a; VAR a a; NEW A 1 0 0")
      == "ERR name_taken; VAR a a; OK; NEW A 1 0 0; OK"
  })
}

// ## A question

test "guesses and the answer stay private, and then each student gets their own correction" {
  with_class(() => {
    ask()
    expect send("ann", "DELETE a; VAR p b") == "DELETE a; OK; VAR p b; OK"
    expect send("ann", "REVEAL; ANSWER DELETE b") == "ERR bad_command; ERR bad_command"
    expect receive("bo") == ""

    unchanged =
      "CLEAR; NEW a 1 0 0; NEW b 2 1 0; LINK a next b; VAR head a; ASKED head = head.next; OK"
    expect send("bo", "SHOW") == unchanged and send("late", "JOIN") == unchanged
    expect receive("teacher") == "COUNT 0/3"

    expect send("teacher", "REVEAL") == "VERDICT no_idea; REVEALED 1; VAR head b; OK"
    expect receive("ann")
      == "VERDICT wrong; REVEALED 4; UNVAR p; NEW a 1 0 0; LINK a next b; VAR head b"
    for student in ["bo", "late"] {
      expect receive(student) == "VERDICT wrong; REVEALED 1; VAR head b"
    }

    expect send("ann", "DELETE a") == "ERR no_question"
  })
}

test "the teacher has a live count of each idea, and can look at one" {
  with_class(() => {
    ask()
    expect send("ann", "VAR head null; SUBMIT; SUBMIT") == "VAR head null; OK; OK; OK"
    expect receive("teacher") == "COUNT 1/2 1:1"
    _ = send("bo", "VAR head b; SUBMIT")
    expect receive("teacher") == "COUNT 2/2 1:1 2:1"
    _ = send("cy", "JOIN")
    expect receive("teacher") == "COUNT 2/3 1:1 2:1"
    _ = send("cy", "NEW mine 2 7 7; VAR head mine; SUBMIT")
    expect receive("teacher") == "COUNT 3/3 2:2 1:1"
    expect send("teacher", "IDEA 1; IDEA 3") == "IDEA 1 VAR head null; OK; ERR no_such_idea"

    expect send("ann", "IDEA 2; DELETE z; VAR head a")
      == "ERR bad_command; ERR no_such_box; VAR head a; WITHDRAWN; OK"
    expect receive("teacher") == "COUNT 2/3 2:2"
    close("bo")
    expect receive("teacher") == "COUNT 1/2 2:1"
    expect receive("ann") == "" and receive("cy") == ""

    expect send("teacher", "REVEAL") == "VERDICT idea 2; REVEALED 1; VAR head b; OK"
    expect receive("cy")
      == "VERDICT right; REVEALED 4; DELETE b; RENAME mine b; MOVE b 1 0; LINK a next b"
  })
}

test "RESET and CANCEL take a copy back to the board, and the answer is never shown" {
  with_class(() => {
    ask()
    expect send("ann", "VALUE a 7; RESET; UNVAR head")
      == "VALUE a 7; OK; VALUE a 1; OK; UNVAR head; OK"
    expect send("teacher", "CANCEL") == "CANCELED 0; OK"
    expect receive("ann") == "CANCELED 1; VAR head a" and receive("bo") == "CANCELED 0"
  })
}

test "an edit that's meant for the answer never lands on the board" {
  with_class(() => {
    expect send("teacher", "AKS oops; ANSWER DELETE a; REVEAL; CANCEL")
      == "ERR bad_command; ERR no_question; ERR no_question; ERR no_question"
    ask()
    expect send("teacher", "DELETE a; ASK again") == "ERR question_open; ERR question_open"
    expect receive("ann") == ""
  })
}

// ## Verdicts

test "the verdict names the right idea, though it's neither the first, the last nor the most popular" {
  with_class(() => {
    ask()
    for student in ["ann", "bo"] { _ = send(student, "VAR head null; SUBMIT") }
    _ = send("cy", "JOIN; VAR head b; SUBMIT")
    _ = send("di", "JOIN; SUBMIT")
    expect receive("teacher").ends_with("COUNT 4/4 1:2 2:1 3:1")
    expect send("teacher", "REVEAL") == "VERDICT idea 2; REVEALED 1; VAR head b; OK"
  })
}

test "a right guess that was withdrawn is right for its student, but isn't an idea" {
  with_class(() => {
    ask()
    _ = send("ann", "VAR head b; SUBMIT; MOVE a 0 0")
    _ = send("bo", "SUBMIT")
    expect receive("teacher").ends_with("COUNT 1/2 2:1")
    expect send("teacher", "REVEAL") == "VERDICT no_idea; REVEALED 1; VAR head b; OK"
    expect receive("ann") == "VERDICT right; REVEALED 0"
  })
}

// ## Several teachers

test "a teacher who reconnects finds the question and its answer" {
  with_class(() => {
    ask()
    close("teacher")
    expect send("teacher", "TEACH {token}")
      .ends_with("VAR head a; ASKED head = head.next; ANSWER VAR head b; COUNT 0/2; OK")
  })
}

test "a second teacher hears all that's meant for teachers, and none of the first one's replies" {
  with_class(() => {
    _ = send("projector", "TEACH {token}")
    _ = send("teacher", "VAR p b; SHOW; oops; ASK next?; ANSWER VAR head b")
    expect receive("projector") == "VAR p b; ASKED next?; COUNT 0/2; ANSWER VAR head b"

    _ = send("ann", "VAR head b; SUBMIT")
    expect send("teacher", "IDEA 1") == "COUNT 1/2 1:1; IDEA 1 VAR head b; OK"
    expect receive("projector") == "COUNT 1/2 1:1"

    _ = send("teacher", "REVEAL")
    expect receive("projector") == "VERDICT idea 1; REVEALED 1; VAR head b"

    _ = send("projector", "ASK again?; CANCEL")
    expect receive("teacher") == "ASKED again?; COUNT 0/2; CANCELED 0"
  })
}

// ## Races

test "students who submit at once are each counted once" {
  with_class(() => {
    ask()
    simulate(only: [], () => {
      _ = tasks.map(["ann", "bo"], name => send(name, "NEW {name} 2 0 0; VAR head {name}; SUBMIT"))
    })

    expect receive("teacher").ends_with("COUNT 2/2 1:2")
  })
}

test "an edit that races the reveal is either corrected or refused" {
  with_class(() => {
    ask()
    (heard, _) = simulate(
      only: [],
      () => tasks.all(() => send("ann", "VALUE b 7"), () => send("teacher", "REVEAL")),
    )
    expect heard == "VALUE b 7; OK; VERDICT wrong; REVEALED 2; VALUE b 2; VAR head b"
      or heard == "VERDICT wrong; REVEALED 1; VAR head b; ERR no_question"
  })
}

test "a late guess, and a second teacher's late REVEAL, apply to the next question" {
  with_one_box(() => {
    _ = send("assistant", "TEACH {token}")
    _ = take_seat("ann")
    _ = send("teacher", "ASK q; REVEAL; ASK r; ANSWER VALUE a 7")
    expect send("ann", "VALUE a 7; SUBMIT")
      == "ASKED q; VERDICT right; REVEALED 0; ASKED r; VALUE a 7; OK; OK"
    expect send("assistant", "REVEAL")
      .ends_with("; COUNT 1/1 1:1; VERDICT idea 1; REVEALED 1; VALUE a 7; OK")
    expect send("assistant", "WHO; IDEA 1")
      == "STUDENT ann here - 1/2; GUESTS 0; OK; ERR no_question"
  })
}
