// Named seats, which outlast a connection.
import tasks
import server/scenarios { close, wait, write_bytes }
import /src/main { one_box, token, with_one_box }
import ./clients { Wire, key_in, last_words, receive, send, take_seat, turned_away }

with scenarios

// ## Taking a seat, going away and returning

test "a name has one seat, which only its own key opens" {
  with_one_box(() => {
    reply = send("ann", "JOIN ann")
    (key, other_key) = (key_in(reply, "ann"), take_seat("Ann"))
    expect reply == "SEAT ann {key}; {one_box(1)}; OK" and other_key != key
    expect turned_away("JOIN ann") == "BYE name_taken"
    for wrong in ["ann {other_key}", "ann x", "ann {key[..31]}", "ann {key}0", "zed {key}"] {
      expect turned_away("JOIN {wrong}") == "BYE wrong_key"
    }

    for name in ["a-b", "null"] { expect turned_away("JOIN {name}") == "BYE bad_greeting" }
    for name in ["ann", "Ann", "teacher"] { expect receive(name) == "" }
    expect send("teacher", "WHO") == "STUDENT Ann here - 0/0; STUDENT ann here - 0/0; GUESTS 0; OK"
  })
}

// Ann and a guest submit 7, Bob only draws 8, and they all disconnect. Returns Ann's and Bob's
// keys.
fn guess_and_disconnect() -> (Text, Text) {
  keys = (take_seat("ann"), take_seat("bob"))
  _ = send("guest", "JOIN")
  _ = send("teacher", "ASK q")
  for name in ["ann", "guest"] { _ = send(name, "VALUE a 7; SUBMIT") }
  _ = send("bob", "VALUE a 8")
  expect receive("teacher") == "COUNT 2/3 1:2"

  for name in ["ann", "bob", "guest"] { close(name) }
  expect receive("teacher") == "COUNT 1/1 1:1"
  expect send("teacher", "WHO") == "STUDENT ann away 1 0/0; STUDENT bob away - 0/0; GUESTS 0; OK"
  keys
}

test "a seat keeps its copy and its prediction while it's away" {
  with_one_box(() => {
    (ann, bob) = guess_and_disconnect()
    expect send("bob", "JOIN bob {bob}") == "SEAT bob {bob}; {one_box(8)}; ASKED q; OK"
    expect send("ann", "JOIN ann {ann}") == "SEAT ann {ann}; {one_box(7)}; ASKED q; SUBMITTED; OK"
    expect receive("teacher") == "COUNT 1/2 1:1"
  })
}

test "however a seat's connection ends, half a line changes nothing" {
  with_one_box(() => {
    key = take_seat("ann")
    _ = send("teacher", "ASK q")
    _ = write_bytes("ann", "VALUE a 7\nSUBMIT\nVALUE a 8{" ".repeat(each(0, 1025))}", 1s)
    wait(each(0s, 3h))
    close("ann")
    wait(1s)
    expect send("ann", "JOIN ann {key}") == "SEAT ann {key}; {one_box(7)}; ASKED q; SUBMITTED; OK"
  })
}

// ## Taking over a seat that is still connected

test "a second connection takes a seat over, with its prediction" {
  with_one_box(() => {
    key = take_seat("ann")
    _ = send("teacher", "ASK q")
    _ = send("ann", "VALUE a 7; SUBMIT")
    expect send("phone", "JOIN ann {key}") == "SEAT ann {key}; {one_box(7)}; ASKED q; SUBMITTED; OK"
    expect last_words("ann") == "BYE replaced"

    wait(1s)
    expect receive("teacher") == "COUNT 1/1 1:1"
    expect send("teacher", "WHO") == "STUDENT ann here 1 0/0; GUESTS 0; OK"
    expect send("phone", "MOVE a 1 1") == "MOVE a 1 1; WITHDRAWN; OK"
    expect receive("teacher") == "COUNT 0/1"
  })
}

test "when several connections return to a seat at once, one keeps it and it's counted once" {
  with_one_box(() => {
    key = take_seat("ann")
    _ = send("teacher", "ASK q")
    heard = simulate(only: [], () => {
      tasks.map(["phone", "tablet", "laptop"], name => send(name, "JOIN ann {key}; SUBMIT"))
    })

    expect heard.count(lines => lines.ends_with("; BYE replaced")) == 2
    expect last_words("ann") == "ASKED q; BYE replaced"
    expect receive("teacher") == "COUNT 1/1 1:1"
  })
}

test "an edit that races a takeover is either in the new connection's copy or never run" {
  with_one_box(() => {
    _ = send("teacher", "ASK q")
    key = take_seat("ann")
    (first, second) = simulate(
      only: [],
      () => tasks.all(() => send("ann", "VALUE a 7"), () => send("phone", "JOIN ann {key}")),
    )
    expect first == "BYE replaced" or first == "VALUE a 7; OK; BYE replaced"

    view = "{one_box(if first == "BYE replaced" { 1 } else { 7 })}; ASKED q; OK"
    expect second == "SEAT ann {key}; {view}" and send("phone", "SHOW") == view
  })
}

// ## Scores and recaps

fn recap_of(lines: Str) -> Text { "RECAP {lines.replace("; ", "; RECAP ")}; OK" }

test "a recap has the same lines as SHOW and the reveal did" {
  with_one_box(() => {
    _ = take_seat("ann")
    _ = send("teacher", "ASK q; ANSWER NEW b 2 0 0; ANSWER LINK a next b")
    expect send("ann", "RECAP") == "ASKED q; ERR no_recap"
    _ = send("ann", "NEW mine 2 5 5; LINK a next mine; SUBMIT")
    shown = send("ann", "SHOW")
    _ = send("teacher", "REVEAL; DELETE a")
    revealed = "VERDICT right; REVEALED 2; RENAME mine b; MOVE b 0 0"
    expect receive("ann") == "{revealed}; DELETE a"
    expect send("ann", "RECAP") == recap_of(shown.replace("OK", revealed))
  })
}

test "a seat gets a score and a recap for a question that it left, and not for one that it missed" {
  with_one_box(() => {
    (_, bob) = guess_and_disconnect()
    expect send("teacher", "ANSWER VALUE a 7; REVEAL").contains("; VERDICT idea 1;")
    expect send("teacher", "ASK r; ANSWER VALUE a 9; REVEAL").starts_with("ASKED r; COUNT 0/0; OK")
    expect send("teacher", "WHO") == "STUDENT ann away - 1/1; STUDENT bob away - 0/1; GUESTS 0; OK"
    expect send("bob", "JOIN bob {bob}") == "SEAT bob {bob}; {one_box(9)}; OK"

    recap = recap_of("{one_box(8)}; ASKED q; VERDICT wrong; REVEALED 1; VALUE a 7")
    expect send("bob", "RECAP; RECAP; SHOW") == "{recap}; {recap}; {one_box(9)}; OK"
  })
}

test "a copy that wasn't submitted earns nothing, and a canceled question doesn't count" {
  with_one_box(() => {
    for name in ["ann", "bob"] { _ = take_seat(name) }
    _ = send("teacher", "ASK q")
    _ = send("ann", "SUBMIT")
    _ = send("teacher", "REVEAL; ASK r")
    for name in ["ann", "bob"] {
      expect send(name, "SUBMIT").ends_with("VERDICT right; REVEALED 0; ASKED r; OK")
    }

    _ = send("teacher", "CANCEL")
    _ = take_seat("cy")
    _ = send("guest", "JOIN")
    _ = send("teacher", "ASK s")
    _ = send("ann", "VALUE a 7; SUBMIT")
    expect send("ann", "RECAP") == recap_of("{one_box(1)}; ASKED q; VERDICT right; REVEALED 0")
    for name in ["cy", "guest"] { expect send(name, "RECAP") == "ASKED s; ERR no_recap" }

    seats = "STUDENT ann here 1 1/1; STUDENT bob here - 0/1; STUDENT cy here - 0/0"
    expect send("teacher", "WHO") == "COUNT 1/4 1:1; {seats}; GUESTS 1; OK"
  })
}

test "moving a box after SUBMIT withdraws a right guess, which then earns nothing" {
  with_one_box(() => {
    _ = take_seat("ann")
    _ = send("teacher", "ASK q; ANSWER VALUE a 7")
    _ = send("ann", "VALUE a 7; SUBMIT")
    expect send("ann", "MOVE a 1 0") == "MOVE a 1 0; WITHDRAWN; OK"

    _ = send("teacher", "REVEAL")
    expect receive("ann") == "VERDICT right; REVEALED 1; MOVE a 0 0"
    expect send("teacher", "WHO") == "STUDENT ann here - 0/1; GUESTS 0; OK"
  })
}

// ## DROP, PRUNE and LOCK

test "DROP ends a seat, with its prediction, its score and its key, and frees the name" {
  with_one_box(() => {
    key = take_seat("ann")
    _ = send("teacher", "ASK q")
    _ = send("ann", "SUBMIT")
    _ = send("teacher", "REVEAL; ASK r")
    _ = send("ann", "VALUE a 7; SUBMIT")
    expect send("teacher", "WHO") == "COUNT 1/1 1:1; STUDENT ann here 1 1/1; GUESTS 0; OK"

    expect send("teacher", "DROP ann; DROP ann") == "COUNT 0/0; OK; ERR no_such_student"
    expect last_words("ann") == "BYE dropped"
    expect turned_away("JOIN ann {key}") == "BYE wrong_key"

    reply = send("phone", "JOIN ann; RECAP")
    new_key = key_in(reply, "ann")
    expect reply == "SEAT ann {new_key}; {one_box(1)}; ASKED r; OK; ERR no_recap"
    expect new_key != key and turned_away("JOIN ann {key}") == "BYE wrong_key"
    expect send("teacher", "WHO") == "COUNT 0/1; STUDENT ann here - 0/0; GUESTS 0; OK"
  })
}

test "a student who misses the SEAT line needs a teacher to free the name" {
  with_one_box(() => {
    unread = Wire.connect()
    expect Net.write(unread.socket, "JOIN cy\n") is :sent
    Net.close(unread.socket)
    wait(1s)

    expect turned_away("JOIN cy") == "BYE name_taken"
    expect send("teacher", "DROP cy") == "OK"
    _ = take_seat("cy")
  })
}

test "away seats fill the class until they're pruned, and one can always return" {
  with_one_box(() => {
    _ = send("teacher", "ASK q")
    var keys = List<Text>()
    for number in 1..=500 {
      var student = Wire.connect()
      keys.push(key_in(student.run("JOIN s{number}; VALUE a {number}; SUBMIT"), "s{number}"))
    }

    expect send("teacher", "SHOW").contains("ASKED q; COUNT 500/500 ")
    for greeting in ["JOIN", "JOIN ann"] { expect turned_away(greeting) == "BYE class_full" }
    expect send("s7", "JOIN s7 {keys[6]}").ends_with("{one_box(7)}; ASKED q; SUBMITTED; OK")
    expect send("teacher", "PRUNE; WHO") == "COUNT 1/1 7:1; OK; STUDENT s7 here 7 0/0; GUESTS 0; OK"
    _ = take_seat("ann")
  })
}

test "a locked class takes no new student, but lets seats return and puts nobody out" {
  with_one_box(() => {
    key = take_seat("ann")
    _ = send("guest", "JOIN")
    close("ann")
    expect send("teacher", "LOCK; LOCK") == "OK; OK"
    for greeting in ["JOIN", "JOIN bob", "JOIN ann"] {
      expect turned_away(greeting) == "BYE class_locked"
    }

    expect send("ann", "JOIN ann {key}") == "SEAT ann {key}; {one_box(1)}; OK"
    expect send("assistant", "TEACH {token}") == "{one_box(1)}; OK"
    for line in ["DROP ann", "PRUNE", "LOCK", "UNLOCK"] {
      expect send("guest", line) == "ERR bad_command"
    }

    expect send("guest", "WHO") == "STUDENT ann here - 0/0; GUESTS 1; OK"
    expect send("assistant", "UNLOCK; UNLOCK") == "OK; OK"
    _ = take_seat("bob")
  })
}

test "a guest stays through LOCK and PRUNE, but can't come back to a locked class" {
  with_one_box(() => {
    _ = send("guest", "JOIN")
    _ = send("teacher", "ASK q")
    _ = send("guest", "SUBMIT")
    expect send("teacher", "LOCK; PRUNE") == "COUNT 1/1 1:1; OK; OK"
    expect send("teacher", "IDEA 1; WHO") == "OK; GUESTS 1; OK"

    close("guest")
    expect receive("teacher") == "COUNT 0/0"
    expect turned_away("JOIN") == "BYE class_locked"
  })
}
