// Asking who is in class.
import tasks
import server/scenarios { close, wait }
import /src/main { one_box, with_one_box }
import ./clients { Wire, receive, send, take_seat }

with scenarios

test "a seat, a guest and a teacher get the same list, and nobody else is sent anything" {
  with_one_box(() => {
    for name in ["bob", "ann", "Zed"] { _ = take_seat(name) }
    _ = send("guest", "JOIN")
    seats = "STUDENT Zed here - 0/0; STUDENT ann here - 0/0; STUDENT bob here - 0/0"
    for asker in ["ann", "guest", "teacher"] {
      expect send(asker, "WHO") == "{seats}; GUESTS 1; OK"
      for name in ["bob", "ann", "Zed", "guest", "teacher"] { expect receive(name) == "" }
    }
  })
}

test "a guest who asks is one of the guests" {
  with_one_box(() => {
    for name in ["one", "other"] { _ = send(name, "JOIN") }
    for name in ["one", "other"] { expect send(name, "WHO") == "GUESTS 2; OK" }
  })
}

test "a student sees the scores after a reveal, and who has been dropped or has got back in" {
  with_one_box(() => {
    for name in ["ann", "bob"] { _ = take_seat(name) }
    key = take_seat("cy")
    _ = send("teacher", "ASK q; ANSWER VALUE a 7")
    _ = send("ann", "VALUE a 7; SUBMIT")
    _ = send("bob", "VALUE a 8; SUBMIT")
    close("cy")
    wait(1s)
    _ = send("teacher", "REVEAL")
    expect receive("bob") == "VERDICT wrong; REVEALED 1; VALUE a 7"
    expect send("bob", "WHO")
      == "STUDENT ann here - 1/1; STUDENT bob here - 0/1; STUDENT cy away - 0/1; GUESTS 0; OK"
    expect send("bob", "SHOW") == "{one_box(7)}; OK"

    expect send("teacher", "LOCK; DROP ann") == "OK; OK"
    _ = send("cy", "JOIN cy {key}")
    expect send("cy", "WHO") == "STUDENT bob here - 0/1; STUDENT cy here - 0/1; GUESTS 0; OK"
  })
}

test "a student's WHO has to be exact, and the other commands about seats are still a teacher's" {
  with_one_box(() => {
    _ = take_seat("ann")
    for line in ["WHO ann", "who", "DROP ann", "PRUNE", "LOCK", "UNLOCK"] {
      expect send("ann", line) == "ERR bad_command"
    }

    expect send("ann", "WHO") == "STUDENT ann here - 0/0; GUESTS 0; OK"
  })
}

test "during a question, a student's list has nobody's idea, and asking withdraws nothing" {
  with_one_box(() => {
    for name in ["ann", "bob", "cy"] { _ = take_seat(name) }
    _ = send("guest", "JOIN")
    _ = send("teacher", "ASK q; ANSWER VALUE a 7")
    _ = send("bob", "VALUE a 7; SUBMIT")
    (value, idea, ideas) = each((7, 1, "1:2"), (8, 2, "1:1 2:1"))
    _ = send("ann", "VALUE a {value}; SUBMIT")
    close("bob")
    expect receive("teacher") == "COUNT 2/4 {ideas}"

    list = "STUDENT ann here - 0/0; STUDENT bob away - 0/0; STUDENT cy here - 0/0; GUESTS 1; OK"
    for name in ["cy", "guest"] { expect receive(name) == "ASKED q" }
    heard = simulate(only: [], () => tasks.map(["ann", "cy", "guest"], name => send(name, "WHO")))
    expect heard == List<Text>.filled(3, list) and receive("teacher") == ""
    expect send("teacher", "WHO")
      == "STUDENT ann here {idea} 0/0; STUDENT bob away 1 0/0; STUDENT cy here - 0/0; GUESTS 1; OK"
  })
}

test "twenty WHOs at once each get the whole of the longest list" {
  with_one_box(() => {
    names = List.filled_by(500, at => "s{at + 1}")
    for name in names {
      if name == "s7" { _ = take_seat(name) } else { _ = Wire("JOIN {name}") }
    }

    wait(1s)
    lines = names.sorted().map(name => {
      "STUDENT {name} {if name == "s7" { "here" } else { "away" }} - 0/0"
    })

    list = "{lines.join("; ")}; GUESTS 0; OK"
    expect list.starts_with("STUDENT s1 away - 0/0; STUDENT s10 away - 0/0; STUDENT s100 away")
    expect send("s7", List.filled(20, "WHO").join("; ")) == List.filled(20, list).join("; ")
  })
}
