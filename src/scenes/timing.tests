// When lines are sent: a student's replies are held, and a teacher's counts are spaced out.
import tasks
import server/scenarios { send_sigterm }
import /src/main { ask, open_question, token, with_class, with_server }
import ./clients { Wire, send, take_seat }

with scenarios

// ## Held replies

test "a student's replies are held for 5 ms, and the delays of commands or classmates don't add up" {
  with_server(() => {
    command = each("SUBMIT", "SHOW", "WHO", "VALUE n4 7; SUBMIT", "x".repeat(1024))
    script = List.filled(each(1, 12), command).join("; ")
    var clients: List<Wire> = [open_question()]
    for _ in 0..12 { clients.push(Wire("JOIN")) }

    start = Clock.monotonic()
    tasks.each(edit clients, (at, client) => {
      is_teacher = at == 0
      _ = client.run(if is_teacher { "SHOW" } else { script })
      elapsed = Clock.monotonic() - start
      expect if is_teacher { elapsed < 5ms } else { 5ms <= elapsed <= 50ms }
    })
  })
}

test "a reply that's being held comes before a goodbye" {
  with_class(() => {
    ask()
    expect send("ann", "RESET; SUBMIT; {"x".repeat(1025)}") == "OK; OK; BYE line_too_long"

    (heard, _) = tasks.all(
      () => send("bo", "SUBMIT"),
      () => {
        _ = tasks.sleep(2ms)
        send_sigterm()
      },
    )
    expect heard == "OK; BYE shutting_down"
  })
}

test "a prediction whose OK is still being held at the reveal is counted" {
  with_class(() => {
    ask()
    (student, teacher) = tasks.all(
      () => send("ann", "VAR head b; SUBMIT"),
      () => {
        _ = tasks.sleep(2ms)
        send("teacher", "REVEAL")
      },
    )
    expect student == "VAR head b; OK; OK; VERDICT right; REVEALED 0"
    expect teacher == "COUNT 1/2 1:1; VERDICT idea 1; REVEALED 1; VAR head b; OK"
  })
}

// ## Counts are few

// Repeats a nuisance for three seconds, and then closes any connections that it has left in its
// list. The teacher has to get only a few counts from all that, and this returns the last.
fn last_of_few_counts(edit teacher: Wire, nuisance: fn(edit List<Wire>)) -> Text {
  var connections = List<Wire>()
  end = Clock.monotonic() + 3s
  while tasks.sleep(20ms) is :woke and Clock.monotonic() < end { nuisance(edit connections) }
  connections.clear()

  counts = teacher.listen(1s)
  expect counts.size <= 9
  counts.last() else ""
}

// Opens one more connection, or closes them all if there are already this many.
fn come_and_go(edit connections: List<Wire>, greeting: Str, most: Int) {
  if connections.size < most { connections.push(Wire(greeting)) } else { connections.clear() }
}

test "a student who keeps submitting causes only a few counts, and the last is right" {
  with_server(() => {
    var teacher = open_question(), student = Wire("JOIN")
    last = last_of_few_counts(edit teacher, _ => {
      expect student.run("MOVE n0 1 1; SUBMIT").ends_with("; OK; OK")
    })

    expect last.starts_with("COUNT 1/1 ") and teacher.run("SHOW").ends_with("next?; {last}; OK")
  })
}

test "students who keep joining and leaving cause only a few counts, and the last is right" {
  with_server(() => {
    var teacher = open_question()
    _ = send("ann", "JOIN; SUBMIT")
    expect teacher.listen(1s).last() == "COUNT 1/1 1:1"
    expect last_of_few_counts(edit teacher, guests => come_and_go(edit guests, "JOIN", 6))
      == "COUNT 1/1 1:1"
  })
}

test "a seat that keeps going away and returning causes only a few counts, and the last is right" {
  with_server(() => {
    var teacher = open_question()
    greeting = "JOIN ann {take_seat("ann")}"
    expect teacher.listen(1s) == ["COUNT 0/1"]
    expect last_of_few_counts(edit teacher, devices => come_and_go(edit devices, greeting, 2))
      == "COUNT 0/0"
  })
}

// ## Counts are on time

// Two teachers are connected, and three students have just submitted in quick turns.
fn with_fresh_predictions(scenario: fn(edit Wire, edit Wire)) {
  with_server(() => {
    var teacher = open_question()
    _ = teacher.run("ANSWER VALUE n4 7")
    var students = List.filled_by(3, _ => Wire("JOIN")), silent = Wire("TEACH {token}")
    _ = teacher.run("SHOW")
    for at, value in [7, 7, 8] { _ = students[at].run("VALUE n4 {value}; SUBMIT") }

    scenario(edit teacher, edit silent)
    students.clear()
  })
}

const final_count = "COUNT 3/3 1:2 2:1"

test "every teacher gets the final count before a question ends, and none of its counts after" {
  with_fresh_predictions((teacher, silent) => {
    (script, ending) = each(
      ("REVEAL", "VERDICT idea 1; REVEALED 1; VALUE n4 7; OK"),
      ("CANCEL; ASK again", "CANCELED 0; OK; ASKED again; COUNT 0/3; OK"),
    )
    expect teacher.run(script) == "{final_count}; {ending}"
    expect silent.listen(1s).join("; ") == "{final_count}; {ending.replace("; OK", "")}"
    expect teacher.listen(1s).is_empty()
  })
}

test "every teacher gets the count at once when DROP or PRUNE changes it, and no older one" {
  with_fresh_predictions((teacher, silent) => {
    var ann = Wire("JOIN ann")
    _ = ann.run("SUBMIT")
    Net.close(ann.socket)
    _ = tasks.sleep(10ms)

    expect teacher.run(each("DROP ann", "PRUNE")) == "{final_count}; OK"
    expect silent.listen(10ms) == [final_count]
    expect silent.listen(1s).is_empty() and teacher.listen(1s).is_empty()
  })
}

test "a count that DROP changes is sent even if it's the same as the teachers' last" {
  with_fresh_predictions((teacher, silent) => {
    expect silent.listen(1s) == [final_count] and teacher.listen(10ms) == [final_count]

    _ann = Wire("JOIN ann")
    expect teacher.run("DROP ann") == "{final_count}; OK"
    expect silent.listen(1s) == [final_count]
  })
}

test "a teacher gets the latest count before an ERR, and a silent one gets it within a second" {
  with_fresh_predictions((teacher, silent) => {
    // Half a line doesn't keep the count from its sender.
    expect Net.write(silent.socket, each("", "REVE")) is :sent
    (line, reason) = each(("IDEA 9", "no_such_idea"), ("oops", "bad_command"))
    expect teacher.run(line) == "{final_count}; ERR {reason}"
    expect silent.listen(950ms) == [final_count]
    expect teacher.listen(1s).is_empty()
  })
}

test "a count that's on its way holds back no other line, not even a goodbye" {
  with_fresh_predictions((teacher, silent) => {
    expect teacher.run("ANSWER VALUE n4 8") == "{final_count}; ANSWER VALUE n4 8; OK"
    expect silent.listen(10ms) == ["ANSWER VALUE n4 8"]

    if each(true, false) {
      expect Net.write(silent.socket, "x".repeat(1026)) is :sent
      expect silent.listen(10ms) == ["BYE line_too_long"]
    } else {
      send_sigterm()
      expect silent.listen(10ms) == ["BYE shutting_down"]
    }
  })
}

test "a count isn't held back by a line that has all but its end, even at the limit" {
  with_fresh_predictions((_, silent) => {
    expect Net.write(silent.socket, "x".repeat(1024) + each("", "\r", "x")) is :sent
    expect silent.listen(950ms) == [final_count]
  })
}
