// Who is in the class. A guest lasts as long as their connection, and a seat outlasts it.
part of classroom

// A seat that left during the open question is away too, but it has taken part.
type Presence = here | left_during_question | away

// The latest revealed question that a seat took part in, and its copy just before the reveal.
data Recap { question: Question, guess: Frozen<Diagram>, answer: Frozen<Diagram> }

data Seat {
  name: Name,
  key: Text,
  presence: Presence = :here,
  score: Score = Score {},
  recap: Recap? = none,
}

fn Student.is_here(self) -> Bool { (@seat?.presence else :here) == :here }

spec fn Student.takes_part(self) -> Bool { @seat?.presence != :away }

fn Student.is_named(self, name: Name) -> Bool { @seat is some(seat) and seat.name == name }

fn Student.set_presence(edit self, presence: Presence) {
  seat = @seat else panic("only a seat can be away")
  @seat = Frozen.of(Seat { ..seat.value, presence })
}

// Returns the id of the student whose seat has this name.
fn Classroom.find_seat(self, name: Name) -> Int? {
  claim if result is some(id) { @students[id].is_named(name) } else { not @has_seat(name) }

  for id, student in @students {
    if student.is_named(name) { return id }
  }

  none
}

// ## Coming and going

// Returns the student's id, which is `new_id` unless they're returning. The machine has room for
// `capacity` students.
pub fn Classroom.join(edit self, new_id: Int, arrival: Arrival, capacity: Int) -> Int
    fails Farewell {
  require not @students.has(new_id)

  // **Seats.** A seat's name and key always get it back, as it was, and nothing else does.
  claim if arrival is :returning(name, key) {
    if succeeds {
      (old @students)[result].is_opened_by(name, key)
        and @students[result].is_here()
        and loses_nothing(result, old self, self)
    } else {
      fails :wrong_key and every _, student in @students { not student.is_opened_by(name, key) }
    }
  } else if old @is_locked {
    fails :class_locked
  } else if arrival is :new_seat(name, _) and (old self).has_seat(name) {
    fails :name_taken
  } else if (old @students).size >= min(500, capacity) {
    fails :class_full
  } else {
    succeeds and result == new_id and @students[new_id].is_new(arrival, @board)
  }

  claim if succeeds { changes_only(result, old self, self) } else { identical(self, old self) }

  seat: Frozen<Seat>? = match arrival {
    :guest => none
    :new_seat(name, key) => Frozen.of(Seat { name, key })
    :returning(name, key) => return @return_to_seat(name, key)
  }

  if @is_locked { fail Farewell.class_locked }
  if seat is some(wanted) and @find_seat(wanted.name) is not none { fail Farewell.name_taken }
  if @students.size >= min(max_students, capacity) { fail Farewell.class_full }
  @students[new_id] = Student { diagram: @board, seat }
  new_id
}

spec fn Classroom.has_seat(self, name: Name) -> Bool {
  any _, student in @students { student.is_named(name) }
}

spec fn Student.is_opened_by(self, name: Name, key: Str) -> Bool {
  @seat is some(seat) and seat.name == name and seat.key == key
}

spec fn Student.is_new(self, arrival: Arrival, board: Frozen<Diagram>) -> Bool {
  identical(@diagram, board)
    and not @has_submitted
    and @is_here()
    and if arrival is :new_seat(name, key) {
      @is_opened_by(name, key)
        and @seat?.score == Score { right: 0, asked: 0 }
        and @seat?.recap is none
    } else {
      @seat is none
    }
}

// The student has the same copy, prediction, idea and seat, whether or not they're connected.
spec fn loses_nothing(id: Int, before: Classroom, after: Classroom) -> Bool {
  before.students.get(id) is some(was)
    and after.students.get(id) is some(now)
    and identical(now.diagram, was.diagram)
    and now.has_submitted == was.has_submitted
    and has_same_owner(was, now)
    and has_same_record(was, now)
    and identical(after.round, before.round)
}

spec fn has_same_owner(was: Student, now: Student) -> Bool {
  now.seat?.name == was.seat?.name and now.seat?.key == was.seat?.key
}

spec fn has_same_record(was: Student, now: Student) -> Bool {
  now.seat?.score == was.seat?.score and identical(now.seat?.recap, was.seat?.recap)
}

fn Classroom.return_to_seat(edit self, name: Name, key: Str) -> Int fails Farewell {
  id = @find_seat(name) else fail Farewell.wrong_key
  seat = @students[id].seat else panic("only a seat has a name")
  if not sha256.constant_time_eq(seat.key, key) { fail Farewell.wrong_key }
  @students[id].set_presence(:here)
  id
}

// The reply to a student's JOIN.
pub fn Classroom.welcome(self, id: Int) -> List<Event> {
  // **Screens.** It makes the student's screen the same as their copy, whatever it was.
  claim every shown: Diagram { brings(shown, result, @students[id].diagram) }

  student = @students[id]
  view = student_view(student.diagram, @round?.question)
  seat = student.seat else return view
  prove every shown: Diagram {
    brings(shown, [Event.seat(seat.name, seat.key)] + view, student.diagram)
  } by {
    screen.ignores_seat(shown, seat.name, seat.key, view)
  }

  var events = [Event.seat(seat.name, seat.key)] + view
  if student.has_submitted { events.push(:submitted) }
  events
}

// The student's connection has ended.
pub fn Classroom.leave(edit self, id: Int) {
  claim changes_only(id, old self, self)
  claim if (old @students)[id].seat is none {
    not @students.has(id)
  } else {
    loses_nothing(id, old self, self)
      and not @students[id].is_here()
      and @students[id].takes_part() == (@round is not none)
  }

  if @students[id].seat is none { return @remove(id) }
  @students[id].set_presence(if @round is none { :away } else { :left_during_question })
}

fn Classroom.remove(edit self, id: Int) {
  claim not @students.has(id), changes_only(id, old self, self)

  @students.swap_remove(id)
  if edit @round is some(round) { round.tally.withdraw(id) }
}

// ## For teachers

spec fn puts_out(command: TeacherCommand, student: Student) -> Bool {
  match command {
    :drop(name) => student.seat?.name == name
    :prune => not student.is_here()
    else => false
  }
}

fn Classroom.prune(edit self) {
  claim every id, student in old @students { @students.has(id) == student.is_here() }
  claim leaves_the_rest_alone(old self, self)

  everyone = copy @students
  for id, student in everyone {
    invariant every other, kept in @students {
      identical((old @students).get(other), kept) and (kept.is_here() or _rest.has(other))
    }

    if not student.is_here() { @remove(id) }
  }
}

// ## Who is in class

// Each seat has exactly one line, which is true, and there are no others.
spec fn lists_everyone(roll: Roll, students: Map<Int, Student>) -> Bool {
  roll.guests == students.values().count(student => student.seat is none)
    and (every _, student in students {
      student.seat is none or any line in roll.seats { student.is_described_by(line) }
    })
    and (every line in roll.seats {
      any _, student in students { student.is_described_by(line) }
    })
    and every at, line in roll.seats {
      every earlier in 0..at { roll.seats[earlier].name != line.name }
    }
}

spec fn Student.is_described_by(self, line: Standing) -> Bool {
  @seat is some(seat)
    and line.name == seat.name
    and line.is_here == (seat.presence is :here)
    and line.score == seat.score
}

spec fn hides_ideas(roll: Roll) -> Bool {
  every line in roll.seats { line.idea is none }
}

// Ideas are for teachers alone. They show who agrees with whom, and even a student's own number
// shows whether a classmate had that idea first.
fn Classroom.roll(self, shows_ideas: Bool) -> Roll {
  claim lists_everyone(result, @students), shows_ideas or hides_ideas(result)

  var seats = List<Standing>()
  for id, student in @students {
    invariant shows_ideas or every line in seats { line.idea is none }
    invariant seats.size + _rest.entry_list().count(entry => entry.value.seat is not none)
      == @students.values().count(other => other.seat is not none)
    invariant every other_id, other in @students {
      _rest.has(other_id) or other.seat is none or any line in seats { other.is_described_by(line) }
    }

    invariant every line in seats {
      any other_id, other in @students { not _rest.has(other_id) and other.is_described_by(line) }
    }

    invariant every at, line in seats {
      every earlier in 0..at { seats[earlier].name != line.name }
    }

    seat = student.seat else continue
    idea = if shows_ideas { @round?.tally.predictions.get(id)?.idea } else { none }
    seats.push(Standing { name: seat.name, is_here: student.is_here(), idea, score: seat.score })
  }

  Roll { guests: @students.size - seats.size, seats }
}

// ## Scores and recaps

// Records the question that's being revealed, for each seat that took part.
fn mark_all(edit students: Map<Int, Student>, round: Round, right_idea: Int?) {
  proved require round.tally.is_idea_of(right_idea, round.answer)
  proved require every id: Int {
    identical(round.tally.predictions.get(id)?.guess, submitted(students, id))
  }

  claim students.size == (old students).size
  claim every id: Int { students.has(id) == (old students).has(id) }
  claim every id, student in students {
    is_marked((old students)[id], student, round)
      and changes_only_record((old students)[id], student)
  }

  for id, edit student in students {
    is_right = round.tally.predictions.get(id) is some(prediction) and prediction.idea == right_idea
    student.mark(round, is_right)
  }
}

fn Student.mark(edit self, round: Round, is_right: Bool) {
  proved require is_right == (@has_submitted and is_alike(@diagram, round.answer))
  claim is_marked(old self, self, round), changes_only_record(old self, self)

  seat = @seat else return
  if seat.presence is :away { return }
  score = Score { right: seat.score.right + Int(is_right), asked: seat.score.asked + 1 }
  recap = Recap { question: round.question, guess: @diagram, answer: round.answer }
  @seat = Frozen.of(Seat { ..seat.value, score, recap })
}

spec fn changes_only_record(was: Student, now: Student) -> Bool {
  identical(now.diagram, was.diagram)
    and now.has_submitted == was.has_submitted
    and has_same_owner(was, now)
    and now.is_here() == was.is_here()
}

// A seat that took part was asked once more, and was right if it submitted the answer's structure.
spec fn is_marked(was: Student, now: Student, round: Round) -> Bool {
  if was.seat is some(before) and was.takes_part() {
    is_right = was.has_submitted and is_alike(was.diagram, round.answer)
    now.seat is some(after)
      and after.score.asked == before.score.asked + 1
      and after.score.right == before.score.right + Int(is_right)
      and identical(after.recap, Recap {
        question: round.question,
        guess: was.diagram,
        answer: round.answer,
      })
  } else {
    has_same_record(was, now)
  }
}

// A recap draws the student's copy as it was, and then has its true verdict and correction.
spec fn repeats(reply: [Event], recap: Recap) -> Bool {
  reply is [:recap(events)]
    and events.size >= 2
    and brings(Diagram(), events[..events.size - 2], recap.guess)
    and is_correction(events[events.size - 2..], recap.guess, recap.answer)
}

fn Recap.reply(self) -> List<Event> {
  claim repeats(result, self)

  [:recap(student_view(@guess, @question) + correction_for(@guess, @answer))]
}
