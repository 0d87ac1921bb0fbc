// Who is in the class. A guest lasts as long as their connection, and a seat outlasts it.
part of classroom

// A seat that left during the open question is away too, but it has taken part.
type Presence = here | left_during_question | away

// The latest revealed question that a seat took part in, and its copy just before the reveal.
data Recap { question: Question, guess: Frozen<Diagram>, answer: Frozen<Diagram> }

data Seat {
  name: Name,
  key: Text,
  presence: Presence = :here,
  score: Score = Score {},
  recap: Recap? = none,
}

fn Student.is_here(self) -> Bool { (@seat?.presence else :here) == :here }

fn Student.is_named(self, name: Name) -> Bool { @seat is some(seat) and seat.name == name }

fn Student.set_presence(edit self, presence: Presence) {
  seat = @seat else panic("only a seat can be away")
  @seat = Frozen.of(Seat { ..seat.value, presence })
}

// Records the question that's being revealed, for a seat that took part.
fn Student.mark(edit self, question: Question, answer: Frozen<Diagram>, is_right: Bool) {
  seat = @seat else return
  if seat.presence is :away { return }
  score = Score { right: seat.score.right + Int(is_right), asked: seat.score.asked + 1 }
  recap = Recap { question, guess: @diagram, answer }
  @seat = Frozen.of(Seat { ..seat.value, score, recap })
}

// Returns the id of the student whose seat has this name.
fn Classroom.find_seat(self, name: Name) -> Int? {
  for id, student in @students {
    if student.is_named(name) { return id }
  }

  none
}

// Returns the student's id, which is `new_id` unless they're returning. The machine has room for
// `capacity` students.
pub fn Classroom.join(edit self, new_id: Int, arrival: Arrival, capacity: Int) -> Int
    fails Farewell {
  require not @students.has(new_id)
  claim if arrival is :guest {
    succeeds == ((old @students).size < min(500, capacity))
      and if succeeds {
        result == new_id and identical(@students.get(new_id), Student {
          diagram: @board,
          has_submitted: false,
          seat: none,
        })
      }
  }

  claim if succeeds { changes_only(result, old self, self) } else { identical(self, old self) }

  seat: Frozen<Seat>? = match arrival {
    :guest => none
    :new_seat(name, key) => Frozen.of(Seat { name, key })
    :returning(name, key) => return @return_to_seat(name, key)
  }

  if @is_locked { fail Farewell.class_locked }
  if seat is some(wanted) and @find_seat(wanted.name) is not none { fail Farewell.name_taken }
  if @students.size >= min(max_students, capacity) { fail Farewell.class_full }
  @students[new_id] = Student { diagram: @board, seat }
  new_id
}

fn Classroom.return_to_seat(edit self, name: Name, key: Str) -> Int fails Farewell {
  id = @find_seat(name) else fail Farewell.wrong_key
  seat = @students[id].seat else panic("only a seat has a name")
  if not sha256.constant_time_eq(seat.key, key) { fail Farewell.wrong_key }
  @students[id].set_presence(:here)
  id
}

// The reply to a student's JOIN.
pub fn Classroom.welcome(self, id: Int) -> List<Event> {
  student = @students[id]
  view = student_view(student.diagram, @round?.question)
  seat = student.seat else return view
  var events = [Event.seat(seat.name, seat.key)] + view
  if student.has_submitted { events.push(:submitted) }
  events
}

// The student's connection has ended.
pub fn Classroom.leave(edit self, id: Int) {
  claim changes_only(id, old self, self)

  if @students[id].seat is none { return @remove(id) }
  @students[id].set_presence(if @round is none { :away } else { :left_during_question })
}

fn Classroom.remove(edit self, id: Int) {
  claim not @students.has(id), changes_only(id, old self, self)

  @students.swap_remove(id)
  if edit @round is some(round) { round.tally.withdraw(id) }
}

fn Classroom.prune(edit self) {
  for id, student in copy @students {
    if not student.is_here() { @remove(id) }
  }
}

fn Classroom.roll(self) -> Roll {
  var seats = List<Standing>()
  for id, student in @students {
    seat = student.seat else continue
    idea = @round?.tally.predictions.get(id)?.idea
    seats.push(Standing { name: seat.name, is_here: student.is_here(), idea, score: seat.score })
  }

  Roll { guests: @students.size - seats.size, seats }
}
