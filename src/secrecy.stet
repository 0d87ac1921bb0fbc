// **Secrecy.** Until the reveal, nothing that a student is told depends on the answer or on a
// classmate's guess.
//
// Each function here makes the same call in two classrooms that look the same to one student, and
// claims that the student is told the same in both, and that they still look the same. So it holds
// for any series of calls. Nothing runs these functions. They're only here to be proved.
part of classroom

// The rooms may differ in the answer, the tally, and everything about the other students.
spec fn look_the_same(a: Classroom, b: Classroom, viewer: Int) -> Bool {
  identical(a.board, b.board)
    and a.round?.question == b.round?.question
    and a.students.has(viewer)
    and identical(a.students.get(viewer), b.students.get(viewer))
}

type Reply = accepted(List<Event>) | refused(Refusal)

fn Classroom.reply_to(edit self, id: Int, command: StudentCommand) -> Reply {
  :accepted(@run_student(id, command) catch refusal { return :refused(refusal) })
}

// Returns what one student is sent because of a teacher's command.
fn Classroom.overhear(edit self, viewer: Int, command: TeacherCommand) -> List<Event> {
  news = @run_teacher(command) catch _ { return [] }
  match news.to_students {
    :nothing | :dropped(_) => []
    :same(events) => events
    :separate(letters) => letters.get(viewer) else []
  }
}

pub fn own_command_shows_nothing(
  take a: Classroom,
  take b: Classroom,
  viewer: Int,
  command: StudentCommand,
) -> ProofOnly<Bool> fails nothing {
  proved require look_the_same(a, b, viewer), command is not :who  // See who_shows_nothing.
  claim result

  (in_a, in_b) = (a.reply_to(viewer, command), b.reply_to(viewer, command))
  proof_only(identical(in_a, in_b) and look_the_same(a, b, viewer))
}

pub fn teacher_shows_nothing(
  take a: Classroom,
  take b: Classroom,
  viewer: Int,
  command: TeacherCommand,
) -> ProofOnly<Bool> fails nothing {
  proved require look_the_same(a, b, viewer), command is not :reveal_answer
  claim result by { cases command }  // One search over all of the commands is slow.

  (in_a, in_b) = (a.overhear(viewer, command), b.overhear(viewer, command))
  is_out_of_both =
    command is :drop(_) | :prune and not a.students.has(viewer) and not b.students.has(viewer)
  proof_only(identical(in_a, in_b) and (is_out_of_both or look_the_same(a, b, viewer)))
}

pub fn welcome_shows_nothing(a: Classroom, b: Classroom, viewer: Int) -> ProofOnly<Bool>
    fails nothing {
  proved require look_the_same(a, b, viewer)
  claim result

  (in_a, in_b) = (a.welcome(viewer), b.welcome(viewer))
  proof_only(identical(in_a, in_b))
}

pub fn going_away_shows_nothing(
  take a: Classroom,
  take b: Classroom,
  viewer: Int,
) -> ProofOnly<Bool> fails nothing {
  proved require look_the_same(a, b, viewer), a.students[viewer].seat is not none
  claim result

  a.leave(viewer)
  b.leave(viewer)
  proof_only(look_the_same(a, b, viewer))
}

pub fn returning_shows_nothing(
  take a: Classroom,
  take b: Classroom,
  viewer: Int,
  new_id: Int,
  capacity: Int,
) -> ProofOnly<Bool> fails Farewell {
  proved require look_the_same(a, b, viewer)
  claim succeeds and result

  seat = copy a.students[viewer].seat else return proof_only(true)
  arrival = Arrival.returning(seat.name, seat.key)
  (in_a, in_b) = (a.join(new_id, arrival, capacity), b.join(new_id, arrival, capacity))
  proof_only(in_a == viewer and in_b == viewer and look_the_same(a, b, viewer))
}

// The rest may happen in just one of the rooms, so they have to leave no trace at all.

pub fn answer_leaves_no_trace(take room: Classroom, viewer: Int, change: Edit) -> ProofOnly<Bool>
    fails nothing {
  proved require room.students.has(viewer)
  claim result

  heard = room.overhear(viewer, :change_answer(change))
  proof_only(heard.is_empty() and look_the_same(old room, room, viewer))
}

type ClassmateAction = join(arrival: Arrival, capacity: Int) | leave | run(StudentCommand)

pub fn classmate_leaves_no_trace(
  take room: Classroom,
  viewer: Int,
  classmate: Int,
  action: ClassmateAction,
) -> ProofOnly<Bool> fails nothing {
  proved require room.students.has(viewer), classmate != viewer
  proved require if action is :join(:returning(name, key), _) {
    not room.students[viewer].is_opened_by(name, key)
  }

  claim result

  match action {
    :join(arrival, capacity) => _ = room.join(classmate, arrival, capacity) catch _ {}
    :leave => room.leave(classmate)
    :run(command) => _ = room.reply_to(classmate, command)
  }

  proof_only(look_the_same(old room, room, viewer))
}

// ## Who is in class
//
// WHO is meant to show the attendance, so it can only be the same in rooms that share that.
// who_shows_nothing claims that it shows no more, and the rest that no secret affects attendance.

// The rooms may differ in the answer, the tally, and everyone's copy and whether it's submitted.
spec fn have_same_attendance(a: Classroom, b: Classroom) -> Bool {
  a.is_locked == b.is_locked and every id: Int {
    if a.students.get(id) is some(one) {
      b.students.get(id) is some(other)
        and has_same_owner(one, other)
        and one.is_here() == other.is_here()
        and one.seat?.score == other.seat?.score
    } else {
      not b.students.has(id)
    }
  }
}

// The lines are sorted by name when they're printed.
spec fn have_same_lines(a: Roll, b: Roll) -> Bool {
  a.guests == b.guests
    and (every line in a.seats { b.seats.has(line) })
    and every line in b.seats { a.seats.has(line) }
}

proof fn has_no_more_students(a: Classroom, b: Classroom) {
  require have_same_attendance(a, b)
  claim a.students.size <= b.students.size
  claim a.students.values().count(student => student.seat is none)
    <= b.students.values().count(student => student.seat is none)

  pigeonhole(a.students.keys(), id => id, b.students.keys())
  guests = a.students.entry_list().filter(entry => entry.value.seat is none)
  others = b.students.entry_list().filter(entry => entry.value.seat is none)
  prove guests.all_distinct(entry => entry.key)
  prove every guest in guests {
    any other in others { other.key == guest.key }
  }

  pigeonhole(guests, entry => entry.key, others.map(entry => entry.key))
}

proof fn has_no_other_line(a: Classroom, b: Classroom, one: Roll, other: Roll) {
  require have_same_attendance(a, b), hides_ideas(one), hides_ideas(other)
  require lists_everyone(one, a.students), lists_everyone(other, b.students)
  claim every line in one.seats { other.seats.has(line) }

  prove every line in one.seats {
    any _, student in b.students { student.is_described_by(line) }
  }
}

pub fn who_shows_nothing(take a: Classroom, take b: Classroom, viewer: Int) -> ProofOnly<Bool>
    fails nothing {
  proved require have_same_attendance(a, b)
  claim result

  proof has_no_more_students(a, b)
  proof has_no_more_students(b, a)
  :accepted([:roll(one)]) = a.reply_to(viewer, :who) else return proof_only(false)
  :accepted([:roll(other)]) = b.reply_to(viewer, :who) else return proof_only(false)
  proof has_no_other_line(a, b, one, other)
  proof has_no_other_line(b, a, other, one)
  proof_only(have_same_lines(one, other))
}

// These may happen in just one of the rooms.
pub fn secrets_leave_attendance_alone(
  take room: Classroom,
  student: Int,
  command: StudentCommand,
  change: Edit,
) -> ProofOnly<Bool> fails nothing {
  claim result

  spec before = room
  _ = room.reply_to(student, command)
  spec between = room
  _ = room.overhear(student, :change_answer(change))
  proof_only(have_same_attendance(before, between) and have_same_attendance(between, room))
}

pub fn teacher_keeps_attendance_the_same(
  take a: Classroom,
  take b: Classroom,
  command: TeacherCommand,
) -> ProofOnly<Bool> fails nothing {
  proved require have_same_attendance(a, b), command is not :reveal_answer
  claim result

  _ = a.run_teacher(command) catch _ {}
  _ = b.run_teacher(command) catch _ {}
  proof_only(have_same_attendance(a, b))
}

pub fn joining_keeps_attendance_the_same(
  take a: Classroom,
  take b: Classroom,
  new_id: Int,
  arrival: Arrival,
  capacity: Int,
) -> ProofOnly<Bool> fails nothing {
  proved require have_same_attendance(a, b)
  claim result

  proof has_no_more_students(a, b)
  proof has_no_more_students(b, a)
  _ = a.join(new_id, arrival, capacity) catch _ {}
  _ = b.join(new_id, arrival, capacity) catch _ {}
  proof_only(have_same_attendance(a, b))
}

pub fn leaving_keeps_attendance_the_same(
  take a: Classroom,
  take b: Classroom,
  id: Int,
) -> ProofOnly<Bool> fails nothing {
  proved require have_same_attendance(a, b)
  claim result

  a.leave(id)
  b.leave(id)
  proof_only(have_same_attendance(a, b))
}
