// The rules of the class: what each command changes, and who is told what. Nothing here waits.
import sha256
import ./correction { correct, edits_between, leads_to }
import ./diagram { Diagram, Edit, Name }
import ./messages {
  Arrival, Count, Event, Farewell, Question, Refusal, Roll, Score, Standing, StudentCommand,
  TeacherCommand,
}
import ./screen { brings }
import ./structure { have_same_structure, is_alike }
import ./tally { Tally }

part seats, secrecy

const max_students = 500
const max_boxes = 200
const max_variables = 100

// The student's copy is the diagram that their client shows. A guest has no seat. A seat is Frozen
// because every command copies the table of students.
data Student { diagram: Frozen<Diagram>, has_submitted: Bool = false, seat: Frozen<Seat>? }

// An open question, and what the students mustn't see yet.
data Round { question: Question, answer: Frozen<Diagram>, tally: Tally = Tally() }

pub type Classroom {
  board: Frozen<Diagram>,
  round: Round? = none,
  students: Map<Int, Student> = Map(),
  is_locked: Bool = false,
}
  // **Mirroring.** Between questions, everyone's copy is the board.
  claim @round is not none or every _, student in @students {
    identical(student.diagram, @board) and not student.has_submitted
  }

  // **Counting.** The tally has the present copy of each student who has submitted, and no other.
  claim if @round is some(round) {
    every id: Int {
      identical(round.tally.predictions.get(id)?.guess, submitted(@students, id))
    }
  }

  // **Seats.** A name has at most one.
  claim every id, one in @students {
    every other_id, other in @students {
      if one.seat is some(seat) and other.is_named(seat.name) { id == other_id }
    }
  }

  // A question opens with exactly the connected seats taking part.
  claim @round is not none
    or every _, student in @students { student.takes_part() == student.is_here() }

  // **Limits.** The numbers here and in `is_within_limits` are README.md's. They don't use the
  // constants above, or a slip in one of those would change the claim too.
  claim @students.size <= 500
  claim is_within_limits(@board)
  claim if @round is some(round) { is_within_limits(round.answer) }
  claim every _, student in @students { is_within_limits(student.diagram) }

spec fn is_within_limits(drawn: Diagram) -> Bool {
  drawn.boxes.size <= 200 and drawn.variables.size <= 100
}

spec fn submitted(students: Map<Int, Student>, id: Int) -> Frozen<Diagram>? {
  student = try students.get(id)
  if student.has_submitted { student.diagram } else { none }
}

pub fn Classroom.new() -> Classroom { Classroom { board: Frozen.of(Diagram()) } }

// The teachers' live count, or none between questions.
pub fn Classroom.count(self) -> Count? {
  claim (result is none) == (@round is none)
  claim if result is some(count) and @round is some(round) {
    count.students
        == @students.values().count(student => student.is_here() or student.has_submitted)
      and every idea: Int {
        (count.ideas.get(idea) else 0)
          == round.tally.predictions.values().count(prediction => prediction.idea == idea)
      }
  }

  ideas = (try @round).tally.counts()
  Count {
    students: @students.count((_, student) => student.is_here() or student.has_submitted),
    ideas,
  }
}

// ## Teachers

pub type StudentNews =
  | nothing
  | same(List<Event>)
  | separate(Map<Int, List<Event>>)
  | dropped(id: Int)

// What comes of a teacher's command. `reply` is for the teacher who sent it.
pub data News {
  to_students: StudentNews = :nothing,
  to_teachers: List<Event> = [],
  reply: List<Event> = [],
}

fn to_everyone(event: Event) -> News { News { to_students: :same([event]), to_teachers: [event] } }

pub fn Classroom.run_teacher(edit self, command: TeacherCommand) -> News fails Refusal {
  // The claims go by command, in the order of the match below. Those for all commands come last.

  // SHOW makes a teacher's screen the same as the board, whatever it was.
  claim if command is :show {
    succeeds
      and identical(self, old self)
      and every shown: Diagram { brings(shown, result.reply, @board) }
  }

  // **Edits.** One is accepted exactly when it should be, and lands where it was meant to.
  claim if command is :change_board(change) {
    succeeds == (old @round is none and allows(old @board, change))
      and if succeeds { leads_to(old @board, [change], @board) }
  }

  // **Questions.** The answer starts as the board, and no work is lost while the question is open.
  claim if command is :ask(question) {
    succeeds == (old @round is none)
      and has_same_board_and_students(old self, self)
      and if succeeds {
        @round is some(round) and round.question == question and identical(round.answer, old @board)
      }
  }

  claim if command is :change_answer(change) {
    has_same_board_and_students(old self, self)
      and identical(@round?.tally, (old @round)?.tally)
      and if old @round is some(round) {
        succeeds == allows(round.answer, change)
          and if succeeds {
            @round is some(now) and leads_to(round.answer, [change], now.answer)
          }
      } else {
        fails
      }
  }

  claim if command is :show_idea(_) { identical(self, old self) }

  claim if command is :reveal_answer and old @round is none { fails }
  claim if command is :reveal_answer and old @round is some(round) {
    succeeds
      and corrects_everyone(old @students, result.to_students, round.answer)
      and names_right_idea(round, result.to_teachers)
      and identical(@board, round.answer)
      and @round is none
  }

  claim if command is :cancel {
    @round is none and identical(@board, old @board) and if old @round is none { fails }
  }

  claim if command is :who {
    succeeds
      and identical(self, old self)
      and result.reply is [:roll(roll)]
      and lists_everyone(roll, @students)
  }

  claim if command is :drop(name) {
    leaves_the_rest_alone(old self, self)
      and if succeeds {
        result.to_students is :dropped(id) and (old @students)[id].is_named(name)
      } else {
        not (old self).has_seat(name)
      }
  }

  claim if command is :prune | :set_lock(_) { leaves_the_rest_alone(old self, self) }

  // **Dropping.** Only DROP and PRUNE put anyone out.
  claim every id: Int {
    @students.has(id)
      == ((old @students).get(id) is some(student) and not puts_out(command, student))
  }

  // **Scores and recaps.** Only a reveal changes them, and no command changes who is connected.
  claim every id, student in @students {
    (old @students).get(id) is some(was)
      and has_same_owner(was, student)
      and student.is_here() == was.is_here()
      and if command is :reveal_answer and old @round is some(round) {
        is_marked(was, student, round)
      } else {
        has_same_record(was, student)
      }
  }

  claim @is_locked == if command is :set_lock(is_locked) { is_locked } else { old @is_locked }

  // **Screens.** What's sent keeps each student's screen the same as the record of their copy, and
  // each teacher's the same as the board.
  claim if succeeds { keeps_screens(old @students, result.to_students, @students) }
  claim if succeeds {
    brings(old @board, result.to_teachers, @board) and brings(@board, result.reply, @board)
  }

  claim if fails { identical(self, old self) }

  match command {
    :show => News { reply: @teacher_view() }
    :change_board(change) => {
      if @round is not none { fail Refusal.question_open }
      @settle_on(edited(@board, change))
      to_everyone(:change(change))
    }
    :ask(question) => {
      if @round is not none { fail Refusal.question_open }
      @round = Round { question, answer: @board }
      to_everyone(:asked(question))
    }
    :change_answer(change) => {
      edit round = @round else fail Refusal.no_question
      round.answer = edited(round.answer, change)
      News { to_teachers: [:answer(change)] }
    }
    :show_idea(number) => {
      round = @round else fail Refusal.no_question
      example = round.tally.example(number) else fail Refusal.no_such_idea
      News { reply: edits_between(@board, example).map(change => Event.idea(number, change)) }
    }
    :reveal_answer => @reveal_answer()
    :cancel => @cancel()
    :who => News { reply: [:roll(@roll(shows_ideas: true))] }
    :drop(name) => {
      id = @find_seat(name) else fail Refusal.no_such_student
      @remove(id)
      News { to_students: :dropped(id) }
    }
    :prune => {
      @prune()
      News {}
    }
    :set_lock(is_locked) => {
      @is_locked = is_locked
      News {}
    }
  }
}

spec fn has_same_board_and_students(before: Classroom, after: Classroom) -> Bool {
  identical(after.board, before.board) and identical(after.students, before.students)
}

// The lesson is as it was, and so is every student who is still in class.
spec fn leaves_the_rest_alone(before: Classroom, after: Classroom) -> Bool {
  has_same_lesson(before, after)
    and every id, student in after.students { identical(before.students.get(id), student) }
}

spec fn keeps_screens(
  before: Map<Int, Student>,
  news: StudentNews,
  after: Map<Int, Student>,
) -> Bool {
  every id, student in before {
    if after.get(id) is some(now) { brings(student.diagram, news.sent_to(id), now.diagram) }
  }
}

spec fn StudentNews.sent_to(self, id: Int) -> [Event] {
  match self {
    :nothing | :dropped(_) => []
    :same(events) => events
    :separate(letters) => letters.get(id) else []
  }
}

fn Classroom.teacher_view(self) -> List<Event> {
  claim every shown: Diagram { brings(shown, result, @board) }

  var events = redraw(@board)
  if @round is some(round) {
    events.push(:asked(round.question))
    for change in edits_between(@board, round.answer) { events.push(:answer(change)) }
  }

  if @count() is some(count) { events.push(:count(count)) }
  events
}

// **Corrections.** Each student is told truly whether they were right, and is sent edits that take
// their own copy exactly to the answer.
spec fn corrects_everyone(students: Map<Int, Student>, news: StudentNews, answer: Diagram) -> Bool {
  news is :separate(letters) and every id, student in students {
    letters.get(id) is some(letter) and is_correction(letter, student.diagram, answer)
  }
}

spec fn is_correction(letter: [Event], guess: Diagram, answer: Diagram) -> Bool {
  letter is [:verdict(is_right), :revealed(edits)]
    and is_right == is_alike(guess, answer)
    and leads_to(guess, edits, answer)
}

// **The right idea.** The teachers are told the idea of exactly those who predicted the answer.
spec fn names_right_idea(round: Round, events: [Event]) -> Bool {
  events is [:right_idea(idea), :revealed(_)] and round.tally.is_idea_of(idea, round.answer)
}

fn correction_for(guess: Diagram, answer: Diagram) -> List<Event> {
  claim is_correction(result, guess, answer), brings(guess, result, answer)

  [:verdict(have_same_structure(guess, answer)), :revealed(correct(guess, answer))]
}

fn Classroom.reveal_answer(edit self) -> News fails Refusal {
  claim if old @round is some(round) {
    succeeds
      and corrects_everyone(old @students, result.to_students, round.answer)
      and names_right_idea(round, result.to_teachers)
      and identical(@board, round.answer)
      and @round is none
  }

  claim every id: Int { @students.has(id) == (old @students).has(id) }
  claim if old @round is some(round) {
    every id, student in @students {
      (old @students).get(id) is some(was)
        and has_same_owner(was, student)
        and student.is_here() == was.is_here()
        and is_marked(was, student, round)
    }
  }

  claim if succeeds { keeps_screens(old @students, result.to_students, @students) }
  claim if succeeds {
    brings(old @board, result.to_teachers, @board) and result.reply.is_empty()
  }

  claim if fails { identical(self, old self) }

  round = copy @round else fail Refusal.no_question
  var corrections = Map<Int, List<Event>>()
  for id, student in @students {
    corrections[id] = correction_for(student.diagram, round.answer)
  }

  right_idea = round.tally.idea_like(round.answer)
  to_teachers: List<Event> = [
    :right_idea(right_idea),
    :revealed(edits_between(@board, round.answer)),
  ]
  mark_all(edit @students, round, right_idea)
  @settle_on(round.answer)
  News { to_students: :separate(corrections), to_teachers }
}

fn cancellation_for(guess: Diagram, board: Diagram) -> List<Event> {
  claim result is [:canceled(edits)] and leads_to(guess, edits, board)
  claim brings(guess, result, board)

  [:canceled(edits_between(guess, board))]
}

fn Classroom.cancel(edit self) -> News fails Refusal {
  claim fails == (old @round is none)
  claim @round is none, identical(@board, old @board)
  claim every id: Int { @students.has(id) == (old @students).has(id) }
  claim every id, student in @students { student.is_settled((old @students)[id], @board) }
  claim if succeeds {
    result.to_students is :separate(letters) and every id, student in old @students {
      identical(letters.get(id), cancellation_for(student.diagram, @board))
    }
  }

  claim if succeeds { keeps_screens(old @students, result.to_students, @students) }
  claim if succeeds {
    brings(old @board, result.to_teachers, @board) and result.reply.is_empty()
  }

  claim if fails { identical(self, old self) }

  if @round is none { fail Refusal.no_question }
  var corrections = Map<Int, List<Event>>()
  for id, student in @students { corrections[id] = cancellation_for(student.diagram, @board) }

  @settle_on(@board)
  News { to_students: :separate(corrections), to_teachers: [:canceled([])] }
}

spec fn Student.is_settled(self, was: Student, board: Frozen<Diagram>) -> Bool {
  identical(@diagram, board)
    and not @has_submitted
    and has_same_owner(was, self)
    and has_same_record(was, self)
    and @is_here() == was.is_here()
    and @takes_part() == was.is_here()
}

// Ends any question, and gives everyone the same diagram.
fn Classroom.settle_on(edit self, board: Frozen<Diagram>) {
  proved require is_within_limits(board)
  claim identical(@board, board), @round is none
  claim every id: Int { @students.has(id) == (old @students).has(id) }
  claim every id, student in @students { student.is_settled((old @students)[id], board) }

  @board = board
  @round = none
  for _, edit student in @students {
    student.diagram = board
    student.has_submitted = false
    if student.seat?.presence == :left_during_question { student.set_presence(:away) }
  }
}

// ## Students

// Returns the reply. A student's command sends nothing to any other student.
pub fn Classroom.run_student(edit self, id: Int, command: StudentCommand) -> List<Event>
    fails Refusal {
  // **Screens.** The reply keeps the student's screen the same as the record of their copy, and
  // SHOW's makes it the same whatever it was.
  claim if succeeds {
    brings((old @students)[id].diagram, result, @students[id].diagram)
  }

  claim if command is :show {
    succeeds and every shown: Diagram { brings(shown, result, @students[id].diagram) }
  }

  claim if fails { identical(self, old self) }

  // **Submitting.** SUBMIT marks the copy as it stands, and any accepted edit or RESET unmarks it.
  spec before = (old @students)[id]
  spec is_open = old @round is not none
  claim match command {
    :show => identical(@students[id], before)
    :who => succeeds
      and identical(self, old self)
      and result is [:roll(roll)]
      and lists_everyone(roll, @students)
      and hides_ideas(roll)
    :recap => identical(@students[id], before)
      and if before.seat?.recap is some(recap) {
        succeeds and repeats(result, recap)
      } else {
        fails :no_recap
      }
    :submit => succeeds == is_open
      and if succeeds {
        @students[id].has_submitted and identical(@students[id].diagram, before.diagram)
      }
    :reset => succeeds == is_open
      and if succeeds {
        not @students[id].has_submitted and identical(@students[id].diagram, @board)
      }
    :change(change) => succeeds == (is_open and allows(before.diagram, change))
      and if succeeds {
        not @students[id].has_submitted
          and leads_to(before.diagram, [change], @students[id].diagram)
      }
  }

  claim changes_only(id, old self, self), identical(@students[id].seat, before.seat)

  student = @students[id]
  match command {
    :show => student_view(student.diagram, @round?.question)
    :who => [:roll(@roll(shows_ideas: false))]
    :recap => (student.seat?.recap else fail Refusal.no_recap).reply()
    :submit => {
      @submit(id)
      []
    }
    :reset | :change(_) if @round is none => fail Refusal.no_question
    :reset => @change_copy(id, @board, edits_between(student.diagram, @board))
    :change(change) => @change_copy(id, edited(student.diagram, change), [change])
  }
}

// **Only the teacher** changes the board, the question or the answer, and nobody changes a
// classmate's copy or withdraws their prediction.
spec fn changes_only(id: Int, before: Classroom, after: Classroom) -> Bool {
  has_same_lesson(before, after) and after.is_locked == before.is_locked and every other: Int {
    other == id or identical(after.students.get(other), before.students.get(other))
  }
}

spec fn has_same_lesson(before: Classroom, after: Classroom) -> Bool {
  identical(after.board, before.board)
    and after.round?.question == before.round?.question
    and identical(after.round?.answer, before.round?.answer)
}

fn student_view(drawn: Diagram, question: Question?) -> List<Event> {
  claim every shown: Diagram { brings(shown, result, drawn) }

  var events = redraw(drawn)
  if question is some(text) { events.push(:asked(text)) }
  events
}

fn Classroom.submit(edit self, id: Int) fails Refusal {
  edit round = @round else fail Refusal.no_question
  edit student = @students[id]
  if student.has_submitted { return }
  student.has_submitted = true
  round.tally.submit(id, student.diagram)
}

// Changing a copy withdraws its prediction, so the teacher never counts a half-made one.
fn Classroom.change_copy(
  edit self,
  id: Int,
  changed: Frozen<Diagram>,
  edits: [Edit],
) -> List<Event> {
  proved require @round is not none, is_within_limits(changed)

  // The reply comes from this student alone, as the proofs in secrecy.stet need to know.
  claim identical(result, (old @students)[id].echo(edits))

  edit student = @students[id]
  reply = student.echo(edits)
  student.diagram = changed
  student.has_submitted = false
  if edit @round is some(round) { round.tally.withdraw(id) }
  reply
}

// The reply to a change in this student's copy.
fn Student.echo(self, edits: [Edit]) -> List<Event> {
  claim every changed: Diagram {
    if leads_to(@diagram, edits, changed) { brings(@diagram, result, changed) }
  }

  proof screen.follows_edits(@diagram, [], @diagram, edits)
  var events = edits.map(change => Event.change(change))
  if @has_submitted { events.push(:withdrawn) }
  events
}

// ## Both

spec fn allows(before: Diagram, change: Edit) -> Bool {
  before.after(change) is some(after) and is_within_limits(after)
}

fn edited(before: Diagram, change: Edit) -> Frozen<Diagram> fails Refusal {
  if before.misfit(change) is some(misfit) { fail Refusal.misfit(misfit) }
  var after = copy before
  after.apply(change)
  if after.boxes.size > max_boxes { fail Refusal.too_many_boxes }
  if after.variables.size > max_variables { fail Refusal.too_many_variables }
  Frozen.of(after)
}

fn redraw(shown: Diagram) -> List<Event> {
  claim every start: Diagram { brings(start, result, shown) } by {
    screen.follows_edits(start, [:clear], Diagram(), edits_between(Diagram(), shown))
  }

  [Event.clear] + edits_between(Diagram(), shown).map(change => Event.change(change))
}
