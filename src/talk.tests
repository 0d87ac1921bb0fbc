// Random lessons, from the lines that clients send to the lines that they get, with no network.
import sim
import ./diagram { Diagram, Name }
import ./messages { Arrival }
import ./model { Desk, Model, Pupil, SmallNumber, Step, StudentStep, TeacherStep }
import ./samples { SmallEdit, edit_of, three_boxes }
import ./state { Role }

fn line_of(small: SmallEdit) -> Text { protocol.format_events([:change(small.full())]).trim() }

// A pupil who is `named` asks for a seat, and keeps its key. `unread` is what their connections
// have been sent.
type Device { client: Client? = none, has_key: Bool = false, unread: Text = "" }

type Lesson { server: State, teachers: List<Client>, named: Set<Pupil>, devices: List<Device> }

// Starts with three boxes on the board, and a question open.
fn Lesson.new(named: Set<Pupil> = Set()) -> Lesson {
  var server = State(1000), tx = Tx.for_test()
  teachers = Desk.all.map(_ => server.join(edit tx, :teacher))
  var lesson = Lesson { server, teachers, named, devices: Pupil.all.map(_ => Device {}) }
  for pupil in Pupil.all { lesson.join(pupil) }
  for line in samples.three_boxes_script.split(';') { lesson.say(teachers[0], line) }

  lesson.say(teachers[0], "ASK what next?")
  lesson
}

fn Lesson.say(edit self, client: Client, line: [u8]) {
  var draft = copy @server, tx = Tx.for_test()
  run_line(edit draft, edit tx, client, line) catch refusal {
    return @server.refuse(edit tx, client, refusal)
  }

  @server = draft
}

fn Lesson.rejoin(edit self, teacher: Client) -> Client {
  var tx = Tx.for_test()
  @server.remove_client(edit tx, teacher)
  @server.join(edit tx, :teacher)
}

fn Lesson.join(edit self, pupil: Pupil) {
  (name, key) = (Name.of(pupil.name) else panic("not a name"), "key_of_{pupil.name}")
  arrival: Arrival = if not @named.has(pupil) {
    @leave(pupil)
    :guest
  } else if @devices[Int(pupil)].has_key {
    :returning(name, key)
  } else {
    :new_seat(name, key)
  }

  var tx = Tx.for_test()
  client = @server.join(edit tx, :student(arrival)) catch farewell {
    @devices[Int(pupil)].has_key = false
    return @devices[Int(pupil)].unread.add(protocol.format_farewell(farewell))
  }

  @collect(pupil)
  @devices[Int(pupil)].client = client
  @devices[Int(pupil)].has_key = true
}

fn Lesson.leave(edit self, pupil: Pupil) {
  var tx = Tx.for_test()
  if @devices[Int(pupil)].client.take() is some(client) { @server.remove_client(edit tx, client) }
}

// A connection that's told goodbye tries some more commands before it ends.
fn Lesson.collect(edit self, pupil: Pupil) {
  client = @devices[Int(pupil)].client else return
  delivery = @server.take_output(client)
  @devices[Int(pupil)].unread.add(delivery.text)
  farewell = delivery.farewell else return
  @devices[Int(pupil)].unread.add(protocol.format_farewell(farewell))

  for line in ["VAR ghost null", "SUBMIT", "oops"] { @say(client, line) }
  expect @server.take_output(client).text == ""
  @leave(pupil)
}

fn Lesson.output_for(edit self, pupil: Pupil) -> Text {
  @collect(pupil)
  replace(edit @devices[Int(pupil)].unread, "")
}

fn Lesson.ann(self) -> Client { @devices[0].client else panic("Ann isn't connected") }

fn Lesson.play(edit self, step: Step) {
  match step {
    :teacher(desk, action) => @play_teacher(desk, action)
    :student(pupil, action) => @play_student(pupil, action)
  }
}

fn Lesson.play_teacher(edit self, desk: Desk, action: TeacherStep) {
  teacher = @teachers[Int(desk)]
  match action {
    :draw(small) => @say(teacher, line_of(small))
    :ask => @say(teacher, "ASK what next?")
    :answer(small) => @say(teacher, "ANSWER {line_of(small)}")
    :show_idea(number) => @say(teacher, "IDEA {number}")
    :end_question(is_revealed) => @say(teacher, if is_revealed { "REVEAL" } else { "CANCEL" })
    :show => @say(teacher, "SHOW")
    :who => @say(teacher, "WHO")
    :drop(pupil) => @say(teacher, "DROP {pupil.name}")
    :prune => @say(teacher, "PRUNE")
    :set_lock(is_locked) => @say(teacher, if is_locked { "LOCK" } else { "UNLOCK" })
    :rejoin => @teachers[Int(desk)] = @rejoin(teacher)
  }
}

fn Lesson.play_student(edit self, pupil: Pupil, action: StudentStep) {
  lines: List<Text> = match action {
    :scribble(small) => [line_of(small)]
    :guess(small) => [line_of(small), "SUBMIT"]
    :submit => ["SUBMIT"]
    :reset => ["RESET"]
    :show => ["SHOW"]
    :recap => ["RECAP"]
    :who => ["WHO"]
    :leave => return @leave(pupil)
    :join => return @join(pupil)
    :rejoin => {
      @leave(pupil)
      return @join(pupil)
    }
  }

  client = @devices[Int(pupil)].client else return
  for line in lines { @say(client, line) }
}

// What a client shows if it follows README.md. `answer` is none between questions, and `ideas` has
// the drawings that came in the latest output. `recap` is where the last one's edits led, before
// and after its verdict.
type Screen {
  drawn: Diagram = Diagram(),
  answer: Diagram? = none,
  ideas: Map<Text, Diagram> = Map(),
  recap: (Diagram, Diagram)? = none,
}

fn is_edit(line: Str) -> Bool { protocol.parse_edit(line.words().list()) is not none }

// Applies the edits that one step sent, and returns the other lines, as the model has them.
fn Screen.follow(edit self, role: Role, output: Str) -> List<Text> {
  lines = output.lines()
  var others = List<Text>()
  for at, line in lines {
    match line.cut(' ') {
      ("CLEAR", none) => {
        self = Screen {}
        others.push(line)
      }
      ("ASKED", _) => {
        @answer = @drawn
        others.push(line)
      }
      ("ANSWER", some(change)) if role is :teacher => {
        edit answer = @answer else panic("no question is open")
        answer.apply(edit_of(change))
      }
      ("IDEA", some(rest)) if role is :teacher => {
        (number, change) = rest.cut(' ')
        @ideas.get_or_insert(number, @drawn).apply(edit_of(change else ""))
      }
      ("RECAP", rest) => if rest == "CLEAR" { others.append(@follow_recap(lines)) }
      (heading, size) if heading == "REVEALED" or heading == "CANCELED" => {
        later = lines[at + 1..]
        expect size?.to_int() == (later.find_where(next => not is_edit(next)) else later.size)
        @answer = none
        others.push(heading)
      }
      else => if is_edit(line) { @drawn.apply(edit_of(line)) } else { others.push(line) }
    }
  }

  others
}

fn Screen.follow_recap(edit self, output: [Str]) -> List<Text> {
  lines = output.filter_map(line => line.strip_prefix("RECAP "))
  verdict = lines.find_where(line => line.starts_with("VERDICT ")) else panic("no verdict")
  var past = Screen {}
  before = past.follow(:student, lines[..verdict].join("\n"))
  guess = copy past.drawn
  after = past.follow(:student, lines[verdict..].join("\n"))
  @recap = (guess, past.drawn)
  (before + after).map(line => "RECAP {line}")
}

// A lesson and its model, side by side.
type Comparison {
  lesson: Lesson,
  expected: Model,
  desks: List<Screen> = Desk.all.map(_ => Screen {}),
  pupils: List<Screen> = Pupil.all.map(_ => Screen {}),
}

fn Comparison.new(named: Set<Pupil>) -> Comparison {
  var both = Comparison { lesson: Lesson(named), expected: Model(three_boxes(), named) }
  for desk in Desk.all { _ = both.teacher_receives(Int(desk)) }
  for pupil in Pupil.all { _ = both.pupil_receives(pupil) }

  both
}

fn Comparison.teacher_receives(edit self, at: Int) -> List<Text> {
  @desks[at].ideas.clear()
  @desks[at].follow(:teacher, @lesson.server.take_output(@lesson.teachers[at]).text)
}

fn Comparison.pupil_receives(edit self, pupil: Pupil) -> List<Text> {
  @pupils[Int(pupil)].recap = none
  @pupils[Int(pupil)].follow(:student, @lesson.output_for(pupil))
}

fn Comparison.play(edit self, step: Step) {
  @lesson.play(step)
  @expected.play(step)
  _ = tasks.sleep(1s)  // Any count is due by then.
  for at, pupil in Pupil.all {
    expect @pupil_receives(pupil) == replace(edit @expected.to_students[at], [])
    if @expected.connected.has(pupil) { expect @pupils[at].drawn == @expected.copies[at] }
    if @pupils[at].recap is some(recap) { expect recap == @expected.recaps[pupil] }
  }

  for at in 0..Desk.all.size {
    expect @teacher_receives(at) == replace(edit @expected.to_teachers[at], [])
    screen = @desks[at]
    expect screen.drawn == @expected.board and screen.answer == @expected.answer

    if step is :teacher(desk, :show_idea(number))
        and Int(desk) == at
        and not @expected.drawings_of(number).is_empty() {
      expect screen.ideas.keys().all(label => label == "{number}")
      expect @expected.drawings_of(number).has(screen.ideas.get("{number}") else screen.drawn)
    } else {
      expect screen.ideas.is_empty()
    }
  }
}

// Compares every score and every recap, including those of seats that are away.
fn Comparison.look_back(edit self) {
  @play(:teacher(:laptop, :who))
  for pupil in Pupil.all {
    for action in [StudentStep.join, :recap, :who] { @play(:student(pupil, action)) }
  }
}

test "every screen, and every line that anyone is sent, agrees with a plain model" (
  named: Set<Pupil>,
  steps: [Step],
) {
  var both = Comparison(named)
  for step in steps { both.play(step) }
  both.look_back()
}

// Random steps seldom get as far as a reveal with several ideas, one of which is right.
test "a question that the whole class answers agrees with the model too" (
  guesses: [[SmallEdit; 2]; 3],
  right: Pupil?,
  second_thoughts: [(Pupil, StudentStep)],
  named: Set<Pupil>,
) {
  var both = Comparison(named)
  for pupil in Pupil.all {
    for small in guesses[Int(pupil)] {
      both.play(:student(pupil, :guess(small)))
      if right == pupil { both.play(:teacher(:laptop, :answer(small))) }
    }
  }

  for (pupil, action) in second_thoughts { both.play(:student(pupil, action)) }
  for number in 1..=4 { both.play(:teacher(:projector, :show_idea(number))) }

  for pupil in Pupil.all { both.play(:student(pupil, :who)) }
  both.play(:teacher(:laptop, :who))
  both.play(:teacher(:laptop, :end_question(true)))
  both.look_back()
}

// If Ann asks who is in class, she does so after every step, and her classmates come and go in both
// lessons. Otherwise even that is a secret.
fn compare_twins(earlier: [Step], steps: [Step], named: Set<Pupil>, asks_who: Bool) {
  var busy = Lesson(named)
  for step in earlier { busy.play(step) }

  // The twins part when there are no secrets yet, though there may be scores and recaps.
  for action in [TeacherStep.end_question(true), :ask] { busy.play_teacher(:laptop, action) }
  var quiet = copy busy
  for step in steps {
    if step is :teacher(_, :end_question(true)) | :student(:ann, :who) { continue }
    is_secret = match step {
      :teacher(_, action) => action is :answer(_) | :show_idea(_)
      :student(_, :leave | :join | :rejoin) if asks_who => false
      :student(pupil, _) => pupil != :ann
    }

    busy.play(step)
    if not is_secret { quiet.play(step) }
    if asks_who {
      busy.play_student(:ann, :who)
      quiet.play_student(:ann, :who)
    }

    expect busy.output_for(:ann) == quiet.output_for(:ann)
  }
}

test "until the reveal, Ann gets the same bytes as if there were no answer and no other guesses" (
  earlier: [Step],
  steps: [Step],
  named: Set<Pupil>,
) {
  compare_twins(earlier, steps, named, asks_who: false)
}

test "she gets the same bytes even if she keeps asking who is in class" (
  earlier: [Step],
  steps: [Step],
  named: Set<Pupil>,
) {
  compare_twins(earlier, steps, named, asks_who: true)
}

test "any line gets exactly one OK or ERR, which comes last" (line: [u8], is_teacher: Bool) {
  var lesson = Lesson()
  client = if is_teacher { lesson.teachers[0] } else { lesson.ann() }
  _ = lesson.server.take_output(client)
  lesson.say(client, line)

  lines = lesson.server.take_output(client).text.lines()
  expect lines.find_where(reply => reply == "OK" or reply.starts_with("ERR ")) == lines.size - 1
}

// Holds one teacher's counts to README.md's rules. A count is none between questions.
type CountWatcher {
  last: Text? = "COUNT 0/3",
  last_at: MonotonicTime,
  behind_since: MonotonicTime? = none,
}

// `before` and `after` are the true counts on each side of the step that sent this output.
fn CountWatcher.check(edit self, output: Str, step: Step?, before: Text?, after: Text?) {
  now = Clock.monotonic()
  for line in output.lines() {
    match line.cut(' ').0 {
      "COUNT" => {
        expect line == (after else before)
        if step is not :teacher(_, _) { expect now - @last_at >= 500ms }
        self = CountWatcher { last: line, last_at: now }
      }
      "VERDICT" | "CANCELED" => expect @last.take() == before
      "OK" | "ERR" => expect @last == after
      else => {}
    }
  }

  // A question's first count comes at once, as does any that a teacher changes, and none comes
  // after its end.
  if before is none or after is none or (step is :teacher(_, _) and after != before) {
    expect @last == after
  }

  @behind_since = if @last == after { none } else { @behind_since else now }
  expect now - (@behind_since else now) < 1s
}

fn true_count(expected: Model) -> Text? { expected.answer.map(_ => expected.count()) }

test "counts are half a second apart, under a second late, and exact whenever it matters" (
  steps: [(Step, SmallNumber)],
  named: Set<Pupil>,
) {
  var both = Comparison(named)
  var watchers = List.filled(2, CountWatcher { last_at: Clock.monotonic() })

  // Each none is a tenth of a second in which nothing happens.
  var timeline = List<Step?>()
  for (step, pause) in steps {
    timeline.push(step)
    timeline.grow_by(pause, none)
  }

  timeline.grow_by(10, none)
  for step in timeline {
    before = true_count(both.expected)
    if step is some(action) {
      both.lesson.play(action)
      both.expected.play(action)
    } else {
      _ = tasks.sleep(100ms)
    }

    for at, edit watcher in watchers {
      output = both.lesson.server.take_output(both.lesson.teachers[at]).text
      watcher.check(output, step, before, true_count(both.expected))
    }
  }
}

test "a teacher who is behind gets only the latest count, and gets it before the question ends" {
  var lesson = Lesson()
  (laptop, projector) = (lesson.teachers[0], lesson.teachers[1])
  _ = lesson.server.take_output(projector)
  for pupil in Pupil.all { lesson.play_student(pupil, :submit) }
  _ = tasks.sleep(1s)

  for line in ["CANCEL", "ASK again"] { lesson.say(laptop, line) }
  for pupil in [Pupil.ann, :bo] { lesson.play_student(pupil, :submit) }
  _ = tasks.sleep(1s)
  expect lesson.server.take_output(projector).text.lines().join("; ")
    == "COUNT 3/3 1:3; CANCELED 0; ASKED again; COUNT 0/3; COUNT 2/3 1:2"
  expect not lesson.server.has_output(projector) and lesson.server.count_due_at(projector) is none
}

// Ann has a copy of her own, and Bo and Cy have submitted theirs. Nothing is waiting to be sent.
fn lesson_with(
  own: [SmallEdit],
  guesses: [List<SmallEdit>],
  answer: [SmallEdit],
  named: Set<Pupil>,
) -> Lesson {
  var lesson = Lesson(named)
  for small in answer { lesson.play_teacher(:laptop, :answer(small)) }
  for small in own { lesson.play_student(:ann, :scribble(small)) }
  for at, pupil in [Pupil.bo, :cy] {
    for small in guesses[at] { lesson.play_student(pupil, :scribble(small)) }
    lesson.play_student(pupil, :submit)
  }

  for client in lesson.teachers { _ = lesson.server.take_output(client) }
  for pupil in Pupil.all { _ = lesson.output_for(pupil) }

  lesson
}

// The memory that's allocated stands in for time, as in classroom.tests. This doesn't use `say`,
// which copies every client's outbox.
fn Lesson.work_of(edit self, line: Str) -> Int {
  var tx = Tx.for_test()
  sim.bytes_allocated(() => {
    run_line(edit @server, edit tx, @ann(), line) catch _ {}
  })
}

test "all that the server does for a student takes the same work, whatever the secrets are" (
  own: [SmallEdit],
  guesses: [List<SmallEdit>; 2],
  answer: [SmallEdit],
  next: SmallEdit,
  named: Set<Pupil>,
) {
  var unanimous = lesson_with(own, List.filled(2, copy own), own, named)
  var divided = lesson_with(own, guesses, answer, named)
  for line in ["SUBMIT", "SHOW", "WHO", line_of(next), "SUBMIT", "SUBMIT", "RESET", "SUBMIT"] {
    expect divided.work_of(line) == unanimous.work_of(line)
  }

  expect sim.bytes_allocated(() => divided.play_student(:ann, :rejoin))
    == sim.bytes_allocated(() => unanimous.play_student(:ann, :rejoin))
}
