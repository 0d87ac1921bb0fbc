// Random lessons, from the lines that clients send to the lines that they get, with no network.
import ./diagram { Diagram }
import ./plain
import ./samples { SmallEdit, edit_of, scribbled, three_boxes }

type Seat = ann | bo | cy

type Step =
  | draw(SmallEdit)
  | ask
  | answer(SmallEdit)
  | end_question(is_revealed: Bool)
  | teacher_shows
  | scribble(Seat, SmallEdit)
  | guess(Seat, SmallEdit)  // An edit, and then SUBMIT.
  | submit(Seat)
  | reset(Seat)
  | show(Seat)
  | rejoin(Seat)

fn line_of(small: SmallEdit) -> Text { protocol.format_events([:change(small.full())]).trim() }

type Lesson { server: State, teacher: Client, students: List<Client> }

fn sign_on(edit server: State, role: Role) -> Client {
  var tx = Tx.for_test()
  server.join(edit tx, role) else panic("the class is full")
}

// Starts with three boxes on the board, and a question open.
fn Lesson.new() -> Lesson {
  var server = State()
  teacher = sign_on(edit server, :teacher)
  students = Seat.all.map(_ => sign_on(edit server, :student))
  var lesson = Lesson { server, teacher, students }
  for line in samples.three_boxes_script.split(';') { lesson.say(teacher, line) }

  lesson.say(teacher, "ASK what next?")
  lesson
}

fn Lesson.say(edit self, client: Client, line: [u8]) {
  var draft = copy @server, tx = Tx.for_test()
  run_line(edit draft, edit tx, client, line) catch refusal {
    return @server.refuse(edit tx, client, refusal)
  }

  @server = draft
}

fn Lesson.play(edit self, step: Step) {
  match step {
    :draw(small) => @say(@teacher, line_of(small))
    :ask => @say(@teacher, "ASK what next?")
    :answer(small) => @say(@teacher, "ANSWER {line_of(small)}")
    :end_question(is_revealed) => @say(@teacher, if is_revealed { "REVEAL" } else { "CANCEL" })
    :teacher_shows => @say(@teacher, "SHOW")
    :scribble(seat, small) => @say(@students[Int(seat)], line_of(small))
    :guess(seat, small) => for line in [line_of(small), "SUBMIT"] {
      @say(@students[Int(seat)], line)
    }
    :submit(seat) => @say(@students[Int(seat)], "SUBMIT")
    :reset(seat) => @say(@students[Int(seat)], "RESET")
    :show(seat) => @say(@students[Int(seat)], "SHOW")
    :rejoin(seat) => {
      var tx = Tx.for_test()
      @server.leave(edit tx, @students[Int(seat)])
      @students[Int(seat)] = sign_on(edit @server, :student)
    }
  }
}

// What a client shows if it follows README.md.
type Screen { drawn: Diagram = Diagram(), count: Text = "" }

fn Screen.follow(edit self, output: Str) {
  for line in output.lines() {
    match line.cut(' ').0 {
      "CLEAR" => @drawn = Diagram()
      "COUNT" => @count = line
      "OK" | "ERR" | "ASKED" | "ANSWER" | "WITHDRAWN" | "VERDICT" | "REVEALED" | "CANCELED" => {}
      else => @drawn.apply(edit_of(line))
    }
  }
}

// What should be true of the class. `answer` is none between questions.
type Model { board: Diagram, answer: Diagram?, copies: List<Diagram>, submitted: Set<Seat> = Set() }

fn model_of(board: Diagram, answer: Diagram?) -> Model {
  Model { board, answer, copies: List.filled(Seat.all.size, board) }
}

fn Model.play(edit self, step: Step) {
  answer = copy @answer else {
    if step is :draw(small) { self = model_of(scribbled(@board, [small]), none) }
    if step is :ask { @answer = @board }
    return
  }

  match step {
    :draw(_) | :ask | :teacher_shows | :show(_) => {}
    :answer(small) => @answer = scribbled(answer, [small])
    :end_question(is_revealed) => self = model_of(if is_revealed { answer } else { @board }, none)
    :scribble(seat, small) => {
      @copies[Int(seat)] = @copies[Int(seat)].after(small.full()) else return
      @submitted.swap_remove(seat)
    }
    :guess(seat, small) => {
      @play(:scribble(seat, small))
      @submitted.add(seat)
    }
    :submit(seat) => @submitted.add(seat)
    :reset(seat) | :rejoin(seat) => {
      @copies[Int(seat)] = @board
      @submitted.swap_remove(seat)
    }
  }
}

// The size of each group of predictions, largest first.
fn Model.group_sizes(self) -> List<Int> {
  var groups = Map<Text, Int>()
  for seat in @submitted { groups.increment(plain.outline(@copies[Int(seat)])) }

  groups.values().sorted().reversed()
}

test "every screen and the teacher's count agree with a plain model" (steps: [Step]) {
  var lesson = Lesson(), model = model_of(three_boxes(), three_boxes())
  var projector = Screen {}, screens = List.filled(Seat.all.size, Screen {})
  for step in steps {
    lesson.play(step)
    model.play(step)
    for at, edit screen in screens {
      screen.follow(lesson.server.take_output(lesson.students[at]).text)
      expect screen.drawn == model.copies[at]
    }

    projector.follow(lesson.server.take_output(lesson.teacher).text)
    expect projector.drawn == model.board
    if model.answer is not none {
      words = projector.count.words().list()
      expect words[1] == "{model.submitted.size}/3"
      expect words[2..].filter_map(idea => idea.cut(':').1?.to_int()) == model.group_sizes()
    }
  }
}

test "until the reveal, Ann gets the same bytes as if there were no answer and no other guesses" (
  steps: [Step],
) {
  var busy = Lesson(), quiet = Lesson()
  for step in steps {
    if step is :end_question(true) { continue }
    is_secret = match step {
      :answer(_) => true
      :scribble(seat, _)
        | :guess(seat, _)
        | :submit(seat)
        | :reset(seat)
        | :show(seat)
        | :rejoin(seat) => seat != :ann
      :draw(_) | :ask | :end_question(_) | :teacher_shows => false
    }

    busy.play(step)
    if not is_secret { quiet.play(step) }
    expect busy.server.take_output(busy.students[0]) == quiet.server.take_output(quiet.students[0])
  }
}

test "any line gets exactly one OK or ERR, which comes last" (line: [u8], is_teacher: Bool) {
  var lesson = Lesson()
  client = if is_teacher { lesson.teacher } else { lesson.students[0] }
  _ = lesson.server.take_output(client)
  lesson.say(client, line)

  lines = lesson.server.take_output(client).text.lines()
  expect lines.find_where(reply => reply == "OK" or reply.starts_with("ERR ")) == lines.size - 1
}
