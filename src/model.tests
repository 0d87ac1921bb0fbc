// A slow and obvious model of a lesson, from README.md and NOTES.md. Of the server's code, it only
// uses Diagram.apply.
import ./diagram { Diagram, Edit, Name }
import ./plain
import ./samples { SmallEdit }

pub type Pupil = ann | bo | cy
pub type Desk = laptop | projector  // The teacher's two connections.
pub type SmallNumber = Int where 0 <= it <= 4

pub type TeacherStep =
  | draw(SmallEdit)
  | ask
  | answer(SmallEdit)
  | show_idea(SmallNumber)
  | end_question(is_revealed: Bool)
  | show
  | rejoin
  | who
  | drop(Pupil)
  | prune
  | set_lock(is_locked: Bool)

pub type StudentStep =
  | scribble(SmallEdit)
  | guess(SmallEdit)  // An edit, and then SUBMIT.
  | submit
  | reset
  | show
  | recap
  | who
  | leave
  | join  // A seat's old connection stays open, and a guest closes theirs first.
  | rejoin

pub type Step = teacher(Desk, TeacherStep) | student(Pupil, StudentStep)

// Pupils who are `named` ask for a seat, and the others are guests.
// `answer` is none between questions. `to_teachers` and `to_students` are the lines that each
// client has yet to read, apart from those that hold edits, which are judged by where they lead.
pub data Model {
  board: Diagram,
  answer: Diagram?,
  copies: List<Diagram>,
  named: Set<Pupil>,
  seated: Set<Pupil>,
  with_old_key: Set<Pupil> = Set(),
  connected: Set<Pupil> = Set.of(Pupil.all),
  is_locked: Bool = false,
  took_part: Set<Pupil> = Set.of(Pupil.all),
  results: List<List<Bool>> = [[], [], []],
  recaps: Map<Pupil, (Diagram, Diagram)> = Map(),  // The copy, and the answer.
  ideas: Map<Pupil, Int> = Map(),
  last_idea: Int = 0,
  last_counts: List<Text> = ["COUNT 0/3", "COUNT 0/3"],
  to_teachers: List<List<Text>> = [[], []],
  to_students: List<List<Text>> = [[], [], []],
}

// Starts with a question open.
pub fn Model.new(board: Diagram, named: Set<Pupil>) -> Model {
  Model { board, answer: board, copies: List.filled(Pupil.all.size, board), named, seated: named }
}

pub fn Model.play(edit self, step: Step) {
  match step {
    :teacher(desk, action) => {
      reply = @run_teacher(action)
      for other in Desk.all { @catch_up(other) }
      @to_teachers[Int(desk)].append(reply)
    }
    :student(pupil, action) => {
      reply = @run_student(pupil, action)
      @to_students[Int(pupil)].append(reply)
    }
  }

  for desk in Desk.all { @catch_up(desk) }
}

// The copies of those who hold an idea.
pub fn Model.drawings_of(self, number: Int) -> List<Diagram> {
  Pupil.all.filter(pupil => @ideas.get(pupil) == number).map(pupil => copy @copies[Int(pupil)])
}

fn Model.run_teacher(edit self, action: TeacherStep) -> List<Text> {
  answer = copy @answer else return @run_teacher_between_questions(action)
  match action {
    :show | :rejoin => return ["CLEAR", "ASKED what next?", @count(), "OK"]
    :who => return @who(is_teacher: true)
    :drop(pupil) => return @drop(pupil)
    :prune => @prune()
    :set_lock(is_locked) => @is_locked = is_locked
    :draw(_) | :ask => return ["ERR question_open"]
    :answer(small) => {
      if refusal(answer, small.full()) is some(line) { return [line] }
      @answer = applied(answer, small.full())
    }
    :show_idea(number) => if @drawings_of(number).is_empty() { return ["ERR no_such_idea"] }
    :end_question(true) => {
      var verdict: Text = "VERDICT no_idea"
      for pupil in Pupil.all {
        is_right = plain.outline(@copies[Int(pupil)]) == plain.outline(answer)
        @tell(pupil, if is_right { "VERDICT right" } else { "VERDICT wrong" })
        if is_right and @ideas.get(pupil) is some(number) { verdict = "VERDICT idea {number}" }
        if @seated.has(pupil) and @took_part.has(pupil) {
          @results[Int(pupil)].push(is_right and @ideas.has(pupil))
          @recaps[pupil] = (@copies[Int(pupil)], answer)
        }
      }

      for edit lines in @to_teachers { lines.push(verdict) }
      @tell_everyone("REVEALED")
      @settle_on(answer)
    }
    :end_question(false) => {
      @tell_everyone("CANCELED")
      @settle_on(@board)
    }
  }

  ["OK"]
}

fn Model.run_teacher_between_questions(edit self, action: TeacherStep) -> List<Text> {
  match action {
    :show | :rejoin => return ["CLEAR", "OK"]
    :answer(_) | :show_idea(_) | :end_question(_) => return ["ERR no_question"]
    :who => return @who(is_teacher: true)
    :drop(pupil) => return @drop(pupil)
    :prune => @prune()
    :set_lock(is_locked) => @is_locked = is_locked
    :draw(small) => {
      if refusal(@board, small.full()) is some(line) { return [line] }
      @settle_on(applied(@board, small.full()))
    }
    :ask => {
      @answer = @board
      @took_part = @connected
      @tell_everyone("ASKED what next?")
    }
  }

  ["OK"]
}

fn Model.who(self, is_teacher: Bool) -> List<Text> {
  var lines = List<Text>()
  for pupil in Pupil.all.filter(pupil => @seated.has(pupil)) {
    presence = if @connected.has(pupil) { "here" } else { "away" }
    idea = if is_teacher and @ideas.has(pupil) { "{@ideas[pupil]}" } else { "-" }
    results = @results[Int(pupil)]
    score = "{results.count(is_right => is_right)}/{results.size}"
    lines.push("STUDENT {pupil.name} {presence} {idea} {score}")
  }

  lines + ["GUESTS {@connected.difference(@seated).size}", "OK"]
}

fn Model.drop(edit self, pupil: Pupil) -> List<Text> {
  if not @seated.has(pupil) { return ["ERR no_such_student"] }
  @tell(pupil, "BYE dropped")
  @forget(pupil)
  @seated.swap_remove(pupil)
  @with_old_key.add(pupil)
  @results[Int(pupil)].clear()
  @recaps.swap_remove(pupil)
  ["OK"]
}

fn Model.prune(edit self) {
  for pupil in @seated.difference(@connected) { _ = @drop(pupil) }
}

fn Model.run_student(edit self, pupil: Pupil, action: StudentStep) -> List<Text> {
  match action {
    :leave => {
      @connected.swap_remove(pupil)
      if not @seated.has(pupil) { @forget(pupil) }
      []
    }
    :join => @join(pupil)
    :rejoin => @run_student(pupil, :leave) + @run_student(pupil, :join)
    _ if not @connected.has(pupil) => []
    :guess(small) => @run_student(pupil, :scribble(small)) + @run_student(pupil, :submit)
    :who => @who(is_teacher: false)
    :recap => {
      (guess, answer) = @recaps.get(pupil) else return ["ERR no_recap"]
      verdict = if plain.outline(guess) == plain.outline(answer) { "right" } else { "wrong" }
      ["RECAP CLEAR", "RECAP ASKED what next?", "RECAP VERDICT {verdict}", "RECAP REVEALED", "OK"]
    }
    :show if @answer is none => ["CLEAR", "OK"]
    _ if @answer is none => ["ERR no_question"]
    :show => ["CLEAR", "ASKED what next?", "OK"]
    :scribble(small) => {
      if refusal(@copies[Int(pupil)], small.full()) is some(line) { return [line] }
      @change_copy(pupil, applied(@copies[Int(pupil)], small.full()))
    }
    :reset => @change_copy(pupil, @board)
    :submit => {
      if not @ideas.has(pupil) { @predict(pupil) }
      ["OK"]
    }
  }
}

fn Model.join(edit self, pupil: Pupil) -> List<Text> {
  if @with_old_key.has(pupil) {
    @with_old_key.swap_remove(pupil)
    return ["BYE wrong_key"]
  }

  if not @named.has(pupil) { @forget(pupil) }
  if @is_locked and not @seated.has(pupil) { return ["BYE class_locked"] }

  var lines = List<Text>()
  if @named.has(pupil) {
    if @connected.has(pupil) { lines.push("BYE replaced") }
    @seated.add(pupil)
    lines.push("SEAT {pupil.name} key_of_{pupil.name}")
  }

  @connected.add(pupil)
  @took_part.add(pupil)
  lines.push("CLEAR")
  if @answer is not none { lines.push("ASKED what next?") }
  if @ideas.has(pupil) { lines.push("SUBMITTED") }
  lines + ["OK"]
}

fn Model.forget(edit self, pupil: Pupil) {
  @connected.swap_remove(pupil)
  _ = @change_copy(pupil, @board)
}

fn Model.change_copy(edit self, pupil: Pupil, drawn: Diagram) -> List<Text> {
  @copies[Int(pupil)] = drawn
  if @ideas.swap_remove(pupil) is none { return ["OK"] }
  ["WITHDRAWN", "OK"]
}

fn Model.predict(edit self, pupil: Pupil) {
  outline = plain.outline(@copies[Int(pupil)])
  alike = @ideas.filter((other, _) => plain.outline(@copies[Int(other)]) == outline)
  if alike.is_empty() { @last_idea += 1 }
  @ideas[pupil] = alike.values().first() else @last_idea
}

fn Model.settle_on(edit self, board: Diagram) {
  @board = board
  @answer = none
  @copies = List.filled(Pupil.all.size, board)
  @ideas.clear()
  @last_idea = 0
  @last_counts = ["", ""]
}

pub fn Model.count(self) -> Text {
  away_but_counted = @seated.count(pupil => not @connected.has(pupil) and @ideas.has(pupil))
  var line = "COUNT {@ideas.size}/{@connected.size + away_but_counted}"
  for holders in reverse 1..=Pupil.all.size {
    for number in 1..=@last_idea {
      if @drawings_of(number).size == holders { line.add(" {number}:{holders}") }
    }
  }

  line
}

// Gives a teacher the latest count, unless it's the same as their last.
fn Model.catch_up(edit self, desk: Desk) {
  if @answer is none or @last_counts[Int(desk)] == @count() { return }
  @last_counts[Int(desk)] = @count()
  @to_teachers[Int(desk)].push(@count())
}

fn Model.tell_everyone(edit self, line: Str) {
  for edit lines in @to_teachers { lines.push(line) }
  for pupil in Pupil.all { @tell(pupil, line) }
}

fn Model.tell(edit self, pupil: Pupil, line: Str) {
  if @connected.has(pupil) { @to_students[Int(pupil)].push(line) }
}

fn applied(take drawn: Diagram, change: Edit) -> Diagram {
  drawn.apply(change)
  drawn
}

fn refusal(drawn: Diagram, change: Edit) -> Text? {
  needed: List<Name?> = match change {
    :new_box(_, _, _) | :remove_variable(_) => []
    :set_value(box, _) | :move_box(box, _) | :rename_box(box, _) | :delete_box(box) => [box]
    :link(box, _, target) => [box, target]
    :set_variable(_, target) => [target]
  }

  if needed.any(target => target is some(box) and not drawn.boxes.has(box)) {
    return "ERR no_such_box"
  }

  match change {
    :new_box(name, _, _) | :rename_box(_, name) if drawn.boxes.has(name) => "ERR name_taken"
    :remove_variable(name) if not drawn.variables.has(name) => "ERR no_such_variable"
    else => none
  }
}
