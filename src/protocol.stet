// The lines that clients send and receive. README.md describes them.
import ./diagram { Arrow, Edit, Name, Place, Value }
import ./messages {
  Count, Event, Farewell, Question, Refusal, Roll, StudentCommand, TeacherCommand,
}

pub const max_line_size = 1024  // For a client's line, without its LF or CR LF.

pub type LineStatus = unfinished | whole | too_long

// Judges the first line of some input. Reading it only has to wait if it's unfinished.
pub fn first_line_status(input: [u8]) -> LineStatus {
  (line, rest) = input.cut('\n')

  // Until the LF has arrived, the last byte is taken for a CR, as the listener takes it.
  size = if rest is none or line.ends_with("\r") { line.size - 1 } else { line.size }
  if size > max_line_size { :too_long } else if rest is none { :unfinished } else { :whole }
}

// A connection's first line.
pub type Greeting =
  | join
  | take_seat(Name)
  | return_to_seat(name: Name, key: Text)
  | teach(token: Text)

pub fn parse_greeting(line: [u8]) -> Greeting? {
  text = try line.utf8()
  if text.words_n(2) is ["TEACH", token] { return :teach(token) }
  match text.words().list() {
    ["JOIN"] => :join
    ["JOIN", name] => :take_seat(try Name.of(name))
    ["JOIN", name, key] => :return_to_seat(try Name.of(name), key)
    else => none
  }
}

pub fn parse_teacher_command(line: [u8]) -> TeacherCommand? {
  words = (try line.utf8()).words().list()
  match words {
    ["SHOW"] => :show
    ["ASK", ..] => :ask(try Question.of(words[1..].join(" ")))
    ["ANSWER", ..] => :change_answer(try parse_edit(words[1..]))
    ["IDEA", number] => :show_idea(try number.to_int())
    ["REVEAL"] => :reveal_answer
    ["CANCEL"] => :cancel
    ["WHO"] => :who
    ["DROP", name] => :drop(try Name.of(name))
    ["PRUNE"] => :prune
    ["LOCK"] => :set_lock(true)
    ["UNLOCK"] => :set_lock(false)
    else => :change_board(try parse_edit(words))
  }
}

pub fn parse_student_command(line: [u8]) -> StudentCommand? {
  words = (try line.utf8()).words().list()
  match words {
    ["SHOW"] => :show
    ["SUBMIT"] => :submit
    ["RESET"] => :reset
    ["RECAP"] => :recap
    ["WHO"] => :who
    else => :change(try parse_edit(words))
  }
}

pub fn parse_edit(words: [Str]) -> Edit? {
  match words {
    ["NEW", box, value, x, y] => {
      :new_box(try Name.of(box), try Value.of(value), try parse_place(x, y))
    }
    ["VALUE", box, value] => :set_value(try Name.of(box), try Value.of(value))
    ["MOVE", box, x, y] => :move_box(try Name.of(box), try parse_place(x, y))
    ["LINK", box, arrow, "null"] => :link(try Name.of(box), try Arrow.from_name(arrow), none)
    ["LINK", box, arrow, target] => {
      :link(try Name.of(box), try Arrow.from_name(arrow), try Name.of(target))
    }
    ["RENAME", box, name] => :rename_box(try Name.of(box), try Name.of(name))
    ["DELETE", box] => :delete_box(try Name.of(box))
    ["VAR", variable, "null"] => :set_variable(try Name.of(variable), none)
    ["VAR", variable, target] => :set_variable(try Name.of(variable), try Name.of(target))
    ["UNVAR", variable] => :remove_variable(try Name.of(variable))
    else => none
  }
}

fn parse_place(x: Str, y: Str) -> Place? {
  Place { x: try i32.of(try x.to_int()), y: try i32.of(try y.to_int()) }
}

pub fn format_reply(events: [Event]) -> Text { "{format_events(events)}OK\n" }

pub fn format_refusal(refusal: Refusal) -> Text {
  reason: Str = match refusal {
    :bad_command => "bad_command"
    :misfit(misfit) => misfit.name
    :too_many_boxes => "too_many_boxes"
    :too_many_variables => "too_many_variables"
    :no_question => "no_question"
    :question_open => "question_open"
    :no_such_idea => "no_such_idea"
    :no_recap => "no_recap"
    :no_such_student => "no_such_student"
  }

  "ERR {reason}\n"
}

pub fn format_farewell(farewell: Farewell) -> Text { "BYE {farewell.name}\n" }

pub fn format_events(events: [Event]) -> Text {
  var text = ""
  for event in events { text.add("{format_event(event)}\n") }

  text
}

fn format_event(event: Event) -> Text {
  match event {
    :clear => "CLEAR"
    :change(change) => format_edit(change)
    :asked(question) => "ASKED {question}"
    :answer(change) => "ANSWER {format_edit(change)}"
    :count(count) => format_count(count)
    :idea(number, change) => "IDEA {number} {format_edit(change)}"
    :withdrawn => "WITHDRAWN"
    :verdict(is_right) => if is_right { "VERDICT right" } else { "VERDICT wrong" }
    :right_idea(some(number)) => "VERDICT idea {number}"
    :right_idea(none) => "VERDICT no_idea"
    :revealed(correction) => format_correction("REVEALED", correction)
    :canceled(correction) => format_correction("CANCELED", correction)
    :seat(name, key) => "SEAT {name} {key}"
    :submitted => "SUBMITTED"
    :roll(roll) => format_roll(roll)
    :recap(events) => format_events(events).lines().map(line => "RECAP {line}").join("\n")
  }
}

// The most popular idea comes first, and of two that tie, the older.
fn format_count(count: Count) -> Text {
  var text = "COUNT {count.ideas.values().sum()}/{count.students}"
  for idea in count.ideas.entry_list().sorted_by(idea => (-idea.value, idea.key)) {
    text.add(" {idea.key}:{idea.value}")
  }

  text
}

fn format_roll(roll: Roll) -> Text {
  var text = ""
  for seat in roll.seats.sorted_by(seat => seat.name[..]) {
    presence = if seat.is_here { "here" } else { "away" }
    idea = seat.idea.map(number => "{number}") else "-"
    text.add("STUDENT {seat.name} {presence} {idea} {seat.score.right}/{seat.score.asked}\n")
  }

  "{text}GUESTS {roll.guests}"
}

// The first line says how many edits follow.
fn format_correction(heading: Str, edits: [Edit]) -> Text {
  var text = "{heading} {edits.size}"
  for change in edits { text.add("\n{format_edit(change)}") }

  text
}

fn format_edit(change: Edit) -> Text {
  match change {
    :new_box(box, value, place) => "NEW {box} {value} {place.x} {place.y}"
    :set_value(box, value) => "VALUE {box} {value}"
    :move_box(box, place) => "MOVE {box} {place.x} {place.y}"
    :link(box, arrow, target) => "LINK {box} {arrow.name} {target else "null"}"
    :rename_box(box, name) => "RENAME {box} {name}"
    :delete_box(box) => "DELETE {box}"
    :set_variable(variable, target) => "VAR {variable} {target else "null"}"
    :remove_variable(variable) => "UNVAR {variable}"
  }
}
