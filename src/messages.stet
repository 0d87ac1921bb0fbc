// What clients ask for and are told, apart from how it's spelled, which is in protocol.stet.
import ./diagram { Edit, Misfit, Name }

pub type Question = Text where is_question(it)

fn is_question(text: Str) -> Bool {
  not text.is_empty() and text.chars.all(char => not char.is_unsafe_to_print())
}

// How a student asks to come in. A new seat's key is the server's choice.
pub type Arrival = guest | new_seat(name: Name, key: Text) | returning(name: Name, key: Text)

// An edit to the answer is a different command from one to the board, so that a teacher who
// mistakenly thinks that a question is open can't show the answer to the class.
pub type TeacherCommand =
  | show
  | change_board(Edit)
  | ask(Question)
  | change_answer(Edit)
  | show_idea(Int)
  | reveal_answer
  | cancel
  | who
  | drop(Name)
  | prune
  | set_lock(is_locked: Bool)

pub type StudentCommand = show | change(Edit) | reset | submit | recap | who

// How many students are connected or have a prediction, and how many of them hold each idea.
pub data Count { students: Int, ideas: Map<Int, Int> }

pub data Score { right: Int = 0, asked: Int = 0 }

// What WHO says about a seat, which leaves out its key. Only a teacher is told its idea.
pub data Standing { name: Name, is_here: Bool, idea: Int?, score: Score }

pub data Roll { seats: List<Standing>, guests: Int }

pub type Event =
  | clear  // The client's diagram starts again from an empty one.
  | change(Edit)
  | asked(Question)
  | answer(Edit)
  | count(Count)
  | idea(number: Int, change: Edit)
  | withdrawn
  | verdict(is_right: Bool)
  | right_idea(Int?)
  | revealed(correction: List<Edit>)
  | canceled(correction: List<Edit>)
  | seat(name: Name, key: Text)
  | submitted
  | roll(Roll)
  | recap(List<Event>)  // These aren't for the client's diagram.

pub type Refusal =
  | bad_command
  | misfit(Misfit)
  | too_many_boxes
  | too_many_variables
  | no_question
  | question_open
  | no_such_idea
  | no_recap
  | no_such_student

// Every reason that a BYE can give.
pub type Farewell =
  // The greeting is refused.
  | bad_greeting
  | wrong_token
  | try_later
  | class_locked
  | name_taken
  | class_full
  | wrong_key
  // The client is put out, by closing its outbox.
  | replaced
  | dropped
  | too_slow
  // The listener ends the connection.
  | full
  | line_too_long
  | idle
  | shutting_down
