// The rules of the class: what each command changes, and who is told what. Nothing here waits.
import ./correction
import ./diagram { Diagram, Edit }
import ./messages { Event, Refusal, StudentCommand, TeacherCommand }

const max_boxes = 200
const max_variables = 100

pub type Classroom { board: Frozen<Diagram> }

pub fn Classroom.new() -> Classroom { Classroom { board: Frozen.of(Diagram()) } }

// What comes of a teacher's command. `reply` is for the teacher who sent it.
pub data News { to_everyone: List<Event> = [], reply: List<Event> = [] }

pub fn Classroom.run_teacher(edit self, command: TeacherCommand) -> News fails Refusal {
  match command {
    :show => News { reply: redraw(@board) }
    :change_board(change) => {
      @board = edited(@board, change)
      News { to_everyone: [:change(change)] }
    }
  }
}

// Returns the student's reply.
pub fn Classroom.run_student(self, command: StudentCommand) -> List<Event> fails Refusal {
  match command {
    :show => redraw(@board)
    :change(_) => fail Refusal.no_question
  }
}

fn edited(before: Diagram, change: Edit) -> Frozen<Diagram> fails Refusal {
  if before.misfit(change) is some(misfit) { fail Refusal.misfit(misfit) }
  var after = copy before
  after.apply(change)
  if after.boxes.size > max_boxes { fail Refusal.too_many_boxes }
  if after.variables.size > max_variables { fail Refusal.too_many_variables }
  Frozen.of(after)
}

fn redraw(shown: Diagram) -> List<Event> {
  [Event.clear] + correction.edits_between(Diagram(), shown).map(change => Event.change(change))
}
