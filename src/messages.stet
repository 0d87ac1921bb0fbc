// What clients ask for and are told, apart from how it's spelled, which is in protocol.stet.
import ./diagram { Edit, Misfit }

pub type TeacherCommand = show | change_board(Edit)

pub type StudentCommand = show | change(Edit)

pub type Event =
  | clear  // The client's diagram starts again from an empty one.
  | change(Edit)

pub type Refusal = bad_command | misfit(Misfit) | too_many_boxes | too_many_variables | no_question
