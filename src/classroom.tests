import sim
import ./samples { SmallEdit, edit_of }

type Surface = board | answer | guess

fn Classroom.draw(edit self, surface: Surface, line: Str) {
  match surface {
    :board => {
      news = @run_teacher(:change_board(edit_of(line)))
      expect news.to_teachers.size == 1
    }
    :answer => _ = @run_teacher(:change_answer(edit_of(line)))
    :guess => _ = @run_student(1, :change(edit_of(line)))
  }
}

test "the board, the answer and a student's copy each have room for 200 boxes and 100 variables" {
  surface = each(Surface.all)
  var room = Classroom()
  expect room.join(1, :guest, 1000) == 1
  if surface is not :board { _ = room.run_teacher(:ask("what next?")) }

  for i in 0..200 { room.draw(surface, "NEW b{i} 1 0 0") }
  for i in 0..100 { room.draw(surface, "VAR v{i} null") }

  expect room.draw(surface, "NEW extra 1 0 0") fails :too_many_boxes
  expect room.draw(surface, "VAR extra null") fails :too_many_variables
  for line in [
    "VAR v0 b0", "RENAME b0 c", "DELETE c", "NEW extra 1 0 0", "UNVAR v0", "VAR extra null",
  ] {
    expect room.draw(surface, line) succeeds
  }
}

test "a class has room for 500 students" {
  var room = Classroom()
  for id in 0..500 { expect room.join(id, :guest, 1000) == id }
  expect room.join(500, :guest, 1000) fails :class_full

  room.leave(7)
  expect room.join(500, :guest, 1000) == 500
}

test "a locked class is the reason ahead of a taken name, which is ahead of a full class" {
  var room = Classroom()
  expect room.join(1, :new_seat("ann", "key"), 1) == 1
  expect room.join(2, :new_seat("bob", "other"), 1) fails :class_full
  expect room.join(2, :new_seat("ann", "other"), 1) fails :name_taken

  _ = room.run_teacher(:set_lock(true))
  expect room.join(2, :new_seat("ann", "other"), 1) fails :class_locked
  expect room.join(2, :returning("ann", "other"), 1) fails :wrong_key
  expect room.join(2, :returning("ann", "key"), 1) == 1
}

// Student 0 has a copy of their own, and each of the others has submitted theirs.
fn class_with(own: [SmallEdit], guesses: [List<SmallEdit>], answer: [SmallEdit]) -> Classroom {
  var room = Classroom()
  for line in samples.three_boxes_script.split(';') { room.draw(:board, line) }

  _ = room.run_teacher(:ask("what next?"))
  for small in answer {
    _ = room.run_teacher(:change_answer(small.full())) catch _ {}
  }

  for id in 0..=guesses.size {
    expect room.join(id, :guest, 1000) == id
    edits = if id == 0 { own } else { guesses[id - 1][..] }
    for small in edits {
      _ = room.run_student(id, :change(small.full())) catch _ {}
    }

    if id != 0 { _ = room.run_student(id, :submit) }
  }

  room
}

// A test can't measure time exactly, so the memory that's allocated stands in for it.
fn work_of(take room: Classroom, command: StudentCommand) -> Int {
  sim.bytes_allocated(() => {
    _ = room.run_student(0, command) catch _ {}
  })
}

test "a student's command takes the same work, whatever the answer and classmates' guesses are" (
  own: [SmallEdit],
  next: SmallEdit,
  guesses: [List<SmallEdit>; 4],
  answer: [SmallEdit],
) {
  unanimous = class_with(own, List.filled(4, copy own), own)
  divided = class_with(own, guesses, answer)
  for command in [StudentCommand.submit, :show, :reset, :change(next.full())] {
    expect work_of(divided, command) == work_of(unanimous, command)
  }
}
