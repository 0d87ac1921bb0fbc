import ./samples { edit_of }

test "the board has room for 200 boxes and 100 variables" {
  var room = Classroom()
  for i in 0..200 {
    _ = room.run_teacher(:change_board(edit_of("NEW b{i} 1 0 0")))
  }

  for i in 0..100 {
    _ = room.run_teacher(:change_board(edit_of("VAR v{i} null")))
  }

  expect room.run_teacher(:change_board(edit_of("NEW extra 1 0 0"))) fails :too_many_boxes
  expect room.run_teacher(:change_board(edit_of("VAR extra null"))) fails :too_many_variables
  expect room.run_teacher(:change_board(edit_of("VAR v0 b0"))).to_teachers.size == 1
}

test "a class has room for 500 students" {
  var room = Classroom()
  for id in 0..500 { expect room.join(id) }
  expect not room.join(500)

  room.leave(7)
  expect room.join(500)
}
