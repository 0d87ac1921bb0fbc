test "a client who leaves, or is turned away, has no outbox to fill up" {
  var server = State(1000), tx = Tx.for_test(), clients = List<Client>()
  for entrant in List.filled(501, Entrant.student(:guest)) + [Entrant.teacher] {
    clients.push(server.join(edit tx, entrant) catch :class_full { continue })
  }

  expect clients.size == 501 and clients.last()?.role == :teacher
  for client in clients { server.remove_client(edit tx, client) }
  expect server.outboxes.is_empty() and server.feeds.is_empty() and server.student_ids.is_empty()
}

test "students leave eight of a small machine's connections for teachers, who take none of theirs" {
  var server = State(20), tx = Tx.for_test()
  for _ in 0..each(0, 1, 8) { expect server.join(edit tx, :teacher) succeeds }
  for _ in 0..12 { expect server.join(edit tx, :student(:guest)) succeeds }
  expect server.join(edit tx, :student(:guest)) fails :class_full
}

test "an away seat keeps its place on a small machine" {
  var server = State(20), tx = Tx.for_test()
  ann = server.join(edit tx, :student(:new_seat("ann", "key")))
  server.remove_client(edit tx, ann)
  for _ in 0..11 { expect server.join(edit tx, :student(:guest)) succeeds }
  expect server.join(edit tx, :student(each(:guest, :new_seat("bob", "other")))) fails :class_full
  expect server.join(edit tx, :student(:new_seat("ann", "other"))) fails :name_taken
  for _ in 0..2 {
    expect server.join(edit tx, :student(:returning("ann", "key"))) succeeds
  }
}

test "room is short while fewer than eight connections are free" {
  var server = State(20)
  for _ in 0..12 { server.add_connection() }
  expect not server.has_few_free_connections()
  server.add_connection()
  expect server.has_few_free_connections()
  server.remove_connection()
  expect not server.has_few_free_connections()
}

expect room_for_students(8) == 4
