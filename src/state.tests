test "a client who leaves, or is turned away, has no outbox to fill up" {
  var server = State(1000), tx = Tx.for_test(), clients = List<Client>()
  for role in List.filled(501, Role.student) + [Role.teacher] {
    if server.join(edit tx, role) is some(client) { clients.push(client) }
  }

  expect clients.size == 501 and clients.last()?.role == :teacher
  for client in clients { server.leave(edit tx, client) }
  expect server.outboxes.is_empty() and server.feeds.is_empty()
}

test "students leave eight of a small machine's connections for teachers, who take none of theirs" {
  var server = State(20), tx = Tx.for_test()
  for _ in 0..each(0, 1, 8) { expect server.join(edit tx, :teacher) is not none }
  for _ in 0..12 { expect server.join(edit tx, :student) is not none }
  expect server.join(edit tx, :student) is none
}

expect room_for_students(8) == 4
