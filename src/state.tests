test "a client who leaves, or is turned away, has no outbox to fill up" {
  var server = State(), tx = Tx.for_test(), clients = List<Client>()
  for role in List.filled(501, Role.student) + [Role.teacher] {
    if server.join(edit tx, role) is some(client) { clients.push(client) }
  }

  expect clients.size == 501 and clients.last()?.role == :teacher
  for client in clients { server.leave(edit tx, client) }
  expect server.outboxes.is_empty()
}
