// The state that all connections share: the classroom, and an outbox for each client. A change runs
// on a draft, so if it fails or panics, the state stays as it was and the other clients carry on.
//
// A command and all that it sends are one change, so every client hears of events in one order.
import shared_state { SharedState, Table, Tx, Visitor }
import tasks
import ./classroom { Classroom, StudentNews }
import ./count_feed { CountFeed }
import ./messages { Arrival, Count, Event, Farewell, Refusal, StudentCommand, TeacherCommand }
import ./outbox { Delivery, Outbox }
import ./protocol

const output_added = tasks.Notify.new()
const outbox_closed = tasks.Notify.new()

pub type Role = teacher | student

// Who a greeting showed a client to be.
pub type Entrant = teacher | student(Arrival)

// One connection that has signed in. A number is never used twice.
pub data Client { role: Role, number: Int }

pub fn Client.output_added(self) -> tasks.Notify { output_added.derive(@number) }

pub fn Client.outbox_closed(self) -> tasks.Notify { outbox_closed.derive(@number) }

// Tells the client's tasks that this outbox of theirs has changed.
fn Client.wake(self, edit tx: Tx, changed: Outbox) {
  tx.wake_all(@output_added())
  if changed.is_closed() { tx.wake_all(@outbox_closed()) }
}

pub shared port Shared = SharedState<State>

// The classroom is Frozen so that a change that only empties an outbox doesn't copy it.
pub type State {
  max_connections: Int,        // How many the machine has room for.
  open_connections: Size = 0,  // Including those that haven't signed in, or are closing.
  classroom: Frozen<Classroom> = Frozen.of(Classroom()),
  outboxes: Table<Client, Outbox> = Table(),
  feeds: Table<Client, CountFeed> = Table(),  // One for each teacher.
  last_number: Int = 0,

  // The student that each connection speaks for. One that has been put out speaks for nobody.
  student_ids: Table<Client, Int> = Table(),
}

pub fn State.new(max_connections: Int) -> State { State { max_connections } }

fn State.visit_tables(edit self, edit visitor: Visitor) {
  @outboxes.visit_with_rows(edit visitor, Outbox.visit_tables)
  @feeds.visit(edit visitor)
  @student_ids.visit(edit visitor)
}

pub fn new(max_connections: Int) -> SharedState<State> {
  shared_state.new(State(max_connections), State.visit_tables)
}

// ## Room on the machine

// Students can't take the machine's last few connections, or they could shut the teachers out.
fn room_for_students(max_connections: Int) -> Int { max_connections - min(8, max_connections / 2) }

// Whether open connections of any kind have reached into the room that's kept for teachers.
pub fn State.has_few_free_connections(self) -> Bool {
  @open_connections > room_for_students(@max_connections)
}

// Connections that haven't signed in don't count here, so a stranger can't make this true.
pub fn State.is_full_of_signed_in_clients(self) -> Bool { @outboxes.size() >= @max_connections }

pub fn State.add_connection(edit self) { @open_connections += 1 }

pub fn State.remove_connection(edit self) { @open_connections -= 1 }

// ## Joining

// A teacher is never turned away.
pub fn State.join(edit self, edit tx: Tx, entrant: Entrant) -> Client fails Farewell {
  claim if succeeds { (result.role is :teacher) == (entrant is :teacher) }
  claim if entrant is :student(_) { Classroom.count never called }

  match entrant {
    :teacher => @admit_teacher(edit tx)
    :student(arrival) => @admit_student(edit tx, arrival)
  }
}

fn State.admit_teacher(edit self, edit tx: Tx) -> Client {
  teacher = @new_client(:teacher)
  @outboxes.put(teacher, Outbox())
  @feeds.put(teacher, CountFeed())
  @run_teacher(edit tx, teacher, :show) catch _ { panic("SHOW is never refused") }
  teacher
}

fn State.admit_student(edit self, edit tx: Tx, arrival: Arrival) -> Client fails Farewell {
  student = @new_client(:student)
  capacity = room_for_students(@max_connections)
  id = @classroom.edit_value(room => room.join(student.number, arrival, capacity))
  @put_out_connection_of(edit tx, id, :replaced)
  @outboxes.put(student, Outbox())
  @student_ids.put(student, id)
  @schedule_counts(edit tx)
  @send_or_take_out_of_class(edit tx, student, protocol.format_reply(@classroom.welcome(id)))
  student
}

fn State.new_client(edit self, role: Role) -> Client {
  @last_number += 1
  Client { role, number: @last_number }
}

// ## Leaving

// The connection has ended.
pub fn State.remove_client(edit self, edit tx: Tx, client: Client) {
  claim Classroom.count never called

  @outboxes.remove(client)
  @feeds.remove(client)
  @take_out_of_class(edit tx, client)
}

// If this connection speaks for a student, their seat is away or the guest is gone.
fn State.take_out_of_class(edit self, edit tx: Tx, client: Client) {
  id = copy @student_ids.get(client) else return
  @student_ids.remove(client)
  @classroom.edit_value(room => room.leave(id))
  @schedule_counts(edit tx)
}

// Puts out any connection that speaks for this student, and runs nothing more from it. This doesn't
// change the classroom, where the student has already been dropped, or has just returned.
fn State.put_out_connection_of(edit self, edit tx: Tx, id: Int, farewell: Farewell) {
  for client in @student_ids.keys_where((_, other) => other == id) {
    @student_ids.remove(client)
    edit outbox = @outboxes.at_to_edit(client)
    outbox.close(farewell)
    client.wake(edit tx, outbox)
  }
}

// ## Commands

pub fn State.run_teacher(edit self, edit tx: Tx, teacher: Client, command: TeacherCommand) {
  proved require teacher.role == :teacher

  count_before = @classroom.count()
  news = @classroom.edit_value(room => room.run_teacher(command))
  @tell_students(edit tx, news.to_students)
  count_after = @classroom.count()  // This leaves out any student who was too slow for the news.

  @settle_earlier_count(edit tx, teacher, command, count_before, count_after)
  @tell_teachers(edit tx, news.to_teachers)
  if count_after != count_before { @announce_count(edit tx, count_after) }
  @send(edit tx, teacher, protocol.format_reply(news.reply))
}

pub fn State.run_student(edit self, edit tx: Tx, student: Client, command: StudentCommand) {
  // The time that counting takes depends on the classmates' guesses.
  claim Classroom.count never called

  id = copy @student_ids.get(student) else return
  events = @classroom.edit_value(room => room.run_student(id, command))
  @schedule_counts(edit tx)
  @send_or_take_out_of_class(edit tx, student, protocol.format_reply(events))
}

pub fn State.refuse(edit self, edit tx: Tx, client: Client, refusal: Refusal) {
  message = protocol.format_refusal(refusal)
  match client.role {
    :teacher => {
      @send_count_if_new(edit tx, client, @classroom.count())
      @send(edit tx, client, message)
    }
    :student => @send_or_take_out_of_class(edit tx, client, message)
  }
}

// ## The teachers' counts

fn State.schedule_counts(edit self, edit tx: Tx) {
  for teacher in @feeds.keys_where((_, feed) => feed.due_at is none) {
    @feeds.at_to_edit(teacher).schedule(Clock.monotonic())
    tx.wake_all(teacher.output_added())
  }
}

pub fn State.count_due_at(self, client: Client) -> MonotonicTime? { @feeds.get(client)?.due_at }

// Decides who still needs the count from before a teacher's command, ahead of that command's news.
fn State.settle_earlier_count(
  edit self,
  edit tx: Tx,
  sender: Client,
  command: TeacherCommand,
  before: Count?,
  after: Count?,
) {
  if command is :show {
    @feeds.at_to_edit(sender).mark_told(before)  // It's in the reply.
  } else if after == before {
    @send_count_if_new(edit tx, sender, before)
  } else if after is none {
    // The question has ended, and this is its final count.
    for teacher in @feeds.keys() { @send_count_if_new(edit tx, teacher, before) }
  }

  // Otherwise it's skipped, since the new count takes its place.
}

// Every teacher gets a count that a command has changed, even if it's the same as their last.
fn State.announce_count(edit self, edit tx: Tx, latest: Count?) {
  for teacher in @feeds.keys() { @feeds.at_to_edit(teacher).mark_told(latest) }
  if latest is some(count) { @tell_teachers(edit tx, [:count(count)]) }
}

fn State.send_count_if_new(edit self, edit tx: Tx, teacher: Client, latest: Count?) {
  if @add_count_if_new(teacher, latest) { teacher.wake(edit tx, @outboxes.at(teacher)) }
}

// Returns whether the teacher hadn't had this count, and so it was added to their outbox.
fn State.add_count_if_new(edit self, teacher: Client, latest: Count?) -> Bool {
  count = @feeds.at_to_edit(teacher).catch_up(latest) else return false
  @outboxes.at_to_edit(teacher).add(protocol.format_events([:count(count)]))
  true
}

// ## Outboxes

fn State.tell_students(edit self, edit tx: Tx, news: StudentNews) {
  match news {
    :nothing => {}
    :same(events) => {
      message = protocol.format_events(events)
      for student in @student_ids.keys() { @send_or_take_out_of_class(edit tx, student, message) }
    }
    :separate(letters) => for student in @student_ids.keys() {
      message = protocol.format_events(letters[@student_ids.at(student)])
      @send_or_take_out_of_class(edit tx, student, message)
    }
    :dropped(id) => @put_out_connection_of(edit tx, id, :dropped)
  }
}

fn State.tell_teachers(edit self, edit tx: Tx, events: [Event]) {
  if events.is_empty() { return }
  message = protocol.format_events(events)
  for teacher in @feeds.keys() { @send(edit tx, teacher, message) }
}

// A student who is too far behind will see no more questions, however long their goodbye takes.
fn State.send_or_take_out_of_class(edit self, edit tx: Tx, student: Client, message: Str) {
  @send(edit tx, student, message)
  if @is_outbox_closed(student) { @take_out_of_class(edit tx, student) }
}

// If the message doesn't fit, the outbox closes with `too_slow`.
fn State.send(edit self, edit tx: Tx, client: Client, message: Str) {
  edit outbox = @outboxes.at_to_edit(client)
  outbox.add(message)
  client.wake(edit tx, outbox)
}

// A count that students cause is only added here, so they can't fill a slow teacher's outbox.
pub fn State.take_output(edit self, client: Client) -> Delivery {
  if @feeds.get(client) is some(feed) and feed.is_due(Clock.monotonic()) {
    _ = @add_count_if_new(client, @classroom.count())
  }

  @outboxes.at_to_edit(client).take_some()
}

pub fn State.has_output(self, client: Client) -> Bool { not @outboxes.at(client).is_empty() }

pub fn State.is_outbox_closed(self, client: Client) -> Bool { @outboxes.at(client).is_closed() }

pub fn State.is_outbox_half_full(self, client: Client) -> Bool {
  @outboxes.at(client).is_half_full()
}
