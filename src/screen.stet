// What a client shows if it follows README.md. The server never works this out. It's here so that
// claims can be about what a client sees, and not only about the server's record of it.
import ./correction { leads_to, replayed }
import ./diagram { Diagram, Edit, Name }
import ./messages { Event }

// The client's diagram after each event in turn, or none if it's sent an edit that doesn't fit.
pub spec fn followed(start: Diagram, events: [Event]) -> Diagram? {
  last = events.last() else return start
  before = try followed(start, events[..events.size - 1])
  match last {
    :clear => Diagram()
    :change(change) => before.after(change)
    :revealed(edits) | :canceled(edits) => replayed(before, edits)
    :asked(_) | :answer(_) | :count(_) | :idea(_, _) | :withdrawn | :verdict(_) | :right_idea(_) =>
      before
    :seat(_, _) | :submitted | :roll(_) | :recap(_) => before
  }
}

// A client that shows `start` can follow these events, and then shows exactly `goal`.
pub spec fn brings(start: Diagram, events: [Event], goal: Diagram) -> Bool {
  followed(start, events) is some(end) and end == goal
}

// The classroom's claims start from the server's record. A screen that equals it may keep its boxes
// in another order, but each edit fits both or neither, and leaves them equal. So what's claimed of
// one command holds through a whole lesson.
pub proof fn edit_ignores_order(shown: Diagram, record: Diagram, change: Edit) {
  require shown == record
  claim shown.after(change) == record.after(change)

  prove every name: Name {
    shown.box_after(change, name) == record.box_after(change, name)
  }

  prove every name: Name {
    shown.variable_after(change, name) == record.variable_after(change, name)
  }

  if shown.after(change) is some(left) and record.after(change) is some(right) {
    prove every name: Name { left.boxes.get(name) == right.boxes.get(name) }
    prove every name: Name { left.variables.get(name) == right.variables.get(name) }
  }
}

// Following a run of edit lines is replaying their edits.
pub proof fn follows_edits(start: Diagram, first: [Event], middle: Diagram, edits: [Edit]) {
  require identical(followed(start, first), middle)
  claim identical(
    followed(start, first + edits.map(change => Event.change(change))),
    replayed(middle, edits),
  )

  if not edits.is_empty() { follows_edits(start, first, middle, edits[..edits.size - 1]) }
}

pub proof fn ignores_seat(start: Diagram, name: Name, key: Text, events: [Event]) {
  claim identical(followed(start, [Event.seat(name, key)] + events), followed(start, events))

  if not events.is_empty() { ignores_seat(start, name, key, events[..events.size - 1]) }
}
