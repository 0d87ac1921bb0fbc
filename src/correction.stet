// Works out the edits that turn one diagram into another.
import ./diagram { Arrow, Diagram, Edit, Name }

// The diagram after each edit in turn, or none if one of them doesn't fit.
pub spec fn replayed(start: Diagram, edits: [Edit]) -> Diagram? {
  last = edits.last() else return start
  (try replayed(start, edits[..edits.size - 1])).after(last)
}

// Every edit fits, and they end with the goal's variables, names, values, places and arrows.
pub spec fn leads_to(start: Diagram, edits: [Edit], goal: Diagram) -> Bool {
  replayed(start, edits) is some(end) and end == goal
}

// Removals come first, so the diagram is never larger on the way than at one of its ends.
pub fn edits_between(start: Diagram, goal: Diagram) -> List<Edit> {
  claim leads_to(start, result, goal)

  var script = Script { start: proof_only(start), edits: [], current: start }
  script.remove_extra_variables(goal)
  script.delete_extra_boxes(goal)
  script.draw_boxes(goal)
  script.draw_arrows(goal)
  script.set_variables(goal)
  script.edits
}

// The edits so far, and where they lead.
type Script { start: ProofOnly<Diagram>, edits: List<Edit>, current: Diagram }
  claim replayed(@start, @edits) is some(end) and identical(end, @current)

fn Script.add(edit self, change: Edit) {
  claim identical(@start, old @start)
  claim every name: Name {
    @current.boxes.get(name) == (old @current).box_after(change, name)
  }

  claim every name: Name {
    @current.variables.get(name) == (old @current).variable_after(change, name)
  }

  @current.apply(change)
  @edits.push(change)
}

spec fn has_no_extra_variables(current: Diagram, goal: Diagram) -> Bool {
  every name: Name {
    if current.variables.has(name) { goal.variables.has(name) }
  }
}

spec fn has_no_extra_boxes(current: Diagram, goal: Diagram) -> Bool {
  every name: Name {
    if current.boxes.has(name) { goal.boxes.has(name) }
  }
}

// The box is there with the goal's value and place, though its arrows may not be right yet.
spec fn is_drawn(current: Diagram, goal: Diagram, box: Name) -> Bool {
  current.boxes.get(box) is some(node)
    and goal.boxes.get(box) is some(wanted)
    and node.value == wanted.value
    and node.place == wanted.place
}

fn Script.remove_extra_variables(edit self, goal: Diagram) {
  claim identical(@start, old @start)
  claim has_no_extra_variables(@current, goal)

  names = @current.variables.keys()
  for at, name in names {
    invariant identical(@start, old @start)
    invariant every left: Name {
      if @current.variables.has(left) { goal.variables.has(left) or names[at..].has(left) }
    }

    if not goal.variables.has(name) { @add(:remove_variable(name)) }
  }
}

fn Script.delete_extra_boxes(edit self, goal: Diagram) {
  proved require has_no_extra_variables(@current, goal)
  claim identical(@start, old @start)
  claim has_no_extra_variables(@current, goal), has_no_extra_boxes(@current, goal)

  boxes = @current.boxes.keys()
  for at, box in boxes {
    invariant identical(@start, old @start)
    invariant has_no_extra_variables(@current, goal)
    invariant every left: Name {
      if @current.boxes.has(left) { goal.boxes.has(left) or boxes[at..].has(left) }
    }

    if not goal.boxes.has(box) { @add(:delete_box(box)) }
  }
}

fn Script.draw_boxes(edit self, goal: Diagram) {
  proved require has_no_extra_variables(@current, goal), has_no_extra_boxes(@current, goal)
  claim identical(@start, old @start)
  claim has_no_extra_variables(@current, goal), has_no_extra_boxes(@current, goal)
  claim every box, _ in goal.boxes { is_drawn(@current, goal, box) }

  for box, wanted in goal.boxes {
    invariant identical(@start, old @start)
    invariant has_no_extra_variables(@current, goal), has_no_extra_boxes(@current, goal)
    invariant every done, _ in goal.boxes { _rest.has(done) or is_drawn(@current, goal, done) }

    if not @current.boxes.has(box) { @add(:new_box(box, wanted.value, wanted.place)) }
    if @current.boxes[box].value != wanted.value { @add(:set_value(box, wanted.value)) }
    if @current.boxes[box].place != wanted.place { @add(:move_box(box, wanted.place)) }
  }
}

fn Script.draw_arrows(edit self, goal: Diagram) {
  proved require has_no_extra_variables(@current, goal), has_no_extra_boxes(@current, goal)
  proved require every box, _ in goal.boxes { is_drawn(@current, goal, box) }
  claim identical(@start, old @start)
  claim has_no_extra_variables(@current, goal)
  claim every box: Name { @current.boxes.get(box) == goal.boxes.get(box) }

  for box, wanted in goal.boxes {
    invariant identical(@start, old @start)
    invariant has_no_extra_variables(@current, goal), has_no_extra_boxes(@current, goal)
    invariant every any_box, _ in goal.boxes { is_drawn(@current, goal, any_box) }
    invariant every done, node in goal.boxes { _rest.has(done) or @current.boxes.get(done) == node }

    if @current.boxes[box].next != wanted.next { @add(:link(box, :next, wanted.next)) }
    if @current.boxes[box].prev != wanted.prev { @add(:link(box, :prev, wanted.prev)) }
  }
}

fn Script.set_variables(edit self, goal: Diagram) {
  proved require has_no_extra_variables(@current, goal)
  claim identical(@start, old @start)
  claim every box: Name { @current.boxes.get(box) == (old @current).boxes.get(box) }
  claim every name: Name { @current.variables.get(name) == goal.variables.get(name) }

  for name, target in goal.variables {
    invariant identical(@start, old @start)
    invariant has_no_extra_variables(@current, goal)
    invariant every box: Name { @current.boxes.get(box) == (old @current).boxes.get(box) }
    invariant every done, _ in goal.variables {
      _rest.has(done) or @current.variables.get(done) == goal.variables.get(done)
    }

    if @current.variables.get(name) != some(target) { @add(:set_variable(name, target)) }
  }
}
