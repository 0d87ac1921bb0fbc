// Works out the edits that turn one diagram into another.
import ./diagram { Diagram, Edit, Name }
import ./structure { pairs_only_boxes }

// The diagram after each edit in turn, or none if one of them doesn't fit.
pub spec fn replayed(start: Diagram, edits: [Edit]) -> Diagram? {
  last = edits.last() else return start
  (try replayed(start, edits[..edits.size - 1])).after(last)
}

// Every edit fits, and they end with the goal's variables, names, values, places and arrows.
pub spec fn leads_to(start: Diagram, edits: [Edit], goal: Diagram) -> Bool {
  replayed(start, edits) is some(end) and end == goal
}

// Removals come first, so the diagram is never larger on the way than at one of its ends.
pub fn edits_between(start: Diagram, goal: Diagram) -> List<Edit> {
  claim leads_to(start, result, goal)

  var script = Script { start: proof_only(start), edits: [], current: start }
  script.finish(goal)
  script.edits
}

// Like `edits_between`, but a box that the student only named differently is renamed and not drawn
// again. So a student who was right isn't told to change any value or arrow that a variable
// reaches.
pub fn correct(guess: Diagram, answer: Diagram) -> List<Edit> {
  claim leads_to(guess, result, answer)

  var script = Script { start: proof_only(guess), edits: [], current: guess }
  script.rename_boxes(structure.pair_boxes(guess, answer) else pair_by_value(guess, answer), answer)
  script.finish(answer)
  script.edits
}

// Pairs boxes that only the guess has with boxes of the same value that only the answer has.
fn pair_by_value(guess: Diagram, answer: Diagram) -> Map<Name, Name> {
  claim pairs_only_boxes(result, guess, answer)

  var missing = answer.boxes.entry_list().filter(box => not guess.boxes.has(box.key))
  var partners = Map<Name, Name>()
  for box, node in guess.boxes {
    invariant every other in missing { answer.boxes.has(other.key) }

    if answer.boxes.has(box) { continue }
    at = missing.find_where(other => other.value.value == node.value) else continue
    partners[box] = missing.remove(at).key
  }

  partners
}

// The edits so far, and where they lead.
type Script { start: ProofOnly<Diagram>, edits: List<Edit>, current: Diagram }
  claim replayed(@start, @edits) is some(end) and identical(end, @current)

fn Script.add(edit self, change: Edit) {
  // An edit that didn't fit would panic, and then one odd guess could stop the whole reveal.
  proved require @current.misfit(change) is none
  claim identical(@start, old @start)
  claim every name: Name {
    @current.boxes.get(name) == (old @current).box_after(change, name)
  }

  claim every name: Name {
    @current.variables.get(name) == (old @current).variable_after(change, name)
  }

  claim if change is :rename_box(box, to) {
    every name: Name {
      @current.boxes.has(name) == (name == to or (name != box and (old @current).boxes.has(name)))
    }
  }

  @current.apply(change)
  @edits.push(change)
}

// Gives each box its partner's name. No two boxes have the same partner.
fn Script.rename_boxes(edit self, partners: Map<Name, Name>, goal: Diagram) {
  proved require pairs_only_boxes(partners, @current, goal)
  claim identical(@start, old @start)

  var waiting = partners.filter((box, partner) => box != partner)
  while not waiting.is_empty() {
    invariant pairs_only_boxes(waiting, @current, goal)
    invariant every box, partner in waiting { box != partner }

    (box, name) = (copy waiting.key_at(0), copy waiting.value_at(0))
    waiting.swap_remove(box)
    prove pairs_only_boxes(waiting, @current, goal)

    // A box that has the name already steps aside if it has a partner too, and otherwise goes.
    if waiting.swap_remove(name) is some(its_partner) {
      spare = spare_name(@current, goal)
      @add(:rename_box(name, spare))
      waiting[spare] = its_partner
    } else if @current.boxes.has(name) {
      @add(:delete_box(name))
    }

    prove not waiting.has(box)
    prove pairs_only_boxes(waiting, @current, goal)
    @add(:rename_box(box, name))
  }
}

fn spare_name(current: Diagram, goal: Diagram) -> Name {
  claim not current.boxes.has(result) and not goal.boxes.has(result)

  var number = 1
  loop {
    name = Name.of("spare{number}") else panic("a number has at most 19 digits")
    if not current.boxes.has(name) and not goal.boxes.has(name) { return name }
    number += 1
  }
}

fn Script.finish(edit self, goal: Diagram) {
  claim leads_to(old @start, @edits, goal)

  @remove_extra_variables(goal)
  @delete_extra_boxes(goal)
  @draw_boxes(goal)
  @draw_arrows(goal)
  @set_variables(goal)
}

spec fn has_no_extra_variables(current: Diagram, goal: Diagram) -> Bool {
  every name: Name {
    if current.variables.has(name) { goal.variables.has(name) }
  }
}

spec fn has_no_extra_boxes(current: Diagram, goal: Diagram) -> Bool {
  every name: Name {
    if current.boxes.has(name) { goal.boxes.has(name) }
  }
}

// The box is there with the goal's value and place, though its arrows may not be right yet.
spec fn is_drawn(current: Diagram, goal: Diagram, box: Name) -> Bool {
  current.boxes.get(box) is some(node)
    and goal.boxes.get(box) is some(wanted)
    and node.value == wanted.value
    and node.place == wanted.place
}

fn Script.remove_extra_variables(edit self, goal: Diagram) {
  claim identical(@start, old @start)
  claim has_no_extra_variables(@current, goal)

  names = @current.variables.keys()
  for at, name in names {
    invariant every left: Name {
      if @current.variables.has(left) { goal.variables.has(left) or names[at..].has(left) }
    }

    invariant every i in at..names.size { @current.variables.has(names[i]) }

    if not goal.variables.has(name) { @add(:remove_variable(name)) }
  }
}

fn Script.delete_extra_boxes(edit self, goal: Diagram) {
  proved require has_no_extra_variables(@current, goal)
  claim identical(@start, old @start)
  claim has_no_extra_variables(@current, goal), has_no_extra_boxes(@current, goal)

  boxes = @current.boxes.keys()
  for at, box in boxes {
    invariant every left: Name {
      if @current.boxes.has(left) { goal.boxes.has(left) or boxes[at..].has(left) }
    }

    invariant every i in at..boxes.size { @current.boxes.has(boxes[i]) }

    if not goal.boxes.has(box) { @add(:delete_box(box)) }
  }
}

fn Script.draw_boxes(edit self, goal: Diagram) {
  proved require has_no_extra_variables(@current, goal), has_no_extra_boxes(@current, goal)
  claim identical(@start, old @start)
  claim has_no_extra_variables(@current, goal), has_no_extra_boxes(@current, goal)
  claim every box, _ in goal.boxes { is_drawn(@current, goal, box) }

  for box, wanted in goal.boxes {
    invariant identical(@start, old @start)
    invariant has_no_extra_variables(@current, goal), has_no_extra_boxes(@current, goal)
    invariant every done, _ in goal.boxes { _rest.has(done) or is_drawn(@current, goal, done) }

    if not @current.boxes.has(box) { @add(:new_box(box, wanted.value, wanted.place)) }
    if @current.boxes[box].value != wanted.value { @add(:set_value(box, wanted.value)) }
    if @current.boxes[box].place != wanted.place { @add(:move_box(box, wanted.place)) }
  }
}

fn Script.draw_arrows(edit self, goal: Diagram) {
  proved require has_no_extra_variables(@current, goal), has_no_extra_boxes(@current, goal)
  proved require every box, _ in goal.boxes { is_drawn(@current, goal, box) }
  claim identical(@start, old @start)
  claim has_no_extra_variables(@current, goal)
  claim every box: Name { @current.boxes.get(box) == goal.boxes.get(box) }

  for box, wanted in goal.boxes {
    invariant has_no_extra_variables(@current, goal), has_no_extra_boxes(@current, goal)
    invariant every any_box, _ in goal.boxes { is_drawn(@current, goal, any_box) }
    invariant every done, node in goal.boxes { _rest.has(done) or @current.boxes.get(done) == node }

    if @current.boxes[box].next != wanted.next { @add(:link(box, :next, wanted.next)) }
    if @current.boxes[box].prev != wanted.prev { @add(:link(box, :prev, wanted.prev)) }
  }
}

fn Script.set_variables(edit self, goal: Diagram) {
  proved require every box, _ in goal.boxes { @current.boxes.has(box) }
  proved require has_no_extra_variables(@current, goal)
  claim identical(@start, old @start)
  claim every box: Name { @current.boxes.get(box) == (old @current).boxes.get(box) }
  claim every name: Name { @current.variables.get(name) == goal.variables.get(name) }

  for name, target in goal.variables {
    invariant has_no_extra_variables(@current, goal)
    invariant every done, _ in goal.variables {
      _rest.has(done) or @current.variables.get(done) == goal.variables.get(done)
    }

    if @current.variables.get(name) != some(target) { @add(:set_variable(name, target)) }
  }
}
