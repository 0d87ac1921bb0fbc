// A box-and-arrow diagram, and the edits that change it.

// The name of a box or a variable.
pub type Name = Text where is_name(it)

// What a box holds. Values are compared as text, so 7 and 07 differ.
pub type Value = Text where is_value(it)

fn is_name(text: Str) -> Bool {
  1 <= text.size <= 32
    and text != "null"
    and text.bytes.all(byte => byte.is_letter() or byte.is_digit() or byte == '_')
}

fn is_value(text: Str) -> Bool {
  1 <= text.size <= 64 and text.chars.all(char => char != ' ' and not char.is_unsafe_to_print())
}

pub data Place { x: i32, y: i32 }

// Every box has both of these arrows, which start out null.
pub type Arrow = next | prev

// A box in the diagram. An arrow that's none is null.
pub data Node { value: Value, place: Place, next: Name? = none, prev: Name? = none }

pub fn Node.target(self, arrow: Arrow) -> Name? {
  match arrow {
    :next => @next
    :prev => @prev
  }
}

pub type Diagram {
  pub readonly variables: Map<Name, Name?> = Map(),
  pub readonly boxes: Map<Name, Node> = Map(),
}
  // Nothing points to a box that isn't there.
  claim every _, target in @variables { is_valid_target(@boxes, target) }
  claim every _, node in @boxes {
    is_valid_target(@boxes, node.next) and is_valid_target(@boxes, node.prev)
  }

fn is_valid_target(boxes: Map<Name, Node>, target: Name?) -> Bool {
  box = target else return true
  boxes.has(box)
}

pub fn Diagram.new() -> Diagram { Diagram {} }

pub type Edit =
  | new_box(box: Name, value: Value, place: Place)
  | set_value(box: Name, value: Value)
  | move_box(box: Name, place: Place)
  | link(box: Name, arrow: Arrow, target: Name?)
  | rename_box(box: Name, name: Name)  // Whatever pointed to the box still does.
  | delete_box(box: Name)              // Whatever pointed to the box becomes null.
  | set_variable(variable: Name, target: Name?)
  | remove_variable(variable: Name)

// Why an edit makes no sense for a diagram.
pub type Misfit = name_taken | no_such_box | no_such_variable

pub fn Diagram.misfit(self, change: Edit) -> Misfit? {
  match change {
    :new_box(box, _, _) if @boxes.has(box) => :name_taken
    :set_value(box, _) | :move_box(box, _) | :link(box, _, _) | :delete_box(box)
      if not @boxes.has(box) => :no_such_box
    :rename_box(box, _) if not @boxes.has(box) => :no_such_box
    :rename_box(_, name) if @boxes.has(name) => :name_taken
    :link(_, _, target) | :set_variable(_, target) if not is_valid_target(@boxes, target) =>
      :no_such_box
    :remove_variable(variable) if not @variables.has(variable) => :no_such_variable
    else => none
  }
}

pub fn Diagram.apply(edit self, change: Edit) {
  require @misfit(change) is none
  claim every name: Name { @boxes.get(name) == (old self).box_after(change, name) }
  claim every name: Name {
    @variables.get(name) == (old self).variable_after(change, name)
  }

  // The claims above share `redirected` and `with_redirect` with the code, and these don't.
  claim if change is :rename_box(box, name) { arrows_follow(old self, self, box, name) }
  claim if change is :delete_box(box) { arrows_follow(old self, self, box, none) }

  match change {
    :new_box(box, value, place) => @boxes[box] = Node { value, place }
    :set_value(box, value) => @boxes[box].value = value
    :move_box(box, place) => @boxes[box].place = place
    :link(box, :next, target) => @boxes[box].next = target
    :link(box, :prev, target) => @boxes[box].prev = target
    :rename_box(box, name) => {
      redirect(edit @variables, edit @boxes, box, name)
      node = @boxes.swap_remove(box) else panic("the edit fits")
      @boxes[name] = node
    }
    :delete_box(box) => {
      redirect(edit @variables, edit @boxes, box, none)
      @boxes.swap_remove(box)
    }
    :set_variable(variable, target) => @variables[variable] = target
    :remove_variable(variable) => @variables.swap_remove(variable)
  }
}

// Returns the edited diagram, or none if the edit doesn't fit.
pub fn Diagram.after(self, change: Edit) -> Diagram? {
  if @misfit(change) is not none { return none }
  var edited = copy self
  edited.apply(change)
  edited
}

// What an edit does to one box.
pub spec fn Diagram.box_after(self, change: Edit, name: Name) -> Node? {
  node = @boxes.get(name)
  match change {
    :new_box(box, value, place) if box == name => Node { value, place }
    :set_value(box, value) if box == name => Node { ..try node, value }
    :move_box(box, place) if box == name => Node { ..try node, place }
    :link(box, :next, target) if box == name => Node { ..try node, next: target }
    :link(box, :prev, target) if box == name => Node { ..try node, prev: target }
    :rename_box(box, _) if box == name => none
    :rename_box(box, to) =>
      (try @boxes.get(if to == name { box } else { name })).with_redirect(box, to)
    :delete_box(box) => if box == name { none } else { (try node).with_redirect(box, none) }
    else => node
  }
}

// What an edit does to one variable. It's none if there's no such variable afterward.
pub spec fn Diagram.variable_after(self, change: Edit, name: Name) -> (Name?)? {
  match change {
    :set_variable(variable, target) if variable == name => some(target)
    :remove_variable(variable) if variable == name => none
    :rename_box(box, to) => some(redirected(try @variables.get(name), box, to))
    :delete_box(box) => some(redirected(try @variables.get(name), box, none))
    else => @variables.get(name)
  }
}

// Whatever pointed to `from` now points to `to`, and no other arrow, value or place has changed.
spec fn arrows_follow(before: Diagram, after: Diagram, from: Name, to: Name?) -> Bool {
  (every name, was in before.variables {
    after.variables.get(name) is some(now) and follows(was, now, from, to)
  })
    and every box, now in after.boxes {
      before.boxes.get(if to == box { from } else { box }) is some(was)
        and (now.value == was.value and now.place == was.place)
        and follows(was.next, now.next, from, to)
        and follows(was.prev, now.prev, from, to)
    }
}

spec fn follows(was: Name?, now: Name?, from: Name, to: Name?) -> Bool {
  if was == from { now == to } else { now == was }
}

// Makes whatever points to `from` point to `to`.
fn redirect(edit variables: Map<Name, Name?>, edit boxes: Map<Name, Node>, from: Name, to: Name?) {
  claim every name: Name { variables.has(name) == (old variables).has(name) }
  claim every name: Name { boxes.has(name) == (old boxes).has(name) }
  claim every name, target in variables { target == redirected((old variables)[name], from, to) }
  claim every name, node in boxes { node == (old boxes)[name].with_redirect(from, to) }

  for _, edit target in variables {
    if target == from { target = to }
  }

  for _, edit node in boxes {
    if node.next == from or node.prev == from { node = node.with_redirect(from, to) }
  }
}

fn redirected(target: Name?, from: Name, to: Name?) -> Name? {
  if target == from { to } else { target }
}

fn Node.with_redirect(self, from: Name, to: Name?) -> Node {
  Node { ..self, next: redirected(@next, from, to), prev: redirected(@prev, from, to) }
}
