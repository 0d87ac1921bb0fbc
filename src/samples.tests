// Diagrams for tests.
import ./diagram { Arrow, Diagram, Edit }
import ./protocol

pub fn edit_of(line: Str) -> Edit {
  protocol.parse_edit(line.words().list()) else panic("not an edit: {line}")
}

// Returns a diagram after some edits, which are separated by semicolons.
pub fn edited(take start: Diagram, script: Str) -> Diagram {
  for line in script.split(';') { start.apply(edit_of(line)) }

  start
}

// head -> a:1 -> b:2 -> c:3
pub const three_boxes_script =
  "NEW a 1 0 0; NEW b 2 1 0; NEW c 3 2 0; LINK a next b; LINK b next c; VAR head a"

pub fn three_boxes() -> Diagram { edited(Diagram(), three_boxes_script) }

// Generated edits use only a few names and values, so that they often meet.
pub type SmallBox = a | b | c | d
pub type SmallVariable = head | tail

pub type SmallEdit =
  | new_box(SmallBox, Bool)
  | set_value(SmallBox, Bool)
  | move_box(SmallBox, Bool)
  | link(SmallBox, Arrow, SmallBox?)
  | rename_box(SmallBox, SmallBox)
  | delete_box(SmallBox)
  | set_variable(SmallVariable, SmallBox?)
  | remove_variable(SmallVariable)

pub fn SmallEdit.full(self) -> Edit {
  edit_of(match self {
    :new_box(box, is_one) => "NEW {box.name} {if is_one { 1 } else { 2 }} 0 0"
    :set_value(box, is_one) => "VALUE {box.name} {if is_one { 1 } else { 2 }}"
    :move_box(box, is_left) => "MOVE {box.name} {if is_left { 0 } else { 1 }} 0"
    :link(box, arrow, target) => "LINK {box.name} {arrow.name} {target?.name else "null"}"
    :rename_box(box, name) => "RENAME {box.name} {name.name}"
    :delete_box(box) => "DELETE {box.name}"
    :set_variable(variable, target) => "VAR {variable.name} {target?.name else "null"}"
    :remove_variable(variable) => "UNVAR {variable.name}"
  })
}

// Returns a diagram after those of the edits that fit it.
pub fn scribbled(take start: Diagram, edits: [SmallEdit]) -> Diagram {
  for small in edits {
    if start.misfit(small.full()) is none { start.apply(small.full()) }
  }

  start
}
