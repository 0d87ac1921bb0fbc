// Diagrams for tests.
import ./diagram { Diagram, Edit }
import ./protocol

pub fn edit_of(line: Str) -> Edit {
  protocol.parse_edit(line.words().list()) else panic("not an edit: {line}")
}

// Returns a diagram after some edits, which are separated by semicolons.
pub fn edited(take start: Diagram, script: Str) -> Diagram {
  for line in script.split(';') { start.apply(edit_of(line)) }

  start
}

// head -> a:1 -> b:2 -> c:3
pub fn three_boxes() -> Diagram {
  edited(
    Diagram(),
    "NEW a 1 0 0; NEW b 2 1 0; NEW c 3 2 0; LINK a next b; LINK b next c; VAR head a",
  )
}
