// A slow and obvious model of structure, for tests. It calls nothing of structure.stet's.
import ./diagram { Diagram }

// Describes a diagram without its boxes' names or places, by numbering them as it meets them.
pub fn outline(drawn: Diagram) -> Text {
  var seen = List<Text>(), text = ""
  for name in drawn.variables.keys().sorted() {
    text.add("{name}={describe(drawn, drawn.variables[name], edit seen)} ")
  }

  text
}

fn describe(drawn: Diagram, target: diagram.Name?, edit seen: List<Text>) -> Text {
  box = target else return "null"
  if seen.find(box) is some(number) { return "#{number}" }
  seen.push(box)
  node = drawn.boxes[box]
  next = describe(drawn, node.next, edit seen)
  "( {node.value} {next} {describe(drawn, node.prev, edit seen)} )"
}
