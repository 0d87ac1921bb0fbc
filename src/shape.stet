// A diagram's structure as a value. Two shapes are equal exactly when their diagrams have the same
// structure, so a guess can be found among many others without walking any of them.
part of structure

// A box without its name or its place. Each arrow is a position in the outline's `boxes`.
data NumberedBox { value: Value, next: Int?, prev: Int? }

// The variables in alphabetical order, and the boxes in the order that they're reached from those.
data Outline { variables: List<Name>, targets: List<Int?>, boxes: List<NumberedBox> }

// The digest comes first so that `==` tells two shapes apart at once, however much they have in
// common. Shapes whose digests match still have their outlines compared.
pub type Shape { digest: [u8; 32], outline: Frozen<Outline> }
  claim @digest == digest_of(@outline)

fn digest_of(outline: Outline) -> [u8; 32] { sha256.sha256("{outline}") }

pub fn Shape.has_digest_of(self, other: Shape) -> Bool {
  sha256.constant_time_eq(@digest, other.digest)
}

// An equal shape in memory of its own, which takes as long to compare with this one as any other.
pub fn Shape.unshared(self) -> Shape { Shape { ..self, outline: Frozen.of(@outline.value) } }

pub fn shape_of(drawn: Diagram) -> Shape {
  claim result.describes(drawn)

  variables = drawn.variables.keys().sorted()
  order = reached_boxes(drawn, variables)
  outline = Outline {
    targets: variables.map(name => position(order, drawn.variables[name])),
    boxes: order.map(box => numbered(order, drawn.boxes[box])),
    variables,
  }

  Shape { digest: digest_of(outline), outline: Frozen.of(outline) }
}

// The boxes that the variables reach, breadth first.
fn reached_boxes(drawn: Diagram, variables: [Name]) -> List<Name> {
  claim is_whole_walk(drawn, variables, result)

  var order = List<Name>()
  for at, name in variables {
    invariant order == roots(drawn, variables[..at])

    if drawn.variables[name] is some(box) { order.push_unique(box) }
  }

  var visited = 0
  while visited < order.size {
    invariant order == walk(drawn, variables, visited)

    node = drawn.boxes[order[visited]]
    if node.next is some(box) { order.push_unique(box) }
    if node.prev is some(box) { order.push_unique(box) }
    visited += 1
  }

  order
}

fn numbered(order: [Name], node: Node) -> NumberedBox {
  NumberedBox {
    value: node.value,
    next: position(order, node.next),
    prev: position(order, node.prev),
  }
}

fn position(order: [Name], target: Name?) -> Int? {
  claim is_position(order, target, result)

  order.find(try target) else panic("the walk reaches every target")
}
