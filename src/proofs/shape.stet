// Why two shapes are equal exactly when their diagrams have the same structure. The walks of two
// such diagrams stay in step, so they number their boxes alike. And if two outlines are equal, any
// path leads to the same position in both.
part of structure

// ## The order of a walk

spec fn with_target(order: [Name], target: Name?) -> [Name] {
  if target is some(box) and not order.has(box) { order + [box] } else { order }
}

// The boxes that these variables point to.
spec fn roots(drawn: Diagram, variables: [Name]) -> [Name] {
  last = variables.last() else return []
  with_target(roots(drawn, variables[..variables.size - 1]), reach(drawn, :variable(last)))
}

// The boxes that have been met once the arrows of the first few have been followed.
spec fn walk(drawn: Diagram, variables: [Name], visited: Int) -> [Name] {
  if visited <= 0 { return roots(drawn, variables) }
  order = walk(drawn, variables, visited - 1)
  box = order.get(visited - 1) else return order
  node = drawn.boxes.get(box) else return order
  with_target(with_target(order, node.next), node.prev)
}

spec fn is_whole_walk(drawn: Diagram, variables: [Name], order: [Name]) -> Bool {
  order == walk(drawn, variables, order.size)
}

// ## What an outline says of its diagram

spec fn is_position(order: [Name], target: Name?, at: Int?) -> Bool {
  box = target else return at is none
  at is some(i) and order.find(box) == i
}

spec fn Outline.describes(self, drawn: Diagram, order: [Name]) -> Bool {
  @variables.strictly_sorted((one, other) => one < other)
    and (every name: Name { @variables.has(name) == drawn.variables.has(name) })
    and @targets.size == @variables.size
    and (every i, name in @variables {
      is_position(order, reach(drawn, :variable(name)), @targets[i])
    })
    and @boxes.size == order.size
    and every i, box in order {
      drawn.boxes.get(box) is some(node)
        and @boxes[i].value == node.value
        and is_position(order, node.next, @boxes[i].next)
        and is_position(order, node.prev, @boxes[i].prev)
    }
}

spec fn Outline.order_in(self, drawn: Diagram) -> [Name] { walk(drawn, @variables, @boxes.size) }

pub spec fn Shape.describes(self, drawn: Diagram) -> Bool {
  opaque
  @outline.describes(drawn, @outline.order_in(drawn))
}

pub proof fn shapes_decide_structure(one: Shape, a: Diagram, other: Shape, b: Diagram) {
  require one.describes(a), other.describes(b)
  claim (one == other) == is_alike(a, b)

  if one == other {
    same_outline_is_alike(one.outline, a, one.outline.order_in(a), b, one.outline.order_in(b))
  }

  if is_alike(a, b) { alike_has_same_outline(one.outline, a, other.outline, b) }
}

// ## Equal outlines have the same structure

spec fn Outline.locate(self, path: Path) -> Int? {
  match path {
    :variable(name) => try @targets.get(try @variables.find(name))
    :follow(before, :next) => (try @boxes.get(try @locate(before))).next
    :follow(before, :prev) => (try @boxes.get(try @locate(before))).prev
  }
}

proof fn path_is_located(outline: Outline, drawn: Diagram, order: [Name], path: Path) {
  require outline.describes(drawn, order)
  claim is_position(order, reach(drawn, path), outline.locate(path))

  if path is :follow(before, _) { path_is_located(outline, drawn, order, before) }
}

proof fn same_outline_is_alike(
  outline: Outline,
  a: Diagram,
  in_a: [Name],
  b: Diagram,
  in_b: [Name],
) {
  require outline.describes(a, in_a), outline.describes(b, in_b)
  claim is_alike(a, b)

  prove every path: Path {
    is_position(in_a, reach(a, path), outline.locate(path))
      and is_position(in_b, reach(b, path), outline.locate(path))
      and value_at(a, path) == value_at(b, path)
  } by {
    // The outline alone decides where the path ends, so it ends there in both.
    path_is_located(outline, a, in_a, path)
    path_is_located(outline, b, in_b, path)
  }
}

// ## The same structure has equal outlines

spec fn are_in_step(a: Diagram, b: Diagram, in_a: [Name], in_b: [Name]) -> Bool {
  in_a.size == in_b.size and every i, box in in_a { is_met(a, b, box, in_b[i]) }
}

proof fn target_keeps_step(
  a: Diagram,
  b: Diagram,
  in_a: [Name],
  in_b: [Name],
  left: Name?,
  right: Name?,
) {
  require is_alike(a, b), are_in_step(a, b, in_a, in_b), is_met(a, b, left, right)
  claim are_in_step(a, b, with_target(in_a, left), with_target(in_b, right))
  claim (left is none) == (right is none)
  claim if left is some(box) and right is some(partner) { in_a.find(box) == in_b.find(partner) }

  // The sharing is the same, so a target that one walk has met, the other met at the same step.
  prove every i, box in in_a { (left == box) == (right == in_b[i]) }
}

proof fn roots_are_in_step(a: Diagram, b: Diagram, variables: [Name]) {
  require is_alike(a, b)
  claim are_in_step(a, b, roots(a, variables), roots(b, variables))

  if variables.last() is some(last) {
    earlier = variables[..variables.size - 1]
    path = Path.variable(last)
    roots_are_in_step(a, b, earlier)
    target_keeps_step(a, b, roots(a, earlier), roots(b, earlier), reach(a, path), reach(b, path))
  }
}

proof fn walks_are_in_step(a: Diagram, b: Diagram, variables: [Name], visited: Int) {
  require is_alike(a, b)
  claim are_in_step(a, b, walk(a, variables, visited), walk(b, variables, visited))

  if visited <= 0 {
    roots_are_in_step(a, b, variables)
  } else {
    walks_are_in_step(a, b, variables, visited - 1)
    (in_a, in_b) = (walk(a, variables, visited - 1), walk(b, variables, visited - 1))
    if visited <= in_a.size {
      arrows_are_met(a, b, in_a[visited - 1], in_b[visited - 1])
      (left, right) = (a.boxes[in_a[visited - 1]], b.boxes[in_b[visited - 1]])
      target_keeps_step(a, b, in_a, in_b, left.next, right.next)
      target_keeps_step(
        a,
        b,
        with_target(in_a, left.next),
        with_target(in_b, right.next),
        left.prev,
        right.prev,
      )
    }
  }
}

proof fn whole_walk_is_final(drawn: Diagram, variables: [Name], order: [Name], visited: Int) {
  require is_whole_walk(drawn, variables, order), order.size <= visited
  claim walk(drawn, variables, visited) == order

  if visited > order.size { whole_walk_is_final(drawn, variables, order, visited - 1) }
}

proof fn alike_has_same_outline(one: Outline, a: Diagram, other: Outline, b: Diagram) {
  require is_alike(a, b), one.describes(a, one.order_in(a)), other.describes(b, other.order_in(b))
  claim one == other

  same_members_sorted(one.variables, other.variables, (left, right) => left < right)
  (in_a, in_b) = (one.order_in(a), other.order_in(b))
  end = max(in_a.size, in_b.size)
  whole_walk_is_final(a, one.variables, in_a, end)
  whole_walk_is_final(b, one.variables, in_b, end)
  walks_are_in_step(a, b, one.variables, end)

  prove every i, name in one.variables { one.targets[i] == other.targets[i] } by {
    target_keeps_step(a, b, in_a, in_b, reach(a, :variable(name)), reach(b, :variable(name)))
  }

  prove every i, box in in_a { one.boxes[i] == other.boxes[i] } by {
    arrows_are_met(a, b, box, in_b[i])
    target_keeps_step(a, b, in_a, in_b, a.boxes[box].next, b.boxes[in_b[i]].next)
    target_keeps_step(a, b, in_a, in_b, a.boxes[box].prev, b.boxes[in_b[i]].prev)
  }
}
