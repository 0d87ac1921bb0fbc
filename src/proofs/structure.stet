// Why pair_boxes is right. Some path leads to each pair that it makes, so a clash is a real
// difference. And once every pair has been visited, any path leads to a pair, so none is missed.
part of structure

spec fn are_paired(partners: Map<Name, Name>, left: Name?, right: Name?) -> Bool {
  box = left else return right is none
  right is not none and partners.get(box) == right
}

spec fn clashes(partners: Map<Name, Name>, left: Name?, right: Name?) -> Bool {
  (left is none) != (right is none)
    or any box, partner in partners { (left == box) != (right == partner) }
}

spec fn only_adds(
  before: Map<Name, Name>,
  after: Map<Name, Name>,
  left: Name?,
  right: Name?,
) -> Bool {
  before.size <= after.size
    and (every i in 0..before.size { after.key_at(i) == before.key_at(i) })
    and (every box, partner in before { after.get(box) == partner })
    and every box, partner in after {
      before.get(box) == partner or (left == box and right == partner)
    }
}

// ## A clash is a real difference

// One path leads to `left` in `a` and to `right` in `b`.
spec fn is_met(a: Diagram, b: Diagram, left: Name?, right: Name?) -> Bool {
  opaque
  any path: Path { reach(a, path) == left and reach(b, path) == right }
}

spec fn all_met(a: Diagram, b: Diagram, partners: Map<Name, Name>) -> Bool {
  every box, partner in partners { is_met(a, b, box, partner) }
}

proof fn path_is_met(a: Diagram, b: Diagram, path: Path) {
  claim is_met(a, b, reach(a, path), reach(b, path))
}

proof fn variable_is_met(a: Diagram, b: Diagram, name: Name) {
  require a.variables.has(name), b.variables.has(name)
  claim is_met(a, b, a.variables[name], b.variables[name])

  path_is_met(a, b, :variable(name))
}

proof fn arrows_are_met(a: Diagram, b: Diagram, box: Name, partner: Name) {
  require is_met(a, b, box, partner)
  claim a.boxes.get(box) is some(left)
    and b.boxes.get(partner) is some(right)
    and is_met(a, b, left.next, right.next)
    and is_met(a, b, left.prev, right.prev)
    and (left.value == right.value or not is_alike(a, b))

  prove every path: Path {
    if reach(a, path) == box and reach(b, path) == partner {
      a.boxes.get(box) is some(left)
        and b.boxes.get(partner) is some(right)
        and is_met(a, b, left.next, right.next)
        and is_met(a, b, left.prev, right.prev)
        and value_at(a, path) == left.value
        and value_at(b, path) == right.value
    }
  } by {
    path_is_met(a, b, :follow(path, :next))
    path_is_met(a, b, :follow(path, :prev))
  }
}

proof fn clash_is_a_difference(
  a: Diagram,
  b: Diagram,
  partners: Map<Name, Name>,
  left: Name?,
  right: Name?,
) {
  require all_met(a, b, partners), is_met(a, b, left, right)
  claim if is_alike(a, b) { not clashes(partners, left, right) }
}

// ## No difference is missed

spec fn agrees_on_variable(a: Diagram, b: Diagram, partners: Map<Name, Name>, name: Name) -> Bool {
  a.variables.get(name) is some(left)
    and b.variables.get(name) is some(right)
    and are_paired(partners, left, right)
}

spec fn agrees_on_box(a: Diagram, b: Diagram, partners: Map<Name, Name>, box: Name) -> Bool {
  partners.get(box) is some(partner)
    and a.boxes.get(box) is some(left)
    and b.boxes.get(partner) is some(right)
    and left.value == right.value
    and are_paired(partners, left.next, right.next)
    and are_paired(partners, left.prev, right.prev)
}

spec fn is_full(a: Diagram, b: Diagram, partners: Map<Name, Name>) -> Bool {
  (every name, _ in b.variables { a.variables.has(name) })
    and (every name, _ in a.variables { agrees_on_variable(a, b, partners, name) })
    and every box, _ in partners { agrees_on_box(a, b, partners, box) }
}

proof fn path_is_paired(a: Diagram, b: Diagram, partners: Map<Name, Name>, path: Path) {
  require is_full(a, b, partners)
  claim are_paired(partners, reach(a, path), reach(b, path))
  claim value_at(a, path) == value_at(b, path)

  if path is :follow(before, _) { path_is_paired(a, b, partners, before) }
}

proof fn full_pairing_is_alike(a: Diagram, b: Diagram, pairing: Pairing) {
  require is_full(a, b, pairing.partners)
  claim is_alike(a, b)

  prove every path: Path {
    are_paired(pairing.partners, reach(a, path), reach(b, path))
      and value_at(a, path) == value_at(b, path)
  } by {
    path_is_paired(a, b, pairing.partners, path)
  }
}
