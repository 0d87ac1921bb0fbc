// Decides whether two diagrams have the same structure.
import sha256
import ./diagram { Arrow, Diagram, Name, Node, Value }

part shape, proofs/structure, proofs/shape

// An expression that a student could write, such as head.next.prev.
pub spec type Path = variable(Name) | follow(Path, Arrow)

// The box that a path leads to, or none if it meets a null or a variable that isn't there.
pub spec fn reach(drawn: Diagram, path: Path) -> Name? {
  match path {
    :variable(name) => try drawn.variables.get(name)
    :follow(before, arrow) => (try drawn.boxes.get(try reach(drawn, before))).target(arrow)
  }
}

pub spec fn value_at(drawn: Diagram, path: Path) -> Value? {
  (try drawn.boxes.get(try reach(drawn, path))).value
}

// **Structure.** The same variables reach the same values with the same sharing.
pub spec fn is_alike(a: Diagram, b: Diagram) -> Bool {
  (every name: Name { a.variables.has(name) == b.variables.has(name) })
    and (every path: Path { value_at(a, path) == value_at(b, path) })
    and every one: Path {
      every other: Path {
        (reach(a, one) == reach(a, other)) == (reach(b, one) == reach(b, other))
      }
    }
}

// Which box of one diagram plays the part of which box of another.
type Pairing { partners: Map<Name, Name> = Map(), owners: Map<Name, Name> = Map() }
  claim every box, partner in @partners { @owners.get(partner) == box }
  claim every partner, box in @owners { @partners.get(box) == partner }

// Records that the same path leads to these two targets. Returns false if that shows that the
// diagrams differ, as only one is null or a box would need two partners.
fn Pairing.add(edit self, left: Name?, right: Name?) -> Bool {
  claim if result {
    are_paired(@partners, left, right)
  } else {
    clashes(old @partners, left, right)
  }

  claim only_adds(old @partners, @partners, left, right)

  box = left else return right is none
  partner = right else return false
  if @partners.get(box) is some(known) { return known == partner }
  if @owners.has(partner) { return false }
  @partners[box] = partner
  @owners[partner] = box
  true
}

pub spec fn pairs_only_boxes(partners: Map<Name, Name>, a: Diagram, b: Diagram) -> Bool {
  every box, partner in partners { a.boxes.has(box) and b.boxes.has(partner) }
}

// Walks both diagrams in step from their variables. If they have the same structure, it returns the
// partner in `b` of each box that a variable reaches in `a`.
pub fn pair_boxes(a: Diagram, b: Diagram) -> Map<Name, Name>? {
  claim (result is not none) == is_alike(a, b)
  claim if result is some(partners) { pairs_only_boxes(partners, a, b) }

  if b.variables.any((name, _) => not a.variables.has(name)) { return none }

  var pairing = Pairing {}
  for name, target in a.variables {
    invariant all_met(a, b, pairing.partners)
    invariant every done, _ in a.variables {
      _rest.has(done) or agrees_on_variable(a, b, pairing.partners, done)
    }

    other = try b.variables.get(name)
    proof variable_is_met(a, b, name)
    proof clash_is_a_difference(a, b, pairing.partners, target, other)
    if not pairing.add(target, other) { return none }
  }

  // A new pair goes at the end of the map, so the map is also the queue of pairs to visit.
  var visited = 0
  while visited < pairing.partners.size {
    invariant 0 <= visited <= pairing.partners.size
    invariant all_met(a, b, pairing.partners)
    invariant every name, _ in a.variables { agrees_on_variable(a, b, pairing.partners, name) }
    invariant every i in 0..visited {
      agrees_on_box(a, b, pairing.partners, pairing.partners.key_at(i))
    }

    box = copy pairing.partners.key_at(visited)
    partner = copy pairing.partners.value_at(visited)
    proof arrows_are_met(a, b, box, partner)
    (left, right) = (a.boxes[box], b.boxes[partner])
    if left.value != right.value { return none }

    proof clash_is_a_difference(a, b, pairing.partners, left.next, right.next)
    if not pairing.add(left.next, right.next) { return none }

    proof clash_is_a_difference(a, b, pairing.partners, left.prev, right.prev)
    if not pairing.add(left.prev, right.prev) { return none }
    visited += 1
  }

  proof full_pairing_is_alike(a, b, pairing)
  pairing.partners
}

pub fn have_same_structure(a: Diagram, b: Diagram) -> Bool {
  claim result == is_alike(a, b)

  pair_boxes(a, b) is not none
}
