import ./plain
import ./samples { SmallEdit, edited, scribbled, three_boxes }

test "names, places and boxes that nothing reaches make no difference" {
  other = edited(
    Diagram(),
    "NEW a 3 9 9; NEW z 2 8 8; NEW c 1 7 7; NEW lost 4 0 0; LINK lost next z; "
      + "LINK z next a; LINK c next z; VAR head c",
  )
  expect pair_boxes(three_boxes(), other)
    == Map.of_pairs<Name, Name>([("a", "c"), ("b", "z"), ("c", "a")])
  expect have_same_structure(Diagram(), edited(Diagram(), "NEW a 1 0 0"))
}

test "a variable, a value or an arrow makes a difference" {
  other = edited(
    three_boxes(),
    each("VAR p null", "UNVAR head; VAR first a", "VALUE c 03", "LINK c next a", "LINK b prev a"),
  )
  expect not have_same_structure(three_boxes(), other)
  expect not have_same_structure(other, three_boxes())
}

test "sharing makes a difference, even when every path finds the same values" {
  shared = edited(three_boxes(), "VAR tail c")
  copied = edited(three_boxes(), "NEW d 3 0 0; VAR tail d")
  expect not have_same_structure(shared, copied) and not have_same_structure(copied, shared)

  ring_of_one = edited(Diagram(), "NEW a 1 0 0; LINK a next a; VAR head a")
  ring_of_two = edited(ring_of_one, "NEW b 1 0 0; LINK a next b; LINK b next a")
  expect not have_same_structure(ring_of_one, ring_of_two)
  expect not have_same_structure(ring_of_two, ring_of_one)
}

test "it agrees with a plain model" (both: [SmallEdit], left: [SmallEdit], right: [SmallEdit]) {
  start = scribbled(three_boxes(), both)
  (a, b) = (scribbled(start, left), scribbled(start, right))
  expect have_same_structure(a, b) == (plain.outline(a) == plain.outline(b))
  expect (shape_of(a) == shape_of(b)) == (plain.outline(a) == plain.outline(b))
}

test "a shape ignores the order in which variables and boxes were drawn" {
  one = edited(Diagram(), "NEW a 1 0 0; NEW b 2 0 0; LINK a next b; VAR head a; VAR tail b")
  other = edited(Diagram(), "NEW a 2 5 5; NEW b 1 0 0; LINK b next a; VAR tail a; VAR head b")
  expect shape_of(one) == shape_of(other)
  expect shape_of(one) != shape_of(edited(other, "NEW twin 2 0 0; VAR tail twin"))
}
