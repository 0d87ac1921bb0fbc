import ./samples { edit_of, edited, three_boxes }

test "each edit changes just what it names" {
  after = edited(
    three_boxes(),
    "VALUE a 9; MOVE b 5 -6; LINK b prev a; LINK b next null; VAR tail c; VAR p null; UNVAR head",
  )
  expect after.variables == Map.of_pairs<Name, Name?>([("tail", "c"), ("p", none)])
  expect after.boxes.size == 3
  expect after.boxes["a"] == Node { value: "9", place: Place { x: 0, y: 0 }, next: "b" }
  expect after.boxes["b"] == Node { value: "2", place: Place { x: 5, y: -6 }, prev: "a" }
  expect after.boxes["c"] == three_boxes().boxes["c"]
}

test "deleting a box makes whatever pointed to it null" {
  expect edited(three_boxes(), "VAR p b; LINK c prev b; LINK b prev b; DELETE b")
    == edited(Diagram(), "NEW a 1 0 0; NEW c 3 2 0; VAR head a; VAR p null")
}

test "renaming a box keeps its arrows, and whatever pointed to it" {
  expect edited(three_boxes(), "VAR p b; LINK b prev b; RENAME b z") == edited(
    three_boxes(),
    "DELETE b; NEW z 2 1 0; LINK a next z; LINK z next c; LINK z prev z; VAR p z",
  )
}

test "two arrows from one box to another both follow a rename" {
  node = edited(three_boxes(), "LINK a prev b; RENAME b z").boxes["a"]
  expect node.next == "z" and node.prev == "z"
}

test "an edit that doesn't fit is told why" {
  expect three_boxes().misfit(edit_of("NEW a 1 0 0")) == :name_taken
  expect three_boxes().misfit(edit_of("RENAME a b")) == :name_taken
  expect three_boxes().misfit(edit_of("UNVAR a")) == :no_such_variable

  line = each(
    "VALUE z 1",
    "MOVE z 0 0",
    "LINK z next a",
    "LINK a prev z",
    "RENAME z y",
    "DELETE z",
    "VAR p z",
  )
  expect three_boxes().misfit(edit_of(line)) == :no_such_box
}
