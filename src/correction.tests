import ./samples { SmallEdit, edit_of, edited, scribbled, three_boxes }

fn edits_of(script: Str) -> List<Edit> { script.split(';').map(edit_of) }

expect edits_between(three_boxes(), three_boxes()) == []

test "only what differs is edited" {
  guess = edited(three_boxes(), "NEW n 9 0 0; LINK a next n; VAR p n")
  answer = edited(three_boxes(), "NEW d 4 3 0; LINK c next d; VALUE b 7; MOVE c 2 1; VAR head b")
  expect edits_between(guess, answer) == edits_of(
    "UNVAR p; DELETE n; VALUE b 7; MOVE c 2 1; NEW d 4 3 0; LINK a next b; LINK c next d; VAR head b"
  )
}

test "the edits reach the goal, and never need more room than its start or its end" (
  left: [SmallEdit],
  right: [SmallEdit],
) {
  (start, goal) = (scribbled(three_boxes(), left), scribbled(three_boxes(), right))
  var current = copy start
  for change in edits_between(start, goal) {
    current.apply(change)
    expect current.boxes.size <= max(start.boxes.size, goal.boxes.size)
    expect current.variables.size <= max(start.variables.size, goal.variables.size)
  }

  expect current == goal
}
