import ./plain
import ./samples { SmallEdit, edit_of, edited, scribbled, three_boxes }

fn edits_of(script: Str) -> List<Edit> { script.split(';').map(edit_of) }

expect edits_between(three_boxes(), three_boxes()) == []

test "only what differs is edited" {
  guess = edited(three_boxes(), "NEW n 9 0 0; LINK a next n; VAR p n")
  answer = edited(three_boxes(), "NEW d 4 3 0; LINK c next d; VALUE b 7; MOVE c 2 1; VAR head b")
  expect edits_between(guess, answer) == edits_of(
    "UNVAR p; DELETE n; VALUE b 7; MOVE c 2 1; NEW d 4 3 0; LINK a next b; LINK c next d; VAR head b"
  )
}

test "the edits reach the goal, and never need more room than its start or its end" (
  left: [SmallEdit],
  right: [SmallEdit],
) {
  (start, goal) = (scribbled(three_boxes(), left), scribbled(three_boxes(), right))
  var current = copy start
  for change in each(edits_between(start, goal), correct(start, goal)) {
    current.apply(change)
    expect current.boxes.size <= max(start.boxes.size, goal.boxes.size)
    expect current.variables.size <= max(start.variables.size, goal.variables.size)
  }

  expect current == goal
}

test "a box that was only named differently is renamed, even in a wrong guess" {
  answer = edited(three_boxes(), "NEW d 4 3 0; LINK c next d")
  expect correct(edited(three_boxes(), "NEW mine 4 9 9; LINK c next mine"), answer)
    == edits_of("RENAME mine d; MOVE d 3 0")
  expect correct(edited(three_boxes(), "NEW mine 4 3 0; LINK b next mine"), answer)
    == edits_of("RENAME mine d; LINK b next c; LINK c next d")
}

test "two boxes can trade names, even if the first spare name is taken" {
  answer = edited(three_boxes(), "NEW spare1 0 0 0")
  expect correct(edited(answer, "RENAME a x; RENAME b a; RENAME x b"), answer)
    == edits_of("RENAME a spare2; RENAME b a; RENAME spare2 b")
}

test "a right guess stays right through every edit of its correction" (
  drawn: [SmallEdit],
  tried: [SmallEdit],
) {
  answer = scribbled(three_boxes(), drawn)
  var guess = copy answer
  for small in tried {
    changed = scribbled(guess, [small])
    if plain.outline(changed) == plain.outline(answer) { guess = changed }
  }

  for change in correct(guess, answer) {
    guess.apply(change)
    expect plain.outline(guess) == plain.outline(answer)
  }

  expect guess == answer
}
