import ./samples { edited, three_boxes }

fn guess(script: Str) -> Frozen<Diagram> { Frozen.of(edited(three_boxes(), script)) }

test "an idea lasts while someone holds it, and its number is never reused" {
  var tally = Tally()
  tally.submit(1, guess("VAR head b"))
  tally.submit(2, guess("VAR head c"))
  tally.submit(3, guess("DELETE a; MOVE b 9 9; VAR head b"))
  tally.submit(3, guess("DELETE a; VAR head b"))
  expect tally.counts() == Map.of_pairs([(1, 2), (2, 1)])

  tally.withdraw(1)
  tally.withdraw(2)
  tally.submit(4, guess("VAR head null"))
  expect tally.counts() == Map.of_pairs([(1, 1), (3, 1)])
  expect tally.example(1) == guess("DELETE a; VAR head b") and tally.example(2) is none
}
