test "an outbox that overflows ends with the last message that fit, and never skips one" {
  var outbox = Outbox()
  outbox.add(Frozen.of("a".repeat(max_size)))
  expect outbox.take_all() == Delivery { text: "a".repeat(max_size), farewell: none }
  expect outbox.is_empty()

  for text in ["b", "c".repeat(max_size), "d"] { outbox.add(Frozen.of(text)) }
  expect outbox.take_all() == Delivery { text: "b", farewell: :too_slow }
}

test "a client may fall 1 MiB behind, and not a byte more" {
  extra = each(0, 1)
  var outbox = Outbox()
  for size in [1_048_000, 576 + extra] { outbox.add(Frozen.of("a".repeat(size))) }
  expect outbox.take_all().farewell == if extra == 1 { :too_slow } else { none }
}
