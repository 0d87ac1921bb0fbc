fn Outbox.take_all(edit self) -> Delivery {
  var text = ""
  loop {
    delivery = @take_some()
    expect delivery.text.size <= 20_000
    text.add(delivery.text)
    if not delivery.has_more { return Delivery { ..delivery, text } }
  }
}

test "an outbox that overflows ends with the last message that fit, and never skips one" {
  var outbox = Outbox()
  outbox.add("a".repeat(max_size))
  expect outbox.take_all()
    == Delivery { text: "a".repeat(max_size), has_more: false, farewell: none }
  expect outbox.is_empty()

  for text in ["b", "c".repeat(max_size), "d"] { outbox.add(text) }
  expect outbox.take_all() == Delivery { text: "b", has_more: false, farewell: :too_slow }
}

test "a client may fall 1 MiB behind, and not a byte more" {
  extra = each(0, 1)
  var outbox = Outbox()
  for size in [1_048_000, 576 + extra] { outbox.add("a".repeat(size)) }
  expect outbox.take_all().farewell == if extra == 1 { :too_slow } else { none }
}

test "messages of any sizes come out whole and in order" (batches: [[(Text, u8)]]) {
  var outbox = Outbox()
  for batch in batches {
    messages = batch.map(((text, times)) => text.first_bytes(20).repeat(times))
    for message in messages { outbox.add(message) }
    expect outbox.take_all()
      == Delivery { text: messages.join(""), has_more: false, farewell: none }
    expect outbox.is_empty()
  }
}
