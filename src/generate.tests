import ./scenario

fn text_of(seed: u64, request_count: RequestCount) -> Text {
  var text = ""
  day(seed, request_count, piece => text.add(piece))
  text
}

test "a day is a valid scenario with that many requests" (seed: u64, extra: u8) {
  count = 1 + Int(extra) % 30
  events = scenario.parse(text_of(seed, count)).events
  expect events.count(event => event.action is :submit(_, _)) == count
}

expect text_of(1, 20) == text_of(1, 20) and text_of(1, 20) != text_of(2, 20)
