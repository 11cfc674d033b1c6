const slip_end = Rule { byte: 0xC0, lead: 0xDB, code: 0xDC }
const slip_escape = Rule { byte: 0xDB, lead: 0xDB, code: 0xDD }

test "SLIP's reserved bytes are replaced" {
  slip = Escapes.of([slip_end, slip_escape])
  expect slip.escape([1, 0xC0, 0xDB, 0xDC]) == [1, 0xDB, 0xDC, 0xDB, 0xDD, 0xDC]
  expect slip.unescape([1, 0xDB, 0xDC, 0xDB, 0xDD, 0xDC]) == [1, 0xC0, 0xDB, 0xDC]
}

test "a byte may be escaped by doubling it" {
  doubling = Escapes.of([Rule { byte: 0x10, lead: 0x10, code: 0x10 }])
  expect doubling.escape([0x10, 0x10, 3]) == [0x10, 0x10, 0x10, 0x10, 3]
}

test "a byte that should have been escaped is read as itself" {
  slip = Escapes.of([slip_end, slip_escape])
  expect slip.unescape([0xC0, 0xDB, 1, 0xDB]) == [0xC0, 0xDB, 1, 0xDB]
}

test "rules that can't be undone are refused" {
  expect Escapes.of([slip_end]) fails :unescaped_lead(_)
  expect Escapes.of([slip_escape, Rule { ..slip_escape, code: 1 }]) fails :escaped_twice(_)
  expect Escapes.of([slip_escape, Rule { ..slip_escape, byte: 1 }]) fails :shared_sequence(_)
}
