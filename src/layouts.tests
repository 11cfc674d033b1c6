import ./helpers { hdlc, manual_of, refusal }

test "a field is worked out after those that it needs" {
  manual = manual_of(`message M from a { sum u8 = sum8(size), size u8 = length(data), data bytes }`)
  expect manual.protocol.messages["M"].layout.order == [2, 1, 0]
}

test "a circle is refused, with just its own fields named" {
  expect refusal(`message M from a { x u8, sum u8 = sum8(x..sum) }`)
    == "circular calculation in M: sum depends on itself"
  expect refusal(`message M from a { w u8 = x, x u8 = y + 1, y u8 = xor8(z), z u8 = x }`)
    == "circular calculation in M: x depends on y, which depends on z, which depends on x"
}

test "a length may cover itself and its checksum, if their sizes can't change" {
  before = `message M from a { n u8 = length(n..sum), sum u8 = sum8(n) }`
  after = `message M from a { n u8 raw = length(n..sum after escaping), sum u8 = sum8(n) }`
  expect refusal(hdlc + before) is none
  expect refusal(after) is none
  expect refusal(hdlc + after) == "circular calculation in M: n depends on sum, which depends on n"
}
