import ./helpers { hdlc, refusal }

test "escapes are checked as they're declared" {
  expect refusal(`escapes { [7E] as [7D 5E] }`)
    == "a receiver couldn't undo these escapes: 7D begins a sequence, but isn't escaped itself"
  expect refusal(`escapes { [7E] as [7D] }`) == "an escape sequence has to be two bytes"
  expect refusal(each(hdlc, `message M from a { x u8 } `) + hdlc)
    == "escapes have to be declared once, before the first message"
}

test "a name means one thing" {
  expect refusal(`message M from a { x u8 } `.repeat(2)) == "the name M is already in use"
  expect refusal(`message a from a { x u8 }`) == "the name a is already in use"
  expect refusal(`message M from previous { x u8 }`) == "the name previous is already in use"
}
