import ./helpers { built }

const protocol = `
  counter n from 1 to 255
  message Grant from device { token u16be }
  message Use from host { seq u8 = next(n), token u16le = Grant.token, sum u8 = sum8(seq..token) }
  message Done from device { seq u8 = Use.seq | 0x80, sum u8 = previous.sum }
  `

fn session(token: Str) -> Text {
  built("{protocol} conversation \"T\" \{ Grant token = {token} \n Use, Done, Use, Done }")
}

test "one changed value carries through the later messages" {
  expect session("0x0102") == "01 02, 01 02 01 04, 81 04, 02 02 01 05, 82 05"
  expect session("0x0109") == "01 09, 01 09 01 0B, 81 0B, 02 09 01 0C, 82 0C"
}

test "a value that doesn't fit stops the conversation" {
  expect session("65536") == "Grant.token: 65536 isn't from 0 to 65535"
}
