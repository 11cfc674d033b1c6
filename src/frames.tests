import ./helpers { outcomes_of, refusal }

const frame = `
  frame F { size u8 = length(body), code u8 default 9, body, sum u8 = sum8(code..body) }
  `

test "a message is sent inside its frame, even if its body is empty" {
  messages = `
    message Full from a in F { x u8, code = 1, y u8 }
    message Empty from b in F { code default F.code + 1 }
    conversation "T" {
      Full x = 2, y = 3
      Empty
      Empty code = 7
    }
    `
  expect outcomes_of(frame + messages) == ["02 01 02 03 06", "00 02 02", "00 07 07"]
}

test "a frame that's misused is refused" {
  expect refusal(each(`frame G { x u8 }`, `frame G { body, body }`))
    == "a frame needs one line that says body"
  expect refusal(`message M from a in G {}`) == "no frame named G has been declared"
  expect refusal(frame + `message F from a in F {}`) == "the name F is already in use"
  expect refusal(frame + `message M from a in F { code u8 }`) == "two fields are named code"
  expect refusal(frame + `message M from a in F { body u8 }`)
    == "in a frame, no field can be named body"
  expect refusal(frame + `message M from a in F { sum = 1 }`)
    == "sum already has a value that isn't a default"
  expect refusal(frame + `message M from a in F { x = 1 }`)
    == "x needs a type, since it isn't a field of the message's frame"
  expect refusal(frame + `message M from a in F { code = length(sum..body) }`)
    == "sum..body runs backward"
}
