import ./annotations
import ./helpers { manual_of, refusal }
import ./transcripts

const status = `values Status { ok = 0, busy = 16, broken = -1 } `

test "a number may be given by its name, and is shown with it" {
  story = `
    message M from a { x i8 as Status default ok, y i8 as Status, z i8 as Status, w u8 as Status }
    conversation "T" { M y = broken, z = 16, w = 17 }
    `
  manual = manual_of(status + story)
  transcript = transcripts.play(manual.conversations[0])
  expect transcript.examples[0].pieces.map(annotations.show)
    == ["0 (ok)", "-1 (broken)", "16 (busy)", "17 (0x11)"]
}

test "names that make no sense are refused" {
  expect refusal(status + status) == "two lists of values are named Status"
  expect refusal(`values V { a = 1, a = 2 }`) == "two values are named a"
  expect refusal(`message M from a { x u8 as V }`) == "no values named V have been declared"
  expect refusal(status + `message M from a { x text as Status }`)
    == "only a number can have named values"
}
