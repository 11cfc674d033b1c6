import ./helpers { file_of, manual_of }

fn report(hex: Str) -> List<Text> {
  manual = manual_of(file_of("x bytes(15), y bcd4", "M is [{hex}]", declarations: ""))
  text = describe(transcripts.play(manual.conversations[0])) else ""
  text.lines().map(line => copy line)
}

const fifteen = "00 00 00 00 00 00 00 00 00 00 00 00 00 00 00"

test "a field is underlined on each line that it's on" {
  expect report("{fifteen} 1A 00") == [
    "a:1: M.y, at offset 15, is wrong: its bytes aren't a value of its type",
    `  in       message 1 of "T"`,
    "  written  {fifteen} 1A",
    "           {" ".repeat(fifteen.size)} ^^",
    "           00",
    "           ^^",
  ]
}

test "missing and extra bytes are described" {
  expect report(fifteen)[0] == "a:1: M.y, at offset 15, is missing or cut short"
  expect report(fifteen)[3] == "           {" ".repeat(fifteen.size)} ^^"
  expect report("{fifteen} 01 02 03")[0]
    == "a:1: the message should end after M.y, but goes on at offset 17"
  expect report("{fifteen} 01 02") == []
}
