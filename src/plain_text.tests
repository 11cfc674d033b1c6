import ./helpers { file_of, manual_of }

test "long text is wrapped beside its bytes, and an empty field keeps its row" {
  manual = manual_of(`
    message M from a { x text "Why", y bytes(0) = [] }
    conversation "T" { M x = "0123456789ABCDEFG" }
    `)
  transcript = transcripts.play(manual.conversations[0])
  expect render(transcript).lines().last_items(4) == [
    `        0  30 31 32 33 34 35 36 37  x      "01234567"  Why`,
    `           38 39 41 42 43 44 45 46         "89ABCDEF"`,
    `           47                              "G"`,
    `       17                           y      0 bytes`,
  ]
}

// Returns the table's rows for a message that's just this text.
fn printed_rows(text: Str) -> List<Text> {
  manual = manual_of(file_of("x text", "M x = \"{text}\""))
  page = render(transcripts.play(manual.conversations[0]))
  (_, some(rows)) = page.cut_text("Explanation\n") else panic("there's no table")
  rows.lines().map(row => copy row)
}

test "escapes don't put long text beside the wrong bytes" {
  expect printed_rows("~~~~abcdefghijklm") == [
    `        0  7D 5E 7D 5E 7D 5E 7D 5E  x      "~~~~"      7E is sent as 7D 5E`,
    `           61 62 63 64 65 66 67 68         "abcdefgh"`,
    `           69 6A 6B 6C 6D                  "ijklm"`,
  ]
}

type LongText = List<Bool> where 17 <= it.size <= 40

test "each row shows the characters that begin in its bytes" (are_escaped: LongText) {
  text = are_escaped.map(is_escaped => if is_escaped { "~" } else { "a" }).join("")
  for row in printed_rows(text) {
    parts = row.split('"').list()
    sent = parts[0].words().map(word => match word {
      "7D" => "~"
      "61" => "a"
      else => ""
    })

    expect (parts.get(1) else "") == sent.join("")
  }
}
