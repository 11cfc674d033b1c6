import ./helpers { manual_of }

test "long text is wrapped beside its bytes, and an empty field keeps its row" {
  manual = manual_of(`
    message M from a { x text "Why", y bytes(0) = [] }
    conversation "T" { M x = "0123456789ABCDEFG" }
    `)
  transcript = transcripts.play(manual.conversations[0])
  expect render(transcript).lines().last_items(4) == [
    `        0  30 31 32 33 34 35 36 37  x      "01234567"  Why`,
    `           38 39 41 42 43 44 45 46         "89ABCDEF"`,
    `           47                              "G"`,
    `       17                           y      0 bytes`,
  ]
}
