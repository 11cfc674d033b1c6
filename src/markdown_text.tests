import ./helpers { manual_of }
import ./values { quoted }

// Returns the Markdown for a message's note, and for the value of its text.
fn note_and_value(note: Str, value: Str) -> (Text, Text) {
  step = "M x = {quoted(value)} {quoted(note)}"
  manual = manual_of("message M from a \{ x text } conversation \"T\" \{ {step} }")
  page = render(transcripts.play(manual.conversations[0]))
  lines = page.lines()
  (_, some(cells)) = lines[lines.size - 1].cut_text("| x | ") else panic("there's no row")
  (lines[4], cells.trim_suffix(" |  |"))
}

test "padding isn't collapsed, and a note doesn't become a list" {
  expect note_and_value("- 5 degrees", "AB   ") == (`\- 5 degrees`, `"AB &nbsp;&nbsp;"`)
  expect note_and_value("255. No more", "A B") == (`255\. No more`, `"A B"`)
}
