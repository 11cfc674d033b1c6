// Prints a conversation's examples as aligned text.
import unicode
import ./annotations { Row }
import ./transcripts { Transcript }
import ./values { hex_lines }

const indent = "   "
const bytes_per_row = 8

pub fn render(transcript: Transcript) -> Text {
  title = transcript.conversation.title
  var text = "{title}\n{"=".repeat(unicode.display_width(title))}\n"
  for at, example in transcript.examples {
    text.add("\n{annotations.heading(transcript, at)}\n")
    if transcript.conversation.steps[at].note is some(note) { text.add("{indent}{note}\n") }
    text.add("\n")
    for line in hex_lines(example.wire) { text.add("{indent}{line}\n") }
    text.add("\n")
    for line in format_table(annotations.rows(transcript, at)).lines() {
      text.add("{indent}{line.trim_end()}\n")
    }
  }

  text
}

fn format_table(rows: [Row]) -> Text {
  var cells: List<List<Text>> = [annotations.columns]
  for row in rows {
    for at, hex in hex_lines(row.bytes, bytes_per_row) {
      cells.push(
        if at == 0 {
          ["{row.offset}", hex, row.field, row.value, row.explanation]
        } else {
          ["", hex]
        }
      )
    }
  }

  unicode.format_table(cells, [:right])
}
