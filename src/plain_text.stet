// Prints a conversation's examples as aligned text.
import unicode
import ./annotations { Row }
import ./pieces { Piece }
import ./transcripts { Transcript }
import ./values { hex_lines, quoted }

const indent = "   "
const bytes_per_row = 8

pub fn render(transcript: Transcript) -> Text {
  title = transcript.conversation.title
  var text = "{title}\n{"=".repeat(unicode.display_width(title))}\n"
  for at, example in transcript.examples {
    text.add("\n{annotations.heading(transcript, at)}\n")
    if transcript.conversation.steps[at].note is some(note) { text.add("{indent}{note}\n") }
    text.add("\n")
    for line in hex_lines(example.wire) { text.add("{indent}{line}\n") }
    text.add("\n")
    for line in format_table(annotations.rows(transcript, at)).lines() {
      text.add("{indent}{line.trim_end()}\n")
    }
  }

  text
}

fn format_table(rows: [Row]) -> Text {
  var cells: List<List<Text>> = [annotations.columns]
  for row in rows {
    shown = value_lines(row.piece)
    for at, hex in hex_lines(row.piece.wire, bytes_per_row) {
      if at == 0 {
        cells.push(["{row.offset}", hex, row.name, shown[0], row.explanation])
      } else {
        cells.push(["", hex, "", shown.get(at) else ""])
      }
    }
  }

  unicode.format_table(cells, [:right])
}

// Long text runs down beside its bytes, so that it doesn't widen the whole table.
fn value_lines(piece: Piece) -> List<Text> {
  if piece.field.kind is not :text or piece.unpadded().size <= 2 * bytes_per_row {
    return [annotations.show(piece)]
  }

  var lines = List<List<u8>>(), offset = 0
  for byte in piece.unpadded() {
    row = offset / bytes_per_row
    if row == lines.size { lines.push([]) }
    lines[row].push(byte)
    offset += piece.field.escapes.first_width(piece.wire[offset..])
  }

  lines.map(line => quoted(line))
}
