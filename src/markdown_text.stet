// Prints a conversation's examples as Markdown, with tables as GitHub writes them.
import ./annotations
import ./transcripts { Transcript }
import ./values { hex_lines, spaced_hex }

pub fn render(transcript: Transcript) -> Text {
  var text = "## {escape(transcript.conversation.title)}\n"
  for at, example in transcript.examples {
    text.add("\n### {escape(annotations.heading(transcript, at))}\n")
    if transcript.conversation.steps[at].note is some(note) { text.add("\n{paragraph(note)}\n") }
    text.add("\n```\n{hex_lines(example.wire).join("\n")}\n```\n\n")
    text.add(table_row(annotations.columns) + "|-:|-|-|-|-|\n")
    for row in annotations.rows(transcript, at) {
      hex = if row.piece.wire.is_empty() { "" } else { "`{spaced_hex(row.piece.wire)}`" }
      text.add(table_row([
        "{row.offset}",
        hex,
        escape(row.name),
        escape(annotations.show(row.piece)),
        escape(row.explanation),
      ]))
    }
  }

  text
}

fn table_row(cells: [Text]) -> Text { "| {cells.join(" | ")} |\n" }

const digits = ascii_set("0123456789")

// Some marks only matter at the start of a line, where they begin a list or a rule.
fn paragraph(text: Str) -> Text {
  var escaped = escape(text)
  at = escaped.skip(0, digits)
  marks = if at == 0 { "-+" } else { ".)" }
  if escaped.get(at) is some(c) and marks.bytes.has(c) { escaped.insert(at, "\\") }
  escaped
}

fn escape(text: Str) -> Text {
  var escaped = "", would_drop_space = true
  for c in text.chars {
    if c is '\\' | '`' | '*' | '_' | '[' | ']' | '<' | '>' | '|' | '#' | '&' | '~' | '$' {
      escaped.push('\\')
    }

    if c == ' ' and would_drop_space { escaped.add("&nbsp;") } else { escaped.push_char(c) }
    would_drop_space = c == ' '
  }

  escaped
}
