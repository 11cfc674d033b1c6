// Compares whole conversations with two plain models: one protocol's, and a whole family's.
import ./hdlc_model { Symbol, Variant, speaker }
import ./helpers { manual_of }
import ./markdown_text
import ./models { Dialect, FewLines }
import ./plain_text
import ./transcripts
import ./values { spaced_hex }

test "built conversations match the model, and the model's pass a check" (
  variant: Variant,
  payloads: List<List<Symbol>>,
) {
  var told = List<Text>(), pasted = List<Text>(), expected = List<List<u8>>()
  for turn, payload in payloads {
    data = payload.map(symbol => symbol.byte)
    wire = variant.model(turn, data).flat_map(field => field)
    told.push("{speaker(turn)} data = [{spaced_hex(data)}]")
    pasted.push("{speaker(turn)} is [{spaced_hex(wire)}]")
    expected.push(wire)
  }

  for lines in [told, pasted] {
    manual = manual_of(variant.source(lines))
    expect transcripts.play(manual.conversations[0]).examples.map(example => example.wire)
      == expected
  }
}

test "both formats print each field's offset, bytes, name and number" (
  dialect: Dialect,
  lines: FewLines,
) {
  said = dialect.play(lines)
  manual = manual_of(dialect.source(said.map(message => "{message.head} {message.values}")))
  transcript = transcripts.play(manual.conversations[0])

  // Each row is looked for after the one before it.
  var markdown = markdown_text.render(transcript)
  var text = plain_text.render(transcript).words().list().join(" ")
  for message in said {
    var offset = 0
    for field in message.fields {
      number = field.number.map(it => "{it} ") else ""
      name = field.name.replace("[", `\[`).replace("]", `\]`)
      markdown = after(
        markdown,
        "| {offset} | {if field.wire.is_empty() { "" } else { "`{models.hex(field.wire)}`" }} | {name} | {number}",
      )
      text = after(
        text,
        " {offset} {models.hex(field.wire.first_items(8))}".trim_end() + " {field.name} {number}",
      )
      offset += field.wire.size
    }
  }
}

// Returns the text from the last byte of `row` on, since that may be the space before the next row.
fn after(text: Str, row: Str) -> Text {
  at = text.find_bytes(row) else panic("there's no {row} in {text}")
  text[at + row.size - 1..]
}
