// Compares whole conversations with two plain models: one protocol's, and a whole family's.
import ./hdlc_model { Symbol, Variant, speaker }
import ./helpers { manual_of }
import ./markdown_text
import ./models { Dialect, FewLines }
import ./plain_text
import ./reports
import ./transcripts
import ./values { spaced_hex }

test "built conversations match the model, and the model's pass a check" (
  variant: Variant,
  payloads: List<List<Symbol>>,
) {
  var told = List<Text>(), pasted = List<Text>(), expected = List<List<u8>>()
  for turn, payload in payloads {
    data = payload.map(symbol => symbol.byte)
    wire = variant.model(turn, data).flat_map(field => field)
    told.push("{speaker(turn)} data = [{spaced_hex(data)}]")
    pasted.push("{speaker(turn)} is [{spaced_hex(wire)}]")
    expected.push(wire)
  }

  for lines in [told, pasted] {
    manual = manual_of(variant.source(lines))
    expect transcripts.play(manual.conversations[0]).examples.map(example => example.wire)
      == expected
  }
}

test "with its values stated, a mistyped byte is blamed on its own field" (
  variant: Variant,
  payload: List<Symbol>,
  position: u16,
  typo: Symbol,
) {
  data = payload.map(symbol => symbol.byte)
  fields = variant.model(0, data)
  var wire = fields.flat_map(field => field)
  offset = Int(position) % wire.size
  if wire[offset] == typo.byte { return }

  right = copy wire
  wire[offset] = typo.byte
  manual = manual_of(variant.source(["Ask data = [{spaced_hex(data)}] is [{spaced_hex(wire)}]"]))
  mistake = transcripts.play(manual.conversations[0]).mistake else panic("the typo was missed")

  var field_start = 0
  for field in fields {
    if field_start + field.size > offset { break }
    field_start += field.size
  }

  expect mistake.start == field_start
  expect mistake.corrected?.wire == right
}

test "both formats print each field's offset, bytes, name and number" (
  dialect: Dialect,
  lines: FewLines,
) {
  said = dialect.play(lines)
  manual = manual_of(dialect.source(said.map(message => "{message.head} {message.values}")))
  transcript = transcripts.play(manual.conversations[0])

  // Each row is looked for after the one before it.
  var markdown = markdown_text.render(transcript)
  var text = plain_text.render(transcript).words().list().join(" ")
  for message in said {
    var offset = 0
    for field in message.fields {
      number = field.number.map(it => "{it} ") else ""
      name = field.name.replace("[", `\[`).replace("]", `\]`)
      markdown = after(
        markdown,
        "| {offset} | {if field.wire.is_empty() { "" } else { "`{models.hex(field.wire)}`" }} | {name} | {number}",
      )
      text = after(
        text,
        " {offset} {models.hex(field.wire.first_items(8))}".trim_end() + " {field.name} {number}",
      )
      offset += field.wire.size
    }
  }
}

// Returns the text from the last byte of `row` on, since that may be the space before the next row.
fn after(text: Str, row: Str) -> Text {
  at = text.find_bytes(row) else panic("there's no {row} in {text}")
  text[at + row.size - 1..]
}

test "in any dialect, a typo in a message whose values are stated is blamed on its own field" (
  dialect: Dialect,
  lines: FewLines,
  position: u16,
  typo: models.Letter,
) {
  said = dialect.play(lines)
  last = said[said.size - 1]
  var wire = last.wire()
  offset = Int(position) % wire.size
  if wire[offset] == dialect.stuffing.byte(typo) { return }
  wire[offset] = dialect.stuffing.byte(typo)

  var told = said.map(message => "{message.head} {message.values}")
  told[said.size - 1].add(" is [{models.hex(wire)}]")
  manual = manual_of(dialect.source(told))
  transcript = transcripts.play(manual.conversations[0])

  var at = 0, start = 0
  while start + last.fields[at].wire.size <= offset {
    start += last.fields[at].wire.size
    at += 1
  }

  report = reports.describe(transcript) else panic("the typo was missed")
  expect report.contains("{last.side.message}.{last.fields[at].name}, at offset {start}, is ")
  expect transcript.mistake?.corrected?.wire == last.wire()
}

type Slip = dropped(Few) | added(Few, models.Letter) | cut_off
type Few = Int where 1 <= it <= 3

test "when bytes are dropped or added, the blame reaches the first byte that differs" (
  dialect: Dialect,
  line: models.Line,
  slip: Slip,
) {
  message = dialect.play([line])[0]
  right = message.wire()
  for offset in 0..right.size {
    wire = match slip {
      :dropped(count) => concat([right[..offset], right[min(offset + count, right.size)..]])
      :added(count, letter) => concat([
        right[..offset],
        List.filled(count, dialect.stuffing.byte(letter)),
        right[offset..],
      ])
      :cut_off => copy right[..offset]
    }

    var same = 0
    while wire.get(same) == right.get(same) { same += 1 }

    manual = manual_of(dialect.source(["{message.head} {message.values} is [{models.hex(wire)}]"]))
    mistake = transcripts.play(manual.conversations[0]).mistake else panic("the slip was missed")
    right_size = match mistake.flaw {
      :differs(at, _, _) | :invalid(at, _) | :cut_short(at) => {
        name = mistake.attempt.shape.name_at(at)
        (message.fields.first_where(field => field.name == name)
          else panic("{name} has no bytes")).wire.size
      }
      :extra_bytes => 0
    }

    expect mistake.start <= same < max(mistake.end, mistake.start + right_size)
    expect mistake.corrected?.wire == right
  }
}
