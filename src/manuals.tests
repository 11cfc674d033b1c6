// Compares whole conversations with a plain model of one protocol, which shares no code with the
// program. Its bytes come from a small alphabet, so that escapes are common.
import ./helpers { hdlc, manual_of }
import ./markdown_text
import ./models
import ./plain_text
import ./reports
import ./transcripts
import ./values { spaced_hex }

table Symbol | byte: u8 {
  zero       | 0x00
  one        | 0x01
  three      | 0x03
  code       | 0x5E
  lead       | 0x7D
  flag       | 0x7E
}

data Dialect { is_length_after: Bool, is_sum_after: Bool, is_counted: Bool }

fn stage(is_after: Bool) -> Str {
  if is_after { "after escaping" } else { "before escaping" }
}

fn Dialect.source(self, lines: [Text]) -> Text {
  data_size = if @is_counted { "(size {stage(@is_length_after)})" } else { "" }
  """
    {hdlc}
    counter n from 0x7C to 0x7F
    frame F \{
      start u8 raw = 0x7E
      seq u8
      size u16le = length(data {stage(@is_length_after)})
      data bytes{data_size}
      body
      sum u8 = sum8(seq..body {stage(@is_sum_after)})
      end u8 raw = 0x7E
    }
    message Ask from host in F \{ seq = next(n) }
    message Tell from device in F \{ seq = Ask.seq }
    conversation "T" \{ {lines.join("\n")} }
    """
}

fn speaker(turn: Int) -> Str {
  if turn % 2 == 0 { "Ask" } else { "Tell" }
}

fn stuffed(bytes: [u8]) -> List<u8> {
  var out = List<u8>()
  for byte in bytes {
    if byte is 0x7D | 0x7E { out.extend([0x7D, byte ^ 0x20]) } else { out.push(byte) }
  }

  out
}

// Returns the bytes of each field of a conversation's message.
fn Dialect.model(self, turn: Int, data: [u8]) -> List<List<u8>> {
  seq = [u8(0x7C + turn / 2 % 4)]
  size = u16(if @is_length_after { stuffed(data).size } else { data.size }).le_bytes()
  plain = concat([seq, size, data])
  summed = if @is_sum_after { stuffed(plain) } else { plain }
  sum = [u8(summed.sum(byte => Int(byte)) % 256)]
  [[0x7E], stuffed(seq), stuffed(size), stuffed(data), stuffed(sum), [0x7E]]
}

test "built conversations match the model, and the model's pass a check" (
  dialect: Dialect,
  payloads: List<List<Symbol>>,
) {
  var told = List<Text>(), pasted = List<Text>(), expected = List<List<u8>>()
  for turn, payload in payloads {
    data = payload.map(symbol => symbol.byte)
    wire = dialect.model(turn, data).flat_map(field => field)
    told.push("{speaker(turn)} data = [{spaced_hex(data)}]")
    pasted.push("{speaker(turn)} is [{spaced_hex(wire)}]")
    expected.push(wire)
  }

  for lines in [told, pasted] {
    manual = manual_of(dialect.source(lines))
    expect transcripts.play(manual.conversations[0]).examples.map(example => example.wire)
      == expected
  }
}

test "with its values stated, a mistyped byte is blamed on its own field" (
  dialect: Dialect,
  payload: List<Symbol>,
  position: u16,
  typo: Symbol,
) {
  data = payload.map(symbol => symbol.byte)
  fields = dialect.model(0, data)
  var wire = fields.flat_map(field => field)
  offset = Int(position) % wire.size
  if wire[offset] == typo.byte { return }

  right = copy wire
  wire[offset] = typo.byte
  manual = manual_of(dialect.source(["Ask data = [{spaced_hex(data)}] is [{spaced_hex(wire)}]"]))
  mistake = transcripts.play(manual.conversations[0]).mistake else panic("the typo was missed")

  var field_start = 0
  for field in fields {
    if field_start + field.size > offset { break }
    field_start += field.size
  }

  expect mistake.start == field_start
  expect mistake.corrected?.wire == right
}

// The rest use the model of a whole family of protocols.
type Lines = List<models.Line> where 1 <= it.size <= 3

test "both formats print each field's offset, bytes, name and number" (
  dialect: models.Dialect,
  lines: Lines,
) {
  said = dialect.play(lines)
  manual = manual_of(dialect.source(said.map(message => "{message.head} {message.values}")))
  transcript = transcripts.play(manual.conversations[0])

  // Each row is looked for after the one before it.
  var markdown = markdown_text.render(transcript)
  var text = plain_text.render(transcript).words().list().join(" ")
  for message in said {
    var offset = 0
    for field in message.fields {
      number = field.number.map(it => "{it} ") else ""
      name = field.name.replace("[", `\[`).replace("]", `\]`)
      markdown = after(
        markdown,
        "| {offset} | {if field.wire.is_empty() { "" } else { "`{models.hex(field.wire)}`" }} | {name} | {number}",
      )
      text = after(
        text,
        " {offset} {models.hex(field.wire.first_items(8))}".trim_end() + " {field.name} {number}",
      )
      offset += field.wire.size
    }
  }
}

// Returns the text from the last byte of `row` on, since that may be the space before the next row.
fn after(text: Str, row: Str) -> Text {
  at = text.find_bytes(row) else panic("there's no {row} in {text}")
  text[at + row.size - 1..]
}

test "in any dialect, a typo in a message whose values are stated is blamed on its own field" (
  dialect: models.Dialect,
  lines: Lines,
  position: u16,
  typo: models.Letter,
) {
  said = dialect.play(lines)
  last = said[said.size - 1]
  var wire = last.wire()
  offset = Int(position) % wire.size
  if wire[offset] == dialect.stuffing.byte(typo) { return }
  wire[offset] = dialect.stuffing.byte(typo)

  var told = said.map(message => "{message.head} {message.values}")
  told[said.size - 1].add(" is [{models.hex(wire)}]")
  manual = manual_of(dialect.source(told))
  transcript = transcripts.play(manual.conversations[0])

  var at = 0, start = 0
  while start + last.fields[at].wire.size <= offset {
    start += last.fields[at].wire.size
    at += 1
  }

  report = reports.describe(transcript) else panic("the typo was missed")
  expect report.contains("{last.side.message}.{last.fields[at].name}, at offset {start}, is ")
  expect transcript.mistake?.corrected?.wire == last.wire()
}

type Slip = dropped(Few) | added(Few, models.Letter) | cut_off
type Few = Int where 1 <= it <= 3

test "when bytes are dropped or added, the blame reaches the first byte that differs" (
  dialect: models.Dialect,
  line: models.Line,
  slip: Slip,
) {
  message = dialect.play([line])[0]
  right = message.wire()
  for offset in 0..right.size {
    wire = match slip {
      :dropped(count) => concat([right[..offset], right[min(offset + count, right.size)..]])
      :added(count, letter) => concat([
        right[..offset],
        List.filled(count, dialect.stuffing.byte(letter)),
        right[offset..],
      ])
      :cut_off => copy right[..offset]
    }

    var same = 0
    while wire.get(same) == right.get(same) { same += 1 }

    manual = manual_of(dialect.source(["{message.head} {message.values} is [{models.hex(wire)}]"]))
    mistake = transcripts.play(manual.conversations[0]).mistake else panic("the slip was missed")
    right_size = match mistake.flaw {
      :differs(at, _, _) | :invalid(at, _) | :cut_short(at) => {
        name = mistake.attempt.shape.name_at(at)
        (message.fields.first_where(field => field.name == name)
          else panic("{name} has no bytes")).wire.size
      }
      :extra_bytes => 0
    }

    expect mistake.start <= same < max(mistake.end, mistake.start + right_size)
    expect mistake.corrected?.wire == right
  }
}
