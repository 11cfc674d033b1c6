// Tells the writer what a check found.
import unicode
import ./annotations
import ./checking { Mistake }
import ./conversations { Step }
import ./transcripts { Transcript }
import ./values { hex_lines, spaced_hex }

pub data Tally { right: Int, wrong: Int, unchecked: Int }

// Counts the messages that came with hex.
pub fn Tally.of(played: [Transcript]) -> Tally {
  claim result.wrong == played.count(transcript => transcript.mistake is not none)

  total = played.sum(transcript => count_hex(transcript.conversation.steps))
  right =
    played.sum(transcript => count_hex(transcript.conversation.steps[..transcript.examples.size]))
  wrong = played.count(transcript => transcript.mistake is not none)
  Tally { right, wrong, unchecked: total - right - wrong }
}

fn count_hex(steps: [Step]) -> Int { steps.count(step => step.hex is not none) }

pub fn Tally.summary(self) -> Text {
  checked = (@right + @wrong).with_noun("example", "examples")
  skipped = if @unchecked > 0 { " Skipped {@unchecked} that came after a wrong one." } else { "" }
  "Checked {checked}: {@right} right, {@wrong} wrong.{skipped}\n"
}

// Describes the conversation's mistake, if it has one.
pub fn describe(transcript: Transcript) -> Text? {
  claim (result is none) == (transcript.mistake is none)

  mistake = try transcript.mistake
  at = transcript.examples.size
  conversation = transcript.conversation
  step = conversation.steps[at]
  wire = step.hex else panic("only a message with hex is checked")

  var rows: List<List<Text>> = [["  in", "message {at + 1} of \"{conversation.title}\""]]
  rows.append(underlined(wire, mistake))
  if mistake.flaw is :differs(position, found, expected) {
    meaning = found.map(piece => " = {annotations.show(piece)}") else ""
    rows.push(["  found", "[{spaced_hex(wire[mistake.start..mistake.end])}]{meaning}"])
    rows.push(["  expected", "[{spaced_hex(expected.wire)}] = {annotations.show(expected)}"])
    explainer = annotations.Explainer(transcript, at, mistake.attempt.shape, mistake.attempt.pieces)
    reason = explainer.explain(expected, position)
    if not reason.is_empty() { rows.push(["", reason]) }
  }

  if mistake.corrected is some(example) {
    for line_number, line in hex_lines(example.wire, bytes_per_line) {
      rows.push([if line_number == 0 { "  corrected" } else { "" }, line])
    }
  }

  "{step.place}: {headline(mistake, step)}\n{unicode.format_table(rows, [])}"
}

fn headline(mistake: Mistake, step: Step) -> Text {
  shape = mistake.attempt.shape
  offset = mistake.start
  match mistake.flaw {
    :differs(at, _, _) => "{step.piece_name(shape, at)}, at offset {offset}, is wrong"
    :invalid(at, reason) => "{step.piece_name(shape, at)}, at offset {offset}, is wrong: {reason}"
    :cut_short(at) => "{step.piece_name(shape, at)}, at offset {offset}, is missing or cut short"
    :extra_bytes => {
      last = step.piece_name(shape, shape.slots.size - 1)
      "the message should end after {last}, but goes on at offset {offset}"
    }
  }
}

const bytes_per_line = 16

// Returns the rows of a message's hex, with marks under its wrong bytes or where some are missing.
fn underlined(wire: [u8], mistake: Mistake) -> List<List<Text>> {
  end = max(mistake.end, mistake.start + 1)
  marks = List.filled_by(end, offset => if offset < mistake.start { "  " } else { "^^" })
  mark_lines = marks.chunks(bytes_per_line).map(line => line.join(" "))
  lines = hex_lines(wire, bytes_per_line)

  var rows = List<List<Text>>()
  for at in 0..max(lines.size, mark_lines.size) {
    if lines.get(at) is some(line) {
      rows.push([if at == 0 { "  written" } else { "" }, line])
    }

    if mark_lines.get(at) is some(line) and not line.is_blank() { rows.push(["", line]) }
  }

  rows
}
