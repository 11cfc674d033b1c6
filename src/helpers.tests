// Helpers for the tests of several modules.
import ./annotations
import ./conversations { Step }
import ./manuals { Manual }
import ./reports
import ./transcripts
import ./values { spaced_hex }

// On one line, so that it doesn't change the line numbers of what follows.
pub const hdlc = `escapes { [7E] as [7D 5E], [7D] as [7D 5D] } `

pub fn manual_of(source: Str) -> Manual {
  var manual = Manual {}
  manual.add_file("a", source)
  manual
}

// Returns the message with which a file is refused.
pub fn refusal(source: Str) -> Text? {
  _ = manual_of(source) catch problem { return problem.message }
  none
}

// Returns the only step of a conversation, which gives values to a message with these fields.
pub fn step_of(fields: Str, values: Str, escapes: Str = hdlc) -> Step {
  manual = manual_of("{escapes} message M from a \{ {fields} } conversation \"T\" \{ M {values} }")
  manual.conversations[0].steps[0]
}

// Returns the hex of each message in a file's first conversation, or why it's refused.
pub fn built(source: Str) -> Text {
  manual = manual_of(source)
  transcript = transcripts.play(manual.conversations[0]) catch problem { return problem.message }
  transcript.examples.map(example => spaced_hex(example.wire)).join(", ")
}

// Returns the last message's hex, the headline of its mistake, or why the file is refused.
pub fn outcome_of(file: Str) -> Text {
  manual = manual_of(file) catch problem { return problem.message }
  transcript = transcripts.play(manual.conversations[0]) catch problem { return problem.message }
  if reports.describe(transcript) is some(report) {
    return report.lines()[0].cut(' ').1 else panic("a report begins with its place")
  }

  spaced_hex(transcript.examples[transcript.examples.size - 1].wire)
}

// Returns the rows of the last message.
pub fn rows_of(file: Str) -> List<Text> {
  manual = manual_of(file)
  transcript = transcripts.play(manual.conversations[0])
  annotations.rows(transcript, transcript.examples.size - 1)
    .map(row => "{row.offset} {row.name} {annotations.show(row.piece)}: {row.explanation}")
}
