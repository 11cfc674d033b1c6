// Helpers for the tests of several modules.
import ./annotations
import ./checking { Mistake }
import ./conversations { Step }
import ./encoding { Context }
import ./manuals { Manual }
import ./reports
import ./transcripts
import ./values { quoted, spaced_hex }

// On one line, so that it doesn't change the line numbers of what follows.
pub const hdlc = `escapes { [7E] as [7D 5E], [7D] as [7D 5D] } `

// The fields of messages that several files try.
pub const framed =
  "size u8 = length(data), data bytes, sum u8 = sum8(size..data), end u8 raw = 0x7E"

pub const counted = "n u8 = count(ids), ids list(n) of u8"
pub const tagged = `params list { id u8 default index + 1, size u8 = length(data), data bytes(size), check u8 = sum8(id..data) }`

// Returns a file with one message, M, and one conversation.
pub fn file_of(fields: Str, steps: Str = "", declarations: Str = hdlc) -> Text {
  "{declarations} message M from a \{ {fields} } conversation \"T\" \{ {steps} }"
}

pub fn manual_of(source: Str) -> Manual {
  var manual = Manual {}
  manual.add_file("a", source)
  manual
}

// Returns the message with which a file is refused.
pub fn refusal(source: Str) -> Text? {
  _ = manual_of(source) catch problem { return problem.message }
  none
}

// Returns the only step of a conversation, which gives values to a message with these fields.
pub fn step_of(fields: Str, values: Str, escapes: Str = hdlc) -> Step {
  manual = manual_of(file_of(fields, "M {values}", escapes))
  manual.conversations[0].steps[0]
}

// Returns the hex of each message in a file's first conversation, and then the headline of any
// mistake. If the file is refused, it returns just the reason.
pub fn outcomes_of(file: Str) -> List<Text> {
  manual = manual_of(file) catch problem { return [problem.message] }
  transcript = transcripts.play(manual.conversations[0]) catch problem { return [problem.message] }
  var outcomes = transcript.examples.map(example => spaced_hex(example.wire))
  if reports.describe(transcript) is some(report) {
    outcomes.push(report.lines()[0].cut(' ').1 else panic("a report begins with its place"))
  }

  outcomes
}

pub fn last_outcome_of(file: Str) -> Text {
  outcomes_of(file).last() else panic("the conversation is empty")
}

// Returns the last outcome of a line that gives values or hex to a message with these fields.
pub fn outcome(fields: Str, line: Str, declarations: Str = hdlc) -> Text {
  last_outcome_of(file_of(fields, "M {line}", declarations))
}

// Returns the rows of the last message.
pub fn rows_of(file: Str) -> List<Text> {
  manual = manual_of(file)
  transcript = transcripts.play(manual.conversations[0])
  annotations.rows(transcript, transcript.examples.size - 1)
    .map(row => "{row.offset} {row.name} {annotations.show(row.piece)}: {row.explanation}")
}

// Returns the rest of a line that has these bytes as its hex.
pub fn pasted(wire: [u8], stated: Str = "") -> Text { "{stated} is [{spaced_hex(wire)}]" }

// Checks a line with hex against a message with these fields.
pub fn mistake_in(fields: Str, line: Str) -> Mistake? {
  step = step_of(fields, line)
  wire = step.hex else panic("the step has no hex")
  :wrong(mistake) = checking.check(Context { step, echoed: Map() }, wire) else return none
  mistake
}

pub fn blamed_for(mistake: Mistake) -> Text {
  match mistake.flaw {
    :differs(at, _, _) | :invalid(at, _) | :cut_short(at) => "M.{mistake.attempt.shape.name_at(at)}"
    :extra_bytes => "extra bytes"
  }
}

// Returns which bytes are wrong, what's blamed, and why.
pub fn verdict(fields: Str, line: Str) -> Text {
  mistake = mistake_in(fields, line) else return "right"
  why: Text = match mistake.flaw {
    :differs(_, _, expected) => " should be {spaced_hex(expected.wire)}"
    :invalid(_, reason) => ": {reason}"
    :cut_short(_) => " is cut short"
    :extra_bytes => ""
  }

  "{mistake.start}..{mistake.end} {blamed_for(mistake)}{why}"
}

// Returns the corrected bytes in quotes, since most of them are text.
pub fn correction(fields: Str, line: Str) -> Text? {
  quoted((try (try mistake_in(fields, line)).corrected).wire)
}
