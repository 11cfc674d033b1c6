// What a manual says about each field of an example, whatever its format.
import ./conversations { Step }
import ./echoes { Source }
import ./encoding { Context }
import ./expressions { BadValue }
import ./formulas { Coverage, Echo, Formula, Input }
import ./names
import ./numbers { Format }
import ./pieces { Partial, Piece }
import ./shapes { Shape, Slot }
import ./transcripts { Transcript }
import ./values { quoted, spaced_hex }

pub data Row { offset: Int, name: Text, piece: read Piece, explanation: Text }

pub const columns: List<Text> = ["Offset", "Bytes", "Field", "Value", "Explanation"]

pub fn heading(transcript: Transcript, at: Size) -> Text {
  step = transcript.conversation.steps[at]
  label = if step.label is some(name) { " ({name})" } else { "" }
  "{at + 1}. {step.message.name}{label}, from {step.message.sender}"
}

// Returns a row for each piece of one of the transcript's messages. A list only has a row of its
// own if it's empty.
pub fn rows(transcript: Transcript, at: Size) -> List<Row> {
  example = transcript.examples[at]
  partial: Partial = example.pieces.map(piece => some(piece))
  explainer = Explainer(transcript, at, example.shape, partial)
  var all = List<Row>(), offset = 0
  for position, piece in example.pieces {
    if piece.field.kind is :list and piece.value != :number(0) { continue }
    explanation = explainer.explain(piece, position)
    all.push(Row { offset, name: example.shape.name_at(position), piece, explanation })

    offset += piece.wire.size
  }

  all
}

pub fn show(piece: Piece) -> Text {
  match (piece.field.kind, piece.value) {
    (_, :number(number)) if piece.field.named_values.name_of(number) is some(name) =>
      "{number} ({name})"
    (:number(format), :number(number)) => show_number(number, format)
    (:list, _) => "no items"
    (:text, _) => quoted(piece.unpadded())
    else => piece.unpadded().size.with_noun("byte", "bytes")
  }
}

fn show_number(number: i128, format: Format) -> Text {
  if number < 10 or format.notation is :bcd | :ascii_decimal { return "{number}" }

  digits = if format.notation == :binary { 2 * format.width } else { format.width }
  "{number} (0x{u64(number).hex(digits).upper_ascii()})"
}

// What it takes to explain the pieces of one message.
pub type Explainer {
  context: Context,
  sources: read Map<Echo, Source>,
  shape: read Shape,
  partial: read Partial,
}

pub fn Explainer.new(
  transcript: Transcript,
  at: Size,
  shape: Shape,
  partial: Partial,
) -> Explainer {
  Explainer {
    context: transcript.context(at),
    sources: transcript.conversation.sources[at],
    shape,
    partial,
  }
}

// Says what a field is for, where its value came from, and how it was padded and escaped.
pub fn Explainer.explain(self, piece: Piece, at: Size) -> Text {
  var clauses = List<Text>()
  slot = @shape.slots[at]
  begins_list = slot.is_in_list() and not @shape.slots[at - 1].is_in_list()
  if begins_list and @shape.fields[slot.owner].description is some(description) {
    clauses.push(description.trim_suffix("."))
  }

  if piece.field.description is some(description) { clauses.push(description.trim_suffix(".")) }
  if @shape.formula_at(at) is some(formula) and not formula.operands().is_empty() {
    clauses.push(@explain_formula(formula, slot))
  }

  if piece.field.pad is some(pad) and piece.unpadded().size < piece.plain.size {
    clauses.push("padded with {spaced_hex([pad])}")
  }

  for rule in piece.field.escapes.rules {
    if piece.plain.has(rule.byte) {
      clauses.push("{spaced_hex([rule.byte])} is sent as {spaced_hex([rule.lead, rule.code])}")
    }
  }

  clauses.join("; ")
}

fn Explainer.explain_formula(self, formula: Formula, slot: Slot) -> Text {
  step = @context.step
  match @picked_by(formula, slot.item) {
    some((:field(at), index)) =>
      return "same as {names.in_item(step.layout.fields[at].name, index)}"
    some((:echo(echo), index)) => return @explain_echo(echo, names.in_item(echo.field, index))
    else => {}
  }

  [:operand(input)] = formula.terms else return "computed as {formula.source}"
  is_list = step.layout.fields[slot.field].kind is :list
  match input {
    :field(at) => "same as {names.brief(step.layout.fields[at].name)}"
    :count(list) if is_list => "same as {step.layout.fields[list].name}"
    :echoed_count(echo) if is_list => @explain_echo(echo, echo.field)
    :index | :echoed_count(_) => "computed as {formula.source}"
    :count(list) => "count of {step.layout.fields[list].name}"
    :echo(echo) => @explain_echo(echo, echo.field)
    :next(counter) => "next from counter {counter}"
    :length(coverage) => "length of {explain_coverage(coverage, step)}"
    :checksum(name, _, coverage) => "{name} of {explain_coverage(coverage, step)}"
  }
}

fn Explainer.explain_echo(self, echo: Echo, name: Str) -> Text {
  "echoes {name} of message {@sources[echo].step + 1}"
}

// Returns none if the formula isn't just a pick, or if damaged hex leaves its index unknown.
fn Explainer.picked_by(self, formula: Formula, item: Size) -> (Input, i128)? {
  (input, index) = try formula.as_pick()
  value = @context.evaluate(index, item, @shape, @partial) catch BadValue(_) { return none }
  :number(number) = try value else return none
  (input, number)
}

fn explain_coverage(coverage: Coverage, step: Step) -> Text {
  if coverage.fields.is_empty() { return "the empty body" }

  fields = step.layout.fields
  var runs = List<Text>(), run_start = 0
  for turn, at in coverage.fields {
    if coverage.fields.get(turn + 1) == at + 1 and fields[at + 1].list == fields[at].list {
      continue
    }

    first = names.brief(fields[coverage.fields[run_start]].name)
    runs.push(if turn == run_start { first } else { "{first} to {names.brief(fields[at].name)}" })
    run_start = turn + 1
  }

  stage_matters = coverage.fields.any(at => not fields[at].escapes.is_empty())
  runs.join(" and ") + if stage_matters { ", {coverage.stage.words}" } else { "" }
}
