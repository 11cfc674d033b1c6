// The declarations that describe a protocol: its escapes, counters, frames and messages.
import ./checksums { Checksum }
import ./counters { Counter }
import ./escaping { Escapes, Flaw, Rule }
import ./fields
import ./formulas { Scope, Span }
import ./frames { Frame }
import ./layouts { Kind, Layout }
import ./named_values { NamedValues }
import ./problems { Place }
import ./tokens { Tokens }
import ./values { spaced_hex }

pub data Protocol {
  escapes: Escapes = Escapes.empty(),
  checksums: Map<Text, Checksum> = checksums.built_in(),
  counters: Map<Text, Counter> = Map(),
  named_values: Map<Text, Frozen<NamedValues>> = Map(),
  frames: Map<Text, Frame> = Map(),
  senders: Set<Text> = Set(),
  messages: Map<Text, Frozen<MessageType>> = Map(),
}

pub type MessageType {
  pub readonly name: Text,
  pub readonly sender: Text,
  pub readonly frame: Text?,
  pub readonly layout: Layout,
  pub readonly positions: Map<Text, Size>,  // of the fields, by name
  pub readonly body: Span?,
}
  claim every name, at in @positions {
    at < @layout.fields.size and @layout.fields[at].name == name
  }

pub fn Protocol.scope(
  self,
  message: Str,
  positions: Map<Text, Size>,
  kinds: [Kind],
  body: Span?,
) -> Scope {
  Scope {
    message,
    positions,
    lists: positions.values().filter(at => kinds[at] is :list),
    body,
    counters: @counters,
    checksums: @checksums,
    named_values: @named_values,
  }
}

// An echo may name a message by its type, frame, sender or label, so those can't share a name.
pub fn Protocol.check_unused(self, name: Str, place: Place) {
  if name is "previous" | "set" or @messages.has(name) or @frames.has(name) or @senders.has(name) {
    fail place.problem("the name {name} is already in use")
  }
}

// message NAME from SENDER [in FRAME] { FIELD... }
pub fn Protocol.parse_message(edit self, edit input: Tokens) {
  place = input.place()
  name = input.word("the message's name")
  input.skip("from")
  sender = input.word("the sender's name")
  if not @senders.has(sender) { @check_unused(sender, place) }
  @senders.add(sender)
  @check_unused(name, place)

  frame: Text? = if input.eat("in") { input.word("a frame's name") } else { none }
  var filled = if frame is some(frame_name) {
    copy @frames.get(frame_name)
      else fail place.problem("no frame named {frame_name} has been declared")
  } else {
    Frame.bare()
  }

  filled.parse_body(edit input)
  declarations = fields.flattened(filled.declarations)
  positions = fields.positions(declarations)
  body = frame.map(_ => filled.body)
  if body is not none and positions.has("body") {
    fail place.problem("in a frame, no field can be named body")
  }

  kinds = declarations.map(field => field.kind)
  layout = fields.bind(declarations, @scope(name, positions, kinds, body), @escapes, place)
  @messages[name] = Frozen.of(MessageType { name, sender, frame, layout, positions, body })
}

// frame NAME { FIELD... body FIELD... }
pub fn Protocol.parse_frame(edit self, edit input: Tokens) {
  place = input.place()
  name = input.word("the frame's name")
  @check_unused(name, place)
  @frames[name] = frames.parse(edit input)
}

// counter NAME from FIRST to LAST
pub fn Protocol.parse_counter(edit self, edit input: Tokens) {
  place = input.place()
  name = input.word("the counter's name")
  if @counters.has(name) { fail place.problem("two counters are named {name}") }
  input.skip("from")
  first = input.number()
  input.skip("to")
  last = input.number()
  @counters[name] = Counter.of(first, last) else fail place.problem("a counter has to count upward")
}

// values NAME { NAME = NUMBER... }
pub fn Protocol.parse_values(edit self, edit input: Tokens) {
  place = input.place()
  name = input.word("a name for the values")
  if @named_values.has(name) { fail place.problem("two lists of values are named {name}") }
  @named_values[name] = Frozen.of(named_values.parse(edit input))
}

// crc NAME { PARAMETER = VALUE... }
pub fn Protocol.parse_crc(edit self, edit input: Tokens) {
  place = input.place()
  name = input.word("the CRC's name")
  if name is "length" | "next" or @checksums.has(name) {
    fail place.problem("the name {name} is already in use")
  }

  @checksums[name] = :crc(checksums.parse_crc(edit input))
}

// escapes { [7E] as [7D 5E]... }
pub fn Protocol.parse_escapes(edit self, edit input: Tokens) {
  place = input.place()
  if not @escapes.is_empty() or not @messages.is_empty() {
    fail place.problem("escapes have to be declared once, before the first message")
  }

  var rules = List<Rule>()
  input.block(line => rules.push_unique(parse_rule(edit line)))
  @escapes = Escapes.of(rules) catch flaw {
    fail place.problem("a receiver couldn't undo these escapes: {describe(flaw)}")
  }
}

fn parse_rule(edit input: Tokens) -> Rule {
  place = input.place()
  [byte] = input.hex() else fail place.problem("an escape has to replace one byte")
  input.skip("as")
  [lead, code] = input.hex() else fail place.problem("an escape sequence has to be two bytes")
  Rule { byte, lead, code }
}

fn describe(flaw: Flaw) -> Text {
  match flaw {
    :escaped_twice(rule) => "{spaced_hex([rule.byte])} is escaped in two ways"
    :shared_sequence(rule) => "{spaced_hex([rule.lead, rule.code])} stands for two bytes"
    :unescaped_lead(rule) => "{spaced_hex([rule.lead])} begins a sequence, but isn't escaped itself"
  }
}
