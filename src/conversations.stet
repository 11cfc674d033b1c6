// A conversation as the writer tells it, with a line for each message:
//
//     [LABEL:] MESSAGE [FIELD = FORMULA, ...] [is HEX] ["note"]
import ./counters { Counter }
import ./echoes { Source }
import ./formulas { Echo }
import ./layouts { Field, Layout }
import ./names
import ./problems { Place }
import ./protocols { MessageType, Protocol }
import ./shapes { Shape }
import ./statements
import ./tokens { Tokens }

pub type Conversation {
  pub readonly title: Text,
  pub readonly steps: List<Step>,
  pub readonly sources: List<Map<Echo, Source>>,  // for each step, where its echoes come from
}
  // A value is only ever echoed from an earlier message.
  claim @sources.size == @steps.size and echoes.look_back(@sources)
  claim echoes.are_sources(@sources, @steps)

// One message of a conversation.
pub type Step {
  pub readonly place: Place,
  pub readonly label: Text?,
  pub readonly message: Frozen<MessageType>,
  pub readonly layout: Layout,  // the message's, with the writer's values as formulas
  pub readonly hex: List<u8>?,  // the message as an existing manual has it
  pub readonly note: Text?,
  pub readonly counts: Map<Text, u64>,  // what it takes from each counter that it uses
}
  claim only_fills_in(@layout.fields, @message.layout.fields)
  // A message that has no hex has a formula for each of its own fields.
  claim @hex is not none
    or every field in @layout.fields { field.formula is not none or field.list is not none }

// A conversation changes nothing in a message but the values of its open fields.
spec fn only_fills_in(fields: [Frozen<Field>], declared: [Frozen<Field>]) -> Bool {
  fields.size == declared.size and every at, field in fields { is_filled_in(field, declared[at]) }
}

spec fn is_filled_in(field: Field, declared: Field) -> Bool {
  identical(field, declared)
    or (declared.is_open and identical(field, Field {
      ..declared,
      formula: field.formula,
      item_formulas: field.item_formulas,
      is_open: false,
    }))
}

pub fn Step.piece_name(self, shape: Shape, at: Size) -> Text {
  "{@message.name}.{shape.name_at(at)}"
}

// conversation "TITLE" { STEP... }
pub fn parse(edit input: Tokens, protocol: Protocol) -> Conversation {
  title = input.prose() else fail input.expected("the conversation's title in quotes")
  var steps = List<Step>(), counters = copy protocol.counters
  input.block(line => {
    if line.eat("set") {
      parse_set(edit line, edit counters)
    } else {
      steps.push(parse_step(edit line, protocol, edit counters))
    }
  })

  sources = echoes.resolve(steps)
  Conversation { title, steps, sources }
}

// set COUNTER = NUMBER
fn parse_set(edit input: Tokens, edit counters: Map<Text, Counter>) {
  place = input.place()
  name = input.word("a counter's name")
  edit counter =
    counters.get(name) else fail place.problem("no counter named {name} has been declared")

  input.skip("=")
  if not counter.set(input.number()) {
    fail place.problem("{name} only counts from {counter.first} to {counter.last}")
  }
}

fn parse_step(edit input: Tokens, protocol: Protocol, edit counters: Map<Text, Counter>) -> Step {
  place = input.place()
  first_word = input.word("a message's name")
  label: Text? = if input.eat(":") { first_word } else { none }
  if label is some(new_name) { protocol.check_unused(new_name, place) }
  name = if label is none { first_word } else { input.word("a message's name") }
  message =
    protocol.messages.get(name) else fail place.problem("no message named {name} has been declared")

  layout = Layout(name, parse_values(edit input, message, protocol), place)
  hex: List<u8>? = if input.eat("is") { input.hex() } else { none }
  missing = missing_values(layout.fields)
  if hex is none and not missing.is_empty() {
    fail place.problem("{name} needs a value for {missing.join(", ")}")
  }

  counts = take_counts(layout, edit counters)
  Step { place, label, message, layout, hex, note: input.prose(), counts }
}

fn missing_values(fields: [Frozen<Field>]) -> List<Text> {
  claim if result.is_empty() {
    every field in fields { field.formula is not none or field.list is not none }
  }

  var missing = List<Text>()
  for field in fields {
    if field.formula is not none { continue }
    if field.list is none { missing.push(field.name) }
    for item, given in field.item_formulas {
      if given is none { missing.push(names.in_item(field.name, item)) }
    }
  }

  missing
}

// Returns the message's fields, with the step's values in place of their defaults.
fn parse_values(
  edit input: Tokens,
  message: MessageType,
  protocol: Protocol,
) -> List<Frozen<Field>> {
  claim if succeeds { only_fills_in(result, message.layout.fields) }

  var fields = copy message.layout.fields
  is_at_hex = input.peek().spelling == "is" and input.peek_second()?.spelling != "="
  if input.peek().kind is not :word or is_at_hex { return fields }

  kinds = fields.map(field => field.kind)
  scope = protocol.scope(message.name, message.positions, kinds, message.body)
  loop {
    place = input.place()
    at = scope.position(input.word("a field's name"), place)
    field = message.layout.fields[at]
    statements.check_open(field, "{message.name}.{field.name}", place)
    if not fields[at].is_open { fail place.problem("{field.name} is given two values") }
    input.skip("=")
    for stated in statements.parse(edit input, at, message.layout.fields, scope) {
      invariant only_fills_in(fields, message.layout.fields)

      declared = message.layout.fields[stated.field]
      fields[stated.field] = Frozen.of(Field {
        ..declared,
        formula: stated.formula,
        item_formulas: stated.item_formulas,
        is_open: false,
      })
    }

    if not input.eat_comma() { return fields }
  }
}

// A counter moves once for a message, however many of its fields use it.
fn take_counts(layout: Layout, edit counters: Map<Text, Counter>) -> Map<Text, u64> {
  claim every name, was in old counters {
    counters.get(name) is some(now)
      and if result.get(name) is some(count) {
        count == was.next and now.follows(was)
      } else {
        identical(now, was)
      }
  }

  var counts = Map<Text, u64>()
  for input in layout.fields.flat_map(field => field.inputs()) {
    if input is :next(name) and not counts.has(name) {
      counts[name] = counters[name].next
      counters[name].advance()
    }
  }

  counts
}
