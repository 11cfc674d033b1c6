// A frame holds the header and trailer that several messages share.
import ./fields { Declaration }
import ./formulas { Span }
import ./tokens { Tokens }

pub data Frame { declarations: List<Declaration>, body: Span }

// What a message without a frame is put in.
pub fn Frame.bare() -> Frame { Frame { declarations: [], body: Span { start: 0, end: 0 } } }

// { FIELD... body FIELD... }
pub fn parse(edit input: Tokens) -> Frame {
  place = input.place()
  var declarations = List<Declaration>(), bodies = List<Size>()
  input.block(line => {
    if line.eat("body") {
      bodies.push(declarations.size)
    } else {
      declarations.push(fields.parse(edit line))
    }
  })

  [at] = bodies else fail place.problem("a frame needs one line that says body")
  Frame { declarations, body: Span { start: at, end: at } }
}

// Reads a message's lines, each of which adds a field to the body or sets one of the frame's.
pub fn Frame.parse_body(edit self, edit input: Tokens) {
  input.block(line => {
    if line.peek_second()?.spelling is some("=" | "default") {
      @parse_setting(edit line)
    } else {
      @declarations.insert(@body.end, fields.parse(edit line))
      @body.end += 1
    }
  })
}

// NAME (= FORMULA | default FORMULA) ["description"]
fn Frame.parse_setting(edit self, edit input: Tokens) {
  place = input.place()
  name = input.word("a field's name")
  edit field = @declarations.first_where(declared => declared.name == name)
    else fail place.problem("{name} needs a type, since it isn't a field of the message's frame")

  if not field.is_open() {
    fail place.problem("{name} already has a value that isn't a default")
  }

  field.parse_assignment(edit input)
  if input.prose() is some(description) { field.description = description }
}
