// All that the writer's files say.
import ./conversations { Conversation }
import ./protocols { Protocol }
import ./tokens { Tokens }

pub data Manual { protocol: Protocol = Protocol {}, conversations: List<Conversation> = [] }

// Adds a file's declarations, each of which may use those before it.
pub fn Manual.add_file(edit self, name: Str, source: Str) {
  var input = Tokens(name, source)
  loop {
    input.skip_line_ends()
    if input.peek().kind is :file_end { return }
    @parse_declaration(edit input)
  }
}

fn Manual.parse_declaration(edit self, edit input: Tokens) {
  if input.eat("escapes") { return @protocol.parse_escapes(edit input) }
  if input.eat("counter") { return @protocol.parse_counter(edit input) }
  if input.eat("crc") { return @protocol.parse_crc(edit input) }
  if input.eat("values") { return @protocol.parse_values(edit input) }
  if input.eat("frame") { return @protocol.parse_frame(edit input) }
  if input.eat("message") { return @protocol.parse_message(edit input) }
  if input.eat("conversation") {
    return @conversations.push(conversations.parse(edit input, @protocol))
  }

  fail input.expected("escapes, counter, crc, values, frame, message or conversation")
}
