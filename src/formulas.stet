// Formulas say how a field gets its value. They're parsed as drafts, since one may name a field
// that's declared after it, and are bound once all of a message's fields are known.
import ./checksums { Checksum }
import ./counters { Counter }
import ./expressions { Expression }
import ./named_values { NamedValues }
import ./names
import ./problems { Place }
import ./tokens { Tokens }

pub type Formula = Expression<Input>

pub type Input =
  | field(Size)  // the position of a field in the same message
  | index
  | count(list: Size)
  | echoed_count(Echo)
  | echo(Echo)
  | next(counter: Text)
  | length(Coverage)
  | checksum(name: Text, Checksum, Coverage)

// A field of an earlier message.
pub data Echo { message: Text, field: Text }

fn Echo.of_items(self, member: Str?) -> Echo {
  Echo { ..self, field: names.of_items(@field, member) }
}

// The bytes of the fields at these positions, in this order.
pub data Coverage { fields: List<Size>, stage: Stage }

pub table Stage | words: Str {
  before        | "before escaping"
  after         | "after escaping"
}

pub type Draft = Expression<Reference>

pub type Reference =
  | field(Text)
  | items(list: Text, member: Text?)
  | index
  | echoed_count(Echo)
  | echo(Echo)
  | next(counter: Text)
  | call(Call)

pub type Call { function: Text, ranges: List<Range>, stage: Stage }
type Range { first: Text, last: Text }

pub fn parse(edit input: Tokens) -> Draft {
  expressions.parse(edit input, parse_reference, parse_picked)
}

pub fn parse_value(edit input: Tokens, name: Str) -> Draft {
  if input.peek().spelling == "\{" {
    fail input.place().problem("{name} takes one value, with no braces")
  }

  parse(edit input)
}

// What a list of plain values is given: a formula for each item, or one for them all.
pub data ListDraft { count: Draft, items: List<Draft> = [], any_item: Draft? = none }

// { FORMULA... } | [MESSAGE.]LIST
pub fn parse_list(edit input: Tokens, name: Str) -> ListDraft {
  if input.peek().spelling != "\{" { return parse_whole_list(edit input, name) }

  var items = List<Draft>()
  input.block(line => items.push(parse_value(edit line, "{name}[{items.size}]")))
  ListDraft { count: Expression.number(items.size), items }
}

// Taking all of `ids` is short for having `count(ids)` items, each of which is `ids[index]`.
fn parse_whole_list(edit input: Tokens, name: Str) -> ListDraft {
  place = input.place()
  whole = parse(edit input)
  (count, items): (Reference, Reference) = match whole.terms {
    [:operand(:field(list))] => (
      :call(Call {
        function: "count",
        ranges: [Range { first: list, last: list }],
        stage: :before,
      }),
      :items(list, none),
    )
    [:operand(:echo(echo))] => (:echoed_count(echo), :echo(echo.of_items(none)))
    else => fail place.problem("{name} takes items in braces, or another list")
  }

  ListDraft {
    count: Expression.of([:operand(count)], whole.source),
    any_item: Expression.of([:operand(Reference.index), :pick(items)], whole.source),
  }
}

fn parse_reference(edit input: Tokens) -> Reference {
  name = input.word("a value")
  if input.eat(".") { return :echo(parse_echo(edit input, name)) }
  if not input.eat("(") { return :field(name) }

  reference: Reference = if name == "next" {
    :next(input.word("a counter's name"))
  } else if name == "count" and input.peek_second()?.spelling == "." {
    message = input.word("a message's name")
    input.skip(".")
    :echoed_count(parse_echo(edit input, message))
  } else {
    var ranges: List<Range> = [parse_range(edit input)]
    while input.eat_comma() { ranges.push(parse_range(edit input)) }
    :call(Call { function: name, ranges, stage: parse_stage(edit input) })
  }

  input.skip(")")
  reference
}

fn parse_echo(edit input: Tokens, message: Str) -> Echo {
  Echo { message, field: input.word("a field's name") }
}

// [.FIELD]
fn parse_picked(edit input: Tokens, take list: Reference) -> Reference {
  member: Text? = if input.eat(".") { input.word("a field's name") } else { none }
  match list {
    :field(name) => :items(name, member)
    :echo(echo) => :echo(echo.of_items(member))
    else => fail input.place().problem("only a list has items")
  }
}

fn parse_range(edit input: Tokens) -> Range {
  first = input.word("a field's name")
  Range { first, last: if input.eat("..") { input.word("a field's name") } else { first } }
}

pub fn parse_stage(edit input: Tokens) -> Stage {
  for stage in Stage.all {
    if input.eat(stage.name) {
      input.skip("escaping")
      return stage
    }
  }

  :before
}

// The positions of some neighboring fields, up to but not including `end`.
pub data Span { start: Size, end: Size }

// What the names in one message's formulas stand for.
pub data Scope {
  message: Str,
  positions: read Map<Text, Size>,
  lists: List<Size> = [],  // the positions of the fields that are lists
  record: Text? = none,    // the list whose record the formulas are in
  body: Span?,             // Only a message in a frame has one.
  counters: read Map<Text, Counter>,
  checksums: read Map<Text, Checksum>,
  named_values: read Map<Text, Frozen<NamedValues>>,
}

pub fn Scope.of_field(self, name: Str) -> Scope {
  record: Text? = if names.is_in_record(name) { names.list_of(name) } else { none }
  Scope { ..self, record }
}

// In a record, a name means the item's own field if there is one.
pub fn Scope.full_name(self, name: Str) -> Text {
  list = @record else return name
  own = names.of_items(list, name)
  if @positions.has(own) { own } else { name }
}

pub fn Scope.bind(self, draft: Draft, place: Place) -> Formula {
  draft.map(reference => @bind_reference(reference, place))
}

fn Scope.bind_reference(self, reference: Reference, place: Place) -> Input {
  match reference {
    :field(name) if @is_list(name) => fail place.problem("{name} is a list, and not one value")
    :field("index") if @record is not none and not @positions.has(@full_name("index")) => :index
    :field(name) => :field(@position(@full_name(name), place))
    :items(list, _) if @full_name(list) != list =>
      fail place.problem("the item's own {list} isn't a list")
    :items(list, member) => :field(@position(names.of_items(list, member), place))
    :index => :index
    :echoed_count(echo) => :echoed_count(echo)
    :echo(echo) => :echo(echo)
    :next(_) if @record is some(list) => fail place.problem("the record in {list} can't use next")
    :next(counter) if @counters.has(counter) => :next(counter)
    :next(counter) => fail place.problem("no counter named {counter} has been declared")
    :call(call) if call.function == "length" => :length(@bind_coverage(call, place))
    :call(call) if @list_counted_by(call) is some(list) => :count(list)
    :call(call) => {
      checksum = @checksums.get(call.function) else {
        if call.function == "count" {
          fail place.problem("count takes one list, and not {call.arguments()}")
        }

        known = @checksums.keys().join(", ")
        fail place.problem("{call.function} isn't length, next or a known checksum ({known})")
      }

      :checksum(call.function, checksum, @bind_coverage(call, place))
    }
  }
}

fn Call.arguments(self) -> Text {
  @ranges.map(it => if it.first == it.last { it.first } else { "{it.first}..{it.last}" }).join(", ")
    + if @stage == :after { " {@stage.words}" } else { "" }
}

// A file may have a CRC named count, which is meant by any other call.
fn Scope.list_counted_by(self, call: Call) -> Size? {
  [range] = call.ranges else return none
  is_count = call.function == "count" and range.first == range.last and call.stage == :before
  if is_count and @is_list(range.first) { @positions.get(range.first) } else { none }
}

fn Scope.is_list(self, name: Str) -> Bool {
  @positions.get(@full_name(name)) is some(at) and @lists.has(at)
}

fn Scope.bind_coverage(self, call: Call, place: Place) -> Coverage {
  ranges = call.ranges.map(range => @with_full_names(range, place))
  coverage = @coverage(Call { ..call, ranges }, place)
  if ranges.first_where(range => names.is_in_record(range.first)) is some(own)
      and coverage.fields.has(@position(names.list_of(own.first), place)) {
    fail place.problem("{names.brief(own.first)} is covered twice")
  }

  coverage
}

fn Scope.with_full_names(self, range: Range, place: Place) -> Range {
  full = Range { first: @full_name(range.first), last: @full_name(range.last) }
  if names.is_in_record(full.first) != names.is_in_record(full.last) {
    fail place.problem("{range.first}..{range.last} crosses the edge of a record")
  }

  full
}

fn Scope.coverage(self, call: Call, place: Place) -> Coverage {
  // It's the fields of each range, in the order written.
  claim if succeeds {
    result.fields == call.ranges.flat_map(range => @fields_in(range))
  }

  claim if succeeds { result.stage == call.stage }

  var fields = Set<Size>()
  for range in call.ranges {
    first = @span(range.first, place)
    last = @span(range.last, place)
    if first.start > last.start or first.end > last.end {
      fail place.problem("{names.brief(range.first)}..{names.brief(range.last)} runs backward")
    }

    spec before = fields.keys()
    for at in first.start..last.end {
      invariant fields.keys() == before + range_list(first.start, at)

      if fields.has(at) {
        fail place.problem("{names.brief(@positions.key_at(at))} is covered twice")
      }

      fields.add(at)
    }
  }

  Coverage { fields: fields.keys(), stage: call.stage }
}

// A range includes both of its ends, and `body` stands for all of the message's own fields.
spec fn Scope.fields_in(self, range: Range) -> [Int] {
  first = @first_named(range.first) else return []
  last = @last_named(range.last) else return []
  range_list(first, last + 1)
}

spec fn Scope.first_named(self, name: Text) -> Int? {
  if name == "body" and @body is some(body) { body.start } else { @positions.get(name) }
}

spec fn Scope.last_named(self, name: Text) -> Int? {
  if name == "body" and @body is some(body) { body.end - 1 } else { @positions.get(name) }
}

fn Scope.span(self, name: Str, place: Place) -> Span {
  if name == "body" and @body is some(body) { return body }

  start = @position(name, place)
  Span { start, end: start + 1 }
}

pub fn Scope.position(self, field: Str, place: Place) -> Size {
  @positions.get(field) else fail place.problem("{@message} has no {names.describe(field)}")
}
