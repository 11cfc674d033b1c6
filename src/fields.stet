// Reads the lines that declare a message's fields:
//
//     NAME TYPE [padded with BYTE] [raw] [as VALUES] [= FORMULA | default FORMULA] ["description"]
import ./escaping { Escapes }
import ./expressions { BadValue }
import ./formulas { Draft, Formula, Scope, Stage }
import ./layouts { Extent, Field, Kind, Layout, owner_of }
import ./named_values { NamedValues }
import ./names
import ./numbers { Format }
import ./pieces
import ./problems { Place, Problem }
import ./tokens { Tokens }
import ./values { Value }

// A field as it was written, before the names in it are bound.
pub data Declaration {
  name: Text,
  place: Place,
  kind: Kind,
  ending: Ending,
  pad: u8? = none,
  is_raw: Bool,
  named_values: Text? = none,
  assignment: Assignment? = none,
  description: Text? = none,
  members: List<Declaration> = [],  // the fields of a list's items
  list: Size? = none,               // the position of a member's list, once they're flattened
}

pub type Ending = fixed(Size) | counted(Draft, Stage) | until(field: Text) | rest
pub data Assignment { draft: Draft?, item_drafts: List<Draft> = [], is_default: Bool, place: Place }

pub fn Declaration.is_open(self) -> Bool { @assignment?.is_default else true }

// `record` names the list, if the field is in its record.
pub fn parse(edit input: Tokens, record: Str? = none) -> Declaration fails Problem {
  place = input.place()
  name = input.word("a field's name")
  label = if record is some(list) { "{list}.{name}" } else { name }
  var field = if input.eat("list") {
    parse_list(edit input, name, place)
  } else {
    parse_type(edit input, name, label, place)
  }

  if input.peek().spelling == "padded" { fail misplaced_padding(label, place) }
  field.parse_assignment(edit input)
  field.description = input.prose()
  field
}

// TYPE [padded with BYTE] [raw] [as VALUES]
fn parse_type(edit input: Tokens, name: Str, label: Str, place: Place) -> Declaration {
  kind = parse_kind(edit input)
  ending: Ending = if kind is :number(format) {
    :fixed(format.width)
  } else {
    parse_ending(edit input)
  }

  var pad: u8? = none
  if input.eat("padded") {
    if kind is :number(_) or ending is not :fixed(_) { fail misplaced_padding(label, place) }
    pad = parse_pad(edit input) else fail place.problem(
      "{label} has to be padded with one byte, as in padded with [20] or padded with \" \""
    )
  }

  is_raw = input.eat("raw")
  named_values: Text? = if input.eat("as") { input.word("the name of some values") } else { none }
  Declaration { name, place, kind, ending, pad, is_raw, named_values }
}

// with BYTE
fn parse_pad(edit input: Tokens) -> u8? {
  if not input.eat("with") { return none }
  :hex([byte]) | :string([byte]) = input.peek().kind else return none
  input.advance()
  byte
}

fn misplaced_padding(label: Str, place: Place) -> Problem {
  place.problem("{label} can only be padded just after text(N) or bytes(N) of fixed size")
}

// list [(FORMULA)] (of TYPE [padded with BYTE] [raw] [as VALUES] | { FIELD... })
fn parse_list(edit input: Tokens, name: Str, place: Place) -> Declaration {
  var ending = Ending.rest
  if input.eat("(") {
    ending = :counted(formulas.parse(edit input), :before)
    input.skip(")")
  }

  var members = List<Declaration>()
  if input.eat("of") {
    members.push(parse_plain_item(edit input, name, place))
  } else if input.peek().spelling == "\{" {
    input.block(line => members.push(parse_member(edit line, name)))
  } else if input.peek().spelling == "padded" {
    fail misplaced_padding(name, place)
  } else {
    fail input.expected("'of' and a type, or a record's fields in braces")
  }

  if members.is_empty() { fail place.problem("the record in {name} has no fields") }
  Declaration { name, place, kind: :list, ending, is_raw: members.all(it => it.is_raw), members }
}

fn parse_plain_item(edit input: Tokens, list: Str, place: Place) -> Declaration {
  item = parse_type(edit input, names.of_items(list), list, place)
  if item.ending is not :fixed(_) {
    fail place.problem("the items of {list} need a type of fixed size")
  }

  item
}

fn parse_member(edit input: Tokens, list: Str) -> Declaration {
  if input.peek_second()?.spelling == "list" {
    fail input.place()
      .problem("{list}.{input.peek().spelling} is a list, which a record can't hold")
  }

  var member = parse(edit input, record: list)
  if member.ending is :rest and member.size_of_constant() is none {
    fail member.place.problem("{list}.{member.name} has no size, which a record's field needs")
  }

  member.name = names.of_items(list, member.name)
  member
}

fn parse_kind(edit input: Tokens) -> Kind {
  if input.eat("bytes") { return :bytes }
  if input.eat("text") { return :text }

  format = Format.named(input.peek().spelling)
    else fail input.expected("a type such as u8, u16be, i32le, hex2, dec3, bcd4, bytes or text")

  input.advance()
  :number(format)
}

fn parse_ending(edit input: Tokens) -> Ending {
  if input.eat("until") { return :until(input.word("the next field's name")) }
  if not input.eat("(") { return :rest }

  size = formulas.parse(edit input)
  stage = formulas.parse_stage(edit input)
  input.skip(")")
  if stage == :before and size.constant() is some(:number(count)) and count >= 0 {
    return :fixed(Size.of(count) else fail input.place().problem("{count} bytes are too many"))
  }

  :counted(size, stage)
}

pub fn Declaration.parse_assignment(edit self, edit input: Tokens) {
  place = input.place()
  is_default = input.eat("default")
  if not is_default and not input.eat("=") { return }
  if @kind is not :list {
    @assignment = Assignment { draft: formulas.parse_value(edit input, @name), is_default, place }
    return
  }

  if names.is_in_record(@members[0].name) {
    fail place.problem("{@name} holds records, so only its fields can have = or default")
  }

  given = formulas.parse_list(edit input, @name)
  @assignment = Assignment { draft: given.count, is_default, place }
  @members[0].assignment = Assignment {
    draft: given.any_item,
    item_drafts: given.items,
    is_default,
    place,
  }
}

// Puts the fields of each list's items after the message's own.
pub fn flattened(declarations: [Declaration]) -> List<Declaration> {
  var all = copy declarations
  for list, field in declarations {
    for member in field.members { all.push(Declaration { ..member, list }) }
  }

  all
}

pub fn positions(declarations: [Declaration]) -> Map<Text, Size> {
  claim if succeeds {
    every name, at in result { at < declarations.size and declarations[at].name == name }
  }

  var by_name = Map<Text, Size>()
  for at, field in declarations {
    if by_name.has(field.name) {
      fail field.place.problem("two fields are named {names.in_any_item(field.name)}")
    }

    by_name[field.name] = at
  }

  by_name
}

pub fn bind(declarations: [Declaration], scope: Scope, escapes: Escapes, place: Place) -> Layout {
  claim if succeeds {
    result.fields.size == declarations.size
      and every at, field in result.fields { field.name == declarations[at].name }
  }

  if declarations.is_empty() { fail place.problem("{scope.message} has no fields") }

  // The last is bound first, since a field may end at the one after it.
  var fields = List<Frozen<Field>>()
  for field in reverse declarations {
    invariant every done, bound in fields {
      done < declarations.size and bound.name == declarations[declarations.size - 1 - done].name
    }

    fields.push(Frozen.of(field.bind(scope.of_field(field.name), escapes, fields.last())))
  }

  fields.reverse()

  check_decodable(fields)
  Layout(scope.message, fields, place)
}

fn Declaration.bind(self, scope: Scope, escapes: Escapes, next: Frozen<Field>?) -> Field {
  claim if succeeds { result.name == @name }

  extent: Extent = match @ending {
    :fixed(size) => :fixed(size)
    :counted(size, stage) => :counted(scope.bind(size, @place), stage)
    :until(name) if next is some(field) and field.name == scope.full_name(name) =>
      :until(delimiter(field))
    :until(name) => fail @place.problem(
      "{names.in_any_item(@name)} ends at {name}, which has to be the next field"
    )
    :rest if @size_of_constant() is some(size) => :fixed(size)
    :rest if @written_count() is some(count) => :counted(scope.bind(count, @place), :before)
    :rest => :rest
  }

  named_values = @find_named_values(scope)
  given = @assignment else Assignment { draft: none, is_default: true, place: @place }
  Field {
    name: @name,
    place: @place,
    kind: @kind,
    list: @list,
    extent,
    pad: @pad,
    escapes: if @is_raw { Escapes.empty() } else { escapes },
    named_values,
    formula: given.draft.map(draft => scope.bind(named_values.substitute(draft), given.place)),
    item_formulas: given.item_drafts.map(
      draft => some(scope.bind(named_values.substitute(draft), given.place))
    ),
    is_open: @is_open(),
    description: @description,
  }
}

fn Declaration.find_named_values(self, scope: Scope) -> Frozen<NamedValues> {
  name = @named_values else return Frozen.of(NamedValues {})
  if @kind is not :number(_) { fail @place.problem("only a number can have named values") }
  scope.named_values.get(name) else fail @place.problem("no values named {name} have been declared")
}

// Returns none for a formula that has no answer, too. That's only refused where its value is
// needed.
fn Declaration.constant(self) -> Value? {
  layouts.constant_of((try @assignment).draft, @is_open()) catch BadValue(_) { none }
}

// A field such as `end text = "\r\n"` needn't state its size.
fn Declaration.size_of_constant(self) -> Size? {
  if @constant() is some(:bytes(bytes)) { bytes.size } else { none }
}

// Nor need a list such as `version list of u8 = {1, 0}` state its count.
fn Declaration.written_count(self) -> Draft? {
  if @kind is :list and @constant() is not none { @assignment?.draft } else { none }
}

// Returns the bytes that are sent for a field at which another ends.
fn delimiter(field: Frozen<Field>) -> List<u8> {
  constant = pieces.constant_wire(field) catch bad {
    fail field.place.problem("{field.label()}: {bad.reason}")
  }

  if constant is some(wire) and not wire.is_empty() { return wire }

  fail field.place.problem(
    "{field.label()} ends another field, so it has to be a constant of one byte or more"
  )
}

// Refuses fields whose ends a receiver couldn't find.
fn check_decodable(fields: [Frozen<Field>]) {
  if fields.filter(field => field.extent is :rest) is [first, second, ..] {
    fail second.place.problem(
      "{first.name} and {second.name} both have no size, so a receiver couldn't tell them apart"
    )
  }

  for at, field in fields {
    :counted(size, _) = field.extent else continue
    read = layouts.fields_read_by(size, fields)
    if read.first_where(needed => not is_known_before(needed, at, size, fields)) is some(late) {
      fail field.place.problem(
        "the size of {field.label()} depends on {fields[late].label()}, which isn't sent before it"
      )
    }
  }
}

fn is_known_before(needed: Size, at: Size, size: Formula, fields: [Frozen<Field>]) -> Bool {
  // A bare list's items are only counted once they've all been read.
  if fields[at].list == needed and fields[needed].extent is :rest {
    return not size.operands().has(:count(needed))
  }

  (owner_of(needed, fields), needed) < (owner_of(at, fields), at)
    or fields[needed].constant_count() is not none
}
