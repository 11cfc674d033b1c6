// Reads the lines that declare a message's fields:
//
//     NAME TYPE [raw] [as VALUES] [= FORMULA | default FORMULA] ["description"]
import ./escaping { Escapes }
import ./formulas { Draft, Scope, Stage }
import ./layouts { Extent, Field, Kind, Layout }
import ./named_values { NamedValues }
import ./numbers { Format }
import ./pieces { Piece }
import ./problems { Place }
import ./tokens { Tokens }

// A field as it was written, before the names in it are bound.
pub data Declaration {
  name: Text,
  place: Place,
  kind: Kind,
  ending: Ending,
  is_raw: Bool,
  named_values: Text?,
  assignment: Assignment?,
  description: Text?,
}

pub type Ending = fixed(Size) | counted(Draft, Stage) | until(field: Text) | rest
pub data Assignment { draft: Draft, is_default: Bool, place: Place }

pub fn Declaration.is_open(self) -> Bool { @assignment?.is_default else true }

pub fn parse(edit input: Tokens) -> Declaration {
  place = input.place()
  name = input.word("a field's name")
  kind = parse_kind(edit input)
  ending: Ending = if kind is :number(format) {
    :fixed(format.width)
  } else {
    parse_ending(edit input)
  }

  is_raw = input.eat("raw")
  named_values: Text? = if input.eat("as") { input.word("the name of some values") } else { none }
  assignment = parse_assignment(edit input)
  Declaration {
    name,
    place,
    kind,
    ending,
    is_raw,
    named_values,
    assignment,
    description: input.prose(),
  }
}

fn parse_kind(edit input: Tokens) -> Kind {
  if input.eat("bytes") { return :bytes }
  if input.eat("text") { return :text }

  format = Format.named(input.peek().spelling)
    else fail input.expected("a type such as u8, u16be, i32le, hex2, dec3, bcd4, bytes or text")

  input.advance()
  :number(format)
}

fn parse_ending(edit input: Tokens) -> Ending {
  if input.eat("until") { return :until(input.word("the next field's name")) }
  if not input.eat("(") { return :rest }

  size = formulas.parse(edit input)
  stage = formulas.parse_stage(edit input)
  input.skip(")")
  if stage == :before and size.constant() is some(:number(count)) and count >= 0 {
    return :fixed(Size.of(count) else fail input.place().problem("{count} bytes are too many"))
  }

  :counted(size, stage)
}

pub fn parse_assignment(edit input: Tokens) -> Assignment? {
  place = input.place()
  is_default = input.eat("default")
  if not is_default and not input.eat("=") { return none }
  Assignment { draft: formulas.parse(edit input), is_default, place }
}

pub fn positions(declarations: [Declaration]) -> Map<Text, Size> {
  claim if succeeds {
    every name, at in result { at < declarations.size and declarations[at].name == name }
  }

  var by_name = Map<Text, Size>()
  for at, field in declarations {
    if by_name.has(field.name) {
      fail field.place.problem("two fields are named {field.name}")
    }

    by_name[field.name] = at
  }

  by_name
}

pub fn bind(declarations: [Declaration], scope: Scope, escapes: Escapes, place: Place) -> Layout {
  claim if succeeds {
    result.fields.size == declarations.size
      and every at, field in result.fields { field.name == declarations[at].name }
  }

  if declarations.is_empty() { fail place.problem("{scope.message} has no fields") }

  // The last is bound first, since a field may end at the one after it.
  var fields = List<Frozen<Field>>()
  for field in reverse declarations {
    invariant every done, bound in fields {
      done < declarations.size and bound.name == declarations[declarations.size - 1 - done].name
    }

    fields.push(Frozen.of(field.bind(scope, escapes, fields.last())))
  }

  fields.reverse()

  check_decodable(fields)
  Layout(scope.message, fields, place)
}

fn Declaration.bind(self, scope: Scope, escapes: Escapes, next: Frozen<Field>?) -> Field {
  claim if succeeds { result.name == @name }

  extent: Extent = match @ending {
    :fixed(size) => :fixed(size)
    :counted(size, stage) => :counted(scope.bind(size, @place), stage)
    :until(name) if next is some(field) and field.name == name => :until(delimiter(field))
    :until(name) => fail @place.problem("{@name} ends at {name}, which has to be the next field")
    :rest if @size_of_constant() is some(size) => :fixed(size)
    :rest => :rest
  }

  named_values = @find_named_values(scope)
  Field {
    name: @name,
    place: @place,
    kind: @kind,
    extent,
    escapes: if @is_raw { Escapes.empty() } else { escapes },
    named_values,
    formula: @assignment.map(
      given => scope.bind(named_values.substitute(given.draft), given.place)
    ),
    is_open: @is_open(),
    description: @description,
  }
}

fn Declaration.find_named_values(self, scope: Scope) -> Frozen<NamedValues> {
  name = @named_values else return Frozen.of(NamedValues {})
  if @kind is not :number(_) { fail @place.problem("only a number can have named values") }
  scope.named_values.get(name) else fail @place.problem("no values named {name} have been declared")
}

// A field such as `end text = "\r\n"` needn't state its size.
fn Declaration.size_of_constant(self) -> Size? {
  some(:bytes(bytes)) = (try @assignment).draft.constant() else return none
  if @is_open() { none } else { bytes.size }
}

// Returns the bytes that are sent for a field at which another ends.
fn delimiter(field: Frozen<Field>) -> List<u8> {
  {
    if not field.is_open and field.formula?.evaluate(_ => none) is some(value) {
      wire = Piece(field, value).wire
      if not wire.is_empty() { return wire }
    }
  } catch bad {
    fail field.place.problem("{field.name}: {bad.reason}")
  }

  fail field.place.problem(
    "{field.name} ends another field, so it has to be a constant of one byte or more"
  )
}

// Refuses fields whose ends a receiver couldn't find.
fn check_decodable(fields: [Frozen<Field>]) {
  if fields.filter(field => field.extent is :rest) is [first, second, ..] {
    fail second.place.problem(
      "{first.name} and {second.name} both have no size, so a receiver couldn't tell them apart"
    )
  }

  for at, field in fields {
    :counted(size, _) = field.extent else continue
    if layouts.fields_read_by(size, fields).first_where(needed => needed >= at) is some(late) {
      fail field.place.problem(
        "the size of {field.name} depends on {fields[late].name}, which isn't sent before it"
      )
    }
  }
}
