// Reads the value that a conversation states for one of a message's fields.
import ./expressions { Expression }
import ./formulas { Draft, Formula, Scope }
import ./layouts { Field }
import ./names
import ./problems { Place }
import ./tokens { Tokens }

// The formulas that take the place of an open field's own.
pub data Statement { field: Size, formula: Formula?, item_formulas: List<Formula?> = [] }

pub spec fn are_of_open_fields(statements: [Statement], fields: [Frozen<Field>]) -> Bool {
  every stated in statements { fields.get(stated.field) is some(field) and field.is_open }
}

pub fn check_open(field: Field, name: Str, place: Place) {
  claim succeeds == field.is_open

  if not field.is_open {
    fail place.problem("{name} is computed, so it can't be given a value (a default can)")
  }
}

// A list's value also has a statement for each open field of its items.
pub fn parse(
  edit input: Tokens,
  at: Size,
  fields: [Frozen<Field>],
  scope: Scope,
) -> List<Statement> {
  claim if succeeds and fields[at].is_open { are_of_open_fields(result, fields) }

  place = input.place()
  field = fields[at]
  name = "{scope.message}.{field.name}"
  if field.kind is not :list {
    draft = field.named_values.substitute(formulas.parse_value(edit input, name))
    return [Statement { field: at, formula: scope.bind(draft, place) }]
  }

  items = scope.positions.get(names.of_items(field.name))
    else return parse_records(edit input, at, fields, scope)

  check_open(fields[items], name, place)
  given = formulas.parse_list(edit input, name)
  formula = given.any_item.map(draft => scope.bind(draft, place))
  var item_formulas = List<Formula?>()
  for item, draft in given.items {
    item_formulas.push(bind_item(draft, fields[items], item, scope, place))
  }

  [
    Statement { field: at, formula: scope.bind(given.count, place) },
    Statement { field: items, formula, item_formulas },
  ]
}

// { { FIELD = FORMULA... }... }
fn parse_records(
  edit input: Tokens,
  list: Size,
  fields: [Frozen<Field>],
  scope: Scope,
) -> List<Statement> {
  claim if succeeds and fields[list].is_open { are_of_open_fields(result, fields) }

  if input.peek().spelling != "\{" {
    fail input.place().problem("{scope.message}.{fields[list].name} takes records in braces")
  }

  inside = Scope { ..scope, record: fields[list].name }
  var records = List<Map<Size, Formula>>()
  input.block(
    line => records.push(parse_record(edit line, fields[list].name, records.size, fields, inside))
  )

  var all: List<Statement> = [Statement { field: list, formula: Expression.number(records.size) }]
  for at, field in fields {
    if field.list != list or not field.is_open { continue }

    // As in a message, a default that's never used doesn't refer to anything.
    item_formulas: List<Formula?> = records.map(record => record.get(at))
    formula = if item_formulas.any(given => given is none) { field.formula } else { none }
    all.push(Statement { field: at, formula, item_formulas })
  }

  all
}

// Returns one item's formulas, by the positions of their fields.
fn parse_record(
  edit input: Tokens,
  list: Str,
  item: Size,
  fields: [Frozen<Field>],
  scope: Scope,
) -> Map<Size, Formula> {
  name = "{scope.message}.{list}[{item}]"
  if input.peek().spelling != "\{" { fail input.expected("a record in braces for {name}") }

  var record = Map<Size, Formula>()
  input.block(line => {
    place = line.place()
    member = line.word("a field's name")
    at = scope.positions.get(names.of_items(list, member))
      else fail place.problem("{name} has no field named {member}")

    check_open(fields[at], "{name}.{member}", place)
    if record.has(at) { fail place.problem("{name}.{member} is given two values") }
    line.skip("=")
    record[at] =
      bind_item(formulas.parse_value(edit line, "{name}.{member}"), fields[at], item, scope, place)
  })

  record
}

fn bind_item(take draft: Draft, field: Field, item: Size, scope: Scope, place: Place) -> Formula {
  scope.bind(field.named_values.substitute(draft), place) catch problem {
    fail place.problem("{scope.message}.{names.in_item(field.name, item)}: {problem.message}")
  }
}
