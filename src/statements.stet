// Reads the value that a conversation states for one of a message's fields.
import ./formulas { Formula, Scope }
import ./layouts { Field }
import ./names
import ./tokens { Tokens }

// The formulas that take the place of an open field's own.
pub data Statement { field: Size, formula: Formula?, item_formulas: List<Formula?> = [] }

// A list's value also has a statement for each open field of its items.
pub fn parse(
  edit input: Tokens,
  at: Size,
  fields: [Frozen<Field>],
  scope: Scope,
) -> List<Statement> {
  place = input.place()
  field = fields[at]
  if field.kind is not :list {
    draft = field.named_values.substitute(formulas.parse(edit input))
    return [Statement { field: at, formula: scope.bind(draft, place) }]
  }

  items = scope.position(names.of_items(field.name), place)
  given = formulas.parse_list(edit input, "{scope.message}.{field.name}")
  item_formulas =
    given.items.map(draft => some(scope.bind(fields[items].named_values.substitute(draft), place)))

  [
    Statement { field: at, formula: scope.bind(given.count, place) },
    Statement { field: items, formula: none, item_formulas },
  ]
}
