// Names for a field's numbers, such as status codes.
import ./expressions { Expression }
import ./formulas { Draft }
import ./tokens { Tokens }

pub data NamedValues { numbers: Map<Text, i128> = Map() }

// { NAME = NUMBER... }
pub fn parse(edit input: Tokens) -> NamedValues {
  var numbers = Map<Text, i128>()
  input.block(line => {
    name = line.word("a value's name")
    if numbers.has(name) { fail line.place().problem("two values are named {name}") }
    line.skip("=")
    numbers[name] = if line.eat("-") { -line.wide_number() } else { line.wide_number() }
  })

  NamedValues { numbers }
}

// A name only stands for its number if it's the whole formula. Elsewhere it's a field's name.
pub fn NamedValues.substitute(self, take draft: Draft) -> Draft {
  if draft.terms is [:operand(:field(name))] and @numbers.get(name) is some(number) {
    return Expression.literal(:number(number), name)
  }

  draft
}

pub fn NamedValues.name_of(self, number: i128) -> Text? {
  for name, named in @numbers {
    if named == number { return name }
  }

  none
}
