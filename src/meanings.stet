// What it means for a finished message to be right. Only claims use this. It reads every formula
// off the finished message, and knows nothing of the order in which fields are worked out.
import ./encoding { Context }
import ./formulas { Coverage, Formula, Input }
import ./pieces { Piece }
import ./shapes { Shape }
import ./worths { Worth, worth }
import ./values { Value }

pub spec fn is_right(finished: [Piece], shape: Shape, context: Context) -> Bool {
  identical(shape.fields, context.step.layout.fields)
    and pieces.fills(finished, shape)
    and (every at in 0..finished.size { has_its_value(at, finished, shape, context) })
    and every at in 0..finished.size { has_its_size(at, finished, shape, context) }
}

// A value that the writer gave is a formula too.
pub spec fn has_its_value(at: Int, finished: [Piece], shape: Shape, context: Context) -> Bool {
  piece = finished.get(at) else return false
  slot = shape.slots.get(at) else return false
  formula = piece.field.formula_for(slot.item) else return true
  of_formula(formula, slot.item, finished, shape, context) == worth(piece.value)
}

// Piece's own claims cover a fixed size.
pub spec fn has_its_size(at: Int, finished: [Piece], shape: Shape, context: Context) -> Bool {
  piece = finished.get(at) else return false
  slot = shape.slots.get(at) else return false
  count = shape.counts.get(slot.field) else return false
  is_list = piece.field.kind is :list
  if is_list and worth(piece.value) != :number(count) { return false }

  :counted(formula, stage) = piece.field.extent else return true
  of_formula(formula, slot.item, finished, shape, context) is some(:number(size))
    and size
      == if is_list { count } else if stage == :after { piece.wire.size } else { piece.plain.size }
}

pub spec fn of_formula(
  formula: Formula,
  item: Size,
  finished: [Piece],
  shape: Shape,
  context: Context,
) -> Worth? {
  opaque
  worths.of_terms(formula.terms, of_operands(formula, item, finished, shape, context))
}

pub spec fn of_operands(
  formula: Formula,
  item: Size,
  finished: [Piece],
  shape: Shape,
  context: Context,
) -> [Worth?] {
  formula.terms.map(term => match term {
    :operand(input) => of_input(input, item, finished, shape, context)
    :pick(input) => of_items(input, finished, shape, context)
    :literal(_) | :apply(_) => none
  })
}

pub spec fn of_items(input: Input, finished: [Piece], shape: Shape, context: Context) -> Worth? {
  opaque
  if input is :echo(echo) {
    return :items((try context.echoed.get(echo)).map(value => some(value)))
  }

  :field(field) = input else return none
  count = try shape.counts.get(try (try shape.fields.get(field)).list)
  :items(range_list(0, count).map(item => of_field(field, item, finished, shape)))
}

pub spec fn of_field(field: Size, item: Int, finished: [Piece], shape: Shape) -> Value? {
  (try finished.get(try shape.find(field, item))).value
}

pub spec fn of_input(
  input: Input,
  item: Size,
  finished: [Piece],
  shape: Shape,
  context: Context,
) -> Worth? {
  opaque
  match input {
    :field(field) | :count(field) => worth(try of_field(field, item, finished, shape))
    :index => :number(item)
    :echo(echo) | :echoed_count(echo) => worth(try (try context.echoed.get(echo)).first())
    :next(counter) => :number(try context.step.counts.get(counter))
    :length(coverage) => :number(bytes_in(coverage, item, finished, shape).size)
    :checksum(_, checksum, coverage) => {
      bytes = bytes_in(coverage, item, finished, shape)
      if bytes.size > 1 << 48 { return none }  // No list that code holds is longer.
      :number(checksum.compute(bytes))
    }
  }
}

spec fn bytes_in(coverage: Coverage, item: Size, finished: [Piece], shape: Shape) -> [u8] {
  pieces.declared(shape.declared(coverage.fields, item), coverage.stage, finished)
}
