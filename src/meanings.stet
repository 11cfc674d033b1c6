// What it means for a finished message to be right. Only claims use this. It reads every formula
// off the finished message, and knows nothing of the order in which fields are worked out.
import ./encoding { Context }
import ./formulas { Formula, Input }
import ./layouts { Field }
import ./pieces { Piece }
import ./worths { Worth, worth }

pub spec fn is_right(finished: [Piece], context: Context) -> Bool {
  pieces.fills(finished, context.step.layout.fields)
    and (every piece in finished { has_its_value(piece, finished, context) })
    and every piece in finished { has_its_size(piece, finished, context) }
}

// A value that the writer gave is a formula too.
pub spec fn has_its_value(piece: Piece, finished: [Piece], context: Context) -> Bool {
  formula = piece.field.formula else return true
  of_formula(formula, finished, context) == worth(piece.value)
}

// Piece's own claims cover a fixed size.
pub spec fn has_its_size(piece: Piece, finished: [Piece], context: Context) -> Bool {
  :counted(formula, stage) = piece.field.extent else return true
  of_formula(formula, finished, context) is some(:number(size))
    and size == if stage == :after { piece.wire.size } else { piece.plain.size }
}

pub spec fn of_formula(formula: Formula, finished: [Piece], context: Context) -> Worth? {
  opaque
  worths.of_terms(formula.terms, of_operands(formula, finished, context))
}

pub spec fn of_operands(formula: Formula, finished: [Piece], context: Context) -> [Worth?] {
  formula.terms.map(term => if term is :operand(input) {
    of_input(input, finished, context)
  } else {
    none
  })
}

pub spec fn of_input(input: Input, finished: [Piece], context: Context) -> Worth? {
  opaque
  match input {
    :field(at) => worth((try finished.get(at)).value)
    :echo(echo) => worth(try context.echoed.get(echo))
    :next(counter) => :number(try context.step.counts.get(counter))
    :length(coverage) => :number(pieces.declared(coverage.fields, coverage.stage, finished).size)
    :checksum(_, checksum, coverage) => {
      bytes = pieces.declared(coverage.fields, coverage.stage, finished)
      if bytes.size > 1 << 48 { return none }  // No list that code holds is longer.
      :number(checksum.compute(bytes))
    }
  }
}
