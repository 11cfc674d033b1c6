// Works out the fields of one message.
import ./conversations { Step }
import ./expressions { BadValue }
import ./formulas { Echo, Formula, Input }
import ./pieces { Partial, Piece }
import ./values { Value }

// A step, with the values that it takes from earlier messages.
pub data Context { step: read Step, echoed: Map<Echo, Value> }

// As much of a message as could be worked out. A check needs that much even if a field has a fault,
// since an earlier field may be wrong too.
pub data Attempt {
  pieces: Partial,
  faults: Map<Size, Text>,  // what's wrong with the value of the field at a position
}

// A field that can't be worked out takes its piece from `found`, if it has one there.
pub fn Context.encode(self, found: [Piece?] = []) -> Attempt {
  layout = @step.layout
  var partial: Partial = List.filled(layout.fields.size, none), faults = Map<Size, Text>()
  for at in layout.order {
    if found.get(at) is some(piece) { partial[at] = piece }
    formula = layout.fields[at].formula else continue
    {
      if @evaluate(formula, partial) is some(value) {
        partial[at] = Piece(layout.fields[at], value)
      }
    } catch bad {
      faults[at] = bad.reason
    }
  }

  // Sizes come last, since a size often names a length that's worked out from the field itself.
  for at, piece in partial {
    if piece is some(known) {
      @check_size(known, partial) catch bad { faults[at] = bad.reason }
    }
  }

  Attempt { pieces: partial, faults }
}

fn Context.check_size(self, piece: Piece, partial: Partial) {
  :counted(formula, stage) = piece.field.extent else return
  wanted = @evaluate_size(formula, partial) else return
  size = piece.bytes(stage).size
  if size != wanted {
    fail BadValue {
      reason: "it has {size.with_noun("byte", "bytes")}, but its size is {formula.source}, which is {wanted}",
    }
  }
}

// Returns none if the formula needs a field that has no piece.
pub fn Context.evaluate(self, formula: Formula, partial: Partial) -> Value? {
  formula.evaluate(input => @value_of(input, partial))
}

pub fn Context.evaluate_size(self, formula: Formula, partial: Partial) -> i128? {
  :number(size) = try @evaluate(formula, partial)
    else fail BadValue { reason: "its size, {formula.source}, isn't a number" }

  size
}

fn Context.value_of(self, input: Input, partial: Partial) -> Value? {
  match input {
    :field(at) => (try partial[at]).value
    :echo(echo) => @echoed[echo]
    :next(counter) => :number(@step.counts[counter])
    :length(coverage) => :number(try pieces.covered_size(coverage, @step.layout.fields, partial))
    :checksum(_, checksum, coverage) => {
      :number(checksum.compute(try pieces.covered_bytes(coverage, partial)))
    }
  }
}
