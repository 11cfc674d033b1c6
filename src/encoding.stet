// Works out the fields of one message.
import ./conversations { Step }
import ./expressions { BadValue }
import ./formulas { Echo, Formula, Input }
import ./layouts { Field }
import ./meanings
import ./pieces { Partial, Piece }
import ./values { Value }
import ./worths { worth }

// A step, with the values that it takes from earlier messages.
pub data Context { step: read Step, echoed: Map<Echo, Value> }

// As much of a message as could be worked out. A check needs that much even if a field has a fault,
// since an earlier field may be wrong too.
pub data Attempt {
  pieces: Partial,
  faults: Map<Size, Text>,  // what's wrong with the value of the field at a position
}

// Whether the attempt found no fault, and made just these pieces.
pub spec fn Attempt.gives(self, finished: [Piece]) -> Bool {
  @faults.is_empty() and pieces.is_complete(@pieces) and pieces.finishes(finished, @pieces)
}

// A field that can't be worked out takes its piece from `found`, if it has one there.
pub fn Context.encode(self, found: [Piece?] = []) -> Attempt {
  claim if pieces.suits(found, @step.layout.fields) { @can_trust(result) }

  // If there's a right message, this is it.
  claim every finished: List<Piece> {
    if meanings.is_right(finished, self) and supplies(found, finished) { result.gives(finished) }
  }

  var attempt = @work_out_values(found)

  // Sizes come last, since a size often names a length that's worked out from the field itself.
  @check_sizes(attempt.pieces, edit attempt.faults)
  attempt
}

// The attempt is at this message, and can only give a right one.
pub spec fn Context.can_trust(self, attempt: Attempt) -> Bool {
  fields = @step.layout.fields
  attempt.pieces.size == fields.size
    and (every at, _ in attempt.faults { at < fields.size })
    and pieces.suits(attempt.pieces, fields)
    and every finished: List<Piece> {
      if attempt.gives(finished) { meanings.is_right(finished, self) }
    }
}

// `found` has each of these pieces that no formula gives.
pub spec fn supplies(found: [Piece?], finished: [Piece]) -> Bool {
  every at, piece in finished {
    if piece.field.formula is none {
      found.get(at) is some(some(given)) and identical(given, piece)
    }
  }
}

fn Context.work_out_values(self, found: [Piece?]) -> Attempt {
  spec fields = @step.layout.fields
  claim result.pieces.size == fields.size and every at, _ in result.faults { at < fields.size }
  claim if pieces.suits(found, fields) { pieces.suits(result.pieces, fields) }
  claim every finished: List<Piece> {
    if pieces.fills(finished, fields) and result.gives(finished) {
      every piece in finished { meanings.has_its_value(piece, finished, self) }
    }
  }

  claim every finished: List<Piece> {
    if meanings.is_right(finished, self) and supplies(found, finished) { result.gives(finished) }
  }

  layout = @step.layout
  var partial: Partial = List.filled(layout.fields.size, none), faults = Map<Size, Text>()
  for turn, at in layout.order {
    spec has_no_gap = faults.is_empty()
      and every done in 0..turn { partial[layout.order[done]] is not none }

    invariant partial.size == fields.size
    invariant if pieces.suits(found, fields) { pieces.suits(partial, fields) }
    invariant every later in turn..layout.order.size { partial[layout.order[later]] is none }
    invariant every finished: List<Piece> {
      if has_no_gap and @can_finish(partial, finished) {
        every done in 0..turn {
          meanings.has_its_value(finished[layout.order[done]], finished, self)
        }
      }
    }

    invariant every finished: List<Piece> {
      if meanings.is_right(finished, self) and supplies(found, finished) {
        has_no_gap and pieces.finishes(finished, partial)
      }
    }

    piece = @work_out(layout.fields[at], partial) catch bad {
      faults[at] = bad.reason
      none
    }

    partial[at] = piece else (found.get(at) else none)
  }

  Attempt { pieces: partial, faults }
}

// Returns none if the field has no formula, or needs a field that has no piece.
fn Context.work_out(self, field: Frozen<Field>, partial: Partial) -> Piece? {
  claim if succeeds and result is some(piece) {
    identical(piece.field, field) and field.formula is not none and every finished: List<Piece> {
      if @can_finish(partial, finished) { meanings.has_its_value(piece, finished, self) }
    }
  }

  claim if succeeds and result is none and field.formula is not none {
    any at, slot in partial {
      slot is none and layouts.depends_on(field, at, @step.layout.fields)
    }
  }

  claim every finished: List<Piece> {
    every right in finished {
      if @can_finish(partial, finished)
          and identical(right.field, field)
          and meanings.has_its_value(right, finished, self) {
        succeeds and if result is some(piece) { identical(piece, right) }
      }
    }
  }

  Piece(field, try @evaluate(try field.formula, partial))
}

fn Context.check_sizes(self, partial: Partial, edit faults: Map<Size, Text>) {
  claim every at, _ in faults { at < partial.size or (old faults).has(at) }
  claim every finished: List<Piece> {
    if @can_finish(partial, finished) and pieces.is_complete(partial) {
      faults.is_empty()
        == ((old faults).is_empty()
          and every piece in finished { meanings.has_its_size(piece, finished, self) })
    }
  }

  for at, piece in partial {
    invariant every finished: List<Piece> {
      if @can_finish(partial, finished) and pieces.is_complete(partial) {
        faults.is_empty()
          == ((old faults).is_empty()
            and every done in 0..at { meanings.has_its_size(finished[done], finished, self) })
      }
    }

    if piece is some(known) {
      @check_size(known, partial) catch bad { faults[at] = bad.reason }
    }
  }
}

fn Context.check_size(self, piece: Piece, partial: Partial) {
  claim every finished: List<Piece> {
    if @can_finish(partial, finished) and pieces.is_complete(partial) {
      succeeds == meanings.has_its_size(piece, finished, self)
    }
  }

  :counted(formula, stage) = piece.field.extent else return
  wanted = @evaluate_size(formula, partial) else return
  size = piece.bytes(stage).size
  if size != wanted {
    fail BadValue {
      reason: "it has {size.with_noun("byte", "bytes")}, but its size is {formula.source}, which is {wanted}",
    }
  }
}

// Returns none if the formula needs a field that has no piece.
pub fn Context.evaluate(self, formula: Formula, partial: Partial) -> Value? {
  claim every finished: List<Piece> {
    if @can_finish(partial, finished) and succeeds and result is some(value) {
      meanings.of_formula(formula, finished, self) == worth(value)
    }
  }

  claim every finished: List<Piece> {
    if @can_finish(partial, finished) and fails {
      meanings.of_formula(formula, finished, self) is none
    }
  }

  claim if succeeds and result is none {
    any at, slot in partial {
      slot is none and layouts.formula_reads(formula, at, @step.layout.fields)
    }
  }

  prove every finished: List<Piece> {
    if @can_finish(partial, finished) {
      formula.agrees(
        meanings.of_operands(formula, finished, self),
        input => @value_of(input, partial),
      )
    }
  }

  formula.evaluate(input => @value_of(input, partial))
}

pub fn Context.evaluate_size(self, formula: Formula, partial: Partial) -> i128? {
  :number(size) = try @evaluate(formula, partial)
    else fail BadValue { reason: "its size, {formula.source}, isn't a number" }

  size
}

fn Context.value_of(self, input: Input, partial: Partial) -> Value? {
  claim every finished: List<Piece> {
    if @can_finish(partial, finished) and result is some(value) {
      meanings.of_input(input, finished, self) == worth(value)
    }
  }

  claim if result is none {
    any at, slot in partial {
      slot is none and layouts.input_reads(input, at, @step.layout.fields)
    }
  }

  match input {
    :field(at) => (try partial[at]).value
    :echo(echo) => @echoed[echo]
    :next(counter) => :number(@step.counts[counter])
    :length(coverage) => :number(try pieces.covered_size(coverage, @step.layout.fields, partial))
    :checksum(_, checksum, coverage) => {
      :number(checksum.compute(try pieces.covered_bytes(coverage, partial)))
    }
  }
}

// Whether `finished` is one way to fill in the rest of this message.
pub spec fn Context.can_finish(self, partial: [Piece?], finished: [Piece]) -> Bool {
  pieces.finishes(finished, partial) and pieces.fills(finished, @step.layout.fields)
}
