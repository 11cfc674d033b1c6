// A finished message, which is the only kind that's printed.
import ./decoding { Decoder }
import ./encoding { Attempt, Context }
import ./meanings
import ./pieces { Partial, Piece }

pub type Example { pub readonly pieces: List<Piece>, pub readonly wire: List<u8> }
  claim @wire == @pieces.flat_map(piece => piece.wire)

// A receiver would take this field to end somewhere else.
pub data Misread { field: Size }

// Builds a message whose values are all stated.
pub fn Example.build(context: Context) -> Example {
  claim if succeeds { meanings.is_right(result.pieces, context) }

  Example(context, context.encode()) catch Misread(misread) {
    name = context.step.field_name(misread.field)
    fail context.step.place.problem(
      "{name} wouldn't decode to its value, since a receiver would mistake its end"
    )
  }
}

pub fn Example.new(context: Context, attempt: Attempt) -> Example {
  proved require context.can_trust(attempt)
  claim if succeeds {
    attempt.gives(result.pieces) and meanings.is_right(result.pieces, context)
  }

  claim if succeeds { first_misread(context, result) is none }
  claim if succeeds { result.wire == pieces.joined(attempt.pieces) }

  step = context.step
  for at, reason in attempt.faults { fail step.place.problem("{step.field_name(at)}: {reason}") }

  example = assemble(attempt.pieces)
  if first_misread(context, example) is some(field) { fail Misread { field } }

  example
}

fn assemble(partial: Partial) -> Example {
  claim result.wire == pieces.joined(partial)
  claim pieces.is_complete(partial) and pieces.finishes(result.pieces, partial)

  var all = List<Piece>(), wire = List<u8>()
  for slot in partial {
    piece = slot else panic("only a fault leaves a field unknown")
    all.push(piece)
    wire.extend(piece.wire)
  }

  Example { pieces: all, wire }
}

// Decodes the example, and returns the first field that doesn't give back its value.
fn first_misread(context: Context, example: Example) -> Size? {
  reading = Decoder { context, wire: example.wire }.decode()
  var end = 0
  for at, piece in example.pieces {
    end += piece.wire.size
    if reading.ends.get(at) != end or reading.pieces[at]?.value != piece.value { return at }
  }

  none
}
