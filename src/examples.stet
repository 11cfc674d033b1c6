// A finished message, which is the only kind that's printed.
import ./decoding { Decoder }
import ./encoding { Attempt, Context }
import ./pieces { Piece }

pub type Example { pub readonly pieces: List<Piece> }

pub fn Example.wire(self) -> List<u8> { @pieces.flat_map(piece => piece.wire) }

pub fn Example.new(context: Context, attempt: Attempt) -> Example {
  claim if succeeds { first_misread(context, result) is none }

  step = context.step
  for at, reason in attempt.faults { fail step.place.problem("{step.field_name(at)}: {reason}") }

  example = Example {
    pieces: attempt.pieces.map(piece => piece else panic("only a fault leaves a field unknown")),
  }

  if first_misread(context, example) is some(at) {
    fail step.place.problem(
      "{step.field_name(at)} wouldn't decode to its value, since a receiver would mistake its end"
    )
  }

  example
}

// Decodes the example, and returns the first field that doesn't give back its value.
fn first_misread(context: Context, example: Example) -> Size? {
  wire = example.wire()
  reading = Decoder { context, wire }.decode()
  var end = 0
  for at, piece in example.pieces {
    end += piece.wire.size
    if reading.ends.get(at) != end or reading.pieces[at]?.value != piece.value { return at }
  }

  none
}
