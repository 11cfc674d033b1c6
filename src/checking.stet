// Checks a message from an existing manual. The values that nothing states are read from its bytes,
// the message is built again from those, and the two are compared a field at a time.
import ./comparisons { Comparison, Flaw }
import ./decoding { Decoder }
import ./encoding { Attempt, Context }
import ./examples { Example }
import ./meanings
import ./pieces
import ./pinpointing

pub type Verdict = right(Example) | wrong(Mistake)

pub data Mistake {
  flaw: Flaw,
  attempt: Attempt,  // The flaw's position is in this.
  start: Size,       // The wrong bytes are those from `start` up to `end`.
  end: Size,
  corrected: Example?,
}

pub fn check(context: Context, wire: [u8]) -> Verdict {
  // No hex ends the run.
  claim never fails

  // A message passes only if it's, byte for byte, one that could have been built.
  claim if succeeds and result is :right(example) {
    example.wire == wire and meanings.is_right(example.pieces, example.shape, context)
  }

  // Every right message that decodes passes.
  claim every right: Example {
    if right.wire == wire
        and meanings.is_right(right.pieces, right.shape, context)
        and Decoder { context, wire }.decode().gives(right.pieces, right.shape) {
      succeeds and result is :right(example) and identical(example, right)
    }
  }

  // A correction is a right message, and nothing differs from it before the field that's blamed.
  // That allows blaming too early a field, which only the tests rule out.
  claim if succeeds and result is :wrong(mistake) and mistake.corrected is some(right) {
    meanings.is_right(right.pieces, right.shape, context)
      and mistake.is_first_difference(wire, right)
  }

  comparison = pinpointing.likeliest_comparison(Decoder { context, wire })
  if comparison.first_wrong() is some(at) { return :wrong(pinpoint(context, comparison, at)) }

  example = Example(context, comparison.attempt) catch examples.Misread(misread) {
    flaw: Flaw = :invalid(misread.field, "a receiver would mistake its end")
    return :wrong(blame(comparison, misread.field, flaw, none))
  }

  :right(example)
}

fn pinpoint(context: Context, comparison: Comparison, at: Size) -> Mistake {
  proved require context.can_trust(comparison.attempt)
  claim if result.corrected is some(right) {
    right.comes_from(comparison.attempt)
      and if comparison.first_differs_at(at, right.pieces) {
        result.is_first_difference(comparison.wire, right)
      }
  }

  blame(comparison, at, comparison.flaw(at), correct(context, comparison.attempt))
}

spec fn Mistake.is_first_difference(self, wire: [u8], right: Example) -> Bool {
  opaque
  at = match @flaw {
    :differs(field, _, _) | :invalid(field, _) | :cut_short(field) => field
    :extra_bytes => right.pieces.size
  }

  at <= right.pieces.size
    and @start <= wire.size
    and wire[..@start] == pieces.sent(right.pieces[..at])
    and match @flaw {
      :differs(_, _, expected) => at < right.pieces.size
        and identical(expected, right.pieces[at])
        and @start <= @end <= wire.size
        and wire[@start..@end] != expected.wire
      :cut_short(_) => @end == wire.size
      :extra_bytes => @start < wire.size
      :invalid(_, _) => false
    }
}

fn blame(comparison: Comparison, at: Size, take flaw: Flaw, take corrected: Example?) -> Mistake {
  end = comparison.reading.ends.get(at) else comparison.wire.size
  Mistake { flaw, attempt: comparison.attempt, start: comparison.reading.start(at), end, corrected }
}

// Returns none if the values that were read don't make a message that could be built.
fn correct(context: Context, attempt: Attempt) -> Example? {
  proved require context.can_trust(attempt)
  claim if result is some(example) { example.comes_from(attempt) }

  if attempt.pieces.any(piece => piece is none) { return none }
  Example(context, attempt) catch _ { return none }
}

pub proof fn what_is_built_passes(context: Context) {
  claim if Example.build(context) returns built and check(context, built.wire) returns verdict {
    verdict is :right(checked) and identical(checked, built)
  }
}
