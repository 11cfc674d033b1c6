// Checks a message from an existing manual. The values that nothing states are read from its bytes,
// the message is built again from those, and the two are compared a field at a time.
import ./comparisons { Flaw }
import ./decoding { Decoder }
import ./encoding { Attempt, Context }
import ./examples { Example }
import ./pinpointing

pub type Verdict = right(Example) | wrong(Mistake)

pub data Mistake {
  flaw: Flaw,
  start: Size,  // The wrong bytes are those from `start` up to `end`.
  end: Size,
  corrected: Example?,
}

pub fn check(context: Context, wire: [u8]) -> Verdict {
  // A message passes only if it's, byte for byte, one that could have been built.
  claim if succeeds and result is :right(example) { example.wire == wire }

  comparison = pinpointing.likeliest_comparison(Decoder { context, wire })
  at = comparison.first_wrong() else return :right(Example(context, comparison.attempt))

  start = comparison.reading.start(at)
  end = comparison.reading.ends.get(at) else wire.size
  :wrong(Mistake {
    flaw: comparison.flaw(at),
    start,
    end,
    corrected: correct(context, comparison.attempt),
  })
}

// Returns none if the values that were read don't make a message that could be built.
fn correct(context: Context, attempt: Attempt) -> Example? {
  if attempt.pieces.any(piece => piece is none) { return none }
  Example(context, attempt) catch _ { return none }
}
