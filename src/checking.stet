// Checks a message from an existing manual. The values that nothing states are read from its bytes,
// the message is built again from those, and the two are compared a field at a time.
import ./decoding { Decoder, Reading }
import ./encoding { Attempt, Context }
import ./examples { Example }
import ./pieces { Piece }

pub type Verdict = right(Example) | wrong(Mistake)

pub data Mistake {
  flaw: Flaw,
  start: Size,  // The wrong bytes are those from `start` up to `end`.
  end: Size,
  corrected: Example?,
}

pub type Flaw =
  | differs(field: Size, found: Piece?, expected: Piece)
  | invalid(field: Size, reason: Text)
  | cut_short(field: Size)
  | extra_bytes

// One way to read a message, and what the message should be if it's read that way.
data Comparison { wire: [u8], reading: Reading, attempt: Attempt }

pub fn check(context: Context, wire: [u8]) -> Verdict {
  // A message passes only if it's, byte for byte, one that could have been built.
  claim if succeeds and result is :right(example) { example.wire == wire }

  decoder = Decoder { context, wire }
  comparison = compare(decoder, decoder.decode())
  at = comparison.first_wrong() else return :right(Example(context, comparison.attempt))

  start = comparison.reading.start(at)
  end = comparison.reading.ends.get(at) else wire.size
  :wrong(Mistake {
    flaw: comparison.flaw(at),
    start,
    end,
    corrected: correct(context, comparison.attempt),
  })
}

fn compare(decoder: Decoder, take reading: Reading) -> Comparison {
  attempt = decoder.context.encode(reading.pieces)
  Comparison { wire: decoder.wire, reading, attempt }
}

// Returns the position of the first wrong field, or the one after the last if bytes are left over.
fn Comparison.first_wrong(self) -> Size? {
  claim every at in 0..(result else @attempt.pieces.size) { @is_right(at) }
  claim if result is some(at) {
    if at < @attempt.pieces.size { not @is_right(at) } else { @reading.start(at) != @wire.size }
  }

  claim if result is none { @wire == pieces.joined(@attempt.pieces) }

  count = @attempt.pieces.size
  for at in 0..count {
    invariant @reading.start(at) <= @wire.size
    invariant @wire[..@reading.start(at)] == pieces.joined(@attempt.pieces[..at])

    if not @is_right(at) { return at }
  }

  if @reading.start(count) == @wire.size { none } else { count }
}

fn Comparison.is_right(self, at: Size) -> Bool {
  expected = @attempt.pieces[at] else return false
  not @attempt.faults.has(at) and @found_bytes(at) == expected.wire
}

fn Comparison.found_bytes(self, at: Size) -> [u8]? {
  end = try @reading.ends.get(at)
  @wire[@reading.start(at)..end]
}

fn Comparison.flaw(self, at: Size) -> Flaw {
  if at == @attempt.pieces.size { return :extra_bytes }
  if @attempt.faults.get(at) is some(reason) { return :invalid(at, reason) }
  if @found_bytes(at) is none { return :cut_short(at) }

  expected =
    @attempt.pieces[at] else return :invalid(at, "it has a byte that isn't one of its digits")
  :differs(at, @reading.pieces[at], expected)
}

// Returns none if the values that were read don't make a message that could be built.
fn correct(context: Context, attempt: Attempt) -> Example? {
  if attempt.pieces.any(piece => piece is none) { return none }
  Example(context, attempt) catch _ { return none }
}
