// Compares a message's bytes with the correct ones, a field at a time.
import ./decoding { Decoder, Reading }
import ./encoding { Attempt }
import ./meanings
import ./pieces { Piece }
import ./shapes { Shape }

// One way to read a message, and what the message should be if it's read that way.
pub data Comparison { wire: [u8], reading: Reading, attempt: Attempt }

pub type Flaw =
  | differs(field: Size, found: Piece?, expected: Piece)
  | invalid(field: Size, reason: Text)
  | cut_short(field: Size)
  | extra_bytes

pub fn compare(decoder: Decoder, take reading: Reading) -> Comparison {
  proved require decoder.made(reading)
  claim identical(result.reading, reading)
  claim result.wire == decoder.wire and decoder.context.can_trust(result.attempt)
  claim every finished: List<Piece> {
    if meanings.is_right(finished, reading.shape, decoder.context)
        and reading.gives(finished, reading.shape) {
      result.agrees_on(finished, reading.shape)
    }
  }

  attempt = decoder.context.encode(reading.shape, reading.pieces)
  Comparison { wire: decoder.wire, reading, attempt }
}

// Compares the decoder's own reading, with no guessing.
pub fn compare_as_received(decoder: Decoder) -> Comparison { compare(decoder, decoder.decode()) }

pub spec fn Comparison.agrees_on(self, finished: [Piece], shape: Shape) -> Bool {
  @reading.gives(finished, shape) and identical(@attempt.shape, shape) and @attempt.gives(finished)
}

pub spec fn Comparison.first_differs_at(self, at: Size, finished: [Piece]) -> Bool {
  opaque
  if at > @reading.ends.size { return false }

  start = @reading.start(at)
  if at > finished.size or start > @wire.size or @wire[..start] != pieces.sent(finished[..at]) {
    return false
  }

  if at == finished.size { return start < @wire.size }

  end = @reading.ends.get(at) else return true
  start <= end <= @wire.size and @wire[start..end] != finished[at].wire
}

// Returns the position of the first wrong field, or the one after the last if bytes are left over.
pub fn Comparison.first_wrong(self) -> Size? {
  claim every at in 0..(result else @attempt.pieces.size) { @is_right(at) }
  claim if result is some(at) {
    if at < @attempt.pieces.size { not @is_right(at) } else { @reading.start(at) != @wire.size }
  }

  claim if result is none { @wire == pieces.joined(@attempt.pieces) }
  claim every finished: List<Piece> {
    if @agrees_on(finished, @attempt.shape) and @wire == pieces.sent(finished) { result is none }
  }

  claim every finished: List<Piece> {
    if @attempt.gives(finished) and result is some(at) { @first_differs_at(at, finished) }
  }

  count = @attempt.pieces.size
  for at in 0..count {
    invariant @reading.start(at) <= @wire.size
    invariant @wire[..@reading.start(at)] == pieces.joined(@attempt.pieces[..at])
    invariant every finished: List<Piece> {
      if @attempt.gives(finished) { @wire[..@reading.start(at)] == pieces.sent(finished[..at]) }
    }

    if not @is_right(at) { return at }
  }

  if @reading.start(count) == @wire.size { none } else { count }
}

pub fn Comparison.is_flawless(self) -> Bool { @first_wrong() is none }

// Returns where the message should end, if all that's wrong is that bytes are left over.
pub fn Comparison.early_end(self) -> Size? {
  if @first_wrong() == @attempt.pieces.size { @reading.offset() } else { none }
}

pub fn Comparison.is_right(self, at: Size) -> Bool {
  expected = @attempt.pieces[at] else return false
  not @attempt.faults.has(at) and @found_bytes(at) == expected.wire
}

pub fn Comparison.found_bytes(self, at: Size) -> [u8]? {
  end = try @reading.ends.get(at)
  @wire[@reading.start(at)..end]
}

pub fn Comparison.flaw(self, at: Size) -> Flaw {
  if at == @attempt.pieces.size { return :extra_bytes }
  if @attempt.faults.get(at) is some(reason) { return :invalid(at, reason) }
  if @found_bytes(at) is none { return :cut_short(at) }

  expected = @attempt.pieces[at] else return :invalid(at, "its bytes aren't a value of its type")
  :differs(at, @reading.pieces[at], expected)
}
