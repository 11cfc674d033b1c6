// Checks a message from an existing manual. The values that nothing states are read from its bytes,
// the message is built again from those, and the two are compared a field at a time.
import ./decoding { Decoder, Reading }
import ./encoding { Attempt, Context }
import ./examples { Example }
import ./expressions { BadValue }
import ./pieces { Piece }

pub type Verdict = right(Example) | wrong(Mistake)

pub data Mistake {
  flaw: Flaw,
  start: Size,  // The wrong bytes are those from `start` up to `end`.
  end: Size,
  corrected: Example?,
}

pub type Flaw =
  | differs(field: Size, found: Piece?, expected: Piece)
  | invalid(field: Size, reason: Text)
  | cut_short(field: Size)
  | extra_bytes

// One way to read a message, and what the message should be if it's read that way.
data Comparison { wire: [u8], reading: Reading, attempt: Attempt }

pub fn check(context: Context, wire: [u8]) -> Verdict {
  // A message passes only if it's, byte for byte, one that could have been built.
  claim if succeeds and result is :right(example) { example.wire == wire }

  comparison = likeliest_comparison(Decoder { context, wire })
  at = comparison.first_wrong() else return :right(Example(context, comparison.attempt))

  start = comparison.reading.start(at)
  end = comparison.reading.ends.get(at) else wire.size
  :wrong(Mistake {
    flaw: comparison.flaw(at),
    start,
    end,
    corrected: correct(context, comparison.attempt),
  })
}

// A wrong length or a missing trailer makes a receiver split a message in the wrong places, and
// then an innocent field would be blamed. So if the receiver's reading isn't right, this tries
// other ends for each field of variable size, and keeps the reading with the fewest mistakes.
fn likeliest_comparison(decoder: Decoder) -> Comparison {
  received = decoder.decode()
  var best = compare(decoder, received)
  if best.first_wrong() is none { return best }

  best = realigned(decoder, best)
  var best_rank = best.rank(decoder)
  for (at, end) in other_ends(decoder, received) {
    other = realigned(decoder, compare(decoder, decoder.with_end(received, at, end)))
    rank = other.rank(decoder)
    if rank < best_rank {
      best = other
      best_rank = rank
    }
  }

  best
}

// A mistyped escape changes how many bytes even a fixed field seems to have, and so displaces the
// later ones. Returns the split at the correct message's offsets, if that's likelier.
fn realigned(decoder: Decoder, take comparison: Comparison) -> Comparison {
  reading = decoder.split_like(comparison.attempt.pieces)
  if reading.ends == comparison.reading.ends { return comparison }

  other = compare(decoder, reading)
  if other.rank(decoder) < comparison.rank(decoder) { other } else { comparison }
}

// About how many bytes may be read again in search of a likelier reading.
const search_bytes = 1_000_000
const min_reach = 4

// Returns the fields and ends to try. Each try reads the whole message, so in a long one these are
// only the ends near the field's start, the receiver's end for it, or the end of the message.
fn other_ends(decoder: Decoder, received: Reading) -> List<(Size, Size)> {
  size = decoder.wire.size
  variable_count = decoder.fields().count(field => field.extent is not :fixed(_))
  var ends = List<(Size, Size)>()
  for at, field in decoder.fields().first_items(received.ends.size + 1) {
    if field.extent is :fixed(_) { continue }

    reach = max(min_reach, search_bytes / variable_count / (size + decoder.fields().size))
    start = received.start(at)
    landmarks = [start, received.ends.get(at) else size, size]
    for end in start..=size {
      if landmarks.any(landmark => (end - landmark).abs() <= reach) { ends.push((at, end)) }
    }
  }

  ends
}

// A lower rank is likelier. Between equal counts of mistakes, a reading that uses every byte wins,
// and then one that doesn't blame a field whose correct bytes are all there.
fn Comparison.rank(self, decoder: Decoder) -> (Int, Bool, Bool) {
  count = @attempt.pieces.size
  var mistakes = if @reading.ends.size == count and @reading.offset() < @wire.size { 1 } else { 0 }
  for at in 0..count {
    if not @is_right(at) and not @follows_from_others(at, decoder.context) { mistakes += 1 }
  }

  (mistakes, not decoder.is_exact(@reading), @blames_intact_field())
}

fn Comparison.blames_intact_field(self) -> Bool {
  at = @first_wrong() else return false
  @attempt.pieces.get(at) is some(some(expected))
    and @wire[@reading.start(at)..].starts_with(expected.wire)
}

// A checksum that was rightly worked out from a wrong length isn't a second mistake.
fn Comparison.follows_from_others(self, at: Size, context: Context) -> Bool {
  found = @reading.pieces[at] else return false
  formula = found.field.formula else return false
  computed = context.evaluate(formula, @reading.pieces) catch BadValue(_) { return false }
  computed == found.value and @found_bytes(at) == found.wire
}

fn compare(decoder: Decoder, take reading: Reading) -> Comparison {
  attempt = decoder.context.encode(reading.pieces)
  Comparison { wire: decoder.wire, reading, attempt }
}

// Returns the position of the first wrong field, or the one after the last if bytes are left over.
fn Comparison.first_wrong(self) -> Size? {
  claim every at in 0..(result else @attempt.pieces.size) { @is_right(at) }
  claim if result is some(at) {
    if at < @attempt.pieces.size { not @is_right(at) } else { @reading.start(at) != @wire.size }
  }

  claim if result is none { @wire == pieces.joined(@attempt.pieces) }

  count = @attempt.pieces.size
  for at in 0..count {
    invariant @reading.start(at) <= @wire.size
    invariant @wire[..@reading.start(at)] == pieces.joined(@attempt.pieces[..at])

    if not @is_right(at) { return at }
  }

  if @reading.start(count) == @wire.size { none } else { count }
}

fn Comparison.is_right(self, at: Size) -> Bool {
  expected = @attempt.pieces[at] else return false
  not @attempt.faults.has(at) and @found_bytes(at) == expected.wire
}

fn Comparison.found_bytes(self, at: Size) -> [u8]? {
  end = try @reading.ends.get(at)
  @wire[@reading.start(at)..end]
}

fn Comparison.flaw(self, at: Size) -> Flaw {
  if at == @attempt.pieces.size { return :extra_bytes }
  if @attempt.faults.get(at) is some(reason) { return :invalid(at, reason) }
  if @found_bytes(at) is none { return :cut_short(at) }

  expected = @attempt.pieces[at] else return :invalid(at, "its bytes aren't a value of its type")
  :differs(at, @reading.pieces[at], expected)
}

// Returns none if the values that were read don't make a message that could be built.
fn correct(context: Context, attempt: Attempt) -> Example? {
  if attempt.pieces.any(piece => piece is none) { return none }
  Example(context, attempt) catch _ { return none }
}
