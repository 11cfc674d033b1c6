// Chooses how to split a wrong message into fields. The choice only affects which field is blamed.
import ./comparisons { Comparison, compare }
import ./decoding { Decoder, Reading }
import ./encoding { Context }
import ./expressions { BadValue }
import ./meanings
import ./pieces { Piece }
import ./shapes { Shape }

// A wrong length or a missing trailer makes a receiver split a message in the wrong places, and
// then an innocent field would be blamed. So if the receiver's reading isn't right, this tries
// other ends for each field of variable size, and keeps the reading with the fewest mistakes.
pub fn likeliest_comparison(decoder: Decoder) -> Comparison {
  claim result.wire == decoder.wire and decoder.context.can_trust(result.attempt)

  // There's no guessing if the receiver reads a right message.
  claim every finished: List<Piece>, shape: Shape {
    if meanings.is_right(finished, shape, decoder.context)
        and decoder.wire == pieces.sent(finished)
        and decoder.decode().gives(finished, shape) {
      result.agrees_on(finished, shape)
    }
  }

  received = decoder.decode()
  var best = compare(decoder, received)
  if best.first_wrong() is none { return best }

  best = realigned(decoder, best)
  var best_rank = rank_of(best, decoder)

  // The search is slow, and would find nothing likelier than a single mistake.
  if best_rank <= (Rank { mistakes: 1 }) { return best }

  for (at, end) in other_ends(decoder, received) {
    other = realigned(decoder, compare(decoder, decoder.with_end(received, at, end)))
    rank = rank_of(other, decoder)
    if rank < best_rank {
      best = other
      best_rank = rank
    }
  }

  best
}

// A mistyped escape changes how many bytes even a fixed field seems to have, and so displaces the
// later ones. Returns the split at the correct message's offsets, if that's likelier.
fn realigned(decoder: Decoder, take comparison: Comparison) -> Comparison {
  reading = decoder.split_like(comparison.attempt)
  if reading.ends == comparison.reading.ends { return comparison }

  other = compare(decoder, reading)
  if rank_of(other, decoder) < rank_of(comparison, decoder) { other } else { comparison }
}

// About how many bytes may be read again in search of a likelier reading.
const search_bytes = 1_000_000
const min_reach = 4

// Returns the fields and ends to try. Each try reads the whole message, so in a long one these are
// only the ends near the field's start, the receiver's end for it, or the end of the message.
fn other_ends(decoder: Decoder, received: Reading) -> List<(Size, Size)> {
  size = decoder.wire.size
  variable_count = decoder.fields().count(field => field.extent is not :fixed(_))
  var ends = List<(Size, Size)>()
  for at, field in decoder.fields().first_items(received.ends.size + 1) {
    if field.extent is :fixed(_) { continue }

    reach = max(min_reach, search_bytes / variable_count / (size + decoder.fields().size))
    start = received.start(at)
    landmarks = [start, received.ends.get(at) else size, size]
    for end in start..=size {
      if landmarks.any(landmark => (end - landmark).abs() <= reach) { ends.push((at, end)) }
    }
  }

  ends
}

// A lower rank is likelier, and an earlier field of it counts for more than all the later ones.
data Rank {
  blames_only_right_bytes: Bool = false,
  mistakes: Int,
  is_inexact: Bool = false,
  blames_intact_field: Bool = false,
}

Rank is Ordered

fn rank_of(comparison: Comparison, decoder: Decoder) -> Rank {
  // The receiver's reading was wrong, so a flawless one has a field whose end it would mistake.
  if comparison.first_wrong() is none {
    return Rank { mistakes: 1, is_inexact: true, blames_intact_field: true }
  }

  reading = comparison.reading
  count = reading.pieces.size
  has_extra_bytes = reading.ends.size == count and reading.offset() < decoder.wire.size
  var mistakes = if has_extra_bytes { 1 } else { 0 }
  for at in 0..count {
    if not comparison.is_right(at) and not follows_from_others(comparison, at, decoder.context) {
      mistakes += 1
    }
  }

  Rank {
    blames_only_right_bytes: blames_only_right_bytes(comparison),
    mistakes,
    is_inexact: not decoder.is_exact(reading),
    blames_intact_field: blames_intact_field(comparison),
  }
}

// An intact field is only wrong if it runs on into bytes that shouldn't come next.
fn blames_only_right_bytes(comparison: Comparison) -> Bool {
  at = comparison.first_wrong() else return false
  if comparison.attempt.faults.has(at) or not blames_intact_field(comparison) { return false }

  found = comparison.found_bytes(at) else return true
  var expected = List<u8>()
  for slot in comparison.attempt.pieces[at..] {
    piece = slot else break
    expected.extend(piece.wire)
  }

  expected.starts_with(found)
}

// Whether all of the blamed field's correct bytes are in their place.
fn blames_intact_field(comparison: Comparison) -> Bool {
  at = comparison.first_wrong() else return false
  comparison.attempt.pieces.get(at) is some(some(expected))
    and comparison.wire[comparison.reading.start(at)..].starts_with(expected.wire)
}

// A checksum that was rightly worked out from a wrong length isn't a second mistake.
fn follows_from_others(comparison: Comparison, at: Size, context: Context) -> Bool {
  reading = comparison.reading
  found = reading.pieces[at] else return false
  item = reading.shape.slots[at].item
  formula = found.field.formula else return false
  computed = context.evaluate(formula, item, reading.shape, reading.pieces) catch BadValue(_) {
    return false
  }

  computed == found.value and comparison.found_bytes(at) == found.wire
}
