// Chooses how to split a wrong message into fields. The choice only affects which field is blamed.
part guesses, ranks

import ./blame_rules {
  blames_found_delimiter, only_leaves_bytes_over, with_fewest_bytes_over, with_whole_ending,
}
import ./comparisons { Comparison, compare }
import ./decoding { Decoder, Reading }
import ./encoding { Context, Outcome }
import ./meanings
import ./pieces { Piece }
import ./shapes { Shape }

// A wrong length or a missing trailer makes a receiver split a message in the wrong places, and
// then an innocent field would be blamed. So if the receiver's reading isn't right, this tries
// other ends for each field of variable size, and other counts for each list, and keeps the reading
// with the fewest mistakes.
pub fn likeliest_comparison(decoder: Decoder) -> Comparison {
  claim result.wire == decoder.wire and decoder.context.can_trust(result.attempt)

  // There's no guessing if the receiver reads a right message.
  claim every finished: List<Piece>, shape: Shape {
    if meanings.is_right(finished, shape, decoder.context)
        and decoder.wire == pieces.sent(finished)
        and decoder.decode().gives(finished, shape) {
      result.agrees_on(finished, shape)
    }
  }

  received = compare(decoder, decoder.decode())
  if received.first_wrong() is none { return received }
  if with_whole_ending(decoder) is some(completed) { return completed }

  informed = Decoder { ..decoder, knows_stated_counts: true }
  if has_known_counts(informed, received.reading) { return likeliest_from(informed, received) }
  likeliest_from(informed, compare(informed, informed.decode()))
}

fn has_known_counts(decoder: Decoder, reading: Reading) -> Bool {
  for at, field in decoder.fields() {
    if field.kind is :list
        and decoder.known_count(at) is some(count)
        and count != reading.shape.counts[at] {
      return false
    }
  }

  true
}

fn likeliest_from(decoder: Decoder, take first: Comparison) -> Comparison {
  proved require first.wire == decoder.wire and decoder.context.can_trust(first.attempt)
  proved require decoder.made(first.reading)
  claim result.wire == decoder.wire and decoder.context.can_trust(result.attempt)

  received = copy first.reading
  suspects = suspects_in(first, decoder)
  var best = realigned(decoder, first, received)
  var best_rank = rank_of(best, decoder, received)

  // The search is slow, and would find nothing likelier than a single mistake.
  if best_rank.is_one_plain_mistake() { return best }

  var early_ends = Set<Size>()
  for (at, guess) in guesses(decoder, received, suspects) {
    reading = match guess {
      :end(end) => decoder.with_end(received, at, end)
      :count(count) => decoder.with_count(received, at, count)
    }

    // Fewer items can always hide some mistakes, so another number of them has to earn its place.
    is_recounted = reading.shape.counts != received.shape.counts
    ends_well = decoder.is_exact(reading) or guess.takes_last_item_for_trailer(received.shape, at)
    if is_recounted and (decoder.is_exact(received) or not ends_well) { continue }

    other = realigned(decoder, compare(decoder, reading), received)
    if only_leaves_bytes_over(other) { early_ends.add(other.reading.offset()) }

    rank = rank_of(other, decoder, received)
    if rank < best_rank and (not is_recounted or rank.mistakes <= 1) {
      best = other
      best_rank = rank
    }
  }

  if not only_leaves_bytes_over(best) { return best }

  later_ends = early_ends.keys().filter(end => end > best.reading.offset())
  with_fewest_bytes_over(decoder, later_ends) else best
}

// A mistyped escape changes how many bytes even a fixed field seems to have, and so displaces the
// later ones. Returns the split at the correct message's offsets, if that's likelier.
fn realigned(decoder: Decoder, take comparison: Comparison, received: Reading) -> Comparison {
  from decoder, comparison
  proved require decoder.context.can_trust(comparison.attempt)

  reading = decoder.split_like(comparison.attempt)
  if reading.ends == comparison.reading.ends { return comparison }

  other = compare(decoder, reading)
  if rank_of(other, decoder, received) < rank_of(comparison, decoder, received) {
    other
  } else {
    comparison
  }
}
