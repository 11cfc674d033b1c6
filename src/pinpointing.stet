// Chooses how to split a wrong message into fields. The choice only affects which field is blamed.
part guesses, ranks

import ./blame_rules
import ./comparisons { Comparison, compare, compare_as_received }
import ./decoding { Decoder, Reading }
import ./encoding { Context, Outcome }
import ./meanings
import ./pieces { Piece }
import ./shapes { Shape }

// A wrong length or a missing trailer makes a receiver split a message in the wrong places, and
// then an innocent field would be blamed. So if the receiver's reading isn't right:
// 1. Hex that only lacks some of its ending is completed, and there's no search.
// 2. Otherwise a search tries other ends for each field of variable size, and other counts for each
//    list. It keeps the reading with the lowest Rank, which mostly means the fewest mistakes. A tie
//    goes against one that blames a delimiter that the receiver found.
// 3. If that reading only leaves bytes over, it gives way to any other that leaves fewer.
pub fn likeliest_comparison(decoder: Decoder) -> Comparison {
  claim result.wire == decoder.wire and decoder.context.can_trust(result.attempt)

  // There's no guessing if the receiver reads a right message.
  claim every finished: List<Piece>, shape: Shape {
    if meanings.is_right(finished, shape, decoder.context)
        and decoder.wire == pieces.sent(finished)
        and decoder.decode().gives(finished, shape) {
      result.agrees_on(finished, shape)
    }
  }

  first = compare_as_received(decoder)
  if first.is_flawless() { return first }
  if blame_rules.with_whole_ending(decoder) is some(completed) { return completed }

  // Unlike a receiver, the search knows how many items each stated list has.
  informed = Decoder { ..decoder, knows_stated_counts: true }
  start = if has_known_counts(informed, first.reading) {
    first
  } else {
    compare_as_received(informed)
  }

  findings = search_from(start, informed)
  blame_rules.with_fewest_bytes_over(decoder, findings.best, findings.early_ends) else findings.best
}

fn has_known_counts(decoder: Decoder, reading: Reading) -> Bool {
  for at, field in decoder.fields() {
    if field.kind is :list
        and decoder.known_count(at) is some(count)
        and count != reading.shape.counts[at] {
      return false
    }
  }

  true
}

// `received` is the decoder's own reading, in which each guess changes one thing.
data Search { decoder: Decoder, received: Reading }

data Candidate { comparison: Comparison, rank: Rank }

data Findings {
  best: Comparison,
  early_ends: Set<Size> = Set(),  // where the guesses that only leave bytes over end the message
}

fn search_from(take start: Comparison, decoder: Decoder) -> Findings {
  proved require start.wire == decoder.wire and decoder.context.can_trust(start.attempt)
  proved require decoder.made(start.reading)
  claim result.best.wire == decoder.wire and decoder.context.can_trust(result.best.attempt)

  search = Search { decoder, received: start.reading }
  suspects = search.suspects_in(start)
  var best = search.likelier_of(splits_of(decoder, start))

  // Guessing is slow, and would find nothing likelier than a single mistake.
  if best.rank.is_one_plain_mistake() { return Findings { best: best.comparison } }

  var early_ends = Set<Size>()
  for guess in search.guesses(suspects) {
    reading = search.read_with(guess)
    if not search.is_worth_comparing(reading, guess) { continue }

    other = search.likelier_of(splits_of(decoder, compare(decoder, reading)))
    if other.comparison.early_end() is some(end) { early_ends.add(end) }
    if search.prefers(other, best) { best = other }
  }

  Findings { best: best.comparison, early_ends }
}

// Fewer items can always hide some mistakes, so another number of them has to earn its place. It
// has to end the message better than the received reading does, and leave one mistake at most.
fn Search.is_recounted(self, reading: Reading) -> Bool {
  reading.shape.counts != @received.shape.counts
}

fn Search.is_worth_comparing(self, reading: Reading, guess: Guess) -> Bool {
  if not @is_recounted(reading) { return true }

  ends_well = @decoder.is_exact(reading) or guess.takes_last_item_for_trailer(@received.shape)
  ends_well and not @decoder.is_exact(@received)
}

fn Search.prefers(self, other: Candidate, best: Candidate) -> Bool {
  other.rank < best.rank
    and (other.rank.mistakes <= 1 or not @is_recounted(other.comparison.reading))
}

// A mistyped escape changes how many bytes even a fixed field seems to have, and so displaces the
// later ones. So the hex is also split at the correct message's offsets, if those are different.
data Splits { as_read: Comparison, realigned: Comparison? }

fn splits_of(decoder: Decoder, take as_read: Comparison) -> Splits {
  proved require decoder.context.can_trust(as_read.attempt)

  reading = decoder.split_like(as_read.attempt)
  if reading.ends == as_read.reading.ends { return Splits { as_read, realigned: none } }
  Splits { as_read, realigned: compare(decoder, reading) }
}

fn Search.likelier_of(self, take splits: Splits) -> Candidate {
  from splits

  Splits { as_read, realigned } = take splits
  rank = @rank_of(as_read)
  if take realigned is some(other) {
    other_rank = @rank_of(other)
    if other_rank < rank { return Candidate { comparison: other, rank: other_rank } }
  }

  Candidate { comparison: as_read, rank }
}
