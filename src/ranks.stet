// Judges how likely it is that the writer meant one way of splitting damaged hex.
part of pinpointing

// A lower rank is likelier, and an earlier field of it counts for more than all the later ones.
data Rank {
  blames_only_right_bytes: Bool = false,
  mistakes: Int,
  blames_found_delimiter: Bool = false,
  is_inexact: Bool = false,
  blames_intact_field: Bool = false,
  minus_piece_count: Int = 0,  // An item that swallows the later ones is the less likely mistake.
}

Rank is Ordered

fn Rank.is_one_plain_mistake(self) -> Bool { self <= Rank { mistakes: 1 } }

fn Search.rank_of(self, comparison: Comparison) -> Rank {
  reading = comparison.reading
  count = reading.pieces.size

  // The receiver's reading was wrong, so a flawless one has a field whose end it would mistake.
  if comparison.first_wrong() is none {
    return Rank {
      mistakes: 1,
      is_inexact: true,
      blames_intact_field: true,
      minus_piece_count: -count,
    }
  }

  has_extra_bytes = reading.ends.size == count and reading.offset() < @decoder.wire.size
  mistakes = count_mistakes(comparison, @decoder.context) + if has_extra_bytes { 1 } else { 0 }
  Rank {
    blames_only_right_bytes: blames_only_right_bytes(comparison),
    mistakes,
    blames_found_delimiter: blame_rules.blames_found_delimiter(comparison, @received),
    is_inexact: not @decoder.is_exact(reading),
    blames_intact_field: blames_intact_field(comparison),
    minus_piece_count: -count,
  }
}

// An intact field is only wrong if it runs on into bytes that shouldn't come next.
fn blames_only_right_bytes(comparison: Comparison) -> Bool {
  at = comparison.first_wrong() else return false
  if comparison.attempt.faults.has(at) or not blames_intact_field(comparison) { return false }

  found = comparison.found_bytes(at) else return true
  var expected = List<u8>()
  for slot in comparison.attempt.pieces[at..] {
    piece = slot else break
    expected.extend(piece.wire)
  }

  expected.starts_with(found)
}

// Whether all of the blamed field's correct bytes are in their place.
fn blames_intact_field(comparison: Comparison) -> Bool {
  at = comparison.first_wrong() else return false
  comparison.attempt.pieces.get(at) is some(some(expected))
    and comparison.wire[comparison.reading.start(at)..].starts_with(expected.wire)
}

// A checksum that was rightly worked out from a wrong length isn't a second mistake.
fn count_mistakes(comparison: Comparison, context: Context) -> Int {
  reading = comparison.reading
  var mistakes = 0, from_found = Map<Size, List<Outcome>>()
  for at, slot in reading.shape.slots {
    if comparison.is_right(at) { continue }
    if reading.pieces[at] is some(found) and comparison.found_bytes(at) == found.wire {
      outcomes = from_found.get_or_insert_by(
        slot.field,
        () => context.work_out_field(slot.field, reading.shape, reading.pieces),
      )
      if outcomes[slot.item] is :known(piece) and piece.value == found.value { continue }
    }

    mistakes += 1
  }

  mistakes
}
