// Judges how likely it is that the writer meant one way of splitting damaged hex.
part of pinpointing

// A lower rank is likelier, and an earlier field of it counts for more than all the later ones.
data Rank {
  blames_only_right_bytes: Bool = false,
  mistakes: Int,
  blames_found_delimiter: Bool = false,
  oddness: Int = 0,
  minus_piece_count: Int = 0,  // An item that swallows the later ones is the less likely mistake.
}

Rank is Ordered

fn Rank.is_one_plain_mistake(self) -> Bool { self <= Rank { mistakes: 1 } }

type Culprit =
  | wrong_bytes   // a field whose bytes are wrong or missing, or bytes that are left over
  | intact_field  // a field whose correct bytes are all in their place
  | mistaken_end  // Every byte is right, but a receiver would split them differently.

// A mistake is plainer if the fields take exactly the hex, and then if it shows in the bytes.
table oddness_of(culprit: Culprit, is_exact: Bool) -> Int {
  :wrong_bytes  | true  => 0
  :intact_field | true  => 1
  :wrong_bytes  | false => 2
  :intact_field | false => 3
  :mistaken_end | _     => 3
}

fn Search.rank_of(self, comparison: Comparison) -> Rank {
  reading = comparison.reading
  count = reading.pieces.size
  is_exact = @decoder.is_exact(reading)

  // The received reading was wrong, so a flawless one has a field whose end a receiver mistakes.
  at = comparison.first_wrong() else return Rank {
    mistakes: 1,
    oddness: oddness_of(:mistaken_end, is_exact),
    minus_piece_count: -count,
  }

  culprit: Culprit = if is_intact(comparison, at) { :intact_field } else { :wrong_bytes }
  has_extra_bytes = reading.ends.size == count and reading.offset() < @decoder.wire.size
  Rank {
    blames_only_right_bytes: culprit == :intact_field and has_only_right_bytes(comparison, at),
    mistakes: count_mistakes(comparison, @decoder.context) + if has_extra_bytes { 1 } else { 0 },
    blames_found_delimiter: blame_rules.is_found_delimiter(reading.shape, at, @received),
    oddness: oddness_of(culprit, is_exact),
    minus_piece_count: -count,
  }
}

fn is_intact(comparison: Comparison, at: Size) -> Bool {
  comparison.attempt.pieces.get(at) is some(some(expected))
    and comparison.wire[comparison.reading.start(at)..].starts_with(expected.wire)
}

// An intact field is only wrong if it runs on into bytes that shouldn't come next.
fn has_only_right_bytes(comparison: Comparison, at: Size) -> Bool {
  if comparison.attempt.faults.has(at) { return false }

  found = comparison.found_bytes(at) else return true
  var expected = List<u8>()
  for slot in comparison.attempt.pieces[at..] {
    piece = slot else break
    expected.extend(piece.wire)
  }

  expected.starts_with(found)
}

// A checksum that was rightly worked out from a wrong length isn't a second mistake.
fn count_mistakes(comparison: Comparison, context: Context) -> Int {
  reading = comparison.reading
  var mistakes = 0, from_found = Map<Size, List<Outcome>>()
  for at, slot in reading.shape.slots {
    if comparison.is_right(at) { continue }
    if reading.pieces[at] is some(found) and comparison.found_bytes(at) == found.wire {
      outcomes = from_found.get_or_insert_by(
        slot.field,
        () => context.work_out_field(slot.field, reading.shape, reading.pieces),
      )
      if outcomes[slot.item] is :known(piece) and piece.value == found.value { continue }
    }

    mistakes += 1
  }

  mistakes
}
